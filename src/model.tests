// A slow, plain model of the books that's written from SPEC.md and NOTES.md. It keeps only the
// history, and works out every month's report from it afresh, even a locked one's. It shares no
// code with the reports and views that it checks.
import json
import random
import time
import ./entry { Kind }

// In the model, a month is a number. They cross a year's end, and stop where a scene's clock
// starts.
const months: List<Text> = ["2026-10", "2026-11", "2026-12", "2027-01", "2027-02", "2027-03"]
pub const last_ended = 5

pub fn month_text(month: Int) -> Text { months[month - 1] }

pub data Stamp { by: Text, at: Moment }
pub data Sent { kind: Kind, id: Text, dollars: Int, month: Int, day: Int, description: Text }
pub data Wanted { line: Text, invoices: List<Text>, fees: List<Text> }
pub Wanted is json.Json
pub data Fix is json.Json { amount: Int?, description: Text? }
pub data Share is json.Json { id: Text, amount: Int }

pub fn Sent.date(self) -> time.Date {
  time.Date.parse("{month_text(@month)}-{@day.zero_pad(2)}") else panic("every month has that day")
}

pub type Step =
  | add(Sent)
  | correct(Kind, Text, Fix)
  | delete(Kind, Text)
  | add_match(Wanted)
  | undo(Text)
  | reverse(Text, Text)
  | lock(Int)
  | split(Text, List<Share>)
  | undo_split(Text)

// `month` is the month that it's booked in.
data Recorded { sent: Sent, month: Int }
data Cancelled { month: Int, reason: Text, stamp: Stamp }
data Matched { id: Text, members: List<Recorded>, month: Int, stamp: Stamp, reversal: Cancelled? }
data Divided { whole: Recorded, parts: List<Recorded>, month: Int, stamp: Stamp }

pub type Model {
  entries: List<Recorded> = [],
  matches: List<Matched> = [],
  splits: List<Divided> = [],
  locked: Map<Int, Stamp> = Map(),
}

pub fn Model.new() -> Model { Model {} }

fn Model.first_open(self) -> Int { (@locked.keys().last() else 0) + 1 }

fn Model.find(self, kind: Kind, id: Str) -> Recorded? {
  copy try @entries.first_where(entry => entry.sent.kind == kind and entry.sent.id == id)
}

// The matches that had the entry, and were live at the end of that month.
fn Model.holders(self, entry: Recorded, as_of: Int = 12) -> List<Matched> {
  @matches.filter(made => {
    made.month <= as_of
      and not (made.reversal is some(reversal) and reversal.month <= as_of)
      and made.members.has(entry)
  })
}

fn Model.is_matched(self, entry: Recorded, as_of: Int = 12) -> Bool {
  not @holders(entry, as_of).is_empty()
}

fn Model.split_of(self, entry: Recorded, as_of: Int = 12) -> Divided? {
  copy try @splits.first_where(split => split.whole == entry and split.month <= as_of)
}

fn Model.whole_of(self, entry: Recorded) -> Recorded? {
  copy (try @splits.first_where(split => split.parts.has(entry))).whole
}

fn Model.is_free(self, entry: Recorded, as_of: Int = 12) -> Bool {
  not @is_matched(entry, as_of) and @split_of(entry, as_of) is none
}

fn Model.outstanding(self, entry: Recorded) -> Int {
  if @is_matched(entry) { return 0 }
  split = @split_of(entry) else return entry.sent.dollars
  split.parts.sum(part => @outstanding(part))
}

// Takes the step if it's allowed, and returns whether it was. A new match gets `new_id`.
pub fn Model.apply(edit self, step: Step, stamp: Stamp, new_id: Str) -> Bool {
  match step {
    :add(sent) => @add(sent)
    :correct(kind, id, fix) => @correct(kind, id, fix)
    :delete(kind, id) => @delete(kind, id)
    :add_match(wanted) => @add_match(new_id, wanted, stamp)
    :undo(id) => @undo(id)
    :reverse(id, reason) => @reverse(id, reason, stamp)
    :lock(month) => stamp.by == "olga" and @lock(month, stamp)
    :split(id, shares) => @split(id, shares, stamp)
    :undo_split(id) => @undo_split(id)
  }
}

fn Model.add(edit self, sent: Sent) -> Bool {
  if @find(sent.kind, sent.id) is not none { return false }
  @entries.push(Recorded { sent, month: max(sent.month, @first_open()) })
  true
}

// This makes the correction in a copy, and keeps it only if everything there still adds up.
fn Model.correct(edit self, kind: Kind, id: Str, fix: Fix) -> Bool {
  entry = @find(kind, id) else return false
  if entry.month < @first_open() { return false }
  var corrected = copy entry, after = copy self
  corrected.sent.dollars = fix.amount else entry.sent.dollars
  corrected.sent.description = fix.description else entry.sent.description
  after.replace(entry, corrected)
  if not after.adds_up() { return false }
  self = after
  true
}

// A reversed match is history, so it keeps its entries as they were.
fn Model.replace(edit self, was: Recorded, now: Recorded) {
  @entries = replaced(@entries, was, now)
  for edit made in @matches {
    if made.reversal is none { made.members = replaced(made.members, was, now) }
  }

  for edit split in @splits {
    if split.whole == was { split.whole = now }
    split.parts = replaced(split.parts, was, now)
  }
}

fn replaced(entries: [Recorded], was: Recorded, now: Recorded) -> List<Recorded> {
  entries.map(entry => if entry == was { now } else { entry })
}

fn Model.adds_up(self) -> Bool {
  @splits.all(split => split.parts.sum(part => part.sent.dollars) == split.whole.sent.dollars)
    and @matches.all(made => {
      made.members.sum(
        entry => entry.sent.dollars * if entry.sent.kind is :invoice { 1 } else { -1 }
      ) == 0
    })
}

fn Model.delete(edit self, kind: Kind, id: Str) -> Bool {
  entry = @find(kind, id) else return false
  if entry.month < @first_open() or not @is_free(entry) or @whole_of(entry) is not none {
    return false
  }

  @entries.retain(other => other != entry)
  true
}

fn Model.add_match(edit self, id: Str, wanted: Wanted, stamp: Stamp) -> Bool {
  line = @find(:line, wanted.line) else return false
  var members: List<Recorded> = [line], left = line.sent.dollars
  for kind in [Kind.invoice, Kind.fee] {
    for item in if kind is :fee { wanted.fees } else { wanted.invoices } {
      entry = @find(kind, item) else return false
      if members.has(entry) { return false }
      left += if kind is :fee { entry.sent.dollars } else { -entry.sent.dollars }
      members.push(entry)
    }
  }

  if left != 0 or members.any(entry => not @is_free(entry)) { return false }
  month = max(line.month, @first_open())
  @matches.push(Matched { id, members, month, stamp, reversal: none })
  true
}

fn Model.undo(edit self, id: Str) -> Bool {
  at = @matches.find_where(made => made.id == id) else return false
  if @locked.has(@matches[at].month) { return false }
  _ = @matches.remove(at)
  true
}

fn Model.reverse(edit self, id: Str, reason: Str, stamp: Stamp) -> Bool {
  at = @matches.find_where(made => made.id == id) else return false
  if not @locked.has(@matches[at].month) or @matches[at].reversal is not none { return false }
  @matches[at].reversal = Cancelled { month: @first_open(), reason, stamp }
  true
}

fn Model.split(edit self, id: Str, shares: [Share], stamp: Stamp) -> Bool {
  whole = @find(:invoice, id) else return false
  if not @is_free(whole) or shares.sum(share => share.amount) != whole.sent.dollars { return false }
  for share in shares {
    if @find(:invoice, share.id) is not none or share.amount * whole.sent.dollars <= 0 {
      return false
    }

    if shares.count(other => other.id == share.id) > 1 { return false }
  }

  month = max(whole.month, @first_open())
  parts = shares.map(share => {
    Recorded { sent: Sent { ..whole.sent, id: share.id, dollars: share.amount }, month }
  })

  @entries.extend(parts)
  @splits.push(Divided { whole, parts, month, stamp })
  true
}

fn Model.undo_split(edit self, id: Str) -> Bool {
  split = @split_of(@find(:invoice, id) else return false) else return false
  if split.month < @first_open() or not split.parts.all(part => @is_free(part)) { return false }
  @entries.retain(entry => not split.parts.has(entry))
  @splits.retain(other => other != split)
  true
}

fn Model.next_to_lock(self) -> Int? {
  if not @locked.is_empty() { return @first_open() }
  @entries.filter(entry => entry.sent.kind is :line).map(entry => entry.month).min()
}

fn Model.lock(edit self, month: Int, stamp: Stamp) -> Bool {
  if @next_to_lock() != month or month > last_ended { return false }
  @locked[month] = stamp
  true
}

// Half the time this is any invoice in the books, which may be a part.
fn Model.draw_invoice(self, edit rng: random.Rng) -> Text {
  ids = @entries.filter(entry => entry.sent.kind is :invoice).map(entry => entry.sent.id)
  if rng.below(2) == 0 and rng.choice(ids) is some(id) { id } else { "{rng.below(5)}" }
}

// Most of these add up.
fn Model.draw_split(self, edit rng: random.Rng) -> Step {
  id = @draw_invoice(edit rng)
  var left = @find(:invoice, id)?.sent.dollars else 2, shares = List<Share>()
  for _ in 0..[1, 1, 2][rng.below(3)] {
    amount = left.sign() * [1, 1, 1, 1, 2, 0][rng.below(6)]
    shares.push(Share { id: "{rng.below(30)}", amount })
    left -= amount
  }

  if rng.below(8) == 0 { left += 1 }
  shares.push(Share { id: "{rng.below(30)}", amount: left })
  :split(id, shares)
}

// Draws a step from so few ids, days and amounts that they often meet or tie.
pub fn Model.draw_step(self, edit rng: random.Rng) -> Step {
  kind = Kind.all[rng.below(3)]
  id = "{rng.below(5)}"
  month = 1 + rng.below(last_ended + 1)
  match_id = rng.choice(@matches.map(made => made.id)) else "none"
  words = "note {rng.below(1000)}"
  match rng.below(35) {
    0..=3 => {
      var dollars = [1, 1, 1, 2, -1, 0][rng.below(6)]
      if kind is :invoice and rng.below(2) == 0 { dollars *= 4 }
      :add(Sent { kind, id, dollars, month, day: [1, 28][rng.below(2)], description: words })
    }
    4 => :delete(kind, if kind is :invoice { @draw_invoice(edit rng) } else { id })
    5 => :undo(match_id)
    6 => :reverse(match_id, words)
    7..=8 => :lock(month)
    9..=14 => @draw_split(edit rng)
    15..=16 => :undo_split(@draw_invoice(edit rng))
    17..=19 => {
      // Few matches net by chance, so this pays an invoice with a line of its amount.
      invoice = @draw_invoice(edit rng)
      dollars = @find(:invoice, invoice)?.sent.dollars
      lines = @entries.filter(entry => entry.sent.kind is :line and entry.sent.dollars == dollars)
      line = rng.choice(lines.map(entry => entry.sent.id)) else id
      :add_match(Wanted { line, invoices: [invoice], fees: [] })
    }
    20..=23 => {
      var fix = Fix { amount: [1, 1, 2, 4, -1, 0][rng.below(6)], description: words }
      match rng.below(4) {
        0 => fix.amount = none
        1 => fix.description = none
        2 => fix.description = ""
        else => {}
      }

      :correct(kind, if kind is :invoice { @draw_invoice(edit rng) } else { id }, fix)
    }
    else => {
      var wanted = Wanted { line: id, invoices: [], fees: [] }
      for _ in 0..rng.below(4) {
        if rng.below(3) == 0 {
          wanted.fees.push("{rng.below(5)}")
        } else {
          wanted.invoices.push(@draw_invoice(edit rng))
        }
      }

      :add_match(wanted)
    }
  }
}

// Olga, the owner, takes most of the steps, so that months get locked.
pub fn draw_person(edit rng: random.Rng) -> Text {
  ["olga", "olga", "olga", "ann", "bo"][rng.below(5)]
}

// What the log has to say, if this step is taken next and is allowed.
pub fn Model.log_of(self, step: Step, by: Str) -> Text? {
  match step {
    :correct(:line, id, fix) => {
      (was, now) = ((try @find(:line, id)).sent.dollars, try fix.amount)
      if was == now { return none }
      "line {id} corrected by {by} from {was}.00 to {now}.00"
    }
    :delete(:line, id) => {
      sent = (try @find(:line, id)).sent
      "line {id} dated {sent.date()} for {sent.dollars}.00 deleted by {by}"
    }
    else => none
  }
}

// The rest is the JSON that a client should see, to the byte.

fn object(members: [(Str, Text)]) -> Text {
  "\{" + members.map(((name, value)) => "\"{name}\":{value}").join(",") + "}"
}

fn array(items: [Text]) -> Text { "[" + items.join(",") + "]" }

fn total(entries: [Recorded]) -> Text { "{entries.sum(entry => entry.sent.dollars)}.00" }

fn Recorded.members(self) -> List<(Str, Text)> {
  [
    ("id", json.quote(@sent.id)),
    ("date", json.quote("{@sent.date()}")),
    ("month", json.quote(month_text(@month))),
    ("amount", "{@sent.dollars}.00"),
    ("description", json.quote(@sent.description)),
  ]
}

fn Recorded.brief(self) -> Text {
  object([("id", json.quote(@sent.id)), ("amount", total([self]))])
}

fn Model.part_of(self, entry: Recorded) -> (Str, Text) {
  ("part_of", @whole_of(entry).map(whole => json.quote(whole.sent.id)) else "null")
}

fn Divided.json(self) -> Text {
  object([
    ("invoice", @whole.brief()),
    ("parts", array(@parts.map(part => part.brief()))),
    ("month", json.quote(month_text(@month))),
    ("by", json.quote(@stamp.by)),
    ("at", json.encode(@stamp.at)),
  ])
}

fn Model.by_date(self, entries: [Recorded]) -> Text {
  sorted = entries.sorted_by(entry => (entry.sent.month, entry.sent.day, entry.sent.id[..]))
  array(sorted.map(entry => {
    var members = entry.members()
    if entry.sent.kind is :invoice { members.push(@part_of(entry)) }
    object(members)
  }))
}

fn Matched.briefs(self, kind: Kind) -> List<Text> {
  @members.filter(entry => entry.sent.kind == kind).map(entry => entry.brief())
}

// A month's report doesn't know of a reversal that came after it.
fn Matched.json(self, as_of: Int = 12) -> Text {
  var members: List<(Str, Text)> = [
    ("id", json.quote(@id)),
    ("month", json.quote(month_text(@month))),
    ("line", @briefs(:line)[0]),
    ("invoices", array(@briefs(:invoice))),
    ("fees", array(@briefs(:fee))),
    ("by", json.quote(@stamp.by)),
    ("at", json.encode(@stamp.at)),
  ]
  if @reversal is some(reversal) and reversal.month <= as_of {
    members.push(("reversed_in", json.quote(month_text(reversal.month))))
  }

  object(members)
}

fn Matched.reversal_json(self) -> Text? {
  reversal = try @reversal
  object([
    ("month", json.quote(month_text(reversal.month))),
    ("reason", json.quote(reversal.reason)),
    ("by", json.quote(reversal.stamp.by)),
    ("at", json.encode(reversal.stamp.at)),
    ("reverses", @json()),
  ])
}

fn Model.unmatched(self, kind: Kind, month: Int) -> List<Recorded> {
  @entries.filter(entry => {
    entry.sent.kind == kind and entry.month <= month and @is_free(entry, as_of: month)
  })
}

pub fn Model.report(self, month: Int) -> Text? {
  if @locked.keys().first() is some(first) and month < first { return none }
  lines = @entries.filter(entry => entry.sent.kind is :line and entry.month == month)
  made = @matches.filter(it => it.month == month)
  reversed = @matches.filter(it => it.reversal?.month == month)
  splits = @splits.filter(it => it.month == month).sorted_by(it => it.whole.sent.id[..])
  in_matches = made.flat_map(it => it.members)
  totals = object([
    ("lines", total(lines)),
    ("matched", total(made.map(it => it.members[0]))),
    ("matched_invoices", total(in_matches.filter(entry => entry.sent.kind is :invoice))),
    ("matched_fees", total(in_matches.filter(entry => entry.sent.kind is :fee))),
    ("reversed", total(reversed.map(it => it.members[0]))),
    ("unmatched_lines", total(@unmatched(:line, month))),
    ("unmatched_invoices", total(@unmatched(:invoice, month))),
    ("unmatched_fees", total(@unmatched(:fee, month))),
  ])
  unmatched = object([
    ("lines", @by_date(@unmatched(:line, month))),
    ("invoices", @by_date(@unmatched(:invoice, month))),
    ("fees", @by_date(@unmatched(:fee, month))),
  ])
  object([
    ("month", json.quote(month_text(month))),
    ("totals", totals),
    ("unmatched", unmatched),
    ("lines", @by_date(lines)),
    ("matches", array(made.map(it => it.json(as_of: month)))),
    ("reversals", array(reversed.filter_map(it => it.reversal_json()))),
    ("splits", array(splits.map(it => it.json()))),
  ])
}

fn Model.entry_json(self, entry: Recorded) -> Text {
  holder = @holders(entry).first().map(made => json.quote(made.id)) else "null"
  var members = entry.members() + [("match_id", holder)]
  if entry.sent.kind is :invoice {
    members.push(@part_of(entry))
    parts = @entries.filter(other => @whole_of(other) == entry)
    members.push(("parts", array(parts.map(part => json.quote(part.sent.id)))))
    members.push(("outstanding", "{@outstanding(entry)}.00"))
  }

  object(members)
}

fn Model.page(self, entries: [Recorded]) -> Text {
  items = entries.sorted_by(entry => entry.sent.id[..]).map(entry => @entry_json(entry))
  object([("items", array(items)), ("next", "null")])
}

fn lock_json(month: Int, stamp: Stamp) -> Text {
  object([
    ("month", json.quote(month_text(month))),
    ("by", json.quote(stamp.by)),
    ("at", json.encode(stamp.at)),
  ])
}

// The reply to a step that has just been taken.
pub fn Model.reply(self, step: Step) -> Text? {
  match step {
    :add(sent) => @entry_json(try @find(sent.kind, sent.id))
    :correct(kind, id, _) => @entry_json(try @find(kind, id))
    :add_match(_) => (try @matches.last()).json()
    :reverse(id, _) => (try @matches.first_where(made => made.id == id)).reversal_json()
    :lock(month) => lock_json(month, try @locked.get(month))
    :split(_, _) => (try @splits.last()).json()
    :delete(_, _) | :undo(_) | :undo_split(_) => ""
  }
}

// Every path that a client can read, with its body, or with none for a 404.
pub fn Model.pages(self) -> Map<Text, Text?> {
  var pages = Map<Text, Text?>()
  for kind in Kind.all {
    entries = @entries.filter(entry => entry.sent.kind == kind)
    pages["/{kind.name}s"] = @page(entries)
    pages["/{kind.name}s?unmatched=true"] = @page(entries.filter(entry => @is_free(entry)))
    for entry in entries {
      path = "/{kind.name}s/{entry.sent.id}"
      pages[path] = @entry_json(entry)
      if kind is :invoice {
        pages["{path}/split"] = @split_of(entry).map(split => split.json())
      }
    }
  }

  for made in @matches {
    pages["/matches/{made.id}"] = made.json()
    pages["/matches/{made.id}/reversal"] = made.reversal_json()
  }

  for month in 1..=months.size { pages["/months/{month_text(month)}/report"] = @report(month) }
  pages["/months"] = object([
    ("locked", array(@locked.map((month, stamp) => lock_json(month, stamp)))),
    ("next_to_lock", @next_to_lock().map(month => json.quote(month_text(month))) else "null"),
  ])
  pages
}
