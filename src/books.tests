// Compares the books with a slow, plain model that's written from SPEC.md and NOTES.md. The model
// keeps only the history, and works out every month's report from it afresh, even a locked one's.
import json
import random
import server/saved_state
import ./entry { Money }

// In the model, a month is a number from 1 to 12, in 2026.
data Recorded { kind: Kind, id: Text, dollars: Int, month: Int }
data Matched { id: Text, members: List<Recorded>, month: Int, reversed_in: Int? = none }

data Model { entries: List<Recorded> = [], matches: List<Matched> = [], locked: List<Int> = [] }

fn Model.first_open(self) -> Int { (@locked.last() else 0) + 1 }

fn Model.find(self, kind: Kind, id: Str) -> Recorded? {
  copy try @entries.first_where(entry => entry.kind == kind and entry.id == id)
}

fn Model.is_matched(self, entry: Recorded, as_of: Int = 12) -> Bool {
  @matches.any(made => {
    made.month <= as_of
      and not (made.reversed_in is some(month) and month <= as_of)
      and made.members.has(entry)
  })
}

// Each of these returns whether the change is allowed.

fn Model.add(edit self, kind: Kind, id: Str, dollars: Int, month: Int) -> Bool {
  if @find(kind, id) is not none { return false }
  @entries.push(Recorded { kind, id, dollars, month: max(month, @first_open()) })
  true
}

fn Model.delete(edit self, kind: Kind, id: Str) -> Bool {
  entry = @find(kind, id) else return false
  if entry.month < @first_open() or @is_matched(entry) { return false }
  @entries.retain(other => other != entry)
  true
}

fn Model.add_match(edit self, id: Str, line_id: Str, items: [Pick]) -> Bool {
  line = @find(:line, line_id) else return false
  var members: List<Recorded> = [line], left = line.dollars
  for item in items {
    entry = @find(item.kind, item.id) else return false
    if members.has(entry) { return false }
    left += if item.kind is :fee { entry.dollars } else { -entry.dollars }
    members.push(entry)
  }

  if left != 0 or members.any(entry => @is_matched(entry)) { return false }
  @matches.push(Matched { id, members, month: max(line.month, @first_open()) })
  true
}

fn Model.undo(edit self, id: Str) -> Bool {
  at = @matches.find_where(made => made.id == id) else return false
  if @locked.has(@matches[at].month) { return false }
  _ = @matches.remove(at)
  true
}

fn Model.reverse(edit self, id: Str) -> Bool {
  at = @matches.find_where(made => made.id == id) else return false
  if not @locked.has(@matches[at].month) or @matches[at].reversed_in is not none { return false }
  @matches[at].reversed_in = @first_open()
  true
}

fn Model.lock(edit self, month: Int) -> Bool {
  first_line = @entries.filter(entry => entry.kind is :line).map(entry => entry.month).min()
  next: Int? = if @locked.is_empty() { first_line } else { @first_open() }
  if next != month or month > last_ended { return false }
  @locked.push(month)
  true
}

const last_ended = 5

fn month_of(number: Int) -> YearMonth {
  (time.Date.of(2026, number, 1) else panic("it's from 1 to 12")).year_month()
}

// Makes the change as the store would, so that a failure undoes it, and says whether it worked.
fn attempt(edit state: State, change: fn(edit State, Tx) fails error.Error) -> Bool {
  now = month_of(last_ended + 1).first_day().start_of_day()
  var after = copy state, tx = saved_state.fake_tx("olga", now, access.owner_role)
  change(edit after, tx) catch e {
    expect e.status < 500
    return false
  }

  saved_state.run_rules(state, after, edit tx)
  expect tx.broken_rule is none
  state = after
  true
}

fn take_step(edit state: State, edit model: Model, edit rng: random.Rng, new_id: Str) {
  kind = Kind.all[rng.below(3)]
  id = "{rng.below(5)}"
  month = 1 + rng.below(last_ended + 1)
  match_id = rng.choice(model.matches.map(made => made.id)) else "none"
  (is_done, is_allowed) = match rng.below(20) {
    0..=3 => {
      dollars = [1, 1, 1, 2, -1, 0][rng.below(6)]
      details = Details {
        date: month_of(month).last_day(),
        amount: Money(dollars),
        description: "",
      }

      is_added =
        attempt(edit state, (draft, _) => { _ = add_entry(edit draft, kind.key(id), details) })
      (is_added, model.add(kind, id, dollars, month))
    }
    4 => (
      attempt(edit state, (draft, _) => delete_entry(edit draft, kind.key(id))),
      model.delete(kind, id),
    )
    5 => (attempt(edit state, (draft, _) => undo_match(edit draft, match_id)), model.undo(match_id))
    6 => (
      attempt(edit state, (draft, tx) => { _ = reverse_match(edit draft, tx, match_id, "") }),
      model.reverse(match_id),
    )
    7..=8 => (
      attempt(edit state, (draft, tx) => { _ = lock_month(edit draft, tx, month_of(month)) }),
      model.lock(month),
    )
    else => {
      var items = List<Pick>()
      for _ in 0..rng.below(4) {
        items.push(Pick {
          kind: if rng.below(3) == 0 { :fee } else { :invoice },
          id: "{rng.below(5)}",
          field: "",
        })
      }

      is_made =
        attempt(edit state, (draft, tx) => { _ = add_match(edit draft, tx, new_id, id, items) })
      (is_made, model.add_match(new_id, id, items))
    }
  }

  expect is_done == is_allowed
}

fn ids_in(list: json.Node) -> List<Text> {
  var ids = List<Text>()
  for item in list.items() { ids.push(item.at("id").text()) }
  ids.sorted()
}

fn check_report(state: State, model: Model, month: Int) {
  text = reports.text(state, month_of(month))
  expect (text is none) == (model.locked.first() is some(first) and month < first)
  report = json.parse(text else return)
  totals = report.at("totals")
  for kind in Kind.all {
    open = model.entries.filter(entry => {
      entry.kind == kind and entry.month <= month and not model.is_matched(entry, as_of: month)
    })

    expect ids_in(report.at("unmatched").at("{kind.name}s")) == open.map(entry => entry.id).sorted()
    expect totals.at("unmatched_{kind.name}s").decode<Money>()
      == Money(open.sum(entry => entry.dollars))
  }

  lines = model.entries.filter(entry => entry.kind is :line and entry.month == month)
  made = model.matches.filter(it => it.month == month)
  reversed = model.matches.filter(it => it.reversed_in == month)
  expect ids_in(report.at("lines")) == lines.map(line => line.id).sorted()
  expect ids_in(report.at("matches")) == made.map(it => it.id).sorted()
  expect totals.at("lines").decode<Money>() == Money(lines.sum(line => line.dollars))
  expect totals.at("matched").decode<Money>() == Money(made.sum(it => it.members[0].dollars))
  expect totals.at("reversed").decode<Money>() == Money(reversed.sum(it => it.members[0].dollars))
}

test "the books allow what the model does, and report what it does" (seed: u16) {
  var state = State {}, model = Model {}, rng = random.new(seed)
  for step in 0..200 {
    take_step(edit state, edit model, edit rng, "m{step}")
    if step % 20 == 19 {
      for month in 1..=last_ended + 1 { check_report(state, model, month) }
    }
  }
}
