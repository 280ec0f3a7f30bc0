// The changes that people make to the books. Each runs inside one change of the store, so it checks
// and acts with no other request in between, and saves nothing if it fails.
import error
import time { YearMonth }
import server/saved_state { Tx }
import ./access
import ./entry { Amount, Correction, Description, Details, Entry, EntryKey, Kind, NewEntry }
import ./matching { Match, Member, Reversal }
import ./reports
import ./splitting { Split, SplitPart }
import ./state { has_ended, Lock, State }

pub fn add_entry(edit state: State, key: EntryKey, details: Details) -> Entry {
  claim succeeds == ((old state).entries.row(key) is none)
  claim if succeeds {
    state.entries.row(key) == result and result.details == details
  }

  claim state.entries.differs_only_at((old state).entries, key)

  if state.entries.has(key) { fail error.conflict("That id is in use.", code: "id_taken") }
  entry = Entry { details, month: state.booking_month(details.date.year_month()) }
  state.entries.insert(key, entry)
  entry
}

// `row` is the number that a spreadsheet shows beside the line.
pub data StatementLine { row: Int, line: NewEntry }

// Returns how many lines were added. Statements often overlap, so a line that's already there is
// skipped if it's the same.
pub fn import_lines(edit state: State, lines: [StatementLine]) -> Int {
  var added = 0
  for StatementLine { row, line } in lines {
    key = Kind.line.key(line.id)
    if state.entries.get(key) is some(known) {
      if unpadded(known.details) == unpadded(line.details()) { continue }
      fail error.conflict("Row {row} has the id of a different line.", code: "id_taken")
    }

    _ = add_entry(edit state, key, line.details())
    added += 1
  }

  added
}

// A row's cells are trimmed, but a line that was recorded by hand keeps its description's padding.
fn unpadded(details: Details) -> Details {
  Details { ..details, description: details.description.trim() }
}

// Returns the entry as it now is.
pub fn correct_entry(edit state: State, key: EntryKey, correction: Correction) -> Entry {
  claim succeeds
    == ((old state).entries.row(key) is some(known)
      and known.month >= old state.open_from
      and (correction.amount is none
        or correction.amount == known.details.amount
        or (known.match_id is none and known.split is none and known.part_of is none)))
  claim if succeeds {
    state.entries.row(key) == result
      and (old state).entries.row(key) is some(was)
      and result == Entry { ..was, details: result.details }
      and result.details.date == was.details.date
      and result.details.amount == (correction.amount else was.details.amount)
      and result.details.description == (correction.description else was.details.description)
  }

  claim state.entries.differs_only_at((old state).entries, key)
  claim identical(state, State { ..old state, entries: state.entries })
  claim if fails { identical(state, old state) }

  // The harm that must never happen: a match or a split stops adding up.
  claim if (old state).is_sound() {
    state.live_matches_hold_members() and state.splits_hold_parts()
  }

  var entry = error.found(state.entries.get(key))

  // The store checks that a split invoice is in no match on every entry that's written, even if
  // only its description changed. That rule's proof starts from any rows at all, so it needs this
  // test.
  if entry.split is not none and entry.match_id is not none {
    panic("a split invoice is in no match")
  }

  if not state.is_open(entry.month) { fail error.conflict("Its month is locked.", code: "locked") }
  if correction.amount is some(amount) and amount != entry.details.amount {
    check_amount_can_change(entry)
    entry.details.amount = amount
  }

  if correction.description is some(description) { entry.details.description = description }
  state.entries.put(key, entry)
  entry
}

// A match or a split adds up to the cent, so it no longer would if one of its amounts changed.
fn check_amount_can_change(entry: Entry) {
  if entry.part_of is not none {
    fail error.conflict("It's a part of an invoice, so its amount can't change.", code: "part")
  }

  if entry.split is not none {
    fail error.conflict("It's split into parts, so its amount can't change.", code: "split")
  }

  if entry.match_id is not none {
    fail error.conflict("It's in a live match, so its amount can't change.", code: "matched")
  }
}

pub fn delete_entry(edit state: State, key: EntryKey) {
  claim succeeds
    == ((old state).entries.row(key) is some(known)
      and known.month >= old state.open_from
      and known.match_id is none
      and known.split is none
      and known.part_of is none)
  claim if succeeds { state.entries.row(key) is none }
  claim state.entries.differs_only_at((old state).entries, key)

  entry = error.found(state.entries.get(key))
  if entry.part_of is not none {
    fail error.conflict("It's a part of an invoice.", code: "part")
  }

  if entry.split is not none { fail error.conflict("It's split into parts.", code: "split") }
  if not state.is_open(entry.month) { fail error.conflict("Its month is locked.", code: "locked") }
  if entry.match_id is not none {
    fail error.conflict("It's in a live match.", code: "matched")
  }

  state.entries.remove(key)
}

// An entry that someone wants to match. `field` says where their request named it.
pub data Pick { kind: Kind, id: Text, field: Text }

fn Pick.refuse(self, take why: error.Error) -> error.Error { error.with_field(why, @field) }

// Each member is its pick's entry, at that entry's amount, and is neither split nor in a live
// match.
spec fn are_members_for(state: State, members: [Member], picks: [Pick]) -> Bool {
  members.size == picks.size and every i in 0..members.size {
    members[i].kind == picks[i].kind
      and members[i].id == picks[i].id
      and state.entries.row(members[i].key()) is some(entry)
      and entry.details.amount == members[i].amount
      and entry.match_id is none
      and entry.split is none
  }
}

spec fn Pick.key(self) -> EntryKey { @kind.key(@id) }

spec fn are_free(state: State, picks: [Pick]) -> Bool {
  every i in 0..picks.size {
    state.entries.row(picks[i].key()) is some(entry)
      and entry.match_id is none
      and entry.split is none
      and every j in 0..i { picks[j].key() != picks[i].key() }
  }
}

// What the picks of one kind come to, at the amounts that are in the books.
spec fn cents(state: State, picks: [Pick], kind: Kind) -> Int {
  picks.sum(pick => if pick.kind == kind {
    state.entries.row(pick.key())?.details.amount.units else 0
  } else {
    0
  })
}

proof fn members_add_up(state: State, members: [Member], picks: [Pick], kind: Kind) {
  require are_members_for(state, members, picks)
  claim matching.cents(members, kind) == cents(state, picks, kind)

  if members.size > 0 {
    members_add_up(state, members[..members.size - 1], picks[..picks.size - 1], kind)
  }
}

spec fn can_match(state: State, picks: [Pick]) -> Bool {
  are_free(state, picks)
    and cents(state, picks, :invoice) - cents(state, picks, :fee) == cents(state, picks, :line)
}

// Looks up the picks, and fails unless they all exist, differ and are free.
fn free_members(state: State, picks: [Pick]) -> List<Member> {
  claim succeeds == are_free(state, picks)
  claim if succeeds {
    are_members_for(state, result, picks) and matching.has_no_repeats(result)
  }

  var members = List<Member>(), seen = Set<EntryKey>()
  for at, pick in picks {
    // Every pick so far has passed the checks below.
    invariant are_free(state, picks[..at])
    invariant every key: EntryKey {
      seen.has(key) == any i in 0..at { picks[i].key() == key }
    }

    // So a pick that isn't in `seen` repeats no member.
    invariant every member in members { seen.has(member.key()) }

    key = pick.kind.key(pick.id)
    if seen.has(key) {
      fail pick.refuse(error.new(422, "is listed twice", code: "listed_twice"))
    }

    seen.add(key)
    entry = state.entries.get(key)
      else fail pick.refuse(error.new(422, "doesn't exist", code: "unknown_entry"))
    if entry.match_id is not none {
      fail pick.refuse(error.conflict("is already in a live match", code: "matched"))
    }

    if entry.split is not none {
      fail pick.refuse(error.conflict("is split, so match its parts", code: "split"))
    }

    members.push(Member { kind: pick.kind, id: pick.id, amount: entry.details.amount })
  }

  members
}

fn with_line(line_id: Str, items: [Pick]) -> List<Pick> {
  claim result.size == items.size + 1
    and result[0].key() == Kind.line.key(line_id)
    and result[1..] == items

  [Pick { kind: :line, id: line_id, field: "line" }] + items
}

pub fn add_match(edit state: State, tx: Tx, id: Str, line_id: Str, items: [Pick]) -> Match {
  require items.all(item => item.kind is not :line)
  claim succeeds == can_match(old state, with_line(line_id, items))
  claim if succeeds {
    state.matches.row(id) == result
      and are_members_for(old state, result.members, with_line(line_id, items))
  }

  picks = with_line(line_id, items)
  members = free_members(state, picks)
  prove every kind: Kind { matching.cents(members, kind) == cents(state, picks, kind) } by {
    members_add_up(state, members, picks, kind)
  }

  if not matching.is_balanced(members) {
    (net, due) = (matching.net(members), matching.total(members, :line))
    fail error.new(422, "The items come to {net}, but the line is {due}.", code: "unbalanced")
  }

  line = state.entries.get(Kind.line.key(line_id)) else panic("free_members has found it")
  for at, member in members {
    invariant every each_member in members {
      state.entries.row(each_member.key())?.details.amount == each_member.amount
    }

    invariant every i in 0..at { state.entries.row(members[i].key())?.match_id == id }
    invariant every key: EntryKey {
      state.entries.row(key) == (old state).entries.row(key) or matching.lists(members, key)
    }

    invariant every key: EntryKey {
      state.entries.row(key).map(entry => Entry { ..entry, match_id: none })
        == (old state).entries.row(key).map(entry => Entry { ..entry, match_id: none })
    }

    _ = state.entries.update(member.key(), entry => { entry.match_id = id })
  }

  made = Match { members, month: state.booking_month(line.month), by: tx.user_id, at: tx.now }
  state.matches.insert(id, made)
  made
}

pub fn undo_match(edit state: State, id: Str) {
  claim succeeds
    == ((old state).matches.row(id) is some(made) and made.month >= old state.open_from)
  claim if succeeds { state.matches.row(id) is none }
  claim state.matches.differs_only_at((old state).matches, id)

  undone = error.found(state.matches.get(id))
  if not state.is_open(undone.month) {
    fail error.conflict("Its month is locked, so it takes a reversal.", code: "locked")
  }

  release(edit state, id, undone.members)
  state.matches.remove(id)
}

// The reversal is booked in the earliest open month. Every later match is booked there or after it,
// so no report can show an item in its old match and a new one at once.
pub fn reverse_match(edit state: State, tx: Tx, id: Str, reason: Description) -> Reversal {
  claim succeeds
    == ((old state).matches.row(id) is some(made)
      and made.month < old state.open_from
      and (old state).reversals.row(id) is none)
  claim if succeeds {
    state.reversals.row(id) == result and result.reason == reason
  }

  claim if succeeds {
    state.matches.row(id) is some(reversed)
      and reversed.month < result.month
      and every member in reversed.members { state.entries.row(member.key())?.match_id is none }
  }

  original = error.found(state.matches.get(id))
  if state.is_open(original.month) {
    fail error.conflict("Its month is still open, so delete it instead.", code: "not_locked")
  }

  if state.reversals.has(id) {
    fail error.conflict("It's already reversed.", code: "reversed")
  }

  release(edit state, id, original.members)
  reversal = Reversal { month: state.open_from, reason, by: tx.user_id, at: tx.now }
  state.reversals.insert(id, reversal)
  reversal
}

fn release(edit state: State, match_id: Str, members: [Member]) {
  for member in members {
    _ = state.entries.update(member.key(), entry => {
      if entry.match_id != match_id { panic("a live match holds each of its members") }
      entry.match_id = none
    })
  }
}

spec fn can_divide(state: State, parts: [SplitPart], whole: Amount) -> Bool {
  splitting.is_division(parts, whole)
    and every part in parts { state.entries.row(part.key()) is none }
}

// Fails unless the parts' ids are new and differ, and their amounts divide the whole.
fn check_parts(state: State, parts: [SplitPart], whole: Amount) {
  claim succeeds == can_divide(state, parts, whole)

  for at, part in parts {
    if state.entries.has(part.key()) {
      fail error.with_field(error.conflict("is in use", code: "id_taken"), "parts[{at}].id")
    }

    if parts[..at].any(other => other.id == part.id) {
      why = error.new(422, "is listed twice", code: "listed_twice")
      fail error.with_field(why, "parts[{at}].id")
    }

    if not part.has_sign_of(whole) {
      why = error.new(422, "must have the invoice's sign, and not be zero", code: "bad_part")
      fail error.with_field(why, "parts[{at}].amount")
    }
  }

  sum = splitting.total(parts)
  if sum != whole {
    fail error.new(422, "The parts come to {sum}, but the invoice is {whole}.", code: "unbalanced")
  }
}

// Returns the invoice, with its split.
pub fn split_invoice(edit state: State, tx: Tx, id: Str, parts: [SplitPart]) -> Entry {
  claim succeeds
    == ((old state).entries.row(Kind.invoice.key(id)) is some(known)
      and known.match_id is none
      and known.split is none
      and can_divide(old state, parts, known.details.amount))
  claim if succeeds {
    state.entries.row(Kind.invoice.key(id)) == result
      and result.split is some(split)
      and split.parts == parts
  }

  key = Kind.invoice.key(id)
  var whole = error.found(state.entries.get(key))
  if whole.match_id is not none {
    fail error.conflict("It's in a live match.", code: "matched")
  }

  if whole.split is not none { fail error.conflict("It's already split.", code: "split") }
  check_parts(state, parts, whole.details.amount)

  month = state.booking_month(whole.month)
  for at, part in parts {
    invariant every i in 0..at {
      state.entries.row(parts[i].key()) is some(entry)
        and entry.details == Details { ..whole.details, amount: parts[i].amount }
        and entry.month == month
        and entry.part_of == id
        and entry.match_id is none
        and entry.split is none
    }

    invariant every other: EntryKey {
      state.entries.row(other) == (old state).entries.row(other)
        or any i in 0..at { parts[i].key() == other }
    }

    details = Details { ..whole.details, amount: part.amount }
    state.entries.insert(part.key(), Entry { details, month, part_of: id })
  }

  whole.split = Split { parts, month, by: tx.user_id, at: tx.now }
  state.entries.put(key, whole)
  whole
}

spec fn are_unused(state: State, parts: [SplitPart]) -> Bool {
  every part in parts {
    state.entries.row(part.key()) is some(entry) and entry.match_id is none and entry.split is none
  }
}

// Fails unless all the split's parts are free to be removed.
fn check_unused(state: State, id: Str, split: Split) {
  claim succeeds == are_unused(state, split.parts)
  claim if succeeds {
    every part in split.parts {
      state.entries.row(part.key()) is some(entry)
        and entry.part_of == id
        and entry.month == split.month
    }
  }

  for part in split.parts {
    entry = state.entries.get(part.key()) else panic("a part can't be deleted")
    if entry.part_of != id or entry.month != split.month { panic("a split holds its parts") }
    if entry.match_id is not none {
      fail error.conflict("A part of it is in a live match.", code: "matched")
    }

    if entry.split is not none { fail error.conflict("A part of it is split.", code: "split") }
  }
}

pub fn undo_split(edit state: State, id: Str) {
  claim succeeds
    == ((old state).entries.row(Kind.invoice.key(id))?.split is some(known)
      and known.month >= old state.open_from
      and are_unused(old state, known.parts))
  claim if succeeds {
    state.entries.row(Kind.invoice.key(id)) is some(invoice) and invoice.split is none
  }

  key = Kind.invoice.key(id)
  whole = error.found(state.entries.get(key))
  split = error.found(whole.split)
  if not state.is_open(split.month) {
    fail error.conflict("The split's month is locked.", code: "locked")
  }

  check_unused(state, id, split)
  for at, part in split.parts {
    invariant every i in 0..at { state.entries.row(split.parts[i].key()) is none }
    invariant every other: EntryKey {
      state.entries.row(other) == (old state).entries.row(other)
        or any i in 0..at { split.parts[i].key() == other }
    }

    state.entries.remove(part.key())
  }

  state.entries.put(key, Entry { ..whole, split: none })
}

pub fn lock_month(edit state: State, tx: Tx, month: YearMonth) -> Lock {
  claim succeeds
    == (tx.role >= access.owner_role
      and month >= old state.open_from
      and has_ended(month, tx.now)
      and (old state).next_to_lock() == month)
  claim if succeeds {
    state.locks.row(month) == result and not state.is_open(month)
  }

  if tx.role < access.owner_role { fail error.forbidden() }
  if not state.is_open(month) {
    fail error.conflict("That month is already locked.", code: "locked")
  }

  if not has_ended(month, tx.now) {
    fail error.conflict("That month hasn't ended.", code: "not_ended")
  }

  next = state.next_to_lock()
    else fail error.conflict("There are no statement lines yet.", code: "no_lines")
  if month != next {
    fail error.conflict("That month isn't the next to lock. See GET /months.", code: "out_of_order")
  }

  lock = Lock { by: tx.user_id, at: tx.now, report: reports.of_open_month(state, month) }
  state.locks.insert(month, lock)
  state.open_from = month.plus_months(1) else panic("a month that has ended has a next one")
  lock
}
