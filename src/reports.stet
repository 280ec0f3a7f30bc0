// A month's report: what was booked in it, and what was still unmatched at its end.
import json { Json }
import time { YearMonth }
import ./entry { Details, Entry, EntryKey, Kind, Money }
import ./matching { Member }
import ./state { State }
import ./views { BriefEntry, InvoiceOnly, MatchView, ReversalView, SplitView }

// This leaves out the entry's match, which may belong to another month.
data Listed {
  id: Text,
  date: time.Date,
  month: YearMonth,
  amount: Money,
  description: Text,
  part_of: InvoiceOnly<Text>,
}

data Unmatched { lines: List<Listed>, invoices: List<Listed>, fees: List<Listed> }

// `lines`, `matched` and `reversed` are statement amounts booked in this month, and `matched` is
// also `matched_invoices` less `matched_fees`. The unmatched totals include what's carried forward
// from earlier months.
data Totals {
  lines: Money,
  matched: Money,
  matched_invoices: Money,
  matched_fees: Money,
  reversed: Money,
  unmatched_lines: Money,
  unmatched_invoices: Money,
  unmatched_fees: Money,
}

data Report {
  month: YearMonth,
  totals: Totals,
  unmatched: Unmatched,
  lines: List<Listed>,
  matches: List<MatchView>,
  reversals: List<ReversalView>,
  splits: List<SplitView>,
}

Report is Json { writes_null = true }

fn listed(kind: Kind, id: Str, entry: Entry) -> Listed {
  Details { date, amount, description } = entry.details
  part_of: InvoiceOnly<Text> = if kind is :invoice { views.shown(entry.part_of) } else { none }
  Listed { id, date, month: entry.month, amount, description, part_of }
}

fn by_date(take entries: List<Listed>) -> List<Listed> {
  entries.sort_by(entry => (entry.date, entry.id[..]))
  entries
}

fn total(entries: [Listed]) -> Money { entries.sum(entry => entry.amount) }

// An entry was unmatched at an open month's end if it still is, or if a later month has its match.
// No open month comes between an invoice and its split, so one that's split never counts.
fn free_keys_at_end(state: State, kind: Kind, month: YearMonth) -> List<EntryKey> {
  claim if state.is_sound() and state.is_open(month) {
    every key: EntryKey {
      result.has(key)
        == (key.0 == kind.name
          and state.entries.row(key) is some(entry)
          and entry.split is none
          and not state.was_matched(key, month))
    }
  }

  still_free = state.entries.all_with_key(it => it.unmatched, kind.name).keys()
  still_free + keys_matched_after(state, kind, month)
}

fn keys_matched_after(state: State, kind: Kind, month: YearMonth) -> List<EntryKey> {
  claim every key in result { key.0 == kind.name and is_matched_after(state, key, month) }
  claim every id: Text {
    if state.matches.row(id) is some(made) and made.month > month {
      has_members(result, made.members, kind)
    }
  }

  later = state.matches.all_by(it => it.month).after(month).to_list()
  prove every row in later { state.matches.row(row.0) == row.1 }
  prove every row in later { row.1.month > month }
  prove every id: Text {
    if state.matches.row(id) is some(made) and made.month > month { later.has((id, made)) }
  }

  later.flat_map(row => keys_of(row.1.members, kind))
}

fn keys_of(members: [Member], kind: Kind) -> List<EntryKey> {
  claim has_members(result, members, kind)
  claim every key in result { key.0 == kind.name and matching.lists(members, key) }

  members.filter_map(member => if member.kind == kind { member.key() } else { none })
}

spec fn has_members(keys: [EntryKey], members: [Member], kind: Kind) -> Bool {
  every member in members {
    if member.kind == kind { keys.has(member.key()) }
  }
}

spec fn is_matched_after(state: State, key: EntryKey, month: YearMonth) -> Bool {
  any id: Text {
    state.matches.row(id) is some(made) and made.month > month and matching.lists(made.members, key)
  }
}

fn unmatched_at_end(state: State, kind: Kind, month: YearMonth) -> List<Listed> {
  claim if state.is_sound() and state.is_open(month) { lists_unmatched(result, state, kind, month) }

  by_date(free_keys_at_end(state, kind, month).filter_map(key => {
    entry = state.entries.get(key) else panic("an entry in a live match can't be deleted")
    if entry.month <= month { listed(kind, key.1, entry) } else { none }
  }))
}

spec fn shows(item: Listed, entry: Entry) -> Bool {
  item.month == entry.month
    and item.date == entry.details.date
    and item.amount == entry.details.amount
    and item.description == entry.details.description
}

// The list has all the entries that were booked by then, and neither split nor in a live match, and
// no others.
spec fn lists_unmatched(items: [Listed], state: State, kind: Kind, month: YearMonth) -> Bool {
  (every item in items {
    state.entries.row(kind.key(item.id)) is some(entry)
      and shows(item, entry)
      and (kind is not :invoice or item.part_of == some(entry.part_of))
      and entry.month <= month
      and not state.was_matched(kind.key(item.id), month)
      and not state.was_split(kind.key(item.id), month)
  })
    and every id: Text {
      if state.entries.row(kind.key(id)) is some(entry)
          and entry.month <= month
          and not state.was_matched(kind.key(id), month)
          and not state.was_split(kind.key(id), month) {
        any item in items { item.id == id }
      }
    }
}

fn lines_in(state: State, month: YearMonth) -> List<Listed> {
  claim lists_lines(result, state, month)

  var lines = List<Listed>()
  for row in state.entries.all_with_key(it => it.line_month, month) {
    invariant every item in lines {
      state.entries.row(Kind.line.key(item.id)) is some(line)
        and line.month == month
        and shows(item, line)
    }

    invariant every id: Text {
      if state.entries.row(Kind.line.key(id))?.month == month {
        _rest.rows_left().has(Kind.line.key(id)) or any item in lines { item.id == id }
      }
    }

    lines.push(listed(:line, row.key().1, row.value()))
  }

  by_date(lines)
}

spec fn lists_lines(items: [Listed], state: State, month: YearMonth) -> Bool {
  (every item in items {
    state.entries.row(Kind.line.key(item.id)) is some(line)
      and line.month == month
      and shows(item, line)
  })
    and every id: Text {
      if state.entries.row(Kind.line.key(id))?.month == month {
        any item in items { item.id == id }
      }
    }
}

fn matches_in(state: State, month: YearMonth) -> List<MatchView> {
  claim lists_matches(result, state, month)
  claim if state.matches_add_up() {
    every item in result { item.adds_up() }
  }

  var matches = List<MatchView>()
  for row in state.matches.all_with_key(it => it.month, month) {
    invariant every item in matches {
      state.matches.row(item.id) is some(made) and made.month == month and item.shows(made)
    }

    invariant every id: Text {
      if state.matches.row(id)?.month == month {
        _rest.rows_left().has(id) or any item in matches { item.id == id }
      }
    }

    matches.push(views.of_match(state, row.key(), row.value()))
  }

  matches
}

spec fn lists_matches(items: [MatchView], state: State, month: YearMonth) -> Bool {
  (every item in items {
    state.matches.row(item.id) is some(made) and made.month == month and item.shows(made)
  })
    and every id: Text {
      if state.matches.row(id)?.month == month {
        any item in items { item.id == id }
      }
    }
}

fn reversals_in(state: State, month: YearMonth) -> List<ReversalView> {
  claim lists_reversals(result, state, month)

  state.reversals
    .all_with_key(it => it.month, month)
    .to_list()
    .map(((id, reversal)) => views.of_reversal(state, id, reversal))
}

spec fn lists_reversals(items: [ReversalView], state: State, month: YearMonth) -> Bool {
  (every item in items {
    state.reversals.row(item.reverses.id) is some(reversal)
      and reversal.month == month
      and item.shows(state, reversal)
  })
    and every id: Text {
      if state.reversals.row(id)?.month == month {
        any item in items { item.reverses.id == id }
      }
    }
}

fn splits_in(state: State, month: YearMonth) -> List<SplitView> {
  claim if state.is_sound() { lists_splits(result, state, month) }

  state.entries
    .all_with_key(it => it.split_month, month)
    .to_list()
    .map(((key, whole)) => views.of_split(key.1, whole) else panic("it's indexed by its split"))
}

spec fn lists_splits(items: [SplitView], state: State, month: YearMonth) -> Bool {
  (every item in items {
    state.entries.row(Kind.invoice.key(item.invoice.id)) is some(whole)
      and item.month == month
      and item.shows(whole)
  })
    and every id: Text {
      if state.entries.row(Kind.invoice.key(id))?.split is some(split) and split.month == month {
        any item in items { item.invoice.id == id }
      }
    }
}

// Returns none for a month from before the books began.
pub fn text(state: State, month: YearMonth) -> Text? {
  claim if state.locks.row(month) is some(lock) { result == lock.report }
  claim if state.honors_locks() and state.is_open(month) { result == of_open_month(state, month) }

  if state.locks.get(month) is some(lock) { return lock.report }
  if state.is_open(month) { of_open_month(state, month) } else { none }
}

pub fn has_heading(report: Str, month: YearMonth) -> Bool {
  report.starts_with("\{\"month\":\"{month}\",\"totals\":")
}

// This is only right for an open month, since a locked month's matches may have been reversed.
pub fn of_open_month(state: State, month: YearMonth) -> Text {
  require state.is_open(month)
  claim json.spells(result, contents(state, month))

  json.encode(contents(state, month))
}

fn contents(state: State, month: YearMonth) -> Report {
  claim result.month == month
  claim lists_lines(result.lines, state, month)
  claim lists_matches(result.matches, state, month)
  claim lists_reversals(result.reversals, state, month)
  claim if state.is_sound() { lists_splits(result.splits, state, month) }
  claim if state.is_sound() and state.is_open(month) {
    lists_unmatched(result.unmatched.lines, state, :line, month)
      and lists_unmatched(result.unmatched.invoices, state, :invoice, month)
      and lists_unmatched(result.unmatched.fees, state, :fee, month)
  }

  // The harm that must never happen: a report explains money twice with one entry.
  claim if state.is_sound() and state.is_open(month) {
    every a in result.matches {
      every b in result.matches {
        a.id == b.id
          or (a.line.id != b.line.id
            and are_apart(a.invoices, b.invoices)
            and are_apart(a.fees, b.fees))
      }
    }
  }

  // Nor does it count an invoice as well as a part of it. Nothing that it counts has a part at all.
  claim result.totals.unmatched_invoices.units
    == result.unmatched.invoices.sum(item => item.amount.units)
  claim if state.is_sound() and state.is_open(month) {
    every item in result.unmatched.invoices {
      every key: EntryKey { state.entries.row(key)?.part_of != item.id }
    }
  }

  claim result.totals.matched_invoices.units
    == result.matches.sum(made => views.cents(made.invoices))
  claim result.totals.matched_fees.units == result.matches.sum(made => views.cents(made.fees))

  // Nor do the matched totals disagree with the bank.
  claim if state.is_sound() {
    result.totals.matched_invoices.units - result.totals.matched_fees.units
      == result.totals.matched.units
  }

  lines = lines_in(state, month)
  matches = matches_in(state, month)
  reversals = reversals_in(state, month)
  unmatched = Unmatched {
    lines: unmatched_at_end(state, :line, month),
    invoices: unmatched_at_end(state, :invoice, month),
    fees: unmatched_at_end(state, :fee, month),
  }

  totals = Totals {
    lines: total(lines),
    matched: matches.sum(made => made.line.amount),
    matched_invoices: matches.sum(made => made.invoices.sum(item => item.amount)),
    matched_fees: matches.sum(made => made.fees.sum(item => item.amount)),
    reversed: reversals.sum(reversal => reversal.reverses.line.amount),
    unmatched_lines: total(unmatched.lines),
    unmatched_invoices: total(unmatched.invoices),
    unmatched_fees: total(unmatched.fees),
  }

  Report { month, totals, unmatched, lines, matches, reversals, splits: splits_in(state, month) }
}

spec fn are_apart(first: [BriefEntry], second: [BriefEntry]) -> Bool {
  every x in first {
    every y in second { x.id != y.id }
  }
}
