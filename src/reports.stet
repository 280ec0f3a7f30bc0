// A month's report: what was booked in it, and what was still unmatched at its end.
import json { Json }
import time { YearMonth }
import ./entry { Details, Entry, EntryKey, Kind, Money }
import ./state { State }
import ./views { MatchView, ReversalView }

// This leaves out the entry's match, which may belong to another month.
data Listed { id: Text, date: time.Date, month: YearMonth, amount: Money, description: Text }

data Unmatched { lines: List<Listed>, invoices: List<Listed>, fees: List<Listed> }

// `lines`, `matched` and `reversed` are statement amounts booked in this month. The unmatched
// totals include what's carried forward from earlier months.
data Totals {
  lines: Money,
  matched: Money,
  reversed: Money,
  unmatched_lines: Money,
  unmatched_invoices: Money,
  unmatched_fees: Money,
}

data Report {
  month: YearMonth,
  totals: Totals,
  unmatched: Unmatched,
  lines: List<Listed>,
  matches: List<MatchView>,
  reversals: List<ReversalView>,
}

Report is Json { writes_null = true }

fn listed(id: Str, entry: Entry) -> Listed {
  Details { date, amount, description } = entry.details
  Listed { id, date, month: entry.month, amount, description }
}

fn by_date(take entries: List<Listed>) -> List<Listed> {
  entries.sort_by(entry => (entry.date, entry.id[..]))
  entries
}

fn total(entries: [Listed]) -> Money { entries.sum(entry => entry.amount) }

// An entry was unmatched at the month's end if it still is, or if a later month has its match.
fn unmatched_at_end(state: State, kind: Kind, month: YearMonth) -> List<Listed> {
  var keys: List<EntryKey> = state.entries.all_with_key(it => it.unmatched, kind.name).keys()
  for row in state.matches.all_by(it => it.month).after(month) {
    for part in row.value().parts {
      if part.kind == kind { keys.push(part.key()) }
    }
  }

  by_date(keys.filter_map(key => {
    entry = state.entries.get(key) else panic("an entry in a live match can't be deleted")
    if entry.month <= month { listed(key.1, entry) } else { none }
  }))
}

// Returns none for a month from before the books began.
pub fn text(state: State, month: YearMonth) -> Text? {
  claim if state.locks.row(month) is some(lock) { result == lock.report }

  if state.locks.get(month) is some(lock) { return lock.report }
  if state.is_open(month) { of_open_month(state, month) } else { none }
}

pub fn has_heading(report: Str, month: YearMonth) -> Bool {
  report.starts_with("\{\"month\":\"{month}\",\"totals\":")
}

// This is only right for an open month, since a locked month's matches may have been reversed.
pub fn of_open_month(state: State, month: YearMonth) -> Text {
  require state.is_open(month)

  lines = by_date(
    state.entries
      .all_with_key(it => it.line_month, month)
      .map(row => listed(row.key().1, row.value()))
  )
  matches = state.matches
    .all_with_key(it => it.month, month)
    .map(row => views.of_match(state, row.key(), row.value()))
  reversals = state.reversals
    .all_with_key(it => it.month, month)
    .map(row => views.of_reversal(state, row.key(), row.value()))
  unmatched = Unmatched {
    lines: unmatched_at_end(state, :line, month),
    invoices: unmatched_at_end(state, :invoice, month),
    fees: unmatched_at_end(state, :fee, month),
  }

  totals = Totals {
    lines: total(lines),
    matched: matches.sum(made => made.line.amount),
    reversed: reversals.sum(reversal => reversal.reverses.line.amount),
    unmatched_lines: total(unmatched.lines),
    unmatched_invoices: total(unmatched.invoices),
    unmatched_fees: total(unmatched.fees),
  }

  json.encode(Report { month, totals, unmatched, lines, matches, reversals })
}
