// How entries and matches look to clients. These are apart from the stored types, so that a new
// stored field isn't sent by accident.
import json { Json }
import time
import ./entry { Entry, Kind, Money }
import ./matching { Match }

pub data EntryView {
  id: Text,
  date: time.Date,
  month: time.YearMonth,
  amount: Money,
  description: Text,
  match_id: Text?,
}

pub EntryView is Json { writes_null = true }

pub fn of_entry(id: Str, entry: Entry) -> EntryView {
  details = entry.details
  EntryView {
    id,
    date: details.date,
    month: entry.month,
    amount: details.amount,
    description: details.description,
    match_id: entry.match_id,
  }
}

pub data PartView { id: Text, amount: Money }

pub data MatchView {
  id: Text,
  month: time.YearMonth,
  line: PartView,
  invoices: List<PartView>,
  fees: List<PartView>,
  by: Text,
  at: Moment,
}

pub MatchView is Json

pub fn of_match(id: Str, made: Match) -> MatchView {
  [line] = parts_of(made, :line) else panic("a saved match has one line")
  (invoices, fees) = (parts_of(made, :invoice), parts_of(made, :fee))
  MatchView { id, month: made.month, line, invoices, fees, by: made.by, at: made.at }
}

fn parts_of(made: Match, kind: Kind) -> List<PartView> {
  made.parts
    .filter(part => part.kind == kind)
    .map(part => PartView { id: part.id, amount: part.amount })
}
