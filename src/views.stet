// How the books' rows look to clients. These are apart from the stored types, so that a new
// stored field isn't sent by accident.
import json { Json }
import time
import server/store
import ./entry { Entry, EntryKey, Kind, Money }
import ./matching { Match, Reversal }
import ./owed
import ./state { State }

// A field that only an invoice has. The outer level says whether the field is in the JSON at all,
// so it's none for a line or a fee. The inner one is its value, which is written as null if it's
// none.
pub type InvoiceOnly<T> = T??

pub fn shown<T>(take value: T?) -> InvoiceOnly<T> { some(value) }

pub data EntryView {
  id: Text,
  date: time.Date,
  month: time.YearMonth,
  amount: Money,
  description: Text,
  match_id: Text?,
  part_of: InvoiceOnly<Text> = none,
  parts: InvoiceOnly<List<Text>> = none,
  outstanding: InvoiceOnly<Money> = none,
}

pub EntryView is Json { writes_null = true }

pub fn of_entry(state: State, kind: Kind, id: Str, entry: Entry) -> EntryView {
  var known: owed.Known = Map()
  of_entry_with(state, kind, id, entry, edit known)
}

fn of_entry_with(
  state: State,
  kind: Kind,
  id: Str,
  entry: Entry,
  edit known: owed.Known,
) -> EntryView {
  details = entry.details
  var view = EntryView {
    id,
    date: details.date,
    month: entry.month,
    amount: details.amount,
    description: details.description,
    match_id: entry.match_id,
  }

  if kind is :invoice {
    view.part_of = shown(entry.part_of)
    view.parts = shown(owed.part_ids(entry))
    view.outstanding = shown(owed.outstanding(state, entry, edit known))
  }

  view
}

pub data EntryPage { items: List<EntryView>, next: Text? }
pub EntryPage is Json { writes_null = true }

// The store also ends a page once its items take too much memory, so a change to EntryView's fields
// moves where a page of large ones ends.
pub fn of_page<Order: store.Order<EntryKey, Entry, store.InMemory>>(
  state: State,
  kind: Kind,
  take rows: store.Iter<EntryKey, Entry, store.InMemory, Order>,
  cursor: Str,
  limit: Int,
) -> EntryPage {
  var known: owed.Known = Map()
  page =
    rows.page(cursor, limit, ((_, id), entry) => of_entry_with(state, kind, id, entry, edit known))
  EntryPage { items: page.items, next: page.next }
}

// An entry as a match or a split shows it, whether it's a member, a part or a whole.
pub data BriefEntry { id: Text, amount: Money }

pub data MatchView {
  id: Text,
  month: time.YearMonth,
  line: BriefEntry,
  invoices: List<BriefEntry>,
  fees: List<BriefEntry>,
  by: Text,
  at: Moment,
  reversed_in: time.YearMonth?,
}

pub MatchView is Json

spec fn shows_members(items: [BriefEntry], made: Match, kind: Kind) -> Bool {
  (every item in items {
    any member in made.members {
      member.kind == kind and member.id == item.id and member.amount == item.amount
    }
  })
    and every member in made.members {
      if member.kind == kind {
        any item in items { item.id == member.id }
      }
    }
}

pub spec fn cents(items: [BriefEntry]) -> Int { items.sum(item => item.amount.units) }

pub spec fn MatchView.adds_up(self) -> Bool {
  cents(@invoices) - cents(@fees) == @line.amount.units
}

pub spec fn MatchView.shows(self, made: Match) -> Bool {
  @month == made.month
    and @by == made.by
    and @at == made.at
    and shows_members([@line], made, :line)
    and shows_members(@invoices, made, :invoice)
    and shows_members(@fees, made, :fee)
}

pub fn of_match(state: State, id: Str, made: Match) -> MatchView {
  claim result.id == id and result.shows(made)
  claim if matching.adds_up(made.members) { result.adds_up() }

  [line] = members_of(made, :line) else panic("a saved match has one line")
  (invoices, fees) = (members_of(made, :invoice), members_of(made, :fee))
  reversed_in = state.reversals.get(id)?.month
  MatchView { id, month: made.month, line, invoices, fees, by: made.by, at: made.at, reversed_in }
}

fn members_of(made: Match, kind: Kind) -> List<BriefEntry> {
  claim shows_members(result, made, kind)
  claim cents(result) == matching.cents(made.members, kind)

  made.members
    .filter(member => member.kind == kind)
    .map(member => BriefEntry { id: member.id, amount: member.amount })
}

pub data ReversalView {
  month: time.YearMonth,
  reason: Text,
  by: Text,
  at: Moment,
  reverses: MatchView,
}

pub ReversalView is Json

pub spec fn ReversalView.shows(self, state: State, reversal: Reversal) -> Bool {
  @month == reversal.month
    and @reason == reversal.reason
    and @by == reversal.by
    and @at == reversal.at
    and state.matches.row(@reverses.id) is some(original)
    and @reverses.shows(original)
}

pub fn of_reversal(state: State, match_id: Str, reversal: Reversal) -> ReversalView {
  claim result.reverses.id == match_id and result.shows(state, reversal)

  original =
    state.matches.get(match_id) else panic("a reversed match is locked, so it's still there")
  Reversal { month, reason, by, at } = reversal
  ReversalView { month, reason, by, at, reverses: of_match(state, match_id, original) }
}

pub data SplitView {
  invoice: BriefEntry,
  parts: List<BriefEntry>,
  month: time.YearMonth,
  by: Text,
  at: Moment,
}

pub SplitView is Json

pub spec fn SplitView.shows(self, whole: Entry) -> Bool {
  whole.split is some(split)
    and @invoice.amount == whole.details.amount
    and @month == split.month
    and @by == split.by
    and @at == split.at
    and @parts.size == split.parts.size
    and every i in 0..@parts.size {
      @parts[i].id == split.parts[i].id and @parts[i].amount == split.parts[i].amount
    }
}

// Returns none if the invoice isn't split.
pub fn of_split(id: Str, whole: Entry) -> SplitView? {
  claim if result is some(view) {
    view.invoice.id == id and view.shows(whole)
  } else {
    whole.split is none
  }

  split = try whole.split
  SplitView {
    invoice: BriefEntry { id, amount: whole.details.amount },
    parts: split.parts.map(part => BriefEntry { id: part.id, amount: part.amount }),
    month: split.month,
    by: split.by,
    at: split.at,
  }
}
