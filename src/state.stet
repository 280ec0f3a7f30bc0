// The stored data, and the rules that every change to it has to pass.
import time { YearMonth }
import server/saved_state { Tx }
import server/store
import ./access
import ./entry { Entry, EntryKey, Kind }
import ./matching { Match, Part, Reversal }

pub data EntryIndexes {
  unmatched: store.Index<Text>,  // by the name of their kind
  line_month: store.Index<YearMonth>,
}

pub EntryIndexes is store.Indexes<EntryKey, Entry> {
  fn add_keys(edit self, key: EntryKey, entry: Entry) {
    if entry.match_id is none { @unmatched.add(key.0) }
    if key.0 == Kind.line.name { @line_month.add(entry.month) }
  }
}

pub data MatchIndexes { month: store.Index<YearMonth> }

pub MatchIndexes is store.Indexes<Text, Match> {
  fn add_keys(edit self, _id: Text, made: Match) { @month.add(made.month) }
}

pub data ReversalIndexes { month: store.Index<YearMonth> }

pub ReversalIndexes is store.Indexes<Text, Reversal> {
  fn add_keys(edit self, _match_id: Text, reversal: Reversal) { @month.add(reversal.month) }
}

// `report` is the JSON as it read at the lock, so that not even a later release can change it.
pub data Lock { by: Text, at: Moment, report: Text }

pub type State {
  pub entries: store.Table<EntryKey, Entry, store.InMemory, EntryIndexes> = store.Table(),
  pub matches: store.Table<Text, Match, store.InMemory, MatchIndexes> = store.Table(),

  // A reversal's key is the id of the match that it cancels.
  pub reversals: store.Table<Text, Reversal, store.InMemory, ReversalIndexes> = store.Table(),
  pub locks: store.Table<YearMonth, Lock> = store.Table(),

  // Months lock in order, so this one and all later ones are open, and no others.
  pub open_from: YearMonth = YearMonth { year: 0, month: 1 },
}

pub State is store.Tables

pub const database = saved_state.Database<State>.new()

pub fn State.is_open(self, month: YearMonth) -> Bool { month >= @open_from }

pub fn State.is_live(self, match_id: Str) -> Bool {
  @matches.has(match_id) and not @reversals.has(match_id)
}

pub fn has_ended(month: YearMonth, now: Moment) -> Bool { month < time.date(now).year_month() }

// Whether the part's entry has that amount, and names that match as its own.
fn State.holds(self, match_id: Str, part: Part) -> Bool {
  @entries.get(part.key()) is some(entry)
    and entry.match_id == match_id
    and entry.details.amount == part.amount
}

fn State.has_freed(self, match_id: Str, ended: Match) -> Bool {
  ended.parts.all(part => @entries.get(part.key())?.match_id != match_id)
}

pub State is saved_state.Stored {
  fn rules(before: State, after: State, edit tx: Tx) {
    // A new table won't compile until it's listed here.
    State { entries, matches, reversals, locks, open_from } = after

    keeps_details = entries.all_changes(before.entries, (_, was, now) => {
      was is none or now is none or was?.details == now?.details
    })

    tx.guard_rule("an entry's details are never overwritten", keeps_details)

    balances = matches.all_changes(before.matches, (_, _, now) => {
      now is not some(made) or matching.is_balanced(made.parts)
    })

    tx.guard_rule("a match nets to its line", balances)

    well_formed = matches.all_changes(before.matches, (_, _, now) => {
      now is not some(made) or matching.is_well_formed(made.parts)
    })

    tx.guard_rule("a match has one line, and counts nothing twice", well_formed)

    // An entry names one match at most, so these two rules keep it out of a second live one.
    takes_parts = matches.all_changes(before.matches, (id, _, now) => {
      now is not some(made) or made.parts.all(part => after.holds(id, part))
    })

    tx.guard_rule("a new match holds each of its parts", takes_parts)

    keeps_parts = entries.all_changes(before.entries, (_, was, now) => {
      was?.match_id is not some(id) or now?.match_id == id or not after.is_live(id)
    })

    tx.guard_rule("nothing is taken from a live match", keeps_parts)

    keeps_locks = locks.all_old_rows(before.locks, _ => false) and open_from >= before.open_from
    tx.guard_rule("a lock and its report are forever", keeps_locks)

    // An entry in a locked month may still join or leave a match, which is booked later.
    keeps_entries = entries.all_changes(before.entries, (_, was, now) => match (was, now) {
      (some(old_entry), some(entry)) => old_entry.month == entry.month
      (some(entry), none) | (none, some(entry)) => after.is_open(entry.month)
      (none, none) => true
    })

    tx.guard_rule("no entry is added to a locked month, or taken from it", keeps_entries)

    keeps_matches = matches.all_old_rows(before.matches, made => after.is_open(made.month))
      and matches.all_new_values(before.matches, made => made.month, month => after.is_open(month))
    tx.guard_rule("a locked month's matches never change", keeps_matches)

    reverses_later = reversals.all_changes(before.reversals, (id, was, now) => {
      was is none
        and now is some(reversal)
        and after.is_open(reversal.month)
        and matches.get(id) is some(original)
        and not after.is_open(original.month)
    })

    tx.guard_rule(
      "a reversal is final, and cancels a locked match in an open month",
      reverses_later,
    )

    frees_parts = reversals.all_changes(before.reversals, (id, _, _) => {
      matches.get(id) is some(original) and after.has_freed(id, original)
    })
      and matches.all_changes(before.matches, (id, was, _) => {
        was is not some(undone) or after.has_freed(id, undone)
      })

    tx.guard_rule("a match that's reversed or undone frees its parts", frees_parts)

    by_owner = tx.role >= access.owner_role
      or (open_from == before.open_from and locks.all_changes(before.locks, (_, _, _) => false))
    tx.guard_rule("only an owner locks a month", by_owner)

    ended = locks.all_changes(before.locks, (month, _, _) => {
      has_ended(month, tx.now) and not after.is_open(month)
    })

    tx.guard_rule("a lock closes a month that has ended", ended)
  }
}
