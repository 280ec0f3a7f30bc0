// The stored data, and the rules that every change to it has to pass. Each subject's rules are in
// one of the files below, and `State.rules` runs them all.
part entry_rules, invariants, lock_rules, match_rules, split_rules

import time { YearMonth }
import server/saved_state { Tx }
import server/store
import ./access
import ./entry { Details, Entry, EntryKey, Kind }
import ./line_log
import ./matching { Match, Member, Reversal }
import ./reports
import ./splitting { Split, SplitPart }

pub data EntryIndexes {
  unmatched: store.Index<Text>,  // by the name of their kind
  line_month: store.Index<YearMonth>,
  split_month: store.Index<YearMonth>,
}

pub EntryIndexes is store.Indexes<EntryKey, Entry> {
  fn add_keys(edit self, key: EntryKey, entry: Entry) {
    if entry.match_id is none and entry.split is none { @unmatched.add(key.0) }
    if key.0 == Kind.line.name { @line_month.add(entry.month) }
    if entry.split is some(split) { @split_month.add(split.month) }
  }
}

pub data MatchIndexes { month: store.Index<YearMonth> }

pub MatchIndexes is store.Indexes<Text, Match> {
  fn add_keys(edit self, _id: Text, made: Match) { @month.add(made.month) }
}

pub data ReversalIndexes { month: store.Index<YearMonth> }

pub ReversalIndexes is store.Indexes<Text, Reversal> {
  fn add_keys(edit self, _match_id: Text, reversal: Reversal) { @month.add(reversal.month) }
}

// `report` is the JSON as it read at the lock, so that not even a later release can change it.
pub data Lock { by: Text, at: Moment, report: Text }

pub type State {
  pub entries: store.Table<EntryKey, Entry, store.InMemory, EntryIndexes> = store.Table(),
  pub matches: store.Table<Text, Match, store.InMemory, MatchIndexes> = store.Table(),

  // A reversal's key is the id of the match that it cancels.
  pub reversals: store.Table<Text, Reversal, store.InMemory, ReversalIndexes> = store.Table(),
  pub locks: store.Table<YearMonth, Lock> = store.Table(),

  // Months lock in order, so this one and all later ones are open, and no others.
  pub open_from: YearMonth = YearMonth { year: 0, month: 1 },
}

pub State is store.Tables

pub const database = saved_state.Database<State>.new()

pub fn State.is_open(self, month: YearMonth) -> Bool { month >= @open_from }

pub fn State.is_live(self, match_id: Str) -> Bool {
  @matches.has(match_id) and not @reversals.has(match_id)
}

// What belongs in a locked month is booked in the earliest open one.
pub fn State.booking_month(self, month: YearMonth) -> YearMonth {
  claim result >= month and @is_open(result)
  claim every other: YearMonth {
    if other >= month and @is_open(other) { result <= other }
  }

  if @is_open(month) { month } else { @open_from }
}

// The books begin with the month of the earliest statement line, and go on with no gaps. So a
// mistyped month is refused, which matters since a lock can't be undone.
pub fn State.next_to_lock(self) -> YearMonth? {
  claim if @locks.size() > 0 {
    result == @open_from
  } else {
    every id: Text {
      if @entries.row(Kind.line.key(id)) is some(line) {
        result is some(first) and first <= line.month
      }
    }
  }

  claim if @locks.size() == 0 and result is some(first) {
    any id: Text { @entries.row(Kind.line.key(id))?.month == first }
  }

  if @locks.size() > 0 { return @open_from }
  @entries.all_by(it => it.line_month).limit(1).values().first()?.month
}

pub fn has_ended(month: YearMonth, now: Moment) -> Bool {
  claim result == (month.last_day() < time.date(now))

  month < time.date(now).year_month()
}

pub State is saved_state.Stored {
  // This is here, and not in the routes, so that no new route can leave it out.
  fn add_to_change(before: State, edit after: State, edit tx: Tx) {
    line_log.add_changes(before, after, edit tx)
  }

  fn rules(before: State, after: State, edit tx: Tx) {
    // A new table won't compile until it's listed here, as a reminder to give it rules.
    State { entries: _, matches: _, reversals: _, locks: _, open_from: _ } = after

    // A change that breaks several rules is refused in the name of the first.
    keep_correction_rules(before, after, edit tx)
    keep_entry_rules(before, after, edit tx)
    keep_reversal_rules(before, after, edit tx)
    keep_match_rules(before, after, edit tx)
    keep_split_rules(before, after, edit tx)
    keep_lock_rules(before, after, edit tx)
    keep_signing_rule(before, after, edit tx)

    // Every change keeps the invariants. These lines have to stay in this function: it's only
    // because it has a `proved require` of its own that those above are proved for each route.
    if not tx.skips_proof {
      proved require if before.live_matches_hold_members() { after.live_matches_hold_members() }
      proved require if before.is_sound() { after.has_no_strays() }
      proved require if before.is_sound() { after.matches_add_up() }
      proved require if before.is_sound() { after.reverses_in_order() }
      proved require if before.is_sound() { after.reuses_only_freed_entries() }
      proved require if before.is_sound() { after.locks_have_no_gaps() }
      proved require if before.is_sound() { after.splits_hold_parts() }
      proved require if before.is_sound() { after.has_no_orphans() }
      proved require if before.is_sound() { after.splits_in_order() }
      proved require if before.honors_locks() { after.honors_locks() }
    }
  }
}

fn keep_signing_rule(before: State, after: State, edit tx: Tx) {
  signed = after.matches.all_changes(before.matches, (_, _, now) => {
    now is not some(made) or is_signed(tx, made.by, made.at)
  })
    and after.reversals.all_changes(before.reversals, (_, _, now) => {
      now is not some(reversal) or is_signed(tx, reversal.by, reversal.at)
    })
    and after.entries.all_changes(before.entries, (_, was, now) => {
      split_only_in(now, was) is not some(split) or is_signed(tx, split.by, split.at)
    })
    and after.locks.all_changes(before.locks, (_, _, now) => {
      now is not some(lock) or is_signed(tx, lock.by, lock.at)
    })

  kept_signed =
    tx.keeps_rule("a match, a reversal, a split or a lock says who made it, and when", signed)
  proved require kept_signed
}

fn is_signed(tx: Tx, by: Str, at: Moment) -> Bool { by == tx.user_id and at == tx.now }
