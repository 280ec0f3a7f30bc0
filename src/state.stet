// The stored data, and the rules that every change to it has to pass.
part entry_rules, invariants, match_rules

import time { YearMonth }
import server/saved_state { Tx }
import server/store
import ./access
import ./entry { Details, Entry, EntryKey, Kind }
import ./line_log
import ./matching { Match, Part, Reversal }
import ./reports
import ./splitting { Split, SplitPart }

pub data EntryIndexes {
  unmatched: store.Index<Text>,  // by the name of their kind
  line_month: store.Index<YearMonth>,
  split_month: store.Index<YearMonth>,
}

pub EntryIndexes is store.Indexes<EntryKey, Entry> {
  fn add_keys(edit self, key: EntryKey, entry: Entry) {
    if entry.match_id is none and entry.split is none { @unmatched.add(key.0) }
    if key.0 == Kind.line.name { @line_month.add(entry.month) }
    if entry.split is some(split) { @split_month.add(split.month) }
  }
}

pub data MatchIndexes { month: store.Index<YearMonth> }

pub MatchIndexes is store.Indexes<Text, Match> {
  fn add_keys(edit self, _id: Text, made: Match) { @month.add(made.month) }
}

pub data ReversalIndexes { month: store.Index<YearMonth> }

pub ReversalIndexes is store.Indexes<Text, Reversal> {
  fn add_keys(edit self, _match_id: Text, reversal: Reversal) { @month.add(reversal.month) }
}

// `report` is the JSON as it read at the lock, so that not even a later release can change it.
pub data Lock { by: Text, at: Moment, report: Text }

pub type State {
  pub entries: store.Table<EntryKey, Entry, store.InMemory, EntryIndexes> = store.Table(),
  pub matches: store.Table<Text, Match, store.InMemory, MatchIndexes> = store.Table(),

  // A reversal's key is the id of the match that it cancels.
  pub reversals: store.Table<Text, Reversal, store.InMemory, ReversalIndexes> = store.Table(),
  pub locks: store.Table<YearMonth, Lock> = store.Table(),

  // Months lock in order, so this one and all later ones are open, and no others.
  pub open_from: YearMonth = YearMonth { year: 0, month: 1 },
}

pub State is store.Tables

pub const database = saved_state.Database<State>.new()

pub fn State.is_open(self, month: YearMonth) -> Bool { month >= @open_from }

pub fn State.is_live(self, match_id: Str) -> Bool {
  @matches.has(match_id) and not @reversals.has(match_id)
}

// What belongs in a locked month is booked in the earliest open one.
pub fn State.booking_month(self, month: YearMonth) -> YearMonth {
  claim result >= month and @is_open(result)
  claim every other: YearMonth {
    if other >= month and @is_open(other) { result <= other }
  }

  if @is_open(month) { month } else { @open_from }
}

// The books begin with the month of the earliest statement line, and go on with no gaps. So a
// mistyped month is refused, which matters since a lock can't be undone.
pub fn State.next_to_lock(self) -> YearMonth? {
  claim if @locks.size() > 0 {
    result == @open_from
  } else {
    every id: Text {
      if @entries.row(Kind.line.key(id)) is some(line) {
        result is some(first) and first <= line.month
      }
    }
  }

  claim if @locks.size() == 0 and result is some(first) {
    any id: Text { @entries.row(Kind.line.key(id))?.month == first }
  }

  if @locks.size() > 0 { return @open_from }
  @entries.all_by(it => it.line_month).limit(1).values().first()?.month
}

pub fn has_ended(month: YearMonth, now: Moment) -> Bool {
  claim result == (month.last_day() < time.date(now))

  month < time.date(now).year_month()
}

// The split that one version of an entry has, unless the other version has it too.
fn split_only_in(entry: Entry?, other: Entry?) -> Split? {
  if entry?.split == other?.split { none } else { entry?.split }
}

// Whether that invoice has a split with that part here, which it doesn't have in `other`.
fn State.alone_splits(self, other: State, whole_id: Str, part: EntryKey) -> Bool {
  key = Kind.invoice.key(whole_id)
  split_only_in(@entries.get(key), other.entries.get(key)) is some(split) and split.lists(part)
}

// Whether the part's entry is as a split of that invoice makes it.
fn State.has_new_part(self, whole_id: Str, whole: Entry, split: Split, part: SplitPart) -> Bool {
  details = Details { ..whole.details, amount: part.amount }
  @entries.get(part.key()) == Entry { details, month: split.month, part_of: whole_id }
}

fn is_signed(tx: Tx, by: Str, at: Moment) -> Bool { by == tx.user_id and at == tx.now }

pub State is saved_state.Stored {
  // This is here, and not in the routes, so that no new route can leave it out.
  fn add_to_change(before: State, edit after: State, edit tx: Tx) {
    line_log.add_changes(before, after, edit tx)
  }

  fn rules(before: State, after: State, edit tx: Tx) {
    // A new table won't compile until it's listed here.
    State { entries, matches, reversals, locks, open_from } = after

    keep_correction_rules(before, after, edit tx)
    keep_entry_rules(before, after, edit tx)
    keep_reversal_rules(before, after, edit tx)
    keep_match_rules(before, after, edit tx)

    adds_up = entries.all_changes(before.entries, (key, was, now) => {
      split_only_in(now, was) is not some(split)
        or (key.0 == Kind.invoice.name
          and now is some(whole)
          and splitting.divides(split.parts, whole.details.amount))
    })

    kept_adds_up = tx.keeps_rule("a split is of an invoice, and its parts add up to it", adds_up)
    proved require kept_adds_up

    // Whatever has a part, at any depth, is split. So this keeps the two from both being matched.
    wholes_unmatched = entries.all_changes(before.entries, (_, _, now) => {
      now?.split is none or now?.match_id is none
    })

    kept_wholes_unmatched = tx.keeps_rule("a split invoice is in no live match", wholes_unmatched)
    proved require kept_wholes_unmatched

    makes_parts = entries.all_changes(before.entries, (key, was, now) => {
      split_only_in(now, was) is not some(split)
        or (now is some(whole) and split.parts.all(part => {
          not before.entries.has(part.key()) and after.has_new_part(key.1, whole, split, part)
        }))
    })

    kept_makes_parts = tx.keeps_rule("a new split makes each of its parts", makes_parts)
    proved require kept_makes_parts

    undone_whole = entries.all_changes(before.entries, (_, was, now) => {
      split_only_in(was, now) is not some(split)
        or (now is some(whole)
          and whole.split is none
          and after.is_open(split.month)
          and split.parts.all(part => not entries.has(part.key())))
    })

    kept_undone_whole = tx.keeps_rule(
      "a split ends only in an open month, and leaves its invoice and no parts",
      undone_whole,
    )
    proved require kept_undone_whole

    parts_follow = entries.all_changes(before.entries, (key, was, now) => match (was, now) {
      (some(old_entry), some(entry)) => old_entry.part_of == entry.part_of
      (none, some(added)) => added.part_of is not some(id) or after.alone_splits(before, id, key)
      (some(gone), none) => gone.part_of is not some(id) or before.alone_splits(after, id, key)
      (none, none) => true
    })

    kept_parts_follow = tx.keeps_rule("a part comes and goes only with its split", parts_follow)
    proved require kept_parts_follow

    locks_fixed = locks.all_old_rows(before.locks, _ => false) and open_from >= before.open_from
    kept_locks_fixed = tx.keeps_rule("a lock and its report are forever", locks_fixed)
    proved require kept_locks_fixed

    splits_booked = entries.all_changes(before.entries, (_, was, now) => {
      split_only_in(now, was) is not some(split)
        or (was is some(whole) and split.month == after.booking_month(whole.month))
    })

    kept_splits_booked =
      tx.keeps_rule("a split is booked in the first open month from its invoice's", splits_booked)
    proved require kept_splits_booked

    by_owner = tx.role >= access.owner_role
      or (open_from == before.open_from and locks.all_changes(before.locks, (_, _, _) => false))
    kept_by_owner = tx.keeps_rule("only an owner locks a month", by_owner)
    proved require kept_by_owner

    ended = locks.all_changes(before.locks, (month, _, _) => {
      has_ended(month, tx.now) and not after.is_open(month)
    })

    kept_ended = tx.keeps_rule("a lock closes a month that has ended", ended)
    proved require kept_ended

    in_turn = locks.all_changes(before.locks, (month, _, _) => {
      month == before.next_to_lock() and month.months_until(open_from) == 1
    })

    kept_in_turn = tx.keeps_rule("a lock closes the next month in turn, and no later one", in_turn)
    proved require kept_in_turn

    closed_by_lock = open_from == before.open_from or locks.size() > before.locks.size()
    kept_closed_by_lock = tx.keeps_rule("only a lock closes a month", closed_by_lock)
    proved require kept_closed_by_lock

    // Making a report again would slow down every lock, while other writers wait. So only its
    // heading is checked here, and the whole of it is proved below.
    headed = locks.all_changes(before.locks, (month, _, now) => {
      now is some(lock) and reports.has_heading(lock.report, month)
    })

    tx.guard_rule("a lock's report is headed by its month", headed)

    signed = matches.all_changes(
      before.matches,
      (_, _, now) => now is not some(made) or is_signed(tx, made.by, made.at),
    )
      and reversals.all_changes(
        before.reversals,
        (_, _, now) => now is not some(reversal) or is_signed(tx, reversal.by, reversal.at),
      )
      and locks.all_changes(
        before.locks,
        (_, _, now) => now is not some(lock) or is_signed(tx, lock.by, lock.at),
      )
    kept_signed = tx.keeps_rule("a match, a reversal or a lock says who made it, and when", signed)
    proved require kept_signed

    splits_signed = entries.all_changes(before.entries, (_, was, now) => {
      split_only_in(now, was) is not some(split) or is_signed(tx, split.by, split.at)
    })

    kept_splits_signed = tx.keeps_rule("a split says who made it, and when", splits_signed)
    proved require kept_splits_signed

    if not tx.skips_proof {
      // A lock saves the month's own report, as it read just before.
      proved require every month: YearMonth {
        if before.locks.row(month) is none and locks.row(month) is some(lock) {
          before.is_open(month) and lock.report == reports.of_open_month(before, month)
        }
      }

      proved require if before.is_valid() { after.is_valid() }
      proved require if before.is_sound() { after.has_no_strays() }
      proved require if before.is_sound() { after.matches_add_up() }
      proved require if before.is_sound() { after.reverses_in_order() }
      proved require if before.is_sound() { after.reuses_only_freed_entries() }
      proved require if before.is_sound() { after.locks_have_no_gaps() }
      proved require if before.is_sound() { after.splits_hold_parts() }
      proved require if before.is_sound() { after.has_no_orphans() }
      proved require if before.is_sound() { after.splits_in_order() }
      proved require if before.honors_locks() { after.honors_locks() }
    }
  }
}
