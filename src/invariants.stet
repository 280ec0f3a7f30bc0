// What's true of the books as a whole. `State.rules` proves that every change keeps it true, and
// none of it runs.
part of state

// Every live match holds each of its members.
pub spec fn State.live_matches_hold_members(self) -> Bool {
  every id: Text {
    if @matches.row(id) is some(made) and @reversals.row(id) is none {
      every member in made.members {
        @entries.row(member.key()) is some(entry)
          and entry.match_id == id
          and entry.details.amount == member.amount
      }
    }
  }
}

// The other way around: an entry that names a match is a member of it, and that match is live.
pub spec fn State.has_no_strays(self) -> Bool {
  every key: EntryKey {
    if @entries.row(key)?.match_id is some(id) {
      @reversals.row(id) is none
        and @matches.row(id) is some(made)
        and matching.lists(made.members, key)
    }
  }
}

// Every match nets to its line, even one that's since been reversed.
pub spec fn State.matches_add_up(self) -> Bool {
  every id: Text {
    if @matches.row(id) is some(made) { matching.adds_up(made.members) }
  }
}

// A reversal comes after its match, which is locked, and no later than the earliest open month.
pub spec fn State.reverses_in_order(self) -> Bool {
  every id: Text {
    if @reversals.row(id) is some(reversal) {
      @matches.row(id) is some(made)
        and made.month < reversal.month
        and reversal.month <= @open_from
    }
  }
}

// The rules ask `is_open` what may change, so this ties it to the locks themselves.
pub spec fn State.honors_locks(self) -> Bool {
  every month: YearMonth {
    if @locks.row(month) is not none { not @is_open(month) }
  }
}

// No month is skipped, from the first one that's locked, and no statement line is closed without a
// report.
pub spec fn State.locks_have_no_gaps(self) -> Bool {
  (every locked: YearMonth {
    every month: YearMonth {
      if @locks.row(locked) is not none and locked <= month {
        @is_open(month) or @locks.row(month) is not none
      }
    }
  })
    and every id: Text {
      if @entries.row(Kind.line.key(id)) is some(line) {
        @is_open(line.month) or @locks.row(line.month) is not none
      }
    }
}

// Whether that match had been reversed by the end of that month.
pub spec fn State.is_reversed_by(self, id: Str, month: YearMonth) -> Bool {
  @reversals.row(id) is some(reversal) and reversal.month <= month
}

// If two matches list the same entry, one was reversed by the month that the other is booked in.
pub spec fn State.reuses_only_freed_entries(self) -> Bool {
  every a: Text {
    every b: Text {
      if a != b and @matches.row(a) is some(first) and @matches.row(b) is some(second) {
        @is_reversed_by(a, second.month)
          or @is_reversed_by(b, first.month)
          or share_nothing(first, second)
      }
    }
  }
}

pub spec fn share_nothing(first: Match, second: Match) -> Bool {
  every x in first.members {
    every y in second.members { x.kind != y.kind or x.id != y.id }
  }
}

// A split invoice is in no match, and its parts are in the books and add up to it.
pub spec fn State.splits_hold_parts(self) -> Bool {
  every key: EntryKey {
    if @entries.row(key) is some(whole) and whole.split is some(split) {
      key.0 == Kind.invoice.name
        and whole.match_id is none
        and splitting.is_division(split.parts, whole.details.amount)
        and every part in split.parts {
          @entries.row(part.key()) is some(entry)
            and entry.part_of == key.1
            and entry.details.amount == part.amount
            and entry.month == split.month
        }
    }
  }
}

// The other way around: an entry that names a whole is a part of that invoice's split.
pub spec fn State.has_no_orphans(self) -> Bool {
  every key: EntryKey {
    if @entries.row(key)?.part_of is some(id) {
      @entries.row(Kind.invoice.key(id))?.split is some(split)
        and any part in split.parts { part.key() == key }
    }
  }
}

// No open month comes between an invoice and its split.
pub spec fn State.splits_in_order(self) -> Bool {
  every key: EntryKey {
    if @entries.row(key) is some(whole) and whole.split is some(split) {
      whole.month <= split.month and (split.month == whole.month or split.month <= @open_from)
    }
  }
}

// `State.rules` needs a line for each of these.
pub spec fn State.is_sound(self) -> Bool {
  @live_matches_hold_members()
    and @has_no_strays()
    and @matches_add_up()
    and @reverses_in_order()
    and @honors_locks()
    and @locks_have_no_gaps()
    and @reuses_only_freed_entries()
    and @splits_hold_parts()
    and @has_no_orphans()
    and @splits_in_order()
}

pub proof fn new_state_is_sound() { claim State {}.is_sound() }

// The harm that must never happen: one entry explains money in two live matches.
pub proof fn live_matches_share_nothing(state: State, a: Text, b: Text) {
  require state.live_matches_hold_members(), a != b
  require state.reversals.row(a) is none, state.reversals.row(b) is none

  claim if state.matches.row(a) is some(first) and state.matches.row(b) is some(second) {
    share_nothing(first, second)
  }
}

pub spec fn State.was_live(self, id: Str, month: YearMonth) -> Bool {
  @matches.row(id) is some(made) and made.month <= month and not @is_reversed_by(id, month)
}

pub spec fn State.was_matched(self, key: EntryKey, month: YearMonth) -> Bool {
  any id: Text {
    @was_live(id, month) and @matches.row(id) is some(made) and matching.lists(made.members, key)
  }
}

// Nor was that ever so at the end of any month, which is how a report sees the books.
pub proof fn no_month_has_an_entry_in_two_matches(
  state: State,
  month: YearMonth,
  a: Text,
  b: Text,
) {
  require state.is_sound(), a != b, state.was_live(a, month), state.was_live(b, month)

  claim state.matches.row(a) is some(first)
    and state.matches.row(b) is some(second)
    and share_nothing(first, second)
}

pub spec fn State.was_split(self, key: EntryKey, month: YearMonth) -> Bool {
  @entries.row(key)?.split is some(split) and split.month <= month
}

// Each of these invoices was directly split from the next, so the first is a part of the last.
pub spec fn State.is_lineage(self, ids: [Text]) -> Bool {
  ids.size >= 2 and every i in 1..ids.size {
    @entries.row(Kind.invoice.key(ids[i - 1]))?.part_of == ids[i]
  }
}

// The harm that must never happen: an invoice is paid, and so is a part of it, at any depth. No
// live match lists an invoice that has a part.
pub proof fn no_whole_is_matched(state: State, ids: [Text], match_id: Text) {
  require state.is_sound(), state.is_lineage(ids), state.reversals.row(match_id) is none

  claim if state.matches.row(match_id) is some(made) {
    not matching.lists(made.members, Kind.invoice.key(ids[ids.size - 1]))
  }
}

// Nor is money lost between months: by any open month that has an invoice, its parts are booked
// too.
pub proof fn parts_replace_their_whole(state: State, id: Text, month: YearMonth) {
  require state.is_sound(), state.is_open(month)

  claim if state.entries.row(Kind.invoice.key(id)) is some(whole) and whole.split is some(split) {
    every part in split.parts {
      state.entries.row(part.key()) is some(entry)
        and (entry.month <= month) == (whole.month <= month)
    }
  }
}
