// What's true of the books as a whole. `State.rules` proves that every change keeps it true, and
// none of it runs.
part of state

// Every live match holds each of its parts.
pub spec fn State.is_valid(self) -> Bool {
  every id: Text {
    if @matches.row(id) is some(made) and @reversals.row(id) is none {
      every part in made.parts {
        @entries.row(part.key()) is some(entry)
          and entry.match_id == id
          and entry.details.amount == part.amount
      }
    }
  }
}

// The other way around: an entry that names a match is a part of it, and that match is live.
pub spec fn State.has_no_strays(self) -> Bool {
  every key: EntryKey {
    if @entries.row(key)?.match_id is some(id) {
      @reversals.row(id) is none
        and @matches.row(id) is some(made)
        and matching.lists(made.parts, key)
    }
  }
}

// A reversal comes after its match, which is locked, and no later than the earliest open month.
pub spec fn State.reverses_in_order(self) -> Bool {
  every id: Text {
    if @reversals.row(id) is some(reversal) {
      @matches.row(id) is some(made)
        and made.month < reversal.month
        and reversal.month <= @open_from
    }
  }
}

// The rules ask `is_open` what may change, so this ties it to the locks themselves.
pub spec fn State.honors_locks(self) -> Bool {
  every month: YearMonth {
    if @locks.row(month) is not none { not @is_open(month) }
  }
}

// No month is skipped, from the first one that's locked, and no statement line is closed without a
// report.
pub spec fn State.locks_have_no_gaps(self) -> Bool {
  (every locked: YearMonth {
    every month: YearMonth {
      if @locks.row(locked) is not none and locked <= month {
        @is_open(month) or @locks.row(month) is not none
      }
    }
  })
    and every id: Text {
      if @entries.row(Kind.line.key(id)) is some(line) {
        @is_open(line.month) or @locks.row(line.month) is not none
      }
    }
}

// Whether that match had been reversed by the end of that month.
pub spec fn State.is_reversed_by(self, id: Str, month: YearMonth) -> Bool {
  @reversals.row(id) is some(reversal) and reversal.month <= month
}

// If two matches list the same entry, one was reversed by the month that the other is booked in.
pub spec fn State.reuses_only_freed_entries(self) -> Bool {
  every a: Text {
    every b: Text {
      if a != b and @matches.row(a) is some(first) and @matches.row(b) is some(second) {
        @is_reversed_by(a, second.month)
          or @is_reversed_by(b, first.month)
          or share_nothing(first, second)
      }
    }
  }
}

pub spec fn share_nothing(first: Match, second: Match) -> Bool {
  every x in first.parts {
    every y in second.parts { x.kind != y.kind or x.id != y.id }
  }
}

// `State.rules` needs a line for each of these.
pub spec fn State.is_sound(self) -> Bool {
  @is_valid()
    and @has_no_strays()
    and @reverses_in_order()
    and @honors_locks()
    and @locks_have_no_gaps()
    and @reuses_only_freed_entries()
}

pub proof fn new_state_is_sound() { claim State {}.is_sound() }

// The harm that must never happen: one entry explains money in two live matches.
pub proof fn live_matches_share_nothing(state: State, a: Text, b: Text) {
  require state.is_valid(), a != b
  require state.reversals.row(a) is none, state.reversals.row(b) is none

  claim if state.matches.row(a) is some(first) and state.matches.row(b) is some(second) {
    every x in first.parts {
      every y in second.parts { x.kind != y.kind or x.id != y.id }
    }
  }
}

pub spec fn State.was_live(self, id: Str, month: YearMonth) -> Bool {
  @matches.row(id) is some(made) and made.month <= month and not @is_reversed_by(id, month)
}

pub spec fn State.was_matched(self, key: EntryKey, month: YearMonth) -> Bool {
  any id: Text {
    @was_live(id, month) and @matches.row(id) is some(made) and matching.lists(made.parts, key)
  }
}

// Nor was that ever so at the end of any month, which is how a report sees the books.
pub proof fn no_month_has_an_entry_in_two_matches(
  state: State,
  month: YearMonth,
  a: Text,
  b: Text,
) {
  require state.is_sound(), a != b, state.was_live(a, month), state.was_live(b, month)

  claim state.matches.row(a) is some(first)
    and state.matches.row(b) is some(second)
    and share_nothing(first, second)
}
