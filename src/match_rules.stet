// The store's rules about matches, and about the reversals that cancel them.
part of state

fn keep_match_rules(before: State, after: State, edit tx: Tx) {
  balances = after.matches.all_changes(before.matches, (_, _, now) => {
    now is not some(made) or matching.is_balanced(made.members)
  })

  kept_balances = tx.keeps_rule("a match nets to its line", balances)
  proved require kept_balances

  well_formed = after.matches.all_changes(before.matches, (_, _, now) => {
    now is not some(made) or matching.is_well_formed(made.members)
  })

  kept_well_formed = tx.keeps_rule("a match has one line, and counts nothing twice", well_formed)
  proved require kept_well_formed

  // An entry names one match at most, so these two rules keep it out of a second live one.
  holds_members = after.matches.all_changes(before.matches, (id, _, now) => {
    now is not some(made) or made.members.all(member => after.holds(id, member))
  })

  kept_holds_members = tx.keeps_rule("a new match holds each of its members", holds_members)
  proved require kept_holds_members

  members_stay = after.entries.all_changes(before.entries, (_, was, now) => {
    was?.match_id is not some(id) or now?.match_id == id or not after.is_live(id)
  })

  kept_members_stay = tx.keeps_rule("nothing is taken from a live match", members_stay)
  proved require kept_members_stay

  // An entry that named any other match would be in no unmatched list, and could never be
  // matched.
  joins_new_match = after.entries.all_changes(before.entries, (_, was, now) => {
    now?.match_id is not some(id)
      or was?.match_id == id
      or (after.matches.has(id) and not before.matches.has(id))
  })
    and after.matches.all_changes(before.matches, (id, _, now) => {
      now is not some(made) or after.is_joined_only_by_members(before, id, made)
    })

  kept_joins_new_match =
    tx.keeps_rule("an entry only joins a new match that lists it", joins_new_match)
  proved require kept_joins_new_match

  matches_fixed = after.matches.all_old_rows(before.matches, made => after.is_open(made.month))
    and after.matches.all_new_values(
      before.matches,
      made => made.month,
      month => after.is_open(month),
    )
  kept_matches_fixed = tx.keeps_rule("a locked month's matches never change", matches_fixed)
  proved require kept_matches_fixed

  matches_booked = after.matches.all_changes(before.matches, (_, _, now) => {
    now is not some(made) or made.members.all(member => {
      member.kind is not :line
        or (after.entries.get(member.key()) is some(line)
          and made.month == after.booking_month(line.month))
    })
  })

  kept_matches_booked =
    tx.keeps_rule("a match is booked in the first open month from its line's", matches_booked)
  proved require kept_matches_booked

  frees_members = after.reversals.all_changes(before.reversals, (id, _, _) => {
    after.matches.get(id) is some(original) and after.has_freed(id, original)
  })
    and after.matches.all_changes(before.matches, (id, was, _) => {
      was is not some(undone) or after.has_freed(id, undone)
    })

  kept_frees_members =
    tx.keeps_rule("a match that's reversed or undone frees its members", frees_members)
  proved require kept_frees_members
}

// Whether the member's entry has that amount, and names that match as its own.
fn State.holds(self, match_id: Str, member: Member) -> Bool {
  @entries.get(member.key()) is some(entry)
    and entry.match_id == match_id
    and entry.details.amount == member.amount
}

// The set keeps this from taking quadratic time on a match with thousands of members.
fn State.is_joined_only_by_members(self, before: State, match_id: Str, made: Match) -> Bool {
  keys = matching.keys(made.members)
  @entries.all_changes(before.entries, (key, _, now) => now?.match_id != match_id or keys.has(key))
}

fn State.has_freed(self, match_id: Str, ended: Match) -> Bool {
  ended.members.all(member => @entries.get(member.key())?.match_id != match_id)
}

fn keep_reversal_rules(before: State, after: State, edit tx: Tx) {
  reverses_later = after.reversals.all_changes(before.reversals, (id, was, now) => {
    was is none
      and now is some(reversal)
      and after.is_open(reversal.month)
      and after.matches.get(id) is some(original)
      and not after.is_open(original.month)
  })

  kept_reverses_later = tx.keeps_rule(
    "a reversal is final, and cancels a locked match in an open month",
    reverses_later,
  )
  proved require kept_reverses_later

  reversals_booked = after.reversals.all_new_values(
    before.reversals,
    reversal => reversal.month,
    month => month == after.open_from,
  )
  kept_reversals_booked =
    tx.keeps_rule("a reversal is booked in the earliest open month", reversals_booked)
  proved require kept_reversals_booked
}
