// The store's rules about entries: how they're corrected, and which month they're booked in.
part of state

fn keep_correction_rules(before: State, after: State, edit tx: Tx) {
  corrects_one = after.entries.all_changes(before.entries, (key, was, now) => {
    not is_corrected(was, now)
      or (keeps_its_place(was, now)
        and after.entries.all_changes(before.entries, (other, _, _) => other == key))
  })

  kept_corrects_one =
    tx.keeps_rule("a correction changes only one entry's amount or description", corrects_one)
  proved require kept_corrects_one

  corrects_open = after.entries.all_changes(before.entries, (_, was, now) => {
    not is_corrected(was, now) or (was is some(entry) and after.is_open(entry.month))
  })

  kept_corrects_open = tx.keeps_rule("an entry in a closed month is never corrected", corrects_open)
  proved require kept_corrects_open

  // A match or a split is only added up when it's made, so this is what keeps it right.
  amounts_fixed = after.entries.all_changes(before.entries, (_, was, now) => {
    was is not some(entry)
      or now is none
      or now?.details.amount == entry.details.amount
      or (entry.match_id is none and entry.split is none and entry.part_of is none)
  })

  kept_amounts_fixed =
    tx.keeps_rule("an entry that's matched, split or a part keeps its amount", amounts_fixed)
  proved require kept_amounts_fixed
}

fn is_corrected(was: Entry?, now: Entry?) -> Bool {
  was is not none and now is not none and was?.details != now?.details
}

// Whether two versions of an entry differ in nothing but their amount and description.
fn keeps_its_place(was: Entry?, now: Entry?) -> Bool {
  was is some(old_entry)
    and now is some(entry)
    and entry.details.date == old_entry.details.date
    and entry == Entry { ..old_entry, details: entry.details }
}

fn keep_entry_rules(before: State, after: State, edit tx: Tx) {
  // An entry in a locked month may still join or leave a match, or be split, in a later month.
  entries_fixed = after.entries.all_changes(before.entries, (_, was, now) => match (was, now) {
    (some(old_entry), some(entry)) => old_entry.month == entry.month
    (some(entry), none) | (none, some(entry)) => after.is_open(entry.month)
    (none, none) => true
  })

  kept_entries_fixed =
    tx.keeps_rule("no entry is added to a locked month, or taken from it", entries_fixed)
  proved require kept_entries_fixed

  // A part is booked with its split instead.
  entries_booked = after.entries.all_changes(before.entries, (_, was, now) => {
    was is not none
      or now is not some(entry)
      or entry.part_of is not none
      or entry.month == after.booking_month(entry.details.date.year_month())
  })

  kept_entries_booked =
    tx.keeps_rule("an entry is booked in the first open month from its date", entries_booked)
  proved require kept_entries_booked
}
