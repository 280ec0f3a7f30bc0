// The store's rules about splits and their parts.
part of state

fn keep_split_rules(before: State, after: State, edit tx: Tx) {
  adds_up = after.entries.all_changes(before.entries, (key, was, now) => {
    split_only_in(now, was) is not some(split)
      or (key.0 == Kind.invoice.name
        and now is some(whole)
        and splitting.divides(split.parts, whole.details.amount))
  })

  kept_adds_up = tx.keeps_rule("a split is of an invoice, and its parts add up to it", adds_up)
  proved require kept_adds_up

  // Whatever has a part, at any depth, is split. So this keeps the two from both being matched.
  wholes_unmatched = after.entries.all_changes(before.entries, (_, _, now) => {
    now?.split is none or now?.match_id is none
  })

  kept_wholes_unmatched = tx.keeps_rule("a split invoice is in no live match", wholes_unmatched)
  proved require kept_wholes_unmatched

  makes_parts = after.entries.all_changes(before.entries, (key, was, now) => {
    split_only_in(now, was) is not some(split)
      or (now is some(whole) and split.parts.all(part => {
        not before.entries.has(part.key()) and after.has_new_part(key.1, whole, split, part)
      }))
  })

  kept_makes_parts = tx.keeps_rule("a new split makes each of its parts", makes_parts)
  proved require kept_makes_parts

  undone_whole = after.entries.all_changes(before.entries, (_, was, now) => {
    split_only_in(was, now) is not some(split)
      or (now is some(whole)
        and whole.split is none
        and after.is_open(split.month)
        and split.parts.all(part => not after.entries.has(part.key())))
  })

  kept_undone_whole = tx.keeps_rule(
    "a split ends only in an open month, and leaves its invoice and no parts",
    undone_whole,
  )
  proved require kept_undone_whole

  parts_follow = after.entries.all_changes(before.entries, (key, was, now) => match (was, now) {
    (some(old_entry), some(entry)) => old_entry.part_of == entry.part_of
    (none, some(added)) => added.part_of is not some(id) or after.alone_splits(before, id, key)
    (some(gone), none) => gone.part_of is not some(id) or before.alone_splits(after, id, key)
    (none, none) => true
  })

  kept_parts_follow = tx.keeps_rule("a part comes and goes only with its split", parts_follow)
  proved require kept_parts_follow

  splits_booked = after.entries.all_changes(before.entries, (_, was, now) => {
    split_only_in(now, was) is not some(split)
      or (was is some(whole) and split.month == after.booking_month(whole.month))
  })

  kept_splits_booked =
    tx.keeps_rule("a split is booked in the first open month from its invoice's", splits_booked)
  proved require kept_splits_booked
}

// The split that one version of an entry has, unless the other version has it too.
fn split_only_in(entry: Entry?, other: Entry?) -> Split? {
  if entry?.split == other?.split { none } else { entry?.split }
}

// Whether the part's entry is as a split of that invoice makes it.
fn State.has_new_part(self, whole_id: Str, whole: Entry, split: Split, part: SplitPart) -> Bool {
  details = Details { ..whole.details, amount: part.amount }
  @entries.get(part.key()) == Entry { details, month: split.month, part_of: whole_id }
}

// Whether that invoice has a split with that part here, which it doesn't have in `other`.
fn State.alone_splits(self, other: State, whole_id: Str, part: EntryKey) -> Bool {
  key = Kind.invoice.key(whole_id)
  split_only_in(@entries.get(key), other.entries.get(key)) is some(split) and split.lists(part)
}
