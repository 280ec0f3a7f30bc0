// The store's rules about locks. What a lock fixes in its month is with the rules about entries,
// matches and splits.
part of state

fn keep_lock_rules(before: State, after: State, edit tx: Tx) {
  locks_fixed =
    after.locks.all_old_rows(before.locks, _ => false) and after.open_from >= before.open_from
  kept_locks_fixed = tx.keeps_rule("a lock and its report are forever", locks_fixed)
  proved require kept_locks_fixed

  by_owner = tx.role >= access.owner_role
    or (after.open_from == before.open_from
      and after.locks.all_changes(before.locks, (_, _, _) => false))
  kept_by_owner = tx.keeps_rule("only an owner locks a month", by_owner)
  proved require kept_by_owner

  ended = after.locks.all_changes(before.locks, (month, _, _) => {
    has_ended(month, tx.now) and not after.is_open(month)
  })

  kept_ended = tx.keeps_rule("a lock closes a month that has ended", ended)
  proved require kept_ended

  in_turn = after.locks.all_changes(before.locks, (month, _, _) => {
    month == before.next_to_lock() and month.months_until(after.open_from) == 1
  })

  kept_in_turn = tx.keeps_rule("a lock closes the next month in turn, and no later one", in_turn)
  proved require kept_in_turn

  closed_by_lock = after.open_from == before.open_from or after.locks.size() > before.locks.size()
  kept_closed_by_lock = tx.keeps_rule("only a lock closes a month", closed_by_lock)
  proved require kept_closed_by_lock

  // Making a report again would slow down every lock, while other writers wait. So only its
  // heading is checked here, and the whole of it is proved below.
  headed = after.locks.all_changes(before.locks, (month, _, now) => {
    now is some(lock) and reports.has_heading(lock.report, month)
  })

  tx.guard_rule("a lock's report is headed by its month", headed)

  if not tx.skips_proof {
    // A lock saves the month's own report, as it read just before.
    proved require every month: YearMonth {
      if before.locks.row(month) is none and after.locks.row(month) is some(lock) {
        before.is_open(month) and lock.report == reports.of_open_month(before, month)
      }
    }
  }
}
