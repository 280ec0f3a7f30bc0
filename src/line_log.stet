// The books keep nothing of what a statement line was, so the log does.
import server/saved_state { Tx }
import ./entry { Details, Kind }
import ./state { State }

// Logs each line that a change removes or gives a new amount, if that change is then saved.
pub fn add_changes(before: State, after: State, edit tx: Tx) {
  _ = after.entries.all_changes(before.entries, ((kind, id), was, now) => {
    if kind == Kind.line.name and was is some(line) {
      add_change(edit tx, id, line.details, now?.details)
    }

    true
  })
}

fn add_change(edit tx: Tx, id: Str, was: Details, now: Details?) {
  by = tx.user_id
  match now {
    none => tx.log_after_commit("line {id} dated {was.date} for {was.amount} deleted by {by}")
    some(kept) => if kept.amount != was.amount {
      tx.log_after_commit("line {id} corrected by {by} from {was.amount} to {kept.amount}")
    }
  }
}
