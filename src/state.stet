// The stored data, and the rules that every change to it has to pass.
import server/saved_state { Tx }
import server/store
import ./entry { Entry, EntryKey }

pub type State { pub entries: store.Table<EntryKey, Entry> = store.Table() }
pub State is store.Tables

pub const database = saved_state.Database<State>.new()

pub State is saved_state.Stored {
  fn rules(before: State, after: State, edit tx: Tx) {
    State { entries } = after  // A new table won't compile until it's listed here.

    keeps_details = entries.all_changes(before.entries, (_, was, now) => {
      was is none or now is none or was?.details == now?.details
    })

    tx.guard_rule("an entry's details are never overwritten", keeps_details)
  }
}
