// The stored data, and the rules that every change to it has to pass.
import server/saved_state { Tx }
import server/store
import ./entry { Entry, EntryKey }
import ./matching { Match, Part }

pub type State {
  pub entries: store.Table<EntryKey, Entry> = store.Table(),
  pub matches: store.Table<Text, Match> = store.Table(),
}

pub State is store.Tables

pub const database = saved_state.Database<State>.new()

pub fn State.is_live(self, match_id: Str) -> Bool { @matches.has(match_id) }

// Whether the part's entry has that amount, and names that match as its own.
fn State.holds(self, match_id: Str, part: Part) -> Bool {
  @entries.get(part.key()) is some(entry)
    and entry.match_id == match_id
    and entry.details.amount == part.amount
}

pub State is saved_state.Stored {
  fn rules(before: State, after: State, edit tx: Tx) {
    State { entries, matches } = after  // A new table won't compile until it's listed here.

    keeps_details = entries.all_changes(before.entries, (_, was, now) => {
      was is none or now is none or was?.details == now?.details
    })

    tx.guard_rule("an entry's details are never overwritten", keeps_details)

    balances = matches.all_changes(before.matches, (_, _, now) => {
      now is not some(made) or matching.is_balanced(made.parts)
    })

    tx.guard_rule("a match nets to its line", balances)

    // An entry names one match at most, so these two rules keep it out of a second live one.
    takes_parts = matches.all_changes(before.matches, (id, _, now) => {
      now is not some(made) or made.parts.all(part => after.holds(id, part))
    })

    tx.guard_rule("a new match holds each of its parts", takes_parts)

    keeps_parts = entries.all_changes(before.entries, (_, was, now) => {
      was?.match_id is not some(id) or now?.match_id == id or not after.is_live(id)
    })

    tx.guard_rule("nothing is taken from a live match", keeps_parts)
  }
}
