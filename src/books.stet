// The changes that people make to the books. Each runs inside one change of the store, so it checks
// and acts with no other request in between, and saves nothing if it fails.
import error
import server/saved_state { Tx }
import ./entry { Details, Entry, EntryKey, Kind }
import ./matching { Match, Part }
import ./state { State }

pub fn add_entry(edit state: State, key: EntryKey, details: Details) -> Entry {
  if state.entries.has(key) { fail error.conflict("That id is in use.", code: "id_taken") }
  entry = Entry { details, month: details.date.year_month() }
  state.entries.insert(key, entry)
  entry
}

pub fn delete_entry(edit state: State, key: EntryKey) {
  entry = error.found(state.entries.get(key))
  if entry.match_id is not none {
    fail error.conflict("It's in a live match.", code: "matched")
  }

  state.entries.remove(key)
}

// An entry that someone wants to match. `field` says where their request named it.
pub data Pick { kind: Kind, id: Text, field: Text }

fn Pick.refuse(self, take why: error.Error) -> error.Error { error.with_field(why, @field) }

// Looks up the picks, and fails unless they all exist, differ and are free.
fn free_parts(state: State, picks: [Pick]) -> List<Part> {
  var parts = List<Part>(), seen = Set<EntryKey>()
  for pick in picks {
    key = pick.kind.key(pick.id)
    if seen.has(key) {
      fail pick.refuse(error.new(422, "is listed twice", code: "listed_twice"))
    }

    seen.add(key)
    entry = state.entries.get(key)
      else fail pick.refuse(error.new(422, "doesn't exist", code: "unknown_entry"))
    if entry.match_id is not none {
      fail pick.refuse(error.conflict("is already in a live match", code: "matched"))
    }

    parts.push(Part { kind: pick.kind, id: pick.id, amount: entry.details.amount })
  }

  parts
}

pub fn add_match(edit state: State, tx: Tx, id: Str, line_id: Str, items: [Pick]) -> Match {
  parts = free_parts(state, [Pick { kind: :line, id: line_id, field: "line" }] + items)
  if not matching.is_balanced(parts) {
    (net, due) = (matching.net(parts), matching.total(parts, :line))
    fail error.new(422, "The items come to {net}, but the line is {due}.", code: "unbalanced")
  }

  month = state.entries.get(Kind.line.key(line_id))?.month else panic("free_parts has found it")
  for part in parts {
    _ = state.entries.update(part.key(), entry => { entry.match_id = id })
  }

  made = Match { parts, month, by: tx.user_id, at: tx.now }
  state.matches.insert(id, made)
  made
}

pub fn undo_match(edit state: State, id: Str) {
  undone = error.found(state.matches.get(id))
  release(edit state, id, undone.parts)
  state.matches.remove(id)
}

fn release(edit state: State, match_id: Str, parts: [Part]) {
  for part in parts {
    _ = state.entries.update(part.key(), entry => {
      if entry.match_id != match_id { panic("a live match holds each of its parts") }
      entry.match_id = none
    })
  }
}
