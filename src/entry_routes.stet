// The routes for statement lines.
import error
import json { Json }
import time
import server/http { Created, Reply, Request, Response, SignedIn }
import server/verbs { Verbs }
import ./entry { Entry, Kind, Money, NewEntry }
import ./state { database }

pub fn add_routes(edit router: http.Router<Text>) { router.write("POST /lines", add_line) }

data EntryView is Json { id: Text, date: time.Date, amount: Money, description: Text }

fn view(id: Str, entry: Entry) -> EntryView {
  details = entry.details
  EntryView { id, date: details.date, amount: details.amount, description: details.description }
}

fn add_line(caller: SignedIn<Text>, request: Request, new: NewEntry) -> Response {
  database.write(request, caller, (state, _) => {
    key = Kind.line.key(new.id)
    if state.entries.has(key) { fail error.conflict("That id is in use.", code: "id_taken") }
    entry = Entry { details: new.details() }
    state.entries.insert(key, entry)
    Created(view(new.id, entry)).respond()
  })
}
