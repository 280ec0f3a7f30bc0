// The routes for statement lines, invoices and fees.
import error
import json { Json }
import time
import server/http { Created, Reply, Request, Response, SignedIn, WithSlashes }
import server/verbs { Verbs }
import ./entry { Entry, Kind, Money, NewEntry }
import ./state { database }

pub fn add_routes(edit router: http.Router<Text>) {
  router.write("POST /:collection", add)
  router.read("GET /:collection", list)
  router.read("GET /:collection/:id*", show)
  router.write("DELETE /:collection/:id*", delete)
}

// The first part of a path.
table Collection | kind: Kind {
  lines          | :line
  invoices       | :invoice
  fees           | :fee
}

Collection is Json

data EntryView is Json { id: Text, date: time.Date, amount: Money, description: Text }

fn view(id: Str, entry: Entry) -> EntryView {
  details = entry.details
  EntryView { id, date: details.date, amount: details.amount, description: details.description }
}

fn add(
  caller: SignedIn<Text>,
  request: Request,
  collection: Collection,
  new: NewEntry,
) -> Response {
  database.write(request, caller, (state, _) => {
    key = collection.kind.key(new.id)
    if state.entries.has(key) { fail error.conflict("That id is in use.", code: "id_taken") }
    entry = Entry { details: new.details() }
    state.entries.insert(key, entry)
    Created(view(new.id, entry)).respond()
  })
}

type PageSize = Int where 1 <= it <= 1_000
data Wanted is http.Query { from: Text = "", limit: PageSize = 100 }

data EntryPage { items: List<EntryView>, next: Text? }
EntryPage is Json { writes_null = true }

fn list(_: SignedIn<Text>, request: Request, collection: Collection, wanted: Wanted) -> EntryPage {
  database.read(request, state => {
    rows = state.entries.all().under(collection.kind.name)
    page = rows.page(wanted.from, wanted.limit, ((_, id), entry) => view(id, entry))
    EntryPage { items: page.items, next: page.next }
  })
}

fn show(_: SignedIn<Text>, collection: Collection, id: WithSlashes) -> EntryView {
  view(id.text, error.found(database.state().entries.get(collection.kind.key(id.text))))
}

fn delete(
  caller: SignedIn<Text>,
  request: Request,
  collection: Collection,
  id: WithSlashes,
) -> Response {
  database.write(request, caller, (state, _) => {
    key = collection.kind.key(id.text)
    _ = error.found(state.entries.get(key))
    state.entries.remove(key)
    http.empty(204)
  })
}
