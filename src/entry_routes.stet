// The routes for statement lines, invoices and fees.
import error
import json { Json }
import server/http { Created, Reply, Request, Response, SignedIn, WithSlashes }
import server/verbs { Verbs }
import ./books
import ./entry { Correction, Kind, NewEntry }
import ./state { database }
import ./views { EntryPage, EntryView }

pub fn add_routes(edit router: http.Router<Text>) {
  router.write("POST /:collection", add)
  router.read("GET /:collection", list)
  router.read("GET /:collection/:id*", show)
  router.write("DELETE /:collection/:id*", delete)

  // One route for all three would also take PATCH /matches/ID, which has to get 405.
  router.write("PATCH /lines/:id*", correct_line)
  router.write("PATCH /invoices/:id*", correct_invoice)
  router.write("PATCH /fees/:id*", correct_fee)
}

// The first segment of a path.
table Collection | kind: Kind {
  lines          | :line
  invoices       | :invoice
  fees           | :fee
}

Collection is Json

fn add(
  caller: SignedIn<Text>,
  request: Request,
  collection: Collection,
  new: NewEntry,
) -> Response {
  database.write(request, caller, (state, _) => {
    entry = books.add_entry(edit state, collection.kind.key(new.id), new.details())
    Created(views.of_entry(state, collection.kind, new.id, entry)).respond()
  })
}

type PageSize = Int where 1 <= it <= 1_000
data Wanted is http.Query { unmatched: Bool = false, from: Text = "", limit: PageSize = 100 }

fn list(_: SignedIn<Text>, request: Request, collection: Collection, wanted: Wanted) -> EntryPage {
  database.read(request, state => {
    kind = collection.kind
    if wanted.unmatched {
      unmatched = state.entries.all_with_key(it => it.unmatched, kind.name)
      views.of_page(state, kind, unmatched, wanted.from, wanted.limit)
    } else {
      views.of_page(state, kind, state.entries.all().under(kind.name), wanted.from, wanted.limit)
    }
  })
}

fn show(_: SignedIn<Text>, request: Request, collection: Collection, id: WithSlashes) -> EntryView {
  database.read(request, state => {
    entry = error.found(state.entries.get(collection.kind.key(id.text)))
    views.of_entry(state, collection.kind, id.text, entry)
  })
}

fn correct_line(
  by: SignedIn<Text>,
  request: Request,
  id: WithSlashes,
  body: Correction,
) -> Response {
  correct(by, request, :line, id.text, body)
}

fn correct_invoice(
  by: SignedIn<Text>,
  request: Request,
  id: WithSlashes,
  body: Correction,
) -> Response {
  correct(by, request, :invoice, id.text, body)
}

fn correct_fee(
  by: SignedIn<Text>,
  request: Request,
  id: WithSlashes,
  body: Correction,
) -> Response {
  correct(by, request, :fee, id.text, body)
}

fn correct(
  caller: SignedIn<Text>,
  request: Request,
  kind: Kind,
  id: Str,
  correction: Correction,
) -> Response {
  if correction.amount is none and correction.description is none {
    fail error.bad_request("Give an amount, a description or both.")
  }

  database.write(request, caller, (state, _) => {
    entry = books.correct_entry(edit state, kind.key(id), correction)
    http.json_of(200, views.of_entry(state, kind, id, entry))
  })
}

fn delete(
  caller: SignedIn<Text>,
  request: Request,
  collection: Collection,
  id: WithSlashes,
) -> Response {
  database.write(request, caller, (state, _) => {
    books.delete_entry(edit state, collection.kind.key(id.text))
    http.empty(204)
  })
}
