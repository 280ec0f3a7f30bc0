// The routes for splitting an invoice.
import error
import json { Json }
import server/http { Created, Reply, Request, Response, SignedIn, WithSlashes }
import server/verbs { Verbs }
import ./books
import ./entry { Amount, EntryId, Kind }
import ./splitting { SplitPart }
import ./state { database }
import ./views { SplitView }

pub fn add_routes(edit router: http.Router<Text>) {
  router.write("POST /invoices/:id*/split", add)
  router.read("GET /invoices/:id*/split", show)
  router.write("DELETE /invoices/:id*/split", undo)
}

data NewPart { id: EntryId, amount: Amount }
type NewParts = List<NewPart> where 2 <= it.size <= 100, "must have 2 to 100 parts"
data NewSplit is Json { parts: NewParts }

fn add(caller: SignedIn<Text>, request: Request, id: WithSlashes, new: NewSplit) -> Response {
  parts = new.parts.map(part => SplitPart { id: part.id, amount: part.amount })
  database.write(request, caller, (state, tx) => {
    whole = books.split_invoice(edit state, tx, id.text, parts)
    view = views.of_split(id.text, whole) else panic("it has just been split")
    Created(view).respond()
  })
}

fn show(_: SignedIn<Text>, id: WithSlashes) -> SplitView {
  whole = error.found(database.state().entries.get(Kind.invoice.key(id.text)))
  error.found(views.of_split(id.text, whole))
}

fn undo(caller: SignedIn<Text>, request: Request, id: WithSlashes) -> Response {
  database.write(request, caller, (state, _) => {
    books.undo_split(edit state, id.text)
    http.empty(204)
  })
}
