// The routes for matches and their reversals.
import error
import json { Json }
import server/http { Created, Reply, Request, Response, SignedIn }
import server/verbs { Verbs }
import ./books { Pick }
import ./entry { Description, EntryId }
import ./state { database }
import ./views { MatchView, ReversalView }

pub fn add_routes(edit router: http.Router<Text>) {
  router.write("POST /matches", add)
  router.read("GET /matches/:id", show)
  router.write("DELETE /matches/:id", undo)
  router.write("POST /matches/:id/reversal", add_reversal)
  router.read("GET /matches/:id/reversal", show_reversal)
}

data NewMatch is Json { line: EntryId, invoices: List<EntryId> = [], fees: List<EntryId> = [] }

fn NewMatch.items(self) -> List<Pick> {
  var picks = List<Pick>()
  for at, id in @invoices {
    picks.push(Pick { kind: :invoice, id, field: "invoices[{at}]" })
  }

  for at, id in @fees { picks.push(Pick { kind: :fee, id, field: "fees[{at}]" }) }
  picks
}

fn add(caller: SignedIn<Text>, request: Request, new: NewMatch) -> Response {
  database.write(request, caller, (state, tx) => {
    id = tx.new_id()
    made = books.add_match(edit state, tx, id, new.line, new.items())
    Created(views.of_match(state, id, made)).respond()
  })
}

fn show(_: SignedIn<Text>, id: Str) -> MatchView {
  state = database.state()
  views.of_match(state, id, error.found(state.matches.get(id)))
}

fn undo(caller: SignedIn<Text>, request: Request, id: Str) -> Response {
  database.write(request, caller, (state, _) => {
    books.undo_match(edit state, id)
    http.empty(204)
  })
}

data NewReversal is Json { reason: Description = "" }

fn add_reversal(caller: SignedIn<Text>, request: Request, id: Str, new: NewReversal) -> Response {
  database.write(request, caller, (state, tx) => {
    reversal = books.reverse_match(edit state, tx, id, new.reason)
    Created(views.of_reversal(state, id, reversal)).respond()
  })
}

fn show_reversal(_: SignedIn<Text>, id: Str) -> ReversalView {
  state = database.state()
  views.of_reversal(state, id, error.found(state.reversals.get(id)))
}
