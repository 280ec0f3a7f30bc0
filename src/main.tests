// Scenes about the server as a whole.
import tasks
import server/access_test { Customer }
import server/request_search
import server/scenarios { Reply, anonymous, kill, start }
import server/two_worlds
import ./desk {
  add_match, entry_json, get, is_refused, january_match, lock, person, record, record_january,
  report, split, split_json, try_lock, upload, upload_rows, with_server,
}

with scenarios

test "only a listed token signs in" {
  with_server(() => {
    line = entry_json("L1", "2027-01-15", "10")
    expect anonymous().post("/lines", line).status() == 401
    expect person("mallory").post("/lines", line).status() == 401
    expect person(each("olga", "ann", "bo")).post("/lines", line).status() == 201
  })
}

test "a token that's nearly right gets the same refusal as any other" {
  with_server(() => {
    unknown = person("mallory").get("/months")
    token = "olga-0123456789abcdef"
    for guess in [
      "olga",
      "olga:{token}",
      token[..token.size - 1],
      "{token}0",
      token.upper_ascii(),
    ] {
      reply = anonymous().with_header("authorization", "Bearer {guess}").get("/months")
      expect reply.status() == 401 and reply.body == unknown.body
    }
  })
}

test "with no list of bookkeepers, only owners sign in" {
  scenarios.run(main, settings: ["OWNER_TOKENS=olga:olga-0123456789abcdef"], () => {
    expect person("olga").get("/months").status() == 200
    expect person("ann").get("/months").status() == 401
    expect anonymous().with_header("authorization", "Bearer ").get("/months").status() == 401
  })
}

test "no reply to a stranger depends on what's in the books" {
  set_time_limit(120s)
  two_worlds.run(with_server, worlds => {
    _ = worlds.secretly(owner: person("olga"), outsiders: [anonymous(), person("mallory")], () => {
      record_january()
      record("/invoices", "I4", "2027-01-04", "3")
      split("I4", [("P1", "1"), ("P2", "2")])
      match_lock_and_reverse()[2]
    })

    for stranger in [anonymous(), person("mallory")] {
      _ = upload("id,date,amount\nL1,2027-01-15,1", by: stranger)
      _ = stranger.post("/invoices/I1/split", split_json([("P3", "40"), ("P4", "60")]))
      _ = stranger.delete("/invoices/I4/split")
      for path in ["/lines/L1", "/invoices/I4", "/fees/F1"] {
        _ = stranger.patch(path, `{"description":"Acme"}`)
      }
    }

    worlds.also_get(["/healthz", "/lines/L1", "/invoices/I4/split", "/months/2027-01/report"])
  })
}

test "a line outlasts a crash, and its id can't be used again" {
  with_server(() => {
    record("/lines", "L1", "2027-01-15", "10")
    kill()
    start([])
    again = person("bo").post("/lines", entry_json("L1", "2027-01-16", "20"))
    expect is_refused(again, 409, "id_taken")
  })
}

test "an amount is whole cents within the limit, and a date is real" {
  with_server(() => {
    for amount in ["1.005", "10000000000", "-10000000000", "1e30", "null"] {
      expect person("ann").post("/lines", entry_json("L1", "2027-01-15", amount)).status() == 400
    }

    expect person("ann").post("/lines", entry_json("L1", "2027-02-29", "1")).status() == 400
    largest = person("ann").post("/lines", entry_json("L1", "2028-02-29", "-9999999999.99"))
    expect largest.json_at("amount") == "-9999999999.99"
  })
}

test "a token that's in both lists can't lock" {
  settings = [
    "OWNER_TOKENS=olga:olga-0123456789abcdef", "BOOKKEEPER_TOKENS=ann:olga-0123456789abcdef",
  ]
  scenarios.run(main, settings: settings, () => { expect try_lock("2027-01").status() == 403 })
}

fn add_fee_with_key(name: Str, id: Str) -> Reply {
  person(name).with_header("idempotency-key", "k").post("/fees", entry_json(id, "2026-10-01", "1"))
}

test "an idempotency key is for one person's one request" {
  with_server(() => {
    (first, again) = (add_fee_with_key("ann", "F1"), add_fee_with_key("ann", "F1"))
    expect first.status() == 201 and again.status() == 201 and again.body == first.body
    expect is_refused(add_fee_with_key("ann", "F2"), 409, "key_reused")
    expect get("/fees/F2").status() == 404
    expect is_refused(add_fee_with_key("olga", "F1"), 409, "id_taken")
    expect add_fee_with_key("olga", "F3").status() == 201
  })
}

// A match, a lock and a reversal, each of which needs the one before it.
fn match_lock_and_reverse() -> List<Reply> {
  olga = person("olga")
  made = olga.with_header("idempotency-key", "match").post("/matches", january_match)
  if made.end is not :status(201) { return [] }
  locked = olga.with_header("idempotency-key", "lock").post("/months/2027-01/lock", "")
  if locked.end is not :status(201) { return [made] }
  path = "/matches/{made.text_at("id")}/reversal"
  reversed = olga.with_header("idempotency-key", "reverse").post(path, `{}`)
  if reversed.end is :status(201) { [made, locked, reversed] } else { [made, locked] }
}

// This runs many times, with a crash, a power loss or a bad disk at each write in turn.
test "whatever fails, what was acknowledged is kept, and a retry records nothing twice" {
  set_time_limit(120s)
  with_server(() => {
    record_january()
    acknowledged = simulate(() => match_lock_and_reverse())
    retried = match_lock_and_reverse()
    expect retried.size == 3
    for at, reply in acknowledged { expect retried[at].body == reply.body }
    expect report("2027-01").int_at("matches.size") == 1
    expect report("2027-02").int_at("reversals.size") == 1
    expect report("2027-02").json_at("totals.unmatched_invoices") == "300.00"
  })
}

test "whatever fails, a statement is imported whole or not at all" {
  set_time_limit(120s)
  with_server(() => {
    file = "id,date,amount\nL1,2027-01-05,1\nL2,2027-01-06,2\nL3,2027-01-07,3"
    reply = simulate(() => upload(file))
    count = person("ann").get("/lines").int_at("items.size")
    expect count == 3 or (count == 0 and reply.end is not :status(200))
  })
}

// The next two tests call this for each of two names, but everyone shares one set of books. It
// leaves a reversed match, a locked one, an open one, a split and some free entries.
fn set_up(name: Str) -> Customer {
  (olga, ann) = (person("olga"), person("ann"))
  month = person("ann").get("/months").json_at("next_to_lock")
  date = if month == "null" { "2026-01-15" } else { "2026-02-15" }
  var ids = List<Text>()
  for n in 0..4 {
    id = "{name}-{n}"
    expect upload_rows("{id},{date},2").status() == 200
    record("/invoices", id, date, "3")
    record("/fees", id, date, "1")
    if n == 2 { lock(date.first_bytes(7)) }
    if n < 3 {
      ids.push(add_match("\{\"line\":\"{id}\",\"invoices\":[\"{id}\"],\"fees\":[\"{id}\"]}"))
    }
  }

  expect ann.post("/matches/{ids[0]}/reversal", `{"reason":"mistake"}`).status() == 201
  expect ann.get("/matches/{ids[0]}/reversal").status() == 200
  record("/invoices", "{name}-whole", date, "5")
  split("{name}-whole", [("{name}-a", "2"), ("{name}-b", "3")])
  expect ann.get("/invoices/{name}-whole/split").status() == 200
  for collection in ["lines", "invoices", "fees"] {
    expect ann.patch("/{collection}/{name}-3", `{"description":"Acme"}`).status() == 200
  }

  _ = report(date.first_bytes(7))
  Customer { people: [olga, ann], refused: [(ann, "POST /months/*")] }
}

test "every route refuses a stranger, and a bookkeeper can't lock" {
  set_time_limit(5m)
  access_test.run(with_server, set_up, [:shared("/*")])
}

test "no sequence of requests breaks a rule or gets a 500" (seed: request_search.Seed) {
  set_time_limit(5m)
  request_search.run(with_server, seed, set_up)
}

// A split, a split of its part, and an undo of that.
fn split_and_undo() -> List<Reply> {
  ann = person("ann")
  var replies = List<Reply>()
  for id in ["I1", "I1-a"] {
    half = if id == "I1" { "50" } else { "25" }
    body = split_json([("{id}-a", half), ("{id}-b", half)])
    made = ann.with_header("idempotency-key", id).post("/invoices/{id}/split", body)
    if made.end is not :status(201) { return replies }
    replies.push(made)
  }

  undone = ann.with_header("idempotency-key", "undo").delete("/invoices/I1-a/split")
  if undone.end is :status(204) { replies.push(undone) }
  replies
}

test "whatever fails, a split is made or undone whole, and a retry gets the first reply" {
  set_time_limit(120s)
  with_server(() => {
    record("/invoices", "I1", "2027-01-04", "100")
    acknowledged = simulate(() => split_and_undo())
    expect report("2027-01").json_at("totals.unmatched_invoices") == "100.00"
    retried = split_and_undo()
    expect retried.size == 3
    for at, reply in acknowledged { expect retried[at].body == reply.body }
    expect person("ann").get("/invoices").int_at("items.size") == 3
  })
}
