import tasks
import server/scenarios
import ./desk {
  add_match, get, is_refused, is_refused_at, january_match, lock, person, record, record_january,
  record_nested_splits, report, with_server,
}

with scenarios

test "a deposit is matched to three invoices less a fee" {
  with_server(() => {
    record_january()
    id = add_match(january_match)
    made = get("/matches/{id}")
    expect made.json_at("line") == `{"id":"L1","amount":291.30}` and made.text_at("by") == "ann"
    expect made.int_at("invoices.size") == 3
      and made.json_at("fees") == `[{"id":"F1","amount":8.70}]`
    expect get("/invoices/I2").text_at("match_id") == id
    expect is_refused(person("bo").delete("/invoices/I2"), 409, "matched")
  })
}

test "a withdrawal is matched to a fee alone, or to a supplier's invoice" {
  with_server(() => {
    for id in ["L1", "L2"] { record("/lines", id, "2027-01-15", "-15") }
    record("/fees", "F1", "2027-01-15", "15")
    record("/invoices", "I1", "2027-01-15", "-15")
    _ = add_match(`{"line":"L1","fees":["F1"]}`)
    _ = add_match(`{"line":"L2","invoices":["I1"]}`)
  })
}

test "a match that's a cent out, or counts an item twice, is refused and claims nothing" {
  with_server(() => {
    record_january()
    record("/fees", "F2", "2027-01-15", "8.71")
    ann = person("ann")
    short = ann.post("/matches", january_match.replace("F1", "F2"))
    expect is_refused(short, 422, "unbalanced") and short.contains("291.29, but the line is 291.30")
    expect is_refused(ann.post("/matches", `{"line":"L1"}`), 422, "unbalanced")
    twice = ann.post("/matches", january_match.replace("I3", "I1"))
    expect is_refused(twice, 422, "listed_twice") and twice.text_at("field") == "invoices[2]"
    expect is_refused(ann.post("/matches", january_match.replace("I3", "F1")), 422, "unknown_entry")
    _ = add_match(january_match)
  })
}

test "a match is refused for the first entry that's at fault, and a line of zero needs no items" {
  with_server(() => {
    _ = record_nested_splits()
    _ = add_match(`{"line":"Z"}`)
    for (body, status, code, field) in [
      (`{"line":"L 1","invoices":["nope","a"]}`, 422, "unknown_entry", "invoices[0]"),
      (`{"line":"L 1","invoices":["a","nope"]}`, 409, "matched", "invoices[0]"),
      (`{"line":"L 1","invoices":["c","b"]}`, 409, "split", "invoices[1]"),
      (`{"line":"M","invoices":["nope"]}`, 409, "matched", "line"),
    ] {
      expect is_refused_at(person("ann").post("/matches", body), status, code, field)
    }
  })
}

test "undoing a match frees its line and items" {
  with_server(() => {
    record_january()
    id = add_match(january_match)
    expect is_refused(person("bo").post("/matches", january_match), 409, "matched")
    expect person("bo").delete("/matches/{id}").status() == 204
    expect person("bo").delete("/matches/{id}").status() == 404
    _ = add_match(january_match)
  })
}

test "when two bookkeepers claim an invoice at once, one gets it" {
  with_server(() => {
    record("/invoices", "I1", "2027-01-04", "100")
    for i in 0..2 { record("/lines", "L{i}", "2027-01-15", "100") }
    replies = simulate(only: [], () => tasks.map_index(2, i => {
      person(["ann", "bo"][i]).post("/matches", "\{\"line\":\"L{i}\",\"invoices\":[\"I1\"]}")
    }))

    expect replies.map(reply => reply.status()).sorted() == [201, 409]
    for i, reply in replies {
      holder = if reply.status() == 201 { reply.json_at("id") } else { "null" }
      expect person("olga").get("/lines/L{i}").json_at("match_id") == holder
    }
  })
}

fn try_reversal(id: Str) -> scenarios.Reply {
  person("bo").post("/matches/{id}/reversal", `{"reason":"wrong customer"}`)
}

test "a reversal cancels a locked match in the next open month, and frees its items" {
  with_server(() => {
    record_january()
    id = add_match(january_match)
    expect is_refused(try_reversal(id), 409, "not_locked")
    lock("2027-01")
    january = report("2027-01").body

    reversal = try_reversal(id)
    expect reversal.status() == 201 and reversal.text_at("month") == "2027-02"
    expect person("ann").get("/matches/{id}/reversal").body == reversal.body
    expect person("ann").get("/matches/{id}").text_at("reversed_in") == "2027-02"
    february = report("2027-02")
    expect february.text_at("reversals.0.reverses.id") == id
    expect february.json_at("totals.reversed") == "291.30"
    expect february.json_at("totals.unmatched_invoices") == "300.00"

    // A second reversal mustn't take the items from their new match.
    again = add_match(january_match)
    expect is_refused(try_reversal(id), 409, "reversed")
    expect person("ann").get("/invoices/I1").text_at("match_id") == again
    expect person("ann").get("/matches/{again}").text_at("month") == "2027-02"
    expect report("2027-02").json_at("totals.unmatched_invoices") == "0.00"
    expect report("2027-01").body == january
  })
}

test "a reversal says who made it and when, and so does the match that it cancels" {
  with_server(() => {
    record_january()
    id = add_match(january_match)
    lock("2027-01")
    scenarios.move_clock(48h)
    expect try_reversal(id).status() == 201
    february = report("2027-02")
    expect february.text_at("reversals.0.reason") == "wrong customer"
    expect february.text_at("reversals.0.by") == "bo"
    expect february.text_at("reversals.0.at").starts_with("2027-03-03")
    expect february.text_at("reversals.0.reverses.by") == "ann"
    expect february.text_at("reversals.0.reverses.at").starts_with("2027-03-01")
  })
}

test "a reversal needs a body, and its reason is at most 500 bytes" {
  with_server(() => {
    path = "/matches/{record_nested_splits()}/reversal"
    lock("2026-10")
    expect get(path).status() == 404
    expect person("ann").post(path, "").status() == 400
    for (size, status) in [(501, 400), (500, 201)] {
      expect person("ann").post(path, "\{\"reason\":\"{"x".repeat(size)}\"}").status() == status
    }
  })
}

test "a reversed match keeps its amounts when a freed invoice is replaced" {
  with_server(() => {
    record("/lines", "L1", "2027-01-15", "100")
    record("/invoices", "I1", "2027-02-02", "100")
    id = add_match(`{"line":"L1","invoices":["I1"]}`)
    lock("2027-01")
    expect is_refused(person("bo").delete("/invoices/I1"), 409, "matched")
    expect try_reversal(id).status() == 201
    expect person("bo").delete("/invoices/I1").status() == 204
    record("/invoices", "I1", "2027-02-02", "90")
    expect get("/matches/{id}").json_at("invoices.0.amount") == "100.00"
  })
}

test "when two bookkeepers reverse a match at once, it's reversed once" {
  with_server(() => {
    record_january()
    id = add_match(january_match)
    lock("2027-01")
    statuses = simulate(only: [], () => tasks.map_index(2, _ => try_reversal(id).status()))
    expect statuses.sorted() == [201, 409]
    expect report("2027-02").int_at("reversals.size") == 1
  })
}
