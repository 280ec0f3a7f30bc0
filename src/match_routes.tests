import tasks
import server/scenarios
import ./desk { add_match, is_refused, january_match, person, record, record_january, with_server }

with scenarios

test "a deposit is matched to three invoices less a fee" {
  with_server(() => {
    record_january()
    id = add_match(january_match)
    made = person("bo").get("/matches/{id}")
    expect made.json_at("line") == `{"id":"L1","amount":291.30}` and made.text_at("by") == "ann"
    expect made.int_at("invoices.size") == 3
      and made.json_at("fees") == `[{"id":"F1","amount":8.70}]`
    expect person("bo").get("/invoices/I2").text_at("match_id") == id
    expect is_refused(person("bo").delete("/invoices/I2"), 409, "matched")
  })
}

test "a withdrawal is matched to a fee alone, or to a supplier's invoice" {
  with_server(() => {
    for id in ["L1", "L2"] { record("/lines", id, "2027-01-15", "-15") }
    record("/fees", "F1", "2027-01-15", "15")
    record("/invoices", "I1", "2027-01-15", "-15")
    _ = add_match(`{"line":"L1","fees":["F1"]}`)
    _ = add_match(`{"line":"L2","invoices":["I1"]}`)
  })
}

test "a match that's a cent out, or counts an item twice, is refused and claims nothing" {
  with_server(() => {
    record_january()
    record("/fees", "F2", "2027-01-15", "8.71")
    ann = person("ann")
    short = ann.post("/matches", january_match.replace("F1", "F2"))
    expect is_refused(short, 422, "unbalanced") and short.contains("291.29, but the line is 291.30")
    expect is_refused(ann.post("/matches", `{"line":"L1"}`), 422, "unbalanced")
    twice = ann.post("/matches", january_match.replace("I3", "I1"))
    expect is_refused(twice, 422, "listed_twice") and twice.text_at("field") == "invoices[2]"
    expect is_refused(ann.post("/matches", january_match.replace("I3", "F1")), 422, "unknown_entry")
    _ = add_match(january_match)
  })
}

test "undoing a match frees its line and items" {
  with_server(() => {
    record_january()
    id = add_match(january_match)
    expect is_refused(person("bo").post("/matches", january_match), 409, "matched")
    expect person("bo").delete("/matches/{id}").status() == 204
    expect person("bo").delete("/matches/{id}").status() == 404
    _ = add_match(january_match)
  })
}

test "when two bookkeepers claim an invoice at once, one gets it" {
  with_server(() => {
    record("/invoices", "I1", "2027-01-04", "100")
    for i in 0..2 { record("/lines", "L{i}", "2027-01-15", "100") }
    replies = simulate(only: [], () => tasks.map_index(2, i => {
      person(["ann", "bo"][i]).post("/matches", "\{\"line\":\"L{i}\",\"invoices\":[\"I1\"]}")
    }))

    expect replies.map(reply => reply.status()).sorted() == [201, 409]
    for i, reply in replies {
      holder = if reply.status() == 201 { reply.json_at("id") } else { "null" }
      expect person("olga").get("/lines/L{i}").json_at("match_id") == holder
    }
  })
}
