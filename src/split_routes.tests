import tasks
import server/scenarios
import ./desk {
  add_match, get, is_refused, is_refused_at, lock, person, record, record_nested_splits, report,
  split, split_json, try_split, with_server,
}

with scenarios

// An invoice of 1,200, and a deposit of 500.
fn record_october() {
  record("/invoices", "INV-1", "2026-10-02", "1200", "Acme")
  record("/lines", "L-1", "2026-10-15", "500")
}

test "a split that can't be right is refused, and changes nothing" {
  with_server(() => {
    record_october()
    before = get("/invoices").body
    short = try_split("INV-1", [("P1", "500"), ("P2", "699.99")])
    expect is_refused(short, 422, "unbalanced")
      and short.contains("1199.99, but the invoice is 1200.00")
    expect is_refused(try_split("INV-1", [("P1", "1300"), ("P2", "-100")]), 422, "bad_part")
    expect is_refused(try_split("INV-1", [("P1", "1200"), ("P2", "0")]), 422, "bad_part")
    expect is_refused(try_split("INV-1", [("P1", "600"), ("P1", "600")]), 422, "listed_twice")
    expect is_refused(try_split("INV-1", [("INV-1", "500"), ("P2", "700")]), 409, "id_taken")
    expect try_split("INV-1", [("P1", "1200")]).status() == 400
    expect try_split("L-1", [("P1", "200"), ("P2", "300")]).status() == 404
    expect person("ann")
        .post("/lines/L-1/split", split_json([("P1", "200"), ("P2", "300")]))
        .status()
      == 404

    for path in ["P1", "P2", "INV-1/split"] { expect get("/invoices/{path}").status() == 404 }
    expect get("/invoices").body == before
  })
}

test "a split is refused for the first part that's at fault, and for its id before its amount" {
  with_server(() => {
    _ = record_nested_splits()
    for (first, second, status, code, field) in [
      (("e", "0"), ("a", "5"), 422, "bad_part", "parts[0].amount"),
      (("a", "0"), ("e", "5"), 409, "id_taken", "parts[0].id"),
      (("e", "2"), ("e", "0"), 422, "listed_twice", "parts[1].id"),
    ] {
      expect is_refused_at(try_split("d", [first, second]), status, code, field)
    }
  })
}

test "a split has 2 to 100 parts, with ids and amounts that any invoice could have" {
  with_server(() => {
    record("/invoices", "I", "2027-01-04", "100")
    for (id, amount) in [("", "50"), ("a/../b", "50"), ("a", "50.001"), ("a", "10000000000")] {
      expect try_split("I", [(id, amount), ("b", "50")]).status() == 400
    }

    ids = List.filled_by(101, n => n.zero_pad(100))
    expect try_split("I", []).status() == 400
    expect try_split("I", ids.map(id => (id[..], "1"))).status() == 400
    split("I", ids[..100].map(id => (id[..], "1")))
  })
}

test "a deposit is matched to one part of an invoice" {
  with_server(() => {
    record_october()
    made = try_split("INV-1", [("P2", "700"), ("P1", "500")])
    expect made.status() == 201 and made.is_time_near("at", 0s)
    expect made.body.starts_with(
      `{"invoice":{"id":"INV-1","amount":1200.00},"parts":[{"id":"P2","amount":700.00},{"id":"P1","amount":500.00}],"month":"2026-10","by":"ann","at":`
    )
    expect get("/invoices/INV-1/split").body == made.body

    _ = add_match(`{"line":"L-1","invoices":["P1"]}`)
    free = get("/invoices?unmatched=true")
    expect free.int_at("items.size") == 1 and free.text_at("items.0.id") == "P2"
    expect free.text_at("items.0.date") == "2026-10-02"
    expect free.text_at("items.0.description") == "Acme"
    expect get("/invoices").int_at("items.size") == 3
    expect is_refused(try_split("P1", [("X", "200"), ("Y", "300")]), 409, "matched")
  })
}

test "a split invoice can't be matched, deleted or split again, and a part can't be deleted" {
  with_server(() => {
    record_october()
    record("/lines", "L-3", "2026-10-20", "1200")
    split("INV-1", [("P1", "500"), ("P2", "700")])
    if each(false, true) { lock("2026-10") }
    ann = person("ann")
    expect is_refused(ann.post("/matches", `{"line":"L-3","invoices":["INV-1"]}`), 409, "split")
    expect is_refused(ann.delete("/invoices/INV-1"), 409, "split")
    expect is_refused(try_split("INV-1", [("X", "500"), ("Y", "700")]), 409, "split")
    expect is_refused(ann.delete("/invoices/P2"), 409, "part")
    _ = add_match(`{"line":"L-3","invoices":["P1","P2"]}`)
  })
}

test "an invoice in a closed month is split in the earliest open one" {
  with_server(() => {
    record_october()
    lock("2026-10")
    expect try_split("INV-1", [("P1", "500"), ("P2", "700")]).text_at("month") == "2026-11"
    part = get("/invoices/P1")
    expect part.text_at("month") == "2026-11" and part.text_at("date") == "2026-10-02"
    expect get("/invoices/INV-1").text_at("month") == "2026-10"
  })
}

test "a bill splits into negative parts, whatever its id, and an invoice of zero doesn't split" {
  with_server(() => {
    id = each("BILL/7", "split", "a/split")
    record("/invoices", id, "2026-11-03", "-90")
    expect is_refused(try_split(id, [("P2a", "30"), ("P2b", "-120")]), 422, "bad_part")
    split(id, [("P2a", "-30"), ("P2b", "-60")])
    expect get("/invoices/{id.percent_encode()}/split").text_at("invoice.id") == id
    expect get("/invoices/{id.percent_encode()}").text_at("id") == id

    record("/invoices", "NIL", "2026-11-03", "0")
    expect is_refused(try_split("NIL", [("X", "5"), ("Y", "-5")]), 422, "bad_part")
  })
}

test "when two bookkeepers split an invoice as a third matches it, one gets it" {
  with_server(() => {
    record("/invoices", "I", "2027-01-04", "10")
    record("/lines", "L", "2027-01-15", "10")
    replies = simulate(only: [], () => tasks.map_index(3, i => if i == 2 {
      person("bo").post("/matches", `{"line":"L","invoices":["I"]}`)
    } else {
      try_split("I", [("a{i}", "4"), ("b{i}", "6")])
    }))

    expect replies.map(reply => reply.status()).sorted() == [201, 409, 409]
    expect get("/invoices").int_at("items.size") == if replies[2].status() == 201 { 1 } else { 3 }
  })
}

fn try_undo(id: Str) -> scenarios.Reply { person("bo").delete("/invoices/{id}/split") }

test "undoing a split frees its parts' ids, once none is matched or split" {
  with_server(() => {
    record_october()
    before = get("/invoices?unmatched=true").body
    for id in ["INV-1", "missing"] { expect try_undo(id).status() == 404 }
    split("INV-1", [("P1", "500"), ("P2", "700")])
    match_id = add_match(`{"line":"L-1","invoices":["P1"]}`)
    expect is_refused(try_undo("INV-1"), 409, "matched")
    expect person("bo").delete("/matches/{match_id}").status() == 204
    split("P2", [("P2a", "300"), ("P2b", "400")])
    expect is_refused(try_undo("INV-1"), 409, "split")

    for id in ["P2", "INV-1"] { expect try_undo(id).status() == 204 }
    expect get("/invoices").body == before and get("/invoices?unmatched=true").body == before
    record("/invoices", "P1", "2026-10-02", "1")
    expect person("bo").delete("/invoices/INV-1").status() == 204
  })
}

test "a split that the first lock closes stays, even if its month has no report" {
  with_server(() => {
    record_october()
    record("/invoices", "I", each("2026-09-30", "2026-10-01"), "3")
    split("I", [("P1", "1"), ("P2", "2")])
    lock("2026-10")
    expect is_refused(try_undo("I"), 409, "locked")
  })
}

test "a reversed match still shows a part whose split was undone" {
  with_server(() => {
    record_october()
    record("/invoices", "I", "2026-12-01", "600")
    split("I", [("P1", "500"), ("P2", "100")])
    id = add_match(`{"line":"L-1","invoices":["P1"]}`)
    lock("2026-10")
    expect is_refused(try_undo("I"), 409, "matched")
    reversal = person("bo").post("/matches/{id}/reversal", `{}`)
    expect try_undo("I").status() == 204
    expect get("/matches/{id}/reversal").body == reversal.body
    expect reversal.json_at("reverses.invoices") == `[{"id":"P1","amount":500.00}]`
  })
}

test "when an undo races with a match of a part, one of them is refused" {
  with_server(() => {
    record_october()
    split("INV-1", [("P1", "500"), ("P2", "700")])
    (undone, matched) = simulate(
      only: [],
      () => tasks.all(
        () => try_undo("INV-1"),
        () => person("ann").post("/matches", `{"line":"L-1","invoices":["P1"]}`),
      ),
    )

    expect (undone.status(), matched.status()) is (204, 422) | (409, 201)
  })
}

fn outstanding(id: Str) -> Text {
  get("/invoices/{id.percent_encode()}").json_at("outstanding")
}

test "an invoice shows its whole, its parts and what's still owed, and a line or a fee doesn't" {
  with_server(() => {
    record_october()
    expect get("/invoices/INV-1").body
      .ends_with(`"match_id":null,"part_of":null,"parts":[],"outstanding":1200.00}`)
    split("INV-1", [("P2", "700"), ("P1", "500")])
    split("P2", [("P2a", "300"), ("P2b", "400")])
    _ = add_match(`{"line":"L-1","invoices":["P1"]}`)
    expect get("/invoices/INV-1").body
      .ends_with(`"match_id":null,"part_of":null,"parts":["P2","P1"],"outstanding":700.00}`)
    expect get("/invoices/P2").body
      .ends_with(`"part_of":"INV-1","parts":["P2a","P2b"],"outstanding":700.00}`)
    expect outstanding("P1") == "0.00" and outstanding("P2b") == "400.00"

    record("/invoices", "BILL/7", "2026-11-03", "-90")
    split("BILL/7", [("B1", "-30"), ("B2", "-60")])
    expect outstanding("BILL/7") == "-90.00"

    for path in ["/lines", "/fees"] {
      record(path, "P2", "2026-10-15", "1")
      expect get("{path}/P2").body.ends_with(`"match_id":null}`)
    }
  })
}

fn unmatched_total(month: Str) -> Text { report(month).json_at("totals.unmatched_invoices") }

test "reports follow an invoice that's paid in parts over three months" {
  with_server(() => {
    bo = person("bo")
    record_october()
    first_split = try_split("INV-1", [("P1", "500"), ("P2", "700")])
    first_match = add_match(`{"line":"L-1","invoices":["P1"]}`)
    expect is_refused(try_undo("INV-1"), 409, "matched")
    lock("2026-10")
    october = report("2026-10")
    expect october.json_at("splits") == "[{first_split.body}]"
    expect october.json_at("totals.matched") == "500.00" and unmatched_total("2026-10") == "700.00"

    second_split = try_split("P2", [("P2a", "300"), ("P2b", "400")])
    expect second_split.text_at("month") == "2026-11"
    record("/lines", "L-2", "2026-12-05", "291.30")
    record("/fees", "F-1", "2026-12-05", "8.70")
    second_match = add_match(`{"line":"L-2","invoices":["P2a"],"fees":["F-1"]}`)
    expect outstanding("INV-1") == "400.00"
    (november, december) = (report("2026-11"), report("2026-12"))
    expect november.json_at("splits") == "[{second_split.body}]"
    p2a = `{"id":"P2a","date":"2026-10-02","month":"2026-11","amount":300.00,"description":"Acme","part_of":"P2"}`
    p2b = p2a.replace("P2a", "P2b").replace("300", "400")
    expect november.json_at("unmatched.invoices") == "[{p2a},{p2b}]"
    expect december.json_at("unmatched.invoices") == "[{p2b}]"
      and december.json_at("splits") == "[]"
    expect unmatched_total("2026-11") == "700.00" and unmatched_total("2026-12") == "400.00"

    expect bo.post("/matches/{first_match}/reversal", `{}`).status() == 201
    expect outstanding("INV-1") == "900.00"
    expect unmatched_total("2026-11") == "1200.00" and unmatched_total("2026-12") == "900.00"

    expect bo.delete("/matches/{second_match}").status() == 204
    expect try_undo("P2").status() == 204 and get("/invoices/P2a").status() == 404
    expect get("/invoices/P2").json_at("parts") == "[]" and outstanding("P2") == "700.00"
    expect report("2026-11").json_at("splits") == "[]"
    expect is_refused(try_undo("INV-1"), 409, "locked")

    record("/lines", "L-3", "2026-11-20", "1200")
    expect is_refused(bo.post("/matches", `{"line":"L-3","invoices":["INV-1"]}`), 409, "split")
    _ = add_match(`{"line":"L-3","invoices":["P1","P2"]}`)
    expect outstanding("INV-1") == "0.00"
    expect is_refused(try_split("P1", [("X", "200"), ("Y", "300")]), 409, "matched")
    expect report("2026-10").body == october.body
  })
}

test "a report's splits are in the order of their invoices' ids" {
  with_server(() => {
    for (id, date) in [("b", "2027-01-01"), ("c", "2027-01-02"), ("a", "2027-01-03")] {
      record("/invoices", id, date, "3")
      split(id, [("{id}1", "1"), ("{id}2", "2")])
    }

    january = report("2027-01")
    for at, id in ["a", "b", "c"] { expect january.text_at("splits.{at}.invoice.id") == id }
  })
}

test "a split that races with a lock is in exactly one month's report, with its parts" {
  with_server(() => {
    record_october()
    (made, _) = simulate(only: [], () => {
      tasks.all(() => try_split("INV-1", [("P1", "500"), ("P2", "700")]), () => lock("2026-10"))
    })

    for month in ["2026-10", "2026-11"] {
      expect report(month).int_at("splits.size")
        == if made.text_at("month") == month { 1 } else { 0 }
      expect report(month).contains("P1") == (made.text_at("month") <= month)
      expect unmatched_total(month) == "1200.00"
    }
  })
}
