// Scenes about correcting an entry.
import json
import tasks
import server/scenarios { Reply, anonymous, kill, start }
import ./desk {
  add_match, get, is_refused, lock, person, record, record_january, report, split, upload,
  with_server,
}

with scenarios

fn try_correct(path: Str, body: Str) -> Reply { person("bo").patch(path, body) }

fn correct(path: Str, body: Str) -> Reply {
  reply = try_correct(path, body)
  expect reply.status() == 200 and reply.body == get(path).body
  reply
}

fn every_entry() -> List<Text> { ["/lines", "/invoices", "/fees"].map(path => get(path).body) }

fn expect_a_restart_to_keep_every_entry() {
  before = every_entry()
  kill()
  start([])
  expect every_entry() == before
}

test "a corrected invoice is matched, and then it and its line get new descriptions" {
  with_server(() => {
    record("/invoices", "INV-1", "2026-10-02", "1020", "Acme")
    record("/lines", "L-1", "2026-10-15", "1200", "Transfer")
    for _ in 0..2 {
      expect correct("/invoices/INV-1", `{"amount": 1200}`).body
        == `{"id":"INV-1","date":"2026-10-02","month":"2026-10","amount":1200.00,"description":"Acme",`
          + `"match_id":null,"part_of":null,"parts":[],"outstanding":1200.00}`
    }

    expect report("2026-10").json_at("totals.unmatched_invoices") == "1200.00"
    match_id = add_match(`{"line":"L-1","invoices":["INV-1"]}`)

    renamed = correct("/invoices/INV-1", `{"description": "Acme Ltd"}`)
    expect renamed.text_at("description") == "Acme Ltd" and renamed.text_at("match_id") == match_id
    expect renamed.json_at("outstanding") == "0.00"
    _ = correct("/lines/L-1", `{"description": ""}`)
    expect report("2026-10").json_at("lines.0")
      == `{"id":"L-1","date":"2026-10-15","month":"2026-10","amount":1200.00,"description":""}`
    expect_a_restart_to_keep_every_entry()
  })
}

test "a fee is corrected, but not by a bad body, an invoice's id or a stranger" {
  with_server(() => {
    record("/invoices", "INV-1", "2026-10-02", "1200")
    record("/fees", "F/1", "2026-10-20", "87", "Card")
    _ = correct("/fees/F%2F1", `{"amount": 8.70, "description": "Card fee"}`)
    for body in [
      `{}`,
      `{"amount": 8.705}`,
      `{"amount": 10000000000}`,
      `{"amount": 5, "date": "2026-10-21"}`,
      "\{\"amount\": 5, \"description\": \"{"x".repeat(501)}\"}",
    ] {
      expect try_correct("/fees/F%2F1", body).status() == 400
    }

    expect try_correct("/fees/INV-1", `{"amount": 5}`).status() == 404
    expect anonymous().patch("/fees/F%2F1", `{"amount": 5}`).status() == 401
    fee = get("/fees/F%2F1")
    expect fee.json_at("amount") == "8.70" and fee.text_at("description") == "Card fee"
    expect_a_restart_to_keep_every_entry()
  })
}

fn import_cash(amount: Int) -> Reply {
  upload("id,date,amount,description\nL-2,2026-10-21,{amount},Cash")
}

test "an import compares its row with the corrected line" {
  with_server(() => {
    record("/lines", "L-1", "2026-10-15", "1200")
    expect import_cash(45).int_at("added") == 1
    expect import_cash(54).status() == 409
    _ = correct("/lines/L-2", `{"amount": 54}`)
    again = import_cash(54)
    expect again.status() == 200 and again.int_at("added") == 0
    expect import_cash(45).status() == 409
    expect report("2026-10").json_at("totals.lines") == "1254.00"
    expect_a_restart_to_keep_every_entry()
  })
}

test "a split invoice and each of its parts are corrected by themselves" {
  with_server(() => {
    record("/invoices", "INV-2", "2026-10-05", "300", "Bolt")
    split("INV-2", [("P1", "100"), ("P2", "200")])
    _ = correct("/invoices/P1", `{"description": "Deposit"}`)
    whole = correct("/invoices/INV-2", `{"description": "Bolt Ltd"}`)
    expect get("/invoices/P1").text_at("description") == "Deposit"
    expect get("/invoices/P2").text_at("description") == "Bolt"
    expect whole.text_at("description") == "Bolt Ltd"
    expect whole.json_at("parts") == `["P1","P2"]` and whole.json_at("outstanding") == "300.00"
    expect report("2026-11").json_at("totals.unmatched_invoices") == "300.00"
    expect_a_restart_to_keep_every_entry()
  })
}

test "a correction before a lock is in its report, and one after it is refused" {
  with_server(() => {
    record("/lines", "L-1", "2026-10-15", "1200")
    record("/fees", "F/1", "2026-10-20", "8.70", "Card fee")
    stale = person("olga").with_header("if-match", report("2026-10").header("etag"))
    _ = correct("/fees/F%2F1", `{"amount": 9}`)
    expect stale.post("/months/2026-10/lock", "").status() == 412
    lock("2026-10")
    october = report("2026-10")
    expect october.json_at("totals.unmatched_fees") == "9.00"
    for body in [`{"amount": 8.70}`, `{"description": "Card"}`] {
      expect is_refused(try_correct("/fees/F%2F1", body), 409, "locked")
    }

    expect_a_restart_to_keep_every_entry()
    expect report("2026-10").body == october.body
  })
}

test "an invoice that turns up after its month's lock is corrected in the next month" {
  with_server(() => {
    record("/lines", "L-1", "2026-10-15", "1200")
    record("/invoices", "INV-2", "2026-10-05", "300")
    lock("2026-10")
    october = report("2026-10")
    record("/invoices", "INV-3", "2026-10-30", "60")
    expect correct("/invoices/INV-3", `{"amount": -60}`).text_at("month") == "2026-11"
    expect report("2026-11").json_at("totals.unmatched_invoices") == "240.00"
    expect_a_restart_to_keep_every_entry()
    expect report("2026-10").body == october.body
  })
}

test "a new amount can't unbalance a match, and is taken once the match is undone" {
  with_server(() => {
    record_january()
    match_id = add_match(desk.january_match)
    (path, amount) = each(("/lines/L1", "291.3"), ("/invoices/I2", "100"), ("/fees/F1", "8.70"))
    before = every_entry()
    both = `{"amount": 5, "description": "Edited"}`
    expect is_refused(try_correct(path, both), 409, "matched") and every_entry() == before

    same = correct(path, "\{\"amount\": {amount}, \"description\": \"Edited\"}")
    expect same.text_at("description") == "Edited" and same.text_at("match_id") == match_id
    expect person("bo").delete("/matches/{match_id}").status() == 204
    expect correct(path, both).json_at("amount") == "5.00"
  })
}

test "a new amount can't unbalance a split, at any depth" {
  with_server(() => {
    record("/invoices", "I", "2027-01-04", "10")
    record("/lines", "L", "2027-01-15", "4")
    split("I", [("a", "4"), ("b", "6")])
    split("b", [("c", "1"), ("d", "5")])
    _ = add_match(`{"line":"L","invoices":["a"]}`)
    before = every_entry()
    for (id, amount, code) in [
      ("I", 10, "split"),
      ("a", 4, "part"),
      ("b", 6, "part"),
      ("c", 1, "part"),
    ] {
      expect is_refused(
        try_correct("/invoices/{id}", `{"amount": 7, "description": "x"}`),
        409,
        code,
      )
      _ = correct("/invoices/{id}", "\{\"amount\": {amount}}")
    }

    expect every_entry() == before
  })
}

test "each field takes just what it takes on a new entry" {
  with_server(() => {
    record("/fees", "F", "2027-01-15", "1")
    amounts = ["0", "-9999999999.99", "-10000000000", "1e2", "1.500", "0.001", `"5"`, "null", "[]"]
    descriptions: List<Text> = [
      `" a "`,
      json.quote("é".repeat(250)),
      json.quote("é".repeat(251)),
      "5",
      "null",
    ]
    fields = amounts.map(amount => "\"amount\":{amount},\"description\":\"\"")
      + descriptions.map(description => "\"amount\":2,\"description\":{description}")
    for n, sent in fields {
      added = person("ann").post("/fees", "\{\"id\":\"{n}\",\"date\":\"2027-01-15\",{sent}}")
      corrected = try_correct("/fees/F", "\{{sent}}")
      expect (added.status(), corrected.status()) is (201, 200) | (400, 400)
      if added.status() == 400 { continue }
      for name in ["amount", "description"] {
        expect corrected.json_at(name) == added.json_at(name)
      }
    }

    for body in [
      "",
      "null",
      "[]",
      `{"amount":null}`,
      `{"id":"F","amount":5}`,
      `{"month":null,"amount":5}`,
    ] {
      expect try_correct(each("/fees/F", "/fees/missing"), body).status() == 400
    }
  })
}

test "a closed month refuses every correction, even one that would change nothing" {
  with_server(() => {
    record_january()
    record("/invoices", "early", "2026-12-04", "100")
    split("early", [("a", "40"), ("b", "60")])
    _ = add_match(desk.january_match)
    lock("2027-01")
    before = every_entry()
    for path in ["/lines/L1", "/invoices/I1", "/invoices/early", "/invoices/a"] {
      for body in [`{"amount": 100}`, `{"amount": 1}`, `{"description": ""}`] {
        expect is_refused(try_correct(path, body), 409, "locked")
      }
    }

    expect every_entry() == before
  })
}

test "a closed invoice's parts are corrected while their own month is open" {
  with_server(() => {
    record_january()
    lock("2027-01")
    january = report("2027-01").body
    split("I1", [("a", "40"), ("b", "60")])
    expect correct("/invoices/a", `{"description": "Deposit"}`).text_at("part_of") == "I1"
    expect is_refused(try_correct("/invoices/I1", `{"description": "Acme"}`), 409, "locked")
    expect report("2027-02").contains("Deposit") and report("2027-01").body == january
  })
}

test "an open month's invoice that's in a locked match takes a new amount only after a reversal" {
  with_server(() => {
    record("/lines", "L", "2027-01-15", "10")
    record("/invoices", "I", "2027-02-04", "10")
    match_id = add_match(`{"line":"L","invoices":["I"]}`)
    lock("2027-01")
    january = report("2027-01").body
    _ = correct("/invoices/I", `{"description": "Acme"}`)
    expect is_refused(try_correct("/invoices/I", `{"amount": 12}`), 409, "matched")

    expect person("ann").post("/matches/{match_id}/reversal", `{}`).status() == 201
    _ = correct("/invoices/I", `{"amount": 12}`)
    february = report("2027-02")
    expect february.json_at("totals.unmatched_invoices") == "12.00"
    expect february.json_at("reversals.0.reverses.invoices.0.amount") == "10.00"
    expect report("2027-01").body == january
  })
}

test "a match or a split can't be corrected" {
  with_server(() => {
    record_january()
    record("/invoices", "I", "2027-01-04", "10")
    split("I", [("a", "4"), ("b", "6")])
    for path in ["/matches/{add_match(desk.january_match)}", "/invoices/I/split"] {
      expect try_correct(path, `{"amount": 5}`).status() == 405
    }
  })
}

test "two bookkeepers who correct different fields at once both keep their change" {
  with_server(() => {
    record("/fees", "F", "2027-01-15", "1")
    bodies = [`{"amount": 2}`, `{"description": "Card"}`]
    replies = simulate(only: [], () => tasks.map_index(2, i => try_correct("/fees/F", bodies[i])))
    expect replies.all(reply => reply.status() == 200)
    fee = get("/fees/F")
    expect fee.json_at("amount") == "2.00" and fee.text_at("description") == "Card"
  })
}

test "when a new amount races with a match or a split, one of them is refused" {
  with_server(() => {
    record("/invoices", "I", "2027-01-04", "10")
    record("/lines", "L", "2027-01-15", "10")
    (path, body) = each(
      ("/matches", Text(`{"line":"L","invoices":["I"]}`)),
      ("/invoices/I/split", desk.split_json([("a", "4"), ("b", "6")])),
    )
    (corrected, used) = simulate(only: [], () => {
      tasks.all(
        () => try_correct("/invoices/I", `{"amount": 12}`),
        () => person("ann").post(path, body),
      )
    })

    expect (corrected.status(), used.status()) is (200, 422) | (409, 201)
    expect get("/invoices/I").json_at("amount")
      == if used.status() == 201 { "10.00" } else { "12.00" }
  })
}

test "a correction that races with a lock is in its report, or is refused" {
  with_server(() => {
    record_january()
    (corrected, _) = simulate(only: [], () => {
      tasks.all(() => try_correct("/fees/F1", `{"amount": 9}`), () => lock("2027-01"))
    })

    amount = get("/fees/F1").json_at("amount")
    expect (corrected.status(), amount[..]) is (200, "9.00") | (409, "8.70")
    expect report("2027-01").json_at("totals.unmatched_fees") == amount
  })
}

fn correct_once() -> Reply {
  person("ann")
    .with_header("idempotency-key", "slip")
    .patch("/fees/F", `{"amount": 2, "description": "Card"}`)
}

test "whatever fails, a correction is saved whole or not at all, and a retry undoes no later one" {
  set_time_limit(120s)
  with_server(() => {
    record("/fees", "F", "2027-01-15", "1")
    before = get("/fees/F").body
    first = simulate(() => correct_once())
    after = get("/fees/F").body
    retried = correct_once()
    expect retried.json_at("amount") == "2.00" and retried.text_at("description") == "Card"
    expect after == retried.body or (after == before and first.end is not :status(200))

    _ = correct("/fees/F", `{"amount": 3}`)
    expect correct_once().body == retried.body and get("/fees/F").json_at("amount") == "3.00"
  })
}
