// Scenes about correcting an entry.
import json
import server/scenarios { Reply, anonymous, kill, start }
import ./desk {
  add_match, is_refused, lock, person, record, record_january, report, split, with_server,
}

with scenarios

fn get(path: Str) -> Reply { person("bo").get(path) }

fn try_correct(path: Str, body: Str) -> Reply { person("bo").patch(path, body) }

fn correct(path: Str, body: Str) -> Reply {
  reply = try_correct(path, body)
  expect reply.status() == 200 and reply.body == get(path).body
  reply
}

fn every_entry() -> List<Text> { ["/lines", "/invoices", "/fees"].map(path => get(path).body) }

fn record_described(path: Str, id: Str, date: Str, amount: Int, description: Str) {
  body = json.object()
    .put("id", id)
    .put("date", date)
    .put("amount", amount)
    .put("description", description)
  expect person("ann").post(path, body.finish()).status() == 201
}

fn correct_an_invoice_and_its_line() {
  record_described("/invoices", "INV-1", "2026-10-02", 1020, "Acme")
  record_described("/lines", "L-1", "2026-10-15", 1200, "Transfer")
  for _ in 0..2 {
    expect correct("/invoices/INV-1", `{"amount": 1200}`).body
      == `{"id":"INV-1","date":"2026-10-02","month":"2026-10","amount":1200.00,"description":"Acme",`
        + `"match_id":null,"part_of":null,"parts":[],"outstanding":1200.00}`
  }

  expect report("2026-10").json_at("totals.unmatched_invoices") == "1200.00"
  match_id = add_match(`{"line":"L-1","invoices":["INV-1"]}`)

  renamed = correct("/invoices/INV-1", `{"description": "Acme Ltd"}`)
  expect renamed.text_at("description") == "Acme Ltd" and renamed.text_at("match_id") == match_id
  expect renamed.json_at("outstanding") == "0.00"
  _ = correct("/lines/L-1", `{"description": ""}`)
  expect report("2026-10").json_at("lines.0")
    == `{"id":"L-1","date":"2026-10-15","month":"2026-10","amount":1200.00,"description":""}`
}

fn correct_a_fee() {
  record_described("/fees", "F/1", "2026-10-20", 87, "Card")
  _ = correct("/fees/F%2F1", `{"amount": 8.70, "description": "Card fee"}`)
  for body in [
    `{}`,
    `{"amount": 8.705}`,
    `{"amount": 10000000000}`,
    `{"amount": 5, "date": "2026-10-21"}`,
    "\{\"amount\": 5, \"description\": \"{"x".repeat(501)}\"}",
  ] {
    expect try_correct("/fees/F%2F1", body).status() == 400
  }

  expect try_correct("/fees/INV-1", `{"amount": 5}`).status() == 404
  expect anonymous().patch("/fees/F%2F1", `{"amount": 5}`).status() == 401
  fee = get("/fees/F%2F1")
  expect fee.json_at("amount") == "8.70" and fee.text_at("description") == "Card fee"
}

fn import_cash(amount: Int) -> Reply {
  file = "id,date,amount,description\nL-2,2026-10-21,{amount},Cash"
  person("ann").post("/statements", file, :text)
}

fn correct_an_imported_line() {
  expect import_cash(45).int_at("added") == 1
  expect import_cash(54).status() == 409
  _ = correct("/lines/L-2", `{"amount": 54}`)
  again = import_cash(54)
  expect again.status() == 200 and again.int_at("added") == 0
  expect import_cash(45).status() == 409
  expect report("2026-10").json_at("totals.lines") == "1254.00"
}

fn correct_a_split_invoice() {
  record_described("/invoices", "INV-2", "2026-10-05", 300, "Bolt")
  split("INV-2", [("P1", "100"), ("P2", "200")])
  _ = correct("/invoices/P1", `{"description": "Deposit"}`)
  whole = correct("/invoices/INV-2", `{"description": "Bolt Ltd"}`)
  expect get("/invoices/P1").text_at("description") == "Deposit"
  expect get("/invoices/P2").text_at("description") == "Bolt"
  expect whole.text_at("description") == "Bolt Ltd"
  expect whole.json_at("parts") == `["P1","P2"]` and whole.json_at("outstanding") == "300.00"
}

// Returns October's report, as it was at the lock.
fn correct_around_a_lock() -> Text {
  stale = person("olga").with_header("if-match", report("2026-10").header("etag"))
  _ = correct("/fees/F%2F1", `{"amount": 9}`)
  expect stale.post("/months/2026-10/lock", "").status() == 412
  lock("2026-10")
  october = report("2026-10")
  expect october.json_at("totals.unmatched_fees") == "9.00"
  for body in [`{"amount": 8.70}`, `{"description": "Card"}`] {
    expect is_refused(try_correct("/fees/F%2F1", body), 409, "locked")
  }

  october.body
}

fn correct_a_late_invoice() {
  record("/invoices", "INV-3", "2026-10-30", "60")
  expect correct("/invoices/INV-3", `{"amount": -60}`).text_at("month") == "2026-11"
  expect report("2026-11").json_at("totals.unmatched_invoices") == "240.00"
}

test "slips are corrected through a month, its lock and a restart" {
  with_server(() => {
    correct_an_invoice_and_its_line()
    correct_a_fee()
    correct_an_imported_line()
    correct_a_split_invoice()
    october = correct_around_a_lock()
    correct_a_late_invoice()

    before = every_entry()
    kill()
    start([])
    expect every_entry() == before and report("2026-10").body == october
  })
}

test "a new amount can't unbalance a match, and is taken once the match is undone" {
  with_server(() => {
    record_january()
    match_id = add_match(desk.january_match)
    (path, amount) = each(("/lines/L1", "291.3"), ("/invoices/I2", "100"), ("/fees/F1", "8.70"))
    before = every_entry()
    both = `{"amount": 5, "description": "Edited"}`
    expect is_refused(try_correct(path, both), 409, "matched") and every_entry() == before

    same = correct(path, "\{\"amount\": {amount}, \"description\": \"Edited\"}")
    expect same.text_at("description") == "Edited" and same.text_at("match_id") == match_id
    expect person("bo").delete("/matches/{match_id}").status() == 204
    expect correct(path, both).json_at("amount") == "5.00"
  })
}

test "a new amount can't unbalance a split, at any depth" {
  with_server(() => {
    record("/invoices", "I", "2027-01-04", "10")
    record("/lines", "L", "2027-01-15", "4")
    split("I", [("a", "4"), ("b", "6")])
    split("b", [("c", "1"), ("d", "5")])
    _ = add_match(`{"line":"L","invoices":["a"]}`)
    before = every_entry()
    for (id, amount, code) in [
      ("I", 10, "split"),
      ("a", 4, "part"),
      ("b", 6, "part"),
      ("c", 1, "part"),
    ] {
      expect is_refused(
        try_correct("/invoices/{id}", `{"amount": 7, "description": "x"}`),
        409,
        code,
      )
      _ = correct("/invoices/{id}", "\{\"amount\": {amount}}")
    }

    expect every_entry() == before
  })
}
