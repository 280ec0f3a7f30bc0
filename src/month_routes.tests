import tasks
import server/scenarios { day, move_clock, power_loss, start }
import ./desk {
  add_match, get, is_refused, january_match, lock, person, record, record_january,
  record_nested_splits, report, try_lock, with_server,
}

with scenarios

fn matched_totals(month: Str) -> List<Text> {
  reply = report(month)
  ["matched", "matched_invoices", "matched_fees"].map(name => reply.json_at("totals.{name}"))
}

test "a report lists the month's lines and matches, and what's unmatched by date" {
  with_server(() => {
    record_january()
    record("/lines", "L2", "2027-01-31", "-5")
    record("/lines", "L3", "2027-01-01", "50")
    record("/lines", "L4", "2027-02-01", "7")
    record("/fees", "F2", "2026-12-31", "5")
    id = add_match(january_match)
    january = report("2027-01")
    expect january.json_at("totals")
      == `{"lines":336.30,"matched":291.30,"matched_invoices":300.00,"matched_fees":8.70,`
        + `"reversed":0.00,"unmatched_lines":45.00,"unmatched_invoices":0.00,"unmatched_fees":5.00}`
    expect january.int_at("lines.size") == 3 and january.text_at("matches.0.id") == id
    expect january.text_at("unmatched.lines.0.id") == "L3"
    expect report("2027-02").json_at("totals.unmatched_lines") == "52.00"
    expect person("olga").get("/months/2027-13/report").status() == 404
  })
}

test "an invoice that's paid in February was unmatched at the end of January" {
  with_server(() => {
    record("/invoices", "I1", "2027-01-04", "100")
    record("/invoices", "I2", "2027-01-04", "30")
    record("/lines", "L1", "2027-02-10", "100")
    before = report("2027-01")
    _ = add_match(`{"line":"L1","invoices":["I1"]}`)
    expect report("2027-01").body == before.body
    expect before.json_at("totals.unmatched_invoices") == "130.00"
    expect report("2027-02").json_at("totals.unmatched_invoices") == "30.00"
    free = get("/invoices?unmatched=true")
    expect free.int_at("items.size") == 1 and free.text_at("items.0.id") == "I2"
  })
}

test "a report totals the invoices and the fees in its matches, even those that cancel out" {
  with_server(() => {
    for (id, amount) in [("Z", "0"), ("L3", "1200"), ("L4", "-12.5"), ("L5", "5"), ("L6", "1200")] {
      record("/lines", id, "2026-10-10", amount)
    }

    for (id, amount) in [("I1", "500"), ("I2", "1210"), ("I3", "-12.50")] {
      record("/invoices", id, "2026-10-10", amount)
    }

    for (id, amount) in [("F0", "1.20"), ("F1", "500"), ("F2", "10")] {
      record("/fees", id, "2026-10-10", amount)
    }

    _ = add_match(`{"line":"Z","invoices":["I1"],"fees":["F1"]}`)
    expect matched_totals("2026-10") == ["0.00", "500.00", "500.00"]
    sale = add_match(`{"line":"L3","invoices":["I2"],"fees":["F2"]}`)
    _ = add_match(`{"line":"L4","invoices":["I3"]}`)
    october = report("2026-10")
    expect october.json_at("totals")
      == `{"lines":2392.50,"matched":1187.50,"matched_invoices":1697.50,"matched_fees":510.00,`
        + `"reversed":0.00,"unmatched_lines":1205.00,"unmatched_invoices":0.00,"unmatched_fees":1.20}`

    lock("2026-10")
    expect person("ann").post("/matches/{sale}/reversal", `{}`).status() == 201
    expect report("2026-11").json_at("totals.reversed") == "1200.00"
    expect matched_totals("2026-11") == ["0.00", "0.00", "0.00"]
    _ = add_match(`{"line":"L6","invoices":["I2"],"fees":["F2"]}`)
    expect matched_totals("2026-11") == ["1200.00", "1210.00", "10.00"]

    power_loss()
    start([])
    expect report("2026-10").body == october.body
  })
}

test "only an owner locks a month" {
  with_server(() => {
    record_january()
    expect person("ann").post("/months/2027-01/lock", "").status() == 403
    expect person("ann").get("/months").body == `{"locked":[],"next_to_lock":"2027-01"}`
    lock("2027-01")
    months = person("ann").get("/months")
    expect months.text_at("locked.0.by") == "olga" and months.text_at("next_to_lock") == "2027-02"
  })
}

test "months lock in order from the first statement line, once they've ended" {
  with_server(() => {
    record("/invoices", "I0", "2025-06-01", "1")
    expect is_refused(try_lock("2027-01"), 409, "no_lines")
    record("/lines", "L0", "2027-02-01", "1")
    record_january()
    for month in ["0027-01", "2026-12", "2027-02"] {
      expect is_refused(try_lock(month), 409, "out_of_order")
    }

    for month in ["2027-01", "2027-02"] { lock(month) }
    expect is_refused(try_lock("2027-01"), 409, "locked")
    expect person("olga").get("/months/2026-12/report").status() == 404
    expect is_refused(try_lock("9999-12"), 409, "not_ended")
    move_clock(day * 30 + 14h)  // 23:00 on 31 March
    expect is_refused(try_lock("2027-03"), 409, "not_ended")
    move_clock(1h)
    lock("2027-03")
  })
}

test "a locked month's report reads as it did when it was reviewed, whatever follows" {
  with_server(() => {
    record_january()
    record("/lines", "L2", "2027-01-20", "40")
    id = add_match(january_match)
    reviewed = report("2027-01").body
    lock("2027-01")

    expect is_refused(person("olga").delete("/matches/{id}"), 409, "locked")
    expect is_refused(person("olga").delete("/lines/L2"), 409, "locked")

    // An invoice that turns up late is booked in February, and so is its match.
    record("/invoices", "I4", "2027-01-02", "40")
    expect get("/invoices/I4").text_at("month") == "2027-02"
    late = add_match(`{"line":"L2","invoices":["I4"]}`)
    expect report("2027-02").text_at("matches.0.id") == late

    power_loss()
    start([])
    expect report("2027-01").body == reviewed
  })
}

test "a late line keeps its date, and is listed under the month that it's booked in" {
  with_server(() => {
    record_january()
    lock("2027-01")
    record("/lines", "L2", "2027-01-20", "40")
    expect report("2027-02").json_at("lines")
      == `[{"id":"L2","date":"2027-01-20","month":"2027-02","amount":40.00,"description":""}]`
    expect not report("2027-01").contains("L2")
  })
}

test "If-Match refuses a lock if the report has changed since it was reviewed" {
  with_server(() => {
    record_january()
    stale = person("olga").with_header("if-match", report("2027-01").header("etag"))
    _ = add_match(january_match)
    expect is_refused(stale.post("/months/2027-01/lock", ""), 412, "report_changed")
    fresh = person("olga").with_header("if-match", report("2027-01").header("etag"))
    expect fresh.post("/months/2027-01/lock", "").status() == 201
  })
}

test "If-Match notices a change that leaves the report's totals and its size alone" {
  with_server(() => {
    record_january()
    _ = add_match(january_match)
    record("/lines", "L2", "2027-01-20", "40")
    stale = person("olga").with_header("if-match", report("2027-01").header("etag"))
    expect person("bo").delete("/lines/L2").status() == 204
    record("/lines", "L2", "2027-01-21", "40")
    expect is_refused(stale.post("/months/2027-01/lock", ""), 412, "report_changed")
    expect person("olga").get("/months").int_at("locked.size") == 0
  })
}

test "If-Match is checked after a month's turn and takes a star, and a lock keeps the ETag" {
  with_server(() => {
    _ = record_nested_splits()
    etag = report("2026-10").header("etag")
    stale = person("olga").with_header("if-match", `"stale"`)
    expect is_refused(stale.post("/months/2026-11/lock", ""), 409, "out_of_order")
    expect stale.post("/months/2026-10/lock", "").status() == 412
    star = person("olga").with_header("if-match", "*")
    expect star.post("/months/2026-10/lock", "").status() == 201
    expect report("2026-10").header("etag") == etag
  })
}

test "a lock with If-Match that races with a match saves what was reviewed, or nothing" {
  with_server(() => {
    record_january()
    reviewed = report("2027-01")
    olga = person("olga").with_header("if-match", reviewed.header("etag"))
    (_, locked) = simulate(only: [], () => {
      tasks.all(() => add_match(january_match), () => olga.post("/months/2027-01/lock", ""))
    })

    is_as_reviewed = report("2027-01").body == reviewed.body
    expect locked.status() == if is_as_reviewed { 201 } else { 412 }
  })
}

test "when an undo races with a lock, the match is in the report just if the undo was refused" {
  with_server(() => {
    record_january()
    id = add_match(january_match)
    (undone, _) = simulate(only: [], () => {
      tasks.all(() => person("bo").delete("/matches/{id}"), () => lock("2027-01"))
    })

    expect undone.status() == if report("2027-01").contains(id) { 409 } else { 204 }
  })
}

test "a match that races with a lock is in exactly one month's report" {
  with_server(() => {
    record_january()
    (id, _) =
      simulate(only: [], () => tasks.all(() => add_match(january_match), () => lock("2027-01")))
    month = get("/matches/{id}").text_at("month")
    expect report(month).contains(id)
    expect report("2027-01").contains(id) != report("2027-02").contains(id)
  })
}
