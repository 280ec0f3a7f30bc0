import server/scenarios
import ./desk { add_match, january_match, person, record, record_january, report, with_server }

with scenarios

test "a report lists the month's lines and matches, and what's unmatched by date" {
  with_server(() => {
    record_january()
    record("/lines", "L2", "2027-01-31", "-5")
    record("/lines", "L3", "2027-01-01", "50")
    record("/lines", "L4", "2027-02-01", "7")
    record("/fees", "F2", "2026-12-31", "5")
    id = add_match(january_match)
    january = report("2027-01")
    expect january.json_at("totals")
      == `{"lines":336.30,"matched":291.30,"unmatched_lines":45.00,"unmatched_invoices":0.00,"unmatched_fees":5.00}`
    expect january.int_at("lines.size") == 3 and january.text_at("matches.0.id") == id
    expect january.text_at("unmatched.lines.0.id") == "L3"
    expect report("2027-02").json_at("totals.unmatched_lines") == "52.00"
    expect person("olga").get("/months/2027-13/report").status() == 404
  })
}

test "an invoice that's paid in February was unmatched at the end of January" {
  with_server(() => {
    record("/invoices", "I1", "2027-01-04", "100")
    record("/invoices", "I2", "2027-01-04", "30")
    record("/lines", "L1", "2027-02-10", "100")
    before = report("2027-01")
    _ = add_match(`{"line":"L1","invoices":["I1"]}`)
    expect report("2027-01").body == before.body
    expect before.json_at("totals.unmatched_invoices") == "130.00"
    expect report("2027-02").json_at("totals.unmatched_invoices") == "30.00"
    free = person("bo").get("/invoices?unmatched=true")
    expect free.int_at("items.size") == 1 and free.text_at("items.0.id") == "I2"
  })
}
