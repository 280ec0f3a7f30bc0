// Scenes about what the log says of a statement line that's corrected or deleted.
import tasks
import server/scenarios { checkpoint }
import ./desk { add_match, is_refused, logged_about_lines, person, record, upload, with_server }

with scenarios

test "the log keeps what a line was, once, and no description" {
  with_server(() => {
    (ann, since) = (person("ann"), checkpoint())
    file = "id,date,amount,description\n"
      + "L1,2026-10-01,10,\"Acme, Inc\"\nL2,2026-10-02,20,\"Pipe 12\"\"\"\n"
    expect upload(file).int_at("added") == 2

    with_key = ann.with_header("idempotency-key", "wipe")
    expect with_key.patch("/lines/L1", `{"amount": 0}`).status() == 200
    expect ann.delete("/lines/L2").status() == 204
    expected: List<Text> = [
      "line L1 corrected by ann from 10.00 to 0.00",
      "line L2 dated 2026-10-02 for 20.00 deleted by ann",
    ]
    expect logged_about_lines(since) == expected

    expect with_key.patch("/lines/L1", `{"amount": 0}`).status() == 200
    expect ann.patch("/lines/L1", `{"amount": 0}`).status() == 200
    expect ann.patch("/lines/L1", `{"description": "Acme Ltd"}`).status() == 200
    expect logged_about_lines(since) == expected
    expect not since.was_logged("Acme") and not since.was_logged("Pipe")
  })
}

test "an id that has a space is logged in quotes" {
  with_server(() => {
    record("/lines", "L 1", "2026-10-01", "7")
    since = checkpoint()
    expect person("ann").patch("/lines/L%201", `{"amount": 8}`).status() == 200
    expect logged_about_lines(since) == [`line "L 1" corrected by ann from 7.00 to 8.00`]
  })
}

test "a change that's refused logs no amounts" {
  with_server(() => {
    record("/lines", "L3", "2026-10-03", "1200")
    record("/invoices", "I", "2026-10-10", "1200")
    _ = add_match(`{"line":"L3","invoices":["I"]}`)
    since = checkpoint()
    expect is_refused(person("ann").patch("/lines/L3", `{"amount": 5}`), 409, "matched")
    expect is_refused(person("ann").delete("/lines/L3"), 409, "matched")
    expect not since.was_logged("1200.00") and not since.was_logged("5.00")
  })
}

test "when changes to a line race, each is logged with the amount that it really replaced" {
  with_server(() => {
    record("/lines", "L", "2027-01-15", "500")
    since = checkpoint()
    (corrected, _) = simulate(only: [], () => {
      tasks.all(
        () => person("ann").patch("/lines/L", `{"amount": 0}`),
        () => person("bo").delete("/lines/L"),
      )
    })

    expected: List<Text> = if corrected.status() == 200 {
      [
        "line L corrected by ann from 500.00 to 0.00",
        "line L dated 2027-01-15 for 0.00 deleted by bo",
      ]
    } else {
      ["line L dated 2027-01-15 for 500.00 deleted by bo"]
    }

    expect logged_about_lines(since).sorted() == expected
  })
}

test "whatever fails, a change is logged if it's acknowledged, only if it's saved, and never twice" {
  set_time_limit(120s)
  with_server(() => {
    record("/lines", "L", "2027-01-15", "500")
    (ann, since) = (person("ann").with_header("idempotency-key", "wipe"), checkpoint())
    first = simulate(() => ann.patch("/lines/L", `{"amount": 0}`))
    is_saved = ann.get("/lines/L").json_at("amount") == "0.00"
    logged = logged_about_lines(since)
    line: Text = "line L corrected by ann from 500.00 to 0.00"
    expect (is_saved and logged == [line]) or (first.end is not :status(200) and logged.is_empty())

    expect ann.patch("/lines/L", `{"amount": 0}`).status() == 200
    expect logged_about_lines(since) == if is_saved { logged } else { [line] }
  })
}
