import csv
import random
import server/scenarios
import ./desk { get, is_refused, person, record, upload, upload_rows, with_server }
import ./entry { Money }

with scenarios

fn line_count() -> Int { get("/lines").int_at("items.size") }

test "a statement is read as a spreadsheet saves it" {
  with_server(() => {
    file = "\u{feff}Date, ID ,Balance,Description,Amount\r\n2027-01-05,L1,9,\"Acme, Inc\", -12.5\r\n,,,,\r\n"
    expect upload(file).int_at("added") == 1
    line = get("/lines/L1")
    expect line.json_at("amount") == "-12.50" and line.text_at("description") == "Acme, Inc"
  })
}

test "columns that aren't read may share a name" {
  with_server(() => {
    file = "id,date,amount,Currency,Balance,Currency\nL1,2027-01-05,10,EUR,90,EUR"
    expect upload(file).body == `{"added":1,"already_there":0}`
  })
}

test "statements that overlap record each line once" {
  with_server(() => {
    expect upload_rows("L1,2027-01-05,10\nL2,2027-01-06,20").body == `{"added":2,"already_there":0}`
    expect upload_rows("L2,2027-01-06,20\nL3,2027-01-06,20").body == `{"added":1,"already_there":1}`
    expect line_count() == 3
  })
}

test "a row is skipped only if its date and its description are the same too" {
  with_server(() => {
    file = "id,date,amount,description\nL1,2027-01-05,10,Rent"
    expect upload(file).int_at("added") == 1
    for other in [file.replace("-05", "-06"), file.replace("Rent", "Tax")] {
      expect is_refused(upload(other), 409, "id_taken")
    }
  })
}

test "a row is skipped if its line was recorded by hand, with the bank's padding" {
  with_server(() => {
    record("/lines", "L1", "2027-01-05", "10", "RENT   ")
    file = "id,date,amount,description\nL1,2027-01-05,10,RENT   \nL2,2027-01-06,20,TAX    "
    expect upload(file).body == `{"added":1,"already_there":1}`
  })
}

test "a late statement skips the locked lines, and books the rest in the earliest open month" {
  with_server(() => {
    expect upload_rows("L1,2027-01-05,10").status() == 200
    desk.lock("2027-01")
    expect upload_rows("L1,2027-01-05,10\nL2,2027-01-06,20").body == `{"added":1,"already_there":1}`
    expect get("/lines/L1").text_at("month") == "2027-01"
    expect get("/lines/L2").text_at("month") == "2027-02"
  })
}

test "a statement with a bad row adds nothing" {
  with_server(() => {
    expect upload_rows("L1,2027-01-05,10").status() == 200
    changed = upload_rows("L2,2027-01-06,20\nL1,2027-01-05,11")
    expect is_refused(changed, 409, "id_taken") and changed.contains("Row 3")
    expect is_refused(upload_rows("L2,2027-01-06,20\nL2,2027-01-06,20"), 400, "id_repeated")
    for row in [
      "L3,2027-01-06,0.001", "L3,2027-01-06,\"1,50\"", "L3,2027-01-06,", "L3,1/6/27,1", "L3", "\"",
    ] {
      expect upload_rows("L2,2027-01-06,20\n{row}").status() == 400
    }

    expect line_count() == 1
  })
}

test "a refusal names the row as a spreadsheet numbers it, or the line in the file" {
  with_server(() => {
    top = "\r\nid,date,\"amount \",description\r\nL1,2027-01-05,10,\"one line\"\r\n\r\n"
    for (row, place) in [
      ("L1,2027-01-06,20,", "Row 5 "),
      ("L2,2027-01-06,x,", "on line 5"),
      ("L2,2027-01-06,20,Acme, Inc", "on line 5"),
      ("L2,2027-01-06,20,\"cut short", "on line 5"),
    ] {
      reply = upload(top + row)
      expect reply.status() == 400 and reply.contains(place)
    }
  })
}

test "a file that isn't a statement is refused" {
  with_server(() => {
    expect upload(each("", "L1,2027-01-05,10")).status() == 400
    expect person("ann").call_with_bytes("POST", "/statements", [0xff]).status() == 400
  })
}

// This is what `curl -d @file` sends.
test "a statement that has lost its line breaks is refused" {
  with_server(() => {
    file = "id,date,amount,descriptionL1,2027-01-05,10,RentL2,2027-01-06,20,Tax"
    expect upload(file).status() == 400
  })
}

test "two stray quotes can't swallow a row" {
  with_server(() => {
    file = "id,date,amount,description\nL1,2026-10-01,10,\"Acme\nL2,2026-10-02,20,Pipe 12\"\n"
    for sent in [file, file.replace("\n", "\r\n"), file.replace("description", "memo")] {
      reply = upload(sent)
      expect reply.status() == 400 and reply.contains("on line 2")
    }

    in_header = "id,date,amount,\"memo\nL1,2026-10-01,10,Pipe 12\"\nL2,2026-10-02,20,x\n"
    refused = upload(in_header)
    expect refused.status() == 400 and refused.contains("on line 1")
    expect line_count() == 0

    quoted = "id,date,amount,description\r\n"
      + "L1,2026-10-01,10,\"Acme, Inc\"\r\nL2,2026-10-02,20,\"Pipe 12\"\"\"\r\n"
    expect upload(quoted).body == `{"added":2,"already_there":0}`
    expect get("/lines/L2").text_at("description") == `Pipe 12"`
  })
}

test "a statement's 1.200 is refused, though a JSON amount may be written so" {
  with_server(() => {
    top = "id,date,amount,description\nL3,2026-10-03,1200,Sale\n"
    for amount in ["-12.500", "1.200", "0.000", "1.2000", `"1.200"`] {
      reply = upload("{top}L4,2026-10-04,{amount},Refund")
      expect reply.status() == 400 and reply.contains("on line 3")
      expect get("/lines/L3").status() == 404
    }

    imported = upload("{top}L4,2026-10-04,-12.5,Refund")
    expect imported.body == `{"added":2,"already_there":0}`

    fee = person("ann")
      .post("/fees", `{"id":"F0","date":"2026-10-01","amount":1.200,"description":"a\nb"}`)
    expect fee.status() == 201 and fee.json_at("amount") == "1.20"
    expect fee.text_at("description") == "a\nb"
  })
}

test "a statement that's cut short doesn't add up to its total" {
  with_server(() => {
    cut = "L5,2026-10-05,5.00\nL6,2026-10-06,12"
    refused = upload_rows(cut, "?total=1205.00")
    expect is_refused(refused, 422, "unbalanced")
    expect refused.contains("17.00") and refused.contains("1205.00")
    expect get("/lines/L5").status() == 404

    whole = "{cut}00.00"
    expect upload_rows(whole, "?total=1205").body == `{"added":2,"already_there":0}`
    expect upload_rows(whole, "?total=1205").body == `{"added":0,"already_there":2}`
    expect is_refused(upload_rows(whole, "?total=0"), 422, "unbalanced")
    expect is_refused(upload_rows(cut, "?total=1205.00"), 422, "unbalanced")
    expect is_refused(upload_rows(cut), 409, "id_taken")
  })
}

test "an import takes one good total, and no other query" {
  with_server(() => {
    row = "L4,2026-10-04,-12.5"
    expect upload_rows(row).status() == 200
    for query in ["?total=-12.50", "?%74otal=%2D12.5", "?total=-12.50&", "?"] {
      expect upload_rows(row, query).body == `{"added":0,"already_there":1}`
    }

    for query in [
      "?total=abc", "?total=", "?total=-12.500", "?total=-12.50&total=-12.50", "?totl=-12.50",
      "?total", "?total=%20", "?Total=-12.50", "?total=-12.50&x", "?=-12.50", "?total=-12.50;x=1",
      "?total=-12,50", "?total=-12.50,", "?total=-12.50%0A", "?total=%22-12.50%22", "?total=%ff",
      "?total=100000000000000000",
    ] {
      expect upload_rows("{row}\nL0,2026-10-04,0", query).status() == 400
    }

    expect line_count() == 1
  })
}

test "a total may be larger than an amount" {
  with_server(() => {
    rows = "B1,2026-12-01,9999999999.99\nB2,2026-12-01,9999999999.99"
    expect is_refused(upload_rows(rows, "?total=-90000000000000000"), 422, "unbalanced")
    expect upload_rows(rows, "?total=19999999999.98").body == `{"added":2,"already_there":0}`
  })
}

test "a statement has at most 100 columns" {
  with_server(() => {
    for (columns, status) in [(100, 200), (101, 400)] {
      others = ",x".repeat(columns - 3)
      expect upload("id,date,amount{others}\nA,2026-10-01,1{others}").status() == status
    }
  })
}

test "a statement is at most 8 MiB" {
  with_server(() => {
    file = "id,date,amount\nA,2026-10-01,1".pad_end(8 << 20)
    expect upload(file).status() == 200 and upload("{file} ").status() == 413
  })
}

test "an exponent's digits aren't places" {
  with_server(() => {
    expect upload_rows("A,2026-10-01,1.200e-1").status() == 400
    expect upload_rows("A,2026-10-01,1.20e-1").status() == 200
    expect get("/lines/A").json_at("amount") == "0.12"
  })
}

test "a statement with several faults is refused for the first, and before its query is" {
  with_server(() => {
    repeated = "A,2026-10-01,1\nA,2026-10-01,1\nB,2026-10-01,1.200"
    for query in ["", "?totl=2"] {
      expect is_refused(upload_rows(repeated, query), 400, "id_repeated")
    }

    places = upload_rows("A,2026-10-01,1\nA,2026-10-01,1.200")
    expect places.status() == 400 and places.text_at("field") == "amount"
    expect places.contains("on line 3")
    date = upload_rows("A,2026-13-01,1.200")
    expect date.status() == 400 and date.text_at("field") == "date"
    header = upload("id,date,\"me\nmo\"\nA,2026-10-01,1")
    expect header.status() == 400 and header.contains("holds a line break")
  })
}

// A statement's row, as the tests that draw their statements write it and read it back.
data Row { id: Text, date: Text, amount: Text, description: Text }

fn draw_rows(edit rng: random.Rng) -> List<Row> {
  List.filled_by(1 + rng.below(3), at => Row {
    id: "L{at}",
    date: "2027-01-{10 + rng.below(19)}",
    amount: "{rng.below(200) - 100}.{10 + rng.below(90)}",
    description: "note {rng.below(100)}",
  })
}

fn Row.cell(self, column: Str) -> Text {
  match column.trim().lower_ascii() {
    "id" => @id
    "date" => @date
    "amount" => @amount
    "description" => @description
    else => "other {@id}"
  }
}

// Writes the four columns and the others, in any order.
fn draw_file(edit rng: random.Rng, rows: [Row], others: [Text] = []) -> Text {
  var columns: List<Text> = ["id", "date", "amount", "description"]
  columns.extend(others)
  rng.shuffle(edit columns)
  var file = csv.Writer.for_programs(',', line_ending: :lf)
  file.write_row(columns)
  for row in rows { file.write_row(columns.map(column => row.cell(column))) }
  file.take_text()
}

fn lines_in_books() -> List<Row> {
  page = get("/lines")
  List.filled_by(page.int_at("items.size"), at => Row {
    id: page.text_at("items.{at}.id"),
    date: page.text_at("items.{at}.date"),
    amount: page.json_at("items.{at}.amount"),
    description: page.text_at("items.{at}.description"),
  })
}

test "whatever became of its line breaks, a statement that's accepted is in the books" (seed: u16) {
  with_server(() => {
    var rng = random.new(seed)
    rows = draw_rows(edit rng)
    ending = ["\n", "\r\n", "\r", "", " ", `\n`][rng.below(6)]
    file = draw_file(edit rng, rows, ["balance"]).replace("\n", ending) + ["", "\n"][rng.below(2)]
    reply = upload(file)
    if ending.contains("\n") {
      expect reply.status() == 200 and lines_in_books() == rows
    } else {
      expect reply.status() == 400 and lines_in_books().is_empty()
    }
  })
}

fn draw_text(edit rng: random.Rng, pieces: [Str]) -> Text {
  List.filled_by(rng.below(4), _ => "{pieces[rng.below(pieces.size)]}").join("")
}

fn Row.record(self) { record("/lines", @id, @date, @amount, @description) }

test "however a line was recorded, the same row is skipped and any other is refused" (seed: u16) {
  with_server(() => {
    var rng = random.new(seed), rows = draw_rows(edit rng)
    for edit row in rows {
      row.description = draw_text(edit rng, [" ", "\t", "\u{a0}", ",", "\"", "a", "É"])
      if rng.below(2) == 0 {
        row.record()
      } else {
        expect upload(draw_file(edit rng, [row]), by: person("bo")).status() == 200
      }
    }

    recorded = lines_in_books()
    same = upload(draw_file(edit rng, rows))
    expect same.status() == 200 and same.int_at("already_there") == rows.size

    edit changed = rows[rng.below(rows.size)]
    match rng.below(3) {
      0 => changed.date = "2027-01-01"
      1 => changed.amount = "0.01"
      else => changed.description += "."
    }

    other = upload(draw_file(edit rng, rows))
    expect is_refused(other, 409, "id_taken") and lines_in_books() == recorded
  })
}

test "other columns change nothing, unless they repeat one that's read" (seed: u16) {
  with_server(() => {
    var rng = random.new(seed)
    rows = draw_rows(edit rng)
    others = List.filled_by(rng.below(8), _ => draw_text(edit rng, ["ref", "Ref", " ", ",", "\""]))
    repeat: Text = ["id", "Date", " amount", "DESCRIPTION "][rng.below(4)]
    unclear = draw_file(edit rng, rows, others + [repeat])
    expect upload(unclear).status() == 400
    expect lines_in_books().is_empty()

    expect upload(draw_file(edit rng, rows, others)).status() == 200
    expect lines_in_books() == rows
  })
}

test "wherever two quotes fall, every row is in the books, or none is" (seed: u16) {
  with_server(() => {
    var rng = random.new(seed)
    rows = draw_rows(edit rng)
    var cells = csv.rows(draw_file(edit rng, rows, ["memo"]), ',')
    (top, left) = (rng.below(cells.size), rng.below(5))
    bottom = top + rng.below(cells.size - top)

    // Quotes in the same column leave every row with the right number of cells.
    right = if rng.below(4) == 0 { left + rng.below(5 - left) } else { left }
    cells[top][left].insert(0, "\"")
    cells[bottom][right].add("\"")
    file = cells.map(row => row.join(",")).join(["\n", "\r\n"][rng.below(2)])
    reply = upload(file)
    if (top, left) == (bottom, right) {
      expect reply.status() == 200 and lines_in_books() == rows
    } else {
      expect reply.status() == 400 and lines_in_books().is_empty()
      expect top == bottom or reply.contains("on line {top + 1}")
    }
  })
}

test "a line break in any cell is refused, even where it would be trimmed or skipped" {
  with_server(() => {
    cells = csv.rows("id,date,amount,description,memo\nL1,2027-01-05,10,Rent,x\n,,,,", ',')
    for line_break in ["\n", "\r\n", "\r"] {
      for row in 0..cells.size {
        for column in 0..5 {
          var broken = copy cells, file = csv.Writer.for_programs(',')
          broken[row][column].add(line_break)
          for written in broken { file.write_row(written) }
          reply = upload("\n" + file.take_text())
          expect reply.status() == 400 and reply.contains("on line {row + 2}")
        }
      }
    }

    expect line_count() == 0
  })
}

data Written { text: Text, places: Int, cents: Int }

// Writes an amount with up to five places, of which any after the second are zeros.
fn draw_amount(edit rng: random.Rng) -> Written {
  sign = ["", "-", "+"][rng.below(3)]
  (whole, places) = ([0, 1, 12, 1200][rng.below(4)], rng.below(6))
  fraction = [0, 10 * rng.below(10), rng.below(100)][min(places, 2)]
  point = if places > 0 or rng.below(2) == 0 { "." } else { "" }
  front = if whole == 0 and places > 0 and rng.below(2) == 0 { "" } else { "{whole}" }
  number = "{sign}{front}{point}" + "{fraction.zero_pad(2)}000".first_bytes(places)
  Written {
    text: draw_text(edit rng, [" ", "\t"]) + number + draw_text(edit rng, [" ", "\t"]),
    places,
    cents: (100 * whole + fraction) * if sign == "-" { -1 } else { 1 },
  }
}

test "an amount is saved at its value if it has at most two places, and else refused" (seed: u16) {
  with_server(() => {
    var rng = random.new(seed), rows = draw_rows(edit rng)
    (at, amount) = (rng.below(rows.size), draw_amount(edit rng))
    rows[at].amount = amount.text
    rows[at].description = "1.200"  // Only an amount's places count.
    reply = upload(draw_file(edit rng, rows, ["balance"]))
    if amount.places <= 2 {
      rows[at].amount = Money.units(amount.cents).text()
      expect reply.status() == 200 and lines_in_books() == rows
    } else {
      expect reply.status() == 400 and reply.contains("on line {at + 2}")
      expect lines_in_books().is_empty()
    }
  })
}

fn sum_of(rows: [Row]) -> Money {
  rows.sum(row => Money.read(row.amount) else panic("a drawn amount is good"))
}

test "wherever a statement is cut, it adds nothing unless it comes to its total" (seed: u16) {
  with_server(() => {
    var rng = random.new(seed)
    rows = draw_rows(edit rng)
    file = draw_file(edit rng, rows)
    query = "?total={sum_of(rows)}"
    for size in 0..=file.size {
      reply = upload(file[..size], query)
      if reply.status() != 200 {
        expect size < file.size and reply.status() is 400 | 422 and line_count() == 0
        continue
      }

      // A cut that loses no money, as in a description, can't be noticed.
      saved = lines_in_books()
      expect sum_of(saved) == sum_of(rows) and (size < file.size or saved == rows)
      for row in saved {
        expect person("ann").delete("/lines/{row.id}").status() == 204
      }
    }
  })
}

test "a total is for all the file's rows and no others, and is checked before an id" (seed: u16) {
  with_server(() => {
    var rng = random.new(seed), rows = draw_rows(edit rng)
    record("/lines", "other", "2027-01-05", "7")
    var is_taken = false
    for row in rows {
      match rng.below(4) {
        0 | 1 => row.record()
        2 => {
          Row { ..row, amount: "1000" }.record()
          is_taken = true
        }
        else => {}
      }
    }

    (before, file) = (lines_in_books(), draw_file(edit rng, rows))
    for total in [sum_of(rows) - 0.01, sum_of(rows) + 0.01, sum_of(rows) + 7] {
      query = "?total={total}"
      expect upload("{file}x", query).status() == 400
      refused = upload(file, query)
      expect is_refused(refused, 422, "unbalanced") and lines_in_books() == before
      expect refused.contains("{total}") and refused.contains("{sum_of(rows)}")
    }

    reply = upload(file, "?total={sum_of(rows)}")
    if is_taken {
      expect is_refused(reply, 409, "id_taken") and lines_in_books() == before
    } else {
      expect reply.status() == 200 and lines_in_books().filter(row => row.id != "other") == rows
    }
  })
}

test "a total is written just as a row's amount is" (seed: u16) {
  with_server(() => {
    var rng = random.new(seed)
    text = draw_amount(edit rng).text + ["", "", "e2", "E-1", "e-0", ".", "x"][rng.below(7)]
    as_row = upload_rows("L1,2027-01-05,{text}")
    amount = lines_in_books().first()?.amount else "0"
    as_total = upload_rows("L2,2027-01-05,{amount}", "?total={text.percent_encode()}")
    expect (as_row.status(), as_total.status()) is (200, 200) | (400, 400)
  })
}

test "a retry with a wrong total is refused for that, and not for its key" {
  with_server(() => {
    with_key = person("ann").with_header("idempotency-key", "october")
    file = "id,date,amount\nL1,2026-10-01,10"
    for _ in 0..2 {
      expect upload(file, "?total=10", by: with_key).int_at("added") == 1
    }

    expect is_refused(upload(file, "?total=11", by: with_key), 422, "unbalanced")
  })
}
