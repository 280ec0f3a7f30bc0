// Imports a bank statement from CSV.
import csv
import error
import json { Json }
import url
import server/http { Request, Response, SignedIn }
import server/verbs { Verbs }
import ./books { StatementLine }
import ./entry { Money, NewEntry }
import ./state { database }

// A statement is saved in one change, which other writers wait for.
const max_lines = 10_000
const max_columns = 100

pub fn add_routes(edit router: http.Router<Text>) {
  router.with(http.Options { max_body: 8 << 20, cpu: 2s }, group => {
    group.write("POST /statements", import_statement)
  })
}

fn column_name(heading: Str) -> Text { heading.trim().lower_ascii() }

// Two stray quotes make one cell of all the rows between them, which looks just like an honest memo
// of several lines. So both are refused. The first such cell starts on the line that its row does.
fn check_one_line(reader: csv.Reader) {
  if reader.row.any(cell => cell.has('\n') or cell.has('\r')) {
    fail error.bad_request(
      "A quoted cell that starts on line {reader.line} holds a line break. Is there a stray quote?"
    )
  }
}

// A named reader refuses a header that repeats a name. So this numbers the columns that aren't
// read, and leaves every row on the line that it was on.
fn number_other_columns(text: Str) -> Text {
  var reader = csv.reader(text, ','), header = csv.Writer.for_programs(',')
  reader.max_cells = max_columns
  if not reader.next() { return text }
  check_one_line(reader)
  for at, heading in reader.row {
    is_read = csv.column_names<NewEntry>().has(column_name(heading))
    header.write_cell(if is_read { heading } else { "{at} {heading}" })
  }

  var rows: Str = text
  for _ in 0..reader.line { rows = rows.cut('\n').1 else "" }
  "\n".repeat(reader.line - 1) + header.take_text() + rows
}

// A decimal drops zeros after its cents, but some banks write 1.200 for 1,200.
fn has_extra_places(amount: Str) -> Bool {
  places = amount.cut('.').1 else return false
  places.size > 2 and places.bytes[..3].all(byte => byte.is_digit())
}

fn read_lines(text: Str) -> List<StatementLine> {
  numbered = number_other_columns(text)
  var reader = csv.named_reader(numbered, ',', max_cells: max_columns)
  reader.rename_columns(column_name)
  if not ["id", "date", "amount"].all(name => reader.names.has(name)) {
    fail error.bad_request("The first row has to name the columns id, date and amount.")
  }

  options = csv.RecordOptions { allow_missing: ["description"], trim_cells: true }
  var lines = List<StatementLine>(), ids = Set<Text>()
  while reader.next() {
    check_one_line(reader)
    if reader.row.all(cell => cell.is_blank()) { continue }
    if lines.size == max_lines {
      fail error.new(413, "A statement has at most {max_lines} lines.")
    }

    row = reader.row_number
    line = reader.decode<NewEntry>(options)
    if has_extra_places(reader.get("amount") else panic("the header names that column")) {
      why = error.bad_request("must have at most 2 digits after its point, on line {reader.line}")
      fail error.with_field(why, "amount")
    }

    // Two rows that look the same may be two payments, so neither is dropped.
    if ids.has(line.id) {
      fail error.bad_request("Row {row} repeats an id.", code: "id_repeated")
    }

    ids.add(line.id)
    lines.push(StatementLine { row, line })
  }

  // A file that has lost its line breaks reads as one long header.
  if lines.is_empty() {
    fail error.bad_request("There are no rows under the header. Are the line breaks missing?")
  }

  lines
}

fn read_statement(bytes: [u8]) -> List<StatementLine> fails error.Error {
  text = bytes.utf8() else fail error.bad_request("A statement has to be in UTF-8.")
  read_lines(text) catch e {
    match e {
      csv.ParseError(problem) => fail problem.error()
      csv.RecordError(problem) => fail problem.error()
      error.Error(problem) => fail problem
    }
  }
}

data TotalCell is csv.Csv { amount: Money }

// This reads the text as a cell, so that it takes just the spellings that a row's amount does.
fn parse_total(text: Str) -> Money? {
  if has_extra_places(text) { return none }
  var file = csv.Writer.for_programs(',')
  file.write_header<TotalCell>()
  file.write_row([text])
  options = csv.RecordOptions { trim_cells: true }
  cells = csv.decode<TotalCell>(file.take_text(), ',', options) catch _ { return none }
  cells.first()?.amount
}

// An `http.Query` would ignore a misspelled name, and the statement would go unchecked.
fn read_total(request: Request) -> Money? {
  match url.parse_query(request.target().cut('?').1 else "") {
    [] => none
    [param] if param.name == "total" => {
      total = parse_total(param.value) else {
        why = error.bad_request("must be a number with at most 2 digits after its point")
        fail error.with_field(why, "total")
      }

      total
    }
    else => fail error.bad_request("An import's query may have one total, and nothing else.")
  }
}

// Only the bank's own total can show that a file was cut short.
fn check_total(lines: [StatementLine], total: Money) {
  sum = lines.sum(it => Money(it.line.amount))
  if sum != total {
    fail error.new(422, "The rows come to {sum}, but the total is {total}.", code: "unbalanced")
  }
}

data Imported is Json { added: Int, already_there: Int }

fn import_statement(caller: SignedIn<Text>, request: Request, body: http.Body) -> Response {
  lines = read_statement(body.bytes)
  if read_total(request) is some(total) { check_total(lines, total) }
  database.write(request, caller, (state, _) => {
    added = books.import_lines(edit state, lines)
    http.json_of(200, Imported { added, already_there: lines.size - added })
  })
}
