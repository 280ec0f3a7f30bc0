// Imports a bank statement from CSV.
import csv
import error
import json { Json }
import url
import server/http { Request, Response, SignedIn }
import server/verbs { Verbs }
import ./books { StatementLine }
import ./entry { Money, NewEntry }
import ./state { database }

// A statement is saved in one change, which other writers wait for.
const max_lines = 10_000
const max_columns = 100

pub fn add_routes(edit router: http.Router<Text>) {
  router.with(http.Options { max_body: 8 << 20, cpu: 2s }, group => {
    group.write("POST /statements", import_statement)
  })
}

data Imported is Json { added: Int, already_there: Int }

// A statement is refused for the first fault in its file, then for its query, then for its total,
// and only then for what's already in the books.
fn import_statement(caller: SignedIn<Text>, request: Request, body: http.Body) -> Response {
  lines = read_statement(body.bytes)
  if read_total(request) is some(total) { check_total(lines, total) }
  database.write(request, caller, (state, _) => {
    added = books.import_lines(edit state, lines)
    http.json_of(200, Imported { added, already_there: lines.size - added })
  })
}

fn read_statement(bytes: [u8]) -> List<StatementLine> fails error.Error {
  text = bytes.utf8() else fail error.bad_request("A statement has to be in UTF-8.")
  read_file(text) catch e {
    match e {
      csv.ParseError(problem) => fail problem.error()
      csv.RecordError(problem) => fail problem.error()
      error.Error(problem) => fail problem
    }
  }
}

// This makes the checks that take more than one row. The header's and a row's own are below.
fn read_file(text: Str) -> List<StatementLine> {
  numbered = read_header(text).map(header => number_other_columns(text, header)) else text
  var reader = name_columns(numbered)
  var lines = List<StatementLine>(), ids = Set<Text>()
  while next_row(edit reader) {
    if reader.row.all(cell => cell.is_blank()) { continue }
    if lines.size == max_lines {
      fail error.new(413, "A statement has at most {max_lines} lines.")
    }

    (row, line) = (reader.row_number, decode_row<NewEntry>(reader))

    // Two rows that look the same may be two payments, so neither is dropped.
    if ids.has(line.id) {
      fail error.bad_request("Row {row} repeats an id.", code: "id_repeated")
    }

    ids.add(line.id)
    lines.push(StatementLine { row, line })
  }

  // A file that has lost its line breaks reads as one long header.
  if lines.is_empty() {
    fail error.bad_request("There are no rows under the header. Are the line breaks missing?")
  }

  lines
}

// `line` is the line of the file that it's on, which may come after some blank ones.
data Header { headings: List<Text>, line: Int }

// Returns none for a file that's blank.
fn read_header(text: Str) -> Header? {
  var reader = csv.reader(text, ',')
  reader.max_cells = max_columns
  if not next_row(edit reader) { return none }
  Header { headings: reader.row, line: reader.line }
}

fn column_name(heading: Str) -> Text { heading.trim().lower_ascii() }

// A named reader refuses a header that repeats a name. So this numbers the columns that aren't
// read, and leaves every row on the line that it was on.
fn number_other_columns(text: Str, header: Header) -> Text {
  Header { headings, line } = header
  var numbered = csv.Writer.for_programs(',')
  for at, heading in headings {
    is_read = csv.column_names<NewEntry>().has(column_name(heading))
    numbered.write_cell(if is_read { heading } else { "{at} {heading}" })
  }

  var rows: Str = text
  for _ in 0..line { rows = rows.cut('\n').1 else "" }
  "\n".repeat(line - 1) + numbered.take_text() + rows
}

// Returns a reader of the rows under the header, which has to name the columns that a line needs.
fn name_columns(text: Str) -> csv.Reader {
  var reader = csv.named_reader(text, ',', max_cells: max_columns)
  reader.rename_columns(column_name)
  if not ["id", "date", "amount"].all(name => reader.names.has(name)) {
    fail error.bad_request("The first row has to name the columns id, date and amount.")
  }

  reader
}

// Moves to the next row, if there is one, and fails if it takes more than one line. Two stray
// quotes make one cell of all the rows between them, which looks just like an honest memo of
// several lines. So both are refused. The first such cell starts on the line that its row does.
fn next_row(edit reader: csv.Reader) -> Bool {
  if not reader.next() { return false }
  if reader.row.any(cell => cell.has('\n') or cell.has('\r')) {
    fail error.bad_request(
      "A quoted cell that starts on line {reader.line} holds a line break. Is there a stray quote?"
    )
  }

  true
}

// Reads the row as a record that has an amount. A decimal would drop the zeros after its cents, but
// some banks write 1.200 for 1,200, so a third place is refused.
fn decode_row<T: csv.Csv + Owned>(reader: csv.Reader) -> T {
  record = reader.decode<T>(csv.RecordOptions { allow_missing: ["description"], trim_cells: true })
  if places(reader.get("amount") else panic("the header names that column")) > 2 {
    why = error.bad_request("must have at most 2 digits after its point, on line {reader.line}")
    fail error.with_field(why, "amount")
  }

  record
}

const digits = ascii_set("0123456789")

// Counts the digits that come straight after the point. Padding or an exponent may follow them, as
// in 1.20e-1, and isn't counted.
fn places(amount: Str) -> Int { (amount.cut('.').1 else "").bytes.skip(0, digits) }

data TotalRow is csv.Csv { amount: Money }

// This reads the text as a row of one cell, so that it's written just as a row's amount is.
fn parse_total(text: Str) -> Money? {
  var writer = csv.Writer.for_programs(',')
  writer.write_header<TotalRow>()
  writer.write_row([text])
  file = writer.take_text()
  {
    var reader = csv.named_reader(file, ',')
    if next_row(edit reader) { decode_row<TotalRow>(reader).amount } else { none }
  } catch _ {
    none
  }
}

// An `http.Query` would ignore a misspelled name, and the statement would go unchecked.
fn read_total(request: Request) -> Money? {
  match url.parse_query(request.target().cut('?').1 else "") {
    [] => none
    [param] if param.name == "total" => {
      total = parse_total(param.value) else {
        why = error.bad_request("must be a number with at most 2 digits after its point")
        fail error.with_field(why, "total")
      }

      total
    }
    else => fail error.bad_request("An import's query may have one total, and nothing else.")
  }
}

// Only the bank's own total can show that a file was cut short.
fn check_total(lines: [StatementLine], total: Money) {
  sum = lines.sum(it => Money(it.line.amount))
  if sum != total {
    fail error.new(422, "The rows come to {sum}, but the total is {total}.", code: "unbalanced")
  }
}
