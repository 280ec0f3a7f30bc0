// Helpers for the scenes, which run the real server on a simulated network, disk and clock. Each
// scene starts on 1 March 2027.
import json
import server/scenarios { Checkpoint, Reply, TestClient, as_user }
import ./main

const tokens = [
  "OWNER_TOKENS=olga:olga-0123456789abcdef",
  "BOOKKEEPER_TOKENS=ann:ann-0123456789abcdef,bo:bo-0123456789abcdef",
]

// Olga is the owner, and Ann and Bo are bookkeepers.
pub fn person(name: Str) -> TestClient {
  as_user(name).with_header("authorization", "Bearer {name}-0123456789abcdef")
}

pub fn get(path: Str) -> Reply { person("bo").get(path) }

pub fn entry_json(id: Str, date: Str, amount: Str, description: Str? = none) -> Text {
  rest = description.map(text => ",\"description\":{json.quote(text)}") else ""
  "\{\"id\":{json.quote(id)},\"date\":\"{date}\",\"amount\":{amount}{rest}}"
}

pub fn record(path: Str, id: Str, date: Str, amount: Str, description: Str? = none) {
  expect person("ann").post(path, entry_json(id, date, amount, description)).status() == 201
}

pub fn upload(file: Str, query: Str = "", by: TestClient = person("ann")) -> Reply {
  by.post("/statements{query}", file, :text)
}

// Uploads the rows under the shortest header that a statement can have.
pub fn upload_rows(rows: Str, query: Str = "") -> Reply { upload("id,date,amount\n{rows}", query) }

pub fn is_refused(reply: Reply, status: Int, code: Str) -> Bool {
  reply.status() == status and reply.text_at("error") == code
}

pub fn is_refused_at(reply: Reply, status: Int, code: Str, field: Str) -> Bool {
  is_refused(reply, status, code) and reply.text_at("field") == field
}

pub fn with_server(scene: fn()) { scenarios.run(main.main, settings: tokens, scene) }

// A deposit of 291.30 covers three invoices, less a fee.
pub fn record_january() {
  record("/lines", "L1", "2027-01-15", "291.30")
  for id in ["I1", "I2", "I3"] { record("/invoices", id, "2027-01-04", "100") }
  record("/fees", "F1", "2027-01-15", "8.70")
}

pub const january_match = `{"line":"L1","invoices":["I1","I2","I3"],"fees":["F1"]}`

// Returns the match's id.
pub fn add_match(body: Str) -> Text {
  reply = person("ann").post("/matches", body)
  expect reply.status() == 201
  reply.text_at("id")
}

pub fn report(month: Str) -> Reply {
  reply = person("olga").get("/months/{month}/report")
  expect reply.status() == 200
  reply
}

pub fn try_lock(month: Str) -> Reply { person("olga").post("/months/{month}/lock", "") }

pub fn lock(month: Str) { expect try_lock(month).status() == 201 }

// Each part is an id and an amount.
pub fn split_json(parts: [(Str, Str)]) -> Text {
  items = parts.map(((id, amount)) => "\{\"id\":{json.quote(id)},\"amount\":{amount}}")
  "\{\"parts\":[{items.join(",")}]}"
}

pub fn try_split(id: Str, parts: [(Str, Str)]) -> Reply {
  person("ann").post("/invoices/{id.percent_encode()}/split", split_json(parts))
}

pub fn split(id: Str, parts: [(Str, Str)]) { expect try_split(id, parts).status() == 201 }

// I (10) is split into a (4) and b (6), and b into c (1) and d (5). The line M is matched with a,
// and the lines Z (0) and "L 1" (7) are free. Returns the match's id.
pub fn record_nested_splits() -> Text {
  record("/invoices", "I", "2026-10-01", "10")
  for (id, amount) in [("M", "4"), ("Z", "0"), ("L 1", "7")] {
    record("/lines", id, "2026-10-01", amount)
  }

  split("I", [("a", "4"), ("b", "6")])
  split("b", [("c", "1"), ("d", "5")])
  add_match(`{"line":"M","invoices":["a"]}`)
}

// What the log has said since then about changes to statement lines.
pub fn logged_about_lines(since: Checkpoint) -> List<Text> {
  since.log_lines().filter(line => line.starts_with("line "))
}
