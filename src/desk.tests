// Helpers for the scenes, which run the real server on a simulated network, disk and clock. Each
// scene starts on 1 March 2027.
import json
import server/scenarios { Reply, TestClient, as_user }
import ./main

const tokens = [
  "OWNER_TOKENS=olga:olga-0123456789abcdef",
  "BOOKKEEPER_TOKENS=ann:ann-0123456789abcdef,bo:bo-0123456789abcdef",
]

// Olga is the owner, and Ann and Bo are bookkeepers.
pub fn person(name: Str) -> TestClient {
  as_user(name).with_header("authorization", "Bearer {name}-0123456789abcdef")
}

pub fn entry_json(id: Str, date: Str, amount: Str) -> Text {
  "\{\"id\":{json.quote(id)},\"date\":\"{date}\",\"amount\":{amount}}"
}

pub fn record(path: Str, id: Str, date: Str, amount: Str) {
  expect person("ann").post(path, entry_json(id, date, amount)).status() == 201
}

pub fn is_refused(reply: Reply, status: Int, code: Str) -> Bool {
  reply.status() == status and reply.text_at("error") == code
}

pub fn with_server(scene: fn()) { scenarios.run(main.main, settings: tokens, scene) }
