import server/scenarios
import ./desk {
  entry_json, get, is_refused, lock, person, record, record_nested_splits, upload_rows, with_server,
}
import ./entry { EntryId }

with scenarios

test "each kind of entry has its own ids" {
  with_server(() => {
    record("/lines", "7", "2027-01-15", "1")
    record("/invoices", "7", "2027-01-15", "2")
    record("/fees", "7", "2027-01-15", "3")
    bo = person("bo")
    expect bo.get("/lines/7").json_at("amount") == "1.00"
    expect bo.delete("/invoices/7").status() == 204
    expect bo.get("/invoices/7").status() == 404 and bo.delete("/invoices/7").status() == 404
    expect bo.get("/fees/7").json_at("amount") == "3.00"
    expect bo.get("/receipts/7").status() == 404
  })
}

test "any id that's accepted can be read and deleted" {
  with_server(() => {
    var ids: List<Text> = ["2027/04", "#1001", "a/../b", "a%2Fb", "a\\b", "a?b;c", "a+b:c"]
    pieces = ["", "a", ".", "/", " "]
    for a in pieces {
      for b in pieces {
        for c in pieces { ids.push_unique("{a}{b}{c}") }
      }
    }

    bo = person("bo")
    for id in ids {
      added = bo.post("/invoices", entry_json(id, "2027-01-15", "2"))
      expect added.status() == if EntryId.of(id) is none { 400 } else { 201 }
      if added.status() == 400 { continue }
      path = "/invoices/{id.percent_encode()}"
      expect bo.get(path).text_at("id") == id
      expect bo.delete(path).status() == 204
    }
  })
}

test "a list comes in pages, in the order of its ids" {
  with_server(() => {
    for id in ["c", "a", "b"] { record("/fees", id, "2027-01-15", "1") }
    record("/lines", "d", "2027-01-15", "1")
    path = each("/fees?limit=2", "/fees?limit=2&unmatched=true")
    first = get(path)
    expect first.int_at("items.size") == 2 and first.text_at("items.0.id") == "a"
    second = get("{path}&from={first.text_at("next")}")
    expect second.int_at("items.size") == 1 and second.text_at("items.0.id") == "c"
    expect second.json_at("next") == "null"
  })
}

test "a page has 100 items unless it's given a limit, and a cursor is only for its own list" {
  with_server(() => {
    rows = List.filled_by(101, n => "L{n.zero_pad(3)},2026-10-01,1")
    expect upload_rows(rows.join("\n")).int_at("added") == 101
    next = get("/lines").text_at("next")
    for query in ["", "?from=zzz", "?limt=1", "?from={next}&unmatched=true"] {
      page = get("/lines{query}")
      expect page.int_at("items.size") == 100
      for n in 0..100 { expect page.text_at("items.{n}.id") == "L{n.zero_pad(3)}" }
    }

    last = get("/lines?from={next}")
    expect last.int_at("items.size") == 1 and last.text_at("items.0.id") == "L100"
    for query in ["limit=1000", "limit=1000&unmatched=true"] {
      expect get("/lines?{query}").int_at("items.size") == 101
    }

    for query in ["limit=0", "limit=1001", "unmatched=maybe"] {
      expect get("/lines?{query}").status() == 400
    }
  })
}

test "an amount may be in quotes" {
  with_server(() => {
    added = person("ann").post("/invoices", entry_json("I", "2026-10-01", `"10"`))
    expect added.status() == 201 and added.json_at("amount") == "10.00"
  })
}

test "a deletion is refused for a part or a split before a lock, and for a lock before a match" {
  with_server(() => {
    _ = record_nested_splits()
    is_locked = each(false, true)
    if is_locked { lock("2026-10") }
    ann = person("ann")
    for id in ["a", "b"] { expect is_refused(ann.delete("/invoices/{id}"), 409, "part") }
    expect is_refused(ann.delete("/invoices/I"), 409, "split")
    expect is_refused(ann.delete("/lines/M"), 409, if is_locked { "locked" } else { "matched" })
  })
}

test "a description is at most 500 bytes, and a body at most 256 KiB" {
  with_server(() => {
    for (id, description, size, status) in [
      ("a", "é".repeat(250), 0, 201),
      ("b", "é".repeat(250) + "x", 0, 400),
      ("c", "", 256 << 10, 201),
      ("d", "", (256 << 10) + 1, 413),
    ] {
      body = entry_json(id, "2027-01-15", "1", description)
      expect person("bo").post("/fees", body.pad_end(size)).status() == status
    }
  })
}
