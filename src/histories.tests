// Compares the whole server with the model in model.tests. This covers what books.tests can't see:
// how the routes read a request, what they send and log, and what's still there after a power cut.
import json
import random
import server/scenarios { Reply, TestClient, checkpoint, move_clock, power_loss, start }
import ./desk { get, logged_about_lines, person, with_server }
import ./model { Model, Stamp, Step }

with scenarios

fn send(client: TestClient, step: Step) -> Reply {
  match step {
    :add(sent) => {
      body = json.object()
        .put("id", sent.id)
        .put("date", "{sent.date()}")
        .put("amount", sent.dollars)
        .put("description", sent.description)
      client.post("/{sent.kind.name}s", body.finish())
    }
    :correct(kind, id, fix) => client.patch("/{kind.name}s/{id}", json.encode(fix))
    :delete(kind, id) => client.delete("/{kind.name}s/{id}")
    :add_match(wanted) => client.post("/matches", json.encode(wanted))
    :undo(id) => client.delete("/matches/{id}")
    :reverse(id, reason) =>
      client.post("/matches/{id}/reversal", json.object().put("reason", reason).finish())
    :lock(month) => client.post("/months/{model.month_text(month)}/lock", "")
    :split(id, shares) =>
      client.post("/invoices/{id}/split", json.object().put("parts", shares).finish())
    :undo_split(id) => client.delete("/invoices/{id}/split")
  }
}

fn take_step(edit expected: Model, step: Step, name: Str) {
  since = checkpoint()
  reply = send(person(name), step)
  is_done = reply.status() < 300

  logged = logged_about_lines(since)
  if is_done and expected.log_of(step, name) is some(line) {
    expect logged == [line] and not since.was_logged("note")
  } else {
    expect logged.is_empty()
  }

  // Only the server knows a new match's id, and the exact time.
  new_id = if is_done and step is :add_match(_) { reply.text_at("id") } else { "" }
  var at = Moment.epoch()
  if is_done and step is :add_match(_) | :reverse(_, _) | :lock(_) | :split(_, _) {
    expect reply.is_time_near("at", 0s)
    at = json.decode<Moment>(reply.json_at("at"))
  }

  expect is_done == expected.apply(step, Stamp { by: name, at }, new_id)
  if is_done {
    expect reply.body == expected.reply(step)
  } else {
    expect reply.status() is 403 | 404 | 409 | 422
  }
}

test "the server accepts what the model does, and every read shows what it does" (seed: u16) {
  set_time_limit(120s)
  with_server(() => {
    var expected = Model(), rng = random.new(seed)
    for n in 0..360 {
      step = expected.draw_step(edit rng)
      take_step(edit expected, step, model.draw_person(edit rng))
      if n % 90 != 89 { continue }
      power_loss()
      move_clock(1h)
      start([])
      for path, body in expected.pages() {
        reply = get(path)
        expect reply.status() == if body is none { 404 } else { 200 }
        expect body is none or reply.body == body
      }
    }
  })
}
