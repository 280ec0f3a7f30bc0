// Scenes about the server as a whole.
import server/scenarios { anonymous, kill, start }
import ./desk { entry_json, is_refused, person, record, with_server }

with scenarios

test "only a listed token signs in" {
  with_server(() => {
    line = entry_json("L1", "2027-01-15", "10")
    expect anonymous().post("/lines", line).status() == 401
    expect person("mallory").post("/lines", line).status() == 401
    expect person(each("olga", "ann", "bo")).post("/lines", line).status() == 201
  })
}

test "a line outlasts a crash, and its id can't be used again" {
  with_server(() => {
    record("/lines", "L1", "2027-01-15", "10")
    kill()
    start([])
    again = person("bo").post("/lines", entry_json("L1", "2027-01-16", "20"))
    expect is_refused(again, 409, "id_taken")
  })
}

test "an amount is whole cents within the limit, and a date is real" {
  with_server(() => {
    for amount in ["1.005", "10000000000", "-10000000000", "1e30", "null"] {
      expect person("ann").post("/lines", entry_json("L1", "2027-01-15", amount)).status() == 400
    }

    expect person("ann").post("/lines", entry_json("L1", "2027-02-29", "1")).status() == 400
    largest = person("ann").post("/lines", entry_json("L1", "2028-02-29", "-9999999999.99"))
    expect largest.json_at("amount") == "-9999999999.99"
  })
}
