import ./helpers { send, state_after }

test "a run is listed until it's closed, and its number isn't used again" {
  var state = state_after(["OPEN weld", "OPEN weld"])
  expect send(edit state, "RUNS") == "OK 2\n1 weld\n2 weld"
  expect send(edit state, "CLOSE 2") == "OK"
  expect send(edit state, "CLOSE 2") == "ERR no_such_run"
  expect send(edit state, "OPEN glue") == "OK 3"
  expect send(edit state, "RUNS") == "OK 2\n1 weld\n3 glue"
}

test "a rejected request is told why" {
  var state = state_after(["OPEN weld"])
  for (line, rejection) in [
    ("", "unknown_command"),
    ("open weld", "unknown_command"),
    ("OPEN", "wrong_argument_count"),
    ("RUNS 1 2", "wrong_argument_count"),
    ("OPEN schweißen", "bad_name"),
    ("OPEN {"x".repeat(65)}", "bad_name"),
    ("CLOSE -1", "bad_number"),
    ("CLOSE 99999999999999999999", "bad_number"),
    ("CLOSE 2", "no_such_run"),
  ] {
    expect send(edit state, line) == "ERR {rejection}"
  }
}
