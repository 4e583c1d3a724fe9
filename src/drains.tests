// Draining frames, and the runs that they turn away.
import ./helpers { at, cell, send, state_after }

test "a drain lasts until its queue takes effect, and a later recalibration queues as before" {
  var state = cell()
  expect send(edit state, "OPEN weld a") == "OK 1"
  expect send(edit state, "RECALIBRATE a {at(10)}") == "OK 2 queued 1"
  for _ in 0..2 { expect send(edit state, "DRAIN a") == "OK queued 1" }

  expect send(edit state, "RECALIBRATE a {at(11)}") == "OK 3 queued 1"
  expect send(edit state, "DRAINS") == "OK 1\na 1 3 1"
  expect send(edit state, "CLOSE 1") == "OK"
  expect send(edit state, "OPEN weld a") == "OK 2"
  expect send(edit state, "RECALIBRATE a {at(12)}") == "OK 4 queued 2"
  expect send(edit state, "DRAINS") == "OK 0"
}

test "a set joins drains, whichever frames it names first, and one UNDRAIN ends them" {
  var state = cell()
  expect send(edit state, "OPEN weld a b") == "OK 1"
  expect send(edit state, "RECALIBRATE a {at(10)}") == "OK 2 queued 1"
  expect send(edit state, "RECALIBRATE_SET b {at(20)} c {at(30)}") == "OK b@2 c@2 queued 1"
  for name in each("a", "b", "c", "a c").words() {
    expect send(edit state, "DRAIN {name}") == "OK queued 1"
  }

  (first, second) = each(("a", "c"), ("c", "a"))
  expect send(edit state, "RECALIBRATE_SET {first} {at(0)} {second} {at(0)}").starts_with("OK")
  all_three = "OK 3\na 1 3 1\nb 1 2 1\nc 1 3 1"
  expect send(edit state, "DRAINS") == all_three

  undrain = "UNDRAIN {each("a", "b", "c")}"
  for _ in 0..2 {
    expect send(edit state, undrain) == "OK"
    expect send(edit state, "DRAINS") == "OK 0"
    expect send(edit state, "PENDING") == all_three
  }
}

test "with nothing queued there's nothing to drain, and a bad request is told why" {
  var state = cell()
  expect send(edit state, "OPEN weld nest") == "OK 1"
  expect send(edit state, "RECALIBRATE pallet {at(505)}") == "OK 2 queued 1"
  expect send(edit state, "DRAIN nest") == "OK current"
  expect send(edit state, "RECALIBRATE nest {at(15)}") == "OK 2 queued 1"
  expect send(edit state, "OPEN glue nest") == "OK 2"
  expect send(edit state, "UNDRAIN a") == "OK"
  for command in ["DRAIN", "UNDRAIN"] {
    expect send(edit state, command) == "ERR wrong_argument_count"
    expect send(edit state, "{command} a b") == "ERR wrong_argument_count"
    expect send(edit state, "{command} a@1") == "ERR bad_name"
    expect send(edit state, "{command} gone") == "ERR no_such_frame"
    expect send(edit state, "{command} base") == "ERR base_is_fixed"
  }

  expect send(edit state, "DRAINS a b") == "ERR wrong_argument_count"
  expect send(edit state, "DRAINS") == "OK 0"
}

test "DRAINS' pages pass over the queued frames that aren't draining" {
  var state = state_after(["OPEN weld"])
  for name in 100..=302 {
    for line in ["DEFINE {name} base {at(0)}", "GET 1 {name}", "RECALIBRATE {name} {at(1)}"] {
      _ = send(edit state, line)
    }

    if name % 2 == 0 { expect send(edit state, "DRAIN {name}") == "OK queued 1" }
  }

  first_page = send(edit state, "DRAINS")
  expect first_page.starts_with("OK 100 more\n100 1 2 1\n") and first_page.ends_with("\n298 1 2 1")
  expect send(edit state, "DRAINS 298") == "OK 2\n300 1 2 1\n302 1 2 1"
}
