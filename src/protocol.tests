import ./helpers { at, cell, send }

test "a pose's numbers may be written in many ways, but a run's number has only digits" {
  var state = cell()
  expect send(edit state, "DEFINE tip base +1.5e2 .5 5. 0 0 0 1E0") == "OK 1"
  expect send(edit state, "OPEN weld") == "OK 1"
  expect send(edit state, "GET 001 tip") == "OK 150 0.5 5 0 0 0 1 tip@1"
  expect send(edit state, "GET +1 tip") == "ERR bad_number"
  expect send(edit state, "GET 1.0 tip") == "ERR bad_number"
  expect send(edit state, "GET 0 tip") == "ERR no_such_run"
  expect send(edit state, "RECALIBRATE tip 0x10 0 0 0 0 0 1") == "ERR bad_number"
}

test "a name may look like a command, or like the base" {
  var state = cell()
  expect send(edit state, "DEFINE OPEN base {at(4)}") == "OK 1"
  expect send(edit state, "DEFINE Base OPEN {at(5)}") == "OK 1"
  expect send(edit state, "OPEN base Base") == "OK 1"
  expect send(edit state, "RUNS") == "OK 1\n1 base 2"
  expect send(edit state, "GET 1 Base") == "OK {at(9)} Base@1 OPEN@1"
}

test "of two mistakes, a badly written argument is reported first, and otherwise the earlier one" {
  var state = cell()
  expect send(edit state, "GET 9 gone") == "ERR no_such_run"
  expect send(edit state, "GET 9 a/b") == "ERR bad_name"
  expect send(edit state, "DEFINE a gone {at(1)}") == "ERR frame_exists"
  expect send(edit state, "DEFINE a base 2e9 0 0 0 0 0 1") == "ERR bad_offset"
  expect send(edit state, "RECALIBRATE gone 0 0 0 0 0 0 2") == "ERR bad_rotation"
  expect send(edit state, "RECALIBRATE_SET gone {at(1)} gone {at(1)}") == "ERR repeated_frame"
}
