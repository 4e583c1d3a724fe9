// Draining frames, and the runs that they turn away.
import ./helpers { at, cell, send, state_after }

test "a drain lasts until its queue takes effect, and a later recalibration queues as before" {
  var state = cell()
  expect send(edit state, "OPEN weld a") == "OK 1"
  expect send(edit state, "RECALIBRATE a {at(10)}") == "OK 2 queued 1"
  for _ in 0..2 { expect send(edit state, "DRAIN a") == "OK queued 1" }

  expect send(edit state, "RECALIBRATE a {at(11)}") == "OK 3 queued 1"
  expect send(edit state, "DRAINS") == "OK 1\na 1 3 1"
  expect send(edit state, "CLOSE 1") == "OK"
  expect send(edit state, "OPEN weld a") == "OK 2"
  expect send(edit state, "RECALIBRATE a {at(12)}") == "OK 4 queued 2"
  expect send(edit state, "DRAINS") == "OK 0"
}

test "a set joins drains, whichever frames it names first, and one UNDRAIN ends them" {
  var state = cell()
  expect send(edit state, "OPEN weld a b") == "OK 1"
  expect send(edit state, "RECALIBRATE a {at(10)}") == "OK 2 queued 1"
  expect send(edit state, "RECALIBRATE_SET b {at(20)} c {at(30)}") == "OK b@2 c@2 queued 1"
  for name in each("a", "b", "c", "a c").words() {
    expect send(edit state, "DRAIN {name}") == "OK queued 1"
  }

  (first, second) = each(("a", "c"), ("c", "a"))
  expect send(edit state, "RECALIBRATE_SET {first} {at(0)} {second} {at(0)}").starts_with("OK")
  all_three = "OK 3\na 1 3 1\nb 1 2 1\nc 1 3 1"
  expect send(edit state, "DRAINS") == all_three

  undrain = "UNDRAIN {each("a", "b", "c")}"
  for _ in 0..2 {
    expect send(edit state, undrain) == "OK"
    expect send(edit state, "DRAINS") == "OK 0"
    expect send(edit state, "PENDING") == all_three
  }
}

test "when two runs each want what the other has, the older one goes first" {
  var state = cell()
  expect send(edit state, "OPEN weld a") == "OK 1"
  expect send(edit state, "OPEN glue b") == "OK 2"
  expect send(edit state, "RECALIBRATE a {at(10)}") == "OK 2 queued 1"
  expect send(edit state, "RECALIBRATE b {at(20)}") == "OK 2 queued 2"
  expect send(edit state, "DRAIN a") == "OK queued 1"
  expect send(edit state, "DRAIN b") == "OK queued 2"
  expect send(edit state, "GET 2 a") == "ERR draining a"
  expect send(edit state, "GET 1 b") == "OK {at(2)} b@1"
  expect send(edit state, "DRAINS") == "OK 2\na 1 2 1\nb 1 2 1 2"
  expect send(edit state, "CLOSE 1") == "OK"
  expect send(edit state, "GET 2 a") == "OK {at(10)} a@2"
  expect send(edit state, "GET 2 b") == "OK {at(2)} b@1"
  expect send(edit state, "DRAINS") == "OK 1\nb 1 2 2"
}

test "who counts as newer changes as runs close" {
  var state = cell()
  expect send(edit state, "OPEN weld a") == "OK 1"
  expect send(edit state, "OPEN glue") == "OK 2"
  expect send(edit state, "OPEN pick") == "OK 3"
  expect send(edit state, "OPEN pack a") == "OK 4"
  expect send(edit state, "RECALIBRATE a {at(10)}") == "OK 2 queued 1 4"
  expect send(edit state, "DRAIN a") == "OK queued 1 4"
  expect send(edit state, "GET 2 a") == "OK {at(1)} a@1"
  expect send(edit state, "CLOSE 4") == "OK"
  expect send(edit state, "GET 3 a") == "ERR draining a"
  expect send(edit state, "DRAIN a") == "OK queued 1 2"
}

test "a later set widens the drain, and UNDRAIN of any of its frames ends it" {
  var state = cell()
  expect send(edit state, "OPEN weld a") == "OK 1"
  expect send(edit state, "RECALIBRATE a {at(10)}") == "OK 2 queued 1"
  expect send(edit state, "DRAIN a") == "OK queued 1"
  expect send(edit state, "OPEN glue b") == "OK 2"
  expect send(edit state, "GET 2 a") == "ERR draining a"
  expect send(edit state, "RECALIBRATE_SET b {at(20)} c {at(30)}") == "OK b@2 c@2 queued 2"
  expect send(edit state, "DRAINS") == "OK 1\na 1 2 1"
  expect send(edit state, "RECALIBRATE_SET b {at(21)} a {at(11)}") == "OK b@3 a@3 queued 1 2"
  expect send(edit state, "DRAINS a") == "OK 2\nb 1 3 1 2\nc 1 2 1 2"
  expect send(edit state, "GET 2 a") == "OK {at(1)} a@1"
  expect send(edit state, "OPEN pick") == "OK 3"
  expect send(edit state, "GET 3 c") == "ERR draining c"
  expect send(edit state, "UNDRAIN c") == "OK"
  expect send(edit state, "DRAINS") == "OK 0"
  expect send(edit state, "GET 3 a") == "OK {at(1)} a@1"
  expect send(edit state, "PENDING") == "OK 3\na 1 3 1 2 3\nb 1 3 1 2 3\nc 1 2 1 2 3"
}

test "a run opens with all of its frames, or not at all" {
  var state = cell()
  expect send(edit state, "OPEN weld nest a a base") == "OK 1"
  expect send(edit state, "USES 1") == "OK 3\na 1\nnest 1\npallet 1"
  expect send(edit state, "RECALIBRATE pallet {at(505)}") == "OK 2 queued 1"
  expect send(edit state, "RECALIBRATE a {at(10)}") == "OK 2 queued 1"
  expect send(edit state, "DRAIN pallet") == "OK queued 1"
  expect send(edit state, "DRAIN a") == "OK queued 1"
  expect send(edit state, "OPEN glue b nest a") == "ERR draining pallet"
  expect send(edit state, "OPEN glue a gone") == "ERR no_such_frame"
  expect send(edit state, "RUNS") == "OK 1\n1 weld 3"
  expect send(edit state, "RECALIBRATE b {at(20)}") == "OK 2 current"
  expect send(edit state, "GET 1 nest") == "OK {at(520)} nest@1 pallet@1"
  expect send(edit state, "CLOSE 1") == "OK"
  expect send(edit state, "OPEN glue b nest a") == "OK 2"
  expect send(edit state, "USES 2") == "OK 4\na 2\nb 2\nnest 1\npallet 2"
}

test "a refusal names the first frame that turns the run away, and not the first that's draining" {
  var state = cell()
  expect send(edit state, "OPEN weld pallet") == "OK 1"
  expect send(edit state, "OPEN glue") == "OK 2"
  expect send(edit state, "OPEN pick a") == "OK 3"
  expect send(edit state, "OPEN pack") == "OK 4"
  expect send(edit state, "RECALIBRATE pallet {at(505)}") == "OK 2 queued 1"
  expect send(edit state, "RECALIBRATE_SET nest {at(15)} a {at(10)}") == "OK nest@2 a@2 queued 3"
  expect send(edit state, "DRAIN pallet") == "OK queued 1"
  expect send(edit state, "DRAIN a") == "OK queued 3"
  expect send(edit state, "GET 2 nest") == "ERR draining pallet"
  expect send(edit state, "GET 4 nest") == "ERR draining nest"
  expect send(edit state, "GET 5 nest") == "ERR no_such_run"
  expect send(edit state, "USES 2") == "OK 0"
}

test "with nothing queued there's nothing to drain, and a bad request is told why" {
  var state = cell()
  expect send(edit state, "OPEN weld nest") == "OK 1"
  expect send(edit state, "RECALIBRATE pallet {at(505)}") == "OK 2 queued 1"
  expect send(edit state, "DRAIN nest") == "OK current"
  expect send(edit state, "RECALIBRATE nest {at(15)}") == "OK 2 queued 1"
  expect send(edit state, "OPEN glue nest") == "OK 2"
  expect send(edit state, "UNDRAIN a") == "OK"
  for command in ["DRAIN", "UNDRAIN"] {
    expect send(edit state, command) == "ERR wrong_argument_count"
    expect send(edit state, "{command} a b") == "ERR wrong_argument_count"
    expect send(edit state, "{command} a@1") == "ERR bad_name"
    expect send(edit state, "{command} gone") == "ERR no_such_frame"
    expect send(edit state, "{command} base") == "ERR base_is_fixed"
  }

  expect send(edit state, "DRAINS a b") == "ERR wrong_argument_count"
  expect send(edit state, "DRAINS") == "OK 0"
}

test "DRAINS' pages pass over the queued frames that aren't draining" {
  var state = state_after(["OPEN weld"])
  for name in 100..=302 {
    for line in ["DEFINE {name} base {at(0)}", "GET 1 {name}", "RECALIBRATE {name} {at(1)}"] {
      _ = send(edit state, line)
    }

    if name % 2 == 0 { expect send(edit state, "DRAIN {name}") == "OK queued 1" }
  }

  first_page = send(edit state, "DRAINS")
  expect first_page.starts_with("OK 100 more\n100 1 2 1\n") and first_page.ends_with("\n298 1 2 1")
  expect send(edit state, "DRAINS 298") == "OK 2\n300 1 2 1\n302 1 2 1"
}
