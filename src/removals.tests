// Removing frames, and defining their names again.
import ./helpers { at, cell, send }

test "a removed frame is unknown to every request, but a listing can still start after it" {
  var state = cell()
  expect send(edit state, "RECALIBRATE b {at(20)}") == "OK 2 current"
  expect send(edit state, "REMOVE b") == "OK"
  rest = "c base 1 1 0\nnest pallet 1 1 0\npallet base 1 1 0"
  expect send(edit state, "FRAMES") == "OK 4\na base 1 1 0\n{rest}"
  expect send(edit state, "FRAMES b") == "OK 3\n{rest}"

  expect send(edit state, "OPEN weld a b") == "ERR no_such_frame"
  expect send(edit state, "OPEN weld a") == "OK 1"
  for request in [
    "COMPOSE b",
    "COMPOSE a b",
    "VERSIONS b",
    "RECALIBRATE b {at(21)}",
    "RECALIBRATE_SET a {at(10)} b {at(21)}",
    "DRAIN b",
    "UNDRAIN b",
    "DEFINE tip b {at(5)}",
    "GET 1 b",
    "REMOVE b",
  ] {
    expect send(edit state, request) == "ERR no_such_frame"
  }

  expect send(edit state, "GET 1 a") == "OK {at(1)} a@1"
  for listing in ["PENDING b", "DRAINS b", "USES 1 b"] {
    expect send(edit state, listing) == "OK 0"
  }
}

test "mounted frames go first" {
  var state = cell()
  expect send(edit state, "REMOVE pallet") == "ERR has_children"
  expect send(edit state, "COMPOSE nest") == "OK {at(520)} nest@1 pallet@1"
  expect send(edit state, "REMOVE nest") == "OK"
  expect send(edit state, "COMPOSE pallet") == "OK {at(500)} pallet@1"
  expect send(edit state, "REMOVE pallet") == "OK"
  expect send(edit state, "FRAMES") == "OK 3\na base 1 1 0\nb base 1 1 0\nc base 1 1 0"
}

test "a frame stays while a run uses it" {
  var state = cell()
  expect send(edit state, "OPEN weld nest") == "OK 1"
  expect send(edit state, "REMOVE pallet") == "ERR has_children"
  expect send(edit state, "REMOVE nest") == "ERR in_use"
  expect send(edit state, "GET 1 nest") == "OK {at(520)} nest@1 pallet@1"
  expect send(edit state, "OPEN glue pallet") == "OK 2"
  expect send(edit state, "CLOSE 1") == "OK"
  expect send(edit state, "COMPOSE nest") == "OK {at(520)} nest@1 pallet@1"
  expect send(edit state, "REMOVE nest") == "OK"
  expect send(edit state, "REMOVE pallet") == "ERR in_use"
  expect send(edit state, "USES 2") == "OK 1\npallet 1"
}

test "a frame stays while its own recalibration is queued, but not for its parent's" {
  var state = cell()
  expect send(edit state, "OPEN weld pallet") == "OK 1"
  expect send(edit state, "RECALIBRATE_SET pallet {at(505)} a {at(10)}")
    == "OK pallet@2 a@2 queued 1"
  expect send(edit state, "DRAIN a") == "OK queued 1"
  expect send(edit state, "REMOVE a") == "ERR in_use"
  expect send(edit state, "REMOVE nest") == "OK"
  expect send(edit state, "DRAINS") == "OK 2\na 1 2 1\npallet 1 2 1"
  expect send(edit state, "CLOSE 1") == "OK"
  expect send(edit state, "REMOVE a") == "OK"
  expect send(edit state, "COMPOSE pallet") == "OK {at(505)} pallet@2"
}

test "a bad REMOVE is told why" {
  var state = cell()
  expect send(edit state, "REMOVE") == "ERR wrong_argument_count"
  expect send(edit state, "REMOVE a b") == "ERR wrong_argument_count"
  expect send(edit state, "REMOVE a/b") == "ERR bad_name"
  expect send(edit state, "REMOVE gone") == "ERR no_such_frame"
  expect send(edit state, "REMOVE base") == "ERR base_is_fixed"
}

test "a name can be defined again on any parent, and goes on from its last version" {
  var state = cell()
  expect send(edit state, "RECALIBRATE b {at(20)}") == "OK 2 current"
  expect send(edit state, "REMOVE b") == "OK"
  expect send(edit state, "DEFINE b b {at(7)}") == "ERR no_such_frame"
  expect send(edit state, "DEFINE b nest {at(7)}") == "OK 3"
  expect send(edit state, "COMPOSE b") == "OK {at(527)} b@3 nest@1 pallet@1"
  expect send(edit state, "VERSIONS b")
    == "OK 3\n1 past {at(2)}\n2 past {at(20)}\n3 current {at(7)}"
  expect send(edit state, "RECALIBRATE b {at(8)}") == "OK 4 current"

  expect send(edit state, "REMOVE b") == "OK"
  expect send(edit state, "DEFINE bb base {at(9)}") == "OK 1"
  expect send(edit state, "DEFINE b base {at(9)}") == "OK 5"
}

test "a parent and its child can change places" {
  var state = cell()
  for name in ["nest", "pallet"] { expect send(edit state, "REMOVE {name}") == "OK" }

  expect send(edit state, "DEFINE nest base {at(520)}") == "OK 2"
  expect send(edit state, "DEFINE pallet nest {at(-20)}") == "OK 2"
  expect send(edit state, "COMPOSE pallet") == "OK {at(500)} pallet@2 nest@2"
  expect send(edit state, "REMOVE nest") == "ERR has_children"
}
