// Frames that are recalibrated as a set, and the ties that make them take effect together.
import ./helpers { at, send, state_after }
import ./state { State }

fn cell() -> State {
  state_after([
    "DEFINE pallet base {at(500)}",
    "DEFINE nest pallet {at(20)}",
    "DEFINE a base {at(1)}",
    "DEFINE b base {at(2)}",
    "DEFINE c base {at(3)}",
  ])
}

test "a nest that's measured with its pallet waits for a run that uses only the pallet" {
  var state = cell()
  expect send(edit state, "OPEN weld") == "OK 1"
  expect send(edit state, "GET 1 pallet") == "OK {at(500)} pallet@1"
  expect send(edit state, "RECALIBRATE_SET pallet {at(505)} nest {at(15)}")
    == "OK pallet@2 nest@2 queued 1"
  expect send(edit state, "COMPOSE nest") == "OK {at(520)} nest@1 pallet@1"
  expect send(edit state, "PENDING") == "OK 2\nnest 1 2 1\npallet 1 2 1"
  expect send(edit state, "GET 1 nest") == "OK {at(520)} nest@1 pallet@1"
  expect send(edit state, "CLOSE 1") == "OK"
  expect send(edit state, "COMPOSE nest") == "OK {at(520)} nest@2 pallet@2"
}
