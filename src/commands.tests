import ./exact_poses { Placement }
import ./generated { expect_agreement, mount_on, open_runs, parts }
import ./helpers { at, send, state_after }
import ./model { Part, Step }

test "a new frame is at version 1" {
  var state = state_after(["DEFINE pallet base {at(500)}"])
  expect send(edit state, "DEFINE nest pallet 1 2 3 1 0 0 0") == "OK 1"
  expect send(edit state, "FRAMES") == "OK 2\nnest pallet 1 1 0\npallet base 1 1 0"
  expect send(edit state, "VERSIONS nest") == "OK 1\n1 current 1 2 3 1 0 0 0"
}

test "no definition can make a cycle" {
  var state = state_after(["DEFINE a base {at(1)}", "DEFINE b a {at(1)}"])
  expect send(edit state, "DEFINE a b {at(1)}") == "ERR frame_exists"
  expect send(edit state, "DEFINE base b {at(1)}") == "ERR frame_exists"
  expect send(edit state, "DEFINE c c {at(1)}") == "ERR no_such_frame"
}

test "a chain has 64 frames at most" {
  var state = state_after(["DEFINE f1 base {at(1)}"])
  for depth in 2..=64 {
    expect send(edit state, "DEFINE f{depth} f{depth - 1} {at(1)}") == "OK 1"
  }

  expect send(edit state, "DEFINE f65 f64 {at(1)}") == "ERR too_deep"
}

test "a run is listed until it's closed, and its number isn't used again" {
  var state = state_after(["OPEN weld", "OPEN weld"])
  expect send(edit state, "RUNS") == "OK 2\n1 weld 0\n2 weld 0"
  expect send(edit state, "CLOSE 2") == "OK"
  expect send(edit state, "CLOSE 2") == "ERR no_such_run"
  expect send(edit state, "OPEN glue") == "OK 3"
  expect send(edit state, "RUNS") == "OK 2\n1 weld 0\n3 glue 0"
}

// A nest is on a pallet, and runs 1 and 2 are open, but haven't asked for anything.
fn cell_with_two_runs() -> State {
  state_after([
    "DEFINE pallet base {at(500)}",
    "DEFINE nest pallet {at(20)}",
    "OPEN weld",
    "OPEN glue",
  ])
}

test "a run uses the frame that it asks for and all that it's mounted on, until it closes" {
  var state = cell_with_two_runs()
  for _ in 0..2 {
    expect send(edit state, "GET 1 nest") == "OK {at(520)} nest@1 pallet@1"
  }

  expect send(edit state, "GET 2 pallet") == "OK {at(500)} pallet@1"
  expect send(edit state, "GET 2 base") == "OK {at(0)}"
  expect send(edit state, "USES 1") == "OK 2\nnest 1\npallet 1"
  expect send(edit state, "USES 1 nest") == "OK 1\npallet 1"
  expect send(edit state, "RUNS") == "OK 2\n1 weld 2\n2 glue 1"
  expect send(edit state, "FRAMES") == "OK 2\nnest pallet 1 1 1\npallet base 1 1 2"

  expect send(edit state, "CLOSE 1") == "OK"
  expect send(edit state, "GET 1 nest") == "ERR no_such_run"
  expect send(edit state, "FRAMES") == "OK 2\nnest pallet 1 1 0\npallet base 1 1 1"
}

test "a run that names frames as it opens uses them, and all that they're mounted on" {
  var state = cell_with_two_runs()
  expect send(edit state, "OPEN pick nest nest base") == "OK 3"
  expect send(edit state, "USES 3") == "OK 2\nnest 1\npallet 1"
  expect send(edit state, "RECALIBRATE pallet {at(501)}") == "OK 2 queued 3"
  expect send(edit state, "GET 3 nest") == "OK {at(520)} nest@1 pallet@1"
}

test "a refused OPEN opens nothing, holds nothing and uses up no run number" {
  var state = cell_with_two_runs()
  expect send(edit state, "OPEN pick nest gone") == "ERR no_such_frame"
  expect send(edit state, "OPEN pick nest a@1") == "ERR bad_name"
  expect send(edit state, "FRAMES") == "OK 2\nnest pallet 1 1 0\npallet base 1 1 0"
  expect send(edit state, "OPEN pick") == "OK 3"
}

test "OPEN may name 64 frames, and no more" {
  var state = state_after(["DEFINE a base {at(1)}"])
  expect send(edit state, "OPEN weld{" a".repeat(64)}") == "OK 1"
  expect send(edit state, "OPEN weld{" a".repeat(65)}") == "ERR wrong_argument_count"
}

test "a recalibration is current at once if no run uses the frame, even if one uses its parent" {
  var state = cell_with_two_runs()
  expect send(edit state, "GET 1 pallet") == "OK {at(500)} pallet@1"
  expect send(edit state, "RECALIBRATE nest {at(21)}") == "OK 2 current"
  expect send(edit state, "PENDING") == "OK 0"
  expect send(edit state, "GET 1 nest") == "OK {at(521)} nest@2 pallet@1"
}

test "a recalibration waits for the last run, even one that asks after it was queued" {
  var state = cell_with_two_runs()
  expect send(edit state, "GET 1 pallet") == "OK {at(500)} pallet@1"
  expect send(edit state, "RECALIBRATE pallet {at(501)}") == "OK 2 queued 1"
  for run in [1, 2] {
    expect send(edit state, "GET {run} pallet") == "OK {at(500)} pallet@1"
  }

  expect send(edit state, "PENDING") == "OK 1\npallet 1 2 1 2"

  expect send(edit state, "CLOSE 1") == "OK"
  expect send(edit state, "PENDING") == "OK 1\npallet 1 2 2"
  expect send(edit state, "COMPOSE pallet") == "OK {at(500)} pallet@1"

  expect send(edit state, "CLOSE 2") == "OK"
  expect send(edit state, "PENDING") == "OK 0"
  expect send(edit state, "COMPOSE pallet") == "OK {at(501)} pallet@2"
}

test "a parent's recalibration waits for a run that asked only for its child" {
  var state = cell_with_two_runs()
  expect send(edit state, "GET 2 nest") == "OK {at(520)} nest@1 pallet@1"
  expect send(edit state, "RECALIBRATE pallet {at(501)}") == "OK 2 queued 2"
  expect send(edit state, "GET 2 nest") == "OK {at(520)} nest@1 pallet@1"
  expect send(edit state, "CLOSE 2") == "OK"
  expect send(edit state, "GET 1 nest") == "OK {at(521)} nest@1 pallet@2"
}

test "a queued rotation of a parent doesn't turn its child until the run closes" {
  var state = cell_with_two_runs()
  quarter_turn = "0 0 0.707106781 0.707106781"
  expect send(edit state, "GET 1 nest") == "OK {at(520)} nest@1 pallet@1"
  expect send(edit state, "RECALIBRATE pallet 500 0 0 {quarter_turn}") == "OK 2 queued 1"
  expect send(edit state, "GET 1 nest") == "OK {at(520)} nest@1 pallet@1"
  expect send(edit state, "CLOSE 1") == "OK"
  expect send(edit state, "GET 2 nest") == "OK 500 20 0 {quarter_turn} nest@1 pallet@2"
}

test "queued recalibrations each get a version, and take effect in order" {
  var state = cell_with_two_runs()
  expect send(edit state, "GET 1 nest").starts_with("OK")
  expect send(edit state, "RECALIBRATE nest {at(21)}") == "OK 2 queued 1"
  expect send(edit state, "RECALIBRATE nest {at(22)}") == "OK 3 queued 1"
  expect send(edit state, "VERSIONS nest")
    == "OK 3\n1 current {at(20)}\n2 queued {at(21)}\n3 queued {at(22)}"

  expect send(edit state, "CLOSE 1") == "OK"
  expect send(edit state, "VERSIONS nest 1") == "OK 2\n2 past {at(21)}\n3 current {at(22)}"
}

test "a rejected request is told why" {
  var state = state_after(["OPEN weld"])
  for (line, rejection) in [
    ("\u{c}", "unknown_command"),  // A form feed is no word, but its line isn't skipped.
    ("open weld", "unknown_command"),
    ("OPEN", "wrong_argument_count"),
    ("RUNS 1 2", "wrong_argument_count"),
    ("OPEN schweißen", "bad_name"),
    ("OPEN {"x".repeat(65)}", "bad_name"),
    ("CLOSE -1", "bad_number"),
    ("CLOSE 99999999999999999999", "bad_number"),
    ("CLOSE 2", "no_such_run"),
    ("DEFINE a", "wrong_argument_count"),
    ("DEFINE a base 1 2 3", "wrong_argument_count"),
    ("DEFINE a@1 base {at(1)}", "bad_name"),
    ("DEFINE a base 0 0 0 0 0 0 2", "bad_rotation"),
    ("RECALIBRATE a {at(1)}", "no_such_frame"),
    ("RECALIBRATE base {at(1)}", "base_is_fixed"),
    ("GET 1 a", "no_such_frame"),
    ("USES 2", "no_such_run"),
    ("COMPOSE a", "no_such_frame"),
    ("COMPOSE base a", "no_such_frame"),
    ("VERSIONS a", "no_such_frame"),
    ("VERSIONS base", "base_is_fixed"),
  ] {
    expect send(edit state, line) == "ERR {rejection}"
  }
}

// ## Against the plain model

// Closes the runs one at a time, and sees what's left.
const closing: List<Step> = [Step.frames(none), :runs(none)][..]
  + [1, 2, 3, 4, 5].flat_map(run => [Step.uses(run, none), :close(run), :pending(none)])
  + Part.all.flat_map(part => [Step.versions(part, none), :compose(part, none)])

test "every reply agrees with a plain model" (steps: List<Step>) {
  expect_agreement(steps + closing)
}

// Where a frame is mounted. `parent` picks the base or one of the frames before it.
data Mounting { parent: u8, place: Placement }

// Returns the steps that mount four of the five frames and open three runs.
fn set_up_cell(mountings: [Mounting; 4]) -> List<Step> {
  choices = [Part.base] + parts[..]
  parents = List.filled_by(mountings.size, i => choices[i - Int(mountings[i].parent) % (i + 1)])
  open_runs(3) + mount_on(parents, mountings.map(mounting => mounting.place))
}

// In an empty cell, most steps are rejected.
test "every reply agrees with the model, in a cell of any shape" (
  mountings: [Mounting; 4],
  steps: List<Step>,
) {
  expect_agreement(set_up_cell(mountings) + steps + closing)
}

test "every reply agrees with the model, starting with recalibrations queued" (
  mountings: [Mounting; 4],
  asked_for: [Part; 3],
  recalibrations: [(Part, Placement); 4],
  steps: List<Step>,
) {
  gets: List<Step> = [:get(1, asked_for[0]), :get(2, asked_for[1]), :get(3, asked_for[2])]
  queuing = recalibrations.map(((part, place)) => Step.recalibrate(part, place))
  expect_agreement(set_up_cell(mountings) + gets + queuing + gets + steps + gets + closing)
}
