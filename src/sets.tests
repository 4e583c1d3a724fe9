// Frames that are recalibrated as a set, and the ties that make them take effect together.
import ./exact_poses { Placement }
import ./generated { expect_agreement, mount_on, open_runs, PartNumber, parts }
import ./helpers { at, cell, send, state_after }
import ./model { Part, RunNumber, Step }
import ./state { Stamp }

test "a nest that's measured with its pallet waits for a run that uses only the pallet" {
  var state = cell()
  expect send(edit state, "OPEN weld") == "OK 1"
  expect send(edit state, "GET 1 pallet") == "OK {at(500)} pallet@1"
  expect send(edit state, "RECALIBRATE_SET pallet {at(505)} nest {at(15)}")
    == "OK pallet@2 nest@2 queued 1"
  expect send(edit state, "COMPOSE nest") == "OK {at(520)} nest@1 pallet@1"
  expect send(edit state, "PENDING") == "OK 2\nnest 1 2 1\npallet 1 2 1"
  expect send(edit state, "GET 1 nest") == "OK {at(520)} nest@1 pallet@1"
  expect send(edit state, "CLOSE 1") == "OK"
  expect send(edit state, "COMPOSE nest") == "OK {at(520)} nest@2 pallet@2"
}

test "a set that no run uses is current at once, and leaves no tie" {
  var state = cell()
  expect send(edit state, "OPEN weld") == "OK 1"
  expect send(edit state, "RECALIBRATE_SET b {at(20)} a {at(10)}") == "OK b@2 a@2 current"
  expect send(edit state, "GET 1 a") == "OK {at(10)} a@2"
  expect send(edit state, "RECALIBRATE b {at(21)}") == "OK 3 current"
  expect send(edit state, "RECALIBRATE_SET a {at(11)}") == "OK a@3 queued 1"
}

test "a recalibration that was already queued joins the tie" {
  var state = cell()
  expect send(edit state, "OPEN weld") == "OK 1"
  expect send(edit state, "OPEN glue") == "OK 2"
  expect send(edit state, "GET 1 a") == "OK {at(1)} a@1"
  expect send(edit state, "GET 2 nest") == "OK {at(520)} nest@1 pallet@1"
  expect send(edit state, "RECALIBRATE a {at(10)}") == "OK 2 queued 1"
  expect send(edit state, "RECALIBRATE_SET pallet {at(505)} a {at(11)}")
    == "OK pallet@2 a@3 queued 1 2"
  expect send(edit state, "CLOSE 1") == "OK"
  expect send(edit state, "PENDING") == "OK 2\na 1 3 2\npallet 1 2 2"
  expect send(edit state, "FRAMES")
    == "OK 5\na base 1 3 0\nb base 1 1 0\nc base 1 1 0\nnest pallet 1 1 1\npallet base 1 2 1"
  expect send(edit state, "CLOSE 2") == "OK"
  expect send(edit state, "COMPOSE a") == "OK {at(11)} a@3"
}

test "a bad set is told why, and changes nothing" {
  var state = cell()
  expect send(edit state, "RECALIBRATE_SET") == "ERR wrong_argument_count"
  for (rest, rejection) in [
    ("b", "wrong_argument_count"),
    ("b 20 0 0", "wrong_argument_count"),
    ("b {at(20)} a {at(10)}", "repeated_frame"),
    ("gone {at(20)}", "no_such_frame"),
    ("base {at(20)}", "base_is_fixed"),
    ("b 20 0 0 0 0 0 2", "bad_rotation"),
    ("b 2e9 0 0 0 0 0 1", "bad_offset"),
    ("b x 0 0 0 0 0 1", "bad_number"),
    ("b@1 {at(20)}", "bad_name"),
  ] {
    expect send(edit state, "RECALIBRATE_SET a {at(10)} {rest}") == "ERR {rejection}"
  }

  expect send(edit state, "VERSIONS a") == "OK 1\n1 current {at(1)}"
}

// ## Generated sets

type Gap = Int where 1 <= it <= 2

// Unlike a step, a move is seldom rejected, so ties form, join and end many times in one test. A
// set names a frame, and one or two others that are further on in `parts`, which wraps around.
type Move =
  | get(RunNumber, PartNumber)
  | close(RunNumber)
  | recalibrate(PartNumber, Placement)
  | recalibrate_set(PartNumber, Gap, Gap?, [Placement; 3])

fn part_at(number: Int) -> Part { parts[number % parts.size] }

fn Move.step(self) -> Step {
  match self {
    :get(run, number) => :get(run, parts[number])
    :close(run) => :close(run)
    :recalibrate(number, place) => :recalibrate(parts[number], place)
    :recalibrate_set(number, gap, next_gap, places) => :recalibrate_set(
      (parts[number], places[0]),
      (part_at(number + gap), places[1]),
      next_gap.map(more => (part_at(number + gap + more), places[2])),
    )
  }
}

// The nest is on the pallet, and the rest are on the base. Five runs open first, and close last.
fn steps_around(moves: [Move]) -> List<Step> {
  runs: List<RunNumber> = [1, 2, 3, 4, 5]
  mount_on([:base, :pallet, :base, :base, :base])
    + open_runs(runs.size)
    + moves.map(move => move.step())
    + runs.map(run => Step.close(run))
}

test "every reply agrees with the model, as ties form, join and end" (moves: List<Move>) {
  expect_agreement(steps_around(moves), listings: [:pending(none), :frames(none)])
}

fn stamps_in(reply: Str) -> List<Stamp> {
  reply.words().filter_map(word => {
    (frame, version) = word.cut('@')
    Stamp { frame, version: try version?.to_int() }
  })
}

// Returns whether some of the `given` versions are from before a set, and others from after it.
fn splits(given: [Stamp], set: [Stamp]) -> Bool {
  is_after = given.flat_map(got => {
    set.filter(new => new.frame == got.frame).map(new => got.version >= new.version)
  })

  is_after.has(true) and is_after.has(false)
}

// This goes by the stamps in the replies, and knows nothing of ties or the model.
test "nobody is given part of a set" (moves: List<Move>) {
  var state = state_after([]), sets = List<List<Stamp>>(), given = Map<Int, List<Stamp>>()
  for step in steps_around(moves) {
    reply = send(edit state, step.line())
    if step is :get(run, _) { given.get_or_insert(run, []).extend(stamps_in(reply)) }
    if step is :recalibrate_set(_, _, _) {
      expect reply.starts_with("OK")
      sets.push(stamps_in(reply))
    }

    current = parts.flat_map(part => stamps_in(send(edit state, "COMPOSE {part.name}")))
    for set in sets {
      expect not splits(current, set)
      for _, stamps in given { expect not splits(stamps, set) }
    }
  }

  expect send(edit state, "PENDING") == "OK 0"
}
