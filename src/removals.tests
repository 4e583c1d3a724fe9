// Removing frames, and defining their names again.
import ./exact_poses { Placement }
import ./generated { expect_agreement, mount_on, open_runs, parts }
import ./helpers { at, cell, expect_b_to_be_unknown, send, state_after }
import ./model { Part, RunNumber, Step }
import ./state { State }

test "a removed frame is unknown to every request, but a listing can still start after it" {
  var state = cell()
  expect send(edit state, "RECALIBRATE b {at(20)}") == "OK 2 current"
  expect send(edit state, "REMOVE b") == "OK"
  expect_b_to_be_unknown(request => send(edit state, request))
}

test "mounted frames go first" {
  var state = cell()
  expect send(edit state, "REMOVE pallet") == "ERR has_children"
  expect send(edit state, "COMPOSE nest") == "OK {at(520)} nest@1 pallet@1"
  expect send(edit state, "REMOVE nest") == "OK"
  expect send(edit state, "COMPOSE pallet") == "OK {at(500)} pallet@1"
  expect send(edit state, "REMOVE pallet") == "OK"
  expect send(edit state, "FRAMES") == "OK 3\na base 1 1 0\nb base 1 1 0\nc base 1 1 0"
}

test "a frame stays while a run uses it" {
  var state = cell()
  expect send(edit state, "OPEN weld nest") == "OK 1"
  expect send(edit state, "REMOVE pallet") == "ERR has_children"
  expect send(edit state, "REMOVE nest") == "ERR in_use"
  expect send(edit state, "GET 1 nest") == "OK {at(520)} nest@1 pallet@1"
  expect send(edit state, "OPEN glue pallet") == "OK 2"
  expect send(edit state, "CLOSE 1") == "OK"
  expect send(edit state, "COMPOSE nest") == "OK {at(520)} nest@1 pallet@1"
  expect send(edit state, "REMOVE nest") == "OK"
  expect send(edit state, "REMOVE pallet") == "ERR in_use"
  expect send(edit state, "USES 2") == "OK 1\npallet 1"
}

test "a frame stays while its own recalibration is queued, but not for its parent's" {
  var state = cell()
  expect send(edit state, "OPEN weld pallet") == "OK 1"
  expect send(edit state, "RECALIBRATE_SET pallet {at(505)} a {at(10)}")
    == "OK pallet@2 a@2 queued 1"
  expect send(edit state, "DRAIN a") == "OK queued 1"
  expect send(edit state, "REMOVE a") == "ERR in_use"
  expect send(edit state, "REMOVE nest") == "OK"
  expect send(edit state, "DRAINS") == "OK 2\na 1 2 1\npallet 1 2 1"
  expect send(edit state, "CLOSE 1") == "OK"
  expect send(edit state, "REMOVE a") == "OK"
  expect send(edit state, "COMPOSE pallet") == "OK {at(505)} pallet@2"
}

test "a bad REMOVE is told why" {
  var state = cell()
  expect send(edit state, "REMOVE") == "ERR wrong_argument_count"
  expect send(edit state, "REMOVE a b") == "ERR wrong_argument_count"
  expect send(edit state, "REMOVE a/b") == "ERR bad_name"
  expect send(edit state, "REMOVE gone") == "ERR no_such_frame"
  expect send(edit state, "REMOVE base") == "ERR base_is_fixed"
}

test "a name can be defined again on any parent, and goes on from its last version" {
  var state = cell()
  expect send(edit state, "RECALIBRATE b {at(20)}") == "OK 2 current"
  expect send(edit state, "REMOVE b") == "OK"
  expect send(edit state, "DEFINE b b {at(7)}") == "ERR no_such_frame"
  expect send(edit state, "DEFINE b nest {at(7)}") == "OK 3"
  expect send(edit state, "COMPOSE b") == "OK {at(527)} b@3 nest@1 pallet@1"
  expect send(edit state, "VERSIONS b")
    == "OK 3\n1 past {at(2)}\n2 past {at(20)}\n3 current {at(7)}"
  expect send(edit state, "RECALIBRATE b {at(8)}") == "OK 4 current"

  expect send(edit state, "REMOVE b") == "OK"
  expect send(edit state, "DEFINE bb base {at(9)}") == "OK 1"
  expect send(edit state, "DEFINE b base {at(9)}") == "OK 5"
}

test "a parent and its child can change places" {
  var state = cell()
  for name in ["nest", "pallet"] { expect send(edit state, "REMOVE {name}") == "OK" }

  expect send(edit state, "DEFINE nest base {at(520)}") == "OK 2"
  expect send(edit state, "DEFINE pallet nest {at(-20)}") == "OK 2"
  expect send(edit state, "COMPOSE pallet") == "OK {at(500)} pallet@2 nest@2"
  expect send(edit state, "REMOVE nest") == "ERR has_children"
}

test "a frame that was tied and drained comes back with neither" {
  var state = cell()
  expect send(edit state, "OPEN weld a") == "OK 1"
  expect send(edit state, "RECALIBRATE_SET a {at(10)} b {at(20)}") == "OK a@2 b@2 queued 1"
  expect send(edit state, "DRAIN b") == "OK queued 1"
  expect send(edit state, "CLOSE 1") == "OK"
  expect send(edit state, "REMOVE a") == "OK"
  expect send(edit state, "DEFINE a nest {at(7)}") == "OK 3"
  expect send(edit state, "OPEN weld a") == "OK 2"
  expect send(edit state, "RECALIBRATE a {at(8)}") == "OK 4 queued 2"
  expect send(edit state, "RECALIBRATE b {at(21)}") == "OK 3 current"
  expect send(edit state, "OPEN glue a") == "OK 3"
  expect send(edit state, "COMPOSE a b") == "OK {at(506)} a@3 nest@1 pallet@1 b@3"
}

// ## Generated removals

// Only the first four of `parts` come and go.
type PartNumber = Int where 0 <= it <= 3

// Unlike a step, a move is seldom rejected, so a name comes and goes many times in one test.
type Move =
  | remove(PartNumber)
  | remount(PartNumber, parent: PartNumber?, Placement)
  | recalibrate(PartNumber, Placement)
  | tie_and_drain(PartNumber, PartNumber, Placement)
  | get(RunNumber, PartNumber)
  | close(RunNumber)

fn Move.steps(self) -> List<Step> {
  match self {
    :remove(number) => [:remove(parts[number])]
    :remount(number, parent, place) => [
      :remove(parts[number]),
      :define(parts[number], parent.map(i => parts[i]) else :base, place),
    ]
    :recalibrate(number, place) => [:recalibrate(parts[number], place)]
    :tie_and_drain(one, other, place) => [
      :recalibrate_set((parts[one], place), (parts[other], place), none),
      :drain(parts[one]),
    ]
    :get(run, number) => [:get(run, parts[number])]
    :close(run) => [:close(run)]
  }
}

// The frames are defined, and five runs open first.
fn steps_for(moves: [Move]) -> List<Step> {
  mount_on([:base, :pallet, :base, :base]) + open_runs(5) + moves.flat_map(move => move.steps())
}

test "every reply agrees with the model, as frames come and go" (moves: List<Move>) {
  listings = [Step.frames(none), :pending(none), :drains(none), :runs(none)]
  histories = parts.flat_map(part => [Step.versions(part, none), :compose(part, none)])
  expect_agreement(steps_for(moves) + histories, listings)
}

// The tests below go by the replies, and know nothing of the model.

test "the same stamps always come with the same pose" (moves: List<Move>) {
  var state = state_after([]), poses_by_stamps = Map<Text, Text>()
  for step in steps_for(moves) {
    _ = send(edit state, step.line())
    for part in parts {
      reply = send(edit state, "COMPOSE {part.name}")
      if reply == "ERR no_such_frame" { continue }
      words = reply.words().list()
      pose = words[1..8].join(" ")
      expect poses_by_stamps.get_or_insert(words[8..].join(" "), pose) == pose
    }
  }
}

// Returns all that a client can see of the runs, and of every frame but one.
fn view_without(edit state: State, left_out: Part) -> List<Text> {
  requests = [Step.pending(none), :drains(none), :runs(none)][..]
    + [1, 2, 3, 4, 5].map(run => Step.uses(run, none))
    + parts
      .filter(part => part != left_out)
      .flat_map(part => [Step.compose(part, none), :versions(part, none)])
  frames = send(edit state, "FRAMES")
  requests.map(request => send(edit state, request.line()))
    + frames.lines()[1..].filter(line => line.cut(' ').0 != left_out.name).map(line => "{line}")
}

test "a removal changes no other frame and no run, and a refused one changes nothing" (
  moves: List<Move>,
) {
  var state = state_after([])
  for step in steps_for(moves) {
    :remove(part) = step else {
      _ = send(edit state, step.line())
      continue
    }

    (others, everything) = (view_without(edit state, part), view_without(edit state, :base))
    if send(edit state, step.line()) == "OK" {
      expect view_without(edit state, part) == others
      expect send(edit state, "COMPOSE {part.name}") == "ERR no_such_frame"
    } else {
      expect view_without(edit state, :base) == everything
    }
  }
}
