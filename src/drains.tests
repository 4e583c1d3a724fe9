// Draining frames, and the runs that they turn away.
import ./exact_poses { Placement }
import ./generated { expect_agreement, mount_on, PartNumber, parts }
import ./helpers { at, cell, send, state_after }
import ./model { RunNumber, Step }
import ./state { State }

test "a drain lasts until its queue takes effect, and a later recalibration queues as before" {
  var state = cell()
  expect send(edit state, "OPEN weld a") == "OK 1"
  expect send(edit state, "RECALIBRATE a {at(10)}") == "OK 2 queued 1"
  for _ in 0..2 { expect send(edit state, "DRAIN a") == "OK queued 1" }

  expect send(edit state, "RECALIBRATE a {at(11)}") == "OK 3 queued 1"
  expect send(edit state, "DRAINS") == "OK 1\na 1 3 1"
  expect send(edit state, "CLOSE 1") == "OK"
  expect send(edit state, "OPEN weld a") == "OK 2"
  expect send(edit state, "RECALIBRATE a {at(12)}") == "OK 4 queued 2"
  expect send(edit state, "DRAINS") == "OK 0"
}

test "a set joins drains, whichever frames it names first, and one UNDRAIN ends them" {
  var state = cell()
  expect send(edit state, "OPEN weld a b") == "OK 1"
  expect send(edit state, "RECALIBRATE a {at(10)}") == "OK 2 queued 1"
  expect send(edit state, "RECALIBRATE_SET b {at(20)} c {at(30)}") == "OK b@2 c@2 queued 1"
  for name in each("a", "b", "c", "a c").words() {
    expect send(edit state, "DRAIN {name}") == "OK queued 1"
  }

  (first, second) = each(("a", "c"), ("c", "a"))
  expect send(edit state, "RECALIBRATE_SET {first} {at(0)} {second} {at(0)}").starts_with("OK")
  all_three = "OK 3\na 1 3 1\nb 1 2 1\nc 1 3 1"
  expect send(edit state, "DRAINS") == all_three

  undrain = "UNDRAIN {each("a", "b", "c")}"
  for _ in 0..2 {
    expect send(edit state, undrain) == "OK"
    expect send(edit state, "DRAINS") == "OK 0"
    expect send(edit state, "PENDING") == all_three
  }
}

test "when two runs each want what the other has, the older one goes first" {
  var state = cell()
  expect send(edit state, "OPEN weld a") == "OK 1"
  expect send(edit state, "OPEN glue b") == "OK 2"
  expect send(edit state, "RECALIBRATE a {at(10)}") == "OK 2 queued 1"
  expect send(edit state, "RECALIBRATE b {at(20)}") == "OK 2 queued 2"
  expect send(edit state, "DRAIN a") == "OK queued 1"
  expect send(edit state, "DRAIN b") == "OK queued 2"
  expect send(edit state, "GET 2 a") == "ERR draining a"
  expect send(edit state, "GET 1 b") == "OK {at(2)} b@1"
  expect send(edit state, "DRAINS") == "OK 2\na 1 2 1\nb 1 2 1 2"
  expect send(edit state, "CLOSE 1") == "OK"
  expect send(edit state, "GET 2 a") == "OK {at(10)} a@2"
  expect send(edit state, "GET 2 b") == "OK {at(2)} b@1"
  expect send(edit state, "DRAINS") == "OK 1\nb 1 2 2"
}

test "who counts as newer changes as runs close" {
  var state = cell()
  expect send(edit state, "OPEN weld a") == "OK 1"
  expect send(edit state, "OPEN glue") == "OK 2"
  expect send(edit state, "OPEN pick") == "OK 3"
  expect send(edit state, "OPEN pack a") == "OK 4"
  expect send(edit state, "RECALIBRATE a {at(10)}") == "OK 2 queued 1 4"
  expect send(edit state, "DRAIN a") == "OK queued 1 4"
  expect send(edit state, "GET 2 a") == "OK {at(1)} a@1"
  expect send(edit state, "CLOSE 4") == "OK"
  expect send(edit state, "GET 3 a") == "ERR draining a"
  expect send(edit state, "DRAIN a") == "OK queued 1 2"
}

test "a later set widens the drain, and UNDRAIN of any of its frames ends it" {
  var state = cell()
  expect send(edit state, "OPEN weld a") == "OK 1"
  expect send(edit state, "RECALIBRATE a {at(10)}") == "OK 2 queued 1"
  expect send(edit state, "DRAIN a") == "OK queued 1"
  expect send(edit state, "OPEN glue b") == "OK 2"
  expect send(edit state, "GET 2 a") == "ERR draining a"
  expect send(edit state, "RECALIBRATE_SET b {at(20)} c {at(30)}") == "OK b@2 c@2 queued 2"
  expect send(edit state, "DRAINS") == "OK 1\na 1 2 1"
  expect send(edit state, "RECALIBRATE_SET b {at(21)} a {at(11)}") == "OK b@3 a@3 queued 1 2"
  expect send(edit state, "DRAINS a") == "OK 2\nb 1 3 1 2\nc 1 2 1 2"
  expect send(edit state, "GET 2 a") == "OK {at(1)} a@1"
  expect send(edit state, "OPEN pick") == "OK 3"
  expect send(edit state, "GET 3 c") == "ERR draining c"
  expect send(edit state, "UNDRAIN c") == "OK"
  expect send(edit state, "DRAINS") == "OK 0"
  expect send(edit state, "GET 3 a") == "OK {at(1)} a@1"
  expect send(edit state, "PENDING") == "OK 3\na 1 3 1 2 3\nb 1 3 1 2 3\nc 1 2 1 2 3"
}

test "a run opens with all of its frames, or not at all" {
  var state = cell()
  expect send(edit state, "OPEN weld nest a a base") == "OK 1"
  expect send(edit state, "USES 1") == "OK 3\na 1\nnest 1\npallet 1"
  expect send(edit state, "RECALIBRATE pallet {at(505)}") == "OK 2 queued 1"
  expect send(edit state, "RECALIBRATE a {at(10)}") == "OK 2 queued 1"
  expect send(edit state, "DRAIN pallet") == "OK queued 1"
  expect send(edit state, "DRAIN a") == "OK queued 1"
  expect send(edit state, "OPEN glue b nest a") == "ERR draining pallet"
  expect send(edit state, "OPEN glue a gone") == "ERR no_such_frame"
  expect send(edit state, "RUNS") == "OK 1\n1 weld 3"
  expect send(edit state, "RECALIBRATE b {at(20)}") == "OK 2 current"
  expect send(edit state, "GET 1 nest") == "OK {at(520)} nest@1 pallet@1"
  expect send(edit state, "CLOSE 1") == "OK"
  expect send(edit state, "OPEN glue b nest a") == "OK 2"
  expect send(edit state, "USES 2") == "OK 4\na 2\nb 2\nnest 1\npallet 2"
}

test "a refusal names the first frame that turns the run away, and not the first that's draining" {
  var state = cell()
  expect send(edit state, "OPEN weld pallet") == "OK 1"
  expect send(edit state, "OPEN glue") == "OK 2"
  expect send(edit state, "OPEN pick a") == "OK 3"
  expect send(edit state, "OPEN pack") == "OK 4"
  expect send(edit state, "RECALIBRATE pallet {at(505)}") == "OK 2 queued 1"
  expect send(edit state, "RECALIBRATE_SET nest {at(15)} a {at(10)}") == "OK nest@2 a@2 queued 3"
  expect send(edit state, "DRAIN pallet") == "OK queued 1"
  expect send(edit state, "DRAIN a") == "OK queued 3"
  expect send(edit state, "GET 2 nest") == "ERR draining pallet"
  expect send(edit state, "GET 4 nest") == "ERR draining nest"
  expect send(edit state, "GET 5 nest") == "ERR no_such_run"
  expect send(edit state, "USES 2") == "OK 0"
}

test "with nothing queued there's nothing to drain, and a bad request is told why" {
  var state = cell()
  expect send(edit state, "OPEN weld nest") == "OK 1"
  expect send(edit state, "RECALIBRATE pallet {at(505)}") == "OK 2 queued 1"
  expect send(edit state, "DRAIN nest") == "OK current"
  expect send(edit state, "RECALIBRATE nest {at(15)}") == "OK 2 queued 1"
  expect send(edit state, "OPEN glue nest") == "OK 2"
  expect send(edit state, "UNDRAIN a") == "OK"
  for command in ["DRAIN", "UNDRAIN"] {
    expect send(edit state, command) == "ERR wrong_argument_count"
    expect send(edit state, "{command} a b") == "ERR wrong_argument_count"
    expect send(edit state, "{command} a@1") == "ERR bad_name"
    expect send(edit state, "{command} gone") == "ERR no_such_frame"
    expect send(edit state, "{command} base") == "ERR base_is_fixed"
  }

  expect send(edit state, "DRAINS a b") == "ERR wrong_argument_count"
  expect send(edit state, "DRAINS") == "OK 0"
}

test "DRAINS' pages pass over the queued frames that aren't draining" {
  var state = state_after(["OPEN weld"])
  for name in 100..=302 {
    for line in ["DEFINE {name} base {at(0)}", "GET 1 {name}", "RECALIBRATE {name} {at(1)}"] {
      _ = send(edit state, line)
    }

    if name % 2 == 0 { expect send(edit state, "DRAIN {name}") == "OK queued 1" }
  }

  first_page = send(edit state, "DRAINS")
  expect first_page.starts_with("OK 100 more\n100 1 2 1\n") and first_page.ends_with("\n298 1 2 1")
  expect send(edit state, "DRAINS 298") == "OK 2\n300 1 2 1\n302 1 2 1"
}

// ## Generated drains

// Unlike a step, a move is seldom rejected, and a drain usually has something queued.
type Move =
  | open(PartNumber, PartNumber)
  | get(RunNumber, PartNumber)
  | close(RunNumber)
  | recalibrate_and_drain(PartNumber)
  | tie(PartNumber, PartNumber)
  | undrain(PartNumber)

fn Move.steps(self) -> List<Step> {
  match self {
    :open(one, other) => [:open_with(parts[one], parts[other], none)]
    :get(run, number) => [:get(run, parts[number])]
    :close(run) => [:close(run)]
    :recalibrate_and_drain(number) => [
      :recalibrate(parts[number], Placement {}),
      :drain(parts[number]),
    ]
    :tie(one, other) => [
      :recalibrate_set((parts[one], Placement {}), (parts[other], Placement {}), none),
    ]
    :undrain(number) => [:undrain(parts[number])]
  }
}

// Five runs open first, and may each name a frame. Then two frames are drained.
data Busy { used: [PartNumber?; 5], drained: [PartNumber; 2], moves: List<Move> }

fn Busy.steps(self) -> List<Step> {
  mount_on([:base, :pallet, :nest, :base, :base])
    + @used.map(used => if used is some(i) { Step.open_with(parts[i], none, none) } else { :open })
    + @drained.flat_map(number => Move.recalibrate_and_drain(number).steps())
    + @moves.flat_map(move => move.steps())
}

test "every reply agrees with the model, as drains start, widen and end" (busy: Busy) {
  listings = [Step.drains(none), :pending(none), :frames(none), :runs(none)]
  expect_agreement(busy.steps(), listings)
}

// Returns the runs that each draining frame is waiting for, as an operator would see them.
fn awaited_by_drains(edit state: State) -> Map<Text, List<Int>> {
  listing = send(edit state, "DRAINS")
  Map.of(listing.lines()[1..], line => {
    words = line.words().list()
    ("{words[0]}", words[3..].filter_map(word => word.to_int()))
  })
}

// This goes by the replies, and knows nothing of the model.
test "a run only waits for older runs, and no newer run prolongs a drain" (busy: Busy) {
  var state = state_after([])
  for step in busy.steps() {
    before = awaited_by_drains(edit state)
    reply = send(edit state, step.line())
    if step is :get(run, _) and reply.strip_prefix("ERR draining ") is some(frame) {
      expect before[frame].max() is some(newest) and newest < run
    }

    if step is :recalibrate_set(_, _, _) { continue }
    for frame, runs in awaited_by_drains(edit state) {
      if before.get(frame)?.max() is some(newest) { expect runs.all(run => run <= newest) }
    }
  }
}

test "robots that keep asking for their frames all finish, and every drain then ends" (
  busy: Busy,
  wanted: [[PartNumber; 2]; 5],
) {
  var state = state_after([])
  for step in busy.steps() { _ = send(edit state, step.line()) }

  // Each round, a robot closes its run if it has been given all that it wants.
  while state.runs.size() > 0 {
    open_runs = state.runs.all().keys()
    for run in reverse open_runs {
      asked = wanted[Int(run) % 5].map(number => send(edit state, "GET {run} {parts[number].name}"))
      if asked.all(reply => reply.starts_with("OK")) { _ = send(edit state, "CLOSE {run}") }
    }

    expect state.runs.size() < open_runs.size
  }

  expect send(edit state, "DRAINS") == "OK 0"
}
