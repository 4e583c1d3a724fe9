// Most of these tests break each of the store's rules on purpose, which the commands never do.
import ./helpers { at, broken_rule, cell, send, state_after }

// Returns the rule that this edit breaks. It starts from a cell where run 1 uses a pallet and its
// nest, the nest's version 2 is queued, the tool is at version 2, and run 2 has closed.
fn rule_broken_by(make_edit: fn(edit State)) -> Text? {
  before = state_after([
    "DEFINE pallet base {at(500)}",
    "DEFINE nest pallet {at(20)}",
    "OPEN weld",
    "GET 1 nest",
    "RECALIBRATE nest {at(21)}",
    "DEFINE tool base {at(90)}",
    "RECALIBRATE tool {at(91)}",
    "OPEN glue",
    "CLOSE 2",
  ])
  var after = copy before
  make_edit(edit after)
  broken_rule(before, after)
}

test "a closed run can't come back" {
  rule = "a run's number is never used again"
  expect rule_broken_by(state => state.runs.put(RunId(2), Run { program: "glue" })) == rule
  expect rule_broken_by(state => { state.runs_opened = 1 }) == rule
}

test "a parent chain can't be made into a cycle, or cut off from the base" {
  rule = "a frame stays on one parent, which was there before it"
  expect rule_broken_by(state => _ = state.frames.update("pallet", f => { f.parent = "nest" }))
    == rule
  expect rule_broken_by(state => state.frames.put("loop", Frame { parent: "loop", depth: 1 }))
    == rule
  expect rule_broken_by(state => state.frames.put(base, Frame { parent: "nest", depth: 3 })) == rule
  expect rule_broken_by(state => state.frames.remove("pallet")) == rule
}

test "a frame can't be removed from under a run, or with a recalibration queued" {
  expect rule_broken_by(state => state.frames.remove("tool")) is none
  expect rule_broken_by(state => state.frames.remove("nest"))
    == "a frame doesn't move while a run uses it"
  expect rule_broken_by(state => {
    state.holds.remove(("nest", RunId(1)))
    state.frames.remove("nest")
  }) == "each calibration gets the next version, and none goes back"
}

test "a name that's defined again can't go back to an earlier version, or skip one" {
  before = state_after(["DEFINE a base {at(1)}", "RECALIBRATE a {at(2)}", "REMOVE a"])
  version = each(1, 2, 4)
  var after = copy before
  after.frames.put("a", Frame { parent: base, depth: 1, current: version, latest: version })
  after.calibrations.put(("a", max(version, 3)), Pose.identity())
  expect broken_rule(before, after) == "each calibration gets the next version, and none goes back"
}

test "a version's pose can't be changed or removed" {
  rule = "a version always means the same pose"
  expect rule_broken_by(state => state.calibrations.put(("nest", 1), Pose.identity())) == rule
  expect rule_broken_by(state => state.calibrations.remove(("nest", 1))) == rule
}

test "a hold lasts exactly as long as its run" {
  rule = "a run holds a frame until the run is closed"
  expect rule_broken_by(state => state.holds.remove(("pallet", RunId(1)))) == rule
  expect rule_broken_by(state => state.holds.put(("nest", RunId(2)), Hold {})) == rule
  expect rule_broken_by(state => state.runs.remove(RunId(1))) == "a closed run holds nothing"
}

fn set_versions(edit state: State, name: Name, current: Version, latest: Version) {
  frame = state.frames.get(name) else panic("no such frame")
  state.frames.put(name, Frame { ..frame, current, latest })
}

test "a recalibration can't take effect early, or be left waiting" {
  expect rule_broken_by(state => set_versions(edit state, "nest", 2, 2))
    == "a frame doesn't move while a run uses it"

  rule = "a recalibration waits only while a run uses the frame or one that's tied to it"
  expect rule_broken_by(state => set_versions(edit state, "tool", 2, 3)) == rule
  expect rule_broken_by(state => state.holds.remove(("nest", RunId(1)))) == rule
}

test "a version can't be skipped, undone, dropped from the queue or left without a pose" {
  (name, current, latest) = each(("tool", 4, 4), ("tool", 1, 1), ("nest", 1, 1), ("tool", 3, 3))
  expect rule_broken_by(state => {
    state.calibrations.put(("tool", 4), Pose.identity())
    set_versions(edit state, name, current, latest)
  }) == "each calibration gets the next version, and none goes back"
}

// Returns the rule that this edit breaks. It starts from a cell where a, b and c are tied, with a
// as their leader, and run 1 uses only c.
fn rule_broken_in_tie(make_edit: fn(edit State)) -> Text? {
  before = state_after([
    "DEFINE a base {at(1)}",
    "DEFINE b base {at(2)}",
    "DEFINE c base {at(3)}",
    "OPEN weld",
    "GET 1 c",
    "RECALIBRATE_SET a {at(10)} b {at(20)} c {at(30)}",
  ])
  var after = copy before
  make_edit(edit after)
  broken_rule(before, after)
}

test "a tied frame can't take effect alone, or leave its tie" {
  rule = "tied frames take effect together"
  expect rule_broken_in_tie(state => set_versions(edit state, each("a", "b"), 2, 2)) == rule
  expect rule_broken_in_tie(state => state.ties.remove("b")) == rule
  expect rule_broken_in_tie(state => {
    set_versions(edit state, "b", 2, 2)
    state.ties.remove("b")
  }) == rule
}

test "tied frames can't be left waiting once their last run has closed" {
  expect rule_broken_in_tie(state => {
    state.runs.remove(RunId(1))
    state.holds.remove(("c", RunId(1)))
  }) == "a recalibration waits only while a run uses the frame or one that's tied to it"
}

test "a drain that an earlier build saved still turns runs away, widens and ends" {
  ending = each("UNDRAIN a", "CLOSE 1")
  var state = cell()
  for line in ["OPEN weld a", "RECALIBRATE a {at(10)}"] { _ = send(edit state, line) }
  state.legacy_drains.put("a", LegacyDrain {})
  if each(false, true) {
    _ = send(edit state, "RECALIBRATE_SET b {at(20)} a {at(11)}")
    expect send(edit state, "OPEN glue b") == "ERR draining b"
  }

  expect send(edit state, "OPEN glue a") == "ERR draining a"
  expect send(edit state, ending) == "OK"
  expect send(edit state, "OPEN glue a b") == "OK 2"
}
