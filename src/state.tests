// These tests break each of the store's rules on purpose, which the commands never do.
import ./helpers { broken_rule, state_after }

// Returns the rule that this edit breaks, in a cell where run 1 is open and run 2 has closed.
fn rule_broken_by(make_edit: fn(edit State)) -> Text? {
  before = state_after(["OPEN weld", "OPEN glue", "CLOSE 2"])
  var after = copy before
  make_edit(edit after)
  broken_rule(before, after)
}

test "a closed run can't come back" {
  rule = "a run's number is never used again"
  expect rule_broken_by(state => state.runs.put(RunId(2), Run { program: "glue" })) == rule
  expect rule_broken_by(state => { state.runs_opened = 1 }) == rule
}
