// What the tests with generated steps share: setting up a cell, and comparing it with the model.
import ./exact_poses { Placement }
import ./helpers { send, state_after }
import ./model { Model, Part, Step }

pub const parts = [Part.pallet, :nest, :pin, :pin2, :tool]
pub type PartNumber = Int where 0 <= it <= 4

const unmoved: List<Placement> = List.filled(parts.size, Placement {})

// Returns the steps that define one of `parts` on each of these parents, in order.
pub fn mount_on(parents: [Part], places: [Placement] = unmoved) -> List<Step> {
  List.filled_by(parents.size, i => Step.define(parts[i], parents[i], places[i]))
}

pub fn open_runs(count: Int) -> List<Step> { List.filled(count, Step.open) }

// Takes the steps in an empty cell, and expects the model's replies. The `listings` are compared
// after every step too.
pub fn expect_agreement(steps: [Step], listings: [Step] = []) {
  var state = state_after([]), plain = Model.new()
  for next in steps {
    for step in [next] + listings { expect send(edit state, step.line()) == plain.reply(step) }
  }
}
