// The requests that change the state.
import ./protocol { Command }
import ./state { State }
import ./transforms

// Returns the reply.
pub fn apply(edit state: State, command: Command) -> Text {
  match command {
    :define(frame, parent, pose) => {
      state.define_frame(frame, parent, pose)
      "OK {state.frame(frame).current}"
    }
    :open(program) => "OK {state.open_run(program)}"
    :get(run, frame) => {
      chain = state.use_frame(run, frame)
      "OK {transforms.format(transforms.along(state, chain))}"
    }
    :close(run) => {
      state.close_run(run)
      "OK"
    }
  }
}
