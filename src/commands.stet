// The requests that change the state.
import ./protocol { Command }
import ./queries
import ./state { State }
import ./transforms

// Returns the reply.
pub fn apply(edit state: State, command: Command) -> Text {
  match command {
    :define(frame, parent, pose) => {
      state.define_frame(frame, parent, pose)
      "OK {state.frame(frame).current}"
    }
    :recalibrate(frame, pose) => {
      version = state.recalibrate(frame, pose)
      if state.frame(frame).current == version { return "OK {version} current" }
      "OK {version} queued {queries.awaited_runs(state, frame)}"
    }
    :open(program) => "OK {state.open_run(program)}"
    :get(run, frame) => {
      chain = state.use_frame(run, frame)
      "OK {transforms.format(transforms.along(state, chain))}"
    }
    :close(run) => {
      state.close_run(run)
      "OK"
    }
  }
}
