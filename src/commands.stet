// The requests that change the state.
import ./protocol { Command }
import ./state { State }

// Returns the reply.
pub fn run(edit state: State, command: Command) -> Text {
  match command {
    :open(program) => "OK {state.open_run(program)}"
  }
}
