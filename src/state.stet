// The stored tables, and the only functions that change them.
import server/saved_state
import server/store
import ./names { Name, RunId }

const max_open_runs = 1_000

pub data Run { program: Name }

pub type State {
  pub readonly runs: store.Table<RunId, Run> = store.Table(max_rows: max_open_runs),  // open ones
  runs_opened: Int = 0,
}

pub State is store.Tables

pub const database = saved_state.Database<State>.new()

pub State is saved_state.Stored {
  // This runs after every change, and nothing is saved if a rule is broken.
  fn rules(_before: State, _after: State, edit _tx: saved_state.Tx) {}
}

// ## Runs

pub fn State.open_run(edit self, program: Name) -> RunId {
  @runs_opened += 1
  run = RunId(@runs_opened)
  @runs.insert(run, Run { program })
  run
}
