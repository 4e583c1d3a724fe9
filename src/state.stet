// The stored tables, and the only functions that change them.
import server/saved_state
import server/store
import ./names { Name, RunId }
import ./rejection { Rejection }

const max_open_runs = 1_000

pub data Run { program: Name }

pub type State {
  pub readonly runs: store.Table<RunId, Run> = store.Table(max_rows: max_open_runs),  // open ones
  runs_opened: Int = 0,
}

pub State is store.Tables

pub fn State.new() -> State { State {} }

pub const database = saved_state.Database<State>.new()

pub State is saved_state.Stored {
  // This runs after every change, and nothing is saved if a rule is broken.
  fn rules(before: State, after: State, edit tx: saved_state.Tx) {
    runs_are_new = after.runs_opened >= before.runs_opened
      and after.runs.all_changes(before.runs, (run, _, now) => {
        now is none or before.runs_opened < Int(run) <= after.runs_opened
      })

    tx.guard_rule("a run's number is never used again", runs_are_new)
  }
}

// ## Runs

pub fn State.open_run(edit self, program: Name) -> RunId {
  @runs_opened += 1
  run = RunId(@runs_opened)
  @runs.insert(run, Run { program })
  run
}

pub fn State.check_open(self, run: RunId) {
  if not @runs.has(run) { fail Rejection.no_such_run }
}

pub fn State.close_run(edit self, run: RunId) {
  @check_open(run)
  @runs.remove(run)
}
