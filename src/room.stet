// Which room each command may use, and the failure for one that finds none.
import error
import ./protocol { Command }

pub type Room =
  // What's left beside the memory that's kept for runs.
  | for_stations
  // The memory that's kept for new runs too, but not what's kept for closing one.
  | for_runs
  // It only rewrites a row, which the store accepts however full the memory is. So it has no need
  // of the store's reserve.
  | in_place
  // The store's small reserve, for a change that has to be tried even if memory or the disk is
  // full.
  | store_reserve

pub fn of(command: Command) -> Room {
  match command {
    :define(_, _, _) | :remove(_) | :recalibrate(_, _) | :recalibrate_set(_) => :for_stations
    :open(_, _) | :get(_, _) => :for_runs
    :drain(_) => :in_place
    // These add no rows, and others are waiting for them.
    :close(_) | :undrain(_) => :store_reserve
  }
}

// HTTP's "Insufficient Storage", which the store also fails with when it's full.
const full_status = 507

// The client gets "ERR full", and the log gets the cause.
pub fn full(take cause: error.Sentence) -> error.Error { error.new(full_status, cause) }

pub fn is_full(failure: error.Error) -> Bool { failure.status == full_status }
