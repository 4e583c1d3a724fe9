// Decides what there's enough memory for.
import runtime
import serving { Split }
import tasks
import server/config
import ./protocol { Command }
import ./room
import ./state { State }

// ## Closing a run

// A close copies the parts of the tables that it changes, and logs each row. A run's holds lie
// among the others', so it needs some memory for every hold in the cell, and not just for its own.
type CloseCost { bytes_per_frame: Int, bytes_per_hold: Int }

// There are two estimates, since they set different lines and have their margins in different
// places.
//
// This one says when the tables stop growing. Runs may yet use any frame, so it's charged for every
// frame in the cell, and allows for all of the holds being copied. It's kept free below 70% of the
// limit, where a close that needs more still has room before it's stopped. The largest runs were
// measured at about 1,500 bytes for each frame.
const reserved_cost = CloseCost { bytes_per_frame: 2_048, bytes_per_hold: 128 }

// This one says whether the server can start. It's charged for just the frames that the open runs
// could change, and is counted up to where the runtime stops a task, so it has to cover the peak.
// That was measured at 2,400 bytes for each frame, and 16 for each hold.
const peak_cost = CloseCost { bytes_per_frame: 3_072, bytes_per_hold: 32 }

// ## Serving

// A client that's waiting for the disk takes about 100 KB, so this is enough for 60 at once.
const bytes_for_busy_clients = 6 << 20

// Stations are refused this much sooner than robots are. Fifty runs that use 100 frames each were
// measured at up to 4.3 MB, and the rest is for what stations add between being checked and saved.
const bytes_for_new_runs = 8 << 20

// The largest set takes about 170 KB while it's being saved. With a turn for each 2 MB of the
// limit, that comes to a twelfth of it.
const bytes_per_station_turn = 2 << 20
const max_station_turns = 128

// Returns how many stations' changes may be saved at once.
pub fn station_turns() -> Int {
  limit = runtime.read(:memory_limit) else return max_station_turns
  min(limit / bytes_per_station_turn, max_station_turns)
}

// Saving takes memory that's freed once stations stop. So after a refusal they need this much more
// room, or each pause would let a few more changes in.
const bytes_to_readmit_stations = 2 << 20

pub locked port Stations = Admission { are_refused, set_refused }
default Stations = Admission {}

type Admission { is_refused: Bool = false }

fn Admission.are_refused(self) -> Bool { @is_refused }

fn Admission.set_refused(edit self, is_refused: Bool) { @is_refused = is_refused }

// The store would let the tables grow until there was no memory left to start a run, or to close a
// large one.
pub fn check_room(state: State, command: Command) {
  kept = bytes_for_a_close(state) + bytes_for_busy_clients
  has_room = match room.of(command) {
    :for_stations => admit_station(kept + bytes_for_new_runs)
    :for_runs => config.has_memory_for_growth(kept)
    :in_place | :store_reserve => true
  }

  if not has_room {
    fail room.full("memory is full, apart from what's kept for runs")
  }
}

fn bytes_for_a_close(state: State) -> Int {
  state.frames.size() * reserved_cost.bytes_per_frame
    + state.count_holds() * reserved_cost.bytes_per_hold
}

fn admit_station(kept: Int) -> Bool {
  margin = if Stations.are_refused() { bytes_to_readmit_stations } else { 0 }
  has_room = config.has_memory_for_growth(kept + margin)
  Stations.set_refused(not has_room)
  has_room
}

// ## Starting

// An idle connection was measured at up to 13.5 KB.
const bytes_per_connection = 14 << 10

// Serving loads more of the program's code, which counts against a small limit.
const bytes_to_serve = 1 << 20

// A close that needs no more than this stays within the 64 KB that any task may have.
const max_small_close = 32 << 10

// The data may have been saved under a higher limit. Returns how many connections fit beside it and
// still leave room to close any open run, and fails if that's too few to serve anyone.
pub fn connections_that_fit(state: State) -> Int {
  limit = runtime.read(:memory_limit) else return Int.max_value()
  _ = tasks.sleep(20ms)  // The memory in use is only sampled every 10 ms.
  used = runtime.read(:memory) else panic("a process that has a limit counts its memory")

  closing = state.max_frames_in_a_close() * peak_cost.bytes_per_frame
  copied_holds = state.count_holds() * peak_cost.bytes_per_hold
  spare = usable_bytes(limit, closing) - used - closing - copied_holds
  if spare < bytes_to_serve {
    fail config.exit_error(
      1,
      "STET_MEMORY has to be raised: {used >> 20} MB is in use and the limit is {limit >> 20} MB, which leaves too little to serve and close runs",
    )
  }

  spare / bytes_per_connection
}

// Returns how much memory can be in use before the runtime stops a task that needs `task_bytes`.
fn usable_bytes(limit: Int, task_bytes: Int) -> Int {
  if task_bytes <= max_small_close { return Split.cut.of(limit) }
  max(Split.large.of(limit), Split.calls.of(limit) - 8 * task_bytes)
}
