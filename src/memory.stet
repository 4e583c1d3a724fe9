// Decides what there's enough memory for.
import runtime
import serving { Split }
import tasks
import server/config
import ./protocol { Command }
import ./room
import ./state { State }

// A client that's waiting for the disk takes about 100 KB, so this is enough for 60 at once.
const bytes_for_busy_clients = 6 << 20

// Stations are refused this much sooner than robots are. Fifty runs that use 100 frames each were
// measured at up to 4.3 MB, and the rest is for what stations add between being checked and saved.
const bytes_for_new_runs = 8 << 20

// The largest set takes about 170 KB while it's being saved. With a turn for each 2 MB of the
// limit, that comes to a twelfth of it.
const bytes_per_station_turn = 2 << 20
const max_station_turns = 128

// Returns how many stations' changes may be saved at once.
pub fn station_turns() -> Int {
  limit = runtime.read(:memory_limit) else return max_station_turns
  min(limit / bytes_per_station_turn, max_station_turns)
}

// Saving takes memory that's freed once stations stop. So after a refusal they need this much more
// room, or each pause would let a few more changes in.
const bytes_to_readmit_stations = 2 << 20

pub locked port Stations = Admission { are_refused, set_refused }
default Stations = Admission {}

type Admission { is_refused: Bool = false }

fn Admission.are_refused(self) -> Bool { @is_refused }

fn Admission.set_refused(edit self, is_refused: Bool) { @is_refused = is_refused }

// The store would let the tables grow until there was no memory left to start a run, or to close a
// large one.
pub fn check_room(state: State, command: Command) {
  kept = state.bytes_to_close_a_run() + bytes_for_busy_clients
  has_room = match room.of(command) {
    :for_stations => admit_station(kept + bytes_for_new_runs)
    :for_runs => config.has_memory_for_growth(kept)
    :in_place | :store_reserve => true
  }

  if not has_room {
    fail room.full("memory is full, apart from what's kept for runs")
  }
}

fn admit_station(kept: Int) -> Bool {
  margin = if Stations.are_refused() { bytes_to_readmit_stations } else { 0 }
  has_room = config.has_memory_for_growth(kept + margin)
  Stations.set_refused(not has_room)
  has_room
}

// ## Starting

// An idle connection was measured at up to 13.5 KB.
const bytes_per_connection = 14 << 10

// Serving loads more of the program's code, which counts against a small limit.
const bytes_to_serve = 1 << 20

// At their peak, the largest closes were measured at 2,400 bytes for each frame that they changed,
// and 16 for each hold in the cell.
const peak_bytes_per_frame = 3_072
const peak_bytes_per_hold = 32

// A close that needs no more than this stays within the 64 KB that any task may have.
const max_small_close = 32 << 10

// The data may have been saved under a higher limit. Returns how many connections fit beside it and
// still leave room to close any open run, and fails if that's too few to serve anyone.
pub fn connections_that_fit(state: State) -> Int {
  limit = runtime.read(:memory_limit) else return Int.max_value()
  _ = tasks.sleep(20ms)  // The memory in use is only sampled every 10 ms.
  used = runtime.read(:memory) else panic("a process that has a limit counts its memory")

  closing = state.max_frames_in_a_close() * peak_bytes_per_frame
  spare = usable_bytes(limit, closing) - used - closing - state.count_holds() * peak_bytes_per_hold
  if spare < bytes_to_serve {
    fail config.exit_error(
      1,
      "STET_MEMORY has to be raised: {used >> 20} MB is in use and the limit is {limit >> 20} MB, which leaves too little to serve and close runs",
    )
  }

  spare / bytes_per_connection
}

// Returns how much memory can be in use before the runtime stops a task that needs `task_bytes`.
fn usable_bytes(limit: Int, task_bytes: Int) -> Int {
  if task_bytes <= max_small_close { return Split.cut.of(limit) }
  max(Split.large.of(limit), Split.calls.of(limit) - 8 * task_bytes)
}
