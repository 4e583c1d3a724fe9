// Has stations fill the built server's memory in every way that they can, and expects the robots to
// carry on.
import tasks
import ./support/broker { Setup }
import ./support/clients { ask, at, check, check_accepted, has_room_for }

// README.md promises room for this many more runs, which each use this many frames.
const run_count = 50
const frame_count = 100

// What the stations keep sending.
pub type Filler = recalibrations | sets | definitions | removals

// Each of the `earlier_runs` uses every frame throughout, so recalibrations are queued if it's 1 or
// more.
pub data Flood { megabytes: Int, filler: Filler, stations: Int = 50, earlier_runs: Int = 0 }

// slow/largest_floods.stet has those that take longer.
const floods: List<Flood> = [
  Flood { megabytes: 32, filler: :recalibrations },
  Flood { megabytes: 32, filler: :recalibrations, stations: 400, earlier_runs: 10 },
  Flood { megabytes: 64, filler: :sets, stations: 400 },
  Flood { megabytes: 32, filler: :sets, stations: 400, earlier_runs: 10 },
  Flood { megabytes: 32, filler: :definitions },
]

// The longest names take the most room.
fn long_name(start: Str) -> Text { "{start}.".pad_end(64, 'f') }

fn frame(number: Int) -> Text { long_name("{number}") }

fn next_requests(filler: Filler) -> List<Text> {
  match filler {
    :recalibrations => List.filled_by(frame_count, i => "RECALIBRATE {frame(i)} {at(0)}")
    :sets => List.filled_by(10, set => {
      entries = List.filled_by(64, i => "{frame((10 * set + i) % frame_count)} {at(0)}")
      "RECALIBRATE_SET {entries.join(" ")}"
    })
    :definitions => List.filled_by(frame_count, _ => {
      "DEFINE {long_name("new{Random.below(1 << 60)}")} base {at(0)}"
    })
    // A removed frame's versions are kept, so this fills the memory too.
    :removals => List
      .filled_by(frame_count, _ => long_name("new{Random.below(1 << 60)}"))
      .flat_map(name => ["DEFINE {name} base {at(0)}", "REMOVE {name}"])
  }
}

fn loop_until_refused(flood: Flood) {
  _ = tasks.map_index(flood.stations, _ => {
    while has_room_for(next_requests(flood.filler)) {}
  })
}

// Returns once even a lone station is refused after a pause.
fn fill(flood: Flood) {
  loop {
    loop_until_refused(flood)
    _ = tasks.sleep(300ms)
    if not has_room_for(next_requests(flood.filler)) { return }
  }
}

// Opens a run that names some of the frames, has it get every frame, and returns its number.
fn start_program(named_count: Int = 0) -> Int {
  named = List.filled_by(named_count, i => " {frame(i)}").join("")
  reply = ask("OPEN {long_name("weld")}{named}")
  run = reply.strip_prefix("OK ")?.to_int() else panic("OPEN got {reply}")
  check_accepted(List.filled_by(frame_count, i => "GET {run} {frame(i)}"))
  run
}

fn run_programs(named_count: Int = 0) {
  runs = tasks.map_index(run_count, _ => start_program(named_count))
  for run in runs { check("CLOSE {run}", "OK") }
}

// However the stations have filled the memory, the promised runs can open, get their frames and
// close. That's still so while the stations try again, afterward, and after a restart.
pub fn check_room_for_runs(folder: Str, flood: Flood) {
  setup = Setup { folder, megabytes: flood.megabytes }
  first_server = broker.start(setup)
  for i in 0..frame_count { check("DEFINE {frame(i)} base {at(0)}", "OK 1") }
  _ = tasks.map_index(flood.earlier_runs, max_tasks: run_count, _ => start_program())

  fill(flood)
  run_programs()
  _ = tasks.all(() => fill(flood), () => run_programs())
  fill(flood)
  run_programs()
  run_programs(named_count: 64)
  broker.kill(first_server)

  server = broker.start(setup)
  run_programs()
  fill(flood)
  run_programs()
  broker.kill(server)
}

fn main() {
  for index, flood in floods { check_room_for_runs("flood-{index}", flood) }
}
