// Has stations fill larger memories than test/room_for_runs.stet does. The gate doesn't run this,
// so run it from an empty folder, with the built server in PROGRAM and a free port in PORT.
import ../test/room_for_runs { check_room_for_runs, Flood }

const floods: List<Flood> = [
  Flood { megabytes: 128, filler: :recalibrations },
  Flood { megabytes: 128, filler: :recalibrations, stations: 400, earlier_runs: 950 },
  Flood { megabytes: 128, filler: :sets, stations: 400, earlier_runs: 950 },
  Flood { megabytes: 128, filler: :sets, stations: 1_000 },
  Flood { megabytes: 64, filler: :removals },
  Flood { megabytes: 1_024, filler: :sets },
]

fn main() {
  for index, flood in floods { check_room_for_runs("flood-{index}", flood) }
}
