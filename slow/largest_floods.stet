// Has stations fill larger memories than test/room_for_runs.stet does. The gate doesn't run this,
// so run it from an empty folder, with the built server in PROGRAM and a free port in PORT.
import settings
import ../test/room_for_runs { check_room_for_runs, Flood }

const floods: List<Flood> = [
  Flood { memory: "128M", filler: :recalibrations },
  Flood { memory: "128M", filler: :recalibrations, stations: 400, earlier_runs: 950 },
  Flood { memory: "128M", filler: :sets, stations: 400, earlier_runs: 950 },
  Flood { memory: "128M", filler: :sets, stations: 1_000 },
  Flood { memory: "64M", filler: :removals },
  Flood { memory: "1G", filler: :sets },
]

fn main() {
  program = Env.get("PROGRAM") else panic("PROGRAM isn't set")
  port = settings.port("PORT") else panic("PORT isn't set")
  for index, flood in floods { check_room_for_runs(program, port, "flood-{index}", flood) }
}
