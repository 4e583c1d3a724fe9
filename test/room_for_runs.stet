// Has stations fill the built server's memory, and expects the robots to carry on.
import exec
import net
import settings
import tasks
import ./scarce { ask_once, check, has_room_for, start_server }

const still = "0 0 0 0 0 0 1"
const station_count = 50

// README.md promises room for this many more runs, which each use this many frames.
const run_count = 50
const frame_count = 100

fn frame(number: Int) -> Text { "f{number}" }

// Returns once even a lone station is refused after a pause.
fn fill(port: net.Port) {
  burst = List.filled_by(frame_count, i => "RECALIBRATE {frame(i)} {still}")
  loop {
    _ = tasks.map_index(station_count, _ => {
      while has_room_for(port, burst) {}
    })

    _ = tasks.sleep(300ms)
    if not has_room_for(port, burst[..1]) { return }
  }
}

fn open_run(port: net.Port) -> Int {
  reply = ask_once(port, "OPEN weld")
  reply.strip_prefix("OK ")?.to_int() else panic("OPEN got {reply}")
}

fn run_programs(port: net.Port) {
  runs = tasks.map_index(run_count, _ => {
    run = open_run(port)
    gets = List.filled_by(frame_count, i => "GET {run} {frame(i)}")
    if not has_room_for(port, gets) { panic("GET got ERR full") }
    run
  })

  for run in runs { check(port, "CLOSE {run}", "OK") }
}

fn main() {
  program = Env.get("PROGRAM") else panic("PROGRAM isn't set")
  port = settings.port("PORT") else panic("PORT isn't set")
  start = exec.Start { settings: [exec.EnvVar { name: "STET_MEMORY", value: "128M" }] }

  first_server = start_server(program, port, "data", start)
  for i in 0..frame_count { check(port, "DEFINE {frame(i)} base {still}", "OK 1") }
  for _ in 0..2 {
    fill(port)
    run_programs(port)
  }

  _ = exec.stop(first_server, :kill, 10s)

  server = start_server(program, port, "data", start)
  run_programs(port)
  _ = exec.stop(server, :kill, 10s)
}
