// Removes frames from the built server, in a cell that has as many as it may.
import exec
import net
import settings
import ./run { check, depth, frame, frame_count, load, parent, start_server, step, still }

// A removed frame doesn't count toward the limit, and the largest cell can be emptied.
fn check_removals(port: net.Port) {
  check(port, "DEFINE a base {still}", "OK 1")
  load(port, frame_count - 1, i => "DEFINE {frame(i)} {parent(i)} {step}")
  check(port, "DEFINE extra base {still}", "ERR full")
  check(port, "REMOVE a", "OK")
  check(port, "DEFINE extra base {still}", "OK 1")
  check(port, "DEFINE another base {still}", "ERR full")
  check(port, "DEFINE a base {still}", "ERR full")

  check(port, "REMOVE {frame(frame_count - 3)}", "ERR has_children")
  check(port, "REMOVE extra", "OK")
  load(port, frame_count - 1, i => {
    first = i - i % depth
    last = min(first + depth, frame_count - 1) - 1
    "REMOVE {frame(last - i % depth)}"  // Each chain goes from its tip.
  })

  check(port, "FRAMES", "OK 0")
  check(port, "DEFINE a base {still}", "OK 2")
}

fn main() {
  program = Env.get("PROGRAM") else panic("PROGRAM isn't set")
  port = settings.port("PORT") else panic("PORT isn't set")
  server = start_server(program, port)
  check_removals(port)
  _ = exec.stop(server, :kill, 10s)
}
