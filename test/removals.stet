// Removes frames from the built server, in a cell that has as many as it may.
import net
import ./run { check, depth, frame, frame_count, load, parent, step, still }
import ./support/broker

// A removed frame doesn't count toward the limit, and the largest cell can be emptied.
fn check_removals(port: net.Port) {
  check(port, "DEFINE a base {still}", "OK 1")
  load(port, frame_count - 1, i => "DEFINE {frame(i)} {parent(i)} {step}")
  check(port, "DEFINE extra base {still}", "ERR full")
  check(port, "REMOVE a", "OK")
  check(port, "DEFINE extra base {still}", "OK 1")
  check(port, "DEFINE another base {still}", "ERR full")
  check(port, "DEFINE a base {still}", "ERR full")

  check(port, "REMOVE {frame(frame_count - 3)}", "ERR has_children")
  check(port, "REMOVE extra", "OK")
  load(port, frame_count - 1, i => {
    first = i - i % depth
    last = min(first + depth, frame_count - 1) - 1
    "REMOVE {frame(last - i % depth)}"  // Each chain goes from its tip.
  })

  check(port, "FRAMES", "OK 0")
  check(port, "DEFINE a base {still}", "OK 2")
}

fn main() {
  port = broker.port()
  server = broker.start()
  check_removals(port)
  broker.kill(server)
}
