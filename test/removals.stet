// Removes frames from the built server, in a cell that has as many as it may.
import ./support/broker
import ./support/clients { at, check }
import ./support/deep_chains { define_frames, depth, frame, frame_count, load_by_chain }

// A removed frame doesn't count toward the limit, and the largest cell can be emptied.
fn check_removals() {
  check("DEFINE a base {at(0)}", "OK 1")
  define_frames(frame_count - 1)
  check("DEFINE extra base {at(0)}", "ERR full")
  check("REMOVE a", "OK")
  check("DEFINE extra base {at(0)}", "OK 1")
  check("DEFINE another base {at(0)}", "ERR full")
  check("DEFINE a base {at(0)}", "ERR full")

  check("REMOVE {frame(frame_count - 3)}", "ERR has_children")
  check("REMOVE extra", "OK")
  load_by_chain(frame_count - 1, i => {
    first = i - i % depth
    last = min(first + depth, frame_count - 1) - 1
    "REMOVE {frame(last - i % depth)}"  // Each chain goes from its tip.
  })

  check("FRAMES", "OK 0")
  check("DEFINE a base {at(0)}", "OK 2")
}

fn main() {
  server = broker.start()
  check_removals()
  broker.kill(server)
}
