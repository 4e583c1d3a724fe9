// Fills the built server to each of its limits, over real sockets, and then kills and restarts it.
import exec
import unix
import ./support/broker { Setup }
import ./support/clients { ask, at, check }
import ./support/deep_chains { define_frames, depth, frame, frame_count, load_by_chain }

const run_count = 1_000
const hold_count = 250_000
const set_size = 64

fn fill() {
  define_frames(frame_count)
  check("DEFINE extra base {at(0)}", "ERR full")
  load_by_chain(run_count, _ => "OPEN {frame(0)}")
  check("OPEN extra", "ERR full")

  // Run 1 holds every frame, and the others hold the first few, until there are no holds left.
  load_by_chain(frame_count, i => "GET 1 {frame(i)}")
  holds_each = (hold_count - frame_count) / (run_count - 1)
  for last in [63, 127, 191, holds_each - 1] {
    load_by_chain(run_count - 1, i => "GET {i + 2} {frame(last)}")
  }

  load_by_chain(
    (hold_count - frame_count) % (run_count - 1),
    i => "GET {i + 2} {frame(holds_each)}",
  )
  check("GET {run_count} {frame(holds_each)}", "ERR full")
  load_by_chain(frame_count, i => "RECALIBRATE {frame(i)} {at(0)}")
}

// Every run uses this frame, and only run 1 uses the last.
const first_tied = 200

// Ties every frame from `first_tied` on, by the largest sets. Each shares a frame with the next.
fn tie_frames() {
  long_pose = "0.{"0".repeat(22)} ".repeat(6) + "1.{"0".repeat(22)}"
  load_by_chain((frame_count - 1 - first_tied).ceil_div(set_size - 1), set => {
    first = first_tied + set * (set_size - 1)
    size = min(set_size, frame_count - first)
    "RECALIBRATE_SET {List.filled_by(size, i => "{frame(first + i)} {long_pose}").join(" ")}"
  })
}

fn check_full_cell() {
  stamps = List.filled_by(depth, i => "{frame(depth - 1 - i)}@1").join(" ")
  check("GET 1 {frame(depth - 1)}", "OK 64000000000 0 0 0 0 0 1 {stamps}")

  other_stamps = List.filled_by(depth, i => "{frame(2 * depth - 1 - i)}@1").join(" ")
  check("COMPOSE {frame(63)} {frame(127)}", "OK {at(0)} {stamps} {other_stamps}")

  for request in ["FRAMES", "RUNS", "USES 1"] {
    if not ask(request).starts_with("OK 100 more\n") { panic("{request} had no second page") }
  }

  pending = ask("PENDING")
  every_run = List.filled_by(run_count, i => "{i + 1}").join(" ")
  if pending.lines().size != 101 or not pending.ends_with("\n{frame(99)} 1 2 {every_run}") {
    panic("PENDING didn't list every run")
  }

  last_page = ask("PENDING {frame(frame_count - 101)}")
  if not last_page.ends_with("\n{frame(frame_count - 1)} 1 3 {every_run}") {
    panic("PENDING didn't list every run that uses a tied frame")
  }

  // Every frame is draining.
  if ask("DRAINS") != pending or ask("DRAINS {frame(frame_count - 101)}") != last_page {
    panic("DRAINS didn't match PENDING")
  }

  last = frame(frame_count - 1)
  check("OPEN weld {last}", "ERR draining {last}")
  check("REMOVE {last}", "ERR in_use")
}

// The largest OPENs leave room for just one more use.
fn check_limit_on_uses() {
  define_frames(64 * depth)
  for definition in ["pallet base", "nest pallet", "a base"] {
    check("DEFINE {definition} {at(0)}", "OK 1")
  }

  tips = List.filled_by(64, chain => frame((chain + 1) * depth - 1))
  load_by_chain(61, _ => "OPEN {frame(0)} {tips.join(" ")}")
  check("OPEN weld {tips[0]} {tips[1]} {frame(2 * depth + 14)}", "OK 62")
  uses = ask("RUNS").lines()[1..].sum(line => line.cut_last(' ').1?.to_int() else 0)
  if uses != hold_count - 1 { panic("the runs have {uses} uses") }

  check("OPEN weld nest", "ERR full")
  check("RUNS 62", "OK 0")
  check("OPEN weld a", "OK 63")
}

fn main() {
  opens_server = broker.start(Setup { folder: "largest-opens" })
  check_limit_on_uses()
  broker.kill(opens_server)

  first_server = broker.start()
  fill()
  tie_frames()
  load_by_chain(first_tied + 1, i => "DRAIN {frame(i)}")
  check_full_cell()
  broker.kill(first_server)

  server = broker.start()
  check_full_cell()
  load_by_chain(run_count, i => "CLOSE {i + 1}")
  check("PENDING", "OK 0")
  check("OPEN weld {frame(0)} {frame(frame_count - 1)}", "OK {run_count + 1}")
  check("COMPOSE {frame(0)}", "OK {at(0)} {frame(0)}@2")

  // On Windows, :term is a kill.
  stopped = exec.stop(server, :term, 10s)
  if stopped is not :exited(0) and Process.system() is not :windows {
    panic("the server didn't stop cleanly")
  }
}
