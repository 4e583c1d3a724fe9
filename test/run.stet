// Fills the built server to each of its limits, over real sockets, and then kills and restarts it.
import exec
import net
import tasks
import unix
import server/listener
import ./support/broker { Setup }

pub const frame_count = 10_000
const run_count = 1_000
const hold_count = 250_000
pub const depth = 64
const set_size = 64
const client_count = 50

pub const still = "0 0 0 0 0 0 1"
pub const step = "1000000000 0 0 0 0 0 1"

// Frames 0 to 63 are one chain, and so are the next 64, and so on. Names are as long as can be.
pub fn frame(number: Int) -> Text { number.zero_pad(64) }

pub fn parent(number: Int) -> Text {
  if number % depth == 0 { "base" } else { frame(number - 1) }
}

// Sends the requests in turn on a new connection, and returns the replies' lines.
fn send_each(port: net.Port, requests: [Text]) -> List<Text> {
  socket = net.connect("127.0.0.1", port)
  var connection = listener.wrap_outgoing(socket.id(), 60s), lines = List<Text>()
  for request in requests {
    connection.send("{request}\n")
    reply = connection.read_line(1 << 20).utf8_lossy()
    lines.push(reply)
    for _ in 0..listed_count(request, reply) {
      lines.push(connection.read_line(1 << 20).utf8_lossy())
    }
  }

  lines
}

fn listed_count(request: Str, reply: Str) -> Int {
  if request.cut(' ').0 is not "FRAMES" | "VERSIONS" | "PENDING" | "DRAINS" | "RUNS" | "USES" {
    return 0
  }

  reply.words().get(1)?.to_int() else panic("{request} got {reply}")
}

pub fn check(port: net.Port, request: Text, expected: Str) {
  reply = send_each(port, [request])[0]
  if reply != expected { panic("{request} got {reply}") }
}

// Sends requests 0 to `count` - 1 from many clients at once, and panics unless all succeed. Each
// batch of `depth` requests goes in order, so that a parent is defined before its child.
pub fn load(port: net.Port, count: Int, request: concurrent fn(Int) -> Text) {
  _ = tasks.map_index(count.ceil_div(depth), max_tasks: client_count, batch => {
    first = batch * depth
    requests = List.filled_by(min(depth, count - first), i => request(first + i))
    for reply in send_each(port, requests) {
      if not reply.starts_with("OK") { panic("one of {requests[0]} and the next few got {reply}") }
    }
  })
}

fn fill(port: net.Port) {
  load(port, frame_count, i => "DEFINE {frame(i)} {parent(i)} {step}")
  check(port, "DEFINE extra base {still}", "ERR full")
  load(port, run_count, _ => "OPEN {frame(0)}")
  check(port, "OPEN extra", "ERR full")

  // Run 1 holds every frame, and the others hold the first few, until there are no holds left.
  load(port, frame_count, i => "GET 1 {frame(i)}")
  holds_each = (hold_count - frame_count) / (run_count - 1)
  for last in [63, 127, 191, holds_each - 1] {
    load(port, run_count - 1, i => "GET {i + 2} {frame(last)}")
  }

  load(port, (hold_count - frame_count) % (run_count - 1), i => "GET {i + 2} {frame(holds_each)}")
  check(port, "GET {run_count} {frame(holds_each)}", "ERR full")
  load(port, frame_count, i => "RECALIBRATE {frame(i)} {still}")
}

// Every run uses this frame, and only run 1 uses the last.
const first_tied = 200

// Ties every frame from `first_tied` on, by the largest sets. Each shares a frame with the next.
fn tie_frames(port: net.Port) {
  long_pose = "0.{"0".repeat(22)} ".repeat(6) + "1.{"0".repeat(22)}"
  load(port, (frame_count - 1 - first_tied).ceil_div(set_size - 1), set => {
    first = first_tied + set * (set_size - 1)
    size = min(set_size, frame_count - first)
    "RECALIBRATE_SET {List.filled_by(size, i => "{frame(first + i)} {long_pose}").join(" ")}"
  })
}

fn check_full_cell(port: net.Port) {
  stamps = List.filled_by(depth, i => "{frame(depth - 1 - i)}@1").join(" ")
  check(port, "GET 1 {frame(depth - 1)}", "OK 64000000000 0 0 0 0 0 1 {stamps}")

  other_stamps = List.filled_by(depth, i => "{frame(2 * depth - 1 - i)}@1").join(" ")
  check(port, "COMPOSE {frame(63)} {frame(127)}", "OK {still} {stamps} {other_stamps}")

  for request in ["FRAMES", "RUNS", "USES 1"] { check(port, request, "OK 100 more") }

  pending = send_each(port, ["PENDING"])
  every_run = List.filled_by(run_count, i => "{i + 1}").join(" ")
  if pending.size != 101 or pending[100] != "{frame(99)} 1 2 {every_run}" {
    panic("PENDING didn't list every run")
  }

  last_page = send_each(port, ["PENDING {frame(frame_count - 101)}"])
  if last_page.last() != "{frame(frame_count - 1)} 1 3 {every_run}" {
    panic("PENDING didn't list every run that uses a tied frame")
  }

  // Every frame is draining.
  if send_each(port, ["DRAINS"]) != pending
      or send_each(port, ["DRAINS {frame(frame_count - 101)}"]) != last_page {
    panic("DRAINS didn't match PENDING")
  }

  last = frame(frame_count - 1)
  check(port, "OPEN weld {last}", "ERR draining {last}")
  check(port, "REMOVE {last}", "ERR in_use")
}

// The largest OPENs leave room for just one more use.
fn check_limit_on_uses(port: net.Port) {
  load(port, 64 * depth, i => "DEFINE {frame(i)} {parent(i)} {step}")
  for definition in ["pallet base", "nest pallet", "a base"] {
    check(port, "DEFINE {definition} {still}", "OK 1")
  }

  tips = List.filled_by(64, chain => frame((chain + 1) * depth - 1))
  load(port, 61, _ => "OPEN {frame(0)} {tips.join(" ")}")
  check(port, "OPEN weld {tips[0]} {tips[1]} {frame(2 * depth + 14)}", "OK 62")
  uses = send_each(port, ["RUNS"])[1..].sum(line => line.cut_last(' ').1?.to_int() else 0)
  if uses != hold_count - 1 { panic("the runs have {uses} uses") }

  check(port, "OPEN weld nest", "ERR full")
  check(port, "RUNS 62", "OK 0")
  check(port, "OPEN weld a", "OK 63")
}

fn main() {
  port = broker.port()

  opens_server = broker.start(Setup { folder: "largest-opens" })
  check_limit_on_uses(port)
  broker.kill(opens_server)

  first_server = broker.start()
  fill(port)
  tie_frames(port)
  load(port, first_tied + 1, i => "DRAIN {frame(i)}")
  check_full_cell(port)
  broker.kill(first_server)

  server = broker.start()
  check_full_cell(port)
  load(port, run_count, i => "CLOSE {i + 1}")
  check(port, "PENDING", "OK 0")
  check(port, "OPEN weld {frame(0)} {frame(frame_count - 1)}", "OK {run_count + 1}")
  check(port, "COMPOSE {frame(0)}", "OK {still} {frame(0)}@2")

  // On Windows, :term is a kill.
  stopped = exec.stop(server, :term, 10s)
  if stopped is not :exited(0) and Process.system() is not :windows {
    panic("the server didn't stop cleanly")
  }
}
