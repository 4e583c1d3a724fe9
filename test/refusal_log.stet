// Has a client keep being refused by the built server, and measures what that adds to the log.
import exec
import io
import net
import settings
import server/listener
import ./lowered_limit { start_full, with_memory }
import ./scarce { ask, has_room_for }
import ./small_cell { at, start_cell, whole_set, with_disk_fault }

const max_log_bytes = 10_000

fn check_log(port: net.Port, request: Str, cause: Str) {
  size_before = io.read("log").size
  socket = net.connect("127.0.0.1", port)
  var connection = listener.wrap_outgoing(socket.id(), 60s)
  started = Clock.monotonic()
  while Clock.monotonic() - started < 10s {
    reply = ask(edit connection, request)
    if reply != "ERR full" { panic("{request} got {reply}") }
  }

  log = io.read("log")
  growth = log.size - size_before
  if growth >= max_log_bytes { panic("the log grew by {growth} bytes, as {cause}") }
  if not log.contains(cause) { panic("the log doesn't say that {cause}") }
}

pub fn check_log_of_full_memory(program: Str, port: net.Port, megabytes: Int) {
  start = exec.Start { ..with_memory(megabytes), error: :file("log", :truncate) }
  server = start_full(program, port, start)
  check_log(port, whole_set(), "memory is full")
  _ = exec.stop(server, :kill, 10s)
}

fn main() {
  program = Env.get("PROGRAM") else panic("PROGRAM isn't set")
  port = settings.port("PORT") else panic("PORT isn't set")
  check_log_of_full_memory(program, port, 32)

  server = start_cell(program, port, "data", exec.Start { error: :file("log", :truncate) })
  if not has_room_for(port, List.filled_by(999, _ => "OPEN weld")) { panic("the runs didn't fit") }
  check_log(port, "OPEN glue", "the table of open runs is full")
  with_disk_fault(server, "pwrite64", "error=ENOSPC", () => {
    check_log(port, "RECALIBRATE f0 {at(5)}", "the disk is full")
  })

  _ = exec.stop(server, :kill, 10s)
}
