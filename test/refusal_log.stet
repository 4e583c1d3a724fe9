// Has a client keep being refused by the built server, and measures what that adds to the log.
import net
import server/listener
import ./lowered_limit { start_full }
import ./scarce { ask, has_room_for }
import ./small_cell { at, start_cell, whole_set, with_disk_fault }
import ./support/broker { Setup }

const max_log_bytes = 10_000

fn check_log(port: net.Port, request: Str, cause: Str) {
  size_before = broker.log().size
  socket = net.connect("127.0.0.1", port)
  var connection = listener.wrap_outgoing(socket.id(), 60s)
  started = Clock.monotonic()
  while Clock.monotonic() - started < 10s {
    reply = ask(edit connection, request)
    if reply != "ERR full" { panic("{request} got {reply}") }
  }

  log = broker.log()
  growth = log.size - size_before
  if growth >= max_log_bytes { panic("the log grew by {growth} bytes, as {cause}") }
  if not log.contains(cause) { panic("the log doesn't say that {cause}") }
}

pub fn check_log_of_full_memory(port: net.Port, megabytes: Int) {
  server = start_full(port, Setup { folder: "full", megabytes, keeps_log: true })
  check_log(port, whole_set(), "memory is full")
  broker.kill(server)
}

fn main() {
  port = broker.port()
  check_log_of_full_memory(port, 32)

  server = start_cell(port, Setup { keeps_log: true })
  if not has_room_for(port, List.filled_by(999, _ => "OPEN weld")) { panic("the runs didn't fit") }
  check_log(port, "OPEN glue", "the table of open runs is full")
  with_disk_fault(server, "pwrite64", "error=ENOSPC", () => {
    check_log(port, "RECALIBRATE f0 {at(5)}", "the disk is full")
  })

  broker.kill(server)
}
