// Has a client keep being refused by the built server, and measures what that adds to the log.
import ./support/broker { Setup }
import ./support/clients { at, check_accepted, connect }
import ./support/disk_faults { with_disk_fault }
import ./support/small_cell { start_cell, start_full, whole_set }

const max_log_bytes = 10_000

fn check_log(request: Str, cause: Str) {
  size_before = broker.log().size
  var client = connect()
  started = Clock.monotonic()
  while Clock.monotonic() - started < 10s {
    reply = client.ask(request)
    if reply != "ERR full" { panic("{request} got {reply}") }
  }

  log = broker.log()
  growth = log.size - size_before
  if growth >= max_log_bytes { panic("the log grew by {growth} bytes, as {cause}") }
  if not log.contains(cause) { panic("the log doesn't say that {cause}") }
}

pub fn check_log_of_full_memory(megabytes: Int) {
  server = start_full(Setup { folder: "full", megabytes, keeps_log: true })
  check_log(whole_set(), "memory is full")
  broker.kill(server)
}

fn main() {
  check_log_of_full_memory(megabytes: 32)

  server = start_cell(Setup { keeps_log: true })
  check_accepted(List.filled_by(999, _ => "OPEN weld"))
  check_log("OPEN glue", "the table of open runs is full")
  with_disk_fault(server, "pwrite64", "error=ENOSPC", () => {
    check_log("RECALIBRATE f0 {at(5)}", "the disk is full")
  })

  broker.kill(server)
}
