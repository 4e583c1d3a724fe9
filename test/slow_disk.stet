// Slows the built server's disk while stations recalibrate, and times the replies that need nothing
// saved.
import tasks
import ./support/broker { Setup }
import ./support/clients { at, check, Client, connect }
import ./support/disk_faults { syncs, with_disk_fault }
import ./support/small_cell { start_cell, whole_set }

const max_wait = 500ms

// Each station sends `request` that many times, and each reply starts with one of `replies`.
pub data Load {
  calls: Text,
  fault: Text,
  stations: Int = 1,
  repeats: Int = 1,
  request: Text = "RECALIBRATE f0 {at(5)}",
  replies: List<Text> = ["OK "],
}

// slow/long_slow_disk.stet has one that takes longer.
const loads: List<Load> = [
  Load { calls: "pwrite64", fault: "delay_enter=3s", replies: ["OK 2 current"] },
  Load {
    calls: syncs,
    fault: "error=EIO:delay_enter=3s",
    replies: ["ERR maybe_saved", "ERR not_saved"],
  },
  Load { calls: syncs, fault: "delay_enter=1s", stations: 128, repeats: 3, request: whole_set() },
]

const reads: List<(Text, Text)> = [
  ("GET 1 a", "OK {at(1)} a@1"),
  ("OPEN glue a", "ERR draining a"),
  ("COMPOSE a", "OK {at(1)} a@1"),
  ("PENDING", "OK 1\na 1 2 1"),
]

fn run_station(load: Load) {
  var client = connect()
  for _ in 0..load.repeats {
    sent = Clock.monotonic()
    reply = client.ask(load.request)
    if not load.replies.any(start => reply.starts_with(start)) { panic("a station got {reply}") }
    if Clock.monotonic() - sent < 1s { panic("a station got {reply} without waiting for the disk") }
  }
}

fn check_reads(edit client: Client) {
  for (request, expected) in reads {
    sent = Clock.monotonic()
    reply = client.ask(request)
    waited = Clock.monotonic() - sent
    if reply != expected or waited > max_wait { panic("{request} got {reply} after {waited}") }
  }
}

// Keeps asking until it's canceled, both on one connection and on new ones.
fn run_robot() {
  var client = connect()
  while tasks.sleep(50ms) is :woke {
    tasks.uncanceled(60s, () => {
      check_reads(edit client)
      var newcomer = connect()
      check_reads(edit newcomer)
    })
  }
}

pub fn check_slow_disk(folder: Str, load: Load) {
  server = start_cell(Setup { folder })
  check("DRAIN a", "OK queued 1")
  with_disk_fault(
    server,
    load.calls,
    load.fault,
    () => tasks.cancel_when(
      () => tasks.each_index(load.stations, _ => run_station(load)),
      () => run_robot() catch e { panic("the robot lost its connection: {e}") },
    ),
  )

  broker.kill(server)
}

fn main() {
  for index, load in loads { check_slow_disk("slow-disk-{index}", load) }
}
