// Runs the built server short of memory, and then short of room for connections.
import tasks
import unix
import ./support/broker { Setup }
import ./support/busy_cell { ask_for_every_frame, Cell, depth, fill, link }
import ./support/clients { at, check, check_accepted, connect, connect_until_busy, load }

// A long name fills the memory sooner.
const frame = "f".repeat(64)

// About 60,000 recalibrations fill this much.
const small_megabytes = 32
const max_recalibrations = 1_000_000
const station_count = 50

// This leaves room for about 50 connections.
const max_files = 128

// ## Memory

// Returns the number of recalibrations that were confirmed.
fn recalibrate_until_full() -> Int {
  var client = connect()
  for confirmed in 0..max_recalibrations {
    reply = client.ask("RECALIBRATE {frame} {at(1)}")
    if reply == "ERR full" { return confirmed }
    if not reply.ends_with(" queued 1") { panic("a recalibration got {reply}") }
  }

  panic("the memory never filled")
}

// The run keeps its frame and can still close, and each confirmed recalibration takes effect.
fn check_full_memory() {
  server = broker.start(Setup { folder: "full-memory", megabytes: small_megabytes })
  check("DEFINE {frame} base {at(0)}", "OK 1")
  check("OPEN weld", "OK 1")
  check("GET 1 {frame}", "OK {at(0)} {frame}@1")

  confirmed = tasks.map_index(station_count, _ => recalibrate_until_full()).sum()
  check("GET 1 {frame}", "OK {at(0)} {frame}@1")
  check("CLOSE 1", "OK")
  check("COMPOSE {frame}", "OK {at(1)} {frame}@{confirmed + 1}")
  broker.kill(server)
}

// ## Large runs in a full memory

// slow/largest_cells.stet has those that reach the limit on uses.
const cells: List<Cell> = [
  Cell { chains: 20, runs: 1, megabytes: 32, filler: :past_versions },
  Cell { chains: 199, runs: 1, megabytes: 76, filler: :past_versions },
  Cell { chains: 199, runs: 1, megabytes: 96, filler: :past_versions, is_tied: true },
  Cell { chains: 200, runs: 1, megabytes: 76, filler: :more_runs },
  Cell { chains: 5, runs: 1, megabytes: 32, filler: :more_runs },
  Cell { chains: 20, runs: 1, megabytes: 32, filler: :opens_at_once },
  Cell { chains: 64, runs: 1, megabytes: 40, filler: :opens_at_once, is_drained: true },
  Cell { chains: 200, runs: 1, megabytes: 76, filler: :more_runs, is_drained: true },
]

fn check_reads(cell: Cell) {
  check_accepted(ask_for_every_frame(cell, 1))
  for listing in ["FRAMES", "PENDING", "RUNS", "USES 1"] { check_accepted([listing]) }
}

// Leaves every frame draining.
fn check_drains(cell: Cell) {
  (first, last) = (link(0, 0), link(cell.chains - 1, depth - 1))
  check_accepted(["DRAIN {first}"])
  check("OPEN weld {first}", "ERR draining {first}")
  check("UNDRAIN {first}", "OK")
  check("DRAINS", "OK 0")

  if cell.is_tied {
    check_accepted(["DRAIN {first}"])
  } else {
    load(cell.chains, chain => List.filled_by(depth, level => "DRAIN {link(chain, level)}"))
  }

  check("OPEN weld {last}", "ERR draining {last}")
}

// However large the runs are and whatever has filled the memory, drains and the requests that add
// no data still work, so every run can close and every recalibration takes effect.
pub fn check_full_cell(folder: Str, cell: Cell) {
  setup = Setup { folder, megabytes: cell.megabytes }
  first_server = broker.start(setup)
  runs = fill(cell)
  if cell.is_drained { check_drains(cell) }
  check_reads(cell)
  check("CLOSE {runs}", "OK")
  broker.kill(first_server)

  server = broker.start(setup)
  if runs > 1 { check_reads(cell) }
  for run in 1..runs { check("CLOSE {run}", "OK") }
  check("PENDING", "OK 0")
  broker.kill(server)
}

// ## Connections

// Idle clients can't keep out the operator who has come to close a run.
fn check_full_listener() {
  server = broker.start(Setup { folder: "full-listener", max_files })
  check("OPEN weld", "OK 1")
  _idle_clients = connect_until_busy(at_most: max_files)
  _ = tasks.sleep(6s)  // A client counts as idle after five seconds.
  check("CLOSE 1", "OK")
  broker.kill(server)
}

fn main() {
  check_full_memory()
  for index, cell in cells { check_full_cell("full-cell-{index}", cell) }

  // Windows has no limit on a process's open files.
  if Process.system() is not :windows { check_full_listener() }
}
