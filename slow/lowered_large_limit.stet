// Fills a larger memory than test/lowered_limit.stet does. The gate doesn't run this, so run it
// from an empty folder, with the built server in PROGRAM and a free port in PORT.
import io
import ../test/lowered_limit { check_lowest_limit, check_too_little, serves_at }
import ../test/support/broker { Setup }
import ../test/support/busy_cell { ask_for_every_frame, Cell, fill }
import ../test/support/clients { at, check, connect }
import ../test/support/small_cell { start_full }

fn check_drain_among_connections() {
  _idle_clients = List.filled_by(2_800, _ => {
    var client = connect()
    reply = client.ask("COMPOSE a")
    if reply != "OK {at(1)} a@1" { panic("COMPOSE got {reply}") }
    client
  })

  check("DRAIN a", "OK queued 1")
  check("UNDRAIN a", "OK")
}

const cells: List<Cell> = [
  Cell { chains: 1, runs: 1, megabytes: 128, filler: :past_versions },
  Cell { chains: 5, runs: 1_000, megabytes: 128, filler: :past_versions },
  Cell { chains: 199, runs: 1, megabytes: 128, filler: :past_versions, is_tied: true },
  Cell { chains: 199, runs: 25, megabytes: 192, filler: :past_versions, is_tied: true },
]

fn check_large_runs(cell: Cell) {
  io.remove_tree("full")
  server = broker.start(Setup { folder: "full", megabytes: cell.megabytes })
  runs = fill(cell)
  broker.kill(server)

  closes = List.filled_by(runs, i => "CLOSE {i + 1}")
  check_lowest_limit(192, ask_for_every_frame(cell, 1) + closes)
}

fn main() {
  server = start_full(Setup { folder: "full", megabytes: 128 })
  check_drain_among_connections()
  broker.kill(server)

  check_too_little([64, 32], enough: 128)
  for megabytes in 64..=100 by 4 {
    if not serves_at(megabytes) and megabytes >= 88 { panic("it doesn't listen at {megabytes}M") }
  }

  check_lowest_limit(88, ["GET 1 a", "DRAIN a", "CLOSE 1"])
  for cell in cells { check_large_runs(cell) }
}
