// Fills a larger memory than test/lowered_limit.stet does. The gate doesn't run this, so run it
// from an empty folder, with the built server in PROGRAM and a free port in PORT.
import io
import net
import server/listener
import ../test/lowered_limit { check_lowest_limit, serves_at, check_too_little, start_full }
import ../test/refusal_log { check_log_of_full_memory }
import ../test/scarce { ask, ask_for_every_frame, Cell, check, fill }
import ../test/small_cell { at }
import ../test/support/broker { Setup }

fn check_drain_among_connections(port: net.Port) {
  _idle_clients = List.filled_by(2_800, _ => {
    socket = net.connect("127.0.0.1", port)
    var connection = listener.wrap_outgoing(socket.id(), 60s)
    reply = ask(edit connection, "COMPOSE a")
    if reply != "OK {at(1)} a@1" { panic("COMPOSE got {reply}") }
    socket
  })

  check(port, "DRAIN a", "OK queued 1")
  check(port, "UNDRAIN a", "OK")
}

const cells: List<Cell> = [
  Cell { chains: 1, runs: 1, megabytes: 128, filler: :past_versions },
  Cell { chains: 5, runs: 1_000, megabytes: 128, filler: :past_versions },
  Cell { chains: 199, runs: 1, megabytes: 128, filler: :past_versions, is_tied: true },
  Cell { chains: 199, runs: 25, megabytes: 192, filler: :past_versions, is_tied: true },
]

fn check_large_runs(port: net.Port, cell: Cell) {
  io.remove_tree("full")
  server = broker.start(Setup { folder: "full", megabytes: cell.megabytes })
  runs = fill(port, cell)
  broker.kill(server)

  closes = List.filled_by(runs, i => "CLOSE {i + 1}")
  check_lowest_limit(port, 192, ask_for_every_frame(cell, 1) + closes)
}

fn main() {
  port = broker.port()
  check_log_of_full_memory(port, 128)
  io.remove_tree("full")

  server = start_full(port, Setup { folder: "full", megabytes: 128 })
  check_drain_among_connections(port)
  broker.kill(server)

  check_too_little(port, [64, 32], enough: 128)
  for megabytes in 64..=100 by 4 {
    if not serves_at(port, megabytes) and megabytes >= 88 {
      panic("it doesn't listen at {megabytes}M")
    }
  }

  check_lowest_limit(port, 88, ["GET 1 a", "DRAIN a", "CLOSE 1"])
  for cell in cells { check_large_runs(port, cell) }
}
