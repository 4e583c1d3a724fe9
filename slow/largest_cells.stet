// Fills the memory around the largest cells that the limits allow. The gate doesn't run this, so
// run it from an empty folder, with the built server in PROGRAM and a free port in PORT.
import settings
import ../test/scarce { Cell, check_full_cell }

const cells: List<Cell> = [
  Cell { chains: 199, runs: 25, memory: "172M", filler: :past_versions },
  Cell { chains: 199, runs: 25, memory: "192M", filler: :past_versions, is_tied: true },
  Cell { chains: 200, runs: 1, memory: "88M", filler: :more_runs, is_tied: true },
  Cell { chains: 5, runs: 1_000, memory: "128M", filler: :past_versions },
  Cell { chains: 199, runs: 25, memory: "172M", filler: :past_versions, is_drained: true },
  Cell { chains: 200, runs: 1, memory: "88M", filler: :more_runs, is_tied: true, is_drained: true },
]

fn main() {
  program = Env.get("PROGRAM") else panic("PROGRAM isn't set")
  port = settings.port("PORT") else panic("PORT isn't set")
  for index, cell in cells { check_full_cell(program, port, "full-cell-{index}", cell) }
}
