// Fills the memory around the largest cells that the limits allow. The gate doesn't run this, so
// run it from an empty folder, with the built server in PROGRAM and a free port in PORT.
import ../test/scarce { check_full_cell }
import ../test/support/busy_cell { Cell }

const cells: List<Cell> = [
  Cell { chains: 199, runs: 25, megabytes: 172, filler: :past_versions },
  Cell { chains: 199, runs: 25, megabytes: 192, filler: :past_versions, is_tied: true },
  Cell { chains: 200, runs: 1, megabytes: 88, filler: :more_runs, is_tied: true },
  Cell { chains: 5, runs: 1_000, megabytes: 128, filler: :past_versions },
  Cell { chains: 199, runs: 25, megabytes: 172, filler: :past_versions, is_drained: true },
  Cell { chains: 200, runs: 1, megabytes: 88, filler: :more_runs, is_tied: true, is_drained: true },
]

fn main() {
  for index, cell in cells { check_full_cell("full-cell-{index}", cell) }
}
