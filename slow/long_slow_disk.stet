// Keeps the disk slow for two minutes, so that the store's upkeep meets it too. The gate doesn't
// run this, so run it from an empty folder, with the built server in PROGRAM and a free port in
// PORT.
import ../test/slow_disk { check_slow_disk, Load }
import ../test/support/disk_faults { syncs }
import ../test/support/small_cell { whole_set }

fn main() {
  load = Load {
    calls: syncs,
    fault: "delay_enter=1s",
    stations: 8,
    repeats: 60,
    request: whole_set(),
  }

  check_slow_disk("slow-disk", load)
}
