// A small cell with one run, whose memory can be filled with past versions.
import exec
import tasks
import ./broker { Setup }
import ./clients { at, check, has_room_for }

pub fn whole_set() -> Text {
  "RECALIBRATE_SET {List.filled_by(64, i => "f{i} {at(0)}").join(" ")}"
}

// Run 1 uses a's version 1, and version 2 is queued. No run uses f0 to f63.
pub fn start_cell(setup: Setup) -> exec.Child {
  server = broker.start(setup)
  check("DEFINE a base {at(1)}", "OK 1")
  for i in 0..64 { check("DEFINE f{i} base {at(0)}", "OK 1") }
  check("OPEN weld a", "OK 1")
  check("RECALIBRATE a {at(10)}", "OK 2 queued 1")
  server
}

// Starts the cell, and returns once no set is accepted, even after a pause.
pub fn start_full(setup: Setup) -> exec.Child {
  server = start_cell(setup)
  sets = List.filled(100, whole_set())
  while has_room_for(sets[..1]) {
    tasks.each_index(8, _ => {
      while has_room_for(sets) {}
    })

    _ = tasks.sleep(1s)
  }

  server
}
