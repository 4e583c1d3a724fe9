// Fills the built server's memory, and then starts copies of its data under lower limits.
import exec
import io
import net
import settings
import tasks
import ./scarce { check, has_room_for, start_server }
import ./small_cell { at, start_cell, whole_set }

pub fn with_memory(megabytes: Int) -> exec.Start {
  exec.Start { settings: [exec.any_env("STET_MEMORY", "{megabytes}M")] }
}

// Starts a server in the folder "full", and returns once no set is accepted, even after a pause.
pub fn start_full(program: Str, port: net.Port, start: exec.Start) -> exec.Child {
  server = start_cell(program, port, "full", start)
  sets = List.filled(100, whole_set())
  while has_room_for(port, sets[..1]) {
    tasks.each_index(8, _ => {
      while has_room_for(port, sets) {}
    })

    _ = tasks.sleep(1s)
  }

  server
}

fn copy_data() {
  io.make_folders("copy")
  for name in io.list_names("full") { io.copy_file("full/{name}", "copy/{name}", durable: false) }
}

pub fn check_limit(program: Str, port: net.Port, megabytes: Int) {
  copy_data()
  server = start_server(program, port, "copy", with_memory(megabytes))
  check(port, "GET 1 a", "OK {at(1)} a@1")
  check(port, "DRAIN a", "OK queued 1")
  check(port, "DRAINS", "OK 1\na 1 2 1")
  check(port, "OPEN glue a", "ERR draining a")
  check(port, "CLOSE 1", "OK")
  check(port, "COMPOSE a", "OK {at(10)} a@2")
  _ = exec.stop(server, :kill, 10s)
  io.remove_tree("copy")
}

// slow/lowered_large_limit.stet does the same with a larger memory.
fn main() {
  program = Env.get("PROGRAM") else panic("PROGRAM isn't set")
  port = settings.port("PORT") else panic("PORT isn't set")
  _ = exec.stop(start_full(program, port, with_memory(64)), :kill, 10s)
  for megabytes in 40..=48 by 4 { check_limit(program, port, megabytes) }
}
