// Fills the built server's memory, and then starts copies of its data under lower limits.
import exec
import io
import net
import settings
import tasks
import ./scarce { check, has_room_for, start_server }
import ./small_cell { at, start_cell, whole_set }

pub fn with_memory(megabytes: Int) -> exec.Start {
  exec.Start { settings: [exec.any_env("STET_MEMORY", "{megabytes}M")] }
}

// Starts a server in the folder "full", and returns once no set is accepted, even after a pause.
pub fn start_full(program: Str, port: net.Port, start: exec.Start) -> exec.Child {
  server = start_cell(program, port, "full", start)
  sets = List.filled(100, whole_set())
  while has_room_for(port, sets[..1]) {
    tasks.each_index(8, _ => {
      while has_room_for(port, sets) {}
    })

    _ = tasks.sleep(1s)
  }

  server
}

fn copy_data() {
  io.make_folders("copy")
  for name in io.list_names("copy") { io.remove("copy/{name}", durable: false) }
  for name in io.list_names("full") { io.copy_file("full/{name}", "copy/{name}", durable: false) }
}

// Returns none if the server exits by itself, and says that it needs more memory.
fn start_copy(program: Str, port: net.Port, megabytes: Int) -> exec.Child? {
  command = exec.any_program(program, ["--listen", "127.0.0.1:{port}", "--data", "copy"])
  start = exec.Start { ..with_memory(megabytes), output: :pipe, error: :file("log", :truncate) }
  :started(server) = exec.start(command, start) else panic("the server didn't start")
  if Exec.stream(server, :output)?.next() is not none { return server }

  :exited(code) = exec.wait_for_end(server) else panic("the server was killed at {megabytes}M")
  if code == 0 or not io.read_text("log").contains("STET_MEMORY has to be raised") {
    panic("the server exited with {code} at {megabytes}M, and didn't ask for more memory")
  }

  none
}

// A start that's refused loses nothing.
pub fn check_too_little(program: Str, port: net.Port, too_little: [Int], enough: Int) {
  copy_data()
  for megabytes in too_little {
    listening = start_copy(program, port, megabytes) else continue
    _ = exec.stop(listening, :kill, 10s)
    panic("it listens at {megabytes}M")
  }

  server = start_server(program, port, "copy", with_memory(enough))
  check(port, "GET 1 a", "OK {at(1)} a@1")
  check(port, "PENDING", "OK 1\na 1 2 1")
  _ = exec.stop(server, :kill, 10s)
}

pub fn check_limit(program: Str, port: net.Port, megabytes: Int) {
  copy_data()
  server = start_server(program, port, "copy", with_memory(megabytes))
  check(port, "GET 1 a", "OK {at(1)} a@1")
  check(port, "DRAIN a", "OK queued 1")
  check(port, "DRAINS", "OK 1\na 1 2 1")
  check(port, "OPEN glue a", "ERR draining a")
  check(port, "CLOSE 1", "OK")
  check(port, "COMPOSE a", "OK {at(10)} a@2")
  _ = exec.stop(server, :kill, 10s)
}

// slow/lowered_large_limit.stet does the same with a larger memory.
fn main() {
  program = Env.get("PROGRAM") else panic("PROGRAM isn't set")
  port = settings.port("PORT") else panic("PORT isn't set")
  _ = exec.stop(start_full(program, port, with_memory(64)), :kill, 10s)
  check_too_little(program, port, [24, 16], enough: 64)
  for megabytes in 40..=48 by 4 { check_limit(program, port, megabytes) }
}
