// Fills the built server's memory, and then starts copies of its data under lower limits.
import exec
import io
import net
import settings
import tasks
import ./scarce { check, connect_until_busy, has_room_for, start_server }
import ./small_cell { at, start_cell, whole_set }

pub fn with_memory(megabytes: Int) -> exec.Start {
  exec.Start { settings: [exec.any_env("STET_MEMORY", "{megabytes}M")] }
}

// Starts a server in the folder "full", and returns once no set is accepted, even after a pause.
pub fn start_full(program: Str, port: net.Port, start: exec.Start) -> exec.Child {
  server = start_cell(program, port, "full", start)
  sets = List.filled(100, whole_set())
  while has_room_for(port, sets[..1]) {
    tasks.each_index(8, _ => {
      while has_room_for(port, sets) {}
    })

    _ = tasks.sleep(1s)
  }

  server
}

fn copy_data() {
  io.make_folders("copy")
  for name in io.list_names("copy") { io.remove("copy/{name}", durable: false) }
  for name in io.list_names("full") { io.copy_file("full/{name}", "copy/{name}", durable: false) }
}

// Returns none if the server exits by itself, and says that it needs more memory.
fn start_copy(program: Str, port: net.Port, megabytes: Int) -> exec.Child? {
  command = exec.any_program(program, ["--listen", "127.0.0.1:{port}", "--data", "copy"])
  start = exec.Start { ..with_memory(megabytes), output: :pipe, error: :file("log", :truncate) }
  :started(server) = exec.start(command, start) else panic("the server didn't start")
  if Exec.stream(server, :output)?.next() is not none { return server }

  :exited(code) = exec.wait_for_end(server) else panic("the server was killed at {megabytes}M")
  if code == 0 or not io.read_text("log").contains("STET_MEMORY has to be raised") {
    panic("the server exited with {code} at {megabytes}M, and didn't ask for more memory")
  }

  none
}

// A start that's refused loses nothing.
pub fn check_too_little(program: Str, port: net.Port, too_little: [Int], enough: Int) {
  copy_data()
  for megabytes in too_little {
    listening = start_copy(program, port, megabytes) else continue
    _ = exec.stop(listening, :kill, 10s)
    panic("it listens at {megabytes}M")
  }

  server = start_server(program, port, "copy", with_memory(enough))
  check(port, "GET 1 a", "OK {at(1)} a@1")
  check(port, "PENDING", "OK 1\na 1 2 1")
  _ = exec.stop(server, :kill, 10s)
}

// Returns false if the server doesn't listen. If it does, it has to serve and close its run.
pub fn serves_at(program: Str, port: net.Port, megabytes: Int) -> Bool {
  copy_data()
  server = start_copy(program, port, megabytes) else return false
  check(port, "GET 1 a", "OK {at(1)} a@1")
  check(port, "DRAIN a", "OK queued 1")
  check(port, "DRAINS", "OK 1\na 1 2 1")
  check(port, "OPEN glue a", "ERR draining a")
  check(port, "CLOSE 1", "OK")
  check(port, "COMPOSE a", "OK {at(10)} a@2")
  _ = exec.stop(server, :kill, 10s)
  true
}

// At the lowest limit where it listens, however many clients are idle there, the server has to
// answer all of these requests with OK.
pub fn check_lowest_limit(program: Str, port: net.Port, enough: Int, requests: [Text]) {
  copy_data()
  var too_little = 15, lowest = enough
  while lowest - too_little > 1 {
    middle = (too_little + lowest) / 2
    if start_copy(program, port, middle) is some(server) {
      _ = exec.stop(server, :kill, 10s)
      lowest = middle
    } else {
      too_little = middle
    }
  }

  // The same data doesn't always take quite the same memory.
  for megabytes in lowest..=enough {
    server = start_copy(program, port, megabytes) else continue
    _idle_clients = connect_until_busy(port, at_most: 4_000)
    _ = tasks.sleep(6s)  // A client counts as idle after five seconds.
    if not has_room_for(port, requests) { panic("a request got ERR full at {megabytes}M") }
    _ = exec.stop(server, :kill, 10s)
    return
  }

  panic("it doesn't listen at {enough}M")
}

// slow/lowered_large_limit.stet does the same with a larger memory.
fn main() {
  program = Env.get("PROGRAM") else panic("PROGRAM isn't set")
  port = settings.port("PORT") else panic("PORT isn't set")
  _ = exec.stop(start_full(program, port, with_memory(64)), :kill, 10s)
  check_too_little(program, port, [24, 16], enough: 64)
  if not serves_at(program, port, 44) { panic("it doesn't listen at 44M") }
  check_lowest_limit(program, port, 44, ["GET 1 a", "DRAIN a", "CLOSE 1"])
}
