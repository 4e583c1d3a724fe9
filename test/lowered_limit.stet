// Fills the built server's memory, and then starts copies of its data under lower limits.
import exec
import io
import tasks
import ./support/broker { Setup }
import ./support/clients { at, check, connect_until_busy, has_room_for }
import ./support/small_cell { start_full }

fn copy_data() {
  io.make_folders("copy")
  for name in io.list_names("copy") { io.remove("copy/{name}", durable: false) }
  for name in io.list_names("full") { io.copy_file("full/{name}", "copy/{name}", durable: false) }
}

// Returns none if the server exits by itself, and says that it needs more memory.
fn start_copy(megabytes: Int) -> exec.Child? {
  match broker.launch(Setup { folder: "copy", megabytes, keeps_log: true }) {
    :listening(server) => server
    :exited(code) if code != 0 and broker.log().contains("STET_MEMORY has to be raised") => none
    :exited(code) =>
      panic("the server exited with {code} at {megabytes}M, and didn't ask for more memory")
  }
}

// A start that's refused loses nothing.
pub fn check_too_little(too_little: [Int], enough: Int) {
  copy_data()
  for megabytes in too_little {
    listening = start_copy(megabytes) else continue
    broker.kill(listening)
    panic("it listens at {megabytes}M")
  }

  server = broker.start(Setup { folder: "copy", megabytes: enough })
  check("GET 1 a", "OK {at(1)} a@1")
  check("PENDING", "OK 1\na 1 2 1")
  broker.kill(server)
}

// Returns false if the server doesn't listen. If it does, it has to serve and close its run.
pub fn serves_at(megabytes: Int) -> Bool {
  copy_data()
  server = start_copy(megabytes) else return false
  check("GET 1 a", "OK {at(1)} a@1")
  check("DRAIN a", "OK queued 1")
  check("DRAINS", "OK 1\na 1 2 1")
  check("OPEN glue a", "ERR draining a")
  check("CLOSE 1", "OK")
  check("COMPOSE a", "OK {at(10)} a@2")
  broker.kill(server)
  true
}

// At the lowest limit where it listens, however many clients are idle there, the server has to
// answer all of these requests with OK.
pub fn check_lowest_limit(enough: Int, requests: [Text]) {
  copy_data()
  var too_little = 15, lowest = enough
  while lowest - too_little > 1 {
    middle = (too_little + lowest) / 2
    if start_copy(middle) is some(server) {
      broker.kill(server)
      lowest = middle
    } else {
      too_little = middle
    }
  }

  // The same data doesn't always take quite the same memory.
  for megabytes in lowest..=enough {
    server = start_copy(megabytes) else continue
    _idle_clients = connect_until_busy(at_most: 4_000)
    _ = tasks.sleep(6s)  // A client counts as idle after five seconds.
    if not has_room_for(requests) { panic("a request got ERR full at {megabytes}M") }
    broker.kill(server)
    return
  }

  panic("it doesn't listen at {enough}M")
}

// slow/lowered_large_limit.stet does the same with a larger memory.
fn main() {
  broker.kill(start_full(Setup { folder: "full", megabytes: 64 }))
  check_too_little([24, 16], enough: 64)
  if not serves_at(44) { panic("it doesn't listen at 44M") }
  check_lowest_limit(44, ["GET 1 a", "DRAIN a", "CLOSE 1"])
}
