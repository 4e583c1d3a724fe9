// Fills a larger memory than test/lowered_limit.stet does. The gate doesn't run this, so run it
// from an empty folder, with the built server in PROGRAM and a free port in PORT.
import exec
import net
import settings
import server/listener
import ../test/lowered_limit { check_limit, check_too_little, start_full, with_memory }
import ../test/scarce { ask, check }
import ../test/small_cell { at }

fn check_drain_among_connections(port: net.Port) {
  _idle_clients = List.filled_by(2_800, _ => {
    socket = net.connect("127.0.0.1", port)
    var connection = listener.wrap_outgoing(socket.id(), 60s)
    reply = ask(edit connection, "COMPOSE a")
    if reply != "OK {at(1)} a@1" { panic("COMPOSE got {reply}") }
    socket
  })

  check(port, "DRAIN a", "OK queued 1")
  check(port, "UNDRAIN a", "OK")
}

fn main() {
  program = Env.get("PROGRAM") else panic("PROGRAM isn't set")
  port = settings.port("PORT") else panic("PORT isn't set")
  server = start_full(program, port, with_memory(128))
  check_drain_among_connections(port)
  _ = exec.stop(server, :kill, 10s)

  check_too_little(program, port, [64, 32], enough: 128)
  for megabytes in 88..=100 by 4 { check_limit(program, port, megabytes) }
}
