// Starts the built server in ways that can't work, while another is running.
import net
import ./support/broker { Setup }
import ./support/clients { at, check }

fn check_exit_code(setup: Setup, expected: Int) {
  :exited(code) = broker.launch(setup) else panic("it listens with {setup}")
  if code != expected {
    panic("it exited with {code}, and not {expected}, with {setup}")
  }
}

fn main() {
  server = broker.start(Setup { folder: "first" })
  check("DEFINE a base {at(1)}", "OK 1")

  port = net.Port(broker.port() + 1)
  check_exit_code(Setup { folder: "second" }, 1)
  check_exit_code(Setup { folder: "second", port, more_options: ["--nope"] }, 2)
  check_exit_code(Setup { folder: "missing", port, requires_data: true }, 2)
  check_exit_code(Setup { folder: "first", port }, 3)

  check("RECALIBRATE a {at(10)}", "OK 2 current")
  broker.kill(server)
}
