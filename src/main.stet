// broker --listen HOST:PORT [--data DIR]
//
// Owns a robot cell's frame table. README.md describes the protocol.
import cli
import cores
import net
import semaphore
import system
import tasks
import server/config
import server/listener
import server/mailbox
import server/saved_state
import ./dispatch
import ./memory
import ./quiet_log
import ./saver
import ./state { database }
import ./talk

data Options is cli.Cli {
  listen: net.Address,  // where controllers, stations and operators connect
  data: cli.File?,      // the folder that holds the frame table (data by default)
}

fn run_listener(address: net.Address, connections_that_fit: Int) {
  // A call of the store, even a read, can stop this core until the disk answers.
  claim never uses saved_state.Store
  claim never uses files

  has_listened = listener.serve(
    address.host,
    address.port,
    talk.options(connections_that_fit),
    port => Console.line("listening on {address.line_with_port(port)}"),
    connection => talk.handle_connection(edit connection),
    talk.send_goodbye,
    background: quiet_log.keep_flushing,
  )
  if not has_listened { tasks.quit(1) }
}

fn run_server(address: net.Address, folder: Path) {
  with saved_state.Store = database.open_in(folder, saved_state.Options {}) {
    connections_that_fit = memory.connections_that_fit(database.state())
    with saver.Changes = mailbox.new(),
        saver.Saved = saver.Snapshot { latest: database.state() },
        dispatch.StationTurns = semaphore.Semaphore.new(memory.station_turns()),
        dispatch.OpenTurns = semaphore.Semaphore.new(dispatch.max_large_opens) {
      cores.each(2, _ => {
        config.run_core_role(
          dedicated: true,
          owner: () => database.upkeep().run(() => config.run_until_servers_exit(saver.serve)),
          server: () => run_listener(address, connections_that_fit),
        )
      })
    }
  }
}

// The exit code is 2 for a bad option, 3 if the data is in use, 4 if it's damaged, and 1 for any
// other failure.
fn main() {
  system.private_file_modes()  // so that this machine's other users can't read what it saves
  options = cli.read<Options>("broker")
  folder: Path = options.data?.path() else "data"
  with Log = quiet_log.StoreLog { started: Clock.monotonic() } {
    run_server(options.listen, folder)
  }
}
