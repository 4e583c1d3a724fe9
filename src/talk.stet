// Handles one connection. A command gets its reply only once its change is safely on disk, and a
// query sees only what's on disk.
import error
import net
import tasks
import server/listener
import ./dispatch
import ./protocol
import ./queries
import ./quiet_log
import ./rejection { Draining, Rejection }
import ./room
import ./saver { Saved }

const max_line_size = 16_384

// A controller may be silent for as long as its program runs. A run outlives its connection, so a
// full server can safely drop an idle client to make room.
const usual_options: listener.Options = listener.Options {
  idle_timeout: forever,
  read_timeout: 30s,
  request_read_timeout: 30s,
  evict_when_full: :any_idle,
  shutdown_timeout: 4s,
  queues_new_callers: false,  // or a robot would wait behind stations that are waiting for the disk
}

// The listener's own limit on connections takes no account of the data.
pub fn options(connections_that_fit: Int) -> listener.Options {
  if connections_that_fit >= usual_options.effective_max_connections() { return usual_options }
  listener.Options { ..usual_options, max_connections: connections_that_fit }
}

pub fn handle_connection(edit connection: listener.Connection) {
  loop {
    connection.mark_idle()  // A shutdown doesn't wait for a connection that is between requests.
    line = next_line(edit connection)
    if protocol.is_blank(line) { continue }

    reply = respond(line) catch e {
      match e {
        // The client may be speaking another protocol, so its later lines mustn't run as commands.
        Rejection(:unknown_command) => return connection.send("ERR unknown_command\n")
        Rejection(reason) => "ERR {reason.name}"
        Draining(drain) => "ERR draining {drain.frame}"
        tasks.CancelReason(_) => "ERR not_saved"
        error.Error(failure) => {
          quiet_log.Refusals.add(failure)
          "ERR {store_failure_word(failure)}"
        }
      }
    }

    send_now(edit connection, reply) catch :aborted {}  // `next_line` will end the connection.
  }
}

// A client that hangs up without waiting for its replies aborts the connection. The requests that
// have been received by then are still run.
fn next_line(edit connection: listener.Connection) -> List<u8> {
  connection.read_line(max_line_size) catch :aborted {
    size = connection.buffered().first_items(max_line_size + 1).find('\n')
      else fail listener.EndReason.aborted
    line = copy connection.buffered()[..size]
    connection.skip(size + 1)
    line
  }
}

// `send` would hold the reply back behind the next request, which may wait for the disk.
fn send_now(edit connection: listener.Connection, reply: Str) {
  connection.send("{reply}\n")
  connection.flush()
}

pub fn send_goodbye(socket: net.Conn, reason: listener.EndReason) {
  match reason {
    :full => _ = Net.write(socket, "ERR busy\n")
    :too_long => _ = Net.write(socket, "ERR line_too_long\n")
    :draining | :idle | :stopped(_) | :closed | :aborted => {}
  }
}

fn respond(take line: List<u8>) -> Text {
  request = protocol.parse(line)
  _ = take line  // Hundreds of stations may be waiting for their turns, so free this first.
  match request {
    :command(command) => dispatch.run(command)
    :query(query) => queries.answer(Saved.state(), query)
  }
}

fn store_failure_word(failure: error.Error) -> Str {
  if not failure.had_no_effect() { return "maybe_saved" }
  if room.is_full(failure) { "full" } else { "not_saved" }
}
