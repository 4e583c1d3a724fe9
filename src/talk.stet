// Handles one connection. A command gets its reply only once its change is safely on disk, and a
// query sees only what's on disk.
import error
import net
import semaphore
import tasks
import server/listener
import ./commands
import ./memory
import ./protocol { Command }
import ./queries
import ./quiet_log
import ./rejection { Draining, Rejection }
import ./saver { Saved }
import ./state { State }

const max_line_size = 16_384

// A check of the memory misses the changes that are still being saved, so stations take turns.
pub locked port StationTurns = semaphore.Semaphore

// So do the OPENs that name several frames, since one can add as many holds as 64 GETs.
pub const max_large_opens = 4
pub locked port OpenTurns = semaphore.Semaphore

// Numbers the DRAINs and UNDRAINs that go to the store, to tell whether the latest is confirmed.
pub locked port DrainChanges = Progress { begin, confirm, are_settled }
default DrainChanges = Progress {}

type Progress { begun: Int = 0, confirmed: Int = 0 }

fn Progress.begin(edit self) -> Int {
  @begun += 1
  @begun
}

fn Progress.confirm(edit self, number: Int) { @confirmed = max(@confirmed, number) }

fn Progress.are_settled(self) -> Bool { @confirmed == @begun }

// A controller may be silent for as long as its program runs. A run outlives its connection, so a
// full server can safely drop an idle client to make room.
const usual_options: listener.Options = listener.Options {
  idle_timeout: forever,
  read_timeout: 30s,
  request_read_timeout: 30s,
  evict_when_full: :any_idle,
  shutdown_timeout: 4s,
  queues_new_callers: false,  // or a robot would wait behind stations that are waiting for the disk
}

// The listener's own limit on connections takes no account of the data.
pub fn options(connections_that_fit: Int) -> listener.Options {
  if connections_that_fit >= usual_options.effective_max_connections() { return usual_options }
  listener.Options { ..usual_options, max_connections: connections_that_fit }
}

pub fn handle_connection(edit connection: listener.Connection) {
  loop {
    connection.mark_idle()  // A shutdown doesn't wait for a connection that is between requests.
    line = next_line(edit connection)
    if protocol.is_blank(line) { continue }

    reply = respond(line) catch e {
      match e {
        // The client may be speaking another protocol, so its later lines mustn't run as commands.
        Rejection(:unknown_command) => return connection.send("ERR unknown_command\n")
        Rejection(reason) => "ERR {reason.name}"
        Draining(drain) => "ERR draining {drain.frame}"
        tasks.CancelReason(_) => "ERR not_saved"
        error.Error(failure) => {
          quiet_log.Refusals.add(failure)
          "ERR {store_failure_word(failure)}"
        }
      }
    }

    send_now(edit connection, reply) catch :aborted {}  // `next_line` will end the connection.
  }
}

// A client that hangs up without waiting for its replies aborts the connection. The requests that
// have been received by then are still run.
fn next_line(edit connection: listener.Connection) -> List<u8> {
  connection.read_line(max_line_size) catch :aborted {
    size = connection.buffered().first_items(max_line_size + 1).find('\n')
      else fail listener.EndReason.aborted
    line = copy connection.buffered()[..size]
    connection.skip(size + 1)
    line
  }
}

// `send` would hold the reply back behind the next request, which may wait for the disk.
fn send_now(edit connection: listener.Connection, reply: Str) {
  connection.send("{reply}\n")
  connection.flush()
}

pub fn send_goodbye(socket: net.Conn, reason: listener.EndReason) {
  match reason {
    :full => _ = Net.write(socket, "ERR busy\n")
    :too_long => _ = Net.write(socket, "ERR line_too_long\n")
    :draining | :idle | :stopped(_) | :closed | :aborted => {}
  }
}

fn respond(line: [u8]) -> Text {
  match protocol.parse(line) {
    :command(command) => reply_without_disk(Saved.state(), command) else apply_in_turn(command)
    :query(query) => queries.answer(Saved.state(), query)
  }
}

// Answers or refuses the command, unless it has something to save.
fn reply_without_disk(state: State, command: Command) -> Text? {
  // This has to overrule any earlier one that's still being saved, or that may have been.
  if command is :drain(frame) | :undrain(frame) and state.is_queued(frame) {
    if not DrainChanges.are_settled() { return none }
  }

  if commands.reply_without_change(state, command) is some(reply) { return reply }
  state.check_limits(commands.check(state, command))
  memory.check_room(state, command)
  none
}

fn apply_in_turn(command: Command) -> Text {
  if command.is_from_station() {
    semaphore.with_permit(StationTurns, () => saver.submit(command))
  } else if command is :open(_, frames) and frames.size > 1 {
    semaphore.with_permit(OpenTurns, () => saver.submit(command))
  } else if command is :drain(_) | :undrain(_) {
    number = DrainChanges.begin()
    reply = saver.submit(command)
    DrainChanges.confirm(number)
    reply
  } else {
    saver.submit(command)
  }
}

fn store_failure_word(failure: error.Error) -> Str {
  if not failure.had_no_effect() { return "maybe_saved" }
  if failure.status == 507 { "full" } else { "not_saved" }
}
