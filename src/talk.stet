// Handles one connection. A command gets its reply only once its change is safely on disk, and a
// query sees only what's on disk.
import error
import net
import semaphore
import tasks
import server/config
import server/listener
import server/rules
import ./commands
import ./protocol { Command }
import ./queries
import ./rejection { Draining, Rejection }
import ./state { database }

const max_line_size = 16_384

// A client that's waiting for the disk takes about 100 KB, so this is enough for 80 at once.
const bytes_for_busy_clients = 8 << 20

// Stations are refused this much sooner than robots are. Fifty runs that use 100 frames each were
// measured at up to 4.3 MB, and the rest is for what stations add between being checked and saved.
const bytes_for_new_runs = 8 << 20

// A check of the memory misses the changes that are still being saved, so stations take turns. This
// many of the largest sets add about 2 MB.
pub const max_station_changes = 128
pub shared port StationTurns = semaphore.Semaphore

// So do the OPENs that name several frames, since one can add as many holds as 64 GETs.
pub const max_large_opens = 4
pub shared port OpenTurns = semaphore.Semaphore

// A controller may be silent for as long as its program runs. A run outlives its connection, so a
// full server can safely drop an idle client to make room.
pub const options: listener.Options = listener.Options {
  idle_timeout: forever,
  read_timeout: 30s,
  request_read_timeout: 30s,
  evict_when_full: :any_idle,
  shutdown_timeout: 4s,
}

pub fn handle_connection(edit connection: listener.Connection) {
  loop {
    connection.mark_idle()  // A shutdown doesn't wait for a connection that is between requests.
    line = next_line(edit connection)
    reply = respond(line) catch e {
      match e {
        // The client may be speaking another protocol, so its later lines mustn't run as commands.
        Rejection(:unknown_command) => return connection.send("ERR unknown_command\n")
        Rejection(reason) => "ERR {reason.name}"
        Draining(drain) => "ERR draining {drain.frame}"
        tasks.CancelReason(_) => "ERR not_saved"
        error.Error(failure) => {
          Log.line("can't save a change: {failure}")
          "ERR {store_failure_word(failure)}"
        }
      }
    }

    send_now(edit connection, reply) catch :aborted {}  // `next_line` will end the connection.
  }
}

// A client that hangs up without waiting for its replies aborts the connection. The requests that
// have been received by then are still run.
fn next_line(edit connection: listener.Connection) -> List<u8> {
  connection.read_line(max_line_size) catch :aborted {
    size = connection.buffered().first_items(max_line_size + 1).find('\n')
      else fail listener.EndReason.aborted
    line = copy connection.buffered()[..size]
    connection.skip(size + 1)
    line
  }
}

// `send` would hold the reply back behind the next request, which may wait for the disk.
fn send_now(edit connection: listener.Connection, reply: Str) {
  connection.send("{reply}\n")
  connection.flush()
}

pub fn send_goodbye(socket: net.Conn, reason: listener.EndReason) {
  match reason {
    :full => _ = Net.write(socket, "ERR busy\n")
    :too_long => _ = Net.write(socket, "ERR line_too_long\n")
    :draining | :idle | :stopped(_) | :closed | :aborted => {}
  }
}

fn respond(line: [u8]) -> Text {
  match protocol.parse(line) {
    // A running robot mustn't depend on the disk for the frames that it already holds.
    :command(:get(run, frame)) =>
      queries.repeated_get(database.state(), run, frame) else apply_in_turn(:get(run, frame))
    :command(command) => apply_in_turn(command)
    :query(query) => queries.answer(database.state(), query)
  }
}

fn apply_in_turn(command: Command) -> Text {
  // A run that's turned away is told at once, whatever the disk is doing.
  queries.check_drains(database.state(), command)

  if is_from_station(command) {
    semaphore.with_permit(StationTurns, () => apply_and_save(command))
  } else if command is :open(_, frames) and frames.size > 1 {
    semaphore.with_permit(OpenTurns, () => apply_and_save(command))
  } else {
    apply_and_save(command)
  }
}

// The store makes one change at a time, and discards a change that fails.
fn apply_and_save(command: Command) -> Text {
  has_room = has_memory_for(command)
  database.change(rules.no_caller(), (state, tx) => {
    if command is :close(_) | :undrain(_) { tx.allow_when_full() }

    // This comes first, so that an invalid command is told why even when there's no room.
    reply = commands.apply(edit state, command)
    if not has_room {
      fail error.new(507, "memory is full, apart from what's kept for runs")
    }

    reply
  })
}

// The store would let the tables grow until there was no memory left to start a run, or to close a
// large one.
fn has_memory_for(command: Command) -> Bool {
  // Closing runs is how an operator makes room, and lets recalibrations through. A drain adds
  // one small row for a frame at most, and the room for closing a run covers that.
  if command is :close(_) | :drain(_) | :undrain(_) { return true }

  var kept = database.state().bytes_to_close_a_run() + bytes_for_busy_clients
  if is_from_station(command) { kept += bytes_for_new_runs }
  config.has_memory_for_growth(kept)
}

fn is_from_station(command: Command) -> Bool {
  match command {
    :define(_, _, _) | :remove(_) | :recalibrate(_, _) | :recalibrate_set(_) => true
    :open(_, _) | :get(_, _) | :close(_) | :drain(_) | :undrain(_) => false
  }
}

fn store_failure_word(failure: error.Error) -> Str {
  if not failure.had_no_effect() { return "maybe_saved" }
  if failure.status == 507 { "full" } else { "not_saved" }
}
