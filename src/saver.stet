// Saves changes. On a slow disk the store stops its core for seconds, and holds its lock meanwhile.
// So it has a core to itself, and connections reach it only through the two ports here.
import error
import tasks
import server/mailbox
import server/rules
import ./commands
import ./memory
import ./protocol { Command }
import ./rejection { Draining, Rejection }
import ./room
import ./state { database, Growth, State }

pub type Outcome =
  | saved(reply: Text)
  | rejected(Rejection)
  | draining(Draining)
  | failed(error.Error)

pub locked port Changes = mailbox.Mailbox<Command, Outcome>

// The state that's on disk. It has every change that has been confirmed.
pub locked port Saved = Snapshot { state, replace }

pub data Snapshot { latest: Frozen<State> }

pub fn Snapshot.state(self) -> Frozen<State> { @latest }

fn Snapshot.replace(edit self, take latest: Frozen<State>) { @latest = latest }

// Has the store's core run the command, and returns the reply once the change is on disk.
pub fn submit(command: Command) -> Text {
  match mailbox.call(Changes, command) {
    :saved(reply) => reply
    :rejected(reason) => fail reason
    :draining(drain) => fail drain
    :failed(failure) => fail failure
  }
}

// ## On the store's core

// Runs until it's canceled.
pub fn serve() {
  tasks.cancel_when(
    () => mailbox.serve_each(Changes, command => save(command)),
    () => {
      // The store can still finish a change whose task was stopped before it could publish it.
      while tasks.sleep(1s) is :woke { publish() }
    },
  )
}

fn save(command: Command) -> Outcome {
  outcome = Outcome.saved(apply_and_save(command)) catch e {
    match e {
      Rejection(reason) => :rejected(reason)
      Draining(drain) => :draining(drain)
      error.Error(failure) => :failed(failure)
    }
  }

  publish()  // This comes before the reply, so that the client's next request sees its change.
  outcome
}

// Only one core calls this, and it never waits, so an older state can't replace a newer one.
fn publish() { Saved.replace(database.state()) }

// The store makes one change at a time, and discards a change that fails.
fn apply_and_save(command: Command) -> Text {
  memory.check_room(database.state(), command)  // It may have filled while the command waited.
  database.change(rules.no_caller(), (state, tx) => {
    if room.of(command) is :store_reserve { tx.allow_when_full() }
    reply = commands.apply(edit state, command)

    // The store would too, but the log would take it for another cause.
    state.check_limits(Growth {})
    reply
  })
}
