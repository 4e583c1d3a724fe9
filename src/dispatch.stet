// A command's way from its connection to the store.
//
// 1. It's answered at once if it asks for what's already so.
// 2. It's refused at once if it isn't valid, would go over a limit or finds the memory full.
//    Stations find it full first, then OPEN and GET, and never CLOSE, DRAIN or UNDRAIN (`room.of`).
// 3. Otherwise it waits for its turn, and src/saver.stet applies it and replies once it's on disk.
//
// The first two go by what has been saved, so they never wait for the disk. Other changes may be
// saved while a command waits, so the saver can still refuse it for any of the same reasons.
import semaphore
import ./commands
import ./memory
import ./names { Name }
import ./protocol { Command }
import ./room
import ./saver { Saved }
import ./state { State }

// Returns the reply.
pub fn run(command: Command) -> Text {
  if command is :drain(frame) | :undrain(frame) { return run_drain_change(command, frame) }
  reply_without_disk(Saved.state(), command) else save_in_turn(command)
}

// Answers or refuses the command, unless it has something to save.
fn reply_without_disk(state: State, command: Command) -> Text? {
  if commands.reply_without_change(state, command) is some(reply) { return reply }
  state.check_limits(commands.check(state, command))
  memory.check_room(state, command)
  none
}

// ## Turns

// A check of the memory misses the changes that are still being saved, so stations take turns.
pub locked port StationTurns = semaphore.Semaphore

// So do the OPENs that name several frames, since one can add as many holds as 64 GETs.
pub const max_large_opens = 4
pub locked port OpenTurns = semaphore.Semaphore

fn save_in_turn(command: Command) -> Text {
  if room.of(command) is :for_stations {
    semaphore.with_permit(StationTurns, () => saver.submit(command))
  } else if command is :open(_, frames) and frames.size > 1 {
    semaphore.with_permit(OpenTurns, () => saver.submit(command))
  } else {
    saver.submit(command)
  }
}

// ## DRAIN and UNDRAIN

// An earlier DRAIN or UNDRAIN that's unconfirmed may still be on its way to the disk. This one has
// to overrule it, so then it's saved even if it seems to change nothing.
fn run_drain_change(command: Command, frame: Name) -> Text {
  state = Saved.state()
  may_overrule = state.is_queued(frame) and not DrainChanges.are_settled()
  if not may_overrule and reply_without_disk(state, command) is some(early) { return early }

  number = DrainChanges.begin()
  reply = save_in_turn(command)
  DrainChanges.confirm(number)
  reply
}

// Numbers the DRAINs and UNDRAINs that go to the store, to tell whether the latest is confirmed.
pub locked port DrainChanges = Progress { begin, confirm, are_settled }
default DrainChanges = Progress {}

type Progress { begun: Int = 0, confirmed: Int = 0 }

fn Progress.begin(edit self) -> Int {
  @begun += 1
  @begun
}

fn Progress.confirm(edit self, number: Int) { @confirmed = max(@confirmed, number) }

fn Progress.are_settled(self) -> Bool { @confirmed == @begun }
