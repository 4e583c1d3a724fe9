// The stored tables and their limits. Only this module's parts can change them.
part backstop, drains, frames, recalibrations, runs, soundness

import server/saved_state
import server/store
import ./names { base, Name, RunId, Version }
import ./poses { Pose }
import ./rejection { Draining, Rejection }
import ./room
import ./sets { Entries, Entry }

const max_frames = 10_000
const max_open_runs = 1_000
const max_holds = 250_000
const max_depth = 64

// How many steps a frame is from the base.
type Depth = Int where 0 <= it <= max_depth

// The versions after `current`, up to and including `latest`, are the queued recalibrations.
//
// A drain is marked on the leader of the frames that it covers. It has no row of its own, since the
// store refuses any change that adds one when memory is full, even after `allow_when_full`.
pub data Frame {
  parent: Name,
  depth: Depth,
  current: Version = 1,
  latest: Version = 1,
  leads_drain: Bool = false,
} where current <= latest

// One version of one frame.
pub data Stamp { frame: Name, version: Version }

pub data Run { program: Name }

// A hold says that a run uses a frame's current version. All that it says is in its key.
data Hold {}
type HoldKey = (Name, RunId)
data HoldIndexes { run: store.Index<RunId> }

HoldIndexes is store.Indexes<HoldKey, Hold> {
  fn add_keys(edit self, key: HoldKey, _hold: Hold) { @run.add(key.1) }
}

// Frames that are tied have one of their number as their leader, and each of the others has a row
// that names it. A frame with no row is its own leader, whether or not any others follow it.
data Tie { leader: Name }
data TieIndexes { leader: store.Index<Name> }

TieIndexes is store.Indexes<Name, Tie> {
  fn add_keys(edit self, _name: Name, tie: Tie) { @leader.add(tie.leader) }
}

pub type State {
  pub readonly frames: store.Table<Name, Frame> = store.Table(max_rows: max_frames),

  // Each version of each frame, relative to the parent that it had then. A removed frame's versions
  // stay, so that their numbers are never given to other poses.
  pub readonly calibrations: store.Table<(Name, Int), Pose> = store.Table(),

  pub readonly runs: store.Table<RunId, Run> = store.Table(max_rows: max_open_runs),  // open ones
  pub readonly runs_opened: Int = 0,
  holds: store.Table<HoldKey, Hold, store.InMemory, HoldIndexes> = store.Table(max_rows: max_holds),
  ties: store.Table<Name, Tie, store.InMemory, TieIndexes> = store.Table(),

  // Only data folders from older builds have rows here. See "How a drain is stored" in drains.stet.
  legacy_drains: store.Table<Name, LegacyDrain> = store.Table(),
}

pub State is store.Tables { legacy_drains as "drains" }

pub fn State.new() -> State { State {} }

pub const database = saved_state.Database<State>.new()

// ## Limits

// The rows that a command adds to the tables that have a limit.
pub data Growth { frames: Int = 0, runs: Int = 0, holds: Int = 0 }

// The store enforces the same limits, but only once the disk has given the change its turn.
pub fn State.check_limits(self, growth: Growth) {
  if @frames.size() + growth.frames > max_frames { fail room.full("the table of frames is full") }
  if @runs.size() + growth.runs > max_open_runs { fail room.full("the table of open runs is full") }
  if @holds.size() + growth.holds > max_holds { fail room.full("the table of uses is full") }
}
