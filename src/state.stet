// The stored tables, and the only functions that change them.
part backstop, drains, recalibrations, soundness

import server/saved_state
import server/store
import ./names { base, Name, RunId, Version }
import ./poses { Pose }
import ./rejection { Draining, Rejection }
import ./room
import ./sets { Entries, Entry }

const max_frames = 10_000
const max_open_runs = 1_000
const max_holds = 250_000
const max_depth = 64

// How many steps a frame is from the base.
type Depth = Int where 0 <= it <= max_depth

// The versions after `current`, up to and including `latest`, are the queued recalibrations.
//
// A drain is marked on the leader of the frames that it covers. It has no row of its own, since the
// store refuses any change that adds one when memory is full, even after `allow_when_full`.
pub data Frame {
  parent: Name,
  depth: Depth,
  current: Version = 1,
  latest: Version = 1,
  leads_drain: Bool = false,
} where current <= latest

// One version of one frame.
pub data Stamp { frame: Name, version: Version }

pub data Run { program: Name }

// A hold says that a run uses a frame's current version. All that it says is in its key.
data Hold {}
type HoldKey = (Name, RunId)
data HoldIndexes { run: store.Index<RunId> }

HoldIndexes is store.Indexes<HoldKey, Hold> {
  fn add_keys(edit self, key: HoldKey, _hold: Hold) { @run.add(key.1) }
}

// Frames that are tied have one of their number as their leader, and each of the others has a row
// that names it. A frame with no row is its own leader, whether or not any others follow it.
data Tie { leader: Name }
data TieIndexes { leader: store.Index<Name> }

TieIndexes is store.Indexes<Name, Tie> {
  fn add_keys(edit self, _name: Name, tie: Tie) { @leader.add(tie.leader) }
}

// Earlier builds kept a drain as a row under its leader's name. Those count until they end.
data Drain {}

pub type State {
  pub readonly frames: store.Table<Name, Frame> = store.Table(max_rows: max_frames),

  // Each version of each frame, relative to the parent that it had then. A removed frame's versions
  // stay, so that their numbers are never given to other poses.
  pub readonly calibrations: store.Table<(Name, Int), Pose> = store.Table(),

  pub readonly runs: store.Table<RunId, Run> = store.Table(max_rows: max_open_runs),  // open ones
  pub readonly runs_opened: Int = 0,
  holds: store.Table<HoldKey, Hold, store.InMemory, HoldIndexes> = store.Table(max_rows: max_holds),
  ties: store.Table<Name, Tie, store.InMemory, TieIndexes> = store.Table(),
  drains: store.Table<Name, Drain> = store.Table(),
}

pub State is store.Tables

pub fn State.new() -> State { State {} }

pub const database = saved_state.Database<State>.new()

pub fn State.is_queued(self, name: Name) -> Bool {
  @frames.get(name) is some(frame) and frame.current < frame.latest
}

// ## Frames

pub spec fn State.is_known(self, name: Name) -> Bool {
  name == base or @frames.row(name) is not none
}

// Returns none if there's no such frame.
fn State.depth_of(self, name: Name) -> Depth? {
  if name == base { 0 } else { @frames.get(name)?.depth }
}

pub fn State.frame(self, name: Name) -> Frame {
  if name == base { fail Rejection.base_is_fixed }
  @frames.get(name) else fail Rejection.no_such_frame
}

// Returns the newest version that this name has had, even if it's been removed since, or else 0.
fn State.last_version(self, name: Name) -> Int {
  claim if @has_every_pose() { result >= 0 and @has_versions_up_to(name, result) }

  newest = @calibrations.all().under(name).reversed().limit(1).keys()
  (_, last) = newest.first() else return 0
  prove @has_version(name, last)
  prove every version: Int {
    if @has_version(name, version) { version <= last }
  }

  last
}

// Fails if the frame can't be defined.
pub fn State.depth_of_new_frame(self, name: Name, parent: Name) -> Depth {
  if name == base or @frames.has(name) { fail Rejection.frame_exists }
  parent_depth = @depth_of(parent) else fail Rejection.no_such_frame
  Depth.of(parent_depth + 1) else fail Rejection.too_deep
}

// A name that was removed goes on from its last version, so that a stamp never has two meanings.
pub fn State.define_frame(edit self, name: Name, parent: Name, pose: Pose) {
  claim if succeeds {
    @frames.row(name) is some(frame)
      and frame.parent == parent
      and frame.current == frame.latest
      and identical(@calibrations.row((name, frame.latest)), some(pose))
      and if (old self).has_every_pose() { (old self).has_versions_up_to(name, frame.latest - 1) }
  }

  depth = @depth_of_new_frame(name, parent)
  version = @last_version(name) + 1

  // So neither `insert` can panic.
  prove if @has_every_pose() {
    @frames.row(name) is none and @calibrations.row((name, version)) is none
  }

  @frames.insert(name, Frame { parent, depth, current: version, latest: version })
  @calibrations.insert((name, version), pose)
}

// Says that some frame is mounted directly on this one.
pub spec fn State.is_parent(self, name: Name) -> Bool {
  any child: Name { @frames.row(child)?.parent == name }
}

// Removals are rare, so this reads every frame, and the other commands have no index to keep up.
fn State.has_children(self, name: Name) -> Bool {
  claim result == @is_parent(name)

  @frames.all().any(row => row.read(frame => frame.parent == name))
}

pub fn State.check_removable(self, name: Name) {
  _ = @frame(name)
  if @has_children(name) { fail Rejection.has_children }
  if @is_in_use(name) or @is_queued(name) { fail Rejection.in_use }
}

// A frame with no queue has no tie or drain either, so its own row is all that has to go.
pub fn State.remove_frame(edit self, name: Name) {
  claim if fails { identical(self, old self) }

  @check_removable(name)
  @frames.remove(name)
}

// The current versions of a frame, its parent, and so on. It stops at a parent that's no nearer the
// base, which a rooted state doesn't have.
pub spec fn lineage(frames: store.Table<Name, Frame>, name: Name) -> [Stamp] {
  decreases frames.row(name)?.depth else 0
  claim result.size <= (frames.row(name)?.depth else 0) + 1
  claim every stamp in result { frames.row(stamp.frame)?.current == stamp.version }

  frame = frames.row(name) else return []
  stamp = Stamp { frame: name, version: frame.current }
  if (frames.row(frame.parent)?.depth else 0) >= frame.depth { return [stamp] }
  [stamp] + lineage(frames, frame.parent)
}

pub proof fn depth_is_length_of_lineage(state: State, name: Name) {
  require state.is_rooted()
  decreases state.frames.row(name)?.depth else 0
  claim lineage(state.frames, name).size == (state.frames.row(name)?.depth else 0)

  if state.frames.row(name) is some(frame) { depth_is_length_of_lineage(state, frame.parent) }
}

// Says that `link` is the frame `name`, or one that it's mounted on.
pub spec fn is_in_lineage(state: State, name: Name, link: Name) -> Bool {
  any stamp in lineage(state.frames, name) { stamp.frame == link }
}

// Says that `chain` has the current versions of `first`, its parent and so on, up to just before
// `end`.
spec fn State.leads_to(self, first: Name, chain: [Stamp], end: Name) -> Bool {
  first == (chain.first()?.frame else end) and every i in 0..chain.size {
    @frames.row(chain[i].frame) is some(frame)
      and chain[i].version == frame.current
      and frame.parent == if i + 1 < chain.size { chain[i + 1].frame } else { end }
  }
}

// Returns the current versions of a frame, its parent, and so on up to the base, which is left out.
pub fn State.chain(self, name: Name) -> List<Stamp> {
  claim succeeds == @is_known(name)
  claim if succeeds { @leads_to(name, result, base) }
  claim if succeeds and @is_rooted() { result == lineage(@frames, name) }

  if @depth_of(name) is none { fail Rejection.no_such_frame }

  var chain = List<Stamp>(), next = name
  while next != base {
    invariant @leads_to(name, chain, next)
    invariant if @is_rooted() { chain + lineage(@frames, next) == lineage(@frames, name) }
    invariant if @is_rooted() {
      chain.size + (@frames.row(next)?.depth else 0) == (@frames.row(name)?.depth else 0)
    }

    // So the lookup below can't panic, and the walk ends.
    prove if @is_rooted() { @frames.row(next) is not none and chain.size < max_depth }

    frame = @frames.get(next) else panic("a frame's parent outlasts it")
    chain.push(Stamp { frame: next, version: frame.current })
    next = frame.parent
  }

  chain
}

pub spec fn State.has_pose(self, stamp: Stamp) -> Bool {
  @calibrations.row((stamp.frame, stamp.version)) is not none
}

// Returns the pose of that version, relative to the frame's parent.
pub fn State.pose(self, stamp: Stamp) -> Pose {
  proved require if @has_every_pose() { @has_pose(stamp) }

  @calibrations.get((stamp.frame, stamp.version)) else panic("every version is kept")
}

// ## Runs

// Opens a run that holds these frames, and all that they're mounted on.
pub fn State.open_run(edit self, program: Name, names: [Name]) -> RunId {
  claim if succeeds {
    not (old self).has_issued(result) and @runs.row(result)?.program == program
  }

  stamps = @chains_for_new_run(names)
  @runs_opened += 1
  run = RunId(@runs_opened)

  // So `insert` can't panic.
  prove if (old self).open_runs_are_counted() { @runs.row(run) is none }
  @runs.insert(run, Run { program })
  @hold_each(run, stamps)
  run
}

pub fn State.check_open(self, run: RunId) {
  if not @runs.has(run) { fail Rejection.no_such_run }
}

// Returns the frame's chain, and has the run hold all of it, since a frame moves when its parent
// does.
pub fn State.use_frame(edit self, run: RunId, name: Name) -> List<Stamp> {
  claim if succeeds { @runs.row(run) is not none and @is_known(name) }
  claim if @is_rooted() and @has_sound_ties() {
    succeeds == (@runs.row(run) is not none and @is_known(name) and (old self).admits(run, name))
  }

  claim if succeeds {
    @leads_to(name, result, base) and every stamp in result { @has_hold(run, stamp.frame) }
  }

  claim if succeeds and @is_rooted() { result == lineage(@frames, name) }
  claim if succeeds {
    every other: RunId, link: Name {
      is_asked_for = other == run and any stamp in result { stamp.frame == link }
      @has_hold(other, link) == ((old self).has_hold(other, link) or is_asked_for)
    }
  }

  chain = @chain_for_run(run, name)
  @hold_each(run, chain)
  chain
}

// Says that the run is open, and already holds the frame and all that it's mounted on.
pub spec fn State.has_served(self, run: RunId, name: Name) -> Bool {
  @runs.row(run) is not none
    and @is_known(name)
    and every stamp in lineage(@frames, name) { @has_hold(run, stamp.frame) }
}

// Returns the frame's chain, if `use_frame` would succeed and have no hold to add.
pub fn State.held_chain(self, run: RunId, name: Name) -> List<Stamp>? {
  claim if @is_rooted() { (result is not none) == @has_served(run, name) }
  claim if @is_rooted() and result is some(chain) { chain == lineage(@frames, name) }

  if not @runs.has(run) { return none }
  chain = @chain(name) catch _ { return none }  // It only fails if there's no such frame.
  if chain.all(stamp => @holds.has((stamp.frame, run))) { chain } else { none }
}

pub fn State.close_run(edit self, run: RunId) {
  claim succeeds == (old @runs.row(run) is not none)
  claim if succeeds { @runs.row(run) is none }
  claim if succeeds {
    every name: Name, other: RunId {
      @has_hold(other, name) == (other != run and (old self).has_hold(other, name))
    }
  }

  claim runs_keep_their_frames(old self, self)
  claim if (old self).has_sound_ties() { @has_sound_ties() and ties_move_together(old self, self) }
  claim if (old self).has_sound_ties() and (old self).waits_only_for_runs() {
    @waits_only_for_runs()
  }

  claim if (old self).has_sound_ties() and (old self).has_sound_drains() {
    @has_sound_drains() and drains_follow_queues(old self, self)
  }

  @check_open(run)
  @runs.remove(run)
  keys = @holds.all_with_key(it => it.run, run).keys()
  prove every key in keys { key.1 == run and (old self).has_hold(run, key.0) }
  prove every name: Name {
    if @has_hold(run, name) { keys.has((name, run)) }
  }

  var leaders = Set<Name>()
  for key in keys {
    invariant every name: Name, other: RunId {
      if other != run { @has_hold(other, name) == (old self).has_hold(other, name) }
    }

    invariant every name: Name {
      if (old self).has_hold(run, name) and not @has_hold(run, name) and @has_queue(name) {
        leaders.has(@leader(name))
      }
    }

    invariant if @has_sound_ties() {
      every name in leaders { @ties.row(name) is none and @has_queue(name) }
    }

    @holds.remove(key)
    if @is_queued(key.0) { leaders.add(@leader_of(key.0)) }
  }

  spec released = self
  for leader in leaders {
    invariant runs_keep_their_frames(released, self)
    invariant if released.has_sound_ties() {
      @has_sound_ties() and every name: Name {
        if leaders.has(released.leader(name))
            and not _rest.has(released.leader(name))
            and not released.is_blocked(name) {
          not @has_queue(name) and @ties.row(name) is none
        } else {
          @frames.row(name) == released.frames.row(name)
            and @ties.row(name) == released.ties.row(name)
        }
      }
    }

    invariant if released.has_sound_ties() and released.has_sound_drains() {
      @has_sound_drains() and drains_follow_queues(released, self)
    }

    // So `apply_queues_if_unused` can't panic.
    prove if released.has_sound_ties() { @frames.row(leader) is not none }
    @apply_queues_if_unused(leader)
  }
}

// ## Holds

fn State.hold_each(edit self, run: RunId, stamps: [Stamp]) {
  claim identical(self, State { ..old self, holds: @holds })
  claim every other: RunId, name: Name {
    is_asked_for = other == run and any stamp in stamps { stamp.frame == name }
    @has_hold(other, name) == ((old self).has_hold(other, name) or is_asked_for)
  }

  for stamp in stamps {
    if not @holds.has((stamp.frame, run)) { @holds.insert((stamp.frame, run), Hold {}) }
  }
}

fn State.is_in_use(self, name: Name) -> Bool {
  claim result == @is_held(name)

  @holds.count_under(name) > 0
}

// Returns the frames that a run holds, in order of name.
pub fn State.frames_held_by(self, run: RunId, after: Name?, limit: Int) -> List<Name> {
  start = after.map(name => (name, run))
  @holds.all_with_key(it => it.run, run).after(start).limit(limit).keys().map(key => key.0)
}

pub fn State.count_frames_held_by(self, run: RunId) -> Int {
  claim (result == 0) == every name: Name { not @has_hold(run, name) }

  @holds.count_by(it => it.run, run)
}

// Returns the runs that hold a frame, oldest first.
fn State.runs_holding(self, frame: Name) -> List<RunId> {
  claim every run: RunId { result.has(run) == @has_hold(run, frame) }

  @holds.all().under(frame).keys().map(key => key.1)
}

pub fn State.count_runs_holding(self, frame: Name) -> Int { @holds.count_under(frame) }

// ## Limits

// The rows that a command adds to the tables that have a limit.
pub data Growth { frames: Int = 0, runs: Int = 0, holds: Int = 0 }

// The store enforces the same limits, but only once the disk has given the change its turn.
pub fn State.check_limits(self, growth: Growth) {
  if @frames.size() + growth.frames > max_frames { fail room.full("the table of frames is full") }

  if @runs.size() + growth.runs > max_open_runs { fail room.full("the table of open runs is full") }

  if @holds.size() + growth.holds > max_holds { fail room.full("the table of uses is full") }
}

// Returns how many different frames among these the run doesn't hold yet.
pub fn State.count_new_holds(self, run: RunId, stamps: [Stamp]) -> Int {
  Set.of(stamps.map(stamp => stamp.frame)).count(name => not @holds.has((name, run)))
}

// ## Memory

// Closing a run copies the parts of the tables that it changes, and logs each row. The largest runs
// were measured at about 1,500 bytes for each frame. A run's holds lie among the others', so those
// may all be copied too.
const closing_bytes_per_frame = 2_048
const closing_bytes_per_hold = 128

// Returns enough memory to close any one run.
pub fn State.bytes_to_close_a_run(self) -> Int {
  @frames.size() * closing_bytes_per_frame + @holds.size() * closing_bytes_per_hold
}

// Returns the most frames that closing one of the open runs could change.
pub fn State.max_frames_in_a_close(self) -> Int {
  most_held = @runs.all().map(row => @count_frames_held_by(row.key())).max() else 0
  min(most_held + @ties.size(), @frames.size())
}

pub fn State.count_holds(self) -> Int { @holds.size() }
