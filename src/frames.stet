// Defines, removes and looks up frames.
part of state

pub spec fn State.is_known(self, name: Name) -> Bool {
  name == base or @frames.row(name) is not none
}

// Returns none if there's no such frame.
fn State.depth_of(self, name: Name) -> Depth? {
  if name == base { 0 } else { @frames.get(name)?.depth }
}

pub fn State.frame(self, name: Name) -> Frame {
  if name == base { fail Rejection.base_is_fixed }
  @frames.get(name) else fail Rejection.no_such_frame
}

// ## Defining and removing

// Returns the newest version that this name has had, even if it's been removed since, or else 0.
fn State.last_version(self, name: Name) -> Int {
  claim if @has_every_pose() { result >= 0 and @has_versions_up_to(name, result) }

  newest = @calibrations.all().under(name).reversed().limit(1).keys()
  (_, last) = newest.first() else return 0
  prove @has_version(name, last)
  prove every version: Int {
    if @has_version(name, version) { version <= last }
  }

  last
}

// Fails if the frame can't be defined.
pub fn State.depth_of_new_frame(self, name: Name, parent: Name) -> Depth {
  if name == base or @frames.has(name) { fail Rejection.frame_exists }
  parent_depth = @depth_of(parent) else fail Rejection.no_such_frame
  Depth.of(parent_depth + 1) else fail Rejection.too_deep
}

// A name that was removed goes on from its last version, so that a stamp never has two meanings.
pub fn State.define_frame(edit self, name: Name, parent: Name, pose: Pose) {
  claim if succeeds {
    @frames.row(name) is some(frame)
      and frame.parent == parent
      and frame.current == frame.latest
      and identical(@calibrations.row((name, frame.latest)), some(pose))
      and if (old self).has_every_pose() { (old self).has_versions_up_to(name, frame.latest - 1) }
  }

  depth = @depth_of_new_frame(name, parent)
  version = @last_version(name) + 1

  // So neither `insert` can panic.
  prove if @has_every_pose() {
    @frames.row(name) is none and @calibrations.row((name, version)) is none
  }

  @frames.insert(name, Frame { parent, depth, current: version, latest: version })
  @calibrations.insert((name, version), pose)
}

// Says that some frame is mounted directly on this one.
pub spec fn State.is_parent(self, name: Name) -> Bool {
  any child: Name { @frames.row(child)?.parent == name }
}

// Removals are rare, so this reads every frame, and the other commands have no index to keep up.
fn State.has_children(self, name: Name) -> Bool {
  claim result == @is_parent(name)

  @frames.all().any(row => row.read(frame => frame.parent == name))
}

pub fn State.check_removable(self, name: Name) {
  _ = @frame(name)
  if @has_children(name) { fail Rejection.has_children }
  if @is_in_use(name) or @is_queued(name) { fail Rejection.in_use }
}

// A frame with no queue has no tie or drain either, so its own row is all that has to go.
pub fn State.remove_frame(edit self, name: Name) {
  claim if fails { identical(self, old self) }

  @check_removable(name)
  @frames.remove(name)
}

// ## Parent chains

// The current versions of a frame, its parent, and so on. It stops at a parent that's no nearer the
// base, which a rooted state doesn't have.
pub spec fn lineage(frames: store.Table<Name, Frame>, name: Name) -> [Stamp] {
  decreases frames.row(name)?.depth else 0
  claim result.size <= (frames.row(name)?.depth else 0) + 1
  claim every stamp in result { frames.row(stamp.frame)?.current == stamp.version }

  frame = frames.row(name) else return []
  stamp = Stamp { frame: name, version: frame.current }
  if (frames.row(frame.parent)?.depth else 0) >= frame.depth { return [stamp] }
  [stamp] + lineage(frames, frame.parent)
}

pub proof fn depth_is_length_of_lineage(state: State, name: Name) {
  require state.is_rooted()
  decreases state.frames.row(name)?.depth else 0
  claim lineage(state.frames, name).size == (state.frames.row(name)?.depth else 0)

  if state.frames.row(name) is some(frame) { depth_is_length_of_lineage(state, frame.parent) }
}

// Says that `link` is the frame `name`, or one that it's mounted on.
pub spec fn is_in_lineage(state: State, name: Name, link: Name) -> Bool {
  any stamp in lineage(state.frames, name) { stamp.frame == link }
}

// Says that `chain` has the current versions of `first`, its parent and so on, up to just before
// `end`.
spec fn State.leads_to(self, first: Name, chain: [Stamp], end: Name) -> Bool {
  first == (chain.first()?.frame else end) and every i in 0..chain.size {
    @frames.row(chain[i].frame) is some(frame)
      and chain[i].version == frame.current
      and frame.parent == if i + 1 < chain.size { chain[i + 1].frame } else { end }
  }
}

// Returns the current versions of a frame, its parent, and so on up to the base, which is left out.
pub fn State.chain(self, name: Name) -> List<Stamp> {
  claim succeeds == @is_known(name)
  claim if succeeds { @leads_to(name, result, base) }
  claim if succeeds and @is_rooted() { result == lineage(@frames, name) }

  if @depth_of(name) is none { fail Rejection.no_such_frame }

  var chain = List<Stamp>(), next = name
  while next != base {
    invariant @leads_to(name, chain, next)
    invariant if @is_rooted() { chain + lineage(@frames, next) == lineage(@frames, name) }
    invariant if @is_rooted() {
      chain.size + (@frames.row(next)?.depth else 0) == (@frames.row(name)?.depth else 0)
    }

    // So the lookup below can't panic, and the walk ends.
    prove if @is_rooted() { @frames.row(next) is not none and chain.size < max_depth }

    frame = @frames.get(next) else panic("a frame's parent outlasts it")
    chain.push(Stamp { frame: next, version: frame.current })
    next = frame.parent
  }

  chain
}

pub spec fn State.has_pose(self, stamp: Stamp) -> Bool {
  @calibrations.row((stamp.frame, stamp.version)) is not none
}

// Returns the pose of that version, relative to the frame's parent.
pub fn State.pose(self, stamp: Stamp) -> Pose {
  proved require if @has_every_pose() { @has_pose(stamp) }

  @calibrations.get((stamp.frame, stamp.version)) else panic("every version is kept")
}
