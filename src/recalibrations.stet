// Queues recalibrations, ties the frames of a set, and has them take effect.
part of state

// ## Recalibrations

pub fn State.is_queued(self, name: Name) -> Bool {
  @frames.get(name) is some(frame) and frame.current < frame.latest
}

// Queues a new pose for a frame, and returns its version. If no run uses the frame or one that's
// tied to it, that version is current at once.
pub fn State.recalibrate(edit self, name: Name, pose: Pose) -> Version {
  claim succeeds == (name != base and old @frames.row(name) is not none)
  claim if succeeds and (old self).has_sound_ties() {
    old @frames.row(name) is some(was)
      and result == was.latest + 1
      and @frames.row(name)?.latest == result
      and @frames.row(name)?.current == if @is_blocked(name) { was.current } else { result }
      and identical(@calibrations.row((name, result)), some(pose))
  }

  claim if (old self).has_sound_ties() { @has_sound_ties() and ties_move_together(old self, self) }
  claim if (old self).has_sound_ties() and (old self).waits_only_for_runs() {
    @waits_only_for_runs()
  }

  claim if (old self).has_sound_ties() and (old self).has_sound_drains() { @has_sound_drains() }
  claim if (old self).is_sound() { drains_follow_queues(old self, self) }

  version = @queue(name, pose)
  @apply_queues_if_unused(name)
  version
}

// Queues a new pose for each frame, ties the frames, and returns their new versions in order. If no
// run uses any frame that's then tied to them, those versions are current at once.
pub fn State.recalibrate_set(edit self, entries: Entries) -> List<Stamp> {
  claim succeeds
    == every entry in entries { entry.frame != base and (old self).is_known(entry.frame) }
  claim if fails { identical(self, old self) }
  claim only_frames_differ(State { ..old self, calibrations: @calibrations, ties: @ties }, self)

  claim if succeeds { result == newest_stamps(self, entries) }
  claim if succeeds { has_added_versions(old self, self, entries) }
  claim if succeeds and (old self).has_sound_ties() { took_set(old self, self, entries) }

  claim runs_keep_their_frames(old self, self)
  claim queues_move_whole(old self, self)
  claim if (old self).has_sound_ties() { @has_sound_ties() and ties_move_together(old self, self) }
  claim if (old self).has_sound_ties() and (old self).waits_only_for_runs() {
    @waits_only_for_runs()
  }

  claim if (old self).has_sound_ties() and (old self).has_sound_drains() { @has_sound_drains() }
  claim if succeeds and (old self).is_sound() { set_widens_drains(old self, self, entries) }

  for entry in entries { _ = @frame(entry.frame) }  // A bad set fails before it changes anything.

  stamps = @queue_each(entries)
  prove every entry in entries { @has_queue(entry.frame) }
  prove if (old self).has_sound_ties() { @has_sound_ties() }
  @tie_each(entries)
  spec first = entries[0].frame
  prove (old self).joins_set(entries, first)
  prove if (old self).has_sound_ties() {
    every name: Name {
      @are_tied(first, name) == (old self).joins_set(entries, name)
    }
  }

  prove if (old self).has_sound_ties() {
    @is_blocked(first) == any entry in entries { (old self).is_blocked(entry.frame) }
  }

  prove has_same_currents(old self, self)
  prove if (old self).is_sound() {
    @has_sound_drains() and set_widens_drains(old self, self, entries)
  }

  @apply_queues_if_unused(entries[0].frame)
  stamps
}

// Says that the set has an entry for this frame.
pub spec fn is_in_set(entries: [Entry], name: Name) -> Bool {
  any entry in entries { entry.frame == name }
}

// Says that the frame is in the set, or was already tied to one that is.
pub spec fn State.joins_set(self, entries: [Entry], name: Name) -> Bool {
  any entry in entries { @are_tied(entry.frame, name) }
}

pub spec fn newest_stamps(state: State, entries: [Entry]) -> [Stamp] {
  entries.map(entry => Stamp {
    frame: entry.frame,
    version: state.frames.row(entry.frame)?.latest else 1,
  })
}

pub spec fn has_newest_poses(state: State, entries: [Entry]) -> Bool {
  every entry in entries {
    state.frames.row(entry.frame) is some(frame)
      and identical(state.calibrations.row((entry.frame, frame.latest)), some(entry.pose))
  }
}

// If a run blocks any of the set's frames, nothing moves, and all that join the set are tied.
// Otherwise all of their queues take effect, and they have no ties left. No other tie changes.
pub spec fn took_set(before: State, after: State, entries: [Entry]) -> Bool {
  waits = any entry in entries { before.is_blocked(entry.frame) }
  moves_rightly = every name: Name {
    if before.joins_set(entries, name) and not waits {
      not after.has_queue(name)
    } else {
      after.frames.row(name)?.current == before.frames.row(name)?.current
    }
  }

  moves_rightly and every one: Name, other: Name {
    both_join = before.joins_set(entries, one) and before.joins_set(entries, other)
    after.are_tied(one, other)
      == if both_join { waits or one == other } else { before.are_tied(one, other) }
  }
}

fn State.queue_each(edit self, entries: Entries) -> List<Stamp> {
  proved require every entry in entries { entry.frame != base and @is_known(entry.frame) }
  claim succeeds
  claim identical(self, State { ..old self, frames: @frames, calibrations: @calibrations })
  claim if succeeds { result == newest_stamps(self, entries) }
  claim has_added_versions(old self, self, entries) and has_same_currents(old self, self)
  claim every name: Name { @has_drain_mark(name) == (old self).has_drain_mark(name) }

  var stamps = List<Stamp>()
  for done, entry in entries {
    invariant has_added_versions(old self, self, entries[..done])
    invariant stamps.size == done and every i in 0..done {
      stamps[i].frame == entries[i].frame
        and @frames.row(entries[i].frame)?.latest == stamps[i].version
    }

    stamps.push(Stamp { frame: entry.frame, version: @queue(entry.frame, entry.pose) })
  }

  stamps
}

// Each entry's pose has been saved as its frame's next version, and nothing else has.
spec fn has_added_versions(before: State, after: State, entries: [Entry]) -> Bool {
  versions_are_added = every name: Name {
    if before.frames.row(name) is some(was) {
      after.frames.row(name) is some(now)
        and now.parent == was.parent
        and now.depth == was.depth
        and now.current >= was.current
        and now.latest == was.latest + Int(is_in_set(entries, name))
    } else {
      after.frames.row(name) is none and every version: Int {
        after.has_version(name, version) == before.has_version(name, version)
      }
    }
  }

  versions_are_added
    and has_newest_poses(after, entries)
    and poses_are_kept(before, after)
    and if before.has_every_pose() { after.has_every_pose() }
}

spec fn has_same_currents(before: State, after: State) -> Bool {
  every name: Name {
    after.frames.row(name)?.current == before.frames.row(name)?.current
  }
}

fn State.tie_each(edit self, entries: Entries) {
  claim only_frames_differ(State { ..old self, ties: @ties }, self)
  claim only_marks_differ(old self, self)
  claim if (old self).has_sound_ties() and (every entry in entries { @has_queue(entry.frame) }) {
    @has_sound_ties() and has_tied(old self, self, entries)
  }

  claim if (old self).has_sound_ties()
      and (old self).has_sound_drains()
      and (every entry in entries { @has_queue(entry.frame) }) {
    @has_sound_drains() and set_widens_drains(old self, self, entries)
  }

  for done, entry in entries {
    invariant only_marks_differ(old self, self)
    invariant if (old self).has_sound_ties()
        and (old self).has_sound_drains()
        and (every each in entries { @has_queue(each.frame) }) {
      @has_sound_drains() and set_widens_drains(old self, self, entries[..done])
    }

    invariant if (old self).has_sound_ties()
        and (every each in entries { @has_queue(each.frame) }) {
      @has_sound_ties() and has_tied(old self, self, entries[..done])
    }

    @tie(entries[0].frame, entry.frame)
  }
}

spec fn has_tied(before: State, after: State, entries: [Entry]) -> Bool {
  every one: Name, other: Name {
    after.are_tied(one, other)
      == (before.are_tied(one, other)
        or (before.joins_set(entries, one) and before.joins_set(entries, other)))
  }
}

// Saves the pose as the frame's newest version, and returns that.
fn State.queue(edit self, name: Name, pose: Pose) -> Version {
  claim succeeds == (name != base and old @frames.row(name) is not none)

  frame = @frame(name)
  version = frame.latest + 1

  // So `insert` can't panic.
  prove if @has_every_pose() { @calibrations.row((name, version)) is none }
  @calibrations.insert((name, version), pose)
  @frames.put(name, Frame { ..frame, latest: version })
  version
}

// If no run uses the frame or one that's tied to it, all their queued versions take effect
// together, since no run can start to use one in between. Their ties and any drain then end.
fn State.apply_queues_if_unused(edit self, name: Name) {
  claim only_frames_differ(State { ..old self, ties: @ties }, self)
  claim every each: Name {
    identical(@frames.row(each), old @frames.row(each))
      or (old @frames.row(each) is some(was)
        and @frames.row(each) == Frame { ..was, current: was.latest, leads_drain: false }
        and not @is_held(each))
  }

  claim if (old self).has_sound_ties() {
    every each: Name {
      if (old self).are_tied(name, each) and not (old self).is_blocked(name) {
        not @has_queue(each) and @ties.row(each) is none
      } else {
        @frames.row(each) == old @frames.row(each) and @ties.row(each) == old @ties.row(each)
      }
    }
  }

  claim if (old self).has_sound_ties() { @has_sound_ties() }
  claim if (old self).has_sound_ties() and (old self).has_sound_drains() {
    @has_sound_drains() and drains_follow_queues(old self, self)
  }

  tied = @tied_frames(name)
  if tied.any(each => @is_in_use(each)) { return }

  leader = @leader_of(name)
  for done, each in tied {
    invariant every other: Name {
      if tied[..done].has(other) {
        not @has_queue(other) and @ties.row(other) is none
      } else {
        @frames.row(other) == old @frames.row(other) and @ties.row(other) == old @ties.row(other)
      }
    }

    // So the lookup below can't panic.
    prove if (old self).has_sound_ties() and old @frames.row(name) is not none {
      @frames.row(each) is not none
    }

    frame = @frames.get(each) else panic("a frame with a queue is never removed")
    if frame.current < frame.latest {
      // Clearing the mark here saves `mark_drain` from writing the row a second time.
      @frames.put(each, Frame { ..frame, current: frame.latest, leads_drain: false })
    }

    @ties.remove(each)
  }

  @mark_drain(leader, false)
}

// ## Ties

// Two frames are tied just when they have the same leader.
pub fn State.leader_of(self, name: Name) -> Name { @ties.get(name)?.leader else name }

fn State.count_followers(self, leader: Name) -> Int { @ties.count_by(it => it.leader, leader) }

// Returns whether any other frame is tied to this one.
fn State.is_tied(self, name: Name) -> Bool {
  claim if @has_sound_ties() and result { @has_queue(name) }

  @ties.has(name) or @count_followers(name) > 0
}

// Returns the frame, and all that are tied to it.
fn State.tied_frames(self, name: Name) -> List<Name> {
  claim result.has(@leader(name))
  claim if @has_sound_ties() {
    every other: Name { result.has(other) == @are_tied(name, other) }
  }

  leader = @leader_of(name)
  [leader] + @ties.all_with_key(it => it.leader, leader).keys()
}

// Ties two frames, along with all that are tied to either. A drain of either then covers them all.
fn State.tie(edit self, one: Name, other: Name) {
  claim only_frames_differ(State { ..old self, ties: @ties }, self)
  claim only_marks_differ(old self, self)
  claim if (old self).has_sound_ties() and @has_queue(one) and @has_queue(other) {
    @has_sound_ties()
  }

  claim if (old self).has_sound_ties() {
    every a: Name, b: Name {
      joins_a = (old self).are_tied(a, one) or (old self).are_tied(a, other)
      joins_b = (old self).are_tied(b, one) or (old self).are_tied(b, other)
      @are_tied(a, b) == ((old self).are_tied(a, b) or (joins_a and joins_b))
    }
  }

  claim if (old self).has_sound_ties()
      and (old self).has_sound_drains()
      and @has_queue(one)
      and @has_queue(other) {
    is_drained = (old self).has_drain(one) or (old self).has_drain(other)
    @has_sound_drains() and every name: Name {
      joins = (old self).are_tied(name, one) or (old self).are_tied(name, other)
      @has_drain(name) == if joins { is_drained } else { (old self).has_drain(name) }
    }
  }

  var leader = @leader_of(one), follower = @leader_of(other)
  if leader == follower { return }

  // The smaller group joins the larger, so that fewer rows are rewritten.
  if @count_followers(leader) < @count_followers(follower) { swap(edit leader, edit follower) }
  brings_drain = @is_draining(follower)
  joining = @tied_frames(follower)
  for done, name in joining {
    invariant every each: Name {
      @ties.row(each)
        == if joining[..done].has(each) { some(Tie { leader }) } else { old @ties.row(each) }
    }

    @ties.put(name, Tie { leader })
  }

  if brings_drain {
    @mark_drain(follower, false)
    @mark_drain(leader, true)
  }
}

// Returns the runs that hold the frame or one that's tied to it, once each and oldest first.
pub fn State.runs_blocking(self, name: Name) -> List<RunId> {
  claim if @has_sound_ties() {
    every run: RunId { result.has(run) == @blocks(run, name) }
  }

  claim every i in 1..result.size { Int(result[i - 1]) < Int(result[i]) }

  var runs = Set<RunId>()
  tied = @tied_frames(name)
  for done, each in tied {
    invariant every run: RunId {
      runs.has(run) == any i in 0..done { @has_hold(run, tied[i]) }
    }

    runs.extend(@runs_holding(each))
  }

  runs.keys().sorted()
}
