// The spec of a sound state, and of what every command is proved to keep. None of this runs. Keep
// it apart from the code that it judges, however alike they look.
part of state

// ## A sound state

// Each frame is one step further from the base than its parent, which exists.
pub spec fn State.is_rooted(self) -> Bool {
  @frames.row(base) is none and every name: Name {
    if @frames.row(name) is some(frame) {
      if frame.parent == base {
        frame.depth == 1
      } else {
        @frames.row(frame.parent) is some(parent) and frame.depth == parent.depth + 1
      }
    }
  }
}

// A recalibration is only ever queued behind a run.
pub spec fn State.waits_only_for_runs(self) -> Bool {
  every name: Name {
    if @has_queue(name) { @is_blocked(name) }
  }
}

// A leader follows no other frame, and a tie lasts only while both of its frames have a queue.
pub spec fn State.has_sound_ties(self) -> Bool {
  every name: Name {
    if @ties.row(name) is some(tie) {
      @ties.row(tie.leader) is none and @has_queue(name) and @has_queue(tie.leader)
    }
  }
}

// Only open runs hold frames.
pub spec fn State.holders_are_open(self) -> Bool {
  every name: Name, run: RunId {
    if @has_hold(run, name) { @runs.row(run) is not none }
  }
}

// Each version of a frame, from 1 to the newest, has a pose, and no other does. A name that has
// been removed keeps its versions, which still count from 1 with no gaps.
pub spec fn State.has_every_pose(self) -> Bool {
  every name: Name, version: Int {
    if @frames.row(name) is some(frame) {
      @has_version(name, version) == (1 <= version <= frame.latest)
    } else if @has_version(name, version) {
      version >= 1 and every earlier in 1..version { @has_version(name, earlier) }
    }
  }
}

pub spec fn State.has_version(self, name: Name, version: Int) -> Bool {
  @calibrations.row((name, version)) is not none
}

// Says that the name has had versions 1 to `last`, and no others.
pub spec fn State.has_versions_up_to(self, name: Name, last: Int) -> Bool {
  every version: Int { @has_version(name, version) == (1 <= version <= last) }
}

// Only frames that exist are held, so a new frame starts out free.
pub spec fn State.held_frames_exist(self) -> Bool {
  every name: Name, run: RunId {
    if @has_hold(run, name) { @frames.row(name) is not none }
  }
}

// Says that this number has been given to a run, which may have closed since.
pub spec fn State.has_issued(self, run: RunId) -> Bool { 1 <= Int(run) <= @runs_opened }

pub spec fn State.open_runs_are_counted(self) -> Bool {
  @runs_opened >= 0 and every run: RunId {
    if @runs.row(run) is not none { @has_issued(run) }
  }
}

pub spec fn State.is_sound(self) -> Bool {
  @is_rooted()
    and @waits_only_for_runs()
    and @has_sound_ties()
    and @has_sound_drains()
    and @holders_are_open()
    and @held_frames_exist()
    and @has_every_pose()
    and @open_runs_are_counted()
}

pub proof fn new_state_is_sound() { claim State.new().is_sound() }

// ## Holds, queues and ties

pub spec fn State.has_hold(self, run: RunId, name: Name) -> Bool {
  @holds.row((name, run)) is not none
}

pub spec fn State.is_held(self, name: Name) -> Bool {
  any run: RunId { @has_hold(run, name) }
}

pub spec fn State.has_queue(self, name: Name) -> Bool {
  @frames.row(name) is some(frame) and frame.current < frame.latest
}

spec fn State.leader(self, name: Name) -> Name { @ties.row(name)?.leader else name }

// Every frame counts as tied to itself.
pub spec fn State.are_tied(self, one: Name, other: Name) -> Bool { @leader(one) == @leader(other) }

// Says that the run holds this frame, or one that's tied to it.
pub spec fn State.blocks(self, run: RunId, name: Name) -> Bool {
  any tied: Name { @are_tied(name, tied) and @has_hold(run, tied) }
}

pub spec fn State.is_blocked(self, name: Name) -> Bool {
  any run: RunId { @blocks(run, name) }
}

// ## What a change keeps

// A frame that moves has all of its queue take effect.
pub spec fn queues_move_whole(before: State, after: State) -> Bool {
  every name: Name {
    if after.frames.row(name)?.current != before.frames.row(name)?.current {
      not after.has_queue(name)
    }
  }
}

// Two tied frames either stay tied and don't move, or both have all of their queues take effect.
pub spec fn ties_move_together(before: State, after: State) -> Bool {
  every one: Name, other: Name {
    if one != other and before.are_tied(one, other) {
      if after.are_tied(one, other) {
        after.frames.row(one)?.current == before.frames.row(one)?.current
      } else {
        not after.has_queue(one)
      }
    }
  }
}

// Each run that's still open still holds its frames, and they're at the same versions.
pub spec fn runs_keep_their_frames(before: State, after: State) -> Bool {
  every name: Name, run: RunId {
    if before.has_hold(run, name)
        and after.runs.row(run) is not none
        and before.frames.row(name) is some(was) {
      after.has_hold(run, name) and after.frames.row(name)?.current == was.current
    }
  }
}

// No frame is given another parent, and no version is undone or dropped from the queue.
pub spec fn frames_only_advance(before: State, after: State) -> Bool {
  every name: Name {
    if before.frames.row(name) is some(was) {
      if after.frames.row(name) is some(now) {
        now.parent == was.parent
          and now.depth == was.depth
          and now.current >= was.current
          and now.latest >= was.latest
      } else {
        was.current == was.latest
      }
    }
  }
}

// The frame is gone, and every other frame, version, run, hold, tie and drain is as it was.
pub spec fn only_frame_is_gone(before: State, after: State, name: Name) -> Bool {
  identical(after, State { ..before, frames: after.frames })
    and after.frames.row(name) is none
    and every other: Name {
      if other != name { after.frames.row(other) == before.frames.row(other) }
    }
}

pub spec fn poses_are_kept(before: State, after: State) -> Bool {
  every key: (Name, Int) {
    if before.calibrations.row(key) is some(pose) {
      identical(after.calibrations.row(key), some(pose))
    }
  }
}

// A number that has been given out stays that way, and once its run has closed, it stays closed.
pub spec fn closed_runs_stay_closed(before: State, after: State) -> Bool {
  every run: RunId {
    if before.has_issued(run) {
      after.has_issued(run) and if before.runs.row(run) is none { after.runs.row(run) is none }
    }
  }
}
