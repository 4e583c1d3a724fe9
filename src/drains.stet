// Drains let a queued recalibration through in a busy cell, by turning newer runs away.
part of state

pub spec fn State.has_drain(self, name: Name) -> Bool { @has_drain_mark(@leader(name)) }

// A drain is marked on a leader, and lasts only while that has a queue.
pub spec fn State.has_sound_drains(self) -> Bool {
  every name: Name {
    if @has_drain_mark(name) { @ties.row(name) is none and @has_queue(name) }
  }
}

// No drain starts, and one ends just when its queue takes effect.
pub spec fn drains_follow_queues(before: State, after: State) -> Bool {
  every name: Name {
    after.has_drain(name) == (before.has_drain(name) and after.has_queue(name))
  }
}

// If any of a set's frames was draining, all that join the set now are. No other drain changes.
pub spec fn set_widens_drains(before: State, after: State, entries: [Entry]) -> Bool {
  is_drained = any entry in entries { before.has_drain(entry.frame) }
  every name: Name {
    after.has_drain(name)
      == if before.joins_set(entries, name) { is_drained } else { before.has_drain(name) }
  }
}

pub spec fn only_drains_differ(before: State, after: State) -> Bool {
  only_frames_differ(before, after) and only_marks_differ(before, after)
}

// Says that each frame is as it was, apart from whether it leads a drain.
spec fn only_marks_differ(before: State, after: State) -> Bool {
  every name: Name {
    match (before.frames.row(name), after.frames.row(name)) {
      (some(was), some(now)) => now == Frame { ..was, leads_drain: now.leads_drain }
      (none, none) => true
      else => false
    }
  }
}

pub fn State.is_draining(self, name: Name) -> Bool { @leads_drain(@leader_of(name)) }

// Drains the frame and all that are tied to it. Returns false if nothing is queued for it.
pub fn State.drain(edit self, name: Name) -> Bool {
  frame = @frame(name)
  if frame.current == frame.latest { return false }
  @mark_drain(@leader_of(name), true)
  true
}

pub fn State.undrain(edit self, name: Name) {
  _ = @frame(name)
  @mark_drain(@leader_of(name), false)
}

// ## Who is turned away

// Says that the frame is draining, and that the run is newer than every run that it waits for.
pub spec fn State.turns_away(self, run: RunId, name: Name) -> Bool {
  @has_drain(name) and every other: RunId {
    if @blocks(other, name) { Int(other) < Int(run) }
  }
}

// Says that neither the frame nor one that it's mounted on turns the run away.
pub spec fn State.admits(self, run: RunId, name: Name) -> Bool {
  every stamp in lineage(@frames, name) { not @turns_away(run, stamp.frame) }
}

// Says that neither the frame nor one that it's mounted on is draining.
pub spec fn State.admits_new_runs(self, name: Name) -> Bool {
  every stamp in lineage(@frames, name) { not @has_drain(stamp.frame) }
}

// Returns the frame's chain, if the run may use all of it.
pub fn State.chain_for_run(self, run: RunId, name: Name) -> List<Stamp> {
  claim if succeeds { @runs.row(run) is not none and @is_known(name) }
  claim if @is_rooted() and @has_sound_ties() {
    succeeds == (@runs.row(run) is not none and @is_known(name) and @admits(run, name))
  }

  claim if succeeds { @leads_to(name, result, base) }
  claim if succeeds and @is_rooted() { result == lineage(@frames, name) }

  // A refusal names the first frame that turns the run away, going toward the base.
  claim if @is_rooted() and @has_sound_ties() and fails Draining { frame } {
    links = lineage(@frames, name)
    any at in 0..links.size {
      links[at].frame == frame
        and @turns_away(run, frame)
        and every i in 0..at { not @turns_away(run, links[i].frame) }
    }
  }

  @check_open(run)
  chain = @chain(name)

  // Tied frames all give the same answer, which can take a while to find.
  var leaders = Set<Name>()
  for done, stamp in chain {
    invariant if @has_sound_ties() {
      every i in 0..done { not @turns_away(run, chain[i].frame) }
    }

    invariant if @has_sound_ties() {
      every leader in leaders { not @turns_away(run, leader) }
    }

    if @is_draining(stamp.frame) and leaders.add(@leader_of(stamp.frame)) {
      if @awaits_only_older_runs(stamp.frame, run) { fail Draining { frame: stamp.frame } }
    }
  }

  chain
}

// Returns the frames' chains, one after another, if a new run may use them all. It will be newer
// than any other run, so every drain turns it away.
pub fn State.chains_for_new_run(self, names: [Name]) -> List<Stamp> {
  claim if @is_rooted() {
    succeeds == every name in names { @is_known(name) and @admits_new_runs(name) }
  }

  claim if succeeds {
    every stamp in result { @frames.row(stamp.frame) is not none }
  }

  claim if succeeds and @is_rooted() {
    every link: Name {
      (any stamp in result { stamp.frame == link })
        == any name in names { is_in_lineage(self, name, link) }
    }
  }

  var stamps = List<Stamp>()
  for done, name in names {
    invariant if @is_rooted() {
      every link: Name {
        (any stamp in stamps { stamp.frame == link })
          == any each in names[..done] { is_in_lineage(self, each, link) }
      }
    }

    stamps.append(@chain(name))
  }

  for stamp in stamps {
    if @is_draining(stamp.frame) { fail Draining { frame: stamp.frame } }
  }

  stamps
}

// Robots that are turned away keep asking, so this doesn't list every run as `runs_blocking` does.
fn State.awaits_only_older_runs(self, name: Name, run: RunId) -> Bool {
  claim if @has_sound_ties() {
    result == every other: RunId {
      if @blocks(other, name) { Int(other) < Int(run) }
    }
  }

  @tied_frames(name).all(each => @is_held_only_before(each, run))
}

fn State.is_held_only_before(self, name: Name, run: RunId) -> Bool {
  claim result == every other: RunId {
    if @has_hold(other, name) { Int(other) < Int(run) }
  }

  later = @holds.all().under(name).from((name, run)).limit(1).keys()
  prove if later.first() is some(key) { @has_hold(key.1, name) and Int(key.1) >= Int(run) }
  later.is_empty()
}

// ## How a drain is stored

// A drain's mark is `Frame.leads_drain`. Older builds added one of these rows under the leader's
// name instead, and such a row counts as a mark until its drain ends. Nothing adds one now, and
// only the functions below know of them.
data LegacyDrain {}

fn State.leads_drain(self, name: Name) -> Bool {
  (@frames.get(name) is some(frame) and frame.leads_drain) or @legacy_drains.has(name)
}

fn State.mark_drain(edit self, name: Name, leads_drain: Bool) {
  @legacy_drains.remove(name)
  if @frames.get(name) is some(frame) and frame.leads_drain != leads_drain {
    @frames.put(name, Frame { ..frame, leads_drain })
  }
}

spec fn State.has_drain_mark(self, name: Name) -> Bool {
  (@frames.row(name) is some(frame) and frame.leads_drain) or @legacy_drains.row(name) is not none
}

// Says that nothing has changed but the frames, including their marks.
spec fn only_frames_differ(before: State, after: State) -> Bool {
  identical(after, State { ..before, frames: after.frames, legacy_drains: after.legacy_drains })
}
