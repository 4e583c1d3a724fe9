// The rules that the store checks after every change. They're a backstop for the commands, so keep
// them apart from the code that makes the changes, and from the spec in src/soundness.stet.
part of state

pub State is saved_state.Stored {
  // Nothing is saved if a rule is broken.
  fn rules(before: State, after: State, edit tx: saved_state.Tx) {
    parents_ok = parents_come_first(before, after)
    tx.guard_rule("a frame stays on one parent, which was there before it", parents_ok)

    moves_ok = only_unused_frames_move(before, after)
    tx.guard_rule("a frame doesn't move while a run uses it", moves_ok)

    queues_ok = nothing_is_stalled(before, after)
    tx.guard_rule(
      "a recalibration waits only while a run uses the frame or one that's tied to it",
      queues_ok,
    )

    ties_ok = ties_hold(before, after)
    tx.guard_rule("tied frames take effect together", ties_ok)

    versions_ok = versions_count_up(before, after)
    tx.guard_rule("each calibration gets the next version, and none goes back", versions_ok)

    poses_ok = versions_are_fixed(before, after)
    tx.guard_rule("a version always means the same pose", poses_ok)

    runs_ok = runs_are_new(before, after)
    tx.guard_rule("a run's number is never used again", runs_ok)

    holds_ok = holds_follow_runs(before, after)
    tx.guard_rule("a run holds a frame until the run is closed", holds_ok)

    closes_ok = closed_runs_hold_nothing(before, after)
    tx.guard_rule("a closed run holds nothing", closes_ok)

    // The commands' claims start from a sound state, so no change may leave any other kind.
    if not tx.skips_proof {
      proved require if before.is_sound() { after.is_sound() }

      // The rules above never refuse a command.
      proved require if before.is_sound() { parents_ok }
      proved require if before.is_sound() { moves_ok }
      proved require if before.is_sound() { queues_ok }
      proved require if before.is_sound() { ties_ok }
      proved require if before.is_sound() { versions_ok }
      proved require if before.is_sound() { poses_ok }
      proved require if before.is_sound() { runs_ok }
      proved require if before.is_sound() { holds_ok }
      proved require if before.is_sound() { closes_ok }
    }
  }
}

fn parents_come_first(before: State, after: State) -> Bool {
  after.frames.all_changes(before.frames, (name, was, now) => {
    match (was, now) {
      (none, some(frame)) => name != base and before.depth_of(frame.parent) == frame.depth - 1
      (some(earlier), some(frame)) =>
        frame.parent == earlier.parent and frame.depth == earlier.depth
      (_, none) => not after.has_children(name)
    }
  })
}

fn only_unused_frames_move(before: State, after: State) -> Bool {
  after.frames.all_changes(before.frames, (name, was, now) => {
    was?.current == now?.current or after.holds.count_under(name) == 0
  })
}

fn nothing_is_stalled(before: State, after: State) -> Bool {
  leaders_to_check(before, after).all(name => not after.is_stalled(name))
}

// Returns the leaders of the queued frames that a change has edited or released. A rule that went
// through a large group once for each of its frames would take minutes.
fn leaders_to_check(before: State, after: State) -> Set<Name> {
  var leaders = Set<Name>()
  _ = after.frames.all_changes(before.frames, (name, _, _) => {
    if after.is_queued(name) { leaders.add(after.leader_of(name)) }
    true
  })

  _ = after.holds.all_changes(before.holds, ((name, _), _, now) => {
    if now is none and after.is_queued(name) { leaders.add(after.leader_of(name)) }
    true
  })

  leaders
}

// Returns whether the frame or one that's tied to it is queued, with no run to wait for.
fn State.is_stalled(self, name: Name) -> Bool {
  claim if @has_sound_ties() and @waits_only_for_runs() { not result }

  tied = @tied_frames(name)
  tied.any(each => @is_queued(each)) and tied.all(each => @holds.count_under(each) == 0)
}

// A frame moves only as it leaves its group, and leaves only if it and its leader have no queue.
fn ties_hold(before: State, after: State) -> Bool {
  after.frames.all_changes(before.frames, (name, was, now) => {
    was?.current == now?.current or not after.is_tied(name)
  })
    and after.ties.all_changes(before.ties, (name, was, _) => {
      tie = was else return true
      after.leader_of(name) == after.leader_of(tie.leader)
        or not (after.is_queued(name) or after.is_queued(tie.leader))
    })
}

fn versions_count_up(before: State, after: State) -> Bool {
  after.frames.all_changes(before.frames, (name, was, now) => {
    frame = now else return not before.is_queued(name)
    latest_before = was?.latest else before.last_version(name)
    frame.current >= (was?.current else (latest_before + 1))
      and 0 <= frame.latest - latest_before <= 1
      and (frame.latest == latest_before or after.calibrations.has((name, frame.latest)))
  })
}

fn versions_are_fixed(before: State, after: State) -> Bool {
  after.calibrations.all_old_rows(before.calibrations, _ => false)
}

fn runs_are_new(before: State, after: State) -> Bool {
  after.runs_opened >= before.runs_opened and after.runs.all_changes(before.runs, (run, _, now) => {
    now is none or before.runs_opened < Int(run) <= after.runs_opened
  })
}

fn holds_follow_runs(before: State, after: State) -> Bool {
  after.holds.all_changes(before.holds, (key, _, now) => {
    (now is not none) == after.runs.has(key.1)
  })
}

fn closed_runs_hold_nothing(before: State, after: State) -> Bool {
  after.runs.all_changes(before.runs, (run, _, now) => {
    now is not none or after.holds.count_by(it => it.run, run) == 0
  })
}
