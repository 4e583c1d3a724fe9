// The requests that can change the state: which are valid, which have nothing to change, and what
// the rest do. src/dispatch.stet decides when each of those is asked.
import ./names { base, Name, RunId }
import ./protocol { Command }
import ./queries
import ./state {
  closed_runs_stay_closed, depth_is_length_of_lineage, drains_follow_queues, only_drains_differ,
  set_widens_drains, frames_only_advance, Growth, has_newest_poses, is_in_lineage, is_in_set,
  lineage, newest_stamps, only_frame_is_gone, poses_are_kept, queues_move_whole,
  runs_keep_their_frames, State, ties_move_together, took_set,
}
import ./transforms

// ## Refusals

// The commands that README.md says are accepted, if there's room to save them.
pub spec fn is_valid(state: State, command: Command) -> Bool {
  match command {
    :define(frame, parent, _) => not state.is_known(frame)
      and state.is_known(parent)
      and lineage(state.frames, parent).size < 64
    :remove(frame) => frame != base
      and state.is_known(frame)
      and not (state.is_parent(frame) or state.is_held(frame) or state.has_queue(frame))
    :recalibrate(frame, _) | :drain(frame) | :undrain(frame) =>
      frame != base and state.is_known(frame)
    :recalibrate_set(entries) => every entry in entries {
      entry.frame != base and state.is_known(entry.frame)
    }
    :open(_, frames) => every frame in frames {
      state.is_known(frame) and state.admits_new_runs(frame)
    }
    :get(run, frame) =>
      state.runs.row(run) is not none and state.is_known(frame) and state.admits(run, frame)
    :close(run) => state.runs.row(run) is not none
  }
}

// Fails as the command would, and otherwise returns what it would add.
pub fn check(state: State, command: Command) -> Growth {
  claim if state.is_sound() { succeeds == is_valid(state, command) }

  match command {
    :define(frame, parent, _) => {
      proof if state.is_rooted() { depth_is_length_of_lineage(state, parent) }
      _ = state.depth_of_new_frame(frame, parent)
      return Growth { frames: 1 }
    }
    :open(_, frames) => {
      run = RunId(state.runs_opened + 1)
      return Growth { runs: 1, holds: state.count_new_holds(run, state.chains_for_new_run(frames)) }
    }
    :get(run, frame) => return Growth {
      holds: state.count_new_holds(run, state.chain_for_run(run, frame)),
    }
    :remove(frame) => state.check_removable(frame)
    :recalibrate(frame, _) | :drain(frame) | :undrain(frame) => _ = state.frame(frame)
    :recalibrate_set(entries) => for entry in entries { _ = state.frame(entry.frame) }
    :close(run) => state.check_open(run)
  }

  Growth {}
}

// ## Commands that change nothing

// Returns the reply to a GET that has nothing to save, or none if it has to be run as a command.
pub fn repeated_get(state: State, run: RunId, frame: Name) -> Text? {
  claim if state.is_rooted() { (result is not none) == state.has_served(run, frame) }
  claim if state.is_rooted() and result is some(reply) {
    reply == transforms.current_answer(state, frame)
  }

  chain = try state.held_chain(run, frame)
  "OK {transforms.format(transforms.along(state, chain))}"
}

pub spec fn is_already_so(state: State, command: Command) -> Bool {
  match command {
    :get(run, frame) => state.has_served(run, frame)
    :drain(frame) => state.has_drain(frame) or not state.has_queue(frame)
    :undrain(frame) => not state.has_drain(frame)
    else => false
  }
}

// Returns the reply to a command that asks for what's already so, or else none.
pub fn reply_without_change(state: State, command: Command) -> Text? {
  claim if state.is_sound() {
    (result is not none) == (is_valid(state, command) and is_already_so(state, command))
  }

  claim if state.is_sound() and result is some(reply) {
    match command {
      :get(_, frame) => reply == transforms.current_answer(state, frame)
      :drain(frame) if state.has_queue(frame) =>
        reply == "OK queued {queries.awaited_runs(state, frame)}"
      :drain(_) => reply == "OK current"
      else => reply == "OK"
    }
  }

  match command {
    :get(run, frame) => repeated_get(state, run, frame)
    :drain(frame) | :undrain(frame) if not state.frames.has(frame) => none
    :drain(frame) if not state.is_queued(frame) => "OK current"
    :drain(frame) if state.is_draining(frame) => "OK queued {queries.awaited_runs(state, frame)}"
    :undrain(frame) if not state.is_draining(frame) => "OK"
    else => none
  }
}

// ## Changes

// Returns the reply.
pub fn apply(edit state: State, command: Command) -> Text {
  claim if (old state).is_rooted() and (old state).has_sound_ties() {
    succeeds == is_valid(old state, command)
  }

  claim runs_keep_their_frames(old state, state)
  claim frames_only_advance(old state, state)
  claim queues_move_whole(old state, state)
  claim poses_are_kept(old state, state)
  claim closed_runs_stay_closed(old state, state)
  claim if (old state).is_rooted() { state.is_rooted() }
  claim if (old state).has_sound_ties() { state.has_sound_ties() }
  claim if (old state).has_sound_ties() { ties_move_together(old state, state) }
  claim if (old state).has_sound_ties() and (old state).waits_only_for_runs() {
    state.waits_only_for_runs()
  }

  claim if (old state).has_sound_ties() and (old state).has_sound_drains() {
    state.has_sound_drains()
  }

  claim if (old state).holders_are_open() { state.holders_are_open() }
  claim if (old state).held_frames_exist() { state.held_frames_exist() }
  claim if (old state).has_every_pose() { state.has_every_pose() }
  claim if (old state).open_runs_are_counted() { state.open_runs_are_counted() }

  claim if (old state).is_sound() {
    every name: Name {
      if state.is_held(name) {
        state.frames.row(name)?.current == old state.frames.row(name)?.current
      }
    }
  }

  // Nothing but its own CLOSE ends a run, or changes it.
  claim every id: RunId {
    if old state.runs.row(id) is some(run) and state.runs.row(id) != run {
      command is :close(closed) and closed == id
    }
  }

  claim if command is :close(run) and succeeds {
    state.runs.row(run) is none and state.count_frames_held_by(run) == 0 and result == "OK"
  }

  // OPEN answers with the next number, which no run has ever had, and nothing else opens a run.
  claim state.runs_opened == old state.runs_opened + Int(command is :open(_, _) and succeeds)
  claim if command is :open(program, _) and succeeds and (old state).is_sound() {
    id = RunId(state.runs_opened)
    result == "OK {id}"
      and not (old state).has_issued(id)
      and state.has_issued(id)
      and state.runs.row(id)?.program == program
  }

  claim every id: RunId {
    if old state.runs.row(id) is none and state.runs.row(id) is not none {
      command is :open(_, _) and Int(id) == state.runs_opened
    }
  }

  // A GET or an OPEN has the run hold the frames that it names, and all that they're mounted on.
  // Nothing else adds a hold, since a stray one would keep a recalibration waiting, and only the
  // run's own CLOSE removes one.
  claim if succeeds and (old state).is_rooted() {
    every id: RunId, name: Name {
      state.has_hold(id, name) == match command {
        :get(run, frame) if run == id =>
          (old state).has_hold(id, name) or is_in_lineage(old state, frame, name)
        :open(_, frames) if Int(id) == state.runs_opened => (old state).has_hold(id, name)
          or any frame in frames { is_in_lineage(old state, frame, name) }
        :close(run) if run == id => false
        else => (old state).has_hold(id, name)
      }
    }
  }

  // A GET moves nothing, and its answer is made of the versions that the run now holds.
  claim if command is :get(_, frame) and succeeds and (old state).is_rooted() {
    identical(state.frames, old state.frames) and result == transforms.current_answer(state, frame)
  }

  // DEFINE adds the frame that was asked for, and nothing else adds one. It gets the version after
  // the last that its name has had, which is 1 for a new name.
  claim if command is :define(name, parent, pose) and succeeds {
    state.frames.row(name) is some(frame)
      and frame.parent == parent
      and frame.current == frame.latest
      and identical(state.calibrations.row((name, frame.latest)), some(pose))
      and result == "OK {frame.latest}"
      and if (old state).has_every_pose() { (old state).has_versions_up_to(name, frame.latest - 1) }
  }

  claim every name: Name {
    if old state.frames.row(name) is none and state.frames.row(name) is not none {
      command is :define(defined, _, _) and defined == name
    }
  }

  // REMOVE takes away its frame and changes nothing else, and nothing else takes one away.
  claim if command is :remove(name) and succeeds {
    only_frame_is_gone(old state, state, name) and result == "OK"
  }

  claim every name: Name {
    if old state.frames.row(name) is not none and state.frames.row(name) is none {
      command is :remove(removed) and removed == name
    }
  }

  // Only a frame that's there gains a version, so a name that was never defined has had none.
  claim every name: Name, version: Int {
    if state.has_version(name, version) and not (old state).has_version(name, version) {
      state.frames.row(name) is not none
    }
  }

  // RECALIBRATE saves its pose as the newest version, and says truly whether that has to wait.
  claim if command is :recalibrate(name, pose) and succeeds and (old state).has_sound_ties() {
    state.frames.row(name) is some(frame)
      and identical(state.calibrations.row((name, frame.latest)), some(pose))
      and if state.is_blocked(name) {
        frame.current < frame.latest
          and result == "OK {frame.latest} queued {queries.awaited_runs(state, name)}"
      } else {
        frame.current == frame.latest and result == "OK {frame.latest} current"
      }
  }

  // So does RECALIBRATE_SET, and the runs that it names are the ones that each of its frames
  // awaits.
  claim if command is :recalibrate_set(entries) and succeeds and (old state).has_sound_ties() {
    first = entries[0].frame
    stamps = transforms.format_stamps(newest_stamps(state, entries))
    has_newest_poses(state, entries)
      and if any entry in entries { (old state).is_blocked(entry.frame) } {
        result == "OK{stamps} queued {queries.awaited_runs(state, first)}"
          and every entry in entries {
            state.has_queue(entry.frame) and state.are_tied(first, entry.frame)
          }
      } else {
        result == "OK{stamps} current"
          and every entry in entries { not state.has_queue(entry.frame) }
      }
  }

  // Only a set ties frames, and no more than it has to, since a stray tie would keep a
  // recalibration waiting.
  claim if (old state).has_sound_ties() {
    if command is :recalibrate_set(entries) and succeeds {
      took_set(old state, state, entries)
    } else {
      every one: Name, other: Name {
        if state.are_tied(one, other) { (old state).are_tied(one, other) }
      }
    }
  }

  // Only a recalibration of a frame adds a version to it, and it adds just one.
  claim if succeeds {
    every name: Name {
      if old state.frames.row(name) is some(was) and state.frames.row(name) is some(now) {
        is_recalibrated = (command is :recalibrate(frame, _) and frame == name)
          or (command is :recalibrate_set(entries) and is_in_set(entries, name))
        now.latest == was.latest + Int(is_recalibrated)
      }
    }
  }

  // Only DRAIN starts a drain, and only a set widens one. It lasts until UNDRAIN, or until its
  // queue takes effect.
  claim if succeeds and (old state).is_sound() {
    match command {
      :drain(frame) => every name: Name {
        state.has_drain(name)
          == ((old state).has_drain(name)
            or (state.has_queue(frame) and state.are_tied(frame, name)))
      }
      :undrain(frame) => every name: Name {
        state.has_drain(name) == ((old state).has_drain(name) and not state.are_tied(frame, name))
      }
      :recalibrate_set(entries) => set_widens_drains(old state, state, entries)
      else => drains_follow_queues(old state, state)
    }
  }

  // DRAIN and UNDRAIN leave the queues and ties alone, and DRAIN says truly whether there's a
  // queue.
  claim if command is :drain(_) | :undrain(_) { only_drains_differ(old state, state) }
  claim if command is :undrain(_) and succeeds { result == "OK" }
  claim if command is :drain(name) and succeeds {
    if state.has_queue(name) {
      result == "OK queued {queries.awaited_runs(state, name)}"
    } else {
      result == "OK current"
    }
  }

  match command {
    :define(frame, parent, pose) => {
      proof if state.is_rooted() { depth_is_length_of_lineage(state, parent) }
      state.define_frame(frame, parent, pose)
      "OK {state.frame(frame).current}"
    }
    :remove(frame) => {
      state.remove_frame(frame)
      "OK"
    }
    :recalibrate(frame, pose) => {
      version = state.recalibrate(frame, pose)
      if state.frame(frame).current == version { return "OK {version} current" }
      "OK {version} queued {queries.awaited_runs(state, frame)}"
    }
    :recalibrate_set(entries) => {
      prove every entry in entries { state.joins_set(entries, entry.frame) }
      stamps = state.recalibrate_set(entries)
      (first, listed) = (stamps[0], transforms.format_stamps(stamps))
      if state.frame(first.frame).current == first.version { return "OK{listed} current" }
      "OK{listed} queued {queries.awaited_runs(state, first.frame)}"
    }
    :open(program, frames) => "OK {state.open_run(program, frames)}"
    :get(run, frame) => {
      chain = state.use_frame(run, frame)
      "OK {transforms.format(transforms.along(state, chain))}"
    }
    :close(run) => {
      state.close_run(run)
      "OK"
    }
    :drain(frame) => {
      if not state.drain(frame) { return "OK current" }
      "OK queued {queries.awaited_runs(state, frame)}"
    }
    :undrain(frame) => {
      state.undrain(frame)
      "OK"
    }
  }
}
