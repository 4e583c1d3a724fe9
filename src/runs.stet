// Opens and closes runs, and keeps track of the frames that they hold.
part of state

// ## Runs

// Opens a run that holds these frames, and all that they're mounted on.
pub fn State.open_run(edit self, program: Name, names: [Name]) -> RunId {
  claim if succeeds {
    not (old self).has_issued(result) and @runs.row(result)?.program == program
  }

  stamps = @chains_for_new_run(names)
  @runs_opened += 1
  run = RunId(@runs_opened)

  // So `insert` can't panic.
  prove if (old self).open_runs_are_counted() { @runs.row(run) is none }
  @runs.insert(run, Run { program })
  @hold_each(run, stamps)
  run
}

pub fn State.check_open(self, run: RunId) {
  if not @runs.has(run) { fail Rejection.no_such_run }
}

// Returns the frame's chain, and has the run hold all of it, since a frame moves when its parent
// does.
pub fn State.use_frame(edit self, run: RunId, name: Name) -> List<Stamp> {
  claim if succeeds { @runs.row(run) is not none and @is_known(name) }
  claim if @is_rooted() and @has_sound_ties() {
    succeeds == (@runs.row(run) is not none and @is_known(name) and (old self).admits(run, name))
  }

  claim if succeeds {
    @leads_to(name, result, base) and every stamp in result { @has_hold(run, stamp.frame) }
  }

  claim if succeeds and @is_rooted() { result == lineage(@frames, name) }
  claim if succeeds {
    every other: RunId, link: Name {
      is_asked_for = other == run and any stamp in result { stamp.frame == link }
      @has_hold(other, link) == ((old self).has_hold(other, link) or is_asked_for)
    }
  }

  chain = @chain_for_run(run, name)
  @hold_each(run, chain)
  chain
}

// Says that the run is open, and already holds the frame and all that it's mounted on.
pub spec fn State.has_served(self, run: RunId, name: Name) -> Bool {
  @runs.row(run) is not none
    and @is_known(name)
    and every stamp in lineage(@frames, name) { @has_hold(run, stamp.frame) }
}

// Returns the frame's chain, if `use_frame` would succeed and have no hold to add.
pub fn State.held_chain(self, run: RunId, name: Name) -> List<Stamp>? {
  claim if @is_rooted() { (result is not none) == @has_served(run, name) }
  claim if @is_rooted() and result is some(chain) { chain == lineage(@frames, name) }

  if not @runs.has(run) { return none }
  chain = @chain(name) catch _ { return none }  // It only fails if there's no such frame.
  if chain.all(stamp => @holds.has((stamp.frame, run))) { chain } else { none }
}

pub fn State.close_run(edit self, run: RunId) {
  claim succeeds == (old @runs.row(run) is not none)
  claim if succeeds { @runs.row(run) is none }
  claim if succeeds {
    every name: Name, other: RunId {
      @has_hold(other, name) == (other != run and (old self).has_hold(other, name))
    }
  }

  claim runs_keep_their_frames(old self, self)
  claim if (old self).has_sound_ties() { @has_sound_ties() and ties_move_together(old self, self) }
  claim if (old self).has_sound_ties() and (old self).waits_only_for_runs() {
    @waits_only_for_runs()
  }

  claim if (old self).has_sound_ties() and (old self).has_sound_drains() {
    @has_sound_drains() and drains_follow_queues(old self, self)
  }

  @check_open(run)
  @runs.remove(run)
  keys = @holds.all_with_key(it => it.run, run).keys()
  prove every key in keys { key.1 == run and (old self).has_hold(run, key.0) }
  prove every name: Name {
    if @has_hold(run, name) { keys.has((name, run)) }
  }

  var leaders = Set<Name>()
  for key in keys {
    invariant every name: Name, other: RunId {
      if other != run { @has_hold(other, name) == (old self).has_hold(other, name) }
    }

    invariant every name: Name {
      if (old self).has_hold(run, name) and not @has_hold(run, name) and @has_queue(name) {
        leaders.has(@leader(name))
      }
    }

    invariant if @has_sound_ties() {
      every name in leaders { @ties.row(name) is none and @has_queue(name) }
    }

    @holds.remove(key)
    if @is_queued(key.0) { leaders.add(@leader_of(key.0)) }
  }

  spec released = self
  for leader in leaders {
    invariant runs_keep_their_frames(released, self)
    invariant if released.has_sound_ties() {
      @has_sound_ties() and every name: Name {
        if leaders.has(released.leader(name))
            and not _rest.has(released.leader(name))
            and not released.is_blocked(name) {
          not @has_queue(name) and @ties.row(name) is none
        } else {
          @frames.row(name) == released.frames.row(name)
            and @ties.row(name) == released.ties.row(name)
        }
      }
    }

    invariant if released.has_sound_ties() and released.has_sound_drains() {
      @has_sound_drains() and drains_follow_queues(released, self)
    }

    // So `apply_queues_if_unused` can't panic.
    prove if released.has_sound_ties() { @frames.row(leader) is not none }
    @apply_queues_if_unused(leader)
  }
}

// Returns the most frames that closing one of the open runs could change.
pub fn State.max_frames_in_a_close(self) -> Int {
  most_held = @runs.all().map(row => @count_frames_held_by(row.key())).max() else 0
  min(most_held + @ties.size(), @frames.size())
}

// ## Holds

fn State.hold_each(edit self, run: RunId, stamps: [Stamp]) {
  claim identical(self, State { ..old self, holds: @holds })
  claim every other: RunId, name: Name {
    is_asked_for = other == run and any stamp in stamps { stamp.frame == name }
    @has_hold(other, name) == ((old self).has_hold(other, name) or is_asked_for)
  }

  for stamp in stamps {
    if not @holds.has((stamp.frame, run)) { @holds.insert((stamp.frame, run), Hold {}) }
  }
}

fn State.is_in_use(self, name: Name) -> Bool {
  claim result == @is_held(name)

  @holds.count_under(name) > 0
}

// Returns the frames that a run holds, in order of name.
pub fn State.frames_held_by(self, run: RunId, after: Name?, limit: Int) -> List<Name> {
  start = after.map(name => (name, run))
  @holds.all_with_key(it => it.run, run).after(start).limit(limit).keys().map(key => key.0)
}

pub fn State.count_frames_held_by(self, run: RunId) -> Int {
  claim (result == 0) == every name: Name { not @has_hold(run, name) }

  @holds.count_by(it => it.run, run)
}

// Returns the runs that hold a frame, oldest first.
fn State.runs_holding(self, frame: Name) -> List<RunId> {
  claim every run: RunId { result.has(run) == @has_hold(run, frame) }

  @holds.all().under(frame).keys().map(key => key.1)
}

pub fn State.count_runs_holding(self, frame: Name) -> Int { @holds.count_under(frame) }

// Returns how many different frames among these the run doesn't hold yet.
pub fn State.count_new_holds(self, run: RunId, stamps: [Stamp]) -> Int {
  Set.of(stamps.map(stamp => stamp.frame)).count(name => not @holds.has((name, run)))
}

pub fn State.count_holds(self) -> Int { @holds.size() }
