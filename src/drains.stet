// Drains let a queued recalibration through in a busy cell, by turning newer runs away.
part of state

pub fn State.is_draining(self, name: Name) -> Bool { @drains.has(@leader_of(name)) }

// Drains the frame and all that are tied to it. Returns false if nothing is queued for it.
pub fn State.drain(edit self, name: Name) -> Bool {
  frame = @frame(name)
  if frame.current == frame.latest { return false }
  if not @is_draining(name) { @drains.insert(@leader_of(name), Drain {}) }
  true
}

pub fn State.undrain(edit self, name: Name) {
  _ = @frame(name)
  @drains.remove(@leader_of(name))
}

// ## Who is turned away

// Returns the frame's chain, if the run may use all of it.
pub fn State.chain_for_run(self, run: RunId, name: Name) -> List<Stamp> {
  @check_open(run)
  chain = @chain(name)

  // Tied frames all give the same answer, which can take a while to find.
  var leaders = Set<Name>()
  for stamp in chain {
    if @is_draining(stamp.frame) and leaders.add(@leader_of(stamp.frame)) {
      if @awaits_only_older_runs(stamp.frame, run) { fail Draining { frame: stamp.frame } }
    }
  }

  chain
}

// Returns the frames' chains, one after another, if a new run may use them all. It will be newer
// than any other run, so every drain turns it away.
pub fn State.chains_for_new_run(self, names: [Name]) -> List<Stamp> {
  stamps = names.flat_map(name => @chain(name))
  for stamp in stamps {
    if @is_draining(stamp.frame) { fail Draining { frame: stamp.frame } }
  }

  stamps
}

// Robots that are turned away keep asking, so this doesn't list every run as `runs_blocking` does.
fn State.awaits_only_older_runs(self, name: Name, run: RunId) -> Bool {
  @tied_frames(name).all(each => @holds.all().under(each).from((each, run)).count() == 0)
}
