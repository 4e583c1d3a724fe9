// What follows from the commands' claims, over any number of commands. The server doesn't call
// these functions. They're here to be proved.
import ./commands
import ./names { base, Name, RunId }
import ./protocol { Command }
import ./sets { Entries }
import ./state { is_in_lineage, lineage, poses_are_kept, Stamp, State }
import ./transforms { composed }

// A frame never moves under a running program. Once a GET has been answered, it gets the same reply
// again, whatever commands come in between, unless one of them is the run's own CLOSE. The server
// answers a GET by `commands.repeated_get` if it can, and otherwise as a command. This holds
// whichever gave the first reply, and both give the later one.
pub fn get_is_repeatable(edit state: State, run: RunId, frame: Name, between: [Command]) -> Bool {
  proved require state.is_sound()
  proved require every command in between { not (command is :close(closed) and closed == run) }
  claim result

  answered =
    commands.repeated_get(state, run, frame) else apply_or_discard(edit state, :get(run, frame))
  first = answered else return true
  spec start = state
  for command in between {
    invariant state.is_sound() and state.runs.row(run) is not none
    invariant holds_lineage(start, state, run, frame)

    _ = apply_or_discard(edit state, command)
  }

  proof lineage_is_kept(start, state, frame)
  proof product_is_kept(start, state, lineage(start.frames, frame))
  commands.repeated_get(state, run, frame) == first
    and apply_or_discard(edit state, :get(run, frame)) == first
}

// A set takes effect whole. Whatever commands follow one that's accepted, any two of its frames
// have both reached the versions that it gave them, or neither has.
pub fn set_is_whole(
  edit state: State,
  entries: Entries,
  one: Size,
  other: Size,
  later: [Command],
) -> Bool {
  proved require state.is_sound()
  proved require one < entries.size and other < entries.size
  claim result

  if apply_or_discard(edit state, :recalibrate_set(entries)) is none { return true }
  first = newest(state, entries[one].frame)
  second = newest(state, entries[other].frame)
  for command in later {
    invariant state.is_sound()
    invariant state.has_pose(first) and state.has_pose(second)
    invariant has_reached(state, first) == has_reached(state, second)
    invariant has_reached(state, first) or state.are_tied(first.frame, second.frame)

    _ = apply_or_discard(edit state, command)
  }

  has_reached(state, first) == has_reached(state, second)
}

// A run is only turned away to wait for older runs. If its GET is refused, a frame in that chain
// has a queue that's waiting for some run, and all that it's waiting for are open and older.
pub fn waits_only_for_older_runs(edit state: State, run: RunId, frame: Name) -> Text? {
  proved require state.is_sound()
  proved require state.runs.row(run) is not none and state.is_known(frame)
  claim if result is none {
    any link: Name {
      is_in_lineage(state, frame, link)
        and state.has_queue(link)
        and state.is_blocked(link)
        and every other: RunId {
          if state.blocks(other, link) {
            state.runs.row(other) is not none and Int(other) < Int(run)
          }
        }
    }
  }

  apply_or_discard(edit state, :get(run, frame))
}

// So robots never wait for each other in a circle, since the oldest run can always go on.
pub fn oldest_run_is_served(edit state: State, run: RunId, frame: Name) -> Bool {
  proved require state.is_sound()
  proved require state.runs.row(run) is not none and state.is_known(frame)
  proved require every other: RunId {
    if state.runs.row(other) is not none { Int(run) <= Int(other) }
  }

  claim result

  waits_only_for_older_runs(edit state, run, frame) is not none
}

// No newcomer prolongs a drain. After any command, each run that it waits for is no newer than one
// that it was already waiting for, unless the command was a set that tied in that run's frames.
pub fn drain_is_not_prolonged(edit state: State, frame: Name, command: Command) {
  proved require state.is_sound() and state.has_drain(frame)
  claim every run: RunId {
    if state.blocks(run, frame) {
      (any awaited: RunId {
        (old state).blocks(awaited, frame) and Int(run) <= Int(awaited)
      })
        or (command is :recalibrate_set(entries)
          and (old state).joins_set(entries, frame)
          and any entry in entries { (old state).blocks(run, entry.frame) })
    }
  }

  spec before = state
  if apply_or_discard(edit state, command) is none { return }

  // A GET or an OPEN only gains a draining frame if that doesn't turn its run away.
  prove every run: RunId, name: Name {
    if state.has_hold(run, name) and not before.has_hold(run, name) {
      not before.turns_away(run, name)
    }
  }

  prove every run: RunId, name: Name {
    if before.are_tied(frame, name) and state.has_hold(run, name) {
      any awaited: RunId { before.blocks(awaited, frame) and Int(run) <= Int(awaited) }
    }
  }
}

// Once a removal is accepted, nobody is given that frame, by its own name or as a link in another's
// chain, whatever commands follow, unless one of them defines it again. Returns whether it was
// accepted.
pub fn removed_frame_stays_gone(edit state: State, frame: Name, later: [Command]) -> Bool {
  proved require state.is_sound()
  proved require every command in later { not (command is :define(name, _, _) and name == frame) }
  claim if result { not state.is_known(frame) and not state.is_held(frame) }
  claim if result {
    every run: RunId {
      not state.has_served(run, frame) and not commands.is_valid(state, :get(run, frame))
    }
  }

  claim if result {
    every other: Name { not is_in_lineage(state, other, frame) }
  }

  if apply_or_discard(edit state, :remove(frame)) is none { return false }
  for command in later {
    invariant state.is_sound() and not state.is_known(frame)

    _ = apply_or_discard(edit state, command)
  }

  true
}

// A stamp never has two meanings. Whatever commands follow, even if they remove a frame and define
// it again, it's either at a later version or has the same parent and pose.
pub fn stamp_keeps_its_meaning(edit state: State, stamp: Stamp, later: [Command]) {
  proved require state.is_sound() and state.frames.row(stamp.frame)?.current == stamp.version
  claim if state.frames.row(stamp.frame) is some(frame) {
    frame.current > stamp.version or is_unmoved(old state, state, stamp)
  }

  spec start = state
  for command in later {
    invariant state.is_sound() and poses_are_kept(start, state)
    invariant if state.frames.row(stamp.frame) is some(frame) {
      frame.current > stamp.version or is_unmoved(start, state, stamp)
    }

    _ = apply_or_discard(edit state, command)
  }
}

fn newest(state: State, frame: Name) -> Stamp {
  Stamp { frame, version: state.frames.get(frame)?.latest else panic("its set was accepted") }
}

// A frame is only removed once all of its versions have taken effect.
fn has_reached(state: State, stamp: Stamp) -> Bool {
  frame = state.frames.get(stamp.frame) else return true
  frame.current >= stamp.version
}

// Returns the reply. As in the store, a command that fails changes nothing.
fn apply_or_discard(edit state: State, command: Command) -> Text? {
  var draft = copy state
  reply = commands.apply(edit draft, command) catch _ { return none }
  state = draft
  reply
}

spec fn holds_lineage(start: State, now: State, run: RunId, frame: Name) -> Bool {
  every stamp in lineage(start.frames, frame) {
    now.has_hold(run, stamp.frame) and is_unmoved(start, now, stamp)
  }
}

// The stamp is still the frame's current version, with the same pose and the same parent.
spec fn is_unmoved(start: State, now: State, stamp: Stamp) -> Bool {
  key = (stamp.frame, stamp.version)
  start.frames.row(stamp.frame) is some(was)
    and now.frames.row(stamp.frame) is some(frame)
    and frame.current == stamp.version
    and frame.parent == was.parent
    and identical(now.calibrations.row(key), start.calibrations.row(key))
}

proof fn lineage_is_kept(start: State, now: State, name: Name) {
  require start.is_rooted(), now.is_rooted()
  require start.is_known(name)
  require every stamp in lineage(start.frames, name) { is_unmoved(start, now, stamp) }
  decreases start.frames.row(name)?.depth else 0
  claim lineage(now.frames, name) == lineage(start.frames, name)

  if start.frames.row(name) is some(frame) { lineage_is_kept(start, now, frame.parent) }
}

proof fn product_is_kept(start: State, now: State, chain: [Stamp]) {
  require every stamp in chain { is_unmoved(start, now, stamp) }
  claim identical(composed(now.calibrations, chain), composed(start.calibrations, chain))

  if chain.size > 0 { product_is_kept(start, now, chain[..chain.size - 1]) }
}
