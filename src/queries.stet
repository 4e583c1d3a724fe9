// The requests that only read.
import ./commands
import ./names { Name, RunId }
import ./poses
import ./protocol { Command, Query }
import ./state { depth_is_length_of_lineage, Growth, State }
import ./transforms

const page_size = 100

// One line past the page shows whether there are more.
const lines_to_read = page_size + 1

// Returns the reply.
pub fn answer(state: State, query: Query) -> Text {
  match query {
    :compose(frame, reference) =>
      "OK {transforms.format(transforms.between(state, frame, reference))}"
    :frames(after) => listing(frames(state, after))
    :versions(frame, after) => listing(versions(state, frame, after))
    :pending(after) => listing(pending(state, after, _ => true))
    :drains(after) => listing(pending(state, after, name => state.is_draining(name)))
    :runs(after) => listing(runs(state, after))
    :uses(run, after) => listing(frames_used(state, run, after))
  }
}

// Returns the reply to a GET that has nothing to save, or none if it has to be run as a command.
pub fn repeated_get(state: State, run: RunId, frame: Name) -> Text? {
  claim if state.is_rooted() { (result is not none) == state.has_served(run, frame) }
  claim if state.is_rooted() and result is some(reply) {
    reply == transforms.current_answer(state, frame)
  }

  chain = try state.held_chain(run, frame)
  "OK {transforms.format(transforms.along(state, chain))}"
}

pub spec fn is_already_so(state: State, command: Command) -> Bool {
  match command {
    :get(run, frame) => state.has_served(run, frame)
    :drain(frame) => state.has_drain(frame) or not state.has_queue(frame)
    :undrain(frame) => not state.has_drain(frame)
    else => false
  }
}

// Returns the reply to a command that asks for what's already so, or else none.
pub fn reply_without_change(state: State, command: Command) -> Text? {
  claim if state.is_sound() {
    (result is not none) == (commands.is_valid(state, command) and is_already_so(state, command))
  }

  claim if state.is_sound() and result is some(reply) {
    match command {
      :get(_, frame) => reply == transforms.current_answer(state, frame)
      :drain(frame) if state.has_queue(frame) => reply == "OK queued {awaited_runs(state, frame)}"
      :drain(_) => reply == "OK current"
      else => reply == "OK"
    }
  }

  match command {
    :get(run, frame) => repeated_get(state, run, frame)
    :drain(frame) | :undrain(frame) if not state.frames.has(frame) => none
    :drain(frame) if not state.is_queued(frame) => "OK current"
    :drain(frame) if state.is_draining(frame) => "OK queued {awaited_runs(state, frame)}"
    :undrain(frame) if not state.is_draining(frame) => "OK"
    else => none
  }
}

// Fails as the command would, and otherwise returns what it would add.
pub fn check_command(state: State, command: Command) -> Growth {
  claim if state.is_sound() { succeeds == commands.is_valid(state, command) }

  match command {
    :define(frame, parent, _) => {
      proof if state.is_rooted() { depth_is_length_of_lineage(state, parent) }
      _ = state.depth_of_new_frame(frame, parent)
      return Growth { frames: 1 }
    }
    :open(_, frames) => {
      run = RunId(state.runs_opened + 1)
      return Growth { runs: 1, holds: state.count_new_holds(run, state.chains_for_new_run(frames)) }
    }
    :get(run, frame) => return Growth {
      holds: state.count_new_holds(run, state.chain_for_run(run, frame)),
    }
    :remove(frame) => state.check_removable(frame)
    :recalibrate(frame, _) | :drain(frame) | :undrain(frame) => _ = state.frame(frame)
    :recalibrate_set(entries) => for entry in entries { _ = state.frame(entry.frame) }
    :close(run) => state.check_open(run)
  }

  Growth {}
}

fn listing(lines: [Text]) -> Text {
  page = lines.first_items(page_size)
  var reply = "OK {page.size}"
  if lines.size > page_size { reply.add(" more") }
  for line in page { reply.add("\n{line}") }
  reply
}

fn frames(state: State, after: Name?) -> List<Text> {
  state.frames.all().after(after).limit(lines_to_read).map(row => {
    frame = row.value()
    "{row.key()} {frame.parent} {frame.current} {frame.latest} {state.count_runs_holding(row.key())}"
  })
}

fn versions(state: State, name: Name, after: Int?) -> List<Text> {
  current = state.frame(name).current
  state.calibrations.all().under(name).after((name, after else 0)).limit(lines_to_read).map(row => {
    (_, version) = row.key()
    status = if version < current {
      "past"
    } else if version == current {
      "current"
    } else {
      "queued"
    }

    "{version} {status} {poses.format(row.value())}"
  })
}

fn pending(state: State, after: Name?, is_listed: fn(Name) -> Bool) -> List<Text> {
  // Tied frames all wait for the same runs, which can take a while to find.
  var lines = List<Text>(), runs_by_leader = Map<Name, Text>()
  for row in state.frames.all().after(after) {
    (name, frame) = (row.key(), row.value())
    if frame.current == frame.latest or not is_listed(name) { continue }
    awaited =
      runs_by_leader.get_or_insert_by(state.leader_of(name), () => awaited_runs(state, name))
    lines.push("{name} {frame.current} {frame.latest} {awaited}")
    if lines.size == lines_to_read { break }
  }

  lines
}

// Lists the runs that a recalibration of this frame has to wait for.
pub fn awaited_runs(state: State, frame: Name) -> Text {
  state.runs_blocking(frame).map(run => "{run}").join(" ")
}

fn runs(state: State, after: RunId?) -> List<Text> {
  state.runs.all().after(after).limit(lines_to_read).map(row => {
    "{row.key()} {row.value().program} {state.count_frames_held_by(row.key())}"
  })
}

fn frames_used(state: State, run: RunId, after: Name?) -> List<Text> {
  state.check_open(run)
  state.frames_held_by(run, after, lines_to_read).map(name => "{name} {state.frame(name).current}")
}
