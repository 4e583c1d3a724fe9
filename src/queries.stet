// The requests that only read.
import ./names { Name, RunId }
import ./poses
import ./protocol { Query }
import ./state { State }
import ./transforms

const page_size = 100

// One line past the page shows whether there are more.
const lines_to_read = page_size + 1

// Returns the reply.
pub fn answer(state: State, query: Query) -> Text {
  match query {
    :compose(frame, reference) =>
      "OK {transforms.format(transforms.between(state, frame, reference))}"
    :frames(after) => listing(frames(state, after))
    :versions(frame, after) => listing(versions(state, frame, after))
    :pending(after) => listing(pending(state, after, _ => true))
    :drains(after) => listing(pending(state, after, name => state.is_draining(name)))
    :runs(after) => listing(runs(state, after))
    :uses(run, after) => listing(frames_used(state, run, after))
  }
}

fn listing(lines: [Text]) -> Text {
  page = lines.first_items(page_size)
  var reply = "OK {page.size}"
  if lines.size > page_size { reply.add(" more") }
  for line in page { reply.add("\n{line}") }
  reply
}

fn frames(state: State, after: Name?) -> List<Text> {
  state.frames.all().after(after).limit(lines_to_read).map(row => {
    frame = row.value()
    "{row.key()} {frame.parent} {frame.current} {frame.latest} {state.count_runs_holding(row.key())}"
  })
}

fn versions(state: State, name: Name, after: Int?) -> List<Text> {
  current = state.frame(name).current
  state.calibrations.all().under(name).after((name, after else 0)).limit(lines_to_read).map(row => {
    (_, version) = row.key()
    status = if version < current {
      "past"
    } else if version == current {
      "current"
    } else {
      "queued"
    }

    "{version} {status} {poses.format(row.value())}"
  })
}

fn pending(state: State, after: Name?, is_listed: fn(Name) -> Bool) -> List<Text> {
  // Tied frames all wait for the same runs, which can take a while to find.
  var lines = List<Text>(), runs_by_leader = Map<Name, Text>()
  for row in state.frames.all().after(after) {
    (name, frame) = (row.key(), row.value())
    if frame.current == frame.latest or not is_listed(name) { continue }
    awaited =
      runs_by_leader.get_or_insert_by(state.leader_of(name), () => awaited_runs(state, name))
    lines.push("{name} {frame.current} {frame.latest} {awaited}")
    if lines.size == lines_to_read { break }
  }

  lines
}

// Lists the runs that a recalibration of this frame has to wait for.
pub fn awaited_runs(state: State, frame: Name) -> Text {
  state.runs_blocking(frame).map(run => "{run}").join(" ")
}

fn runs(state: State, after: RunId?) -> List<Text> {
  state.runs.all().after(after).limit(lines_to_read).map(row => {
    "{row.key()} {row.value().program} {state.count_frames_held_by(row.key())}"
  })
}

fn frames_used(state: State, run: RunId, after: Name?) -> List<Text> {
  state.check_open(run)
  state.frames_held_by(run, after, lines_to_read).map(name => "{name} {state.frame(name).current}")
}
