// The requests that only read.
import ./names { Name, RunId }
import ./poses
import ./protocol { Query }
import ./state { State }
import ./transforms

const page_size = 100

// One line past the page shows whether there are more.
const lines_to_read = page_size + 1

// Returns the reply.
pub fn answer(state: State, query: Query) -> Text {
  match query {
    :compose(frame, reference) =>
      "OK {transforms.format(transforms.between(state, frame, reference))}"
    :frames(after) => listing(frames(state, after))
    :versions(frame, after) => listing(versions(state, frame, after))
    :runs(after) => listing(runs(state, after))
    :uses(run, after) => listing(frames_used(state, run, after))
  }
}

fn listing(lines: [Text]) -> Text {
  page = lines.first_items(page_size)
  var reply = "OK {page.size}"
  if lines.size > page_size { reply.add(" more") }
  for line in page { reply.add("\n{line}") }
  reply
}

fn frames(state: State, after: Name?) -> List<Text> {
  state.frames.all().after(after).limit(lines_to_read).map(row => {
    frame = row.value()
    "{row.key()} {frame.parent} {frame.current} {state.count_runs_holding(row.key())}"
  })
}

fn versions(state: State, name: Name, after: Int?) -> List<Text> {
  _ = state.frame(name)
  state.calibrations.all().under(name).after((name, after else 0)).limit(lines_to_read).map(row => {
    (_, version) = row.key()
    "{version} current {poses.format(row.value())}"
  })
}

fn runs(state: State, after: RunId?) -> List<Text> {
  state.runs.all().after(after).limit(lines_to_read).map(row => {
    "{row.key()} {row.value().program} {state.count_frames_held_by(row.key())}"
  })
}

fn frames_used(state: State, run: RunId, after: Name?) -> List<Text> {
  state.check_open(run)
  state.frames_held_by(run, after, lines_to_read).map(name => "{name} {state.frame(name).current}")
}
