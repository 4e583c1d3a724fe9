// The requests that only read.
import ./names { RunId }
import ./protocol { Query }
import ./state { State }

const page_size = 100

// One line past the page shows whether there are more.
const lines_to_read = page_size + 1

// Returns the reply.
pub fn answer(state: State, query: Query) -> Text {
  match query {
    :runs(after) => listing(runs(state, after))
  }
}

fn listing(lines: [Text]) -> Text {
  page = lines.first_items(page_size)
  var reply = "OK {page.size}"
  if lines.size > page_size { reply.add(" more") }
  for line in page { reply.add("\n{line}") }
  reply
}

fn runs(state: State, after: RunId?) -> List<Text> {
  state.runs.all().after(after).limit(lines_to_read).map(row => "{row.key()} {row.value().program}")
}
