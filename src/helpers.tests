// Lets a test send requests to a State, with no server or disk.
import server/saved_state { fake_tx, run_rules }
import ./commands
import ./protocol
import ./queries
import ./rejection { Draining, Rejection }
import ./state { Growth, State }

// Returns the name of the first of the store's rules that this change breaks.
pub fn broken_rule(before: State, after: State) -> Text? {
  var tx = fake_tx("", Moment.epoch())
  run_rules(before, after, edit tx)
  tx.broken_rule.map(name => "{name}")
}

// Returns the reply. As in the store, a rejected request's draft is discarded.
pub fn send(edit state: State, line: Str) -> Text {
  var draft = copy state
  reply = reply_or_error(() => respond(edit draft, line))
  expect_same_without_store(state, line, reply, draft)
  if reply.starts_with("ERR") { return reply }

  expect broken_rule(state, draft) is none
  state = draft
  reply
}

fn reply_or_error(answer: fn() -> Text fails Rejection | Draining) -> Text {
  answer() catch e {
    match e {
      Rejection(reason) => "ERR {reason.name}"
      Draining(drain) => "ERR draining {drain.frame}"
    }
  }
}

// What the server works out before it goes to the store has to agree with what the command did.
fn expect_same_without_store(before: State, line: Str, reply: Str, after: State) {
  :command(command) = (protocol.parse(line) catch _ { return }) else return
  expect reply == reply_or_error(() => {
    growth = commands.check(before, command)
    expect growth == Growth {
      frames: max(after.frames.size() - before.frames.size(), 0),
      runs: max(after.runs.size() - before.runs.size(), 0),
      holds: max(after.count_holds() - before.count_holds(), 0),
    }

    expect reply.starts_with("OK")
    reply
  })

  if commands.reply_without_change(before, command) is some(early) { expect early == reply }
}

fn respond(edit state: State, line: Str) -> Text {
  match protocol.parse(line) {
    :command(command) => commands.apply(edit state, command)
    :query(query) => queries.answer(state, query)
  }
}

pub fn state_after(lines: [Text]) -> State {
  var state = State.new()
  for line in lines { expect send(edit state, line).starts_with("OK") }

  state
}

// A nest is on a pallet, and a, b and c are on the base.
pub const cell_definitions: List<Text> = [
  "DEFINE pallet base {at(500)}",
  "DEFINE nest pallet {at(20)}",
  "DEFINE a base {at(1)}",
  "DEFINE b base {at(2)}",
  "DEFINE c base {at(3)}",
]

pub fn cell() -> State { state_after(cell_definitions) }

// Asks a `cell` that has had b removed, and no runs, for b in every way. It leaves run 1 using a.
pub fn expect_b_to_be_unknown(ask: fn(Str) -> Text) {
  rest = "c base 1 1 0\nnest pallet 1 1 0\npallet base 1 1 0"
  expect ask("FRAMES") == "OK 4\na base 1 1 0\n{rest}"
  expect ask("FRAMES b") == "OK 3\n{rest}"

  expect ask("OPEN weld a b") == "ERR no_such_frame"
  expect ask("OPEN weld a") == "OK 1"
  for request in [
    "COMPOSE b",
    "COMPOSE a b",
    "VERSIONS b",
    "RECALIBRATE b {at(21)}",
    "RECALIBRATE_SET a {at(10)} b {at(21)}",
    "DRAIN b",
    "UNDRAIN b",
    "DEFINE tip b {at(5)}",
    "GET 1 b",
    "REMOVE b",
  ] {
    expect ask(request) == "ERR no_such_frame"
  }

  expect ask("GET 1 a") == "OK {at(1)} a@1"
  for listing in ["PENDING b", "DRAINS b", "USES 1 b"] { expect ask(listing) == "OK 0" }
}

// Returns a pose that's offset along x, and isn't rotated.
pub fn at(x: Int) -> Text { "{x} 0 0 0 0 0 1" }
