// Scenarios run the real main on a simulated network, disk and clock. This file has their helpers,
// and those on restarts. The rest are in talk.tests, dispatch.tests, quiet_log.tests and
// races.tests.
import tasks
import server/scenarios {
  checkpoint, close, kill, power_loss, send_sigterm, start, wait, write_bytes,
}
import ./exact_poses { Placement }
import ./helpers { at, cell_definitions, expect_b_to_be_unknown }
import ./model { Model, Step }

with scenarios

// ## Helpers

pub fn with_server(scenario: fn()) {
  scenarios.run(main, settings: ["--listen", "127.0.0.1:8090"], scenario)
}

// Sends a request on the named connection, which stays open. Returns the reply, which is empty if
// there wasn't one.
pub fn send(connection: Str, request: Str) -> Text {
  write_bytes(connection, "{request}\n", 10s).bytes().utf8_lossy().trim_end()
}

fn define_cell() {
  for line in cell_definitions { expect send("station", line) == "OK 1" }
}

// Leaves run 1 using a pallet's version 1, with version 2 queued.
pub fn queue_a_recalibration() {
  expect send("station", "DEFINE pallet base {at(500)}") == "OK 1"
  expect send("robot", "OPEN weld") == "OK 1"
  expect send("robot", "GET 1 pallet") == "OK {at(500)} pallet@1"
  expect send("station", "RECALIBRATE pallet {at(501)}") == "OK 2 queued 1"
}

pub fn open_every_run() {
  expect send("robot", List.filled(1_000, "OPEN weld").join("\n")).ends_with("\nOK 1000")
}

// ## Helpers for the model's steps

pub const turned = Placement { offset: [1, 0, 0], turn: :third }
pub const shifted = Placement { offset: [10, 0, 0] }

pub const pallet_and_nest: List<Step> = [
  :define(:pallet, :base, Placement {}),
  :define(:nest, :pallet, shifted),
]

// Only run 1 uses the pallet.
pub const two_runs_and_a_queue: List<Step> = [
  :open_with(:pallet, none, none),
  :open,
  :recalibrate(:pallet, turned),
]

pub fn send_steps(connection: Str, steps: [Step]) -> Text {
  send(connection, steps.map(step => step.line()).join("\n"))
}

pub fn model_replies(edit plain: Model, steps: [Step]) -> Text {
  steps.map(step => plain.reply(step)).join("\n")
}

// Takes these steps on a new server, and returns a model in the same state.
pub fn set_up(steps: [Step]) -> Model {
  var plain = Model.new()
  expect send_steps("setup", steps) == model_replies(edit plain, steps)
  plain
}

// ## Stops and restarts

test "a shutdown doesn't wait for an idle client" {
  with_server(() => {
    expect send("robot", "OPEN weld") == "OK 1"
    since = checkpoint()
    send_sigterm()
    expect since.exit_codes() == [0]
    elapsed_ms = checkpoint().at - since.at
    expect elapsed_ms < 1000
  })
}

test "runs that open at once each get their own number, which a restart doesn't give out again" {
  with_server(() => {
    replies = simulate(only: [], () => tasks.map_index(3, i => send("robot-{i}", "OPEN weld")))
    expect replies.sorted() == ["OK 1", "OK 2", "OK 3"]

    power_loss()
    start([])
    expect send("robot", "OPEN weld") == "OK 4"
  })
}

test "a run keeps its frames through silence, a dropped connection and a power failure" {
  with_server(() => {
    queue_a_recalibration()
    wait(8h, jumps: 10)
    expect send("robot", "GET 1 pallet") == "OK {at(500)} pallet@1"

    close("robot")
    expect send("operator", "PENDING") == "OK 1\npallet 1 2 1"

    power_loss()
    start([])
    expect send("robot-again", "GET 1 pallet") == "OK {at(500)} pallet@1"
    expect send("robot-again", "CLOSE 1") == "OK"
    expect send("robot-again", "COMPOSE pallet") == "OK {at(501)} pallet@2"
  })
}

test "a power failure doesn't bring back a closed run, its number or a past version" {
  with_server(() => {
    queue_a_recalibration()
    expect send("robot", "CLOSE 1") == "OK"

    power_loss()
    start([])
    expect send("robot-again", "GET 1 pallet") == "ERR no_such_run"
    expect send("robot-again", "OPEN weld") == "OK 2"
    expect send("robot-again", "GET 2 pallet") == "OK {at(501)} pallet@2"
    expect send("station-again", "RECALIBRATE pallet {at(502)}") == "OK 3 queued 2"
  })
}

test "ties chain, survive a restart, and end" {
  with_server(() => {
    define_cell()
    expect send("robot", "OPEN weld") == "OK 1"
    expect send("robot", "GET 1 a") == "OK {at(1)} a@1"
    expect send("station", "RECALIBRATE_SET a {at(10)} b {at(20)}") == "OK a@2 b@2 queued 1"
    expect send("station", "RECALIBRATE_SET b {at(21)} c {at(30)}") == "OK b@3 c@2 queued 1"
    expect send("station", "RECALIBRATE c {at(31)}") == "OK 3 queued 1"
    expect send("robot", "OPEN glue") == "OK 2"
    expect send("robot", "GET 2 c") == "OK {at(3)} c@1"

    kill()
    start([])
    expect send("again", "PENDING") == "OK 3\na 1 2 1 2\nb 1 3 1 2\nc 1 3 1 2"
    expect send("again", "CLOSE 1") == "OK"
    expect send("again", "COMPOSE a") == "OK {at(1)} a@1"
    expect send("again", "CLOSE 2") == "OK"
    expect send("again", "COMPOSE b") == "OK {at(21)} b@3"
    expect send("again", "OPEN weld") == "OK 3"
    expect send("again", "GET 3 a") == "OK {at(10)} a@2"
    expect send("again", "RECALIBRATE c {at(32)}") == "OK 4 current"
  })
}

test "a drain lets the recalibration through, survives a restart, and ends" {
  with_server(() => {
    define_cell()
    expect send("robot", "OPEN weld") == "OK 1"
    expect send("robot", "GET 1 pallet") == "OK {at(500)} pallet@1"
    expect send("station", "RECALIBRATE pallet {at(505)}") == "OK 2 queued 1"
    expect send("operator", "DRAINS") == "OK 0"
    expect send("operator", "DRAIN pallet") == "OK queued 1"
    expect send("newcomer", "OPEN glue") == "OK 2"
    expect send("newcomer", "GET 2 a") == "OK {at(1)} a@1"
    expect send("newcomer", "GET 2 nest") == "ERR draining pallet"
    expect send("newcomer", "USES 2") == "OK 1\na 1"
    expect send("robot", "GET 1 nest") == "OK {at(520)} nest@1 pallet@1"
    expect send("operator", "COMPOSE nest") == "OK {at(520)} nest@1 pallet@1"
    expect send("station", "RECALIBRATE pallet {at(506)}") == "OK 3 queued 1"

    kill()
    start([])
    expect send("again", "DRAINS") == "OK 1\npallet 1 3 1"
    expect send("again", "GET 2 pallet") == "ERR draining pallet"
    expect send("again", "CLOSE 1") == "OK"
    expect send("again", "DRAINS") == "OK 0"
    expect send("again", "GET 2 nest") == "OK {at(526)} nest@1 pallet@3"
    expect send("again", "RECALIBRATE pallet {at(507)}") == "OK 4 queued 2"
    expect send("again", "OPEN weld") == "OK 3"
    expect send("again", "GET 3 pallet") == "OK {at(506)} pallet@3"
  })
}

test "a drain that a set has widened survives a crash, and so does its end" {
  with_server(() => {
    define_cell()
    expect send("robot", "OPEN weld a b") == "OK 1"
    expect send("station", "RECALIBRATE a {at(10)}") == "OK 2 queued 1"
    expect send("operator", "DRAIN a") == "OK queued 1"
    expect send("station", "RECALIBRATE_SET b {at(20)} c {at(30)}") == "OK b@2 c@2 queued 1"
    expect send("station", "RECALIBRATE_SET a {at(11)} c {at(31)}") == "OK a@3 c@3 queued 1"

    kill()
    start([])
    expect send("again", "OPEN glue b") == "ERR draining b"
    expect send("again", "UNDRAIN c") == "OK"

    kill()
    start([])
    expect send("once-more", "DRAINS") == "OK 0"
    expect send("once-more", "OPEN glue a") == "OK 2"
    expect send("once-more", "PENDING") == "OK 3\na 1 3 1 2\nb 1 2 1 2\nc 1 3 1 2"
  })
}

test "a removed frame stays unknown after a crash, and its versions aren't given out again" {
  is_power_lost = each(false, true)
  with_server(() => {
    define_cell()
    expect send("station", "RECALIBRATE b {at(20)}") == "OK 2 current"
    expect send("operator", "REMOVE b") == "OK"

    if is_power_lost { power_loss() } else { kill() }
    start([])
    expect_b_to_be_unknown(request => send("again", request))
    expect send("again", "DEFINE b a {at(7)}") == "OK 3"
    expect send("again", "GET 1 b") == "OK {at(8)} b@3 a@1"
  })
}
