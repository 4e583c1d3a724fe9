// These tests run the real main on a simulated network, disk and clock.
import concurrency_check
import sim
import tasks
import server/scenarios {
  checkpoint, close, power_loss, send_sigterm, set_disk_fault, start, wait, write_bytes,
}
import ./exact_poses { Placement }
import ./helpers { at }
import ./model { Model, Part, RunNumber, Step }

with scenarios

fn with_server(scenario: fn()) {
  scenarios.run(main, settings: ["--listen", "127.0.0.1:8090"], scenario)
}

// Sends a request on the named connection, which stays open. Returns the reply, which is empty if
// there wasn't one.
fn send(connection: Str, request: Str) -> Text {
  write_bytes(connection, "{request}\n", 10s).bytes().utf8_lossy().trim_end()
}

test "runs that open at once each get their own number, which a restart doesn't give out again" {
  with_server(() => {
    replies = simulate(only: [], () => tasks.map_index(3, i => send("robot-{i}", "OPEN weld")))
    expect replies.sorted() == ["OK 1", "OK 2", "OK 3"]

    power_loss()
    start([])
    expect send("robot", "OPEN weld") == "OK 4"
  })
}

test "a bad argument leaves the connection open" {
  with_server(() => {
    expect send("robot", "OPEN\nOPEN a/b\r\nOPEN  weld\r")
      == "ERR wrong_argument_count\nERR bad_name\nOK 1"
  })
}

test "a line that isn't a command closes the connection, and the lines after it aren't run" {
  with_server(() => {
    for (line, word) in [("HELLO", "unknown_command"), ("x".repeat(1_025), "line_too_long")] {
      reply = write_bytes(word, "{line}\nOPEN weld\n", 1s)
      expect reply.bytes() == "ERR {word}\n"
      expect reply.is_closed()
    }

    expect send("robot", "OPEN weld") == "OK 1"
  })
}

test "a shutdown doesn't wait for an idle client" {
  with_server(() => {
    expect send("robot", "OPEN weld") == "OK 1"
    since = checkpoint()
    send_sigterm()
    expect since.exit_codes() == [0]
    elapsed_ms = checkpoint().at - since.at
    expect elapsed_ms < 1000
  })
}

// Leaves run 1 using a pallet's version 1, with version 2 queued.
fn queue_a_recalibration() {
  expect send("station", "DEFINE pallet base {at(500)}") == "OK 1"
  expect send("robot", "OPEN weld") == "OK 1"
  expect send("robot", "GET 1 pallet") == "OK {at(500)} pallet@1"
  expect send("station", "RECALIBRATE pallet {at(501)}") == "OK 2 queued 1"
}

test "a run keeps its frames through silence, a dropped connection and a power failure" {
  with_server(() => {
    queue_a_recalibration()
    wait(8h, jumps: 10)
    expect send("robot", "GET 1 pallet") == "OK {at(500)} pallet@1"

    close("robot")
    expect send("operator", "PENDING") == "OK 1\npallet 1 2 1"

    power_loss()
    start([])
    expect send("robot-again", "GET 1 pallet") == "OK {at(500)} pallet@1"
    expect send("robot-again", "CLOSE 1") == "OK"
    expect send("robot-again", "COMPOSE pallet") == "OK {at(501)} pallet@2"
  })
}

// It could be the start of "CLOSE 12".
test "a line that's cut off by a dropped connection isn't run" {
  with_server(() => {
    queue_a_recalibration()
    _ = write_bytes("other-robot", "CLOSE 1", 1s)
    close("other-robot")
    wait(1s)
    expect send("operator", "RUNS") == "OK 1\n1 weld 1"
  })
}

test "with a full disk, a run gets the frames that it holds, and none that it can't hold" {
  with_server(() => {
    queue_a_recalibration()
    expect send("station", "DEFINE tool base {at(90)}") == "OK 1"
    set_disk_fault(:full)
    expect send("robot", "GET 1 tool") == "ERR full"
    expect send("robot", "GET 1 pallet") == "OK {at(500)} pallet@1"
    expect send("operator", "USES 1") == "OK 1\npallet 1"

    set_disk_fault(:ok)
    expect send("robot", "GET 1 tool") == "OK {at(90)} tool@1"
  })
}

// ## Callers at the same time

type Call = concurrency_check.Call<Step, Text>

const cell_frames: List<Step> = [
  :define(:pallet, :base, Placement {}),
  :define(:nest, :pallet, Placement {}),
  :define(:pin, :nest, Placement {}),
  :define(:tool, :base, Placement {}),
]

// The reply is none if the server didn't say whether the step happened.
fn call(connection: Str, step: Step) -> Call {
  pace = concurrency_check.Timing { gaps: [0s, 0s, 1ms, 150ms] }
  concurrency_check.call_or_unknown(step, pace, request => {
    reply = send(connection, request.line())
    if reply is "" | "ERR maybe_saved" { none } else { reply }
  })
}

fn run_program(connection: Str) -> List<Call> {
  opened = call(connection, :open)
  number = opened.result?.strip_prefix("OK ")?.to_int() else return [opened]
  run = RunNumber.of(number) else panic("only a few runs are opened")
  steps: List<Step> = [:get(run, sim.one_of([Part.nest, :pallet])), :get(run, :nest), :close(run)]
  [opened] + steps.map(step => call(connection, step))
}

fn run_station(connection: Str) -> List<Call> {
  steps: List<Step> = [
    :recalibrate(:pallet, Placement { offset: [1, 0, 0], turn: :third }),
    :recalibrate(:nest, Placement { offset: [10, 0, 0] }),
    :pending(none),
    :recalibrate(:pallet, Placement { offset: [2, 0, 0], turn: :half_z }),
  ]
  steps.map(step => call(connection, step))
}

fn run_cell() -> List<List<Call>> {
  tasks.map_index(3, i => if i == 0 { run_station("station") } else { run_program("robot-{i}") })
}

// Reads what the callers left behind, and expects the model to explain all the replies.
fn expect_a_sequential_order(calls: List<List<Call>>) {
  audit: List<Step> = [:pending(none), :versions(:pallet, none), :versions(:nest, none)]
  audit_calls = audit.map(step => call("auditor", step))
  expect audit_calls.all(made => made.result is some(reply) and reply.starts_with("OK"))

  history = concurrency_check.merge(calls + [audit_calls])
  var at_start = Model.new()
  for step in cell_frames { _ = at_start.reply(step) }

  violation = concurrency_check.find_violation(at_start, history, (plain, made) => {
    if made.result is some("ERR full" | "ERR not_saved") { return true }
    made.result == plain.reply(made.request)
  })

  expect violation is none
}

fn define_frames() {
  for step in cell_frames { expect send("setup", step.line()) == "OK 1" }
}

test "runs and recalibrations at the same time get the replies of some sequential order" {
  with_server(() => {
    define_frames()
    calls = simulate(only: [], run_cell)
    expect calls.all(own => own.all(made => made.result is some(reply) and reply.starts_with("OK")))
    expect_a_sequential_order(calls)
  })
}

// Each run has a different crash, power loss or disk fault.
test "whatever fails, each request happens whole or not at all, and a confirmed one is kept" {
  set_time_limit(120s)
  with_server(() => {
    define_frames()
    expect_a_sequential_order(simulate(run_cell))
  })
}
