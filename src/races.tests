// Several callers use the server at once, and the model has to explain all of their replies.
import concurrency_check
import tasks
import server/scenarios
import ./exact_poses { Placement }
import ./main {
  model_replies, pallet_and_nest, send_steps, set_up, shifted, turned, two_runs_and_a_queue,
  with_server,
}
import ./model { Model, Part, RunNumber, Step }

with scenarios

const flipped = Placement { offset: [2, 0, 0], turn: :half_z }

// ## Callers at the same time

// A call is one step, apart from the audit, which sends several at once.
type Call = concurrency_check.Call<List<Step>, Text>

// The reply is none if the server didn't say whether the steps happened.
fn call(connection: Str, steps: List<Step>) -> Call {
  pace = concurrency_check.Timing { gaps: [0s, 0s, 1ms, 150ms] }
  concurrency_check.call_or_unknown(steps, pace, request => {
    reply = send_steps(connection, request)
    if reply is "" | "ERR maybe_saved" { none } else { reply }
  })
}

fn call_each(connection: Str, steps: [Step]) -> List<Call> {
  steps.map(step => call(connection, [step]))
}

// Each caller takes its own steps in turn.
fn run_callers(callers: [List<Step>]) -> List<List<Call>> {
  tasks.map_index(callers.size, i => call_each("caller-{i}", callers[i]))
}

// Reads what the callers left behind, and expects the model to explain all the replies. Only a
// server that has met a fault may refuse, and only what it would have to save. That can be any
// DRAIN or UNDRAIN, since it may have to overrule one that's in doubt.
fn expect_a_sequential_order(plain: Model, calls: List<List<Call>>, may_refuse: Bool = false) {
  audit = call("auditor", [
    :frames(none),
    :runs(none),
    :pending(none),
    :drains(none),
    :uses(1, none),
    :uses(2, none),
    :versions(:pallet, none),
    :versions(:nest, none),
  ])
  expect audit.result is some(reply) and reply.starts_with("OK")

  history = concurrency_check.merge(calls + [[audit]])
  violation = concurrency_check.find_violation(plain, history, (so_far, made) => {
    if may_refuse and made.result is some("ERR full" | "ERR not_saved") {
      return made.request.any(
        step => step is :drain(_) | :undrain(_) or not so_far.only_reads(step)
      )
    }

    made.result == model_replies(edit so_far, made.request)
  })

  expect violation is none
}

fn run_program(connection: Str, first_frame: Part) -> List<Call> {
  opened = call(connection, [:open])
  number = opened.result?.strip_prefix("OK ")?.to_int() else return [opened]
  run = RunNumber.of(number) else panic("only a few runs are opened")
  [opened] + call_each(connection, [:get(run, first_frame), :get(run, :nest), :close(run)])
}

test "runs and recalibrations at the same time get the replies of some sequential order" (
  asks_for_pallet_first: [Bool; 2],
  places: [Placement; 3],
) {
  station: List<Step> = [
    :recalibrate(:pallet, places[0]),
    :recalibrate(:nest, places[1]),
    :pending(none),
    :recalibrate(:pallet, places[2]),
    :recalibrate_set((:nest, places[0]), (:pallet, places[1]), none),
  ]
  with_server(() => {
    plain = set_up(pallet_and_nest)
    calls = simulate(only: [], () => tasks.map_index(3, i => {
      if i == 2 { return call_each("station", station) }
      run_program("robot-{i}", if asks_for_pallet_first[i] { :pallet } else { :nest })
    }))

    expect calls.all(own => own.all(made => made.result is some(reply) and reply.starts_with("OK")))
    expect_a_sequential_order(plain, calls)
  })
}

test "any requests at the same time get the replies of some sequential order" (
  callers: [[Step; 3]; 3],
) {
  with_server(() => {
    plain = set_up(pallet_and_nest + [:open, :open, :get(1, :nest), :recalibrate(:pallet, turned)])
    calls = simulate(only: [], () => run_callers(callers.map(steps => copy steps[..])))
    expect calls.all(own => own.all(made => made.result is not none))
    expect_a_sequential_order(plain, calls)
  })
}

test "drains and newcomers at the same time get the replies of some sequential order" (
  asked_for: [Part; 2],
  ending: Step,
) {
  callers: List<List<Step>> = [
    [:drain(:pallet), :drains(none), :undrain(:pallet), :drain(:pallet)],
    [:get(2, :nest), :get(2, asked_for[0]), :close(2)],
    [:open_with(asked_for[1], :nest, none), :recalibrate(:pallet, flipped), ending],
    [:get(1, :nest), :close(1)],
  ]
  with_server(() => {
    plain = set_up(pallet_and_nest + two_runs_and_a_queue)
    calls = simulate(only: [], () => run_callers(callers))
    expect calls.all(own => own.all(made => made.result is not none))
    expect_a_sequential_order(plain, calls)
  })
}

test "removals and a frame's users at the same time get the replies of some sequential order" (
  ending: Step,
) {
  callers: List<List<Step>> = [
    [:remove(:nest), :remove(:pallet), :remove(:nest), :define(:nest, :base, turned)],
    [:get(1, :nest), :get(1, :nest), :close(1)],
    [:define(:pin, :nest, shifted), :recalibrate(:nest, flipped), :remove(:pin), ending],
    [:open_with(:pallet, none, none), :close(2), :remove(:nest)],
  ]
  with_server(() => {
    plain = set_up(pallet_and_nest + [:open])
    calls = simulate(only: [], () => run_callers(callers))
    expect calls.all(own => own.all(made => made.result is not none))
    expect_a_sequential_order(plain, calls)
  })
}

// ## Crashes and disk faults

// Each run has a different crash, power loss or disk fault. Each request has to happen whole or not
// at all, and a confirmed one has to be kept. A simulation's runs share a budget of steps, and many
// more calls than these would cut its runs short, so add a test for a new case.
fn expect_to_survive_faults(setup: [Step], callers: [List<Step>]) {
  with_server(() => {
    plain = set_up(setup)
    expect_a_sequential_order(plain, simulate(() => run_callers(callers)), may_refuse: true)
  })
}

test "whatever fails as runs open, a confirmed request is kept" {
  set_time_limit(120s)
  expect_to_survive_faults(pallet_and_nest, [
    [:open, :get(1, :pallet), :get(1, :nest), :close(1)],
    [:open, :get(2, :nest)],
    [:recalibrate(:pallet, turned), :define(:pin, :nest, shifted)],
  ])
}

test "whatever fails as one run takes over from another, a confirmed request is kept" {
  set_time_limit(120s)
  one_run = pallet_and_nest + [:open, :get(1, :pallet)]
  expect_to_survive_faults(one_run, [
    [:get(1, :nest), :close(1)],
    [:open, :get(2, :nest), :close(2)],
    [:recalibrate(:pallet, turned), :recalibrate(:nest, flipped), :pending(none)],
  ])
}

test "whatever fails as the last runs close, a confirmed request is kept" {
  set_time_limit(120s)
  two_runs = pallet_and_nest + [:open, :open, :get(1, :nest), :get(2, :pallet)]
  expect_to_survive_faults(two_runs + [:recalibrate(:pallet, turned)], [
    [:close(1), :compose(:nest, none)],
    [:get(2, :nest), :close(2)],
    [:recalibrate(:nest, turned), :pending(none), :recalibrate(:pallet, flipped)],
  ])
}

test "whatever fails as sets join and take effect, each is kept whole or not at all" {
  set_time_limit(120s)
  one_run = pallet_and_nest + [:define(:tool, :base, shifted), :open, :get(1, :pallet)]
  expect_to_survive_faults(one_run, [
    [:recalibrate_set((:pallet, turned), (:nest, flipped), none), :pending(none)],
    [:recalibrate_set((:tool, turned), (:nest, shifted), none), :compose(:nest, :tool)],
    [:get(1, :nest), :close(1)],
  ])
}

test "whatever fails as a drain starts, widens and ends, a confirmed request is kept" {
  set_time_limit(120s)
  expect_to_survive_faults(pallet_and_nest + two_runs_and_a_queue, [
    [:drain(:pallet), :recalibrate_set((:nest, turned), (:pallet, flipped), none)],
    [:get(2, :nest), :open_with(:nest, none, none)],
    [:undrain(:pallet), :close(1)],
  ])
}

test "whatever fails as frames are removed and defined again, a confirmed request is kept" {
  set_time_limit(120s)
  expect_to_survive_faults(pallet_and_nest + [:open], [
    [:remove(:nest), :compose(:nest, none), :remove(:pallet), :define(:nest, :base, turned)],
    [:recalibrate(:nest, flipped), :get(1, :pallet), :close(1)],
  ])
}
