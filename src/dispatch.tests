// Which commands are answered, refused or saved when the disk is in trouble, or the memory is full.
import runtime
import server/scenarios { kill, power_loss, set_disk_fault, start, wait, write_bytes }
import ./helpers { at }
import ./main {
  model_replies, open_every_run, pallet_and_nest, queue_a_recalibration, send, send_steps, set_up,
  turned, two_runs_and_a_queue, with_server,
}
import ./model { Part, Step }

with scenarios

// ## Changes that can't be saved

test "a REMOVE that can't be saved is refused, and the frame stays" {
  with_server(() => {
    expect send("station", "DEFINE a base {at(1)}") == "OK 1"
    set_disk_fault(:full)
    expect send("operator", "REMOVE a") == "ERR full"
    expect send("operator", "COMPOSE a") == "OK {at(1)} a@1"

    set_disk_fault(:ok)
    expect send("operator", "REMOVE a") == "OK"
  })
}

test "with a full disk, a run gets the frames that it holds, and none that it can't hold" {
  with_server(() => {
    queue_a_recalibration()
    expect send("station", "DEFINE tool base {at(90)}") == "OK 1"
    set_disk_fault(:full)
    expect send("robot", "GET 1 tool") == "ERR full"
    expect send("robot", "GET 1 pallet") == "OK {at(500)} pallet@1"
    expect send("operator", "USES 1") == "OK 1\npallet 1"

    set_disk_fault(:ok)
    expect send("robot", "GET 1 tool") == "OK {at(90)} tool@1"
  })
}

test "a run gets the frames that it holds after another client's change has failed to sync" {
  with_server(() => {
    queue_a_recalibration()
    set_disk_fault(:error)
    expect send("station", "RECALIBRATE pallet {at(502)}") == "ERR maybe_saved"
    expect send("robot", "GET 1 pallet") == "OK {at(500)} pallet@1"
  })
}

// A station that was told "not_saved" would submit it again, and might make two versions.
test "a change whose sync fails is reported as one that may have been saved" {
  with_server(() => {
    queue_a_recalibration()
    set_disk_fault(:error)
    expect send("station", "RECALIBRATE pallet {at(502)}") == "ERR maybe_saved"

    // The store doesn't try this one, since it's still in doubt about the last.
    expect send("robot", "CLOSE 1") == "ERR not_saved"

    set_disk_fault(:ok)
    power_loss()
    start([])
    expect send("robot-again", "GET 1 pallet") == "OK {at(500)} pallet@1"
  })
}

test "a DRAIN or UNDRAIN that's confirmed overrules an earlier one that wasn't" {
  (earlier, later) = each(("DRAIN", "UNDRAIN"), ("UNDRAIN", "DRAIN"))
  fault = each(scenarios.DiskFault.error, :slow(3s))
  with_server(() => {
    queue_a_recalibration()
    confirmation = send("operator", "{later} pallet")
    drains = send("operator", "DRAINS")

    set_disk_fault(fault)
    _ = write_bytes("operator", "{earlier} pallet\n", 1s)
    if fault is :error { expect send("again", "{later} pallet") == "ERR not_saved" }
    set_disk_fault(:ok)
    if fault is :error { wait(10s) }
    expect send("again", "{later} pallet") == confirmation

    wait(10s)
    kill()
    start([])
    expect send("auditor", "DRAINS") == drains
  })
}

// ## Replies that don't wait for the disk

test "whatever has gone wrong with the disk, a drain turns a run away at once" {
  fault = each(scenarios.DiskFault.full, :error, :slow(1m))
  with_server(() => {
    _ = set_up(pallet_and_nest + two_runs_and_a_queue + [:drain(:pallet)])
    set_disk_fault(fault)
    _ = write_bytes("station", "RECALIBRATE nest {at(1)}\n", 1s)
    for robot in 0..10 {
      _ = write_bytes("robot-{robot}", "OPEN weld base base\n", 10ms)
    }

    for request in ["GET 2 nest", "OPEN glue nest", "OPEN glue base nest"] {
      expect send("newcomer", request) == "ERR draining pallet"
    }

    set_disk_fault(:ok)
  })
}

test "whatever has gone wrong with the disk, a request with nothing to save is answered at once" (
  asked_for: [Part; 2],
  drained: Part,
  steps: [Step; 6],
) {
  fault = each(scenarios.DiskFault.full, :error, :slow(1m))
  with_server(() => {
    var plain = set_up(
      pallet_and_nest + [
        :open,
        :open,
        :get(1, asked_for[0]),
        :get(2, asked_for[1]),
        :recalibrate(:pallet, turned),
        :drain(drained),
      ]
    )
    set_disk_fault(fault)
    _ = write_bytes("station", "RECALIBRATE nest {at(1)}\n", 1s)

    repeats =
      Part.all.flat_map(part => [Step.get(1, part), :get(2, part), :drain(part), :undrain(part)])
    reads = (repeats + steps[..]).filter(step => plain.only_reads(step))
    expect send_steps("robot", reads) == model_replies(edit plain, reads)
    set_disk_fault(:ok)
  })
}

test "a request that's over a limit is refused at once, however slow the disk is" {
  with_server(() => {
    open_every_run()
    set_disk_fault(:slow(1m))
    _ = write_bytes("station", "DEFINE a base {at(1)}\n", 1s)
    expect send("robot", "OPEN glue") == "ERR full"
    set_disk_fault(:ok)
  })
}

// ## Full memory

test "a full memory only refuses a station's change, a new run or a new use of a frame" (
  steps: [Step; 8],
) {
  with_server(() => {
    var plain = set_up(pallet_and_nest + two_runs_and_a_queue)
    runtime.simulate_memory_shortage(true)
    for step in steps[..] + [Step.undrain(:pallet), :drain(:pallet), :close(1)] {
      needs_room = not plain.only_reads(step) and step is not :drain(_) | :undrain(_) | :close(_)
      expected: Text = if needs_room { "ERR full" } else { plain.reply(step) }
      expect send("client", step.line()) == expected
    }

    runtime.simulate_memory_shortage(false)
  })
}
