// What the server logs when it keeps refusing requests.
import runtime
import server/scenarios { checkpoint, set_disk_fault, wait }
import ./helpers { at }
import ./main { open_every_run, queue_a_recalibration, send, with_server }

with scenarios

type Trouble = full_memory | full_disk | failing_disk

fn set_trouble(trouble: Trouble?) {
  runtime.simulate_memory_shortage(trouble is some(:full_memory))
  set_disk_fault(match trouble {
    some(:full_disk) => :full
    some(:failing_disk) => :error
    else => :ok
  })
}

// Returns each line's message, and how many times it stands for.
fn logged_since(since: scenarios.Checkpoint) -> List<(Text, Int)> {
  since.log_lines().map(line => {
    (message, note) = line.cut_text(" (refusals since last logged: ")
    ("{message}", note?.cut(')').0.to_int() else 1)
  })
}

test "whatever is refused and however often, the log counts it in a line every 10 s at most" {
  trouble = each(Trouble.all)
  pause = each(0s, 3s, 11s)
  with_server(() => {
    queue_a_recalibration()
    wait(1m)
    since = checkpoint()
    set_trouble(trouble)
    for _ in 0..8 {
      replies = tasks.map_index(3, i => send("station-{i}", "RECALIBRATE pallet {at(i)}"))
      expect replies.all(reply => reply.starts_with("ERR"))
      expect since.was_logged("can't save a change")

      lines = logged_since(since)
      most = 1 + (checkpoint().at - since.at) / 10_000
      expect lines.all(line => lines.count(other => other.0 == line.0) <= most)
      wait(pause)
    }

    set_trouble(none)
    wait(12s)
    refusals = logged_since(since).filter(line => line.0.contains("can't save a change"))
    expect refusals.sum(line => line.1) == 8 * 3
  })
}

test "a new cause of refusals is logged at once, even just after another" {
  with_server(() => {
    open_every_run()
    since = checkpoint()
    expect send("robot", "OPEN glue") == "ERR full"
    expect since.was_logged("the table of open runs is full")

    set_trouble(:full_memory)
    expect send("station", "DEFINE a base {at(1)}") == "ERR full"
    expect since.was_logged("memory is full")
    set_trouble(none)
  })
}
