// A cell whose runs are large, and whose memory is full.
import tasks
import ./clients { at, check, check_accepted, Client, connect, has_room_for, load }

pub const depth = 50
const robot_count = 200
const station_count = 50

// A long name fills the memory sooner.
const spare_frame = "f".repeat(64)

// What takes up the memory that a cell has left.
pub type Filler = past_versions | more_runs | opens_at_once

// Every run uses every frame, and every frame has a recalibration queued. If `is_tied`, sets tie
// them all together, so that the last CLOSE has to end every tie too.
// If `is_drained`, they're all drained once the memory is full.
pub data Cell {
  chains: Int,
  runs: Int,
  megabytes: Int,
  filler: Filler,
  is_tied: Bool = false,
  is_drained: Bool = false,
}

// Level 0 is mounted on the base.
pub fn link(chain: Int, level: Int) -> Text {
  if level < 0 { "base" } else { "{chain}.{level}.".pad_end(64, 'f') }
}

pub fn ask_for_every_frame(cell: Cell, run: Int) -> List<Text> {
  List.filled_by(cell.chains, chain => "GET {run} {link(chain, depth - 1)}")
}

// Ties a chain's frames to each other, and to the chain before it.
fn set_for(chain: Int) -> Text {
  var frames = List.filled_by(depth, level => link(chain, level))
  if chain > 0 { frames.push(link(chain - 1, 0)) }
  "RECALIBRATE_SET {frames.map(name => "{name} {at(1)}").join(" ")}"
}

fn fill_with_versions() {
  check("DEFINE {spare_frame} base {at(0)}", "OK 1")  // Its replies have no runs to list.
  burst = List.filled_by(1_000, _ => "RECALIBRATE {spare_frame} {at(1)}")
  _ = tasks.map_index(station_count, _ => {
    while has_room_for(burst) {}
  })
}

type Robot { client: Client, has_run: Bool = false }

// Has many robots connect, and then each send an OPEN of every frame. Returns how many had room.
fn open_at_once(cell: Cell) -> Int {
  tips = List.filled_by(cell.chains, chain => link(chain, depth - 1))
  var robots = List.filled_by(robot_count, _ => Robot { client: connect() })
  _ = tasks.sleep(500ms)  // so that the server has accepted them all
  tasks.each(edit robots, (_, robot) => {
    reply = robot.client.ask("OPEN weld {tips.join(" ")}")
    if reply != "ERR full" and not reply.starts_with("OK") { panic("OPEN got {reply}") }
    robot.has_run = reply.starts_with("OK")
  })

  robots.count(robot => robot.has_run)
}

// Returns the number of open runs.
pub fn fill(cell: Cell) -> Int {
  load(cell.chains, chain => {
    List.filled_by(depth, level => "DEFINE {link(chain, level)} {link(chain, level - 1)} {at(0)}")
  })

  check_accepted(List.filled_by(cell.runs, _ => "OPEN weld"))
  load(cell.runs, i => ask_for_every_frame(cell, i + 1))
  load(cell.chains, chain => {
    List.filled_by(depth, level => "RECALIBRATE {link(chain, level)} {at(1)}")
  })

  if cell.is_tied { load(cell.chains, chain => [set_for(chain)]) }

  var runs = cell.runs
  match cell.filler {
    :past_versions => fill_with_versions()
    :more_runs => while has_room_for(["OPEN weld"]) {
      runs += 1
      if not has_room_for(ask_for_every_frame(cell, runs)) { break }
    }
    :opens_at_once => {
      fill_with_versions()
      runs += open_at_once(cell)
    }
  }

  runs
}
