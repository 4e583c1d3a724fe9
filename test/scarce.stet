// Runs the built server short of memory, and then short of room for connections.
import net
import tasks
import unix
import server/listener
import ./support/broker { Setup }

const still = "0 0 0 0 0 0 1"
const moved = "1 0 0 0 0 0 1"

// A long name fills the memory sooner.
const frame = "f".repeat(64)

// About 60,000 recalibrations fill this much.
const small_megabytes = 32
const max_recalibrations = 1_000_000
const station_count = 50

// This leaves room for about 50 connections.
const max_files = 128

// Returns that many lines of the reply.
pub fn ask(edit connection: listener.Connection, request: Str, lines: Int = 1) -> Text {
  connection.send("{request}\n")
  List.filled_by(lines, _ => connection.read_line(1 << 20).utf8_lossy()).join("\n")
}

pub fn ask_once(port: net.Port, request: Str, lines: Int = 1) -> Text {
  socket = net.connect("127.0.0.1", port)
  var connection = listener.wrap_outgoing(socket.id(), 60s)
  ask(edit connection, request, lines)
}

pub fn check(port: net.Port, request: Str, expected: Str) {
  reply = ask_once(port, request, expected.lines().size)
  if reply != expected { panic("{request} got {reply}") }
}

// ## Memory

// Returns the number of recalibrations that were confirmed.
fn recalibrate_until_full(port: net.Port) -> Int {
  socket = net.connect("127.0.0.1", port)
  var connection = listener.wrap_outgoing(socket.id(), 60s)
  for confirmed in 0..max_recalibrations {
    reply = ask(edit connection, "RECALIBRATE {frame} {moved}")
    if reply == "ERR full" { return confirmed }
    if not reply.ends_with(" queued 1") { panic("a recalibration got {reply}") }
  }

  panic("the memory never filled")
}

// The run keeps its frame and can still close, and each confirmed recalibration takes effect.
fn check_full_memory(port: net.Port) {
  server = broker.start(Setup { folder: "full-memory", megabytes: small_megabytes })
  check(port, "DEFINE {frame} base {still}", "OK 1")
  check(port, "OPEN weld", "OK 1")
  check(port, "GET 1 {frame}", "OK {still} {frame}@1")

  confirmed = tasks.map_index(station_count, _ => recalibrate_until_full(port)).sum()
  check(port, "GET 1 {frame}", "OK {still} {frame}@1")
  check(port, "CLOSE 1", "OK")
  check(port, "COMPOSE {frame}", "OK {moved} {frame}@{confirmed + 1}")
  broker.kill(server)
}

// ## Large runs in a full memory

const depth = 50
const robot_count = 200

// What takes up the memory that a cell has left.
pub type Filler = past_versions | more_runs | opens_at_once

// Every run uses every frame, and every frame has a recalibration queued. If `is_tied`, sets tie
// them all together, so that the last CLOSE has to end every tie too.
// If `is_drained`, they're all drained once the memory is full.
pub data Cell {
  chains: Int,
  runs: Int,
  megabytes: Int,
  filler: Filler,
  is_tied: Bool = false,
  is_drained: Bool = false,
}

// slow/largest_cells.stet has those that reach the limit on uses.
const cells: List<Cell> = [
  Cell { chains: 20, runs: 1, megabytes: 32, filler: :past_versions },
  Cell { chains: 199, runs: 1, megabytes: 76, filler: :past_versions },
  Cell { chains: 199, runs: 1, megabytes: 96, filler: :past_versions, is_tied: true },
  Cell { chains: 200, runs: 1, megabytes: 76, filler: :more_runs },
  Cell { chains: 5, runs: 1, megabytes: 32, filler: :more_runs },
  Cell { chains: 20, runs: 1, megabytes: 32, filler: :opens_at_once },
  Cell { chains: 64, runs: 1, megabytes: 40, filler: :opens_at_once, is_drained: true },
  Cell { chains: 200, runs: 1, megabytes: 76, filler: :more_runs, is_drained: true },
]

// Level 0 is mounted on the base.
fn link(chain: Int, level: Int) -> Text {
  if level < 0 { "base" } else { "{chain}.{level}.".pad_end(64, 'f') }
}

pub fn ask_for_every_frame(cell: Cell, run: Int) -> List<Text> {
  List.filled_by(cell.chains, chain => "GET {run} {link(chain, depth - 1)}")
}

// Ties a chain's frames to each other, and to the chain before it.
fn set_for(chain: Int) -> Text {
  var frames = List.filled_by(depth, level => link(chain, level))
  if chain > 0 { frames.push(link(chain - 1, 0)) }
  "RECALIBRATE_SET {frames.map(name => "{name} {moved}").join(" ")}"
}

// Sends the requests in turn. Returns false if one of them finds the server full.
pub fn has_room_for(port: net.Port, requests: [Text]) -> Bool {
  socket = net.connect("127.0.0.1", port)
  var connection = listener.wrap_outgoing(socket.id(), 60s)
  for request in requests {
    reply = ask(edit connection, request)
    if reply == "ERR full" { return false }
    if not reply.starts_with("OK") { panic("{request} got {reply}") }
  }

  true
}

fn load(port: net.Port, batches: Int, requests: concurrent fn(Int) -> List<Text>) {
  fits = tasks.map_index(batches, max_tasks: station_count, i => has_room_for(port, requests(i)))
  if fits.has(false) { panic("the cell didn't fit") }
}

fn fill_with_versions(port: net.Port) {
  check(port, "DEFINE {frame} base {still}", "OK 1")  // Its replies have no runs to list.
  burst = List.filled_by(1_000, _ => "RECALIBRATE {frame} {moved}")
  _ = tasks.map_index(station_count, _ => {
    while has_room_for(port, burst) {}
  })
}

// Has many robots connect, and then each send an OPEN of every frame. Returns how many had room.
fn open_at_once(port: net.Port, cell: Cell) -> Int {
  tips = List.filled_by(cell.chains, chain => link(chain, depth - 1))
  sockets = List.filled_by(robot_count, _ => net.connect("127.0.0.1", port))
  _ = tasks.sleep(500ms)  // so that the server has accepted them all
  tasks
    .map_index(robot_count, i => {
      var connection = listener.wrap_outgoing(sockets[i].id(), 60s)
      reply = ask(edit connection, "OPEN weld {tips.join(" ")}")
      if reply != "ERR full" and not reply.starts_with("OK") { panic("OPEN got {reply}") }
      Int(reply.starts_with("OK"))
    })
    .sum()
}

// Returns the number of open runs.
pub fn fill(port: net.Port, cell: Cell) -> Int {
  load(port, cell.chains, chain => {
    List.filled_by(depth, level => "DEFINE {link(chain, level)} {link(chain, level - 1)} {still}")
  })

  load(port, 1, _ => List.filled_by(cell.runs, _ => "OPEN weld"))
  load(port, cell.runs, i => ask_for_every_frame(cell, i + 1))
  load(port, cell.chains, chain => {
    List.filled_by(depth, level => "RECALIBRATE {link(chain, level)} {moved}")
  })

  if cell.is_tied { load(port, cell.chains, chain => [set_for(chain)]) }

  var runs = cell.runs
  match cell.filler {
    :past_versions => fill_with_versions(port)
    :more_runs => while has_room_for(port, ["OPEN weld"]) {
      runs += 1
      if not has_room_for(port, ask_for_every_frame(cell, runs)) { break }
    }
    :opens_at_once => {
      fill_with_versions(port)
      runs += open_at_once(port, cell)
    }
  }

  runs
}

fn check_reads(port: net.Port, cell: Cell) {
  load(port, 1, _ => ask_for_every_frame(cell, 1))
  for listing in ["FRAMES", "PENDING", "RUNS", "USES 1"] { load(port, 1, _ => [listing]) }
}

// Leaves every frame draining.
fn check_drains(port: net.Port, cell: Cell) {
  (first, last) = (link(0, 0), link(cell.chains - 1, depth - 1))
  load(port, 1, _ => ["DRAIN {first}"])
  check(port, "OPEN weld {first}", "ERR draining {first}")
  check(port, "UNDRAIN {first}", "OK")
  check(port, "DRAINS", "OK 0")

  if cell.is_tied {
    load(port, 1, _ => ["DRAIN {first}"])
  } else {
    load(port, cell.chains, chain => List.filled_by(depth, level => "DRAIN {link(chain, level)}"))
  }

  check(port, "OPEN weld {last}", "ERR draining {last}")
}

// However large the runs are and whatever has filled the memory, drains and the requests that add
// no data still work, so every run can close and every recalibration takes effect.
pub fn check_full_cell(port: net.Port, folder: Str, cell: Cell) {
  setup = Setup { folder, megabytes: cell.megabytes }
  first_server = broker.start(setup)
  runs = fill(port, cell)
  if cell.is_drained { check_drains(port, cell) }
  check_reads(port, cell)
  check(port, "CLOSE {runs}", "OK")
  broker.kill(first_server)

  server = broker.start(setup)
  if runs > 1 { check_reads(port, cell) }
  for run in 1..runs { check(port, "CLOSE {run}", "OK") }
  check(port, "PENDING", "OK 0")
  broker.kill(server)
}

// ## Connections

// Returns as many connections as the server will take, which have each had a reply.
pub fn connect_until_busy(port: net.Port, at_most: Int) -> List<net.Conn> {
  var sockets = List<net.Conn>()
  while sockets.size < at_most {
    socket = net.connect("127.0.0.1", port)
    var connection = listener.wrap_outgoing(socket.id(), 60s)
    reply = ask(edit connection, "COMPOSE base")
    if reply == "ERR busy" { return sockets }
    if reply != "OK {still}" { panic("COMPOSE got {reply}") }
    sockets.push(socket)
  }

  panic("the server never said that it was busy")
}

// Idle clients can't keep out the operator who has come to close a run.
fn check_full_listener(port: net.Port) {
  server = broker.start(Setup { folder: "full-listener", max_files })
  check(port, "OPEN weld", "OK 1")
  _idle_clients = connect_until_busy(port, at_most: max_files)
  _ = tasks.sleep(6s)  // A client counts as idle after five seconds.
  check(port, "CLOSE 1", "OK")
  broker.kill(server)
}

fn main() {
  port = broker.port()
  check_full_memory(port)
  for index, cell in cells { check_full_cell(port, "full-cell-{index}", cell) }

  // Windows has no limit on a process's open files.
  if Process.system() is not :windows { check_full_listener(port) }
}
