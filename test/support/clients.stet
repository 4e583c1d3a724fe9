// Sends requests to the built server, and checks its replies.
import net
import tasks
import server/listener
import ./broker

const max_line_size = 1 << 20
const clients_in_load = 50

// Returns a pose that's offset along x, and isn't rotated.
pub fn at(x: Int) -> Text { "{x} 0 0 0 0 0 1" }

// One connection, which closes when this is dropped.
pub type Client { socket: net.Conn, connection: listener.Connection }

pub fn connect() -> Client {
  socket = net.connect("127.0.0.1", broker.port())
  connection = listener.wrap_outgoing(socket.id(), 60s)
  Client { socket, connection }
}

// Returns the whole reply, with every line of a listing.
pub fn Client.ask(edit self, request: Str) -> Text {
  @connection.send("{request}\n")
  var reply = @read_line()
  for _ in 0..listed_count(request, reply) { reply.add("\n{@read_line()}") }
  reply
}

fn Client.read_line(edit self) -> Text { @connection.read_line(max_line_size).utf8_lossy() }

fn listed_count(request: Str, first_line: Str) -> Int {
  if request.cut(' ').0 is not "FRAMES" | "VERSIONS" | "PENDING" | "DRAINS" | "RUNS" | "USES" {
    return 0
  }

  first_line.words().get(1)?.to_int() else panic("{request} got {first_line}")
}

// ## On new connections

pub fn ask(request: Str) -> Text {
  var client = connect()
  client.ask(request)
}

pub fn check(request: Str, expected: Str) {
  reply = ask(request)
  if reply != expected { panic("{request} got {reply}") }
}

// Sends the requests in turn. Returns false if one of them finds the server full.
pub fn has_room_for(requests: [Text]) -> Bool {
  var client = connect()
  for request in requests {
    reply = client.ask(request)
    if reply == "ERR full" { return false }
    if not reply.starts_with("OK") { panic("{request} got {reply}") }
  }

  true
}

// Sends the requests in turn, and panics unless all succeed.
pub fn check_accepted(requests: [Text]) {
  if not has_room_for(requests) { panic("{requests[0]}, or a request after it, got ERR full") }
}

// Sends the batches from many clients at once, each batch in order, and panics unless all succeed.
pub fn load(batches: Int, batch: concurrent fn(Int) -> List<Text>) {
  tasks.each_index(batches, max_tasks: clients_in_load, i => check_accepted(batch(i)))
}

// Returns as many clients as the server will take, which have each had a reply.
pub fn connect_until_busy(at_most: Int) -> List<Client> {
  var clients = List<Client>()
  while clients.size < at_most {
    var client = connect()
    reply = client.ask("COMPOSE base")
    if reply == "ERR busy" { return clients }
    if reply != "OK {at(0)}" { panic("COMPOSE got {reply}") }
    clients.push(client)
  }

  panic("the server never said that it was busy")
}
