// These tests run the real main on a simulated network, disk and clock.
import tasks
import server/scenarios { checkpoint, power_loss, send_sigterm, start, write_bytes }

with scenarios

fn with_server(scenario: fn()) {
  scenarios.run(main, settings: ["--listen", "127.0.0.1:8090"], scenario)
}

// Sends a request on the named connection, which stays open. Returns the reply, which is empty if
// there wasn't one.
fn send(connection: Str, request: Str) -> Text {
  write_bytes(connection, "{request}\n", 10s).bytes().utf8_lossy().trim_end()
}

test "runs that open at once each get their own number, which a restart doesn't give out again" {
  with_server(() => {
    replies = simulate(only: [], () => tasks.map_index(3, i => send("robot-{i}", "OPEN weld")))
    expect replies.sorted() == ["OK 1", "OK 2", "OK 3"]

    power_loss()
    start([])
    expect send("robot", "OPEN weld") == "OK 4"
  })
}

test "a bad argument leaves the connection open" {
  with_server(() => {
    expect send("robot", "OPEN\nOPEN a/b\r\nOPEN  weld\r")
      == "ERR wrong_argument_count\nERR bad_name\nOK 1"
  })
}

test "a line that isn't a command closes the connection, and the lines after it aren't run" {
  with_server(() => {
    for (line, word) in [("HELLO", "unknown_command"), ("x".repeat(1_025), "line_too_long")] {
      reply = write_bytes(word, "{line}\nOPEN weld\n", 1s)
      expect reply.bytes() == "ERR {word}\n"
      expect reply.is_closed()
    }

    expect send("robot", "OPEN weld") == "OK 1"
  })
}

test "a shutdown doesn't wait for an idle client" {
  with_server(() => {
    expect send("robot", "OPEN weld") == "OK 1"
    since = checkpoint()
    send_sigterm()
    expect since.exit_codes() == [0]
    elapsed_ms = checkpoint().at - since.at
    expect elapsed_ms < 1000
  })
}
