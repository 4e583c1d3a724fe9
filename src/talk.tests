// How the server reads lines and sends replies.
import server/scenarios { close, set_disk_fault, wait, write_bytes }
import ./helpers { at }
import ./main { queue_a_recalibration, send, with_server }

with scenarios

// ## Lines

test "a bad argument leaves the connection open" {
  with_server(() => {
    expect send("robot", "OPEN\nOPEN a/b\r\nOPEN  weld\r")
      == "ERR wrong_argument_count\nERR bad_name\nOK 1"
  })
}

test "a line that isn't a command closes the connection, and the lines after it aren't run" {
  with_server(() => {
    for (line, word) in [("HELLO", "unknown_command"), ("x".repeat(16_385), "line_too_long")] {
      reply = write_bytes(word, "{line}\nOPEN weld\n", 1s)
      expect reply.bytes() == "ERR {word}\n"
      expect reply.is_closed()
    }

    expect send("robot", "OPEN weld") == "OK 1"
  })
}

test "an empty line gets no reply, and leaves the connection open" {
  with_server(() => {
    expect send("station", "DEFINE a base {at(1)}") == "OK 1"
    expect send("operator", "\n   \n\t\n\r\nCOMPOSE a") == "OK {at(1)} a@1"

    reply = write_bytes("operator", "HELLO\n", 1s)
    expect reply.bytes() == "ERR unknown_command\n"
    expect reply.is_closed()
  })
}

table Filling     | byte: u8 {
  space           | ' '
  tab             | '\t'
  carriage_return | '\r'
  form_feed       | 12
  letter          | 'x'
}

test "a line is skipped just if it has only spaces, tabs and carriage returns" (
  line: List<Filling>,
) {
  is_skipped = line.all(filling => filling is :space | :tab | :carriage_return)
  with_server(() => {
    reply = write_bytes("operator", concat([line.map(filling => filling.byte), "\nRUNS\n"]), 1s)
    expect reply.bytes() == if is_skipped { "OK 0\n" } else { "ERR unknown_command\n" }
    expect reply.is_closed() != is_skipped
  })
}

test "a request may have 16,384 bytes, and no more" {
  with_server(() => {
    expect send("station", "DEFINE a base {at(1)}") == "OK 1"
    expect send("station", "COMPOSE a".pad_end(16_384)) == "OK {at(1)} a@1"
    expect send("station", "COMPOSE a".pad_end(16_385)) == "ERR line_too_long"
  })
}

test "a set may have 64 frames with the longest names, and no more" {
  with_server(() => {
    names = List.filled_by(65, i => i.zero_pad(64))
    for name in names {
      expect send("station", "DEFINE {name} base {at(1)}") == "OK 1"
    }

    entries = names.map(name => "{name} {at(2)}")
    stamps = names[..64].map(name => "{name}@2").join(" ")
    expect send("station", "RECALIBRATE_SET {entries[..64].join(" ")}") == "OK {stamps} current"
    expect send("station", "RECALIBRATE_SET {entries.join(" ")}") == "ERR wrong_argument_count"
  })
}

// ## Clients that are slow, or hang up

test "a request that has begun has 30 seconds to arrive, however it trickles in" {
  with_server(() => {
    _ = write_bytes("slow", "OPEN ", 29s)
    expect send("slow", "weld") == "OK 1"

    expect not write_bytes("slower", "OPEN ", 20s).is_closed()
    expect write_bytes("slower", "we", 11s).is_closed()
    expect send("operator", "RUNS") == "OK 1\n1 weld 0"
  })
}

test "a reply isn't held back while the requests behind it wait for the disk" {
  with_server(() => {
    queue_a_recalibration()
    set_disk_fault(:slow(2s))
    later = "RECALIBRATE pallet {at(502)}\n".repeat(3)
    expect write_bytes("robot", "GET 1 pallet\n{later}", 1s).bytes() == "OK {at(500)} pallet@1\n"
    expect write_bytes("robot", "", 2s).bytes() == "OK 3 queued 1\n"
    set_disk_fault(:ok)
  })
}

test "the requests that have arrived are run, even if their client doesn't stay for the replies" {
  // None of these is run, just as if the client had stayed.
  ending = each("", "OPEN weld", "HELLO\nOPEN weld\n", "OPEN{" ".repeat(16_377)}weld\nOPEN weld\n")
  with_server(() => {
    set_disk_fault(:slow(1s))
    _ = write_bytes("script", "OPEN weld\r\n".repeat(5) + ending, 100ms)
    close("script")
    wait(10s)
    set_disk_fault(:ok)
    expect send("operator", "OPEN glue") == "OK 6"
  })
}

// If it got later replies, it would take them for the ones that it missed.
test "a client that stops reading is dropped, and gets no replies after a gap" {
  with_server(() => {
    _ = send(
      "station",
      "DEFINE pallet base {at(500)}\n" + "RECALIBRATE pallet {at(501)}\n".repeat(99),
    )
    page = send("station", "VERSIONS pallet")
    _ = write_bytes("stuck", "VERSIONS pallet\n".repeat(100), 0s)
    wait(2m)
    reply = write_bytes("stuck", "", 1s)
    expect reply.is_closed()
    expect "{page}\n".repeat(99).bytes.starts_with(reply.bytes())
  })
}

// It could be the start of "CLOSE 12".
test "a line that's cut off by a dropped connection isn't run" {
  with_server(() => {
    queue_a_recalibration()
    _ = write_bytes("other-robot", "CLOSE 1", 1s)
    close("other-robot")
    wait(1s)
    expect send("operator", "RUNS") == "OK 1\n1 weld 1"
  })
}
