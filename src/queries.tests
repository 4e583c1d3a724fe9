import ./helpers { at, send, state_after }

test "a listing has 100 lines at most, and says if there are more" {
  var state = state_after([])
  for _ in 0..101 { _ = send(edit state, "OPEN weld") }

  first_page = send(edit state, "RUNS")
  expect first_page.starts_with("OK 100 more\n1 weld 0\n") and first_page.ends_with("\n100 weld 0")
  expect send(edit state, "RUNS 1").starts_with("OK 100\n2 weld 0\n")
  expect send(edit state, "RUNS 100") == "OK 1\n101 weld 0"
  expect send(edit state, "RUNS 101") == "OK 0"
}

test "frames are listed in order of name, and a frame's versions don't include another's" {
  var state = state_after(["DEFINE b base {at(1)}", "DEFINE a base {at(2)}", "DEFINE ab a {at(3)}"])
  expect send(edit state, "FRAMES a") == "OK 2\nab a 1 1 0\nb base 1 1 0"
  expect send(edit state, "VERSIONS a") == "OK 1\n1 current {at(2)}"
  expect send(edit state, "VERSIONS a 1") == "OK 0"
}

test "PENDING's pages pass over the frames that have nothing queued" {
  var state = state_after(["OPEN weld"])
  for name in 100..=302 {
    for line in ["DEFINE {name} base {at(0)}", "GET 1 {name}"] { _ = send(edit state, line) }
    if name % 2 == 0 {
      expect send(edit state, "RECALIBRATE {name} {at(1)}") == "OK 2 queued 1"
    }
  }

  first_page = send(edit state, "PENDING")
  expect first_page.starts_with("OK 100 more\n100 1 2 1\n") and first_page.ends_with("\n298 1 2 1")
  expect send(edit state, "PENDING 298") == "OK 2\n300 1 2 1\n302 1 2 1"
}

test "a frame's versions go on to a second page" {
  var state = state_after(["DEFINE nest base {at(0)}"])
  for _ in 0..100 { _ = send(edit state, "RECALIBRATE nest {at(0)}") }

  expect send(edit state, "VERSIONS nest").starts_with("OK 100 more\n1 past ")
  expect send(edit state, "VERSIONS nest 100") == "OK 1\n101 current {at(0)}"
}

test "FRAMES and a run's USES go on to a second page, which has nothing of another run's" {
  var state = state_after(["OPEN weld", "OPEN glue"])
  for name in 100..=201 { _ = send(edit state, "DEFINE {name} base {at(0)}") }
  for name in 100..=200 { _ = send(edit state, "GET 1 {name}") }
  _ = send(edit state, "GET 2 201")

  frames_page = send(edit state, "FRAMES")
  expect frames_page.starts_with("OK 100 more\n100 base 1 1 1\n")
  expect frames_page.ends_with("\n199 base 1 1 1")
  expect send(edit state, "FRAMES 199") == "OK 2\n200 base 1 1 1\n201 base 1 1 1"

  uses_page = send(edit state, "USES 1")
  expect uses_page.starts_with("OK 100 more\n100 1\n") and uses_page.ends_with("\n199 1")
  expect send(edit state, "USES 1 199") == "OK 1\n200 1"
}

test "names are case-sensitive and listed in byte order, and runs are listed oldest first" {
  var state = state_after([])
  for name in ["a", "_", "B", "A", "9", "10", ".", "-"] {
    expect send(edit state, "DEFINE {name} base {at(0)}") == "OK 1"
  }

  listed = send(edit state, "FRAMES")
  expect listed.lines()[1..].map(line => line.cut(' ').0).join(" ") == "- . 10 9 A B _ a"

  for run in 1..=10 { expect send(edit state, "OPEN weld") == "OK {run}" }
  for run in [10, 9, 2] { _ = send(edit state, "GET {run} a") }

  expect send(edit state, "RUNS 8") == "OK 2\n9 weld 1\n10 weld 1"
  expect send(edit state, "RECALIBRATE a {at(0)}") == "OK 2 queued 2 9 10"
}
