import ./helpers { at, send, state_after }

test "a listing has 100 lines at most, and says if there are more" {
  var state = state_after([])
  for _ in 0..101 { _ = send(edit state, "OPEN weld") }

  first_page = send(edit state, "RUNS")
  expect first_page.starts_with("OK 100 more\n1 weld 0\n") and first_page.ends_with("\n100 weld 0")
  expect send(edit state, "RUNS 1").starts_with("OK 100\n2 weld 0\n")
  expect send(edit state, "RUNS 100") == "OK 1\n101 weld 0"
  expect send(edit state, "RUNS 101") == "OK 0"
}

test "frames are listed in order of name, and a frame's versions don't include another's" {
  var state = state_after(["DEFINE b base {at(1)}", "DEFINE a base {at(2)}", "DEFINE ab a {at(3)}"])
  expect send(edit state, "FRAMES a") == "OK 2\nab a 1 1 0\nb base 1 1 0"
  expect send(edit state, "VERSIONS a") == "OK 1\n1 current {at(2)}"
  expect send(edit state, "VERSIONS a 1") == "OK 0"
}

test "PENDING's pages pass over the frames that have nothing queued" {
  var state = state_after(["OPEN weld"])
  for name in 100..=302 {
    for line in ["DEFINE {name} base {at(0)}", "GET 1 {name}"] { _ = send(edit state, line) }
    if name % 2 == 0 {
      expect send(edit state, "RECALIBRATE {name} {at(1)}") == "OK 2 queued 1"
    }
  }

  first_page = send(edit state, "PENDING")
  expect first_page.starts_with("OK 100 more\n100 1 2 1\n") and first_page.ends_with("\n298 1 2 1")
  expect send(edit state, "PENDING 298") == "OK 2\n300 1 2 1\n302 1 2 1"
}

test "a frame's versions go on to a second page" {
  var state = state_after(["DEFINE nest base {at(0)}"])
  for _ in 0..100 { _ = send(edit state, "RECALIBRATE nest {at(0)}") }

  expect send(edit state, "VERSIONS nest").starts_with("OK 100 more\n1 past ")
  expect send(edit state, "VERSIONS nest 100") == "OK 1\n101 current {at(0)}"
}
