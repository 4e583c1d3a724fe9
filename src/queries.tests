import ./helpers { send, state_after }

test "a listing has 100 lines at most, and says if there are more" {
  var state = state_after([])
  for _ in 0..101 { _ = send(edit state, "OPEN weld") }

  first_page = send(edit state, "RUNS")
  expect first_page.starts_with("OK 100 more\n1 weld\n") and first_page.ends_with("\n100 weld")
  expect send(edit state, "RUNS 1").starts_with("OK 100\n2 weld\n")
  expect send(edit state, "RUNS 100") == "OK 1\n101 weld"
  expect send(edit state, "RUNS 101") == "OK 0"
}
