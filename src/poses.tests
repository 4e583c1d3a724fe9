fn reformat(text: Str) -> Text { format(parse(text.words().list())) }

test "numbers are written in plain decimal, to nine places at most" {
  expect reformat("100 -2.50 1e-3 0 0 0 1") == "100 -2.5 0.001 0 0 0 1"
  expect reformat("1e9 -1e9 0.1234567896 0 0 0 -1") == "1000000000 -1000000000 0.12345679 0 0 0 -1"
  expect reformat("-0 -1e-12 1e-320 0 0 0 1") == "0 0 0 0 0 0 1"
}

test "a rounded quaternion is scaled to unit length" {
  expect reformat("0 0 0 0 0 0.707 0.707") == "0 0 0 0 0 0.707106781 0.707106781"
  expect reformat("0 0 0 0 0 0 1.0009") == "0 0 0 0 0 0 1"
}

test "a length of 0.999 is within 0.001 of 1" {
  expect reformat("0 0 0 0 0 0 0.999") == "0 0 0 0 0 0 1"
}

test "anything else isn't a rotation" {
  rotation = each("0 0 0 0", "0 0 0 1.0011", "0 0 0 0.9989", "90 0 0 1", "1e300 0 0 1e300")
  expect reformat("0 0 0 {rotation}") fails :bad_rotation
}

test "a pose is seven finite numbers, and its offset has a limit" {
  expect reformat("0 0 0 0 0 1") fails :wrong_argument_count
  expect reformat("0 0 0 0 0 0 1 0") fails :wrong_argument_count
  expect reformat("{each("nan", "inf", "1e999", "1,5")} 0 0 0 0 0 1") fails :bad_number
  expect reformat("0 0 0 nan 0 0 1") fails :bad_number
  expect reformat("0 0 -1000000001 0 0 0 1") fails :bad_offset
}
