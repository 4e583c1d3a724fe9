fn reformat(text: Str) -> Text { format(parse(text.words().list())) }

test "numbers are written in plain decimal, to nine places at most" {
  expect reformat("100 -2.50 1e-3 0 0 0 1") == "100 -2.5 0.001 0 0 0 1"
  expect reformat("1e9 -1e9 0.1234567896 0 0 0 -1") == "1000000000 -1000000000 0.12345679 0 0 0 -1"
  expect reformat("-0 -1e-12 1e-320 0 0 0 1") == "0 0 0 0 0 0 1"
}

test "a rounded quaternion is scaled to unit length" {
  expect reformat("0 0 0 0 0 0.707 0.707") == "0 0 0 0 0 0.707106781 0.707106781"
  expect reformat("0 0 0 0 0 0 1.0009") == "0 0 0 0 0 0 1"
}

test "a length of 0.999 is within 0.001 of 1" {
  expect reformat("0 0 0 0 0 0 0.999") == "0 0 0 0 0 0 1"
}

// Each direction is in tenths, and is of unit length, so these decimals have exactly this length.
test "the limits on a quaternion's length are the same in every direction, and include both ends" {
  tenths =
    each([0, 0, 0, 10], [0, 6, 0, -8], [5, 5, 5, 5], [1, 1, 7, 7], [-1, 3, 3, 9], [2, 4, 4, 8])
  billionths = each(999_000_000, 1_001_000_000) + each(-1..=1)
  words = "0 0 0 {tenths.map(part => "{part * billionths}e-10").join(" ")}"
  if 999_000_000 <= billionths <= 1_001_000_000 {
    expect reformat(words) == "0 0 0 {tenths.map(part => "{F64(part) / 10.0}").join(" ")}"
  } else {
    expect reformat(words) fails :bad_rotation
  }
}

test "anything else isn't a rotation" {
  rotation = each("0 0 0 0", "0 0 0 1.0011", "0 0 0 0.9989", "90 0 0 1", "1e300 0 0 1e300")
  expect reformat("0 0 0 {rotation}") fails :bad_rotation
}

test "a pose is seven finite numbers, and its offset has a limit" {
  expect reformat("0 0 0 0 0 1") fails :wrong_argument_count
  expect reformat("0 0 0 0 0 0 1 0") fails :wrong_argument_count
  expect reformat("{each("nan", "inf", "1e999", "1,5")} 0 0 0 0 0 1") fails :bad_number
  expect reformat("0 0 0 nan 0 0 1") fails :bad_number
  expect reformat("0 0 -1000000001 0 0 0 1") fails :bad_offset
}
