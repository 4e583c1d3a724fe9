// Reads and writes a rotation and an offset, as the seven numbers `x y z qx qy qz qw`.
import vectors { vec3 }
import extra/space
import ./rejection { Rejection }

// A pose takes a point from a frame's coordinates to another frame's. It rotates, and then offsets.
pub type Pose = space.Pose<F64>

// This is a thousand kilometers in millimeters, and keeps a chain's sums far from overflowing.
const max_offset = 1e9

// A quaternion that's rounded to three places is within this of unit length. One that's further off
// is more likely a mistake, such as Euler angles, than a rotation.
const unit_length_tolerance = 0.001

// In binary, a length of exactly 0.999 comes out a little further than 0.001 from 1.
const rounding_error = 1e-12

const decimal_places = 9

pub fn parse(words: [Str]) -> Pose {
  [x, y, z, qx, qy, qz, qw] = words else fail Rejection.wrong_argument_count
  at = vec3(parse_offset(x), parse_offset(y), parse_offset(z))
  parts = [parse_float(qx), parse_float(qy), parse_float(qz), parse_float(qw)]
  Pose { turn: rotation_of(parts), at }
}

fn parse_float(word: Str) -> F64 { word.to_float() else fail Rejection.bad_number }

fn parse_offset(word: Str) -> F64 {
  offset = parse_float(word)
  if offset.abs() > max_offset { fail Rejection.bad_offset }
  offset
}

fn rotation_of(parts: [F64; 4]) -> space.Quat<F64> {
  length = parts.map(part => part * part).sum().sqrt()
  if (length - 1.0).abs() > unit_length_tolerance + rounding_error { fail Rejection.bad_rotation }
  space.Quat { parts }.normalize() else panic("its length is close to 1")
}

pub fn format(pose: Pose) -> Text {
  [qx, qy, qz, qw] = pose.turn.parts
  [pose.at.x, pose.at.y, pose.at.z, qx, qy, qz, qw].map(format_number).join(" ")
}

// A controller's parser may not know exponents, so this never writes one.
fn format_number(number: F64) -> Text {
  var text = number.to_fixed(decimal_places)
  while text.ends_with("0") { _ = text.pop() }
  if text.ends_with(".") { _ = text.pop() }
  if text == "-0" { "0" } else { text }
}
