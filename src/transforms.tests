import vectors { vec3 }
import ./helpers { at, send, state_after }

const quarter_turn_about_z = "0 0 0.707106781 0.707106781"

test "a chain is composed from the frame up to the base, or across to another frame" {
  var state = state_after([
    "DEFINE pallet base 500 0 0 {quarter_turn_about_z}",
    "DEFINE nest pallet {at(20)}",
    "DEFINE pin pallet 0 5 0 0 0 0 1",
    "DEFINE tool base 0 0 300 0 0 0 1",
  ])
  for (request, transform) in [
    ("base", "0 0 0 0 0 0 1"),
    ("nest", "500 20 0 {quarter_turn_about_z} nest@1 pallet@1"),
    ("nest nest", "0 0 0 0 0 0 1"),
    ("nest pallet", "20 0 0 0 0 0 1 nest@1"),
    ("nest pin", "20 -5 0 0 0 0 1 nest@1 pin@1"),
    ("nest tool", "500 20 -300 {quarter_turn_about_z} nest@1 pallet@1 tool@1"),
    ("base nest", "-20 500 0 0 0 -0.707106781 0.707106781 nest@1 pallet@1"),
  ] {
    expect send(edit state, "COMPOSE {request}") == "OK {transform}"
  }
}

// The model below moves one point a step at a time, by Rodrigues' formula, with no quaternions.
type Point = [F64; 3]
type Small = Int where -9 <= it <= 9
data Mounting { parent: u8, offset: [Small; 3], axis: [Small; 3], half_radians: Small }
type Mountings = List<Mounting> where it.size <= 12

// Frame 0 is the base, and `mountings[i]` is frame i + 1, whose parent is an earlier frame.
fn frame_name(number: Int) -> Name {
  if number == 0 { "base" } else { "f{number}" }
}

fn Mounting.angle(self) -> F64 { F64(@half_radians) / 2.0 }

fn Mounting.unit_axis(self) -> Point {
  if @axis == [0, 0, 0] { return [0.0, 0.0, 1.0] }
  length = F64(@axis.sum(part => part * part)).sqrt()
  [F64(@axis[0]) / length, F64(@axis[1]) / length, F64(@axis[2]) / length]
}

fn Mounting.to_parent(self, p: Point) -> Point {
  (k, cos, sin) = (@unit_axis(), @angle().cos(), @angle().sin())
  dot = k[0] * p[0] + k[1] * p[1] + k[2] * p[2]
  var moved = [0.0; 3]
  for i in 0..3 {
    cross = k[(i + 1) % 3] * p[(i + 2) % 3] - k[(i + 2) % 3] * p[(i + 1) % 3]
    moved[i] = p[i] * cos + cross * sin + k[i] * dot * (1.0 - cos) + F64(@offset[i])
  }

  moved
}

fn in_base(mountings: [Mounting], frame: Int, point: Point) -> Point {
  if frame == 0 { return point }
  mounting = mountings[frame - 1]
  in_base(mountings, Int(mounting.parent) % frame, mounting.to_parent(point))
}

test "a transform leaves a point in the same place in the cell" (
  mountings: Mountings,
  a: u8,
  b: u8,
) {
  var state = state_after([])
  for index, mounting in mountings {
    (name, parent) = (frame_name(index + 1), frame_name(Int(mounting.parent) % (index + 1)))
    offset = mounting.offset.map(part => "{part}").join(" ")
    half = mounting.angle() / 2.0
    turn = mounting.unit_axis().map(part => "{part * half.sin()}").join(" ")
    expect send(edit state, "DEFINE {name} {parent} {offset} {turn} {half.cos()}") == "OK 1"
  }

  (frame, reference) = (Int(a) % (mountings.size + 1), Int(b) % (mountings.size + 1))
  pose = between(state, frame_name(frame), frame_name(reference)).pose
  seen = pose.transform_point(vec3(1.0, 2.0, 3.0))
  directly = in_base(mountings, frame, [1.0, 2.0, 3.0])
  through_reference = in_base(mountings, reference, [seen.x, seen.y, seen.z])
  for i in 0..3 { expect (directly[i] - through_reference[i]).abs() < 1e-9 }
}
