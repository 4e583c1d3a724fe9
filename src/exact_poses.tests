// Poses for the plain model, in whole numbers. The parts of these quaternions are all multiples of
// a half, and so are those of their products, so the server's floats have to match them exactly.

// Each quaternion is `qx qy qz qw`, counted in halves. A third of a turn is about a diagonal.
pub table Turn | halves: [Int; 4] {
  still        | [0, 0, 0, 2]
  whole        | [0, 0, 0, -2]
  half_x       | [2, 0, 0, 0]
  half_z       | [0, 0, 2, 0]
  third        | [1, 1, 1, 1]
  other_third  | [1, -1, 1, 1]
  two_thirds   | [-1, 1, 1, -1]
}

pub data Placement { offset: [i16; 3] = [0, 0, 0], turn: Turn = :still }

pub fn Placement.pose(self) -> ExactPose {
  ExactPose { offset: [@offset[0], @offset[1], @offset[2]], halves: @turn.halves }
}

pub data ExactPose { offset: [Int; 3] = [0, 0, 0], halves: [Int; 4] = [0, 0, 0, 2] }

// Returns the pose that applies this one, and then `outer`.
pub fn ExactPose.then(self, outer: ExactPose) -> ExactPose {
  [x, y, z] = rotate(outer.halves, @offset)
  [qx, qy, qz, qw] = product(outer.halves, @halves)
  ExactPose {
    offset: [x + outer.offset[0], y + outer.offset[1], z + outer.offset[2]],
    halves: [qx / 2, qy / 2, qz / 2, qw / 2],
  }
}

pub fn ExactPose.inverse(self) -> ExactPose {
  [x, y, z] = rotate(conjugate(@halves), @offset)
  ExactPose { offset: [-x, -y, -z], halves: conjugate(@halves) }
}

pub fn ExactPose.words(self) -> Text {
  turn = @halves.map(part => ["-1", "-0.5", "0", "0.5", "1"][part + 2])
  "{@offset[0]} {@offset[1]} {@offset[2]} {turn.join(" ")}"
}

fn product(a: [Int; 4], b: [Int; 4]) -> [Int; 4] {
  [
    a[3] * b[0] + a[0] * b[3] + a[1] * b[2] - a[2] * b[1],
    a[3] * b[1] - a[0] * b[2] + a[1] * b[3] + a[2] * b[0],
    a[3] * b[2] + a[0] * b[1] - a[1] * b[0] + a[2] * b[3],
    a[3] * b[3] - a[0] * b[0] - a[1] * b[1] - a[2] * b[2],
  ]
}

fn conjugate(q: [Int; 4]) -> [Int; 4] { [-q[0], -q[1], -q[2], q[3]] }

fn rotate(halves: [Int; 4], point: [Int; 3]) -> [Int; 3] {
  [x, y, z, _] = product(product(halves, [point[0], point[1], point[2], 0]), conjugate(halves))
  [x / 4, y / 4, z / 4]
}

test "a third of a turn takes x to y, y to z and z to x" {
  expect rotate(Turn.third.halves, [1, 2, 3]) == [3, 1, 2]
}
