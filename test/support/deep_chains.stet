// Frames with the longest names and the largest offsets, in chains that are as deep as can be.
import ./clients { at, load }

pub const frame_count = 10_000  // the most that a cell may have
pub const depth = 64
const max_offset = 1_000_000_000

// Frames 0 to 63 are one chain, and so are the next 64, and so on.
pub fn frame(number: Int) -> Text { number.zero_pad(64) }

fn parent(number: Int) -> Text {
  if number % depth == 0 { "base" } else { frame(number - 1) }
}

// Loads requests 0 to `count` - 1. Each batch of `depth` requests goes in order, so that a parent
// is defined before its child.
pub fn load_by_chain(count: Int, request: concurrent fn(Int) -> Text) {
  load(count.ceil_div(depth), batch => {
    first = batch * depth
    List.filled_by(min(depth, count - first), i => request(first + i))
  })
}

pub fn define_frames(count: Int) {
  load_by_chain(count, i => "DEFINE {frame(i)} {parent(i)} {at(max_offset)}")
}
