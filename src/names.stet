// The names and numbers that clients refer to things by.

const max_name_size = 64

// The name of a frame or a program.
pub type Name = Text where is_name(it)

// The robot base. It has no row in the frame table, no parent and no versions.
pub const base: Name = "base"

pub type Version = Int where it >= 1

// Runs count from 1, and a number is never given out twice.
pub type RunId = distinct Int

fn is_name(text: Str) -> Bool {
  1 <= text.size <= max_name_size
    and text.bytes.all(c => c is 'a'..='z' | 'A'..='Z' | '0'..='9' | '_' | '-' | '.')
}
