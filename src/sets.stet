// A set of recalibrations, which were measured together and have to take effect together.
import ./names { Name }
import ./poses { Pose }

pub const max_size = 64

pub data Entry { frame: Name, pose: Pose }

pub type Entries = List<Entry> where 1 <= it.size <= max_size and has_no_repeats(it)

fn has_no_repeats(entries: [Entry]) -> Bool {
  every i in 0..entries.size, j in 0..i { entries[i].frame != entries[j].frame }
}
