// Parses a line into a request. README.md lists the commands.
import ./names { base, Name, RunId }
import ./poses { Pose }
import ./rejection { Rejection }
import ./sets { Entries, Entry }

// A frame, and the seven numbers of its pose.
const words_per_entry = 8

const max_frames_in_open = 64

pub type Request = command(Command) | query(Query)

pub type Command =
  | define(frame: Name, parent: Name, pose: Pose)
  | remove(frame: Name)
  | recalibrate(frame: Name, pose: Pose)
  | recalibrate_set(entries: Entries)
  | open(program: Name, frames: List<Name>)
  | get(run: RunId, frame: Name)
  | close(run: RunId)
  | drain(frame: Name)
  | undrain(frame: Name)

// A listing starts after the item that `after` names, or else at the beginning.
pub type Query =
  | compose(frame: Name, reference: Name)
  | frames(after: Name?)
  | versions(frame: Name, after: Int?)
  | pending(after: Name?)
  | drains(after: Name?)
  | runs(after: RunId?)
  | uses(run: RunId, after: Name?)

// A line like this isn't a request, and gets no reply.
pub fn is_blank(line: [u8]) -> Bool { line.all(byte => byte is ' ' | '\t' | '\r') }

pub fn parse(line: [u8]) -> Request {
  text = line.utf8_lossy()
  words = text.words().list()
  match words[..] {
    ["DEFINE", frame, parent, ..] =>
      :command(:define(parse_name(frame), parse_name(parent), poses.parse(words[3..])))
    ["REMOVE", frame] => :command(:remove(parse_name(frame)))
    ["RECALIBRATE", frame, ..] => :command(:recalibrate(parse_name(frame), poses.parse(words[2..])))
    ["RECALIBRATE_SET", ..] => :command(:recalibrate_set(parse_entries(words[1..])))
    ["OPEN", program, ..] if words[2..].size <= max_frames_in_open =>
      :command(:open(parse_name(program), words[2..].map(frame => parse_name(frame))))
    ["GET", run, frame] => :command(:get(parse_run(run), parse_name(frame)))
    ["CLOSE", run] => :command(:close(parse_run(run)))
    ["DRAIN", frame] => :command(:drain(parse_name(frame)))
    ["UNDRAIN", frame] => :command(:undrain(parse_name(frame)))
    ["COMPOSE", frame] => :query(:compose(parse_name(frame), base))
    ["COMPOSE", frame, reference] => :query(:compose(parse_name(frame), parse_name(reference)))
    ["FRAMES"] => :query(:frames(none))
    ["FRAMES", after] => :query(:frames(parse_name(after)))
    ["VERSIONS", frame] => :query(:versions(parse_name(frame), none))
    ["VERSIONS", frame, after] => :query(:versions(parse_name(frame), parse_number(after)))
    ["PENDING"] => :query(:pending(none))
    ["PENDING", after] => :query(:pending(parse_name(after)))
    ["DRAINS"] => :query(:drains(none))
    ["DRAINS", after] => :query(:drains(parse_name(after)))
    ["RUNS"] => :query(:runs(none))
    ["RUNS", after] => :query(:runs(parse_run(after)))
    ["USES", run] => :query(:uses(parse_run(run), none))
    ["USES", run, after] => :query(:uses(parse_run(run), parse_name(after)))
    [word, ..] if is_command(word) => fail Rejection.wrong_argument_count
    else => fail Rejection.unknown_command
  }
}

fn is_command(word: Str) -> Bool {
  word is "DEFINE" | "REMOVE" | "RECALIBRATE" | "RECALIBRATE_SET" | "OPEN" | "GET" | "CLOSE"
    | "DRAIN" | "UNDRAIN" | "COMPOSE" | "FRAMES" | "VERSIONS" | "PENDING" | "DRAINS" | "RUNS"
    | "USES"
}

fn parse_entries(words: [Str]) -> Entries {
  if words.size % words_per_entry != 0 or not 1 <= words.size / words_per_entry <= sets.max_size {
    fail Rejection.wrong_argument_count
  }

  entries = words.chunks(words_per_entry).map(entry => {
    Entry { frame: parse_name(entry[0]), pose: poses.parse(entry[1..]) }
  })

  Entries.of(entries) else fail Rejection.repeated_frame
}

fn parse_name(word: Str) -> Name { Name.of(word) else fail Rejection.bad_name }

fn parse_number(word: Str) -> Int { word.parse_digits(10) else fail Rejection.bad_number }

fn parse_run(word: Str) -> RunId { RunId(parse_number(word)) }
