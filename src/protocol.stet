// Parses a line into a request. README.md lists the commands.
import ./names { Name, RunId }
import ./rejection { Rejection }

pub type Request = command(Command) | query(Query)

pub type Command = open(program: Name) | close(run: RunId)

// A listing starts after the item that `after` names, or else at the beginning.
pub type Query = | runs(after: RunId?)

pub fn parse(line: [u8]) -> Request {
  match line.utf8_lossy().words().list()[..] {
    ["OPEN", program] => :command(:open(parse_name(program)))
    ["CLOSE", run] => :command(:close(parse_run(run)))
    ["RUNS"] => :query(:runs(none))
    ["RUNS", after] => :query(:runs(parse_run(after)))
    [word, ..] if is_command(word) => fail Rejection.wrong_argument_count
    else => fail Rejection.unknown_command
  }
}

fn is_command(word: Str) -> Bool { word is "OPEN" | "CLOSE" | "RUNS" }

fn parse_name(word: Str) -> Name { Name.of(word) else fail Rejection.bad_name }

fn parse_number(word: Str) -> Int { word.parse_digits(10) else fail Rejection.bad_number }

fn parse_run(word: Str) -> RunId { RunId(parse_number(word)) }
