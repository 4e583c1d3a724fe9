// Parses a line into a request. README.md lists the commands.
import ./names { Name }
import ./rejection { Rejection }

pub type Command = | open(program: Name)

pub fn parse(line: [u8]) -> Command {
  match line.utf8_lossy().words().list()[..] {
    ["OPEN", program] => :open(parse_name(program))
    ["OPEN", ..] => fail Rejection.wrong_argument_count
    else => fail Rejection.unknown_command
  }
}

fn parse_name(word: Str) -> Name { Name.of(word) else fail Rejection.bad_name }
