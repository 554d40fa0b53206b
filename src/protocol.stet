// Parses a line into a request. README.md describes the protocol.
import ./names { Name }
import ./rejection { Rejection }

pub type Request = | show(station: Name)

pub fn parse(line: [u8]) -> Request {
  words = (line.utf8() else fail Rejection.unknown_command).words().list()
  verb = words.first() else fail Rejection.unknown_command
  match (verb.upper_ascii(), words[1..]) {
    ("SHOW", [station]) => :show(parse_name(station))
    ("SHOW", _) => fail Rejection.bad_arguments
    else => fail Rejection.unknown_command
  }
}

fn parse_name(word: Str) -> Name { names.parse(word) else fail Rejection.bad_name }
