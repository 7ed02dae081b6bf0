// Parses a line into a request. README.md describes the commands.
import ./refusal { Refusal }
import ./values { Name }

pub const max_size = 8_192

pub type FreelancerRequest = | add(Name)

// Returns the token in a connection's first line.
pub fn parse_login(line: [u8]) -> Text? {
  (command, rest) = split_command(try line.utf8())
  if command == "LOGIN" { rest.trim() } else { none }
}

pub fn parse_freelancer(line: [u8]) -> FreelancerRequest {
  (command, rest) = split_command(line.utf8() else fail Refusal.unknown)
  match (command[..], rest.words().list()[..]) {
    ("ADD", [name]) => :add(parse_name(name))
    else => fail Refusal.unknown
  }
}

fn split_command(line: Str) -> (Text, Str) {
  (command, rest) = line.cut(' ')
  (command.upper_ascii(), rest else "")
}

fn parse_name(word: Str) -> Name { Name.of(word) else fail Refusal.bad_name }
