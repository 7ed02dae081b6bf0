// Parses a line into a request. README.md describes the commands.
import ./refusal { Refusal }
import ./values { Name }

pub const max_size = 8_192

pub type FreelancerRequest = help | quit | add(Name) | rekey(Name)

// None of these names a client, so a client has no way to ask about another.
pub type ClientRequest = help | quit

pub const freelancer_help = """
  HELP ADD client: adds a client, and shows their token
  HELP REKEY client: replaces their token, and hangs up on them
  HELP QUIT
  """

pub const client_help = """
  HELP QUIT
  """

// Returns the token in a connection's first line.
pub fn parse_login(line: [u8]) -> Text? {
  (command, rest) = split_command(try line.utf8())
  if command == "LOGIN" { rest.trim() } else { none }
}

pub fn parse_freelancer(line: [u8]) -> FreelancerRequest {
  (command, rest) = split_command(line.utf8() else fail Refusal.unknown)
  match (command[..], rest.words().list()[..]) {
    ("HELP", []) => :help
    ("QUIT", []) => :quit
    ("ADD", [name]) => :add(parse_name(name))
    ("REKEY", [name]) => :rekey(parse_name(name))
    else => fail Refusal.unknown
  }
}

pub fn parse_client(line: [u8]) -> ClientRequest {
  (command, rest) = split_command(line.utf8() else fail Refusal.unknown)
  match (command[..], rest.words().list()[..]) {
    ("HELP", []) => :help
    ("QUIT", []) => :quit
    else => fail Refusal.unknown
  }
}

fn split_command(line: Str) -> (Text, Str) {
  (command, rest) = line.cut(' ')
  (command.upper_ascii(), rest else "")
}

fn parse_name(word: Str) -> Name { Name.of(word) else fail Refusal.bad_name }
