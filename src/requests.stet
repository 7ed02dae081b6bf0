// Parses a line into a request. README.md describes the commands.
import time
import ./refusal { Refusal }
import ./values { Credit, JobLimit, LineRange, Message, Name, Period }

pub const max_size = 8_192

pub type FreelancerRequest =
  | help
  | quit
  | add(Name)
  | rekey(Name)
  | read(Name)
  | spent(Name, Duration)
  | say(Name, Message)
  | work(Name, JobLimit, Message)
  | drop(Name)
  | skip(Name)
  | credit(Name, Credit)
  | waive(Name, reply: Size?)  // None if the word isn't a number, which no charge has.
  | clients
  | history(Name, LineRange)
  | timesheet(Period, only: Name?)

// None of these names a client, so a client has no way to ask about another.
pub type ClientRequest =
  | help
  | quit
  | say(Message)
  | balance
  | history(LineRange)
  | timesheet(Period)

pub const freelancer_help = """
  HELP READ client: shows their unanswered lines, and starts their clock
  HELP SPENT client amount: moves the start of their running READ clock back to that long ago, as in 19m
  HELP SAY client text: sends them a line, and stops their clock
  HELP WORK client limit text: does what SAY does, and opens a job that's billed up to the limit, until your next line to them
  HELP DROP client: closes their job with no charge
  HELP SKIP client: stops their clock with no charge, if what you read needs no answer
  HELP HISTORY client first last: shows those lines of their conversation, at no charge
  HELP TIMESHEET first-day last-day [client]: lists the charges, and the lines behind each
  HELP CLIENTS: lists each client's hours and lines
  HELP CREDIT client 1h30m: adds prepaid time, or takes it back if it's negative
  HELP WAIVE client number: gives back the charge with that reply number, for good
  HELP ADD client: adds a client, and shows their token
  HELP REKEY client: replaces their token, and hangs up on them
  HELP QUIT
  """

pub const client_help = """
  HELP SAY text: sends a line to the freelancer
  HELP BALANCE: shows the prepaid time that you have left
  HELP HISTORY first last: shows those lines of your conversation
  HELP TIMESHEET first-day last-day: lists your charges, and the lines behind each
  HELP QUIT
  """

// Returns the token in a connection's first line.
pub fn parse_login(line: [u8]) -> Text? {
  (command, rest) = split_command(try line.utf8())
  if command == "LOGIN" { rest.trim() } else { none }
}

pub fn parse_freelancer(line: [u8]) -> FreelancerRequest {
  // The client is the whole word after `SAY`, and the message is all the rest.
  claim if succeeds and result is :say(name, text) {
    line.size > 3 and line[3..] == [' '] + name.bytes + [' '] + text.bytes
  }

  // So it is with `WORK`, where the limit comes between them.
  claim if succeeds and result is :work(name, _, text) {
    spec limit_at = 6 + name.size
    spec text_at = line.size - text.size
    limit_at < text_at
      and line[4..limit_at] == [' '] + name.bytes + [' ']
      and line[text_at - 1..] == [' '] + text.bytes
  }

  (command, rest) = split_command(line.utf8() else fail Refusal.bad_text)
  match (command[..], rest.words().list()[..]) {
    ("HELP", []) => :help
    ("QUIT", []) => :quit
    ("READ", [name]) => :read(parse_name(name))
    ("SPENT", [name, amount]) => :spent(parse_name(name), parse_time_spent(amount))
    ("SAY", _) => {
      (name, text) = rest.cut(' ')
      :say(parse_name(name), parse_message(text else ""))
    }
    ("WORK", _) => {
      (name, job) = rest.cut(' ')
      (limit, text) = (job else "").cut(' ')
      :work(parse_name(name), parse_limit(limit), parse_message(text else ""))
    }
    ("DROP", [name]) => :drop(parse_name(name))
    ("SKIP", [name]) => :skip(parse_name(name))
    ("CREDIT", [name, amount]) => :credit(parse_name(name), parse_credit(amount))
    ("WAIVE", [name, reply]) => :waive(parse_name(name), parse_line_number(reply))
    ("CLIENTS", []) => :clients
    ("HISTORY", [name, first, last]) => :history(parse_name(name), parse_lines(first, last))
    ("TIMESHEET", [first, last]) => :timesheet(parse_period(first, last), none)
    ("TIMESHEET", [first, last, name]) => :timesheet(parse_period(first, last), parse_name(name))
    ("ADD", [name]) => :add(parse_name(name))
    ("REKEY", [name]) => :rekey(parse_name(name))
    else => fail Refusal.unknown
  }
}

pub fn parse_client(line: [u8]) -> ClientRequest {
  (command, rest) = split_command(line.utf8() else fail Refusal.bad_text)
  match (command[..], rest.words().list()[..]) {
    ("HELP", []) => :help
    ("QUIT", []) => :quit
    ("SAY", _) => :say(parse_message(rest))
    ("BALANCE", []) => :balance
    ("HISTORY", [first, last]) => :history(parse_lines(first, last))
    ("TIMESHEET", [first, last]) => :timesheet(parse_period(first, last))
    else => fail Refusal.unknown
  }
}

fn split_command(line: Str) -> (Text, Str) {
  (command, rest) = line.cut(' ')
  (command.upper_ascii(), rest else "")
}

fn parse_name(word: Str) -> Name { Name.of(word) else fail Refusal.bad_name }

fn parse_message(text: Str) -> Message { Message.of(text) else fail Refusal.bad_text }

fn parse_credit(word: Str) -> Credit {
  seconds = parse_seconds(word) else fail Refusal.bad_amount
  Credit.of(seconds) else fail Refusal.range
}

fn parse_limit(word: Str) -> JobLimit {
  seconds = parse_seconds(word) else fail Refusal.bad_limit
  JobLimit.of(seconds) else fail Refusal.bad_limit
}

fn parse_time_spent(word: Str) -> Duration {
  seconds = parse_seconds(word) else fail Refusal.bad_time_spent
  if seconds < 1 { fail Refusal.bad_time_spent }
  Duration.from_seconds(seconds)
}

fn parse_seconds(word: Str) -> Int? {
  amount = try time.parse_duration(word)
  if amount == amount.round_down(1s) { amount.seconds() } else { none }
}

fn parse_lines(first_word: Str, last_word: Str) -> LineRange {
  first = parse_line_number(first_word) else fail Refusal.bad_lines
  last = parse_line_number(last_word) else fail Refusal.bad_lines
  if not 1 <= first <= last { fail Refusal.bad_lines }
  LineRange { first, last }
}

fn parse_line_number(word: Str) -> Size? { Size.of(try word.parse_digits(10)) }

fn parse_period(first_word: Str, last_word: Str) -> Period {
  first = time.Date.parse(first_word) else fail Refusal.bad_days
  last = time.Date.parse(last_word) else fail Refusal.bad_days
  if first > last { fail Refusal.bad_days }
  Period { first, last }
}
