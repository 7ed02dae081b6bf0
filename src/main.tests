// The helpers for the tests in scenes/, which run the real main on a simulated network, disk and
// clock. Each file there has one subject.
import sim
import time
import server/scenarios {
  checkpoint, close, kill, move_clock, power_loss, send_sigterm, start, wait, write_bytes,
}

with scenarios

const address = "127.0.0.1:8090"

pub const her_token = "a-token-for-tests-only"
pub const all_days = "0000-01-01 9999-12-31"
pub const the_day = "2027-01-08 2027-01-08"
pub const no_charge = "ERR no_charge no charge on their timesheet has that reply number, but another clock may still be holding it up"
pub const storage_failed = "BYE storage failed, so your last request may not have been saved"

// One name begins with another, in case a prefix is taken for a key.
pub const cast: List<Text> = ["acme", "acme-2", "bolt"]

pub type Who = Int where 0 <= it < 3

// ## Scenes

// Runs a scenario on a new server, where she has signed in on the connection "her".
pub fn with_server(flags: [Str] = [], scenario: fn()) {
  settings = ["--listen", address, "FREELANCER=maya:{her_token}"] + flags
  scenarios.run(main, settings: settings, () => {
    set_date()
    expect send("her", "LOGIN {her_token}") == ["OK freelancer maya"]
    scenario()
  })
}

// Runs a scenario in which she, acme and bolt have signed in.
pub fn with_two_clients(scenario: fn()) {
  with_server(() => {
    for name in ["acme", "bolt"] { _ = connect_client(name) }
    scenario()
  })
}

// Runs a scenario from just after 8:00. acme and bolt have each paid for an hour, and asked a
// question.
pub fn with_two_questions(scenario: fn()) {
  with_two_clients(() => {
    for name in ["acme", "bolt"] {
      expect ask("her", "CREDIT {name} 1h") == ["OK 1:00:00"]
      expect ask(name, "SAY question from {name}") == ["OK 1"]
    }

    scenario()
  })
}

// Runs a scenario from just before 9:00. acme and bolt each have 10 hours, and the writers each
// sent their line 1 at 8:30.
pub fn with_morning(writers: [Str] = ["acme", "bolt"], scenario: fn()) {
  sim.set_max_delay(0ms)
  with_two_clients(() => {
    wait_until(8h + 30m)
    for name in ["acme", "bolt"] {
      expect ask("her", "CREDIT {name} 10h") == ["OK 10:00:00"]
      if writers.has(name) { expect ask(name, "SAY hold on") == ["OK 1"] }
    }

    _ = receive("her")
    wait_until(9h - margin * 2)
    scenario()
  })
}

// Those lines, as `READ` shows them.
pub const acme_line_1 = "LINE acme 1 TIME client hold on"
pub const bolt_line_1 = "LINE bolt 1 TIME client hold on"

// ## Requests

// Sends a line on the named connection, which stays open. Returns the rows that arrive, including
// any notices, with TIME in place of each timestamp.
pub fn send(connection: Str, line: Str) -> List<Text> { exchange(connection, "{line}\n") }

// Like `send`, but only listens.
pub fn receive(connection: Str) -> List<Text> { exchange(connection, "") }

// Like `send`, but adds no line feed.
pub fn exchange(connection: Str, text: Str) -> List<Text> {
  exchange_dated(connection, text).map(row => mask_times(row))
}

// Like `send`, but leaves out the notices.
pub fn ask(connection: Str, line: Str) -> List<Text> {
  ask_dated(connection, line).map(row => mask_times(row))
}

// Like `ask`, but shows the timestamps.
pub fn ask_dated(connection: Str, line: Str) -> List<Text> {
  exchange_dated(connection, "{line}\n").filter(row => not row.starts_with("* "))
}

fn exchange_dated(connection: Str, text: Str) -> List<Text> {
  write_bytes(connection, text, 1s).bytes().utf8_lossy().lines().map(row => "{row}")
}

fn mask_times(line: Str) -> Text {
  line.split(' ').map(word => if time.parse(word) is none { "{word}" } else { "TIME" }).join(" ")
}

pub fn expect_refused(connection: Str, request: Str, code: Str) {
  expect ask(connection, request)[..] is [row] and row.starts_with("ERR {code} ")
}

// ## Acting at a time
//
// Every time is a time of day, so 9h + 20m is 9:20. A scene begins at 8:00 on 2027-01-08, and its
// times stay the same if a test moves the server's date.

const scene_start = 8h

// A scene can't aim at an exact second, so it acts this much before or after one.
pub const margin = 100ms

fn time_now() -> Duration { scene_start + Duration.from_ms(checkpoint().since) }

pub fn wait_until(time_of_day: Duration) { wait(time_of_day - time_now()) }

// Asks just in time for a clock to start on this second.
pub fn ask_before(second: Duration, connection: Str, line: Str) -> List<Text> {
  wait_until(second - margin)
  ask(connection, line)
}

// Asks just late enough for a clock to stop on this second. One that this starts begins on the
// next.
pub fn ask_after(second: Duration, connection: Str, line: Str) -> List<Text> {
  wait_until(second + margin)
  ask(connection, line)
}

// The date runs a little ahead, so that both of those get the timestamp of their second.
fn set_date() {
  midnight = time.parse("2027-01-08T00:00:00Z") else panic("that's a time")
  move_clock(midnight + time_now() + margin * 2 - Moment.from_ms(checkpoint().at))
}

// ## Coming and going

// Returns the client's token.
pub fn add_client(name: Str) -> Text {
  send("her", "ADD {name}")[0].strip_prefix("OK ") else panic("the client wasn't added")
}

// Adds a client, and signs them in on a connection of the same name. Returns their token.
pub fn connect_client(name: Str) -> Text {
  token = add_client(name)
  expect send(name, "LOGIN {token}")[0] == "OK client {name}"
  token
}

// Hangs up her connection, and signs in on a new one. Returns the notices that greet her.
pub fn sign_her_in_again() -> List<Text> {
  close("her")
  rows = send("her", "LOGIN {her_token}")
  expect rows[0] == "OK freelancer maya"
  rows[1..]
}

pub type Stop = kill | power_loss | sigterm

// Stops the server, and starts it again on the same disk. Nobody is signed in afterward. Any flags
// take the place of the earlier ones.
pub fn restart(how: Stop, flags: List<Text> = [], meanwhile: fn() = do_nothing) {
  match how {
    :kill => kill()
    :power_loss => power_loss()
    :sigterm => send_sigterm()
  }

  meanwhile()
  start(if flags.is_empty() { [] } else { ["--listen", address] + flags })
}

pub fn do_nothing() {}

// ## Looking at the books

pub fn balances() -> List<Text> { ask("acme", "BALANCE") + ask("bolt", "BALANCE") }

pub fn charges() -> List<Text> {
  ask_dated("her", "TIMESHEET {all_days}").filter(row => row.starts_with("CHARGE "))
}

pub fn acme_clock() -> Text { "{ask("her", "CLIENTS")[0].cut_last('=').1 else ""}" }
