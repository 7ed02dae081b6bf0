// These tests run the real main on a simulated network, disk and clock.
import sim
import tasks
import time
import server/scenarios {
  checkpoint, close, kill, move_clock, power_loss, send_sigterm, set_disk_fault, start, wait,
  write_bytes,
}

with scenarios

const her_token = "a-token-for-tests-only"
const all_days = "0000-01-01 9999-12-31"
const the_day = "2027-01-08 2027-01-08"
const no_charge = "ERR no_charge no charge on their timesheet has that reply number, but another clock may still be holding it up"
const storage_failed = "BYE storage failed, so your last request may not have been saved"

// One name begins with another, in case a prefix is taken for a key.
const cast: List<Text> = ["acme", "acme-2", "bolt"]

type Who = Int where 0 <= it < 3

// ## Scenes

// Runs a scenario on a new server, where she has signed in on the connection "her".
fn with_server(flags: [Str] = [], scenario: fn()) {
  settings = ["--listen", "127.0.0.1:8090", "FREELANCER=maya:{her_token}"] + flags
  scenarios.run(main, settings: settings, () => {
    set_date()
    expect send("her", "LOGIN {her_token}") == ["OK freelancer maya"]
    scenario()
  })
}

// Runs a scenario in which she, acme and bolt have signed in.
fn with_two_clients(scenario: fn()) {
  with_server(() => {
    for name in ["acme", "bolt"] { _ = connect_client(name) }
    scenario()
  })
}

// Runs a scenario from just after 8:00. acme and bolt have each paid for an hour, and asked a
// question.
fn with_two_questions(scenario: fn()) {
  with_two_clients(() => {
    for name in ["acme", "bolt"] {
      expect ask("her", "CREDIT {name} 1h") == ["OK 1:00:00"]
      expect ask(name, "SAY question from {name}") == ["OK 1"]
    }

    scenario()
  })
}

// Runs a scenario from just before 9:00. acme and bolt each have 10 hours, and the writers each
// sent their line 1 at 8:30.
fn with_morning(writers: [Str] = ["acme", "bolt"], scenario: fn()) {
  sim.set_max_delay(0ms)
  with_two_clients(() => {
    wait_until(8h + 30m)
    for name in ["acme", "bolt"] {
      expect ask("her", "CREDIT {name} 10h") == ["OK 10:00:00"]
      if writers.has(name) { expect ask(name, "SAY hold on") == ["OK 1"] }
    }

    _ = receive("her")
    wait_until(9h - margin * 2)
    scenario()
  })
}

// Those lines, as `READ` shows them.
const acme_line_1 = "LINE acme 1 TIME client hold on"
const bolt_line_1 = "LINE bolt 1 TIME client hold on"

// ## Requests

// Sends a line on the named connection, which stays open. Returns the rows that arrive, including
// any notices, with TIME in place of each timestamp.
fn send(connection: Str, line: Str) -> List<Text> { exchange(connection, "{line}\n") }

// Like `send`, but only listens.
fn receive(connection: Str) -> List<Text> { exchange(connection, "") }

// Like `send`, but adds no line feed.
fn exchange(connection: Str, text: Str) -> List<Text> {
  exchange_dated(connection, text).map(row => mask_times(row))
}

// Like `send`, but leaves out the notices.
fn ask(connection: Str, line: Str) -> List<Text> {
  ask_dated(connection, line).map(row => mask_times(row))
}

// Like `ask`, but shows the timestamps.
fn ask_dated(connection: Str, line: Str) -> List<Text> {
  exchange_dated(connection, "{line}\n").filter(row => not row.starts_with("* "))
}

fn exchange_dated(connection: Str, text: Str) -> List<Text> {
  write_bytes(connection, text, 1s).bytes().utf8_lossy().lines().map(row => "{row}")
}

fn mask_times(line: Str) -> Text {
  line.split(' ').map(word => if time.parse(word) is none { "{word}" } else { "TIME" }).join(" ")
}

fn expect_refused(connection: Str, request: Str, code: Str) {
  expect ask(connection, request)[..] is [row] and row.starts_with("ERR {code} ")
}

// ## Acting at a time
//
// Every time is a time of day, so 9h + 20m is 9:20. A scene begins at 8:00 on 2027-01-08, and its
// times stay the same if a test moves the server's date.

const scene_start = 8h

// A scene can't aim at an exact second, so it acts this much before or after one.
const margin = 100ms

fn time_now() -> Duration { scene_start + Duration.from_ms(checkpoint().since) }

fn wait_until(time_of_day: Duration) { wait(time_of_day - time_now()) }

// Asks just in time for a clock to start on this second.
fn ask_before(second: Duration, connection: Str, line: Str) -> List<Text> {
  wait_until(second - margin)
  ask(connection, line)
}

// Asks just late enough for a clock to stop on this second. One that this starts begins on the
// next.
fn ask_after(second: Duration, connection: Str, line: Str) -> List<Text> {
  wait_until(second + margin)
  ask(connection, line)
}

// The date runs a little ahead, so that both of those get the timestamp of their second.
fn set_date() {
  midnight = time.parse("2027-01-08T00:00:00Z") else panic("that's a time")
  move_clock(midnight + time_now() + margin * 2 - Moment.from_ms(checkpoint().at))
}

// ## Coming and going

// Returns the client's token.
fn add_client(name: Str) -> Text {
  send("her", "ADD {name}")[0].strip_prefix("OK ") else panic("the client wasn't added")
}

// Adds a client, and signs them in on a connection of the same name. Returns their token.
fn connect_client(name: Str) -> Text {
  token = add_client(name)
  expect send(name, "LOGIN {token}")[0] == "OK client {name}"
  token
}

// Hangs up her connection, and signs in on a new one. Returns the notices that greet her.
fn sign_her_in_again() -> List<Text> {
  close("her")
  rows = send("her", "LOGIN {her_token}")
  expect rows[0] == "OK freelancer maya"
  rows[1..]
}

type Stop = kill | power_loss | sigterm

// Stops the server, and starts it again on the same disk. Nobody is signed in afterward.
fn restart(how: Stop, meanwhile: fn() = do_nothing) {
  match how {
    :kill => kill()
    :power_loss => power_loss()
    :sigterm => send_sigterm()
  }

  meanwhile()
  start([])
}

fn do_nothing() {}

// ## Looking at the books

fn balances() -> List<Text> { ask("acme", "BALANCE") + ask("bolt", "BALANCE") }

fn charges() -> List<Text> {
  ask_dated("her", "TIMESHEET {all_days}").filter(row => row.starts_with("CHARGE "))
}

fn acme_clock() -> Text { "{ask("her", "CLIENTS")[0].cut_last('=').1 else ""}" }

// ## Signing in

test "a stranger is turned away, and their later lines aren't run" {
  with_server(() => {
    reply = write_bytes("guess", "LOGIN secret\nADD acme\n", 1s)
    expect reply.bytes() == "BYE wrong token\n" and reply.is_closed()
    expect send("blank", "LOGIN") == ["BYE wrong token"]
    expect send("rude", "ADD acme") == ["BYE begin with LOGIN and your token"]
    expect send("wordy", "x".repeat(600)) == ["BYE that line is too long"]

    _ = sign_her_in_again()
    expect add_client("acme").size == 32
  })
}

test "a client that she added survives a power failure" {
  with_server(() => {
    expect add_client("acme") != add_client("bolt")
    restart(:power_loss)
    expect send("again", "LOGIN {her_token}\nADD acme")
      == ["OK freelancer maya", "ERR exists a client already has that name"]
  })
}

test "a shutdown says goodbye" {
  with_server(() => {
    send_sigterm()
    expect receive("her") == ["BYE the switchboard is shutting down"]
  })
}

test "a client can't use her commands" {
  with_server(() => {
    _ = connect_client("acme")
    for request in [
      "ADD bolt", "REKEY acme", "READ acme", "SKIP acme", "CREDIT acme 1h", "CLIENTS",
      "WAIVE acme 2", "WORK acme 1h x", "DROP acme", "SPENT acme 5m",
    ] {
      expect send("acme", request) == ["ERR unknown that isn't a command, try HELP"]
    }

    expect send("acme", "quit") == ["BYE goodbye"]
  })
}

test "a new token hangs up on whoever has the old one" {
  with_server(() => {
    old_token = connect_client("acme")
    new_token = send("her", "REKEY acme")[0].trim_prefix("OK ")
    expect receive("acme") == ["BYE your token has been replaced"]
    expect send("old", "LOGIN {old_token}") == ["BYE wrong token"]
    expect send("new", "LOGIN {new_token}")[0] == "OK client acme"
    expect send("her", "REKEY bolt") == ["ERR missing no client has that name"]
  })
}

// Leaves the reply unread. A scene always listens for a moment, so a slow save goes first.
fn send_without_reading(client: Str, line: Str) {
  set_disk_fault(:slow(2s))
  expect send(client, "SAY one moment\n{line}").is_empty()
  set_disk_fault(:ok)
  wait(5s)
}

test "a new token cuts off a history that the old one is still downloading" {
  with_two_clients(() => {
    for _ in 0..101 { _ = send("acme", "SAY {"x".repeat(2_000)}") }
    send_without_reading("acme", "HISTORY 1 101")
    _ = send("her", "REKEY acme")

    // The first page was already on its way.
    rows = receive("acme")
    expect rows.count(row => row.starts_with("LINE ")) == 100
    expect rows.last() == "BYE your token has been replaced"
  })
}

test "she has a single connection, which is the latest" {
  with_server(() => {
    expect send("phone", "LOGIN {her_token}") == ["OK freelancer maya"]
    expect receive("her") == ["BYE you signed in somewhere else"]
  })
}

test "a client who opens all the connections that they can doesn't lock her out" {
  with_server(() => {
    token = add_client("acme")
    var opened = 0
    while send("acme {opened}", "LOGIN {token}") == ["OK client acme"] { opened += 1 }
    expect send("phone", "LOGIN {her_token}") == ["OK freelancer maya"]
  })
}

type Leaving = quit | hang_up | time_out | hit_full_disk | rekey
type Leavings = List<Leaving> where it.size <= 4

// Signs acme in on each connection, and expects that to leave no room for another.
fn take_last_places(connections: [Text], token: Str) {
  for connection in connections {
    expect ask(connection, "LOGIN {token}") == ["OK client acme"]
  }

  expect send("extra", "LOGIN {token}") == ["BYE you have too many connections"]
}

test "a client has room for 16 connections, however earlier ones ended" (leavings: Leavings) {
  set_time_limit(120s)
  with_server(() => {
    var token = add_client("acme")
    connections = List.filled_by(16, i => "acme {i}")
    take_last_places(connections, token)
    for leaving in leavings {
      match leaving {
        :quit => _ = send("acme 0", "QUIT")
        :hang_up => {}
        :time_out => _ = write_bytes("acme 0", "SAY half a li", 2m)
        :hit_full_disk => {
          set_disk_fault(:full)
          _ = send("acme 0", "SAY hello")
          set_disk_fault(:ok)
        }
        :rekey => token = ask("her", "REKEY acme")[0].trim_prefix("OK ")
      }

      ended = connections.first_items(if leaving is :rekey { 16 } else { 1 })
      for connection in ended { close(connection) }
      wait(1s)
      take_last_places(ended, token)
    }

    _ = connect_client("bolt")
    _ = send("her", "SAY acme hello")
    for connection in connections {
      expect receive(connection) == ["* LINE acme 1 TIME freelancer hello"]
    }
  })
}

test "no part of a line that's too long is run" {
  with_server(() => {
    expect send("her", " ".repeat(8_192) + "ADD acme") == ["ERR too_long that line is too long"]
    expect add_client("acme").size == 32
  })
}

test "a new token hangs up on someone who is partway through a line that's too long" {
  with_two_clients(() => {
    _ = exchange("acme", "x".repeat(9_000))
    _ = send("her", "REKEY acme")
    expect receive("acme") == ["BYE your token has been replaced"]
  })
}

// ## Talking

test "a line goes to the one person that it's meant for" {
  with_two_clients(() => {
    _ = connect_client("acme-2")
    expect send("acme", "SAY the build is red") == ["OK 1"]
    expect send("acme-2", "SAY bolt are you there?") == ["OK 1"]
    expect ask("her", "READ acme") == ["LINE acme 1 TIME client the build is red", "OK"]
    expect ask("her", "SAY acme which branch?") == ["OK 2"]
    expect receive("acme") == ["* LINE acme 2 TIME freelancer which branch?"]
    expect receive("bolt").is_empty() and receive("acme-2").is_empty()
  })
}

test "she can read a line again until she answers or skips it" {
  with_two_clients(() => {
    _ = send("acme", "SAY thanks")
    for _ in 0..2 {
      expect ask("her", "READ acme") == ["LINE acme 1 TIME client thanks", "OK"]
    }

    _ = send("her", each("SKIP acme", "SAY acme any time"))
    expect ask("her", "READ acme") == ["OK"]
  })
}

test "a client who was away gets what she said since they last wrote" {
  with_server(() => {
    token = connect_client("acme")
    _ = send("her", "SAY acme welcome")
    _ = send("acme", "SAY back soon")
    close("acme")
    _ = send("her", "SAY acme it's done")
    expect send("acme", "LOGIN {token}")
      == ["OK client acme", "* LINE acme 3 TIME freelancer it's done"]
  })
}

test "when everyone talks at once, each conversation keeps its own lines" {
  with_two_clients(() => {
    lines = [
      ("acme", "SAY from acme"),
      ("bolt", "SAY from bolt"),
      ("her", "SAY acme to acme\nSAY bolt to bolt"),
    ]
    seen =
      simulate(only: [], () => tasks.map(lines, ((who, line)) => send(who, line) + receive(who)))
    for i, name in ["acme", "bolt"] {
      (theirs, hers) = if seen[i].has("OK 1") { (1, 2) } else { (2, 1) }
      expect seen[i].sorted() == ["* LINE {name} {hers} TIME freelancer to {name}", "OK {theirs}"]
      expect ask("her", "READ {name}") == ["LINE {name} {theirs} TIME client from {name}", "OK"]
    }
  })
}

type LineSize = Int where 5 <= it <= 30_000

test "news arrives partway through any line, which then gets one reply" (size: LineSize, cut: u16) {
  expect_news_during_line(size, cut % (size + 1))
}

test "news arrives just before the end of a line at each limit" {
  size = each(4_100, 8_192, 16_384) + each(0, 1)
  expect_news_during_line(size, cut: size)
}

fn expect_news_during_line(size: LineSize, cut: Size) {
  line = "SAY ".repeat(size)[..size]  // Its tail would pass for a request, too.
  expected = match size {
    5..=4_100 => "OK 2"
    4_101..=8_192 =>
      "ERR bad_text a message is 1 to 4096 bytes of UTF-8, with no control characters"
    else => "ERR too_long that line is too long"
  }

  with_two_clients(() => {
    expect exchange("acme", line[..cut]).is_empty()
    _ = send("her", "SAY acme hello")
    expect receive("acme") == ["* LINE acme 1 TIME freelancer hello"]
    expect send("acme", "{line[cut..]}\nBALANCE") == [expected, "OK 0:00:00"]
  })
}

// ## Billing

test "overlapping minutes are split, and waiting is free" {
  with_two_questions(() => {
    expect ask_before(8h + 1m, "her", "READ acme").last() == "OK"
    expect ask_before(8h + 2m, "her", "READ bolt").last() == "OK"
    expect ask_after(8h + 4m, "her", "SAY acme which branch?") == ["OK 2"]
    expect ask_after(8h + 7m, "her", "SAY bolt done") == ["OK 2"]
    expect ask_before(8h + 8m, "her", "READ acme").last() == "OK"
    expect ask_after(8h + 9m, "her", "SAY acme are you there?") == ["OK 3"]
    expect balances() == ["OK 0:58:00", "OK 0:56:00"]
  })
}

test "a wait that the client asked for is billed, unless she skips their line" {
  with_two_clients(() => {
    _ = send("acme", "SAY hold on, fetching the log")
    expect ask_before(8h + 1m, "her", "READ acme").last() == "OK"
    skips = each(false, true)
    if skips { expect ask_after(8h + 5m, "her", "SKIP acme") == ["OK"] }
    expect ask_after(8h + 6m, "her", "SAY acme any luck?") == ["OK 2"]
    expect ask("acme", "BALANCE") == [if skips { "OK 0:00:00" } else { "OK -0:05:00" }]
  })
}

test "a line that she never answers is free, and the other client pays for the overlap" {
  with_two_questions(() => {
    expect ask_before(8h + 30s, "her", "READ acme").last() == "OK"
    expect ask_before(8h + 1m, "her", "READ bolt").last() == "OK"
    expect ask_after(8h + 3m, "her", "SAY bolt done") == ["OK 2"]
    expect balances() == ["OK 1:00:00", "OK 1:00:00"]
    wait(30m)
    expect balances() == ["OK 1:00:00", "OK 0:58:00"]
  })
}

test "a reply is billed for 30 minutes after a read, or for as long as --attention says" {
  (flags, limit): (List<Str>, Duration) = each(([], 30m), (["--attention", "5m"], 5m))
  is_late = each(false, true)
  with_server(flags, () => {
    _ = connect_client("acme")
    _ = send("acme", "SAY question")
    expect ask_before(8h + 10s, "her", "READ acme").last() == "OK"
    replied_at = 8h + 10s + limit - if is_late { 0s } else { 1m }
    expect ask_after(replied_at, "her", "SAY acme done") == ["OK 2"]
    minutes = (limit.seconds() / 60 - 1).zero_pad(2)
    expect ask("acme", "BALANCE") == [if is_late { "OK 0:00:00" } else { "OK -0:{minutes}:00" }]
  })
}

test "the meter carries on after a restart, and bills no second again" {
  with_two_questions(() => {
    expect ask_before(8h + 1m, "her", "READ acme").last() == "OK"
    expect ask_after(8h + 3m, "her", "SAY acme done") == ["OK 2"]
    restart(:power_loss, meanwhile: () => move_clock(each(-1h, 1h)))
    _ = sign_her_in_again()
    _ = ask("her", "READ bolt")
    wait(61s)
    _ = ask("her", "SAY bolt done")
    expect ask("her", "TIMESHEET {all_days}").filter(row => not row.starts_with("CHARGE "))
      == ["TOTAL acme 0:02:00", "TOTAL bolt 0:01:00", "OK 0:03:00"]
  })
}

test "setting the date doesn't change a bill" {
  with_two_questions(() => {
    expect ask_before(8h + 1m, "her", "READ acme").last() == "OK"
    move_clock(each(-1h, 10m, 24h * 365 * 80))
    expect ask_after(8h + 2m, "her", "SAY acme done") == ["OK 2"]
    expect balances() == ["OK 0:59:00", "OK 1:00:00"]
  })
}

test "an outage is free, and a stretch that was finished before it is still billed" {
  with_two_questions(() => {
    expect ask_before(8h + 30s, "her", "READ acme").last() == "OK"
    expect ask_before(8h + 1m, "her", "READ bolt").last() == "OK"
    expect ask_after(8h + 2m, "her", "SAY bolt done") == ["OK 2"]
    restart(:power_loss, meanwhile: () => wait(5m))
    _ = sign_her_in_again()
    wait(1m)
    expect ask("her", "SAY acme sorry\nCLIENTS") == [
      "OK 2",
      "CLIENT acme prepaid=1:00:00 billed=0:00:00 left=1:00:00 unread=1 in-hand=0 clock=stopped",
      "CLIENT bolt prepaid=1:00:00 billed=0:01:00 left=0:59:00 unread=0 in-hand=0 clock=stopped",
      "OK",
    ]
  })
}

test "a client can go into debt and still talk" {
  with_two_questions(() => {
    expect ask("her", "CREDIT acme -61m")[0].starts_with("ERR range ")
    expect ask("her", "CREDIT acme -59m") == ["OK 0:01:00"]
    expect ask_before(8h + 1m, "her", "READ acme").last() == "OK"
    expect ask_after(8h + 4m, "her", "SAY acme done") == ["OK 2"]
    expect ask("acme", "BALANCE\nSAY I'll top up") == ["OK -0:02:00", "OK 3"]
  })
}

// ## Mornings

test "looking again lets a clock run out, and then starts another" {
  with_morning(() => {
    for read_at in [9h, 9h + 20m, 9h + 40m] {
      expect ask_before(read_at, "her", "READ acme") == [acme_line_1, "OK"]
    }

    expect ask_after(9h + 45m, "her", "SAY acme any luck?") == ["OK 2"]
    expect ask_dated("her", "TIMESHEET {all_days} acme") == [
      "CHARGE acme 2027-01-08T09:40:00Z attended=0:05:00 billed=0:05:00 read=1-1 reply=2",
      "TOTAL acme 0:05:00",
      "OK 0:05:00",
    ]
  })
}

test "a line that she had in hand is unread once she signs in again" {
  with_morning(() => {
    expect ask_before(9h, "her", "READ acme") == [acme_line_1, "OK"]
    _ = sign_her_in_again()
    expect ask("her", "CLIENTS")[0].ends_with(" unread=1 in-hand=0 clock=stopped")
    expect ask("her", "HISTORY acme 1 1\nSKIP acme") == ["OK", "OK"]

    expect ask_after(9h + 1m, "her", "SAY acme any luck?") == ["OK 2"]
    expect ask("her", "READ acme") == ["LINE acme 1 TIME client hold on", "OK"]
    expect ask("her", "CLIENTS")[0].ends_with(" left=10:00:00 unread=0 in-hand=1 clock=stopped")
    expect ask("her", "SKIP acme\nREAD acme") == ["OK", "OK"]
  })
}

// ## Waivers

test "a waived charge stays on its own day's timesheet, and is given back once" {
  with_morning(() => {
    expect ask_before(9h, "her", "READ acme") == [acme_line_1, "OK"]
    expect ask_after(9h + 20m, "her", "SAY acme any luck?") == ["OK 2"]
    expect receive("acme").last() == "* BALANCE acme 9:40:00"

    wait_until(9h + 21m)
    move_clock(24h + 39m)
    expect send("her", "WAIVE acme 2") == ["OK 10:00:00", "* BALANCE acme 10:00:00"]
    expect receive("acme") == ["* BALANCE acme 10:00:00"]
    expect ask("her", "CLIENTS")[0]
      .starts_with("CLIENT acme prepaid=10:00:00 billed=0:00:00 left=10:00:00 ")
    expect ask("her", "TIMESHEET 2027-01-09 2027-01-09 acme")
      == ["TOTAL acme 0:00:00", "OK 0:00:00"]

    rows: List<Text> = [
      "CHARGE acme 2027-01-08T09:00:00Z attended=0:20:00 billed=0:20:00 read=1-1 reply=2",
      "WAIVED acme 2027-01-09T10:00:00Z returned=0:20:00 reply=2",
    ]
    hers = rows + ["TOTAL acme 0:00:00", "OK 0:00:00"]
    expect ask_dated("acme", "TIMESHEET 2027-01-08 2027-01-08") == rows + ["OK 0:00:00"]
    expect ask_dated("her", "TIMESHEET 2027-01-08 2027-01-08 acme") == hers

    restart(:kill)
    _ = sign_her_in_again()
    expect send("her", "WAIVE acme 2") == ["OK 10:00:00"]
    expect ask_dated("her", "TIMESHEET 2027-01-08 2027-01-08 acme") == hers
  })
}

test "waived seconds don't go to a client who shared the stretch" {
  with_morning(() => {
    expect ask_before(9h, "her", "READ acme\nREAD bolt") == [acme_line_1, "OK", bolt_line_1, "OK"]
    expect ask_after(9h + 10m, "her", "SAY acme any luck?\nSAY bolt any luck?") == ["OK 2", "OK 2"]
    expect balances() == ["OK 9:55:00", "OK 9:55:00"]

    expect ask("her", "WAIVE acme 2") == ["OK 10:00:00"]
    expect receive("bolt").is_empty()
    expect balances() == ["OK 10:00:00", "OK 9:55:00"]
    expect ask("her", "TIMESHEET {all_days}").last() == "OK 0:05:00"
    expect ask("bolt", "TIMESHEET {all_days}")
      == ["CHARGE bolt TIME attended=0:10:00 billed=0:05:00 read=1-1 reply=2", "OK 0:05:00"]
  })
}

test "only she can waive, and only a charge that's on that client's timesheet" {
  with_morning(() => {
    expect ask_before(9h, "her", "READ acme\nREAD bolt") == [acme_line_1, "OK", bolt_line_1, "OK"]
    expect ask_after(9h + 10m, "her", "SAY acme any luck?") == ["OK 2"]
    expect send("her", "WAIVE acme 2") == [no_charge]
    expect send("her", "SKIP bolt") == ["OK", "* BALANCE acme 9:50:00"]

    for words in ["acme 0", "acme 1", "acme -2", "acme x", "acme {"9".repeat(30)}", "bolt 2"] {
      expect send("her", "WAIVE {words}") == [no_charge]
    }

    for words in ["cove 2", "cove x"] {
      expect send("her", "WAIVE {words}") == ["ERR missing no client has that name"]
    }

    expect ask("acme", "WAIVE acme 2") == ["ERR unknown that isn't a command, try HELP"]
    expect ask("her", "HELP").any(row => row.starts_with("HELP WAIVE client number: "))
    expect ask("her", "WAIVE acme 2") == ["OK 10:00:00"]
  })
}

test "a charge can be waived as soon as the clock that held it up has run out" {
  with_morning(() => {
    expect ask_before(9h + 1s, "her", "READ acme\nREAD bolt")
      == [acme_line_1, "OK", bolt_line_1, "OK"]
    expect ask_after(9h + 10m, "her", "SAY acme any luck?") == ["OK 2"]
    wait_until(9h + 30m + 2s)
    expect ask("her", "WAIVE acme 2") == ["OK 10:00:00"]
  })
}

test "waiving a charge of no seconds adds its row, and sends no notice" {
  with_morning(() => {
    expect ask_before(9h, "her", "READ acme\nREAD bolt") == [acme_line_1, "OK", bolt_line_1, "OK"]
    expect ask_after(9h + 1s, "her", "SAY acme any luck?\nSAY bolt any luck?") == ["OK 2", "OK 2"]
    expect balances() == ["OK 9:59:59", "OK 10:00:00"]
    expect send("her", "WAIVE bolt 2") == ["OK 10:00:00"]
    expect send("bolt", "TIMESHEET {all_days}") == [
      "CHARGE bolt TIME attended=0:00:01 billed=0:00:00 read=1-1 reply=2",
      "WAIVED bolt TIME returned=0:00:00 reply=2",
      "OK 0:00:00",
    ]
  })
}

// ## Jobs

test "a job shows its limit, outlasts reads and sign-ins, and is charged when she closes it" {
  with_morning(() => {
    expect ask_before(9h, "her", "READ acme") == [acme_line_1, "OK"]
    expect ask_after(9h + 2m, "her", "WORK acme 2h on it") == ["OK 2"]
    expect receive("acme") == ["* LINE acme 2 TIME work=2:00:00 on it", "* BALANCE acme 9:58:00"]
    history: List<Text> = ["LINE acme 2 2027-01-08T09:02:00Z work=2:00:00 on it", "OK"]
    expect ask_dated("acme", "HISTORY 2 2") == history
    expect ask_dated("her", "HISTORY acme 2 2") == history

    wait_until(9h + 30m)
    expect send("acme", "SAY any news?") == ["OK 3"]
    expect ask("her", "READ acme\nSKIP acme") == ["LINE acme 3 TIME client any news?", "OK", "OK"]
    wait_until(9h + 50m)
    expect sign_her_in_again() == ["* WAITING bolt 1"]
    _ = send("her", "REKEY acme")
    expect acme_clock() == "job"

    expect ask_after(10h + 17m + 1s, "her", "SAY acme fixed") == ["OK 4"]
    expect receive("bolt").is_empty()
    expect ask_dated("her", "TIMESHEET 2027-01-08 2027-01-08 acme") == [
      "CHARGE acme 2027-01-08T09:00:00Z attended=0:02:00 billed=0:02:00 read=1-1 reply=2",
      "CHARGE acme 2027-01-08T09:02:00Z attended=1:15:00 billed=1:15:00 work=2 reply=4",
      "TOTAL acme 1:17:00",
      "OK 1:17:00",
    ]
    expect ask("her", "WAIVE acme 4") == ["OK 9:58:00"]
  })
}

test "a question by SAY makes the wait free, and another WORK carries on" {
  with_morning(() => {
    expect ask_before(9h, "her", "WORK acme 1h starting") == ["OK 2"]
    expect ask_after(9h + 10m, "her", "SAY acme which branch?") == ["OK 3"]
    wait_until(11h)
    expect ask("acme", "SAY main") == ["OK 4"]
    expect ask_before(11h + 5m, "her", "READ acme").last() == "OK"
    expect ask_after(11h + 6m, "her", "WORK acme 1h thanks") == ["OK 5"]
    expect ask_after(12h + 1s, "her", "WORK acme 1h nearly there") == ["OK 6"]
    expect ask_after(12h + 45m + 2s, "her", "SAY acme done") == ["OK 7"]
    expect charges() == [
      "CHARGE acme 2027-01-08T09:00:00Z attended=0:10:00 billed=0:10:00 work=2 reply=3",
      "CHARGE acme 2027-01-08T11:05:00Z attended=0:01:00 billed=0:01:00 read=1-4 reply=5",
      "CHARGE acme 2027-01-08T11:06:00Z attended=0:54:00 billed=0:54:00 work=5 reply=6",
      "CHARGE acme 2027-01-08T12:00:01Z attended=0:45:00 billed=0:45:00 work=6 reply=7",
    ]
    expect ask("acme", "BALANCE") == ["OK 8:10:00"]
  })
}

// She opens a job for acme at 9:00, and attends to bolt from 9:20 to 9:30.
fn answer_bolt_during_job() {
  expect ask_before(9h, "her", "WORK acme 2h on it") == ["OK 2"]
  expect ask_before(9h + 20m, "her", "READ bolt") == [bolt_line_1, "OK"]
  expect ask_after(9h + 30m, "her", "SAY bolt any luck?") == ["OK 2"]
  expect charges().is_empty()
}

test "a job holds up a stretch that it overlaps, and then shares it" {
  with_morning(() => {
    answer_bolt_during_job()
    expect ask_after(10h, "her", "SAY acme done") == ["OK 3"]
    expect charges() == [
      "CHARGE acme 2027-01-08T09:00:00Z attended=1:00:00 billed=0:55:00 work=2 reply=3",
      "CHARGE bolt 2027-01-08T09:20:00Z attended=0:10:00 billed=0:05:00 read=1-1 reply=2",
    ]
  })
}

test "a job that she drops is free, and the other client pays for the overlap" {
  with_morning(() => {
    answer_bolt_during_job()
    wait_until(10h)
    expect send("her", "DROP acme") == ["OK", "* BALANCE bolt 9:50:00"]
    expect_refused("her", "DROP acme", "no_job")
    expect receive("acme") == ["* LINE acme 2 TIME work=2:00:00 on it"]

    expect ask_after(10h + 1m, "her", "SAY acme never mind") == ["OK 3"]
    expect charges()
      == ["CHARGE bolt 2027-01-08T09:20:00Z attended=0:10:00 billed=0:10:00 read=1-1 reply=2"]
  })
}

test "time past a job's limit is free, and so is the whole job if she forgets it" {
  set_time_limit(120s)
  with_morning(() => {
    expect ask_before(9h, "her", "WORK acme 1h on it") == ["OK 2"]
    expect ask_before(9h + 50m, "her", "READ bolt") == [bolt_line_1, "OK"]
    wait_until(10h - 2s)
    expect receive("her").is_empty()
    wait_until(10h + 9s)
    expect receive("her") == ["* OVERDUE acme"]
    wait_until(10h + 9m)
    expect receive("her").is_empty()

    expect ask_after(10h + 10m, "her", "SAY bolt any luck?") == ["OK 2"]
    wait_until(10h + 15m)
    expect sign_her_in_again() == ["* OVERDUE acme", "* WAITING acme 1"]
    expect acme_clock() == "overdue"

    remembers = each(true, false)
    if remembers {
      expect ask_after(10h + 29m, "her", "SAY acme done") == ["OK 3"]
      expect charges() == [
        "CHARGE acme 2027-01-08T09:00:00Z attended=1:00:00 billed=0:55:00 work=2 reply=3",
        "CHARGE bolt 2027-01-08T09:50:00Z attended=0:20:00 billed=0:15:00 read=1-1 reply=2",
      ]
    } else {
      wait_until(10h + 30m - 2s)
      expect receive("her").is_empty()
      wait_until(10h + 30m + 9s)
      expect receive("her") == ["* EXPIRED acme", "* BALANCE bolt 9:40:00"]
      expect receive("acme") == ["* LINE acme 2 TIME work=1:00:00 on it"]
      wait_until(10h + 31m)
      expect send("her", "SAY acme done") == ["OK 3"]
      expect charges()
        == ["CHARGE bolt 2027-01-08T09:50:00Z attended=0:20:00 billed=0:20:00 read=1-1 reply=2"]
    }
  })
}

test "each job that runs out gets both notices once, however short --attention is" {
  (flag, attention) = each(("1ms", 1ms), ("2s", 2s), ("1m", 1m))
  with_server(flags: ["--attention", flag], () => {
    _ = add_client("acme")
    for number in 1..=2 {
      expect send("her", "WORK acme 1s on it") == ["OK {number}"]
      wait(attention + 10s)
      expect receive("her") == ["* OVERDUE acme", "* EXPIRED acme"]
    }
  })
}

test "a job is overdue, and then gone, from the very second" {
  with_morning(() => {
    expect ask_before(9h + 1s, "her", "WORK acme 1m on it") == ["OK 2"]
    wait_until(9h + 1m + 1s)
    expect acme_clock() == "overdue"
    wait_until(9h + 2m)
    expect receive("her") == ["* OVERDUE acme"]
    wait_until(9h + 31m + 1s)
    looks_first = each(true, false)
    if looks_first {
      expect send("her", "CLIENTS") is [acme, _, "OK", "* EXPIRED acme"]
        and acme.ends_with(" clock=stopped")
      expect_refused("her", "DROP acme", "no_job")
    }

    notices: List<Text> = if looks_first { [] } else { ["* EXPIRED acme"] }
    expect send("her", "WORK acme 1m still on it") == ["OK 3"] + notices
    expect charges().is_empty()
    wait(69s)
    expect receive("her") == ["* OVERDUE acme"]
  })
}

test "a job that ran out while she was away isn't announced when she comes back" {
  with_morning(() => {
    expect ask_before(9h, "her", "WORK acme 1m on it") == ["OK 2"]
    close("her")
    wait_until(9h + 32m)
    expect send("her", "LOGIN {her_token}")
      == ["OK freelancer maya", "* WAITING acme 1", "* WAITING bolt 1"]
    expect acme_clock() == "stopped"
  })
}

test "two jobs over midnight share their hour, on the day that they began" {
  with_morning(() => {
    move_clock(14h + 30m)
    expect ask_before(9h, "her", "WORK acme 8h on it\nWORK bolt 8h on it").last() == "OK 2"
    expect ask_after(10h, "her", "SAY acme done\nSAY bolt done").last() == "OK 3"
    expect charges() == [
      "CHARGE acme 2027-01-08T23:30:00Z attended=1:00:00 billed=0:30:00 work=2 reply=3",
      "CHARGE bolt 2027-01-08T23:30:00Z attended=1:00:00 billed=0:30:00 work=2 reply=3",
    ]
    expect ask("her", "TIMESHEET 2027-01-08 2027-01-08").last() == "OK 1:00:00"
    expect ask("her", "TIMESHEET 2027-01-09 2027-01-09")
      == ["TOTAL acme 0:00:00", "TOTAL bolt 0:00:00", "OK 0:00:00"]
  })
}

test "a job is the same if the clients write just as she opens and closes it" {
  with_two_clients(() => {
    for request in ["WORK acme 10s on it", "SAY acme done"] {
      lines = [("acme", "SAY any news?"), ("bolt", "SAY hello"), ("her", request)]
      _ = simulate(only: [], () => tasks.map(lines, ((who, line)) => send(who, line)))
      wait(20s)
    }

    history = ask("acme", "HISTORY 1 4")
    work = if history[0].ends_with(" on it") { 1 } else { 2 }
    reply = if history[2].ends_with(" done") { 3 } else { 4 }
    expect ask("acme", "TIMESHEET {all_days}") == [
      "CHARGE acme TIME attended=0:00:10 billed=0:00:10 work={work} reply={reply}",
      "OK 0:00:10",
    ]
  })
}

test "a client who has never written or paid can have a job, and sees it when they sign in" {
  with_morning(() => {
    token = add_client("cove")
    expect ask_before(9h + 1m, "her", "WORK cove 45m setting up") == ["OK 1"]
    expect ask_after(9h + 11m, "her", "SAY cove ready") == ["OK 2"]
    expect send("cove", "LOGIN {token}\nBALANCE") == [
      "OK client cove",
      "* LINE cove 1 TIME work=0:45:00 setting up",
      "* LINE cove 2 TIME freelancer ready",
      "OK -0:10:00",
    ]
  })
}

// The seconds in a word such as billed=0:49:30.
fn seconds_in(word: Str) -> Int {
  var seconds = 0
  for part in (word.cut('=').1 else "").split(':') {
    seconds = seconds * 60 + (part.to_int() else panic("that isn't a length of time"))
  }

  seconds
}

test "a job survives an outage, which is free and costs her at most a minute" {
  set_time_limit(120s)
  with_morning(() => {
    expect ask_before(9h, "her", "WORK acme 1h on it") == ["OK 2"]
    worked = 40m + each(0s, 25s, 55s)
    wait_until(9h + worked)
    restart(each(Stop.all), meanwhile: () => wait_until(12h))
    _ = sign_her_in_again()
    expect ask_after(12h + 10m, "her", "SAY acme done") == ["OK 3"]

    [charge] = charges()[..] else panic("there should be one charge")
    expect charge.words().list()
        is ["CHARGE", "acme", "2027-01-08T09:00:00Z", attended, billed, "work=2", "reply=3"]
      and seconds_in(attended) == seconds_in(billed)
      and worked + 9m <= 1s * seconds_in(billed) <= worked + 10m
  })
}

test "a refused request saves no line, and leaves the job as it was" {
  with_morning(() => {
    expect ask_before(9h, "her", "WORK acme 1h on it") == ["OK 2"]
    for words in ["0s x", "-1h x", "8h1s x", "1500ms x", "on it"] {
      expect_refused("her", "WORK acme {words}", "bad_limit")
    }

    expect_refused("her", "WORK acme 1h", "bad_text")
    for request in ["WORK cove 1h x", "DROP cove"] { expect_refused("her", request, "missing") }
    for request in ["WORK acme 1h x", "DROP acme"] { expect_refused("acme", request, "unknown") }

    expect ask_after(9h + 10m, "her", "SAY acme done") == ["OK 3"]
    expect charges()
      == ["CHARGE acme 2027-01-08T09:00:00Z attended=0:10:00 billed=0:10:00 work=2 reply=3"]
    for usage in ["WORK client limit text", "DROP client"] {
      expect ask("her", "HELP").any(row => row.starts_with("HELP {usage}: "))
    }
  })
}

// ## Jobs that have run out

test "a job that CLIENTS or DROP showed to be gone stays gone after a restart" {
  set_time_limit(120s)
  with_morning(writers: [], () => {
    expect ask_after(9h, "her", "WORK acme 1h on it") == ["OK 1"]
    wait_until(10h + 30m + 2s)
    if each(false, true) {
      expect_refused("her", "DROP acme", "no_job")
    } else {
      expect acme_clock() == "stopped"
    }

    restart(each(Stop.all))
    expect sign_her_in_again().is_empty()
    expect send("her", "SAY acme sorry") == ["OK 2"]
    expect charges().is_empty()
    expect ask("her", "CLIENTS")[0].contains(" left=10:00:00 ")
  })
}

test "she isn't shown that a job is gone while that can't be saved" {
  set_time_limit(120s)
  with_morning(writers: [], () => {
    expect ask_after(9h, "her", "WORK acme 1h on it") == ["OK 1"]
    wait_until(9h + 10m)
    is_full = each(true, false)
    set_disk_fault(if is_full { :full } else { :error })
    wait_until(9h + 20m)
    expect acme_clock() == "job"

    // After a failed sync, the store runs no change at all, even one that would be refused.
    wait_until(10h + 31m)
    if is_full { expect_refused("her", "DROP bolt", "no_job") }
    expect send("her", each("CLIENTS", "DROP acme")) == [storage_failed]
  })
}

// What can be sent without closing acme's job by a line.
table Probe       | connection: Str | line: Str {
  listen          | "her"           | "HELP"
  clients         | "her"           | "CLIENTS"
  drop            | "her"           | "DROP acme"
  read            | "her"           | "READ acme"
  spent           | "her"           | "SPENT acme 5s"
  skip            | "her"           | "SKIP acme"
  waive           | "her"           | "WAIVE bolt 2"
  history         | "her"           | "HISTORY acme 1 9"
  timesheet       | "her"           | "TIMESHEET 0000-01-01 9999-12-31"
  acmes_timesheet | "acme"          | "TIMESHEET 0000-01-01 9999-12-31"
  acmes_line      | "acme"          | "SAY any news?"
  bolts_balance   | "bolt"          | "BALANCE"
}

type Probes = List<Probe> where 1 <= it.size <= 3
type Lateness = Int where 0 <= it < 8

// Opens a job that holds up a charge, and probes once it's over 20 seconds past its limit. Returns
// the replies and notices that come before any failure to save.
fn probe_late_job(probes: Probes, late: Lateness, do_saves_fail: Bool) -> List<Text> {
  for name in ["acme", "bolt"] { _ = connect_client(name) }
  for name in ["acme", "bolt"] { _ = send(name, "SAY question") }
  expect ask_after(8h + 10s, "her", "WORK acme 10s on it\nREAD bolt").last() == "OK"
  expect ask_after(8h + 15s, "her", "SAY bolt done") == ["OK 2"]
  expect ask_after(8h + 29s, "her", "CLIENTS").last() == "OK"
  if do_saves_fail { set_disk_fault(:full, optional: true) }
  wait(11s + 1s * late)

  var shown = List<Text>()
  for probe in probes {
    for row in send(probe.connection, probe.line) {
      if row == storage_failed { return shown }
      shown.push(row)
    }
  }

  shown
}

test "once anyone can tell that a job has run out, no restart lets it be billed" (
  probes: Probes,
  late: Lateness,
  do_saves_fail: Bool,
  stop: Stop,
) {
  set_time_limit(120s)
  sim.set_max_delay(0ms)

  // With a longer limit, the same job is still open. So any other answer shows that it's gone.
  var while_open = List<Text>()
  with_server(flags: ["--attention", "1m"], () => {
    while_open = probe_late_job(probes, late, false)
  })

  with_server(flags: ["--attention", "20s"], () => {
    shown = probe_late_job(probes, late, do_saves_fail)
    if shown == while_open.first_items(shown.size) { return }

    restart(stop, meanwhile: () => set_disk_fault(:ok))
    _ = sign_her_in_again()
    expect ask("her", "SAY acme sorry\nTIMESHEET {all_days} acme")[1..]
      == ["TOTAL acme 0:00:00", "OK 0:00:00"]
  })
}

// ## Minutes that she puts back

test "she can put back the minutes that a sign-in took off a clock, but not a skipped line's" {
  with_morning(() => {
    expect ask_before(9h, "her", "READ acme") == [acme_line_1, "OK"]
    wait_until(9h + 18m)
    skips = each(false, true)
    if skips {
      expect ask("her", "SKIP acme") == ["OK"]
      expect ask_before(9h + 18m + 30s, "acme", "SAY line 2") == ["OK 2"]
      expect ask_after(9h + 19m, "her", "READ acme\nSPENT acme 19m").last() == "OK 0:00:30"
      expect ask_after(9h + 20m, "her", "SAY acme done") == ["OK 3"]
      expect balances() == ["OK 9:58:30", "OK 10:00:00"]
      expect charges()
        == ["CHARGE acme 2027-01-08T09:18:30Z attended=0:01:30 billed=0:01:30 read=2-2 reply=3"]
    } else {
      _ = sign_her_in_again()
      expect ask_before(9h + 19m, "her", "READ acme\nSPENT acme 19m").last() == "OK 0:19:00"
      expect ask_after(9h + 20m, "her", "SAY acme done") == ["OK 2"]
      expect balances() == ["OK 9:40:00", "OK 10:00:00"]
      expect charges()
        == ["CHARGE acme 2027-01-08T09:00:00Z attended=0:20:00 billed=0:20:00 read=1-1 reply=2"]
    }
  })
}

test "a clock that a read started over goes back, and saying so again adds nothing" {
  with_morning(() => {
    expect ask_before(9h, "her", "READ acme") == [acme_line_1, "OK"]
    wait_until(9h + 15m)
    expect ask("acme", "SAY any news?") == ["OK 2"]
    _ = ask("her", "READ acme")
    expect ask_before(9h + 16m, "her", "SPENT acme 16m") == ["OK 0:16:00"]
    wait_until(9h + 17m)
    expect ask("her", "SPENT acme 16m\nSPENT acme 5m") == ["OK 0:17:00", "OK 0:17:00"]
    expect ask_after(9h + 18m, "her", "SAY acme done") == ["OK 3"]
    expect charges()
      == ["CHARGE acme 2027-01-08T09:00:00Z attended=0:18:00 billed=0:18:00 read=1-2 reply=3"]
  })
}

test "minutes that she puts back are shared with a job" {
  with_morning(() => {
    expect ask_before(9h, "her", "WORK bolt 1h on it") == ["OK 2"]
    expect ask_before(9h + 20m, "her", "READ acme\nSPENT acme 10m").last() == "OK 0:10:00"
    expect ask_after(9h + 30m, "her", "SAY acme any luck?") == ["OK 2"]
    expect ask_after(9h + 40m, "her", "SAY bolt done") == ["OK 3"]
    expect charges() == [
      "CHARGE acme 2027-01-08T09:10:00Z attended=0:20:00 billed=0:10:00 read=1-1 reply=2",
      "CHARGE bolt 2027-01-08T09:00:00Z attended=0:40:00 billed=0:30:00 work=2 reply=3",
    ]
  })
}

test "a clock that she moved back runs out that much sooner, and can be skipped" {
  with_morning(() => {
    expect ask_before(9h + 20m, "her", "READ acme\nSPENT acme 20m").last() == "OK 0:20:00"
    skips = each(false, true)
    if skips { expect ask_after(9h + 25m, "her", "SKIP acme") == ["OK"] }
    wait_until(9h + 30m - 2s)
    expect receive("her").is_empty()
    wait_until(9h + 30m + 9s)
    notices: List<Text> = if skips { [] } else { ["* EXPIRED acme"] }
    expect receive("her") == notices

    wait_until(9h + 31m)
    expect_refused("her", "SPENT acme 5m", "no_clock")
    expect send("her", "SAY acme done") == ["OK 2"]
    expect charges().is_empty()
  })
}

test "a clock that goes back over midnight is charged on the earlier day" {
  with_morning(() => {
    move_clock(15h)
    expect ask_before(9h + 5m, "her", "READ acme\nSPENT acme 10m").last() == "OK 0:10:00"
    expect ask_after(9h + 10m, "her", "SAY acme any luck?") == ["OK 2"]
    expect ask_dated("acme", "TIMESHEET 2027-01-08 2027-01-08") == [
      "CHARGE acme 2027-01-08T23:55:00Z attended=0:15:00 billed=0:15:00 read=1-1 reply=2",
      "OK 0:15:00",
    ]
    expect ask("acme", "TIMESHEET 2027-01-09 2027-01-09") == ["OK 0:00:00"]
  })
}

test "a refused SPENT leaves a clock or a job as it was" {
  with_morning(() => {
    expect ask_before(9h, "her", "READ acme") == [acme_line_1, "OK"]
    wait_until(9h + 1m)
    for words in ["acme 0s", "acme -5m", "acme 30m", "acme 1500ms", "cove soon", "cove 1000001h"] {
      expect_refused("her", "SPENT {words}", "bad_amount")
    }

    expect_refused("her", "SPENT Acme 5m", "bad_name")
    expect_refused("her", "SPENT cove 5m", "missing")
    expect_refused("her", "SPENT bolt 5m", "no_clock")
    expect_refused("acme", "SPENT acme 5m", "unknown")
    expect ask_after(9h + 2m, "her", "SAY acme any luck?") == ["OK 2"]

    expect ask_before(9h + 10m, "her", "WORK bolt 1h on it") == ["OK 2"]
    expect_refused("her", "SPENT bolt 5m", "no_clock")
    expect ask_after(9h + 15m, "her", "SAY bolt done") == ["OK 3"]
    expect charges() == [
      "CHARGE acme 2027-01-08T09:00:00Z attended=0:02:00 billed=0:02:00 read=1-1 reply=2",
      "CHARGE bolt 2027-01-08T09:10:00Z attended=0:05:00 billed=0:05:00 work=2 reply=3",
    ]
    expect ask("her", "HELP").any(row => row.starts_with("HELP SPENT client amount: "))
  })
}

test "SPENT takes anything less than --attention, saves no line and reads none" {
  with_server(flags: ["--attention", "45m"], () => {
    _ = connect_client("acme")
    _ = send("acme", "SAY question")
    expect ask_before(8h + 50m, "her", "READ acme").last() == "OK"
    _ = send("acme", "SAY any news?")
    expect_refused("her", "SPENT acme 45m", "bad_amount")
    expect ask("her", "SPENT acme 44m59s\nHISTORY acme 1 9")
      == ["OK 0:44:59", "LINE acme 1 TIME client question", "OK"]
    expect ask("her", "CLIENTS")[0].contains(" unread=1 in-hand=1 ")
    expect receive("acme").is_empty()
  })
}

test "a clock doesn't go back into a wait for the client" {
  with_morning(() => {
    expect ask_after(9h, "her", "SAY acme which branch?") == ["OK 2"]
    wait_until(9h + 10m - margin)
    expect ask("acme", "SAY main") == ["OK 3"]
    wait_until(9h + 12m)
    expect ask("acme", "SAY any news?") == ["OK 4"]
    expect ask_after(9h + 15m, "her", "READ acme\nSPENT acme 20m").last() == "OK 0:05:00"
    expect ask_after(9h + 16m, "her", "SAY acme done") == ["OK 5"]
    expect charges()
      == ["CHARGE acme 2027-01-08T09:10:00Z attended=0:06:00 billed=0:06:00 read=1-4 reply=5"]
  })
}

test "a clock doesn't go back into a wait that she skipped" {
  with_morning(writers: [], () => {
    expect ask_after(9h, "her", "SAY acme log?") == ["OK 1"]
    expect ask_before(9h + 1m, "acme", "SAY line 2") == ["OK 2"]
    expect ask_after(9h + 1m, "her", "READ acme\nSKIP acme").last() == "OK"
    expect ask_before(9h + 25m, "acme", "SAY line 3") == ["OK 3"]
    expect ask_after(9h + 27m, "her", "READ acme\nSPENT acme 20m").last() == "OK 0:02:00"
    expect ask_after(9h + 30m, "her", "SAY acme done") == ["OK 4"]
    expect charges()
      == ["CHARGE acme 2027-01-08T09:25:00Z attended=0:05:00 billed=0:05:00 read=3-3 reply=4"]
  })
}

test "a clock doesn't go back before a client's first line, even if the date has been set since" {
  with_morning(writers: [], () => {
    expect ask_before(9h, "acme", "SAY line 1") == ["OK 1"]
    (shift, hour) = each((0h, "09"), (-1h, "08"), (1h, "10"))
    move_clock(shift)
    expect ask_after(9h + 2m, "her", "READ acme\nSPENT acme 20m").last() == "OK 0:02:00"
    expect ask_after(9h + 3m, "her", "SAY acme done") == ["OK 2"]
    expect charges()
      == ["CHARGE acme 2027-01-08T{hour}:00:00Z attended=0:03:00 billed=0:03:00 read=1-1 reply=2"]
  })
}

test "a clock goes back to the oldest line in hand, even past a skip and a sign-in" {
  with_morning(writers: [], () => {
    expect ask_before(9h, "acme", "SAY line 1") == ["OK 1"]
    expect ask_after(9h, "her", "READ acme").last() == "OK"
    expect ask_before(9h + 5m, "acme", "SAY line 2") == ["OK 2"]
    expect ask_after(9h + 10m, "her", "SKIP acme") == ["OK"]
    expect ask_after(9h + 12m, "her", "READ acme").last() == "OK"
    wait_until(9h + 13m)
    _ = sign_her_in_again()
    expect ask_before(9h + 14m, "acme", "SAY line 3") == ["OK 3"]
    expect ask_after(9h + 15m, "her", "READ acme\nSPENT acme 20m").last() == "OK 0:10:00"
    expect ask_after(9h + 16m, "her", "SAY acme done") == ["OK 4"]
    expect charges()
      == ["CHARGE acme 2027-01-08T09:05:00Z attended=0:11:00 billed=0:11:00 read=2-3 reply=4"]
  })
}

test "a clock doesn't go back into a job that was dropped or ran out" {
  with_morning(() => {
    drops = each(false, true)
    expect ask_before(9h, "her", "WORK acme {if drops { "1h" } else { "1m" }} on it") == ["OK 2"]
    expect ask("acme", "SAY thanks") == ["OK 3"]
    if drops { expect ask_before(9h + 31m, "her", "DROP acme") == ["OK"] }
    expect ask_after(9h + 35m, "her", "READ acme\nSPENT acme 20m").last() == "OK 0:04:00"
    expect ask_after(9h + 36m, "her", "SAY acme done") == ["OK 4"]
    expect charges()
      == ["CHARGE acme 2027-01-08T09:31:00Z attended=0:05:00 billed=0:05:00 read=1-3 reply=4"]
  })
}

test "a clock goes back over a finished charge, but gets none of its seconds, even if it's waived" {
  with_morning(() => {
    expect ask_before(9h + 5m, "her", "READ bolt") == [bolt_line_1, "OK"]
    expect ask_after(9h + 10m, "her", "SAY bolt any luck?") == ["OK 2"]
    if each(false, true) {
      expect ask_after(9h + 11m, "her", "WAIVE bolt 2") == ["OK 10:00:00"]
    }

    expect ask_before(9h + 19m, "her", "READ acme\nSPENT acme 19m").last() == "OK 0:19:00"
    expect ask_after(9h + 20m, "her", "SAY acme any luck?") == ["OK 2"]
    expect charges() == [
      "CHARGE acme 2027-01-08T09:00:00Z attended=0:20:00 billed=0:15:00 read=1-1 reply=2",
      "CHARGE bolt 2027-01-08T09:05:00Z attended=0:05:00 billed=0:05:00 read=1-1 reply=2",
    ]
  })
}

test "minutes that she puts back are shared with a charge that's held up" {
  with_morning(() => {
    expect ask_before(9h, "her", "READ bolt") == [bolt_line_1, "OK"]
    expect ask_before(9h + 15m, "her", "READ acme") == [acme_line_1, "OK"]
    expect ask_after(9h + 16m, "her", "SAY bolt any luck?") == ["OK 2"]
    expect ask_before(9h + 18m, "her", "SPENT acme 12m") == ["OK 0:12:00"]
    expect ask_after(9h + 20m, "her", "SAY acme any luck?") == ["OK 2"]
    expect charges() == [
      "CHARGE acme 2027-01-08T09:06:00Z attended=0:14:00 billed=0:09:00 read=1-1 reply=2",
      "CHARGE bolt 2027-01-08T09:00:00Z attended=0:16:00 billed=0:11:00 read=1-1 reply=2",
    ]
  })
}

test "a clock goes back the same if the clients write just then" {
  with_two_questions(() => {
    expect ask_before(8h + 10m, "her", "READ acme").last() == "OK"
    lines = [("acme", "SAY any news?"), ("bolt", "SAY hello"), ("her", "SPENT acme 5m")]
    seen = simulate(only: [], () => tasks.map(lines, ((who, line)) => ask(who, line)))
    expect seen.join([]) == ["OK 2", "OK 2", "OK 0:05:00"]
  })
}

test "a stretch that she moved back keeps its minutes if it's held up through a restart" {
  with_morning(() => {
    expect ask_before(9h + 10m, "her", "READ bolt\nSPENT bolt 5m\nREAD acme\nSPENT acme 10m").last()
      == "OK 0:10:00"
    expect ask_after(9h + 11m, "her", "SAY acme any luck?") == ["OK 2"]
    expect charges().is_empty()
    restart(each(Stop.all), meanwhile: () => wait(1m))
    _ = sign_her_in_again()
    expect charges()
      == ["CHARGE acme 2027-01-08T09:00:00Z attended=0:11:00 billed=0:11:00 read=1-1 reply=2"]
  })
}

test "a clock goes back to a restart, and not into the outage" {
  with_morning(() => {
    expect ask_after(9h, "her", "SAY acme which branch?") == ["OK 2"]
    wait_until(9h + 20m)
    expect ask("acme", "SAY main") == ["OK 3"]
    restart(each(Stop.all), meanwhile: () => wait_until(9h + 30m))
    wait_until(9h + 35m)
    _ = sign_her_in_again()
    expect ask_after(9h + 36m + 500ms, "her", "READ acme\nSPENT acme 15m").last() == "OK 0:06:00"
  })
}

// ## Notices

test "she's told who is waiting, but not what they said, and again when she comes back" {
  with_two_clients(() => {
    _ = send("acme", "SAY one")
    _ = send("bolt", "SAY two")
    _ = send("acme", "SAY three")
    expect receive("her") == ["* WAITING acme 1", "* WAITING bolt 1", "* WAITING acme 2"]
    expect send("her", "READ bolt") == ["LINE bolt 1 TIME client two", "OK"]

    // That reply may never have reached her, so bolt is still waiting.
    expect send("phone", "LOGIN {her_token}")
      == ["OK freelancer maya", "* WAITING acme 2", "* WAITING bolt 1"]
  })
}

test "a charge is announced to her and to its client, and to nobody else" {
  with_two_questions(() => {
    expect ask_before(8h + 1m, "her", "READ acme").last() == "OK"
    wait_until(8h + 2m + margin)
    expect send("her", "SAY acme done") == ["OK 2", "* BALANCE acme 0:59:00"]
    expect receive("acme") == ["* LINE acme 2 TIME freelancer done", "* BALANCE acme 0:59:00"]
    expect receive("bolt").is_empty()
  })
}

test "she's told once that a clock has run out, and no client is" {
  with_morning(() => {
    expect ask_before(9h, "her", "READ acme\nREAD bolt") == [acme_line_1, "OK", bolt_line_1, "OK"]
    wait_until(9h + 5m)
    expect send("her", "SKIP bolt") == ["OK"]
    expect_refused("her", "DROP acme", "no_job")
    expect acme_clock() == "running"
    wait_until(9h + 30m - 2s)
    expect receive("her").is_empty()
    wait_until(9h + 30m + 9s)
    expect receive("her") == ["* EXPIRED acme"]

    wait(1h)
    for who in ["her", "acme", "bolt"] { expect receive(who).is_empty() }
    expect send("phone", "LOGIN {her_token}") == ["OK freelancer maya", "* WAITING acme 1"]
  })
}

test "she's told that a clock has run out even if her own command finds it first" {
  with_morning(() => {
    expect ask_before(9h + 1s, "her", "READ acme") == [acme_line_1, "OK"]
    wait_until(9h + 30m + 2s)
    rows = send("her", each("SAY acme done", "READ acme", "SKIP acme", "CREDIT bolt 1h"))
    expect rows.last() == "* EXPIRED acme" and rows.count(row => row.starts_with("* ")) == 1
    wait(1m)
    expect receive("her").is_empty()
  })
}

test "a read's clock shows as stopped from the very second, even while saves fail" {
  with_morning(() => {
    expect ask_before(9h + 1s, "her", "READ acme") == [acme_line_1, "OK"]
    if each(false, true) { set_disk_fault(:full, optional: true) }
    wait_until(9h + 30m)
    expect send("her", "CLIENTS")[0].ends_with(" in-hand=1 clock=running")
    wait_until(9h + 30m + 2s)
    rows = send("her", "CLIENTS")
    expect rows.any(row => row.ends_with(" in-hand=1 clock=stopped"))

    set_disk_fault(:ok)
    wait(1m)
    expect (rows + receive("her")).filter(row => row.starts_with("* ")) == ["* EXPIRED acme"]
  })
}

// ## The timesheet

test "the timesheet points to the lines behind each charge, and a client sees only their own" {
  with_two_questions(() => {
    _ = send("acme", "SAY it's urgent")
    expect ask_before(8h + 1m, "her", "READ acme").last() == "OK"
    expect ask_before(8h + 2m, "her", "READ bolt").last() == "OK"
    expect ask_after(8h + 4m, "her", "SAY acme which branch?") == ["OK 3"]
    expect ask_after(8h + 7m, "her", "SAY bolt done") == ["OK 2"]

    acme = "CHARGE acme TIME attended=0:03:00 billed=0:02:00 read=1-2 reply=3"
    bolt = "CHARGE bolt TIME attended=0:05:00 billed=0:04:00 read=1-1 reply=2"
    expect ask("her", "TIMESHEET {all_days}")
      == [acme, "TOTAL acme 0:02:00", bolt, "TOTAL bolt 0:04:00", "OK 0:06:00"]
    expect ask("her", "TIMESHEET {all_days} bolt") == [bolt, "TOTAL bolt 0:04:00", "OK 0:04:00"]
    expect ask("her", "TIMESHEET {all_days} cove") == ["ERR missing no client has that name"]
    expect ask("acme", "TIMESHEET {all_days}") == [acme, "OK 0:02:00"]

    lines: List<Text> = [
      "LINE bolt 1 TIME client question from bolt",
      "LINE bolt 2 TIME freelancer done",
      "OK",
    ]
    expect ask("her", "HISTORY bolt 1 2") == lines
    expect ask("bolt", "HISTORY 1 99") == lines
    expect ask("bolt", "HISTORY 3 99") == ["OK"]
  })
}

test "a stretch over midnight belongs to the day that it began" {
  with_two_questions(() => {
    started = Moment.from_ms(checkpoint().at)
    today = time.date(started)
    tomorrow = time.date(started + 24h)
    move_clock(tomorrow.start_of_day() - 2m - started)
    expect ask_before(8h + 1m, "her", "READ acme").last() == "OK"
    expect ask_after(8h + 4m, "her", "SAY acme done") == ["OK 2"]
    expect ask("acme", "TIMESHEET {today} {today}").last() == "OK 0:03:00"
    expect ask("acme", "TIMESHEET {tomorrow} 9999-12-31") == ["OK 0:00:00"]
    expect ask("acme", "TIMESHEET 0000-01-01 {time.date(started - 24h)}") == ["OK 0:00:00"]
  })
}

test "her history leaves out what she hasn't read" {
  with_two_questions(() => {
    _ = send("her", "SAY acme good morning")
    expect ask("her", "HISTORY acme 1 2") == ["LINE acme 2 TIME freelancer good morning", "OK"]
  })
}

test "a long timesheet and a long history are sent whole" {
  set_time_limit(120s)
  with_two_clients(() => {
    for _ in 0..120 {
      _ = send("acme", "SAY question")
      _ = send("her", "READ acme")
      wait(2s)
      _ = send("her", "SAY acme answer")
    }

    rows = ask("acme", "TIMESHEET {all_days}")
    expect rows.size == 121
    for i in 0..120 { expect rows[i].ends_with(" reply={2 * i + 2}") }
    expect ask("acme", "BALANCE") == [rows[120].replace("OK ", "OK -")]

    lines = ask("acme", "HISTORY 1 999")
    expect lines.size == 241
    for i in 0..240 { expect lines[i].starts_with("LINE acme {i + 1} ") }
  })
}

// ## Pending charges

// Runs a scenario from 0:20. She opened a job for acme at 23:00, and attended to bolt until 23:20.
fn with_job_past_midnight(scenario: fn()) {
  with_morning(writers: [], () => {
    move_clock(13h + 50m)
    expect ask("bolt", "SAY hold on") == ["OK 1"]
    expect ask_before(9h + 10m, "her", "WORK acme 2h on it\nREAD bolt").last() == "OK"
    wait_until(9h + 20m)
    expect ask("her", "TIMESHEET {the_day}")
      == ["PENDING acme TIME work=1", "TOTAL acme 0:00:00", "TOTAL bolt 0:00:00", "OK 0:00:00"]

    expect ask_after(9h + 30m, "her", "SAY bolt any luck?") == ["OK 2"]
    wait_until(10h + 30m)
    scenario()
  })
}

test "an open job and the charge that it holds up are pending, on the day that they began" {
  with_job_past_midnight(() => {
    acme = "PENDING acme 2027-01-08T23:00:00Z work=1"
    bolt = "PENDING bolt 2027-01-08T23:00:00Z attended=0:20:00 read=1-1 reply=2"
    expect ask_dated("her", "TIMESHEET {the_day}")
      == [acme, "TOTAL acme 0:00:00", bolt, "TOTAL bolt 0:00:00", "OK 0:00:00"]
    expect ask_dated("acme", "TIMESHEET {the_day}") == [acme, "OK 0:00:00"]
    expect ask_dated("bolt", "TIMESHEET {the_day}") == [bolt, "OK 0:00:00"]
    expect balances() == ["OK 10:00:00", "OK 10:00:00"]
    expect ask("her", "WAIVE bolt 2") == [no_charge]
    for day in ["2027-01-07", "2027-01-09"] {
      expect ask("her", "TIMESHEET {day} {day}")
        == ["TOTAL acme 0:00:00", "TOTAL bolt 0:00:00", "OK 0:00:00"]
    }
  })
}

test "nothing is pending once she has closed or dropped the job" {
  with_job_past_midnight(() => {
    if each(false, true) {
      expect ask_after(10h + 30m, "her", "DROP acme") == ["OK"]
      expect ask_dated("her", "TIMESHEET {the_day}") == [
        "TOTAL acme 0:00:00",
        "CHARGE bolt 2027-01-08T23:00:00Z attended=0:20:00 billed=0:20:00 read=1-1 reply=2",
        "TOTAL bolt 0:20:00",
        "OK 0:20:00",
      ]
    } else {
      expect ask_after(10h + 30m, "her", "SAY acme done") == ["OK 2"]
      expect ask_dated("her", "TIMESHEET {the_day}") == [
        "CHARGE acme 2027-01-08T23:00:00Z attended=1:20:00 billed=1:10:00 work=1 reply=2",
        "TOTAL acme 1:10:00",
        "CHARGE bolt 2027-01-08T23:00:00Z attended=0:20:00 billed=0:10:00 read=1-1 reply=2",
        "TOTAL bolt 0:10:00",
        "OK 1:20:00",
      ]
    }
  })
}

test "pending rows follow charges and waivers, in order of reply, with the open job last" {
  with_morning(() => {
    expect ask_before(9h, "her", "READ acme") == [acme_line_1, "OK"]
    expect ask_after(9h + 1m, "her", "SAY acme any luck?") == ["OK 2"]
    expect ask_after(9h + 2m, "her", "WAIVE acme 2\nWORK bolt 1h on it").last() == "OK 2"
    expect ask_before(9h + 3m, "her", "WORK acme 1m on it") == ["OK 3"]
    expect ask_after(9h + 5m, "her", "SAY acme done") == ["OK 4"]
    expect ask_before(9h + 6m, "acme", "SAY line 5") == ["OK 5"]
    expect ask_before(9h + 7m, "her", "READ acme").last() == "OK"
    expect ask_after(9h + 9m, "her", "WORK acme 1h on it") == ["OK 6"]
    expect ask("her", "TIMESHEET {the_day} acme") == [
      "CHARGE acme TIME attended=0:01:00 billed=0:01:00 read=1-1 reply=2",
      "WAIVED acme TIME returned=0:01:00 reply=2",
      "PENDING acme TIME attended=0:01:00 work=3 reply=4",
      "PENDING acme TIME attended=0:02:00 read=5-5 reply=6",
      "PENDING acme TIME work=6",
      "TOTAL acme 0:00:00",
      "OK 0:00:00",
    ]
  })
}

test "a long list of pending rows is sent whole" {
  set_time_limit(120s)
  with_two_clients(() => {
    _ = send("her", "WORK bolt 1h on it")
    for _ in 0..120 {
      _ = send("her", "WORK acme 1s on it")
      wait(2s)
    }

    held_up =
      List.filled_by(119, i => "PENDING acme TIME attended=0:00:01 work={i + 1} reply={i + 2}")
    expect ask("acme", "TIMESHEET {all_days}")
      == held_up + ["PENDING acme TIME work=120", "OK 0:00:00"]
  })
}

// Whose work a row is for, when it began, and the lines that she read or announced it in.
fn subject_of(row: Str) -> List<Text>? {
  words = row.words().map(word => "{word}")
  if words[0] is not "CHARGE" | "PENDING" { return none }
  words[1..3] + words.filter(word => word.starts_with("read=") or word.starts_with("work="))
}

fn expect_nothing_new(earlier: [Text], later: [Text]) {
  subjects = later.filter_map(row => subject_of(row))
  expect Set.of(subjects).size == subjects.size
  expect Set.of(earlier.filter_map(row => subject_of(row))).has_all(Set.of(subjects))
}

type Chore = write | read | spent | reply | work | drop | skip | restart
type Pause = Int where 1 <= it <= 6
type Chores = List<(Who, Chore, Pause)> where it.size <= 6

fn do_chore(who: Who, chore: Chore, tokens: [Text]) {
  name = cast[who]
  match chore {
    :write => {
      _ = send(name, "LOGIN {tokens[who]}\nSAY question")
      close(name)
    }
    :read => _ = send("her", "READ {name}")
    :spent => _ = send("her", "READ {name}\nSPENT {name} 19s")
    :reply => _ = send("her", "SAY {name} done")
    :work => _ = send("her", "WORK {name} 30s on it")
    :drop => _ = send("her", "DROP {name}")
    :skip => _ = send("her", "SKIP {name}")
    :restart => {
      restart(:kill)
      _ = sign_her_in_again()
    }
  }
}

test "once a day has been over for --attention, its timesheet gains nothing that it didn't show" (
  evening: Chores,
  night: Chores,
) {
  set_time_limit(120s)
  with_server(flags: ["--attention", "20s"], () => {
    tokens = cast.map(name => add_client(name))
    midnight = time.parse("2027-01-09T00:00:00Z") else panic("that's a time")
    lead = 5s + 1s * evening.sum(step => Int(step.2))
    move_clock(midnight - lead - Moment.from_ms(checkpoint().at))

    // Even the shortest evening has a job that holds up a charge.
    for who in 0..3 { do_chore(who, :write, tokens) }
    opening: Chores = [(0, :work, 1), (1, :spent, 1), (1, :reply, 2)]
    for (who, chore, pause) in opening + evening {
      wait(1s * pause)
      do_chore(who, chore, tokens)
    }

    wait(22s)
    var shown = ask_dated("her", "TIMESHEET {the_day}")
    closing: Chores = [(0, :reply, 1), (1, :reply, 1), (2, :reply, 1)]
    for (who, chore, pause) in night + closing {
      do_chore(who, chore, tokens)
      wait(1s * pause)
      latest = ask_dated("her", "TIMESHEET {the_day}")
      expect_nothing_new(shown, latest)
      shown = latest
    }
  })
}

test "a charge that's released just as its client asks is shown once, as pending or as charged" {
  with_two_questions(() => {
    expect ask_before(8h + 10s, "her", "WORK acme 1h on it\nREAD bolt").last() == "OK"
    expect ask_after(8h + 20s, "her", "SAY bolt done") == ["OK 2"]
    _ = receive("bolt")
    lines = [("her", "DROP acme\n"), ("bolt", "TIMESHEET {all_days}\n".repeat(3))]
    seen = simulate(only: [], () => tasks.map(lines, ((who, text)) => exchange(who, text)))
    rows = seen[1].filter(row => not row.starts_with("* "))
    expect rows.size == 6
    for reply in rows.chunks(2) {
      expect reply[0].ends_with(" read=1-1 reply=2") and reply[1].starts_with("OK ")
    }
  })
}

test "a client gets their timesheet after their clock has run out, even while saves fail" {
  set_time_limit(120s)
  with_morning(() => {
    expect ask_before(9h, "her", "READ acme") == [acme_line_1, "OK"]
    set_disk_fault(each(:full, :error))
    wait_until(9h + 31m)
    expect send("acme", "TIMESHEET {the_day}") == ["OK 0:00:00"]
  })
}

// ## Other clients' accounts

test "a client's help has their five commands, and nothing else" {
  with_morning(() => {
    expect send("acme", "HELP") == [
      "HELP SAY text: sends a line to the freelancer",
      "HELP BALANCE: shows the prepaid time that you have left",
      "HELP HISTORY first last: shows those lines of your conversation",
      "HELP TIMESHEET first-day last-day: lists your charges, and the lines behind each",
      "HELP QUIT",
      "OK",
    ]
  })
}

// The client pays for some hours, asks, and is charged for a minute, which she then waives.
fn do_business(name: Str, paid: Int, from: Duration) -> List<Text> {
  _ = send("her", "CREDIT {name} {paid}h")
  received = send(name, "SAY question")
  expect ask_before(from, "her", "READ {name}").last() == "OK"
  expect ask_after(from + 1m, "her", "SAY {name} answer") == ["OK 2"]
  expect ask_after(from + 2m, "her", "WAIVE {name} 2") == ["OK {paid}:00:00"]
  received + receive(name)
}

// All that acme is sent in a session that has every kind of request, notice and ending.
fn visit_beside(others: [Str]) -> List<Text> {
  var received = List<Text>()
  with_server(() => {
    for name in others { _ = connect_client(name) }
    token = add_client("acme")
    for connection in ["acme", "spare"] { received += send(connection, "LOGIN {token}") }
    for i, name in others { _ = do_business(name, paid: 7, from: 8h + 1m + 3m * i) }
    received += do_business("acme", paid: 1, from: 8h + 7m)

    for request in [
      "HELP",
      "BALANCE",
      "HISTORY 1 9",
      "TIMESHEET {all_days}",
      "CLIENTS",
      "x".repeat(9_000),
      "QUIT",
    ] {
      received += send("acme", request)
    }

    new_token = ask("her", "REKEY acme")[0].trim_prefix("OK ")
    received += receive("spare") + send("new", "LOGIN {new_token}")
    send_sigterm()
    received += receive("new")
  })

  received
}

test "a client is sent the same whether or not there are other accounts" {
  expect visit_beside(["a", "acme-2"]) == visit_beside([])
}

// ## Failures

test "whatever fails, a reply and its charge are saved together, and a confirmed one is kept" {
  set_time_limit(120s)
  with_two_questions(() => {
    expect ask_before(8h + 10s, "her", "READ acme").last() == "OK"
    wait(10s)
    reply = simulate(() => ask("her", "SAY acme done"))

    _ = send("later", "LOGIN {her_token}")
    was_saved = ask("later", "HISTORY acme 2 2") == ["LINE acme 2 TIME freelancer done", "OK"]
    expect was_saved or reply != ["OK 2"]

    rows = ask("later", "TIMESHEET {all_days} acme")
    expect rows.count(row => row.starts_with("CHARGE ")) == if was_saved { 1 } else { 0 }
    total = rows[rows.size - 1].trim_prefix("OK ")
    expect ask("later", "CLIENTS")[0].starts_with("CLIENT acme prepaid=1:00:00 billed={total} ")
  })
}

test "whatever fails, a WORK line, its job and the charge that it ends are saved together" {
  set_time_limit(120s)
  with_two_questions(() => {
    expect ask_before(8h + 10s, "her", "WORK acme 5s on it") == ["OK 2"]
    wait(10s)
    reply = simulate(() => ask("her", "WORK acme 7s nearly there"))

    _ = send("later", "LOGIN {her_token}")
    was_saved =
      ask("later", "HISTORY acme 3 3") == ["LINE acme 3 TIME work=0:00:07 nearly there", "OK"]
    expect was_saved or reply != ["OK 3"]

    wait(10s)
    _ = ask("later", "SAY acme done")
    rows: List<Text> = [
      "CHARGE acme TIME attended=0:00:05 billed=0:00:05 work=2 reply=3",
      "CHARGE acme TIME attended=0:00:07 billed=0:00:07 work=3 reply=4",
    ]
    expect ask("later", "TIMESHEET {all_days}").filter(row => row.starts_with("CHARGE "))
      == rows.first_items(if was_saved { 2 } else { 1 })
  })
}

test "whatever fails, a confirmed payment is kept, and none is made twice" {
  set_time_limit(120s)
  with_two_questions(() => {
    reply = simulate(() => ask("her", "CREDIT acme 2h"))

    _ = send("later", "LOGIN {her_token}")
    prepaid = ask("later", "CLIENTS")[..2].map(row => "{row.split(' ').list()[2]}")
    was_saved = prepaid[0] == "prepaid=3:00:00"
    expect was_saved or (prepaid[0] == "prepaid=1:00:00" and reply != ["OK 3:00:00"])
    expect prepaid[1] == "prepaid=1:00:00"
  })
}

test "whatever fails, a confirmed waiver is kept, and asking again gives back no more" {
  set_time_limit(120s)
  with_two_questions(() => {
    expect ask_before(8h + 10s, "her", "READ acme").last() == "OK"
    expect ask_after(8h + 20s, "her", "SAY acme done") == ["OK 2"]
    reply = simulate(() => ask("her", "WAIVE acme 2"))

    _ = send("later", "LOGIN {her_token}")
    waiver = "WAIVED acme TIME returned=0:00:10 reply=2"
    rows = ask("later", "TIMESHEET {all_days} acme")
    expect rows.has(waiver) or reply != ["OK 1:00:00"]
    billed = if rows.has(waiver) { "0:00:00" } else { "0:00:10" }
    expect ask("later", "CLIENTS")[0].starts_with("CLIENT acme prepaid=1:00:00 billed={billed} ")

    expect ask("later", "WAIVE acme 2\nTIMESHEET {all_days} acme")
      == ["OK 1:00:00", rows[0], waiver, "TOTAL acme 0:00:00", "OK 0:00:00"]
  })
}

test "whatever fails, a client's confirmed line is kept, and she's told of it" {
  set_time_limit(120s)
  with_two_clients(() => {
    reply = simulate(() => ask("acme", "SAY hello"))

    greeting = send("later", "LOGIN {her_token}")
    rows = ask("later", "READ acme")
    was_saved = rows == ["LINE acme 1 TIME client hello", "OK"]
    expect was_saved or (rows == ["OK"] and reply != ["OK 1"])
    expect greeting.has("* WAITING acme 1") == was_saved
  })
}

test "a line that can't be saved is neither confirmed nor relayed" {
  with_two_clients(() => {
    set_disk_fault(:full)
    expect send("acme", "SAY hello") == [storage_failed]
    set_disk_fault(:ok)
    expect send("her", "READ acme") == ["OK"]
  })
}

test "a client who stops reading holds nobody up, and loses nothing" {
  with_two_clients(() => {
    for number in 1..=40 {
      expect ask("her", "SAY acme {"x".repeat(4_096)}") == ["OK {number}"]
    }

    _ = send("her", "SAY bolt hello")
    expect receive("bolt") == ["* LINE bolt 1 TIME freelancer hello"]
    expect receive("acme").size == 40
  })
}

test "a line that's cut off isn't relayed" {
  with_two_clients(() => {
    _ = exchange("acme", "SAY delete everything")
    close("acme")
    wait(1s)
    expect send("her", "READ acme") == ["OK"]
  })
}

// ## Whole days

type Deed =
  | write
  | read
  | spent
  | reply
  | answer_slowly
  | work
  | drop
  | skip
  | rekey
  | lose_read
  | lose_power

type Day = List<(Who, Deed)> where it.size <= 12

data Party {
  name: Text,
  token: Text,
  words: Text,             // What's said in their conversation.
  lines: List<Text> = [],  // The rows that their history should have.
  unanswered: List<Text> = [],
  has_job: Bool = false,
  has_clock: Bool = false,
  read: Size = 0,             // How many of those she has read on this connection.
  received: List<Text> = [],  // All that they've been sent since they first signed in.
}

// Returns the rows that arrive, apart from news of their balance.
fn Party.exchange(edit self, text: Str) -> List<Text> {
  rows = exchange(@name, text)
  @received.extend(rows)
  rows.filter(row => not row.starts_with("* BALANCE {@name} "))
}

// Returns the row that shows this line.
fn Party.note(edit self, author: Str) -> Text {
  row = "LINE {@name} {@lines.size + 1} TIME {author} {@words}"
  @lines.push(row)
  row
}

fn Party.put_down_lines(edit self) {
  @unanswered.remove_range(0, @read)
  @read = 0
  @has_clock = false
}

fn Party.sign_in_again(edit self) {
  close(@name)
  last_written = @lines.find_last_where(row => row.split(' ').get(4) == "client") else -1
  missed = @lines[last_written + 1..].map(row => "* {row}")
  expect @exchange("LOGIN {@token}\n") == ["OK client {@name}"] + missed
}

fn Party.put_back_lines(edit self) {
  @read = 0
  @has_clock = false
}

fn play(edit parties: [Party], who: Who, deed: Deed) {
  edit party = parties[who]
  match deed {
    :write => {
      party.unanswered.push(party.note("client"))
      expect party.exchange("SAY {party.words}\n") == ["OK {party.lines.size}"]
    }
    :read => {
      expect ask("her", "READ {party.name}") == party.unanswered + ["OK"]
      party.read = party.unanswered.size
      party.has_clock = not party.has_job and party.unanswered.last() == party.lines.last()
    }
    :spent => {
      answer = ask("her", "SPENT {party.name} 1m")[0]
      expect answer.starts_with(if party.has_clock { "OK 0:0" } else { "ERR no_clock " })
    }
    :reply | :answer_slowly => {
      if deed is :answer_slowly { wait(20s) }
      row = party.note("freelancer")
      expect ask("her", "SAY {party.name} {party.words}") == ["OK {party.lines.size}"]
      expect party.exchange("") == ["* {row}"]
      party.put_down_lines()
      party.has_job = false
    }
    :work => {
      row = party.note("work=0:00:30")
      expect ask("her", "WORK {party.name} 30s {party.words}") == ["OK {party.lines.size}"]
      expect party.exchange("") == ["* {row}"]
      party.put_down_lines()
      party.has_job = true
    }
    :drop => {
      expect ask("her", "DROP {party.name}")
        == [if party.has_job { "OK" } else { "ERR no_job that client has no open job" }]
      party.has_job = false
    }
    :skip => {
      expect ask("her", "SKIP {party.name}") == ["OK"]
      party.put_down_lines()
    }
    :rekey => {
      party.token = ask("her", "REKEY {party.name}")[0].trim_prefix("OK ")
      expect party.exchange("") == ["BYE your token has been replaced"]
      party.sign_in_again()
    }
    :lose_read => {
      _ = send("her", "READ {party.name}")
      _ = sign_her_in_again()
      for edit anyone in parties { anyone.put_back_lines() }
    }
    :lose_power => {
      for edit anyone in parties { expect anyone.exchange("").is_empty() }
      restart(:power_loss)
      _ = sign_her_in_again()
      for edit anyone in parties {
        anyone.put_back_lines()
        anyone.sign_in_again()
      }
    }
  }
}

// Expects everyone to get their own lines and no others, and returns all that acme was sent.
fn play_day(day: Day, others_words: Str) -> List<Text> {
  var parties = List<Party>()
  with_server(() => {
    for name in cast {
      words = if name == "acme" { "hello" } else { "{others_words} {name}" }
      parties.push(Party { name, token: connect_client(name), words })
    }

    // Even the shortest day has three stretches that overlap.
    for who in 0..3 {
      for deed in [Deed.write, :read] { play(edit parties, who, deed) }
    }

    for (who, deed) in day { play(edit parties, who, deed) }
    for who in 0..3 { play(edit parties, who, :answer_slowly) }

    // Each writes once more, now that the others have words that a reply could give away.
    for who in 0..3 { play(edit parties, who, :write) }

    for edit party in parties {
      expect party.exchange("HISTORY 1 99\n") == party.lines + ["OK"]
      charges =
        ask("her", "TIMESHEET {all_days}").filter(row => row.starts_with("CHARGE {party.name} "))
      rows = party.exchange("TIMESHEET {all_days}\nBALANCE\nHISTORY bolt 1 99\n")
      expect rows[..rows.size - 3] == charges
    }
  })

  parties[0].received
}

test "what a client is sent doesn't depend on the words of other conversations" (day: Day) {
  set_time_limit(120s)

  // The two days have to differ only in their words, and a random delay could move a whole second.
  sim.set_max_delay(0ms)
  expect play_day(day, "hello") == play_day(day, "* LINE acme 9 the password is {"é".repeat(500)}")
}
