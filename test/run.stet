// Runs the built server with real sockets and real time: six clients at once, a kill, and then the
// largest backlog and the most clients that it allows, with a waiver, the longest job and the
// longest SPENT for each.
import exec
import net
import settings
import tasks
import server/listener

const her_token = "a-token-for-tests-only"
const all_days = "0000-01-01 9999-12-31"

// The socket stays open until this is dropped.
data Caller { lines: listener.Connection, socket: net.Conn }

fn main() {
  program = Env.get("PROGRAM") else panic("PROGRAM isn't set")
  port = settings.port("PORT") else panic("PORT isn't set")

  first_run = start_server(program, port)
  timesheet = serve_six_clients(port)
  _ = exec.stop(first_run, :kill, 10s)

  second_run = start_server(program, port)
  var her = sign_in(port, her_token)
  if ask(edit her, "TIMESHEET {all_days}") != timesheet { panic("the timesheet changed") }
  fill_backlog(edit her, port)
  fill_clients(edit her, port)
  waive_everything(edit her)
  names = open_jobs(edit her)
  stop_server(second_run)

  third_run = start_server(program, port)
  her = sign_in(port, her_token)
  close_jobs(edit her, names)
  move_clocks_back(edit her, port, names)
  stop_server(third_run)
}

fn stop_server(server: exec.Child) {
  if exec.stop(server, :term, 10s) is not :exited(0) { panic("the server didn't stop cleanly") }
}

fn start_server(program: Str, port: net.Port) -> exec.Child {
  command = exec.any_program("env", [
    "FREELANCER=maya:{her_token}",
    program,
    "--listen",
    "127.0.0.1:{port}",
  ])
  :started(server) = exec.start(command, exec.Start { output: :pipe, error: :inherit })
    else panic("the server didn't start")
  if Exec.stream(server, :output)?.next() is none { panic("the server didn't start") }
  server
}

// Returns the rows of the reply, without any notices.
fn ask(edit caller: Caller, request: Str) -> List<Text> {
  caller.lines.send("{request}\n")
  var rows = List<Text>()
  loop {
    row = caller.lines.read_line(8_192).utf8_lossy()
    if not row.starts_with("* ") { rows.push(row) }
    if row.starts_with("OK") or row.starts_with("ERR") { return rows }
  }
}

fn sign_in(port: net.Port, token: Str) -> Caller {
  socket = net.connect("127.0.0.1", port)
  var caller = Caller { lines: listener.wrap_outgoing(socket.id(), 60s), socket }
  _ = ask(edit caller, "LOGIN {token}")
  caller
}

fn add_client(edit her: Caller, port: net.Port, name: Str) -> Caller {
  sign_in(port, ask(edit her, "ADD {name}")[0].trim_prefix("OK "))
}

// Returns the timesheet.
fn serve_six_clients(port: net.Port) -> List<Text> {
  var her = sign_in(port, her_token), clients = List<Caller>()
  for i in 0..6 { clients.push(add_client(edit her, port, "c{i}")) }
  tasks.each(edit clients, (i, client) => { _ = ask(edit client, "SAY question {i}") })

  started = Clock.monotonic()
  for i in 0..6 {
    if not ask(edit her, "READ c{i}")[0].ends_with("question {i}") { panic("the wrong question") }
  }

  _ = tasks.sleep(8s)
  for i in 0..6 { _ = ask(edit her, "SAY c{i} answer {i}") }
  elapsed = Clock.monotonic() - started

  var billed = 0
  for i in 0..6 {
    if not clients[i].lines.read_line(8_192).ends_with("answer {i}") { panic("the wrong answer") }
    debt = ask(edit clients[i], "BALANCE")[0].trim_prefix("OK -0:00:")
    billed += debt.to_int() else panic("a client got no share")
  }

  if not 7 <= billed <= elapsed.seconds() { panic("the shares don't add up to the time taken") }
  ask(edit her, "TIMESHEET {all_days}")
}

fn fill_backlog(edit her: Caller, port: net.Port) {
  var client = add_client(edit her, port, "wordy")
  request = "SAY {"x".repeat(4_096)}"
  for number in 1..=1_000 {
    if ask(edit client, request) != ["OK {number}"] { panic("a line was refused") }
  }

  if not ask(edit client, request)[0].starts_with("ERR backlog") { panic("no limit on a backlog") }
  if ask(edit her, "READ wordy").size != 1_001 { panic("she didn't get every line") }
  her = sign_in(port, her_token)
  _ = ask(edit her, "SKIP wordy")
  if ask(edit her, "READ wordy").size != 1_001 { panic("a line in hand wasn't put back") }
  if ask(edit client, "HISTORY 1 1000").size != 1_001 { panic("the history isn't whole") }
}

fn fill_clients(edit her: Caller, port: net.Port) {
  for i in 7..1_000 {
    var client = add_client(edit her, port, "c{i}")
    _ = ask(edit client, "SAY question")
    _ = ask(edit her, "READ c{i}")
  }

  if not ask(edit her, "ADD extra")[0].starts_with("ERR full") { panic("no limit on clients") }
  _ = tasks.sleep(2s)
  for i in 7..1_000 { _ = ask(edit her, "SAY c{i} answer") }
  _ = ask(edit her, "SAY wordy answer")
  if ask(edit her, "CLIENTS").size != 1_001 { panic("a client isn't listed") }
  charges = ask(edit her, "TIMESHEET {all_days}").count(row => row.starts_with("CHARGE"))
  if charges != 1_000 { panic("a client wasn't charged once") }
}

fn waive_everything(edit her: Caller) {
  for row in ask(edit her, "TIMESHEET {all_days}") {
    if row.words().list() is ["CHARGE", name, _, _, _, _, reply] {
      if ask(edit her, "WAIVE {name} {reply.trim_prefix("reply=")}") != ["OK 0:00:00"] {
        panic("a charge wasn't given back")
      }
    }
  }

  rows = ask(edit her, "TIMESHEET {all_days}")
  if rows.count(row => row.starts_with("WAIVED")) != 1_000 { panic("a waiver isn't listed") }
  if rows.last() != "OK 0:00:00" { panic("a waived second is in the total") }
}

// Returns the clients' names.
fn open_jobs(edit her: Caller) -> List<Text> {
  names = ask(edit her, "CLIENTS")[..1_000].map(row => "{row.words().list()[1]}")
  for name in names {
    if not ask(edit her, "WORK {name} 8h {"x".repeat(4_096)}")[0].starts_with("OK ") {
      panic("a job was refused")
    }
  }

  names
}

fn close_jobs(edit her: Caller, names: [Text]) {
  if ask(edit her, "CLIENTS").count(row => row.ends_with(" clock=job")) != 1_000 {
    panic("a job was lost in the restart")
  }

  _ = tasks.sleep(2s)
  for name in names[1..] { _ = ask(edit her, "SAY {name} done") }
  if count_jobs(edit her, "CHARGE") != 0 { panic("the first job didn't hold up the others") }
  if count_jobs(edit her, "PENDING") != 1_000 { panic("a job isn't shown as pending") }
  if ask(edit her, "DROP {names[0]}") != ["OK"] { panic("a job wasn't dropped") }
  if count_jobs(edit her, "CHARGE") != 999 { panic("a job that she closed wasn't charged once") }
  if count_jobs(edit her, "PENDING") != 0 { panic("a job is still shown as pending") }
}

// Counts the timesheet's rows of this kind that are for jobs.
fn count_jobs(edit her: Caller, kind: Str) -> Int {
  ask(edit her, "TIMESHEET {all_days}")
    .count(row => row.starts_with(kind) and row.contains(" work="))
}

fn move_clocks_back(edit her: Caller, port: net.Port, names: [Text]) {
  started = Clock.monotonic()
  billed_before = seconds_billed(edit her)
  for name in names {
    var client = sign_in(port, ask(edit her, "REKEY {name}")[0].trim_prefix("OK "))
    _ = ask(edit client, "SAY one more thing")
  }

  _ = tasks.sleep(3s)
  for name in names {
    _ = ask(edit her, "READ {name}")
    if not ask(edit her, "SPENT {name} 29m59s")[0].starts_with("OK ") { panic("SPENT was refused") }
  }

  for name in names { _ = ask(edit her, "SAY {name} done") }
  elapsed = Clock.monotonic() - started
  if not 2 <= seconds_billed(edit her) - billed_before <= elapsed.seconds() {
    panic("the clocks didn't go back to just when the clients wrote")
  }
}

fn seconds_billed(edit her: Caller) -> Int {
  total = ask(edit her, "TIMESHEET {all_days}").last() else panic("there was no reply")
  var seconds = 0
  for part in total.trim_prefix("OK ").split(':') {
    seconds = seconds * 60 + (part.to_int() else panic("that isn't a total"))
  }

  seconds
}
