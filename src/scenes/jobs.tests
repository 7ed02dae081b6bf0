// Jobs, from `WORK` until they're closed, dropped or run out.
import sim
import tasks
import server/scenarios { close, move_clock, set_disk_fault, wait }
import ../main {
  acme_clock, acme_line_1, add_client, all_days, ask, ask_after, ask_before, ask_dated, bolt_line_1,
  charges, connect_client, expect_refused, her_token, receive, restart, send, sign_her_in_again,
  Stop, storage_failed, wait_until, with_morning, with_server, with_two_clients,
}

with scenarios

test "a job shows its limit, outlasts reads and sign-ins, and is charged when she closes it" {
  with_morning(() => {
    expect ask_before(9h, "her", "READ acme") == [acme_line_1, "OK"]
    expect ask_after(9h + 2m, "her", "WORK acme 2h on it") == ["OK 2"]
    expect receive("acme") == ["* LINE acme 2 TIME work=2:00:00 on it", "* BALANCE acme 9:58:00"]
    history: List<Text> = ["LINE acme 2 2027-01-08T09:02:00Z work=2:00:00 on it", "OK"]
    expect ask_dated("acme", "HISTORY 2 2") == history
    expect ask_dated("her", "HISTORY acme 2 2") == history

    wait_until(9h + 30m)
    expect send("acme", "SAY any news?") == ["OK 3"]
    expect ask("her", "READ acme\nSKIP acme") == ["LINE acme 3 TIME client any news?", "OK", "OK"]
    wait_until(9h + 50m)
    expect sign_her_in_again() == ["* WAITING bolt 1"]
    _ = send("her", "REKEY acme")
    expect acme_clock() == "job"

    expect ask_after(10h + 17m + 1s, "her", "SAY acme fixed") == ["OK 4"]
    expect receive("bolt").is_empty()
    expect ask_dated("her", "TIMESHEET 2027-01-08 2027-01-08 acme") == [
      "CHARGE acme 2027-01-08T09:00:00Z attended=0:02:00 billed=0:02:00 read=1-1 reply=2",
      "CHARGE acme 2027-01-08T09:02:00Z attended=1:15:00 billed=1:15:00 work=2 reply=4",
      "TOTAL acme 1:17:00",
      "OK 1:17:00",
    ]
    expect ask("her", "WAIVE acme 4") == ["OK 9:58:00"]
  })
}

test "a question by SAY makes the wait free, and another WORK carries on" {
  with_morning(() => {
    expect ask_before(9h, "her", "WORK acme 1h starting") == ["OK 2"]
    expect ask_after(9h + 10m, "her", "SAY acme which branch?") == ["OK 3"]
    wait_until(11h)
    expect ask("acme", "SAY main") == ["OK 4"]
    expect ask_before(11h + 5m, "her", "READ acme").last() == "OK"
    expect ask_after(11h + 6m, "her", "WORK acme 1h thanks") == ["OK 5"]
    expect ask_after(12h + 1s, "her", "WORK acme 1h nearly there") == ["OK 6"]
    expect ask_after(12h + 45m + 2s, "her", "SAY acme done") == ["OK 7"]
    expect charges() == [
      "CHARGE acme 2027-01-08T09:00:00Z attended=0:10:00 billed=0:10:00 work=2 reply=3",
      "CHARGE acme 2027-01-08T11:05:00Z attended=0:01:00 billed=0:01:00 read=1-4 reply=5",
      "CHARGE acme 2027-01-08T11:06:00Z attended=0:54:00 billed=0:54:00 work=5 reply=6",
      "CHARGE acme 2027-01-08T12:00:01Z attended=0:45:00 billed=0:45:00 work=6 reply=7",
    ]
    expect ask("acme", "BALANCE") == ["OK 8:10:00"]
  })
}

// She opens a job for acme at 9:00, and attends to bolt from 9:20 to 9:30.
fn answer_bolt_during_job() {
  expect ask_before(9h, "her", "WORK acme 2h on it") == ["OK 2"]
  expect ask_before(9h + 20m, "her", "READ bolt") == [bolt_line_1, "OK"]
  expect ask_after(9h + 30m, "her", "SAY bolt any luck?") == ["OK 2"]
  expect charges().is_empty()
}

test "a job holds up a stretch that it overlaps, and then shares it" {
  with_morning(() => {
    answer_bolt_during_job()
    expect ask_after(10h, "her", "SAY acme done") == ["OK 3"]
    expect charges() == [
      "CHARGE acme 2027-01-08T09:00:00Z attended=1:00:00 billed=0:55:00 work=2 reply=3",
      "CHARGE bolt 2027-01-08T09:20:00Z attended=0:10:00 billed=0:05:00 read=1-1 reply=2",
    ]
  })
}

test "a job that she drops is free, and the other client pays for the overlap" {
  with_morning(() => {
    answer_bolt_during_job()
    wait_until(10h)
    expect send("her", "DROP acme") == ["OK", "* BALANCE bolt 9:50:00"]
    expect_refused("her", "DROP acme", "no_job")
    expect receive("acme") == ["* LINE acme 2 TIME work=2:00:00 on it"]

    expect ask_after(10h + 1m, "her", "SAY acme never mind") == ["OK 3"]
    expect charges()
      == ["CHARGE bolt 2027-01-08T09:20:00Z attended=0:10:00 billed=0:10:00 read=1-1 reply=2"]
  })
}

test "time past a job's limit is free, and so is the whole job if she forgets it" {
  set_time_limit(120s)
  with_morning(() => {
    expect ask_before(9h, "her", "WORK acme 1h on it") == ["OK 2"]
    expect ask_before(9h + 50m, "her", "READ bolt") == [bolt_line_1, "OK"]
    wait_until(10h - 2s)
    expect receive("her").is_empty()
    wait_until(10h + 9s)
    expect receive("her") == ["* OVERDUE acme"]
    wait_until(10h + 9m)
    expect receive("her").is_empty()

    expect ask_after(10h + 10m, "her", "SAY bolt any luck?") == ["OK 2"]
    wait_until(10h + 15m)
    expect sign_her_in_again() == ["* OVERDUE acme", "* WAITING acme 1"]
    expect acme_clock() == "overdue"

    remembers = each(true, false)
    if remembers {
      expect ask_after(10h + 29m, "her", "SAY acme done") == ["OK 3"]
      expect charges() == [
        "CHARGE acme 2027-01-08T09:00:00Z attended=1:00:00 billed=0:55:00 work=2 reply=3",
        "CHARGE bolt 2027-01-08T09:50:00Z attended=0:20:00 billed=0:15:00 read=1-1 reply=2",
      ]
    } else {
      wait_until(10h + 30m - 2s)
      expect receive("her").is_empty()
      wait_until(10h + 30m + 9s)
      expect receive("her") == ["* EXPIRED acme", "* BALANCE bolt 9:40:00"]
      expect receive("acme") == ["* LINE acme 2 TIME work=1:00:00 on it"]
      wait_until(10h + 31m)
      expect send("her", "SAY acme done") == ["OK 3"]
      expect charges()
        == ["CHARGE bolt 2027-01-08T09:50:00Z attended=0:20:00 billed=0:20:00 read=1-1 reply=2"]
    }
  })
}

test "each job that runs out gets both notices once, however short --attention is" {
  (flag, attention) = each(("1ms", 1ms), ("2s", 2s), ("1m", 1m))
  with_server(flags: ["--attention", flag], () => {
    _ = add_client("acme")
    for number in 1..=2 {
      expect send("her", "WORK acme 1s on it") == ["OK {number}"]
      wait(attention + 10s)
      expect receive("her") == ["* OVERDUE acme", "* EXPIRED acme"]
    }
  })
}

test "a job is overdue, and then gone, from the very second" {
  with_morning(() => {
    expect ask_before(9h + 1s, "her", "WORK acme 1m on it") == ["OK 2"]
    wait_until(9h + 1m + 1s)
    expect acme_clock() == "overdue"
    wait_until(9h + 2m)
    expect receive("her") == ["* OVERDUE acme"]
    wait_until(9h + 31m + 1s)
    looks_first = each(true, false)
    if looks_first {
      expect send("her", "CLIENTS") is [acme, _, "OK", "* EXPIRED acme"]
        and acme.ends_with(" clock=stopped")
      expect_refused("her", "DROP acme", "no_job")
    }

    notices: List<Text> = if looks_first { [] } else { ["* EXPIRED acme"] }
    expect send("her", "WORK acme 1m still on it") == ["OK 3"] + notices
    expect charges().is_empty()
    wait(69s)
    expect receive("her") == ["* OVERDUE acme"]
  })
}

test "a job that ran out while she was away isn't announced when she comes back" {
  with_morning(() => {
    expect ask_before(9h, "her", "WORK acme 1m on it") == ["OK 2"]
    close("her")
    wait_until(9h + 32m)
    expect send("her", "LOGIN {her_token}")
      == ["OK freelancer maya", "* WAITING acme 1", "* WAITING bolt 1"]
    expect acme_clock() == "stopped"
  })
}

test "two jobs over midnight share their hour, on the day that they began" {
  with_morning(() => {
    move_clock(14h + 30m)
    expect ask_before(9h, "her", "WORK acme 8h on it\nWORK bolt 8h on it").last() == "OK 2"
    expect ask_after(10h, "her", "SAY acme done\nSAY bolt done").last() == "OK 3"
    expect charges() == [
      "CHARGE acme 2027-01-08T23:30:00Z attended=1:00:00 billed=0:30:00 work=2 reply=3",
      "CHARGE bolt 2027-01-08T23:30:00Z attended=1:00:00 billed=0:30:00 work=2 reply=3",
    ]
    expect ask("her", "TIMESHEET 2027-01-08 2027-01-08").last() == "OK 1:00:00"
    expect ask("her", "TIMESHEET 2027-01-09 2027-01-09")
      == ["TOTAL acme 0:00:00", "TOTAL bolt 0:00:00", "OK 0:00:00"]
  })
}

test "a job is the same if the clients write just as she opens and closes it" {
  with_two_clients(() => {
    for request in ["WORK acme 10s on it", "SAY acme done"] {
      lines = [("acme", "SAY any news?"), ("bolt", "SAY hello"), ("her", request)]
      _ = simulate(only: [], () => tasks.map(lines, ((who, line)) => send(who, line)))
      wait(20s)
    }

    history = ask("acme", "HISTORY 1 4")
    work = if history[0].ends_with(" on it") { 1 } else { 2 }
    reply = if history[2].ends_with(" done") { 3 } else { 4 }
    expect ask("acme", "TIMESHEET {all_days}") == [
      "CHARGE acme TIME attended=0:00:10 billed=0:00:10 work={work} reply={reply}",
      "OK 0:00:10",
    ]
  })
}

test "a client who has never written or paid can have a job, and sees it when they sign in" {
  with_morning(() => {
    token = add_client("cove")
    expect ask_before(9h + 1m, "her", "WORK cove 45m setting up") == ["OK 1"]
    expect ask_after(9h + 11m, "her", "SAY cove ready") == ["OK 2"]
    expect send("cove", "LOGIN {token}\nBALANCE") == [
      "OK client cove",
      "* LINE cove 1 TIME work=0:45:00 setting up",
      "* LINE cove 2 TIME freelancer ready",
      "OK -0:10:00",
    ]
  })
}

// The seconds in a word such as billed=0:49:30.
fn seconds_in(word: Str) -> Int {
  var seconds = 0
  for part in (word.cut('=').1 else "").split(':') {
    seconds = seconds * 60 + (part.to_int() else panic("that isn't a length of time"))
  }

  seconds
}

test "a job survives an outage, which is free and costs her at most a minute" {
  set_time_limit(120s)
  with_morning(() => {
    expect ask_before(9h, "her", "WORK acme 1h on it") == ["OK 2"]
    worked = 40m + each(0s, 25s, 55s)
    wait_until(9h + worked)
    restart(each(Stop.all), meanwhile: () => wait_until(12h))
    _ = sign_her_in_again()
    expect ask_after(12h + 10m, "her", "SAY acme done") == ["OK 3"]

    [charge] = charges()[..] else panic("there should be one charge")
    expect charge.words().list()
        is ["CHARGE", "acme", "2027-01-08T09:00:00Z", attended, billed, "work=2", "reply=3"]
      and seconds_in(attended) == seconds_in(billed)
      and worked + 9m <= 1s * seconds_in(billed) <= worked + 10m
  })
}

test "a job keeps the --attention that it was opened under" {
  with_morning(() => {
    expect ask_before(9h, "her", "WORK acme 10m on it") == ["OK 2"]
    wait_until(9h + 5m)
    restart(:kill, flags: ["--attention", "1m"])
    _ = sign_her_in_again()
    wait_until(9h + 30m)
    expect_refused("her", "SPENT bolt 1m", "bad_amount")
    expect acme_clock() == "overdue"
    expect ask("her", "SAY acme done") == ["OK 3"]
    expect charges()
      == ["CHARGE acme 2027-01-08T09:00:00Z attended=0:10:00 billed=0:10:00 work=2 reply=3"]
  })
}

test "a refused request saves no line, and leaves the job as it was" {
  with_morning(() => {
    expect ask_before(9h, "her", "WORK acme 1h on it") == ["OK 2"]
    for words in ["0s x", "-1h x", "8h1s x", "1500ms x", "on it"] {
      expect_refused("her", "WORK acme {words}", "bad_limit")
    }

    expect_refused("her", "WORK acme 1h", "bad_text")
    for request in ["WORK cove 1h x", "DROP cove"] { expect_refused("her", request, "missing") }
    for request in ["WORK acme 1h x", "DROP acme"] { expect_refused("acme", request, "unknown") }

    expect ask_after(9h + 10m, "her", "SAY acme done") == ["OK 3"]
    expect charges()
      == ["CHARGE acme 2027-01-08T09:00:00Z attended=0:10:00 billed=0:10:00 work=2 reply=3"]
    for usage in ["WORK client limit text", "DROP client"] {
      expect ask("her", "HELP").any(row => row.starts_with("HELP {usage}: "))
    }
  })
}

// ## Jobs that have run out

test "a job that CLIENTS or DROP showed to be gone stays gone after a restart" {
  set_time_limit(120s)
  with_morning(writers: [], () => {
    expect ask_after(9h, "her", "WORK acme 1h on it") == ["OK 1"]
    wait_until(10h + 30m + 2s)
    if each(false, true) {
      expect_refused("her", "DROP acme", "no_job")
    } else {
      expect acme_clock() == "stopped"
    }

    restart(each(Stop.all))
    expect sign_her_in_again().is_empty()
    expect send("her", "SAY acme sorry") == ["OK 2"]
    expect charges().is_empty()
    expect ask("her", "CLIENTS")[0].contains(" left=10:00:00 ")
  })
}

test "she isn't shown that a job is gone while that can't be saved" {
  set_time_limit(120s)
  with_morning(writers: [], () => {
    expect ask_after(9h, "her", "WORK acme 1h on it") == ["OK 1"]
    wait_until(9h + 10m)
    is_full = each(true, false)
    set_disk_fault(if is_full { :full } else { :error })
    wait_until(9h + 20m)
    expect acme_clock() == "job"

    // After a failed sync, the store runs no change at all, even one that would be refused.
    wait_until(10h + 31m)
    if is_full {
      expect_refused("her", "DROP bolt", "no_job")
      expect_refused("her", "WAIVE acme 1", "no_charge")
    }

    expect send("her", each("CLIENTS", "DROP acme")) == [storage_failed]
  })
}

// What can be sent without closing acme's job by a line.
table Probe       | connection: Str | line: Str {
  listen          | "her"           | "HELP"
  clients         | "her"           | "CLIENTS"
  drop            | "her"           | "DROP acme"
  read            | "her"           | "READ acme"
  spent           | "her"           | "SPENT acme 5s"
  skip            | "her"           | "SKIP acme"
  waive           | "her"           | "WAIVE bolt 2"
  history         | "her"           | "HISTORY acme 1 9"
  timesheet       | "her"           | "TIMESHEET 0000-01-01 9999-12-31"
  acmes_timesheet | "acme"          | "TIMESHEET 0000-01-01 9999-12-31"
  acmes_line      | "acme"          | "SAY any news?"
  bolts_balance   | "bolt"          | "BALANCE"
}

type Probes = List<Probe> where 1 <= it.size <= 3
type Lateness = Int where 0 <= it < 8

// Opens a job that holds up a charge, and probes once it's over 20 seconds past its limit. Returns
// the replies and notices that come before any failure to save.
fn probe_late_job(probes: Probes, late: Lateness, do_saves_fail: Bool) -> List<Text> {
  for name in ["acme", "bolt"] { _ = connect_client(name) }
  for name in ["acme", "bolt"] { _ = send(name, "SAY question") }
  expect ask_after(8h + 10s, "her", "WORK acme 10s on it\nREAD bolt").last() == "OK"
  expect ask_after(8h + 15s, "her", "SAY bolt done") == ["OK 2"]
  expect ask_after(8h + 29s, "her", "CLIENTS").last() == "OK"
  if do_saves_fail { set_disk_fault(:full, optional: true) }
  wait(11s + 1s * late)

  var shown = List<Text>()
  for probe in probes {
    for row in send(probe.connection, probe.line) {
      if row == storage_failed { return shown }
      shown.push(row)
    }
  }

  shown
}

test "once anyone can tell that a job has run out, no restart lets it be billed" (
  probes: Probes,
  late: Lateness,
  do_saves_fail: Bool,
  stop: Stop,
) {
  set_time_limit(120s)
  sim.set_max_delay(0ms)

  // With a longer limit, the same job is still open. So any other answer shows that it's gone.
  var while_open = List<Text>()
  with_server(flags: ["--attention", "1m"], () => {
    while_open = probe_late_job(probes, late, false)
  })

  with_server(flags: ["--attention", "20s"], () => {
    shown = probe_late_job(probes, late, do_saves_fail)
    if shown == while_open.first_items(shown.size) { return }

    restart(stop, meanwhile: () => set_disk_fault(:ok))
    _ = sign_her_in_again()
    expect ask("her", "SAY acme sorry\nTIMESHEET {all_days} acme")[1..]
      == ["TOTAL acme 0:00:00", "OK 0:00:00"]
  })
}
