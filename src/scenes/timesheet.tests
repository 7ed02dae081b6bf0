// The timesheet, and the history that it points to.
import tasks
import time
import server/scenarios { checkpoint, close, move_clock, set_disk_fault, wait }
import ../main {
  acme_line_1, add_client, all_days, ask, ask_after, ask_before, ask_dated, balances, bolt_line_1,
  cast, exchange, no_charge, receive, restart, send, sign_her_in_again, the_day, wait_until, Who,
  with_morning, with_server, with_two_clients, with_two_questions,
}

with scenarios

test "the timesheet points to the lines behind each charge, and a client sees only their own" {
  with_two_questions(() => {
    _ = send("acme", "SAY it's urgent")
    expect ask_before(8h + 1m, "her", "READ acme").last() == "OK"
    expect ask_before(8h + 2m, "her", "READ bolt").last() == "OK"
    expect ask_after(8h + 4m, "her", "SAY acme which branch?") == ["OK 3"]
    expect ask_after(8h + 7m, "her", "SAY bolt done") == ["OK 2"]

    acme = "CHARGE acme TIME attended=0:03:00 billed=0:02:00 read=1-2 reply=3"
    bolt = "CHARGE bolt TIME attended=0:05:00 billed=0:04:00 read=1-1 reply=2"
    expect ask("her", "TIMESHEET {all_days}")
      == [acme, "TOTAL acme 0:02:00", bolt, "TOTAL bolt 0:04:00", "OK 0:06:00"]
    expect ask("her", "TIMESHEET {all_days} bolt") == [bolt, "TOTAL bolt 0:04:00", "OK 0:04:00"]
    expect ask("her", "TIMESHEET {all_days} cove") == ["ERR missing no client has that name"]
    expect ask("acme", "TIMESHEET {all_days}") == [acme, "OK 0:02:00"]

    lines: List<Text> = [
      "LINE bolt 1 TIME client question from bolt",
      "LINE bolt 2 TIME freelancer done",
      "OK",
    ]
    expect ask("her", "HISTORY bolt 1 2") == lines
    expect ask("bolt", "HISTORY 1 99") == lines
    expect ask("bolt", "HISTORY 3 99") == ["OK"]
  })
}

test "a stretch over midnight belongs to the day that it began" {
  with_two_questions(() => {
    started = Moment.from_ms(checkpoint().at)
    today = time.date(started)
    tomorrow = time.date(started + 24h)
    move_clock(tomorrow.start_of_day() - 2m - started)
    expect ask_before(8h + 1m, "her", "READ acme").last() == "OK"
    expect ask_after(8h + 4m, "her", "SAY acme done") == ["OK 2"]
    expect ask("acme", "TIMESHEET {today} {today}").last() == "OK 0:03:00"
    expect ask("acme", "TIMESHEET {tomorrow} 9999-12-31") == ["OK 0:00:00"]
    expect ask("acme", "TIMESHEET 0000-01-01 {time.date(started - 24h)}") == ["OK 0:00:00"]
  })
}

test "her history leaves out what she hasn't read" {
  with_two_questions(() => {
    _ = send("her", "SAY acme good morning")
    expect ask("her", "HISTORY acme 1 2") == ["LINE acme 2 TIME freelancer good morning", "OK"]
  })
}

test "a long timesheet and a long history are sent whole" {
  set_time_limit(120s)
  with_two_clients(() => {
    for _ in 0..120 {
      _ = send("acme", "SAY question")
      _ = send("her", "READ acme")
      wait(2s)
      _ = send("her", "SAY acme answer")
    }

    rows = ask("acme", "TIMESHEET {all_days}")
    expect rows.size == 121
    for i in 0..120 { expect rows[i].ends_with(" reply={2 * i + 2}") }
    expect ask("acme", "BALANCE") == [rows[120].replace("OK ", "OK -")]

    lines = ask("acme", "HISTORY 1 999")
    expect lines.size == 241
    for i in 0..240 { expect lines[i].starts_with("LINE acme {i + 1} ") }
  })
}

// ## Pending rows

// Runs a scenario from 0:20. She opened a job for acme at 23:00, and attended to bolt until 23:20.
fn with_job_past_midnight(scenario: fn()) {
  with_morning(writers: [], () => {
    move_clock(13h + 50m)
    expect ask("bolt", "SAY hold on") == ["OK 1"]
    expect ask_before(9h + 10m, "her", "WORK acme 2h on it\nREAD bolt").last() == "OK"
    wait_until(9h + 20m)
    expect ask("her", "TIMESHEET {the_day}")
      == ["PENDING acme TIME work=1", "TOTAL acme 0:00:00", "TOTAL bolt 0:00:00", "OK 0:00:00"]

    expect ask_after(9h + 30m, "her", "SAY bolt any luck?") == ["OK 2"]
    wait_until(10h + 30m)
    scenario()
  })
}

test "an open job and the charge that it holds up are pending, on the day that they began" {
  with_job_past_midnight(() => {
    acme = "PENDING acme 2027-01-08T23:00:00Z work=1"
    bolt = "PENDING bolt 2027-01-08T23:00:00Z attended=0:20:00 read=1-1 reply=2"
    expect ask_dated("her", "TIMESHEET {the_day}")
      == [acme, "TOTAL acme 0:00:00", bolt, "TOTAL bolt 0:00:00", "OK 0:00:00"]
    expect ask_dated("acme", "TIMESHEET {the_day}") == [acme, "OK 0:00:00"]
    expect ask_dated("bolt", "TIMESHEET {the_day}") == [bolt, "OK 0:00:00"]
    expect balances() == ["OK 10:00:00", "OK 10:00:00"]
    expect ask("her", "WAIVE bolt 2") == [no_charge]
    for day in ["2027-01-07", "2027-01-09"] {
      expect ask("her", "TIMESHEET {day} {day}")
        == ["TOTAL acme 0:00:00", "TOTAL bolt 0:00:00", "OK 0:00:00"]
    }
  })
}

test "nothing is pending once she has closed or dropped the job" {
  with_job_past_midnight(() => {
    if each(false, true) {
      expect ask_after(10h + 30m, "her", "DROP acme") == ["OK"]
      expect ask_dated("her", "TIMESHEET {the_day}") == [
        "TOTAL acme 0:00:00",
        "CHARGE bolt 2027-01-08T23:00:00Z attended=0:20:00 billed=0:20:00 read=1-1 reply=2",
        "TOTAL bolt 0:20:00",
        "OK 0:20:00",
      ]
    } else {
      expect ask_after(10h + 30m, "her", "SAY acme done") == ["OK 2"]
      expect ask_dated("her", "TIMESHEET {the_day}") == [
        "CHARGE acme 2027-01-08T23:00:00Z attended=1:20:00 billed=1:10:00 work=1 reply=2",
        "TOTAL acme 1:10:00",
        "CHARGE bolt 2027-01-08T23:00:00Z attended=0:20:00 billed=0:10:00 read=1-1 reply=2",
        "TOTAL bolt 0:10:00",
        "OK 1:20:00",
      ]
    }
  })
}

test "pending rows follow charges and waivers, in order of reply, with the open job last" {
  with_morning(() => {
    expect ask_before(9h, "her", "READ acme") == [acme_line_1, "OK"]
    expect ask_after(9h + 1m, "her", "SAY acme any luck?") == ["OK 2"]
    expect ask_after(9h + 2m, "her", "WAIVE acme 2\nWORK bolt 1h on it").last() == "OK 2"
    expect ask_before(9h + 3m, "her", "WORK acme 1m on it") == ["OK 3"]
    expect ask_after(9h + 5m, "her", "SAY acme done") == ["OK 4"]
    expect ask_before(9h + 6m, "acme", "SAY line 5") == ["OK 5"]
    expect ask_before(9h + 7m, "her", "READ acme").last() == "OK"
    expect ask_after(9h + 9m, "her", "WORK acme 1h on it") == ["OK 6"]
    expect ask("her", "TIMESHEET {the_day} acme") == [
      "CHARGE acme TIME attended=0:01:00 billed=0:01:00 read=1-1 reply=2",
      "WAIVED acme TIME returned=0:01:00 reply=2",
      "PENDING acme TIME attended=0:01:00 work=3 reply=4",
      "PENDING acme TIME attended=0:02:00 read=5-5 reply=6",
      "PENDING acme TIME work=6",
      "TOTAL acme 0:00:00",
      "OK 0:00:00",
    ]
  })
}

test "pending rows survive a restart" {
  with_morning(() => {
    expect ask_before(9h, "her", "WORK acme 2h on it\nREAD bolt") == ["OK 2", bolt_line_1, "OK"]
    expect ask_after(9h + 20m, "her", "SAY bolt done") == ["OK 2"]
    wait_until(9h + 25m)
    restart(:kill)
    _ = sign_her_in_again()
    expect ask_dated("her", "TIMESHEET {the_day}") == [
      "PENDING acme 2027-01-08T09:00:00Z work=2",
      "TOTAL acme 0:00:00",
      "PENDING bolt 2027-01-08T09:00:00Z attended=0:20:00 read=1-1 reply=2",
      "TOTAL bolt 0:00:00",
      "OK 0:00:00",
    ]
  })
}

test "a day that the date jumps past can still gain a charge that wasn't pending" {
  with_morning(() => {
    expect ask_before(9h, "her", "READ acme") == [acme_line_1, "OK"]
    wait_until(9h + 5m)
    move_clock(24h)
    expect ask("acme", "TIMESHEET {the_day}") == ["OK 0:00:00"]
    expect ask_after(9h + 10m, "her", "SAY acme done") == ["OK 2"]
    expect ask_dated("acme", "TIMESHEET {the_day}") == [
      "CHARGE acme 2027-01-08T09:00:00Z attended=0:10:00 billed=0:10:00 read=1-1 reply=2",
      "OK 0:10:00",
    ]
    expect ask("acme", "TIMESHEET 2027-01-09 2027-01-09") == ["OK 0:00:00"]
  })
}

test "a long list of pending rows is sent whole" {
  set_time_limit(120s)
  with_two_clients(() => {
    _ = send("her", "WORK bolt 1h on it")
    for _ in 0..120 {
      _ = send("her", "WORK acme 1s on it")
      wait(2s)
    }

    held_up =
      List.filled_by(119, i => "PENDING acme TIME attended=0:00:01 work={i + 1} reply={i + 2}")
    expect ask("acme", "TIMESHEET {all_days}")
      == held_up + ["PENDING acme TIME work=120", "OK 0:00:00"]
  })
}

// Whose work a row is for, when it began, and the lines that she read or announced it in.
fn subject_of(row: Str) -> List<Text>? {
  words = row.words().map(word => "{word}")
  if words[0] is not "CHARGE" | "PENDING" { return none }
  words[1..3] + words.filter(word => word.starts_with("read=") or word.starts_with("work="))
}

fn expect_nothing_new(earlier: [Text], later: [Text]) {
  subjects = later.filter_map(row => subject_of(row))
  expect Set.of(subjects).size == subjects.size
  expect Set.of(earlier.filter_map(row => subject_of(row))).has_all(Set.of(subjects))
}

type Chore = write | read | spent | reply | work | drop | skip | restart
type Pause = Int where 1 <= it <= 6
type Chores = List<(Who, Chore, Pause)> where it.size <= 6

fn do_chore(who: Who, chore: Chore, tokens: [Text]) {
  name = cast[who]
  match chore {
    :write => {
      _ = send(name, "LOGIN {tokens[who]}\nSAY question")
      close(name)
    }
    :read => _ = send("her", "READ {name}")
    :spent => _ = send("her", "READ {name}\nSPENT {name} 19s")
    :reply => _ = send("her", "SAY {name} done")
    :work => _ = send("her", "WORK {name} 30s on it")
    :drop => _ = send("her", "DROP {name}")
    :skip => _ = send("her", "SKIP {name}")
    :restart => {
      restart(:kill)
      _ = sign_her_in_again()
    }
  }
}

test "once a day has been over for --attention, its timesheet gains nothing that it didn't show" (
  evening: Chores,
  night: Chores,
) {
  set_time_limit(120s)
  with_server(flags: ["--attention", "20s"], () => {
    tokens = cast.map(name => add_client(name))
    midnight = time.parse("2027-01-09T00:00:00Z") else panic("that's a time")
    lead = 5s + 1s * evening.sum(step => Int(step.2))
    move_clock(midnight - lead - Moment.from_ms(checkpoint().at))

    // Even the shortest evening has a job that holds up a charge.
    for who in 0..3 { do_chore(who, :write, tokens) }
    opening: Chores = [(0, :work, 1), (1, :spent, 1), (1, :reply, 2)]
    for (who, chore, pause) in opening + evening {
      wait(1s * pause)
      do_chore(who, chore, tokens)
    }

    wait(22s)
    var shown = ask_dated("her", "TIMESHEET {the_day}")
    closing: Chores = [(0, :reply, 1), (1, :reply, 1), (2, :reply, 1)]
    for (who, chore, pause) in night + closing {
      do_chore(who, chore, tokens)
      wait(1s * pause)
      latest = ask_dated("her", "TIMESHEET {the_day}")
      expect_nothing_new(shown, latest)
      shown = latest
    }
  })
}

test "a charge that's released just as its client asks is shown once, as pending or as charged" {
  with_two_questions(() => {
    expect ask_before(8h + 10s, "her", "WORK acme 1h on it\nREAD bolt").last() == "OK"
    expect ask_after(8h + 20s, "her", "SAY bolt done") == ["OK 2"]
    _ = receive("bolt")
    lines = [("her", "DROP acme\n"), ("bolt", "TIMESHEET {all_days}\n".repeat(3))]
    seen = simulate(only: [], () => tasks.map(lines, ((who, text)) => exchange(who, text)))
    rows = seen[1].filter(row => not row.starts_with("* "))
    expect rows.size == 6
    for reply in rows.chunks(2) {
      expect reply[0].ends_with(" read=1-1 reply=2") and reply[1].starts_with("OK ")
    }
  })
}

test "a client gets their timesheet after their clock has run out, even while saves fail" {
  set_time_limit(120s)
  with_morning(() => {
    expect ask_before(9h, "her", "READ acme") == [acme_line_1, "OK"]
    set_disk_fault(each(:full, :error))
    wait_until(9h + 31m)
    expect send("acme", "TIMESHEET {the_day}") == ["OK 0:00:00"]
  })
}
