// Minutes that she puts back by `SPENT`.
import tasks
import server/scenarios { move_clock, wait }
import ../main {
  acme_line_1, ask, ask_after, ask_before, ask_dated, balances, bolt_line_1, charges,
  connect_client, expect_refused, margin, receive, restart, send, sign_her_in_again, Stop,
  wait_until, with_morning, with_server, with_two_questions,
}

with scenarios

test "she can put back the minutes that a sign-in took off a clock, but not a skipped line's" {
  with_morning(() => {
    expect ask_before(9h, "her", "READ acme") == [acme_line_1, "OK"]
    wait_until(9h + 18m)
    skips = each(false, true)
    if skips {
      expect ask("her", "SKIP acme") == ["OK"]
      expect ask_before(9h + 18m + 30s, "acme", "SAY line 2") == ["OK 2"]
      expect ask_after(9h + 19m, "her", "READ acme\nSPENT acme 19m").last() == "OK 0:00:30"
      expect ask_after(9h + 20m, "her", "SAY acme done") == ["OK 3"]
      expect balances() == ["OK 9:58:30", "OK 10:00:00"]
      expect charges()
        == ["CHARGE acme 2027-01-08T09:18:30Z attended=0:01:30 billed=0:01:30 read=2-2 reply=3"]
    } else {
      _ = sign_her_in_again()
      expect ask_before(9h + 19m, "her", "READ acme\nSPENT acme 19m").last() == "OK 0:19:00"
      expect ask_after(9h + 20m, "her", "SAY acme done") == ["OK 2"]
      expect balances() == ["OK 9:40:00", "OK 10:00:00"]
      expect charges()
        == ["CHARGE acme 2027-01-08T09:00:00Z attended=0:20:00 billed=0:20:00 read=1-1 reply=2"]
    }
  })
}

test "a clock that a read started over goes back, and saying so again adds nothing" {
  with_morning(() => {
    expect ask_before(9h, "her", "READ acme") == [acme_line_1, "OK"]
    wait_until(9h + 15m)
    expect ask("acme", "SAY any news?") == ["OK 2"]
    _ = ask("her", "READ acme")
    expect ask_before(9h + 16m, "her", "SPENT acme 16m") == ["OK 0:16:00"]
    wait_until(9h + 17m)
    expect ask("her", "SPENT acme 16m\nSPENT acme 5m") == ["OK 0:17:00", "OK 0:17:00"]
    expect ask_after(9h + 18m, "her", "SAY acme done") == ["OK 3"]
    expect charges()
      == ["CHARGE acme 2027-01-08T09:00:00Z attended=0:18:00 billed=0:18:00 read=1-2 reply=3"]
  })
}

test "a clock goes back over one that ran out" {
  with_morning(() => {
    expect ask_before(9h, "her", "READ acme") == [acme_line_1, "OK"]
    wait_until(9h + 31m)
    expect receive("her") == ["* EXPIRED acme"]
    expect ask_before(9h + 35m, "her", "READ acme\nSPENT acme 20m")
      == [acme_line_1, "OK", "OK 0:20:00"]
    expect ask_after(9h + 36m, "her", "SAY acme done") == ["OK 2"]
    expect charges()
      == ["CHARGE acme 2027-01-08T09:15:00Z attended=0:21:00 billed=0:21:00 read=1-1 reply=2"]
  })
}

test "two lost clocks share their time if she puts both back before she replies" {
  with_morning(() => {
    both_lines: List<Text> = [acme_line_1, "OK", bolt_line_1, "OK"]
    expect ask_before(9h, "her", "READ acme\nREAD bolt") == both_lines
    wait_until(9h + 9m)
    _ = sign_her_in_again()
    expect ask_before(9h + 10m, "her", "READ acme\nREAD bolt\nSPENT acme 10m\nSPENT bolt 10m")
      == both_lines + ["OK 0:10:00", "OK 0:10:00"]
    expect ask_after(9h + 12m, "her", "SAY acme done\nSAY bolt done") == ["OK 2", "OK 2"]
    expect charges() == [
      "CHARGE acme 2027-01-08T09:00:00Z attended=0:12:00 billed=0:06:00 read=1-1 reply=2",
      "CHARGE bolt 2027-01-08T09:00:00Z attended=0:12:00 billed=0:06:00 read=1-1 reply=2",
    ]
  })
}

test "minutes that she puts back are shared with a job" {
  with_morning(() => {
    expect ask_before(9h, "her", "WORK bolt 1h on it") == ["OK 2"]
    expect ask_before(9h + 20m, "her", "READ acme\nSPENT acme 10m").last() == "OK 0:10:00"
    expect ask_after(9h + 30m, "her", "SAY acme any luck?") == ["OK 2"]
    expect ask_after(9h + 40m, "her", "SAY bolt done") == ["OK 3"]
    expect charges() == [
      "CHARGE acme 2027-01-08T09:10:00Z attended=0:20:00 billed=0:10:00 read=1-1 reply=2",
      "CHARGE bolt 2027-01-08T09:00:00Z attended=0:40:00 billed=0:30:00 work=2 reply=3",
    ]
  })
}

test "a clock that she moved back runs out that much sooner, and can be skipped" {
  with_morning(() => {
    expect ask_before(9h + 20m, "her", "READ acme\nSPENT acme 20m").last() == "OK 0:20:00"
    skips = each(false, true)
    if skips { expect ask_after(9h + 25m, "her", "SKIP acme") == ["OK"] }
    wait_until(9h + 30m - 2s)
    expect receive("her").is_empty()
    wait_until(9h + 30m + 9s)
    notices: List<Text> = if skips { [] } else { ["* EXPIRED acme"] }
    expect receive("her") == notices

    wait_until(9h + 31m)
    expect_refused("her", "SPENT acme 5m", "no_clock")
    expect send("her", "SAY acme done") == ["OK 2"]
    expect charges().is_empty()
  })
}

test "a clock that goes back over midnight is charged on the earlier day" {
  with_morning(() => {
    move_clock(15h)
    expect ask_before(9h + 5m, "her", "READ acme\nSPENT acme 10m").last() == "OK 0:10:00"
    expect ask_after(9h + 10m, "her", "SAY acme any luck?") == ["OK 2"]
    expect ask_dated("acme", "TIMESHEET 2027-01-08 2027-01-08") == [
      "CHARGE acme 2027-01-08T23:55:00Z attended=0:15:00 billed=0:15:00 read=1-1 reply=2",
      "OK 0:15:00",
    ]
    expect ask("acme", "TIMESHEET 2027-01-09 2027-01-09") == ["OK 0:00:00"]
  })
}

test "a refused SPENT leaves a clock or a job as it was" {
  with_morning(() => {
    expect ask_before(9h, "her", "READ acme") == [acme_line_1, "OK"]
    wait_until(9h + 1m)
    for words in ["acme 0s", "acme -5m", "acme 30m", "acme 1500ms", "cove soon", "cove 1000001h"] {
      expect_refused("her", "SPENT {words}", "bad_amount")
    }

    expect_refused("her", "SPENT Acme 5m", "bad_name")
    expect_refused("her", "SPENT cove 5m", "missing")
    expect_refused("her", "SPENT bolt 5m", "no_clock")
    expect_refused("acme", "SPENT acme 5m", "unknown")
    expect ask_after(9h + 2m, "her", "SAY acme any luck?") == ["OK 2"]

    expect ask_before(9h + 10m, "her", "WORK bolt 1h on it") == ["OK 2"]
    expect_refused("her", "SPENT bolt 5m", "no_clock")
    expect ask_after(9h + 15m, "her", "SAY bolt done") == ["OK 3"]
    expect charges() == [
      "CHARGE acme 2027-01-08T09:00:00Z attended=0:02:00 billed=0:02:00 read=1-1 reply=2",
      "CHARGE bolt 2027-01-08T09:10:00Z attended=0:05:00 billed=0:05:00 work=2 reply=3",
    ]
    expect ask("her", "HELP").any(row => row.starts_with("HELP SPENT client amount: "))
  })
}

test "SPENT takes anything less than --attention, saves no line and reads none" {
  with_server(flags: ["--attention", "45m"], () => {
    _ = connect_client("acme")
    _ = send("acme", "SAY question")
    expect ask_before(8h + 50m, "her", "READ acme").last() == "OK"
    _ = send("acme", "SAY any news?")
    expect_refused("her", "SPENT acme 45m", "bad_amount")
    expect ask("her", "SPENT acme 44m59s\nHISTORY acme 1 9")
      == ["OK 0:44:59", "LINE acme 1 TIME client question", "OK"]
    expect ask("her", "CLIENTS")[0].contains(" unread=1 in-hand=1 ")
    expect receive("acme").is_empty()
  })
}

test "a clock doesn't go back into a wait for the client" {
  with_morning(() => {
    expect ask_after(9h, "her", "SAY acme which branch?") == ["OK 2"]
    wait_until(9h + 10m - margin)
    expect ask("acme", "SAY main") == ["OK 3"]
    wait_until(9h + 12m)
    expect ask("acme", "SAY any news?") == ["OK 4"]
    expect ask_after(9h + 15m, "her", "READ acme\nSPENT acme 20m").last() == "OK 0:05:00"
    expect ask_after(9h + 16m, "her", "SAY acme done") == ["OK 5"]
    expect charges()
      == ["CHARGE acme 2027-01-08T09:10:00Z attended=0:06:00 billed=0:06:00 read=1-4 reply=5"]
  })
}

test "a clock doesn't go back into a wait that she skipped" {
  with_morning(writers: [], () => {
    expect ask_after(9h, "her", "SAY acme log?") == ["OK 1"]
    expect ask_before(9h + 1m, "acme", "SAY line 2") == ["OK 2"]
    expect ask_after(9h + 1m, "her", "READ acme\nSKIP acme").last() == "OK"
    expect ask_before(9h + 25m, "acme", "SAY line 3") == ["OK 3"]
    expect ask_after(9h + 27m, "her", "READ acme\nSPENT acme 20m").last() == "OK 0:02:00"
    expect ask_after(9h + 30m, "her", "SAY acme done") == ["OK 4"]
    expect charges()
      == ["CHARGE acme 2027-01-08T09:25:00Z attended=0:05:00 billed=0:05:00 read=3-3 reply=4"]
  })
}

test "a clock doesn't go back before a client's first line, even if the date has been set since" {
  with_morning(writers: [], () => {
    expect ask_before(9h, "acme", "SAY line 1") == ["OK 1"]
    (shift, hour) = each((0h, "09"), (-1h, "08"), (1h, "10"))
    move_clock(shift)
    expect ask_after(9h + 2m, "her", "READ acme\nSPENT acme 20m").last() == "OK 0:02:00"
    expect ask_after(9h + 3m, "her", "SAY acme done") == ["OK 2"]
    expect charges()
      == ["CHARGE acme 2027-01-08T{hour}:00:00Z attended=0:03:00 billed=0:03:00 read=1-1 reply=2"]
  })
}

test "a clock goes back to the oldest line in hand, even past a skip and a sign-in" {
  with_morning(writers: [], () => {
    expect ask_before(9h, "acme", "SAY line 1") == ["OK 1"]
    expect ask_after(9h, "her", "READ acme").last() == "OK"
    expect ask_before(9h + 5m, "acme", "SAY line 2") == ["OK 2"]
    expect ask_after(9h + 10m, "her", "SKIP acme") == ["OK"]
    expect ask_after(9h + 12m, "her", "READ acme").last() == "OK"
    wait_until(9h + 13m)
    _ = sign_her_in_again()
    expect ask_before(9h + 14m, "acme", "SAY line 3") == ["OK 3"]
    expect ask_after(9h + 15m, "her", "READ acme\nSPENT acme 20m").last() == "OK 0:10:00"
    expect ask_after(9h + 16m, "her", "SAY acme done") == ["OK 4"]
    expect charges()
      == ["CHARGE acme 2027-01-08T09:05:00Z attended=0:11:00 billed=0:11:00 read=2-3 reply=4"]
  })
}

test "a clock doesn't go back into a job that was dropped or ran out" {
  with_morning(() => {
    drops = each(false, true)
    expect ask_before(9h, "her", "WORK acme {if drops { "1h" } else { "1m" }} on it") == ["OK 2"]
    expect ask("acme", "SAY thanks") == ["OK 3"]
    if drops { expect ask_before(9h + 31m, "her", "DROP acme") == ["OK"] }
    expect ask_after(9h + 35m, "her", "READ acme\nSPENT acme 20m").last() == "OK 0:04:00"
    expect ask_after(9h + 36m, "her", "SAY acme done") == ["OK 4"]
    expect charges()
      == ["CHARGE acme 2027-01-08T09:31:00Z attended=0:05:00 billed=0:05:00 read=1-3 reply=4"]
  })
}

test "a clock goes back over a finished charge, but gets none of its seconds, even if it's waived" {
  with_morning(() => {
    expect ask_before(9h + 5m, "her", "READ bolt") == [bolt_line_1, "OK"]
    expect ask_after(9h + 10m, "her", "SAY bolt any luck?") == ["OK 2"]
    if each(false, true) {
      expect ask_after(9h + 11m, "her", "WAIVE bolt 2") == ["OK 10:00:00"]
    }

    expect ask_before(9h + 19m, "her", "READ acme\nSPENT acme 19m").last() == "OK 0:19:00"
    expect ask_after(9h + 20m, "her", "SAY acme any luck?") == ["OK 2"]
    expect charges() == [
      "CHARGE acme 2027-01-08T09:00:00Z attended=0:20:00 billed=0:15:00 read=1-1 reply=2",
      "CHARGE bolt 2027-01-08T09:05:00Z attended=0:05:00 billed=0:05:00 read=1-1 reply=2",
    ]
  })
}

test "minutes that she puts back are shared with a charge that's held up" {
  with_morning(() => {
    expect ask_before(9h, "her", "READ bolt") == [bolt_line_1, "OK"]
    expect ask_before(9h + 15m, "her", "READ acme") == [acme_line_1, "OK"]
    expect ask_after(9h + 16m, "her", "SAY bolt any luck?") == ["OK 2"]
    expect ask_before(9h + 18m, "her", "SPENT acme 12m") == ["OK 0:12:00"]
    expect ask_after(9h + 20m, "her", "SAY acme any luck?") == ["OK 2"]
    expect charges() == [
      "CHARGE acme 2027-01-08T09:06:00Z attended=0:14:00 billed=0:09:00 read=1-1 reply=2",
      "CHARGE bolt 2027-01-08T09:00:00Z attended=0:16:00 billed=0:11:00 read=1-1 reply=2",
    ]
  })
}

test "a clock goes back the same if the clients write just then" {
  with_two_questions(() => {
    expect ask_before(8h + 10m, "her", "READ acme").last() == "OK"
    lines = [("acme", "SAY any news?"), ("bolt", "SAY hello"), ("her", "SPENT acme 5m")]
    seen = simulate(only: [], () => tasks.map(lines, ((who, line)) => ask(who, line)))
    expect seen.join([]) == ["OK 2", "OK 2", "OK 0:05:00"]
  })
}

test "a stretch that she moved back keeps its minutes if it's held up through a restart" {
  with_morning(() => {
    expect ask_before(9h + 10m, "her", "READ bolt\nSPENT bolt 5m\nREAD acme\nSPENT acme 10m").last()
      == "OK 0:10:00"
    expect ask_after(9h + 11m, "her", "SAY acme any luck?") == ["OK 2"]
    expect charges().is_empty()
    restart(each(Stop.all), meanwhile: () => wait(1m))
    _ = sign_her_in_again()
    expect charges()
      == ["CHARGE acme 2027-01-08T09:00:00Z attended=0:11:00 billed=0:11:00 read=1-1 reply=2"]
  })
}

test "a clock goes back to a restart, and not into the outage" {
  with_morning(() => {
    expect ask_after(9h, "her", "SAY acme which branch?") == ["OK 2"]
    wait_until(9h + 20m)
    expect ask("acme", "SAY main") == ["OK 3"]
    restart(each(Stop.all), meanwhile: () => wait_until(9h + 30m))
    wait_until(9h + 35m)
    _ = sign_her_in_again()
    expect ask_after(9h + 36m + 500ms, "her", "READ acme\nSPENT acme 15m").last() == "OK 0:06:00"
  })
}
