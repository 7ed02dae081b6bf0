// Charges that she gives back.
import server/scenarios { move_clock }
import ../main {
  acme_line_1, all_days, ask, ask_after, ask_before, ask_dated, balances, bolt_line_1,
  expect_refused, no_charge, receive, restart, send, sign_her_in_again, wait_until, with_morning,
}

with scenarios

test "a waived charge stays on its own day's timesheet, and is given back once" {
  with_morning(() => {
    expect ask_before(9h, "her", "READ acme") == [acme_line_1, "OK"]
    expect ask_after(9h + 20m, "her", "SAY acme any luck?") == ["OK 2"]
    expect receive("acme").last() == "* BALANCE acme 9:40:00"

    wait_until(9h + 21m)
    move_clock(24h + 39m)
    expect send("her", "WAIVE acme 2") == ["OK 10:00:00", "* BALANCE acme 10:00:00"]
    expect receive("acme") == ["* BALANCE acme 10:00:00"]
    expect ask("her", "CLIENTS")[0]
      .starts_with("CLIENT acme prepaid=10:00:00 billed=0:00:00 left=10:00:00 ")
    expect ask("her", "TIMESHEET 2027-01-09 2027-01-09 acme")
      == ["TOTAL acme 0:00:00", "OK 0:00:00"]

    rows: List<Text> = [
      "CHARGE acme 2027-01-08T09:00:00Z attended=0:20:00 billed=0:20:00 read=1-1 reply=2",
      "WAIVED acme 2027-01-09T10:00:00Z returned=0:20:00 reply=2",
    ]
    hers = rows + ["TOTAL acme 0:00:00", "OK 0:00:00"]
    expect ask_dated("acme", "TIMESHEET 2027-01-08 2027-01-08") == rows + ["OK 0:00:00"]
    expect ask_dated("her", "TIMESHEET 2027-01-08 2027-01-08 acme") == hers

    restart(:kill)
    _ = sign_her_in_again()
    expect send("her", "WAIVE acme 2") == ["OK 10:00:00"]
    expect ask_dated("her", "TIMESHEET 2027-01-08 2027-01-08 acme") == hers
  })
}

test "waived seconds don't go to a client who shared the stretch" {
  with_morning(() => {
    expect ask_before(9h, "her", "READ acme\nREAD bolt") == [acme_line_1, "OK", bolt_line_1, "OK"]
    expect ask_after(9h + 10m, "her", "SAY acme any luck?\nSAY bolt any luck?") == ["OK 2", "OK 2"]
    expect balances() == ["OK 9:55:00", "OK 9:55:00"]

    expect ask("her", "WAIVE acme 2") == ["OK 10:00:00"]
    expect receive("bolt").is_empty()
    expect balances() == ["OK 10:00:00", "OK 9:55:00"]
    expect ask("her", "TIMESHEET {all_days}").last() == "OK 0:05:00"
    expect ask("bolt", "TIMESHEET {all_days}")
      == ["CHARGE bolt TIME attended=0:10:00 billed=0:05:00 read=1-1 reply=2", "OK 0:05:00"]
  })
}

test "only she can waive, and only a charge that's on that client's timesheet" {
  with_morning(() => {
    expect ask_before(9h, "her", "READ acme\nREAD bolt") == [acme_line_1, "OK", bolt_line_1, "OK"]
    expect ask_after(9h + 10m, "her", "SAY acme any luck?") == ["OK 2"]
    expect send("her", "WAIVE acme 2") == [no_charge]
    expect send("her", "SKIP bolt") == ["OK", "* BALANCE acme 9:50:00"]

    for words in ["acme 0", "acme 1", "acme -2", "acme x", "acme {"9".repeat(30)}", "bolt 2"] {
      expect send("her", "WAIVE {words}") == [no_charge]
    }

    for words in ["cove 2", "cove x"] {
      expect send("her", "WAIVE {words}") == ["ERR missing no client has that name"]
    }

    expect ask("acme", "WAIVE acme 2") == ["ERR unknown that isn't a command, try HELP"]
    expect ask("her", "HELP").any(row => row.starts_with("HELP WAIVE client number: "))
    expect ask("her", "WAIVE acme 2") == ["OK 10:00:00"]
  })
}

test "WAIVE reads its name and number as other commands do" {
  with_morning(() => {
    expect ask_before(9h, "her", "READ acme") == [acme_line_1, "OK"]
    expect ask_after(9h + 10m, "her", "SAY acme done") == ["OK 2"]
    expect_refused("her", "WAIVE Acme 2", "bad_name")
    expect ask("her", "WAIVE acme 02") == ["OK 10:00:00"]
  })
}

test "a charge can be waived as soon as the clock that held it up has run out" {
  with_morning(() => {
    expect ask_before(9h + 1s, "her", "READ acme\nREAD bolt")
      == [acme_line_1, "OK", bolt_line_1, "OK"]
    expect ask_after(9h + 10m, "her", "SAY acme any luck?") == ["OK 2"]
    wait_until(9h + 30m + 2s)
    expect ask("her", "WAIVE acme 2") == ["OK 10:00:00"]
  })
}

test "waiving a charge of no seconds adds its row, and sends no notice" {
  with_morning(() => {
    expect ask_before(9h, "her", "READ acme\nREAD bolt") == [acme_line_1, "OK", bolt_line_1, "OK"]
    expect ask_after(9h + 1s, "her", "SAY acme any luck?\nSAY bolt any luck?") == ["OK 2", "OK 2"]
    expect balances() == ["OK 9:59:59", "OK 10:00:00"]
    expect send("her", "WAIVE bolt 2") == ["OK 10:00:00"]
    expect send("bolt", "TIMESHEET {all_days}") == [
      "CHARGE bolt TIME attended=0:00:01 billed=0:00:00 read=1-1 reply=2",
      "WAIVED bolt TIME returned=0:00:00 reply=2",
      "OK 0:00:00",
    ]
  })
}
