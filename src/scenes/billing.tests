// What a `READ` and a reply cost.
import server/scenarios { move_clock, wait }
import ../main {
  acme_line_1, all_days, ask, ask_after, ask_before, ask_dated, balances, connect_client,
  expect_refused, restart, send, sign_her_in_again, with_morning, with_server, with_two_clients,
  with_two_questions,
}

with scenarios

test "overlapping minutes are split, and waiting is free" {
  with_two_questions(() => {
    expect ask_before(8h + 1m, "her", "READ acme").last() == "OK"
    expect ask_before(8h + 2m, "her", "READ bolt").last() == "OK"
    expect ask_after(8h + 4m, "her", "SAY acme which branch?") == ["OK 2"]
    expect ask_after(8h + 7m, "her", "SAY bolt done") == ["OK 2"]
    expect ask_before(8h + 8m, "her", "READ acme").last() == "OK"
    expect ask_after(8h + 9m, "her", "SAY acme are you there?") == ["OK 3"]
    expect balances() == ["OK 0:58:00", "OK 0:56:00"]
  })
}

test "a wait that the client asked for is billed, unless she skips their line" {
  with_two_clients(() => {
    _ = send("acme", "SAY hold on, fetching the log")
    expect ask_before(8h + 1m, "her", "READ acme").last() == "OK"
    skips = each(false, true)
    if skips { expect ask_after(8h + 5m, "her", "SKIP acme") == ["OK"] }
    expect ask_after(8h + 6m, "her", "SAY acme any luck?") == ["OK 2"]
    expect ask("acme", "BALANCE") == [if skips { "OK 0:00:00" } else { "OK -0:05:00" }]
  })
}

test "a line that she never answers is free, and the other client pays for the overlap" {
  with_two_questions(() => {
    expect ask_before(8h + 30s, "her", "READ acme").last() == "OK"
    expect ask_before(8h + 1m, "her", "READ bolt").last() == "OK"
    expect ask_after(8h + 3m, "her", "SAY bolt done") == ["OK 2"]
    expect balances() == ["OK 1:00:00", "OK 1:00:00"]
    wait(30m)
    expect balances() == ["OK 1:00:00", "OK 0:58:00"]
  })
}

test "a reply is billed for 30 minutes after a read, or for as long as --attention says" {
  (flags, limit): (List<Str>, Duration) = each(([], 30m), (["--attention", "5m"], 5m))
  is_late = each(false, true)
  with_server(flags, () => {
    _ = connect_client("acme")
    _ = send("acme", "SAY question")
    expect ask_before(8h + 10s, "her", "READ acme").last() == "OK"
    replied_at = 8h + 10s + limit - if is_late { 0s } else { 1m }
    expect ask_after(replied_at, "her", "SAY acme done") == ["OK 2"]
    minutes = (limit.seconds() / 60 - 1).zero_pad(2)
    expect ask("acme", "BALANCE") == [if is_late { "OK 0:00:00" } else { "OK -0:{minutes}:00" }]
  })
}

test "looking again lets a clock run out, and then starts another" {
  with_morning(() => {
    for read_at in [9h, 9h + 20m, 9h + 40m] {
      expect ask_before(read_at, "her", "READ acme") == [acme_line_1, "OK"]
    }

    expect ask_after(9h + 45m, "her", "SAY acme any luck?") == ["OK 2"]
    expect ask_dated("her", "TIMESHEET {all_days} acme") == [
      "CHARGE acme 2027-01-08T09:40:00Z attended=0:05:00 billed=0:05:00 read=1-1 reply=2",
      "TOTAL acme 0:05:00",
      "OK 0:05:00",
    ]
  })
}

test "the meter carries on after a restart, and bills no second again" {
  with_two_questions(() => {
    expect ask_before(8h + 1m, "her", "READ acme").last() == "OK"
    expect ask_after(8h + 3m, "her", "SAY acme done") == ["OK 2"]
    restart(:power_loss, meanwhile: () => move_clock(each(-1h, 1h)))
    _ = sign_her_in_again()
    _ = ask("her", "READ bolt")
    wait(61s)
    _ = ask("her", "SAY bolt done")
    expect ask("her", "TIMESHEET {all_days}").filter(row => not row.starts_with("CHARGE "))
      == ["TOTAL acme 0:02:00", "TOTAL bolt 0:01:00", "OK 0:03:00"]
  })
}

test "setting the date doesn't change a bill" {
  with_two_questions(() => {
    expect ask_before(8h + 1m, "her", "READ acme").last() == "OK"
    move_clock(each(-1h, 10m, 24h * 365 * 80))
    expect ask_after(8h + 2m, "her", "SAY acme done") == ["OK 2"]
    expect balances() == ["OK 0:59:00", "OK 1:00:00"]
  })
}

test "an outage is free, and a stretch that was finished before it is still billed" {
  with_two_questions(() => {
    expect ask_before(8h + 30s, "her", "READ acme").last() == "OK"
    expect ask_before(8h + 1m, "her", "READ bolt").last() == "OK"
    expect ask_after(8h + 2m, "her", "SAY bolt done") == ["OK 2"]
    restart(:power_loss, meanwhile: () => wait(5m))
    _ = sign_her_in_again()
    wait(1m)
    expect ask("her", "SAY acme sorry\nCLIENTS") == [
      "OK 2",
      "CLIENT acme prepaid=1:00:00 billed=0:00:00 left=1:00:00 unread=1 in-hand=0 clock=stopped",
      "CLIENT bolt prepaid=1:00:00 billed=0:01:00 left=0:59:00 unread=0 in-hand=0 clock=stopped",
      "OK",
    ]
  })
}

test "a client can prepay a million hours, and no more" {
  with_morning(() => {
    expect ask("her", "CREDIT bolt 999990h") == ["OK 1000000:00:00"]
    expect_refused("her", "CREDIT bolt 1s", "range")
  })
}

test "a client can go into debt and still talk" {
  with_two_questions(() => {
    expect ask("her", "CREDIT acme -61m")[0].starts_with("ERR range ")
    expect ask("her", "CREDIT acme -59m") == ["OK 0:01:00"]
    expect ask_before(8h + 1m, "her", "READ acme").last() == "OK"
    expect ask_after(8h + 4m, "her", "SAY acme done") == ["OK 2"]
    expect ask("acme", "BALANCE\nSAY I'll top up") == ["OK -0:02:00", "OK 3"]
  })
}
