// What's sent without being asked for.
import server/scenarios { set_disk_fault, wait }
import ../main {
  acme_clock, acme_line_1, ask_before, bolt_line_1, expect_refused, her_token, margin, receive,
  send, wait_until, with_morning, with_two_clients, with_two_questions,
}

with scenarios

test "she's told who is waiting, but not what they said, and again when she comes back" {
  with_two_clients(() => {
    _ = send("acme", "SAY one")
    _ = send("bolt", "SAY two")
    _ = send("acme", "SAY three")
    expect receive("her") == ["* WAITING acme 1", "* WAITING bolt 1", "* WAITING acme 2"]
    expect send("her", "READ bolt") == ["LINE bolt 1 TIME client two", "OK"]

    // That reply may never have reached her, so bolt is still waiting.
    expect send("phone", "LOGIN {her_token}")
      == ["OK freelancer maya", "* WAITING acme 2", "* WAITING bolt 1"]
  })
}

test "a charge is announced to her and to its client, and to nobody else" {
  with_two_questions(() => {
    expect ask_before(8h + 1m, "her", "READ acme").last() == "OK"
    wait_until(8h + 2m + margin)
    expect send("her", "SAY acme done") == ["OK 2", "* BALANCE acme 0:59:00"]
    expect receive("acme") == ["* LINE acme 2 TIME freelancer done", "* BALANCE acme 0:59:00"]
    expect receive("bolt").is_empty()
  })
}

test "she's told once that a clock has run out, and no client is" {
  with_morning(() => {
    expect ask_before(9h, "her", "READ acme\nREAD bolt") == [acme_line_1, "OK", bolt_line_1, "OK"]
    wait_until(9h + 5m)
    expect send("her", "SKIP bolt") == ["OK"]
    expect_refused("her", "DROP acme", "no_job")
    expect acme_clock() == "running"
    wait_until(9h + 30m - 2s)
    expect receive("her").is_empty()
    wait_until(9h + 30m + 9s)
    expect receive("her") == ["* EXPIRED acme"]

    wait(1h)
    for who in ["her", "acme", "bolt"] { expect receive(who).is_empty() }
    expect send("phone", "LOGIN {her_token}") == ["OK freelancer maya", "* WAITING acme 1"]
  })
}

test "she's told that a clock has run out even if her own command finds it first" {
  with_morning(() => {
    expect ask_before(9h + 1s, "her", "READ acme") == [acme_line_1, "OK"]
    wait_until(9h + 30m + 2s)
    rows = send("her", each("SAY acme done", "READ acme", "SKIP acme", "CREDIT bolt 1h"))
    expect rows.last() == "* EXPIRED acme" and rows.count(row => row.starts_with("* ")) == 1
    wait(1m)
    expect receive("her").is_empty()
  })
}

test "a read's clock shows as stopped from the very second, even while saves fail" {
  with_morning(() => {
    expect ask_before(9h + 1s, "her", "READ acme") == [acme_line_1, "OK"]
    if each(false, true) { set_disk_fault(:full, optional: true) }
    wait_until(9h + 30m)
    expect send("her", "CLIENTS")[0].ends_with(" in-hand=1 clock=running")
    wait_until(9h + 30m + 2s)
    rows = send("her", "CLIENTS")
    expect rows.any(row => row.ends_with(" in-hand=1 clock=stopped"))

    set_disk_fault(:ok)
    wait(1m)
    expect (rows + receive("her")).filter(row => row.starts_with("* ")) == ["* EXPIRED acme"]
  })
}
