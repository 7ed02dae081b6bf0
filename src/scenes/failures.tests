// Failing disks, crashes and clients who stop reading.
import server/scenarios { set_disk_fault, wait }
import ../main {
  all_days, ask, ask_after, ask_before, her_token, receive, send, storage_failed, with_two_clients,
  with_two_questions,
}

with scenarios

test "whatever fails, a reply and its charge are saved together, and a confirmed one is kept" {
  set_time_limit(120s)
  with_two_questions(() => {
    expect ask_before(8h + 10s, "her", "READ acme").last() == "OK"
    wait(10s)
    reply = simulate(() => ask("her", "SAY acme done"))

    _ = send("later", "LOGIN {her_token}")
    was_saved = ask("later", "HISTORY acme 2 2") == ["LINE acme 2 TIME freelancer done", "OK"]
    expect was_saved or reply != ["OK 2"]

    rows = ask("later", "TIMESHEET {all_days} acme")
    expect rows.count(row => row.starts_with("CHARGE ")) == if was_saved { 1 } else { 0 }
    total = rows[rows.size - 1].trim_prefix("OK ")
    expect ask("later", "CLIENTS")[0].starts_with("CLIENT acme prepaid=1:00:00 billed={total} ")
  })
}

test "whatever fails, a WORK line, its job and the charge that it ends are saved together" {
  set_time_limit(120s)
  with_two_questions(() => {
    expect ask_before(8h + 10s, "her", "WORK acme 5s on it") == ["OK 2"]
    wait(10s)
    reply = simulate(() => ask("her", "WORK acme 7s nearly there"))

    _ = send("later", "LOGIN {her_token}")
    was_saved =
      ask("later", "HISTORY acme 3 3") == ["LINE acme 3 TIME work=0:00:07 nearly there", "OK"]
    expect was_saved or reply != ["OK 3"]

    wait(10s)
    _ = ask("later", "SAY acme done")
    rows: List<Text> = [
      "CHARGE acme TIME attended=0:00:05 billed=0:00:05 work=2 reply=3",
      "CHARGE acme TIME attended=0:00:07 billed=0:00:07 work=3 reply=4",
    ]
    expect ask("later", "TIMESHEET {all_days}").filter(row => row.starts_with("CHARGE "))
      == rows.first_items(if was_saved { 2 } else { 1 })
  })
}

test "whatever fails, a confirmed payment is kept, and none is made twice" {
  set_time_limit(120s)
  with_two_questions(() => {
    reply = simulate(() => ask("her", "CREDIT acme 2h"))

    _ = send("later", "LOGIN {her_token}")
    prepaid = ask("later", "CLIENTS")[..2].map(row => "{row.split(' ').list()[2]}")
    was_saved = prepaid[0] == "prepaid=3:00:00"
    expect was_saved or (prepaid[0] == "prepaid=1:00:00" and reply != ["OK 3:00:00"])
    expect prepaid[1] == "prepaid=1:00:00"
  })
}

test "whatever fails, a confirmed waiver is kept, and asking again gives back no more" {
  set_time_limit(120s)
  with_two_questions(() => {
    expect ask_before(8h + 10s, "her", "READ acme").last() == "OK"
    expect ask_after(8h + 20s, "her", "SAY acme done") == ["OK 2"]
    reply = simulate(() => ask("her", "WAIVE acme 2"))

    _ = send("later", "LOGIN {her_token}")
    waiver = "WAIVED acme TIME returned=0:00:10 reply=2"
    rows = ask("later", "TIMESHEET {all_days} acme")
    expect rows.has(waiver) or reply != ["OK 1:00:00"]
    billed = if rows.has(waiver) { "0:00:00" } else { "0:00:10" }
    expect ask("later", "CLIENTS")[0].starts_with("CLIENT acme prepaid=1:00:00 billed={billed} ")

    expect ask("later", "WAIVE acme 2\nTIMESHEET {all_days} acme")
      == ["OK 1:00:00", rows[0], waiver, "TOTAL acme 0:00:00", "OK 0:00:00"]
  })
}

test "whatever fails, a client's confirmed line is kept, and she's told of it" {
  set_time_limit(120s)
  with_two_clients(() => {
    reply = simulate(() => ask("acme", "SAY hello"))

    greeting = send("later", "LOGIN {her_token}")
    rows = ask("later", "READ acme")
    was_saved = rows == ["LINE acme 1 TIME client hello", "OK"]
    expect was_saved or (rows == ["OK"] and reply != ["OK 1"])
    expect greeting.has("* WAITING acme 1") == was_saved
  })
}

test "a line that can't be saved is neither confirmed nor relayed" {
  with_two_clients(() => {
    set_disk_fault(:full)
    expect send("acme", "SAY hello") == [storage_failed]
    set_disk_fault(:ok)
    expect send("her", "READ acme") == ["OK"]
  })
}

test "a client who stops reading holds nobody up, and loses nothing" {
  with_two_clients(() => {
    for number in 1..=40 {
      expect ask("her", "SAY acme {"x".repeat(4_096)}") == ["OK {number}"]
    }

    _ = send("her", "SAY bolt hello")
    expect receive("bolt") == ["* LINE bolt 1 TIME freelancer hello"]
    expect receive("acme").size == 40
  })
}
