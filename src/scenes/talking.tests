// Sending and reading lines.
import tasks
import server/scenarios { close, wait, write_bytes }
import ../main {
  acme_line_1, add_client, ask, ask_after, ask_before, connect_client, exchange, expect_refused,
  receive, send, sign_her_in_again, with_morning, with_server, with_two_clients,
}

with scenarios

test "a line goes to the one person that it's meant for" {
  with_two_clients(() => {
    _ = connect_client("acme-2")
    expect send("acme", "SAY the build is red") == ["OK 1"]
    expect send("acme-2", "SAY bolt are you there?") == ["OK 1"]
    expect ask("her", "READ acme") == ["LINE acme 1 TIME client the build is red", "OK"]
    expect ask("her", "SAY acme which branch?") == ["OK 2"]
    expect receive("acme") == ["* LINE acme 2 TIME freelancer which branch?"]
    expect receive("bolt").is_empty() and receive("acme-2").is_empty()
  })
}

test "she can read a line again until she answers or skips it" {
  with_two_clients(() => {
    _ = send("acme", "SAY thanks")
    for _ in 0..2 {
      expect ask("her", "READ acme") == ["LINE acme 1 TIME client thanks", "OK"]
    }

    _ = send("her", each("SKIP acme", "SAY acme any time"))
    expect ask("her", "READ acme") == ["OK"]
  })
}

test "a line that she had in hand is unread once she signs in again" {
  with_morning(() => {
    expect ask_before(9h, "her", "READ acme") == [acme_line_1, "OK"]
    _ = sign_her_in_again()
    expect ask("her", "CLIENTS")[0].ends_with(" unread=1 in-hand=0 clock=stopped")
    expect ask("her", "HISTORY acme 1 1\nSKIP acme") == ["OK", "OK"]

    expect ask_after(9h + 1m, "her", "SAY acme any luck?") == ["OK 2"]
    expect ask("her", "READ acme") == ["LINE acme 1 TIME client hold on", "OK"]
    expect ask("her", "CLIENTS")[0].ends_with(" left=10:00:00 unread=0 in-hand=1 clock=stopped")
    expect ask("her", "SKIP acme\nREAD acme") == ["OK", "OK"]
  })
}

test "a client who was away gets what she said since they last wrote" {
  with_server(() => {
    token = connect_client("acme")
    _ = send("her", "SAY acme welcome")
    _ = send("acme", "SAY back soon")
    close("acme")
    _ = send("her", "SAY acme it's done")
    expect send("acme", "LOGIN {token}")
      == ["OK client acme", "* LINE acme 3 TIME freelancer it's done"]
  })
}

test "when everyone talks at once, each conversation keeps its own lines" {
  with_two_clients(() => {
    lines = [
      ("acme", "SAY from acme"),
      ("bolt", "SAY from bolt"),
      ("her", "SAY acme to acme\nSAY bolt to bolt"),
    ]
    seen =
      simulate(only: [], () => tasks.map(lines, ((who, line)) => send(who, line) + receive(who)))
    for i, name in ["acme", "bolt"] {
      (theirs, hers) = if seen[i].has("OK 1") { (1, 2) } else { (2, 1) }
      expect seen[i].sorted() == ["* LINE {name} {hers} TIME freelancer to {name}", "OK {theirs}"]
      expect ask("her", "READ {name}") == ["LINE {name} {theirs} TIME client from {name}", "OK"]
    }
  })
}

// ## Long and broken lines

test "a mark of text direction is refused, and a line may end in a carriage return" {
  with_morning(() => {
    expect_refused("acme", "SAY hi\u{200F}", "bad_text")
    expect exchange("acme", "SAY hi\r\n") == ["OK 2"]

    // Splitting the reply into rows would hide a carriage return.
    expect write_bytes("acme", "HISTORY 2 2\n", 1s).bytes().ends_with(" client hi\nOK\n")
  })
}

test "no part of a line that's too long is run" {
  with_server(() => {
    expect send("her", " ".repeat(8_192) + "ADD acme") == ["ERR too_long that line is too long"]
    expect add_client("acme").size == 32
  })
}

test "a line that's cut off isn't relayed" {
  with_two_clients(() => {
    _ = exchange("acme", "SAY delete everything")
    close("acme")
    wait(1s)
    expect send("her", "READ acme") == ["OK"]
  })
}

type LineSize = Int where 5 <= it <= 30_000

fn expect_news_during_line(size: LineSize, cut: Size) {
  line = "SAY ".repeat(size)[..size]  // Its tail would pass for a request, too.
  expected = match size {
    5..=4_100 => "OK 2"
    4_101..=8_192 =>
      "ERR bad_text a message is 1 to 4096 bytes of UTF-8, with no control characters"
    else => "ERR too_long that line is too long"
  }

  with_two_clients(() => {
    expect exchange("acme", line[..cut]).is_empty()
    _ = send("her", "SAY acme hello")
    expect receive("acme") == ["* LINE acme 1 TIME freelancer hello"]
    expect send("acme", "{line[cut..]}\nBALANCE") == [expected, "OK 0:00:00"]
  })
}

test "news arrives partway through any line, which then gets one reply" (size: LineSize, cut: u16) {
  expect_news_during_line(size, cut % (size + 1))
}

test "news arrives just before the end of a line at each limit" {
  size = each(4_100, 8_192, 16_384) + each(0, 1)
  expect_news_during_line(size, cut: size)
}
