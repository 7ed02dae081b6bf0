// Signing in, tokens, and the limits on connections.
import server/scenarios { close, send_sigterm, set_disk_fault, wait, write_bytes }
import ../main {
  add_client, ask, connect_client, exchange, expect_refused, her_token, receive, restart, send,
  sign_her_in_again, with_server, with_two_clients,
}

with scenarios

test "a stranger is turned away, and their later lines aren't run" {
  with_server(() => {
    reply = write_bytes("guess", "LOGIN secret\nADD acme\n", 1s)
    expect reply.bytes() == "BYE wrong token\n" and reply.is_closed()
    expect send("blank", "LOGIN") == ["BYE wrong token"]
    expect send("rude", "ADD acme") == ["BYE begin with LOGIN and your token"]
    expect send("wordy", "x".repeat(600)) == ["BYE that line is too long"]

    _ = sign_her_in_again()
    expect add_client("acme").size == 32
  })
}

test "a client that she added survives a power failure" {
  with_server(() => {
    expect add_client("acme") != add_client("bolt")
    restart(:power_loss)
    expect send("again", "LOGIN {her_token}\nADD acme")
      == ["OK freelancer maya", "ERR exists a client already has that name"]
  })
}

test "a name may have 32 letters, and no more" {
  with_server(() => {
    _ = connect_client("a".repeat(32))
    expect_refused("her", "ADD {"a".repeat(33)}", "bad_name")
  })
}

test "a shutdown says goodbye" {
  with_server(() => {
    send_sigterm()
    expect receive("her") == ["BYE the switchboard is shutting down"]
  })
}

test "a client can't use her commands" {
  with_server(() => {
    _ = connect_client("acme")
    for request in [
      "ADD bolt", "REKEY acme", "READ acme", "SKIP acme", "CREDIT acme 1h", "CLIENTS",
      "WAIVE acme 2", "WORK acme 1h x", "DROP acme", "SPENT acme 5m",
    ] {
      expect send("acme", request) == ["ERR unknown that isn't a command, try HELP"]
    }

    expect send("acme", "quit") == ["BYE goodbye"]
  })
}

test "a new token hangs up on whoever has the old one" {
  with_server(() => {
    old_token = connect_client("acme")
    new_token = send("her", "REKEY acme")[0].trim_prefix("OK ")
    expect receive("acme") == ["BYE your token has been replaced"]
    expect send("old", "LOGIN {old_token}") == ["BYE wrong token"]
    expect send("new", "LOGIN {new_token}")[0] == "OK client acme"
    expect send("her", "REKEY bolt") == ["ERR missing no client has that name"]
  })
}

// Leaves the reply unread. A scene always listens for a moment, so a slow save goes first.
fn send_without_reading(client: Str, line: Str) {
  set_disk_fault(:slow(2s))
  expect send(client, "SAY one moment\n{line}").is_empty()
  set_disk_fault(:ok)
  wait(5s)
}

test "a new token cuts off a history that the old one is still downloading" {
  with_two_clients(() => {
    for _ in 0..101 { _ = send("acme", "SAY {"x".repeat(2_000)}") }
    send_without_reading("acme", "HISTORY 1 101")
    _ = send("her", "REKEY acme")

    // The first page was already on its way.
    rows = receive("acme")
    expect rows.count(row => row.starts_with("LINE ")) == 100
    expect rows.last() == "BYE your token has been replaced"
  })
}

test "she has a single connection, which is the latest" {
  with_server(() => {
    expect send("phone", "LOGIN {her_token}") == ["OK freelancer maya"]
    expect receive("her") == ["BYE you signed in somewhere else"]
  })
}

test "a client who opens all the connections that they can doesn't lock her out" {
  with_server(() => {
    token = add_client("acme")
    var opened = 0
    while send("acme {opened}", "LOGIN {token}") == ["OK client acme"] { opened += 1 }
    expect send("phone", "LOGIN {her_token}") == ["OK freelancer maya"]
  })
}

type Leaving = quit | hang_up | time_out | hit_full_disk | rekey
type Leavings = List<Leaving> where it.size <= 4

// Signs acme in on each connection, and expects that to leave no room for another.
fn take_last_places(connections: [Text], token: Str) {
  for connection in connections {
    expect ask(connection, "LOGIN {token}") == ["OK client acme"]
  }

  expect send("extra", "LOGIN {token}") == ["BYE you have too many connections"]
}

test "a client has room for 16 connections, however earlier ones ended" (leavings: Leavings) {
  set_time_limit(120s)
  with_server(() => {
    var token = add_client("acme")
    connections = List.filled_by(16, i => "acme {i}")
    take_last_places(connections, token)
    for leaving in leavings {
      match leaving {
        :quit => _ = send("acme 0", "QUIT")
        :hang_up => {}
        :time_out => _ = write_bytes("acme 0", "SAY half a li", 2m)
        :hit_full_disk => {
          set_disk_fault(:full)
          _ = send("acme 0", "SAY hello")
          set_disk_fault(:ok)
        }
        :rekey => token = ask("her", "REKEY acme")[0].trim_prefix("OK ")
      }

      ended = connections.first_items(if leaving is :rekey { 16 } else { 1 })
      for connection in ended { close(connection) }
      wait(1s)
      take_last_places(ended, token)
    }

    _ = connect_client("bolt")
    _ = send("her", "SAY acme hello")
    for connection in connections {
      expect receive(connection) == ["* LINE acme 1 TIME freelancer hello"]
    }
  })
}

test "a new token hangs up on someone who is partway through a line that's too long" {
  with_two_clients(() => {
    _ = exchange("acme", "x".repeat(9_000))
    _ = send("her", "REKEY acme")
    expect receive("acme") == ["BYE your token has been replaced"]
  })
}
