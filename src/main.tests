// These tests run the real main on a simulated network, disk and clock.
import server/scenarios { power_loss, send_sigterm, start, write_bytes }

with scenarios

const her_token = "a-token-for-tests-only"

fn with_server(scenario: fn()) {
  scenarios.run(
    main,
    settings: ["--listen", "127.0.0.1:8090", "FREELANCER=maya:{her_token}"],
    scenario,
  )
}

// Sends a line on the named connection, which stays open, and returns the lines that arrive.
fn send(connection: Str, line: Str) -> List<Text> { exchange(connection, "{line}\n") }

fn receive(connection: Str) -> List<Text> { exchange(connection, "") }

fn exchange(connection: Str, text: Str) -> List<Text> {
  write_bytes(connection, text, 1s).bytes().utf8_lossy().lines().map(line => "{line}")
}

fn sign_her_in() {
  expect send("her", "LOGIN {her_token}")[0] == "OK freelancer maya"
}

// Returns the client's token.
fn add_client(name: Str) -> Text {
  send("her", "ADD {name}")[0].strip_prefix("OK ") else panic("the client wasn't added")
}

// Adds a client, and signs them in on a connection of the same name. Returns their token.
fn connect_client(name: Str) -> Text {
  token = add_client(name)
  expect send(name, "LOGIN {token}")[0] == "OK client {name}"
  token
}

// ## Signing in

test "a stranger is turned away, and their later lines aren't run" {
  with_server(() => {
    reply = write_bytes("guess", "LOGIN secret\nADD acme\n", 1s)
    expect reply.bytes() == "BYE wrong token\n" and reply.is_closed()
    expect send("blank", "LOGIN") == ["BYE wrong token"]
    expect send("rude", "ADD acme") == ["BYE begin with LOGIN and your token"]
    expect send("wordy", "x".repeat(600)) == ["BYE that line is too long"]

    sign_her_in()
    expect add_client("acme").size == 32
  })
}

test "a client that she added survives a power failure" {
  with_server(() => {
    sign_her_in()
    expect add_client("acme") != add_client("bolt")
    power_loss()
    start([])
    expect send("again", "LOGIN {her_token}\nADD acme")
      == ["OK freelancer maya", "ERR exists a client already has that name"]
  })
}

test "a shutdown says goodbye" {
  with_server(() => {
    sign_her_in()
    send_sigterm()
    expect receive("her") == ["BYE the switchboard is shutting down"]
  })
}

test "a client can't use her commands" {
  with_server(() => {
    sign_her_in()
    _ = connect_client("acme")
    for request in ["ADD bolt", "REKEY acme"] {
      expect send("acme", request) == ["ERR unknown that isn't a command, try HELP"]
    }

    expect send("acme", "quit") == ["BYE goodbye"]
  })
}

test "a new token hangs up on whoever has the old one" {
  with_server(() => {
    sign_her_in()
    old_token = connect_client("acme")
    new_token = send("her", "REKEY acme")[0].trim_prefix("OK ")
    expect receive("acme") == ["BYE your token has been replaced"]
    expect send("old", "LOGIN {old_token}") == ["BYE wrong token"]
    expect send("new", "LOGIN {new_token}")[0] == "OK client acme"
    expect send("her", "REKEY bolt") == ["ERR missing no client has that name"]
  })
}

test "she has a single connection, which is the latest" {
  with_server(() => {
    sign_her_in()
    expect send("phone", "LOGIN {her_token}") == ["OK freelancer maya"]
    expect receive("her") == ["BYE you signed in somewhere else"]
  })
}

test "no part of a line that's too long is run" {
  with_server(() => {
    sign_her_in()
    expect send("her", " ".repeat(8_192) + "ADD acme") == ["ERR too_long that line is too long"]
    expect add_client("acme").size == 32
  })
}
