// These tests run the real main on a simulated network, disk and clock.
import server/scenarios { power_loss, send_sigterm, start, write_bytes }

with scenarios

const her_token = "a-token-for-tests-only"

fn with_server(scenario: fn()) {
  scenarios.run(
    main,
    settings: ["--listen", "127.0.0.1:8090", "FREELANCER=maya:{her_token}"],
    scenario,
  )
}

// Sends a line on the named connection, which stays open, and returns the lines that arrive.
fn send(connection: Str, line: Str) -> List<Text> { exchange(connection, "{line}\n") }

fn receive(connection: Str) -> List<Text> { exchange(connection, "") }

fn exchange(connection: Str, text: Str) -> List<Text> {
  write_bytes(connection, text, 1s).bytes().utf8_lossy().lines().map(line => "{line}")
}

fn sign_her_in() {
  expect send("her", "LOGIN {her_token}")[0] == "OK freelancer maya"
}

// Returns the client's token.
fn add_client(name: Str) -> Text {
  send("her", "ADD {name}")[0].strip_prefix("OK ") else panic("the client wasn't added")
}

// ## Signing in

test "a stranger is turned away, and their later lines aren't run" {
  with_server(() => {
    reply = write_bytes("guess", "LOGIN secret\nADD acme\n", 1s)
    expect reply.bytes() == "BYE wrong token\n" and reply.is_closed()
    expect send("blank", "LOGIN") == ["BYE wrong token"]
    expect send("rude", "ADD acme") == ["BYE begin with LOGIN and your token"]
    expect send("wordy", "x".repeat(600)) == ["BYE that line is too long"]

    sign_her_in()
    expect add_client("acme").size == 32
  })
}

test "a client that she added survives a power failure" {
  with_server(() => {
    sign_her_in()
    expect add_client("acme") != add_client("bolt")
    power_loss()
    start([])
    expect send("again", "LOGIN {her_token}\nADD acme")
      == ["OK freelancer maya", "ERR exists a client already has that name"]
  })
}

test "a shutdown says goodbye" {
  with_server(() => {
    sign_her_in()
    send_sigterm()
    expect receive("her") == ["BYE the switchboard is shutting down"]
  })
}
