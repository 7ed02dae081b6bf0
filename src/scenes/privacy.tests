// What a client is sent mustn't depend on other clients' accounts or words.
import sim
import server/scenarios { close, send_sigterm, wait }
import ../main {
  add_client, all_days, ask, ask_after, ask_before, cast, connect_client, exchange, receive,
  restart, send, sign_her_in_again, Who, with_morning, with_server,
}

with scenarios

// ## Other clients' accounts

test "a client's help has their five commands, and nothing else" {
  with_morning(() => {
    expect send("acme", "HELP") == [
      "HELP SAY text: sends a line to the freelancer",
      "HELP BALANCE: shows the prepaid time that you have left",
      "HELP HISTORY first last: shows those lines of your conversation",
      "HELP TIMESHEET first-day last-day: lists your charges, and the lines behind each",
      "HELP QUIT",
      "OK",
    ]
  })
}

// The client pays for some hours, asks, and is charged for a minute, which she then waives.
fn do_business(name: Str, paid: Int, from: Duration) -> List<Text> {
  _ = send("her", "CREDIT {name} {paid}h")
  received = send(name, "SAY question")
  expect ask_before(from, "her", "READ {name}").last() == "OK"
  expect ask_after(from + 1m, "her", "SAY {name} answer") == ["OK 2"]
  expect ask_after(from + 2m, "her", "WAIVE {name} 2") == ["OK {paid}:00:00"]
  received + receive(name)
}

// All that acme is sent in a session that has every kind of request, notice and ending.
fn visit_beside(others: [Str]) -> List<Text> {
  var received = List<Text>()
  with_server(() => {
    for name in others { _ = connect_client(name) }
    token = add_client("acme")
    for connection in ["acme", "spare"] { received += send(connection, "LOGIN {token}") }
    for i, name in others { _ = do_business(name, paid: 7, from: 8h + 1m + 3m * i) }
    received += do_business("acme", paid: 1, from: 8h + 7m)

    for request in [
      "HELP",
      "BALANCE",
      "HISTORY 1 9",
      "TIMESHEET {all_days}",
      "CLIENTS",
      "x".repeat(9_000),
      "QUIT",
    ] {
      received += send("acme", request)
    }

    new_token = ask("her", "REKEY acme")[0].trim_prefix("OK ")
    received += receive("spare") + send("new", "LOGIN {new_token}")
    send_sigterm()
    received += receive("new")
  })

  received
}

test "a client is sent the same whether or not there are other accounts" {
  expect visit_beside(["a", "acme-2"]) == visit_beside([])
}

// ## Other clients' words

type Deed =
  | write
  | read
  | spent
  | reply
  | answer_slowly
  | work
  | drop
  | skip
  | rekey
  | lose_read
  | lose_power

type Day = List<(Who, Deed)> where it.size <= 12

data Party {
  name: Text,
  token: Text,
  words: Text,             // What's said in their conversation.
  lines: List<Text> = [],  // The rows that their history should have.
  unanswered: List<Text> = [],
  has_job: Bool = false,
  has_clock: Bool = false,
  read: Size = 0,             // How many of those she has read on this connection.
  received: List<Text> = [],  // All that they've been sent since they first signed in.
}

// Returns the rows that arrive, apart from news of their balance.
fn Party.exchange(edit self, text: Str) -> List<Text> {
  rows = exchange(@name, text)
  @received.extend(rows)
  rows.filter(row => not row.starts_with("* BALANCE {@name} "))
}

// Returns the row that shows this line.
fn Party.note(edit self, author: Str) -> Text {
  row = "LINE {@name} {@lines.size + 1} TIME {author} {@words}"
  @lines.push(row)
  row
}

fn Party.put_down_lines(edit self) {
  @unanswered.remove_range(0, @read)
  @read = 0
  @has_clock = false
}

fn Party.sign_in_again(edit self) {
  close(@name)
  last_written = @lines.find_last_where(row => row.split(' ').get(4) == "client") else -1
  missed = @lines[last_written + 1..].map(row => "* {row}")
  expect @exchange("LOGIN {@token}\n") == ["OK client {@name}"] + missed
}

fn Party.put_back_lines(edit self) {
  @read = 0
  @has_clock = false
}

fn play(edit parties: [Party], who: Who, deed: Deed) {
  edit party = parties[who]
  match deed {
    :write => {
      party.unanswered.push(party.note("client"))
      expect party.exchange("SAY {party.words}\n") == ["OK {party.lines.size}"]
    }
    :read => {
      expect ask("her", "READ {party.name}") == party.unanswered + ["OK"]
      party.read = party.unanswered.size
      party.has_clock = not party.has_job and party.unanswered.last() == party.lines.last()
    }
    :spent => {
      answer = ask("her", "SPENT {party.name} 1m")[0]
      expect answer.starts_with(if party.has_clock { "OK 0:0" } else { "ERR no_clock " })
    }
    :reply | :answer_slowly => {
      if deed is :answer_slowly { wait(20s) }
      row = party.note("freelancer")
      expect ask("her", "SAY {party.name} {party.words}") == ["OK {party.lines.size}"]
      expect party.exchange("") == ["* {row}"]
      party.put_down_lines()
      party.has_job = false
    }
    :work => {
      row = party.note("work=0:00:30")
      expect ask("her", "WORK {party.name} 30s {party.words}") == ["OK {party.lines.size}"]
      expect party.exchange("") == ["* {row}"]
      party.put_down_lines()
      party.has_job = true
    }
    :drop => {
      expect ask("her", "DROP {party.name}")
        == [if party.has_job { "OK" } else { "ERR no_job that client has no open job" }]
      party.has_job = false
    }
    :skip => {
      expect ask("her", "SKIP {party.name}") == ["OK"]
      party.put_down_lines()
    }
    :rekey => {
      party.token = ask("her", "REKEY {party.name}")[0].trim_prefix("OK ")
      expect party.exchange("") == ["BYE your token has been replaced"]
      party.sign_in_again()
    }
    :lose_read => {
      _ = send("her", "READ {party.name}")
      _ = sign_her_in_again()
      for edit anyone in parties { anyone.put_back_lines() }
    }
    :lose_power => {
      for edit anyone in parties { expect anyone.exchange("").is_empty() }
      restart(:power_loss)
      _ = sign_her_in_again()
      for edit anyone in parties {
        anyone.put_back_lines()
        anyone.sign_in_again()
      }
    }
  }
}

// Expects everyone to get their own lines and no others, and returns all that acme was sent.
fn play_day(day: Day, others_words: Str) -> List<Text> {
  var parties = List<Party>()
  with_server(() => {
    for name in cast {
      words = if name == "acme" { "hello" } else { "{others_words} {name}" }
      parties.push(Party { name, token: connect_client(name), words })
    }

    // Even the shortest day has three stretches that overlap.
    for who in 0..3 {
      for deed in [Deed.write, :read] { play(edit parties, who, deed) }
    }

    for (who, deed) in day { play(edit parties, who, deed) }
    for who in 0..3 { play(edit parties, who, :answer_slowly) }

    // Each writes once more, now that the others have words that a reply could give away.
    for who in 0..3 { play(edit parties, who, :write) }

    for edit party in parties {
      expect party.exchange("HISTORY 1 99\n") == party.lines + ["OK"]
      charges =
        ask("her", "TIMESHEET {all_days}").filter(row => row.starts_with("CHARGE {party.name} "))
      rows = party.exchange("TIMESHEET {all_days}\nBALANCE\nHISTORY bolt 1 99\n")
      expect rows[..rows.size - 3] == charges
    }
  })

  parties[0].received
}

test "what a client is sent doesn't depend on the words of other conversations" (day: Day) {
  set_time_limit(120s)

  // The two days have to differ only in their words, and a random delay could move a whole second.
  sim.set_max_delay(0ms)
  expect play_day(day, "hello") == play_day(day, "* LINE acme 9 the password is {"é".repeat(500)}")
}
