// A client's connection, once they have signed in.
import server/listener
import server/rules
import server/saved_state
import server/store
import ./conversation { LineNumber, Now }
import ./lag
import ./refusal { Dismissal, Refusal }
import ./replies
import ./requests { ClientRequest }
import ./session
import ./state { Client, database, State }
import ./timing { Timing }
import ./tokens { Digest }
import ./transcript { Transcript }
import ./values { Message, Name }

// A connection can outlive its token, so every read and change checks that again.
type ClientSession { name: Name, token: Digest, timing: Timing }

pub fn serve(edit connection: listener.Connection, name: Name, token: Digest, timing: Timing) {
  // **Nobody sees a line meant for somebody else.** Whatever a client sends, their connection only
  // checks their own token, and reads their own lines and their own charges.
  claim before State.check_token(_, client, held) { client == name and held == token }
  claim before Transcript.page(_, client, _, _) { client == name }
  claim before State.charges(_, client, _, _) { client == name }
  claim before State.waiver_of(_, client, _) { client == name }
  claim before State.pending_rows(_, client, _) { client == name }

  // **A client never sees another's name or hours.** Their connection reaches the store only by
  // these functions. Each claims to send nothing, and to return just what it asked about them.
  claim never uses saved_state.Store except [
    ClientSession.account,
    ClientSession.watch,
    ClientSession.say,
    lag.wait_for_late_reply,
    session.Reader.check_access,
    session.Reader.lines,
    session.Reader.timesheet_part,
  ]

  claim never uses files except [saved_state.Store, store.DiskReads]

  // Nor can they put words in another client's mouth.
  claim before Transcript.add(_, client, _, line) { client == name and line.author is :client }

  // They never read as her, in place of showing their token.
  claim State.check_seat never called

  connection.send("OK client {name}\n")
  ClientSession { name, token, timing }.run(edit connection)
}

fn ClientSession.run(self, edit connection: listener.Connection) {
  // Begin with what she has said since the client last wrote, which they may have missed.
  var delivered = @account().conversation.last_heard
  var balance = @account().balance()
  var inbox = session.Inbox()
  loop {
    client = @account()
    session.send_lines(
      edit connection,
      :client(@token),
      @name,
      delivered + 1,
      client.conversation.last_line,
      (_, author) => author is :freelancer,
      prefix: replies.notice,
    )
    delivered = client.conversation.last_line

    if client.balance() != balance {
      balance = client.balance()
      connection.send(replies.balance_notice(@name, balance))
    }

    news = @watch(client)
    line = inbox.next_line(edit connection, news) else continue
    @respond(edit connection, requests.parse_client(line)) catch Refusal(refusal) {
      connection.send(refusal.reply())
    }
  }
}

fn ClientSession.account(self) -> Client {
  claim if succeeds {
    State.check_token(name: @name, token: @token) returned result
  }

  claim never uses Net

  database.state().check_token(@name, @token)
}

// Comes due when the client's account is no longer as they've seen it.
fn ClientSession.watch(self, seen: Client) -> saved_state.Watch {
  claim never uses Net

  database.watch(state => {
    claim succeeds and result == (state.clients.row(@name) != seen)

    state.clients.get(@name) != seen
  })
}

fn ClientSession.say(self, text: Message) -> LineNumber {
  claim if succeeds { State.hear(name: @name) returned result }
  claim never uses Net

  database.change(rules.no_caller(), (state, tx) => {
    _ = state.check_token(@name, @token)
    state.hear(@name, text, Now { uptime: @timing.now().uptime, date: tx.now })
  })
}

spec fn ClientSession.was_token_checked(self) -> Bool {
  State.check_token(name: @name, token: @token) returned _
}

fn ClientSession.respond(self, edit connection: listener.Connection, request: ClientRequest) {
  // Each request checks the token again, before it reads or saves anything.
  claim before Transcript.page { @was_token_checked() }
  claim before State.charges { @was_token_checked() }
  claim before State.pending_rows { @was_token_checked() }
  claim before Transcript.add(_, client, _, line) {
    @was_token_checked()
      and request == :say(line.text)
      and client == @name
      and line.author is :client
  }

  match request {
    :help => connection.send("{requests.client_help}\nOK\n")
    :quit => fail Dismissal.quit
    :balance => connection.send("OK {replies.hours(@account().balance())}\n")
    :history(lines) => {
      last = min(lines.last, @account().conversation.last_line)
      session.send_lines(edit connection, :client(@token), @name, lines.first, last, (_, _) => true)
      connection.send("OK\n")
    }
    :timesheet(period) => {
      lag.wait_for_late_reply(@account().conversation, @timing.now().uptime)
      total = session.send_client_timesheet(edit connection, :client(@token), @name, period)
      connection.send("OK {replies.hours(total)}\n")
    }
    :say(text) => connection.send("OK {@say(text)}\n")
  }
}
