// The freelancer's connection, once she has signed in.
import server/listener
import server/marks
import server/rules
import ./conversation { Now }
import ./her_notices
import ./lag
import ./refusal { Dismissal, Refusal }
import ./replies
import ./requests { FreelancerRequest }
import ./session
import ./state { database, Seat, State }
import ./timing { Timing }
import ./tokens
import ./transcript { Transcript }
import ./values { LineRange, Name, Period }

type FreelancerSession { seat: Seat, timing: Timing }

pub fn serve(edit connection: listener.Connection, her_name: Str, timing: Timing) {
  seat = database.change(rules.no_caller(), (state, tx) => {
    tx.allow_when_full()
    state.take_seat(timing.now().uptime, timing.attention_limit)
  })

  connection.send("OK freelancer {her_name}\n")
  FreelancerSession { seat, timing }.run(edit connection)
}

fn FreelancerSession.run(self, edit connection: listener.Connection) {
  claim before FreelancerSession.respond(_, _, request) {
    last requests.parse_freelancer returned parsed and parsed == request
  }

  var shown = Map<Name, her_notices.Status>()
  var inbox = session.Inbox()
  loop {
    latest = her_notices.statuses(@state())
    connection.send(her_notices.between(shown, latest))
    shown = latest

    news =
      database.watch(state => not state.is_seated(@seat) or her_notices.statuses(state) != shown)
    line = inbox.next_line(edit connection, news) else continue
    @respond(edit connection, requests.parse_freelancer(line)) catch Refusal(refusal) {
      connection.send(refusal.reply())
    }
  }
}

fn FreelancerSession.respond(
  self,
  edit connection: listener.Connection,
  request: FreelancerRequest,
) {
  // **Her line goes to the client she named.** Only a `SAY` or a `WORK` saves one, and it saves
  // just her words and her limit.
  claim before Transcript.add(_, client, _, line) {
    line.author is :freelancer and match line.limit {
      some(limit) => request == :work(client, limit, line.text)
      none => request == :say(client, line.text)
    }
  }

  // A clock, a payment, a charge or a token is only touched for the client she named, by the
  // command for that.
  claim before State.read(_, client, _, attention_limit) {
    request == :read(client) and attention_limit == @timing.attention_limit
  }

  claim before State.backdate(_, client, amount, _, server_started) {
    request == :spent(client, amount)
      and amount < @timing.attention_limit
      and server_started == @timing.server_started
  }

  claim before State.work(_, client, limit, text, _, attention_limit) {
    request == :work(client, limit, text) and attention_limit == @timing.attention_limit
  }

  claim before State.drop_job(_, client, _) { request == :drop(client) }
  claim before State.skip(_, client, _) { request == :skip(client) }
  claim before State.credit(_, client, seconds) { request == :credit(client, seconds) }
  claim before State.waive(_, client, reply, _) { request == :waive(client, reply) }
  claim before State.add_client(_, client, _) { request == :add(client) }
  claim before State.rekey(_, client, _) { request == :rekey(client) }

  match request {
    :help => connection.send("{requests.freelancer_help}\nOK\n")
    :quit => fail Dismissal.quit
    :read(name) => {
      in_hand = @change((state, now) => state.read(name, now, @timing.attention_limit))
      if in_hand.first() is some(first) and in_hand.last() is some(last) {
        session.send_lines(
          edit connection,
          :freelancer(@seat),
          name,
          first,
          last,
          (_, author) => author is :client,
        )
      }

      connection.send("OK\n")
    }
    :spent(name, amount) => {
      if amount >= @timing.attention_limit { fail Refusal.bad_time_spent }
      elapsed = @change((state, now) => state.backdate(name, amount, now, @timing.server_started))
      connection.send("OK {replies.hours(elapsed.seconds())}\n")
    }
    :say(name, text) => {
      number = @change((state, now) => state.reply(name, text, now))
      connection.send("OK {number}\n")
    }
    :work(name, limit, text) => {
      number = @change((state, now) => state.work(name, limit, text, now, @timing.attention_limit))
      connection.send("OK {number}\n")
    }
    :drop(name) => {
      @drop_job(name)
      connection.send("OK\n")
    }
    :skip(name) => {
      @change((state, now) => state.skip(name, now.uptime))
      connection.send("OK\n")
    }
    :credit(name, seconds) => {
      balance = @change((state, _) => state.credit(name, seconds))
      connection.send("OK {replies.hours(balance)}\n")
    }
    :waive(name, reply) => {
      balance =
        @change((state, now) => state.settle_and_waive(name, reply, now, @timing.attention_limit))
      connection.send("OK {replies.hours(balance)}\n")
    }
    :clients => @send_accounts(edit connection)
    :history(name, lines) => @send_history(edit connection, name, lines)
    :timesheet(period, only) => @send_timesheet(edit connection, period, only)
    :add(name) => {
      token = tokens.new()
      @change((state, _) => state.add_client(name, tokens.digest(token)))
      connection.send("OK {token}\n")
    }
    :rekey(name) => {
      token = tokens.new()
      @change((state, _) => state.rekey(name, tokens.digest(token)))
      connection.send("OK {token}\n")
    }
  }
}

fn FreelancerSession.drop_job(self, name: Name) {
  @change((state, now) => state.drop_job(name, now.uptime)) catch Refusal.no_job {
    // A refusal saves nothing, and this one may be because the job has just run out.
    _ = lag.save_expired_jobs(@timing, @seat, only: name)
    fail Refusal.no_job
  }
}

fn FreelancerSession.send_accounts(self, edit connection: listener.Connection) {
  now = lag.save_expired_jobs(@timing, @seat)
  rows = @state().clients.all().map(row => replies.account(row.key(), row.value(), now))
  connection.send("{rows.join("")}OK\n")
}

// Leaves out unread lines, so that the relay always knows when she first saw one.
fn FreelancerSession.send_history(
  self,
  edit connection: listener.Connection,
  name: Name,
  lines: LineRange,
) {
  conversation = @state().client(name).conversation
  unread = Set.of(conversation.unread)
  last = min(lines.last, conversation.last_line)
  session.send_lines(
    edit connection,
    :freelancer(@seat),
    name,
    lines.first,
    last,
    (number, _) => not unread.has(number),
  )
  connection.send("OK\n")
}

fn FreelancerSession.send_timesheet(
  self,
  edit connection: listener.Connection,
  period: Period,
  only: Name?,
) {
  names = @state().clients.all().keys().filter(name => only is none or only == name)
  if only is not none and names.is_empty() { fail Refusal.missing }

  var total = 0
  for name in names {
    subtotal = session.send_client_timesheet(edit connection, :freelancer(@seat), name, period)
    connection.send("TOTAL {name} {replies.hours(subtotal)}\n")
    total += subtotal
  }

  connection.send("OK {replies.hours(total)}\n")
}

fn FreelancerSession.state(self) -> Frozen<State> {
  state = database.state()
  state.check_seat(@seat)
  state
}

// Makes a change and waits until it's on disk, unless she has since signed in elsewhere.
fn FreelancerSession.change<T: Copy + Owned>(
  self,
  apply: pure fn(edit State, Now) -> T fails Refusal allowing marks.InTx,
) -> T {
  database.change(rules.no_caller(), (state, tx) => {
    claim if succeeds { (old state).is_seated(@seat) }

    state.check_seat(@seat)
    tx.allow_when_full()  // Clients who fill the disk mustn't lock her out.
    now = @timing.now()
    outcome = apply(edit state, now)
    state.settle(now.uptime, @timing.attention_limit)
    outcome
  })
}
