// The stored data, and the changes to it. Nothing here waits. A change edits a draft, which is
// discarded if it fails.
part state_rules, state_terms

import time
import server/saved_state
import server/store
import ./conversation {
  ClientClock, Conversation, Job, LineNumber, max_backlog, Now, Stretch, Uptime,
}
import ./meter { Charge, Meter }
import ./refusal { Dismissal, Refusal }
import ./tokens { Digest }
import ./transcript { Line, Transcript }
import ./values { AttentionLimit, Credit, JobLimit, Message, Name, Period, Prepaid }

const max_clients = 1_000
pub const timesheet_page_size = 100

pub data Client {
  token: Digest,
  conversation: Conversation = Conversation(),
  prepaid: Prepaid = 0,
  billed: Size = 0,  // All of their charges, including any that were waived.
  waived: Size = 0,
}

pub fn Client.net_billed(self) -> Int { @billed - @waived }

// The seconds that are left, which are negative if the client owes some.
pub fn Client.balance(self) -> Int {
  claim result == @prepaid - @billed + @waived

  @prepaid - @net_billed()
}

pub data ClientIndexes { token: store.Index<Digest>, clock_start: store.Index<Int> }

pub ClientIndexes is store.Indexes<Name, Client> {
  fn add_keys(edit self, _name: Name, client: Client) {
    @token.add_unique(client.token)
    if client.conversation.clock is some(clock) { @clock_start.add(clock.first_second()) }
  }
}

// The freelancer's sign-ins are numbered, and only the latest one may act.
pub type Seat = distinct Int

// A charge is filed under the day that its stretch began, and then the reply that ended it.
pub type ChargeKey = (Name, time.Date, LineNumber)

fn key_of(charge: Charge) -> ChargeKey {
  evidence = charge.stretch.evidence
  (charge.client, time.date(evidence.began_at), evidence.reply)
}

data ChargeIndexes { reply: store.Index<(Name, LineNumber)> }

ChargeIndexes is store.Indexes<ChargeKey, Charge> {
  fn add_keys(edit self, key: ChargeKey, _charge: Charge) { @reply.add_unique((key.0, key.2)) }
}

type Timesheet = store.Table<ChargeKey, Charge, store.OnDisk, ChargeIndexes>

// A charge that she gave back. It's filed under that charge's key.
pub data Waiver { client: Name, at: Moment, seconds: Size }

// A charge as a timesheet shows it.
pub data Entry { charge: Charge, waiver: Waiver? }

pub fn Entry.net_billed(self) -> Int { @charge.seconds - (@waiver?.seconds else 0) }

// A timesheet's row for work that may yet be charged.
pub type PendingRow = held_up(Stretch) | open_job(line: LineNumber, began_at: Moment)

pub type State {
  seat: Seat = Seat(0),
  pub readonly clients: store.Table<Name, Client, store.InMemory, ClientIndexes> =
    store.Table(max_rows: max_clients),
  pub readonly transcript: Transcript = Transcript(),
  pub readonly uptime: Uptime = 0s,
  meter: Meter = Meter(),
  timesheet: Timesheet = store.Table(),
  waivers: store.Table<ChargeKey, Waiver, store.OnDisk> = store.Table(),
}

pub State is store.Tables

pub const database = saved_state.Database<State>.new()

// ## Signing in

// She has been away for who knows how long, so any clock but a job is dropped. And the reply to any
// `READ` may have been lost with her last connection.
pub fn State.take_seat(edit self, now: Uptime, attention_limit: AttentionLimit) -> Seat {
  claim @keeps_accounts(old self)
  claim if (old self).is_valid() { @is_valid() }
  claim every name: Name { @clock_of(name) == (old self).job_at(name, now) }
  claim @keeps_time_free(old self, now)
  claim @is_seated(result) and Int(result) > Int(old @seat)

  // **She misses no line.** Every line that was unanswered is now unread, and in the same order.
  claim every name: Name {
    if (old @clients).row(name)?.conversation is some(was) {
      @clients.row(name)?.conversation is some(it)
        and it.in_hand.is_empty()
        and it.unread == was.in_hand + was.unread
    }
  }

  @put_back_lines()
  @settle(now, attention_limit)
  @seat = Seat(Int(@seat) + 1)
  @seat
}

fn State.put_back_lines(edit self) {
  claim if (old self).is_valid() { @is_valid() }
  claim identical(self, State { ..old self, clients: @clients })
  claim every name: Name {
    @clients.row(name) == (old @clients).row(name).map(client => client.with_none_in_hand())
  }

  claim every name: Name {
    spec clock = (old self).clock_of(name)
    @clock_of(name) == if clock is some(it) and it.is_job() { clock } else { none }
  }

  claim every name: Name {
    if (old @clients).row(name)?.conversation is some(was) {
      @clients.row(name)?.conversation is some(it)
        and it.in_hand.is_empty()
        and it.unread == was.in_hand + was.unread
    }
  }

  names = @clients.all().keys()
  for done, name in names {
    invariant every other: Name {
      was = (old @clients).row(other)
      @clients.row(other)
        == if names[..done].has(other) {
          was.map(client => client.with_none_in_hand())
        } else {
          was
        }
    }

    if @clients.get(name) is some(client) and not client.conversation.in_hand.is_empty() {
      @clients.put(name, client.with_none_in_hand())
    }
  }
}

fn Client.with_none_in_hand(take self) -> Client {
  @conversation.put_back()
  self
}

pub fn State.is_seated(self, seat: Seat) -> Bool { @seat == seat }

pub fn State.check_seat(self, seat: Seat) {
  if not @is_seated(seat) { fail Dismissal.replaced }
}

pub fn State.owner_of(self, token: Digest) -> Name? {
  claim every name: Name { (result == name) == (@token_of(name) == token) }

  (name, _) = try @clients.find(it => it.token, token)
  name
}

pub fn State.check_token(self, name: Name, token: Digest) -> Client {
  claim succeeds == (@token_of(name) == token)
  claim if succeeds { @clients.row(name) == result }

  client = @clients.get(name) else panic("a client is never removed")
  if client.token != token { fail Dismissal.rekeyed }
  client
}

// ## Clients

pub fn State.client(self, name: Name) -> Client { @clients.get(name) else fail Refusal.missing }

fn State.edit_client<T: Owned>(
  edit self,
  name: Name,
  apply: fn(edit Client) -> T fails Refusal,
) -> T {
  var client = @client(name)
  outcome = apply(edit client)
  @clients.put(name, client)
  outcome
}

pub fn State.add_client(edit self, name: Name, token: Digest) {
  // A name is never given out again, so nobody inherits another client's lines.
  claim succeeds == ((old @clients).row(name) is none and (old @clients).size() < max_clients)
  claim if succeeds { @token_of(name) == token }
  claim @leaves_others_alone(old self, name)

  if @clients.has(name) { fail Refusal.exists }
  if @clients.size() >= max_clients { fail Refusal.full }
  @clients.insert(name, Client { token })
}

pub fn State.rekey(edit self, name: Name, token: Digest) {
  claim if (old @clients).row(name) is some(was) { @clients.row(name) == Client { ..was, token } }
  claim @leaves_others_alone(old self, name)

  @edit_client(name, client => { client.token = token })
}

// ## Talking

pub fn State.hear(edit self, name: Name, text: Message, now: Now) -> LineNumber {
  require now.uptime >= @uptime

  claim @keeps_accounts(old self)
  claim if (old self).is_valid() { @is_valid() }
  claim succeeds
    == ((old @clients).row(name) is some(client) and client.conversation.backlog() < max_backlog)
  claim if succeeds {
    line = Line { author: :client, at: now.date, text, uptime: now.uptime }
    @transcript.adds_just(old @transcript, (name, result), line)
  }

  claim @leaves_others_alone(old self, name)
  claim @clock_of(name) == (old self).clock_of(name) and @meter == old @meter

  number = @edit_client(name, client => client.conversation.hear(now.uptime))
  @transcript.add(name, number, Line { author: :client, at: now.date, text, uptime: now.uptime })
  @uptime = now.uptime  // Or a restart would count on from before the wait ended.
  number
}

// Returns the lines that she now has in hand.
pub fn State.read(
  edit self,
  name: Name,
  now: Now,
  attention_limit: AttentionLimit,
) -> List<LineNumber> {
  require now.uptime >= @uptime

  claim @keeps_accounts(old self)
  claim if (old self).is_valid() { @is_valid() }
  claim succeeds == ((old @clients).row(name) is not none)
  claim if succeeds and (old @clients).row(name) is some(client) {
    result == client.conversation.in_hand + client.conversation.unread
  }

  claim @leaves_others_alone(old self, name) and @meter == old @meter

  // **No clock outlasts the attention limit,** counted from its start, however often she reads.
  claim if @clock_of(name) is some(clock) and (old self).clock_of(name) != clock {
    clock.expires <= clock.since.uptime + attention_limit
  }

  // A job goes on. Any new clock lasts for just the attention limit, and only a job takes in the
  // wait for an unread line.
  claim if (old self).job_at(name, now.uptime) is some(job) {
    @clock_of(name) == job
  } else if @clock_of(name) is some(clock) and (old @clients).row(name) is some(client) {
    clock == ClientClock { since: now, expires: now.uptime + attention_limit }
      or (client.conversation.unread.is_empty() and client.conversation.clock == clock)
  }

  @edit_client(name, client => {
    client.conversation.read(now, attention_limit)
    client.conversation.in_hand
  })
}

// Moves a read's clock back to `amount` ago, and returns how long it has run. This only looks up
// what `Conversation.earliest_start` needs, which decides how far it may go.
pub fn State.backdate(
  edit self,
  name: Name,
  amount: Duration,
  now: Now,
  server_started: Uptime,
) -> Duration {
  claim @keeps_accounts(old self)
  claim if (old self).is_valid() { @is_valid() }
  claim succeeds
    == ((old self).clock_of(name) is some(was) and was.is_read() and now.uptime <= was.expires)
  claim @leaves_others_alone(old self, name)

  // It makes no charge and no line.
  claim identical(self, State { ..old self, clients: @clients })

  // The clock stays as it was, or goes back by no more than she said.
  claim @free_until(name) == (old self).free_until(name)
  claim @clock_of(name) == (old self).clock_of(name)
    or (@has_backdated(old self, name)
      and @clock_of(name) is some(clock)
      and clock.since.uptime >= max(now.uptime - amount, server_started))

  oldest = @client(name).conversation.in_hand.first()
  arrived = oldest.map(number => @transcript.arrival(name, number))
  @edit_client(name, client => client.conversation.backdate(amount, now, server_started, arrived))
}

// Saves her line, which shows `limit` if there's one, and ends the client's stretch or job.
pub fn State.reply(
  edit self,
  name: Name,
  text: Message,
  now: Now,
  limit: JobLimit? = none,
) -> LineNumber {
  claim @keeps_accounts(old self)
  claim if (old self).is_valid() { @is_valid() }
  claim succeeds == ((old @clients).row(name) is not none)
  claim if succeeds {
    line = Line { author: :freelancer, at: now.date, text, limit, uptime: now.uptime }
    @transcript.adds_just(old @transcript, (name, result), line)
  }

  claim @leaves_others_alone(old self, name) and @clock_of(name) is none
  claim if succeeds { @has_replied(old self, name) }

  // The meter gets the stretch that this client's conversation ended, as theirs, and nothing else.
  claim if (old @clients).row(name) is some(client) {
    @meter.held_up == match stretch_ended(client.conversation, now.uptime) {
      some(stretch) => old @meter.held_up + [Charge { client: name, stretch }]
      none => old @meter.held_up
    }
  }

  ended = @edit_client(name, client => client.conversation.reply(now.uptime))
  if ended is some(stretch) { @meter.add(name, stretch) }
  number = @client(name).conversation.last_line
  line = Line { author: :freelancer, at: now.date, text, limit, uptime: now.uptime }
  @transcript.add(name, number, line)
  number
}

// A claim can't call `reply` itself, since that edits the conversation.
pub fn stretch_ended(take conversation: Conversation, now: Uptime) -> Stretch? {
  conversation.reply(now)
}

// Replies, and opens a job. She has the attention limit past its own limit to close it.
pub fn State.work(
  edit self,
  name: Name,
  limit: JobLimit,
  text: Message,
  now: Now,
  attention_limit: AttentionLimit,
) -> LineNumber {
  claim @keeps_accounts(old self)
  claim if (old self).is_valid() { @is_valid() }
  claim succeeds == ((old @clients).row(name) is not none)
  claim @leaves_others_alone(old self, name)
  claim if succeeds { @has_replied(old self, name) }

  // The job begins with its line, and has the limit that the line shows.
  claim if succeeds {
    line = Line { author: :freelancer, at: now.date, text, limit, uptime: now.uptime }
    @transcript.adds_just(old @transcript, (name, result), line)
      and @clock_of(name) is some(clock)
      and clock.since == now
      and clock.expires == now.uptime + 1s * limit + attention_limit
      and clock.job == Job { line: result, limit }
      and clock.job != (old self).clock_of(name)?.job
  }

  // The meter gets just what a reply would have given it.
  claim if (old @clients).row(name) is some(client) {
    @meter.held_up == match stretch_ended(client.conversation, now.uptime) {
      some(stretch) => old @meter.held_up + [Charge { client: name, stretch }]
      none => old @meter.held_up
    }
  }

  number = @reply(name, text, now, limit)
  @edit_client(name, client => client.conversation.open_job(limit, now, attention_limit))
  number
}

pub fn State.drop_job(edit self, name: Name, now: Uptime) {
  claim @keeps_accounts(old self)
  claim if (old self).is_valid() { @is_valid() }
  claim succeeds == ((old self).job_at(name, now) is not none)
  claim if succeeds { @clock_of(name) is none }
  claim @leaves_others_alone(old self, name)

  // It makes no charge and no line.
  claim identical(self, State { ..old self, clients: @clients })

  @edit_client(name, client => client.conversation.drop_job(now))
}

pub fn State.skip(edit self, name: Name, now: Uptime) {
  claim @keeps_accounts(old self)
  claim if (old self).is_valid() { @is_valid() }
  claim succeeds == ((old @clients).row(name) is not none)
  claim @leaves_others_alone(old self, name)
  claim @clock_of(name) == (old self).job_at(name, now) and @meter == old @meter

  @edit_client(name, client => {
    client.conversation.expire_if_due(now)
    client.conversation.skip()
  })
}

// ## Billing

// Returns the new balance.
pub fn State.credit(edit self, name: Name, seconds: Credit) -> Int {
  claim if (old @clients).row(name) is some(was) {
    spec paid = was.prepaid + seconds
    succeeds == (0 <= paid <= 1_000_000 * 3_600)
      and if succeeds {
        @clients.row(name) == Client { ..was, prepaid: paid }
          and result == paid - was.billed + was.waived
      }
  }

  claim @leaves_others_alone(old self, name)

  @edit_client(name, client => {
    client.prepaid = Prepaid.of(client.prepaid + seconds) else fail Refusal.range
    client.balance()
  })
}

// What `WAIVE` does. It settles first, since a clock that has just run out holds up no charge.
pub fn State.settle_and_waive(
  edit self,
  name: Name,
  reply: LineNumber?,
  now: Now,
  attention_limit: AttentionLimit,
) -> Int {
  @settle(now.uptime, attention_limit)
  @waive(name, reply, now.date)
}

// Gives back the charge with this reply number, unless she already has. Returns the balance.
fn State.waive(edit self, name: Name, reply: LineNumber?, at: Moment) -> Int {
  claim identical(self, State { ..old self, clients: @clients, waivers: @waivers })
  claim if (old self).is_valid() { @is_valid() }
  claim @leaves_others_alone(old self, name)
  claim if succeeds {
    (old @clients).row(name) is some(was)
      and @clients.row(name) is some(client)
      and client == Client { ..was, waived: client.waived }
      and result == client.balance()
  }

  // Afterward the charge that she named has a waiver, and no other has gained one.
  claim if succeeds {
    any key: ChargeKey {
      key.0 == name and reply == key.2 and @waivers.row(key) is not none
    }
  }

  claim every key: ChargeKey {
    @waivers.row(key) == (old @waivers).row(key)
      or (key.0 == name and reply == key.2 and @waivers.row(key)?.at == at)
  }

  // A waiver is only ever added, for the whole of its charge, and the client's account follows it.
  claim every key: ChargeKey {
    @waivers.row(key) == (old @waivers).row(key)
      or ((old @waivers).row(key) is none
        and @timesheet.row(key) is some(charge)
        and @waivers.row(key) == Waiver { client: key.0, at, seconds: charge.seconds })
  }

  claim every anyone: Name {
    @returned_to(anyone, since: old self) == @waived_for(anyone) - (old self).waived_for(anyone)
  }

  var client = @client(name)
  key = @charge_key(name, reply) else fail Refusal.no_charge
  if not @waivers.has(key) {
    charge = @timesheet.get(key) else panic("the index has only saved charges")
    @waivers.insert(key, Waiver { client: name, at, seconds: charge.seconds })
    client.waived += charge.seconds
    @clients.put(name, client)
  }

  client.balance()
}

fn State.charge_key(self, name: Name, reply: LineNumber?) -> ChargeKey? {
  number = try reply
  ((_, day, _), _) = try @timesheet.find(it => it.reply, (name, number))
  (name, day, number)
}

// Takes every charge that's now certain from its client's hours. This ends each of her changes.
// The meter keeps the other seconds that `SPENT` could still move a clock back over.
pub fn State.settle(edit self, now: Uptime, attention_limit: AttentionLimit) {
  require now >= @uptime and now.seconds() >= @meter.position

  claim @keeps_accounts(old self)
  claim if (old self).is_valid() { @is_valid() }

  // It adds no line, and moves none into her hand or out of it.
  claim every name: Name {
    spec was = (old @clients).row(name)?.conversation
    spec it = @clients.row(name)?.conversation
    it?.unread == was?.unread
      and it?.in_hand == was?.in_hand
      and it?.last_line == was?.last_line
      and it?.last_heard == was?.last_heard
  }

  claim @keeps_time_free(old self, now)

  // It stops the clocks that have run out, and no others.
  claim every name: Name {
    spec clock = (old self).clock_of(name)
    @clock_of(name) == if clock is some(running) and now <= running.expires { clock } else { none }
  }

  // A new row of the timesheet is a stretch from the meter, filed under the client that it came
  // with.
  claim every key: ChargeKey {
    if @timesheet.row(key) is some(charge) and (old @timesheet).row(key) is none {
      key.0 == charge.client and any earlier in old @meter.held_up {
        earlier.client == charge.client and earlier.stretch == charge.stretch
      }
    }
  }

  claim every key: ChargeKey {
    if (old @timesheet).row(key) is some(charge) { @timesheet.row(key) == charge }
  }

  claim every name: Name { @most_owed(name) <= (old self).most_owed(name) }

  // The timesheet gains what the meter gives out, and each bill follows the timesheet.
  claim @charged_since(old self) == @meter.billed - old @meter.billed
  claim every name: Name {
    @charged_to(name, since: old self) == @billed_to(name) - (old self).billed_to(name)
  }

  // The meter doesn't pass the present, and gives out no second of a clock that's still running.
  claim @uptime == now and @meter.position <= now.seconds()
  claim every name: Name {
    if @clock_of(name) is some(clock) {
      @meter.position <= max(old @meter.position, clock.first_second()) and every second: Size {
        second < clock.first_second() or @meter.keeps(second) == (old @meter).keeps(second)
      }
    }
  }

  // **Every charge appears,** unless a clock that's still running began before its stretch ended.
  claim every earlier in old @meter.held_up {
    spec end = earlier.stretch.span.end
    end > now.seconds()
      or @timesheet.row(key_of(earlier))?.stretch == earlier.stretch
      or any name: Name {
        @clock_of(name) is some(clock) and clock.first_second() < end
      }
  }

  @expire_clocks(now)

  // The steps here keep the proof's search short.
  prove every name: Name { @billed_to(name) == (old self).billed_to(name) }

  @uptime = now
  until = @certain_until(now)
  complete = @meter.advance(until, keep_from: (now - attention_limit).seconds().clamp(0, until))
  prove if (old self).is_valid() { @do_clocks_follow_lines() }
  prove if (old self).is_valid() {
    @is_valid() and every charge in complete { is_billable(charge, @transcript) }
  }

  @bill(complete)
}

// A running clock may yet become a stretch, and take a share of the seconds since it started.
fn State.certain_until(self, now: Uptime) -> Size {
  claim result <= now.seconds()
  claim every name: Name {
    if @clock_of(name) is some(clock) { result <= clock.first_second() }
  }

  claim result == now.seconds() or any name: Name {
    @clock_of(name) is some(clock) and result == clock.first_second()
  }

  var until = now.seconds()
  for clock in @running_clocks() { until = min(until, clock.first_second()) }
  until
}

fn State.bill(edit self, charges: [Charge]) {
  claim identical(self, State { ..old self, clients: @clients, timesheet: @timesheet })
  claim @changes_only_bills(old self)
  claim @has_filed(old self, charges)
  claim every charge in charges { @timesheet.row(key_of(charge)) == charge }
  claim @has_added_up(old self, charges)
  claim if (old self).is_valid() and every charge in charges { is_billable(charge, @transcript) } {
    @is_valid()
  }

  for done, charge in charges {
    invariant @changes_only_bills(old self)
    invariant @has_filed(old self, charges[..done])
    invariant every charge in charges[..done] { @timesheet.row(key_of(charge)) == charge }
    invariant @has_added_up(old self, charges[..done])

    if not @clients.update(charge.client, client => { client.billed += charge.seconds }) {
      panic("a client is never removed")
    }

    @timesheet.insert(key_of(charge), charge)
  }
}

// A page of one client's charges. To get the next, pass its last one as `after`.
pub fn State.charges(self, client: Name, period: Period, after: Charge?) -> List<Charge> {
  claim every charge in result {
    any key: ChargeKey { key.0 == client and @timesheet.row(key) == charge }
  }

  start: ChargeKey = after.map(key_of) else (client, period.first, 0)
  @timesheet.all()
    .under(client)
    .after(start)
    .through((client, period.last))
    .limit(timesheet_page_size)
    .values()
}

pub fn State.waiver_of(self, client: Name, charge: Charge) -> Waiver? {
  (_, day, reply) = key_of(charge)
  @waivers.get((client, day, reply))
}

// The same page as `charges` gives, with their waivers.
pub fn State.entries(self, client: Name, period: Period, after: Charge?) -> List<Entry> {
  claim every entry in result {
    (any key: ChargeKey { key.0 == client and @timesheet.row(key) == entry.charge })
      and any key: ChargeKey { key.0 == client and @waivers.row(key) == entry.waiver }
  }

  @charges(client, period, after)
    .map(charge => Entry { charge, waiver: @waiver_of(client, charge) })
}

// One client's held-up charges that began on these days, in order of reply, and then their open job
// if that did.
pub fn State.pending_rows(self, client: Name, period: Period) -> List<PendingRow> {
  // It has all of those, and nothing of anyone else's.
  claim every stretch: Stretch {
    result.has(:held_up(stretch))
      == (period.has(stretch.evidence.began_at)
        and any charge in @meter.held_up { charge.client == client and charge.stretch == stretch })
  }

  claim every line: LineNumber {
    every began_at: Moment {
      result.has(:open_job(line, began_at))
        == (period.has(began_at)
          and @clock_of(client) is some(clock)
          and clock.job?.line == line
          and clock.since.date == began_at)
    }
  }

  var rows = @meter.held_up
    .filter(charge => charge.client == client and period.has(charge.stretch.evidence.began_at))
    .map(charge => PendingRow.held_up(charge.stretch))

  if @clients.get(client)?.conversation.clock is some(clock)
      and clock.job is some(job)
      and period.has(clock.since.date) {
    rows.push(:open_job(job.line, clock.since.date))
  }

  rows
}

pub fn State.running_clocks(self) -> List<ClientClock> {
  claim every name: Name {
    if @clock_of(name) is some(clock) { result.has(clock) }
  }

  claim every clock in result {
    any name: Name { @clock_of(name) == clock }
  }

  @clients.all_by(it => it.clock_start).values().filter_map(client => client.conversation.clock)
}

// Stops each clock that has run out, with no charge.
fn State.expire_clocks(edit self, now: Uptime) {
  claim if (old self).is_valid() { @is_valid() }
  claim identical(self, State { ..old self, clients: @clients })
  claim every name: Name {
    if (old self).clock_of(name) is some(clock) and clock.has_expired(now) {
      @has_only_lost_clock(old self, name)
    } else {
      @clients.row(name) == (old @clients).row(name)
    }
  }

  running = @clients.all_by(it => it.clock_start).to_list()
  prove every name: Name {
    @clock_of(name) is none or any row in running { row.0 == name }
  }

  for done, (name, client) in running {
    invariant every other: Name {
      if (any i in 0..done { running[i].0 == other })
          and (old self).clock_of(other) is some(clock)
          and clock.has_expired(now) {
        @has_only_lost_clock(old self, other)
      } else {
        @clients.row(other) == (old @clients).row(other)
      }
    }

    if client.conversation.clock is some(clock) and clock.has_expired(now) {
      @clients.put(name, client.with_clock_expired())
    }
  }
}

fn Client.with_clock_expired(take self) -> Client {
  @conversation.expire()
  self
}
