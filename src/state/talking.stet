// The changes that save a line, or start, move or stop a client's clock.
part of state

pub fn State.hear(edit self, name: Name, text: Message, now: Now) -> LineNumber {
  require now.uptime >= @uptime

  claim @keeps_accounts(old self)
  claim if (old self).is_valid() { @is_valid() }
  claim succeeds
    == ((old @clients).row(name) is some(client) and client.conversation.backlog() < max_backlog)
  claim if succeeds {
    line = Line { author: :client, at: now.date, text, uptime: now.uptime }
    @transcript.adds_just(old @transcript, (name, result), line)
  }

  claim @leaves_others_alone(old self, name)
  claim @clock_of(name) == (old self).clock_of(name) and @meter == old @meter

  number = @edit_client(name, client => client.conversation.hear(now.uptime))
  @transcript.add(name, number, Line { author: :client, at: now.date, text, uptime: now.uptime })
  @uptime = now.uptime  // Or a restart would count on from before the wait ended.
  number
}

// Returns the lines that she now has in hand.
pub fn State.read(
  edit self,
  name: Name,
  now: Now,
  attention_limit: AttentionLimit,
) -> List<LineNumber> {
  require now.uptime >= @uptime

  claim @keeps_accounts(old self)
  claim if (old self).is_valid() { @is_valid() }
  claim succeeds == ((old @clients).row(name) is not none)
  claim if succeeds and (old @clients).row(name) is some(client) {
    result == client.conversation.in_hand + client.conversation.unread
  }

  claim @leaves_others_alone(old self, name) and @meter == old @meter

  // **No clock outlasts the attention limit,** counted from its start, however often she reads.
  claim if @clock_of(name) is some(clock) and (old self).clock_of(name) != clock {
    clock.expires <= clock.since.uptime + attention_limit
  }

  // A job goes on. Any new clock lasts for just the attention limit, and only a job takes in the
  // wait for an unread line.
  claim if (old self).job_at(name, now.uptime) is some(job) {
    @clock_of(name) == job
  } else if @clock_of(name) is some(clock) and (old @clients).row(name) is some(client) {
    clock == ClientClock { since: now, expires: now.uptime + attention_limit }
      or (client.conversation.unread.is_empty() and client.conversation.clock == clock)
  }

  @edit_client(name, client => {
    client.conversation.read(now, attention_limit)
    client.conversation.in_hand
  })
}

// Moves a read's clock back to `amount` ago, and returns how long it has run. This only looks up
// what `Conversation.earliest_start` needs, which decides how far it may go.
pub fn State.backdate(
  edit self,
  name: Name,
  amount: Duration,
  now: Now,
  server_started: Uptime,
) -> Duration {
  claim @keeps_accounts(old self)
  claim if (old self).is_valid() { @is_valid() }
  claim succeeds
    == ((old self).clock_of(name) is some(was) and was.is_read() and now.uptime <= was.expires)
  claim @leaves_others_alone(old self, name)

  // It makes no charge and no line.
  claim identical(self, State { ..old self, clients: @clients })

  // The clock stays as it was, or goes back by no more than she said.
  claim @free_until(name) == (old self).free_until(name)
  claim @clock_of(name) == (old self).clock_of(name)
    or (@has_backdated(old self, name)
      and @clock_of(name) is some(clock)
      and clock.since.uptime >= max(now.uptime - amount, server_started))

  oldest = @client(name).conversation.in_hand.first()
  arrived = oldest.map(number => @transcript.arrival(name, number))
  @edit_client(name, client => client.conversation.backdate(amount, now, server_started, arrived))
}

// Saves her line, and ends the client's stretch or job.
pub fn State.reply(edit self, name: Name, text: Message, now: Now) -> LineNumber {
  claim @keeps_accounts(old self)
  claim if (old self).is_valid() { @is_valid() }
  claim succeeds == ((old @clients).row(name) is not none)
  claim if succeeds {
    line = Line { author: :freelancer, at: now.date, text, uptime: now.uptime }
    @transcript.adds_just(old @transcript, (name, result), line)
  }

  claim @leaves_others_alone(old self, name) and @clock_of(name) is none
  claim if succeeds { @has_replied(old self, name) }
  claim @has_metered_reply(old self, name, now.uptime)

  @add_her_line(name, text, now, limit: none)
}

// Replies, and opens a job, which expires `attention_limit` after its own limit has passed.
pub fn State.work(
  edit self,
  name: Name,
  limit: JobLimit,
  text: Message,
  now: Now,
  attention_limit: AttentionLimit,
) -> LineNumber {
  claim @keeps_accounts(old self)
  claim if (old self).is_valid() { @is_valid() }
  claim succeeds == ((old @clients).row(name) is not none)
  claim @leaves_others_alone(old self, name)
  claim if succeeds { @has_replied(old self, name) }
  claim @has_metered_reply(old self, name, now.uptime)

  // The job begins with its line, and has the limit that the line shows.
  claim if succeeds {
    line = Line { author: :freelancer, at: now.date, text, limit, uptime: now.uptime }
    @transcript.adds_just(old @transcript, (name, result), line)
      and @clock_of(name) is some(clock)
      and clock.since == now
      and clock.expires == now.uptime + 1s * limit + attention_limit
      and clock.job == Job { line: result, limit }
      and clock.job != (old self).clock_of(name)?.job
  }

  number = @add_her_line(name, text, now, limit)
  @edit_client(name, client => client.conversation.open_job(limit, now, attention_limit))
  number
}

// What `reply` and `work` both do. The line shows a limit only if it's about to open a job.
fn State.add_her_line(
  edit self,
  name: Name,
  text: Message,
  now: Now,
  limit: JobLimit?,
) -> LineNumber {
  ended = @edit_client(name, client => client.conversation.reply(now.uptime))
  if ended is some(stretch) { @meter.add(name, stretch) }
  number = @client(name).conversation.last_line
  line = Line { author: :freelancer, at: now.date, text, limit, uptime: now.uptime }
  @transcript.add(name, number, line)
  number
}

pub fn State.drop_job(edit self, name: Name, now: Uptime) {
  claim @keeps_accounts(old self)
  claim if (old self).is_valid() { @is_valid() }
  claim succeeds == ((old self).job_at(name, now) is not none)
  claim if succeeds { @clock_of(name) is none }
  claim @leaves_others_alone(old self, name)

  // It makes no charge and no line.
  claim identical(self, State { ..old self, clients: @clients })

  @edit_client(name, client => client.conversation.drop_job(now))
}

pub fn State.skip(edit self, name: Name, now: Uptime) {
  claim @keeps_accounts(old self)
  claim if (old self).is_valid() { @is_valid() }
  claim succeeds == ((old @clients).row(name) is not none)
  claim @leaves_others_alone(old self, name)
  claim @clock_of(name) == (old self).job_at(name, now) and @meter == old @meter

  @edit_client(name, client => {
    client.conversation.expire_if_due(now)
    client.conversation.skip()
  })
}
