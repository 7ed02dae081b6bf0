// Her seat, and whose token is whose.
part of state

// She has been away for who knows how long, so any clock but a job is dropped. And the reply to any
// `READ` may have been lost with her last connection.
pub fn State.take_seat(edit self, now: Uptime, attention_limit: AttentionLimit) -> Seat {
  claim @keeps_accounts(old self)
  claim if (old self).is_valid() { @is_valid() }
  claim every name: Name { @clock_of(name) == (old self).job_at(name, now) }
  claim @keeps_time_free(old self, now)
  claim @is_seated(result) and Int(result) > Int(old @seat)

  // **She misses no line.**
  claim @has_put_back_lines(old self)

  @put_back_lines()
  @settle(now, attention_limit)
  @seat = Seat(Int(@seat) + 1)
  @seat
}

fn State.put_back_lines(edit self) {
  claim if (old self).is_valid() { @is_valid() }
  claim identical(self, State { ..old self, clients: @clients })
  claim every name: Name {
    @clients.row(name) == (old @clients).row(name).map(client => client.with_none_in_hand())
  }

  claim every name: Name {
    spec clock = (old self).clock_of(name)
    @clock_of(name) == if clock is some(it) and it.is_job() { clock } else { none }
  }

  claim @has_put_back_lines(old self)

  names = @clients.all().keys()
  for done, name in names {
    invariant every other: Name {
      was = (old @clients).row(other)
      @clients.row(other)
        == if names[..done].has(other) {
          was.map(client => client.with_none_in_hand())
        } else {
          was
        }
    }

    if @clients.get(name) is some(client) and not client.conversation.in_hand.is_empty() {
      @clients.put(name, client.with_none_in_hand())
    }
  }
}

fn Client.with_none_in_hand(take self) -> Client {
  @conversation.put_back()
  self
}

pub fn State.is_seated(self, seat: Seat) -> Bool { @seat == seat }

pub fn State.check_seat(self, seat: Seat) {
  if not @is_seated(seat) { fail Dismissal.replaced }
}

pub fn State.owner_of(self, token: Digest) -> Name? {
  claim every name: Name { (result == name) == (@token_of(name) == token) }

  (name, _) = try @clients.find(it => it.token, token)
  name
}

pub fn State.check_token(self, name: Name, token: Digest) -> Client {
  claim succeeds == (@token_of(name) == token)
  claim if succeeds { @clients.row(name) == result }

  client = @clients.get(name) else panic("a client is never removed")
  if client.token != token { fail Dismissal.rekeyed }
  client
}
