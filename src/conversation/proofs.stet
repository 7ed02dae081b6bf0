// The terms that claims about a conversation use, and the rules that span several moves. None of
// this runs.
part of conversation

// ## Terms

// Whether this is a read's clock that has only been moved back, and to no earlier than `floor`.
pub spec fn ClientClock.is_backdated_from(self, was: ClientClock, floor: Uptime) -> Bool {
  @is_read()
    and was.is_read()
    and floor <= @since.uptime < was.since.uptime
    and @expires - @since.uptime == was.expires - was.since.uptime
}

pub spec fn Conversation.has_only_lost_clock(self, earlier: Conversation) -> Bool {
  self == Conversation { ..earlier, clock: none, expiries: @expiries, free_until: @free_until }
    and @free_until
      == if earlier.clock is some(clock) and clock.is_job() {
        max(earlier.free_until, clock.expires)
      } else {
        earlier.free_until
      }
}

// ## Rules that span several moves

// Everything that can happen in a conversation while the client says nothing and she opens no job.
pub type Move =
  | read(Now, AttentionLimit)
  | backdate(Duration, Now, server_started: Uptime, oldest_arrived: Uptime?)
  | reply(Uptime)
  | skip
  | put_back
  | expire
  | expire_if_due(Uptime)
  | drop_job(Uptime)

fn Conversation.make_move(edit self, move: Move) -> Stretch? {
  match move {
    :reply(now) => return @reply(now)
    :read(now, attention_limit) => @read(now, attention_limit)
    :backdate(amount, now, started, arrived) => {
      _ = @backdate(amount, now, started, arrived) catch _ {}
    }
    :skip => @skip()
    :put_back => @put_back()
    :expire => @expire()
    :expire_if_due(now) => @expire_if_due(now)
    :drop_job(now) => @drop_job(now) catch _ {}
  }

  none
}

// **Waiting is free.** Once she has sent a line, nothing that she does, at any time or in any
// order, makes another stretch until the client writes or she opens a job.
pub fn is_waiting_free(take conversation: Conversation, replied_at: Uptime, later: [Move]) -> Bool {
  claim result

  _ = conversation.reply(replied_at)
  for move in later {
    // Only a line from the client can take the last word from her.
    invariant conversation.awaits_client()

    if conversation.make_move(move) is not none { return false }
  }

  true
}

// **Saying it again adds no time,** however much later she does.
pub fn is_repeat_harmless(
  take conversation: Conversation,
  amount: Duration,
  now: Now,
  later: Now,
  server_started: Uptime,
  oldest_arrived: Uptime?,
) -> Bool {
  claim if now.uptime <= later.uptime { result }

  _ = conversation.make_move(:backdate(amount, now, server_started, oldest_arrived))
  once = copy conversation
  _ = conversation.make_move(:backdate(amount, later, server_started, oldest_arrived))
  conversation == once
}

// **A wait stays free, and no stretch outlasts the attention limit.** She replies, the client
// writes, and she reads that and then does anything else.
pub fn stretch_after_wait(
  take conversation: Conversation,
  replied_at: Uptime,
  heard_at: Uptime,
  attention_limit: AttentionLimit,
  later: [Move],
) -> Stretch? {
  require every move in later {
    if move is :read(now, its_limit) { now.uptime >= heard_at and its_limit == attention_limit }
  }

  claim if succeeds and result?.span is some(span) {
    span.start * 1_000_000 >= heard_at.micros()
      and (span.end - span.start) * 1_000_000 <= attention_limit.micros()
  }

  _ = conversation.reply(replied_at)
  _ = conversation.hear(heard_at)
  for move in later {
    invariant conversation.free_until >= heard_at
    invariant if conversation.clock is some(clock) {
      clock.since.uptime >= heard_at and clock.lifetime() <= attention_limit
    }

    if conversation.make_move(move) is some(stretch) { return stretch }
  }

  none
}
