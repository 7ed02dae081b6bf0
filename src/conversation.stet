// Whose turn it is in one conversation, and the stretches of attention that follow from that.
//
// A client's line is first unread, then in hand once she has read it, and then answered. A stretch
// runs from her reading the latest of the lines in hand to her reply. While the last word is hers,
// she may be waiting for the client, so no clock runs.
import server/store
import ./refusal { Refusal }

pub const max_backlog = 1_000

// Each conversation numbers its own lines from 1, so the numbers say nothing about other clients.
pub type LineNumber = Size

// How long the server has run, over all of its starts. Billing goes by this and never by the date,
// which can be set forward or back.
pub type Uptime = Duration where it >= 0s

pub data Now { uptime: Uptime, date: Moment }

// The seconds of uptime from `start` up to but not including `end`.
pub data Span { start: Size, end: Size } where start < end

// The lines behind a stretch: the first and last that she read, when she read them, and her reply.
pub data Evidence { first: LineNumber, last: LineNumber, began_at: Moment, reply: LineNumber }

pub Evidence is store.Row { began_at as "read_at" }

pub data Stretch { span: Span, evidence: Evidence }

// A running clock. It only becomes a stretch if she replies before it expires.
pub data Attention { since: Now, expires: Uptime }

// Part of a second is never billed.
pub fn Attention.first_second(self) -> Size { @since.uptime.micros().ceil_div(1_000_000) }

pub fn Attention.has_expired(self, now: Uptime) -> Bool { now > @expires }

pub type Conversation {
  pub readonly last_line: LineNumber = 0,
  pub readonly last_heard: LineNumber = 0,  // The latest line that the client wrote.
  pub readonly unread: List<LineNumber> = [],
  pub readonly in_hand: List<LineNumber> = [],
  pub readonly attention: Attention? = none,
  // How many clocks have run out, so that she can be told of each.
  pub readonly expiries: Size = 0,
}
  // No clock runs unless she has read something that she has yet to answer.
  claim @attention is none or not @in_hand.is_empty()

  // Nor does one run unless the client had the last word.
  claim @last_heard <= @last_line and (@attention is none or @last_heard == @last_line)

pub Conversation is store.Row

pub fn Conversation.new() -> Conversation { Conversation {} }

fn Conversation.awaits_client(self) -> Bool { @last_heard < @last_line }

// How many of the client's lines she has yet to answer.
pub fn Conversation.backlog(self) -> Int { @unread.size + @in_hand.size }

// Takes a line from the client, and returns its number.
pub fn Conversation.hear(edit self) -> LineNumber {
  claim succeeds == (old @unread.size + old @in_hand.size < max_backlog)
  claim if succeeds { @last_heard == result and @last_line == result }
  claim if succeeds {
    result == old @last_line + 1 and @unread == old @unread + [result]
  }

  // A client can neither start their clock nor stop it.
  claim @attention == old @attention

  if @backlog() >= max_backlog { fail Refusal.backlog }
  @last_line += 1
  @last_heard = @last_line
  @unread.push(@last_line)
  @last_line
}

// She reads every unanswered line. A clock that this starts lasts for `timeout`.
pub fn Conversation.read(edit self, now: Now, timeout: Uptime) {
  claim @unread.is_empty() and @in_hand == old @in_hand + old @unread

  // The silence before a line that she reads is never charged, since she may have been waiting.
  claim if not (old @unread).is_empty() and @last_heard == @last_line { @attention?.since == now }

  // Looking again leaves a running clock as it was. Any other clock is new.
  claim if (old @unread).is_empty() and old @attention is some(was) and now.uptime <= was.expires {
    @attention == was
  } else {
    @attention is none or @attention == Attention { since: now, expires: now.uptime + timeout }
  }

  @expire(now.uptime)
  if @unread.is_empty() and @attention is not none { return }

  @in_hand.append(replace(edit @unread, []))
  if @in_hand.is_empty() or @awaits_client() { return }

  @attention = Attention { since: now, expires: now.uptime + timeout }
}

// She sends a line, which becomes `last_line`. Returns the stretch that it ends, if there's one.
pub fn Conversation.reply(edit self, now: Uptime) -> Stretch? {
  claim @last_line == old @last_line + 1 and @unread == old @unread
  claim @attention is none and @in_hand.is_empty()

  // A stretch lies between her reading and her reply, and points to both.
  claim if result is some(stretch) {
    old @attention is some(ended)
      and ended.since.uptime.micros() <= stretch.span.start * 1_000_000
      and stretch.span.end * 1_000_000 <= now.micros()
      and now <= ended.expires
      and (old @in_hand).first() == stretch.evidence.first
      and (old @in_hand).last() == stretch.evidence.last
      and stretch.evidence.began_at == ended.since.date
      and stretch.evidence.reply == @last_line
  }

  // If she replies in time, she loses less than two seconds to rounding.
  claim if old @attention is some(ended) and now <= ended.expires {
    spec seconds = if result is some(stretch) { stretch.span.end - stretch.span.start } else { 0 }
    (seconds + 2) * 1_000_000 > now.micros() - ended.since.uptime.micros()
  }

  @expire(now)
  stretch = @stretch_until(now, reply: @last_line + 1)
  @skip()
  @last_line += 1
  stretch
}

fn Conversation.stretch_until(self, now: Uptime, reply: LineNumber) -> Stretch? {
  attention = try @attention
  if attention.first_second() >= now.seconds() { return none }

  Stretch {
    span: Span { start: attention.first_second(), end: now.seconds() },
    evidence: Evidence {
      first: @in_hand[0],
      last: @in_hand[@in_hand.size - 1],
      began_at: attention.since.date,
      reply,
    },
  }
}

// The lines in hand need no more answer.
pub fn Conversation.skip(edit self) {
  claim @unread == old @unread

  @attention = none
  @in_hand.clear()
}

// She may never have seen the lines in hand, so they're unread again.
pub fn Conversation.put_back(edit self) {
  @unread = @in_hand + @unread
  @skip()
}

// The clock has run out, and makes no charge. The lines stay in hand, so she can read them again.
pub fn Conversation.look_away(edit self) {
  @attention = none
  @expiries += 1
}

pub fn Conversation.expire(edit self, now: Uptime) {
  if @attention is some(attention) and attention.has_expired(now) { @look_away() }
}

// Everything that can happen in a conversation while the client says nothing.
pub type Move =
  | read(Now, timeout: Uptime)
  | reply(Uptime)
  | skip
  | put_back
  | look_away
  | expire(Uptime)

fn Conversation.make_move(edit self, move: Move) -> Stretch? {
  match move {
    :reply(now) => return @reply(now)
    :read(now, timeout) => @read(now, timeout)
    :skip => @skip()
    :put_back => @put_back()
    :look_away => @look_away()
    :expire(now) => @expire(now)
  }

  none
}

// **Waiting is free.** Once she has sent a line, nothing that she does, at any time or in any
// order, makes another stretch until the client writes. This is only here to be proved.
pub fn is_waiting_free(take conversation: Conversation, replied_at: Uptime, later: [Move]) -> Bool {
  claim result

  _ = conversation.reply(replied_at)
  for move in later {
    // Only a line from the client can take the last word from her.
    invariant conversation.awaits_client()

    if conversation.make_move(move) is not none { return false }
  }

  true
}
