// Whose turn it is in one conversation, and the stretches of time that follow from that.
//
// A client's line is first unread, then in hand once she has read it, and then answered. A stretch
// runs from her reading the latest of the lines in hand to her reply. While the last word is hers,
// she may be waiting for the client, so no clock runs. She can move the start of a clock back, but
// not into such a wait.
//
// A job is a clock that she announces in a line of her own. It runs from there to her next line,
// whoever has the last word and whatever she reads.
part conversation/proofs

import server/store
import ./refusal { Refusal }
import ./values { AttentionLimit, JobLimit }

pub const max_backlog = 1_000

// Each conversation numbers its own lines from 1, so the numbers say nothing about other clients.
pub type LineNumber = Size

// How long the server has run, over all of its starts. Billing goes by this and never by the date,
// which can be set forward or back.
pub type Uptime = Duration where it >= 0s

pub data Now { uptime: Uptime, date: Moment }

// The seconds of uptime from `start` up to but not including `end`.
pub data Span { start: Size, end: Size } where start < end

// The lines behind a stretch: the first and last that she read, when its clock began, and her
// reply. For a job, the line that opened it is both the first and the last, and gives the date.
pub data Evidence {
  first: LineNumber,
  last: LineNumber,
  began_at: Moment,
  reply: LineNumber,
  is_job: Bool = false,
}

pub Evidence is store.Row { began_at as "read_at" }

pub data Stretch { span: Span, evidence: Evidence }

// What she announced, and in which line.
pub data Job { line: LineNumber, limit: JobLimit }

// A client's running clock, which a `READ` or a job started. It only becomes a stretch if she
// replies before it expires.
pub data ClientClock { since: Now, expires: Uptime, job: Job? = none }

pub fn ClientClock.is_job(self) -> Bool { @job is not none }

// Whether a `READ` started it.
pub fn ClientClock.is_read(self) -> Bool {
  // Other claims call this and `is_job`, so only this one would notice a mistake in them.
  claim result == (@job is none)

  not @is_job()
}

// Part of a second is never billed.
pub fn ClientClock.first_second(self) -> Size { @since.uptime.micros().ceil_div(1_000_000) }

pub fn ClientClock.lifetime(self) -> Duration { @expires - @since.uptime }

pub fn ClientClock.has_expired(self, now: Uptime) -> Bool { now > @expires }

pub fn ClientClock.is_overdue(self, now: Uptime) -> Bool {
  @job is some(job) and now > @since.uptime + 1s * job.limit
}

pub type Conversation {
  pub readonly last_line: LineNumber = 0,
  pub readonly last_heard: LineNumber = 0,  // The latest line that the client wrote.
  pub readonly unread: List<LineNumber> = [],
  pub readonly in_hand: List<LineNumber> = [],
  pub readonly clock: ClientClock? = none,
  // How many clocks have run out, so that she can be told of each.
  pub readonly expiries: Size = 0,
  // When she last stopped waiting for the client, or a job of theirs ended with no charge.
  pub readonly free_until: Uptime = 0s,
}
  // Apart from a job, no clock runs unless she has read something that she has yet to answer.
  claim @clock is none or @clock?.job is not none or not @in_hand.is_empty()

  // Nor does one run unless the client had the last word.
  claim @last_heard <= @last_line
    and (@clock is none or @clock?.job is not none or @last_heard == @last_line)

  // A job's line has been sent, so the next job has another.
  claim if @clock?.job is some(job) { job.line <= @last_line }

pub Conversation is store.Row { clock as "attention" }

pub fn Conversation.new() -> Conversation { Conversation {} }

fn Conversation.awaits_client(self) -> Bool { @last_heard < @last_line }

fn Conversation.keep_free_until(edit self, end: Uptime) { @free_until = max(@free_until, end) }

pub fn Conversation.job(self) -> Job? { @clock?.job }

// How many of the client's lines she has yet to answer.
pub fn Conversation.backlog(self) -> Int { @unread.size + @in_hand.size }

// Takes a line from the client, and returns its number.
pub fn Conversation.hear(edit self, now: Uptime) -> LineNumber {
  claim succeeds == (old @unread.size + old @in_hand.size < max_backlog)
  claim if succeeds { @last_heard == result and @last_line == result }
  claim if succeeds {
    result == old @last_line + 1 and @unread == old @unread + [result]
  }

  // A client can neither start their clock nor stop it.
  claim @clock == old @clock

  // Their first line after hers ends her wait.
  claim @free_until
    == if succeeds and old @last_heard < old @last_line {
      max(old @free_until, now)
    } else {
      old @free_until
    }

  if @backlog() >= max_backlog { fail Refusal.backlog }
  if @awaits_client() { @keep_free_until(now) }
  @last_line += 1
  @last_heard = @last_line
  @unread.push(@last_line)
  @last_line
}

// She reads every unanswered line. A clock that this starts lasts for the attention limit.
pub fn Conversation.read(edit self, now: Now, attention_limit: AttentionLimit) {
  claim @unread.is_empty() and @in_hand == old @in_hand + old @unread

  spec was_running = old @clock is some(was) and now.uptime <= was.expires
  spec had_job = was_running and (old self).job() is not none

  // Outside a job, the silence before a line that she reads is free, since she may have been
  // waiting.
  claim if not had_job and not (old @unread).is_empty() and @last_heard == @last_line {
    @clock?.since == now
  }

  // Looking again leaves a running clock as it was, and any read leaves a job. Any other clock is
  // new.
  claim if had_job or (was_running and (old @unread).is_empty()) {
    @clock == old @clock
  } else {
    @clock is none or @clock == ClientClock { since: now, expires: now.uptime + attention_limit }
  }

  @expire_if_due(now.uptime)
  if @unread.is_empty() and @clock is not none { return }

  @in_hand.append(replace(edit @unread, []))
  if @in_hand.is_empty() or @awaits_client() or @job() is not none { return }

  @clock = ClientClock { since: now, expires: now.uptime + attention_limit }
}

// **How far back `SPENT` goes.** A clock goes back past none of these:
// - The server's latest start. Uptime leaves an outage out, so other seconds would take its place.
// - The arrival of the oldest line in hand, which is the first that the charge will point to.
// - The end of her wait for the client, or of a job of theirs that was dropped or ran out.
fn Conversation.earliest_start(self, server_started: Uptime, oldest_arrived: Uptime) -> Uptime {
  max(max(server_started, oldest_arrived), @free_until)
}

// Moves the start of a read's clock back to `amount` ago, but no further than `earliest_start`.
// Returns how long it has now run. `oldest_arrived` is none if she has no line in hand.
pub fn Conversation.backdate(
  edit self,
  amount: Duration,
  now: Now,
  server_started: Uptime,
  oldest_arrived: Uptime?,
) -> Duration {
  claim succeeds
    == (oldest_arrived is not none
      and old @clock is some(was)
      and was.is_read()
      and now.uptime <= was.expires)
  claim if fails { self == old self }
  claim self == Conversation { ..old self, clock: @clock }

  // It goes back as far as it may, and runs out that much sooner. One that has run as long stays.
  claim if succeeds and oldest_arrived is some(arrived) {
    spec since_wait = now.uptime - @free_until
    spec reach =
      min(min(amount, since_wait), min(now.uptime - server_started, now.uptime - arrived))
    old @clock is some(was)
      and @clock is some(it)
      and result == now.uptime - it.since.uptime
      and if now.uptime - was.since.uptime >= reach {
        it == was
      } else {
        result == reach
          and it.since.date == now.date - reach
          and it.is_backdated_from(was, @free_until)
      }
  }

  (some(clock), some(arrived)) = (@clock, oldest_arrived) else fail Refusal.no_clock
  if clock.is_job() or clock.has_expired(now.uptime) { fail Refusal.no_clock }

  start = max(now.uptime - amount, @earliest_start(server_started, arrived))
  if start >= clock.since.uptime { return now.uptime - clock.since.uptime }

  elapsed = now.uptime - start
  @clock = ClientClock {
    since: Now { uptime: start, date: now.date - elapsed },
    expires: start + clock.lifetime(),
  }

  elapsed
}

// She sends a line, which becomes `last_line`. Returns the stretch that it ends, if there's one.
pub fn Conversation.reply(edit self, now: Uptime) -> Stretch? {
  claim @last_line == old @last_line + 1 and @unread == old @unread
  claim @clock is none and @in_hand.is_empty()

  // A stretch lies between the start of its clock and her reply, and points to both.
  claim if result is some(stretch) {
    old @clock is some(ended)
      and ended.since.uptime.micros() <= stretch.span.start * 1_000_000
      and stretch.span.end * 1_000_000 <= now.micros()
      and now <= ended.expires
      and stretch.evidence.began_at == ended.since.date
      and stretch.evidence.reply == @last_line
      and stretch.evidence.is_job == ended.is_job()
      and if ended.job is some(job) {
        stretch.evidence.first == job.line
          and stretch.evidence.last == job.line
          and stretch.span.end - stretch.span.start <= job.limit
      } else {
        (old @in_hand).first() == stretch.evidence.first
          and (old @in_hand).last() == stretch.evidence.last
      }
  }

  // If she replies in time, she loses less than two seconds to rounding, or has a job's whole
  // limit.
  claim if old @clock is some(ended) and now <= ended.expires {
    spec seconds = if result is some(stretch) { stretch.span.end - stretch.span.start } else { 0 }
    (seconds + 2) * 1_000_000 > now.micros() - ended.since.uptime.micros()
      or ended.job?.limit == seconds
  }

  @expire_if_due(now)
  stretch = @stretch_until(now, reply: @last_line + 1)
  @clock = none
  @in_hand.clear()
  @last_line += 1
  stretch
}

fn Conversation.stretch_until(self, now: Uptime, reply: LineNumber) -> Stretch? {
  clock = try @clock
  start = clock.first_second()
  if start >= now.seconds() { return none }

  began_at = clock.since.date
  match clock.job {
    some(job) => Stretch {
      span: Span { start, end: min(now.seconds(), start + job.limit) },
      evidence: Evidence { first: job.line, last: job.line, began_at, reply, is_job: true },
    }
    none => Stretch {
      span: Span { start, end: now.seconds() },
      evidence: Evidence { first: @in_hand[0], last: @in_hand[@in_hand.size - 1], began_at, reply },
    }
  }
}

// The line that she has just sent announces a job, which expires `attention_limit` after its own
// limit has passed.
pub fn Conversation.open_job(
  edit self,
  limit: JobLimit,
  now: Now,
  attention_limit: AttentionLimit,
) {
  @clock = ClientClock {
    since: now,
    expires: now.uptime + 1s * limit + attention_limit,
    job: Job { line: @last_line, limit },
  }
}

// Closes the job with no charge.
pub fn Conversation.drop_job(edit self, now: Uptime) {
  @expire_if_due(now)
  if @job() is none { fail Refusal.no_job }
  @keep_free_until(now)
  @clock = none
}

// The lines in hand need no more answer. A job doesn't depend on them, and goes on.
pub fn Conversation.skip(edit self) {
  claim @unread == old @unread

  if @job() is none { @clock = none }
  @in_hand.clear()
}

// She may never have seen the lines in hand, so they're unread again.
pub fn Conversation.put_back(edit self) {
  @unread = @in_hand + @unread
  @skip()
}

// The clock has run out, and makes no charge. The lines stay in hand, so she can read them again.
pub fn Conversation.expire(edit self) {
  if @clock is some(clock) and clock.is_job() { @keep_free_until(clock.expires) }
  @clock = none
  @expiries += 1
}

pub fn Conversation.expire_if_due(edit self, now: Uptime) {
  if @clock is some(clock) and clock.has_expired(now) { @expire() }
}
