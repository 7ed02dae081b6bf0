const attention_limit = 10m

fn Conversation.read_at(edit self, uptime: Uptime) {
  @read(Now { uptime, date: Moment.epoch() + uptime }, attention_limit)
}

// The client has asked a question, and she read it at this time.
fn question_read_at(uptime: Uptime) -> Conversation {
  var conversation = Conversation()
  _ = conversation.hear(0s)
  conversation.read_at(uptime)
  conversation
}

test "a stretch runs from reading to replying, and names the lines" {
  var conversation = Conversation()
  expect conversation.hear(0s) == 1 and conversation.hear(0s) == 2
  conversation.read_at(100s)
  expect conversation.reply(160s) == Stretch {
    span: Span { start: 100, end: 160 },
    evidence: Evidence { first: 1, last: 2, began_at: Moment.epoch() + 100s, reply: 3 },
  }
}

test "only whole seconds count" {
  var slow = question_read_at(1.1s), quick = question_read_at(1.9s)
  expect slow.reply(3.9s)?.span == Span { start: 2, end: 3 }
  expect quick.reply(2.1s) is none
}

test "chasing a silent client is free" {
  var conversation = question_read_at(0s)
  _ = conversation.reply(10s)
  conversation.read_at(20s)
  expect conversation.reply(60s) is none
}

test "a line that crossed with her question doesn't make her wait billable" {
  var conversation = question_read_at(0s)
  _ = conversation.hear(5s)
  _ = conversation.reply(10s)
  conversation.read_at(20s)
  expect conversation.in_hand == [2]
  expect conversation.reply(5m) is none
}

test "a reply to a line that she hasn't read is free, and leaves it unread" {
  var conversation = Conversation()
  _ = conversation.hear(0s)
  expect conversation.reply(60s) is none
  expect conversation.unread == [1]
}

test "reading a new line starts the clock over" {
  var conversation = question_read_at(0s)
  _ = conversation.hear(200s)
  conversation.read_at(300s)
  stretch = conversation.reply(320s) else panic("no stretch")
  expect stretch.span == Span { start: 300, end: 320 }
  expect stretch.evidence.first == 1 and stretch.evidence.last == 2
}

test "a line that she hasn't read doesn't disturb the clock" {
  var conversation = question_read_at(0s)
  _ = conversation.hear(200s)
  stretch = conversation.reply(320s) else panic("no stretch")
  expect stretch.span == Span { start: 0, end: 320 } and stretch.evidence.last == 1
}

test "a reply counts up to the attention limit, and no later" {
  var in_time = question_read_at(0s), late = question_read_at(0s)
  expect in_time.reply(attention_limit)?.span == Span { start: 0, end: 600 }
  expect late.reply(attention_limit + 1us) is none
}

test "reading again leaves a clock as it was, and doesn't bring back one that expired" {
  var kept = question_read_at(0s), expired = question_read_at(0s)
  kept.read_at(9m)
  expired.read_at(11m)
  expect kept == question_read_at(0s)
  expect expired.reply(15m)?.span == Span { start: 660, end: 900 }
}

test "a line that she skipped is never charged" {
  var conversation = question_read_at(0s)
  conversation.skip()
  conversation.read_at(10s)
  expect conversation.reply(60s) is none
}

test "a full backlog opens up when she answers" {
  var conversation = Conversation()
  for _ in 0..max_backlog { _ = conversation.hear(0s) }
  conversation.read_at(0s)
  expect conversation.hear(0s) fails :backlog
  _ = conversation.reply(1s)
  expect conversation.hear(1s) == max_backlog + 2
}

// ## Jobs

// She announced an hour's job at this time, in line 1.
fn job_opened_at(uptime: Uptime) -> Conversation {
  var conversation = Conversation()
  _ = conversation.reply(uptime)
  conversation.open_job(3_600, Now { uptime, date: Moment.epoch() + uptime }, attention_limit)
  conversation
}

test "a job runs from its line to her next, whatever is read or skipped in between" {
  var conversation = job_opened_at(100s)
  _ = conversation.hear(10m)
  conversation.read_at(20m)
  conversation.put_back()
  expect conversation.unread == [2]
  conversation.read_at(30m)
  conversation.skip()
  expect conversation.backlog() == 0
  expect conversation.reply(50m) == Stretch {
    span: Span { start: 100, end: 3_000 },
    evidence: Evidence {
      first: 1,
      last: 1,
      began_at: Moment.epoch() + 100s,
      reply: 3,
      is_job: true,
    },
  }
}

test "a job has only whole seconds, and is cut off once they reach its limit" {
  (closed_at, end): (Duration, Int?) = each((1.9s, none), (2s, 2), (1h + 0.9s, 3_600), (65m, 3_601))
  var conversation = job_opened_at(0.5s)
  expect conversation.reply(closed_at)?.span == end.map(it => Span { start: 1, end: it })
}

test "a job can be closed up to the attention limit past its limit, and no later" {
  var in_time = job_opened_at(0s), late = job_opened_at(0s)
  expect in_time.reply(1h + attention_limit)?.span == Span { start: 0, end: 3_600 }
  expect late.reply(1h + attention_limit + 1us) is none
  expect in_time.expiries == 0 and late.expiries == 1
}

test "only an open job can be dropped, and it's then free" {
  var open = job_opened_at(0s), expired = job_opened_at(0s), reading = question_read_at(0s)
  open.drop_job(65m)
  expect open.reply(66m) is none and open.expiries == 0
  expect expired.drop_job(71m) fails :no_job
  expect reading.drop_job(1m) fails :no_job
  expect reading == question_read_at(0s)
}

test "a line that she read during a job gets a clock only if she reads it afterward" {
  var conversation = job_opened_at(0s)
  _ = conversation.hear(10m)
  conversation.read_at(69m)
  if each(false, true) { conversation.drop_job(70m) }
  conversation.read_at(71m)
  expect conversation.reply(72m)?.span == Span { start: 71 * 60, end: 72 * 60 }
}

// ## Time that stays free

test "a wait ends at the client's first line after hers" {
  var conversation = Conversation()
  _ = conversation.hear(1m)
  expect conversation.free_until == 0s
  _ = conversation.reply(2m)
  for uptime in [5m, 7m] { _ = conversation.hear(uptime) }
  expect conversation.free_until == 5m
}

test "a job that isn't charged is free until it was dropped or ran out" {
  var dropped = job_opened_at(0s), expired = job_opened_at(0s)
  dropped.drop_job(20m)
  expired.expire_if_due(2h)
  expect dropped.free_until == 20m and expired.free_until == 1h + attention_limit
}

test "finding late that a job ran out doesn't shorten the wait after it" {
  var conversation = job_opened_at(0s)
  _ = conversation.hear(90m)
  conversation.expire_if_due(2h)
  expect conversation.free_until == 90m
}

// ## Moving a clock back

fn Conversation.backdate_at(edit self, uptime: Uptime, amount: Duration) -> Duration {
  @backdate(
    amount,
    Now { uptime, date: Moment.epoch() + uptime },
    server_started: 0s,
    oldest_arrived: 0s,
  )
}

test "a clock that was moved back counts up to the attention limit after its new start, and no later" {
  var in_time = question_read_at(20m)
  for amount in [1m, 4m] { expect in_time.backdate_at(20m, amount) == amount }
  var late = copy in_time
  expect in_time.backdate_at(26m, 9m) == attention_limit
  expect in_time.reply(26m)?.span == Span { start: 16 * 60, end: 26 * 60 }
  expect late.backdate_at(26m + 1us, 9m) fails :no_clock
  expect late.reply(26m + 1us) is none
}
