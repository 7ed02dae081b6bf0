fn Meter.add_span(edit self, number: Int, start: Size, end: Size) {
  evidence = conversation.Evidence { first: 1, last: 1, began_at: Moment.epoch(), reply: 2 }
  @add(number.zero_pad(4), Stretch { span: Span { start, end }, evidence })
}

// What each of these spans is billed, if the meter advances by `step` at a time, and keeps the
// last `reach` seconds.
fn shares(spans: [(Int, Int)], step: Int = 1_000, reach: Int = 0) -> List<Int> {
  var meter = Meter(), charges = List<Charge>()
  for i, (start, end) in spans { meter.add_span(i, start, end) }
  while not meter.held_up.is_empty() {
    until = meter.position + step
    charges.append(meter.advance(until, keep_from: max(until - reach, 0)))
  }

  charges.sorted_by(charge => charge.client[..]).map(charge => Int(charge.seconds))
}

expect shares([(10, 70)]) == [60]
expect shares([(0, 60), (60, 90), (200, 201)]) == [60, 30, 1]
expect shares([(0, 120), (60, 180)]) == [90, 90]
expect shares([(60, 120), (0, 300), (60, 120)]) == [20, 260, 20]
expect shares([(0, 1), (0, 1), (0, 1)]) == [1, 0, 0]

test "a charge waits until the meter has passed the end of its stretch" {
  var meter = Meter()
  meter.add_span(0, 10, 70)
  expect meter.advance(69, keep_from: each(0, 69)).is_empty()
  expect meter.advance(70, keep_from: each(0, 70)).map(charge => charge.seconds) == [60]
}

// Code that looks through the charges for each second runs out of steps here, so set no time limit.
test "two months of charges that one clock held up are settled quickly" {
  length = each(1, 400, 1_728, 10_000)  // From nearly all gaps to six at once, day and night.
  var meter = Meter()
  for i in 0..3_000 { meter.add_span(i % 6, i * 1_728, i * 1_728 + length) }

  charges = meter.advance(61 * 86_400, keep_from: 60 * 86_400 - 1_800)
  expect charges.sum(charge => charge.seconds) == 2_999 * min(length, 1_728) + length
}

test "clients who share the same time pay the same, to within a second" (start: u8, extra: u8) {
  seconds = shares(List.filled(each(1..=6), (Int(start), Int(start) + extra + 1)))
  expect seconds.all(mine => seconds.all(theirs => mine <= theirs + 1))
}

test "each attended second is billed once, however the meter advances" (
  drawn: List<(u8, u8)>,
  step: u8,
  reach: u8,
) {
  spans = drawn.map(((start, extra)) => (Int(start), Int(start) + extra + 1))
  var attended = Set<Int>()
  for (start, end) in spans {
    for second in start..end { attended.add(second) }
  }

  expect shares(spans).sum() == attended.size
  expect shares(spans, Int(step) + 1) == shares(spans)
  expect shares(spans, Int(step) + 1, reach) == shares(spans)
}

fn Meter.bills_until(edit self, until: Size) -> List<Int> {
  @advance(until, keep_from: 0).map(charge => Int(charge.seconds))
}

test "a stretch that comes late gets the seconds on both sides of a finished charge" {
  var meter = Meter()
  meter.add_span(0, 20, 50)
  expect meter.bills_until(90) == [30]
  meter.add_span(1, 10, 100)
  expect meter.bills_until(100) == [60]
}

test "a stretch that comes late shares with a charge that's held up" {
  var meter = Meter()
  meter.add_span(0, 0, 80)
  expect meter.bills_until(70).is_empty() and meter.bills_until(20).is_empty()
  meter.add_span(1, 20, 100)
  expect meter.bills_until(100) == [50, 50]
}

test "the meter keeps only the recent seconds that no charge has had" {
  var meter = Meter()
  for second in 100..1_000 {
    if second % 50 == 0 { meter.add_span(0, second - 10, second) }
    _ = meter.advance(second, keep_from: second - 99)
  }

  expect meter.kept == [Span { start: 900, end: 940 }, Span { start: 950, end: 999 }]
}

// What each span would be billed if a second could be cut up, in 60ths of one, since that divides
// among any six clients or fewer.
fn exact_shares(spans: [(Int, Int)]) -> List<Int> {
  spans.map(((start, end)) => {
    var parts = 0
    for second in start..end {
      parts += 60 / spans.count(other => other.0 <= second < other.1)
    }

    parts
  })
}

type SixOrFewer = List<(u8, u8)> where it.size <= 6

test "staggered stretches of whole minutes are shared exactly" (drawn: SixOrFewer) {
  spans = drawn.map(((start, extra)) => {
    minute = Int(start) % 8
    (minute * 60, (minute + extra % 8 + 1) * 60)
  })

  expect shares(spans).map(seconds => seconds * 60) == exact_shares(spans)
}

test "a share is off by under a second for each set of clients that it's shared with" (
  drawn: SixOrFewer,
) {
  spans = drawn.map(((start, extra)) => (Int(start), Int(start) + extra + 1))
  billed = shares(spans)
  exact = exact_shares(spans)
  edges = Set.of(spans.map(span => span.0) + spans.map(span => span.1))
  for i, (start, end) in spans {
    shared_parts = edges.count(edge => {
      start <= edge < end and spans.count(other => other.0 <= edge < other.1) > 1
    })

    expect (billed[i] * 60 - exact[i]).abs() <= shared_parts * 59
  }
}
