// Shares out the seconds in which stretches overlap. The meter gives out each second once, to one
// stretch. Since a clock can be moved back, it keeps a second until a charge needs it, or until no
// clock can reach it.
import server/store
import ./conversation { Span, Stretch }
import ./values { Name }

// A stretch, and how many of its seconds its client pays for.
pub data Charge { client: Name, stretch: Stretch, seconds: Size = 0 }

fn Charge.covers(self, second: Int) -> Bool {
  // The claims below call this too, so only this one would notice a mistake in it.
  claim result == (second >= @stretch.span.start and second + 1 <= @stretch.span.end)

  @stretch.span.start <= second < @stretch.span.end
}

// Whose each charge is and what it's for, which is everything but its seconds.
spec fn subjects(charges: [Charge]) -> [(Name, Stretch)] {
  charges.map(charge => (charge.client, charge.stretch))
}

pub type Meter {
  pub readonly position: Size = 0,  // It has passed over every second of uptime before this one.
  pub readonly billed: Size = 0,    // The total of all the charges that `advance` has returned.
  pub readonly pending: List<Charge> = [],
  pub readonly kept: List<Span> = [],  // The seconds that it has passed over but not given out.
}
  // **No moment is billed twice.** All charges together never exceed the time that has passed.
  claim @billed + @pending.sum(charge => charge.seconds) <= @position

  // Nobody pays for more of their own stretch than the meter has passed over.
  claim every charge in @pending {
    charge.seconds <= max(min(charge.stretch.span.end, @position) - charge.stretch.span.start, 0)
  }

pub Meter is store.Row

pub fn Meter.new() -> Meter { Meter {} }

// The stretch will get no share of any second that has already been given out.
pub fn Meter.add(edit self, client: Name, stretch: Stretch) {
  claim @pending == old @pending + [Charge { client, stretch, seconds: 0 }]
  claim @position == old @position and @billed == old @billed

  @pending.push(Charge { client, stretch })
}

// Returns the charges whose stretches end by `until`. It gives out the seconds of those stretches,
// and all the others before `keep_from`.
pub fn Meter.advance(edit self, until: Size, keep_from: Size) -> List<Charge> {
  require keep_from <= until

  claim @position == max(old @position, until)
  claim @billed == old @billed + result.sum(charge => charge.seconds)
  claim every charge in result {
    charge.seconds <= charge.stretch.span.end - charge.stretch.span.start
  }

  // A charge comes out once, when its stretch has passed, with the client and the lines that it
  // went in with.
  claim subjects(result) == subjects(old @pending).filter(it => it.1.span.end <= until)
  claim subjects(@pending) == subjects(old @pending).filter(it => it.1.span.end > until)

  // Each second that's in any stretch is billed once, and no other second is.
  claim @billed + total(@pending)
    == old @billed + total(old @pending) + attended(old @pending, old @position, until)

  // Each charge gains just the seconds on which it's that charge's turn.
  claim every i, earlier in old @pending {
    any charge in result + @pending {
      charge.client == earlier.client
        and charge.stretch == earlier.stretch
        and charge.seconds == earlier.seconds + turns(old @pending, i, old @position, until)
    }
  }

  // A client is billed no more than the length of their own stretches that came out.
  claim every name: Name {
    total_for(result, name) + at_stake(@pending, name) <= at_stake(old @pending, name)
  }

  @pass_to(until)
  @give_out(0, keep_from)
  for span in @pending.map(charge => charge.stretch.span) {
    if span.end <= until { @give_out(span.start, span.end) }
  }

  prove subjects(@pending) == subjects(old @pending)
  proof split_keeps_subjects(@pending, until)

  complete = @pending.filter(charge => charge.stretch.span.end <= until)
  @pending.retain(charge => charge.stretch.span.end > until)
  @billed += complete.sum(charge => charge.seconds)
  complete
}

fn Meter.pass_to(edit self, until: Size) {
  if until <= @position { return }

  if @kept.last() is some(last) and last.end == @position {
    @kept[@kept.size - 1] = Span { start: last.start, end: until }
  } else {
    @kept.push(Span { start: @position, end: until })
  }

  @position = until
}

// Gives out the seconds from `start` to `end` that it still keeps.
fn Meter.give_out(edit self, start: Size, end: Size) {
  var left = List<Span>()
  for span in @kept {
    from = start.clamp(span.start, span.end)
    to = end.clamp(from, span.end)
    if span.start < from { left.push(Span { start: span.start, end: from }) }
    if to < span.end { left.push(Span { start: to, end: span.end }) }

    // Nights and weekends go by in one step.
    if not @pending.is_empty() { share_out(edit @pending, from, to) }
  }

  @kept = left
}

proof fn split_keeps_subjects(charges: [Charge], until: Size) {
  claim subjects(charges.filter(charge => charge.stretch.span.end <= until))
    == subjects(charges).filter(it => it.1.span.end <= until)
  claim subjects(charges.filter(charge => charge.stretch.span.end > until))
    == subjects(charges).filter(it => it.1.span.end > until)
}

spec fn total(charges: [Charge]) -> Int { charges.sum(charge => charge.seconds) }

pub spec fn total_for(charges: [Charge], name: Name) -> Int {
  charges.sum(charge => if charge.client == name { charge.seconds } else { 0 })
}

// The whole length of this client's stretches.
pub spec fn at_stake(charges: [Charge], name: Name) -> Int {
  charges.sum(charge => {
    if charge.client == name { charge.stretch.span.end - charge.stretch.span.start } else { 0 }
  })
}

// How many of the seconds from `start` to `end` are in at least one stretch.
spec fn attended(charges: [Charge], start: Size, end: Size) -> Int {
  claim 0 <= result <= max(end - start, 0)
  claim if charges.is_empty() { result == 0 }

  if end <= start { return 0 }
  attended(charges, start, end - 1) + Int(charges.any(charge => charge.covers(end - 1)))
}

// Together the charges have gained the attended seconds from `start` to `end`, and each has gained
// its own turns, which are no more than its stretch has of those seconds.
spec fn gained_within(charges: [Charge], earlier: [Charge], start: Size, end: Size) -> Bool {
  total(charges) == total(earlier) + attended(earlier, start, end)
    and charges.size == earlier.size
    and every i, charge in charges {
      span = charge.stretch.span
      overlap = max(min(span.end, end) - max(span.start, start), 0)
      charge.client == earlier[i].client
        and charge.stretch == earlier[i].stretch
        and charge.seconds == earlier[i].seconds + turns(earlier, i, start, end)
        and charge.seconds <= earlier[i].seconds + overlap
    }
}

fn share_out(edit charges: [Charge], start: Size, end: Size) {
  require start <= end

  claim gained_within(charges, old charges, start, end)

  // A backlog may be long, so it's only looked through when a stretch begins or ends.
  var rota = Rota { sharers: [], until: start }
  for second in start..end {
    invariant gained_within(charges, old charges, start, second)
    invariant second <= rota.until
    invariant every later in second..rota.until { rota.fits(old charges, later) }

    proof only_stretches_matter(charges, old charges)  // This keeps the search short.
    if second == rota.until { rota = rota_from(charges, second, end) }
    if rota.payer_of(second) is some(payer) { charges[payer].seconds += 1 }
  }
}

proof fn only_stretches_matter(charges: [Charge], earlier: [Charge]) {
  require charges.size == earlier.size
  require every i, charge in charges { charge.stretch == earlier[i].stretch }

  claim every rota: Rota {
    every second: Size { rota.fits(charges, second) == rota.fits(earlier, second) }
  }

  // These two steps keep the search short.
  prove every second: Size {
    every i in 0..=charges.size {
      sharing(charges[..i], second) == sharing(earlier[..i], second)
    }
  }

  prove every second: Size {
    every i: Size { has_turn(charges, i, second) == has_turn(earlier, i, second) }
  }
}

// The positions of the charges that share each second, until a stretch next begins or ends.
data Rota { sharers: List<Size>, until: Size }

// They take turns, a second each.
fn Rota.payer_of(self, second: Size) -> Size? {
  if @sharers.is_empty() { none } else { @sharers[second % @sharers.size] }
}

// Whether the second is billed exactly if it's in a stretch, and then to the one whose turn it is.
spec fn Rota.fits(self, charges: [Charge], second: Size) -> Bool {
  payer = @payer_of(second)
  (payer is not none) == charges.any(charge => charge.covers(second))
    and every i: Size { (payer == i) == has_turn(charges, i, second) }
}

fn rota_from(charges: [Charge], second: Size, end: Size) -> Rota {
  require second < end

  claim second < result.until <= end
  claim every later in second..result.until { result.fits(charges, later) }

  var sharers = List<Size>(), until = end
  for i, charge in charges {
    invariant second < until <= end and is_steady(charges[..i], second, until)
    invariant sharers.size == sharing(charges[..i], second)
    invariant every rank, at in sharers {
      at < i and charges[at].covers(second) and sharing(charges[..at], second) == rank
    }

    invariant every at in 0..i {
      if charges[at].covers(second) { sharers.get(sharing(charges[..at], second)) == at }
    }

    if charge.covers(second) { sharers.push(i) }
    span = charge.stretch.span
    if span.start > second { until = min(until, span.start) }
    if span.end > second { until = min(until, span.end) }
  }

  Rota { sharers, until }
}

// ## Even shares

// How many of the stretches this second is in.
spec fn sharing(charges: [Charge], second: Size) -> Int {
  charges.count(charge => charge.covers(second))
}

spec fn has_turn(charges: [Charge], i: Int, second: Size) -> Bool {
  0 <= i < charges.size
    and charges[i].covers(second)
    and second % sharing(charges, second) == sharing(charges[..i], second)
}

// How many of the seconds from `start` to `end` go to the charge at `i`.
spec fn turns(charges: [Charge], i: Int, start: Size, end: Size) -> Int {
  claim result >= 0

  if end <= start { return 0 }
  turns(charges, i, start, end - 1) + Int(has_turn(charges, i, end - 1))
}

// Whether no stretch begins or ends partway from `start` to `end`.
spec fn is_steady(charges: [Charge], start: Size, end: Size) -> Bool {
  every charge in charges {
    span = charge.stretch.span
    not start < span.start < end and not start < span.end < end
  }
}

// **Shares are even.** Take any part of a stretch in which no other begins or ends. However they're
// staggered around it, the stretch gets an equal share of that part, to within less than a second.
pub proof fn shares_are_even(charges: [Charge], i: Size, start: Size, end: Size) {
  require i < charges.size
  require charges[i].stretch.span.start <= start < end <= charges[i].stretch.span.end
  require is_steady(charges, start, end)

  spec sharers = sharing(charges, start)
  spec share = turns(charges, i, start, end)
  claim (share - 1) * sharers < end - start < (share + 1) * sharers

  turns_come_round(charges, i, start, end)
}

// In such a part, a turn comes once in each round, so only a part of one round is left over.
proof fn turns_come_round(charges: [Charge], i: Size, start: Size, end: Size) {
  require i < charges.size and charges[i].covers(start)
  require start <= end <= charges[i].stretch.span.end
  require is_steady(charges, start, end)

  spec sharers = sharing(charges, start)
  spec rank = sharing(charges[..i], start)
  claim 0 <= rank < sharers
  claim turns(charges, i, start, end) * sharers
    == end - start + wait(end, rank, sharers) - wait(start, rank, sharers)

  decreases end

  if start < end {
    turns_come_round(charges, i, start, end - 1)
    prove end % sharers
      == if (end - 1) % sharers == sharers - 1 { 0 } else { (end - 1) % sharers + 1 }
  }
}

// How long it is from this second until the next turn of the sharer with this rank.
spec fn wait(second: Int, rank: Int, sharers: Int) -> Int {
  if sharers <= 0 { return 0 }
  if second % sharers <= rank { rank - second % sharers } else { rank - second % sharers + sharers }
}
