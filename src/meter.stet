// Shares out the seconds in which stretches overlap. The meter gives out each second once, to one
// stretch. Since a clock can be moved back, it keeps a second until a charge needs it, or until no
// clock can reach it.
import server/store
import ./conversation { Span, Stretch }
import ./values { Name }

// A stretch, and how many of its seconds its client pays for.
pub data Charge { client: Name, stretch: Stretch, seconds: Size = 0 }

fn Charge.covers(self, second: Int) -> Bool {
  // The claims below call this too, so only this one would notice a mistake in it.
  claim result == (second >= @stretch.span.start and second + 1 <= @stretch.span.end)

  @stretch.span.start <= second < @stretch.span.end
}

// Whose each charge is and what it's for, which is everything but its seconds.
spec fn subjects(charges: [Charge]) -> [(Name, Stretch)] {
  charges.map(charge => (charge.client, charge.stretch))
}

pub type Meter {
  pub readonly position: Size = 0,  // It has passed over every second of uptime before this one.
  pub readonly billed: Size = 0,  // The total of all the charges that `advance` has returned.
  pub readonly held_up: List<Charge> = [],  // The charges that it has yet to return.
  pub readonly kept: List<Span> = [],  // The seconds that it has passed over but not given out.
}
  // **No moment is billed twice.** All charges together never exceed the time that has passed, even
  // with every second that's kept.
  claim @billed + @held_up.sum(charge => charge.seconds) + @kept.sum(span => span.end - span.start)
    <= @position

  // Nobody pays for more of their own stretch than the meter has given out.
  // allow(slow-guard): it runs as the store opens, and `kept` has about a span per recent charge.
  claim every charge in @held_up {
    own = charge.stretch.span
    charge.seconds + @kept.sum(span => max(min(span.end, own.end) - max(span.start, own.start), 0))
      <= max(min(own.end, @position) - own.start, 0)
  }

  // No second is kept twice, or before it has passed.
  // allow(slow-guard): as above.
  claim every i, span in @kept {
    every j in 0..i { @kept[j].end <= span.start }
  }
  claim every span in @kept { span.end <= @position }

pub Meter is store.Row { held_up as "pending" }

pub fn Meter.new() -> Meter { Meter {} }

// The stretch will get no share of any second that has already been given out.
pub fn Meter.add(edit self, client: Name, stretch: Stretch) {
  claim @held_up == old @held_up + [Charge { client, stretch, seconds: 0 }]
  claim @position == old @position and @billed == old @billed and @kept == old @kept

  proof overlap_fits(@kept, stretch.span, @position)
  @held_up.push(Charge { client, stretch })
}

// Returns the charges whose stretches end by `until`. It gives out the seconds of those stretches,
// and all the others before `keep_from`.
pub fn Meter.advance(edit self, until: Size, keep_from: Size) -> List<Charge> {
  require keep_from <= until

  claim @position == max(old @position, until)
  claim @billed == old @billed + result.sum(charge => charge.seconds)
  claim every charge in result {
    charge.seconds <= charge.stretch.span.end - charge.stretch.span.start
  }

  // A charge comes out once, when its stretch has passed, with the client and the lines that it
  // went in with.
  claim subjects(result) == subjects(old @held_up).filter(it => it.1.span.end <= until)
  claim subjects(@held_up) == subjects(old @held_up).filter(it => it.1.span.end > until)

  // It keeps just the recent seconds that it hadn't given out, and that no finished charge covers.
  claim every second: Size {
    @keeps(second)
      == (((old self).keeps(second) or old @position <= second < until)
        and second >= keep_from
        and not is_finished(old @held_up, second, until))
  }

  // Of the other seconds, each that's in any stretch is billed once, and no other is.
  claim @billed + total(@held_up) + attended_in(old @held_up, @kept)
    == old @billed
      + total(old @held_up)
      + attended_in(old @held_up, old @kept)
      + attended(old @held_up, old @position, until)

  // Each charge gains just those on which it's that charge's turn.
  claim every i, earlier in old @held_up {
    any charge in result + @held_up {
      charge.client == earlier.client
        and charge.stretch == earlier.stretch
        and charge.seconds + turns_in(old @held_up, i, @kept)
          == earlier.seconds
            + turns_in(old @held_up, i, old @kept)
            + turns(old @held_up, i, old @position, until)
    }
  }

  // A client is billed no more than the length of their own stretches that came out.
  claim every name: Name {
    total_for(result, name) + at_stake(@held_up, name) <= at_stake(old @held_up, name)
  }

  @pass_to(until)
  @give_out_due(until, keep_from)
  proof split_keeps_subjects(@held_up, until)
  @take_complete(until)
}

fn Meter.take_complete(edit self, until: Size) -> List<Charge> {
  claim result == (old @held_up).filter(charge => charge.stretch.span.end <= until)
  claim @held_up == (old @held_up).filter(charge => charge.stretch.span.end > until)
  claim @position == old @position and @kept == old @kept
  claim @billed == old @billed + total(result)
  claim @billed + total(@held_up) == old @billed + total(old @held_up)
  claim every name: Name {
    total_for(result, name) + at_stake(@held_up, name) <= at_stake(old @held_up, name)
  }

  prove every charge in @held_up {
    charge.seconds <= charge.stretch.span.end - charge.stretch.span.start
  }

  complete = @held_up.filter(charge => charge.stretch.span.end <= until)
  @held_up.retain(charge => charge.stretch.span.end > until)
  @billed += complete.sum(charge => charge.seconds)
  complete
}

fn Meter.pass_to(edit self, until: Size) {
  claim @position == max(old @position, until)
    and @billed == old @billed
    and @held_up == old @held_up
  claim every second: Size {
    @keeps(second) == ((old self).keeps(second) or old @position <= second < until)
  }

  claim attended_in(@held_up, @kept)
    == attended_in(@held_up, old @kept) + attended(@held_up, old @position, until)
  claim every i: Int {
    turns_in(@held_up, i, @kept)
      == turns_in(@held_up, i, old @kept) + turns(@held_up, i, old @position, until)
  }

  if until <= @position { return }

  if @kept.last() is some(last) and last.end == @position {
    proof parts_add_up(@held_up, last.start, @position, until)
    @kept[@kept.size - 1] = Span { start: last.start, end: until }
  } else {
    @kept.push(Span { start: @position, end: until })
  }

  @position = until
}

fn Meter.give_out_due(edit self, until: Size, keep_from: Size) {
  claim @has_only_given_out(old self)
  claim every second: Size {
    @keeps(second)
      == ((old self).keeps(second)
        and second >= keep_from
        and not is_finished(old @held_up, second, until))
  }

  @give_out(0, keep_from)
  for span in @held_up.map(charge => charge.stretch.span) {
    spec before = self
    if span.end <= until { @give_out(span.start, span.end) }

    // What the charges have gained so far doesn't change whose turn a second is.
    proof same_stretches_share_spans_alike(before.held_up, old @held_up, before.kept)
    proof same_stretches_share_spans_alike(before.held_up, old @held_up, @kept)
  }
}

// Gives out the seconds from `start` to `end` that it still keeps.
fn Meter.give_out(edit self, start: Size, end: Size) {
  claim @has_only_given_out(old self)
  claim every second: Size {
    @keeps(second) == ((old self).keeps(second) and not start <= second < end)
  }

  var left = List<Span>()
  for done, span in @kept {
    invariant has_shared(@held_up, left, old @held_up, @kept[..done])
    invariant every second: Size {
      has_second(left, second) == (has_second(@kept[..done], second) and not start <= second < end)
    }

    invariant are_in_order(left)
    invariant every piece in left { done > 0 and piece.end <= @kept[done - 1].end }
    invariant total(@held_up) + length(left) <= total(old @held_up) + length(@kept[..done])
    invariant every i, charge in old @held_up {
      @held_up[i].seconds + overlap(left, charge.stretch.span)
        <= charge.seconds + overlap(@kept[..done], charge.stretch.span)
    }

    from = start.clamp(span.start, span.end)
    to = end.clamp(from, span.end)
    proof parts_add_up(old @held_up, span.start, from, to)
    proof parts_add_up(old @held_up, span.start, to, span.end)
    proof same_stretches_share_alike(@held_up, old @held_up)
    if span.start < from { left.push(Span { start: span.start, end: from }) }
    if to < span.end { left.push(Span { start: to, end: span.end }) }

    // Nights and weekends go by in one step.
    if not @held_up.is_empty() { share_out(edit @held_up, from, to) }
  }

  @kept = left
}

spec fn has_second(spans: [Span], second: Int) -> Bool {
  any span in spans { span.start <= second < span.end }
}

pub spec fn Meter.keeps(self, second: Int) -> Bool { has_second(@kept, second) }

// Whether the second is in a stretch that ends by `until`.
spec fn is_finished(charges: [Charge], second: Size, until: Size) -> Bool {
  any charge in charges { charge.covers(second) and charge.stretch.span.end <= until }
}

spec fn are_in_order(spans: [Span]) -> Bool {
  every i, span in spans {
    every j in 0..i { spans[j].end <= span.start }
  }
}

spec fn length(spans: [Span]) -> Int { spans.sum(span => span.end - span.start) }

spec fn overlap(spans: [Span], own: Span) -> Int {
  spans.sum(span => max(min(span.end, own.end) - max(span.start, own.start), 0))
}

spec fn attended_in(charges: [Charge], spans: [Span]) -> Int {
  spans.sum(span => attended(charges, span.start, span.end))
}

spec fn turns_in(charges: [Charge], i: Int, spans: [Span]) -> Int {
  spans.sum(span => turns(charges, i, span.start, span.end))
}

spec fn Meter.has_only_given_out(self, earlier: Meter) -> Bool {
  @position == earlier.position
    and @billed == earlier.billed
    and has_shared(@held_up, @kept, earlier.held_up, earlier.kept)
}

// Whether the charges have gained just their shares of the seconds that were kept, and aren't now.
spec fn has_shared(charges: [Charge], kept: [Span], earlier: [Charge], was_kept: [Span]) -> Bool {
  total(charges) + attended_in(earlier, kept) == total(earlier) + attended_in(earlier, was_kept)
    and charges.size == earlier.size
    and every i, charge in charges {
      charge.client == earlier[i].client
        and charge.stretch == earlier[i].stretch
        and charge.seconds + turns_in(earlier, i, kept)
          == earlier[i].seconds + turns_in(earlier, i, was_kept)
    }
}

proof fn parts_add_up(charges: [Charge], start: Size, middle: Size, end: Size) {
  require start <= middle <= end

  claim attended(charges, start, end)
    == attended(charges, start, middle) + attended(charges, middle, end)
  claim every i: Int {
    turns(charges, i, start, end)
      == turns(charges, i, start, middle) + turns(charges, i, middle, end)
  }

  decreases end

  if middle < end { parts_add_up(charges, start, middle, end - 1) }
}

proof fn same_stretches_share_alike(charges: [Charge], earlier: [Charge]) {
  require charges.size == earlier.size
  require every i, charge in charges { charge.stretch == earlier[i].stretch }

  claim every start: Size {
    every end: Size {
      attended(charges, start, end) == attended(earlier, start, end)
    }
  }

  claim every i: Int {
    every start: Size {
      every end: Size {
        turns(charges, i, start, end) == turns(earlier, i, start, end)
      }
    }
  }

  prove every second: Size {
    every i: Int { has_turn(charges, i, second) == has_turn(earlier, i, second) }
  }
}

proof fn same_stretches_share_spans_alike(charges: [Charge], earlier: [Charge], spans: [Span]) {
  require charges.size == earlier.size
  require every i, charge in charges { charge.stretch == earlier[i].stretch }

  claim attended_in(charges, spans) == attended_in(earlier, spans)
  claim every i: Int { turns_in(charges, i, spans) == turns_in(earlier, i, spans) }

  same_stretches_share_alike(charges, earlier)
}

proof fn overlap_fits(spans: [Span], own: Span, end: Size) {
  require are_in_order(spans)
  require every span in spans { span.end <= end }

  claim overlap(spans, own) <= max(min(own.end, end) - own.start, 0)

  if spans.last() is some(last) { overlap_fits(spans[..spans.size - 1], own, last.start) }
}

proof fn split_keeps_subjects(charges: [Charge], until: Size) {
  claim subjects(charges.filter(charge => charge.stretch.span.end <= until))
    == subjects(charges).filter(it => it.1.span.end <= until)
  claim subjects(charges.filter(charge => charge.stretch.span.end > until))
    == subjects(charges).filter(it => it.1.span.end > until)
}

spec fn total(charges: [Charge]) -> Int { charges.sum(charge => charge.seconds) }

pub spec fn total_for(charges: [Charge], name: Name) -> Int {
  charges.sum(charge => if charge.client == name { charge.seconds } else { 0 })
}

// The whole length of this client's stretches.
pub spec fn at_stake(charges: [Charge], name: Name) -> Int {
  charges.sum(charge => {
    if charge.client == name { charge.stretch.span.end - charge.stretch.span.start } else { 0 }
  })
}

// How many of the seconds from `start` to `end` are in at least one stretch.
spec fn attended(charges: [Charge], start: Size, end: Size) -> Int {
  claim 0 <= result <= max(end - start, 0)
  claim if charges.is_empty() { result == 0 }

  if end <= start { return 0 }
  attended(charges, start, end - 1) + Int(charges.any(charge => charge.covers(end - 1)))
}

// Together the charges have gained the attended seconds from `start` to `end`, and each has gained
// its own turns, which are no more than its stretch has of those seconds.
spec fn gained_within(charges: [Charge], earlier: [Charge], start: Size, end: Size) -> Bool {
  total(charges) == total(earlier) + attended(earlier, start, end)
    and charges.size == earlier.size
    and every i, charge in charges {
      span = charge.stretch.span
      most = max(min(span.end, end) - max(span.start, start), 0)
      charge.client == earlier[i].client
        and charge.stretch == earlier[i].stretch
        and charge.seconds == earlier[i].seconds + turns(earlier, i, start, end)
        and charge.seconds <= earlier[i].seconds + most
    }
}

fn share_out(edit charges: [Charge], start: Size, end: Size) {
  require start <= end

  claim gained_within(charges, old charges, start, end)

  // A backlog may be long, so it's only looked through when a stretch begins or ends.
  var rota = Rota { sharers: [], until: start }
  for second in start..end {
    invariant gained_within(charges, old charges, start, second)
    invariant second <= rota.until
    invariant every later in second..rota.until { rota.fits(old charges, later) }

    proof only_stretches_matter(charges, old charges)  // This keeps the search short.
    if second == rota.until { rota = rota_from(charges, second, end) }
    if rota.payer_of(second) is some(payer) { charges[payer].seconds += 1 }
  }
}

proof fn only_stretches_matter(charges: [Charge], earlier: [Charge]) {
  require charges.size == earlier.size
  require every i, charge in charges { charge.stretch == earlier[i].stretch }

  claim every rota: Rota {
    every second: Size { rota.fits(charges, second) == rota.fits(earlier, second) }
  }

  // These two steps keep the search short.
  prove every second: Size {
    every i in 0..=charges.size {
      sharing(charges[..i], second) == sharing(earlier[..i], second)
    }
  }

  prove every second: Size {
    every i: Size { has_turn(charges, i, second) == has_turn(earlier, i, second) }
  }
}

// The positions of the charges that share each second, until a stretch next begins or ends.
data Rota { sharers: List<Size>, until: Size }

// They take turns, a second each.
fn Rota.payer_of(self, second: Size) -> Size? {
  if @sharers.is_empty() { none } else { @sharers[second % @sharers.size] }
}

// Whether the second is billed exactly if it's in a stretch, and then to the one whose turn it is.
spec fn Rota.fits(self, charges: [Charge], second: Size) -> Bool {
  payer = @payer_of(second)
  (payer is not none) == charges.any(charge => charge.covers(second))
    and every i: Size { (payer == i) == has_turn(charges, i, second) }
}

fn rota_from(charges: [Charge], second: Size, end: Size) -> Rota {
  require second < end

  claim second < result.until <= end
  claim every later in second..result.until { result.fits(charges, later) }

  var sharers = List<Size>(), until = end
  for i, charge in charges {
    invariant second < until <= end and is_steady(charges[..i], second, until)
    invariant sharers.size == sharing(charges[..i], second)
    invariant every rank, at in sharers {
      at < i and charges[at].covers(second) and sharing(charges[..at], second) == rank
    }

    invariant every at in 0..i {
      if charges[at].covers(second) { sharers.get(sharing(charges[..at], second)) == at }
    }

    if charge.covers(second) { sharers.push(i) }
    span = charge.stretch.span
    if span.start > second { until = min(until, span.start) }
    if span.end > second { until = min(until, span.end) }
  }

  Rota { sharers, until }
}

// ## Even shares

// How many of the stretches this second is in.
spec fn sharing(charges: [Charge], second: Size) -> Int {
  charges.count(charge => charge.covers(second))
}

spec fn has_turn(charges: [Charge], i: Int, second: Size) -> Bool {
  0 <= i < charges.size
    and charges[i].covers(second)
    and second % sharing(charges, second) == sharing(charges[..i], second)
}

// How many of the seconds from `start` to `end` go to the charge at `i`.
spec fn turns(charges: [Charge], i: Int, start: Size, end: Size) -> Int {
  claim result >= 0

  if end <= start { return 0 }
  turns(charges, i, start, end - 1) + Int(has_turn(charges, i, end - 1))
}

// Whether no stretch begins or ends partway from `start` to `end`.
spec fn is_steady(charges: [Charge], start: Size, end: Size) -> Bool {
  every charge in charges {
    span = charge.stretch.span
    not start < span.start < end and not start < span.end < end
  }
}

// **Shares are even.** Take any part of a stretch in which no other begins or ends. However they're
// staggered around it, the stretch gets an equal share of that part, to within less than a second.
pub proof fn shares_are_even(charges: [Charge], i: Size, start: Size, end: Size) {
  require i < charges.size
  require charges[i].stretch.span.start <= start < end <= charges[i].stretch.span.end
  require is_steady(charges, start, end)

  spec sharers = sharing(charges, start)
  spec share = turns(charges, i, start, end)
  claim (share - 1) * sharers < end - start < (share + 1) * sharers

  turns_come_round(charges, i, start, end)
}

// In such a part, a turn comes once in each round, so only a part of one round is left over.
proof fn turns_come_round(charges: [Charge], i: Size, start: Size, end: Size) {
  require i < charges.size and charges[i].covers(start)
  require start <= end <= charges[i].stretch.span.end
  require is_steady(charges, start, end)

  spec sharers = sharing(charges, start)
  spec rank = sharing(charges[..i], start)
  claim 0 <= rank < sharers
  claim turns(charges, i, start, end) * sharers
    == end - start + wait(end, rank, sharers) - wait(start, rank, sharers)

  decreases end

  if start < end {
    turns_come_round(charges, i, start, end - 1)
    prove end % sharers
      == if (end - 1) % sharers == sharers - 1 { 0 } else { (end - 1) % sharers + 1 }
  }
}

// How long it is from this second until the next turn of the sharer with this rank.
spec fn wait(second: Int, rank: Int, sharers: Int) -> Int {
  if sharers <= 0 { return 0 }
  if second % sharers <= rank { rank - second % sharers } else { rank - second % sharers + sharers }
}
