// The terms that claims about the meter use. None of this runs.
part of meter

// ## Charges

// Whose each charge is and what it's for, which is everything but its seconds.
spec fn subjects(charges: [Charge]) -> [(Name, Stretch)] {
  charges.map(charge => (charge.client, charge.stretch))
}

spec fn total(charges: [Charge]) -> Int { charges.sum(charge => charge.seconds) }

pub spec fn total_for(charges: [Charge], name: Name) -> Int {
  charges.sum(charge => if charge.client == name { charge.seconds } else { 0 })
}

// The whole length of this client's stretches.
pub spec fn at_stake(charges: [Charge], name: Name) -> Int {
  charges.sum(charge => {
    if charge.client == name { charge.stretch.span.end - charge.stretch.span.start } else { 0 }
  })
}

// Whether the second is in a stretch that ends by `until`.
spec fn is_finished(charges: [Charge], second: Size, until: Size) -> Bool {
  any charge in charges { charge.covers(second) and charge.stretch.span.end <= until }
}

// How many of the seconds from `start` to `end` are in at least one stretch.
spec fn attended(charges: [Charge], start: Size, end: Size) -> Int {
  claim 0 <= result <= max(end - start, 0)
  claim if charges.is_empty() { result == 0 }

  if end <= start { return 0 }
  attended(charges, start, end - 1) + Int(charges.any(charge => charge.covers(end - 1)))
}

spec fn attended_in(charges: [Charge], spans: [Span]) -> Int {
  spans.sum(span => attended(charges, span.start, span.end))
}

// ## Seconds that are kept

spec fn has_second(spans: [Span], second: Int) -> Bool {
  any span in spans { span.start <= second < span.end }
}

pub spec fn Meter.keeps(self, second: Int) -> Bool { has_second(@kept, second) }

spec fn are_in_order(spans: [Span]) -> Bool {
  every i, span in spans {
    every j in 0..i { spans[j].end <= span.start }
  }
}

spec fn length(spans: [Span]) -> Int { spans.sum(span => span.end - span.start) }

spec fn overlap(spans: [Span], own: Span) -> Int {
  spans.sum(span => max(min(span.end, own.end) - max(span.start, own.start), 0))
}

// ## Taking turns

// How many of the stretches this second is in.
spec fn sharing(charges: [Charge], second: Size) -> Int {
  charges.count(charge => charge.covers(second))
}

spec fn has_turn(charges: [Charge], i: Int, second: Size) -> Bool {
  0 <= i < charges.size
    and charges[i].covers(second)
    and second % sharing(charges, second) == sharing(charges[..i], second)
}

// How many of the seconds from `start` to `end` go to the charge at `i`.
spec fn turns(charges: [Charge], i: Int, start: Size, end: Size) -> Int {
  claim result >= 0

  if end <= start { return 0 }
  turns(charges, i, start, end - 1) + Int(has_turn(charges, i, end - 1))
}

spec fn turns_in(charges: [Charge], i: Int, spans: [Span]) -> Int {
  spans.sum(span => turns(charges, i, span.start, span.end))
}

// Whether no stretch begins or ends partway from `start` to `end`.
spec fn is_steady(charges: [Charge], start: Size, end: Size) -> Bool {
  every charge in charges {
    span = charge.stretch.span
    not start < span.start < end and not start < span.end < end
  }
}

// Whether the second is billed exactly if it's in a stretch, and then to the one whose turn it is.
spec fn Rota.fits(self, charges: [Charge], second: Size) -> Bool {
  payer = @payer_of(second)
  (payer is not none) == charges.any(charge => charge.covers(second))
    and every i: Size { (payer == i) == has_turn(charges, i, second) }
}

// Together the charges have gained the attended seconds from `start` to `end`, and each has gained
// its own turns, which are no more than its stretch has of those seconds.
spec fn gained_within(charges: [Charge], earlier: [Charge], start: Size, end: Size) -> Bool {
  total(charges) == total(earlier) + attended(earlier, start, end)
    and charges.size == earlier.size
    and every i, charge in charges {
      span = charge.stretch.span
      most = max(min(span.end, end) - max(span.start, start), 0)
      charge.client == earlier[i].client
        and charge.stretch == earlier[i].stretch
        and charge.seconds == earlier[i].seconds + turns(earlier, i, start, end)
        and charge.seconds <= earlier[i].seconds + most
    }
}

spec fn Meter.has_only_given_out(self, earlier: Meter) -> Bool {
  @position == earlier.position
    and @billed == earlier.billed
    and has_shared(@held_up, @kept, earlier.held_up, earlier.kept)
}

// Whether the charges have gained just their shares of the seconds that were kept, and aren't now.
spec fn has_shared(charges: [Charge], kept: [Span], earlier: [Charge], was_kept: [Span]) -> Bool {
  total(charges) + attended_in(earlier, kept) == total(earlier) + attended_in(earlier, was_kept)
    and charges.size == earlier.size
    and every i, charge in charges {
      charge.client == earlier[i].client
        and charge.stretch == earlier[i].stretch
        and charge.seconds + turns_in(earlier, i, kept)
          == earlier[i].seconds + turns_in(earlier, i, was_kept)
    }
}
