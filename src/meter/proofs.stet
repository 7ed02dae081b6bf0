// Proves that shares are even, and has the lemmas that the meter's other claims need. None of this
// runs.
part of meter

// ## Even shares

// **Shares are even.** Take any part of a stretch in which no other begins or ends. However they're
// staggered around it, the stretch gets an equal share of that part, to within less than a second.
pub proof fn shares_are_even(charges: [Charge], i: Size, start: Size, end: Size) {
  require i < charges.size
  require charges[i].stretch.span.start <= start < end <= charges[i].stretch.span.end
  require is_steady(charges, start, end)

  spec sharers = sharing(charges, start)
  spec share = turns(charges, i, start, end)
  claim (share - 1) * sharers < end - start < (share + 1) * sharers

  turns_come_round(charges, i, start, end)
}

// In such a part, a turn comes once in each round, so only a part of one round is left over.
proof fn turns_come_round(charges: [Charge], i: Size, start: Size, end: Size) {
  require i < charges.size and charges[i].covers(start)
  require start <= end <= charges[i].stretch.span.end
  require is_steady(charges, start, end)

  spec sharers = sharing(charges, start)
  spec rank = sharing(charges[..i], start)
  claim 0 <= rank < sharers
  claim turns(charges, i, start, end) * sharers
    == end - start + wait(end, rank, sharers) - wait(start, rank, sharers)

  decreases end

  if start < end {
    turns_come_round(charges, i, start, end - 1)
    prove end % sharers
      == if (end - 1) % sharers == sharers - 1 { 0 } else { (end - 1) % sharers + 1 }
  }
}

// How long it is from this second until the next turn of the sharer with this rank.
spec fn wait(second: Int, rank: Int, sharers: Int) -> Int {
  if sharers <= 0 { return 0 }
  if second % sharers <= rank { rank - second % sharers } else { rank - second % sharers + sharers }
}

// ## Lemmas

proof fn parts_add_up(charges: [Charge], start: Size, middle: Size, end: Size) {
  require start <= middle <= end

  claim attended(charges, start, end)
    == attended(charges, start, middle) + attended(charges, middle, end)
  claim every i: Int {
    turns(charges, i, start, end)
      == turns(charges, i, start, middle) + turns(charges, i, middle, end)
  }

  decreases end

  if middle < end { parts_add_up(charges, start, middle, end - 1) }
}

proof fn same_stretches_share_alike(charges: [Charge], earlier: [Charge]) {
  require charges.size == earlier.size
  require every i, charge in charges { charge.stretch == earlier[i].stretch }

  claim every start: Size {
    every end: Size {
      attended(charges, start, end) == attended(earlier, start, end)
    }
  }

  claim every i: Int {
    every start: Size {
      every end: Size {
        turns(charges, i, start, end) == turns(earlier, i, start, end)
      }
    }
  }

  prove every second: Size {
    every i: Int { has_turn(charges, i, second) == has_turn(earlier, i, second) }
  }
}

proof fn same_stretches_share_spans_alike(charges: [Charge], earlier: [Charge], spans: [Span]) {
  require charges.size == earlier.size
  require every i, charge in charges { charge.stretch == earlier[i].stretch }

  claim attended_in(charges, spans) == attended_in(earlier, spans)
  claim every i: Int { turns_in(charges, i, spans) == turns_in(earlier, i, spans) }

  same_stretches_share_alike(charges, earlier)
}

proof fn only_stretches_matter(charges: [Charge], earlier: [Charge]) {
  require charges.size == earlier.size
  require every i, charge in charges { charge.stretch == earlier[i].stretch }

  claim every rota: Rota {
    every second: Size { rota.fits(charges, second) == rota.fits(earlier, second) }
  }

  // These two steps keep the search short.
  prove every second: Size {
    every i in 0..=charges.size {
      sharing(charges[..i], second) == sharing(earlier[..i], second)
    }
  }

  prove every second: Size {
    every i: Size { has_turn(charges, i, second) == has_turn(earlier, i, second) }
  }
}

proof fn overlap_fits(spans: [Span], own: Span, end: Size) {
  require are_in_order(spans)
  require every span in spans { span.end <= end }

  claim overlap(spans, own) <= max(min(own.end, end) - own.start, 0)

  if spans.last() is some(last) { overlap_fits(spans[..spans.size - 1], own, last.start) }
}

proof fn split_keeps_subjects(charges: [Charge], until: Size) {
  claim subjects(charges.filter(charge => charge.stretch.span.end <= until))
    == subjects(charges).filter(it => it.1.span.end <= until)
  claim subjects(charges.filter(charge => charge.stretch.span.end > until))
    == subjects(charges).filter(it => it.1.span.end > until)
}
