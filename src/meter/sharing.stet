// Decides who pays for each second. The stretches that a second is in take turns.
part of meter

// Adds each second from `start` to `end` to one of the charges whose stretches it's in, if any.
fn share_out(edit charges: [Charge], start: Size, end: Size) {
  require start <= end

  claim gained_within(charges, old charges, start, end)

  // A backlog may be long, so it's only looked through when a stretch begins or ends.
  var rota = Rota { sharers: [], until: start }
  for second in start..end {
    invariant gained_within(charges, old charges, start, second)
    invariant second <= rota.until
    invariant every later in second..rota.until { rota.fits(old charges, later) }

    proof only_stretches_matter(charges, old charges)  // This keeps the search short.
    if second == rota.until { rota = rota_from(charges, second, end) }
    if rota.payer_of(second) is some(payer) { charges[payer].seconds += 1 }
  }
}

// The positions of the charges that share each second, until a stretch next begins or ends.
data Rota { sharers: List<Size>, until: Size }

// They take turns, a second each.
fn Rota.payer_of(self, second: Size) -> Size? {
  if @sharers.is_empty() { none } else { @sharers[second % @sharers.size] }
}

fn rota_from(charges: [Charge], second: Size, end: Size) -> Rota {
  require second < end

  claim second < result.until <= end
  claim every later in second..result.until { result.fits(charges, later) }

  var sharers = List<Size>(), until = end
  for i, charge in charges {
    invariant second < until <= end and is_steady(charges[..i], second, until)
    invariant sharers.size == sharing(charges[..i], second)
    invariant every rank, at in sharers {
      at < i and charges[at].covers(second) and sharing(charges[..at], second) == rank
    }

    invariant every at in 0..i {
      if charges[at].covers(second) { sharers.get(sharing(charges[..at], second)) == at }
    }

    if charge.covers(second) { sharers.push(i) }
    span = charge.stretch.span
    if span.start > second { until = min(until, span.start) }
    if span.end > second { until = min(until, span.end) }
  }

  Rota { sharers, until }
}
