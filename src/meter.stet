// Shares out the seconds in which stretches overlap. The meter gives out each second once, to one
// stretch. Since a clock can be moved back, it keeps a second until a charge needs it, or until no
// clock can reach it.
part meter/sharing, meter/terms, meter/proofs

import server/store
import ./conversation { Span, Stretch }
import ./values { Name }

// A stretch, and how many of its seconds its client pays for.
pub data Charge { client: Name, stretch: Stretch, seconds: Size = 0 }

fn Charge.covers(self, second: Int) -> Bool {
  // Other claims call this too, so only this one would notice a mistake in it.
  claim result == (second >= @stretch.span.start and second + 1 <= @stretch.span.end)

  @stretch.span.start <= second < @stretch.span.end
}

pub type Meter {
  pub readonly position: Size = 0,  // It has passed over every second of uptime before this one.
  pub readonly billed: Size = 0,  // The total of all the charges that `advance` has returned.
  pub readonly held_up: List<Charge> = [],  // The charges that it has yet to return.
  pub readonly kept: List<Span> = [],  // The seconds that it has passed over but not given out.
}
  // **No moment is billed twice.** All charges together never exceed the time that has passed, even
  // with every second that's kept.
  claim @billed + @held_up.sum(charge => charge.seconds) + @kept.sum(span => span.end - span.start)
    <= @position

  // Nobody pays for more of their own stretch than the meter has given out.
  // allow(slow-guard): it runs as the store opens, and `kept` has about a span per recent charge.
  claim every charge in @held_up {
    own = charge.stretch.span
    charge.seconds + @kept.sum(span => max(min(span.end, own.end) - max(span.start, own.start), 0))
      <= max(min(own.end, @position) - own.start, 0)
  }

  // No second is kept twice, or before it has passed.
  // allow(slow-guard): as above.
  claim every i, span in @kept {
    every j in 0..i { @kept[j].end <= span.start }
  }
  claim every span in @kept { span.end <= @position }

pub Meter is store.Row { held_up as "pending" }

pub fn Meter.new() -> Meter { Meter {} }

// The stretch will get no share of any second that has already been given out.
pub fn Meter.add(edit self, client: Name, stretch: Stretch) {
  claim @held_up == old @held_up + [Charge { client, stretch, seconds: 0 }]
  claim @position == old @position and @billed == old @billed and @kept == old @kept

  proof overlap_fits(@kept, stretch.span, @position)
  @held_up.push(Charge { client, stretch })
}

// Returns the charges whose stretches end by `until`. It gives out the seconds of those stretches,
// and all the others before `keep_from`.
pub fn Meter.advance(edit self, until: Size, keep_from: Size) -> List<Charge> {
  require keep_from <= until

  claim @position == max(old @position, until)
  claim @billed == old @billed + result.sum(charge => charge.seconds)
  claim every charge in result {
    charge.seconds <= charge.stretch.span.end - charge.stretch.span.start
  }

  // A charge comes out once, when its stretch has passed, with the client and the lines that it
  // went in with.
  claim subjects(result) == subjects(old @held_up).filter(it => it.1.span.end <= until)
  claim subjects(@held_up) == subjects(old @held_up).filter(it => it.1.span.end > until)

  // It keeps just the recent seconds that it hadn't given out, and that no finished charge covers.
  claim every second: Size {
    @keeps(second)
      == (((old self).keeps(second) or old @position <= second < until)
        and second >= keep_from
        and not is_finished(old @held_up, second, until))
  }

  // Of the other seconds, each that's in any stretch is billed once, and no other is.
  claim @billed + total(@held_up) + attended_in(old @held_up, @kept)
    == old @billed
      + total(old @held_up)
      + attended_in(old @held_up, old @kept)
      + attended(old @held_up, old @position, until)

  // Each charge gains just those on which it's that charge's turn.
  claim every i, earlier in old @held_up {
    any charge in result + @held_up {
      charge.client == earlier.client
        and charge.stretch == earlier.stretch
        and charge.seconds + turns_in(old @held_up, i, @kept)
          == earlier.seconds
            + turns_in(old @held_up, i, old @kept)
            + turns(old @held_up, i, old @position, until)
    }
  }

  // A client is billed no more than the length of their own stretches that came out.
  claim every name: Name {
    total_for(result, name) + at_stake(@held_up, name) <= at_stake(old @held_up, name)
  }

  @pass_to(until)
  @give_out_due(until, keep_from)
  proof split_keeps_subjects(@held_up, until)
  @take_complete(until)
}

fn Meter.take_complete(edit self, until: Size) -> List<Charge> {
  claim result == (old @held_up).filter(charge => charge.stretch.span.end <= until)
  claim @held_up == (old @held_up).filter(charge => charge.stretch.span.end > until)
  claim @position == old @position and @kept == old @kept
  claim @billed == old @billed + total(result)
  claim @billed + total(@held_up) == old @billed + total(old @held_up)
  claim every name: Name {
    total_for(result, name) + at_stake(@held_up, name) <= at_stake(old @held_up, name)
  }

  prove every charge in @held_up {
    charge.seconds <= charge.stretch.span.end - charge.stretch.span.start
  }

  complete = @held_up.filter(charge => charge.stretch.span.end <= until)
  @held_up.retain(charge => charge.stretch.span.end > until)
  @billed += complete.sum(charge => charge.seconds)
  complete
}

fn Meter.pass_to(edit self, until: Size) {
  claim @position == max(old @position, until)
    and @billed == old @billed
    and @held_up == old @held_up
  claim every second: Size {
    @keeps(second) == ((old self).keeps(second) or old @position <= second < until)
  }

  claim attended_in(@held_up, @kept)
    == attended_in(@held_up, old @kept) + attended(@held_up, old @position, until)
  claim every i: Int {
    turns_in(@held_up, i, @kept)
      == turns_in(@held_up, i, old @kept) + turns(@held_up, i, old @position, until)
  }

  if until <= @position { return }

  if @kept.last() is some(last) and last.end == @position {
    proof parts_add_up(@held_up, last.start, @position, until)
    @kept[@kept.size - 1] = Span { start: last.start, end: until }
  } else {
    @kept.push(Span { start: @position, end: until })
  }

  @position = until
}

fn Meter.give_out_due(edit self, until: Size, keep_from: Size) {
  claim @has_only_given_out(old self)
  claim every second: Size {
    @keeps(second)
      == ((old self).keeps(second)
        and second >= keep_from
        and not is_finished(old @held_up, second, until))
  }

  @give_out(0, keep_from)
  for span in @held_up.map(charge => charge.stretch.span) {
    spec before = self
    if span.end <= until { @give_out(span.start, span.end) }

    // What the charges have gained so far doesn't change whose turn a second is.
    proof same_stretches_share_spans_alike(before.held_up, old @held_up, before.kept)
    proof same_stretches_share_spans_alike(before.held_up, old @held_up, @kept)
  }
}

// Gives out the seconds from `start` to `end` that it still keeps.
fn Meter.give_out(edit self, start: Size, end: Size) {
  claim @has_only_given_out(old self)
  claim every second: Size {
    @keeps(second) == ((old self).keeps(second) and not start <= second < end)
  }

  var left = List<Span>()
  for done, span in @kept {
    invariant has_shared(@held_up, left, old @held_up, @kept[..done])
    invariant every second: Size {
      has_second(left, second) == (has_second(@kept[..done], second) and not start <= second < end)
    }

    invariant are_in_order(left)
    invariant every piece in left { done > 0 and piece.end <= @kept[done - 1].end }
    invariant total(@held_up) + length(left) <= total(old @held_up) + length(@kept[..done])
    invariant every i, charge in old @held_up {
      @held_up[i].seconds + overlap(left, charge.stretch.span)
        <= charge.seconds + overlap(@kept[..done], charge.stretch.span)
    }

    from = start.clamp(span.start, span.end)
    to = end.clamp(from, span.end)
    proof parts_add_up(old @held_up, span.start, from, to)
    proof parts_add_up(old @held_up, span.start, to, span.end)
    proof same_stretches_share_alike(@held_up, old @held_up)
    if span.start < from { left.push(Span { start: span.start, end: from }) }
    if to < span.end { left.push(Span { start: to, end: span.end }) }

    // Nights and weekends go by in one step.
    if not @held_up.is_empty() { share_out(edit @held_up, from, to) }
  }

  @kept = left
}
