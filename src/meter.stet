// Shares out the seconds in which stretches overlap. The meter passes over each second once, and
// gives it to one stretch.
import server/store
import ./conversation { Stretch }
import ./values { Name }

// A stretch, and how many of its seconds its client pays for.
pub data Charge { client: Name, stretch: Stretch, seconds: Size = 0 }

fn Charge.covers(self, second: Int) -> Bool {
  // The claims below call this too, so only this one would notice a mistake in it.
  claim result == (second >= @stretch.span.start and second + 1 <= @stretch.span.end)

  @stretch.span.start <= second < @stretch.span.end
}

// Whose each charge is and what it's for, which is everything but its seconds.
spec fn subjects(charges: [Charge]) -> [(Name, Stretch)] {
  charges.map(charge => (charge.client, charge.stretch))
}

pub type Meter {
  pub readonly position: Size = 0,  // Every second of uptime before this one has been given out.
  pub readonly billed: Size = 0,    // The total of all the charges that `advance` has returned.
  pub readonly pending: List<Charge> = [],
}
  // **No moment is billed twice.** All charges together never exceed the time that has passed.
  claim @billed + @pending.sum(charge => charge.seconds) <= @position

  // Nobody pays for more of their own stretch than the meter has passed over.
  claim every charge in @pending {
    charge.seconds <= max(min(charge.stretch.span.end, @position) - charge.stretch.span.start, 0)
  }

pub Meter is store.Row

pub fn Meter.new() -> Meter { Meter {} }

pub fn Meter.add(edit self, client: Name, stretch: Stretch) {
  require stretch.span.start >= @position

  claim @pending == old @pending + [Charge { client, stretch, seconds: 0 }]
  claim @position == old @position and @billed == old @billed

  @pending.push(Charge { client, stretch })
}

// Gives out the seconds before `until`, and returns the charges that are now complete. Every
// stretch that covers one of those seconds must have been added.
pub fn Meter.advance(edit self, until: Size) -> List<Charge> {
  require until >= @position

  claim @position == until
  claim @billed == old @billed + result.sum(charge => charge.seconds)
  claim every charge in result {
    charge.seconds <= charge.stretch.span.end - charge.stretch.span.start
  }

  // A charge comes out once, when its stretch has passed, with the client and the lines that it
  // went in with.
  claim subjects(result) == subjects(old @pending).filter(it => it.1.span.end <= until)
  claim subjects(@pending) == subjects(old @pending).filter(it => it.1.span.end > until)

  // Each second that's in any stretch is billed once, and no other second is.
  claim @billed + total(@pending)
    == old @billed + total(old @pending) + attended(old @pending, old @position, until)

  // Nights and weekends go by in one step.
  if not @pending.is_empty() { share_out(edit @pending, @position, until) }
  @position = until
  prove subjects(@pending) == subjects(old @pending)
  proof split_keeps_subjects(@pending, until)

  complete = @pending.filter(charge => charge.stretch.span.end <= until)
  @pending.retain(charge => charge.stretch.span.end > until)
  @billed += complete.sum(charge => charge.seconds)
  complete
}

proof fn split_keeps_subjects(charges: [Charge], until: Size) {
  claim subjects(charges.filter(charge => charge.stretch.span.end <= until))
    == subjects(charges).filter(it => it.1.span.end <= until)
  claim subjects(charges.filter(charge => charge.stretch.span.end > until))
    == subjects(charges).filter(it => it.1.span.end > until)
}

spec fn total(charges: [Charge]) -> Int { charges.sum(charge => charge.seconds) }

// How many of the seconds from `start` to `end` are in at least one stretch.
spec fn attended(charges: [Charge], start: Size, end: Size) -> Int {
  claim 0 <= result <= max(end - start, 0)
  claim if charges.is_empty() { result == 0 }

  if end <= start { return 0 }
  attended(charges, start, end - 1) + Int(charges.any(charge => charge.covers(end - 1)))
}

// Together the charges have gained the attended seconds from `start` to `end`, and each has gained
// no more than its own stretch has of those.
spec fn gained_within(charges: [Charge], earlier: [Charge], start: Size, end: Size) -> Bool {
  total(charges) == total(earlier) + attended(earlier, start, end)
    and charges.size == earlier.size
    and every i, charge in charges {
      span = charge.stretch.span
      overlap = max(min(span.end, end) - max(span.start, start), 0)
      charge.client == earlier[i].client
        and charge.stretch == earlier[i].stretch
        and earlier[i].seconds <= charge.seconds <= earlier[i].seconds + overlap
    }
}

fn share_out(edit charges: [Charge], start: Size, end: Size) {
  require start <= end

  claim gained_within(charges, old charges, start, end)

  for second in start..end {
    invariant gained_within(charges, old charges, start, second)

    if payer_of(charges, second) is some(payer) { charges[payer].seconds += 1 }
  }
}

// The position of the charge that gets this second. Those that overlap take turns, a second each.
fn payer_of(charges: [Charge], second: Size) -> Size? {
  // A second is billed exactly when it's in a stretch, and then to a stretch that it's in.
  claim (result is not none) == charges.any(charge => charge.covers(second))
  claim if result is some(payer) { payer < charges.size and charges[payer].covers(second) }

  var sharers = List<Size>()
  for i, charge in charges {
    if charge.covers(second) { sharers.push(i) }
  }

  if sharers.is_empty() { none } else { sharers[second % sharers.size] }
}
