// What a timesheet shows. Nothing here changes the state.
part of state

pub const timesheet_page_size = 100

// A charge as a timesheet shows it.
pub data Entry { charge: Charge, waiver: Waiver? }

pub fn Entry.net_billed(self) -> Int { @charge.seconds - (@waiver?.seconds else 0) }

// A timesheet's row for work that may yet be charged.
pub type PendingRow = held_up(Stretch) | open_job(line: LineNumber, began_at: Moment)

// A page of one client's charges. To get the next, pass its last one as `after`.
pub fn State.charges(self, client: Name, period: Period, after: Charge?) -> List<Charge> {
  claim every charge in result {
    any key: ChargeKey { key.0 == client and @timesheet.row(key) == charge }
  }

  start: ChargeKey = after.map(key_of) else (client, period.first, 0)
  @timesheet.all()
    .under(client)
    .after(start)
    .through((client, period.last))
    .limit(timesheet_page_size)
    .values()
}

// The waiver of this client's charge for these lines. It can't find another client's, whatever it's
// given.
pub fn State.waiver_of(self, client: Name, evidence: Evidence) -> Waiver? {
  @waivers.get(key_for(client, evidence))
}

// The same page as `charges` gives, with their waivers.
pub fn State.entries(self, client: Name, period: Period, after: Charge?) -> List<Entry> {
  claim every entry in result {
    (any key: ChargeKey { key.0 == client and @timesheet.row(key) == entry.charge })
      and any key: ChargeKey { key.0 == client and @waivers.row(key) == entry.waiver }
  }

  @charges(client, period, after)
    .map(charge => Entry { charge, waiver: @waiver_of(client, charge.stretch.evidence) })
}

// One client's held-up charges that began on these days, in order of reply, and then their open job
// if that did.
pub fn State.pending_rows(self, client: Name, period: Period) -> List<PendingRow> {
  // It has all of those, and nothing of anyone else's.
  claim every stretch: Stretch {
    result.has(:held_up(stretch))
      == (period.has(stretch.evidence.began_at)
        and any charge in @meter.held_up { charge.client == client and charge.stretch == stretch })
  }

  claim every line: LineNumber {
    every began_at: Moment {
      result.has(:open_job(line, began_at))
        == (period.has(began_at)
          and @clock_of(client) is some(clock)
          and clock.job?.line == line
          and clock.since.date == began_at)
    }
  }

  var rows = @meter.held_up
    .filter(charge => charge.client == client and period.has(charge.stretch.evidence.began_at))
    .map(charge => PendingRow.held_up(charge.stretch))

  if @clients.get(client)?.conversation.clock is some(clock)
      and clock.job is some(job)
      and period.has(clock.since.date) {
    rows.push(:open_job(job.line, clock.since.date))
  }

  rows
}
