// The rules that every change to the stored data follows.
part of state

pub State is saved_state.Stored {
  // Nothing is saved if a change breaks one of these.
  fn rules(before: State, after: State, edit tx: saved_state.Tx) {
    is_meter_behind = after.meter.position <= after.uptime.seconds()
    tx.guard_rule("the meter never runs ahead of the clock", is_meter_behind)

    is_fixed = after.timesheet.all_old_rows(before.timesheet, _ => false)
      and after.waivers.all_old_rows(before.waivers, _ => false)
      and after.transcript.extends(before.transcript)
    kept_fixed = tx.keeps_rule("a charge, a waiver or a line is never changed or removed", is_fixed)
    proved require kept_fixed

    charged = after.timesheet.total_change(before.timesheet, charge => charge.seconds)
    tx.guard_rule(
      "the timesheet has what the meter gave out",
      charged == after.meter.billed - before.meter.billed,
    )

    bills_match = after.timesheet.totals_match(
      before.timesheet,
      key: charge => charge.client,
      amount: charge => charge.seconds,
      totals: after.clients,
      totals_before: before.clients,
      total: client => client.billed,
    )
    tx.guard_rule("each client is billed the sum of their charges", bills_match)

    // **A charge is given back at most once,** since its key has room for just one waiver.
    is_in_full = after.waivers.all_changes(before.waivers, (key, _, added) => {
      added is some(waiver)
        and waiver.client == key.0
        and after.timesheet.get(key)?.seconds == waiver.seconds
    })

    kept_in_full = tx.keeps_rule("a waiver gives a whole charge back to its client", is_in_full)
    proved require kept_in_full

    waivers_match = after.waivers.totals_match(
      before.waivers,
      key: waiver => waiver.client,
      amount: waiver => waiver.seconds,
      totals: after.clients,
      totals_before: before.clients,
      total: client => client.waived,
    )
    tx.guard_rule("each client gets back the sum of their waivers", waivers_match)

    // These never run. They're proved of every change, including any that's added later.
    if not tx.skips_proof {
      proved require if before.is_valid() { after.is_valid() and is_meter_behind }
      proved require after.charged_since(before) == after.meter.billed - before.meter.billed
      proved require every name: Name {
        after.charged_to(name, since: before) == after.billed_to(name) - before.billed_to(name)
      }

      proved require every name: Name {
        after.returned_to(name, since: before) == after.waived_for(name) - before.waived_for(name)
      }

      // **Waiting is free.** The most that a client can owe grows only when their own clock stops,
      // and by no more than the seconds that it ran.
      proved require every name: Name {
        after.most_owed(name) <= before.most_owed(name) + after.seconds_clocked(before, name)
      }

      // A client is never removed.
      proved require every name: Name {
        if before.clients.row(name) is not none { after.clients.row(name) is not none }
      }

      // A job is never backdated, a read's clock never goes back into time that's free, and neither
      // is extended while it runs.
      proved require after.keeps_time_free(before, after.uptime)
      proved require every name: Name {
        if after.clock_of(name) is some(clock) {
          clock.since.uptime == after.uptime
            or before.clock_of(name) == clock
            or after.has_backdated(before, name)
        }
      }
    }
  }
}

// What's true of a new store, and stays true through every change.
spec fn State.is_valid(self) -> Bool {
  opaque
  @meter.position <= @uptime.seconds()
    and @matches_transcript()
    and @are_jobs_announced()
    and @do_clocks_follow_lines()
    and are_all_backed(@meter.held_up, @timesheet, @transcript)
}

pub proof fn new_state_is_valid() { claim State {}.is_valid() }

// Each conversation has all of its lines and no others, and is right about who wrote them.
spec fn State.matches_transcript(self) -> Bool {
  opaque
  every name: Name {
    conversation = @clients.row(name)?.conversation
    every number: LineNumber {
      (@transcript.author(name, number) is not none)
        == (1 <= number <= (conversation?.last_line else 0))
    }
      and if conversation is some(it) {
        every number in it.in_hand { @transcript.author(name, number) == :client }
          and every number in it.unread { @transcript.author(name, number) == :client }
          and (it.last_heard == 0 or @transcript.author(name, it.last_heard) == :client)
      }
  }
}

// An open job has the limit and the date of its line, which is the last that she sent that client.
spec fn State.are_jobs_announced(self) -> Bool {
  opaque
  every name: Name {
    if @clock_of(name) is some(clock) and clock.job is some(job) {
      @transcript.line(name, job.line) is some(line)
        and line.author is :freelancer
        and line.limit == job.limit
        and line.at == clock.since.date
        and every later: LineNumber {
          later <= job.line or @transcript.author(name, later) != :freelancer
        }
    }
  }
}

// No client's line is from the future, and no read's clock began before the oldest line in hand.
spec fn State.do_clocks_follow_lines(self) -> Bool {
  opaque
  every name: Name {
    every number: LineNumber {
      @transcript.author(name, number) != :client or @transcript.came_by(name, number, @uptime)
    }
      and if @clients.row(name)?.conversation is some(it)
          and it.clock is some(clock)
          and clock.is_read()
          and it.in_hand.first() is some(oldest) {
            @transcript.came_by(name, oldest, clock.since.uptime)
          }
  }
}

spec fn are_all_backed(held_up: [Charge], timesheet: Timesheet, lines: Transcript) -> Bool {
  opaque
  every charge in held_up { is_backed(charge, lines) } and every key: ChargeKey {
    if timesheet.row(key) is some(charge) { key.0 == charge.client and is_billable(charge, lines) }
  }
}

spec fn is_billable(charge: Charge, lines: Transcript) -> Bool {
  is_backed(charge, lines) and charge.seconds <= charge.stretch.span.end - charge.stretch.span.start
}

// Whether the charge points to lines that its own client wrote, or to a job that she announced to
// them, and to a reply that she sent them.
spec fn is_backed(charge: Charge, lines: Transcript) -> Bool {
  evidence = charge.stretch.evidence
  lines.author(charge.client, evidence.reply) == :freelancer
    and if evidence.is_job {
      is_as_announced(charge.client, charge.stretch, lines)
    } else {
      lines.author(charge.client, evidence.first) == :client
        and lines.author(charge.client, evidence.last) == :client
        and follows_first_line(charge.client, charge.stretch, lines)
    }
}

// **`SPENT` never bills time from before the first line that its charge points to.**
spec fn follows_first_line(client: Name, stretch: Stretch, lines: Transcript) -> Bool {
  opaque
  lines.line(client, stretch.evidence.first) is some(line)
    and line.uptime.micros() <= stretch.span.start * 1_000_000
}

// **A job costs no more than the limit that its line shows,** and ends at her next line.
spec fn is_as_announced(client: Name, stretch: Stretch, lines: Transcript) -> Bool {
  opaque
  Stretch { span, evidence } = stretch
  lines.line(client, evidence.first) is some(line)
    and line.author is :freelancer
    and line.at == evidence.began_at
    and line.limit is some(limit)
    and span.end - span.start <= limit
    and evidence.first < evidence.reply
    and every number: LineNumber {
      if evidence.first < number < evidence.reply { lines.author(client, number) == :client }
    }
}

// **Waiting is free.** A client has no clock while the last line of their transcript is her `SAY`.
pub proof fn no_clock_after_her_line(state: State, name: Name, last: LineNumber) {
  require state.is_valid() and state.transcript.author(name, last) == :freelancer
  require state.transcript.line(name, last)?.limit is none
  require every later: LineNumber {
    later <= last or state.transcript.author(name, later) is none
  }

  claim state.clock_of(name) is none
}
