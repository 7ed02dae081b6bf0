// The rules that every change to the stored data follows.
part of state

pub State is saved_state.Stored {
  // Nothing is saved if a change breaks one of these.
  fn rules(before: State, after: State, edit tx: saved_state.Tx) {
    tx.guard_rule(
      "the meter never runs ahead of the clock",
      after.meter.position <= after.uptime.seconds(),
    )

    is_fixed = after.timesheet.all_old_rows(before.timesheet, _ => false)
      and after.transcript.extends(before.transcript)
    tx.guard_rule("a charge or a line is never changed or removed", is_fixed)

    charged = after.timesheet.total_change(before.timesheet, charge => charge.seconds)
    tx.guard_rule(
      "the timesheet has what the meter gave out",
      charged == after.meter.billed - before.meter.billed,
    )

    bills_match = after.timesheet.totals_match(
      before.timesheet,
      key: charge => charge.client,
      amount: charge => charge.seconds,
      totals: after.clients,
      totals_before: before.clients,
      total: client => client.billed,
    )
    tx.guard_rule("each client is billed the sum of their charges", bills_match)

    // These never run. They're proved of every change, including any that's added later.
    if not tx.skips_proof {
      // **Waiting is free.** The most that a client can owe grows only when their own clock stops,
      // and by no more than the seconds that it ran.
      proved require every name: Name {
        after.most_owed(name) <= before.most_owed(name) + after.seconds_clocked(before, name)
      }

      // A clock is never backdated.
      proved require every name: Name {
        if after.clock_of(name) is some(clock) {
          clock.since.uptime == after.uptime or clock.since == before.clock_of(name)?.since
        }
      }
    }
  }
}

// What the client will have been billed if they pay for the whole of each stretch in the meter.
spec fn State.most_owed(self, name: Name) -> Int {
  (@clients.row(name)?.billed else 0) + meter.at_stake(@meter.pending, name)
}

// How long the client's clock had run, if it has stopped since `earlier`.
spec fn State.seconds_clocked(self, earlier: State, name: Name) -> Int {
  clock = earlier.clock_of(name) else return 0
  if @clock_of(name) is none { max(@uptime.seconds() - clock.first_second(), 0) } else { 0 }
}
