// The terms that claims about the stored data use. None of this runs.
part of state

// ## One client

spec fn State.token_of(self, name: Name) -> Digest? { @clients.row(name)?.token }

spec fn State.clock_of(self, name: Name) -> ClientClock? { @clients.row(name)?.conversation.clock }

// The client's clock, if it's a job that hasn't run out by then.
spec fn State.job_at(self, name: Name, now: Uptime) -> ClientClock? {
  clock = try @clock_of(name)
  if clock.is_job() and now <= clock.expires { clock } else { none }
}

spec fn State.free_until(self, name: Name) -> Uptime {
  @clients.row(name)?.conversation.free_until else 0s
}

spec fn State.billed_to(self, name: Name) -> Int { @clients.row(name)?.billed else 0 }

spec fn State.waived_for(self, name: Name) -> Int { @clients.row(name)?.waived else 0 }

// What the client will have been billed if they pay for the whole of each stretch in the meter.
spec fn State.most_owed(self, name: Name) -> Int {
  @billed_to(name) + meter.at_stake(@meter.held_up, name)
}

// ## What a change leaves alone

// Whether everyone but this client has the clock, the unanswered lines and the hours that they had.
spec fn State.leaves_others_alone(self, earlier: State, name: Name) -> Bool {
  every other: Name {
    other == name or @clients.row(other) == earlier.clients.row(other)
  }
}

// Whether every client has the token that they had, and has paid and been given back what they had.
spec fn State.keeps_accounts(self, earlier: State) -> Bool {
  every name: Name {
    @token_of(name) == earlier.token_of(name)
      and @clients.row(name)?.prepaid == earlier.clients.row(name)?.prepaid
      and @waived_for(name) == earlier.waived_for(name)
  }
}

// Whether she has sent the client a line, with nothing billed yet and no free time lost.
spec fn State.has_replied(self, earlier: State, name: Name) -> Bool {
  identical(@timesheet, earlier.timesheet)
    and @billed_to(name) == earlier.billed_to(name)
    and earlier.clients.row(name)?.conversation is some(was)
    and @clients.row(name)?.conversation is some(it)
    and it.last_line > was.last_line
    and it.last_heard == was.last_heard
    and it.free_until >= was.free_until
}

// Whether the meter has gained the stretch that a reply to this client ended, as theirs, and
// nothing else.
spec fn State.has_metered_reply(self, earlier: State, name: Name, now: Uptime) -> Bool {
  client = earlier.clients.row(name) else return true
  @meter.held_up == match stretch_ended(client.conversation, now) {
    some(stretch) => earlier.meter.held_up + [Charge { client: name, stretch }]
    none => earlier.meter.held_up
  }
}

// A claim can't call `reply` itself, since that edits the conversation.
pub fn stretch_ended(take conversation: Conversation, now: Uptime) -> Stretch? {
  conversation.reply(now)
}

// Whether every line that was unanswered is now unread, and in the same order.
spec fn State.has_put_back_lines(self, earlier: State) -> Bool {
  every name: Name {
    if earlier.clients.row(name)?.conversation is some(was) {
      @clients.row(name)?.conversation is some(it)
        and it.in_hand.is_empty()
        and it.unread == was.in_hand + was.unread
    }
  }
}

spec fn State.changes_only_bills(self, earlier: State) -> Bool {
  every name: Name {
    if earlier.clients.row(name) is some(was) {
      @clients.row(name) is some(client) and client == Client { ..was, billed: client.billed }
    } else {
      @clients.row(name) is none
    }
  }
}

spec fn State.has_only_lost_clock(self, earlier: State, name: Name) -> Bool {
  earlier.clients.row(name) is some(was)
    and @clients.row(name) is some(client)
    and client == Client { ..was, conversation: client.conversation }
    and client.conversation.has_only_lost_clock(was.conversation)
}

pub spec fn State.is_same_but_for_lines(self, other: State) -> Bool {
  identical(self, State { ..other, transcript: @transcript })
}

// Whether the two have the same charges, held up or not, and the same account and waivers for this
// client.
pub spec fn State.has_same_books(self, other: State, name: Name) -> Bool {
  identical(@timesheet, other.timesheet)
    and @meter.held_up == other.meter.held_up
    and @clients.row(name) == other.clients.row(name)
    and every key: ChargeKey { key.0 != name or @waivers.row(key) == other.waivers.row(key) }
}

// ## What a change bills

spec fn State.has_backdated(self, earlier: State, name: Name) -> Bool {
  earlier.clock_of(name) is some(was)
    and @clock_of(name) is some(clock)
    and clock.is_backdated_from(was, earlier.free_until(name))
}

// Whether time that was free still is, along with any wait that has ended since `earlier`, and any
// job that has ended without a line of hers.
spec fn State.keeps_time_free(self, earlier: State, now: Uptime) -> Bool {
  every name: Name {
    if earlier.clients.row(name)?.conversation is some(was) {
      @clients.row(name)?.conversation is some(it)
        and it.free_until >= was.free_until
        and (it.last_heard == was.last_heard
          or was.last_heard == was.last_line
          or it.free_until >= now)
        and if was.clock is some(clock) and clock.is_job() {
          it.clock == clock
            or it.last_line > was.last_line
            or it.free_until >= min(now, clock.expires)
        }
    }
  }
}

// How long the client's clock had run, if it has stopped or given way to a job since `earlier`.
spec fn State.seconds_clocked(self, earlier: State, name: Name) -> Int {
  clock = earlier.clock_of(name) else return 0
  has_stopped = @clock_of(name) is none or (@clock_of(name)?.job is some(job) and clock.job != job)
  if has_stopped { max(@uptime.seconds() - clock.first_second(), 0) } else { 0 }
}

// How many seconds the timesheet has gained, in all and in one client's rows.
spec fn State.charged_since(self, earlier: State) -> Int? {
  @timesheet.sum_change(earlier.timesheet, charge => charge.seconds)
}

spec fn State.charged_to(self, name: Name, since: State) -> Int? {
  @timesheet.sum_change(since.timesheet, charge => if charge.client == name {
    charge.seconds
  } else {
    0
  })
}

// How many seconds the client's waivers have gained.
spec fn State.returned_to(self, name: Name, since: State) -> Int? {
  @waivers.sum_change(since.waivers, it => if it.client == name { it.seconds } else { 0 })
}

// Whether each new row of the timesheet is one of the charges, filed under its client.
spec fn State.has_filed(self, earlier: State, charges: [Charge]) -> Bool {
  opaque
  every key: ChargeKey {
    if earlier.timesheet.row(key) is none and @timesheet.row(key) is some(charge) {
      key.0 == charge.client and charges.has(charge)
    } else {
      @timesheet.row(key) == earlier.timesheet.row(key)
    }
  }
}

// Whether the timesheet has grown by just these charges, and each client's rows and bill by theirs.
spec fn State.has_added_up(self, earlier: State, charges: [Charge]) -> Bool {
  @charged_since(earlier) == charges.sum(charge => charge.seconds) and every name: Name {
    theirs = meter.total_for(charges, name)
    @charged_to(name, since: earlier) == theirs
      and @billed_to(name) == earlier.billed_to(name) + theirs
  }
}
