// Expires clocks, and moves finished charges from the meter to the timesheet.
part of state

// Takes every charge that's now certain from its client's hours. This ends each of her changes.
// The meter keeps the other seconds that `SPENT` could still move a clock back over.
pub fn State.settle(edit self, now: Uptime, attention_limit: AttentionLimit) {
  require now >= @uptime and now.seconds() >= @meter.position

  claim @keeps_accounts(old self)
  claim if (old self).is_valid() { @is_valid() }

  // It adds no line, and moves none into her hand or out of it.
  claim every name: Name {
    spec was = (old @clients).row(name)?.conversation
    spec it = @clients.row(name)?.conversation
    it?.unread == was?.unread
      and it?.in_hand == was?.in_hand
      and it?.last_line == was?.last_line
      and it?.last_heard == was?.last_heard
  }

  claim @keeps_time_free(old self, now)

  // It stops the clocks that have run out, and no others.
  claim every name: Name {
    spec clock = (old self).clock_of(name)
    @clock_of(name) == if clock is some(running) and now <= running.expires { clock } else { none }
  }

  // A new row of the timesheet is a stretch from the meter, filed under the client that it came
  // with.
  claim every key: ChargeKey {
    if @timesheet.row(key) is some(charge) and (old @timesheet).row(key) is none {
      key.0 == charge.client and any earlier in old @meter.held_up {
        earlier.client == charge.client and earlier.stretch == charge.stretch
      }
    }
  }

  claim every key: ChargeKey {
    if (old @timesheet).row(key) is some(charge) { @timesheet.row(key) == charge }
  }

  claim every name: Name { @most_owed(name) <= (old self).most_owed(name) }

  // The timesheet gains what the meter gives out, and each bill follows the timesheet.
  claim @charged_since(old self) == @meter.billed - old @meter.billed
  claim every name: Name {
    @charged_to(name, since: old self) == @billed_to(name) - (old self).billed_to(name)
  }

  // The meter doesn't pass the present, and gives out no second of a clock that's still running.
  claim @uptime == now and @meter.position <= now.seconds()
  claim every name: Name {
    if @clock_of(name) is some(clock) {
      @meter.position <= max(old @meter.position, clock.first_second()) and every second: Size {
        second < clock.first_second() or @meter.keeps(second) == (old @meter).keeps(second)
      }
    }
  }

  // **Every charge appears,** unless a clock that's still running began before its stretch ended.
  claim every earlier in old @meter.held_up {
    spec end = earlier.stretch.span.end
    end > now.seconds()
      or @timesheet.row(key_of(earlier))?.stretch == earlier.stretch
      or any name: Name {
        @clock_of(name) is some(clock) and clock.first_second() < end
      }
  }

  @expire_clocks(now)

  // The steps here keep the proof's search short.
  prove every name: Name { @billed_to(name) == (old self).billed_to(name) }

  @uptime = now
  until = @certain_until(now)
  complete = @meter.advance(until, keep_from: (now - attention_limit).seconds().clamp(0, until))
  prove if (old self).is_valid() { @do_clocks_follow_lines() }
  prove if (old self).is_valid() {
    @is_valid() and every charge in complete { is_billable(charge, @transcript) }
  }

  @bill(complete)
}

// Stops each clock that has run out, with no charge.
fn State.expire_clocks(edit self, now: Uptime) {
  claim if (old self).is_valid() { @is_valid() }
  claim identical(self, State { ..old self, clients: @clients })
  claim every name: Name {
    if (old self).clock_of(name) is some(clock) and clock.has_expired(now) {
      @has_only_lost_clock(old self, name)
    } else {
      @clients.row(name) == (old @clients).row(name)
    }
  }

  running = @clients.all_by(it => it.clock_start).to_list()
  prove every name: Name {
    @clock_of(name) is none or any row in running { row.0 == name }
  }

  for done, (name, client) in running {
    invariant every other: Name {
      if (any i in 0..done { running[i].0 == other })
          and (old self).clock_of(other) is some(clock)
          and clock.has_expired(now) {
        @has_only_lost_clock(old self, other)
      } else {
        @clients.row(other) == (old @clients).row(other)
      }
    }

    if client.conversation.clock is some(clock) and clock.has_expired(now) {
      @clients.put(name, client.with_clock_expired())
    }
  }
}

fn Client.with_clock_expired(take self) -> Client {
  @conversation.expire()
  self
}

// A running clock may yet become a stretch, and take a share of the seconds since it started.
fn State.certain_until(self, now: Uptime) -> Size {
  claim result <= now.seconds()
  claim every name: Name {
    if @clock_of(name) is some(clock) { result <= clock.first_second() }
  }

  claim result == now.seconds() or any name: Name {
    @clock_of(name) is some(clock) and result == clock.first_second()
  }

  var until = now.seconds()
  for clock in @running_clocks() { until = min(until, clock.first_second()) }
  until
}

pub fn State.running_clocks(self) -> List<ClientClock> {
  claim every name: Name {
    if @clock_of(name) is some(clock) { result.has(clock) }
  }

  claim every clock in result {
    any name: Name { @clock_of(name) == clock }
  }

  @clients.all_by(it => it.clock_start).values().filter_map(client => client.conversation.clock)
}

fn State.bill(edit self, charges: [Charge]) {
  claim identical(self, State { ..old self, clients: @clients, timesheet: @timesheet })
  claim @changes_only_bills(old self)
  claim @has_filed(old self, charges)
  claim every charge in charges { @timesheet.row(key_of(charge)) == charge }
  claim @has_added_up(old self, charges)
  claim if (old self).is_valid() and every charge in charges { is_billable(charge, @transcript) } {
    @is_valid()
  }

  for done, charge in charges {
    invariant @changes_only_bills(old self)
    invariant @has_filed(old self, charges[..done])
    invariant every charge in charges[..done] { @timesheet.row(key_of(charge)) == charge }
    invariant @has_added_up(old self, charges[..done])

    if not @clients.update(charge.client, client => { client.billed += charge.seconds }) {
      panic("a client is never removed")
    }

    @timesheet.insert(key_of(charge), charge)
  }
}
