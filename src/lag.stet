// The saved state lags behind the present, since a clock runs out without anyone changing anything.
//
// Her changes aren't misled by that. Each allows for any expired clock that it depends on, and ends
// with `State.settle`. The three public functions here cover the rest:
// - `settle_in_background` keeps the lag to a few seconds, so long as saves work. Notices and
//   timesheets go by what's saved, and rely on that.
// - `save_expired_jobs` is for an answer that shows the end of a job, but makes no change itself.
// - `wait_for_late_reply` is for a client's timesheet, which could overtake a change of hers.
import tasks
import server/rules
import ./conversation { ClientClock, Conversation, Uptime }
import ./state { database, Seat, State }
import ./timing { Timing }
import ./values { Name }

// How often the uptime is saved while a job is open. A crash may lose at most a minute of work, and
// this leaves room for a late or a slow save.
const job_save_interval = 30s

pub fn settle_in_background(timing: Timing) {
  while tasks.sleep(5s) is :woke {
    if not needs_settling(database.state(), timing.now().uptime) { continue }

    settle(timing, seat: none) catch e {
      Log.line("couldn't settle the charges, and will try again: {e}")
    }
  }
}

// A clock that she left running holds up the charges that overlap it, until it expires. And a job
// goes by the uptime that was last saved, both for its overdue notice and after a restart.
fn needs_settling(state: State, now: Uptime) -> Bool {
  state.running_clocks().any(clock => {
    clock.has_expired(now)
      or (clock.is_overdue(now) and not clock.is_overdue(state.uptime))
      or (clock.is_job() and now - state.uptime >= job_save_interval)
  })
}

// Saves the end of each job that has run out, so that no restart can bring back one that she was
// shown to be gone. Returns an uptime at which the answer may be given.
//
// It saves nothing unless there's such a job, for `only` if that names a client. So other answers
// still work while saves fail. A `READ`'s clock needs no save, since signing in drops it anyway.
pub fn save_expired_jobs(timing: Timing, seat: Seat, only: Name? = none) -> Uptime {
  loop {
    now = timing.now().uptime
    if not has_expired_job(database.state(), only, now) { return now }
    settle(timing, seat)  // More may run out during a slow save.
  }
}

fn has_expired_job(state: State, only: Name?, now: Uptime) -> Bool {
  clocks: List<ClientClock> = match only {
    some(name) => if state.clients.get(name)?.conversation.clock is some(it) { [it] } else { [] }
    none => state.running_clocks()
  }

  clocks.any(clock => clock.is_job() and clock.has_expired(now))
}

// Saves just what time has changed. If that's for a connection of hers, it has to be her latest.
fn settle(timing: Timing, seat: Seat?) {
  database.change(rules.no_caller(), (state, tx) => {
    claim if succeeds and seat is some(hers) { (old state).is_seated(hers) }

    if seat is some(hers) { state.check_seat(hers) }
    tx.allow_when_full()  // Clients who fill the disk mustn't cost her a job's time.
    state.settle(timing.now().uptime, timing.attention_limit)
  })
}

// If the client's clock has run out, her reply may have come just in time, and still be on its way
// to the disk. Her own requests come after her saves, so they never need this.
pub fn wait_for_late_reply(conversation: Conversation, now: Uptime) {
  claim never uses Net

  if conversation.clock is some(clock) and clock.has_expired(now) {
    // A change with no edits ends once those before it have. A timesheet is shown even if they
    // fail.
    database.change(rules.no_caller(), (_, _) => {}) catch _ {}
  }
}
