// Works out the notices that the freelancer is sent, from how each client's status has changed.
import ./conversation { Job, LineNumber }
import ./replies
import ./state { State }
import ./values { Name }

// What she's told about a client without asking. It has none of their words, since asking for those
// is how the relay knows that she has read them.
pub type Status {
  backlog: Size = 0,
  last_heard: LineNumber = 0,
  billed: Int = 0,
  balance: Int = 0,
  expiries: Size = 0,
  job: Job? = none,
  is_overdue: Bool = false,
}

pub fn statuses(state: State) -> Map<Name, Status> {
  var all = Map<Name, Status>()
  for row in state.clients.all() {
    client = row.value()
    all[row.key()] = Status {
      backlog: client.conversation.backlog(),
      last_heard: client.conversation.last_heard,
      billed: client.net_billed(),
      balance: client.balance(),
      expiries: client.conversation.expiries,
      job: client.conversation.job(),
      is_overdue: client.conversation.clock is some(clock) and clock.is_overdue(state.uptime),
    }
  }

  all
}

fn Status.has_run_over_since(self, earlier: Status) -> Bool {
  if @is_overdue { return not earlier.is_overdue or earlier.job != @job }

  // With a short attention limit, a job may run out before it's seen to be overdue.
  @expiries > earlier.expiries and earlier.job is not none and not earlier.is_overdue
}

// The notices that bring her from the statuses that she has been shown to the latest.
pub fn between(shown: Map<Name, Status>, latest: Map<Name, Status>) -> Text {
  var text = ""
  for name, status in latest {
    earlier = shown.get(name) else Status { billed: status.billed, expiries: status.expiries }
    if status.has_run_over_since(earlier) { text.add(replies.overdue_notice(name)) }
    for _ in earlier.expiries..status.expiries { text.add(replies.expired_notice(name)) }
    if status.billed != earlier.billed { text.add(replies.balance_notice(name, status.balance)) }
    if status.backlog > 0 and status.last_heard != earlier.last_heard {
      text.add(replies.waiting_notice(name, status.backlog))
    }
  }

  text
}
