const timeout = 200s
const names: List<Text> = ["acme", "bolt", "cove"]

fn at(uptime: Uptime) -> Now { Now { uptime, date: Moment.epoch() + uptime } }

fn with_clients() -> State {
  var state = State {}
  for name in names { state.add_client(name, tokens.digest(name)) }
  state
}

fn follows_rules(before: State, after: State) -> Bool {
  var tx = saved_state.fake_tx("", Moment.epoch())
  saved_state.run_rules(before, after, edit tx)
  tx.broken_rule is none
}

test "the rules refuse a bill that doesn't match the timesheet" {
  var before = with_clients()
  _ = before.hear("acme", "question", Moment.epoch())
  _ = before.read("acme", at(0s), timeout)
  _ = before.reply("acme", "answer", at(60s))
  before.settle(60s)
  (key, charge) = before.timesheet.all().to_list()[0]

  var after = copy before
  match each(0..4) {
    0 => after.uptime = 59s
    1 => after.timesheet.put(key, Charge { ..charge, seconds: 0 })
    2 => _ = after.clients.update("bolt", client => { client.billed += 1 })
    else => {
      after.timesheet.insert((key.0, key.1, 3), charge)
      _ = after.clients.update("acme", client => { client.billed += 60 })
    }
  }

  expect not follows_rules(before, after)
}

// ## A plain model of a working day

type Action = write | read | reply | skip | sign_in
type ClientNumber = Int where 0 <= it < 3
data Step { pause_ms: u16, client: ClientNumber, action: Action }
data Event { ms: Int, action: Action }

// The whole seconds between her reading a client's question and her answering it.
fn attended_seconds(events: [Event]) -> Set<Int> {
  var seconds = Set<Int>(), reads = List<Int>(), has_news = false, owes_answer = false
  var client_spoke_last = false
  for event in events {
    if event.action is :write | :reply { client_spoke_last = event.action is :write }
    if reads.last() is some(ms) and event.ms - ms > timeout.ms() { reads.clear() }
    match event.action {
      :write => has_news = true
      :sign_in => reads.clear()
      :read => {
        if has_news { reads.clear() }
        owes_answer = owes_answer or has_news
        has_news = false
        if owes_answer and client_spoke_last { reads.push(event.ms) }
      }
      :reply | :skip => {
        if event.action is :reply and reads.first() is some(ms) {
          for second in ms.ceil_div(1_000)..event.ms / 1_000 { seconds.add(second) }
        }

        reads.clear()
        owes_answer = false
      }
    }
  }

  seconds
}

test "any day is billed as the model says" (steps: List<Step>) {
  // Everyone begins with a question in hand, so that even a short day has overlaps.
  var day = List<Step>()
  for client in 0..3 {
    day.push(Step { pause_ms: 0, client, action: :write })
    day.push(Step { pause_ms: 4_300, client, action: :read })
  }

  day.extend(steps)
  for client in 0..3 { day.push(Step { pause_ms: 2_500, client, action: :reply }) }

  var state = with_clients(), events = List.filled(3, List<Event>()), ms = 0
  for step in day {
    ms += step.pause_ms
    for i in 0..3 {
      if i == step.client or step.action is :sign_in {
        events[i].push(Event { ms, action: step.action })
      }
    }

    before = copy state
    now = at(Duration.from_ms(ms))
    name = names[step.client]
    match step.action {
      :write => _ = state.hear(name, "question", now.date)
      :read => _ = state.read(name, now, timeout)
      :reply => _ = state.reply(name, "answer", now)
      :skip => state.skip(name)
      :sign_in => _ = state.take_seat(now.uptime)
    }

    if step.action is not :write { state.settle(now.uptime) }
    expect follows_rules(before, state)
  }

  attended = events.map(history => attended_seconds(history))
  billed = names.map(name => Int(state.client(name).billed))
  expect billed.sum() == attended[0].union(attended[1]).union(attended[2]).size
  for i, own in attended {
    alone = own.difference(attended[(i + 1) % 3]).difference(attended[(i + 2) % 3])
    expect alone.size <= billed[i] <= own.size
  }
}
