const attention_limit = 200s
const names: List<Text> = ["acme", "bolt", "cove"]

fn at(uptime: Uptime) -> Now { Now { uptime, date: Moment.epoch() + uptime } }

fn with_clients() -> State {
  var state = State {}
  for name in names { state.add_client(name, tokens.digest(name)) }
  state
}

fn follows_rules(before: State, after: State) -> Bool {
  var tx = saved_state.fake_tx("", Moment.epoch())
  saved_state.run_rules(before, after, edit tx)
  tx.broken_rule is none
}

// The client asks, and she takes this long to answer. Returns the number of her reply.
fn State.answer_question(edit self, name: Name, date: Moment, taking: Duration) -> LineNumber {
  now = Now { uptime: @uptime, date }
  _ = @hear(name, "question", now)
  _ = @read(name, now, attention_limit)
  reply = @reply(name, "answer", Now { ..now, uptime: now.uptime + taking })
  @settle(now.uptime + taking, attention_limit)
  reply
}

test "the rules refuse a bill that doesn't match the timesheet" {
  var before = with_clients()
  _ = before.answer_question("acme", Moment.epoch(), taking: 60s)
  (key, charge) = before.timesheet.all().to_list()[0]

  var after = copy before
  match each(0..4) {
    0 => after.uptime = 59s
    1 => after.timesheet.put(key, Charge { ..charge, seconds: 0 })
    2 => _ = after.clients.update("bolt", client => { client.billed += 1 })
    else => {
      after.timesheet.insert((key.0, key.1, 3), charge)
      _ = after.clients.update("acme", client => { client.billed += 60 })
    }
  }

  expect not follows_rules(before, after)
}

test "the rules allow only a whole charge to be given back, once, to its own client" {
  var before = with_clients()
  for _ in 0..2 {
    _ = before.answer_question("acme", Moment.epoch(), taking: 60s)
  }

  _ = before.waive("acme", 2, Moment.epoch())

  fair = (4, "acme", 60, 60)
  attempt = each(
    fair,
    (4, "acme", 59, 59),
    (4, "acme", 60, 120),
    (4, "bolt", 60, 60),
    (3, "acme", 60, 60),
    (2, "acme", 60, 0),
  )
  (reply, name, seconds, returned) = attempt

  var after = copy before
  waiver = Waiver { client: name, at: Moment.epoch() + 1h, seconds }
  after.waivers.put(("acme", time.date(Moment.epoch()), reply), waiver)
  _ = after.clients.update(name, client => { client.waived += returned })
  expect follows_rules(before, after) == (attempt == fair)
}

test "looking again doesn't extend a clock" {
  (replied_at, billed) = each((30m, 1_800), (31m, 0))
  var state = with_clients()
  _ = state.hear("acme", "hold on", at(0s))
  for uptime in [0m, 20m] { _ = state.read("acme", at(uptime), 30m) }
  _ = state.reply("acme", "any luck?", at(replied_at))
  state.settle(replied_at, 30m)
  expect state.client("acme").billed == billed and state.timesheet.size() == Int(billed > 0)
}

type DayNumber = Int where 0 <= it < 4
type Bursts = List<(DayNumber, u8)> where it.size <= 4

fn start_of(day: DayNumber) -> Moment { Moment.epoch() + 24h * day }

// The days come in any order, as they do if the date is set back.
test "the pages of a timesheet have each charge of its days once, with its waiver" (
  bursts: Bursts,
  a: DayNumber,
  b: DayNumber,
) {
  (first, last) = (min(a, b), max(a, b))
  var state = with_clients(), expected = List<(Int, Int)>()
  for (day, count) in bursts {
    for i in 0..Int(count) {
      name = if i < 3 { names[i] } else { "bolt" }
      reply = state.answer_question(name, start_of(day), taking: 1s)
      if reply % 3 == 0 { _ = state.waive(name, reply, start_of(3)) }
      if name == "bolt" and first <= day <= last { expected.push((day, reply)) }
    }
  }

  period = Period { first: time.date(start_of(first)), last: time.date(start_of(last)) }
  var listed = List<Entry>()
  loop {
    page = state.entries("bolt", period, listed.last()?.charge)
    if page.is_empty() { break }
    listed.append(page)
  }

  expect listed.map(entry => (Int(entry.charge.stretch.evidence.reply), entry.waiver is not none))
    == expected.sorted().map(((_, reply)) => (reply, reply % 3 == 0))
}

type SmallNumber = Int where 0 <= it < 8

test "any waivers leave each client owing just their other charges" (
  work: List<(ClientNumber, DayNumber)>,
  waivers: List<(ClientNumber, SmallNumber)>,
) {
  var state = with_clients(), owed = List.filled(3, Map<Int, Int>())
  for i, (who, day) in work {
    seconds = i % 100 + 1
    owed[who][state.answer_question(names[who], start_of(day), taking: 1s * seconds)] = seconds
  }

  for (who, reply) in waivers {
    before = copy state
    if owed[who].has(reply) {
      owed[who][reply] = 0
      expect state.waive(names[who], reply, Moment.epoch()) == -owed[who].values().sum()
    } else {
      expect state.waive(names[who], reply, Moment.epoch()) fails :no_charge
    }

    expect follows_rules(before, state)
    expect names.map(name => state.client(name).balance()) == owed.map(own => -own.values().sum())
  }
}

// ## A plain model of a working day

type ShortLimit = Int where 1 <= it <= 300
type Amount = Int where 1 <= it < 200

type Action =
  | write
  | read
  | spent(Amount)
  | reply
  | skip
  | sign_in
  | work(ShortLimit)
  | drop
  | pause

type ClientNumber = Int where 0 <= it < 3
data Step { pause_ms: u16, client: ClientNumber, action: Action }
data Event { ms: Int, action: Action }

// The whole seconds between her reading a client's question and her answering it, and the numbers
// of those lines. For a job, her own line takes the place of the question.
data Answer {
  start: Int,
  end: Int,
  question: List<Int>,
  reply: Int,
  is_job: Bool = false,
  sent: Int,         // The step in which she replied.
  charged: Int = 0,  // The step in which it reached the timesheet.
}

// One client's answers, and the first second of their clock or job after each step.
data Course { answers: List<Answer>, clocks: List<Int?> }

data Announcement { ms: Int, limit: Int, line: Int }

fn course_of(events: [Event]) -> Course {
  var answers = List<Answer>(), news = List<Int>(), question = List<Int>()
  var lines = 0, client_spoke_last = false, started: Int? = none, job: Announcement? = none
  var clocks = List<Int?>(), free_until: List<Int> = [0], arrivals = Map<Int, Int>()
  for sent, event in events {
    if event.action is :write and lines > 0 and not client_spoke_last { free_until.push(event.ms) }
    if event.action is :write | :reply | :work(_) {
      lines += 1
      arrivals[lines] = event.ms
      client_spoke_last = event.action is :write
    }

    if started is some(ms) and event.ms - ms > attention_limit.ms() { started = none }
    if job is some(it) and event.ms - it.ms - it.limit * 1_000 > attention_limit.ms() {
      free_until.push(it.ms + it.limit * 1_000 + attention_limit.ms())
      job = none
    }

    match event.action {
      :pause => {}
      :drop => {
        if job is not none { free_until.push(event.ms) }
        job = none
      }
      :spent(seconds) => {
        var reach = event.ms - seconds * 1_000
        for ms in free_until { reach = max(reach, ms) }
        if question.filter_map(line => arrivals.get(line)).min() is some(oldest) {
          reach = max(reach, oldest)
        }

        started = started.map(ms => min(ms, reach))
      }
      :write => news.push(lines)
      :sign_in => {
        started = none
        news = question + news
        question.clear()
      }
      :read => {
        if not news.is_empty() { started = none }
        question.extend(news)
        news.clear()
        if not question.is_empty() and client_spoke_last and job is none {
          started = started else event.ms
        }
      }
      :skip => {
        started = none
        question.clear()
      }
      :reply | :work(_) => {
        if job is some(it) {
          start = it.ms.ceil_div(1_000)
          var end = start
          while (end + 1) * 1_000 <= event.ms and end - start < it.limit { end += 1 }
          if start < end {
            answers.push(Answer {
              start,
              end,
              question: [it.line],
              reply: lines,
              is_job: true,
              sent,
            })
          }
        }

        job = none
        if event.action is :work(limit) { job = Announcement { ms: event.ms, limit, line: lines } }

        if started is some(ms) {
          (start, end) = (ms.ceil_div(1_000), event.ms / 1_000)
          if start < end {
            answers.push(Answer { start, end, question, reply: lines, sent })
          }
        }

        started = none
        question.clear()
      }
    }

    clocks.push((started else job?.ms).map(ms => ms.ceil_div(1_000)))
  }

  Course { answers, clocks }
}

// A charge appears at her first change after which no running clock began before its end.
fn when_charged(answer: Answer, day: [Step], courses: [Course]) -> Int {
  var step = answer.sent
  while day[step].action is :write
      or courses.any(course => course.clocks[step] is some(start) and start < answer.end) {
    step += 1
  }

  step
}

// A second is shared by the answers that were sent by the time that it was first charged for.
fn sharers_of(second: Int, answers: [Answer]) -> List<Answer> {
  covering = answers.filter(answer => answer.start <= second < answer.end)
  covering.filter(answer => covering.all(other => answer.sent <= other.charged))
}

fn seconds_in(answers: [Answer]) -> Set<Int> {
  var seconds = Set<Int>()
  for answer in answers {
    for second in answer.start..answer.end { seconds.add(second) }
  }

  seconds
}

test "any day is billed as the model says" (steps: List<Step>) {
  // Everyone begins with a question in hand, so that even a short day has overlaps.
  var day = List<Step>()
  for client in 0..3 {
    day.push(Step { pause_ms: 0, client, action: :write })
    day.push(Step { pause_ms: 4_300, client, action: :read })
  }

  expect_billed_as_modeled(day + steps)
}

// Random actions seldom make a stretch, so here every step begins one or ends one.
test "a day of staggered questions is billed as the model says" (turns: List<(u16, ClientNumber)>) {
  var day = List<Step>(), is_open = [false; 3]
  for (extra_ms, client) in turns {
    pause_ms = extra_ms % 30_000 + 5_000
    if not is_open[client] { day.push(Step { pause_ms: 0, client, action: :write }) }
    day.push(Step { pause_ms, client, action: if is_open[client] { :reply } else { :read } })
    is_open[client] = not is_open[client]
  }

  expect_billed_as_modeled(day)
}

// Here each turn either moves a clock back or ends it, so that late stretches meet finished ones.
test "a day of clocks that are moved back is billed as the model says" (
  turns: List<(u16, ClientNumber, Amount?)>,
) {
  var day = List<Step>()
  for (pause_ms, client, amount) in turns {
    actions: List<Action> = match amount {
      some(seconds) => [:read, :spent(seconds)]
      none => [:reply, :write]
    }

    for action in actions {
      day.push(Step { pause_ms: pause_ms % 10_000 + 1_000, client, action })
    }
  }

  expect_billed_as_modeled(
    List.filled_by(3, client => Step { pause_ms: 0, client, action: :write }) + day
  )
}

test "whatever came before a clock that's moved back is billed as the model says" {
  var day: List<Step> = [
    Step { pause_ms: 0, client: 1, action: :write },
    Step { pause_ms: 0, client: 0, action: each(Action.write, :work(1), :work(300)) },
    Step { pause_ms: 500, client: 0, action: :read },
  ]
  day.grow_by(3, Step { pause_ms: 60_000, client: 0, action: each(Action.pause, :write) })
  day += [
    Step { pause_ms: 4_300, client: 1, action: :read },
    Step { pause_ms: 4_300, client: 0, action: each(Action.pause, :reply, :skip, :sign_in, :drop) },
    Step { pause_ms: 20_000, client: 1, action: each(Action.pause, :reply) },
    Step { pause_ms: 4_300, client: 0, action: :write },
    Step { pause_ms: 4_300, client: 0, action: :read },
    Step { pause_ms: 0, client: 0, action: :spent(each(10, 197, 199)) },
  ]
  expect_billed_as_modeled(day)
}

test "any day that begins with jobs is billed as the model says" (
  limits: [ShortLimit; 3],
  steps: List<Step>,
) {
  jobs =
    List.filled_by(3, client => Step { pause_ms: 4_300, client, action: :work(limits[client]) })
  expect_billed_as_modeled(jobs + steps)
}

// Random days are seldom quiet for long enough that a job runs out.
test "whatever she does around a job's limit and its expiry is billed as the model says" {
  late_ms: u16 = each(0, 1)
  var day: List<Step> = [
    Step { pause_ms: 500, client: 0, action: :work(50) },
    Step { pause_ms: 0, client: 1, action: :work(300) },
    Step { pause_ms: 0, client: 0, action: :write },
  ]
  day.grow_by(each(1, 5), Step { pause_ms: 50_000, client: 0, action: :pause })
  action: Action = each(:read, :reply, :skip, :sign_in, :work(9), :drop)
  day.push(Step { pause_ms: late_ms, client: 0, action })
  expect_billed_as_modeled(day)
}

fn expect_billed_as_modeled(take day: List<Step>) {
  for client in 0..3 { day.push(Step { pause_ms: 2_500, client, action: :reply }) }

  var state = with_clients(), events = List.filled(3, List<Event>()), ms = 0
  for step in day {
    ms += step.pause_ms
    for i in 0..3 {
      is_theirs = i == step.client or step.action is :sign_in
      events[i].push(Event { ms, action: if is_theirs { step.action } else { :pause } })
    }

    before = copy state
    now = at(Duration.from_ms(ms))
    name = names[step.client]
    match step.action {
      :write => _ = state.hear(name, "question", now)
      :read => _ = state.read(name, now, attention_limit)
      :spent(seconds) => _ = state.backdate(name, 1s * seconds, now, 0s) catch :no_clock {}
      :reply => _ = state.reply(name, "answer", now)
      :skip => state.skip(name, now.uptime)
      :sign_in => _ = state.take_seat(now.uptime, attention_limit)
      :work(limit) => _ = state.work(name, limit, "on it", now, attention_limit)
      :drop => state.drop_job(name, now.uptime) catch :no_job {}
      :pause => {}
    }

    if step.action is not :write { state.settle(now.uptime, attention_limit) }
    expect follows_rules(before, state)
  }

  for i, name in names { expect_no_time_before_lines(state, name, events[i]) }

  courses = events.map(history => course_of(history))
  answers = courses.map(course => {
    course.answers.map(answer => Answer { ..answer, charged: when_charged(answer, day, courses) })
  })

  attended = answers.map(own => seconds_in(own))
  billed = names.map(name => Int(state.client(name).billed))
  expect billed.sum() == attended[0].union(attended[1]).union(attended[2]).size
  for i, own in attended {
    alone = own.difference(attended[(i + 1) % 3]).difference(attended[(i + 2) % 3])
    expect alone.size <= billed[i] <= own.size

    charges = state.timesheet.all().under(names[i]).values()
    expect charges.size == answers[i].size
    for at, answer in answers[i] { expect_charge_for(answer, charges[at], answers.join([])) }
  }
}

// Whatever the model says, no charge begins before the first line that it points to.
fn expect_no_time_before_lines(state: State, name: Name, events: [Event]) {
  lines = events.filter(event => event.action is :write | :reply | :work(_))
  for charge in state.timesheet.all().under(name).values() {
    expect charge.stretch.span.start * 1_000 >= lines[charge.stretch.evidence.first - 1].ms
  }
}

// Expects the answer's lines, and an even share of its seconds. Whole seconds can't always be
// shared evenly, so each run of them with the same company may be off by less than one.
fn expect_charge_for(answer: Answer, charge: Charge, everyones: [Answer]) {
  conversation.Stretch { span, evidence } = charge.stretch
  expect span.start == answer.start and span.end == answer.end
  expect evidence.first == answer.question.first() and evidence.last == answer.question.last()
  expect evidence.reply == answer.reply and evidence.is_job == answer.is_job

  var sixths = 0, shared_runs = 0
  for second in answer.start..answer.end {
    sharers = sharers_of(second, everyones)
    if not sharers.has(answer) { continue }
    sixths += 6 / sharers.size
    if sharers.size > 1 and everyones.any(other => second == other.start or second == other.end) {
      shared_runs += 1
    }
  }

  expect (charge.seconds * 6 - sixths).abs() <= shared_runs * 4
}
