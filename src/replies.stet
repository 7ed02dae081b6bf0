// The rows that the server sends.
import time
import ./conversation { Conversation, Evidence, LineNumber, Stretch, Uptime }
import ./state { Client, Entry, PendingRow }
import ./transcript { Line }
import ./values { Name }

// Begins a row that nobody asked for.
pub const notice = "* "

pub fn line(client: Name, number: LineNumber, said: Line) -> Text {
  label = if said.limit is some(limit) { "work={hours(limit)}" } else { "{said.author.name}" }
  "LINE {client} {number} {timestamp(said.at)} {label} {said.text}\n"
}

pub fn waiting_notice(client: Name, lines: Int) -> Text { "{notice}WAITING {client} {lines}\n" }

pub fn overdue_notice(client: Name) -> Text { "{notice}OVERDUE {client}\n" }

pub fn expired_notice(client: Name) -> Text { "{notice}EXPIRED {client}\n" }

pub fn balance_notice(client: Name, seconds: Int) -> Text {
  "{notice}BALANCE {client} {hours(seconds)}\n"
}

pub fn account(name: Name, client: Client, now: Uptime) -> Text {
  conversation = client.conversation
  clock = clock_status(conversation, now)
  "CLIENT {name} prepaid={hours(client.prepaid)} billed={hours(client.net_billed())}"
    + " left={hours(client.balance())} unread={conversation.unread.size}"
    + " in-hand={conversation.in_hand.size} clock={clock}\n"
}

fn clock_status(conversation: Conversation, now: Uptime) -> Text {
  // A job isn't shown as gone while it's still saved, since a restart could bring it back.
  claim if conversation.job() is not none { result != "stopped" }

  // A reply now would be free if the clock is stopped, and billed if it has run for a whole second.
  // (After the largest line number, there can be no reply.)
  spec is_reply_free = state.stretch_ended(conversation, now) is none
  claim if result == "stopped" { is_reply_free }
  claim if result == "running" and conversation.last_line < Size.largest() {
    conversation.clock is some(it) and (not is_reply_free or now.seconds() <= it.first_second())
  }

  clock = conversation.clock else return "stopped"
  if clock.is_read() {
    return if clock.has_expired(now) { "stopped" } else { "running" }
  }

  if clock.is_overdue(now) { "overdue" } else { "job" }
}

// A charge's row, and its waiver's if it has one.
pub fn timesheet_rows(entry: Entry) -> Text {
  charge = entry.charge
  evidence = charge.stretch.evidence
  row = "CHARGE {charge.client} {time_fields(charge.stretch)} billed={hours(charge.seconds)}"
    + " {line_fields(evidence)}\n"

  waiver = entry.waiver else return row
  "{row}WAIVED {waiver.client} {timestamp(waiver.at)} returned={hours(waiver.seconds)}"
    + " reply={evidence.reply}\n"
}

pub fn pending_row(client: Name, row: PendingRow) -> Text {
  fields = match row {
    :held_up(stretch) => "{time_fields(stretch)} {line_fields(stretch.evidence)}"
    :open_job(number, began_at) => "{timestamp(began_at)} work={number}"
  }

  "PENDING {client} {fields}\n"
}

fn time_fields(stretch: Stretch) -> Text {
  Stretch { span, evidence } = stretch
  "{timestamp(evidence.began_at)} attended={hours(span.end - span.start)}"
}

fn line_fields(evidence: Evidence) -> Text {
  lines = if evidence.is_job {
    "work={evidence.first}"
  } else {
    "read={evidence.first}-{evidence.last}"
  }

  "{lines} reply={evidence.reply}"
}

pub fn hours(seconds: Int) -> Text {
  sign = if seconds < 0 { "-" } else { "" }
  size = seconds.abs()
  "{sign}{size / 3_600}:{(size / 60 % 60).zero_pad(2)}:{(size % 60).zero_pad(2)}"
}

expect hours(-59) == "-0:00:59"
expect hours(360_061) == "100:01:01"

fn timestamp(at: Moment) -> Text { time.Timestamp.of(at).format_fixed(0) }
