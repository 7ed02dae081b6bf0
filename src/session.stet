// What the freelancer's session and a client's have in common.
import server/listener
import server/saved_state
import server/store
import ./conversation { LineNumber }
import ./meter { Charge }
import ./refusal { Refusal }
import ./replies
import ./requests
import ./state { database, Entry, PendingRow, Seat, State, timesheet_page_size }
import ./tokens { Digest }
import ./transcript { Author, Line, LineKey, Transcript }
import ./values { Name, Period }

// The lines that arrive on one connection.
pub type Inbox { is_line_too_long: Bool = false }

pub fn Inbox.new() -> Inbox { Inbox {} }

// Waits for a line. Returns none if there's news to send first, or if the line is too long. Such a
// line is dropped a piece at a time, so that it can't hold up the news.
pub fn Inbox.next_line(
  edit self,
  edit connection: listener.Connection,
  news: saved_state.Watch,
) -> List<u8>? {
  connection.mark_idle()
  line = connection.read_line_or(requests.max_size, news.key, () => news.is_due()) catch :too_long {
    connection.skip(requests.max_size)
    @is_line_too_long = true
    return none
  }

  if line is none or not @is_line_too_long { return line }
  @is_line_too_long = false
  connection.send(Refusal.too_long.reply())
  none
}

// Who is reading, and what they signed in with.
pub type Reader = client(Digest) | freelancer(Seat)

// The latest state, if the reader may still see this client's part of it.
fn Reader.state(self, client: Name) -> Frozen<State> {
  state = database.state()
  match self {
    :client(token) => _ = state.check_token(client, token)
    :freelancer(seat) => state.check_seat(seat)
  }

  state
}

fn Reader.check_access(self, client: Name) {
  claim never uses Net

  _ = @state(client)
}

fn Reader.lines(self, client: Name, first: LineNumber, last: LineNumber) -> List<(LineKey, Line)> {
  claim if succeeds { Transcript.page(client: client) returned result }
  claim never uses Net

  store.read_state(@state(client), state => state.transcript.page(client, first, last))
}

// What comes next on one client's timesheet.
type Part = entries(List<Entry>) | pending(List<PendingRow>)

// What's pending comes from the very state that has no more charges. Otherwise a charge that was
// released between the two reads would be in neither.
fn Reader.timesheet_part(self, client: Name, period: Period, after: Charge?) -> Part {
  claim if succeeds {
    match result {
      :entries(entries) => State.entries(client: client) returned entries
      :pending(pending) => State.pending_rows(client: client) returned pending
    }
  }

  claim never uses Net

  store.read_state(@state(client), state => {
    entries = state.entries(client, period, after)
    if entries.is_empty() {
      Part.pending(state.pending_rows(client, period))
    } else {
      :entries(entries)
    }
  })
}

// A reader can drag a send out for as long as they like, so no check from before it counts.
spec fn is_freshly_allowed(client: Name) -> Bool {
  was_allowed(client) and after listener.Connection.send returned _ { was_allowed(client) }
}

spec fn was_allowed(client: Name) -> Bool {
  State.check_token(name: client) returned _ or State.check_seat returned _
}

// Sends the lines of one conversation, from `first` through `last`, that `is_shown` accepts. It
// goes a page at a time, so a long history takes little memory.
pub fn send_lines(
  edit connection: listener.Connection,
  reader: Reader,
  client: Name,
  first: LineNumber,
  last: LineNumber,
  is_shown: fn(LineNumber, Author) -> Bool,
  prefix: Str = "",
) {
  // **Whoever has lost access reads nothing more,** even partway through a reply.
  claim before Transcript.page { is_freshly_allowed(client) }
  claim before State.check_seat { reader is :freelancer(_) }

  var next = first
  while next <= last {
    page = reader.lines(client, next, last)
    if page.is_empty() { panic("a conversation has no gaps") }
    var text = ""
    for ((_, number), line) in page {
      if is_shown(number, line.author) { text.add(prefix + replies.line(client, number, line)) }
      next = number + 1
    }

    connection.send(text)
  }
}

// Sends one client's charges and waivers, and then what's pending. Returns their total, in which
// that doesn't count.
pub fn send_client_timesheet(
  edit connection: listener.Connection,
  reader: Reader,
  client: Name,
  period: Period,
) -> Int {
  claim before State.charges { is_freshly_allowed(client) }
  claim before State.pending_rows { is_freshly_allowed(client) }
  claim before State.check_seat { reader is :freelancer(_) }

  var total = 0
  var last_sent: Charge? = none
  loop {
    match reader.timesheet_part(client, period, last_sent) {
      :entries(page) => {
        connection.send(page.map(replies.timesheet_rows).join(""))
        total += page.sum(entry => entry.net_billed())
        last_sent = page.last()?.charge
      }
      :pending(pending) => {
        send_pending_rows(edit connection, reader, client, pending)
        return total
      }
    }
  }
}

fn send_pending_rows(
  edit connection: listener.Connection,
  reader: Reader,
  client: Name,
  pending: [PendingRow],
) {
  claim before replies.pending_row { is_freshly_allowed(client) }

  for page in pending.chunks(timesheet_page_size) {
    reader.check_access(client)
    connection.send(page.map(row => replies.pending_row(client, row)).join(""))
  }
}
