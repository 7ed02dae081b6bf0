// What the freelancer's session and a client's have in common.
import server/listener
import server/saved_state
import server/store
import ./conversation { LineNumber }
import ./meter { Charge }
import ./refusal { Refusal }
import ./replies
import ./requests
import ./state { database }
import ./transcript { Author }
import ./values { Name, Period }

// Waits for a line. Returns none if there's news to send first, or if the line was too long.
pub fn next_line(edit connection: listener.Connection, news: saved_state.Watch) -> List<u8>? {
  connection.mark_idle()
  connection.read_line_or(requests.max_size, news.key, () => news.is_due()) catch :too_long {
    connection.skip_line()
    connection.send(Refusal.too_long.reply())
    none
  }
}

// Sends the lines of one conversation, from `first` through `last`, that `is_shown` accepts. It
// goes a page at a time, so a long history takes little memory.
pub fn send_lines(
  edit connection: listener.Connection,
  client: Name,
  first: LineNumber,
  last: LineNumber,
  is_shown: fn(LineNumber, Author) -> Bool,
  prefix: Str = "",
) {
  var next = first
  while next <= last {
    page = store.read_state(database.state(), state => state.transcript.page(client, next, last))
    if page.is_empty() { panic("a conversation has no gaps") }
    var text = ""
    for ((_, number), line) in page {
      if is_shown(number, line.author) { text.add(prefix + replies.line(client, number, line)) }
      next = number + 1
    }

    connection.send(text)
  }
}

// Sends one client's charges, and returns their total.
pub fn send_charges(edit connection: listener.Connection, client: Name, period: Period) -> Int {
  var total = 0
  var last_sent: Charge? = none
  loop {
    page = store.read_state(database.state(), state => state.charges(client, period, last_sent))
    if page.is_empty() { return total }
    connection.send(page.map(replies.charge).join(""))
    total += page.sum(charge => charge.seconds)
    last_sent = page.last()
  }
}
