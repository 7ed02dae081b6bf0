// What the freelancer's session and a client's have in common.
import server/listener
import server/saved_state
import ./refusal { Refusal }
import ./requests

// Waits for a line. Returns none if there's news to send first, or if the line was too long.
pub fn next_line(edit connection: listener.Connection, news: saved_state.Watch) -> List<u8>? {
  connection.mark_idle()
  connection.read_line_or(requests.max_size, news.key, () => news.is_due()) catch :too_long {
    connection.skip_line()
    connection.send(Refusal.too_long.reply())
    none
  }
}
