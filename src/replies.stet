// The rows that the server sends.
import time
import ./conversation { LineNumber }
import ./transcript { Line }
import ./values { Name }

// Begins a row that nobody asked for.
pub const notice = "* "

pub fn line(client: Name, number: LineNumber, said: Line) -> Text {
  "LINE {client} {number} {timestamp(said.at)} {said.author.name} {said.text}\n"
}

fn timestamp(at: Moment) -> Text { time.Timestamp.of(at).format_fixed(0) }
