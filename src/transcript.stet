// Everything that has been said. Lines can only be read one conversation at a time.
import server/store
import ./conversation { LineNumber, Uptime }
import ./values { JobLimit, Message, Name }

const page_size = 100

pub type Author = client | freelancer

pub data Line {
  author: Author,
  at: Moment,
  text: Message,
  limit: JobLimit? = none,  // It has one if it's a line of hers that opened a job.
  // When it arrived. Earlier releases didn't save this, but their lines came before the server's
  // latest start, which no clock goes back past.
  uptime: Uptime = 0s,
}

pub type LineKey = (Name, LineNumber)

pub type Transcript { lines: store.Table<LineKey, Line, store.OnDisk> = store.Table() }

pub Transcript is store.Tables

pub fn Transcript.new() -> Transcript { Transcript {} }

pub fn Transcript.add(edit self, client: Name, number: LineNumber, line: Line) {
  claim @adds_just(old self, (client, number), line)

  @lines.insert((client, number), line)
}

pub fn Transcript.arrival(self, client: Name, number: LineNumber) -> Uptime {
  claim @line(client, number)?.uptime == result

  @lines.get((client, number))?.uptime else panic("a conversation has no gaps")
}

// Whether this is `earlier` with one more line, and no other change.
pub spec fn Transcript.adds_just(self, earlier: Transcript, key: LineKey, line: Line) -> Bool {
  earlier.lines.row(key) is none
    and @lines.row(key) == line
    and @lines.differs_only_at(earlier.lines, key)
}

pub spec fn Transcript.author(self, client: Name, number: LineNumber) -> Author? {
  @lines.row((client, number))?.author
}

pub spec fn Transcript.line(self, client: Name, number: LineNumber) -> Line? {
  @lines.row((client, number))
}

pub spec fn Transcript.came_by(self, client: Name, number: LineNumber, uptime: Uptime) -> Bool {
  @line(client, number) is some(line) and line.uptime <= uptime
}

// Whether the two have the same lines in this client's conversation.
pub spec fn Transcript.agrees_on(self, client: Name, other: Transcript) -> Bool {
  every number: LineNumber {
    @lines.row((client, number)) == other.lines.row((client, number))
  }
}

pub fn Transcript.extends(self, earlier: Transcript) -> Bool {
  @lines.all_old_rows(earlier.lines, _ => false)
}

// The first page of a conversation's lines from `first` through `last`.
pub fn Transcript.page(
  self,
  client: Name,
  first: LineNumber,
  last: LineNumber,
) -> List<(LineKey, Line)> {
  // Each line was saved in the conversation that was asked for.
  claim every row in result { row.0.0 == client and @lines.row(row.0) == row.1 }

  // A page has just the lines with its numbers, in order.
  claim every row in result { first <= row.0.1 <= last and row.0.1 < first + page_size }
  claim every number: LineNumber {
    if first <= number <= last
        and number < first + page_size
        and @lines.row((client, number)) is some(line) {
      result.has(((client, number), line))
    }
  }

  claim result.strictly_sorted((a, b) => a.0.1 < b.0.1)

  @lines.all()
    .under(client)
    .from((client, first))
    .through((client, min(last, first + page_size - 1)))
    .to_list()
}
