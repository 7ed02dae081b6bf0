// The stored data, and the changes to it. Nothing here waits. A change edits a draft, which is
// discarded if it fails.
import server/saved_state
import server/store
import ./conversation { Conversation, LineNumber, Now, Uptime }
import ./refusal { Dismissal, Refusal }
import ./tokens { Digest }
import ./transcript { Line, Transcript }
import ./values { Message, Name }

const max_clients = 1_000

pub data Client {
  token: Digest,
  conversation: Conversation = Conversation(),
  last_heard: LineNumber = 0,  // The latest line that the client wrote.
}

pub data ClientIndexes { token: store.Index<Digest> }

pub ClientIndexes is store.Indexes<Name, Client> {
  fn add_keys(edit self, _name: Name, client: Client) { @token.add_unique(client.token) }
}

// The freelancer's sign-ins are numbered, and only the latest one may act.
pub type Seat = distinct Int

pub type State {
  seat: Seat = Seat(0),
  pub readonly clients: store.Table<Name, Client, store.InMemory, ClientIndexes> =
    store.Table(max_rows: max_clients),
  pub readonly transcript: Transcript = Transcript(),
  pub readonly uptime: Uptime = 0s,
}

pub State is store.Tables

pub const database = saved_state.Database<State>.new()

pub State is saved_state.Stored {
  fn rules(_before: State, _after: State, edit _tx: saved_state.Tx) {}
}

// ## Signing in

pub fn State.take_seat(edit self) -> Seat {
  @seat = Seat(Int(@seat) + 1)
  @seat
}

pub fn State.is_seated(self, seat: Seat) -> Bool { @seat == seat }

pub fn State.check_seat(self, seat: Seat) {
  if not @is_seated(seat) { fail Dismissal.replaced }
}

pub fn State.owner_of(self, token: Digest) -> Name? {
  (name, _) = try @clients.find(it => it.token, token)
  name
}

pub fn State.check_token(self, name: Name, token: Digest) -> Client {
  client = @clients.get(name) else panic("a client is never removed")
  if client.token != token { fail Dismissal.rekeyed }
  client
}

// ## Clients

pub fn State.client(self, name: Name) -> Client { @clients.get(name) else fail Refusal.missing }

fn State.edit_client<T: Owned>(
  edit self,
  name: Name,
  apply: fn(edit Client) -> T fails Refusal,
) -> T {
  var client = @client(name)
  outcome = apply(edit client)
  @clients.put(name, client)
  outcome
}

pub fn State.add_client(edit self, name: Name, token: Digest) {
  if @clients.has(name) { fail Refusal.exists }
  if @clients.size() >= max_clients { fail Refusal.full }
  @clients.insert(name, Client { token })
}

pub fn State.rekey(edit self, name: Name, token: Digest) {
  @edit_client(name, client => { client.token = token })
}

// ## Talking

pub fn State.hear(edit self, name: Name, text: Message, at: Moment) -> LineNumber {
  number = @edit_client(name, client => {
    client.last_heard = client.conversation.hear()
    client.last_heard
  })

  @transcript.add(name, number, Line { author: :client, at, text })
  number
}

// Returns the lines that she now has in hand.
pub fn State.read(edit self, name: Name, now: Now, timeout: Uptime) -> List<LineNumber> {
  @edit_client(name, client => {
    client.conversation.read(now, timeout)
    client.conversation.in_hand
  })
}

pub fn State.reply(edit self, name: Name, text: Message, now: Now) -> LineNumber {
  _ = @edit_client(name, client => client.conversation.reply(now.uptime))
  number = @client(name).conversation.last_line
  @transcript.add(name, number, Line { author: :freelancer, at: now.date, text })
  number
}

pub fn State.skip(edit self, name: Name) {
  @edit_client(name, client => client.conversation.skip())
}

// ## Billing

// Ends each of her changes.
pub fn State.settle(edit self, now: Uptime) { @uptime = now }
