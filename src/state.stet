// The stored data, and the changes to it. Nothing here waits. A change edits a draft, which is
// discarded if it fails.
import server/saved_state
import server/store
import ./refusal { Dismissal, Refusal }
import ./tokens { Digest }
import ./values { Name }

const max_clients = 1_000

pub data Client { token: Digest }

pub data ClientIndexes { token: store.Index<Digest> }

pub ClientIndexes is store.Indexes<Name, Client> {
  fn add_keys(edit self, _name: Name, client: Client) { @token.add_unique(client.token) }
}

// The freelancer's sign-ins are numbered, and only the latest one may act.
pub type Seat = distinct Int

pub type State {
  seat: Seat = Seat(0),
  pub readonly clients: store.Table<Name, Client, store.InMemory, ClientIndexes> =
    store.Table(max_rows: max_clients),
}

pub State is store.Tables

pub const database = saved_state.Database<State>.new()

pub State is saved_state.Stored {
  fn rules(_before: State, _after: State, edit _tx: saved_state.Tx) {}
}

// ## Signing in

pub fn State.take_seat(edit self) -> Seat {
  @seat = Seat(Int(@seat) + 1)
  @seat
}

pub fn State.is_seated(self, seat: Seat) -> Bool { @seat == seat }

pub fn State.check_seat(self, seat: Seat) {
  if not @is_seated(seat) { fail Dismissal.replaced }
}

pub fn State.owner_of(self, token: Digest) -> Name? {
  (name, _) = try @clients.find(it => it.token, token)
  name
}

pub fn State.check_token(self, name: Name, token: Digest) {
  if @owner_of(token) != name { fail Dismissal.rekeyed }
}

// ## Clients

pub fn State.add_client(edit self, name: Name, token: Digest) {
  if @clients.has(name) { fail Refusal.exists }
  if @clients.size() >= max_clients { fail Refusal.full }
  @clients.insert(name, Client { token })
}

pub fn State.rekey(edit self, name: Name, token: Digest) {
  if not @clients.update(name, client => { client.token = token }) { fail Refusal.missing }
}
