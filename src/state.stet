// The stored data, and the changes to it. Nothing here waits. A change edits a draft, which is
// discarded if it fails.
import server/saved_state
import server/store
import ./refusal { Refusal }
import ./tokens { Digest }
import ./values { Name }

const max_clients = 1_000

pub data Client { token: Digest }

pub type State {
  pub readonly clients: store.Table<Name, Client> = store.Table(max_rows: max_clients),
}

pub State is store.Tables

pub const database = saved_state.Database<State>.new()

pub State is saved_state.Stored {
  fn rules(_before: State, _after: State, edit _tx: saved_state.Tx) {}
}

// ## Clients

pub fn State.add_client(edit self, name: Name, token: Digest) {
  if @clients.has(name) { fail Refusal.exists }
  if @clients.size() >= max_clients { fail Refusal.full }
  @clients.insert(name, Client { token })
}
