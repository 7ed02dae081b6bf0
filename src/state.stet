// The stored data. The parts in state/ have the changes to it, the timesheet's queries, and the
// rules that every change follows. Nothing in them waits. A change edits a draft, which is
// discarded if it fails.
part state/signing_in, state/accounts, state/talking, state/settling, state/timesheet
part state/rules, state/terms

import time
import server/saved_state
import server/store
import ./conversation {
  ClientClock, Conversation, Evidence, Job, LineNumber, max_backlog, Now, Stretch, Uptime,
}
import ./meter { Charge, Meter }
import ./refusal { Dismissal, Refusal }
import ./tokens { Digest }
import ./transcript { Line, Transcript }
import ./values { AttentionLimit, Credit, JobLimit, Message, Name, Period, Prepaid }

const max_clients = 1_000

pub data Client {
  token: Digest,
  conversation: Conversation = Conversation(),
  prepaid: Prepaid = 0,
  billed: Size = 0,  // All of their charges, including any that were waived.
  waived: Size = 0,
}

pub fn Client.net_billed(self) -> Int { @billed - @waived }

// The seconds that are left, which are negative if the client owes some.
pub fn Client.balance(self) -> Int {
  claim result == @prepaid - @billed + @waived

  @prepaid - @net_billed()
}

pub data ClientIndexes { token: store.Index<Digest>, clock_start: store.Index<Int> }

pub ClientIndexes is store.Indexes<Name, Client> {
  fn add_keys(edit self, _name: Name, client: Client) {
    @token.add_unique(client.token)
    if client.conversation.clock is some(clock) { @clock_start.add(clock.first_second()) }
  }
}

// The freelancer's sign-ins are numbered, and only the latest one may act.
pub type Seat = distinct Int

// A charge is filed under the day that its stretch began, and then the reply that ended it.
pub type ChargeKey = (Name, time.Date, LineNumber)

fn key_for(client: Name, evidence: Evidence) -> ChargeKey {
  (client, time.date(evidence.began_at), evidence.reply)
}

fn key_of(charge: Charge) -> ChargeKey { key_for(charge.client, charge.stretch.evidence) }

data ChargeIndexes { reply: store.Index<(Name, LineNumber)> }

ChargeIndexes is store.Indexes<ChargeKey, Charge> {
  fn add_keys(edit self, key: ChargeKey, _charge: Charge) { @reply.add_unique((key.0, key.2)) }
}

type Timesheet = store.Table<ChargeKey, Charge, store.OnDisk, ChargeIndexes>

// A charge that she gave back. It's filed under that charge's key.
pub data Waiver { client: Name, at: Moment, seconds: Size }

pub type State {
  seat: Seat = Seat(0),
  pub readonly clients: store.Table<Name, Client, store.InMemory, ClientIndexes> =
    store.Table(max_rows: max_clients),
  pub readonly transcript: Transcript = Transcript(),
  pub readonly uptime: Uptime = 0s,
  meter: Meter = Meter(),
  timesheet: Timesheet = store.Table(),
  waivers: store.Table<ChargeKey, Waiver, store.OnDisk> = store.Table(),
}

pub State is store.Tables

pub const database = saved_state.Database<State>.new()

pub fn State.client(self, name: Name) -> Client { @clients.get(name) else fail Refusal.missing }

fn State.edit_client<T: Owned>(
  edit self,
  name: Name,
  apply: fn(edit Client) -> T fails Refusal,
) -> T {
  var client = @client(name)
  outcome = apply(edit client)
  @clients.put(name, client)
  outcome
}
