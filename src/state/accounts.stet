// Clients' accounts: their tokens, their payments and what she gives back.
part of state

pub fn State.add_client(edit self, name: Name, token: Digest) {
  // A name is never given out again, so nobody inherits another client's lines.
  claim succeeds == ((old @clients).row(name) is none and (old @clients).size() < max_clients)
  claim if succeeds { @token_of(name) == token }
  claim @leaves_others_alone(old self, name)

  if @clients.has(name) { fail Refusal.exists }
  if @clients.size() >= max_clients { fail Refusal.full }
  @clients.insert(name, Client { token })
}

pub fn State.rekey(edit self, name: Name, token: Digest) {
  claim if (old @clients).row(name) is some(was) { @clients.row(name) == Client { ..was, token } }
  claim @leaves_others_alone(old self, name)

  @edit_client(name, client => { client.token = token })
}

// Returns the new balance.
pub fn State.credit(edit self, name: Name, seconds: Credit) -> Int {
  claim if (old @clients).row(name) is some(was) {
    spec paid = was.prepaid + seconds
    succeeds == (0 <= paid <= 1_000_000 * 3_600)
      and if succeeds {
        @clients.row(name) == Client { ..was, prepaid: paid }
          and result == paid - was.billed + was.waived
      }
  }

  claim @leaves_others_alone(old self, name)

  @edit_client(name, client => {
    client.prepaid = Prepaid.of(client.prepaid + seconds) else fail Refusal.range
    client.balance()
  })
}

// What `WAIVE` does. It settles first, since a clock that has just run out holds up no charge.
pub fn State.settle_and_waive(
  edit self,
  name: Name,
  reply: LineNumber?,
  now: Now,
  attention_limit: AttentionLimit,
) -> Int {
  @settle(now.uptime, attention_limit)
  @waive(name, reply, now.date)
}

// Gives back the charge with this reply number, unless she already has. Returns the balance.
fn State.waive(edit self, name: Name, reply: LineNumber?, at: Moment) -> Int {
  claim identical(self, State { ..old self, clients: @clients, waivers: @waivers })
  claim if (old self).is_valid() { @is_valid() }
  claim @leaves_others_alone(old self, name)
  claim if succeeds {
    (old @clients).row(name) is some(was)
      and @clients.row(name) is some(client)
      and client == Client { ..was, waived: client.waived }
      and result == client.balance()
  }

  // Afterward the charge that she named has a waiver, and no other has gained one.
  claim if succeeds {
    any key: ChargeKey {
      key.0 == name and reply == key.2 and @waivers.row(key) is not none
    }
  }

  claim every key: ChargeKey {
    @waivers.row(key) == (old @waivers).row(key)
      or (key.0 == name and reply == key.2 and @waivers.row(key)?.at == at)
  }

  // A waiver is only ever added, for the whole of its charge, and the client's account follows it.
  claim every key: ChargeKey {
    @waivers.row(key) == (old @waivers).row(key)
      or ((old @waivers).row(key) is none
        and @timesheet.row(key) is some(charge)
        and @waivers.row(key) == Waiver { client: key.0, at, seconds: charge.seconds })
  }

  claim every anyone: Name {
    @returned_to(anyone, since: old self) == @waived_for(anyone) - (old self).waived_for(anyone)
  }

  var client = @client(name)
  key = @charge_key(name, reply) else fail Refusal.no_charge
  if not @waivers.has(key) {
    charge = @timesheet.get(key) else panic("the index has only saved charges")
    @waivers.insert(key, Waiver { client: name, at, seconds: charge.seconds })
    client.waived += charge.seconds
    @clients.put(name, client)
  }

  client.balance()
}

fn State.charge_key(self, name: Name, reply: LineNumber?) -> ChargeKey? {
  number = try reply
  ((_, day, _), _) = try @timesheet.find(it => it.reply, (name, number))
  (name, day, number)
}
