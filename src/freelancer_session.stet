// The freelancer's connection, once she has signed in.
import server/listener
import server/rules
import server/saved_state
import ./refusal { Dismissal, Refusal }
import ./requests { FreelancerRequest }
import ./session
import ./state { database, Seat, State }
import ./tokens

type FreelancerSession { seat: Seat }

pub fn serve(edit connection: listener.Connection, her_name: Str) {
  seat = database.change(rules.no_caller(), (state, tx) => {
    tx.allow_when_full()
    state.take_seat()
  })

  connection.send("OK freelancer {her_name}\n")
  FreelancerSession { seat }.run(edit connection)
}

fn FreelancerSession.run(self, edit connection: listener.Connection) {
  loop {
    database.state().check_seat(@seat)
    news = database.watch(state => not state.is_seated(@seat))
    line = session.next_line(edit connection, news) else continue
    @respond(edit connection, requests.parse_freelancer(line)) catch Refusal(refusal) {
      connection.send(refusal.reply())
    }
  }
}

fn FreelancerSession.respond(
  self,
  edit connection: listener.Connection,
  request: FreelancerRequest,
) {
  match request {
    :help => connection.send("{requests.freelancer_help}\nOK\n")
    :quit => fail Dismissal.quit
    :add(name) => {
      token = tokens.new()
      @change((state, _) => state.add_client(name, tokens.digest(token)))
      connection.send("OK {token}\n")
    }
    :rekey(name) => {
      token = tokens.new()
      @change((state, tx) => {
        tx.allow_when_full()
        state.rekey(name, tokens.digest(token))
      })

      connection.send("OK {token}\n")
    }
  }
}

// Makes a change and waits until it's on disk, unless she has since signed in elsewhere.
fn FreelancerSession.change<T: Copy + Owned>(
  self,
  apply: saved_state.Edit<State, T, Refusal>,
) -> T {
  database.change(rules.no_caller(), (state, tx) => {
    state.check_seat(@seat)
    apply(edit state, edit tx)
  })
}
