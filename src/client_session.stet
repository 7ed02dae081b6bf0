// A client's connection, once they have signed in.
import server/listener
import ./refusal { Dismissal, Refusal }
import ./requests { ClientRequest }
import ./session
import ./state { database }
import ./tokens { Digest }
import ./values { Name }

// A connection can outlive its token, so every read and change checks that again.
type ClientSession { name: Name, token: Digest }

pub fn serve(edit connection: listener.Connection, name: Name, token: Digest) {
  connection.send("OK client {name}\n")
  ClientSession { name, token }.run(edit connection)
}

fn ClientSession.run(self, edit connection: listener.Connection) {
  loop {
    database.state().check_token(@name, @token)
    news = database.watch(state => state.owner_of(@token) != @name)
    line = session.next_line(edit connection, news) else continue
    @respond(edit connection, requests.parse_client(line)) catch Refusal(refusal) {
      connection.send(refusal.reply())
    }
  }
}

fn ClientSession.respond(self, edit connection: listener.Connection, request: ClientRequest) {
  match request {
    :help => connection.send("{requests.client_help}\nOK\n")
    :quit => fail Dismissal.quit
  }
}
