// The freelancer's connection, once she has signed in.
import server/listener
import server/rules
import ./refusal { Refusal }
import ./requests { FreelancerRequest }
import ./state { database }
import ./tokens

pub fn serve(edit connection: listener.Connection) {
  loop {
    connection.mark_idle()
    line = connection.read_line(requests.max_size)
    respond(edit connection, requests.parse_freelancer(line)) catch Refusal(refusal) {
      connection.send(refusal.reply())
    }
  }
}

fn respond(edit connection: listener.Connection, request: FreelancerRequest) {
  match request {
    :add(name) => {
      token = tokens.new()
      database.change(rules.no_caller(), (state, _) => state.add_client(name, tokens.digest(token)))
      connection.send("OK {token}\n")
    }
  }
}
