// Signs a connection in, and hands it to the right kind of session.
import codec
import error
import net
import server/auth_throttle
import server/config
import server/listener
import server/saved_state
import server/slots
import ./client_session
import ./freelancer_session
import ./refusal { Dismissal }
import ./requests
import ./state { database, State }
import ./timing { Timing }
import ./tokens { Digest }
import ./values { Name }

const max_login_size = 512

// So that one client can't fill the switchboard. It's counted by token, so that connections that
// are slow to end after a `REKEY` don't keep the client out.
const connections_per_token = slots.Limit { name: "connections", max_per_key: 16 }

pub const options: listener.Options = listener.Options {
  read_timeout: 60s,
  shutdown_timeout: 4s,
  files_per_connection: 0,
}

pub fn handle_connection(
  edit connection: listener.Connection,
  her_tokens: config.Tokens,
  timing: Timing,
) {
  // Outside a session, all that a connection learns from the store is whose token it has.
  claim never uses saved_state.Store except [
    owner_of,
    client_session.serve,
    freelancer_session.serve,
  ]

  connection.mark_idle()
  token = requests.parse_login(connection.read_line(max_login_size))
    else return connection.send("BYE begin with LOGIN and your token\n")

  // A chat may be quiet for hours. TCP keepalive drops a dead connection.
  connection.idle_timeout = forever
  admit(edit connection, token, her_tokens, timing) catch e {
    match e {
      Dismissal(dismissal) => connection.send("BYE {dismissal.why}\n")
      error.Error(failure) => {
        Log.line("the store failed: {failure}")
        connection.send("BYE storage failed, so your last request may not have been saved\n")
      }
      listener.EndReason(reason) => fail reason
    }
  }
}

fn admit(
  edit connection: listener.Connection,
  token: Str,
  her_tokens: config.Tokens,
  timing: Timing,
) {
  // **A token signs in as its own client,** and only her own token signs in as her.
  claim before client_session.serve(_, name, held, _) {
    held == tokens.digest(token) and State.owner_of(token: held) returned some(name)
  }

  claim before freelancer_session.serve {
    auth_throttle.verify_token_text(token: token) returned :valid(_)
  }

  // A client's token is 16 random bytes, so guesses at it needn't be throttled.
  digest = tokens.digest(token)
  if owner_of(digest) is some(name) {
    served = slots.try_run(connections_per_token, codec.hex(digest), () => {
      client_session.serve(edit connection, name, digest, timing)
    })

    if served is none { connection.send("BYE you have too many connections\n") }
    return
  }

  match auth_throttle.verify_token_text(connection.socket, token, her_tokens) {
    :valid(her_name) => freelancer_session.serve(edit connection, her_name, timing)
    :invalid => connection.send("BYE wrong token\n")
    :try_later => connection.send("BYE too many wrong tokens, try later\n")
  }
}

fn owner_of(token: Digest) -> Name? {
  claim State.owner_of(token: token) returned result
  claim never uses Net

  database.state().owner_of(token)
}

pub fn send_goodbye(socket: net.Conn, reason: listener.EndReason) {
  claim never uses saved_state.Store

  why = match reason {
    :full => "the switchboard is full"
    :draining => "the switchboard is shutting down"
    :idle => "you took too long"
    :too_long => "that line is too long"
    :stopped(_) | :closed | :aborted => return
  }

  _ = Net.write(socket, "BYE {why}\n")
}
