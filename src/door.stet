// Signs a connection in, and hands it to the right kind of session.
import error
import net
import server/auth_throttle
import server/config
import server/listener
import ./freelancer_session
import ./requests

const max_login_size = 512

pub const options: listener.Options = listener.Options {
  read_timeout: 60s,
  shutdown_timeout: 4s,
  files_per_connection: 0,
}

pub fn handle_connection(edit connection: listener.Connection, her_tokens: config.Tokens) {
  connection.mark_idle()
  token = requests.parse_login(connection.read_line(max_login_size))
    else return connection.send("BYE begin with LOGIN and your token\n")

  admit(edit connection, token, her_tokens) catch error.Error(failure) {
    Log.line("the store failed: {failure}")
    connection.send("BYE the disk failed, so your last request may not have been saved\n")
  }
}

fn admit(edit connection: listener.Connection, token: Str, her_tokens: config.Tokens) {
  match auth_throttle.verify_token_text(connection.socket, token, her_tokens) {
    :valid(name) => {
      welcome(edit connection, "freelancer {name}")
      freelancer_session.serve(edit connection)
    }
    :invalid => connection.send("BYE wrong token\n")
    :try_later => connection.send("BYE too many wrong tokens, try later\n")
  }
}

fn welcome(edit connection: listener.Connection, who: Str) {
  // A chat may be quiet for hours. TCP keepalive drops a dead one.
  connection.idle_timeout = forever
  connection.send("OK {who}\n")
}

pub fn send_goodbye(socket: net.Conn, reason: listener.EndReason) {
  why = match reason {
    :full => "the switchboard is full"
    :draining => "the switchboard is shutting down"
    :idle => "you took too long"
    :too_long => "that line is too long"
    :stopped(_) | :closed | :aborted => return
  }

  _ = Net.write(socket, "BYE {why}\n")
}
