// switchboard --listen HOST:PORT
//
// Relays chat between one freelancer and her clients, and bills her attention to them. FREELANCER
// holds her `name:token`, and DATA names the folder for the store.
import cli
import net
import system
import tasks
import server/config
import server/listener
import server/saved_state
import ./door
import ./state { database }

data Options is cli.Cli {
  listen: net.Address,  // where the freelancer and her clients connect
}

fn main() {
  system.private_file_modes()  // This machine's other users mustn't read the conversations.
  options = cli.read<Options>("switchboard")
  her_tokens = config.tokens_from_env("FREELANCER")
  with saved_state.Store = database.open() {
    database.upkeep().run(() => listen(options, her_tokens))
  }
}

fn listen(options: Options, her_tokens: config.Tokens) {
  has_listened = listener.serve(
    options.listen.host,
    options.listen.port,
    door.options,
    port => Console.line("listening on {options.listen.line_with_port(port)}"),
    connection => door.handle_connection(edit connection, her_tokens),
    door.send_goodbye,
  )
  if not has_listened { tasks.quit(1) }
}
