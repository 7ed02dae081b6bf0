// switchboard --listen HOST:PORT [--attention 30m]
//
// Relays chat between one freelancer and her clients, and bills her time to them. FREELANCER
// holds her `name:token`, and DATA names the folder for the store.
import cli
import net
import system
import tasks
import server/config
import server/listener
import server/saved_state
import server/saved_state_disk
import ./client_session
import ./conversation { Conversation }
import ./door
import ./freelancer_session
import ./lag
import ./privacy
import ./session
import ./state { database, State }
import ./timing { Timing }
import ./transcript { Transcript }
import ./values { AttentionLimit }

data Options is cli.Cli {
  listen: net.Address,  // where the freelancer and her clients connect
  // how long after a read, or a job's limit, her reply still bills it
  attention: AttentionLimit = 30m,
}

// Nothing reads a line or a timesheet, saves a line, or starts a session, without going through the
// check of a token.
claim never uses Transcript.page except [client_session.serve, freelancer_session.serve]
claim never uses State.charges except [client_session.serve, freelancer_session.serve]
claim never uses State.pending_rows except [client_session.serve, freelancer_session.serve]

claim never uses Transcript.add except [
  client_session.serve,
  freelancer_session.FreelancerSession.respond,
]

claim never uses client_session.serve except [door.admit]
claim never uses freelancer_session.serve except [door.admit]

// Only her commands move a payment, waive a charge, give out a token, or start or drop a clock.
claim never uses State.credit except [freelancer_session.FreelancerSession.respond]
claim never uses State.waive except [freelancer_session.FreelancerSession.respond]
claim never uses State.add_client except [freelancer_session.FreelancerSession.respond]
claim never uses State.rekey except [freelancer_session.FreelancerSession.respond]
claim never uses State.read except [freelancer_session.FreelancerSession.respond]
claim never uses State.backdate except [freelancer_session.FreelancerSession.respond]
claim never uses State.work except [freelancer_session.FreelancerSession.respond]
claim never uses State.drop_job except [freelancer_session.FreelancerSession.respond]
claim never uses State.skip except [freelancer_session.FreelancerSession.respond]
claim never uses State.take_seat except [freelancer_session.serve]
claim never uses Conversation.read except [State.read]
claim never uses Conversation.backdate except [State.backdate]
claim never uses Conversation.open_job except [State.work]

// Lines are only read to be sent, so no change can copy their words anywhere else.
claim never uses Transcript.page except [session.send_lines]

// Charges and waivers are only read for a timesheet, a page at a time.
claim never uses State.charges except [session.send_client_timesheet]
claim never uses State.waiver_of except [State.entries]

fn main() {
  system.private_file_modes()  // This machine's other users mustn't read the conversations.
  options = cli.read<Options>("switchboard")
  her_tokens = config.tokens_from_env("FREELANCER")
  with saved_state.Store = saved_state_disk.open(database) {
    database.upkeep().run(() => listen(options, her_tokens))
  }
}

fn listen(options: Options, her_tokens: config.Tokens) {
  timing = Timing.start(database.state().uptime, options.attention)
  has_listened = listener.serve(
    options.listen.host,
    options.listen.port,
    door.options,
    port => Console.line("listening on {options.listen.line_with_port(port)}"),
    connection => door.handle_connection(edit connection, her_tokens, timing),
    door.send_goodbye,
    background: () => lag.settle_in_background(timing),
  )
  if not has_listened { tasks.quit(1) }
}
