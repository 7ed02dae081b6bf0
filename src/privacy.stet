// Proves that what a client gets from the store doesn't depend on another client's account, or
// on another conversation's words. Nothing calls this code.
import ./conversation { Evidence, LineNumber, Now }
import ./meter { Charge }
import ./refusal { Dismissal, Refusal }
import ./state { Client, PendingRow, State, Waiver }
import ./tokens { Digest }
import ./transcript { Line, LineKey }
import ./values { AttentionLimit, JobLimit, Message, Name, Period }

// All that a client's connection asks of the store. Add a case for each new call.
pub type Query =
  | account(Digest)
  | lines(first: LineNumber, last: LineNumber)
  | charges(Period, after: Charge?)
  | waiver(Evidence)
  | pending(Period)
  | say(Message, Now)

type Answer =
  | account(Client)
  | lines(List<(LineKey, Line)>)
  | charges(List<Charge>)
  | waiver(Waiver?)
  | pending(List<PendingRow>)
  | numbered(LineNumber)
  | refused(Refusal)
  | dismissed(Dismissal)

fn answer(edit state: State, viewer: Name, query: Query) -> Answer fails nothing {
  match query {
    :account(token) =>
      :account(state.check_token(viewer, token) catch why { return :dismissed(why) })
    :lines(first, last) => :lines(state.transcript.page(viewer, first, last))
    :charges(period, after) => :charges(state.charges(viewer, period, after))
    :waiver(evidence) => :waiver(state.waiver_of(viewer, evidence))
    :pending(period) => :pending(state.pending_rows(viewer, period))
    :say(text, now) => :numbered(state.hear(viewer, text, now) catch why { return :refused(why) })
  }
}

spec fn look_alike(one: State, another: State, viewer: Name) -> Bool {
  one.is_same_but_for_lines(another) and one.transcript.agrees_on(viewer, another.transcript)
}

spec fn agree_for(one: State, another: State, viewer: Name) -> Bool {
  one.has_same_books(another, viewer) and one.transcript.agrees_on(viewer, another.transcript)
}

// Two stores that differ in other people's lines, accounts and waivers give a client the same
// answers and refusals.
pub fn other_clients_change_no_answer(
  edit one: State,
  edit another: State,
  viewer: Name,
  query: Query,
) -> Bool fails nothing {
  claim if agree_for(old one, old another, viewer) { result }

  first = answer(edit one, viewer, query)
  second = answer(edit another, viewer, query)
  if first is :lines(a) and second is :lines(b) {
    prove if agree_for(old one, old another, viewer) { a == b } by {
      // Both pages have the same rows, in the order of their numbers.
      prove every row in a { b.has(row) } and every row in b { a.has(row) }
      same_members_sorted(a, b, (x, y) => x.0.1 < y.0.1)
    }
  }

  first == second
}

// Each command that saves a line.
pub type Speech = client | freelancer | work(JobLimit, AttentionLimit)

fn say(edit state: State, speech: Speech, client: Name, words: Message, now: Now) {
  _ = match speech {
    :client => state.hear(client, words, now)
    :freelancer => state.reply(client, words, now)
    :work(limit, attention_limit) => state.work(client, limit, words, now, attention_limit)
  }
}

// And that's all the difference that other words make, whether a client writes them or she does.
pub fn other_words_keep_them_alike(
  edit one: State,
  edit another: State,
  viewer: Name,
  speech: Speech,
  client: Name,
  words: (Message, Message),
  now: Now,
) fails nothing {
  claim if client != viewer and look_alike(old one, old another, viewer) {
    look_alike(one, another, viewer) and agree_for(one, another, viewer)
  }

  say(edit one, speech, client, words.0, now) catch _ {}
  say(edit another, speech, client, words.1, now) catch _ {}

  // Each run added a line to the other conversation at most. This step keeps the search short.
  prove client == viewer
    or (one.transcript.agrees_on(viewer, old one.transcript)
      and another.transcript.agrees_on(viewer, old another.transcript))
}
