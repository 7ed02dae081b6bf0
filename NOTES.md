# Notes

## Open questions about the spec
The relay can't see into anyone's head, and doesn't interpret words. It takes her to be waiting
whenever the last word is hers, and working from her `READ` of a client's last word to her reply.
- **What if a client asks her to wait?** If she reads "hold on, fetching the log", waits, and sends
  "any luck?", up to `--attention` is billed, since it looks just like a question and its answer. That
  falls short of rule 2, unless she sends `SKIP` before her line. The wait is billed too if the log
  has come and she answers without reading it.
- **Is work after "I'll look into it" billable?** Not today. Any reply may be a question, so it stops
  the clock until the client has written again. That also makes the second line of a reply free,
  and her answer to a line that crossed with one of hers.
- **What if she reads a new line before she has answered the last one?** The clock starts over, since
  the earlier line may have been "hold on, I'll get the log". To keep her time, she replies first.
- **What if she reads a line and replies hours later, or never?** Nothing is charged.
- **What happens when the prepaid hours run out?** The chat goes on, the balance goes below zero, and
  both sides see it. Cutting a client off would stop them from arranging to pay.
- **Should odd seconds be evened out?** They aren't, so on a busy day a client's bill can be some
  seconds above or below an exact share. Evening them out would take a saved remainder for each.
- **Should she be able to look at the books when nothing can be saved?** She can't sign in then,
  since that's a change too.

## Rules that must always hold
1. No moment is billed twice: the seconds billed to all clients never add up to more than the time
   that passed.
2. A client is never charged for time spent waiting for their reply. (The first question above has
   the wait that the relay can't see.)
3. Nobody sees a line meant for somebody else, and a client never sees another's name or hours. A
   token that has been replaced reads no more.
4. Every second taken from a client's hours is on the timesheet, beside the messages behind it.
5. A message, a payment, a charge or a waiver that was confirmed is never lost or rewritten.
6. No clock that a `READ` starts runs for longer than the attention limit.
7. A charge is given back at most once, in full, and only to the client who paid it. Nobody else's
   bill changes.
8. A client's balance is what they prepaid, less their timesheet's charges, plus its waivers.

## Other rules
- She has one connection. Signing in again hangs up the earlier one. A client may have 16, and
  another is refused until one of those ends.
- `REKEY` hangs up on everyone who used the old token. A long reply stops after the page of 100
  lines or charges that's already being sent. So does one to a replaced connection of hers.
- A client is never removed.
- A client who signs in is sent all that she has said since they last wrote, even if they've seen it.
- When she signs in, she's told of every client with unanswered lines.
- Her `HISTORY` leaves out the lines that she has yet to `READ`.
- A client's timesheet shows that a stretch was shared, but never with whom.
- Times and days are in UTC, and a charge belongs to the day on which its stretch began.
- Setting the machine's date changes timestamps, but never a bill. An outage is never billed.
- A stretch without a whole second in it isn't on the timesheet.
- `CREDIT` can't take back more than was paid in all, or take that total past a million hours.
- A name is 1 to 32 lower-case letters, digits or dashes. Commands may be in either case.
- A message is 1 to 4,096 bytes, with no marks of text direction and no control characters but tabs.
- There's room for 1,000 clients, each with 1,000 unanswered lines. The spec's six isn't a limit.
- A bad line closes a connection that hasn't signed in. After that, it's only refused.
