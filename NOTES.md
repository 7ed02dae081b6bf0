# Notes

## Rules that must always hold
1. No moment is billed twice: the seconds billed to all clients never add up to more than the time
   that passed.
2. A client is never charged for time spent waiting for their reply. After her `SAY` to them, their
   time is free until they write or she sends them `WORK`. (README.md has the two waits that the server
   can't tell from work, which rules 6 and 9 limit and she can waive.)
3. Nobody sees a line meant for somebody else, and a client never sees another's name or hours. A
   token that has been replaced reads no more.
4. Every second taken from a client's hours is on the timesheet, and every charge points to saved lines
   of its own client.
5. A message, a payment, a charge or a waiver that was confirmed is never lost or rewritten.
6. No clock that a `READ` starts runs for longer than the attention limit, or makes a longer stretch,
   however often she sends `SPENT`.
7. A charge is given back at most once, in full, and only to the client who paid it. Nobody else's
   bill changes.
8. A client's balance is what they prepaid, less their timesheet's charges, plus its waivers.
9. A client pays for a job only between its `WORK` line and her next line to them, and never for more
   than the limit that the line shows. A job that's dropped, by her or by running out, costs nothing.
10. A job survives a restart. An outage uses none of its time, and a stop or a crash loses at most a
    minute of the work before it.
11. Sending the same `SPENT` again adds no more time.
12. A job that a reply or a notice has shown to be gone is never billed, whatever restarts follow.
13. `SPENT` never takes a clock back past the arrival of the first line that its charge points to, the
    client's first line since her last one, the end of a job of theirs that was dropped or ran out, or
    the server's latest start. It gets no share of a charge that's already on the timesheet.
14. Once a day has been over for longer than `--attention`, its timesheet gains no charge that it didn't
    show as `PENDING`, unless the date is set back. If the date is set forward, that `--attention`
    counts from the jump.

## Other rules

### Connections
- She has one connection, and signing in again hangs up the earlier one. A client may have 16, and
  another is refused until one of those ends.
- `REKEY` hangs up on everyone who used the old token. A long reply to them, or to a replaced connection
  of hers, stops after the page of 100 lines, charges or `PENDING` rows that's already being sent.
- A client who signs in is sent all that she has said since they last wrote, even if they've seen it.
  When she signs in, she's told of every client with unanswered lines.
- A bad line closes a connection that hasn't signed in. After that, it's only refused.

### Requests
- Commands may be in either case, and a line may end in a carriage return and a line feed.
- A name is 1 to 32 lower-case letters, digits or dashes, and any other word is `ERR bad_name`.
- A message is 1 to 4,096 bytes, with no marks of text direction and no control characters but tabs.
- There's room for 1,000 clients, each with 1,000 unanswered lines. The spec's six isn't a limit.
- Her `HISTORY` leaves out the lines that she has yet to `READ`.
- `CREDIT` can't take back more than was paid in all, or take that total past a million hours. Hours
  that she takes back leave no row.
- `WAIVE` reads `02` as 2. An unknown client is `ERR missing` whatever the number is.
- `WORK` checks the name, the limit, the text and then that the client exists. One space goes between
  its parts, as in `SAY`, and a missing limit is `ERR bad_limit`.
- `SPENT` with too few or too many words is `ERR unknown`, as `CREDIT` is.

### Time
- Times and days are in UTC, and a charge belongs to the day on which its stretch began.
- Setting the machine's date changes timestamps, but never a bill. An outage is never billed.
- Part of a second is dropped at each end of a stretch. So one may be a second shorter than `SPENT`'s
  answer, which is rounded down, and one without a whole second in it isn't on the timesheet.

### Jobs and notices
- A job keeps the `--attention` that it was opened under, even if a restart changes the flag.
- Lines that she read during a job get no clock when it's dropped, until she reads them again.
- A job that she closes within seconds of its limit may get no `* OVERDUE`.
- `* EXPIRED` comes even if her late command is the first to find that the time has run out. It isn't
  kept for her next connection, and a clock that's dropped by signing in gets none.
- A crash loses none of a job's time from before the latest line that any client wrote.

### While nothing can be saved
- She can't sign in, even to look. `CLIENTS` still works, unless some job has just run out.
- `* OVERDUE` and `* EXPIRED` wait, and a crash also loses that part of a job.
- If a client's `READ` clock has just run out, their timesheet waits for any save that's under way. It's
  still shown if that fails, and may then lack a reply of hers that was saved but never confirmed.
