# Switchboard

A chat server for one freelancer and her clients. It carries every conversation to her single
connection, works out whose time each second was, and draws down their prepaid hours.

## Running it

    stet build
    export FREELANCER=maya:$(od -An -N16 -tx1 /dev/urandom | tr -d ' ')
    echo "her token is ${FREELANCER#*:}"
    tmp/main --listen 127.0.0.1:7000

Everything is saved in the folder that `DATA` names, or in `data`. The protocol is lines of UTF-8
over TCP, so `nc 127.0.0.1 7000` is a client. It isn't encrypted: across a network, put it behind a
TLS proxy or an SSH tunnel.

Here is her side of a morning, with `>` before what she types. She gives each client the token that
`ADD` shows, and they send `LOGIN token` and then `SAY text`.

    > LOGIN HER-TOKEN
    OK freelancer maya
    > ADD acme
    OK ACME-TOKEN
    > CREDIT acme 10h
    OK 10:00:00
    > ADD bolt
    OK BOLT-TOKEN
    > CREDIT bolt 10h
    OK 10:00:00
    * WAITING acme 1
    * WAITING bolt 1
    > READ acme
    LINE acme 1 2027-01-08T02:39:44Z client the build is red
    OK
    > READ bolt
    LINE bolt 1 2027-01-08T02:39:44Z client can we ship on Friday?
    OK
    > SAY acme which branch?
    OK 2
    > SAY bolt yes
    OK 2
    * BALANCE acme 9:59:00
    * BALANCE bolt 9:58:20
    > TIMESHEET 2027-01-01 2027-01-31
    CHARGE acme 2027-01-08T02:39:44Z attended=0:01:30 billed=0:01:00 read=1-1 reply=2
    TOTAL acme 0:01:00
    CHARGE bolt 2027-01-08T02:40:14Z attended=0:02:10 billed=0:01:40 read=1-1 reply=2
    TOTAL bolt 0:01:40
    OK 0:02:40

## How time is billed

Unless she sends `SPENT` or opens a job (below), the relay goes by when she reads and replies.

- She's told who is waiting, but sees their words only when she asks with `READ`. That starts the
  client's clock, and her next `SAY` to them stops it. The whole seconds between are a *stretch*.
- No clock runs while the last word in a conversation is hers.
- Reading a newer line starts the clock over, since she may have been waiting for that line.
- A clock is dropped with no charge if she sends `SKIP`, signs in again, or lets it run for over 30
  minutes, when she gets `* EXPIRED client`. For longer work, open a job or run with `--attention 2h`.
- Looking again doesn't extend a clock. Once it has run out, the next `READ` starts another.
- Stretches that overlap take turns, a second each. So a charge appears only once every clock that
  overlaps it has stopped. Above, acme and bolt shared a minute, and each paid for half of it.

**Up to `--attention` of a wait is billed if the client had the last word.** Say that they write
"hold on, fetching the log", and she sends `READ`, waits, and then sends "any luck?". The relay can't
tell that from a question and its answer, so if a clock is running, it bills the time on it. To keep
it free, she sends `SKIP` first, or waives the charge afterward.

**`WAIVE acme 2` gives back the charge with `reply=2`,** and can't be undone. Its seconds go to nobody
else, and are left out of every total and of `billed=` in `CLIENTS`. Waiving it again changes nothing.
A charge that another clock holds up can't be waived until it's on the timesheet. The waiver's row
follows its charge's, whichever day she made it on:

    CHARGE acme 2027-01-08T09:00:00Z attended=0:20:00 billed=0:20:00 read=1-1 reply=2
    WAIVED acme 2027-01-09T10:00:00Z returned=0:20:00 reply=2

**`PENDING` rows show what a timesheet may still gain.** There's one for each held-up charge and each
open job that began on the days asked for. Here a job for acme holds up a charge for bolt:

    > TIMESHEET 2027-01-08 2027-01-08
    PENDING acme 2027-01-08T23:00:00Z work=1
    TOTAL acme 0:00:00
    PENDING bolt 2027-01-08T23:00:00Z attended=0:20:00 read=1-1 reply=2
    TOTAL bolt 0:00:00
    OK 0:00:00

- They follow the client's charges and waivers, in order of `reply=`, with the open job last. A client
  sees their own. They count in no total or balance, and can't be waived.
- A running `READ` clock has no row. So she invoices a day once it has been over for longer than
  `--attention` and has no `PENDING` row. It then gains no charge, unless the date is set back.
- If the date is set forward, that `--attention` counts from the jump.
- When a clock or job runs out, the rows may lag by a few seconds, or for as long as saves fail.

## Putting minutes back

`SPENT client amount` moves the start of a running `READ` clock back to that long ago. The amount is
at least `1s`, and less than `--attention`. Here she read acme at 9:00, lost her connection, and has
signed in again at 9:19:

    > READ acme
    LINE acme 1 2027-01-08T08:30:00Z client the build is red
    OK
    > SPENT acme 19m
    OK 0:19:00
    > SAY acme done
    OK 2
    * BALANCE acme 9:40:00
    > TIMESHEET 2027-01-08 2027-01-08 acme
    CHARGE acme 2027-01-08T09:00:00Z attended=0:20:00 billed=0:20:00 read=1-1 reply=2
    TOTAL acme 0:20:00
    OK 0:20:00

- The `OK` shows the time that's now on the clock. One that has already run that long stays as it is.
- The clock runs out `--attention` after its new start, and its charge is dated by that start.
- It may go back past a sign-in, or a `READ` that started it over.
- It goes back no further than the arrival of the oldest line that she has in hand, which is the first
  in the charge's `read=`. Nor does it pass the client's first line since her last one, the end of a
  job of theirs that was dropped or ran out, or the server's latest start. The `OK` then shows less
  than she said.
- It shares its time with other clocks, jobs and held-up charges. But a stretch that's already on the
  timesheet has used up its seconds, so those count in `attended=` and not in `billed=`.
  To share time between several lost clocks, she sends every `SPENT` before any reply.

**These minutes are billed on her word.** The relay can't tell whether she worked in them. `SPENT` saves
no line, and its charge looks like any other, so the client isn't told that she sent it.

## Jobs

`WORK client limit text` does all that `SAY` does, and opens a job with a limit from `1s` to `8h`.
Her next `SAY` or `WORK` to that client closes it. Here is one from 9:02 to 10:17:

    > WORK acme 2h on it
    OK 2
    * WAITING acme 1
    > READ acme
    LINE acme 3 2027-01-08T09:30:00Z client any news?
    OK
    > SAY acme fixed
    OK 4
    * BALANCE acme 8:45:00
    > TIMESHEET 2027-01-08 2027-01-08 acme
    CHARGE acme 2027-01-08T09:02:00Z attended=1:15:00 billed=1:15:00 work=2 reply=4
    TOTAL acme 1:15:00
    OK 1:15:00

acme sees the limit, both in `HISTORY` and as the line arrives:

    * LINE acme 2 2027-01-08T09:02:00Z work=2:00:00 on it

- The job's stretch is the whole seconds between her two lines, up to the limit. It shares overlaps,
  holds up other charges and can be waived, like any other.
- She asks a question by `SAY`, and the wait is free. She reports progress, or takes more time, by
  another `WORK`. `DROP client` closes the job with no charge and no line.
- It goes on through the client's lines, `READ`, `SKIP`, `REKEY`, and her leaving or signing in.
  `READ` starts no clock for that client, and `CLIENTS` shows `clock=job`.
- It survives a restart. The outage is free, and she loses at most a minute of the work before it.
- A frozen server or a failing disk isn't an outage, so a job goes on through it, and may be billed or
  run out.
- Time past the limit is free. `CLIENTS` shows `clock=overdue`, and she gets `* OVERDUE client`, then
  and at each sign-in. If she doesn't close the job within `--attention` of its limit, it's dropped
  with no charge, and she gets `* EXPIRED client` if she's connected.
- Once a reply or a notice has shown that a job is gone, it stays gone. If that can't be saved,
  `CLIENTS` or `DROP` gets `BYE storage failed` instead.
- A restart can still bring back a job whose end nobody was shown, and her next line may then bill it.
  That takes a stop within a few seconds of the job running out, or while saves are failing.

**A job is billed on her word.** The relay can't tell whether she works, waits for an answer, or hangs
up and goes out. So each `WORK` lets her bill up to 8 hours, and she can send one after another. The
client needn't have written, agreed, or have hours left, and can't stop it. What they have is the
line with its limit, and a charge that points to that line, which they can ask her to waive.

## Commands

| Hers | A client's | |
|-|-|-|
| `LOGIN token` | `LOGIN token` | Has to come first |
| `READ client` | | Shows the lines that she hasn't answered |
| `SPENT client 19m` | | Moves their `READ` clock back to that long ago, and shows the time on it |
| `SAY client text` | `SAY text` | Sends a line, and gives its number |
| `WORK client 2h text` | | Sends a line, gives its number, and opens a job with that limit |
| `DROP client` | | Closes their job with no charge |
| `SKIP client` | | Says that what she has read needs no answer |
| `HISTORY client first last` | `HISTORY first last` | Shows lines by number, at no charge |
| `TIMESHEET first-day last-day [client]` | `TIMESHEET first-day last-day` | Lists charges and waivers, their total, and what's pending |
| `CLIENTS` | `BALANCE` | Shows the prepaid time that's left |
| `CREDIT client 1h30m` | | Adds prepaid time, or takes it back if it's negative |
| `WAIVE client number` | | Gives back the charge with that reply number, and shows the balance |
| `ADD client`, `REKEY client` | | Gives a client a token, which is shown only once |
| `HELP`, `QUIT` | `HELP`, `QUIT` | |

A reply is some rows and then `OK`, or else `ERR code advice`. A change is on disk before its `OK`.
Between replies come notices: `* WAITING client lines`, `* OVERDUE client` and `* EXPIRED client` to
her, `* LINE …` to a client, and `* BALANCE client left` to both. `BYE why` ends the connection. If a
request gets no `OK` or `ERR`, it may still have been saved, so look at `HISTORY` or `CLIENTS` before
you repeat it.

When she signs in, every line that she had read but not answered or skipped is unread again, since
the reply to her `READ` may have been lost.

## What's proved

src/state/rules.stet has the rules that every saved change keeps, including any change that's added
later. All the proofs share three gaps:
- They take the store's own code on trust.
- They measure time by the server's count of how long it has run. That the count follows real time,
  through restarts and changes of date, is only tested. So is that each line and command is given
  the right time.
- They cover what each change does, and which command may make it. That a command which answers `OK`
  has made its change, for example that `DROP` has dropped the job, is only tested.

**No moment is billed twice** (src/meter.stet). Each second goes to at most one charge, and only to one
whose stretch it's in. So all the bills together never add up to more than the server has run.

**Every charge appears** (src/state.stet). Whenever the server brings the timesheet up to date, it adds
each finished stretch, unless a clock or job that's still running began before that stretch ended.
- That it does so after each of her changes, and when a clock runs out, is only tested.

**What's pending is listed** (src/state.stet). A client's list has all their held-up charges and their
open job, if those began on the days asked for, and nothing else.
- Choosing by day, the rows' order and text, and that the whole list is sent are only tested. So is
  that a finished day gains no charge that it didn't show.

**Shares are even** (src/meter.stet). For as long as the same stretches overlap, each gets an equal
share of that time, to within less than a second.
- This doesn't hold where `SPENT` goes back over a charge that's already on the timesheet. That client
  pays as before, and the client whose clock went back pays nothing for that time.
- Odd seconds aren't evened out afterward, so they can add up over many overlaps.
- That the shares don't depend on how often the timesheet is brought up to date is only tested.

**Waiting is free while the last word is her `SAY`** (src/conversation.stet, src/state.stet). A client
has no clock or job then, and a job is never backdated. A client is only billed for seconds on their
own clock or job. A line, a read, a skip or a drop leaves every other client's alone, unless it has
run out. Reading a new line drops the time that was on a `READ`'s clock.
- This stops when the client writes or she sends `WORK`. A wait can then be billed, as above.

**A job costs no more than the limit that its line shows** (src/conversation.stet, src/state/rules.stet).
Its seconds lie between that line and her next one to that client. If she closes it in time, its
stretch is all of that time up to the limit, and rounding costs her under two seconds. If she drops it
or lets it run out, it costs nothing. While it's open, a client's line, `READ`, `SKIP`, `REKEY` and
signing in leave it as it was.
- That the limit is read and printed correctly, that a job survives a restart, and that a crash loses
  at most a minute, are only tested.

**`CLIENTS` agrees with what a reply would bill** (src/replies.stet). If a clock's status is `stopped`,
a reply at that moment is free. If it's `running`, a reply makes a stretch, once the clock has a whole
second on it. A job that's still saved is never `stopped`.
- That no other reply or notice shows the end of a job before it's saved, and that the job then stays
  gone through a restart, are only tested.

**No `READ`'s clock outlasts `--attention`** (src/conversation.stet, src/state.stet). It runs out that
long after its start, wherever `SPENT` has moved that. No change extends it, and a later reply makes
no stretch.
- Reading the flag, and its default of 30 minutes, are only tested.

**`SPENT` moves a clock back by no more than she said,** and sending it again for the same clock adds no
time (src/conversation.stet, src/state/rules.stet). The clock never goes back into the wait between
her line and the client's next one, into a job of theirs that was dropped or ran out, or past the
server's latest start. No charge has a second from before the first line in its `read=` arrived.
`SPENT` saves no line, and leaves unread lines unread.
- Within those limits she gets the whole amount, even past a sign-in or a `READ`, but that is only
  tested. So is that the minutes she puts back are then billed.
- A wait after the client's "hold on" can be billed by `SPENT`, unless she has skipped that line.
- A line from an earlier release has no saved time of arrival, so it's the server's latest start that
  keeps a clock from passing it. Those releases' charges stay as they were.
- That the amount is read and the answer printed correctly is only tested.

**Nobody sees a line meant for somebody else.** A client's token signs in as that client alone, and
only hers signs in as her (src/door.stet). Her `SAY` or `WORK` is saved under the client she named,
and a client's under their own name. A client's connection reads only the lines and charges that are filed
under that name, and checks the token again for each page of them. The account, lines, charges,
pending rows, line numbers and refusals that it gets from the store are the same whatever words were
said in other conversations (src/privacy.stet).
- That last sentence is proved for the calls to the store that `Query` in that file lists. That the
  text which is sent on the connection doesn't depend on others' words is only tested.
- A token is known by its SHA-256 digest. That `ADD` and `REKEY` show the right token is only tested,
  and so is that a good `LOGIN` or `SAY` is accepted, and the line delivered.
- A client can tell from their own bill that time was shared. Nothing is proved or tested about what
  they could learn from a slow reply or a full disk.

**A client never sees another's name or hours** (src/client_session.stet, src/door.stet). Signing in
asks the store only whose token it is, and their session reaches it only through seven functions. None
of those sends anything. Each returns nothing, or only that client's account, lines, charges, waivers,
pending rows or line number, or watches just their account. Any other use of the store in their
session doesn't compile.
- That the text they're sent is the same with or without other accounts is only tested. As above,
  their own bill shows when time was shared, and a `PENDING` row that another clock is running.

**She misses no line** (src/state.stet, src/conversation.stet). Signing in makes every unanswered line
unread, in the same order. A reply or a skip leaves a conversation's unread lines as they are.
- That `READ` sends them, and that her `HISTORY` doesn't, is only tested.

**The timesheet explains every bill** (src/state.stet). A client's balance is what they prepaid, less
their charges, plus their waivers. A charge keeps the client and the lines that its stretch had, and
those are saved lines of that client's conversation: the first and last that she read, and her reply.
Its date is that of the read that started its clock, or the one that `SPENT` moved it to. A job's has
her `WORK` line in place of those that she read, and that line's date.
- Choosing rows by day, paging through them, the totals and the text of replies are only tested.

**A charge is given back at most once,** in full, and to the client who paid it (src/state.stet). Only
her `WAIVE` does that, for the charge that she named, and the waiver changes nobody else's account.
- That every charge on a timesheet can be found by its number, and which refusal she gets for one
  that isn't there, are only tested. Waiving a charge from an earlier release was tried by hand.

**Nothing is rewritten.** No change edits or removes a line, a charge or a waiver, or removes a
client. `CREDIT` moves just the named client's prepaid time, by the amount that was parsed. Talking,
signing in, billing and waiving don't change what anyone has paid.
- That a confirmed line, payment, charge or waiver survives a crash is only tested.

These are also checked on every change, which isn't saved if one fails:
- Billing isn't ahead of the server's running time.
- Each client's account matches their charges and waivers.
- The charges add up to the seconds that were shared out to them, and each waiver matches its charge.
- No line, charge or waiver is changed or removed.

The rest is only tested, such as notices, the limits on connections and most of the parsing.
