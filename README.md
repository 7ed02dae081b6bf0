# Switchboard

Switchboard is a chat server for one freelancer and her clients. She often talks to several of them at
once, and can't tell afterward whose time it was. The server carries every conversation to her single
connection, works out whose time each second was, and takes it from their prepaid hours. She gets a
timesheet that points to the lines behind each charge, and no moment on it is billed twice.

## A first timesheet

Paste this into bash in the project's folder. It builds the server, starts it in an empty folder, and
plays the freelancer and two clients, acme and bolt. After the build, it takes about 20 seconds.

```bash
stet build
server=$PWD/tmp/main
cd "$(mktemp -d)"
her_token=$(od -An -N16 -tx1 /dev/urandom | tr -d ' ')
FREELANCER=maya:$her_token "$server" --listen 127.0.0.1:7000 &
sleep 2

# Each person has a connection. `send` writes a line on one, and prints the reply.
maya=3 acme=4 bolt=5
exec 3<>/dev/tcp/127.0.0.1/7000 4<>/dev/tcp/127.0.0.1/7000 5<>/dev/tcp/127.0.0.1/7000
send() {
  echo "$1> $2"
  echo "$2" >&"${!1}"
  while read -r reply <&"${!1}"; do
    echo "  $reply"
    case $reply in OK* | ERR*) break ;; esac
  done
}

# She adds each client, who signs in with the token that ADD shows.
send maya "LOGIN $her_token"
for client in acme bolt; do
  send maya "ADD $client"
  send $client "LOGIN ${reply#OK }"
  send maya "CREDIT $client 10h"
done

# She spends 4 seconds on acme, 8 on both, and then 6 on bolt.
send acme "SAY the build is red"
send bolt "SAY can we ship on Friday?"
send maya "READ acme"; sleep 4
send maya "READ bolt"; sleep 8
send maya "SAY acme which branch?"; sleep 6
send maya "SAY bolt yes"

send acme "BALANCE"
send maya "TIMESHEET 2000-01-01 2999-12-31"
kill $!
```

Its output ends like this:

    maya> READ acme
      * WAITING acme 1
      * WAITING bolt 1
      LINE acme 1 2027-01-08T12:52:37Z client the build is red
      OK
    maya> READ bolt
      LINE bolt 1 2027-01-08T12:52:37Z client can we ship on Friday?
      OK
    maya> SAY acme which branch?
      OK 2
    maya> SAY bolt yes
      OK 2
    acme> BALANCE
      * LINE acme 2 2027-01-08T12:52:49Z freelancer which branch?
      * BALANCE acme 9:59:53
      OK 9:59:53
    maya> TIMESHEET 2000-01-01 2999-12-31
      * BALANCE acme 9:59:53
      * BALANCE bolt 9:59:50
      CHARGE acme 2027-01-08T12:52:37Z attended=0:00:11 billed=0:00:07 read=1-1 reply=2
      TOTAL acme 0:00:07
      CHARGE bolt 2027-01-08T12:52:41Z attended=0:00:13 billed=0:00:10 read=1-1 reply=2
      TOTAL bolt 0:00:10
      OK 0:00:17

Each client pays for the time that they had alone, and for half of the time that they shared. Only
whole seconds count, so acme's 12 seconds show as 11, and bolt's 14 as 13. The rows that begin with `*`
are notices, which arrive between replies.

Your tokens and timestamps will differ, and each length of time or balance may be off by a second or two.

## Running it

    FREELANCER=name:token tmp/main --listen HOST:PORT [--attention 30m]

- `FREELANCER` holds her name and her token, which should be long and random, as it is above.
- `DATA` names the folder where everything is saved. Without it, that folder is `data`.
- `--attention` is the *attention limit*: how long after a `READ`, or after a job's limit, her reply
  still bills it. It's 30 minutes by default.

The protocol is lines of UTF-8 over TCP, so anyone can chat by hand with `nc 127.0.0.1 7000`. It isn't
encrypted, so across a network, put it behind a TLS proxy or an SSH tunnel.

The first start prints three warnings. None of them means that something has gone wrong.

| The warning begins | What it means |
|-|-|
| `app: WARNING: the data folder has no store` | The server is starting with no data. Set `DATA_THERE=1` for later starts, so that a mistyped `DATA` stops it instead of starting an empty store. |
| `journal: state wasn't in data` | It has created the empty store. If you see this again later, the server hasn't found your data. |
| `backup: the server doesn't know of any backup` | The data may exist only on this machine. This comes at every start until you set `BACKUP_SENT`, either to the folder for a backup's receipts, as the warning explains, or to `none`. |

## How time is billed

Unless she sends `SPENT` or opens a job (below), the server goes by when she reads and replies.

- She's told who is waiting, but sees their words only when she asks with `READ`. That starts the
  client's clock, and her next `SAY` to them stops it. The whole seconds between are a *stretch*,
  which becomes a charge without her having to confirm it.
- The lines that she has read, but not answered or skipped, are *in hand*. If she never answers them,
  they cost nothing.
- No clock runs while the last word in a conversation is hers. So work after "I'll look into it" is
  free, as are the second line of a reply and her answer to a line that crossed with hers.
- A client's line doesn't stop their clock. But reading it starts the clock over, since she may have
  been waiting for that line. To keep her time, she replies first, or sends `SPENT` afterward.
- A clock is dropped with no charge if she sends `SKIP`, signs in again, or lets it run for longer
  than `--attention`, when she gets `* EXPIRED client`. For longer work, she can open a job.
- Looking again doesn't extend a clock. Once it has run out, the next `READ` starts another.
- Stretches that overlap take turns, a second each. So a charge is *held up*, and doesn't appear,
  until every clock that overlaps it has stopped.
- When the prepaid hours run out, the chat goes on, and both sides see the balance go below zero.

**Up to `--attention` of a wait is billed if the client had the last word.** Say that they write
"hold on, fetching the log", and she sends `READ`, waits, and then sends "any luck?". The server can't
tell that from a question and its answer, so if a clock is running, it bills the time on it. To keep
it free, she sends `SKIP` first, or waives the charge afterward.

**`WAIVE acme 2` gives back the charge with `reply=2`,** and can't be undone. Its seconds go to nobody
else, and are left out of every total and of `billed=` in `CLIENTS`. Waiving it again changes nothing.
A charge that another clock holds up can't be waived until it's on the timesheet. The waiver's row
follows its charge's, whichever day she made it on:

    CHARGE acme 2027-01-08T09:00:00Z attended=0:20:00 billed=0:20:00 read=1-1 reply=2
    WAIVED acme 2027-01-09T10:00:00Z returned=0:20:00 reply=2

**`PENDING` rows show what a timesheet may still gain.** There's one for each held-up charge and each
open job that began on the days asked for. Here a job for acme holds up a charge for bolt:

    > TIMESHEET 2027-01-08 2027-01-08
    PENDING acme 2027-01-08T23:00:00Z work=1
    TOTAL acme 0:00:00
    PENDING bolt 2027-01-08T23:00:00Z attended=0:20:00 read=1-1 reply=2
    TOTAL bolt 0:00:00
    OK 0:00:00

- They follow the client's charges and waivers, in order of `reply=`, with the open job last. A client
  sees their own. They count in no total or balance, and can't be waived.
- A running `READ` clock has no row. So she invoices a day once it has been over for longer than
  `--attention` and has no `PENDING` row. It then gains no charge, unless the date is set back.
- If the date is set forward past midnight, that `--attention` counts from the jump. A clock that was
  running then is still billed to the day on which it began.
- When a clock or job runs out, the rows may lag by a few seconds, or for as long as saves fail.

## Putting minutes back

`SPENT client amount` moves the start of a running `READ` clock back to that long ago. The amount is
at least `1s`, and less than `--attention`. Here she read acme at 9:00, lost her connection, and has
signed in again at 9:19:

    > READ acme
    LINE acme 1 2027-01-08T08:30:00Z client the build is red
    OK
    > SPENT acme 19m
    OK 0:19:00
    > SAY acme done
    OK 2
    * BALANCE acme 9:40:00
    > TIMESHEET 2027-01-08 2027-01-08 acme
    CHARGE acme 2027-01-08T09:00:00Z attended=0:20:00 billed=0:20:00 read=1-1 reply=2
    TOTAL acme 0:20:00
    OK 0:20:00

- The `OK` shows the time that's now on the clock. One that has already run that long stays as it is.
- The clock runs out `--attention` after its new start, and its charge is dated by that start.
- It may go back past a sign-in or a `READ` that started it over, and over a clock that ran out.
- It goes back no further than the arrival of the oldest line that she has in hand, which is the first
  in the charge's `read=`. Nor does it pass the client's first line since her last one, the end of a
  job of theirs that was dropped or ran out, or the server's latest start. The `OK` then shows less
  than she said.
- It shares its time with other clocks, jobs and held-up charges. But a stretch that's already on the
  timesheet has used up its seconds, even if it was waived. Those count in `attended=` and not in
  `billed=`. To share time between several lost clocks, she sends every `SPENT` before any reply.

**These minutes are billed on her word.** The server can't tell whether she worked in them. `SPENT` saves
no line, and its charge looks like any other, so the client isn't told that she sent it.

## Jobs

`WORK client limit text` does all that `SAY` does, and opens a job with a limit from `1s` to `8h`.
Her next `SAY` or `WORK` to that client closes it. Here is one from 9:02 to 10:17:

    > WORK acme 2h on it
    OK 2
    * WAITING acme 1
    > READ acme
    LINE acme 3 2027-01-08T09:30:00Z client any news?
    OK
    > SAY acme fixed
    OK 4
    * BALANCE acme 8:45:00
    > TIMESHEET 2027-01-08 2027-01-08 acme
    CHARGE acme 2027-01-08T09:02:00Z attended=1:15:00 billed=1:15:00 work=2 reply=4
    TOTAL acme 1:15:00
    OK 1:15:00

acme sees the limit, both in `HISTORY` and as the line arrives:

    * LINE acme 2 2027-01-08T09:02:00Z work=2:00:00 on it

- The job's stretch is the whole seconds between her two lines, up to the limit. It shares overlaps,
  holds up other charges and can be waived, like any other.
- If she asks a question by `SAY`, the wait is free. If she asks by `WORK`, it's billed like any other
  job. She reports progress, or takes more time, by another `WORK`.
- `DROP client` closes the job with no charge and no line.
- It goes on through the client's lines, `READ`, `SKIP`, `REKEY`, and her leaving or signing in.
  `READ` starts no clock for that client, and `CLIENTS` shows `clock=job`.
- It survives a restart. The outage is free, and she loses at most a minute of the work before it.
- A frozen server or a failing disk isn't an outage, so a job goes on through it, and may be billed or
  run out.
- Time past the limit is free. `CLIENTS` shows `clock=overdue`, and she gets `* OVERDUE client`, then
  and at each sign-in. If she doesn't close the job within `--attention` of its limit, it's dropped
  with no charge, and she gets `* EXPIRED client` if she's connected.
- Once a reply or a notice has shown that a job is gone, it stays gone. If that can't be saved,
  `CLIENTS` or `DROP` gets `BYE storage failed` instead.
- A restart can still bring back a job whose end nobody was shown, and her next line may then bill it.
  That takes a stop within a few seconds of the job running out, or while saves are failing.

**A job is billed on her word.** The server can't tell whether she works, waits for an answer, or hangs
up and goes out. So each `WORK` lets her bill up to 8 hours, and she can send one after another. The
client needn't have written, agreed, or have hours left, and can't stop it. What they have is the
line with its limit, and a charge that points to that line, which they can ask her to waive.

## Commands

| Hers | A client's | What it does |
|-|-|-|
| `LOGIN token` | `LOGIN token` | Has to come first |
| `READ client` | | Shows the lines that she hasn't answered |
| `SPENT client 19m` | | Moves their `READ` clock back to that long ago, and shows the time on it |
| `SAY client text` | `SAY text` | Sends a line, and gives its number |
| `WORK client 2h text` | | Sends a line, gives its number, and opens a job with that limit |
| `DROP client` | | Closes their job with no charge |
| `SKIP client` | | Says that what she has read needs no answer |
| `HISTORY client first last` | `HISTORY first last` | Shows lines by number, at no charge |
| `TIMESHEET first-day last-day [client]` | `TIMESHEET first-day last-day` | Lists charges and waivers, their total, and what's pending |
| `CLIENTS` | `BALANCE` | Shows the prepaid time that's left |
| `CREDIT client 1h30m` | | Adds prepaid time, or takes it back if it's negative |
| `WAIVE client number` | | Gives back the charge with that reply number, and shows the balance |
| `ADD client`, `REKEY client` | | Gives a client a token, which is shown only once |
| `HELP`, `QUIT` | `HELP`, `QUIT` | Lists the commands, or hangs up |

A reply is some rows and then `OK`, or else `ERR code advice`. A change is on disk before its `OK`.
Between replies come notices: `* WAITING client lines`, `* OVERDUE client` and `* EXPIRED client` to
her, `* LINE …` to a client, and `* BALANCE client left` to both. `BYE why` ends the connection. If a
request gets no `OK` or `ERR`, it may still have been saved, so look at `HISTORY` or `CLIENTS` before
you repeat it.

When she signs in, every line that she had read but not answered or skipped is unread again, since
the reply to her `READ` may have been lost.

## What's proved

Stet's prover checks these rules for every input, when you run `stet prove`. src/state/rules.stet has
those that every saved change keeps, including any change that's added later. The sections after this
one say where the rules stop, and what's only tested.

**Bills** (src/meter.stet, src/meter/, src/state/)
- **No moment is billed twice.** Each second goes to at most one charge, whose stretch it's in. So all
  the bills together never add up to more than the server has run.
- **Shares are even.** For as long as the same stretches overlap, each gets an equal share of that time,
  to within less than a second.
- **The timesheet explains every bill.** A balance is what the client prepaid, less their charges, plus
  their waivers. A charge keeps its stretch's client, and points to saved lines of their conversation:
  the first and last that she read, or else her `WORK` line, and her reply. It's dated by that `READ` or
  `WORK`, or by the start that `SPENT` gave its clock.
- **Every charge appears.** Whenever the server brings the timesheet up to date, it adds each finished
  stretch, unless a clock or job that's still running began before that stretch ended.
- **What's pending is listed.** A client's list has their held-up charges and their open job, if those
  began on the days asked for, and nothing else.
- **A charge is given back at most once,** in full, and to the client who paid it. Only her `WAIVE` does
  that, for the charge that she named, and it changes nobody else's account.
- **Nothing is rewritten.** No change edits or removes a line, a charge or a waiver, or removes a client.
  `CREDIT` moves just the named client's prepaid time, by the amount that was parsed. Talking, signing
  in, billing and waiving don't change what anyone has paid.

**Clocks and jobs** (src/conversation.stet, src/conversation/, src/state/, src/replies.stet)
- **Waiting is free while the last word is her `SAY`.** The client has no clock or job then, and is only
  ever billed for seconds on their own. Reading a new line drops the time on a `READ`'s clock.
- **One client's clock doesn't disturb another's.** A line, a read, a skip or a drop leaves every other
  client's clock or job alone, unless it has run out.
- **No `READ`'s clock outlasts `--attention`,** counted from its start, wherever `SPENT` has moved that.
  No change extends it, and a later reply makes no stretch.
- **A job costs no more than the limit that its line shows.** Its seconds lie between that line and her
  next to that client. If she closes it in time, its stretch is all of that time up to the limit, less
  under two seconds of rounding. If she drops it or lets it run out, it costs nothing.
- **An open job stays as it is** through a client's line, `READ`, `SKIP`, `REKEY` and signing in, and is
  never moved back.
- **`SPENT` moves a clock back by no more than she said,** and never past the limits under "Putting
  minutes back". So no charge has a second from before the first line in its `read=` arrived. Sending it
  again for the same clock adds no time. It saves no line, and leaves unread lines unread.
- **`CLIENTS` agrees with what a reply would bill.** If a clock is `stopped`, a reply at that moment is
  free. If it's `running` and has a whole second on it, a reply makes a stretch. A job that's still saved
  is never `stopped`.

**Lines and privacy** (src/door.stet, the two sessions, src/privacy.stet, src/state/)
- **A token signs in as its owner alone,** whether that's a client or her.
- **Nobody sees a line meant for somebody else.** Her line is saved under the client she named, and a
  client's under their own name. Their connection reads only the lines and charges under that name, and
  checks their token again for each page.
- **Other conversations' words change nothing that a client gets from the store.** That covers their
  account, lines, charges, pending rows, line numbers and refusals.
- **A client never sees another's name or hours.** Signing in asks the store only whose token it is.
  Their session then reaches it through just seven functions, which send nothing, and return or watch
  only what's that client's own.
- **She misses no line.** Signing in makes every unanswered line unread, in the same order. A reply or a
  skip leaves the unread lines as they are.

These are also checked on every change, which isn't saved if one fails:
- Billing isn't ahead of the server's running time.
- Each client's account matches their charges and waivers.
- The charges add up to the seconds that were shared out to them, and each waiver matches its charge.
- No line, charge or waiver is changed or removed.

## Where the proofs stop

- They take the store's own code on trust, and know a token by its SHA-256 digest.
- They measure time by the server's count of how long it has run.
- They cover what each change does and which command may make it, but not that the command does make it.
- Shares aren't even where `SPENT` goes back over a charge that's already on the timesheet. That client
  pays as before, and the client whose clock went back pays nothing for that time.
- Odd seconds aren't evened out afterward, so they can add up over many overlaps.
- A wait can be billed once the client has written, or she has sent `WORK`. `SPENT` too can bill a wait
  after the client's "hold on", unless she has skipped that line.
- A line from an earlier release has no saved time of arrival, so it's the server's latest start that
  keeps a clock from passing it. Those releases' charges stay as they were.
- The rule about other conversations' words covers the calls that `Query` lists in src/privacy.stet.
- A client can tell from their own bill when time was shared, and from a `PENDING` row that another
  clock is running. Nothing is proved or tested about what they could learn from a slow reply or a full
  disk.

## What's only tested

`stet test --scripts` runs the tests. Whatever isn't listed as proved is only tested, such as notices,
the limits on connections and most of the parsing. These are the parts nearest to the proofs:

| Subject | What's only tested |
|-|-|
| Time | The server's count follows real time, through restarts and changes of date. Each line and command is given the right time. `--attention` is read correctly, and is 30 minutes by default. |
| Commands | A command that answers `OK` has made its change, so that `DROP`, for example, has dropped the job. A good `LOGIN` or `SAY` is accepted, and the line is delivered. `ADD` and `REKEY` show the right token. |
| Reading | `READ` sends the unread lines, and her `HISTORY` doesn't. |
| Crashes | A confirmed line, payment, charge or waiver survives a crash. So does a job, which loses at most a minute. |
| Charges | The timesheet is brought up to date after each of her changes, and when a clock runs out. The shares don't depend on how often that happens. |
| Timesheets | Rows are chosen by day, ordered, paged, totaled and printed correctly, and all are sent. A finished day gains no charge that it didn't show as pending. |
| Jobs | The limit is read and printed correctly. No reply or notice shows a job's end before it's saved, which is proved only of its status in `CLIENTS`. The job then stays gone through a restart. |
| `SPENT` | Within its limits she gets the whole amount, even past a sign-in or a `READ`, and those minutes are then billed. The amount is read, and the answer printed, correctly. |
| Waivers | Every charge on a timesheet can be found by its number, and she gets the right refusal for one that isn't there. Waiving a charge from an earlier release was only tried by hand. |
| Privacy | The text that a client is sent doesn't depend on others' words, or on whether there are other accounts. |
