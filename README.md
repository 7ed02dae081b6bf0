# Switchboard

A chat server for one freelancer and her clients. It carries every conversation to her single
connection, works out whose time each second was, and draws down their prepaid hours.

## Running it

    stet build
    export FREELANCER=maya:$(od -An -N16 -tx1 /dev/urandom | tr -d ' ')
    echo "her token is ${FREELANCER#*:}"
    tmp/main --listen 127.0.0.1:7000

Everything is saved in the folder that `DATA` names, or in `data`. The protocol is lines of UTF-8
over TCP, so `nc 127.0.0.1 7000` is a client. It isn't encrypted: across a network, put it behind a
TLS proxy or an SSH tunnel.

Here is her side of a morning, with `>` before what she types. She gives each client the token that
`ADD` shows, and they send `LOGIN token` and then `SAY text`.

    > LOGIN HER-TOKEN
    OK freelancer maya
    > ADD acme
    OK ACME-TOKEN
    > CREDIT acme 10h
    OK 10:00:00
    > ADD bolt
    OK BOLT-TOKEN
    > CREDIT bolt 10h
    OK 10:00:00
    * WAITING acme 1
    * WAITING bolt 1
    > READ acme
    LINE acme 1 2027-01-08T02:39:44Z client the build is red
    OK
    > READ bolt
    LINE bolt 1 2027-01-08T02:39:44Z client can we ship on Friday?
    OK
    > SAY acme which branch?
    OK 2
    > SAY bolt yes
    OK 2
    * BALANCE acme 9:59:00
    * BALANCE bolt 9:58:20
    > TIMESHEET 2027-01-01 2027-01-31
    CHARGE acme 2027-01-08T02:39:44Z attended=0:01:30 billed=0:01:00 read=1-1 reply=2
    TOTAL acme 0:01:00
    CHARGE bolt 2027-01-08T02:40:14Z attended=0:02:10 billed=0:01:40 read=1-1 reply=2
    TOTAL bolt 0:01:40
    OK 0:02:40

## How time is billed

- She's told who is waiting, but sees their words only when she asks with `READ`. That starts the
  client's clock, and her next `SAY` to them stops it. The whole seconds between are a *stretch*.
- No clock runs while the last word in a conversation is hers.
- Reading a newer line starts the clock over, since she may have been waiting for that line.
- A clock is dropped with no charge if she sends `SKIP`, signs in again, or lets 30 minutes pass
  after a `READ`. For longer work, she can `READ` again in time, or run with `--attention 2h`.
- Stretches that overlap take turns, a second each. So a charge appears only once every clock that
  overlaps it has stopped. Above, acme and bolt shared a minute, and each paid for half of it.

**A wait is billed if the client had the last word.** Say that they write "hold on, fetching the
log", and she sends `READ`, waits, and then sends "any luck?". The relay can't tell that from a
question and its answer, so it bills the whole wait. To keep it free, she sends `SKIP` first.

## Commands

| Hers | A client's | |
|-|-|-|
| `LOGIN token` | `LOGIN token` | Has to come first |
| `READ client` | | Shows the lines that she hasn't answered |
| `SAY client text` | `SAY text` | Sends a line, and gives its number |
| `SKIP client` | | Says that what she has read needs no answer |
| `HISTORY client first last` | `HISTORY first last` | Shows lines by number, at no charge |
| `TIMESHEET first-day last-day [client]` | `TIMESHEET first-day last-day` | Lists charges, and their total |
| `CLIENTS` | `BALANCE` | Shows the prepaid time that's left |
| `CREDIT client 1h30m` | | Adds prepaid time, or takes it back if it's negative |
| `ADD client`, `REKEY client` | | Gives a client a token, which is shown only once |
| `HELP`, `QUIT` | `HELP`, `QUIT` | |

A reply is some rows and then `OK`, or else `ERR code advice`. A change is on disk before its `OK`.
Between replies come notices: `* WAITING client lines`, `* BALANCE client left` and, to a client,
`* LINE …`. `BYE why` ends the connection. If a request gets no `OK` or `ERR`, it may still have been
saved, so look at `HISTORY` or `CLIENTS` before you repeat it.

## What's proved

- **No moment is billed twice** (src/meter.stet). All the charges that the meter gives out never add
  up to more seconds than it has passed over, and no charge is longer than its own stretch.
- **Waiting is free** (src/conversation.stet). After she sends a client a line, nothing she does makes
  a stretch for them until they write again. A stretch lies between a read and a reply, and names
  the lines that she read and the one that she sent.
- **A client's connection reads only that client's lines and charges** (src/client_session.stet), and
  saves lines only as that client.

These are checked on every change, which isn't saved if one fails: the meter isn't ahead of the
server's running time, each client's bill is the sum of their rows in the timesheet, those rows add
up to what the meter gave out, and no line or charge is changed or removed.

The rest is only tested. That includes signing in as the right person, filing her replies and their
stretches under the client she named, measuring the time, that shares are even and no attended
second is lost, the text of replies, and that what was confirmed survives a crash.
