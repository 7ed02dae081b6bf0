# Reviews

## 2027-01-08, of 872bd63 (`SPENT`)
One small bug, in a status. I found no wrong bill, lost data, leak or panic.

### Bug: `CLIENTS` shows a `READ` clock as running after it has run out
- **Input:** start with `--attention 10s`. acme writes a line, and she sends `READ acme` half a second
  after the start. 13 seconds later she sends `CLIENTS`, `SPENT acme 1s`, `CLIENTS` and `SAY acme done`.
- **Right answer:** `clock=stopped`. README.md drops a clock once it has run for over `--attention`,
  as does rule 6 of NOTES.md. A job shows `stopped` from the very second.
- **What it did:** both `CLIENTS` said `clock=running`, though the `SPENT` between them got
  `ERR no_clock that client has no running READ clock`. Her reply made no charge, and `* EXPIRED acme`
  came only after it. This lasts about five seconds at most. But if she checks then and replies, she
  loses minutes that `READ` and `SPENT` would have put back.

### For the owner to decide
Each of these was seen on the built program, with `--attention 30s`. README.md or NOTES.md allows all
but the last, but each could hurt someone.
1. **`SPENT` can bill a client for time before they existed.** She adds acme, who writes "hi". She at once
   sends `READ acme`, `SPENT acme 20s` and a reply. acme pays 0:00:19, in a charge dated 20 seconds
   before their only line. Should it stop at the client's first line?
2. **`SPENT` can bill a wait that she had skipped.** She asks for a log, and acme says "hold on", which she
   reads and skips. 24 seconds later the log comes as line 3. `READ`, `SPENT acme 20s` and a reply bill
   0:00:19 of the wait, as `read=3-3`. The ticket lets it pass a `SKIP`, but SPEC.md says that waiting is
   never charged, and the row points to no line from that time.
3. **Her lost connection can double another client's bill, and `SPENT` doesn't mend it.** She reads acme
   and bolt, and answers bolt after 10 seconds and acme after 20. acme pays 15 and bolt 5. If she signs
   in again at 19, and sends `READ acme` and `SPENT acme 19s`, it answers `OK 0:00:19`, but each pays 10.
4. **`SPENT` can give far less than the ticket's "that long ago",** and only the number in its `OK` says so.
   `SPENT acme 19s` gave `OK 0:00:02` two seconds after a restart. It gave `OK 0:00:00` when she had
   said "looking" by `SAY`, worked for 19 seconds, and then read acme's "any news?".
5. **A client's `BALANCE` leaves out a held-up charge, without saying so.** With an 8-hour job open for acme,
   she spent 24 seconds on bolt. bolt still saw their 0:00:10 and an empty timesheet, and then
   -0:00:14 when that job ended.
6. **A client may never be shown the `WORK` line that they pay for.** She sends it, and acme sends a line and
   hangs up without reading. Signing in again sends them nothing, since they wrote last. It's in `HISTORY`.
7. **Is a frozen server an outage?** With the process paused for 20 seconds of a job (SIGSTOP), those
   seconds were billed, though she couldn't have closed the job in them.

### What I tried, all on the built program
- 40 random runs of 200 seconds, with `READ`, `SPENT`, `SAY`, `WORK`, `DROP`, `SKIP`, `WAIVE`, sign-ins and
  clients' lines, against a model of my own. Every charge matched to the second.
- 12 client connections and hers at once, through 16 kills and stops, with `--attention` changing. All of
  about 20,000 confirmed lines, and every charge that had been shown, survived.
- A second server on the same data, data behind a link, each data file cut short, and the last
  release's data with a job and a held-up charge. Each was refused, or opened whole.
- 28,000 charges for 999 clients held up behind one job. A command slowed to 15 ms, and closing the job
  took 0.3 s. A backlog of 1,000 lines of 4,096 bytes was read at once.
- Odd and extreme amounts, line numbers, days and flags. CRLF, emoji, control characters, bad UTF-8, and
  lines that were too long or cut off. A stranger, and a replaced token.

## 2027-01-08, of 13fb466 (a second look at the same code)
One bug, which is rare but can bill a whole job. I found no lost data, leak or panic. The bug and the
seven cases above are still open.

### Bug: a restart brings back a job that had run out, and it's then billed
- **Input:** start with `--attention 20s`. She sends `ADD acme`, `CREDIT acme 1h` and, half a second
  after the start, `WORK acme 10s on it`. 32 seconds later, `CLIENTS` says `clock=stopped`, and
  `DROP acme` gets `ERR no_job that client has no open job`. Stop the server at once, by SIGTERM or
  SIGKILL, and start it again. She signs in, and sends `SAY acme sorry, I never got to it`.
- **Right answer:** no charge, and 1:00:00 left, as happens without the restart. By README.md and rule 9
  of NOTES.md, a job that she drops or lets run out costs nothing. This one ran out, and when she tried
  to drop it, she was told that it was gone.
- **What it did:** it sent `* OVERDUE acme`, and her line made a charge with
  `attended=0:00:10 billed=0:00:10 work=1 reply=2`. With the default `--attention`, an `8h` job and the
  server's clock moved on, the same steps billed **8:00:00**.
- **How likely:** the stop has to come within about five seconds of the job running out, and her line
  soon after the restart. There's more room while nothing can be saved. Then a job that had been gone
  for 20 seconds, and had got `ERR no_job`, came back as `clock=job` and billed time after the restart.

### For the owner to decide
Each of these was seen on the built program.

8. **A job keeps running while a failed disk locks her out.** Is that an outage, which rule 10 says uses
   none of a job's time? It's like case 7, and can hurt either side. I made saves fail for 20 seconds,
   by a limit on the size of the server's files.
   - Three seconds into a job, `SAY acme which branch?` got `BYE storage failed`, as did each sign-in.
     She sent it as soon as she could, and acme paid 0:00:22.
   - With `--attention 10s`, her `SAY acme done` failed nine seconds into a `10s` job. The job ran out
     before she could sign in, so acme paid nothing, and she got no `* EXPIRED`.
9. **Hours that she takes back leave no row.** After `CREDIT acme 10h` and `CREDIT acme -5h`, acme signs
   in to find 5:00:00, an empty timesheet and an empty history. No command lists payments, even to her.
   Rule 8 allows it, but rule 4 says that every second taken from a client's hours is on the timesheet.
10. **Her timesheet for a day that's over can be incomplete, without saying so.** At 23:00 she opens a job
    for acme and reads bolt, whom she answers at 23:20. At 0:20, that day's timesheet has no charge and
    ends `OK 0:00:00`. Once she closes the job, it ends `OK 1:19:59`, with 0:10:00 for bolt. If she had
    invoiced from the first, no later day would show those minutes. This is her side of case 5.
11. **Pasted text with an invisible mark of direction is refused,** such as Hebrew with U+200F, or a phone
    number between U+202A and U+202C. NOTES.md says so, but the advice names only size, UTF-8 and control
    characters, so a client can't see what to change.

### What I tried, all on the built program
- Four random runs of 12,000 commands for six clients, with the server's clock moved on through four or
  five months each. They had the default `--attention`, jobs of up to 8 hours, `TZ` at UTC+14, and the
  date set as far as 30 years back and 400 days on. All 3,105 charges had the length, lines and date
  that my own model gave, and its share but for odd seconds. Each day's timesheet, repeated waivers and
  the clients' own balances added up.
- 1,000 clients with 1,000 lines in hand each. Signing in took 0.03 s, and starting after a kill 0.5 s.
- 14,935 client connections, which filled the server. Each got its own line once, and nobody else's.
  Her `SAY` slowed from 1 ms to 11 ms with 1,000 connections, and to 160 ms with all of them.
- One client flooding 16 connections with `HISTORY`, `BALANCE`, refused lines, empty lines or an endless
  line. Her commands took at most 20 ms.
- Five handovers by `STET_TAKE_OVER` during a job, with a client writing. No line was lost.
- Each file of a small store removed, or with a bit flipped, after a stop and after a kill. Each was
  refused, or opened whole.
- Every Unicode character in a message, callers who close their sending side after 200 commands, a
  minute's silence between lines and within one, and an empty or malformed `FREELANCER`.
