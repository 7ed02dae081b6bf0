# Reviews

## 2027-01-08, of 872bd63 (`SPENT`)
One small bug, in a status. I found no wrong bill, lost data, leak or panic.

### Bug: `CLIENTS` shows a `READ` clock as running after it has run out
- **Input:** start with `--attention 10s`. acme writes a line, and she sends `READ acme` half a second
  after the start. 13 seconds later she sends `CLIENTS`, `SPENT acme 1s`, `CLIENTS` and `SAY acme done`.
- **Right answer:** `clock=stopped`. README.md drops a clock once it has run for over `--attention`,
  as does rule 6 of NOTES.md. A job shows `stopped` from the very second.
- **What it did:** both `CLIENTS` said `clock=running`, though the `SPENT` between them got
  `ERR no_clock that client has no running READ clock`. Her reply made no charge, and `* EXPIRED acme`
  came only after it. This lasts about five seconds at most. But if she checks then and replies, she
  loses minutes that `READ` and `SPENT` would have put back.

### For the owner to decide
Each of these was seen on the built program, with `--attention 30s`. README.md or NOTES.md allows all
but the last, but each could hurt someone.
1. **`SPENT` can bill a client for time before they existed.** She adds acme, who writes "hi". She at once
   sends `READ acme`, `SPENT acme 20s` and a reply. acme pays 0:00:19, in a charge dated 20 seconds
   before their only line. Should it stop at the client's first line?
2. **`SPENT` can bill a wait that she had skipped.** She asks for a log, and acme says "hold on", which she
   reads and skips. 24 seconds later the log comes as line 3. `READ`, `SPENT acme 20s` and a reply bill
   0:00:19 of the wait, as `read=3-3`. The ticket lets it pass a `SKIP`, but SPEC.md says that waiting is
   never charged, and the row points to no line from that time.
3. **Her lost connection can double another client's bill, and `SPENT` doesn't mend it.** She reads acme
   and bolt, and answers bolt after 10 seconds and acme after 20. acme pays 15 and bolt 5. If she signs
   in again at 19, and sends `READ acme` and `SPENT acme 19s`, it answers `OK 0:00:19`, but each pays 10.
4. **`SPENT` can give far less than the ticket's "that long ago",** and only the number in its `OK` says so.
   `SPENT acme 19s` gave `OK 0:00:02` two seconds after a restart. It gave `OK 0:00:00` when she had
   said "looking" by `SAY`, worked for 19 seconds, and then read acme's "any news?".
5. **A client's `BALANCE` leaves out a held-up charge, without saying so.** With an 8-hour job open for acme,
   she spent 24 seconds on bolt. bolt still saw their 0:00:10 and an empty timesheet, and then
   -0:00:14 when that job ended.
6. **A client may never be shown the `WORK` line that they pay for.** She sends it, and acme sends a line and
   hangs up without reading. Signing in again sends them nothing, since they wrote last. It's in `HISTORY`.
7. **Is a frozen server an outage?** With the process paused for 20 seconds of a job (SIGSTOP), those
   seconds were billed, though she couldn't have closed the job in them.

### What I tried, all on the built program
- 40 random runs of 200 seconds, with `READ`, `SPENT`, `SAY`, `WORK`, `DROP`, `SKIP`, `WAIVE`, sign-ins and
  clients' lines, against a model of my own. Every charge matched to the second.
- 12 client connections and hers at once, through 16 kills and stops, with `--attention` changing. All of
  about 20,000 confirmed lines, and every charge that had been shown, survived.
- A second server on the same data, data behind a link, each data file cut short, and the last
  release's data with a job and a held-up charge. Each was refused, or opened whole.
- 28,000 charges for 999 clients held up behind one job. A command slowed to 15 ms, and closing the job
  took 0.3 s. A backlog of 1,000 lines of 4,096 bytes was read at once.
- Odd and extreme amounts, line numbers, days and flags. CRLF, emoji, control characters, bad UTF-8, and
  lines that were too long or cut off. A stranger, and a replaced token.
