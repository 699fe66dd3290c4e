# Reviews

## 2027-01-08, after the station clock
I found one bug, which needs a window of over 12 hours. I found none in a pass of ordinary length.

### What I tried
- The 24 given cases, which pass.
- About 200,000 random procedures of up to 30 steps, most with expected steps, and some mixing gaps
  of seconds and years. A scheduler with only the table, or only the screens, played a random
  satellite. No sure pass got stuck, broke a gap or came to be at risk, and nothing crashed or hung.
- About 5,000 replays of 5 to 7 steps against a separate model of the game, for `at risk`, windows
  and `ready`. About 20,000 tables of 5 or 6 steps, dispatched with each end of a gap dropped.
- About 18,000 logs in mixed clock times and seconds, most near midnight, against the same in seconds.
- Odd `--start` values and log lines, a repeated line or file, CR LF, a link, a pipe and a full disk.
- 23 shapes of procedure, at 200 steps and at 2,000. At 200, each compiled in 0.1 s or less.

### Bug: a clock time inside a sure window is refused
    procedure p
      step a
      expect e 1s..600m after a
      e ..1500m after start

`replay p.proc --start 14:00:00` shows `a  14:00:00..05:00:00  ready` and `next deadline: a by
05:00:00`. Then log `04:00:00 a`.

- Right answer: it's accepted, as `840m a` is. README.md takes a clock time "on the day that puts it
  between its window's opening and the next deadline", and the 12-hour limit doesn't apply, since
  that deadline is only 15 hours after the opening. Rules 1 and 2 in NOTES.md say the same.
- What it did: `` `04:00:00` is 36000s before the start, which was at 14:00:00 ``, and exit code 2.

Later in a pass, it ends the replay. Add `step z` and `a 1s.. after z`, and make e's deadline
`e ..1500m after z`. After `720m z` the screen offers `a  02:00:01..17:00:00  ready`, but `16:00:00 a`
gets `a can't happen at 16:00:00: the log has already reached 02:00:00`, and exit code 1.
`1560m a`, which is the same moment, is accepted.

### For the owner to decide
These are documented or look deliberate, but could hurt. The first four are with `--start 14:00:00`.
1. A time from just before the start can be accepted as tomorrow's, with no warning. With
   `a 721m.. after start`, `13:59:50 a` finishes "with every constraint met". The ticket calls such a
   time a mistake.
2. With no deadline, a valid clock time over 12 hours into its window is refused, and the complaint
   doesn't say to log it in seconds. With just `step a`, `03:00:00 a` is "39600s before the start".
   With `b 1s.. after a`, `800m a` and then `17:00:00 b` is a violation, which ends the replay.
3. In a window of more than a day, such as `0s..2880m`, `15:00:00` is silently the first day's.
4. A logged time has no day, so a violation can read as nonsense. With `a 30s..40s after start`,
   `86434 a` gets `a can't happen at 14:00:34: its window closed at 14:00:40`.
5. A live replay ends for good at a line that's entered twice, at a line for `start`, or at a typo
   such as `15:02:34` for `14:02:34`. The operator then has to type the whole log again, mid-pass.
6. The largest procedures can cost more than README.md's "up to 9 seconds to compile and 5 for a
   line". A chain of 2,000 steps, each `expect`ed `1s..5s` after the last, with a deadline on the
   final one, took 30 s to compile, where a plain chain took 6 s.

## 2027-01-08, a second look
I found one more bug, which is minutes of work where seconds would do. I found no new wrong answer.

### What I tried
- About 160,000 random procedures of up to 25 steps, with nested inclusions and shuffled lines,
  against a separate judge of sureness (Morris's 2014 algorithm). Each verdict agreed. Each of the
  40,000 cycles quoted its lines, closed and added up, and those lines alone weren't sure.
- A replay of each that wasn't contradictory, with ties in any order, so that steps were held. I
  checked about 600,000 screens for `at risk`, `ready`, `ready from` and the next deadline.
- About 135,000 such tables, dispatched from their text. At each edge of a window, they offered just
  the times that keep the pass sure.
- A live replay on a terminal, a pipe and a non-blocking pipe, with half lines, stops and resizes.
- Byte order marks, an 80 MB line, keywords as names, odd numbers and file names, repeated options,
  and a cycle that totals more than 32 bits.
- About 3,000 random blocks, each included 50 times and linked to its neighbors, under a range of
  deadlines. At 200 steps none took over 0.3 s. Eight of the slowest each took over 150 s at 2,000.

### Bug: expected steps in order, with a deadline, take minutes
This uploads `n` commands, whose acknowledgements have to come in order, within 40 minutes:

    n=500
    { echo procedure upload
      for i in $(seq $n); do echo "include cmd as c$i"; done
      for i in $(seq 2 $n); do echo "c$i.ack 0s.. after c$((i-1)).ack"; done
      echo "c$n.ack ..40m after start"
      printf 'procedure cmd\nstep send\nexpect ack 1s..3s after send\n'
    } > upload.proc

- Right answer: a table in a few seconds. README.md says that the cost "grows with about the cube of
  the size", and gives "9 seconds to compile and 5 for a line" at 2,000 steps. Without the deadline,
  this compiles in 3 s. With each send's implied deadline added after it, from `c1.send ..1399s after
  start` on, the very same table comes in 4 s.
- What it did: it took 142 s, at half the limit on steps. The cost grows with the fourth power, and a
  replay pays it again for each line. At 300 commands, which could fit a 12-minute pass, `0s c1.send`
  takes 18 s to be answered with `next deadline: c1.ack by 3s`.

| Commands | Steps | Compile | Each of a replay's first four lines |
|-|-|-|-|
| 100 | 200 | 0.3 s | 0.3 s |
| 200 | 400 | 4 s | 4 s |
| 300 | 600 | 19 s | 18 to 20 s |
| 500 | 1,000 | 142 s | not timed |
| 1,000 | 2,000 | stopped after 9 minutes | not timed |

The owner's target, of about a second for 200 steps, was met in all that I tried.

### For the owner to decide
These are documented or look deliberate, but could hurt.
1. `b 1..2m after a` is read as 1s..120s with no warning, though its writer may mean 1 to 2 minutes.
2. A comment runs past a Unicode line separator (U+2028 or U+0085), so a gap that follows one is
   dropped with no warning, though some editors show it on its own line. A lone CR is refused for that.
3. Given `--log` or `--start` twice, the last is used with no warning, so the first log is never read.
4. One byte that isn't UTF-8, such as a Latin-1 degree sign in a comment, gets a procedure file refused
   with no line number.
