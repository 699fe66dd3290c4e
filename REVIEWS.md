# Reviews

## 2027-01-08, after the station clock
I found one bug, which needs a window of over 12 hours. I found none in a pass of ordinary length.

### What I tried
- The 24 given cases, which pass.
- About 200,000 random procedures of up to 30 steps, most with expected steps, and some mixing gaps
  of seconds and years. A scheduler with only the table, or only the screens, played a random
  satellite. No sure pass got stuck, broke a gap or came to be at risk, and nothing crashed or hung.
- About 5,000 replays of 5 to 7 steps against a separate model of the game, for `at risk`, windows
  and `ready`. About 20,000 tables of 5 or 6 steps, dispatched with each end of a gap dropped.
- About 18,000 logs in mixed clock times and seconds, most near midnight, against the same in seconds.
- Odd `--start` values and log lines, a repeated line or file, CR LF, a link, a pipe and a full disk.
- 23 shapes of procedure, at 200 steps and at 2,000. At 200, each compiled in 0.1 s or less.

### Bug: a clock time inside a sure window is refused
    procedure p
      step a
      expect e 1s..600m after a
      e ..1500m after start

`replay p.proc --start 14:00:00` shows `a  14:00:00..05:00:00  ready` and `next deadline: a by
05:00:00`. Then log `04:00:00 a`.

- Right answer: it's accepted, as `840m a` is. README.md takes a clock time "on the day that puts it
  between its window's opening and the next deadline", and the 12-hour limit doesn't apply, since
  that deadline is only 15 hours after the opening. Rules 1 and 2 in NOTES.md say the same.
- What it did: `` `04:00:00` is 36000s before the start, which was at 14:00:00 ``, and exit code 2.

Later in a pass, it ends the replay. Add `step z` and `a 1s.. after z`, and make e's deadline
`e ..1500m after z`. After `720m z` the screen offers `a  02:00:01..17:00:00  ready`, but `16:00:00 a`
gets `a can't happen at 16:00:00: the log has already reached 02:00:00`, and exit code 1.
`1560m a`, which is the same moment, is accepted.

### For the owner to decide
These are documented or look deliberate, but could hurt. The first four are with `--start 14:00:00`.
1. A time from just before the start can be accepted as tomorrow's, with no warning. With
   `a 721m.. after start`, `13:59:50 a` finishes "with every constraint met". The ticket calls such a
   time a mistake.
2. With no deadline, a valid clock time over 12 hours into its window is refused, and the complaint
   doesn't say to log it in seconds. With just `step a`, `03:00:00 a` is "39600s before the start".
   With `b 1s.. after a`, `800m a` and then `17:00:00 b` is a violation, which ends the replay.
3. In a window of more than a day, such as `0s..2880m`, `15:00:00` is silently the first day's.
4. A logged time has no day, so a violation can read as nonsense. With `a 30s..40s after start`,
   `86434 a` gets `a can't happen at 14:00:34: its window closed at 14:00:40`.
5. A live replay ends for good at a line that's entered twice, at a line for `start`, or at a typo
   such as `15:02:34` for `14:02:34`. The operator then has to type the whole log again, mid-pass.
6. The largest procedures can cost more than README.md's "up to 9 seconds to compile and 5 for a
   line". A chain of 2,000 steps, each `expect`ed `1s..5s` after the last, with a deadline on the
   final one, took 30 s to compile, where a plain chain took 6 s.
