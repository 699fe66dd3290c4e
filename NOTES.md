# Notes

## Rules that must always hold
1. If I get a table, and do each enabled step inside its window without passing another step's
   deadline, I can always finish with every constraint met, whatever times the satellite picks in its
   ranges. A `ready from` or an `unless` gap narrows that window. The same goes for a replay's screen,
   though if it's at risk, that finish may need luck.
2. Windows are exact: each second in one is part of some valid finish, and no time that could lead to
   one is refused. Such a time is only left out of a window if the pass is sure and that time needs
   luck. While the pass is sure, each end of a window is part of a finish that stays sure throughout.
3. The table is enough to dispatch from. With no expected step, it holds no gap that the rest of it
   makes needless.
4. A procedure is called contradictory only if it can't be carried out, and I'm told "can't be
   guaranteed" or "at risk" exactly when the pass isn't sure. In place of a table, I'm shown a cycle of
   my own lines that are enough to cause the trouble. Its rows close, and total more than zero.
5. Each inclusion of a procedure brings all of its constraints, on its own copy of the steps.
6. However tight the timing, I'm never offered a step while one that my gaps put before it isn't
   done.
7. On standard input, a line that can't be understood leaves the pass as it was. So does a line for
   `start`, or for a step that's already logged.
8. With or without `--start`, replay accepts, holds and refuses a time as if each `expect` were a
   plain step and gap. Only the day of a clock time goes by the screen.
9. While the screen has a next deadline, no clock time that it offers for a ready step is refused,
   short of the 10^18 seconds that a log can reach.

## Other rules
### Procedures and tables
- A carriage return is only a mistake in the middle of a line. U+0085, U+2028 and U+2029 are mistakes
  anywhere in one.
- A name has letters from a to z in either case, digits, `_` and `-`. It can't be `start`, and a
  procedure uses it for only one step or inclusion.
- A gap may name a step that's declared below it, or one at any depth of inclusion, but not one of
  the procedure that includes it. No procedure may include itself, directly or not.
- Every procedure in the files has to parse, but names are only looked up in those that are used.
- A gap is at most 999,999,999 seconds either way, and a logged time at most 10^18, so sums fit.
- A range that's written backward, such as `9s..5s`, is a contradiction and not a syntax error.
  That goes for an `expect` too, whose range may also be exact, such as `5s`.
- If there are several contradictions, or several cycles that keep a pass from being sure, one is
  reported.
- Each `unless` line in a table counts as a gap kept.
- Contradictions and violations go to standard output, and mistakes in the input to standard error.

### Replay
- A step is only held if some valid finish has it in the same second as those that it waits for. It's
  a violation if none does, or if the log then ends or moves to another second.
- A held step counts as logged: later windows allow for its time, and nothing asks for it again. A
  line that releases held steps gets a heading for each, and then one set of windows.
- A log may stop before the pass is finished, which exits with 0.

### Expected steps
- An expected step can still come in the second of the latest log line, so a pass is at risk if that
  would break a constraint.
- If a step of mine misses the first second of an expected step that it's written before, and that
  one hasn't come, my step is due at once, and the pass can still be sure.
- A replay's rows keep one order, whether or not the pass is sure: the one that they'd have if each
  `expect` were a plain step and gap.
- A step that can't be next until after the next deadline is shown as waiting for the step that's
  due, even if an early satellite could free it sooner.

### The station clock
- A clock time that's after the start but before the latest line is a violation, as it is in seconds.
- While a step is held, the next deadline is its second, so a clock time is taken nearest to that. Of
  two days that are equally near the latest line, the later is taken.
- Only a window's end, `ready from` or next deadline says `+1d`. Its 24 hours count from its screen's
  heading, or from `start` in a table. A logged time never says it, and a log can't.
