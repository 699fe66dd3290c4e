# timeline

`timeline` is a command for the people who schedule satellite passes. You write a procedure that
lists a pass's steps, and the earliest and latest gaps between them. It compiles that to a compact
table of time windows, or shows which of your lines contradict one another. During or after the pass,
it replays the times that the steps really had, and narrows the remaining windows as it goes.

## A first example

In examples/contact.proc, the satellite rises, and a dump of at least three minutes has to be over
within four minutes of that:

    procedure contact
      step rise
      include dump as science
      rise 30s..40s after start
      science.begin 5s..45s after rise
      science.stop ..4m after rise

    procedure dump
      step begin
      step stop
      stop 3m.. after begin

Build the program with `stet build -o tmp/timeline`, and compile the procedure to its table:

    $ tmp/timeline compile examples/contact.proc
    contact: 3 steps, 3 gaps kept

    step           window      gaps
    rise           30s..40s
    science.begin  35s..85s    5s..45s after rise          (waits)
    science.stop   215s..280s  ..240s after rise
                               180s.. after science.begin  (waits)

examples/contact.log says when each step happened:

    34s    rise
    1m     science.begin
    4m10s  science.stop

A replay answers each of those lines with a *screen*, which shows what remains:

    $ tmp/timeline replay examples/contact.proc --log examples/contact.log
    0s start
      rise           30s..40s    ready
      science.begin  35s..85s    waits for rise
      science.stop   215s..280s  waits for science.begin
      next deadline: rise by 40s

    34s rise
      science.begin  39s..79s    ready
      science.stop   219s..274s  waits for science.begin
      next deadline: science.begin by 79s

    60s science.begin
      science.stop  240s..274s  ready
      next deadline: science.stop by 274s

    250s science.stop

    Finished at 250s, with every constraint met.

## The commands

Both commands read one or more files. They take the first procedure in them, or the one that
`--procedure NAME` names. This replays a longer pass, which includes procedures from a second file:

    tmp/timeline replay examples/pass.proc examples/library.proc --log examples/pass.log

A command exits with 1 if the timing is contradictory or the log breaks it, with 2 for input that
can't be read or understood, and with 3 if output was lost. `compile` also exits with 1 if the pass
can't be guaranteed.

## Procedures

A procedure runs from `procedure NAME` to the next such line, or to the end of its file. `step NAME`
declares a step. `include dump as science` adds a copy of dump's steps and gaps, with names such as
science.begin, and the `as` part is optional. A comment begins with `#`.

A gap is `STEP RANGE after STEP` or `STEP RANGE before STEP`. A range is `5s..20s` or exactly `5s`,
and its ends may be negative. An open end has no limit, so `..20s after rise` also allows any time
before rise, and `0s..20s` doesn't. Times are whole seconds, as in `90`, `90s` or `1m30s`. They count
from `start`, which all procedures share, and no step comes before it. If one end of a range has
minutes, the other needs a unit unless it's zero, so `1..2m` is a mistake and `0..2m` isn't.

The chosen procedure may have at most 2,000 steps, not counting `start`, and 10,000 inclusions. Every
copy counts, at any depth, and procedures that it doesn't use don't. Past either limit, both commands
exit with 2.

Lines end with LF or CR LF, in a procedure or a log. An editor may also break a line at a lone carriage
return, U+0085, U+2028 or U+2029, so those are mistakes, even in a comment.

## The table

A step is enabled once the steps that it `(waits)` for are done. When a step happens, each gap that
names it narrows the window at the gap's other end. Nothing more has to be worked out: do an enabled
step inside its window, without passing another step's deadline, and the pass can still be finished.
The table leaves out the gaps that this doesn't need, and adds any implied ones that it does.

A step waits for another in just two cases:
- Every valid finish has it at least 1s later.
- The written gaps put it no earlier. A gap does that when its own range rules out the other order,
  as `b 0s.. after a`, `a 0s..5s before b` and `a ..0s after b` do. So does a chain of such gaps,
  through inclusions too, but not through `start`. If they do so both ways, as `b 0s after a` does,
  neither step waits.

Where windows only touch, the later step may go first in the second that they share, and the earlier
one is then due in that second. So a table's `0s..` without `(waits)` limits the times alone.

Contradictory timing gets a cycle of source lines in place of a table:

    $ tmp/timeline compile examples/rushed.proc examples/library.proc
    rushed can't be carried out. These constraints form a cycle:

    line                     says                         so                                            adds  total
    examples/rushed.proc:8   dump.begin 20s.. after rise  dump.begin is at least 20s after rise         +20s   +20s
    examples/library.proc:9  stop 3m..4m after begin      dump.stop is at least 180s after dump.begin  +180s  +200s
    examples/rushed.proc:9   dump.stop 0s.. before set    set is no earlier than dump.stop                0s  +200s
    examples/rushed.proc:7   set 2m..3m after rise        rise is at most 180s before set              -180s   +20s

    Together they put rise at least 20s after itself.

## Replay

A log has a line such as `34s rise` for each step, in order of time. Without `--log` it's read from
standard input, and each line is answered as it arrives.

A `ready` step can be next, at any time in its window up to the next deadline. The replay stops at
the first line that leaves no valid finish, and says why. One second's steps may come in any order:
a step that's logged ahead of one that it waits for is `held` until that one follows.

On standard input, a line that can't be understood gets a complaint on standard error at once, and
otherwise acts as a blank one. The replay goes on, and exits with 2 even if it then finishes or meets
a violation. A file that's given by `--log` stops at its first mistake. A line for `start`, or for a
step that's already done or held, is such a mistake, whatever its time.

## Expected steps

`expect lock 2s..45s after sweep` is `step lock` and that gap in one line, but the satellite picks
the time. The anchor is any step that a gap could name, or `start`. The range needs both ends, the
first at least 1s, and can't be `before`.

A pass is *sure* while you have a way to meet every constraint, whatever the satellite picks, knowing
only what has happened. You learn of an expected step in its second, and may answer in that second.
The satellite doesn't wait, so a step of yours that the gaps put before an expected one is due by the
first second in which that one could still come. Windows, waits and deadlines go by the finishes that
stay sure throughout, so examples/lock.proc has to sweep by 24s, though its own gap allows 40s:

    $ tmp/timeline compile examples/lock.proc
    lock: 4 steps, 4 gaps kept

    step    window    gaps
    sweep   10s..24s
    lock    12s..69s  2s..45s after sweep  (expected)
    record  12s..74s  -20s..5s after lock
                      25s.. after sweep    (unless lock is done)
    send    13s..70s  1s..30s after lock   (waits)

An expected step's own gap is always shown. With an `unless` gap, record waits for sweep, and the gap
lapses once lock is done. Such a table may keep a needless gap.

If a pass could be carried out but isn't sure, `compile` says that it `can't be guaranteed`, and
prints a cycle whose lines are enough to cause the trouble. Lines may recur, and a row may take an
`expect` at its worst: `lock may be 45s after sweep`, or `sweep may be only 2s before lock`.

Replay runs such a pass anyway. It accepts, holds and refuses lines as if each `expect` were a plain
step and gap, and only the screens change:
- An expected step says `expected` in place of `ready`.
- While the pass is sure, they show the sure windows. A step that says `ready from 35s` can be next
  from then on, and its window's earlier times depend on what the satellite does first.
- While it isn't, they show the plain windows, waits and deadline, and end with `at risk: finishing
  depends on the satellite`. Each is judged afresh, so an early lock can make a pass sure again.

## The station clock

Give either command the clock time of `start`, as `HH:MM:SS` from `00:00:00` to `23:59:59`, and every
moment is shown by the clock. Gaps and cycles stay in seconds. A log may then give clock times, seconds
from `start` or both, so `14:02:12 sweep` and `12s sweep` get the same answer. In
`tmp/timeline replay examples/lock.proc --start 14:02:00`, it's this:

    14:02:12 sweep
      record  14:02:14..14:03:02  ready from 14:02:37
      lock    14:02:14..14:02:57  expected
      send    14:02:15..14:03:10  waits for lock
      next deadline: lock by 14:02:57

A clock time that's malformed or from before the start is a mistake in that line. Without `--start`,
every answer is in seconds, and any clock time in a log is a mistake.

A pass may cross midnight, as the window `23:59:50..00:00:10` does. A window or deadline that's 24 hours
or more away says how many midnights come first, as in `14:02:30+1d`. A logged time has no day:
- If there's a next deadline, however far, a clock time is taken at its first moment from its window's
  opening to that deadline, as the screen shows them. If there's no such moment, the plain window and
  deadline are tried likewise, and then the day that's nearest to the latest line.
- With no deadline, only a window's first 12 hours count. The plain window is tried, then the screen's,
  and then the day that's nearest to the latest line.

Log any later time in seconds.

## What it costs

These costs are measured, and not proved. Memory grows with the square of the number of steps. Gaps
have no limit, and each copy of one takes about 500 bytes.

| Procedure | Steps | Compiling | Each log line | Memory |
|-|-|-|-|-|
| A chain | 1,000 | under 1 s | a few ms | 130 MB |
| A chain | 2,000 | 2 s | 25 ms | 510 MB |
| One whose table needs a gap between every two steps | 2,000 | about 2 minutes | | |
| One with 50 expected steps | 200 | 0.01 to 0.2 s | 0.01 to 0.2 s | |
| A chain with 500 or more expected steps | 2,000 | up to 4 s | up to 2 s | up to 740 MB |
| An upload of 300 commands | 600 | under 1 s | under 1 s | 70 MB |
| An upload of 1,000 commands | 2,000 | 25 to 60 s | 20 to 50 s | 730 MB |

An upload has a `send` and an `expect ack` for each command, with the acks in order and a deadline on
the last. It was timed with its lines written forward, backward and shuffled.

The time that expected steps take grows with about the cube of the size, in any order of lines. Of
5,000 random shapes, the slowest grew faster, from 1.3 seconds at 500 steps to 16 at 1,000. Log lines
cost nothing extra once the last expected step is done, and nor does a procedure that has none.

## What's proved, and what's only tested

For a procedure with no expected step, it's proved that the windows are exact, and that doing an
enabled step in its window, without passing a deadline, always leaves a way to finish. With expected
steps, the gaps that keep a pass sure are proved, but the table and screens that are made from them
are only tested. Reading your files and printing the answers are only tested too.

The proofs begin at the parsed lines, and stop at the table and windows in memory. They're about
calls that return, so they don't rule out a crash. Below, a *limit* is one end of a gap, or the rule
that no step comes before `start`.

### Tables and replays

**These are proved** of a procedure with no expected step. For one that has some, they take each
`expect` as a plain step and gap, so they don't cover its printed table or its sure windows.
- A procedure is compiled from exactly the limits that its lines give, with all of each inclusion's
  on that copy's steps. Each limit is kept with the line that gives it.
- An enabled step is accepted at any time in its window that passes no deadline. After any accepted
  steps, doing the rest as their windows open meets every limit.
- However tight the timing, no step is dispatched while one that the gaps put before it isn't done.
  A step only waits for one that the gaps put before it, or that's earlier in every valid finish.
- The table is enough: keeping to its gaps and first windows keeps to every gap that it leaves out.
- The next step of a valid finish is never refused, unless it waits for others in the same second.
  One of that second's steps is always enabled, so every valid finish can be dispatched, and some
  step is ready until the pass is over.
- Windows are exact: no valid finish lies outside one, and each second in one is part of some valid
  finish. That's so while steps are held, too. When none is, the next deadline is just where the
  first of the remaining windows closes.
- Timing is only called contradictory if no schedule meets it.
- A log line that's refused as a mistake leaves the pass as it was, with its clock and held steps.
  A line for a step that's done or held is always refused so, and `start` is done from the outset.

**These are checked on every call,** which crashes if one is false:
- A reported cycle closes, and its seconds add up to a conflict.
- No two steps get the same full name, so no two inclusions share one.
- A held step's window is open in the second that it was logged for.

**These are only tested,** on random procedures against plain models that share no code with the
compiler:
- Procedures are read as written, with `before` and the numbers of lines, through inclusions in two
  files.
- A scheduler who has only the printed table is offered just the enabled steps and times that leave a
  valid finish, on up to 9 steps. That covers which gaps of 0s make a step wait.
- No end of a gap in the table could be dropped. On up to 4 steps, that's also tried by dispatching
  without it. It may not be the smallest table possible.
- Each row of a printed cycle says what its line does, and the rows close and add up.
- A screen has the right windows, ready steps and next deadline, on up to 8 steps. With held steps
  it's up to 6, and no step that's in the log is asked for again.
- A log's ties may come in any order, and its replay stops at just the first line that leaves no valid
  finish, on up to 6 steps.

### Passes with expected steps

The compiler first works out all the gaps that keep a pass sure, and then reduces them to a table or
a screen.

**These are proved** of those gaps before they're reduced, given the limits and the satellite's ranges:
- If you keep to them, no time that the satellite picks in its ranges breaks one, and a finished pass
  meets every limit. A step that's due can be done, or waits for another that's due. An expected step
  is never due before its range is up.
- A pass is only judged not to be sure if no strategy is sure, and no finish of a sure strategy
  breaks a gap or lies outside a window.

**These are only tested,** on up to 5 steps and 8 seconds, against a model that plays every move of
both sides:
- The printed table, with its `unless` gaps, offers just the moves that keep the pass sure.
- A step of yours that the gaps put before an expected one is due by that one's first second.
- A step waits just when the sure finishes or the written order call for it, and each end of a window
  is part of a sure finish.
- Each row of a `can't be guaranteed` cycle says what its line does, and those lines alone aren't sure.
- While a pass is under way, its screens agree with the model on whether it's sure, and on all else
  that they say. That includes passes with held steps.

That replay treats lines as it would plain steps' is tested by comparing the program with itself.
Taking the satellite's ranges from `expect` lines, and how compact their table is, are tested on
examples.

### Clock times

**These are proved** of the moment that a logged clock time is taken for. They take as given the latest
line's time, and the window's opening and the next deadline, both on the screen and plain. Finding
those is only tested.
- The clock shows that time at that moment.
- With a deadline, it's the first such moment from the screen's opening to its deadline. Failing that
  it's the first between the plain ones, and failing that it's within 12 hours of the latest line.
- With no deadline, the same goes for the first 12 hours of the plain window, and then of the screen's.

**These are only tested:**
- A log in seconds gets the same answers with each moment on the clock, and a clock time is answered as
  its seconds would be. This compares the program with itself, on random passes around midnight.
- Every second of the day is written as `HH:MM:SS`, and reads back.
- A time that the screen offers is accepted, and on the right day, on random passes of up to ten days.
- A clock time from before the start is a mistake.

Tables by the clock, and long passes with no deadline, are tested on examples.

### Mistakes in the input

**These are only tested:**
- A replay goes on after a mistake on standard input. Each kind gets a complaint, the output is that of
  a blank line, and the exit code is 2. This compares the program with itself, and not with a model.
- A range is refused just when a bare end could mean minutes, on every pair of forms of end.
- The limits on size hold, at each limit and one past it. A script tries procedures that are far past.

The wording of mistakes and violations, line endings and the command line are tested on examples.

### Running the checks

`stet prove --thorough` proves the claims, and `stet test --thorough --scripts` runs the tests. A
module's tests are beside it. src/main.tests and src/commands/ run whole commands, and the scripts in
test/ run the built program on large inputs.
