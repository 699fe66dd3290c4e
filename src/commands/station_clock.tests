// What --start shows, and the day that a logged clock time is taken on. log_mistakes.tests has the
// other clock times that are refused.
import server/scenarios { CommandResult, run_command }
import /src/main { bad_input, run_on, with_tool }

test "a start that isn't a clock time is quoted, and exits with 2" with scenarios {
  start = each("24:00:00", "4:02:00", "14:02", "30s", "-1")
  command = each("compile", "replay")
  with_tool(() => {
    expect run_command("{command} pass library --start {start}") == bad_input(
      "--start: `{start}` isn't a clock time such as 14:02:30, from 00:00:00 to 23:59:59"
    )
  })
}

test "with --start, a table's windows are clock times" with scenarios {
  source = """
    procedure contact
      step rise
      include dump as science
      step set
      step report
      rise 30s..40s after start
      science.begin 5s..45s after rise
      science.stop ..4m after rise
      set 5m after start
      report 10s.. after set
    procedure dump
      step begin
      step stop
      stop 3m.. after begin
    """

  stdout = """
    contact: 5 steps, 3 gaps kept

    step           window              gaps
    rise           09:59:15..09:59:25
    science.begin  09:59:20..10:00:10  5s..45s after rise          (waits)
    science.stop   10:02:20..10:03:25  ..240s after rise
                                       180s.. after science.begin  (waits)
    set            10:03:45
    report         10:03:55..

    """

  expect run_on(source, "compile p.proc --start 09:58:45") == CommandResult { stdout }
}

const rise_and_lock = """
  procedure p
    expect rise 10s..20s after start
    expect lock 2s..45s after rise
    step record
    record 5s.. after rise
    record -20s..5s after lock
  """

test "with --start, gaps stay in seconds, even those after start" with scenarios {
  stdout = """
    p: 3 steps, 5 gaps kept

    step    window              gaps
    rise    14:02:10..14:02:20  10s..20s after start  (expected)
    lock    14:02:12..14:03:05  2s..45s after rise    (expected)
    record  14:02:15..14:03:10  5s.. after rise       (waits)
                                -20s..5s after lock
                                25s.. after rise      (unless lock is done)

    """

  expect run_on(rise_and_lock, "compile p.proc --start 14:02:00") == CommandResult { stdout }
}

test "with --start, a cycle doesn't change" with scenarios {
  source = """
    procedure p
      step rise
      step send
      rise 30s..40s after start
      send 5s..20s after rise
      send ..32s after start
    """

  stdout = """
    p can't be carried out. These constraints form a cycle:

    line      says                       so                                adds  total
    p.proc:4  rise 30s..40s after start  rise is at least 30s after start  +30s   +30s
    p.proc:5  send 5s..20s after rise    send is at least 5s after rise     +5s   +35s
    p.proc:6  send ..32s after start     start is at most 32s before send  -32s    +3s

    Together they put start at least 3s after itself.

    """

  expect run_on(source, "compile p.proc --start 14:02:00") == CommandResult { exit_code: 1, stdout }
}

test "with --start, a log may mix clock times and seconds" with scenarios {
  log = "06:59:55 rise\n23s lock\n07:00:06 record\n"
  stdout = """
    06:59:40 start
      rise    06:59:50..07:00:00  expected
      lock    06:59:52..07:00:45  waits for rise
      record  06:59:55..07:00:50  waits for rise
      next deadline: rise by 07:00:00

    06:59:55 rise
      lock    06:59:57..07:00:40  expected
      record  07:00:00..07:00:45  ready from 07:00:20
      next deadline: lock by 07:00:40

    07:00:03 lock
      record  07:00:03..07:00:08  ready
      next deadline: record by 07:00:08

    07:00:06 record

    Finished at 07:00:06, with every constraint met.

    """

  expect run_on(rise_and_lock, "replay p.proc --start 06:59:40", input: log)
    == CommandResult { stdout }
}

test "with --start, held steps and violations have clock times" with scenarios {
  source = """
    procedure p
      step rise
      step send
      step stop
      rise 30s..40s after start
      send 0s..20s after rise
      stop 1m..2m after send
    """

  log = "14:02:34 send\n14:02:34 rise\n14:04:35 stop\n"
  stdout = """
    14:02:00 start
      rise  14:02:30..14:02:40  ready
      send  14:02:30..14:03:00  waits for rise
      stop  14:03:30..14:05:00  waits for send
      next deadline: rise by 14:02:40

    14:02:34 send is held: rise must follow in this second

    14:02:34 rise
    14:02:34 send
      stop  14:03:34..14:04:34  ready
      next deadline: stop by 14:04:34

    standard input:3: stop can't happen at 14:04:35: its window closed at 14:04:34

    """

  expect run_on(source, "replay p.proc --start 14:02:00", input: log)
    == CommandResult { exit_code: 1, stdout }
}

test "a log file goes on through midnight" with scenarios {
  source = """
    procedure p
      step rise
      step send
      rise 30s..40s after start
      send 0s..20s after rise
    """

  log = "# Through midnight.\n23:59:59 rise\n\n00:00:19 send  # Its last second.\n"
  stdout = """
    23:59:25 start
      rise  23:59:55..00:00:05  ready
      send  23:59:55..00:00:25  waits for rise
      next deadline: rise by 00:00:05

    23:59:59 rise
      send  23:59:59..00:00:19  ready
      next deadline: send by 00:00:19

    00:00:19 send

    Finished at 00:00:19, with every constraint met.

    """

  expect run_on(source, "replay p.proc --log p.log --start 23:59:25", log: log)
    == CommandResult { stdout }
}

test "a clock time is taken in a long sure window" with scenarios {
  source = "procedure p\nstep a\nexpect e 1s..600m after a\ne ..1500m after start"
  outcome = run_on(source, "replay p.proc --start 14:00:00", input: "04:00:00 a\n")
  expect outcome.exit_code == 0
  expect outcome == run_on(source, "replay p.proc --start 14:00:00", input: "840m a\n")
}

test "a clock time is taken in a long sure window, later in a pass" with scenarios {
  source = """
    procedure p
      step z
      step a
      a 1s.. after z
      expect e 1s..600m after a
      e ..1500m after z
    """

  stdout = """
    14:00:00 start
      z  14:00:00..  ready
      a  14:00:01..  waits for z
      e  14:00:02..  waits for a

    02:00:00 z
      a  02:00:01..17:00:00     ready
      e  02:00:02..03:00:00+1d  waits for a
      next deadline: a by 17:00:00

    16:00:00 a
      e  16:00:01..02:00:00  expected
      next deadline: e by 02:00:00

    01:00:00 e

    Finished at 01:00:00, with every constraint met.

    """

  expect run_on(source, "replay p.proc --start 14:00:00", input: "720m z\n16:00:00 a\n01:00:00 e\n")
    == CommandResult { stdout }
}

test "a clock time is taken before a deadline that's over a day away" with scenarios {
  stdout = """
    01:00:00 start
      a  01:00:00..02:00:00+1d  ready
      next deadline: a by 02:00:00+1d

    14:00:00 a

    Finished at 14:00:00, with every constraint met.

    """

  source = "procedure p\n  step a\n  a 0s..1500m after start\n"
  expect run_on(source, "replay p.proc --start 01:00:00", input: "14:00:00 a\n")
    == CommandResult { stdout }
}

test "with no deadline, a clock time that's over 12 hours off is to be logged in seconds"
    with scenarios {
  source = "procedure p\nstep rise\nstep set\nrise 30s..40s after start\nset 60s.. after rise\n"
  log = "01:00:34 rise\n14:00:00 set\n780m set\n"
  stdout = """
    01:00:00 start
      rise  01:00:30..01:00:40  ready
      set   01:01:30..          waits for rise
      next deadline: rise by 01:00:40

    01:00:34 rise
      set  01:01:34..  ready

    14:00:00 set

    Finished at 14:00:00, with every constraint met.

    """

  stderr = "timeline: standard input:2: `14:00:00` is 39600s before the start,"
    + " which was at 01:00:00: a later time can be logged in seconds\n"

  expect run_on(source, "replay p.proc --start 01:00:00", input: log)
    == CommandResult { exit_code: 2, stdout, stderr }
}

test "with no deadline, a clock time is taken 12 hours into the screen's window" with scenarios {
  source = "procedure p\n  step a\n  expect e 1m..999m after a\n  e 601m.. after start\n"
  stdout = """
    00:00:00 start
      a  10:00:00..  ready
      e  10:01:00..  waits for a

    22:00:00 a
      e  22:01:00..14:39:00  expected
      next deadline: e by 14:39:00

    The log ends with 1 step to go.

    """

  expect run_on(source, "replay p.proc --start 00:00:00", input: "22:00:00 a\n")
    == CommandResult { stdout }
}
