// The tables, verdicts and replays of procedures that have no expected step.
import server/scenarios { CommandResult, run_command, write_file }
import /src/main { run_on, with_tool }
import /src/nested { Nested }

test "timing is called contradictory just when it is, through any inclusions" (seed: u64)
    with scenarios {
  source = Nested(seed)
  with_tool(() => {
    for (file, text) in source.files { write_file(file, text) }
    outcome = run_command("compile one two -p {source.top}")
    expect outcome.exit_code == if source.meaning.is_possible() { 0 } else { 1 }
  })
}

test "a library from Windows is included two levels deep" with scenarios {
  library = "\u{feff}procedure dump\r\n  step begin\r\n  step stop\r\n"
    + "  stop 1m..1m30s after begin\r\n"
    + "procedure twice\r\n  include dump as a\r\n  include dump as b\r\n"
    + "  a.stop 5s..8s before b.begin\r\n"

  source = """
    procedure contact
      step rise
      include twice
      rise 30s..40s after start
      twice.a.begin 5s..10s after rise
    """

  stdout = """
    contact: 5 steps, 4 gaps kept

    step           window      gaps
    rise           30s..40s
    twice.a.begin  35s..50s    5s..10s after rise            (waits)
    twice.a.stop   95s..140s   60s..90s after twice.a.begin  (waits)
    twice.b.begin  100s..148s  5s..8s after twice.a.stop     (waits)
    twice.b.stop   160s..238s  60s..90s after twice.b.begin  (waits)

    """

  with_tool(() => {
    write_file("lib.proc", library)
    write_file("p.proc", source)
    expect run_command("compile lib.proc p.proc --procedure contact") == CommandResult { stdout }
  })
}

const tight_gaps = """
  transmit 0s..10s after lock
  lock 30s.. after start
  transmit ..30s after start
  """

test "a written order is kept when other limits force both steps into one second" with scenarios {
  (first, second) = each(("transmit", "lock"), ("lock", "transmit"))
  table = """
    tight: 2 steps, 1 gap kept

    step      window  gaps
    lock      30s
    transmit  30s     0s.. after lock  (waits)

    """

  stdout = """
    0s start
      lock      30s  ready
      transmit  30s  waits for lock
      next deadline: {first} by 30s

    30s transmit is held: lock must follow in this second

    30s lock
    30s transmit

    Finished at 30s, with every constraint met.

    """

  source = "procedure tight\nstep {first}\nstep {second}\n{tight_gaps}"
  expect run_on(source, "compile p.proc") == CommandResult { stdout: table }
  expect run_on(source, "replay p.proc", input: "30 transmit\n30 lock\n")
    == CommandResult { stdout }
}

test "a log can't end while a step is held" with scenarios {
  source = """
    procedure p
      step rise
      step send
      rise 30s..40s after start
      send 0s..20s after rise
    """

  stdout = """
    0s start
      rise  30s..40s  ready
      send  30s..60s  waits for rise
      next deadline: rise by 40s

    34s send is held: rise must follow in this second

    standard input:1: send can't happen at 34s: it waits for rise

    """

  expect run_on(source, "replay p.proc", input: "34 send\n")
    == CommandResult { exit_code: 1, stdout }
}

test "windows that only touch get no gap" with scenarios {
  source = """
    procedure contact
      step rise
      step tune
      step point
      step dump
      step range
      rise 30s..40s after start
      tune 0s..1m after rise
      point 0s..1m after rise
      dump 1m..5m after rise
      range 1m..5m after rise
    """

  stdout = """
    contact: 5 steps, 4 gaps kept

    step   window     gaps
    rise   30s..40s
    tune   30s..100s  0s..60s after rise    (waits)
    point  30s..100s  0s..60s after rise    (waits)
    dump   90s..340s  60s..300s after rise  (waits)
    range  90s..340s  60s..300s after rise  (waits)

    """

  expect run_on(source, "compile p.proc") == CommandResult { stdout }
}

test "where windows touch, the later step may go first, and the other is then due" with scenarios {
  source = """
    procedure contact
      step tune
      step dump
      tune 0s..60s after start
      dump 60s..120s after start
    """

  stdout = """
    0s start
      tune  0s..60s    ready
      dump  60s..120s  ready
      next deadline: tune by 60s

    60s dump
      tune  60s  ready
      next deadline: tune by 60s

    standard input:2: tune can't happen at 61s: its window closed at 60s

    """

  expect run_on(source, "replay p.proc", input: "60 dump\n61 tune\n")
    == CommandResult { exit_code: 1, stdout }
}

const rise_and_beacon = """
  procedure p
    step rise
    step beacon
    rise 30s..40s after start
    beacon 10s..1m after start
  """

test "a log can't go back in time, even inside a window" with scenarios {
  stdout = """
    0s start
      beacon  10s..60s  ready
      rise    30s..40s  ready
      next deadline: rise by 40s

    34s rise
      beacon  34s..60s  ready
      next deadline: beacon by 60s

    standard input:2: beacon can't happen at 33s: the log has already reached 34s

    """

  expect run_on(rise_and_beacon, "replay p.proc", input: "34 rise\n33 beacon\n")
    == CommandResult { exit_code: 1, stdout }
}

test "a step can't pass another's deadline" with scenarios {
  stdout = """
    0s start
      beacon  10s..60s  ready
      rise    30s..40s  ready
      next deadline: rise by 40s

    standard input:1: beacon can't happen at 41s: rise was due by 40s

    """

  expect run_on(rise_and_beacon, "replay p.proc", input: "41 beacon\n")
    == CommandResult { exit_code: 1, stdout }
}
