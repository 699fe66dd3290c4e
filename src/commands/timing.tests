// The tables, verdicts and replays of procedures that have no expected step.
import server/scenarios { CommandResult, run_command, write_file }
import /src/main { run_on, with_tool }
import /src/nested { Nested }

test "timing is called contradictory just when it is, through any inclusions" (seed: u64)
    with scenarios {
  source = Nested(seed)
  with_tool(() => {
    for (file, text) in source.files { write_file(file, text) }
    outcome = run_command("compile one two -p {source.top}")
    expect outcome.exit_code == if source.meaning.is_possible() { 0 } else { 1 }
  })
}

const tight_gaps = """
  transmit 0s..10s after lock
  lock 30s.. after start
  transmit ..30s after start
  """

test "a written order is kept when other limits force both steps into one second" with scenarios {
  (first, second) = each(("transmit", "lock"), ("lock", "transmit"))
  table = """
    tight: 2 steps, 1 gap kept

    step      window  gaps
    lock      30s
    transmit  30s     0s.. after lock  (waits)

    """

  stdout = """
    0s start
      lock      30s  ready
      transmit  30s  waits for lock
      next deadline: {first} by 30s

    30s transmit is held: lock must follow in this second

    30s lock
    30s transmit

    Finished at 30s, with every constraint met.

    """

  source = "procedure tight\nstep {first}\nstep {second}\n{tight_gaps}"
  expect run_on(source, "compile p.proc") == CommandResult { stdout: table }
  expect run_on(source, "replay p.proc", input: "30 transmit\n30 lock\n")
    == CommandResult { stdout }
}

test "windows that only touch get no gap" with scenarios {
  source = """
    procedure contact
      step rise
      step tune
      step point
      step dump
      step range
      rise 30s..40s after start
      tune 0s..1m after rise
      point 0s..1m after rise
      dump 1m..5m after rise
      range 1m..5m after rise
    """

  stdout = """
    contact: 5 steps, 4 gaps kept

    step   window     gaps
    rise   30s..40s
    tune   30s..100s  0s..60s after rise    (waits)
    point  30s..100s  0s..60s after rise    (waits)
    dump   90s..340s  60s..300s after rise  (waits)
    range  90s..340s  60s..300s after rise  (waits)

    """

  expect run_on(source, "compile p.proc") == CommandResult { stdout }
}

test "where windows touch, the later step may go first, and the other is then due" with scenarios {
  source = """
    procedure contact
      step tune
      step dump
      tune 0s..60s after start
      dump 60s..120s after start
    """

  stdout = """
    0s start
      tune  0s..60s    ready
      dump  60s..120s  ready
      next deadline: tune by 60s

    60s dump
      tune  60s  ready
      next deadline: tune by 60s

    standard input:2: tune can't happen at 61s: its window closed at 60s

    """

  expect run_on(source, "replay p.proc", input: "60 dump\n61 tune\n")
    == CommandResult { exit_code: 1, stdout }
}
