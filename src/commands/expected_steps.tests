// Tables, cycles and replays of passes in which the satellite picks some times.
import server/scenarios { CommandResult }
import /src/main { run_on }

const sweep_and_send = """
  procedure p
    step sweep
    expect lock 2s..45s after sweep
    step send
    sweep 10s..40s after start
    send 1s..30s after lock
    send ..70s after start
  """

test "the table leaves out the times that need luck" with scenarios {
  stdout = """
    p: 3 steps, 2 gaps kept

    step   window    gaps
    sweep  10s..24s
    lock   12s..69s  2s..45s after sweep  (expected)
    send   13s..70s  1s..30s after lock   (waits)

    """

  expect run_on(sweep_and_send, "compile p.proc") == CommandResult { stdout }
}

test "a late step puts the pass at risk, and an early lock makes it sure again" with scenarios {
  stdout = """
    0s start
      sweep  10s..24s  ready
      lock   12s..69s  waits for sweep
      send   13s..70s  waits for lock
      next deadline: sweep by 24s

    30s sweep
      lock  32s..69s  expected
      send  33s..70s  waits for lock
      next deadline: lock by 69s
      at risk: finishing depends on the satellite

    38s lock
      send  39s..68s  ready
      next deadline: send by 68s

    45s send

    Finished at 45s, with every constraint met.

    """

  expect run_on(sweep_and_send, "replay p.proc", input: "30 sweep\n38 lock\n45 send\n")
    == CommandResult { stdout }
}

const sweep_and_warm = """
  procedure p
    step sweep
    expect lock 2s..45s after sweep
    step warm
    sweep 10s..40s after start
    warm 5s..20s before lock
  """

test "a pass that isn't sure exits with 1, and takes the satellite at its worst" with scenarios {
  stdout = """
    p can't be guaranteed. These constraints form a cycle:

    line      says                             so                                adds  total
    p.proc:3  expect lock 2s..45s after sweep  lock may be 45s after sweep       +45s   +45s
    p.proc:6  warm 5s..20s before lock         warm is at most 20s before lock   -20s   +25s
    p.proc:6  warm 5s..20s before lock         lock is at least 5s after warm     +5s   +30s
    p.proc:3  expect lock 2s..45s after sweep  sweep may be only 2s before lock   -2s   +28s

    Together they put sweep at least 28s after itself.

    """

  expect run_on(sweep_and_warm, "compile p.proc") == CommandResult { exit_code: 1, stdout }
}

test "replay runs a procedure that can't be guaranteed" with scenarios {
  stdout = """
    0s start
      warm   0s..80s   ready
      sweep  10s..40s  ready
      lock   12s..85s  waits for sweep, warm
      next deadline: sweep by 40s
      at risk: finishing depends on the satellite

    10s sweep
      warm  10s..50s  ready
      lock  15s..55s  waits for warm
      next deadline: warm by 50s
      at risk: finishing depends on the satellite

    20s warm
      lock  25s..40s  expected
      next deadline: lock by 40s
      at risk: finishing depends on the satellite

    30s lock

    Finished at 30s, with every constraint met.

    """

  expect run_on(sweep_and_warm, "replay p.proc", input: "10 sweep\n20 warm\n30 lock\n")
    == CommandResult { stdout }
}

test "an expected range that's written backward is a contradiction, even to replay" with scenarios {
  source = "procedure p\n  step a\n  expect b 9s..5s after a\n"
  stdout = """
    p can't be carried out. These constraints form a cycle:

    line      says                     so                        adds  total
    p.proc:3  expect b 9s..5s after a  b is at least 9s after a   +9s    +9s
    p.proc:3  expect b 9s..5s after a  a is at most 5s before b   -5s    +4s

    Together they put a at least 4s after itself.

    """

  expect run_on(source, "replay p.proc", input: "0 a\n") == CommandResult { exit_code: 1, stdout }
}

test "an expected step's own gap is always shown, even if its anchor is start" with scenarios {
  source = """
    procedure contact
      expect rise 30s..40s after start
      include dump as science
      science.begin 5s..45s after rise
      science.stop ..4m after rise
    procedure dump
      step begin
      expect stop 3m..3m40s after begin
    """

  stdout = """
    contact: 3 steps, 3 gaps kept

    step           window      gaps
    rise           30s..40s    30s..40s after start            (expected)
    science.begin  35s..60s    5s..20s after rise              (waits)
    science.stop   215s..280s  180s..220s after science.begin  (expected)

    """

  expect run_on(source, "compile p.proc") == CommandResult { stdout }
}

test "a step that holds off is ready from later, until the satellite has acted" with scenarios {
  source = """
    procedure p
      step sweep
      expect lock 2s..45s after sweep
      step record
      sweep 10s..20s after start
      record 5s.. after sweep
      record -20s..5s after lock
    """

  stdout = """
    0s start
      sweep   10s..20s  ready
      lock    12s..65s  waits for sweep
      record  15s..70s  waits for sweep
      next deadline: sweep by 20s

    10s sweep
      lock    12s..55s  expected
      record  15s..60s  ready from 35s
      next deadline: lock by 55s

    18s lock
      record  18s..23s  ready
      next deadline: record by 23s

    18s record

    Finished at 18s, with every constraint met.

    """

  expect run_on(source, "replay p.proc", input: "10 sweep\n18 lock\n18 record\n")
    == CommandResult { stdout }
}

test "a step that's written before an expected one is due by that one's first second"
    with scenarios {
  source = """
    procedure p
      step sweep
      expect lock 2s..45s after sweep
      step record
      sweep 10s..20s after start
      record 0s.. before lock
    """

  stdout = """
    0s start
      record  0s..22s   ready
      sweep   10s..20s  ready
      lock    12s..65s  waits for sweep, record
      next deadline: sweep by 20s

    10s sweep
      record  10s..12s  ready
      lock    12s..55s  waits for record
      next deadline: record by 12s

    11s record
      lock  12s..55s  expected
      next deadline: lock by 55s

    standard input:3: lock can't happen at 56s: its window closed at 55s

    """

  expect run_on(source, "replay p.proc", input: "10 sweep\n11 record\n56 lock\n")
    == CommandResult { exit_code: 1, stdout }
}
