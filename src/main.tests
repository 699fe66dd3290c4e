// These tests run the real main on a simulated machine.
import random
import server/scenarios { CommandResult, becomes_true, run_command, start_command, write_file }
import ./helpers { plan_of, table_of }
import ./model { Pass }
import ./nested { Nested }

const pass = """
  procedure pass
    step rise
    include dump
    rise 10..20 after start
    dump.begin 5..30 after rise
  """

const library = """
  procedure dump
    step begin
    step stop
    stop 1m..2m after begin
  """

fn with_tool(scene: fn()) {
  scenarios.run(main, autostart: false, files: [("pass", pass), ("library", library)], scene)
}

// Runs one command on a fresh machine, where p.proc holds `source` and p.log holds `log`.
fn run_on(source: [u8], command: Str, input: [u8] = [], log: [u8] = []) -> CommandResult {
  var outcome: CommandResult? = none
  scenarios.run(main, autostart: false, files: [("p.proc", source), ("p.log", log)], () => {
    outcome = run_command(command, input)
  })

  outcome else panic("the command was run")
}

fn bad_input(message: Str) -> CommandResult {
  CommandResult { exit_code: 2, stderr: "timeline: {message}\n" }
}

test "compile takes the first procedure, and finds inclusions in any file" with scenarios {
  stdout = """
    pass: 3 steps, 2 gaps kept

    step        window     gaps
    rise        10s..20s
    dump.begin  15s..50s   5s..30s after rise          (waits)
    dump.stop   75s..170s  60s..120s after dump.begin  (waits)

    """

  with_tool(() => {
    expect run_command("compile pass library") == CommandResult { stdout }
    expect run_command("compile library pass -p pass") == CommandResult { stdout }
    expect run_command("compile library pass").stdout.starts_with("dump: 2 steps, 1 gap kept")
  })
}

test "contradictory timing exits with 1, and names the lines of each file" with scenarios {
  with_tool(() => {
    write_file("pass", pass + "\ndump.stop ..1m after rise")
    outcome = run_command("compile pass library")
    expect outcome.exit_code == 1
    expect run_command("replay pass library") == outcome
    expect outcome.stdout.lines()[3..6].map(line => Text(line.cut(' ').0))
      == ["pass:5", "library:4", "pass:6"]
    expect outcome.stdout.ends_with("Together they put rise at least 5s after itself.\n")
  })
}

test "timing is called contradictory just when it is, through any inclusions" (seed: u64)
    with scenarios {
  source = Nested(seed)
  with_tool(() => {
    for (file, text) in source.files { write_file(file, text) }
    outcome = run_command("compile one two -p {source.top}")
    expect outcome.exit_code == if source.meaning.is_possible() { 0 } else { 1 }
  })
}

test "replay reads its log from a file or standard input" with scenarios {
  log = "12s rise\n20s dump.begin\n2m dump.stop\n"
  stdout = """
    0s start
      rise        10s..20s   ready
      dump.begin  15s..50s   waits for rise
      dump.stop   75s..170s  waits for dump.begin
      next deadline: rise by 20s

    12s rise
      dump.begin  17s..42s   ready
      dump.stop   77s..162s  waits for dump.begin
      next deadline: dump.begin by 42s

    20s dump.begin
      dump.stop  80s..140s  ready
      next deadline: dump.stop by 140s

    120s dump.stop

    Finished at 120s, with every constraint met.

    """

  with_tool(() => {
    write_file("log", log)
    expect run_command("replay pass library --log log") == CommandResult { stdout }
    expect run_command("replay pass library", input: log) == CommandResult { stdout }
  })
}

test "replay answers each line before the next arrives" with scenarios {
  with_tool(() => {
    process = start_command("replay pass library")
    process.type_text("12 rise\n")
    expect becomes_true(1s, () => process.stdout().contains("dump.begin by 42s"))
    process.close_input()
    expect process.wait_for_exit(1s) == 0
    expect process.stdout().ends_with("The log ends with 2 steps to go.\n")
  })
}

test "replay exits with 1 for a violation, and with 2 for a mistake" with scenarios {
  with_tool(() => {
    late = run_command("replay pass library", input: "\n21 rise\n30 dump.begin")
    expect late.exit_code == 1
    expect late.stdout.ends_with(
      "standard input:2: rise can't happen at 21s: its window closed at 20s\n"
    )

    garbled = run_command("replay pass library", input: [u8(0xff)])
    expect garbled.exit_code == 2
    expect garbled.stderr == "timeline: standard input:1: the line isn't UTF-8\n"
    expect run_command("replay pass library -l x") == bad_input("\"x\": no such file or folder")
  })
}

test "input that can't be used exits with 2" with scenarios {
  with_tool(() => {
    write_file("empty", "")
    write_file("binary", [u8(0xff)])
    expect run_command("compile pass") == bad_input("pass:3: there's no procedure named `dump`")
    expect run_command("compile pass -p x") == bad_input("there's no procedure named `x`")
    expect run_command("compile empty") == bad_input("the files hold no procedure")
    expect run_command("compile x") == bad_input("\"x\": no such file or folder")
    expect run_command(each("", "compile", "compile binary")).exit_code == 2
  })
}

test "output that's lost exits with 3" with scenarios {
  with_tool(() => {
    process = start_command("compile library")
    process.close_output()
    expect process.wait_for_exit(1m) == 3
  })
}

test "a damaged file never crashes the compiler" (position: u16, new_byte: u8?) with scenarios {
  var damaged = copy "{pass}\n{library}".bytes
  index = Int(position) % damaged.size
  if new_byte is some(byte) { damaged[index] = byte } else { damaged.truncate(index) }
  expect run_on(damaged, "compile p.proc").exit_code is 0 | 1 | 2
}

test "a comment doesn't hide the lines after a lone carriage return" with scenarios {
  message = "a line ends with a carriage return alone: use LF or CR LF"
  with_tool(() => {
    write_file("old", "procedure p\nstep a\nstep b  # Transmit.\rb 5s after a\n")
    expect run_command("compile old") == bad_input("old:3: {message}")

    outcome = run_command("replay pass library", input: "# Monday.\r99 rise\r")
    expect (outcome.exit_code, outcome.stderr) == (2, "timeline: standard input:1: {message}\n")
  })
}

test "a comment doesn't hide a gap after a line separator" with scenarios {
  source = "procedure p\n  step a\n  # note\u{2028}  a 5s..9s after start\n"
  expect run_on(source, "compile p.proc")
    == bad_input("p.proc:3: a line ends with U+2028 (line separator): use LF or CR LF")
}

table LineEnd | text: Str  | complaint: Str {
  lf          | "\n"       | ""
  cr_lf       | "\r\n"     | ""
  cr          | "\r"       | "carriage return"
  next_line   | "\u{85}"   | "U+0085"
  line        | "\u{2028}" | "U+2028"
  paragraph   | "\u{2029}" | "U+2029"
}

// Gives each line a comment, and one of the endings, in turn.
fn with_endings(text: Str, endings: [LineEnd]) -> Text {
  var changed = ""
  for index, line in text.lines() {
    changed.add("{line}  # A comment.")
    changed.add(endings[index % endings.size].text)
  }

  changed
}

test "however lines end, each is read or the input is refused" (endings: [LineEnd; 4])
    with scenarios {
  (source, log) = ("{pass}\n{library}", "12s rise\n20s dump.begin\n2m dump.stop\n")
  with_tool(() => {
    write_file("plain", source)
    write_file("mixed", with_endings(source, endings))
    expected = run_command("replay plain", input: log)
    for outcome in [
      run_command("replay mixed", input: log),
      run_command("replay plain", input: with_endings(log, endings)),
    ] {
      expect outcome == expected
        or (outcome.exit_code == 2
          and endings.any(end => end.complaint != "" and outcome.stderr.contains(end.complaint)))
    }
  })
}

test "a Unicode line break is a mistake anywhere in a line of a procedure or a log" with scenarios {
  end = each(LineEnd.next_line, LineEnd.line, LineEnd.paragraph)
  (command, line) =
    each(("compile f", "procedure p # A"), ("replay pass library --log f", "12 rise # A"))
  with_tool(() => {
    for at in 0..=line.size {
      write_file("f", "\n{line[..at]}{end.text}{line[at..]}\n")
      outcome = run_command(command)
      expect outcome.exit_code == 2
      expect outcome.stderr.starts_with("timeline: f:2: a line ends with {end.complaint}")
    }
  })
}

const tight_gaps = """
  transmit 0s..10s after lock
  lock 30s.. after start
  transmit ..30s after start
  """

test "a written order is kept when other limits force both steps into one second" with scenarios {
  (first, second) = each(("transmit", "lock"), ("lock", "transmit"))
  table = """
    tight: 2 steps, 1 gap kept

    step      window  gaps
    lock      30s
    transmit  30s     0s.. after lock  (waits)

    """

  stdout = """
    0s start
      lock      30s  ready
      transmit  30s  waits for lock
      next deadline: {first} by 30s

    30s transmit is held: lock must follow in this second

    30s lock
    30s transmit

    Finished at 30s, with every constraint met.

    """

  source = "procedure tight\nstep {first}\nstep {second}\n{tight_gaps}"
  expect run_on(source, "compile p.proc") == CommandResult { stdout: table }
  expect run_on(source, "replay p.proc", input: "30 transmit\n30 lock\n")
    == CommandResult { stdout }
}

test "windows that only touch get no gap" with scenarios {
  source = """
    procedure contact
      step rise
      step tune
      step point
      step dump
      step range
      rise 30s..40s after start
      tune 0s..1m after rise
      point 0s..1m after rise
      dump 1m..5m after rise
      range 1m..5m after rise
    """

  stdout = """
    contact: 5 steps, 4 gaps kept

    step   window     gaps
    rise   30s..40s
    tune   30s..100s  0s..60s after rise    (waits)
    point  30s..100s  0s..60s after rise    (waits)
    dump   90s..340s  60s..300s after rise  (waits)
    range  90s..340s  60s..300s after rise  (waits)

    """

  expect run_on(source, "compile p.proc") == CommandResult { stdout }
}

test "where windows touch, the later step may go first, and the other is then due" with scenarios {
  source = """
    procedure contact
      step tune
      step dump
      tune 0s..60s after start
      dump 60s..120s after start
    """

  stdout = """
    0s start
      tune  0s..60s    ready
      dump  60s..120s  ready
      next deadline: tune by 60s

    60s dump
      tune  60s  ready
      next deadline: tune by 60s

    standard input:2: tune can't happen at 61s: its window closed at 60s

    """

  expect run_on(source, "replay p.proc", input: "60 dump\n61 tune\n")
    == CommandResult { exit_code: 1, stdout }
}

const contact = """
  procedure contact
    step rise
    step lock
    step send
    rise 30s..40s after start
    lock 5s..20s after rise
    send 0s..10s after lock
  """

const contact_until_rise = """
  0s start
    rise  30s..40s  ready
    lock  35s..60s  waits for rise
    send  35s..70s  waits for lock
    next deadline: rise by 40s

  34s rise
    lock  39s..54s  ready
    send  39s..64s  waits for lock
    next deadline: lock by 54s


  """

test "a live replay goes on after typos, with its held step, and exits with 2" with scenarios {
  stdout = contact_until_rise + """
    41s send is held: lock must follow in this second

    41s lock
    41s send

    Finished at 41s, with every constraint met.

    """

  stderr = "timeline: standard input:3: there's no step named `lokc`\n"
    + "timeline: standard input:4: `4l` isn't a time such as 65s or 1m5s,"
    + " in whole seconds from 0 to 10^18\n"

  expect run_on(contact, "replay p.proc", input: "34 rise\n41 send\n42 lokc\n4l lock\n41 lock\n")
    == CommandResult { exit_code: 2, stdout, stderr }
}

test "a violation after a typo ends the replay, which exits with 2" with scenarios {
  stdout =
    contact_until_rise + "standard input:3: lock can't happen at 60s: its window closed at 54s\n"
  stderr = "timeline: standard input:2: there's no step named `lokc`\n"
  expect run_on(contact, "replay p.proc", input: "34 rise\n41 lokc\n60 lock\n61 send\n")
    == CommandResult { exit_code: 2, stdout, stderr }
}

test "a live replay goes on after a line for start or for a logged step" with scenarios {
  log = "0 start\n34 rise\n34 rise\n41 send\n42 send\n90 rise\n41 lock\n41 lock\n"
  stdout = contact_until_rise + """
    41s send is held: lock must follow in this second

    41s lock
    41s send

    Finished at 41s, with every constraint met.

    """

  stderr = """
    timeline: standard input:1: `start` already happened at 0s
    timeline: standard input:3: `rise` already happened at 34s
    timeline: standard input:5: `send` already happened at 41s
    timeline: standard input:6: `rise` already happened at 34s
    timeline: standard input:8: `lock` already happened at 41s

    """

  expect run_on(contact, "replay p.proc", input: log)
    == CommandResult { exit_code: 2, stdout, stderr }
}

test "a log file stops at a repeated line" with scenarios {
  stderr = "timeline: p.log:2: `rise` already happened at 34s\n"
  log = "34 rise\n34 rise\n41 lock\n45 send\n"
  expect run_on(contact, "replay p.proc --log p.log", log: log)
    == CommandResult { exit_code: 2, stdout: contact_until_rise, stderr }
}

// Returns a line of each kind that can't be understood.
fn garbled_lines(time: Int, step: Str) -> List<List<u8>> {
  lines: List<Text> = [
    "{time} {step}x",
    "{time}x {step}",
    "-1 {step}",
    "{time}",
    "{time} {step} now",
    "{time} {step} # A comment.\r{time} {step}",
    "{time} {step} # A comment.\u{2028}",
  ]

  lines.map(line => copy line.bytes) + [concat(["{time} {step} # ", [u8(0xff)]])]
}

// Returns the place of each blank line, until a violation ends the replay.
fn blanks_reached(source: Str, log: Str) -> List<Text> {
  var replay = Replay(plan_of(source), table_of(source)), places = List<Text>()
  for index, line in log.lines() {
    location = Location { file: "standard input", line: index + 1 }
    _ = replay.follow(line, location) catch Violation(_) { break }
    if line.is_empty() { places.push(location.text()) }
  }

  places
}

// The log's ties come in any order, and it may stop short or break the timing.
test "on standard input, a line that can't be understood acts as a blank one" (seed: u64)
    with scenarios {
  sample = model.tight(seed, 6)
  var rng = random.new(seed), so_far = Pass(sample)
  var typed = List<u8>(), blanked = ""
  loop {
    for _ in 0..1 + rng.below(2) {
      mistakes = garbled_lines(rng.below(9), model.step_name(rng.below(sample.step_count)))
      typed.extend(concat([mistakes[rng.below(mistakes.size)], "\n"]))
      blanked.add("\n")
    }

    (step, time) = rng.choice(so_far.right_lines(so_far.now + 4)) else break
    if rng.below(12) == 0 { break }
    so_far = so_far.after(step, time)
    line = "{if rng.below(12) == 0 { time + 1 } else { time }} {model.step_name(step)}\n"
    typed.extend(line)
    blanked.add(line)
  }

  outcome = run_on(sample.text(), "replay p.proc", input: typed)
  expect outcome.stdout == run_on(sample.text(), "replay p.proc", input: blanked).stdout
  expect outcome.exit_code == 2
  expect outcome.stderr.lines().map(line => Text(line.split_text(": ").list()[1]))
    == blanks_reached(sample.text(), blanked)
}

test "a typo is answered at once, and lost output still exits with 3" with scenarios {
  with_tool(() => {
    process = start_command("replay pass library")
    process.type_text("12 ries\n")
    expect becomes_true(1s, () => process.stderr().contains("there's no step named `ries`"))
    process.close_output()
    process.type_text(each("12 rise\n", "21 rise\n"))
    expect process.wait_for_exit(1m) == 3
  })
}

test "a log file stops at its first mistake" with scenarios {
  with_tool(() => {
    for mistake in garbled_lines(12, "rise") {
      write_file("log", concat([mistake, "\n12 rise\n", mistake]))
      outcome = run_command("replay pass library --log log")
      expect outcome.exit_code == 2
      expect outcome.stdout.ends_with("next deadline: rise by 20s\n\n")
      expect outcome.stderr.starts_with("timeline: log:1: ") and outcome.stderr.count("\n") == 1
    }
  })
}

// Each procedure includes the next twice, and the last has the given lines.
fn doubling(levels: Int, last: Str) -> Text {
  var source = ""
  for level in 0..levels {
    source.add("procedure p{level}\n  include p{level + 1} as a\n  include p{level + 1} as b\n")
  }

  "{source}procedure p{levels}\n{last}"
}

test "a short file that expands too far is refused" with scenarios {
  command = each("compile", "replay")
  expect run_on(doubling(11, "  step s\n"), "{command} p.proc")
    == bad_input("p.proc:1: procedure `p0` is too large: more than 2,000 steps")
  expect run_on(doubling(32, ""), "{command} p.proc")
    == bad_input("p.proc:1: procedure `p0` is too large: more than 10,000 inclusions")
}

const sweep_and_warm = """
  procedure p
    step sweep
    expect lock 2s..45s after sweep
    step warm
    sweep 10s..40s after start
    warm 5s..20s before lock
  """

test "a pass that isn't sure exits with 1, and takes the satellite at its worst" with scenarios {
  stdout = """
    p can't be guaranteed. These constraints form a cycle:

    line      says                             so                                adds  total
    p.proc:3  expect lock 2s..45s after sweep  lock may be 45s after sweep       +45s   +45s
    p.proc:6  warm 5s..20s before lock         warm is at most 20s before lock   -20s   +25s
    p.proc:6  warm 5s..20s before lock         lock is at least 5s after warm     +5s   +30s
    p.proc:3  expect lock 2s..45s after sweep  sweep may be only 2s before lock   -2s   +28s

    Together they put sweep at least 28s after itself.

    """

  expect run_on(sweep_and_warm, "compile p.proc") == CommandResult { exit_code: 1, stdout }
}

test "an expected step that could share its anchor's second exits with 2" with scenarios {
  source = """
    procedure p
      step sweep
      expect lock 2s..45s after sweep
      expect ack 0s..5s after lock
    """

  expect run_on(source, "compile p.proc") == bad_input(
    "p.proc:4: `0s..5s` can't be an expected step's range: give both ends, the first at least 1s"
  )
}

const sweep_and_send = """
  procedure p
    step sweep
    expect lock 2s..45s after sweep
    step send
    sweep 10s..40s after start
    send 1s..30s after lock
    send ..70s after start
  """

test "the table leaves out the times that need luck" with scenarios {
  stdout = """
    p: 3 steps, 2 gaps kept

    step   window    gaps
    sweep  10s..24s
    lock   12s..69s  2s..45s after sweep  (expected)
    send   13s..70s  1s..30s after lock   (waits)

    """

  expect run_on(sweep_and_send, "compile p.proc") == CommandResult { stdout }
}

test "an expected step's own gap is always shown, even if its anchor is start" with scenarios {
  source = """
    procedure contact
      expect rise 30s..40s after start
      include dump as science
      science.begin 5s..45s after rise
      science.stop ..4m after rise
    procedure dump
      step begin
      expect stop 3m..3m40s after begin
    """

  stdout = """
    contact: 3 steps, 3 gaps kept

    step           window      gaps
    rise           30s..40s    30s..40s after start            (expected)
    science.begin  35s..60s    5s..20s after rise              (waits)
    science.stop   215s..280s  180s..220s after science.begin  (expected)

    """

  expect run_on(source, "compile p.proc") == CommandResult { stdout }
}

test "a late step puts the pass at risk, and an early lock makes it sure again" with scenarios {
  stdout = """
    0s start
      sweep  10s..24s  ready
      lock   12s..69s  waits for sweep
      send   13s..70s  waits for lock
      next deadline: sweep by 24s

    30s sweep
      lock  32s..69s  expected
      send  33s..70s  waits for lock
      next deadline: lock by 69s
      at risk: finishing depends on the satellite

    38s lock
      send  39s..68s  ready
      next deadline: send by 68s

    45s send

    Finished at 45s, with every constraint met.

    """

  expect run_on(sweep_and_send, "replay p.proc", input: "30 sweep\n38 lock\n45 send\n")
    == CommandResult { stdout }
}

test "a step that holds off is ready from later, until the satellite has acted" with scenarios {
  source = """
    procedure p
      step sweep
      expect lock 2s..45s after sweep
      step record
      sweep 10s..20s after start
      record 5s.. after sweep
      record -20s..5s after lock
    """

  stdout = """
    0s start
      sweep   10s..20s  ready
      lock    12s..65s  waits for sweep
      record  15s..70s  waits for sweep
      next deadline: sweep by 20s

    10s sweep
      lock    12s..55s  expected
      record  15s..60s  ready from 35s
      next deadline: lock by 55s

    18s lock
      record  18s..23s  ready
      next deadline: record by 23s

    18s record

    Finished at 18s, with every constraint met.

    """

  expect run_on(source, "replay p.proc", input: "10 sweep\n18 lock\n18 record\n")
    == CommandResult { stdout }
}

test "a step that's written before an expected one is due by that one's first second"
    with scenarios {
  source = """
    procedure p
      step sweep
      expect lock 2s..45s after sweep
      step record
      sweep 10s..20s after start
      record 0s.. before lock
    """

  stdout = """
    0s start
      record  0s..22s   ready
      sweep   10s..20s  ready
      lock    12s..65s  waits for sweep, record
      next deadline: sweep by 20s

    10s sweep
      record  10s..12s  ready
      lock    12s..55s  waits for record
      next deadline: record by 12s

    11s record
      lock  12s..55s  expected
      next deadline: lock by 55s

    standard input:3: lock can't happen at 56s: its window closed at 55s

    """

  expect run_on(source, "replay p.proc", input: "10 sweep\n11 record\n56 lock\n")
    == CommandResult { exit_code: 1, stdout }
}

test "replay runs a procedure that can't be guaranteed" with scenarios {
  stdout = """
    0s start
      warm   0s..80s   ready
      sweep  10s..40s  ready
      lock   12s..85s  waits for sweep, warm
      next deadline: sweep by 40s
      at risk: finishing depends on the satellite

    10s sweep
      warm  10s..50s  ready
      lock  15s..55s  waits for warm
      next deadline: warm by 50s
      at risk: finishing depends on the satellite

    20s warm
      lock  25s..40s  expected
      next deadline: lock by 40s
      at risk: finishing depends on the satellite

    30s lock

    Finished at 30s, with every constraint met.

    """

  expect run_on(sweep_and_warm, "replay p.proc", input: "10 sweep\n20 warm\n30 lock\n")
    == CommandResult { stdout }
}

test "with --start, a table's windows are clock times" with scenarios {
  source = """
    procedure contact
      step rise
      include dump as science
      step set
      step report
      rise 30s..40s after start
      science.begin 5s..45s after rise
      science.stop ..4m after rise
      set 5m after start
      report 10s.. after set
    procedure dump
      step begin
      step stop
      stop 3m.. after begin
    """

  stdout = """
    contact: 5 steps, 3 gaps kept

    step           window              gaps
    rise           09:59:15..09:59:25
    science.begin  09:59:20..10:00:10  5s..45s after rise          (waits)
    science.stop   10:02:20..10:03:25  ..240s after rise
                                       180s.. after science.begin  (waits)
    set            10:03:45
    report         10:03:55..

    """

  expect run_on(source, "compile p.proc --start 09:58:45") == CommandResult { stdout }
}

const rise_and_lock = """
  procedure p
    expect rise 10s..20s after start
    expect lock 2s..45s after rise
    step record
    record 5s.. after rise
    record -20s..5s after lock
  """

test "with --start, gaps stay in seconds, even those after start" with scenarios {
  stdout = """
    p: 3 steps, 5 gaps kept

    step    window              gaps
    rise    14:02:10..14:02:20  10s..20s after start  (expected)
    lock    14:02:12..14:03:05  2s..45s after rise    (expected)
    record  14:02:15..14:03:10  5s.. after rise       (waits)
                                -20s..5s after lock
                                25s.. after rise      (unless lock is done)

    """

  expect run_on(rise_and_lock, "compile p.proc --start 14:02:00") == CommandResult { stdout }
}

test "with --start, a cycle doesn't change" with scenarios {
  source = """
    procedure p
      step rise
      step send
      rise 30s..40s after start
      send 5s..20s after rise
      send ..32s after start
    """

  stdout = """
    p can't be carried out. These constraints form a cycle:

    line      says                       so                                adds  total
    p.proc:4  rise 30s..40s after start  rise is at least 30s after start  +30s   +30s
    p.proc:5  send 5s..20s after rise    send is at least 5s after rise     +5s   +35s
    p.proc:6  send ..32s after start     start is at most 32s before send  -32s    +3s

    Together they put start at least 3s after itself.

    """

  expect run_on(source, "compile p.proc --start 14:02:00") == CommandResult { exit_code: 1, stdout }
}

test "a start that isn't a clock time is quoted, and exits with 2" with scenarios {
  start = each("24:00:00", "4:02:00", "14:02", "30s", "-1")
  command = each("compile", "replay")
  with_tool(() => {
    expect run_command("{command} pass library --start {start}") == bad_input(
      "--start: `{start}` isn't a clock time such as 14:02:30, from 00:00:00 to 23:59:59"
    )
  })
}

test "with --start, a log may mix clock times and seconds" with scenarios {
  log = "06:59:55 rise\n23s lock\n07:00:06 record\n"
  stdout = """
    06:59:40 start
      rise    06:59:50..07:00:00  expected
      lock    06:59:52..07:00:45  waits for rise
      record  06:59:55..07:00:50  waits for rise
      next deadline: rise by 07:00:00

    06:59:55 rise
      lock    06:59:57..07:00:40  expected
      record  07:00:00..07:00:45  ready from 07:00:20
      next deadline: lock by 07:00:40

    07:00:03 lock
      record  07:00:03..07:00:08  ready
      next deadline: record by 07:00:08

    07:00:06 record

    Finished at 07:00:06, with every constraint met.

    """

  expect run_on(rise_and_lock, "replay p.proc --start 06:59:40", input: log)
    == CommandResult { stdout }
}

test "with --start, held steps and violations have clock times" with scenarios {
  source = """
    procedure p
      step rise
      step send
      step stop
      rise 30s..40s after start
      send 0s..20s after rise
      stop 1m..2m after send
    """

  log = "14:02:34 send\n14:02:34 rise\n14:04:35 stop\n"
  stdout = """
    14:02:00 start
      rise  14:02:30..14:02:40  ready
      send  14:02:30..14:03:00  waits for rise
      stop  14:03:30..14:05:00  waits for send
      next deadline: rise by 14:02:40

    14:02:34 send is held: rise must follow in this second

    14:02:34 rise
    14:02:34 send
      stop  14:03:34..14:04:34  ready
      next deadline: stop by 14:04:34

    standard input:3: stop can't happen at 14:04:35: its window closed at 14:04:34

    """

  expect run_on(source, "replay p.proc --start 14:02:00", input: log)
    == CommandResult { exit_code: 1, stdout }
}

const rise_and_send = """
  procedure p
    step rise
    step send
    rise 30s..40s after start
    send 5s..20s after rise
  """

test "a clock time that's malformed or before the start is a mistake" with scenarios {
  log = "14:01:50 rise\n14:02:34 rise\n14:02:61 send\n14:02:45 send\n"
  stdout = """
    14:02:00 start
      rise  14:02:30..14:02:40  ready
      send  14:02:35..14:03:00  waits for rise
      next deadline: rise by 14:02:40

    14:02:34 rise
      send  14:02:39..14:02:54  ready
      next deadline: send by 14:02:54

    14:02:45 send

    Finished at 14:02:45, with every constraint met.

    """

  stderr = "timeline: standard input:1: `14:01:50` is 10s before the start, which was at 14:02:00:"
    + " a later time can be logged in seconds\n"
    + "timeline: standard input:3: `14:02:61` isn't a clock time such as 14:02:30,"
    + " from 00:00:00 to 23:59:59\n"

  expect run_on(rise_and_send, "replay p.proc --start 14:02:00", input: log)
    == CommandResult { exit_code: 2, stdout, stderr }
}

test "a log file stops at a clock time that's a mistake" with scenarios {
  time = each("14:01:59", "14:2:34")
  log = "{time} rise\n14:02:34 rise\n"
  outcome = run_on(rise_and_send, "replay p.proc --log p.log --start 14:02:00", log: log)
  expect outcome.exit_code == 2
  expect outcome.stdout.ends_with("next deadline: rise by 14:02:40\n\n")
  expect outcome.stderr.starts_with("timeline: p.log:1: `{time}` is")
}

test "a clock time is taken in a long sure window" with scenarios {
  source = "procedure p\nstep a\nexpect e 1s..600m after a\ne ..1500m after start"
  outcome = run_on(source, "replay p.proc --start 14:00:00", input: "04:00:00 a\n")
  expect outcome.exit_code == 0
  expect outcome == run_on(source, "replay p.proc --start 14:00:00", input: "840m a\n")
}

test "a clock time is taken in a long sure window, later in a pass" with scenarios {
  source = """
    procedure p
      step z
      step a
      a 1s.. after z
      expect e 1s..600m after a
      e ..1500m after z
    """

  stdout = """
    14:00:00 start
      z  14:00:00..  ready
      a  14:00:01..  waits for z
      e  14:00:02..  waits for a

    02:00:00 z
      a  02:00:01..17:00:00     ready
      e  02:00:02..03:00:00+1d  waits for a
      next deadline: a by 17:00:00

    16:00:00 a
      e  16:00:01..02:00:00  expected
      next deadline: e by 02:00:00

    01:00:00 e

    Finished at 01:00:00, with every constraint met.

    """

  expect run_on(source, "replay p.proc --start 14:00:00", input: "720m z\n16:00:00 a\n01:00:00 e\n")
    == CommandResult { stdout }
}

test "a clock time is taken before a deadline that's over a day away" with scenarios {
  stdout = """
    01:00:00 start
      a  01:00:00..02:00:00+1d  ready
      next deadline: a by 02:00:00+1d

    14:00:00 a

    Finished at 14:00:00, with every constraint met.

    """

  source = "procedure p\n  step a\n  a 0s..1500m after start\n"
  expect run_on(source, "replay p.proc --start 01:00:00", input: "14:00:00 a\n")
    == CommandResult { stdout }
}

test "with no deadline, a clock time that's over 12 hours off is to be logged in seconds"
    with scenarios {
  source = "procedure p\nstep rise\nstep set\nrise 30s..40s after start\nset 60s.. after rise\n"
  log = "01:00:34 rise\n14:00:00 set\n780m set\n"
  stdout = """
    01:00:00 start
      rise  01:00:30..01:00:40  ready
      set   01:01:30..          waits for rise
      next deadline: rise by 01:00:40

    01:00:34 rise
      set  01:01:34..  ready

    14:00:00 set

    Finished at 14:00:00, with every constraint met.

    """

  stderr = "timeline: standard input:2: `14:00:00` is 39600s before the start,"
    + " which was at 01:00:00: a later time can be logged in seconds\n"

  expect run_on(source, "replay p.proc --start 01:00:00", input: log)
    == CommandResult { exit_code: 2, stdout, stderr }
}

test "without --start, a clock time in a log is a mistake" with scenarios {
  stdout = """
    0s start
      rise  30s..40s  ready
      send  35s..60s  waits for rise
      next deadline: rise by 40s


    """

  stderr = "timeline: p.log:1: `14:02:34` isn't a time such as 65s or 1m5s,"
    + " in whole seconds from 0 to 10^18\n"

  log = "14:02:34 rise\n"
  expect run_on(rise_and_send, "replay p.proc --log p.log", log: log)
    == CommandResult { exit_code: 2, stdout, stderr }
}

test "a bare number opposite minutes is a mistake, and other ranges stay" with scenarios {
  source = """
    procedure p
      step a
      step b
      step c
      step d
      a 30..40s after start
      b 1s..2m after a
      c 0..2m after b
      d 30..40 after c
    """

  stdout = """
    p: 4 steps, 3 gaps kept

    step  window     gaps
    a     30s..40s
    b     31s..160s  1s..120s after a  (waits)
    c     31s..280s  0s..120s after b  (waits)
    d     61s..320s  30s..40s after c  (waits)

    """

  expect run_on(source, "compile p.proc") == CommandResult { stdout }
  expect run_on("procedure p\n  step a\n  step b\n  b 1..2m after a\n", "compile p.proc")
    == bad_input("p.proc:4: `1..2m` has minutes at one end, so give the other a unit: s or m")
}
