// A mistake in a log ends the replay of a file, but not one on standard input.
import random
import server/scenarios { CommandResult, run_command, write_file }
import /src/helpers { plan_of, table_of }
import /src/main { run_on, with_tool }
import /src/model { Pass }
import /src/replay { Replay, Violation }
import /src/source { Location }

const contact = """
  procedure contact
    step rise
    step lock
    step send
    rise 30s..40s after start
    lock 5s..20s after rise
    send 0s..10s after lock
  """

const contact_until_rise = """
  0s start
    rise  30s..40s  ready
    lock  35s..60s  waits for rise
    send  35s..70s  waits for lock
    next deadline: rise by 40s

  34s rise
    lock  39s..54s  ready
    send  39s..64s  waits for lock
    next deadline: lock by 54s


  """

test "a live replay goes on after typos, with its held step, and exits with 2" with scenarios {
  stdout = contact_until_rise + """
    41s send is held: lock must follow in this second

    41s lock
    41s send

    Finished at 41s, with every constraint met.

    """

  stderr = "timeline: standard input:3: there's no step named `lokc`\n"
    + "timeline: standard input:4: `4l` isn't a time such as 65s or 1m5s,"
    + " in whole seconds from 0 to 10^18\n"

  expect run_on(contact, "replay p.proc", input: "34 rise\n41 send\n42 lokc\n4l lock\n41 lock\n")
    == CommandResult { exit_code: 2, stdout, stderr }
}

test "a violation after a typo ends the replay, which exits with 2" with scenarios {
  stdout =
    contact_until_rise + "standard input:3: lock can't happen at 60s: its window closed at 54s\n"
  stderr = "timeline: standard input:2: there's no step named `lokc`\n"
  expect run_on(contact, "replay p.proc", input: "34 rise\n41 lokc\n60 lock\n61 send\n")
    == CommandResult { exit_code: 2, stdout, stderr }
}

test "a live replay goes on after a line for start or for a logged step" with scenarios {
  log = "0 start\n34 rise\n34 rise\n41 send\n42 send\n90 rise\n41 lock\n41 lock\n"
  stdout = contact_until_rise + """
    41s send is held: lock must follow in this second

    41s lock
    41s send

    Finished at 41s, with every constraint met.

    """

  stderr = """
    timeline: standard input:1: `start` already happened at 0s
    timeline: standard input:3: `rise` already happened at 34s
    timeline: standard input:5: `send` already happened at 41s
    timeline: standard input:6: `rise` already happened at 34s
    timeline: standard input:8: `lock` already happened at 41s

    """

  expect run_on(contact, "replay p.proc", input: log)
    == CommandResult { exit_code: 2, stdout, stderr }
}

test "a log file stops at a repeated line" with scenarios {
  stderr = "timeline: p.log:2: `rise` already happened at 34s\n"
  log = "34 rise\n34 rise\n41 lock\n45 send\n"
  expect run_on(contact, "replay p.proc --log p.log", log: log)
    == CommandResult { exit_code: 2, stdout: contact_until_rise, stderr }
}

// Returns a line of each kind that can't be understood.
fn garbled_lines(time: Int, step: Str) -> List<List<u8>> {
  lines: List<Text> = [
    "{time} {step}x",
    "{time}x {step}",
    "-1 {step}",
    "{time}",
    "{time} {step} now",
    "{time} {step} # A comment.\r{time} {step}",
    "{time} {step} # A comment.\u{2028}",
  ]

  lines.map(line => copy line.bytes) + [concat(["{time} {step} # ", [u8(0xff)]])]
}

// Returns the place of each blank line, until a violation ends the replay.
fn blanks_reached(source: Str, log: Str) -> List<Text> {
  var replay = Replay(plan_of(source), table_of(source)), places = List<Text>()
  for index, line in log.lines() {
    location = Location { file: "standard input", line: index + 1 }
    _ = replay.follow(line, location) catch Violation(_) { break }
    if line.is_empty() { places.push(location.text()) }
  }

  places
}

// The log's ties come in any order, and it may stop short or break the timing.
test "on standard input, a line that can't be understood acts as a blank one" (seed: u64)
    with scenarios {
  sample = model.tight(seed, 6)
  var rng = random.new(seed), so_far = Pass(sample)
  var typed = List<u8>(), blanked = ""
  loop {
    for _ in 0..1 + rng.below(2) {
      mistakes = garbled_lines(rng.below(9), model.step_name(rng.below(sample.step_count)))
      typed.extend(concat([mistakes[rng.below(mistakes.size)], "\n"]))
      blanked.add("\n")
    }

    (step, time) = rng.choice(so_far.right_lines(so_far.now + 4)) else break
    if rng.below(12) == 0 { break }
    so_far = so_far.after(step, time)
    line = "{if rng.below(12) == 0 { time + 1 } else { time }} {model.step_name(step)}\n"
    typed.extend(line)
    blanked.add(line)
  }

  outcome = run_on(sample.text(), "replay p.proc", input: typed)
  expect outcome.stdout == run_on(sample.text(), "replay p.proc", input: blanked).stdout
  expect outcome.exit_code == 2
  expect outcome.stderr.lines().map(line => Text(line.split_text(": ").list()[1]))
    == blanks_reached(sample.text(), blanked)
}

test "a log file stops at its first mistake" with scenarios {
  with_tool(() => {
    for mistake in garbled_lines(12, "rise") {
      write_file("log", concat([mistake, "\n12 rise\n", mistake]))
      outcome = run_command("replay pass library --log log")
      expect outcome.exit_code == 2
      expect outcome.stdout.ends_with("next deadline: rise by 20s\n\n")
      expect outcome.stderr.starts_with("timeline: log:1: ") and outcome.stderr.count("\n") == 1
    }
  })
}

const rise_and_send = """
  procedure p
    step rise
    step send
    rise 30s..40s after start
    send 5s..20s after rise
  """

test "a clock time that's malformed or before the start is a mistake" with scenarios {
  log = "14:01:50 rise\n14:02:34 rise\n14:02:61 send\n14:02:45 send\n"
  stdout = """
    14:02:00 start
      rise  14:02:30..14:02:40  ready
      send  14:02:35..14:03:00  waits for rise
      next deadline: rise by 14:02:40

    14:02:34 rise
      send  14:02:39..14:02:54  ready
      next deadline: send by 14:02:54

    14:02:45 send

    Finished at 14:02:45, with every constraint met.

    """

  stderr = "timeline: standard input:1: `14:01:50` is 10s before the start, which was at 14:02:00:"
    + " a later time can be logged in seconds\n"
    + "timeline: standard input:3: `14:02:61` isn't a clock time such as 14:02:30,"
    + " from 00:00:00 to 23:59:59\n"

  expect run_on(rise_and_send, "replay p.proc --start 14:02:00", input: log)
    == CommandResult { exit_code: 2, stdout, stderr }
}

test "a log file stops at a clock time that's a mistake" with scenarios {
  time = each("14:01:59", "14:2:34")
  log = "{time} rise\n14:02:34 rise\n"
  outcome = run_on(rise_and_send, "replay p.proc --log p.log --start 14:02:00", log: log)
  expect outcome.exit_code == 2
  expect outcome.stdout.ends_with("next deadline: rise by 14:02:40\n\n")
  expect outcome.stderr.starts_with("timeline: p.log:1: `{time}` is")
}

test "without --start, a clock time in a log is a mistake" with scenarios {
  stdout = """
    0s start
      rise  30s..40s  ready
      send  35s..60s  waits for rise
      next deadline: rise by 40s


    """

  stderr = "timeline: p.log:1: `14:02:34` isn't a time such as 65s or 1m5s,"
    + " in whole seconds from 0 to 10^18\n"

  log = "14:02:34 rise\n"
  expect run_on(rise_and_send, "replay p.proc --log p.log", log: log)
    == CommandResult { exit_code: 2, stdout, stderr }
}
