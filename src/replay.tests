import random
import ./game { Game }
import ./helpers { plan_of, sweep, table_of }
import ./model { Pass }
import ./printed_screen { PrintedRow, PrintedScreen, PrintedWindow }
import ./seconds

const procedure = """
  procedure p
    step rise
    step lock
    step beacon
    step set
    rise 10..20 after start
    lock 5..30 after rise
    beacon ..1m after start
    set 100.. after start
  """

fn begun(text: Str) -> Replay { Replay(plan_of(text), table_of(text)) }

fn begun_at(start_time: Int, text: Str) -> Replay {
  Replay(plan_of(text), table_of(text), Notation { start: start_time })
}

fn log_line(step: Size, time: Int) -> Text { "{time} {model.step_name(step)}" }

fn Replay.enter(edit self, line: Str) -> Text { @follow(line, Location { file: "log", line: 1 }) }

type Verdict = accepted | mistake | violation
data Answer { verdict: Verdict, text: Text }

// Like `enter`, but for a line that may be refused.
fn Replay.answer(edit self, line: Str) -> Answer {
  text = @enter(line) catch e {
    return match e {
      Mistake(mistake) => Answer { verdict: :mistake, text: "mistake: {mistake.message}" }
      Violation(violation) => Answer { verdict: :violation, text: violation.report }
    }
  }

  Answer { verdict: :accepted, text }
}

// Returns why the log was stopped, or else its closing line.
fn ending(log: Str) -> Text {
  var replay = begun(procedure)
  for line in log.lines() {
    answer = replay.answer(line)
    if answer.verdict != :accepted { return answer.text.trim_prefix("log:1: ").trim() }
  }

  replay.closing().trim()
}

test "each line narrows the windows" {
  var replay = begun(procedure)
  expect replay.opening() == """
    0s start
      beacon  0s..60s   ready
      rise    10s..20s  ready
      lock    15s..50s  waits for rise
      set     100s..    waits for rise
      next deadline: rise by 20s


    """

  expect replay.enter("  # Nothing yet.") == ""
  expect replay.enter("12s rise  # A little late.") == """
    12s rise
      beacon  12s..60s  ready
      lock    17s..42s  ready
      set     100s..    waits for lock
      next deadline: lock by 42s


    """
}

test "a log may finish or stop short" {
  expect ending("10 rise\n15 lock\n1m beacon\n1000000000000000000 set")
    == "Finished at 1000000000000000000s, with every constraint met."
  expect ending("20 rise") == "The log ends with 3 steps to go."
}

test "a violation says what was broken" {
  expect ending("9 rise") == "rise can't happen at 9s: its window opens at 10s"
  expect ending("21 rise") == "rise can't happen at 21s: its window closed at 20s"
  expect ending("21 beacon") == "beacon can't happen at 21s: rise was due by 20s"
  expect ending("15 lock") == "lock can't happen at 15s: it waits for rise"
  expect ending("12 rise\n3 beacon") == "beacon can't happen at 3s: the log has already reached 12s"
}

test "a line that can't be understood is a mistake" {
  expect ending("12 fall") == "mistake: there's no step named `fall`"
  expect ending("12 rise\n13 rise") == "mistake: `rise` already happened at 12s"
  expect ending(each("rise", "12 rise now")).starts_with("mistake: expected a time and a step")
  expect ending(each("-1", "1.5", "1000000000000000001") + " rise").contains("isn't a time")
}

const tied = "procedure p\nstep a\nstep b\nb 0..9 after a\nb ..6 after start"

test "a step that's logged ahead of its turn is held for the rest of that second" {
  var replay = begun(tied)
  expect replay.enter("5 b") == "5s b is held: a must follow in this second\n\n"

  expect replay.closing() fails Violation {
    report: "log:1: b can't happen at 5s: it waits for a\n",
  }

  expect replay.enter(each("4 a", "6 a")) fails Violation {
    report: "log:1: b can't happen at 5s: it waits for a\n",
  }

  expect replay.enter("5 a").lines().filter(line => line.starts_with("5s")) == ["5s a", "5s b"]
  expect replay.closing().starts_with("Finished")
}

test "a step isn't held if nothing later in that second could make it right" {
  var replay = begun(tied + "\nb 3.. after start")
  expect replay.enter("50 b") fails Violation {
    report: "log:1: b can't happen at 50s: its window closed at 6s\n",
  }

  expect replay.enter("2 b") fails Violation {
    report: "log:1: b can't happen at 2s: its window opens at 3s\n",
  }

  expect replay.enter("5 b").contains("is held")
  expect replay.enter("5 b") fails Mistake { message: "`b` already happened at 5s", .. }

  replay = begun(tied + "\nstep c\na 1.. after c")
  expect replay.enter("5 b") fails Violation {
    report: "log:1: b can't happen at 5s: it waits for c\n",
  }
}

fn finishes(sample: model.Sample, schedule: [Int], order: [Int]) -> Bool {
  var replay = begun(sample.text())
  {
    for step in order { _ = replay.enter("{schedule[step]} {model.step_name(step)}") }
    replay.closing().starts_with("Finished")
  } catch Violation(_) {
    false
  }
}

test "a whole log is accepted just when it's valid, whatever the order of its ties" (seed: u64) {
  sample = model.small(seed)
  var rng = random.new(seed), order = List.filled_by(sample.step_count - 1, index => index + 1)
  var schedule = rng.choice(sample.schedules()) else panic("the sample is possible")
  for _ in 0..6 {
    rng.shuffle(edit order)
    order.sort_by(step => schedule[step])
    expect finishes(sample, schedule, order) == sample.is_valid(schedule)
    schedule[1 + rng.below(order.size)] = rng.below(7)
  }
}

// The operator sees only what's printed.
test "an operator who does any ready step in its window always finishes validly" (seed: u64) {
  sample = model.possible(seed, 12, 10)
  var replay = begun(sample.text()), rng = random.new(seed)
  var screen = PrintedScreen(replay.opening()), schedule = List.filled(sample.step_count, 0)
  for _ in 1..sample.step_count {
    ready = screen.rows.filter(row => row.status == "ready")
    PrintedRow { name, window, .. } = rng.choice(ready) else panic("nothing is ready")
    last = screen.deadline?.time else (window.earliest + 9)
    time = window.earliest + rng.below(last - window.earliest + 1)
    expect time <= (window.latest else time)

    schedule[model.step_number(name)] = time
    screen = PrintedScreen(replay.enter("{time} {name}"))
  }

  expect replay.closing().starts_with("Finished")
  expect sample.is_valid(schedule)
}

// No deadline in a sample comes near 9,999s, so a step that can use that second has none.
fn usable_window(pass: Pass, step: Size) -> PrintedWindow {
  var first = 0
  while not pass.can_use(step, first) { first += 1 }
  if pass.can_use(step, 9999) { return PrintedWindow { earliest: first } }

  var last = first
  while pass.can_use(step, last + 1) { last += 1 }
  PrintedWindow { earliest: first, latest: last }
}

// Checks that the screen has just those windows, with the first to close as its deadline, and no
// warning. Returns the steps that are due then.
fn check_windows(screen: PrintedScreen, windows: Map<Size, PrintedWindow>) -> List<Size> {
  expect screen.rows.map(row => model.step_number(row.name)).sorted() == windows.keys()
  for row in screen.rows { expect row.window == windows[model.step_number(row.name)] }
  expect not screen.is_at_risk

  expect screen.deadline?.time == windows.filter_map((_, window) => window.latest).min()
  deadline = screen.deadline else return []
  due = windows.keys().filter(step => windows[step].latest == deadline.time)
  expect due.any(step => model.step_name(step) == deadline.name)
  due
}

fn check_status(row: PrintedRow, pass: Pass) {
  step = model.step_number(row.name)
  if pass.moves(row.window.earliest).any(move => move.0 == step) {
    expect row.status == "ready"
    return
  }

  expect row.status.starts_with("waits for ")
  for other in asked_for(row.status) {
    expect pass.pending.has(other)
    expect pass.sample.has_to_follow(step, other) or pass.finishes.has_to_follow(step, other)
  }
}

fn check_screen(screen: PrintedScreen, pass: Pass, done: [Size]) {
  expect screen.headings == done.map(step => "{pass.now}s {model.step_name(step)}")
  _ = check_windows(screen, Map.of(pass.pending, step => (step, usable_window(pass, step))))
  for row in screen.rows { check_status(row, pass) }
}

test "each screen has exactly the usable windows, the ready steps and the next deadline" (
  seed: u64,
) {
  sample = each(model.possible(seed, 8, 8), model.tight(seed, 8))
  var replay = begun(sample.text()), pass = Pass(sample), rng = random.new(seed)
  check_screen(PrintedScreen(replay.opening()), pass, [start])
  while not pass.pending.is_empty() {
    (step, time) = rng.choice(pass.moves(pass.now + 9)) else panic("the pass is stuck")
    pass = pass.after(step, time)
    check_screen(PrintedScreen(replay.enter(log_line(step, time))), pass, [step])
  }
}

// Tries every line, and goes on with one that was accepted, which may be ahead of its turn.
test "a replay stops at just the first line that leaves no valid finish" (seed: u64) {
  sample = each(model.possible(seed, 6, 4), model.tight(seed, 6))
  var replay = begun(sample.text()), pass = Pass(sample), rng = random.new(seed)
  while not pass.pending.is_empty() {
    var lines = List<(Size, Int)>()
    for step in 0..sample.step_count {
      for time in max(pass.now - 1, 0)..=pass.now + 5 {
        var trial = copy replay
        verdict = trial.answer(log_line(step, time)).verdict
        if not pass.pending.has(step) {
          expect verdict == :mistake
        } else if pass.after(step, time).finishes.is_possible() {
          expect verdict == :accepted
          lines.push((step, time))
        } else {
          expect verdict == :violation
        }
      }
    }

    (step, time) = rng.choice(lines) else panic("the pass is stuck")
    _ = replay.enter(log_line(step, time))
    pass = pass.after(step, time)
  }

  expect replay.closing().starts_with("Finished")
}

const tied_chain = "procedure p\nstep a\nstep b\nstep c\nb 0..9 after a\nc 0..9 after b"

test "a step that waits for a held one is told what's really missing" {
  var replay = begun(tied_chain)
  _ = replay.enter("5 b")
  expect replay.enter("5 c") == "5s c is held: a must follow in this second\n\n"

  replay = begun(tied_chain)
  for line in ["5 c", "5 b"] { _ = replay.enter(line) }
  expect replay.closing() fails Violation {
    report: "log:1: c can't happen at 5s: it waits for a\n",
  }
}

// Returns the steps that any line of the text says are awaited.
fn asked_for(text: Str) -> List<Size> {
  text.lines().flat_map(line => {
    names = line.cut_text("waits for ").1 else line.cut_text("is held: ").1 else ""
    names.cut_text(" must").0.words().map(name => model.step_number(name.trim_suffix(",")))
  })
}

fn samples_with_ties(edit rng: random.Rng) -> List<model.Sample> {
  var samples = List<model.Sample>()
  for span in 0..=3 {
    seed = u64(rng.below(1 << 32))
    samples.append([model.possible(seed, 6, span), model.tight(seed, 6)])
  }

  samples
}

test "whatever has been logged, replay only asks for steps that haven't" (seed: u64) {
  var rng = random.new(seed)
  for sample in samples_with_ties(edit rng) {
    var replay = begun(sample.text()), pass = Pass(sample)
    while not pass.pending.is_empty() {
      (step, time) = rng.choice(pass.right_lines(pass.now + 4)) else panic("the pass is stuck")
      pass = pass.after(step, time)
      var said = replay.enter(log_line(step, time))

      // Whatever comes next may be refused, and so may the end of the log.
      said.add(replay.closing() catch e { e.report })
      expect asked_for(said).all(other => pass.pending.has(other))
      for next in pass.pending {
        var trial = copy replay
        answer = trial.answer(log_line(next, time))
        if answer.verdict == :accepted { continue }
        expect answer.verdict == :violation
        expect asked_for(answer.text).all(other => pass.pending.has(other))
      }
    }
  }
}

test "a held step narrows the windows, as any logged step does" {
  var replay = begun("""
    procedure p
      step lock
      step transmit
      step beacon
      step stop
      lock 0..60 after start
      transmit 0..10 after lock
      stop 20..30 after transmit
    """)

  _ = replay.enter("5 transmit")
  expect replay.enter("5 beacon") == """
    5s beacon
      lock  5s        ready
      stop  25s..35s  waits for lock
      next deadline: lock by 5s


    """
}

// A line that's held gets no screen. One that releases others has a heading for each of them.
test "a screen takes in every line so far, in whatever order the ties came" (seed: u64) {
  var rng = random.new(seed)
  for sample in samples_with_ties(edit rng) {
    var replay = begun(sample.text()), pass = Pass(sample), headed = List<Size>()
    while not pass.pending.is_empty() {
      (step, time) = rng.choice(pass.right_lines(pass.now + 4)) else panic("the pass is stuck")
      pass = pass.after(step, time)
      answer = replay.enter(log_line(step, time))
      if answer.contains("is held") { continue }

      screen = PrintedScreen(answer)
      done = screen.headings.map(line => model.step_number(line.trim_prefix("{time}s ")))
      expect not done.is_empty()
      check_screen(screen, pass, done)
      headed.append(done)
    }

    expect headed.sorted() == Pass(sample).pending
  }
}

const at_risk = "  at risk: finishing depends on the satellite\n"

fn sure_window(finishes: [List<Int>], step: Size) -> PrintedWindow {
  times = finishes.map(finish => finish[step])
  PrintedWindow { earliest: times.min() else panic("the pass is sure"), latest: times.max() }
}

fn check_sure_screen(screen: PrintedScreen, whole: Game, times: [Int?], finishes: [List<Int>]) {
  pending = game.pending_steps(times)
  moves = whole.moves(finishes, times)
  due = check_windows(screen, Map.of(pending, step => (step, sure_window(finishes, step))))
  for row in screen.rows {
    step = model.step_number(row.name)
    awaited = pending.filter(other => {
      whole.sample.is_written_later(step, other)
        or finishes.all(finish => finish[step] > finish[other])
    })

    if awaited.is_empty() and moves.first_where(move => move.0 == step) is some((_, first)) {
      ready = if row.window.earliest == first { "ready" } else { "ready from {first}s" }
      expect row.status == if whole.is_expected(step) { "expected" } else { ready }
    } else {
      named = asked_for(row.status)
      expect not named.is_empty()
      expect named.all(other => other != step and (awaited.has(other) or due.has(other)))
    }
  }
}

// Any line that leaves a valid finish may come, so ties are in any order, and risks come and go.
test "a screen shows just the sure finishes, or is a plain one that says it's at risk" (seed: u64) {
  var rng = random.new(seed)
  for whole in game.several(seed, 5) {
    var replay = begun(whole.text()), plain = begun(whole.sample.text())
    var pass = Pass(whole.sample), times = whole.outset()
    var screen = replay.opening(), plain_screen = plain.opening()
    loop {
      finishes = whole.sure_finishes(times, pass.now)
      if plain_screen.contains("is held") {
        expect screen == plain_screen
      } else if finishes.is_empty() {
        expect screen.replace("expected", "ready")
          == plain_screen.trim_suffix("\n") + at_risk + "\n"
      } else {
        check_sure_screen(PrintedScreen(screen), whole, times, finishes)
      }

      (step, time) = rng.choice(pass.right_lines(game.last_second)) else break
      pass = pass.after(step, time)
      times[step] = time
      screen = replay.answer(log_line(step, time)).text
      plain_screen = plain.answer(log_line(step, time)).text
    }

    expect replay.closing().starts_with("Finished")
  }
}

test "lines are accepted, held and refused as if each expect were a step and a gap" (seed: u64) {
  var rng = random.new(seed)
  whole = Game(edit rng)
  var replay = begun(whole.text()), plain = begun(whole.sample.text()), pass = Pass(whole.sample)
  while rng.choice(pass.right_lines(game.last_second)) is some((next, next_time)) {
    for step in 0..whole.sample.step_count {
      for time in 0..=game.last_second + 1 {
        var trial = copy replay, plain_trial = copy plain
        said = trial.answer(log_line(step, time))
        plain_said = plain_trial.answer(log_line(step, time))
        expect said.verdict == plain_said.verdict
        is_held = plain_said.text.contains("is held")
        if said.verdict != :accepted or is_held or not pass.pending.has(step) {
          expect said == plain_said
        }
      }
    }

    pass = pass.after(next, next_time)
    _ = replay.enter(log_line(next, next_time))
    _ = plain.enter(log_line(next, next_time))
  }
}

test "an expected step could still come in the second of the last line" {
  var replay = begun(sweep + "mine 1s.. before lock\nstep other")
  _ = replay.enter("10 sweep")
  expect replay.enter("20 mine").contains(at_risk)
  expect not replay.enter("21 other").contains(at_risk)
}

test "a step that has missed the satellite's first second is due at once" {
  var replay = begun(sweep + "mine 0s.. before lock\nstep other")
  _ = replay.enter("10 sweep")
  expect replay.enter("20 other").ends_with("  next deadline: mine by 20s\n\n")
}

test "a sure screen names a wait that only being sure calls for" {
  expect begun(sweep + "mine 9s.. before lock").opening().contains("sweep  7s..  waits for mine\n")
}

test "a pass is judged at the latest time that a log can have" {
  var replay = begun(sweep + "mine -20s.. after lock")
  expect replay.enter("1000000000000000000 sweep").contains("ready from 1000000000000000025s")
}

fn clock_of(time: Int) -> Text {
  [time / 3600 % 24, time / 60 % 60, time % 60].map(field => "{field / 10}{field % 10}").join(":")
}

// Returns the words of each line. Given a start, any time in seconds is put on the clock.
fn words_of(text: Str, start_time: Int? = none) -> List<List<Text>> {
  text.lines().map(line => line.words().map(word => {
    bare = word.trim_chars(ascii_set(":,"))
    origin = start_time else return Text(word)
    if seconds.parse_range(bare, 9999) is none or not bare.contains("s") { return Text(word) }
    ends = bare.split_text("..").map(end => {
      seconds.parse(end, 9999).map(time => clock_of(origin + time)) else ""
    })

    word.replace(bare, ends.join(".."))
  }))
}

// Tries every line at each turn, so steps are held, and refused for each reason.
test "with a start, a log in seconds gets the same answers, with each time on the clock" (
  seed: u64,
) {
  var rng = random.new(seed)
  whole = Game(edit rng)
  (source, start_time) = (each(whole.text(), whole.sample.text()), 86_399 - rng.below(12))
  var replay = begun_at(start_time, source), plain = begun(source), pass = Pass(whole.sample)
  expect words_of(replay.opening()) == words_of(plain.opening(), start_time)
  while rng.choice(pass.right_lines(game.last_second)) is some((next, next_time)) {
    for step in 0..whole.sample.step_count {
      for time in 0..=game.last_second + 1 {
        var trial = copy replay, plain_trial = copy plain
        said = trial.answer(log_line(step, time))
        plain_said = plain_trial.answer(log_line(step, time))
        expect said.verdict == plain_said.verdict
        expect words_of(said.text) == words_of(plain_said.text, start_time)
      }
    }

    pass = pass.after(next, next_time)
    _ = replay.enter(log_line(next, next_time))
    _ = plain.enter(log_line(next, next_time))
  }

  expect words_of(replay.closing()) == words_of(plain.closing(), start_time)
}

test "with a start, seconds don't wrap around at a day" {
  var replay = begun_at(0, procedure)
  expect replay.enter("86412 rise") fails Violation {
    report: "log:1: rise can't happen at 00:00:12: its window closed at 00:00:20\n",
  }

  for line in ["10 rise", "15 lock", "1m beacon", "1000000000000000000 set"] {
    _ = replay.enter(line)
  }

  expect replay.closing() == "Finished at 01:46:40, with every constraint met.\n"
}

const next_day = "procedure p\nstep a\nstep b\nb 86430..86440 after start"

test "a screen counts days from its own heading" {
  var replay = begun_at(0, next_day)
  expect replay.enter("35 b") fails Violation {
    report: "log:1: b can't happen at 00:00:35: its window opens at 00:00:30+1d\n",
  }

  expect replay.opening().ends_with("  next deadline: b by 00:00:40+1d\n\n")
  expect replay.enter("35 a").lines()[..2] == ["00:00:35 a", "  b  00:00:30..00:00:40+1d  ready"]
}

test "a line for start or for a logged step leaves the pass as it was, whatever its time" (
  seed: u64,
) {
  sample = each(model.possible(seed, 6, 4), model.tight(seed, 6))
  var replay = begun_at(0, sample.text()), undisturbed = begun_at(0, sample.text())
  var pass = Pass(sample), rng = random.new(seed), logged: List<(Text, Int)> = [("start", 0)]
  loop {
    for (name, done_at) in logged {
      for time in [done_at, pass.now, pass.now + 1, rng.below(86_400)] {
        for form in ["{time}", clock_of(time)] {
          expect replay.answer("{form} {name}").text
            == "mistake: `{name}` already happened at {clock_of(done_at)}"
        }
      }
    }

    (step, time) = rng.choice(pass.right_lines(pass.now + 4)) else break
    pass = pass.after(step, time)
    logged.push((model.step_name(step), time))
    expect replay.answer(log_line(step, time)) == undisturbed.answer(log_line(step, time))
  }

  expect replay.closing().starts_with("Finished")
}

const advice = ": a later time can be logged in seconds"

// Midnight comes a little before the start, or during the pass.
test "a clock time gets the answer that its seconds would, unless it's before the start" (
  seed: u64,
) {
  var rng = random.new(seed)
  sample = each(model.possible(seed, 6, 4), model.tight(seed, 6))
  start_time = (86_390 + rng.below(13)) % 86_400
  var replay = begun_at(start_time, sample.text()), pass = Pass(sample)
  while rng.choice(pass.right_lines(pass.now + 4)) is some((next, next_time)) {
    for step in 0..sample.step_count {
      for time in -3..=pass.now + 5 {
        var trial = copy replay, in_seconds = copy replay
        (clock, name) = (clock_of(86_400 + start_time + time), model.step_name(step))
        expect trial.answer("{clock} {name}").text
          == if time < 0 and pass.pending.has(step) {
            "mistake: `{clock}` is {-time}s before the start, which was at {clock_of(start_time)}"
              + advice
          } else {
            in_seconds.answer("{max(time, 0)} {name}").text
          }
      }
    }

    pass = pass.after(next, next_time)
    _ = replay.enter("{clock_of(start_time + next_time)} {model.step_name(next)}")
  }
}

fn stretched(whole: Game, unit: Int) -> Game {
  gaps = whole.sample.gaps.map(gap => {
    (earliest, latest) = (gap.earliest.map(end => end * unit), gap.latest.map(end => end * unit))
    model.SampleGap { ..gap, earliest, latest }
  })

  Game { sample: model.Sample { ..whole.sample, gaps }, expected: gaps[..whole.expected.size] }
}

data Offer { opens: Int, due: Int, is_ready: Bool = false }

// Reads an answer in seconds that has a deadline. One that holds a step leaves only `now`.
fn offer_in(answer: Str, name: Str, now: Int) -> Offer {
  if answer.contains("is held") {
    expect answer.starts_with("{now}s ")
    return Offer { opens: now, due: now }
  }

  screen = PrintedScreen(answer)
  row = screen.rows.first_where(each => each.name == name) else panic("the step has a row")
  due = screen.deadline?.time else panic("there's a deadline")
  Offer { opens: row.window.earliest, due, is_ready: not row.status.starts_with("waits") }
}

// These passes last for up to ten days. Any right line may come, so some screens are at risk.
test "a clock time goes by the screen, then by the plain one, and then by the latest line" (
  seed: u64,
) {
  var rng = random.new(seed)
  (small, unit, origin) = (Game(edit rng), 3600 * (3 + rng.below(28)), rng.below(86_400))
  whole = stretched(small, unit)
  var replay = begun_at(origin, whole.text()), pass = Pass(small.sample)
  var twins = [begun(whole.text()), begun(whole.sample.text())]
  var answers = twins.map(twin => twin.opening())
  while rng.choice(pass.right_lines(game.last_second)) is some((next, next_time)) {
    for step in pass.pending {
      name = model.step_name(step)
      offers = answers.map(answer => offer_in(answer, name, pass.now * unit))
      edges = offers.flat_map(offer => [offer.opens - 1, offer.opens, offer.due, offer.due + 1])
      for time in edges + [offers[0].opens + rng.below(86_400)] {
        var trial = copy replay, in_seconds = copy replay
        said = trial.answer("{clock_of(86_400 + origin + time)} {name}").text
        if offers[0].is_ready and offers[0].opens <= time <= offers[0].due {
          expect trial.logbook.dispatch.progress.is_done(step)
        }

        alike = List.filled_by(13, day => time.floor_mod(86_400) + (11 - day) * 86_400)
        meant = offers
            .filter_map(offer => alike.filter(at => offer.opens <= at <= offer.due).min())
            .first()
          else alike.min_by(at => (at - pass.now * unit).abs())
          else panic("there are 13")
        if meant < 0 {
          expect said.contains("{-meant}s before the start") and said.ends_with("in seconds")
        } else {
          expect said == in_seconds.answer("{meant} {name}").text
          expect trial.logbook.dispatch.progress == in_seconds.logbook.dispatch.progress
          expect trial.logbook.held == in_seconds.logbook.held
        }
      }
    }

    pass = pass.after(next, next_time)
    _ = replay.enter(log_line(next, next_time * unit))
    for index, edit twin in twins {
      answers[index] = twin.answer(log_line(next, next_time * unit)).text
    }
  }
}

test "a clock time is taken on the day when its step can be done" {
  time = each(13 * 3600, 86_399, 86_400, 999_999_999)
  gap = each("{time}", "{time}..", "{time - 40_000}..{time}")
  var replay = begun_at(50_000, "procedure p\nstep a\na {gap} after start")
  _ = replay.enter("{clock_of(50_000 + time)} a")
  expect replay.logbook.dispatch.progress.now == time
}

test "a window with no deadline doesn't make tomorrow of a time before the start" {
  var replay = begun_at(10, "procedure p\nstep a")
  expect replay.answer("23:59:50 a").text
    == "mistake: `23:59:50` is 20s before the start, which was at 00:00:10{advice}"
  expect replay.answer("12:00:11 a").text.starts_with("mistake: `12:00:11` is 43199s before")
  expect replay.answer("12:00:10 a").text == "12:00:10 a\n\n"
}

test "a deadline that's a day away takes in every clock time, at its first moment" {
  (clock, time) = each(("23:59:50", 86_380), ("12:00:11", 43_201), ("00:00:10", 0))
  var replay = begun_at(10, "procedure p\nstep a\na ..1440m after start")
  _ = replay.enter("{clock} a")
  expect replay.logbook.dispatch.progress.now == time
}

test "with no deadline, the first 12 hours count, of the plain window and then the sure one" {
  var replay = begun_at(0, "procedure p\nstep a\nexpect e 1m..999m after a\ne 601m.. after start")
  expect replay.opening().contains("a  10:00:00..  ready")
  expect replay.answer("22:00:01 a").text.ends_with(advice)
  hours = each(0, 13, 22)
  _ = replay.enter("{clock_of(hours * 3600)} a")
  expect replay.logbook.dispatch.progress.now == hours * 3600

  replay = begun_at(0, "procedure p\nstep a\nexpect e 1m..1300m after a\ne 1201m.. after start")
  expect replay.opening().contains("a  20:00:00..  ready")
  _ = replay.enter("05:00:00 a")
  expect replay.logbook.dispatch.progress.now == 5 * 3600
}

test "a clock time is taken on the day of a held step" {
  var replay = begun_at(0, tied_chain + each("", "\na ..999999 after start"))
  expect replay.enter("864005 b").starts_with("00:00:05 b is held")
  expect replay.enter("00:00:05 a").starts_with("00:00:05 a\n00:00:05 b\n")
  expect replay.logbook.dispatch.progress.now == 864_005
}

test "a clock time can't pass the latest time that a log can have" {
  var replay = begun_at(0, tied_chain)
  _ = replay.enter("1000000000000000000 a")
  expect replay.answer("01:46:41 b").text.contains("is more than 10^18 seconds after the start")
  expect replay.answer("01:46:40 b").text.starts_with("01:46:40 b\n")
}
