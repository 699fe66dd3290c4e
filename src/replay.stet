// Follows a log of actual times, a line at a time, and says what remains after each.
import unicode
import ./bounds { start }
import ./dispatch { Deadline, Dispatch, Refusal }
import ./forecast { Window }
import ./guarantee { Guarantee }
import ./links
import ./notation { ClockTime, Notation, Span, elapsed, not_a_clock_time, parse_clock }
import ./outlook { Outlook }
import ./plan { Plan }
import ./seconds { Range }
import ./source { Location, Mistake }
import ./sure_forecast
import ./table { Table }

// Far beyond any sum of gaps, and far enough from Int's limit to have such a sum added to it.
const max_time = 1_000_000_000_000_000_000

data Entry { step: Size, time: Int, location: Location }

// What a screen says about one step. It can't be next until its first chance.
data Row { step: Size, window: Window, first_chance: Int, awaited: List<Size> }

data Screen { rows: List<Row> = [], deadline: Deadline? = none, is_at_risk: Bool = false }

pub type Replay {
  plan: Plan,
  dispatch: Dispatch,
  order: List<Size>,
  notation: Notation,
  outlook: Outlook?,  // Only screens use it, and only while some expected step is still to come.
  screen: Screen = Screen {},  // The latest, which says what day a clock time is on.

  // A log may list one second's steps in any order, so these are kept until their turn comes.
  held: Map<Size, Entry> = Map(),
}

// A step that the procedure doesn't allow at that time.
pub data Violation { report: Text }

pub fn Replay.new(take plan: Plan, take table: Table, notation: Notation = Notation {}) -> Replay {
  outlook: Outlook? = if plan.expectations.is_empty() {
    none
  } else {
    Outlook(table.distances, plan.expectations)
  }

  var replay = Replay {
    plan,
    outlook,
    notation,
    order: links.step_order(table.distances),
    dispatch: Dispatch(table),
  }

  replay.screen = replay.next_screen()
  replay
}

pub fn Replay.opening(self) -> Text { @heading(start) + @screen_text() }

// Takes a line such as "1m5s lock", and returns what to print for it.
pub fn Replay.follow(edit self, line: [u8], location: Location) -> Text {
  // A line that can't be understood leaves the pass as it was.
  claim if fails Mistake(_) { identical(self, old self) }

  // A line for a step that's already logged is such a line, whatever its time.
  claim if line.utf8() is some(text)
      and text.cut('#').0.words().list() is [_, name]
      and (old @plan).find_step(name) is some(step)
      and ((old @dispatch).progress.times.get(step) is some(some(_)) or (old @held).has(step)) {
    fails Mistake(_)
  }

  entry = @parse_entry(line, location) else return ""
  if @first_held()?.time != entry.time { @check_nothing_is_held() }
  if @ties_awaited(entry) is some(steps) {
    @hold(entry)
    names = @names(@missing(entry.step, steps))
    return "{@moment(entry.time)} {@plan.steps[entry.step]} is held: "
      + "{names} must follow in this second\n\n"
  }

  @held[entry.step] = entry
  var output = ""
  while @held.values().first_where(each_held => @ties_awaited(each_held) is none) is some(next) {
    @held.retain((step, _) => step != next.step)
    @dispatch.record(next.step, next.time) catch refusal {
      fail Violation { report: output + @violation_text(next, refusal) }
    }

    output.add(@heading(next.step))
  }

  @update_outlook()
  @screen = @next_screen()
  output + @screen_text()
}

fn Replay.update_outlook(edit self) {
  edit outlook = @outlook else return
  var progress = copy @dispatch.progress
  for step, entry in @held { progress.record(step, entry.time) }
  outlook.advance(progress)
  if outlook.is_all_mine() { @outlook = none }
}

pub fn Replay.closing(self) -> Text {
  @check_nothing_is_held()
  left = @unlogged().size
  if left == 0 {
    return "Finished at {@moment(@dispatch.progress.now)}, with every constraint met.\n"
  }

  "The log ends with {left.with_noun("step", "steps")} to go.\n"
}

// Returns none for a line that's blank or only a comment.
fn Replay.parse_entry(self, line: [u8], location: Location) -> Entry? {
  text = line.utf8() else fail Mistake { location, message: "the line isn't UTF-8" }
  words = source.words(text, location)
  if words.is_empty() { return none }

  [time_text, name] = words
    else fail Mistake { location, message: "expected a time and a step, such as `1m5s lock`" }

  if @notation.start is some(origin) and time_text.has(':') {
    clock = parse_clock(time_text)
      else fail Mistake { location, message: not_a_clock_time(time_text) }
    return @clock_entry(origin, clock, @unlogged_step(name, location), location)
  }

  time = seconds.parse(time_text, max_time) else fail Mistake {
    location,
    message: "`{time_text}` isn't a time such as 65s or 1m5s, in whole seconds from 0 to 10^18",
  }

  Entry { step: @unlogged_step(name, location), time, location }
}

fn Replay.unlogged_step(self, name: Str, location: Location) -> Size {
  step = @plan.find_step(name)
    else fail Mistake { location, message: "there's no step named `{name}`" }
  time = @dispatch.progress.times[step] else @held.get(step)?.time else return step
  fail Mistake { location, message: "`{name}` already happened at {@moment(time)}" }
}

fn Replay.clock_entry(
  self,
  origin: ClockTime,
  clock: ClockTime,
  step: Size,
  location: Location,
) -> Entry {
  now = @first_held()?.time else @dispatch.progress.now
  plain = Span { opens: max(now, forecast.earliest(@dispatch, step)), due: @next_deadline()?.time }

  // A held step leaves only its own second, whatever the screen before it offered.
  shown = if @held.is_empty() { @screen.span(step) } else { plain }
  time = elapsed(origin, clock, now, shown, plain)
  if 0 <= time <= max_time { return Entry { step, time, location } }

  problem = if time < 0 { "{-time}s before" } else { "more than 10^18 seconds after" }
  advice = if time < 0 { ": a later time can be logged in seconds" } else { "" }
  fail Mistake {
    location,
    message: "`{@moment(time)}` is {problem} the start, which was at {@moment(0)}{advice}",
  }
}

fn Screen.span(self, step: Size) -> Span {
  row = @rows.first_where(each => each.step == step) else panic("each unlogged step has a row")
  Span { opens: row.window.earliest, due: @deadline?.time }
}

// Returns the steps that the entry waits for, if they may all share its second.
fn Replay.ties_awaited(self, entry: Entry) -> List<Size>? {
  some(:waits_for(steps)) = @dispatch.refusal(entry.step, entry.time) else return none
  if steps.all(other => @dispatch.distance(entry.step, other) == 0) { steps } else { none }
}

fn Replay.hold(edit self, entry: Entry) {
  if forecast.obstacle(@dispatch, entry.step, entry.time) is some(refusal) {
    fail Violation { report: @violation_text(entry, refusal) }
  }

  @held[entry.step] = entry
}

fn Replay.check_nothing_is_held(self) {
  entry = @first_held() else return
  steps = @ties_awaited(entry) else panic("an entry is only held while it waits")
  fail Violation { report: @violation_text(entry, :waits_for(steps)) }
}

fn Replay.violation_text(self, entry: Entry, refusal: Refusal) -> Text {
  "{entry.location.text()}: {@plan.steps[entry.step]} can't happen at "
    + "{@moment(entry.time)}: {@explain(refusal, entry.step)}\n"
}

fn Replay.first_held(self) -> Entry? { @held.values().first() }

fn Replay.unlogged(self) -> List<Size> {
  @order.filter(step => not @dispatch.progress.is_done(step) and not @held.has(step))
}

// Returns the steps to name as awaited. A held one is already in the log, so past that it's all
// that `step` still waits for, directly or not.
fn Replay.missing(self, step: Size, awaited: [Size]) -> List<Size> {
  if not awaited.any(other => @held.has(other)) { return awaited }
  @unlogged().filter(other => links.waits(@dispatch.table.distances, step, other))
}

fn Replay.awaited(self, step: Size) -> List<Size> { @missing(step, @dispatch.awaited(step)) }

fn Replay.heading(self, step: Size) -> Text {
  "{@moment(@dispatch.progress.now)} {@plan.steps[step]}\n"
}

// Shows what remains after every line so far, including those that are held.
fn Replay.next_screen(self) -> Screen {
  outlook = @outlook else return @plain_screen()
  if outlook.guarantee() is some(sure) { return @sure_screen(sure) }
  Screen { ..@plain_screen(), is_at_risk: true }
}

fn Replay.plain_screen(self) -> Screen {
  windows = forecast.windows_with(@dispatch, @held.keys())
  rows = @unlogged().map(step => {
    Row {
      step,
      window: windows[step],
      first_chance: windows[step].earliest,
      awaited: @awaited(step),
    }
  })

  Screen { rows, deadline: @next_deadline() }
}

fn Replay.sure_screen(self, sure: Guarantee) -> Screen {
  (windows, first_chances) = (sure_forecast.windows(sure), sure_forecast.first_chances(sure))
  plain = @dispatch.table.distances
  pending = @unlogged()
  rows = pending.map(step => {
    awaited = sure_forecast.awaited(sure.distances, plain, step, @awaited(step), pending)
    Row { step, window: windows[step], first_chance: first_chances[step], awaited }
  })

  var deadline = @next_deadline()
  for step in pending {
    time = windows[step].latest else continue
    if deadline is some(soonest) and soonest.time <= time { continue }
    deadline = Deadline { step, time }
  }

  Screen { rows, deadline }
}

fn Replay.screen_text(self) -> Text {
  Screen { rows, deadline, is_at_risk } = @screen
  lines: List<List<Text>> =
    rows.map(row => ["  {@plan.steps[row.step]}", @window_text(row.window), @status(row, deadline)])
  footer =
    deadline.map(next => "  next deadline: {@plan.steps[next.step]} by {@upcoming(next.time)}\n")
  warning = if is_at_risk { "  at risk: finishing depends on the satellite\n" } else { "" }
  unicode.format_table(lines, []) + (footer else "") + warning + "\n"
}

// Whatever a held step waits for is due in this second, and no deadline can be sooner.
fn Replay.next_deadline(self) -> Deadline? {
  entry = @first_held() else return @dispatch.next_deadline()
  step = @awaited(entry.step).first() else panic("an entry is only held while it waits")
  Deadline { step, time: entry.time }
}

// A step is ready if it could be the very next one.
fn Replay.status(self, row: Row, deadline: Deadline?) -> Text {
  if not row.awaited.is_empty() { return "waits for {@names(row.awaited)}" }
  if deadline is some(next) and row.first_chance > next.time {
    return "waits for {@plan.steps[next.step]}"
  }

  if @plan.expect_lines.has(row.step) { return "expected" }
  if row.first_chance > row.window.earliest {
    "ready from {@upcoming(row.first_chance)}"
  } else {
    "ready"
  }
}

fn Replay.explain(self, refusal: Refusal, step: Size) -> Text {
  match refusal {
    :already_done(_) => panic("a line for a logged step is a mistake")
    :in_the_past => "the log has already reached {@moment(@dispatch.progress.now)}"
    :waits_for(steps) => "it waits for {@names(@missing(step, steps))}"
    :too_early => "its window opens at {@upcoming(forecast.windows(@dispatch)[step].earliest)}"
    :passes(deadline) if deadline.step == step => "its window closed at {@moment(deadline.time)}"
    :passes(deadline) => "{@plan.steps[deadline.step]} was due by {@moment(deadline.time)}"
  }
}

fn Replay.names(self, steps: [Size]) -> Text {
  steps.sorted().map(step => @plan.steps[step]).join(", ")
}

fn Replay.moment(self, time: Int) -> Text { @notation.moment(time) }

fn Replay.upcoming(self, time: Int) -> Text { @notation.upcoming(time, @dispatch.progress.now) }

fn Replay.window_text(self, window: Window) -> Text {
  range = Range { earliest: window.earliest, latest: window.latest }
  @notation.window(range, @dispatch.progress.now)
}
