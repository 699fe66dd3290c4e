// Follows a log of actual times, a line at a time, and says what remains after each.
import ./bounds { start }
import ./forecast
import ./logbook { Entry, Logbook, Refused }
import ./notation { ClockTime, Notation, Span, elapsed, not_a_clock_time, parse_clock }
import ./outlook { Outlook }
import ./plan { Plan }
import ./replay_report { Reporter }
import ./screen { Screen }
import ./seconds
import ./source { Location, Mistake }
import ./table { Table }

// Far beyond any sum of gaps, and far enough from Int's limit to have such a sum added to it.
const max_time = 1_000_000_000_000_000_000

pub type Replay {
  plan: Plan,
  logbook: Logbook,
  notation: Notation,
  outlook: Outlook?,  // Only screens use it, and only while some expected step is still to come.
  screen: Screen,     // The latest, which says what day a clock time is on.
}

// A step that the procedure doesn't allow at that time.
pub data Violation { report: Text }

pub fn Replay.new(take plan: Plan, take table: Table, notation: Notation = Notation {}) -> Replay {
  outlook: Outlook? = if plan.expectations.is_empty() {
    none
  } else {
    Outlook(table.distances, plan.expectations)
  }

  logbook = Logbook(table)
  screen = Screen(logbook, outlook)
  Replay { plan, logbook, notation, outlook, screen }
}

pub fn Replay.opening(self) -> Text { @reporter().screen([start], @screen) }

// Takes a line such as "1m5s lock", and returns what to print for it.
pub fn Replay.follow(edit self, line: [u8], location: Location) -> Text {
  // A line that can't be understood leaves the pass as it was.
  claim if fails Mistake(_) { identical(self, old self) }

  // A line for a step that's already logged is such a line, whatever its time.
  claim if line.utf8() is some(text)
      and text.cut('#').0.words().list() is [_, name]
      and (old @plan).find_step(name) is some(step)
      and ((old @logbook).dispatch.progress.times.get(step) is some(some(_))
        or (old @logbook).held.has(step)) {
    fails Mistake(_)
  }

  entry = @parse_entry(line, location) else return ""
  done = @logbook.add(entry) catch refused { fail @violation(refused) }
  if done.is_empty() { return @reporter().held(entry) }

  @update_outlook()
  @screen = Screen(@logbook, @outlook)
  @reporter().screen(done, @screen)
}

fn Replay.update_outlook(edit self) {
  edit outlook = @outlook else return
  outlook.advance(@logbook.progress_with_held())
  if outlook.is_all_mine() { @outlook = none }
}

pub fn Replay.closing(self) -> Text {
  @logbook.check_nothing_is_held() catch refused { fail @violation(refused) }
  @reporter().closing()
}

// Returns none for a line that's blank or only a comment.
fn Replay.parse_entry(self, line: [u8], location: Location) -> Entry? {
  text = line.utf8() else fail Mistake { location, message: "the line isn't UTF-8" }
  words = source.words(text, location)
  if words.is_empty() { return none }

  [time_text, name] = words
    else fail Mistake { location, message: "expected a time and a step, such as `1m5s lock`" }

  if @notation.start is some(origin) and time_text.has(':') {
    clock = parse_clock(time_text)
      else fail Mistake { location, message: not_a_clock_time(time_text) }
    return @clock_entry(origin, clock, @unlogged_step(name, location), location)
  }

  time = seconds.parse(time_text, max_time) else fail Mistake {
    location,
    message: "`{time_text}` isn't a time such as 65s or 1m5s, in whole seconds from 0 to 10^18",
  }

  Entry { step: @unlogged_step(name, location), time, location }
}

fn Replay.unlogged_step(self, name: Str, location: Location) -> Size {
  step = @plan.find_step(name)
    else fail Mistake { location, message: "there's no step named `{name}`" }
  time = @logbook.time_of(step) else return step
  fail Mistake { location, message: "`{name}` already happened at {@notation.moment(time)}" }
}

fn Replay.clock_entry(
  self,
  origin: ClockTime,
  clock: ClockTime,
  step: Size,
  location: Location,
) -> Entry {
  now = @logbook.latest_time()
  plain = Span {
    opens: max(now, forecast.earliest(@logbook.dispatch, step)),
    due: @logbook.next_deadline()?.time,
  }

  // A held step leaves only its own second, whatever the screen before it offered.
  shown = if @logbook.held.is_empty() { @screen.span(step) } else { plain }
  time = elapsed(origin, clock, now, shown, plain)
  if 0 <= time <= max_time { return Entry { step, time, location } }

  problem = if time < 0 { "{-time}s before" } else { "more than 10^18 seconds after" }
  advice = if time < 0 { ": a later time can be logged in seconds" } else { "" }
  fail Mistake {
    location,
    message: "`{@notation.moment(time)}` is {problem} the start, which was at {@notation.moment(0)}{advice}",
  }
}

fn Replay.violation(self, refused: Refused) -> Violation {
  Violation { report: @reporter().violation(refused) }
}

fn Replay.reporter(self) -> Reporter {
  Reporter { plan: @plan, logbook: @logbook, notation: @notation }
}
