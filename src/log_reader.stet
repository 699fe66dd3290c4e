// Reads a line of a log, and complains of one that can't be understood.
import ./forecast
import ./logbook { Entry, Logbook }
import ./notation { ClockTime, Notation, Span, elapsed, not_a_clock_time, parse_clock }
import ./plan { Plan }
import ./screen { Screen }
import ./seconds
import ./source { Location, Mistake }

// Far beyond any sum of gaps, and far enough from Int's limit to have such a sum added to it.
pub const max_time = 1_000_000_000_000_000_000

pub data LogReader {
  plan: read Plan,
  logbook: read Logbook,
  notation: Notation,
  screen: read Screen,  // The latest, which says what day a clock time is on.
}

// Returns none for a line that's blank or only a comment.
pub fn LogReader.entry(self, line: [u8], location: Location) -> Entry? {
  text = line.utf8() else fail Mistake { location, message: "the line isn't UTF-8" }
  words = source.words(text, location)
  if words.is_empty() { return none }

  [time_text, name] = words
    else fail Mistake { location, message: "expected a time and a step, such as `1m5s lock`" }

  if @notation.start is some(origin) and time_text.has(':') {
    clock = parse_clock(time_text)
      else fail Mistake { location, message: not_a_clock_time(time_text) }
    step = @unlogged_step(name, location)
    time = @time_meant(origin, clock, step)
    @check_in_range(time, location)
    return Entry { step, time, location }
  }

  time = seconds.parse(time_text, max_time) else fail Mistake {
    location,
    message: "`{time_text}` isn't a time such as 65s or 1m5s, in whole seconds from 0 to 10^18",
  }

  Entry { step: @unlogged_step(name, location), time, location }
}

fn LogReader.unlogged_step(self, name: Str, location: Location) -> Size {
  step = @plan.find_step(name)
    else fail Mistake { location, message: "there's no step named `{name}`" }
  time = @logbook.time_of(step) else return step
  fail Mistake { location, message: "`{name}` already happened at {@notation.moment(time)}" }
}

// Returns the seconds from `start` that a clock time stands for, in a line for that step.
fn LogReader.time_meant(self, origin: ClockTime, clock: ClockTime, step: Size) -> Int {
  now = @logbook.latest_time()
  opens = max(now, forecast.earliest(@logbook.dispatch, step))
  plain = Span { opens, due: @logbook.next_deadline()?.time }

  // A held step leaves only its own second, whatever the screen before it offered.
  shown = if @logbook.held.is_empty() { @screen.span(step) } else { plain }
  elapsed(origin, clock, now, shown, plain)
}

// A clock time may stand for a moment that no line in seconds could give.
fn LogReader.check_in_range(self, time: Int, location: Location) {
  (logged, start) = (@notation.moment(time), @notation.moment(0))
  if time < 0 {
    message = "`{logged}` is {-time}s before the start, which was at {start}:"
      + " a later time can be logged in seconds"
    fail Mistake { location, message }
  }

  if time > max_time {
    message = "`{logged}` is more than 10^18 seconds after the start, which was at {start}"
    fail Mistake { location, message }
  }
}
