// How the moments of a pass are written: as seconds from `start`, or by the station clock.
import ./seconds { Range }

const day = 24 * 60 * 60
const half_day = day / 2

// Seconds since midnight.
pub type ClockTime = Int where 0 <= it < day

// Moments are in seconds unless the clock time of `start` is known.
pub data Notation { start: ClockTime? = none }

// Reads HH:MM:SS, from 00:00:00 to 23:59:59.
pub fn parse_clock(text: Str) -> ClockTime? {
  [hours, minutes, rest] = text.split(':').list() else return none
  (try parse_field(hours, 24)) * 3600
    + (try parse_field(minutes, 60)) * 60
    + (try parse_field(rest, 60))
}

fn parse_field(digits: Str, limit: Int) -> Int? {
  value = try digits.parse_digits(10)
  if digits.size == 2 and value < limit { value } else { none }
}

pub fn not_a_clock_time(text: Str) -> Text {
  "`{text}` isn't a clock time such as 14:02:30, from 00:00:00 to 23:59:59"
}

fn clock_text(time: ClockTime) -> Text {
  "{(time / 3600).zero_pad(2)}:{(time / 60 % 60).zero_pad(2)}:{(time % 60).zero_pad(2)}"
}

fn clock_at(start: ClockTime, time: Int) -> ClockTime { (start + time).floor_mod(day) }

pub fn Notation.moment(self, time: Int) -> Text {
  start = @start else return "{time}s"
  clock_text(clock_at(start, time))
}

// A clock time alone would be taken for the next one after `now`, so a moment that's a day or more
// away also says how many midnights come first.
pub fn Notation.upcoming(self, time: Int, now: Int) -> Text {
  start = @start else return @moment(time)
  if time - now < day { return @moment(time) }
  "{@moment(time)}+{(clock_at(start, now) + time - now) / day}d"
}

pub fn Notation.window(self, range: Range, now: Int) -> Text {
  range.text_with(end => @upcoming(end, now))
}

// From a step's window's opening to the next deadline.
pub data Span { opens: Int, due: Int? }

// With no deadline, only 12 hours count, or a time from just before the start would be tomorrow's.
spec fn Span.has(self, time: Int) -> Bool { @opens <= time <= (@due else (@opens + 12 * 60 * 60)) }

spec fn reads(start: ClockTime, time: Int, clock: ClockTime) -> Bool {
  (start + time - clock) % day == 0
}

// Returns the seconds from `start` that a logged clock time stands for, which may be negative. It
// has no date, so it's taken in the `shown` or `plain` span if it can be, and else nearest `now`.
pub fn elapsed(start: ClockTime, clock: ClockTime, now: Int, shown: Span, plain: Span) -> Int {
  require now <= shown.opens, now <= plain.opens

  // At that moment, the clock shows the time that was logged.
  claim reads(start, result, clock)

  // A time that the screen offers is read as the first such, however far the deadline is. With no
  // deadline, the plain span goes first.
  claim every time: Int {
    if shown.has(time) and reads(start, time, clock) {
      (shown.has(result) and result <= time) or (shown.due is none and plain.has(result))
    }
  }

  // The same goes for the plain span, but with a deadline, the screen goes first.
  claim every time: Int {
    if plain.has(time) and reads(start, time, clock) {
      (plain.has(result) and result <= time) or (shown.due is not none and shown.has(result))
    }
  }

  // Any other time is within 12 hours of now.
  claim shown.has(result) or plain.has(result) or now - half_day < result <= now + half_day

  (first, second) = if shown.due is none { (plain, shown) } else { (shown, plain) }
  first.reading(start, clock)
    else second.reading(start, clock)
    else next_reading(start, clock, now - half_day + 1)
}

fn Span.reading(self, start: ClockTime, clock: ClockTime) -> Int? {
  time = next_reading(start, clock, @opens)
  if time <= (@due else (@opens + half_day)) { time } else { none }
}

// Returns the first moment, at or after `from`, when the clock reads `clock`.
fn next_reading(start: ClockTime, clock: ClockTime, from: Int) -> Int {
  from + (clock - clock_at(start, from)).floor_mod(day)
}
