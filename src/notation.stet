// How the moments of a pass are written: as seconds from `start`, or by the station clock.
import ./seconds { Range }

const day = 24 * 60 * 60
const half_day = day / 2

// Seconds since midnight.
pub type ClockTime = Int where 0 <= it < day

// Moments are in seconds unless the clock time of `start` is known.
pub data Notation { start: ClockTime? = none }

// Reads HH:MM:SS, from 00:00:00 to 23:59:59.
pub fn parse_clock(text: Str) -> ClockTime? {
  [hours, minutes, rest] = text.split(':').list() else return none
  (try parse_field(hours, 24)) * 3600
    + (try parse_field(minutes, 60)) * 60
    + (try parse_field(rest, 60))
}

fn parse_field(digits: Str, limit: Int) -> Int? {
  value = try digits.parse_digits(10)
  if digits.size == 2 and value < limit { value } else { none }
}

pub fn not_a_clock_time(text: Str) -> Text {
  "`{text}` isn't a clock time such as 14:02:30, from 00:00:00 to 23:59:59"
}

fn clock_text(time: ClockTime) -> Text {
  "{(time / 3600).zero_pad(2)}:{(time / 60 % 60).zero_pad(2)}:{(time % 60).zero_pad(2)}"
}

fn clock_at(start: ClockTime, time: Int) -> ClockTime { (start + time).floor_mod(day) }

pub fn Notation.moment(self, time: Int) -> Text {
  start = @start else return "{time}s"
  clock_text(clock_at(start, time))
}

// A clock time alone would be taken for the next one after `now`, so a moment that's a day or more
// away also says how many midnights come first.
pub fn Notation.upcoming(self, time: Int, now: Int) -> Text {
  start = @start else return @moment(time)
  if time - now < day { return @moment(time) }
  "{@moment(time)}+{(clock_at(start, now) + time - now) / day}d"
}

pub fn Notation.window(self, range: Range, now: Int) -> Text {
  range.text_with(end => @upcoming(end, now))
}

// Returns the seconds from `start` that a logged clock time stands for, which may be negative. It
// has no date, so it's taken to be from `opens` to `due` if it can be, and otherwise nearest `now`.
pub fn elapsed(start: ClockTime, clock: ClockTime, now: Int, opens: Int, due: Int?) -> Int {
  require now <= opens

  // At that moment, the clock shows the time that was logged.
  claim (start + result - clock) % day == 0

  // A time from the opening to the deadline, however far, is read as the first one that looks so.
  claim every time: Int {
    if due is some(end) and opens <= time <= end and (start + time - clock) % day == 0 {
      opens <= result <= time
    }
  }

  // With a deadline in the next 12 hours, no time within 12 hours of now is put on another day.
  claim every time: Int {
    if due is some(end) and end <= now + half_day and (start + time - clock) % day == 0 {
      if now - half_day < time <= now + half_day { result == time }
    }
  }

  // With no deadline, the window's first 12 hours are read as themselves, and nothing is put later.
  claim if due is none { result <= opens + half_day }
  claim every time: Int {
    if due is none and (start + time - clock) % day == 0 {
      if opens <= time <= opens + half_day { result == time }
    }
  }

  // A span of a whole day would take in every clock time, even one from just before the start.
  last = if due is some(end) and end - opens < day { end } else { opens + half_day }
  in_span = next_reading(start, clock, opens)
  if in_span <= last { in_span } else { next_reading(start, clock, now - half_day + 1) }
}

// Returns the first moment, at or after `from`, when the clock reads `clock`.
fn next_reading(start: ClockTime, clock: ClockTime, from: Int) -> Int {
  from + (clock - clock_at(start, from)).floor_mod(day)
}
