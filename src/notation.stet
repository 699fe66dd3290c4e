// How the moments of a pass are written: as seconds from `start`, or by the station clock.
import ./seconds { Range }

const day = 24 * 60 * 60

// Seconds since midnight.
pub type ClockTime = Int where 0 <= it < day

// Moments are in seconds unless the clock time of `start` is known.
pub data Notation { start: ClockTime? = none }

// Reads HH:MM:SS, from 00:00:00 to 23:59:59.
pub fn parse_clock(text: Str) -> ClockTime? {
  [hours, minutes, rest] = text.split(':').list() else return none
  (try parse_field(hours, 24)) * 3600
    + (try parse_field(minutes, 60)) * 60
    + (try parse_field(rest, 60))
}

fn parse_field(digits: Str, limit: Int) -> Int? {
  value = try digits.parse_digits(10)
  if digits.size == 2 and value < limit { value } else { none }
}

pub fn not_a_clock_time(text: Str) -> Text {
  "`{text}` isn't a clock time such as 14:02:30, from 00:00:00 to 23:59:59"
}

fn clock_text(time: ClockTime) -> Text {
  "{(time / 3600).zero_pad(2)}:{(time / 60 % 60).zero_pad(2)}:{(time % 60).zero_pad(2)}"
}

fn clock_at(start: ClockTime, time: Int) -> ClockTime { (start + time).floor_mod(day) }

pub fn Notation.moment(self, time: Int) -> Text {
  start = @start else return "{time}s"
  clock_text(clock_at(start, time))
}

// A clock time alone would be taken for the next one after `now`, so a moment that's a day or more
// away also says how many midnights come first.
pub fn Notation.upcoming(self, time: Int, now: Int) -> Text {
  start = @start else return @moment(time)
  if time - now < day { return @moment(time) }
  "{@moment(time)}+{(clock_at(start, now) + time - now) / day}d"
}

pub fn Notation.window(self, range: Range, now: Int) -> Text {
  range.text_with(end => @upcoming(end, now))
}
