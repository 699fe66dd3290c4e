fn from(start: Str) -> Notation {
  Notation { start: parse_clock(start) else panic("it's a clock time") }
}

test "each second of the day has a clock time that reads back" {
  var time = 0
  for hours in 0..24 {
    for minutes in 0..60 {
      for rest in 0..60 {
        text = [hours, minutes, rest].map(field => "{field / 10}{field % 10}").join(":")
        expect clock_text(time) == text and parse_clock(text) == time
        time += 1
      }
    }
  }
}

test "nothing else is a clock time" {
  expect parse_clock(each("24:00:00", "14:60:00", "23:59:60", "4:02:00", "14:2:00", "014:02:00"))
    is none
  expect parse_clock(each("", "::", "14:02", "14:02:", "14:02:00:00", "140200", "14.02.00")) is none
  expect parse_clock(each("+4:02:00", "14:-2:00", " 4:02:00", "14:02:00Z", "14:02:0s", "14:é:00"))
    is none
}

test "a window keeps its form" {
  notation = from("14:02:00")
  expect notation.window(Range { earliest: 30, latest: 40 }, 0) == "14:02:30..14:02:40"
  expect notation.window(Range { earliest: 30 }, 0) == "14:02:30.."
  expect notation.window(Range { earliest: 30, latest: 30 }, 0) == "14:02:30"
}

test "the clock goes on through midnight" {
  expect from("23:59:30").window(Range { earliest: 29, latest: 30 }, 0) == "23:59:59..00:00:00"
  expect from("14:02:00").moment(1_000_000_000_000_000_000) == "15:48:40"
}

test "only a moment that's a day or more away has a count of days" {
  notation = from("23:00:00")
  expect notation.window(Range { earliest: 0, latest: day - 1 }, 0) == "23:00:00..22:59:59"
  expect notation.window(Range { earliest: 0, latest: day }, 0) == "23:00:00..23:00:00+1d"
  expect notation.upcoming(day + 7200, 0) == "01:00:00+2d"
  expect notation.upcoming(day + 7200, 7200) == "01:00:00+1d"
  expect notation.upcoming(day + 7200, 7201) == "01:00:00"
}
