test "seconds can be written with minutes" {
  expect parse(each("90", "90s", "1m30s", "01m030s", "0m90s"), 90) == 90
  expect parse("2m", 999) == 120
}

test "only whole seconds are read" {
  expect parse(
    each("", "s", "m", "ms", "5ms", "1.5s", "-1s", "+1s", "5ss", "1m30", "1m1m", "30s1m", "1h"),
    9999,
  ) is none
}

test "too many seconds are refused, and don't overflow" {
  expect parse("91s", 90) is none
  expect parse(
    each("9223372036854775808", "9223372036854775807m", "1m9223372036854775807s"),
    Int.max_value(),
  ) is none
}

test "a range can be open, exact or negative" {
  expect parse_range("5..1m", 99) == Range { earliest: 5, latest: 60 }
  expect parse_range("-1m5s..", 99) == Range { earliest: -65, latest: none }
  expect parse_range("..-2s", 99) == Range { earliest: none, latest: -2 }
  expect parse_range("7s", 99) == Range { earliest: 7, latest: 7 }
  expect parse_range(each("..", "1...2", "1..2..3", "--1", "-100..", "..100"), 99) is none
}

test "a range reads back as it's written" (earliest: i32?, latest: i32?) {
  if earliest is none and latest is none { return }
  range = Range { earliest: earliest.map(end => Int(end)), latest: latest.map(end => Int(end)) }
  expect parse_range(range.text(), 1 << 31) == range
}

expect Range { earliest: 5, latest: none }.mirrored() == Range { earliest: none, latest: -5 }
