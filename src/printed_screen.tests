// Reads a replay's screen in seconds, as an operator would, and insists on the layout that
// README.md shows. This calls nothing of the program's.

pub data PrintedWindow { earliest: Int, latest: Int? = none }
pub data PrintedRow { name: Text, window: PrintedWindow, status: Text }
pub data PrintedDeadline { name: Text, time: Int }

pub data PrintedScreen {
  headings: List<Text> = [],
  rows: List<PrintedRow> = [],
  deadline: PrintedDeadline? = none,
  is_at_risk: Bool = false,
}

pub fn PrintedScreen.new(text: Str) -> PrintedScreen {
  var screen = PrintedScreen {}
  for line in text.trim().lines() {
    // The parts come in the order of the fields.
    expect not screen.is_at_risk
    if line == "  at risk: finishing depends on the satellite" {
      screen.is_at_risk = true
      continue
    }

    expect screen.deadline is none
    if line.strip_prefix("  next deadline: ") is some(rest) {
      (name, some(time)) = rest.cut_text(" by ") else panic("a deadline has a step and a time")
      screen.deadline = PrintedDeadline { name, time: read_time(time) }
    } else if line.starts_with("  ") {
      screen.rows.push(read_row(line))
    } else {
      expect screen.rows.is_empty()
      screen.headings.push(line)
    }
  }

  screen
}

fn read_row(line: Str) -> PrintedRow {
  words = line.words().list()
  PrintedRow { name: words[0], window: read_window(words[1]), status: words[2..].join(" ") }
}

fn read_window(text: Str) -> PrintedWindow {
  (low, rest) = text.cut_text("..")
  earliest = read_time(low)
  high = rest else return PrintedWindow { earliest, latest: earliest }
  expect high != low
  PrintedWindow { earliest, latest: if high.is_empty() { none } else { read_time(high) } }
}

fn read_time(text: Str) -> Int {
  time = text.trim_suffix("s").to_int() else panic("it's a number of seconds")
  expect text == "{time}s"
  time
}
