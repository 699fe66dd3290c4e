// A scheduler who has only the printed table of a sample, and does what README.md says to do with
// it. This calls nothing of the compiler's, and derives nothing that the table doesn't say.
import ./model { SampleGap, step_number }

data Window { earliest: Int, latest: Int? }
data PrintedGap { gap: SampleGap, waits: Bool, unless: Size? }

pub type Scheduler {
  windows: Map<Size, Window> = Map(),  // Of the steps that aren't done.
  gaps: List<PrintedGap> = [],
  times: Map<Size, Int> = Map.of_pairs([(Size(0), 0)]),
  now: Int = 0,
}

pub fn Scheduler.new(table_text: Str) -> Scheduler {
  var scheduler = Scheduler {}, step: Size = 0
  for line in table_text.lines()[3..] {
    (cells, mark) = line.cut('(')
    var words = cells.words().list()
    if not line.starts_with(" ") {
      step = step_number(words.remove(0))
      (some(earliest), latest) = read_range(words.remove(0)) else panic("a window opens")
      scheduler.windows[step] = Window { earliest, latest }
    }

    if words.is_empty() { continue }
    [range, "after", anchor] = words else panic("the rest is a gap")
    (earliest, latest) = read_range(range)
    gap = SampleGap { step, earliest, latest, anchor: step_number(anchor) }
    unless = (mark else "").strip_prefix("unless ").map(rest => step_number(rest.cut(' ').0))
    scheduler.gaps.push(PrintedGap { gap, waits: mark is not none, unless })
  }

  scheduler
}

fn read_range(text: Str) -> (Int?, Int?) {
  (low, high) = text.cut_text("..")
  (read_end(low), read_end(high else low))
}

fn read_end(text: Str) -> Int? {
  if text.is_empty() { return none }
  text.trim_suffix("s").to_int() else panic("it's a number of seconds")
}

// Returns each enabled step, with each time up to `last` that's in its window and passes no
// deadline.
pub fn Scheduler.moves(self, last: Int) -> List<(Size, Int)> {
  deadline = @deadline() else last
  var moves = List<(Size, Int)>()
  for step, window in @windows {
    if not @is_enabled(step) { continue }
    for time in max(@now, window.earliest)..=min(deadline, last) {
      if not @holds_off(step, time) { moves.push((step, time)) }
    }
  }

  moves.sorted()
}

pub fn Scheduler.deadline(self) -> Int? { @windows.filter_map((_, window) => window.latest).min() }

fn Scheduler.is_enabled(self, step: Size) -> Bool {
  not @gaps.any(
    printed => printed.waits and printed.gap.step == step and @windows.has(printed.gap.anchor)
  )
}

fn Scheduler.holds_off(self, step: Size, time: Int) -> Bool {
  @gaps.any(printed => {
    printed.gap.step == step
      and printed.unless is some(expected)
      and @windows.has(expected)
      and printed.gap.earliest is some(least)
      and time < @times[printed.gap.anchor] + least
  })
}

// Each gap that names the step narrows the window at its other end.
pub fn Scheduler.after(self, step: Size, time: Int) -> Scheduler {
  var windows = @windows, times = @times
  times[step] = time
  windows.retain((other, _) => other != step)
  for printed in @gaps {
    if printed.unless is not none { continue }
    gap = printed.gap
    if gap.anchor == step and edit windows.get(gap.step) is some(window) {
      window.narrow(gap.earliest.map(least => time + least), gap.latest.map(most => time + most))
    }

    if gap.step == step and edit windows.get(gap.anchor) is some(window) {
      window.narrow(gap.latest.map(most => time - most), gap.earliest.map(least => time - least))
    }
  }

  Scheduler { windows, gaps: @gaps, times, now: time }
}

fn Window.narrow(edit self, earliest: Int?, latest: Int?) {
  if earliest is some(first) { @earliest = max(@earliest, first) }
  if latest is some(last) { @latest = min(@latest else last, last) }
}

// Returns a scheduler for each end of a gap, who overlooks that end. A wait goes with the earliest.
pub fn Scheduler.with_an_end_dropped(self) -> List<Scheduler> {
  var all = List<Scheduler>()
  for index, printed in @gaps {
    if printed.gap.earliest is not none {
      var careless = self
      careless.gaps[index].gap.earliest = none
      careless.gaps[index].waits = false
      all.push(careless)
    }

    if printed.gap.latest is not none {
      var careless = self
      careless.gaps[index].gap.latest = none
      all.push(careless)
    }
  }

  all
}

// Says whether some run up to `last` comes to a point where the two have different moves.
pub fn Scheduler.can_differ_from(self, other: Scheduler, last: Int) -> Bool {
  moves = @moves(last)
  moves != other.moves(last)
    or moves.any(
      ((step, time)) => @after(step, time).can_differ_from(other.after(step, time), last)
    )
}
