// Words all that a replay prints on standard output.
import unicode
import ./dispatch { Deadline, Refusal }
import ./forecast { Window }
import ./logbook { Entry, Logbook, Refused }
import ./notation { Notation }
import ./plan { Plan }
import ./screen { Row, Screen }
import ./seconds { Range }

pub data Reporter { plan: read Plan, logbook: read Logbook, notation: Notation }

// Gives a heading to each step that was just `done`, and then shows what remains.
pub fn Reporter.screen(self, done: [Size], screen: Screen) -> Text {
  Screen { rows, deadline, is_at_risk } = screen
  lines: List<List<Text>> =
    rows.map(row => ["  {@plan.steps[row.step]}", @window(row.window), @status(row, deadline)])
  footer =
    deadline.map(next => "  next deadline: {@plan.steps[next.step]} by {@upcoming(next.time)}\n")
  warning = if is_at_risk { "  at risk: finishing depends on the satellite\n" } else { "" }
  @headings(done) + unicode.format_table(lines, []) + (footer else "") + warning + "\n"
}

fn Reporter.headings(self, done: [Size]) -> Text {
  done.map(step => "{@moment(@now())} {@plan.steps[step]}\n").join("")
}

// A step is ready if it could be the very next one.
fn Reporter.status(self, row: Row, deadline: Deadline?) -> Text {
  if not row.awaited.is_empty() { return "waits for {@names(row.awaited)}" }
  if deadline is some(next) and row.first_chance > next.time {
    return "waits for {@plan.steps[next.step]}"
  }

  if @plan.is_expected(row.step) { return "expected" }
  if row.first_chance > row.window.earliest {
    "ready from {@upcoming(row.first_chance)}"
  } else {
    "ready"
  }
}

pub fn Reporter.held(self, entry: Entry) -> Text {
  "{@moment(entry.time)} {@plan.steps[entry.step]} is held: "
    + "{@names(@logbook.awaited(entry.step))} must follow in this second\n\n"
}

pub fn Reporter.violation(self, refused: Refused) -> Text {
  Refused { entry, refusal, done } = refused
  @headings(done)
    + "{entry.location.text()}: {@plan.steps[entry.step]} can't happen at "
    + "{@moment(entry.time)}: {@explain(refusal, entry.step)}\n"
}

fn Reporter.explain(self, refusal: Refusal, step: Size) -> Text {
  match refusal {
    :in_the_past => "the log has already reached {@moment(@now())}"
    :waits_for(steps) => "it waits for {@names(@logbook.missing(step, steps))}"
    :too_early => "its window opens at {@upcoming(forecast.earliest(@logbook.dispatch, step))}"
    :passes(deadline) if deadline.step == step => "its window closed at {@moment(deadline.time)}"
    :passes(deadline) => "{@plan.steps[deadline.step]} was due by {@moment(deadline.time)}"
  }
}

pub fn Reporter.closing(self) -> Text {
  left = @logbook.unlogged().size
  if left == 0 {
    return "Finished at {@moment(@now())}, with every constraint met.\n"
  }

  "The log ends with {left.with_noun("step", "steps")} to go.\n"
}

fn Reporter.names(self, steps: [Size]) -> Text {
  steps.sorted().map(step => @plan.steps[step]).join(", ")
}

// The time of the latest heading. A held step has none yet.
fn Reporter.now(self) -> Int { @logbook.dispatch.progress.now }

fn Reporter.moment(self, time: Int) -> Text { @notation.moment(time) }

fn Reporter.upcoming(self, time: Int) -> Text { @notation.upcoming(time, @now()) }

fn Reporter.window(self, window: Window) -> Text {
  @notation.window(Range { earliest: window.earliest, latest: window.latest }, @now())
}
