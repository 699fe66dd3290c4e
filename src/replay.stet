// Follows a log of actual times, a line at a time, and says what remains after each.
import ./bounds { start }
import ./log_reader { LogReader }
import ./logbook { Logbook, Refused }
import ./notation { Notation }
import ./outlook { Outlook }
import ./plan { Plan }
import ./replay_report { Reporter }
import ./screen { Screen }
import ./source { Location, Mistake }
import ./table { Table }

pub type Replay {
  plan: Plan,
  logbook: Logbook,
  notation: Notation,
  outlook: Outlook?,  // Only screens use it, and only while some expected step is still to come.
  screen: Screen,     // The latest one that was printed.
}

// A step that the procedure doesn't allow at that time.
pub data Violation { report: Text }

pub fn Replay.new(take plan: Plan, take table: Table, notation: Notation = Notation {}) -> Replay {
  expectations = plan.expectations()
  outlook: Outlook? = if expectations.is_empty() {
    none
  } else {
    Outlook(table.distances, expectations)
  }

  logbook = Logbook(table)
  screen = Screen(logbook, outlook)
  Replay { plan, logbook, notation, outlook, screen }
}

pub fn Replay.opening(self) -> Text { @reporter().screen([start], @screen) }

// Takes a line such as "1m5s lock", and returns what to print for it.
pub fn Replay.follow(edit self, line: [u8], location: Location) -> Text {
  // A line that can't be understood leaves the pass as it was.
  claim if fails Mistake(_) { identical(self, old self) }

  // A line for a step that's already logged is such a line, whatever its time.
  claim if line.utf8() is some(text)
      and text.cut('#').0.words().list() is [_, name]
      and (old @plan).find_step(name) is some(step)
      and (old @logbook).has_logged(step) {
    fails Mistake(_)
  }

  entry = @reader().entry(line, location) else return ""
  done = @logbook.add(entry) catch refused { fail @violation(refused) }
  if done.is_empty() { return @reporter().held(entry) }

  @update_outlook()
  @screen = Screen(@logbook, @outlook)
  @reporter().screen(done, @screen)
}

fn Replay.update_outlook(edit self) {
  edit outlook = @outlook else return
  outlook.advance(@logbook.progress_with_held())
  if outlook.is_all_mine() { @outlook = none }
}

pub fn Replay.closing(self) -> Text {
  @logbook.check_nothing_is_held() catch refused { fail @violation(refused) }
  @reporter().closing()
}

fn Replay.violation(self, refused: Refused) -> Violation {
  Violation { report: @reporter().violation(refused) }
}

fn Replay.reader(self) -> LogReader {
  LogReader { plan: @plan, logbook: @logbook, notation: @notation, screen: @screen }
}

fn Replay.reporter(self) -> Reporter {
  Reporter { plan: @plan, logbook: @logbook, notation: @notation }
}
