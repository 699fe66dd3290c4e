// What's left of a pass with expected steps, as a procedure of its own that can be judged afresh.
import ./bounds { Bound, Expectation, start }
import ./distances { Distances }
import ./doubt { Doubt }
import ./guarantee { Guarantee }
import ./progress { Progress }

pub type Outlook {
  distances: Distances,  // These take in the times so far.
  to_come: List<Expectation>,
}

pub fn Outlook.new(take distances: Distances, expectations: [Expectation]) -> Outlook {
  Outlook { distances, to_come: expectations }
}

// The progress has to have a valid finish.
pub fn Outlook.advance(edit self, progress: Progress) {
  for bound in new_bounds(@distances, progress) { @distances.tighten(bound) }
  @to_come = @to_come.filter_map(each => what_is_left(each, progress))
}

fn new_bounds(distances: Distances, progress: Progress) -> List<Bound> {
  var found = List<Bound>()
  for step, done_at in progress.times {
    distances.push_unless_implied(edit found, step, start, -progress.time_or_now(step))
    if done_at is some(time) { distances.push_unless_implied(edit found, start, step, time) }
  }

  distances.tightest_first(found)
}

// A log may list one second's steps in any order, so a step could still come in this one.
fn what_is_left(expectation: Expectation, progress: Progress) -> Expectation? {
  if progress.is_done(expectation.step) { return none }
  waited = progress.now - progress.time_or_now(expectation.anchor)
  Expectation { ..expectation, least: max(expectation.least, waited) }
}

pub fn Outlook.is_all_mine(self) -> Bool { @to_come.is_empty() }

// Returns none if the pass is at risk.
pub fn Outlook.guarantee(self) -> Guarantee? {
  Guarantee(@distances, @to_come) catch Doubt(_) { return none }
}
