// Random procedures, and what SPEC.md says of them, found in the plainest ways. This calls nothing
// of the compiler's.
import random

pub data SampleGap { step: Size, earliest: Int?, latest: Int?, anchor: Size }

// Step 0 is start, and the others are named s1, s2 and so on.
pub data Sample { step_count: Size, gaps: List<SampleGap> }

pub const horizon = 5

// Its gaps are drawn around a hidden schedule, so it can be carried out. Exact gaps and ties are
// common, since those are where a reduction goes wrong.
pub fn possible(seed: u64, max_steps: Int, span: Int) -> Sample {
  var rng = random.new(seed), gaps = List<SampleGap>()
  step_count = 2 + rng.below(max_steps)
  hidden = List.filled_by(step_count, step => if step == 0 { 0 } else { rng.below(span + 1) })
  for _ in 0..rng.below(2 * step_count) {
    (step, anchor) = (rng.below(step_count), rng.below(step_count))
    actual = hidden[step] - hidden[anchor]
    (below, above) = (rng.below(5), rng.below(5))
    if below == 4 and above == 4 { continue }
    earliest: Int? = if below == 4 { none } else { actual - below * below / 2 }
    latest: Int? = if above == 4 { none } else { actual + above * above / 2 }
    gaps.push(SampleGap { step, earliest, latest, anchor })
  }

  Sample { step_count, gaps }
}

// It can be carried out by `horizon`. Exact gaps force many steps into the same seconds, and gaps
// of zero, worded from either side, put some of those in order.
pub fn tight(seed: u64, max_steps: Int) -> Sample {
  var rng = random.new(seed), gaps = List<SampleGap>()
  step_count = 2 + max(rng.below(max_steps), rng.below(max_steps))
  span = 1 + rng.below(3)
  hidden = List.filled_by(step_count, step => if step == 0 { 0 } else { rng.below(span + 1) })
  for _ in 0..step_count + rng.below(step_count) {
    (step, anchor) = (rng.below(step_count), rng.below(step_count))
    actual = hidden[step] - hidden[anchor]
    var gap = SampleGap { step, earliest: actual, latest: actual, anchor }
    match rng.below(if actual == 0 { 5 } else { 12 }) {
      0 | 1 => gap.earliest = none
      2 | 3 => gap.latest = none
      else => {}
    }

    gaps.push(gap)
  }

  Sample { step_count, gaps }
}

pub fn small(seed: u64) -> Sample { possible(seed, 4, horizon).with_deadlines() }

// Gives every step a deadline, so that `schedules` can list them all.
pub fn Sample.with_deadlines(self) -> Sample {
  var sample = self
  for step in 1..sample.step_count {
    sample.gaps.push(SampleGap { step, earliest: none, latest: horizon, anchor: 0 })
  }

  sample
}

// About half of these can't be carried out.
pub fn small_and_risky(seed: u64) -> Sample {
  var sample = small(seed), rng = random.new(~seed)
  (step, anchor) = (rng.below(sample.step_count), rng.below(sample.step_count))
  sample.gaps.push(SampleGap { step, earliest: rng.below(6) - 2, latest: none, anchor })
  sample
}

pub fn step_name(step: Int) -> Text {
  if step == 0 { "start" } else { "s{step}" }
}

pub fn step_number(name: Str) -> Size {
  if name == "start" { return 0 }
  Size(name.trim_prefix("s").to_int() else panic("it's a sample's step"))
}

pub fn Sample.text(self) -> Text {
  var text = "procedure sample\n"
  for step in 1..@step_count { text.add("step {step_name(step)}\n") }
  for gap in @gaps {
    low = gap.earliest.map(end => "{end}") else ""
    high = gap.latest.map(end => "{end}") else ""
    text.add("{step_name(gap.step)} {low}..{high} after {step_name(gap.anchor)}\n")
  }

  text
}

pub fn Sample.is_valid(self, schedule: [Int]) -> Bool {
  schedule[0] == 0 and schedule.all(time => time >= 0) and @gaps.all(gap => {
    actual = schedule[gap.step] - schedule[gap.anchor]
    (gap.earliest else actual) <= actual <= (gap.latest else actual)
  })
}

// Returns every valid schedule of a small sample.
pub fn Sample.schedules(self) -> List<List<Int>> {
  var all: List<List<Int>> = [[0]]
  for _ in 1..@step_count {
    all = all.flat_map(begun => List.filled_by(horizon + 1, time => begun + [time]))
  }

  all.filter(schedule => @is_valid(schedule))
}

// Returns the schedules in which `step` happens at `time`, and no pending step comes before it.
pub fn with_next(
  schedules: [List<Int>],
  pending: [Size],
  step: Size,
  time: Int,
) -> List<List<Int>> {
  schedules.filter(times => times[step] == time and pending.all(other => times[other] >= time))
}

// Says whether a sample of any size has a valid schedule, by putting off whichever step a gap finds
// too early. A delay is passed along fewer gaps than there are steps, unless it goes on forever.
pub fn Sample.is_possible(self) -> Bool {
  var times = List.filled(@step_count, 0)
  for _ in 0..@step_count {
    if @is_valid(times) { return true }
    for gap in @gaps {
      if gap.earliest is some(least) {
        times[gap.step] = max(times[gap.step], times[gap.anchor] + least)
      }

      if gap.latest is some(most) {
        times[gap.anchor] = max(times[gap.anchor], times[gap.step] - most)
      }
    }
  }

  false
}

fn Sample.allows(self, gap: SampleGap) -> Bool {
  Sample { step_count: @step_count, gaps: @gaps + [gap] }.is_possible()
}

pub fn Sample.is_always_later(self, step: Size, other: Size) -> Bool {
  not @allows(SampleGap { step, earliest: none, latest: 0, anchor: other })
}

// Says whether a chain of gaps, each by its own range, puts `step` no earlier than `other`.
fn Sample.is_written_after(self, step: Size, other: Size) -> Bool {
  var reached: List<Size> = [step]
  for _ in 0..@step_count {
    for gap in @gaps {
      if gap.step == 0 or gap.anchor == 0 { continue }
      if reached.has(gap.step) and (gap.earliest else -1) >= 0 { reached.push_unique(gap.anchor) }
      if reached.has(gap.anchor) and (gap.latest else 1) <= 0 { reached.push_unique(gap.step) }
    }
  }

  reached.has(other)
}

pub fn Sample.is_written_later(self, step: Size, other: Size) -> Bool {
  @is_written_after(step, other) and not @is_written_after(other, step)
}

pub fn Sample.has_to_follow(self, step: Size, other: Size) -> Bool {
  @is_always_later(step, other) or @is_written_later(step, other)
}

// A pass that's under way.
pub data Pass {
  sample: Sample,
  finishes: Sample,  // The sample, with gaps that say what has happened.
  pending: List<Size>,
  now: Int = 0,
}

pub fn Pass.new(sample: Sample) -> Pass {
  pending = List.filled_by(sample.step_count - 1, index => Size(index + 1))
  Pass { sample, finishes: sample, pending }
}

// Returns the pass once `step` has happened, whether or not that was right.
pub fn Pass.after(self, step: Size, time: Int) -> Pass {
  var finishes = @finishes
  finishes.gaps.push(SampleGap { step, earliest: none, latest: time, anchor: 0 })
  for other in @pending {
    finishes.gaps.push(SampleGap { step: other, earliest: time, latest: none, anchor: 0 })
  }

  Pass { sample: @sample, finishes, pending: @pending.filter(other => other != step), now: time }
}

// Says whether some valid finish does the step at that time.
pub fn Pass.can_use(self, step: Size, time: Int) -> Bool {
  @finishes.allows(SampleGap { step, earliest: time, latest: time, anchor: 0 })
}

// Returns each step that may be next, with each of its times up to `last`.
pub fn Pass.moves(self, last: Int) -> List<(Size, Int)> {
  enabled = @pending.filter(step => not @pending.any(other => @sample.has_to_follow(step, other)))
  @right_lines_for(enabled, last)
}

// Returns each line up to `last` that leaves a valid finish, whether or not it's in its turn.
pub fn Pass.right_lines(self, last: Int) -> List<(Size, Int)> { @right_lines_for(@pending, last) }

fn Pass.right_lines_for(self, steps: [Size], last: Int) -> List<(Size, Int)> {
  var lines = List<(Size, Int)>()
  for step in steps {
    for time in @now..=last {
      if @after(step, time).finishes.is_possible() { lines.push((step, time)) }
    }
  }

  lines
}

test "putting steps off agrees with trying every schedule" (seed: u64) {
  sample = small_and_risky(seed)
  all = sample.schedules()
  expect sample.is_possible() == not all.is_empty()

  for step in 0..sample.step_count {
    for time in -1..=horizon + 1 {
      expect Pass(sample).can_use(step, time) == all.any(times => times[step] == time)
    }

    for other in 0..sample.step_count {
      expect sample.is_always_later(step, other) == all.all(times => times[step] > times[other])
    }
  }
}

test "plenty of tight samples have a step that waits for one whose second it has to share" {
  samples = List.filled_by(100, seed => tight(u64(seed), 9))
  expect 25 <= samples.count(sample => sample.gaps.any(gap => {
    sample.has_to_follow(gap.step, gap.anchor)
      and not sample.allows(SampleGap { ..gap, earliest: 1, latest: none })
  }))
}
