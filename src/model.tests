// Random procedures, and what SPEC.md says of them, found in the plainest ways. This calls nothing
// of the compiler's.
import random

pub data SampleGap { step: Size, earliest: Int?, latest: Int?, anchor: Size }

// Step 0 is start, and the others are named s1, s2 and so on.
pub data Sample { step_count: Size, gaps: List<SampleGap> }

pub const horizon = 5

// Its gaps are drawn around a hidden schedule, so it can be carried out. Exact gaps and ties are
// common, since those are where a reduction goes wrong.
pub fn possible(seed: u64, max_steps: Int, span: Int) -> Sample {
  var rng = random.new(seed), gaps = List<SampleGap>()
  step_count = 2 + rng.below(max_steps)
  hidden = List.filled_by(step_count, step => if step == 0 { 0 } else { rng.below(span + 1) })
  for _ in 0..rng.below(2 * step_count) {
    (step, anchor) = (rng.below(step_count), rng.below(step_count))
    actual = hidden[step] - hidden[anchor]
    (below, above) = (rng.below(5), rng.below(5))
    if below == 4 and above == 4 { continue }
    earliest: Int? = if below == 4 { none } else { actual - below * below / 2 }
    latest: Int? = if above == 4 { none } else { actual + above * above / 2 }
    gaps.push(SampleGap { step, earliest, latest, anchor })
  }

  Sample { step_count, gaps }
}

// Every step has a deadline, so that `schedules` can list them all.
pub fn small(seed: u64) -> Sample {
  var sample = possible(seed, 4, horizon)
  for step in 1..sample.step_count {
    sample.gaps.push(SampleGap { step, earliest: none, latest: horizon, anchor: 0 })
  }

  sample
}

// About half of these can't be carried out.
pub fn small_and_risky(seed: u64) -> Sample {
  var sample = small(seed), rng = random.new(~seed)
  (step, anchor) = (rng.below(sample.step_count), rng.below(sample.step_count))
  sample.gaps.push(SampleGap { step, earliest: rng.below(6) - 2, latest: none, anchor })
  sample
}

pub fn step_name(step: Int) -> Text {
  if step == 0 { "start" } else { "s{step}" }
}

pub fn step_number(name: Str) -> Size {
  Size(name.trim_prefix("s").to_int() else panic("it's a sample's step"))
}

pub fn Sample.text(self) -> Text {
  var text = "procedure sample\n"
  for step in 1..@step_count { text.add("step {step_name(step)}\n") }
  for gap in @gaps {
    low = gap.earliest.map(end => "{end}") else ""
    high = gap.latest.map(end => "{end}") else ""
    text.add("{step_name(gap.step)} {low}..{high} after {step_name(gap.anchor)}\n")
  }

  text
}

pub fn Sample.is_valid(self, schedule: [Int]) -> Bool {
  schedule[0] == 0 and schedule.all(time => time >= 0) and @gaps.all(gap => {
    actual = schedule[gap.step] - schedule[gap.anchor]
    (gap.earliest else actual) <= actual <= (gap.latest else actual)
  })
}

// Returns every valid schedule of a small sample.
pub fn Sample.schedules(self) -> List<List<Int>> {
  var all: List<List<Int>> = [[0]]
  for _ in 1..@step_count {
    all = all.flat_map(begun => List.filled_by(horizon + 1, time => begun + [time]))
  }

  all.filter(schedule => @is_valid(schedule))
}

// Says whether `step` is never before `other`, and sometimes after it.
pub fn has_to_follow(schedules: [List<Int>], step: Size, other: Size) -> Bool {
  schedules.all(times => times[step] >= times[other])
    and schedules.any(times => times[step] > times[other])
}

// Returns the schedules in which `step` happens at `time`, and no pending step comes before it.
pub fn with_next(
  schedules: [List<Int>],
  pending: [Size],
  step: Size,
  time: Int,
) -> List<List<Int>> {
  schedules.filter(times => times[step] == time and pending.all(other => times[other] >= time))
}

// Says whether a sample of any size has a valid schedule, by putting off whichever step a gap finds
// too early. A delay is passed along fewer gaps than there are steps, unless it goes on forever.
pub fn Sample.is_possible(self) -> Bool {
  var times = List.filled(@step_count, 0)
  for _ in 0..@step_count {
    if @is_valid(times) { return true }
    for gap in @gaps {
      if gap.earliest is some(least) {
        times[gap.step] = max(times[gap.step], times[gap.anchor] + least)
      }

      if gap.latest is some(most) {
        times[gap.anchor] = max(times[gap.anchor], times[gap.step] - most)
      }
    }
  }

  false
}

fn Sample.allows(self, gap: SampleGap) -> Bool {
  Sample { step_count: @step_count, gaps: @gaps + [gap] }.is_possible()
}

pub fn Sample.has_to_follow(self, step: Size, other: Size) -> Bool {
  not @allows(SampleGap { step, earliest: none, latest: -1, anchor: other })
    and @allows(SampleGap { step, earliest: 1, latest: none, anchor: other })
}

// A pass that's under way.
pub data Pass {
  sample: Sample,
  finishes: Sample,  // The sample, with gaps that say what has happened.
  pending: List<Size>,
  now: Int = 0,
}

pub fn Pass.new(sample: Sample) -> Pass {
  pending = List.filled_by(sample.step_count - 1, index => Size(index + 1))
  Pass { sample, finishes: sample, pending }
}

// Returns the pass once `step` has happened, whether or not that was right.
pub fn Pass.after(self, step: Size, time: Int) -> Pass {
  var finishes = @finishes
  finishes.gaps.push(SampleGap { step, earliest: none, latest: time, anchor: 0 })
  for other in @pending {
    finishes.gaps.push(SampleGap { step: other, earliest: time, latest: none, anchor: 0 })
  }

  Pass { sample: @sample, finishes, pending: @pending.filter(other => other != step), now: time }
}

// Says whether some valid finish does the step at that time.
pub fn Pass.can_use(self, step: Size, time: Int) -> Bool {
  @finishes.allows(SampleGap { step, earliest: time, latest: time, anchor: 0 })
}

// Returns each step that may be next, with each of its times up to `last`.
pub fn Pass.moves(self, last: Int) -> List<(Size, Int)> {
  var moves = List<(Size, Int)>()
  for step in @pending {
    if @pending.any(other => @sample.has_to_follow(step, other)) { continue }
    for time in @now..=last {
      if @after(step, time).finishes.is_possible() { moves.push((step, time)) }
    }
  }

  moves
}

test "putting steps off agrees with trying every schedule" (seed: u64) {
  sample = small_and_risky(seed)
  all = sample.schedules()
  expect sample.is_possible() == not all.is_empty()

  for step in 0..sample.step_count {
    for time in -1..=horizon + 1 {
      expect Pass(sample).can_use(step, time) == all.any(times => times[step] == time)
    }

    for other in 0..sample.step_count {
      expect sample.has_to_follow(step, other) == has_to_follow(all, step, other)
    }
  }
}
