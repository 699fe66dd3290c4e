// Random procedures, and what SPEC.md says of them, found by trying every schedule. This calls
// nothing of the compiler's.
import random

pub data SampleGap { step: Size, earliest: Int?, latest: Int?, anchor: Size }

// Step 0 is start, and the others are named s1, s2 and so on.
pub data Sample { step_count: Size, gaps: List<SampleGap> }

const horizon = 5

// Its gaps are drawn around a hidden schedule, so it can be carried out. Exact gaps and ties are
// common, since those are where a reduction goes wrong.
pub fn possible(seed: u64, max_steps: Int, span: Int) -> Sample {
  var rng = random.new(seed), gaps = List<SampleGap>()
  step_count = 2 + rng.below(max_steps)
  hidden = List.filled_by(step_count, step => if step == 0 { 0 } else { rng.below(span + 1) })
  for _ in 0..rng.below(2 * step_count) {
    (step, anchor) = (rng.below(step_count), rng.below(step_count))
    actual = hidden[step] - hidden[anchor]
    (below, above) = (rng.below(5), rng.below(5))
    if below == 4 and above == 4 { continue }
    earliest: Int? = if below == 4 { none } else { actual - below * below / 2 }
    latest: Int? = if above == 4 { none } else { actual + above * above / 2 }
    gaps.push(SampleGap { step, earliest, latest, anchor })
  }

  Sample { step_count, gaps }
}

// Every step has a deadline, so that `schedules` can list them all.
pub fn small(seed: u64) -> Sample {
  var sample = possible(seed, 4, horizon)
  for step in 1..sample.step_count {
    sample.gaps.push(SampleGap { step, earliest: none, latest: horizon, anchor: 0 })
  }

  sample
}

// About half of these can't be carried out.
pub fn small_and_risky(seed: u64) -> Sample {
  var sample = small(seed), rng = random.new(~seed)
  (step, anchor) = (rng.below(sample.step_count), rng.below(sample.step_count))
  sample.gaps.push(SampleGap { step, earliest: rng.below(6) - 2, latest: none, anchor })
  sample
}

pub fn step_name(step: Int) -> Text {
  if step == 0 { "start" } else { "s{step}" }
}

pub fn Sample.text(self) -> Text {
  var text = "procedure sample\n"
  for step in 1..@step_count { text.add("step {step_name(step)}\n") }
  for gap in @gaps {
    low = gap.earliest.map(end => "{end}") else ""
    high = gap.latest.map(end => "{end}") else ""
    text.add("{step_name(gap.step)} {low}..{high} after {step_name(gap.anchor)}\n")
  }

  text
}

pub fn Sample.is_valid(self, schedule: [Int]) -> Bool {
  schedule[0] == 0 and schedule.all(time => time >= 0) and @gaps.all(gap => {
    actual = schedule[gap.step] - schedule[gap.anchor]
    (gap.earliest else actual) <= actual <= (gap.latest else actual)
  })
}

// Returns every valid schedule of a small sample.
pub fn Sample.schedules(self) -> List<List<Int>> {
  var all: List<List<Int>> = [[0]]
  for _ in 1..@step_count {
    all = all.flat_map(begun => List.filled_by(horizon + 1, time => begun + [time]))
  }

  all.filter(schedule => @is_valid(schedule))
}

// Says whether `step` is never before `other`, and sometimes after it.
pub fn has_to_follow(schedules: [List<Int>], step: Size, other: Size) -> Bool {
  schedules.all(times => times[step] >= times[other])
    and schedules.any(times => times[step] > times[other])
}

// Returns the schedules in which `step` happens at `time`, and no pending step comes before it.
pub fn with_next(
  schedules: [List<Int>],
  pending: [Size],
  step: Size,
  time: Int,
) -> List<List<Int>> {
  schedules.filter(times => times[step] == time and pending.all(other => times[other] >= time))
}
