import random
import ./distances
import ./helpers { plan_of_files, table_of }
import ./model
import ./nested { Nested }

// The steps are 1, 2 and 3.
fn begun(gaps: Str) -> Dispatch {
  Dispatch(table_of("procedure p\nstep a\nstep b\nstep c\n{gaps}"))
}

test "each refusal has its reason" {
  var dispatch = begun("a 10..20 after start\nb 5..8 after a")
  expect dispatch.refusal(2, 15) == :waits_for([1])
  expect dispatch.refusal(1, 9) == :too_early
  expect dispatch.refusal(each(1, 3), 21) == :passes(Deadline { step: 1, time: 20 })

  dispatch.record(1, 20)
  expect dispatch.progress.times[1] == 20
  expect dispatch.progress.times[start] == 0
  expect dispatch.refusal(3, 19) == :in_the_past
  expect dispatch.record(2, 29) fails :passes(Deadline { step: 2, time: 28 })
  dispatch.record(2, 28)
}

test "a gap of zero keeps the order within a second, unless it's written both ways" {
  expect begun("b 0..9 after a").refusal(2, 4) == :waits_for([1])

  var dispatch = begun("b 0 after a")
  dispatch.record(each(1, 2), 4)
  expect dispatch.next_deadline()?.time == 4
}

test "the order is kept however it's worded, and along a chain that avoids start" {
  all_at_30 = "a 30 after start\nb 30 after start\nc 30 after start\n"
  gap = each("b 0.. after a", "a 0..5 before b", "a ..0 after b", "b -5..0 before a")
  var dispatch = begun(all_at_30 + gap + "\nc 0 after b")
  for step in [Size(2), 3] { expect dispatch.refusal(step, 30) == :waits_for([1]) }
  dispatch.record(1, 30)
  for step in [Size(2), 3] { expect dispatch.refusal(step, 30) is none }

  expect begun("a ..0 after start\nb 0.. after start").refusal(2, 0) is none
}

test "a step waits for just those that it has to follow, through any inclusions" (seed: u64) {
  source = Nested(seed)
  (plan, sample) = (plan_of_files(source), source.meaning.sample())
  found = distances.derive(plan.steps.size, plan.bounds) else return
  numbers = source.meaning.steps.filter_map(name => plan.find_step(name))
  for step, from in numbers {
    for other, to in numbers {
      expect links.waits(found, from, to) == sample.has_to_follow(step + 1, other + 1)
    }
  }
}

// Tries every step at every time, and follows one of the allowed moves, until all are done.
test "a move is allowed just when some valid schedule makes it next" (seed: u64) {
  sample = model.small(seed)
  all = sample.schedules()
  var dispatch = Dispatch(table_of(sample.text())), rng = random.new(seed)
  var finishes = copy all, pending = List.filled_by(sample.step_count - 1, index => Size(index + 1))
  while not pending.is_empty() {
    var moves = List<(Size, Int)>()
    for step in pending {
      is_enabled = not pending.any(other => sample.has_to_follow(step, other))
      for time in -1..8 {
        is_allowed = is_enabled and not model.with_next(finishes, pending, step, time).is_empty()
        expect (dispatch.refusal(step, time) is none) == is_allowed
        if is_allowed { moves.push((step, time)) }
      }
    }

    (step, time) = rng.choice(moves) else panic("the pass is stuck")
    dispatch.record(step, time)
    finishes = model.with_next(finishes, pending, step, time)
    pending.retain(other => other != step)
  }
}

test "any run of allowed moves finishes a larger procedure validly" (seed: u64) {
  sample = model.possible(seed, 20, 12)
  var dispatch = Dispatch(table_of(sample.text())), rng = random.new(seed)
  for _ in 1..sample.step_count {
    var moves = List<(Size, Int)>()
    for step in 0..sample.step_count {
      if dispatch.progress.is_done(step) { continue }
      for time in dispatch.progress.now..=dispatch.progress.now + 12 {
        if dispatch.refusal(step, time) is none { moves.push((step, time)) }
      }
    }

    (step, time) = rng.choice(moves) else panic("the pass is stuck")
    dispatch.record(step, time)
  }

  expect sample.is_valid(dispatch.progress.times.filter_map(time => time))
}
