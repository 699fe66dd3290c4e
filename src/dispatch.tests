import random
import ./helpers { table_of }
import ./model

// The steps are 1, 2 and 3.
fn begun(gaps: Str) -> Dispatch {
  Dispatch(table_of("procedure p\nstep a\nstep b\nstep c\n{gaps}"))
}

test "each refusal has its reason" {
  var dispatch = begun("a 10..20 after start\nb 5..8 after a")
  expect dispatch.refusal(2, 15) == :waits_for([1])
  expect dispatch.refusal(1, 9) == :too_early
  expect dispatch.refusal(each(1, 3), 21) == :passes(Deadline { step: 1, time: 20 })

  dispatch.record(1, 20)
  expect dispatch.refusal(1, 20) == :already_done(20)
  expect dispatch.refusal(start, 20) == :already_done(0)
  expect dispatch.refusal(3, 19) == :in_the_past
  expect dispatch.record(2, 29) fails :passes(Deadline { step: 2, time: 28 })
  dispatch.record(2, 28)
}

test "a gap of zero keeps the order within a second, unless the second is shared" {
  expect begun("b 0..9 after a").refusal(2, 4) == :waits_for([1])

  var dispatch = begun("b 0 after a")
  dispatch.record(each(1, 2), 4)
  expect dispatch.next_deadline()?.time == 4
}

// Tries every step at every time, and follows one of the allowed moves, until all are done.
test "a move is allowed just when some valid schedule makes it next" (seed: u64) {
  sample = model.small(seed)
  all = sample.schedules()
  var dispatch = Dispatch(table_of(sample.text())), rng = random.new(seed)
  var finishes = copy all, pending = List.filled_by(sample.step_count - 1, index => Size(index + 1))
  while not pending.is_empty() {
    var moves = List<(Size, Int)>()
    for step in pending {
      is_enabled = not pending.any(other => model.has_to_follow(all, step, other))
      for time in -1..8 {
        is_allowed = is_enabled and not model.with_next(finishes, pending, step, time).is_empty()
        expect (dispatch.refusal(step, time) is none) == is_allowed
        if is_allowed { moves.push((step, time)) }
      }
    }

    (step, time) = rng.choice(moves) else panic("the pass is stuck")
    dispatch.record(step, time)
    finishes = model.with_next(finishes, pending, step, time)
    pending.retain(other => other != step)
  }
}

test "any run of allowed moves finishes a larger procedure validly" (seed: u64) {
  sample = model.possible(seed, 20, 12)
  var dispatch = Dispatch(table_of(sample.text())), rng = random.new(seed)
  for _ in 1..sample.step_count {
    var moves = List<(Size, Int)>()
    for step in 0..sample.step_count {
      for time in dispatch.progress.now..=dispatch.progress.now + 12 {
        if dispatch.refusal(step, time) is none { moves.push((step, time)) }
      }
    }

    (step, time) = rng.choice(moves) else panic("the pass is stuck")
    dispatch.record(step, time)
  }

  expect sample.is_valid(dispatch.progress.times.filter_map(time => time))
}
