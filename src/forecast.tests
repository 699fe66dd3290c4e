import random
import ./helpers { table_of }
import ./model

test "a time narrows windows that are several gaps away" {
  var dispatch =
    Dispatch(table_of("procedure p\nstep a\nstep b\nstep c\nb 5..20 after a\nc 10..30 after b"))

  expect windows(dispatch).map(window => window.earliest) == [0, 0, 5, 15]
  expect windows(dispatch)[3].latest is none

  dispatch.record(1, 7)
  expect windows(dispatch).map(window => window.earliest) == [0, 7, 12, 22]
  expect windows(dispatch)[3].latest == 57
}

test "a window holds just the times that some valid finish has" (seed: u64) {
  sample = model.small(seed)
  all = sample.schedules()
  var dispatch = Dispatch(table_of(sample.text())), rng = random.new(seed)
  actual = rng.choice(all) else panic("the sample is possible")
  var finishes = copy all, pending = List.filled_by(sample.step_count - 1, index => Size(index + 1))
  while not pending.is_empty() {
    for step in pending {
      (first, last) =
        (earliest(dispatch, step), latest(dispatch, step) else panic("it has a deadline"))
      expect Set.of(finishes.map(times => times[step]))
        == Set.of(List.filled_by(last - first + 1, offset => first + offset))
    }

    enabled = pending.filter(step => not pending.any(other => sample.has_to_follow(step, other)))
    next = enabled.min_by(step => actual[step]) else panic("some step is enabled")
    dispatch.record(next, actual[next])
    finishes = model.with_next(finishes, pending, next, actual[next])
    pending.retain(other => other != next)
  }
}
