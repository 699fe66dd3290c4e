import ./helpers { plan_of }
import ./model

test "a contradiction always has a cycle, which visits no step twice" (seed: u64) {
  sample = model.small_and_risky(seed)
  if not sample.schedules().is_empty() { return }

  plan = plan_of(sample.text())
  steps = find_cycle(plan.steps.size, plan.bounds).map(position => plan.bounds[position].to)
  expect Set.of(steps).size == steps.size
  expect steps.min() == steps[0]
}

test "the check refuses a cycle that's empty, open, broken or not negative" {
  there = Bound { from: 2, to: 1, most: -5 }
  expect demonstrates_conflict([there, Bound { from: 1, to: 2, most: 4 }])
  expect not demonstrates_conflict([])
  expect not demonstrates_conflict([there])
  expect not demonstrates_conflict([there, Bound { from: 1, to: 3, most: 4 }])
  expect not demonstrates_conflict([there, Bound { from: 1, to: 2, most: 5 }])
}
