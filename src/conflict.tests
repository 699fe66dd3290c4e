import ./helpers { plan_of }
import ./model

test "a contradiction always has a cycle, which visits no step twice" (seed: u64) {
  sample = model.small_and_risky(seed)
  if not sample.schedules().is_empty() { return }

  plan = plan_of(sample.text())
  steps = find_cycle(plan.steps.size, plan.bounds).map(move => move.bound.to)
  expect Set.of(steps).size == steps.size
  expect steps.min() == steps[0]
}
