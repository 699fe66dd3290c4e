import ./helpers { plan_of }
import ./model

fn distances_of(text: Str) -> Distances? {
  plan = plan_of(text)
  derive(plan.steps.size, plan.bounds)
}

test "gaps add up along a chain, and an open end stays open" {
  found = distances_of("procedure p\nstep a\nstep b\na 5..20 after start\nb 3.. after a")
    else panic("it's possible")
  expect found.between(2, 0) == -8
  expect found.between(0, 2) is none
}

test "a distance is the widest gap in any valid schedule" (seed: u64) {
  sample = model.small_and_risky(seed)
  schedules = sample.schedules()
  derived = distances_of(sample.text())
  expect (derived is none) == schedules.is_empty()

  found = derived else return
  for from in 0..sample.step_count {
    for to in 0..sample.step_count {
      expect found.between(from, to) == schedules.map(times => times[to] - times[from]).max()
    }
  }
}
