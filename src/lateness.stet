// What it means for every step if one expected step comes as late as it can.
import ./bounds { Expectation }
import ./distances { Distances }
import ./doubt { Leg }

pub type Lateness {
  pub readonly late: Expectation,
  pub readonly to_anchor: List<Int?>,  // Each step's distance to the anchor, in that case.
  first_early: List<Expectation?>,     // The first step on the way there that's taken to be early.
}

// The distances have to allow for early steps already, or this may go around a cycle forever.
pub fn Lateness.new(distances: Distances, all: [Expectation], late: Expectation) -> Lateness {
  var lateness = Lateness {
    late,
    to_anchor: List.filled<Int?>(distances.step_count, none),
    first_early: List.filled<Expectation?>(distances.step_count, none),
  }

  lateness.spread(distances, late.step, -late.most, none)

  // If another expected step has to follow the anchor, it has to do so even if it's early.
  loop {
    var is_settled = true
    for early in all {
      most = lateness.to_anchor[early.step] else continue
      if most >= 0 or early.step == late.step { continue }
      if lateness.to_anchor[early.anchor] is some(known) and known <= early.least + most {
        continue
      }

      lateness.spread(distances, early.anchor, early.least + most, early)
      is_settled = false
    }

    if is_settled { return lateness }
  }
}

// Takes in that the anchor is at most `most` seconds after `via`.
fn Lateness.spread(edit self, distances: Distances, via: Size, most: Int, early: Expectation?) {
  for step in 0..distances.step_count {
    total = (distances.between(step, via) else continue) + most
    if @to_anchor[step] is some(known) and known <= total { continue }
    @to_anchor[step] = total
    @first_early[step] = early
  }
}

// Returns the way from a step to the anchor.
pub fn Lateness.reason(self, distances: Distances, from: Size) -> List<Leg> {
  var legs = List<Leg>(), step = from
  while @first_early[step] is some(early) {
    legs.append([:path(distances.bound(step, early.anchor)), :early(early)])
    step = early.step
  }

  legs + [:path(distances.bound(step, @late.step)), :late(@late)]
}
