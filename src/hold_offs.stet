// Gaps that I only have to keep until the satellite has acted.
import ./bounds { Bound, Expectation }
import ./distances { Distances, is_within }
import ./lateness { Lateness }
import ./links
import ./strategy { is_needed, loses_nothing, wins }

// `step` is at least `least` seconds after `anchor`, or else no earlier than the expected step
// `unless`, whose anchor that is.
pub data HoldOff { step: Size, least: Int, anchor: Size, unless: Size }

// Every strategy that wins keeps to it.
pub spec fn HoldOff.is_needed(self, distances: Distances, expectations: [Expectation]) -> Bool {
  max(@step, max(@anchor, @unless)) < distances.step_count and every plays: List<List<Int>> {
    every play in plays {
      if wins(plays, distances, expectations) {
        play[@step] >= min(play[@unless], play[@anchor] + @least)
      }
    }
  }
}

// Until the expected step comes, I can't tell this play from one in which it comes at its latest.
pub proof fn is_needed_if_late(
  hold_off: HoldOff,
  lateness: Lateness,
  distances: Distances,
  expectations: [Expectation],
) {
  require lateness.is_sound(distances, expectations), expectations.has(lateness.late)
  require hold_off.comes_from(lateness)
  claim hold_off.is_needed(distances, expectations)
}

// Returns those that the links don't imply.
pub fn of(distances: Distances, latenesses: [Lateness]) -> List<HoldOff> {
  proved require every lateness in latenesses { lateness.fits(distances) }
  claim every lateness in latenesses {
    every step in 0..distances.step_count { are_enough(result, distances, lateness, step) }
  }

  claim every hold_off in result {
    any lateness in latenesses { hold_off.comes_from(lateness) }
  }

  var found = List<HoldOff>()
  for lateness in latenesses {
    for step in 0..distances.step_count {
      if of_step(distances, lateness, step) is some(hold_off) { found.push(hold_off) }
    }
  }

  found
}

// Says whether the step has any hold-off that it needs in case of that lateness.
pub spec fn are_enough(
  all: [HoldOff],
  distances: Distances,
  lateness: Lateness,
  step: Size,
) -> Bool {
  require lateness.fits(distances), step < distances.step_count

  late = lateness.late
  most = lateness.to_anchor[step] else return true
  step == late.step
    or links.waits_for(distances, step, late.step)
    or is_within(distances.between(step, late.anchor), most)
    or any each in all {
      each.step == step
        and each.least == -most
        and each.anchor == late.anchor
        and each.unless == late.step
    }
}

pub spec fn HoldOff.comes_from(self, lateness: Lateness) -> Bool {
  @anchor == lateness.late.anchor
    and @unless == lateness.late.step
    and @step < lateness.to_anchor.size
    and lateness.to_anchor[@step] == -@least
}

fn of_step(distances: Distances, lateness: Lateness, step: Size) -> HoldOff? {
  (anchor, unless) = (lateness.late.anchor, lateness.late.step)
  most = try lateness.to_anchor[step]
  if step == unless or links.waits(distances, step, unless) { return none }
  if distances.implies(Bound { from: step, to: anchor, most }) { return none }
  HoldOff { step, least: -most, anchor, unless }
}

// Adds the waits that the hold-offs imply. Their deadlines would only crowd the table.
pub fn add_waits(edit distances: Distances, expectations: [Expectation], all: [HoldOff]) {
  proved require every each in all { each.is_needed(distances, expectations) }
  claim loses_nothing(old distances, distances, expectations)

  if all.is_empty() { return }
  var exact = copy distances
  sharpen(edit exact, expectations, all)
  for from in 0..distances.step_count {
    invariant loses_nothing(old distances, distances, expectations)

    tighten_all(edit distances, expectations, missing_waits(distances, exact, from))
  }
}

fn missing_waits(distances: Distances, exact: Distances, from: Size) -> List<Bound> {
  claim every bound in result {
    bound.is_derived
      and bound.from == from
      and bound.to < distances.step_count
      and exact.implies(bound)
  }

  var found = List<Bound>()
  for to in 0..distances.step_count {
    if exact.between(from, to) is some(most) and most < 0 {
      distances.push_unless_implied(edit found, from, to, most)
    }
  }

  distances.tightest_first(found)
}

// Makes the distances exact for the finishes that keep to the hold-offs.
pub fn sharpen(edit distances: Distances, expectations: [Expectation], all: [HoldOff]) {
  proved require every each in all { each.is_needed(distances, expectations) }
  claim loses_nothing(old distances, distances, expectations)

  loop {
    invariant loses_nothing(old distances, distances, expectations)

    known = distances.bounds.size
    for hold_off in all {
      tighten_all(edit distances, expectations, hold_off.bounds(distances, expectations))
    }

    if distances.bounds.size == known { return }
  }
}

fn tighten_all(edit distances: Distances, expectations: [Expectation], news: [Bound]) {
  proved require every bound in news { is_needed(bound, distances, expectations) }
  claim loses_nothing(old distances, distances, expectations)

  for bound in news { distances.tighten(bound) }
}

// Returns the new bounds that follow whichever way it's met.
fn HoldOff.bounds(self, distances: Distances, expectations: [Expectation]) -> List<Bound> {
  proved require @is_needed(distances, expectations)
  claim every bound in result { is_needed(bound, distances, expectations) }

  var found = List<Bound>()
  for to in 0..distances.step_count {
    if_lapsed = distances.between(@unless, to) else continue
    if_kept = (distances.between(@anchor, to) else continue) - @least
    distances.push_unless_implied(edit found, @step, to, max(if_lapsed, if_kept))
  }

  distances.tightest_first(found)
}

// Leaves out each one that its step meets just by waiting for a step that holds off too.
pub fn reduce(distances: Distances, all: [HoldOff]) -> List<HoldOff> {
  var kept = List<HoldOff>()
  for group in all.chunks_by(hold_off => hold_off.unless) {
    kept.append(group.filter(each => not group.any(other => other.covers(each, distances))))
  }

  kept
}

fn HoldOff.covers(self, other: HoldOff, distances: Distances) -> Bool {
  links.between(distances, other.step, @step) is some(link)
    and link.waits
    and @least - link.most >= other.least
}

// Either way, the step is no earlier than the satellite's first chance. Says whether its link to
// the anchor asks no more than that.
pub fn HoldOff.implies_link(self, distances: Distances) -> Bool {
  distances.between(@step, @anchor) == distances.between(@unless, @anchor)
}
