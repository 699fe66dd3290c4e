// Gaps that I only have to keep until the satellite has acted.
import ./bounds { Bound }
import ./distances { Distances }
import ./lateness { Lateness }
import ./links

// `step` is at least `least` seconds after `anchor`, or else no earlier than the expected step
// `unless`, whose anchor that is.
pub data HoldOff { step: Size, least: Int, anchor: Size, unless: Size }

// Returns those for one expected step that the links don't imply.
pub fn of(distances: Distances, lateness: Lateness) -> List<HoldOff> {
  (anchor, unless) = (lateness.late.anchor, lateness.late.step)
  var found = List<HoldOff>()
  for step, to_anchor in lateness.to_anchor {
    most = to_anchor else continue
    if step == unless or links.between(distances, step, unless)?.waits == true { continue }
    if distances.implies(Bound { from: step, to: anchor, most }) { continue }
    found.push(HoldOff { step, least: -most, anchor, unless })
  }

  found
}

// Adds the waits that the hold-offs imply. The deadlines that they imply would only crowd the
// table.
pub fn add_waits(edit distances: Distances, all: [HoldOff]) {
  if all.is_empty() { return }
  var exact = copy distances
  sharpen(edit exact, all)
  for from in 0..distances.step_count {
    for bound in distances.news(waits_from(exact, from)) { distances.tighten(bound) }
  }
}

fn waits_from(distances: Distances, from: Size) -> List<Bound> {
  var found = List<Bound>()
  for to in 0..distances.step_count {
    if distances.between(from, to) is some(most) and most < 0 {
      found.push(distances.bound(from, to))
    }
  }

  found
}

// Makes the distances exact for the finishes that keep to the hold-offs.
pub fn sharpen(edit distances: Distances, all: [HoldOff]) {
  loop {
    known = distances.bounds.size
    for hold_off in all {
      for bound in distances.news(hold_off.bounds(distances)) { distances.tighten(bound) }
    }

    if distances.bounds.size == known { return }
  }
}

// Returns the bounds that follow whichever way it's met.
fn HoldOff.bounds(self, distances: Distances) -> List<Bound> {
  var found = List<Bound>()
  for to in 0..distances.step_count {
    if_lapsed = distances.between(@unless, to) else continue
    if_kept = (distances.between(@anchor, to) else continue) - @least
    found.push(Bound { from: @step, to, most: max(if_lapsed, if_kept), is_derived: true })
  }

  found
}

// Leaves out each one that its step meets just by waiting for a step that holds off too.
pub fn reduce(distances: Distances, all: [HoldOff]) -> List<HoldOff> {
  var kept = List<HoldOff>()
  for group in all.chunks_by(hold_off => hold_off.unless) {
    kept.append(group.filter(each => not group.any(other => other.covers(each, distances))))
  }

  kept
}

fn HoldOff.covers(self, other: HoldOff, distances: Distances) -> Bool {
  links.between(distances, other.step, @step) is some(link)
    and link.waits
    and @least - link.most >= other.least
}

// Either way, the step is no earlier than the satellite's first chance. Says whether its link to
// the anchor asks no more than that.
pub fn HoldOff.implies_link(self, distances: Distances) -> Bool {
  distances.between(@step, @anchor) == distances.between(@unless, @anchor)
}
