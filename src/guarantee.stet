// Works out whether a pass is sure, which the literature calls dynamic controllability. Morris and
// Muscettola's rules add the bounds that I have to meet in case the satellite is early or late.
// The pass is sure just if they run out without a contradiction.
import ./bounds { Bound, Expectation }
import ./distances { Distances }
import ./hold_offs { HoldOff }
import ./lateness { Lateness }

// The finishes that stay sure throughout are those that keep to the distances and the hold-offs.
pub type Guarantee {
  pub readonly distances: Distances,
  pub readonly expectations: List<Expectation>,
  pub readonly hold_offs: List<HoldOff>,
}

pub data Unsure {}

type Search { distances: Distances, expectations: List<Expectation> }

pub fn Guarantee.new(take distances: Distances, expectations: [Expectation]) -> Guarantee {
  // Deadlines travel back in time, so beginning with the last step takes the fewest rounds.
  last_first = expectations.sorted_by(each => -distances.earliest(each.step))
  var search = Search { distances, expectations: last_first }
  search.allow_for_early_steps()
  loop {
    known = search.distances.bounds.size
    for late in last_first { search.allow_for_late_step(late) }
    if search.distances.bounds.size == known { break }
  }

  all_hold_offs = expectations.flat_map(late => {
    hold_offs.of(search.distances, Lateness(search.distances, expectations, late))
  })

  search.allow_for_hold_offs(all_hold_offs)
  Guarantee { distances: take search.distances, expectations, hold_offs: all_hold_offs }
}

// Whatever has to come before an expected step can't wait to see it, so it has to be in time for
// the satellite's first chance.
fn Search.allow_for_early_steps(edit self) {
  loop {
    known = @distances.bounds.size
    for early in copy @expectations {
      for bound in @distances.news(early_bounds(@distances, @expectations, early)) { @add(bound) }
    }

    if @distances.bounds.size == known { return }
  }
}

fn early_bounds(distances: Distances, all: [Expectation], early: Expectation) -> List<Bound> {
  var found = List<Bound>()
  for step in 0..distances.step_count {
    most = distances.between(early.step, step) else continue
    if most < 0 or is_due_before(distances, all, step, early) {
      found.push(Bound { from: early.anchor, to: step, most: early.least + most, is_derived: true })
    }
  }

  found
}

// I could answer an expected step in its second, but not if the gaps put my step first.
fn is_due_before(distances: Distances, all: [Expectation], step: Size, early: Expectation) -> Bool {
  distances.order.is_after(early.step, step) and not all.any(each => each.step == step)
}

// Until an expected step comes, it may yet come at its latest. So each other step either allows
// for that, or holds off until it has come, which is no sooner than its first chance.
fn Search.allow_for_late_step(edit self, late: Expectation) {
  known = @distances.bounds.size
  lateness = Lateness(@distances, @expectations, late)
  for bound in @distances.news(late_bounds(lateness)) { @add(bound) }
  if @distances.bounds.size > known { @allow_for_early_steps() }
}

fn late_bounds(lateness: Lateness) -> List<Bound> {
  late = lateness.late
  var found = List<Bound>()
  for step, to_anchor in lateness.to_anchor {
    most = max(to_anchor else continue, -late.least)
    found.push(Bound { from: step, to: late.anchor, most, is_derived: true })
  }

  found
}

// This rules out no more finishes, but makes the distances exact.
fn Search.allow_for_hold_offs(edit self, all: [HoldOff]) {
  loop {
    known = @distances.bounds.size
    for hold_off in all {
      for bound in @distances.news(hold_off.bounds(@distances)) { @add(bound) }
    }

    if @distances.bounds.size == known { return }
  }
}

fn Search.add(edit self, bound: Bound) {
  if @distances.contradicts(bound) { fail Unsure {} }
  if not @distances.implies(bound) { @distances.add(bound) }
}
