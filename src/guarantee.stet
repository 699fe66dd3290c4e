// Works out whether a pass is sure, which the literature calls dynamic controllability. Morris and
// Muscettola's rules add the bounds that I have to meet in case the satellite is early or late.
// The pass is sure just if they run out without a contradiction.
import ./bounds { Bound, Expectation }
import ./distances { Distances }
import ./doubt { Doubt, Leg }
import ./hold_offs { HoldOff }
import ./lateness { Lateness }

// The finishes that stay sure throughout are those that keep to the distances and the hold-offs.
pub type Guarantee {
  pub readonly distances: Distances,
  pub readonly expectations: List<Expectation>,
  pub readonly hold_offs: List<HoldOff>,
}

type Search {
  distances: Distances,
  expectations: List<Expectation>,
  reasons: Map<Size, List<Leg>> = Map(),
}

// Fails with a Doubt if the pass isn't sure.
pub fn Guarantee.new(take distances: Distances, expectations: [Expectation]) -> Guarantee {
  // Deadlines travel back in time, so beginning with the last step takes the fewest rounds.
  last_first = expectations.sorted_by(each => -distances.earliest(each.step))
  var search = Search { distances, expectations: last_first }
  search.settle()

  // Some waits only follow from the hold-offs. They rule out no more finishes, but have to be
  // shown.
  hold_offs.add_waits(edit search.distances, search.hold_offs())
  search.settle()
  Guarantee { hold_offs: search.hold_offs(), distances: take search.distances, expectations }
}

fn Search.settle(edit self) {
  @allow_for_early_steps()
  loop {
    known = @distances.bounds.size
    for late in copy @expectations { @allow_for_late_step(late) }
    if @distances.bounds.size == known { return }
  }
}

fn Search.hold_offs(self) -> List<HoldOff> {
  @expectations.flat_map(
    late => hold_offs.of(@distances, Lateness(@distances, @expectations, late))
  )
}

// Whatever has to come before an expected step can't wait to see it, so it has to be in time for
// the satellite's first chance.
fn Search.allow_for_early_steps(edit self) {
  loop {
    known = @distances.bounds.size
    for early in copy @expectations {
      for bound in @distances.news(early_bounds(@distances, @expectations, early)) {
        if @distances.implies(bound) { continue }
        rest = @distances.bound(early.step, bound.to)
        @add(bound, [:early(early), if rest.most < 0 { :path(rest) } else { :written_order(rest) }])
      }
    }

    if @distances.bounds.size == known { return }
  }
}

fn early_bounds(distances: Distances, all: [Expectation], early: Expectation) -> List<Bound> {
  var found = List<Bound>()
  for step in 0..distances.step_count {
    most = distances.between(early.step, step) else continue
    if most < 0 or is_due_before(distances, all, step, early) {
      found.push(Bound { from: early.anchor, to: step, most: early.least + most, is_derived: true })
    }
  }

  found
}

// I could answer an expected step in its second, but not if the gaps put my step first.
fn is_due_before(distances: Distances, all: [Expectation], step: Size, early: Expectation) -> Bool {
  distances.order.is_after(early.step, step) and not all.any(each => each.step == step)
}

// Until an expected step comes, it may yet come at its latest. So each other step either allows
// for that, or holds off until it has come, which is no sooner than its first chance.
fn Search.allow_for_late_step(edit self, late: Expectation) {
  known = @distances.bounds.size
  lateness = Lateness(@distances, @expectations, late)
  for bound in @distances.news(late_bounds(lateness)) {
    if not @distances.implies(bound) { @add(bound, lateness.reason(@distances, bound.from)) }
  }

  if @distances.bounds.size > known { @allow_for_early_steps() }
}

fn late_bounds(lateness: Lateness) -> List<Bound> {
  late = lateness.late
  var found = List<Bound>()
  for step, to_anchor in lateness.to_anchor {
    most = max(to_anchor else continue, -late.least)
    found.push(Bound { from: step, to: late.anchor, most, is_derived: true })
  }

  found
}

fn Search.add(edit self, bound: Bound, take reason: List<Leg>) {
  if @distances.contradicts(bound) {
    reason.push(:path(@distances.bound(bound.to, bound.from)))
    fail Doubt { bounds: @distances.bounds, reasons: @reasons, legs: reason }
  }

  @reasons[@distances.bounds.size] = reason
  @distances.add(bound)
}
