// Works out whether a pass is sure, which the literature calls dynamic controllability. Morris and
// Muscettola's rules add the bounds that I have to meet in case the satellite is early or late.
// The pass is sure just if they run out without a contradiction.
import ./bounds { Bound, Expectation, are_among }
import ./distances { Distances, is_within }
import ./doubt { Doubt, Leg }
import ./hold_offs { HoldOff }
import ./lateness { Lateness }
import ./strategy { is_hopeless, is_needed, loses_nothing, wins }

// The finishes that stay sure throughout are those that keep to the distances and the hold-offs.
pub type Guarantee {
  pub readonly distances: Distances,
  pub readonly expectations: List<Expectation>,
  pub readonly latenesses: List<Lateness>,
  pub readonly hold_offs: List<HoldOff>,
}
  // No rule has anything to add. safety.stet proves that this is enough.
  claim every early in @expectations { allows_for_early(@distances, early) }
  claim every late in @expectations {
    any lateness in @latenesses { lateness.late == late }
  }
  claim every lateness in @latenesses { allows_for_late(@distances, @expectations, lateness) }
  claim every lateness in @latenesses {
    every step in 0..@distances.step_count {
      hold_offs.are_enough(@hold_offs, @distances, lateness, step)
    }
  }

  claim every hold_off in @hold_offs {
    any lateness in @latenesses { hold_off.comes_from(lateness) }
  }

// Whatever has to come before the expected step is in time, even if that comes at its earliest.
pub spec fn allows_for_early(distances: Distances, early: Expectation) -> Bool {
  max(early.step, early.anchor) < distances.step_count and every step in 0..distances.step_count {
    if distances.between(early.step, step) is some(most) and most < 0 {
      is_within(distances.between(early.anchor, step), early.least + most)
    }
  }
}

// Each step allows for the expected one's latest time, or else comes no sooner than its first.
pub spec fn allows_for_late(distances: Distances, all: [Expectation], lateness: Lateness) -> Bool {
  lateness.is_complete(distances, all) and every step in 0..distances.step_count {
    if lateness.to_anchor[step] is some(most) {
      is_within(distances.between(step, lateness.late.anchor), max(most, -lateness.late.least))
    }
  }
}

// Tightens the distances until they allow for every choice that the satellite has.
type Search {
  distances: Distances,
  expectations: List<Expectation>,

  // Why each bound was added, by its position in `distances.bounds`. If the pass turns out not to
  // be sure, these lead back to the lines that are to blame.
  reasons: Map<Size, List<Leg>> = Map(),
}
  claim are_among(@expectations, @distances.step_count)

// Fails with a Doubt if the pass isn't sure.
pub fn Guarantee.new(take distances: Distances, expectations: [Expectation]) -> Guarantee {
  require every each in expectations { max(each.step, each.anchor) < distances.step_count }
  claim if fails { is_hopeless(old distances, expectations) }
  claim if succeeds { loses_nothing(old distances, result.distances, expectations) }
  claim if succeeds { result.expectations == expectations }

  claim if succeeds {
    every hold_off in result.hold_offs { hold_off.is_needed(old distances, expectations) }
  }

  var search = Search { distances, expectations }
  var latenesses = search.settle()

  // Some waits only follow from the hold-offs. They rule out no finish, but have to be shown.
  so_far = search.hold_offs(latenesses)
  hold_offs.add_waits(edit search.distances, expectations, so_far)
  latenesses = search.settle()
  Guarantee {
    hold_offs: search.hold_offs(latenesses),
    distances: take search.distances,
    expectations,
    latenesses,
  }
}

fn Search.hold_offs(self, latenesses: [Lateness]) -> List<HoldOff> {
  proved require every lateness in latenesses {
    lateness.is_sound(@distances, @expectations) and @expectations.has(lateness.late)
  }

  claim every hold_off in result { hold_off.is_needed(@distances, @expectations) }

  found = hold_offs.of(@distances, latenesses)
  prove every hold_off in found {
    every lateness in latenesses {
      if hold_off.comes_from(lateness) { hold_off.is_needed(@distances, @expectations) }
    }
  } by {
    hold_offs.is_needed_if_late(hold_off, lateness, @distances, @expectations)
  }

  found
}

// Applies the rules for early and late steps until neither has a bound to add, since each one's
// bounds may call for more of the other's. Returns each expected step's lateness at that point.
fn Search.settle(edit self) -> List<Lateness> {
  claim @expectations == old @expectations
  claim if fails { is_hopeless(old @distances, @expectations) }
  claim if succeeds { loses_nothing(old @distances, @distances, @expectations) }
  claim if succeeds {
    every early in @expectations { allows_for_early(@distances, early) }
  }

  claim if succeeds {
    every late in @expectations {
      any each in result { each.late == late }
    }
  }

  claim if succeeds {
    every lateness in result {
      allows_for_late(@distances, @expectations, lateness)
        and lateness.is_sound(@distances, @expectations)
    }
  }

  @tighten_for_early_steps()
  loop {
    if settled_latenesses(@distances, @expectations) is some(settled) { return settled }
    @tighten_for_late_steps()
  }
}

// Returns none if any of them calls for a new bound.
fn settled_latenesses(distances: Distances, all: [Expectation]) -> List<Lateness>? {
  proved require are_among(all, distances.step_count)
  claim if result is some(found) {
    found.size == all.size and every index, lateness in found {
      lateness.late == all[index]
        and allows_for_late(distances, all, lateness)
        and lateness.is_sound(distances, all)
    }
  }

  var settled = List<Lateness>()
  for late in all {
    lateness = Lateness(distances, all, late)
    if not late_bounds(distances, all, lateness).is_empty() { return none }
    settled.push(lateness)
  }

  settled
}

// Deadlines travel back in time. So, as in Morris's cubic algorithm, a step is put off until after
// each one whose anchor it delays by being late. In another order, each could take its own round.
fn Search.tighten_for_late_steps(edit self) {
  proved require every early in @expectations { allows_for_early(@distances, early) }
  claim @expectations == old @expectations
  claim if fails { is_hopeless(old @distances, @expectations) }
  claim if succeeds { loses_nothing(old @distances, @distances, @expectations) }
  claim if succeeds {
    every early in @expectations { allows_for_early(@distances, early) }
  }

  all = copy @expectations
  var untried = all.sorted_by(each => -@distances.earliest(each.step))
  var stack = List<Expectation>()
  while not (stack.is_empty() and untried.is_empty()) {
    invariant loses_nothing(old @distances, @distances, all)
    invariant every each in untried { all.has(each) }
    invariant every each in stack { all.has(each) }

    late = stack.pop() else untried.remove(0)
    lateness = Lateness(@distances, all, late)
    if lateness.find_delayed(untried) is some(position) {
      stack.append([late, untried.remove(position)])
      continue
    }

    news = late_bounds(@distances, all, lateness)
    if news.is_empty() { continue }
    @add_late_bounds(lateness, news)
    @tighten_for_early_steps()
  }
}

// One step's bounds may call for more of another's, so this goes around until none is new.
fn Search.tighten_for_early_steps(edit self) {
  claim @expectations == old @expectations
  claim if fails { is_hopeless(old @distances, @expectations) }
  claim if succeeds { loses_nothing(old @distances, @distances, @expectations) }
  claim if succeeds {
    every early in @expectations { allows_for_early(@distances, early) }
  }

  all = copy @expectations
  is_mine = my_steps(@distances.step_count, all)
  loop {
    invariant loses_nothing(old @distances, @distances, all)

    var is_settled = true
    for index, early in all {
      invariant if is_settled {
        every done in all[..index] { allows_for_early(@distances, done) }
      }

      news = early_bounds(@distances, all, is_mine, early)
      if news.is_empty() { continue }
      @add_early_bounds(early, news)
      is_settled = false
    }

    if is_settled { return }
  }
}

// Whatever has to come before an expected step can't wait to see it, so it has to be in time for
// the satellite's first chance.
fn early_bounds(
  distances: Distances,
  all: [Expectation],
  is_mine: [Bool],
  early: Expectation,
) -> List<Bound> {
  proved require are_among(all, distances.step_count), all.has(early)
  proved require is_mine == my_steps(distances.step_count, all)
  claim if result.is_empty() { allows_for_early(distances, early) }
  claim every bound in result { is_needed(bound, distances, all) }

  var found = List<Bound>()
  for step in 0..distances.step_count {
    most = distances.between(early.step, step) else continue

    // I could answer an expected step in its second, but not if the gaps put my step first.
    if most < 0 or (is_mine[step] and distances.order.is_after(early.step, step)) {
      prove every plays: List<List<Int>> {
        every play in plays {
          if wins(plays, distances, all) { play[step] <= play[early.anchor] + early.least + most }
        }
      }

      distances.push_unless_implied(edit found, early.anchor, step, early.least + most)
    }
  }

  distances.tightest_first(found)
}

fn my_steps(step_count: Size, all: [Expectation]) -> List<Bool> {
  claim result.size == step_count
  claim every step in 0..step_count {
    result[step] == every each in all { each.step != step }
  }

  var is_mine = List.filled(step_count, true)
  for each in all { is_mine[each.step] = false }
  is_mine
}

// Until an expected step comes, it may yet come at its latest. So each other step either allows
// for that, or holds off until it has come, which is no sooner than its first chance.
fn late_bounds(distances: Distances, all: [Expectation], lateness: Lateness) -> List<Bound> {
  proved require lateness.is_sound(distances, all), all.has(lateness.late)
  claim every bound in result { is_needed(bound, distances, all) }
  claim every step in 0..distances.step_count {
    if result.is_empty() and lateness.to_anchor[step] is some(most) {
      is_within(distances.between(step, lateness.late.anchor), max(most, -lateness.late.least))
    }
  }

  late = lateness.late
  var found = List<Bound>()
  for step, to_anchor in lateness.to_anchor {
    most = max(to_anchor else continue, -late.least)
    distances.push_unless_implied(edit found, step, late.anchor, most)
  }

  distances.tightest_first(found)
}

fn Search.add_early_bounds(edit self, early: Expectation, news: [Bound]) {
  proved require every bound in news { is_needed(bound, @distances, @expectations) }
  claim if fails { is_hopeless(old @distances, @expectations) }
  claim if succeeds { loses_nothing(old @distances, @distances, @expectations) }

  for bound in news {
    invariant loses_nothing(old @distances, @distances, @expectations)

    if @distances.implies(bound) { continue }
    rest = @distances.tightest_bound(early.step, bound.to)
    @add(bound, [:early(early), if rest.most < 0 { :path(rest) } else { :written_order(rest) }])
  }
}

fn Search.add_late_bounds(edit self, lateness: Lateness, news: [Bound]) {
  proved require every bound in news { is_needed(bound, @distances, @expectations) }
  claim if fails { is_hopeless(old @distances, @expectations) }
  claim if succeeds { loses_nothing(old @distances, @distances, @expectations) }

  for bound in news {
    invariant loses_nothing(old @distances, @distances, @expectations)

    if not @distances.implies(bound) { @add(bound, lateness.reason(@distances, bound.from)) }
  }
}

// Fails with a Doubt if the bound contradicts those so far. Its reason is then part of the cycle.
fn Search.add(edit self, bound: Bound, take reason: List<Leg>) {
  proved require is_needed(bound, @distances, @expectations)
  claim if fails { is_hopeless(old @distances, @expectations) }
  claim if succeeds { loses_nothing(old @distances, @distances, @expectations) }

  if @distances.contradicts(bound) {
    reason.push(:path(@distances.tightest_bound(bound.to, bound.from)))
    fail Doubt { bounds: @distances.bounds, reasons: @reasons, legs: reason }
  }

  @reasons[@distances.bounds.size] = reason
  @distances.tighten(bound)
}
