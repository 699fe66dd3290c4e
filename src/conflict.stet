// Finds the bounds that contradict one another.
import graph
import ./bounds { Bound, meets_all, start }

// Each bound puts its `from` at least `-most` seconds after its `to`, which is the `from` of the
// bound before. So these go around in a cycle, and put a step later than itself.
pub spec fn is_contradiction(cycle: [Bound]) -> Bool {
  not cycle.is_empty()
    and is_chain(cycle)
    and cycle[0].to == cycle[cycle.size - 1].from
    and cycle.sum(bound => bound.most) < 0
}

spec fn is_chain(chain: [Bound]) -> Bool {
  every at in 1..chain.size { chain[at].to == chain[at - 1].from }
}

// Returns the positions of a cycle's bounds, beginning with the lowest step. The bounds have to be
// contradictory. lib/graph's search has no claims, so its answer is checked.
pub fn find_cycle(step_count: Size, bounds: [Bound]) -> List<Size> {
  claim every position in result { position < bounds.size }
  claim is_contradiction(result.map(position => bounds[position]))

  positions = search(step_count, bounds)
  if not positions.all(position => position < bounds.size) { panic("a bound doesn't exist") }
  if not demonstrates_conflict(positions.map(position => bounds[position])) {
    panic("the cycle that was found is no conflict")
  }

  positions
}

// Every step has a bound to start, so a search from start against the bounds reaches them all.
fn search(step_count: Size, bounds: [Bound]) -> List<Size> {
  edges = bounds.map(bound => (Int(bound.to), Int(bound.from)))
  network = graph.Network.from_edges(step_count, edges) else panic("the steps are in range")

  // allow(slow-guard): it only looks at the one start.
  _ = network.bellman_ford([start], bounds.map(bound => i32(bound.most))) catch cycle {
    positions = cycle.edges.map(edge => Size(edge))
    first = cycle.nodes.find_min_by(step => step) else panic("a cycle has a step")
    return positions[first..] + positions[..first]
  }

  panic("contradictory bounds have a negative cycle")
}

pub fn demonstrates_conflict(cycle: [Bound]) -> Bool {
  claim result == is_contradiction(cycle)

  for at in 1..cycle.size {
    if cycle[at].to != cycle[at - 1].from { return false }
  }

  not cycle.is_empty()
    and cycle[0].to == cycle[cycle.size - 1].from
    and cycle.sum(bound => bound.most) < 0
}

// The cycle is enough by itself to rule out every schedule.
pub proof fn nothing_meets_a_contradiction(cycle: [Bound], schedule: [Int]) {
  claim if is_contradiction(cycle) { not meets_all(schedule, cycle) }

  if is_contradiction(cycle) and meets_all(schedule, cycle) { chain_adds_up(cycle, schedule) }
}

proof fn chain_adds_up(chain: [Bound], schedule: [Int]) {
  require not chain.is_empty(), is_chain(chain), meets_all(schedule, chain)
  claim schedule[chain[0].to] - schedule[chain[chain.size - 1].from]
    <= chain.sum(bound => bound.most)

  if chain.size > 1 { chain_adds_up(chain[..chain.size - 1], schedule) }
}
