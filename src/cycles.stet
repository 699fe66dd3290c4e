// The cycle that's shown for a contradiction, or for a pass that isn't sure.
import ./bounds { Bound, meets_all }

// A bound was either written, or is the satellite's worst choice for an expected step.
pub type Cause = written(position: Size) | worst_case(expected: Size)
pub data Move { bound: Bound, cause: Cause }

// Each bound puts its `from` at least `-most` seconds after its `to`, which is the `from` of the
// bound before. So these go around in a cycle, and put a step later than itself.
pub spec fn is_contradiction(cycle: [Bound]) -> Bool {
  not cycle.is_empty()
    and is_chain(cycle)
    and cycle[0].to == cycle[cycle.size - 1].from
    and cycle.sum(bound => bound.most) < 0
}

spec fn is_chain(chain: [Bound]) -> Bool {
  every at in 1..chain.size { chain[at].to == chain[at - 1].from }
}

// Turns a cycle so that it begins with its lowest step. The searches that find one have no claims,
// so this also checks that it's a conflict.
pub fn rotate_and_check(moves: [Move]) -> List<Move> {
  claim every move in result { moves.has(move) }
  claim is_contradiction(result.map(move => move.bound))

  first = moves.find_min_by(move => move.bound.to) else panic("a cycle has a step")
  cycle = moves[first..] + moves[..first]
  if not demonstrates_conflict(cycle.map(move => move.bound)) {
    panic("the cycle that was found is no conflict")
  }

  cycle
}

fn demonstrates_conflict(cycle: [Bound]) -> Bool {
  claim result == is_contradiction(cycle)

  for at in 1..cycle.size {
    if cycle[at].to != cycle[at - 1].from { return false }
  }

  not cycle.is_empty()
    and cycle[0].to == cycle[cycle.size - 1].from
    and cycle.sum(bound => bound.most) < 0
}

// The cycle is enough by itself to rule out every schedule.
pub proof fn nothing_meets_a_contradiction(cycle: [Bound], schedule: [Int]) {
  claim if is_contradiction(cycle) { not meets_all(schedule, cycle) }

  if is_contradiction(cycle) and meets_all(schedule, cycle) { chain_adds_up(cycle, schedule) }
}

proof fn chain_adds_up(chain: [Bound], schedule: [Int]) {
  require not chain.is_empty(), is_chain(chain), meets_all(schedule, chain)
  claim schedule[chain[0].to] - schedule[chain[chain.size - 1].from]
    <= chain.sum(bound => bound.most)

  if chain.size > 1 { chain_adds_up(chain[..chain.size - 1], schedule) }
}
