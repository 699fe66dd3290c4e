// Finds the bounds that contradict one another.
import graph
import ./bounds { Bound, start }
import ./cycles { Move, is_contradiction }

// Returns a cycle of the bounds, which have to be contradictory.
pub fn find_cycle(step_count: Size, bounds: [Bound]) -> List<Move> {
  claim every move in result {
    move.cause is :written(position) and bounds.get(position) == move.bound
  }

  claim is_contradiction(result.map(move => move.bound))

  moves = search(step_count, bounds)
    .map(position => Move { bound: bounds[position], cause: :written(position) })
  cycles.rotate_and_check(moves)
}

// Every step has a bound to start, so a search from start against the bounds reaches them all.
fn search(step_count: Size, bounds: [Bound]) -> List<Size> {
  edges = bounds.map(bound => (Int(bound.to), Int(bound.from)))
  network = graph.Network.from_edges(step_count, edges) else panic("the steps are in range")

  // allow(slow-guard): it only looks at the one start.
  _ = network.bellman_ford([start], bounds.map(bound => i32(bound.most))) catch cycle {
    return cycle.edges.map(edge => Size(edge))
  }

  panic("contradictory bounds have a negative cycle")
}
