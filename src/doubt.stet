// Traces a pass that isn't sure back to the written bounds that are to blame.
import ./bounds { Bound, Expectation }
import ./conflict { demonstrates_conflict, is_contradiction }

// Legs in a row lead from a derived bound's `from` to its `to`, and add up to no more than it.
pub type Leg =
  | path(Bound)           // Earlier bounds imply it.
  | written_order(Bound)  // Bounds that give an order imply it.
  | early(Expectation)
  | late(Expectation)

pub data Doubt {
  bounds: List<Bound>,
  reasons: Map<Size, List<Leg>>,  // For the position of each derived bound.
  legs: List<Leg>,                // These go around a negative cycle.
}

pub type Cause = written(position: Size) | worst_case(expected: Size)
pub data Move { bound: Bound, cause: Cause }

// Returns the cycle in the form that a contradiction has, beginning with the lowest step.
pub fn Doubt.cycle(self) -> List<Move> {
  claim is_contradiction(result.map(move => move.bound))

  var moves = List<Move>()
  @expand(@legs, @bounds.size, edit moves)
  moves.reverse()
  first = moves.find_min_by(move => move.bound.to) else panic("a cycle has a step")
  cycle = moves[first..] + moves[..first]
  if not demonstrates_conflict(cycle.map(move => move.bound)) {
    panic("the cycle that was found is no conflict")
  }

  cycle
}

// Only the first `known` bounds were there when the legs were found.
fn Doubt.expand(self, legs: [Leg], known: Size, edit moves: List<Move>) {
  for leg in legs {
    match leg {
      :path(goal) | :written_order(goal) => {
        for position in find_path(@bounds[..known], goal, leg is :written_order(_)) {
          if @reasons.get(position) is some(reason) {
            @expand(reason, position, edit moves)
          } else {
            moves.push(Move { bound: @bounds[position], cause: :written(position) })
          }
        }
      }
      :early(each) => moves.push(Move { bound: each.if_early(), cause: :worst_case(each.step) })
      :late(each) => moves.push(Move { bound: each.if_late(), cause: :worst_case(each.step) })
    }
  }
}

// Returns the positions of bounds in a row that imply the goal. This is Bellman-Ford, but a derived
// bound may not fit the 32 bits that lib/graph takes.
fn find_path(bounds: [Bound], goal: Bound, needs_order: Bool) -> List<Size> {
  var reached = Map.of_pairs([(goal.from, 0)]), arrivals = Map<Size, Size>()
  while not (reached.get(goal.to) is some(most) and most <= goal.most) {
    var is_stuck = true
    for position, bound in bounds {
      if needs_order and not bound.gives_order() { continue }
      total = (reached.get(bound.from) else continue) + bound.most
      if reached.get(bound.to) is some(known) and known <= total { continue }
      reached[bound.to] = total
      arrivals[bound.to] = position
      is_stuck = false
    }

    if is_stuck { panic("the bounds imply the goal") }
  }

  var path = List<Size>(), step = goal.to
  while step != goal.from {
    path.push(arrivals[step])
    step = bounds[arrivals[step]].from
  }

  path.reversed()
}
