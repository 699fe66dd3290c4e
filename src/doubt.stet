// Traces a pass that isn't sure back to the written bounds that are to blame.
import ./bounds { Bound, Expectation }
import ./cycles { Move, is_contradiction }

// Legs in a row lead from a derived bound's `from` to its `to`, and add up to no more than it.
pub type Leg =
  | path(Bound)           // Earlier bounds imply it.
  | written_order(Bound)  // Bounds that give an order imply it.
  | early(Expectation)
  | late(Expectation)

pub data Doubt {
  bounds: List<Bound>,
  reasons: Map<Size, List<Leg>>,  // For the position of each derived bound.
  legs: List<Leg>,                // These go around a negative cycle.
}

// Returns the cycle in the form that a contradiction has, beginning with the lowest step.
pub fn Doubt.cycle(self) -> List<Move> {
  claim is_contradiction(result.map(move => move.bound))

  var shown = Map<Size, List<Move>>()
  var moves = @expand(@legs, @bounds.size, edit shown)
  moves.reverse()
  cycles.rotate_and_check(moves)
}

// Only the first `known` bounds were there when the legs were found.
fn Doubt.expand(self, legs: [Leg], known: Size, edit shown: Map<Size, List<Move>>) -> List<Move> {
  var moves = List<Move>()
  for leg in legs {
    match leg {
      :path(goal) | :written_order(goal) => {
        for position in find_path(@bounds[..known], goal, leg is :written_order(_)) {
          moves.append(@expand_bound(position, edit shown))
        }
      }
      :early(each) => moves.push(Move { bound: each.if_early(), cause: :worst_case(each.step) })
      :late(each) => moves.push(Move { bound: each.if_late(), cause: :worst_case(each.step) })
    }
  }

  moves
}

// A derived bound is only shown in full once, or each level of reasons could double the cycle.
fn Doubt.expand_bound(self, position: Size, edit shown: Map<Size, List<Move>>) -> List<Move> {
  if shown.get(position) is some(brief) { return brief }
  bound = @bounds[position]
  reason = @reasons.get(position) else return [Move { bound, cause: :written(position) }]
  moves = @expand(reason, position, edit shown)
  shown[position] = without_loops(moves, bound.most)
  moves
}

// Keeps a loop only if the moves would add up to more than `most` without it.
fn without_loops(moves: [Move], most: Int) -> List<Move> {
  var kept = List<Move>(), total = moves.sum(move => move.bound.most)
  for move in moves {
    kept.push(move)
    first = kept.find_last_where(earlier => earlier.bound.from == move.bound.to) else continue
    rest = total - kept[first..].sum(each => each.bound.most)
    if rest > most { continue }
    kept.truncate(first)
    total = rest
  }

  kept
}

// Returns the positions of bounds in a row that imply the goal. This is Bellman-Ford, but a derived
// bound may not fit the 32 bits that lib/graph takes.
fn find_path(bounds: [Bound], goal: Bound, needs_order: Bool) -> List<Size> {
  var reached = Map.of_pairs([(goal.from, 0)]), arrivals = Map<Size, Size>()
  while not (reached.get(goal.to) is some(most) and most <= goal.most) {
    var is_stuck = true
    for position, bound in bounds {
      if needs_order and not bound.gives_order() { continue }
      total = (reached.get(bound.from) else continue) + bound.most
      if reached.get(bound.to) is some(known) and known <= total { continue }
      reached[bound.to] = total
      arrivals[bound.to] = position
      is_stuck = false
    }

    if is_stuck { panic("the bounds imply the goal") }
  }

  var path = List<Size>(), step = goal.to
  while step != goal.from {
    path.push(arrivals[step])
    step = bounds[arrivals[step]].from
  }

  path.reversed()
}
