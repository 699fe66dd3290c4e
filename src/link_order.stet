// Puts each link after those that could replace it. The table's size depends on this order, but its
// safety doesn't.
import ./distances { Distances }
import ./links { Link, is_link_of }
import ./written_order { WrittenOrder }

// Returns the link from each step to each other one, where there's a limit.
pub fn all_links(distances: Distances) -> List<Link> {
  claim every link in result { is_link_of(distances, link) }
  claim every from in 0..distances.step_count {
    every to in 0..distances.step_count { has_pair(result, distances, from, to) }
  }

  var all = List<Link>()
  for from in 0..distances.step_count {
    for to in 0..distances.step_count {
      invariant every link in all { is_link_of(distances, link) }
      invariant every done in 0..from {
        every other in 0..distances.step_count { has_pair(all, distances, done, other) }
      }

      if from != to and links.between(distances, from, to) is some(link) { all.push(link) }
    }
  }

  ranking = Ranking(distances)
  all.sort_by(link => ranking.among_twins(link))  // This settles the ties of the next sort.
  all.sort_by(link => (not link.is_window(), ranking.length(link), ranking.preference(link)))
  all
}

pub spec fn has_pair(all: [Link], distances: Distances, from: Size, to: Size) -> Bool {
  link = links.between(distances, from, to) else return true
  from == to or all.has(link)
}

type Ranking {
  order: read WrittenOrder,
  earliest: List<Int>,  // The schedule that does every step as soon as it can.
  depth: List<Int>,     // How many steps have a link to this one with no slack in that schedule.
  turn: List<Int>,      // How many of its twins this step waits for.

  // A hub's twins, or nothing for any other step. The hub is the first twin that waits for none.
  spokes: List<List<Size>>,
}

fn Ranking.new(distances: Distances) -> Ranking {
  step_count = distances.step_count
  earliest = List.filled_by(step_count, step => distances.earliest(step))
  var depth = List.filled(step_count, 0)
  for from in 0..step_count {
    for to in 0..step_count {
      if distances.between(from, to) == earliest[to] - earliest[from] { depth[to] += 1 }
    }
  }

  turn = List.filled_by<Int>(step_count, step => {
    distances.twins(step).count(twin => distances.order.is_after(step, twin))
  })

  spokes = List.filled_by<List<Size>>(step_count, step => {
    twins = distances.twins(step)
    if twins.first_where(twin => turn[twin] == 0) == step { twins } else { [] }
  })

  Ranking { order: distances.order, earliest, depth, turn, spokes }
}

// The lengths of a detour's two links add up to the length of the link that they replace. A length
// is positive unless the gap between the two steps is exact, so each of the two sorts first.
fn Ranking.length(self, link: Link) -> (Int, Int) {
  slack = link.most - (@earliest[link.to] - @earliest[link.from])
  (slack, @depth[link.to] - @depth[link.from])
}

// Steps that are joined by exact gaps move as a group, so their links tie in length.
fn Ranking.preference(self, link: Link) -> (Bool, Int, Bool, Int) {
  (from, to) = (@earliest[link.from], @earliest[link.to])

  // A bare wait goes first, since no other kind of link can replace it.
  if link.is_bare_wait() { return (false, to, false, 0) }

  // Inside a group, each step in turn is tied to the nearest one before it.
  if @length(link) == (0, 0) {
    return (true, max(from, to), link.most == 0, link.most.abs())
  }

  // Between groups, the links to a group's earliest step come next, and among those its deadlines,
  // the nearest first. A deadline of 0s is only among them if a bare wait already covers it.
  is_covered = link.most == 0 and @spokes[link.to].any(twin => @order.is_after(link.from, twin))
  (true, to, link.most <= 0 and not is_covered, link.most.abs())
}

// A link also serves the twins that wait for its `from`, so those from early turns go first. It
// serves the twins that its `to` waits for as well, so a bare wait, or a hub's deadline inside its
// group, tries late turns first. Any other link reaches a set of twins through their hub.
fn Ranking.among_twins(self, link: Link) -> (Int, Int) {
  if link.is_window() { return (0, 0) }
  is_hub_deadline = not @spokes[link.from].is_empty() and link.most >= 0 and @length(link) == (0, 0)
  (from, to) = (@turn[link.from], @turn[link.to])
  (from, if link.is_bare_wait() or is_hub_deadline { -to } else { to })
}
