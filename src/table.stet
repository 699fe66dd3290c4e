// Reduces the links between every two steps to the few that a dispatcher needs.
import ./distances { Distances }
import ./link_order
import ./links { Link, can_replace, honors, honors_all, honors_pair, is_link_of }
import ./progress { Progress }

pub type Table { pub readonly distances: Distances, pub readonly links: List<Link> }
  // The table asks for nothing that the distances don't.
  claim every link in @links { is_link_of(@distances, link) }

  // To honor the table is to honor the links that were left out too.
  claim every progress: Progress {
    if progress.times.size == @distances.step_count and honors_all(progress, @links) {
      every from in 0..@distances.step_count {
        every to in 0..@distances.step_count { honors_pair(progress, @distances, from, to) }
      }
    }
  }

// A link is only left out in favor of two that were settled before it, so two links can never each
// be dropped for the other. That makes any order safe, and link_order's makes the table small.
// The links between the `given` pairs are kept anyway, so they're settled first. The satellite
// does the `expected` steps without waiting, so no detour through one can replace a bare wait.
pub fn Table.new(
  take distances: Distances,
  given: [(Size, Size)] = [],
  expected: Set<Size> = Set(),
) -> Table {
  claim result.distances == old distances

  step_count = distances.step_count
  var kept = List<Link>()
  var settled = List.filled(step_count, List.filled(step_count, false))
  var neighbors = List.filled(step_count, List<Size>())
  all_steps = List.filled_by(step_count, step => Size(step))
  has_twin = all_steps.map(step => distances.twins(step).size > 1)
  for (from, to) in given {
    kept.push(links.between(distances, from, to) else panic("a given link exists"))
    neighbors[from].push(to)
    neighbors[to].push(from)
    settled[from][to] = true
  }

  candidates = link_order.all_links(distances)
  for index, link in candidates {
    invariant every earlier in candidates[..index] { settled[earlier.from][earlier.to] }
    invariant every progress: Progress {
      if progress.times.size == step_count and honors_all(progress, kept) {
        honors_settled(progress, distances, settled)
      }
    }

    if settled[link.from][link.to] { continue }

    // If any two links replace this one, then so do two of which one was kept. The exception is
    // a deadline, whose detour may arrive by a bare wait for a twin of its step.
    is_needed = link.is_window()
      or not (has_detour(distances, settled, link, neighbors[link.from], expected)
        or has_detour(distances, settled, link, neighbors[link.to], expected)
        or (not link.waits
          and has_twin[link.to]
          and has_detour(distances, settled, link, all_steps, expected)))

    if is_needed {
      kept.push(link)
      neighbors[link.from].push(link.to)
      neighbors[link.to].push(link.from)
    }

    settled[link.from][link.to] = true
  }

  Table { distances, links: kept }
}

fn has_detour(
  distances: Distances,
  settled: [List<Bool>],
  direct: Link,
  vias: [Size],
  expected: Set<Size>,
) -> Bool {
  proved require is_link_of(distances, direct)
  proved require settled.size == distances.step_count
  claim every progress: Progress {
    if result and honors_settled(progress, distances, settled) { honors(progress, direct) }
  }

  for via in vias {
    if not (settled[direct.from][via] and settled[via][direct.to]) { continue }
    first = links.between(distances, direct.from, via) else panic("a settled link exists")
    second = links.between(distances, via, direct.to) else panic("a settled link exists")
    if not can_replace(first, second, direct) { continue }

    // The satellite doesn't wait, so its step can't pass on an order within a second.
    if not (direct.is_bare_wait() and expected.has(via)) { return true }
  }

  false
}

spec fn honors_settled(progress: Progress, distances: Distances, settled: [List<Bool>]) -> Bool {
  every from in 0..distances.step_count {
    every to in 0..distances.step_count {
      if settled.get(from)?.get(to) == true { honors_pair(progress, distances, from, to) }
    }
  }
}
