// A link is a distance in the form that a dispatcher acts on.
import ./bounds { meets_all, start }
import ./distances { Distances }
import ./progress { Progress }

// Step `to` happens at most `most` seconds after step `from`. If `waits`, then `from` isn't enabled
// until `to` is done.
pub data Link { from: Size, to: Size, most: Int, waits: Bool }

// A step waits for one that's always at least a second earlier, or that the gaps put before it.
pub fn between(distances: Distances, from: Size, to: Size) -> Link? {
  most = try distances.between(from, to)
  Link { from, to, most, waits: most < 0 or (most == 0 and distances.order.is_after(from, to)) }
}

// Says whether `step` isn't enabled until `other` is done.
pub fn waits(distances: Distances, step: Size, other: Size) -> Bool {
  between(distances, step, other)?.waits == true
}

// Returns the steps by their earliest times, with each one after all that it waits for.
pub fn step_order(distances: Distances) -> List<Size> {
  steps = List.filled_by(distances.step_count, step => Size(step))
  wait_counts = steps.map(step => steps.count(other => waits(distances, step, other)))
  steps.sorted_by(step => (distances.earliest(step), wait_counts[step]))
}

// The claims use this in place of `waits`, so that a slip there can't change them too.
pub spec fn waits_for(distances: Distances, step: Size, other: Size) -> Bool {
  step < distances.step_count
    and other < distances.step_count
    and between(distances, step, other) is some(link)
    and link.waits
}

pub proof fn waits_are_transitive(distances: Distances, last: Size, middle: Size, first: Size) {
  claim if waits_for(distances, last, middle) and waits_for(distances, middle, first) {
    waits_for(distances, last, first)
  }
}

// A step only waits for one that's earlier in every valid schedule, or that the gaps put before it.
pub proof fn every_wait_has_a_reason(distances: Distances, link: Link, schedule: List<Int>) {
  require is_link_of(distances, link), link.waits
  require schedule.size == distances.step_count, meets_all(schedule, distances.bounds)
  claim schedule[link.from] > schedule[link.to]
    or (distances.order.is_no_earlier(link.from, link.to)
      and not distances.order.is_no_earlier(link.to, link.from))
}

// The schedule has no step before one that it waits for.
pub spec fn keeps_waits(schedule: [Int], distances: Distances) -> Bool {
  schedule.size == distances.step_count and every step in 0..schedule.size {
    every other in 0..schedule.size {
      if waits_for(distances, step, other) { schedule[other] <= schedule[step] }
    }
  }
}

// The links to and from start are the ends of the steps' first windows.
pub fn Link.is_window(self) -> Bool { @from == start or @to == start }

// It keeps two steps in order within a second.
pub fn Link.is_bare_wait(self) -> Bool { @waits and @most == 0 }

// A link binds once its first step is done.
pub spec fn honors(progress: Progress, link: Link) -> Bool {
  if link.from >= progress.times.size or link.to >= progress.times.size { return false }
  time = progress.times[link.from] else return true
  progress.time_or_now(link.to) <= time + link.most
    and (progress.is_done(link.to) or not link.waits)
}

pub spec fn honors_all(progress: Progress, links: [Link]) -> Bool {
  every link in links { honors(progress, link) }
}

pub spec fn is_link_of(distances: Distances, link: Link) -> Bool {
  link.from < distances.step_count
    and link.to < distances.step_count
    and between(distances, link.from, link.to) == link
}

pub spec fn honors_pair(progress: Progress, distances: Distances, from: Size, to: Size) -> Bool {
  link = between(distances, from, to) else return true
  honors(progress, link)
}

// Says whether a dispatcher that honors two links in a row can do without the direct one. Adding up
// to it isn't enough, since the second link only binds once the middle step is done. So either the
// first link waits for that step, or the second holds anyway while it isn't done.
pub fn can_replace(first: Link, second: Link, direct: Link) -> Bool {
  claim if result
      and first.from == direct.from
      and first.to == second.from
      and second.to == direct.to
      and (direct.most <= 0 or not direct.waits) {
    every progress: Progress {
      if honors(progress, first) and honors(progress, second) { honors(progress, direct) }
    }
  }

  if first.most + second.most != direct.most { return false }

  // Times alone can't keep two steps in order within a second.
  if direct.is_bare_wait() { return first.waits and second.waits }
  first.waits or second.most >= 0
}
