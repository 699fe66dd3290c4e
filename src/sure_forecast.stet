// Reads the windows and waits of the finishes that stay sure.
import ./bounds { start }
import ./distances { Distances }
import ./forecast { Window }
import ./guarantee { Guarantee }
import ./links

pub fn windows(sure: Guarantee) -> List<Window> {
  List.filled_by(sure.distances.step_count, step => {
    Window { earliest: sure.distances.earliest(step), latest: sure.distances.between(start, step) }
  })
}

// Returns each step's first time, if the satellite does nothing before then.
pub fn first_chances(sure: Guarantee) -> List<Int> {
  var times = List.filled_by(sure.distances.step_count, step => sure.distances.earliest(step))
  for each in sure.hold_offs {
    times[each.step] = max(times[each.step], sure.distances.earliest(each.anchor) + each.least)
  }

  times
}

// Takes the steps that are `named` as awaited under the `plain` distances. Adds those of `pending`
// that only being sure calls for, each in place of any that it waits for itself.
pub fn awaited(
  sure: Distances,
  plain: Distances,
  step: Size,
  named: [Size],
  pending: [Size],
) -> List<Size> {
  added = pending.filter(other => {
    links.waits(sure, step, other)
      and not links.waits(plain, step, other)
      and needs_gap(sure, step, other)
  })

  all = named + added
  nearest = added.filter(other => not all.any(later => links.waits(sure, later, other)))
  named.filter(other => not nearest.any(later => links.waits(sure, later, other))) + nearest
}

// A table has no gap between two steps if their windows say as much.
fn needs_gap(distances: Distances, step: Size, other: Size) -> Bool {
  latest = distances.between(start, other) else return true
  distances.between(step, other) != latest - distances.earliest(step)
}
