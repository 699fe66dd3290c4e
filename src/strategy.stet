// What it means for a pass to be sure. The claims in guarantee.stet compare its answer with this.
import ./bounds { Bound, Expectation, are_among, meets, meets_all }
import ./distances { Distances }
import ./written_order { WrittenOrder }

// A strategy is given by its plays, which are the schedules that it can lead to. It wins if they're
// all valid. Only the ends of each range are tried, so this is true of any strategy that's sure.
pub spec fn wins(plays: [List<Int>], distances: Distances, all: [Expectation]) -> Bool {
  is_strategy(plays, distances.order, all)
    and every play in plays { meets_all(play, distances.bounds) }
}

pub spec fn is_strategy(plays: [List<Int>], order: WrittenOrder, all: [Expectation]) -> Bool {
  not plays.is_empty()
    and are_among(all, order.step_count)
    and every play in plays { play.size == order.step_count }
    and every play in plays {
      every each in all {
        each.least <= took(play, each) <= each.most
          and is_punctual(play, order, all, each)
          and any other in plays {
            took(other, each) == each.least and forks(play, other, all, each)
          }
          and any other in plays {
            took(other, each) == each.most and forks(play, other, all, each)
          }
      }
    }
}

pub spec fn took(play: [Int], each: Expectation) -> Int {
  (play.get(each.step) else 0) - (play.get(each.anchor) else 0)
}

// Each step of mine that's written before the expected one is done by its first second.
spec fn is_punctual(
  play: [Int],
  order: WrittenOrder,
  all: [Expectation],
  each: Expectation,
) -> Bool {
  require play.size == order.step_count, max(each.step, each.anchor) < play.size

  every step in 0..play.size {
    if order.is_after(each.step, step) and every other in all { other.step != step } {
      play[step] <= play[each.anchor] + each.least
    }
  }
}

// The satellite changes just one choice. I can't foresee that, so nothing differs until it shows.
spec fn forks(play: [Int], other: [Int], all: [Expectation], changed: Expectation) -> Bool {
  play.size == other.size
    and changed.step < play.size
    and every each in all {
      each.step == changed.step or took(play, each) == took(other, each)
    }
    and every step in 0..play.size {
      play[step] == other[step]
        or min(play[step], other[step]) >= min(play[changed.step], other[changed.step])
    }
}

pub spec fn is_hopeless(distances: Distances, all: [Expectation]) -> Bool {
  every plays: List<List<Int>> { not wins(plays, distances, all) }
}

// Every strategy that wins meets the bound.
pub spec fn is_needed(bound: Bound, distances: Distances, all: [Expectation]) -> Bool {
  bound.is_derived and every plays: List<List<Int>> {
    if wins(plays, distances, all) {
      every play in plays { meets(play, bound) }
    }
  }
}

// From one to the other, no bound is lost, and nor is any strategy that wins.
pub spec fn loses_nothing(before: Distances, after: Distances, all: [Expectation]) -> Bool {
  after.order == before.order
    and every bound in before.bounds { after.bounds.has(bound) }
    and every plays: List<List<Int>> {
      if wins(plays, before, all) { wins(plays, after, all) }
    }
}
