// What it means for every step if one expected step comes as late as it can.
import ./bounds { Expectation, are_among }
import ./distances { Distances, is_within, joined, shorter }
import ./doubt { Leg }
import ./strategy { took, wins }

pub type Lateness {
  pub readonly late: Expectation,
  pub readonly to_anchor: List<Int?>,  // Each step's distance to the anchor, in that case.
  first_early: List<Expectation?>,     // The first step on the way there that's taken to be early.
}

// The distances have to allow for early steps already, or this may go around a cycle forever.
pub fn Lateness.new(distances: Distances, all: [Expectation], late: Expectation) -> Lateness {
  proved require are_among(all, distances.step_count), all.has(late)
  claim result.late == late and result.is_complete(distances, all)
  claim result.is_sound(distances, all)

  var lateness = Lateness {
    late,
    to_anchor: List.filled<Int?>(distances.step_count, none),
    first_early: List.filled<Expectation?>(distances.step_count, none),
  }

  lateness.spread(distances, late.step, -late.most, none)

  // As in Dijkstra's algorithm, taking the shortest distance first means spreading each just once.
  loop {
    invariant lateness.is_sound(distances, all)
    invariant lateness.late == late and lateness.is_spread(distances)

    shortcuts = all.filter_map(each => lateness.shortcut(each))
    (early, most) = shortcuts.min_by(shortcut => shortcut.1) else return lateness
    prove all.has(early) and lateness.shortcut(early) == (early, most)
    prove every plays: List<List<Int>> {
      every play in plays {
        if wins(plays, distances, all) and took(play, late) == late.most {
          play[late.anchor] - play[early.anchor] <= most
        }
      }
    }

    lateness.spread(distances, early.anchor, most, early)
  }
}

// If another expected step has to follow the anchor, it has to do so even if it's early. Returns it
// with the distance from its own anchor, if that's shorter than is known.
fn Lateness.shortcut(self, early: Expectation) -> (Expectation, Int)? {
  most = try @to_anchor[early.step]
  if most >= 0 or early.step == @late.step { return none }
  if @to_anchor[early.anchor] is some(known) and known <= early.least + most { return none }
  (early, early.least + most)
}

pub spec fn Lateness.is_complete(self, distances: Distances, all: [Expectation]) -> Bool {
  are_among(all, distances.step_count)
    and all.has(@late)
    and @is_spread(distances)
    and is_within(@to_anchor[@late.step], -@late.most)
    and every early in all { @allows_for(early) }
}

// Every strategy that wins keeps to it, whenever the step does come at its latest.
pub spec fn Lateness.is_sound(self, distances: Distances, all: [Expectation]) -> Bool {
  @fits(distances) and every plays: List<List<Int>> {
    every play in plays {
      if wins(plays, distances, all) and took(play, @late) == @late.most {
        every step in 0..distances.step_count {
          is_within(play[@late.anchor] - play[step], @to_anchor[step])
        }
      }
    }
  }
}

pub spec fn Lateness.fits(self, distances: Distances) -> Bool {
  @to_anchor.size == distances.step_count and max(@late.step, @late.anchor) < distances.step_count
}

spec fn Lateness.is_spread(self, distances: Distances) -> Bool {
  @to_anchor.size == distances.step_count and every step in 0..distances.step_count {
    every via in 0..distances.step_count {
      is_within(@to_anchor[step], joined(distances.between(step, via), @to_anchor[via]))
    }
  }
}

spec fn Lateness.allows_for(self, early: Expectation) -> Bool {
  require early.step < @to_anchor.size, early.anchor < @to_anchor.size

  most = @to_anchor[early.step] else return true
  most >= 0 or early.step == @late.step or is_within(@to_anchor[early.anchor], early.least + most)
}

// Takes in that the anchor is at most `most` seconds after `via`.
fn Lateness.spread(edit self, distances: Distances, via: Size, most: Int, early: Expectation?) {
  proved require @to_anchor.size == distances.step_count, via < distances.step_count
  claim @late == old @late and @to_anchor.size == distances.step_count
  claim every step in 0..distances.step_count {
    @to_anchor[step] == shorter((old @to_anchor)[step], joined(distances.between(step, via), most))
  }

  for step in 0..distances.step_count {
    total = (distances.between(step, via) else continue) + most
    if @to_anchor[step] is some(known) and known <= total { continue }
    @to_anchor[step] = total
    @first_early[step] = early
  }
}

// Finds an expected step whose anchor has to come after this one's, in that case. If this one's has
// to come after itself, the pass isn't sure, and there's no need to look further.
pub fn Lateness.find_delayed(self, others: [Expectation]) -> Size? {
  if @delays(@late.anchor) { none } else { others.find_where(other => @delays(other.anchor)) }
}

fn Lateness.delays(self, step: Size) -> Bool { @to_anchor[step] is some(most) and most < 0 }

// Returns the way from a step to the anchor.
pub fn Lateness.reason(self, distances: Distances, from: Size) -> List<Leg> {
  var legs = List<Leg>(), step = from
  while @first_early[step] is some(early) {
    legs.append([:path(distances.tightest_bound(step, early.anchor)), :early(early)])
    step = early.step
  }

  legs + [:path(distances.tightest_bound(step, @late.step)), :late(@late)]
}
