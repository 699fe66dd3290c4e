// Proves that a guarantee needs no luck. A pass begins on track, and stays so whatever the
// satellite does, as long as I keep to the guarantee. If it ends on track, every bound is met.
import ./bounds { Expectation, meets_all, start }
import ./distances { is_within }
import ./guarantee { Guarantee }
import ./links { waits_for }
import ./progress { Progress, continues }

// No step so far has broken a distance, or would if some expected step came at its latest.
pub spec fn is_on_track(sure: Guarantee, progress: Progress) -> Bool {
  progress.times.size == sure.distances.step_count and every step in 0..progress.times.size {
    if progress.times[step] is some(time) { is_in_time(sure, progress, step, time) }
  }
}

spec fn is_in_time(sure: Guarantee, progress: Progress, step: Size, time: Int) -> Bool {
  require progress.times.size == sure.distances.step_count, step < progress.times.size

  keeps_distances(sure, progress, step, time) and every lateness in sure.latenesses {
    progress.is_done(lateness.late.step)
      or is_within(progress.time_or_now(lateness.late.anchor) - time, lateness.to_anchor[step])
  }
}

spec fn keeps_distances(sure: Guarantee, progress: Progress, step: Size, time: Int) -> Bool {
  require progress.times.size == sure.distances.step_count, step < progress.times.size

  every other in 0..progress.times.size {
    is_within(progress.time_or_now(other) - time, sure.distances.between(step, other))
  }
}

// Its window has opened, it waits for nothing, and nothing holds it off.
spec fn is_offered(sure: Guarantee, progress: Progress, step: Size) -> Bool {
  require progress.times.size == sure.distances.step_count, step < progress.times.size

  keeps_distances(sure, progress, step, progress.now)
    and every other in 0..progress.times.size {
      progress.is_done(other) or not waits_for(sure.distances, step, other)
    }
    and every each in sure.hold_offs {
      each.step != step
        or progress.times.get(each.unless) is some(some(_))
        or (each.anchor < progress.times.size
          and progress.time_or_now(each.anchor) + each.least <= progress.now)
    }
}

spec fn could_come(progress: Progress, each: Expectation) -> Bool {
  progress.times.get(each.anchor) is some(some(time)) and time + each.least <= progress.now
}

// From one progress to the next, just that step happens.
spec fn does(before: Progress, step: Size, after: Progress) -> Bool {
  step < before.times.size
    and not before.is_done(step)
    and after.now == before.now
    and after.times == before.times.with_item_at(step, before.now)
}

// Its window closes in this second.
spec fn is_due(sure: Guarantee, progress: Progress, step: Size) -> Bool {
  require progress.times.size == sure.distances.step_count, step < progress.times.size

  not progress.is_done(step) and any other in 0..progress.times.size {
    progress.times[other] is some(time)
      and is_within(sure.distances.between(other, step), progress.now - time)
  }
}

pub proof fn begins_on_track(sure: Guarantee, progress: Progress) {
  require progress.times.size == sure.distances.step_count, progress.now == 0
  require every step, time in progress.times {
    time == (if step == start { some(0) } else { none })
      and is_within(sure.distances.between(step, start), 0)
  }

  claim is_on_track(sure, progress)
}

pub proof fn my_step_is_safe(sure: Guarantee, before: Progress, step: Size, after: Progress) {
  require is_on_track(sure, before), does(before, step, after), is_offered(sure, before, step)
  claim is_on_track(sure, after)
}

pub proof fn satellite_is_safe(
  sure: Guarantee,
  before: Progress,
  each: Expectation,
  after: Progress,
) {
  require is_on_track(sure, before), does(before, each.step, after)
  require sure.expectations.has(each), could_come(before, each)
  claim is_on_track(sure, after)
}

pub proof fn waiting_is_safe(sure: Guarantee, before: Progress, after: Progress) {
  require is_on_track(sure, before), after.times == before.times, after.now == before.now + 1
  require every step in 0..before.times.size { not is_due(sure, before, step) }
  claim is_on_track(sure, after)
}

// Waits can't go around in a circle, so I'm never stuck at a deadline.
pub proof fn due_step_is_offered(sure: Guarantee, progress: Progress, step: Size) {
  require is_on_track(sure, progress), step < progress.times.size, is_due(sure, progress, step)
  claim is_offered(sure, progress, step) or any other in 0..progress.times.size {
    waits_for(sure.distances, step, other) and is_due(sure, progress, other)
  }
}

// An expected step is only due when its range is up, so the satellite has to do it.
pub proof fn satellite_is_never_overdue(sure: Guarantee, progress: Progress, each: Expectation) {
  require is_on_track(sure, progress), sure.expectations.has(each)
  require is_due(sure, progress, each.step)
  claim progress.time_or_now(each.anchor) + each.most <= progress.now
}

pub proof fn ends_validly(sure: Guarantee, progress: Progress, schedule: List<Int>) {
  require is_on_track(sure, progress), continues(schedule, progress)
  require every step in 0..progress.times.size { progress.is_done(step) }
  claim meets_all(schedule, sure.distances.bounds)
}
