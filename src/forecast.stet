// Works out the windows that remain. The table only passes a limit on when a neighboring step
// happens, so these use the distances, and show at once what the times so far mean for every step.
import ./dispatch { Dispatch, Refusal, comes_next, finish_can_go_on }
import ./distances { is_within, joined }

pub data Window { earliest: Int, latest: Int? }

// Returns each step's window. For one that's done, that's its actual time.
pub fn windows(dispatch: Dispatch) -> List<Window> {
  claim result.size == dispatch.step_count()

  // SPEC.md's promise, in two halves. An enabled step is accepted at any time in its window that
  // passes no deadline.
  claim every step in 0..result.size {
    every time: Int {
      if is_good_choice(dispatch, result, step, time) { dispatch.refusal(step, time) is none }
    }
  }

  // And whatever has been accepted, one valid way to finish is to do each step as its window opens.
  claim dispatch.is_valid_finish(result.map(window => window.earliest))

  // No valid finish is outside the windows.
  claim every schedule: List<Int> {
    if dispatch.is_valid_finish(schedule) {
      every step, window in result {
        window.earliest <= schedule[step] and is_within(schedule[step], window.latest)
      }
    }
  }

  // Each second in a window is part of a valid finish.
  claim every step in 0..result.size {
    every time: Int {
      if result[step].earliest <= time and is_within(time, result[step].latest) {
        dispatch.is_valid_finish(finish_with(dispatch, result, step, time))
          and finish_with(dispatch, result, step, time)[step] == time
      }
    }
  }

  // Until the pass is over, some step is ready: it's a good choice as its window opens.
  claim every pending in 0..result.size {
    dispatch.progress.is_done(pending) or any step in 0..result.size {
      is_good_choice(dispatch, result, step, result[step].earliest)
    }
  }

  all = List.filled_by(dispatch.step_count(), step => {
    Window { earliest: earliest(dispatch, step), latest: latest(dispatch, step) }
  })

  prove dispatch.is_valid_finish(all.map(window => window.earliest))
  prove every step in 0..all.size {
    every time: Int {
      if all[step].earliest <= time and is_within(time, all[step].latest) {
        dispatch.is_valid_finish(finish_with(dispatch, all, step, time))
          and finish_with(dispatch, all, step, time)[step] == time
      }
    }
  } by {
    can_put_off(dispatch, all, step, time)
  }

  prove every pending in 0..all.size {
    if not dispatch.progress.is_done(pending) {
      any step in 0..all.size { is_good_choice(dispatch, all, step, all[step].earliest) }
    }
  } by {
    finish_can_go_on(dispatch, all.map(window => window.earliest), pending)
  }

  all
}

// Does `step` at `time`, and every other step as soon as that and its window allow.
spec fn finish_with(dispatch: Dispatch, windows: [Window], step: Size, time: Int) -> [Int] {
  require windows.size == dispatch.step_count(), step < windows.size

  range_list(0, windows.size).map(other => {
    opens = windows[other].earliest
    if dispatch.distance(other, step) is some(most) { max(opens, time - most) } else { opens }
  })
}

proof fn can_put_off(dispatch: Dispatch, windows: [Window], step: Size, time: Int) {
  require windows.size == dispatch.step_count(), step < windows.size
  require dispatch.is_valid_finish(windows.map(window => window.earliest))
  require windows[step].earliest <= time
  require every other in 0..windows.size {
    is_within(time, joined(dispatch.progress.times[other], dispatch.distance(other, step)))
  }

  claim dispatch.is_valid_finish(finish_with(dispatch, windows, step, time))
  claim finish_with(dispatch, windows, step, time)[step] == time
}

spec fn is_good_choice(dispatch: Dispatch, windows: [Window], step: Size, time: Int) -> Bool {
  not dispatch.progress.is_done(step)
    and dispatch.is_enabled(step)
    and time >= windows[step].earliest
    and every other, window in windows {
      dispatch.progress.is_done(other) or is_within(time, window.latest)
    }
}

// The next deadline comes from the table's links, yet it's just where the first window closes.
pub proof fn next_deadline_is_exact(dispatch: Dispatch, time: Int) {
  require dispatch.progress.now <= time
  claim if is_within(time, dispatch.next_deadline()?.time) {
    every step, window in windows(dispatch) {
      dispatch.progress.is_done(step) or is_within(time, window.latest)
    }
  }

  claim if dispatch.next_deadline() is some(deadline) {
    not dispatch.progress.is_done(deadline.step)
      and is_within(windows(dispatch)[deadline.step].latest, deadline.time)
  }
}

// Returns each step's window, given that the `held` steps happen now, though they aren't recorded.
pub fn windows_with(dispatch: Dispatch, held: [Size]) -> List<Window> {
  claim result.size == dispatch.step_count()

  // No valid finish that does them now is outside the windows.
  claim every schedule: List<Int> {
    if finishes_with(dispatch, held, schedule) {
      every step, window in result {
        window.earliest <= schedule[step] and is_within(schedule[step], window.latest)
      }
    }
  }

  // Doing each step as its window opens is such a finish, and each second in a window is part of
  // one.
  claim finishes_with(dispatch, held, result.map(window => window.earliest))
  claim every step in 0..result.size {
    every time: Int {
      if result[step].earliest <= time and is_within(time, result[step].latest) {
        finishes_with(dispatch, held, finish_with(dispatch, windows(dispatch), step, time))
          and finish_with(dispatch, windows(dispatch), step, time)[step] == time
      }
    }
  }

  all = windows(dispatch)
  if not held.all(step => all[step].earliest == dispatch.progress.now) {
    panic("a step is only held inside its window")
  }

  List.filled_by(all.size, step => narrowed(dispatch, held, step, all[step]))
}

spec fn finishes_with(dispatch: Dispatch, held: [Size], schedule: [Int]) -> Bool {
  dispatch.is_valid_finish(schedule)
    and every step in held { schedule.get(step) == dispatch.progress.now }
}

// A held step is as early as it could be, so it only closes other windows sooner.
fn narrowed(dispatch: Dispatch, held: [Size], step: Size, window: Window) -> Window {
  claim result.earliest == window.earliest and is_within(result.latest, window.latest)
  claim every other in held {
    is_within(result.latest, joined(dispatch.progress.now, dispatch.distance(other, step)))
  }

  claim result.latest == window.latest or any other in held {
    result.latest == joined(dispatch.progress.now, dispatch.distance(other, step))
  }

  var time = window.latest
  for other in held {
    limit = dispatch.progress.now + (dispatch.distance(other, step) else continue)
    time = min(time else limit, limit)
  }

  Window { ..window, latest: time }
}

// Returns why a pending step can't be next at that time, even if others may share its second.
pub fn obstacle(dispatch: Dispatch, step: Size, time: Int) -> Refusal? {
  require step < dispatch.step_count()

  // The next step of a valid finish has none.
  claim every schedule: List<Int> {
    if dispatch.is_valid_finish(schedule)
        and comes_next(schedule, dispatch.progress, step)
        and schedule[step] == time {
      result is none
    }
  }

  for other in 0..dispatch.step_count() {
    most = dispatch.distance(step, other) else continue
    if most < 0 and not dispatch.progress.is_done(other) { return :waits_for([other]) }
  }

  if time < earliest(dispatch, step) { return :too_early }
  if dispatch.next_deadline() is some(deadline) and time > deadline.time {
    return :passes(deadline)
  }

  none
}

// A step comes late enough for every other to be within its distance.
pub fn earliest(dispatch: Dispatch, step: Size) -> Int {
  require step < dispatch.step_count()
  claim every other in 0..dispatch.step_count() {
    is_within(dispatch.progress.time_or_now(other) - result, dispatch.distance(step, other))
  }

  claim any other in 0..dispatch.step_count() {
    dispatch.distance(step, other) == dispatch.progress.time_or_now(other) - result
  }

  progress = dispatch.progress
  var time = progress.time_or_now(step)
  for other in 0..dispatch.step_count() {
    most = dispatch.distance(step, other) else continue
    time = max(time, progress.time_or_now(other) - most)
  }

  time
}

// Returns none if the step can be put off forever.
fn latest(dispatch: Dispatch, step: Size) -> Int? {
  require step < dispatch.step_count()

  // No valid finish does the step later.
  claim every schedule: List<Int> {
    if dispatch.is_valid_finish(schedule) { is_within(schedule[step], result) }
  }

  claim every other in 0..dispatch.step_count() {
    is_within(result, joined(dispatch.progress.times[other], dispatch.distance(other, step)))
  }

  claim result is none or any other in 0..dispatch.step_count() {
    result == joined(dispatch.progress.times[other], dispatch.distance(other, step))
  }

  var time: Int? = none
  for other, done_at in dispatch.progress.times {
    limit = (done_at else continue) + (dispatch.distance(other, step) else continue)
    time = min(time else limit, limit)
  }

  time
}
