// Decides whether a step may happen next, from the table's links alone.
import ./bounds { meets_all, start }
import ./distances { is_within }
import ./links { Link, honors_all, keeps_waits, waits_for }
import ./progress { Progress, continues }
import ./table { Table }

pub type Dispatch {
  pub readonly table: Table,
  pub readonly progress: Progress,
  waits: List<List<Link>>,  // Each step's own, so that asking about one doesn't read the table.
}
  claim @progress.times.size == @table.distances.step_count
  claim honors_all(@progress, @table.links)
  claim @waits.size == @table.distances.step_count
  claim every step, own in @waits { own == waits_of(@table.links, step) }

pub data Deadline { step: Size, time: Int }

// Why a step that isn't done can't happen at some time.
pub type Refusal =
  | in_the_past
  | waits_for(steps: List<Size>)
  | too_early
  | passes(Deadline)  // It may be the step's own.

// Begins a pass, with start done at 0.
pub fn Dispatch.new(take table: Table) -> Dispatch {
  claim result.table == old table
  claim result.progress.times.get(start) == some(0) and result.progress.now == 0
  claim every step, time in result.progress.times { step == start or time is none }

  step_count = table.distances.step_count
  waits = List.filled_by(step_count, step => waits_of(table.links, step))
  var dispatch = Dispatch { progress: Progress(step_count), waits, table }
  dispatch.record(start, 0) catch _ { panic("no step comes before start") }
  dispatch
}

fn waits_of(all: [Link], step: Size) -> List<Link> {
  all.filter(link => link.from == step and link.waits)
}

pub fn Dispatch.step_count(self) -> Size { @table.distances.step_count }

pub fn Dispatch.distance(self, from: Size, to: Size) -> Int? { @table.distances.between(from, to) }

pub fn Dispatch.record(edit self, step: Size, time: Int) {
  require step < @step_count()

  // No step happens twice, and `start` is done from the outset.
  proved require @progress.times.get(step) is not some(some(_))
  claim fails == ((old self).refusal(step, time) is not none)
  claim if fails { self == old self }
  claim @table == old @table
  claim if succeeds {
    @progress.times == (old @progress.times).with_item_at(step, time) and @progress.now == time
  }

  // However tight the timing, no step is accepted while one that the gaps put before it isn't done.
  claim every other in 0..@step_count() {
    if succeeds
        and @table.distances.order.is_no_earlier(step, other)
        and not @table.distances.order.is_no_earlier(other, step) {
      (old @progress).is_done(other)
    }
  }

  // A valid finish is still one after its next step.
  claim every schedule: List<Int> {
    if (old self).is_valid_finish(schedule)
        and comes_next(schedule, old @progress, step)
        and schedule[step] == time {
      @is_valid_finish(schedule)
    }
  }

  if @refusal(step, time) is some(reason) { fail reason }
  @progress.record(step, time)
}

pub spec fn Dispatch.is_valid_finish(self, schedule: [Int]) -> Bool {
  continues(schedule, @progress) and meets_all(schedule, @table.distances.bounds)
}

pub spec fn comes_next(schedule: [Int], progress: Progress, step: Size) -> Bool {
  schedule.size == progress.times.size
    and step < schedule.size
    and not progress.is_done(step)
    and every other in 0..schedule.size {
      progress.is_done(other) or schedule[step] <= schedule[other]
    }
}

pub fn Dispatch.refusal(self, step: Size, time: Int) -> Refusal? {
  require step < @step_count(), not @progress.is_done(step)

  // The next step of a valid finish is allowed, unless it waits for others in the same second.
  claim every schedule: List<Int> {
    if @is_valid_finish(schedule)
        and comes_next(schedule, @progress, step)
        and schedule[step] == time {
      result is none
        or (result is some(:waits_for(others))
          and not @is_enabled(step)
          and not others.is_empty()
          and every other in others { schedule.get(other) == time })
    }
  }

  if time < @progress.now { return :in_the_past }

  awaited = @awaited(step)
  if not awaited.is_empty() { return :waits_for(awaited) }
  if @is_too_early(step, time) { return :too_early }
  if @next_deadline() is some(deadline) and time > deadline.time { return :passes(deadline) }
  none
}

pub spec fn Dispatch.is_enabled(self, step: Size) -> Bool {
  every link in @table.links {
    if link.from == step and link.waits { @progress.is_done(link.to) }
  }
}

pub fn Dispatch.awaited(self, step: Size) -> List<Size> {
  claim result.is_empty() == @is_enabled(step)

  @waits[step].filter(link => not @progress.is_done(link.to)).map(link => link.to)
}

fn Dispatch.is_too_early(self, step: Size, time: Int) -> Bool {
  @table.links.any(link => {
    link.from == step and @progress.times[link.to] is some(earlier) and time < earlier - link.most
  })
}

// Returns the soonest deadline of any step that isn't done.
pub fn Dispatch.next_deadline(self) -> Deadline? {
  claim if result is some(deadline) {
    any link in @table.links {
      link.to == deadline.step
        and not @progress.is_done(link.to)
        and @progress.times[link.from] is some(earlier)
        and deadline.time == earlier + link.most
    }
  }

  // No link is broken by waiting until then.
  claim every time: Int {
    if @progress.now <= time and is_within(time, result?.time) {
      honors_all(@progress.idle_until(time), @table.links)
    }
  }

  var soonest: Deadline? = none
  for link in @table.links {
    earlier = @progress.times[link.from] else continue
    if @progress.is_done(link.to) { continue }
    time = earlier + link.most
    if soonest is some(deadline) and deadline.time <= time { continue }
    soonest = Deadline { step: link.to, time }
  }

  soonest
}

// The waits never block a valid finish: while it has steps left, one that's next in it is enabled.
// `refusal` accepts that step and `record` keeps the finish valid, so all of it can be dispatched.
pub proof fn finish_can_go_on(dispatch: Dispatch, schedule: List<Int>, pending: Size) {
  require dispatch.is_valid_finish(schedule)
  require pending < schedule.size, not dispatch.progress.is_done(pending)
  claim any step in 0..schedule.size {
    comes_next(schedule, dispatch.progress, step) and dispatch.is_enabled(step)
  }

  prove keeps_waits(schedule, dispatch.table.distances)

  if first_in_line(dispatch, schedule, schedule.size) is some(step) {
    prove comes_next(schedule, dispatch.progress, step)
    prove dispatch.is_enabled(step)
  }
}

// Of the pending steps below `count`, returns one that comes soonest and waits for none of the
// others. There is one because waits can't go around in a circle.
spec fn first_in_line(dispatch: Dispatch, schedule: [Int], count: Int) -> Int? {
  require keeps_waits(schedule, dispatch.table.distances), 0 <= count <= schedule.size
  claim if result is some(first) { 0 <= first < count and not dispatch.progress.is_done(first) }
  claim every other in 0..count {
    dispatch.progress.is_done(other)
      or (result is some(first) and not is_behind(dispatch, schedule, first, other))
  }

  if count == 0 { return none }
  (rest, last) = (first_in_line(dispatch, schedule, count - 1), count - 1)
  if dispatch.progress.is_done(last) { return rest }
  first = rest else return last
  if not is_behind(dispatch, schedule, first, last) { return first }
  prove every other in 0..last {
    if is_behind(dispatch, schedule, last, other) { is_behind(dispatch, schedule, first, other) }
  } by {
    links.waits_are_transitive(dispatch.table.distances, first, last, other)
  }

  last
}

spec fn is_behind(dispatch: Dispatch, schedule: [Int], step: Size, other: Size) -> Bool {
  require schedule.size == dispatch.step_count(), step < schedule.size, other < schedule.size

  schedule[step] > schedule[other] or waits_for(dispatch.table.distances, step, other)
}
