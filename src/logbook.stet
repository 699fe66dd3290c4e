// The steps that a log has given so far. It may list one second's steps in any order, so one that
// comes ahead of its turn is held, and is dispatched once those that it waits for have followed.
import ./dispatch { Deadline, Dispatch, Refusal }
import ./forecast
import ./links
import ./progress { Progress }
import ./source { Location }
import ./table { Table }

pub data Entry { step: Size, time: Int, location: Location }

pub type Logbook {
  pub readonly dispatch: Dispatch,
  pub readonly held: Map<Size, Entry> = Map(),  // They all have the same time.
  order: List<Size>,
}
  // A held step isn't done, so it can be dispatched when its turn comes.
  claim every step, entry in @held {
    entry.step == step and @dispatch.progress.times.get(step) is some(none)
  }

// The entry leaves no valid finish. If it was held, its turn may have come after those in `done`.
pub data Refused { entry: Entry, refusal: Refusal, done: List<Size> = [] }

pub fn Logbook.new(take table: Table) -> Logbook {
  Logbook { order: links.step_order(table.distances), dispatch: Dispatch(table) }
}

pub spec fn Logbook.has_logged(self, step: Size) -> Bool {
  @dispatch.progress.times.get(step) is some(some(_)) or @held.has(step)
}

// Returns the steps that this dispatches: the entry's own, and then each held one that it releases.
// There are none if the entry is held itself.
pub fn Logbook.add(edit self, entry: Entry) -> List<Size> {
  proved require not @has_logged(entry.step)

  if @first_held()?.time != entry.time { @check_nothing_is_held() }
  if @ties_awaited(entry) is not none {
    @hold(entry)
    return []
  }

  var done = List<Size>()
  @record(entry, edit done)
  while @release() is some(released) { @record(released, edit done) }
  done
}

// A log can't end, or move to another second, while a step is held.
pub fn Logbook.check_nothing_is_held(self) {
  entry = @first_held() else return
  steps = @ties_awaited(entry) else panic("an entry is only held while it waits")
  fail Refused { entry, refusal: :waits_for(steps) }
}

// Returns the steps that the entry waits for, if they may all share its second.
fn Logbook.ties_awaited(self, entry: Entry) -> List<Size>? {
  some(:waits_for(steps)) = @dispatch.refusal(entry.step, entry.time) else return none
  if steps.all(other => @dispatch.distance(entry.step, other) == 0) { steps } else { none }
}

fn Logbook.hold(edit self, entry: Entry) {
  proved require not @has_logged(entry.step)

  if forecast.obstacle(@dispatch, entry.step, entry.time) is some(refusal) {
    fail Refused { entry, refusal }
  }

  @held[entry.step] = entry
}

// Removes and returns the first held entry whose turn has come.
fn Logbook.release(edit self) -> Entry? {
  entry: Entry = try @held.values().first_where(each => @ties_awaited(each) is none)
  @held.retain((step, _) => step != entry.step)
  entry
}

fn Logbook.record(edit self, entry: Entry, edit done: List<Size>) {
  proved require not @has_logged(entry.step)

  @dispatch.record(entry.step, entry.time) catch refusal { fail Refused { entry, refusal, done } }
  done.push(entry.step)
}

fn Logbook.first_held(self) -> Entry? { @held.values().first() }

// Returns the time of a step that's done or held.
pub fn Logbook.time_of(self, step: Size) -> Int? {
  @dispatch.progress.times[step] else @held.get(step)?.time
}

pub fn Logbook.latest_time(self) -> Int { @first_held()?.time else @dispatch.progress.now }

// Returns the pass as if the held steps were done.
pub fn Logbook.progress_with_held(self) -> Progress {
  var progress = @dispatch.progress
  for step, entry in @held { progress.record(step, entry.time) }
  progress
}

pub fn Logbook.unlogged(self) -> List<Size> {
  @order.filter(step => not @dispatch.progress.is_done(step) and not @held.has(step))
}

// Returns the steps to name as awaited. A held one is already in the log, so past that it's all
// that `step` still waits for, directly or not.
pub fn Logbook.missing(self, step: Size, awaited: [Size]) -> List<Size> {
  if not awaited.any(other => @held.has(other)) { return awaited }
  @unlogged().filter(other => links.waits(@dispatch.table.distances, step, other))
}

pub fn Logbook.awaited(self, step: Size) -> List<Size> { @missing(step, @dispatch.awaited(step)) }

// Whatever a held step waits for is due in this second, and no deadline can be sooner.
pub fn Logbook.next_deadline(self) -> Deadline? {
  entry = @first_held() else return @dispatch.next_deadline()
  step = @awaited(entry.step).first() else panic("an entry is only held while it waits")
  Deadline { step, time: entry.time }
}
