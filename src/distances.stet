// Derives every constraint that some bounds imply. The distance from one step to another is the
// most seconds that the second can come after the first, or none if there's no limit.
import ./bounds { Bound, meets, meets_all, start }
import ./written_order { WrittenOrder }

type Row = List<Int?>

pub type Distances {
  pub readonly step_count: Size,
  pub readonly bounds: List<Bound>,
  pub readonly order: WrittenOrder,  // A distance of 0 doesn't say whether anyone wrote that order.
  rows: List<Row>,
}
  claim is_square(@rows, @step_count) and @order.step_count == @step_count
  claim every step in 0..@step_count { @rows[step][step] == 0 }

  // No detour is shorter than a distance.
  claim every from in 0..@step_count {
    every via in 0..@step_count {
      every to in 0..@step_count {
        is_within(@rows[from][to], joined(@rows[from][via], @rows[via][to]))
      }
    }
  }

  // No bound is lost.
  claim every bound in @bounds {
    bound.from < @step_count
      and bound.to < @step_count
      and is_within(@rows[bound.from][bound.to], bound.most)
  }

  // No distance rules out a valid schedule.
  claim every schedule: List<Int> {
    if schedule.size == @step_count and meets_all(schedule, @bounds) { fits(schedule, @rows) }
  }

  // The order has every written bound that rules out the other order, and so every chain of them.
  claim every bound in @bounds {
    bound.most > 0
      or bound.from == start
      or bound.to == start
      or bound.is_derived
      or @order.is_no_earlier(bound.from, bound.to)
  }

  // It has nothing more: any times that keep the order of each such bound keep all of it.
  claim every times: List<Int> {
    if times.size == @step_count and keeps_each_order(times, @bounds) { keeps(times, @order) }
  }

  // The distances agree with it.
  claim every step in 0..@step_count {
    every other in 0..@step_count {
      if @order.is_no_earlier(step, other) { is_within(@rows[step][other], 0) }
    }
  }

spec fn keeps_each_order(times: [Int], bounds: [Bound]) -> Bool {
  every bound in bounds {
    bound.most > 0
      or bound.from == start
      or bound.to == start
      or bound.is_derived
      or meets(times, Bound { ..bound, most: 0 })
  }
}

spec fn keeps(times: [Int], order: WrittenOrder) -> Bool {
  times.size == order.step_count and every step in 0..times.size {
    every other in 0..times.size {
      if order.is_no_earlier(step, other) { times[step] >= times[other] }
    }
  }
}

spec fn is_square(rows: [Row], size: Int) -> Bool {
  rows.size == size and every from in 0..size { rows[from].size == size }
}

pub spec fn is_within(distance: Int?, limit: Int?) -> Bool {
  most = limit else return true
  distance is some(seconds) and seconds <= most
}

pub spec fn joined(first: Int?, second: Int?) -> Int? { (try first) + (try second) }

pub spec fn shorter(first: Int?, second: Int?) -> Int? {
  if is_within(first, second) { first } else { second }
}

spec fn fits(schedule: [Int], rows: [Row]) -> Bool {
  is_square(rows, schedule.size) and every from in 0..schedule.size {
    every to in 0..schedule.size { is_within(schedule[to] - schedule[from], rows[from][to]) }
  }
}

// Returns none if the bounds contradict one another.
pub fn derive(step_count: Size, bounds: [Bound]) -> Distances? {
  require every bound in bounds { bound.from < step_count and bound.to < step_count }
  claim if result is some(found) { found.step_count == step_count and found.bounds == bounds }
  claim if result is none {
    every schedule: List<Int> {
      not (schedule.size == step_count and meets_all(schedule, bounds))
    }
  }

  var distances = unbounded(step_count)
  for index, bound in bounds {
    invariant distances.step_count == step_count and distances.bounds == bounds[..index]

    if distances.contradicts(bound) { return none }
    distances.add(bound)
  }

  distances
}

pub fn Distances.between(self, from: Size, to: Size) -> Int? { @rows[from][to] }

// Returns the distance from one step to another as a derived bound. There has to be a limit.
pub fn Distances.tightest_bound(self, from: Size, to: Size) -> Bound {
  Bound { from, to, most: @rows[from][to] else panic("there's a limit"), is_derived: true }
}

pub fn Distances.earliest(self, step: Size) -> Int {
  -(@rows[step][start] else panic("no step comes before start"))
}

pub fn Distances.contradicts(self, bound: Bound) -> Bool {
  @rows[bound.to][bound.from] is some(back) and bound.most + back < 0
}

pub fn Distances.implies(self, bound: Bound) -> Bool {
  @rows[bound.from][bound.to] is some(known) and known <= bound.most
}

// Adds a derived bound to `news`, unless the distances already imply it.
pub fn Distances.push_unless_implied(
  self,
  edit news: List<Bound>,
  from: Size,
  to: Size,
  most: Int,
) {
  bound = Bound { from, to, most, is_derived: true }
  if not @implies(bound) { news.push(bound) }
}

// One that contradicts itself is first. Then come those with the least slack, since adding one of
// them tends to imply the rest.
pub fn Distances.tightest_first(self, news: [Bound]) -> List<Bound> {
  news.sorted_by(bound => {
    (bound.from != bound.to, bound.most + @earliest(bound.from) - @earliest(bound.to))
  })
}

// Returns the steps that have to share the step's second, including itself.
pub fn Distances.twins(self, step: Size) -> List<Size> {
  var twins = List<Size>()
  for other in 0..@step_count {
    if @rows[step][other] == 0 and @rows[other][step] == 0 { twins.push(other) }
  }

  twins
}

fn unbounded(step_count: Size) -> Distances {
  claim result.step_count == step_count and result.bounds.is_empty()

  rows = List.filled_by(step_count, from => {
    List.filled_by<Int?>(step_count, to => if from == to { 0 } else { none })
  })

  Distances { step_count, bounds: [], order: WrittenOrder(step_count), rows }
}

// Adds the bound, unless it's implied.
pub fn Distances.tighten(edit self, bound: Bound) {
  require not @contradicts(bound)
  claim @step_count == old @step_count
  claim @bounds == old @bounds or @bounds == old @bounds + [bound]
  claim if bound.is_derived { @order == old @order }

  if not @implies(bound) { @add(bound) }
}

fn Distances.add(edit self, bound: Bound) {
  proved require bound.from < @step_count and bound.to < @step_count
  proved require is_within(0, joined(bound.most, @rows[bound.to][bound.from]))
  claim @step_count == old @step_count and @bounds == old @bounds + [bound]
  claim if bound.is_derived { @order == old @order }

  spec before = @rows
  onward = copy @rows[bound.to]
  nearer = nearer_steps(@rows[bound.from], bound.most, onward)
  for from in 0..@step_count {
    invariant is_square(@rows, @step_count)
    invariant every later in from..@step_count { @rows[later] == before[later] }
    invariant every done in 0..from {
      every to in 0..@step_count { @rows[done][to] == with_bound(before, bound, done, to) }
    }

    approach = @rows[from][bound.from] else continue
    arrival = approach + bound.most
    if @rows[from][bound.to] is some(known) and known <= arrival { continue }
    shorten_row(edit @rows[from], arrival, onward, nearer)
  }

  if bound.gives_order() { @order.add(bound.from, bound.to) }
  @bounds.push(bound)
}

// A path that a new bound shortens goes to the bound's first step, along it, and on from its
// second.
spec fn with_bound(rows: [Row], bound: Bound, from: Int, to: Int) -> Int? {
  arrival = joined(rows[from][bound.from], bound.most)
  shorter(rows[from][to], joined(arrival, rows[bound.to][to]))
}

// Returns the steps that a bound brings nearer to its first step. It can't bring any other nearer
// to anything, so a bound that changes little costs little.
fn nearer_steps(row: [Int?], most: Int, onward: [Int?]) -> List<Size> {
  require row.size == onward.size
  claim every to in result { to < row.size }
  claim every to in 0..row.size {
    result.has(to) or is_within(row[to], joined(most, onward[to]))
  }

  var steps = List<Size>()
  for to in 0..row.size {
    rest = onward[to] else continue
    if row[to] is some(known) and known <= most + rest { continue }
    steps.push(to)
  }

  steps
}

fn shorten_row(edit row: [Int?], arrival: Int, onward: [Int?], steps: [Size]) {
  require row.size == onward.size
  claim every to in 0..row.size {
    row[to]
      == if steps.has(to) {
        shorter((old row)[to], joined(arrival, onward[to]))
      } else {
        (old row)[to]
      }
  }

  for to in steps {
    rest = onward[to] else continue
    if row[to] is some(known) and known <= arrival + rest { continue }
    row[to] = arrival + rest
  }
}
