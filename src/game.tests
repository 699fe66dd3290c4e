// Random procedures with expected steps, and which of their finishes are sure, found by playing
// every move of both sides a second at a time. This calls nothing of the compiler's.
import random
import ./model { Sample, SampleGap, step_name }

// Every step is due by then.
pub const last_second = 8

// `sample` has a plain step and gap for each of `expected`.
pub data Game { sample: Sample, expected: List<SampleGap> }

// Its gaps are drawn around a hidden schedule, so it can be carried out with luck.
pub fn Game.new(edit rng: random.Rng) -> Game {
  step_count = 3 + rng.below(4)
  hidden = List.filled_by(step_count, step => if step == 0 { 0 } else { rng.below(6) })
  var expected = List<SampleGap>()
  for step in 1..step_count {
    anchor = rng.below(step_count)
    actual = hidden[step] - hidden[anchor]
    if actual < 1 { continue }
    (earliest, latest) = (1 + rng.below(actual), actual + rng.below(4))
    expected.push(SampleGap { step, earliest, latest, anchor })
  }

  if expected.is_empty() { return Game(edit rng) }

  var gaps = copy expected
  for _ in 0..1 + rng.below(step_count) {
    step = rng.below(step_count)
    anchor = expected.get(rng.below(expected.size + 1))?.step else rng.below(step_count)
    actual = hidden[step] - hidden[anchor]
    (low, high) = (actual - rng.below(4), actual + rng.below(4))
    gaps.push(match rng.below(6) {
      0 | 1 if actual >= 0 => SampleGap { step, earliest: 0, latest: none, anchor }
      0 | 1 => SampleGap { step, earliest: none, latest: 0, anchor }
      2 | 3 => SampleGap { step, earliest: low, latest: none, anchor }
      else => SampleGap { step, earliest: low, latest: high, anchor }
    })
  }

  Game { sample: Sample { step_count, gaps: gaps + deadlines(step_count) }, expected }
}

fn deadlines(step_count: Size) -> List<SampleGap> {
  List.filled_by(step_count - 1, index => {
    SampleGap { step: index + 1, earliest: none, latest: last_second, anchor: 0 }
  })
}

pub fn several(seed: u64, count: Size) -> List<Game> {
  var rng = random.new(seed)
  List.filled_by(count, _ => Game(edit rng))
}

pub fn Game.text(self) -> Text {
  lines = @sample.text().lines().map(line => "{line}\n")
  var declarations = copy lines[..@sample.step_count]
  for index, gap in @expected {
    declarations[gap.step] = "expect " + lines[@sample.step_count + index]
  }

  (declarations + lines[@sample.step_count + @expected.size..]).join("")
}

pub fn Game.is_expected(self, step: Size) -> Bool { @expected.any(gap => gap.step == step) }

pub fn Game.outset(self) -> List<Int?> {
  List.filled_by<Int?>(@sample.step_count, step => if step == 0 { 0 } else { none })
}

// Returns the finishes that stay sure from here on, so there are none if the pass isn't sure. In
// each second the satellite goes first, and I answer.
pub fn Game.sure_finishes(self, times: [Int?], now: Int) -> List<List<Int>> {
  if @is_broken(times, now) { return [] }
  if times.all(time => time is not none) { return [times.filter_map(time => time)] }

  (mine, due) = @my_steps(times, now)
  var all = List<List<Int>>()
  for seen in @satellite_moves(times, now) {
    answers = with_any(seen, mine, due, now).flat_map(next => @sure_finishes(next, now + 1))
    if answers.is_empty() { return [] }
    all.append(answers)
  }

  all
}

// Returns each step that's next in one of the finishes, with its time. Mine keep the written order,
// and can't count on what the satellite has yet to do in that second.
pub fn Game.moves(self, finishes: [List<Int>], times: [Int?]) -> List<(Size, Int)> {
  pending = pending_steps(times)
  var moves = List<(Size, Int)>()
  for step in pending {
    is_behind = pending.any(other => @sample.is_written_later(step, other))
    if is_behind and not @is_expected(step) { continue }
    for time in 0..=last_second {
      if model.with_next(finishes, pending, step, time).is_empty() { continue }
      var next = copy times
      next[step] = time
      if @is_expected(step) or @can_win(next, time) { moves.push((step, time)) }
    }
  }

  moves
}

// Keeps just the gaps at those positions. A step that loses its expect line becomes mine.
pub fn Game.with_only(self, positions: [Int]) -> Game {
  kept = Set.of(positions).keys().sorted()
  Game {
    sample: Sample { ..@sample, gaps: kept.map(index => @sample.gaps[index]) },
    expected: kept.filter(index => index < @expected.size).map(index => @expected[index]),
  }
}

// This suits a game that has lost its deadlines, since it gives up after twice the usual time.
pub fn Game.can_be_won(self) -> Bool { @can_win(@outset(), 0) }

fn Game.can_win(self, times: [Int?], now: Int) -> Bool {
  if now > 2 * last_second or @is_broken(times, now) { return false }
  if @sample.gaps.all(gap => times[gap.step] is not none and times[gap.anchor] is not none) {
    return true
  }

  (mine, due) = @my_steps(times, now)
  named = mine.filter(step => @sample.gaps.any(gap => gap.step == step or gap.anchor == step))
  @satellite_moves(times, now).all(seen => {
    with_any(seen, named, due, now).any(next => @can_win(next, now + 1))
  })
}

// Returns the steps that I have left, and those of them that can't be put off past this second.
fn Game.my_steps(self, times: [Int?], now: Int) -> (List<Size>, List<Size>) {
  could_come = @could_come(times, now)
  mine = pending_steps(times).filter(step => not @is_expected(step))
  (mine, mine.filter(step => could_come.any(gap => @sample.is_written_later(gap.step, step))))
}

pub fn pending_steps(times: [Int?]) -> List<Size> {
  List.filled_by(times.size, step => Size(step)).filter(step => times[step] is none)
}

fn Game.satellite_moves(self, times: [Int?], now: Int) -> List<List<Int?>> {
  could_come = @could_come(times, now)
  must_come = could_come.filter(gap => times[gap.anchor].map(time => now - time) == gap.latest)
  with_any(times, could_come.map(gap => gap.step), must_come.map(gap => gap.step), now)
}

fn Game.could_come(self, times: [Int?], now: Int) -> List<SampleGap> {
  @expected.filter(gap => {
    times[gap.step] is none
      and times[gap.anchor] is some(time)
      and gap.earliest is some(least)
      and now >= time + least
  })
}

// Returns each way to do some of the steps now, including all that are required.
fn with_any(times: [Int?], steps: [Size], required: [Size], now: Int) -> List<List<Int?>> {
  var all: List<List<Int?>> = [times]
  for step in steps {
    var doing = copy all
    for edit next in doing { next[step] = now }
    all = if required.has(step) { doing } else { all + doing }
  }

  all
}

// Says whether a gap is already broken, given that no more steps can come before now.
fn Game.is_broken(self, times: [Int?], now: Int) -> Bool {
  @sample.gaps.any(gap => {
    (step, anchor) = (times[gap.step], times[gap.anchor])
    actual = (step else now) - (anchor else now)
    (step is not none and actual < (gap.earliest else actual))
      or (anchor is not none and actual > (gap.latest else actual))
  })
}

test "plenty of games are sure, plenty aren't, and plenty have valid finishes that need luck" {
  var sure = 0, narrowed = 0
  for game in several(1, 100) {
    finishes = game.sure_finishes(game.outset(), 0)
    expect game.sample.is_possible() and finishes.all(times => game.sample.is_valid(times))
    expect game.can_be_won() == not finishes.is_empty()
    if finishes.is_empty() { continue }
    sure += 1
    seconds = List.filled_by(last_second + 1, time => time)
    usable = seconds.filter(time => model.Pass(game.sample).can_use(1, time))
    if not usable.all(time => finishes.any(times => times[1] == time)) { narrowed += 1 }
  }

  expect 30 <= sure <= 80 and narrowed >= 10
}
