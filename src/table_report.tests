import random
import ./doubt { Doubt }
import ./game { Game }
import ./helpers { plan_of, sweep, table_of, valid_distances }
import ./model { Pass, Sample }
import ./scheduler { Scheduler }

fn printed_if_sure(source: Str) -> Text? {
  plan = plan_of(source)
  sure = SureTable(valid_distances(plan), plan.expectations()) catch Doubt(_) { return none }
  text(plan, sure)
}

fn printed(source: Str) -> Text { printed_if_sure(source) else panic("it's sure") }

test "steps are in order of time, and each gap is under its later step" {
  source = """
    procedure p
      step c
      step b
      step a
      step free
      a 10..20 after start
      b 0..30 after a
      c 5s..1m after a
      c -3..8 after b
      c 1s.. after a
    """

  expect printed(source) == """
    p: 4 steps, 3 gaps kept

    step  window    gaps
    free  0s..
    a     10s..20s
    b     10s..50s  0s..30s after a  (waits)
    c     15s..58s  -3s..8s after b
                    5s.. after a     (waits)

    """
}

test "a procedure may be empty" {
  expect printed("procedure p") == "p: 0 steps, 0 gaps kept\n\nstep  window  gaps\n"
}

// Turns a printed table back into a procedure.
fn source_from(table_text: Str, step_count: Size) -> Text {
  var source = model.Sample { step_count, gaps: [] }.text(), step = ""
  for line in table_text.lines()[3..] {
    var words = line.trim_suffix("(waits)").words().list()
    if not line.starts_with(" ") {
      step = words.remove(0)
      source.add("{step} {words.remove(0)} after start\n")
    }

    if not words.is_empty() { source.add("{step} {words.join(" ")}\n") }
  }

  source
}

test "the printed table means what the source does, and shows every wait" (seed: u64) {
  sample = model.possible(seed, 9, 8)
  table = table_of(sample.text())
  output = printed(sample.text())
  expect output.count("(waits)") == table.links.count(link => link.waits and link.to != start)

  reread = table_of(source_from(output, sample.step_count))
  for from in 0..sample.step_count {
    for to in 0..sample.step_count {
      expect reread.distances.between(from, to) == table.distances.between(from, to)
    }
  }

  // A procedure has no way to write a limit of 0s that gives no order.
  if not table.links.any(link => link.most == 0 and not link.waits and not link.is_window()) {
    expect reread.links == table.links
  }
}

test "a gap that's only implied is printed, and gives the scheduler a deadline" {
  output = printed("procedure p\nstep s1\nstep s2\nstep s3\ns3 0..10 after s1\ns2 3..5 before s3")
  expect output.contains("..7s after s1")
  expect Scheduler(output).after(1, 2).moves(99) == List.filled_by(8, delay => (Size(2), 2 + delay))
}

fn dispatch_from_print(sample: Sample, edit rng: random.Rng) {
  var scheduler = Scheduler(printed(sample.text())), pass = Pass(sample)
  var schedule = List.filled(sample.step_count, 0)
  while not pass.pending.is_empty() {
    moves = scheduler.moves(pass.now + 9)
    expect moves == pass.moves(pass.now + 9)

    (step, time) = rng.choice(moves) else panic("the pass is stuck")
    schedule[step] = time
    scheduler = scheduler.after(step, time)
    pass = pass.after(step, time)
  }

  expect sample.is_valid(schedule)
}

test "the printed table alone offers just the moves that leave a valid finish" (seed: u64) {
  var rng = random.new(seed)
  for span in 2..=8 {
    dispatch_from_print(model.possible(u64(rng.below(1 << 32)), 9, span), edit rng)
    dispatch_from_print(model.tight(u64(rng.below(1 << 32)), 9), edit rng)
  }
}

test "a scheduler who overlooks any end of a printed gap can go wrong" (seed: u64) {
  var rng = random.new(seed)
  for _ in 0..5 {
    drawn = u64(rng.below(1 << 32))
    for sample in [model.small(drawn), model.tight(drawn, 4).with_deadlines()] {
      scheduler = Scheduler(printed(sample.text()))
      for careless in scheduler.with_an_end_dropped() {
        expect careless.can_differ_from(scheduler, model.horizon)
      }
    }
  }
}

test "a gap that lapses is shown once, for the first step that it holds off" {
  source = sweep + "mine -20s.. after lock\nstep stop\nstop 9s.. after mine"
  expect printed_if_sure(source) == """
    p: 4 steps, 4 gaps kept

    step   window  gaps
    sweep  0s..
    lock   2s..    2s..45s after sweep  (expected)
    mine   2s..    -20s.. after lock
                   25s.. after sweep    (unless lock is done)
    stop   11s..   9s.. after mine      (waits)

    """

  expect printed_if_sure(source + "\nmine 5s.. after sweep") is some(output)
    and output.contains("5s.. after sweep     (waits)")
}

test "an expected step's own gap replaces one to a step that moves with its anchor" {
  expect printed_if_sure(sweep + "sweep 5s after mine") is some(output)
    and output.starts_with("p: 3 steps, 2 gaps kept")
}

test "an order that passes through an expected step is kept, though the satellite goes first" {
  source = "procedure p\nstep s1\nexpect s2 2..9 after start\nstep s3\n"
  output = printed(source + "s1 0.. before s2\ns3 0.. after s2")
  expect Scheduler(output).after(2, 2).moves(9) == [(1, 2)]
}

// The satellite takes no notice of the table, and may come before or after my steps in a second.
fn play_from_print(whole: Game, output: Str, edit rng: random.Rng) {
  var scheduler = Scheduler(output), times = whole.outset(), pending = Pass(whole.sample).pending
  var finishes = whole.sure_finishes(times, 0)
  while not pending.is_empty() {
    expect scheduler.deadline()
      == pending.filter_map(step => finishes.map(finish => finish[step]).max()).min()

    moves = whole.moves(finishes, times)
    expect scheduler.moves(game.last_second + 1).filter(move => not whole.is_expected(move.0))
      == moves.filter(move => not whole.is_expected(move.0))

    (step, time) = rng.choice(moves) else panic("the pass is stuck")
    times[step] = time
    scheduler = scheduler.after(step, time)
    finishes = model.with_next(finishes, pending, step, time)
    pending.retain(other => other != step)
  }

  expect whole.sample.is_valid(times.filter_map(time => time))
}

test "the printed table alone offers just the moves that keep the pass sure" (seed: u64) {
  var rng = random.new(seed)
  for whole in game.several(seed, 8) {
    output = printed_if_sure(whole.text()) else continue
    play_from_print(whole, output, edit rng)

    own_gaps = output.lines().filter(line => line.ends_with("(expected)"))
    expect own_gaps.size == whole.expected.size
    for gap in whole.expected {
      range = Range { earliest: gap.earliest, latest: gap.latest }.text()
      expect own_gaps.any(line => line.contains(" {range} after {model.step_name(gap.anchor)} "))
    }
  }
}

test "steps that hold off don't each get a gap to every step that follows the satellite" {
  var source = sweep + "sweep 10s.. after start\n"
  for index in 0..10 {
    source.add("step r{index}\nr{index} -20s.. after lock\n")
    source.add("step s{index}\ns{index} 1s..30s after lock\ns{index} ..70s after start\n")
  }

  output = printed(source)
  expect output.lines()[0] == "p: 23 steps, 31 gaps kept"
}
