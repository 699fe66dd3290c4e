import random
import ./helpers { plan_of, table_of }
import ./model { Pass, Sample }
import ./scheduler { Scheduler }

fn printed(source: Str) -> Text { text(plan_of(source), table_of(source)) }

test "steps are in order of time, and each gap is under its later step" {
  source = """
    procedure p
      step c
      step b
      step a
      step free
      a 10..20 after start
      b 0..30 after a
      c 5..1m after a
      c -3..8 after b
      c 1s.. after a
    """

  expect printed(source) == """
    p: 4 steps, 3 gaps kept

    step  window    gaps
    free  0s..
    a     10s..20s
    b     10s..50s  0s..30s after a  (waits)
    c     15s..58s  -3s..8s after b
                    5s.. after a     (waits)

    """
}

test "a procedure may be empty" {
  expect printed("procedure p") == "p: 0 steps, 0 gaps kept\n\nstep  window  gaps\n"
}

// Turns a printed table back into a procedure.
fn source_from(table_text: Str, step_count: Size) -> Text {
  var source = model.Sample { step_count, gaps: [] }.text(), step = ""
  for line in table_text.lines()[3..] {
    var words = line.trim_suffix("(waits)").words().list()
    if not line.starts_with(" ") {
      step = words.remove(0)
      source.add("{step} {words.remove(0)} after start\n")
    }

    if not words.is_empty() { source.add("{step} {words.join(" ")}\n") }
  }

  source
}

test "the printed table means what the source does, and shows every wait" (seed: u64) {
  sample = model.possible(seed, 9, 8)
  table = table_of(sample.text())
  output = printed(sample.text())
  expect output.count("(waits)") == table.links.count(link => link.waits and link.to != start)

  reread = table_of(source_from(output, sample.step_count))
  for from in 0..sample.step_count {
    for to in 0..sample.step_count {
      expect reread.distances.between(from, to) == table.distances.between(from, to)
    }
  }

  // A procedure has no way to write a limit of 0s that gives no order.
  if not table.links.any(link => link.most == 0 and not link.waits and not link.is_window()) {
    expect reread.links == table.links
  }
}

test "a gap that's only implied is printed, and gives the scheduler a deadline" {
  output = printed("procedure p\nstep s1\nstep s2\nstep s3\ns3 0..10 after s1\ns2 3..5 before s3")
  expect output.contains("..7s after s1")
  expect Scheduler(output).after(1, 2).moves(99) == List.filled_by(8, delay => (Size(2), 2 + delay))
}

fn dispatch_from_print(sample: Sample, edit rng: random.Rng) {
  var scheduler = Scheduler(printed(sample.text())), pass = Pass(sample)
  var schedule = List.filled(sample.step_count, 0)
  while not pass.pending.is_empty() {
    moves = scheduler.moves(pass.now + 9)
    expect moves == pass.moves(pass.now + 9)

    (step, time) = rng.choice(moves) else panic("the pass is stuck")
    schedule[step] = time
    scheduler = scheduler.after(step, time)
    pass = pass.after(step, time)
  }

  expect sample.is_valid(schedule)
}

test "the printed table alone offers just the moves that leave a valid finish" (seed: u64) {
  var rng = random.new(seed)
  for span in 2..=8 {
    dispatch_from_print(model.possible(u64(rng.below(1 << 32)), 9, span), edit rng)
    dispatch_from_print(model.tight(u64(rng.below(1 << 32)), 9), edit rng)
  }
}

test "a scheduler who overlooks any end of a printed gap can go wrong" (seed: u64) {
  var rng = random.new(seed)
  for _ in 0..5 {
    drawn = u64(rng.below(1 << 32))
    for sample in [model.small(drawn), model.tight(drawn, 4).with_deadlines()] {
      scheduler = Scheduler(printed(sample.text()))
      for careless in scheduler.with_an_end_dropped() {
        expect careless.can_differ_from(scheduler, model.horizon)
      }
    }
  }
}
