import ./game { Game }
import ./guarantee { Guarantee }
import ./helpers { plan_of, plan_of_files, table_of }
import ./model { Sample, step_name }
import ./nested { Fact, Nested }

test "a cycle through an inclusion leaves out the lines that aren't to blame" {
  plan = plan_of("""
    procedure pass
      step rise
      step set
      include dump
      set 5m..6m after rise
      dump.begin 20s.. after rise
      dump.stop 0s.. before set
      rise 0s..9s after start
    procedure dump
      step begin
      step stop
      stop 6m..7m after begin
    """)

  expect text(plan) == """
    pass can't be carried out. These constraints form a cycle:

    line  says                         so                                            adds  total
    f:6   dump.begin 20s.. after rise  dump.begin is at least 20s after rise         +20s   +20s
    f:12  stop 6m..7m after begin      dump.stop is at least 360s after dump.begin  +360s  +380s
    f:7   dump.stop 0s.. before set    set is no earlier than dump.stop                0s  +380s
    f:5   set 5m..6m after rise        rise is at most 360s before set              -360s   +20s

    Together they put rise at least 20s after itself.

    """
}

test "a step can't come before start" {
  expect text(plan_of("procedure p\nstep a\na 3s before start")).lines()[3..5] == [
    "f:2   step a             a is no earlier than start      0s     0s",
    "f:3   a 3s before start  start is at least 3s after a   +3s    +3s",
  ]
}

test "one line can contradict itself" {
  expect text(plan_of("procedure p\nstep a\nstep b\n" + each("b 9..5 after a", "a 4 after a")))
    .ends_with("Together they put a at least 4s after itself.\n")
}

test "a cycle of the largest gaps adds up to more than 32 bits" {
  var source = "procedure p\n"
  for step in 0..6 {
    source.add("step s{step}\ns{(step + 1) % 6} 999999999.. after s{step}\n")
  }

  expect text(plan_of(source))
    .ends_with("Together they put s0 at least 5999999994s after itself.\n")
}

data PrintedRow { fact: Fact, is_worst_case: Bool, adds: Int, total: Int }

fn read_row(line: Str) -> PrintedRow {
  cells = line.split_text("  ").map(cell => Text(cell.trim())).filter(cell => not cell.is_empty())
  [place, says, so, adds, total] = cells else panic("a row has five cells")
  (step, least, anchor) = match so.words().list() {
    [step, "is", "at", "least", seconds, "after", anchor] => (step, read_seconds(seconds), anchor)
    [step, "is", "no", "earlier", "than", anchor] => (step, 0, anchor)
    [step, "is", "at", "most", seconds, "before", anchor] => (step, -read_seconds(seconds), anchor)
    [step, "may", "be", seconds, "after", anchor] => (step, read_seconds(seconds), anchor)
    [step, "may", "be", "only", seconds, "before", anchor] => (step, -read_seconds(seconds), anchor)
    else => panic("it compares two steps")
  }

  fact = Fact { place, says, step, least, anchor }
  is_worst_case = so.contains(" may be ")
  PrintedRow { fact, is_worst_case, adds: read_seconds(adds), total: read_seconds(total) }
}

fn read_seconds(cell: Str) -> Int { cell.trim_suffix("s").to_int() else panic("it's seconds") }

// Returns the rows, which have to close and add up to a conflict.
fn read_cycle(report: Str) -> List<PrintedRow> {
  lines = report.lines()
  rows = lines[3..lines.size - 2].map(line => read_row(line))
  first = rows[0].fact.anchor
  var reached = first, total = 0
  for row in rows {
    expect row.fact.anchor == reached
    reached = row.fact.step
    total += row.fact.least
    expect (row.adds, row.total) == (row.fact.least, total)
  }

  expect reached == first and total > 0
  expect lines.last() == "Together they put {first} at least {total}s after itself."
  rows
}

// The reader has only the files and what's printed.
test "each row is what its line says, and the rows add up to a conflict" (seed: u64) {
  source = Nested(seed)
  if source.meaning.is_possible() { return }

  for row in read_cycle(text(plan_of_files(source))) {
    expect source.meaning.facts.has(row.fact) and not row.is_worst_case
  }
}

fn doubt_report(source: Str) -> Text? {
  plan = plan_of(source)
  _ = Guarantee(table_of(source).distances, plan.expectations()) catch Doubt(doubt) {
    return doubt_text(plan, doubt)
  }

  none
}

// Checks a row against its line, and returns the position of the gap that it uses, if any.
fn gap_behind(row: PrintedRow, game: Game) -> Int? {
  Fact { place, says, step, least, anchor } = row.fact
  line = (place.trim_prefix("f:").to_int() else panic("it's a line's number")) - 1
  expect game.text().lines()[line] == says

  position: Int? = if line < game.sample.step_count {
    game.expected.find_where(gap => gap.step == line)
  } else {
    line - game.sample.step_count + game.expected.size
  }

  var meanings = List<(Text, Int?, Text)>()
  if line < game.sample.step_count { meanings.push((step_name(line), 0, "start")) }
  if position is some(index) {
    expect index < game.expected.size or not row.is_worst_case
    gap = game.sample.gaps[index]
    (low, high) = if row.is_worst_case {
      (gap.latest, gap.earliest)
    } else {
      (gap.earliest, gap.latest)
    }

    meanings.push((step_name(gap.step), low, step_name(gap.anchor)))
    meanings.push((step_name(gap.anchor), high.map(most => -most), step_name(gap.step)))
  }

  expect meanings.has((step, least, anchor))
  position
}

test "the lines of a cycle are enough to lose the game, and each row says what its line does" (
  seed: u64,
) {
  for whole in game.several(seed, 5) {
    report = doubt_report(whole.text()) else continue
    used = read_cycle(report).filter_map(row => gap_behind(row, whole))
    expect not whole.with_only(used).can_be_won()
  }
}

test "a cycle names the gap that makes a step due, though other lines give the same limit" {
  source = """
    procedure p
      expect lock 2s..45s after start
      step record
      step other
      other 1s.. after record
      other ..1s after lock
      record 0s.. before lock
      record 3s.. after start
    """

  rows = read_cycle(doubt_report(source) else panic("it isn't sure"))
  expect rows.map(row => row.fact.place) == ["f:8", "f:7", "f:2"]
}

test "one second is enough for a doubt, among the largest gaps" {
  var source = "procedure p\nstep s0\nstep t0\nt0 0 after s0\nexpect lock 1..9 after s4\n"
  for chain in ["s", "t"] {
    for step in 1..=4 {
      range = if chain == "s" { "999999999.." } else { "..999999999" }
      source.add("step {chain}{step}\n{chain}{step} {range} after {chain}{step - 1}\n")
    }
  }

  expect doubt_report(source + "lock ..9 after t4") is none
  rows = read_cycle(doubt_report(source + "lock ..8 after t4") else panic("it isn't sure"))
  expect rows.last()?.total == 1
}

// Each level's two expected steps both lead through all of the level before.
fn doubling_doubt(levels: Int) -> Text {
  var source = "procedure p\nstep a0\nstep y0\ny0 ..2 after a0\n"
  source.add("expect last 1..4 after a{levels}\nlast ..1 after y{levels}\n")
  for level in 1..=levels {
    source.add("""
      step y{level}
      step x{level}
      x{level} 12.. before y{level - 1}
      b{level} ..2 after x{level}
      expect d{level} 1..2 after b{level}
      step a{level}
      y{level} 10.. before y{level - 1}
      a{level - 1} ..7 after d{level}
      a{level - 1} ..9 after c{level}
      step b{level}
      expect c{level} 1..2 after a{level}

      """)
  }

  source
}

test "a cycle doesn't double with each level of reasons" {
  source = doubling_doubt(12)
  rows = read_cycle(doubt_report(source) else panic("it isn't sure"))
  expect rows.size < 1000

  named =
    source.lines().filter(line => not line.contains("..") or rows.any(row => row.fact.says == line))
  expect doubt_report(named.join("\n")) is not none
}
