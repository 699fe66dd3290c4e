import ./helpers { plan_of, plan_of_files }
import ./nested { Fact, Nested }

test "a cycle through an inclusion leaves out the lines that aren't to blame" {
  plan = plan_of("""
    procedure pass
      step rise
      step set
      include dump
      set 5m..6m after rise
      dump.begin 20s.. after rise
      dump.stop 0s.. before set
      rise 0s..9s after start
    procedure dump
      step begin
      step stop
      stop 6m..7m after begin
    """)

  expect text(plan) == """
    pass can't be carried out. These constraints form a cycle:

    line  says                         so                                            adds  total
    f:6   dump.begin 20s.. after rise  dump.begin is at least 20s after rise         +20s   +20s
    f:12  stop 6m..7m after begin      dump.stop is at least 360s after dump.begin  +360s  +380s
    f:7   dump.stop 0s.. before set    set is no earlier than dump.stop                0s  +380s
    f:5   set 5m..6m after rise        rise is at most 360s before set              -360s   +20s

    Together they put rise at least 20s after itself.

    """
}

test "a step can't come before start" {
  expect text(plan_of("procedure p\nstep a\na 3s before start")).lines()[3..5] == [
    "f:2   step a             a is no earlier than start      0s     0s",
    "f:3   a 3s before start  start is at least 3s after a   +3s    +3s",
  ]
}

test "one line can contradict itself" {
  expect text(plan_of("procedure p\nstep a\nstep b\n" + each("b 9..5 after a", "a 4 after a")))
    .ends_with("Together they put a at least 4s after itself.\n")
}

test "a cycle of the largest gaps adds up to more than 32 bits" {
  var source = "procedure p\n"
  for step in 0..6 {
    source.add("step s{step}\ns{(step + 1) % 6} 999999999.. after s{step}\n")
  }

  expect text(plan_of(source))
    .ends_with("Together they put s0 at least 5999999994s after itself.\n")
}

data PrintedRow { fact: Fact, adds: Int, total: Int }

fn read_row(line: Str) -> PrintedRow {
  cells = line.split_text("  ").map(cell => Text(cell.trim())).filter(cell => not cell.is_empty())
  [place, says, so, adds, total] = cells else panic("a row has five cells")
  (step, least, anchor) = match so.words().list() {
    [step, "is", "at", "least", seconds, "after", anchor] => (step, read_seconds(seconds), anchor)
    [step, "is", "no", "earlier", "than", anchor] => (step, 0, anchor)
    [step, "is", "at", "most", seconds, "before", anchor] => (step, -read_seconds(seconds), anchor)
    else => panic("it compares two steps")
  }

  fact = Fact { place, says, step, least, anchor }
  PrintedRow { fact, adds: read_seconds(adds), total: read_seconds(total) }
}

fn read_seconds(cell: Str) -> Int { cell.trim_suffix("s").to_int() else panic("it's seconds") }

// The reader has only the files and what's printed.
test "each row is what its line says, and the rows add up to a conflict" (seed: u64) {
  source = Nested(seed)
  if source.meaning.is_possible() { return }

  lines = text(plan_of_files(source)).lines().map(line => Text(line))
  rows = lines[3..lines.size - 2].map(line => read_row(line))
  first = rows[0].fact.anchor
  var reached = first, total = 0
  for row in rows {
    expect source.meaning.facts.has(row.fact)
    expect row.fact.anchor == reached
    reached = row.fact.step
    total += row.fact.least
    expect (row.adds, row.total) == (row.fact.least, total)
  }

  expect reached == first and total > 0
  expect lines.last() == "Together they put {first} at least {total}s after itself."
}
