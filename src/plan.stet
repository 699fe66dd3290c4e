// Expands a procedure and all that it includes into numbered steps and the bounds between them.
import ./bounds { Bound, Expectation, start }
import ./extent
import ./meaning { Limit, declared_limits, full_name, gap_limits, limits_of }
import ./source { Location, Mistake }
import ./syntax { Gap, Library, Line, start_name }
import ./seconds { Range }

// The satellite's range for a step, and the `expect` line that gives it.
data ExpectedStep { expectation: Expectation, line: Line }

pub type Plan {
  pub readonly name: Text,
  pub readonly steps: List<Text> = [],  // An included step has a name such as dump.stop.
  pub readonly bounds: List<Bound> = [],
  pub readonly origins: List<Line> = [],  // The line that each bound came from.
  expected: Map<Size, ExpectedStep> = Map(),
  numbers: Map<Text, Size> = Map(),
}
  claim @origins.size == @bounds.size
  claim every bound in @bounds { bound.from < @steps.size and bound.to < @steps.size }
  claim every bound in @bounds { not bound.is_derived }
  claim every step, each in @expected { each.expectation.step == step }

  // Each name has one number, and each number has one name.
  claim every name, step in @numbers { step < @steps.size and @steps[step] == name }
  claim every step, name in @steps { @numbers.get(name) == step }

// Returns each bound with the names of its steps, and the line that it came from.
pub spec fn Plan.limits(self) -> [Limit] {
  range_list(0, @bounds.size).map(index => {
    bound = @bounds[index]
    Limit {
      line: @origins[index],
      from: @steps[bound.from],
      to: @steps[bound.to],
      most: bound.most,
    }
  })
}

spec fn Plan.has_start(self) -> Bool { @steps.size > start and @steps[start] == start_name }

pub fn Plan.new(library: Library, name: Str) -> Plan {
  require library.procedures.has(name)
  claim if succeeds { result.has_start() }

  // No constraint is lost, invented, moved to other steps or put down to another line. As nothing
  // includes itself, there are no more levels than procedures.
  claim if succeeds {
    result.limits() == limits_of(library, name, "", library.procedures.size)
  }

  extent.check(library, name)
  var plan = Plan { name }, chain: List<Text> = [name], prefix = ""
  _ = plan.add_step(start_name)
  plan.expand(library, edit chain, edit prefix)
  plan
}

pub fn Plan.find_step(self, name: Str) -> Size? { @numbers.get(name) }

pub fn Plan.expectations(self) -> List<Expectation> { @expected.map((_, each) => each.expectation) }

pub fn Plan.is_expected(self, step: Size) -> Bool { @expected.has(step) }

pub fn Plan.expect_line(self, step: Size) -> Line { @expected[step].line }

// Adds the last procedure in `chain`, where each includes the next. Every level shares `chain` and
// `prefix`, since a copy for each of 10,000 levels would take gigabytes.
fn Plan.expand(edit self, library: Library, edit chain: List<Text>, edit prefix: Text) {
  proved require @has_start(), is_chain(library, chain)
  claim @has_start()
  claim if succeeds { chain == old chain and prefix == old prefix }
  claim if succeeds {
    @limits()
      == (old self).limits() + limits_of(
        library,
        chain[chain.size - 1],
        prefix,
        library.procedures.size - chain.size + 1,
      )
  }

  proof chain_fits(library, chain)
  spec depth = library.procedures.size - chain.size
  lines = library.procedures[chain[chain.size - 1]].lines
  var declared = Set<Text>()
  for index, line in lines {
    invariant @has_start() and chain == old chain and prefix == old prefix
    invariant @limits()
      == (old self).limits()
        + lines[..index].flat_map(done => declared_limits(library, done, prefix, depth))

    match line.statement {
      :step(name) | :expected(Gap { step: name, .. }) => {
        declare(edit declared, name, line.location)
        step = @add_step(prefix + name)
        @add_bound(Bound { from: step, to: start, most: 0 }, line)
      }
      :include(procedure, alias) => {
        declare(edit declared, alias, line.location)
        check_inclusion(library, chain, procedure, line.location)
        outer_size = prefix.size
        chain.push(procedure)
        prefix.add("{alias}.")
        @expand(library, edit chain, edit prefix)
        _ = chain.pop()
        prefix.truncate(outer_size)
      }
      :gap(_) => {}
    }
  }

  // Gaps come last, so that one can name a step that's declared below it.
  spec before_gaps = @limits()
  for index, line in lines {
    invariant @has_start()
    invariant @limits() == before_gaps + lines[..index].flat_map(done => gap_limits(done, prefix))

    if line.statement is :gap(gap) | :expected(gap) { @add_gap(gap, prefix, line) }
  }
}

// It names one or more procedures, and none of them twice.
spec fn is_chain(library: Library, chain: [Text]) -> Bool {
  not chain.is_empty() and every index, name in chain {
    library.procedures.has(name) and every earlier in 0..index { chain[earlier] != name }
  }
}

proof fn chain_fits(library: Library, chain: [Text]) {
  require is_chain(library, chain)
  claim chain.size <= library.procedures.size

  pigeonhole(chain, name => name, library.procedures.keys())
}

fn declare(edit declared: Set<Text>, name: Str, location: Location) {
  if declared.has(name) {
    fail Mistake { location, message: "this procedure already has something named `{name}`" }
  }

  declared.add(name)
}

fn check_inclusion(library: Library, chain: [Text], procedure: Str, location: Location) {
  if not library.procedures.has(procedure) {
    fail Mistake { location, message: "there's no procedure named `{procedure}`" }
  }

  if chain.find_where(outer => outer == procedure) is some(first) {
    route = chain[first..].join(" -> ")
    fail Mistake { location, message: "`{procedure}` includes itself: {route} -> {procedure}" }
  }
}

fn Plan.add_step(edit self, name: Str) -> Size {
  // A procedure declares a name once and a name has no dot, so no two copies share a step.
  require not @numbers.has(name)
  claim result == old @steps.size and @steps == old @steps + [name]
  claim @limits() == (old self).limits()

  step = @steps.size
  @numbers[name] = step
  @steps.push(name)
  step
}

fn Plan.add_gap(edit self, gap: Gap, prefix: Str, line: Line) {
  proved require @has_start(), line.statement == :gap(gap) or line.statement == :expected(gap)
  claim @steps == old @steps
  claim if succeeds { @limits() == (old self).limits() + gap_limits(line, prefix) }

  step = @resolve(gap.step, prefix, line.location)
  anchor = @resolve(gap.anchor, prefix, line.location)
  if gap.range.earliest is some(least) {
    @add_bound(Bound { from: step, to: anchor, most: -least }, line)
  }

  if gap.range.latest is some(most) { @add_bound(Bound { from: anchor, to: step, most }, line) }
  if line.statement is :expected(_) {
    Range { earliest: some(least), latest: some(most) } = gap.range else panic("it has both ends")
    @expected[step] = ExpectedStep { expectation: Expectation { step, anchor, least, most }, line }
  }
}

fn Plan.resolve(self, name: Str, prefix: Str, location: Location) -> Size {
  proved require @has_start()
  claim if succeeds {
    result < @steps.size and @steps[result] == full_name(name, prefix)
  }

  if name == start_name { return start }
  @find_step(prefix + name)
    else fail Mistake { location, message: "there's no step named `{name}`" }
}

fn Plan.add_bound(edit self, bound: Bound, origin: Line) {
  proved require bound.from < @steps.size, bound.to < @steps.size, not bound.is_derived
  claim @steps == old @steps
  claim @limits()
    == (old self).limits()
      + [Limit { line: origin, from: @steps[bound.from], to: @steps[bound.to], most: bound.most }]

  @bounds.push(bound)
  @origins.push(origin)
}
