// Expands a procedure and all that it includes into numbered steps and the bounds between them.
import ./bounds { Bound, start }
import ./source { Location, Mistake }
import ./syntax { Gap, Library, Line, start_name }

pub type Plan {
  pub readonly name: Text,
  pub readonly steps: List<Text> = [],  // An included step has a name such as dump.stop.
  pub readonly bounds: List<Bound> = [],
  pub readonly origins: List<Line> = [],  // The line that each bound came from.
  numbers: Map<Text, Size> = Map(),
}

pub fn Plan.new(library: Library, name: Str) -> Plan {
  require library.procedures.has(name)

  var plan = Plan { name }
  _ = plan.add_step(start_name)
  plan.expand(library, [name], "")
  plan
}

pub fn Plan.find_step(self, name: Str) -> Size? { @numbers.get(name) }

// Adds the last procedure in `chain`, where each includes the next.
fn Plan.expand(edit self, library: Library, chain: [Text], prefix: Str) {
  lines = library.procedures[chain[chain.size - 1]].lines
  var declared = Set<Text>()
  for line in lines {
    match line.statement {
      :step(name) => {
        declare(edit declared, name, line.location)
        step = @add_step(prefix + name)
        @add_bound(Bound { from: step, to: start, most: 0 }, line)
      }
      :include(procedure, alias) => {
        declare(edit declared, alias, line.location)
        check_inclusion(library, chain, procedure, line.location)
        @expand(library, chain + [procedure], "{prefix}{alias}.")
      }
      :gap(_) => {}
    }
  }

  // Gaps come last, so that one can name a step that's declared below it.
  for line in lines {
    if line.statement is :gap(gap) { @add_gap(gap, prefix, line) }
  }
}

fn declare(edit declared: Set<Text>, name: Str, location: Location) {
  if declared.has(name) {
    fail Mistake { location, message: "this procedure already has something named `{name}`" }
  }

  declared.add(name)
}

fn check_inclusion(library: Library, chain: [Text], procedure: Str, location: Location) {
  if not library.procedures.has(procedure) {
    fail Mistake { location, message: "there's no procedure named `{procedure}`" }
  }

  if chain.find_where(outer => outer == procedure) is some(first) {
    route = chain[first..].join(" -> ")
    fail Mistake { location, message: "`{procedure}` includes itself: {route} -> {procedure}" }
  }
}

fn Plan.add_step(edit self, name: Str) -> Size {
  step = @steps.size
  @numbers[name] = step
  @steps.push(name)
  step
}

fn Plan.add_gap(edit self, gap: Gap, prefix: Str, line: Line) {
  step = @resolve(gap.step, prefix, line.location)
  anchor = @resolve(gap.anchor, prefix, line.location)
  if gap.range.earliest is some(least) {
    @add_bound(Bound { from: step, to: anchor, most: -least }, line)
  }

  if gap.range.latest is some(most) { @add_bound(Bound { from: anchor, to: step, most }, line) }
}

fn Plan.resolve(self, name: Str, prefix: Str, location: Location) -> Size {
  if name == start_name { return start }
  @find_step(prefix + name)
    else fail Mistake { location, message: "there's no step named `{name}`" }
}

fn Plan.add_bound(edit self, bound: Bound, origin: Line) {
  @bounds.push(bound)
  @origins.push(origin)
}
