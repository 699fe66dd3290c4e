// What a procedure means, in terms of names. The claims in plan.stet compare a plan with this.
import ./syntax { Library, Line, start_name }

// `line` says that the step named `to` happens at most `most` seconds after the one named `from`.
pub spec data Limit { line: Line, from: [u8], to: [u8], most: Int }

// Returns the limits of a copy of the procedure whose steps' names begin with `prefix`. It follows
// `depth` levels of procedures.
pub spec fn limits_of(library: Library, name: Str, prefix: [u8], depth: Int) -> [Limit] {
  decreases (depth, 0)

  if depth <= 0 or not library.procedures.has(name) { return [] }
  lines = library.procedures[name].lines
  lines.flat_map(line => declared_limits(library, line, prefix, depth - 1))
    + lines.flat_map(line => gap_limits(line, prefix))
}

// A step is no earlier than start, and an inclusion has all of its procedure's limits.
pub spec fn declared_limits(library: Library, line: Line, prefix: [u8], depth: Int) -> [Limit] {
  decreases (depth, 1)

  match line.statement {
    :step(name) => [Limit { line, from: prefix + name, to: start_name, most: 0 }]
    :expected(gap) => [Limit { line, from: prefix + gap.step, to: start_name, most: 0 }]
    :include(procedure, alias) => limits_of(library, procedure, prefix + alias + ".", depth)
    :gap(_) => []
  }
}

// Each end of a gap is a limit.
pub spec fn gap_limits(line: Line, prefix: [u8]) -> [Limit] {
  gap = match line.statement {
    :gap(written) | :expected(written) => written
    :step(_) | :include(_, _) => return []
  }

  (step, anchor) = (full_name(gap.step, prefix), full_name(gap.anchor, prefix))
  lower: [Limit] = if gap.range.earliest is some(least) {
    [Limit { line, from: step, to: anchor, most: -least }]
  } else {
    []
  }

  upper: [Limit] = if gap.range.latest is some(most) {
    [Limit { line, from: anchor, to: step, most }]
  } else {
    []
  }

  lower + upper
}

// All copies share start.
pub spec fn full_name(name: Str, prefix: [u8]) -> [u8] {
  if name == start_name { name } else { prefix + name }
}
