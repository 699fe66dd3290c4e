// Refuses a procedure that's too large, without expanding it.
import ./source { Mistake }
import ./syntax { Library }

const max_steps = 2000
const max_inclusions = 10_000

// Every copy counts, at any depth.
data Extent { steps: Int = 0, inclusions: Int = 0 }

data TooLarge { limit: Int, noun: Text }

pub fn check(library: Library, name: Str) {
  var known = Map<Text, Extent>()
  _ = measure(library, name, 0, edit known) catch e {
    fail Mistake {
      location: library.procedures[name].location,
      message: "procedure `{name}` is too large: more than {e.limit.with_commas()} {e.noun}",
    }
  }
}

// Reads each procedure once. One that's missing, or is inside itself, counts as empty, since
// expansion stops there and reports it.
fn measure(library: Library, name: Str, depth: Int, edit known: Map<Text, Extent>) -> Extent {
  // Each level is an inclusion, so this stops long before the stack runs out.
  check_limits(Extent { inclusions: depth })

  if known.get(name) is some(measured) { return measured }
  var extent = Extent {}
  known[name] = extent
  procedure = library.procedures.get(name) else return extent
  for line in procedure.lines {
    match line.statement {
      :step(_) | :expected(_) => extent.steps += 1
      :include(included, _) => {
        inner = measure(library, included, depth + 1, edit known)
        extent.steps += inner.steps
        extent.inclusions += inner.inclusions + 1
      }
      :gap(_) => {}
    }

    check_limits(extent)
  }

  known[name] = extent
  extent
}

fn check_limits(extent: Extent) {
  if extent.steps > max_steps { fail TooLarge { limit: max_steps, noun: "steps" } }
  if extent.inclusions > max_inclusions {
    fail TooLarge { limit: max_inclusions, noun: "inclusions" }
  }
}
