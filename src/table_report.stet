// Prints a dispatch table, with its gaps written as a procedure's are.
import unicode
import ./bounds { start }
import ./links
import ./plan { Plan }
import ./seconds { Range }
import ./table { Table }

// What the table says about one step. A link between two steps goes in the row of the later one.
data Row { waits_for: List<Size> = [], gaps: Map<Size, Range> = Map() }

pub fn text(plan: Plan, table: Table) -> Text {
  order = step_order(table)
  rows = rows_of(table, order)
  var lines: List<List<Text>> = [["step", "window", "gaps"]]
  for step in order {
    if step != start { lines.append(rows[step].lines(plan, step)) }
  }

  steps = (plan.steps.size - 1).with_noun("step", "steps")
  gaps = (rows.sum(row => row.gaps.count((anchor, _) => anchor != start))).with_noun("gap", "gaps")
  "{plan.name}: {steps}, {gaps} kept\n\n" + unicode.format_table(lines, [])
}

// Returns the steps by their earliest times, with each one after all that it waits for.
pub fn step_order(table: Table) -> List<Size> {
  step_count = table.distances.step_count
  var keys = List<(Int, Int, Size)>()
  for step in 0..step_count {
    to_start = table.distances.between(step, start) else panic("no step comes before start")
    var wait_count = 0
    for other in 0..step_count {
      if links.between(table.distances, step, other)?.waits == true { wait_count += 1 }
    }

    keys.push((-to_start, wait_count, step))
  }

  keys.sorted().map(key => key.2)
}

fn rows_of(table: Table, order: [Size]) -> List<Row> {
  var position = List.filled(order.size, 0)
  for index, step in order { position[step] = index }

  var rows = List.filled(order.size, Row {})
  for link in table.links {
    if link.waits and link.to != start { rows[link.from].waits_for.push(link.to) }
    if position[link.from] > position[link.to] {
      rows[link.from].gaps.get_or_insert(link.to, Range {}).earliest = -link.most
    } else {
      rows[link.to].gaps.get_or_insert(link.from, Range {}).latest = link.most
    }
  }

  rows
}

// Takes a line for each gap, or one if there are none.
fn Row.lines(self, plan: Plan, step: Size) -> List<List<Text>> {
  var lines = List<List<Text>>()
  for anchor in @gaps.keys().sorted() {
    if anchor == start { continue }
    gap = "{@gaps[anchor].text()} after {plan.steps[anchor]}"
    lines.push(["", "", gap, if @waits_for.has(anchor) { "(waits)" } else { "" }])
  }

  if lines.is_empty() { lines.push(["", ""]) }
  lines[0][0] = plan.steps[step]
  lines[0][1] = @gaps[start].text()
  lines
}
