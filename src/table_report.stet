// Prints a dispatch table, with its gaps written as a procedure's are.
import unicode
import ./bounds { Expectation, start }
import ./hold_offs { HoldOff }
import ./links
import ./notation { Notation }
import ./plan { Plan }
import ./seconds { Range }
import ./sure_table { SureTable }
import ./table { Table }

// What the table says about one step. A link between two steps goes in the row of the later one.
data Row {
  waits_for: List<Size> = [],
  gaps: Map<Size, Range> = Map(),
  own_anchor: Size? = none,  // For an expected step.
  hold_offs: List<HoldOff> = [],
}

pub fn text(plan: Plan, sure: SureTable, notation: Notation = Notation {}) -> Text {
  SureTable { table, hold_offs } = sure
  order = links.step_order(table.distances)
  rows = rows_of(table, order, plan.expectations(), hold_offs)
  var lines: List<List<Text>> = [["step", "window", "gaps"]], gap_count = 0
  for step in order {
    if step == start { continue }
    var own_lines = rows[step].gap_lines(plan)
    gap_count += own_lines.size
    if own_lines.is_empty() { own_lines.push(["", ""]) }
    own_lines[0][0] = plan.steps[step]
    own_lines[0][1] = notation.window(rows[step].gaps[start], now: 0)
    lines.append(own_lines)
  }

  steps = (plan.steps.size - 1).with_noun("step", "steps")
  gaps = gap_count.with_noun("gap", "gaps")
  "{plan.name}: {steps}, {gaps} kept\n\n" + unicode.format_table(lines, [])
}

fn rows_of(
  table: Table,
  order: [Size],
  expectations: [Expectation],
  hold_offs: [HoldOff],
) -> List<Row> {
  var position = List.filled(order.size, 0)
  for index, step in order { position[step] = index }

  var rows = List.filled(order.size, Row {})
  for each in expectations { rows[each.step].own_anchor = each.anchor }
  for each in hold_offs { rows[each.step].hold_offs.push(each) }
  for link in table.links {
    is_said = rows[link.from].hold_offs.any(each => {
      each.anchor == link.to and each.implies_link(table.distances)
    })

    if is_said and not link.is_window() { continue }
    if link.waits and link.to != start { rows[link.from].waits_for.push(link.to) }
    if position[link.from] > position[link.to] {
      rows[link.from].gaps.get_or_insert(link.to, Range {}).earliest = -link.most
    } else {
      rows[link.to].gaps.get_or_insert(link.from, Range {}).latest = link.most
    }
  }

  rows
}

// Returns a line for each gap, with the step and its window left blank.
fn Row.gap_lines(self, plan: Plan) -> List<List<Text>> {
  var lines = List<List<Text>>()
  for anchor in @gaps.keys().sorted() {
    gap = "{@gaps[anchor].text()} after {plan.steps[anchor]}"
    if @own_anchor == anchor {
      lines.push(["", "", gap, "(expected)"])
    } else if anchor != start {
      lines.push(["", "", gap, if @waits_for.has(anchor) { "(waits)" } else { "" }])
    }
  }

  for each in @hold_offs.sorted_by(hold_off => hold_off.unless) {
    gap = "{each.least}s.. after {plan.steps[each.anchor]}"
    lines.push(["", "", gap, "(unless {plan.steps[each.unless]} is done)"])
  }

  lines
}
