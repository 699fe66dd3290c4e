// Explains a contradiction, or a pass that isn't sure, in the procedure's own lines.
import unicode
import ./bounds { Bound }
import ./conflict
import ./cycles { Move }
import ./doubt { Doubt }
import ./plan { Plan }

pub fn text(plan: Plan) -> Text {
  cycle_text(plan, "can't be carried out", conflict.find_cycle(plan.steps.size, plan.bounds))
}

pub fn doubt_text(plan: Plan, doubt: Doubt) -> Text {
  cycle_text(plan, "can't be guaranteed", doubt.cycle())
}

fn cycle_text(plan: Plan, verdict: Str, cycle: [Move]) -> Text {
  var rows: List<List<Text>> = [["line", "says", "so", "adds", "total"]], total = 0
  for move in cycle {
    (origin, so) = match move.cause {
      :written(position) => (plan.origins[position], meaning(plan, move.bound))
      :worst_case(step) => (plan.expect_line(step), worst_case(plan, move.bound))
    }

    total -= move.bound.most
    rows.push([origin.location.text(), origin.text, so, signed(-move.bound.most), signed(total)])
  }

  first = plan.steps[cycle[0].bound.to]
  "{plan.name} {verdict}. These constraints form a cycle:\n\n"
    + unicode.format_table(rows, [:left, :left, :left, :right, :right])
    + "\nTogether they put {first} at least {total}s after itself.\n"
}

// Words a bound as a move from the row before, so that the rows read as a chain.
fn meaning(plan: Plan, bound: Bound) -> Text {
  (step, previous) = (plan.steps[bound.from], plan.steps[bound.to])
  if bound.most < 0 {
    "{step} is at least {-bound.most}s after {previous}"
  } else if bound.most == 0 {
    "{step} is no earlier than {previous}"
  } else {
    "{step} is at most {bound.most}s before {previous}"
  }
}

fn worst_case(plan: Plan, bound: Bound) -> Text {
  (step, previous) = (plan.steps[bound.from], plan.steps[bound.to])
  if bound.most < 0 {
    "{step} may be {-bound.most}s after {previous}"
  } else {
    "{step} may be only {bound.most}s before {previous}"
  }
}

fn signed(seconds: Int) -> Text {
  if seconds > 0 { "+{seconds}s" } else { "{seconds}s" }
}
