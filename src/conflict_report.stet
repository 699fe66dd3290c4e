// Explains a contradiction in the procedure's own lines.
import unicode
import ./bounds { Bound }
import ./conflict
import ./plan { Plan }

pub fn text(plan: Plan) -> Text {
  cycle = conflict.find_cycle(plan.steps.size, plan.bounds)
  var rows: List<List<Text>> = [["line", "says", "so", "adds", "total"]], total = 0
  for position in cycle {
    (bound, origin) = (plan.bounds[position], plan.origins[position])
    total -= bound.most
    rows.push([
      origin.location.text(),
      origin.text,
      meaning(plan, bound),
      signed(-bound.most),
      signed(total),
    ])
  }

  first = plan.steps[plan.bounds[cycle[0]].to]
  "{plan.name} can't be carried out. These constraints form a cycle:\n\n"
    + unicode.format_table(rows, [:left, :left, :left, :right, :right])
    + "\nTogether they put {first} at least {total}s after itself.\n"
}

// Words a bound as a move from the row before, so that the rows read as a chain.
fn meaning(plan: Plan, bound: Bound) -> Text {
  (step, previous) = (plan.steps[bound.from], plan.steps[bound.to])
  if bound.most < 0 {
    "{step} is at least {-bound.most}s after {previous}"
  } else if bound.most == 0 {
    "{step} is no earlier than {previous}"
  } else {
    "{step} is at most {bound.most}s before {previous}"
  }
}

fn signed(seconds: Int) -> Text {
  if seconds > 0 { "+{seconds}s" } else { "{seconds}s" }
}
