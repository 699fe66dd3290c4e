import ./distances { Distances }
import ./guarantee { Guarantee }
import ./nested { Nested }
import ./plan { Plan }
import ./syntax { Library }
import ./table { Table }
import ./doubt

// Tests add gaps to this for `mine`, which has none yet.
pub const sweep = "procedure p\nstep sweep\nexpect lock 2s..45s after sweep\nstep mine\n"

// Returns the plan of the first procedure in the text, as if it came from a file named f.
pub fn plan_of(text: Str) -> Plan {
  var library = Library()
  library.add_file("f", text)
  Plan(library, library.procedures.keys()[0])
}

pub fn plan_of_files(source: Nested) -> Plan {
  var library = Library()
  for (file, text) in source.files { library.add_file(file, text) }
  Plan(library, source.top)
}

pub fn valid_distances(plan: Plan) -> Distances {
  distances.derive(plan.steps.size, plan.bounds) else panic("the timing is possible")
}

pub fn table_of(text: Str) -> Table { Table(valid_distances(plan_of(text))) }

// Returns none if the pass isn't sure.
pub fn guarantee_of(text: Str) -> Guarantee? {
  Guarantee(table_of(text).distances, plan_of(text).expectations()) catch doubt.Doubt(_) {
    return none
  }
}
