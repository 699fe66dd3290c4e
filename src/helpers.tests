import ./plan { Plan }
import ./syntax { Library }

// Returns the plan of the first procedure in the text, as if it came from a file named f.
pub fn plan_of(text: Str) -> Plan {
  var library = Library()
  library.add_file("f", text)
  Plan(library, library.procedures.keys()[0])
}
