// The command line. This is the only module that reads or prints.
import cli
import io
import system
import ./conflict_report
import ./distances
import ./plan { Plan }
import ./source { Mistake }
import ./syntax { Library }
import ./table { Table }
import ./table_report

// Compiles a satellite pass procedure's timing constraints to a dispatch table.
data Options { command: Command }

type Command =
  | compile(files: Files, Compile)  // print each step's window, and the gaps that dispatch needs

data Compile {
  procedure: Text?,  // the procedure to compile, if it isn't the first one
}

type Files = List<cli.File> where it.size > 0

Options is cli.Cli { command as "COMMAND" }
Compile is cli.Cli { procedure as "-p --procedure NAME" }

table Exit    | code: u8 {
  success     | 0
  bad_timing  | 1
  bad_input   | 2
  lost_output | 3
}

type ChoiceError = no_procedures | unknown(Text)
type OutputError { cause: io.Error }

fn main() -> u8 {
  options = cli.read<Options>("timeline") catch e { return cli.report(e) }
  exit = run(options.command) catch e {
    match e {
      Mistake(mistake) => complain(:bad_input, "{mistake.location.text()}: {mistake.message}")
      ChoiceError(:no_procedures) => complain(:bad_input, "the files hold no procedure")
      ChoiceError(:unknown(name)) => complain(:bad_input, "there's no procedure named `{name}`")
      io.Error(cause) => complain(:bad_input, "{cause}")
      OutputError(lost) => complain(:lost_output, "the output is incomplete: {lost.cause}")
    }
  }

  exit.code
}

fn run(command: Command) -> Exit {
  match command {
    :compile(files, options) => {
      plan = load(files, options.procedure)
      table = compile(plan) else return report_conflict(plan)
      print(table_report.text(plan, table))
      :success
    }
  }
}

fn load(files: [cli.File], procedure: Text?) -> Plan {
  var library = Library()
  for file in files { library.add_file(file.text(), io.read_text(file.path())) }

  names = library.procedures.keys()
  name = procedure else names.first() else fail ChoiceError.no_procedures
  if not names.has(name) { fail ChoiceError.unknown(name) }
  Plan(library, name)
}

// Returns none if the plan's timing is contradictory.
fn compile(plan: Plan) -> Table? { Table(try distances.derive(plan.steps.size, plan.bounds)) }

fn report_conflict(plan: Plan) -> Exit {
  print(conflict_report.text(plan))
  :bad_timing
}

fn print(text: Str) {
  io.write_stdout(text) catch cause { fail OutputError { cause } }
}

fn complain(exit: Exit, message: Str) -> Exit {
  Log.line("timeline: {system.unquoted_line(message)}")
  exit
}
