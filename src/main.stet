// The command line. This is the only module that reads or prints.
import cli
import io
import system
import ./bounds { Expectation, meets_all }
import ./conflict_report
import ./distances
import ./doubt { Doubt }
import ./notation { Notation, not_a_clock_time, parse_clock }
import ./plan { Plan }
import ./replay { Replay, Violation }
import ./source { Location, Mistake }
import ./sure_table { SureTable }
import ./syntax { Library }
import ./table_report

// Compiles a satellite pass procedure's timing constraints to a dispatch table.
data Options { command: Command }

type Command =
  | compile(files: Files, CompileOptions)  // print the dispatch table
  | replay(files: Files, ReplayOptions)    // follow actual times, and print the windows that remain

data CompileOptions {
  procedure: Text?,  // the procedure to compile, if it isn't the first one
  start: Text?,      // the clock time of `start`, to show times by the station clock
}

data ReplayOptions {
  procedure: Text?,  // the procedure to replay, if it isn't the first one
  start: Text?,      // the clock time of `start`, to show times by the station clock
  log: cli.File?,    // lines such as "1m5s lock", which otherwise come from standard input
}

type Files = List<cli.File> where it.size > 0

Options is cli.Cli { command as "COMMAND" }

CompileOptions is cli.Cli {
  procedure as "-p --procedure NAME", start as "--start HH:MM:SS"
}

ReplayOptions is cli.Cli {
  procedure as "-p --procedure NAME", start as "--start HH:MM:SS", log as "-l --log FILE"
}

table Exit    | code: u8 {
  success     | 0
  bad_timing  | 1
  bad_input   | 2
  lost_output | 3
}

type ChoiceError = no_procedures | unknown(Text)
type TimingError = contradiction | doubt(Doubt)
type InvalidStart { text: Text }
type OutputError { cause: io.Error }

fn main() -> u8 {
  options = cli.read<Options>("timeline") catch e { return cli.report(e) }
  exit = run(options.command) catch e {
    match e {
      Mistake(mistake) => report_mistake(mistake)
      ChoiceError(:no_procedures) => complain(:bad_input, "the files hold no procedure")
      ChoiceError(:unknown(name)) => complain(:bad_input, "there's no procedure named `{name}`")
      InvalidStart(start) => complain(:bad_input, "--start: {not_a_clock_time(start.text)}")
      io.Error(cause) => complain(:bad_input, "{cause}")
      OutputError(lost) => complain(:lost_output, "the output is incomplete: {lost.cause}")
    }
  }

  exit.code
}

fn run(command: Command) -> Exit {
  match command {
    :compile(files, options) => {
      notation = notation_from(options.start)
      plan = load(files, options.procedure)
      sure = compile(plan, plan.expectations()) catch e { return report_cycle(plan, e) }
      print(table_report.text(plan, sure, notation))
      :success
    }
    :replay(files, options) => {
      notation = notation_from(options.start)
      plan = load(files, options.procedure)

      // A log is followed as if each `expect` were a plain step and gap.
      plain = compile(plan, expectations: []) catch e { return report_cycle(plan, e) }
      follow_log(Replay(plan, take plain.table, notation), options.log)
    }
  }
}

fn notation_from(start: Text?) -> Notation {
  text = start else return Notation {}
  Notation { start: parse_clock(text) else fail InvalidStart { text } }
}

fn load(files: [cli.File], procedure: Text?) -> Plan {
  var library = Library()
  for file in files { library.add_file(file.text(), io.read_text(file.path())) }

  names = library.procedures.keys()
  name = procedure else names.first() else fail ChoiceError.no_procedures
  if not names.has(name) { fail ChoiceError.unknown(name) }
  Plan(library, name)
}

// Returns a table that holds up whatever times the satellite picks for the `expectations`.
fn compile(plan: Plan, expectations: [Expectation]) -> SureTable {
  claim if succeeds and expectations.is_empty() {
    result.table.distances.step_count == plan.steps.size
      and result.table.distances.bounds == plan.bounds
  }

  // Timing that can be met is never called contradictory, and only the satellite can cause a doubt.
  claim every schedule: List<Int> {
    if schedule.size == plan.steps.size and meets_all(schedule, plan.bounds) {
      succeeds or (fails :doubt(_) and not expectations.is_empty())
    }
  }

  valid = distances.derive(plan.steps.size, plan.bounds) else fail TimingError.contradiction
  SureTable(valid, expectations) catch doubt { fail TimingError.doubt(doubt) }
}

// Answers each line as it arrives, so that an operator can type them during a pass. For the same
// reason, a mistake on standard input doesn't end the replay, though it does decide the exit code.
fn follow_log(take replay: Replay, log: cli.File?) -> Exit {
  input = io.reader_or_stdin(log?.path())
  var location = Location { file: log?.text() else "standard input", line: 0 }
  var complaint: Exit? = none
  print(replay.opening())
  {
    input.each_line(bytes => {
      location.line += 1
      print(replay.follow(bytes, location)) catch Mistake(mistake) {
        if log is not none { fail mistake }
        complaint = report_mistake(mistake)
      }
    })

    print(replay.closing())
  } catch Violation(violation) {
    print(violation.report)
    return complaint else :bad_timing
  }

  complaint else :success
}

fn report_mistake(mistake: Mistake) -> Exit {
  complain(:bad_input, "{mistake.location.text()}: {mistake.message}")
}

fn report_cycle(plan: Plan, error: TimingError) -> Exit {
  print(match error {
    :contradiction => conflict_report.text(plan)
    :doubt(doubt) => conflict_report.doubt_text(plan, doubt)
  })

  :bad_timing
}

fn print(text: Str) {
  io.write_stdout(text) catch cause { fail OutputError { cause } }
}

fn complain(exit: Exit, message: Str) -> Exit {
  Log.line("timeline: {system.unquoted_line(message)}")
  exit
}
