// These tests run the real main on a simulated machine. This file covers the command line and the
// exit codes. commands/ has a file for each other topic, and they share the helpers here.
import server/scenarios { CommandResult, becomes_true, run_command, start_command, write_file }

pub const pass = """
  procedure pass
    step rise
    include dump
    rise 10..20 after start
    dump.begin 5..30 after rise
  """

pub const library = """
  procedure dump
    step begin
    step stop
    stop 1m..2m after begin
  """

// Runs the scene on a machine that has `pass` and `library`, in files of those names.
pub fn with_tool(scene: fn()) {
  scenarios.run(main, autostart: false, files: [("pass", pass), ("library", library)], scene)
}

// Runs one command on a fresh machine, where p.proc holds `source` and p.log holds `log`.
pub fn run_on(source: [u8], command: Str, input: [u8] = [], log: [u8] = []) -> CommandResult {
  var outcome: CommandResult? = none
  scenarios.run(main, autostart: false, files: [("p.proc", source), ("p.log", log)], () => {
    outcome = run_command(command, input)
  })

  outcome else panic("the command was run")
}

pub fn bad_input(message: Str) -> CommandResult {
  CommandResult { exit_code: 2, stderr: "timeline: {message}\n" }
}

test "compile takes the first procedure, and finds inclusions in any file" with scenarios {
  stdout = """
    pass: 3 steps, 2 gaps kept

    step        window     gaps
    rise        10s..20s
    dump.begin  15s..50s   5s..30s after rise          (waits)
    dump.stop   75s..170s  60s..120s after dump.begin  (waits)

    """

  with_tool(() => {
    expect run_command("compile pass library") == CommandResult { stdout }
    expect run_command("compile library pass -p pass") == CommandResult { stdout }
    expect run_command("compile library pass").stdout.starts_with("dump: 2 steps, 1 gap kept")
  })
}

test "replay reads its log from a file or standard input" with scenarios {
  log = "12s rise\n20s dump.begin\n2m dump.stop\n"
  stdout = """
    0s start
      rise        10s..20s   ready
      dump.begin  15s..50s   waits for rise
      dump.stop   75s..170s  waits for dump.begin
      next deadline: rise by 20s

    12s rise
      dump.begin  17s..42s   ready
      dump.stop   77s..162s  waits for dump.begin
      next deadline: dump.begin by 42s

    20s dump.begin
      dump.stop  80s..140s  ready
      next deadline: dump.stop by 140s

    120s dump.stop

    Finished at 120s, with every constraint met.

    """

  with_tool(() => {
    write_file("log", log)
    expect run_command("replay pass library --log log") == CommandResult { stdout }
    expect run_command("replay pass library", input: log) == CommandResult { stdout }
  })
}

test "replay answers each line before the next arrives" with scenarios {
  with_tool(() => {
    process = start_command("replay pass library")
    process.type_text("12 rise\n")
    expect becomes_true(1s, () => process.stdout().contains("dump.begin by 42s"))
    process.close_input()
    expect process.wait_for_exit(1s) == 0
    expect process.stdout().ends_with("The log ends with 2 steps to go.\n")
  })
}

test "contradictory timing exits with 1, and names the lines of each file" with scenarios {
  with_tool(() => {
    write_file("pass", pass + "\ndump.stop ..1m after rise")
    outcome = run_command("compile pass library")
    expect outcome.exit_code == 1
    expect run_command("replay pass library") == outcome
    expect outcome.stdout.lines()[3..6].map(line => Text(line.cut(' ').0))
      == ["pass:5", "library:4", "pass:6"]
    expect outcome.stdout.ends_with("Together they put rise at least 5s after itself.\n")
  })
}

test "replay exits with 1 for a violation, and with 2 for a mistake" with scenarios {
  with_tool(() => {
    late = run_command("replay pass library", input: "\n21 rise\n30 dump.begin")
    expect late.exit_code == 1
    expect late.stdout.ends_with(
      "standard input:2: rise can't happen at 21s: its window closed at 20s\n"
    )

    garbled = run_command("replay pass library", input: [u8(0xff)])
    expect garbled.exit_code == 2
    expect garbled.stderr == "timeline: standard input:1: the line isn't UTF-8\n"
    expect run_command("replay pass library -l x") == bad_input("\"x\": no such file or folder")
  })
}

test "input that can't be used exits with 2" with scenarios {
  with_tool(() => {
    write_file("empty", "")
    write_file("binary", [u8(0xff)])
    expect run_command("compile pass") == bad_input("pass:3: there's no procedure named `dump`")
    expect run_command("compile pass -p x") == bad_input("there's no procedure named `x`")
    expect run_command("compile empty") == bad_input("the files hold no procedure")
    expect run_command("compile x") == bad_input("\"x\": no such file or folder")
    expect run_command(each("", "compile", "compile binary")).exit_code == 2
  })
}

test "output that's lost exits with 3" with scenarios {
  with_tool(() => {
    process = start_command("compile library")
    process.close_output()
    expect process.wait_for_exit(1m) == 3
  })
}

test "a typo is answered at once, and lost output still exits with 3" with scenarios {
  with_tool(() => {
    process = start_command("replay pass library")
    process.type_text("12 ries\n")
    expect becomes_true(1s, () => process.stderr().contains("there's no step named `ries`"))
    process.close_output()
    process.type_text(each("12 rise\n", "21 rise\n"))
    expect process.wait_for_exit(1m) == 3
  })
}
