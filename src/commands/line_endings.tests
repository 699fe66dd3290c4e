// No way of ending a line, in a procedure or a log, hides the next one.
import server/scenarios { run_command, write_file }
import /src/main { bad_input, library, pass, run_on, with_tool }

test "a comment doesn't hide the lines after a lone carriage return" with scenarios {
  message = "a line ends with a carriage return alone: use LF or CR LF"
  with_tool(() => {
    write_file("old", "procedure p\nstep a\nstep b  # Transmit.\rb 5s after a\n")
    expect run_command("compile old") == bad_input("old:3: {message}")

    outcome = run_command("replay pass library", input: "# Monday.\r99 rise\r")
    expect (outcome.exit_code, outcome.stderr) == (2, "timeline: standard input:1: {message}\n")
  })
}

test "a comment doesn't hide a gap after a line separator" with scenarios {
  source = "procedure p\n  step a\n  # note\u{2028}  a 5s..9s after start\n"
  expect run_on(source, "compile p.proc")
    == bad_input("p.proc:3: a line ends with U+2028 (line separator): use LF or CR LF")
}

table LineEnd | text: Str  | complaint: Str {
  lf          | "\n"       | ""
  cr_lf       | "\r\n"     | ""
  cr          | "\r"       | "carriage return"
  next_line   | "\u{85}"   | "U+0085"
  line        | "\u{2028}" | "U+2028"
  paragraph   | "\u{2029}" | "U+2029"
}

// Gives each line a comment, and one of the endings, in turn.
fn with_endings(text: Str, endings: [LineEnd]) -> Text {
  var changed = ""
  for index, line in text.lines() {
    changed.add("{line}  # A comment.")
    changed.add(endings[index % endings.size].text)
  }

  changed
}

test "however lines end, each is read or the input is refused" (endings: [LineEnd; 4])
    with scenarios {
  (source, log) = ("{pass}\n{library}", "12s rise\n20s dump.begin\n2m dump.stop\n")
  with_tool(() => {
    write_file("plain", source)
    write_file("mixed", with_endings(source, endings))
    expected = run_command("replay plain", input: log)
    for outcome in [
      run_command("replay mixed", input: log),
      run_command("replay plain", input: with_endings(log, endings)),
    ] {
      expect outcome == expected
        or (outcome.exit_code == 2
          and endings.any(end => end.complaint != "" and outcome.stderr.contains(end.complaint)))
    }
  })
}

test "a Unicode line break is a mistake anywhere in a line of a procedure or a log" with scenarios {
  end = each(LineEnd.next_line, LineEnd.line, LineEnd.paragraph)
  (command, line) =
    each(("compile f", "procedure p # A"), ("replay pass library --log f", "12 rise # A"))
  with_tool(() => {
    for at in 0..=line.size {
      write_file("f", "\n{line[..at]}{end.text}{line[at..]}\n")
      outcome = run_command(command)
      expect outcome.exit_code == 2
      expect outcome.stderr.starts_with("timeline: f:2: a line ends with {end.complaint}")
    }
  })
}
