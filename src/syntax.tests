fn parsed(text: Str) -> Library {
  var library = Library()
  library.add_file("f", text)
  library
}

fn mistake(text: Str) -> Text {
  _ = parsed(text) catch e { return "{e.location.text()}: {e.message}" }
  "no mistake"
}

test "every kind of statement is read" {
  library = parsed("""
    # A comment.
    procedure pass
      step rise  # Another.

      include dump
      include dump as again
      rise 5s..1m after start
      dump.stop 10s.. before rise
    procedure dump
    """)

  expect library.procedures.keys() == ["pass", "dump"]
  lines = library.procedures["pass"].lines
  expect lines.map(line => line.location.line) == [3, 5, 6, 7, 8]
  expect lines.map(line => line.statement) == [
    :step("rise"),
    :include("dump", "dump"),
    :include("dump", "again"),
    :gap(Gap { step: "rise", range: Range { earliest: 5, latest: 60 }, anchor: "start" }),
    :gap(Gap { step: "dump.stop", range: Range { earliest: none, latest: -10 }, anchor: "rise" }),
  ]
}

test "a file from Windows is read" {
  expect parsed("\u{feff}procedure p\r\nstep a\r\n").procedures["p"].lines.size == 1
}

test "a step may be named like a keyword" {
  expect mistake("procedure p\nstep step\nstep include\ninclude 1s after step") == "no mistake"
}

test "a mistake names its line" {
  expect mistake("\nstep a") == "f:2: expected `procedure NAME` first"
  expect mistake("procedure p\nprocedure p") == "f:2: procedure `p` is already defined at f:1"
  expect mistake("procedure p\nstep start") == "f:2: `start` is built in, so choose another name"
  expect mistake("procedure p\n" + each("step a.b", "include q as a.b", "procedure a.b"))
    == "f:2: `a.b` isn't a name: use a-z, A-Z, 0-9, _ and -"
  expect mistake("procedure p\nstep a b").starts_with("f:2: expected `procedure NAME`, `step NAME`")
  expect mistake("procedure p\na 1.5s after b").starts_with("f:2: `1.5s` isn't a range")
  expect mistake("procedure p\na 1000000000 after b").ends_with("seconds up to 999,999,999")
}

test "a procedure doesn't carry on into the next file" {
  var library = parsed("procedure p")
  expect library.add_file("g", "step a") fails Mistake { .. }
}

test "an expected step has a closed range of at least 1s, after its anchor" {
  expect parsed("procedure p\nexpect lock 2s..1m after a.b").procedures["p"].lines[0].statement
    == :expected(Gap { step: "lock", range: Range { earliest: 2, latest: 60 }, anchor: "a.b" })
  expect mistake("procedure p\nexpect a {each("1s", "9..5")} after start") == "no mistake"

  for range in ["2s..", "..45s", "0s..5s", "-1..5", "0"] {
    expect mistake("procedure p\nexpect a {range} after b")
      == "f:2: `{range}` can't be an expected step's range: give both ends, the first at least 1s"
  }

  for line in ["expect a 2..5 before b", "expect a -5..-2 before b", "expect a"] {
    expect mistake("procedure p\n{line}").starts_with("f:2: an expected step comes after another")
  }

  expect mistake("procedure p\nexpect start 1 after a").starts_with("f:2: `start` is built in")
  expect mistake("procedure p\nexpect a.b 1 after a").starts_with("f:2: `a.b` isn't a name")
}

test "a step may still be named expect" {
  expect mistake("procedure p\nstep expect\nexpect 0s.. before start") == "no mistake"
}

// A writer could mean a bare number in the unit of the range's other end.
data End { text: Text, seconds: Int, is_bare: Bool = false, unit: Int = 1 }

fn End.as_meant_opposite(self, other: End) -> Int {
  if @is_bare { @seconds * other.unit } else { @seconds }
}

fn ends_of_every_form() -> List<End> {
  var ends = List<End>()
  for count in [0, 1, 90] {
    ends.append([
      End { text: "{count}", seconds: count, is_bare: true },
      End { text: "0{count}", seconds: count, is_bare: true },
      End { text: "{count}s", seconds: count },
      End { text: "{count}m", seconds: count * 60, unit: 60 },
      End { text: "{count}m5s", seconds: count * 60 + 5, unit: 60 },
    ])
  }

  ends + ends.map(end => End { ..end, text: "-{end.text}", seconds: -end.seconds })
}

test "a range is accepted just when its writer could only mean one thing" {
  form = each("a RANGE after b", "a RANGE before b", "expect a RANGE after b")
  for low in ends_of_every_form() {
    for high in ends_of_every_form() {
      range = "{low.text}..{high.text}"
      said = mistake("procedure p\n" + form.replace("RANGE", range))
      meant = Range { earliest: low.as_meant_opposite(high), latest: high.as_meant_opposite(low) }
      if meant != (Range { earliest: low.seconds, latest: high.seconds }) {
        expect said == "f:2: `{range}` has minutes at one end, so give the other a unit: s or m"
      } else {
        expect seconds.parse_range(range, max_gap_seconds) == meant
        expect (said == "no mistake") == (low.seconds >= 1 or not form.starts_with("expect"))
      }
    }

    for range in ["{low.text}", "{low.text}..", "..{low.text}"] {
      expect mistake("procedure p\na {range} after b") == "no mistake"
    }
  }
}
