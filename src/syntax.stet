// Reads procedure files. The names in gaps and inclusions are looked up later, in plan.stet.
import ./seconds { Range }
import ./source { Location, Mistake }

// The moment that every time is measured from. All procedures share it.
pub const start_name = "start"

// About 31 years, so that a gap fits the 32 bits that lib/graph takes.
pub const max_gap_seconds = 999_999_999

// `step` happens within `range` after `anchor`.
pub data Gap { step: Text, range: Range, anchor: Text }

pub type Statement =
  | step(Text)
  | include(procedure: Text, alias: Text)
  | gap(Gap)
  | expected(Gap)  // It declares the gap's step too, whose time the satellite picks.

pub data Line { location: Location, text: Text, statement: Statement }
pub data Procedure { location: Location, lines: List<Line> }

// The procedures of every file, by name, in the order in which they were read.
pub type Library { pub readonly procedures: Map<Text, Procedure> }

pub fn Library.new() -> Library { Library { procedures: Map() } }

pub fn Library.add_file(edit self, file: Str, text: Str) {
  var current: Text? = none
  for index, line in text.trim_prefix("\u{feff}").lines() {
    location = Location { file, line: index + 1 }
    match source.words(line, location) {
      [] => {}
      ["procedure", name] => {
        @add_procedure(name, location)
        current = name
      }
      words => {
        statement = parse_statement(words, location)
        name = current else fail Mistake { location, message: "expected `procedure NAME` first" }
        @procedures[name].lines.push(Line { location, text: words.join(" "), statement })
      }
    }
  }
}

fn Library.add_procedure(edit self, name: Str, location: Location) {
  check_name(name, location)
  if @procedures.get(name) is some(earlier) {
    message = "procedure `{name}` is already defined at {earlier.location.text()}"
    fail Mistake { location, message }
  }

  @procedures[name] = Procedure { location, lines: [] }
}

fn parse_statement(words: [Str], location: Location) -> Statement {
  match words {
    ["step", name] => {
      check_name(name, location)
      :step(name)
    }
    ["include", procedure] => :include(procedure, procedure)
    ["include", procedure, "as", alias] => {
      check_name(alias, location)
      :include(procedure, alias)
    }
    [step, range, "after", anchor] =>
      :gap(Gap { step, range: parse_range(range, location), anchor })
    [step, range, "before", anchor] =>
      :gap(Gap { step, range: parse_range(range, location).mirrored(), anchor })
    ["expect", step, range, "after", anchor] => {
      check_name(step, location)
      :expected(Gap { step, range: parse_expected_range(range, location), anchor })
    }
    ["expect", ..] => fail Mistake {
      location,
      message: "an expected step comes after another, as in `expect lock 2s..45s after sweep`",
    }
    else => fail Mistake {
      location,
      message: "expected `procedure NAME`, `step NAME`, `include NAME [as NAME]`"
        + " or a gap such as `lock 5s..20s after rise`",
    }
  }
}

fn parse_range(text: Str, location: Location) -> Range {
  range = seconds.parse_range(text, max_gap_seconds) else fail Mistake {
    location,
    message: "`{text}` isn't a range such as 5s, 5s..1m30s, 5s.. or ..20s,"
      + " in whole seconds up to {max_gap_seconds.with_commas()}",
  }

  if not seconds.needs_unit(text) { return range }
  fail Mistake {
    location,
    message: "`{text}` has minutes at one end, so give the other a unit: s or m",
  }
}

fn parse_expected_range(text: Str, location: Location) -> Range {
  range = parse_range(text, location)
  if range.earliest is some(least) and least >= 1 and range.latest is not none { return range }
  fail Mistake {
    location,
    message: "`{text}` can't be an expected step's range: give both ends, the first at least 1s",
  }
}

// A name has no dot, since dots join an inclusion's name to the names of its steps.
fn check_name(name: Str, location: Location) {
  if name == start_name {
    fail Mistake { location, message: "`{start_name}` is built in, so choose another name" }
  }

  if not name.bytes.all(byte => byte.is_letter() or byte.is_digit() or byte is '_' | '-') {
    fail Mistake { location, message: "`{name}` isn't a name: use a-z, A-Z, 0-9, _ and -" }
  }
}
