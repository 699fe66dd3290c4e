// What procedure files and logs have in common: lines of words, and mistakes on those lines.

pub data Location { file: Text, line: Int }

pub fn Location.text(self) -> Text { "{@file}:{@line}" }

// Input that can't be understood, as opposed to timing that can't be met.
pub data Mistake { location: Location, message: Text }

table UnicodeBreak | text: Str  | title: Str {
  next_line        | "\u{85}"   | "U+0085 (next line)"
  line             | "\u{2028}" | "U+2028 (line separator)"
  paragraph        | "\u{2029}" | "U+2029 (paragraph separator)"
}

// Returns a line's words, leaving out any comment.
pub fn words(line: Str, location: Location) -> List<Str> {
  // An editor shows what follows any of these as a line of its own, which a comment would hide.
  if line.trim().has('\r') {
    fail Mistake { location, message: "a line ends with a carriage return alone: use LF or CR LF" }
  }

  if UnicodeBreak.all.first_where(each => line.contains(each.text)) is some(found) {
    fail Mistake { location, message: "a line ends with {found.title}: use LF or CR LF" }
  }

  line.cut('#').0.words().list()
}

test "a line's words are split by any blanks, and end at a comment" {
  location = Location { file: "f", line: 1 }
  expect words("  step\tlock# the carrier", location) == ["step", "lock"]
  expect words(" # only a comment", location).is_empty()
  expect words("\rstep lock # A stray return hides nothing.\r", location) == ["step", "lock"]
}
