// What procedure files and logs have in common: lines of words, and mistakes on those lines.

pub data Location { file: Text, line: Int }

pub fn Location.text(self) -> Text { "{@file}:{@line}" }

// Input that can't be understood, as opposed to timing that can't be met.
pub data Mistake { location: Location, message: Text }

// Returns a line's words, leaving out any comment.
pub fn words(line: Str) -> List<Str> { line.cut('#').0.words().list() }

expect words("  step\tlock# the carrier") == ["step", "lock"]
expect words(" # only a comment").is_empty()
