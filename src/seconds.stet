// Whole seconds and ranges of them, as procedures, logs and tables write them.

// Both ends are included, and an end that's none has no limit.
pub data Range { earliest: Int? = none, latest: Int? = none }

// Returns the same gap as it's seen from the other step.
pub fn Range.mirrored(self) -> Range {
  Range { earliest: @latest.map(end => -end), latest: @earliest.map(end => -end) }
}

pub fn Range.text(self) -> Text { @text_with(end => "{end}s") }

pub fn Range.text_with(self, end_text: fn(Int) -> Text) -> Text {
  if @earliest is some(only) and @latest == only { return end_text(only) }
  "{@earliest.map(end_text) else ""}..{@latest.map(end_text) else ""}"
}

// Reads 90, 90s, 2m or 1m30s. Returns none for anything else, or if it's more than `limit`.
pub fn parse(text: Str, limit: Int) -> Int? {
  total = match text.cut('m') {
    (_, none) => try parse_count(text.trim_suffix("s"))
    (minutes, some(rest)) => {
      seconds = if rest.is_empty() { 0 } else { try parse_count(try rest.strip_suffix("s")) }
      try (try (try parse_count(minutes)).checked_mul(60)).checked_add(seconds)
    }
  }

  if total <= limit { total } else { none }
}

fn parse_count(digits: Str) -> Int? { Int.of(try digits.to_u64()) }

fn parse_signed(text: Str, limit: Int) -> Int? {
  if text.strip_prefix("-") is some(rest) { -(try parse(rest, limit)) } else { parse(text, limit) }
}

// Reads 5s, 5s..20s, 5s.. or ..20s, where either end may be negative, down to `-limit`.
pub fn parse_range(text: Str, limit: Int) -> Range? {
  (low, some(high)) = text.cut_text("..") else {
    only = try parse_signed(text, limit)
    return Range { earliest: only, latest: only }
  }

  if low.is_empty() and high.is_empty() { return none }
  Range {
    earliest: if low.is_empty() { none } else { try parse_signed(low, limit) },
    latest: if high.is_empty() { none } else { try parse_signed(high, limit) },
  }
}

// Says whether a range has a bare number that could be meant as minutes, as 1..2m does.
pub fn needs_unit(range: Str) -> Bool {
  range.has('m') and range.split_text("..").any(end => end.to_int() is some(bare) and bare != 0)
}
