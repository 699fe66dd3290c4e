// Random files of procedures that include one another, and what README.md says that they mean. This
// calls nothing of the compiler's, which expands from the top down and looks names up. Here each
// procedure is written after those that it includes, and copies what they mean.
import random
import ./model { Sample, SampleGap }

// The line at `place`, which `says` something, puts `step` at least `least` seconds after `anchor`.
pub data Fact { place: Text, says: Text, step: Text, least: Int, anchor: Text }

// The steps leave out start.
pub data Meaning { steps: List<Text> = [], facts: List<Fact> = [] }

// `meaning` is that of the procedure named `top`.
pub data Nested { files: List<(Text, Text)>, top: Text, meaning: Meaning }

// A line that has no place yet. Each limit is a Fact's step, least and anchor.
data Draft { says: Text, limits: List<(Text, Int, Text)> = [] }

// Steps, inclusions and procedures share a few names, so that a wrong lookup still finds something.
// Some of these can't be carried out.
pub fn Nested.new(seed: u64) -> Nested {
  var rng = random.new(seed), meanings = List<Meaning>()
  var files: List<(Text, Text)> = [("one", ""), ("two", "")]
  for number in 0..2 + rng.below(3) {
    var meaning = Meaning {}
    var drafts = declarations(edit rng, meanings, edit meaning)
    for _ in 0..rng.below(4) { drafts.push(gap(edit rng, meaning.steps + ["start"])) }
    rng.shuffle(edit drafts)

    edit file = files[rng.below(2)]
    file.1.add("procedure p{number}\n")
    for draft in drafts {
      if rng.below(4) == 0 { file.1.add("\n# A comment.\n") }
      file.1.add("  {draft.says}\n")
      place = "{file.0}:{file.1.count("\n")}"
      for (step, least, anchor) in draft.limits {
        meaning.facts.push(Fact { place, says: draft.says, step, least, anchor })
      }
    }

    meanings.push(meaning)
  }

  if rng.below(2) == 0 { files.reverse() }
  Nested { files, top: "p{meanings.size - 1}", meaning: meanings[meanings.size - 1] }
}

fn declarations(edit rng: random.Rng, earlier: [Meaning], edit meaning: Meaning) -> List<Draft> {
  var drafts = List<Draft>()
  for name in ["a", "b", "ab"].first_items(2 + rng.below(2)) {
    if earlier.is_empty() or rng.below(2) == 0 {
      meaning.steps.push(name)
      drafts.push(Draft { says: "step {name}", limits: [(name, 0, "start")] })
    } else {
      number = rng.below(earlier.size)
      meaning.add_copy(earlier[number], name)
      drafts.push(Draft { says: "include p{number} as {name}" })
    }
  }

  if earlier.last() is some(previous) and rng.below(3) == 0 {
    meaning.add_copy(previous, "p{earlier.size - 1}")
    drafts.push(Draft { says: "include p{earlier.size - 1}" })
  }

  drafts
}

fn Meaning.add_copy(edit self, inner: Meaning, alias: Str) {
  for step in inner.steps { @steps.push(inside(alias, step)) }
  for fact in inner.facts {
    @facts.push(Fact { ..fact, step: inside(alias, fact.step), anchor: inside(alias, fact.anchor) })
  }
}

fn inside(alias: Str, step: Str) -> Text {
  if step == "start" { step } else { "{alias}.{step}" }
}

fn gap(edit rng: random.Rng, steps: [Text]) -> Draft {
  (left, right) = (steps[rng.below(steps.size)], steps[rng.below(steps.size)])
  (word, later, earlier) = if rng.below(2) == 0 {
    ("after", left, right)
  } else {
    ("before", right, left)
  }

  low = rng.below(9) - 6
  high = low + rng.below(14) - 1
  match rng.below(7) {
    0 => Draft {
      says: "{left} {low}s {word} {right}",
      limits: [(later, low, earlier), (earlier, -low, later)],
    }
    1 | 2 => Draft { says: "{left} {low}s.. {word} {right}", limits: [(later, low, earlier)] }
    3 | 4 => Draft { says: "{left} ..{high} {word} {right}", limits: [(earlier, -high, later)] }
    else => Draft {
      says: "{left} {low}..{high}s {word} {right}",
      limits: [(later, low, earlier), (earlier, -high, later)],
    }
  }
}

pub fn Meaning.is_possible(self) -> Bool { @sample().is_possible() }

// Numbers the steps from 1.
pub fn Meaning.sample(self) -> Sample {
  names = [Text("start")] + @steps
  gaps = @facts.map(fact => {
    (some(step), some(anchor)) =
      (names.find(fact.step), names.find(fact.anchor)) else panic("a fact is about steps")
    SampleGap { step, earliest: fact.least, latest: none, anchor }
  })

  Sample { step_count: names.size, gaps }
}

test "plenty are possible, plenty aren't, and plenty have a `before` two inclusions deep" {
  meanings = List.filled_by(100, seed => Nested(u64(seed)).meaning)
  expect 25 <= meanings.count(meaning => meaning.is_possible()) <= 75
  expect 10 <= meanings.count(meaning => {
    meaning.facts.any(
      fact => fact.says.contains("before")
        and not fact.says.cut(' ').0.contains(".")
        and fact.step.count(".") >= 2
        and fact.anchor.count(".") >= 2
    )
  })
}
