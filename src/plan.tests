import random
import ./helpers { plan_of, plan_of_files }
import ./nested { Fact, Nested }

// Writes each bound with the number of its line, as in "4: b - a <= 20".
fn Plan.described(self) -> List<Text> {
  List.filled_by(@bounds.size, index => {
    bound = @bounds[index]
    "{@origins[index].location.line}: {@steps[bound.to]} - {@steps[bound.from]} <= {bound.most}"
  })
}

fn mistake(text: Str) -> Text {
  _ = plan_of(text) catch e { return "{e.location.text()}: {e.message}" }
  "no mistake"
}

test "each end of a gap is a bound, and no step comes before start" {
  expect plan_of("procedure p\nb 5..20 after a\nstep a\nstep b\na 3.. before b").described() == [
    "3: start - a <= 0",
    "4: start - b <= 0",
    "2: a - b <= -5",
    "2: b - a <= 20",
    "5: a - b <= -3",
  ]
}

test "each inclusion has its own steps and all of its gaps, and shares start" {
  plan = plan_of("""
    procedure outer
      include inner
      include middle as again
      again.inner.a ..7 after inner.b
    procedure middle
      include inner
    procedure inner
      step a
      step b
      b ..1 after a
      a ..9 after start
    """)

  expect plan.steps == ["start", "inner.a", "inner.b", "again.inner.a", "again.inner.b"]
  expect plan.described().filter(bound => not bound.ends_with("<= 0")) == [
    "10: inner.b - inner.a <= 1",
    "11: inner.a - start <= 9",
    "10: again.inner.b - again.inner.a <= 1",
    "11: again.inner.a - start <= 9",
    "4: again.inner.a - inner.b <= 7",
  ]
}

test "a plan has just the steps and limits that its files mean, each from its own line" (
  seed: u64,
) {
  source = Nested(seed)
  plan = plan_of_files(source)
  expect plan.steps[0] == "start" and plan.steps[1..].sorted() == source.meaning.steps.sorted()
  for step, name in plan.steps { expect plan.find_step(name) == step }

  facts = List.filled_by(plan.bounds.size, index => {
    (bound, origin) = (plan.bounds[index], plan.origins[index])
    Fact {
      place: origin.location.text(),
      says: origin.text,
      step: plan.steps[bound.from],
      least: -bound.most,
      anchor: plan.steps[bound.to],
    }
  })

  expect in_order(facts) == in_order(source.meaning.facts)
}

fn in_order(facts: [Fact]) -> List<Fact> {
  facts.sorted_by(fact => (fact.place[..], fact.step[..], fact.anchor[..], fact.least))
}

test "a procedure can't see the steps of one that includes it" {
  expect mistake("procedure p\nstep a\ninclude q\nprocedure q\nstep b\nb 1 after a")
    == "f:6: there's no step named `a`"
}

test "a name is used once in a procedure" {
  expect mistake("procedure p\ninclude q\n" + each("include q", "step q") + "\nprocedure q")
    == "f:3: this procedure already has something named `q`"
}

test "an inclusion has to exist, and can't lead back to itself" {
  expect mistake("procedure p\ninclude q") == "f:2: there's no procedure named `q`"
  expect mistake("procedure p\ninclude p") == "f:2: `p` includes itself: p -> p"
  expect mistake("procedure p\ninclude q\nprocedure q\ninclude r\nprocedure r\ninclude q")
    == "f:6: `q` includes itself: q -> r -> q"
}

// Returns procedures of which the first, top, has just that many steps and inclusions in all. The
// others include one another at random, and those that top has no room for go unused.
fn source_of_size(steps: Int, inclusions: Int, edit rng: random.Rng) -> Text {
  var library = "", sizes = List<(Int, Int)>()
  for number in 0..25 {
    var size: (Int, Int) = (if rng.below(4) == 0 { 1 } else { 0 }, 0)
    library.add("procedure p{number}\n" + "step s\n".repeat(size.0))
    for index in 0..min(number, 1 + rng.below(4)) {
      inner = number - 1 - rng.below(min(number, 3))
      library.add("include p{inner} as i{index}\n")
      size = (size.0 + sizes[inner].0, size.1 + sizes[inner].1 + 1)
    }

    sizes.push(size)
  }

  var top = "procedure top\n", left = (steps, inclusions)
  for number, size in reverse sizes {
    while size.0 <= left.0 and size.1 < left.1 {
      top.add("include p{number} as i{left.1}\n")
      left = (left.0 - size.0, left.1 - size.1 - 1)
    }
  }

  for index in 0..left.0 { top.add("step s{index}\n") }
  for index in 0..left.1 { top.add("include empty as e{index}\n") }
  "{top}{library}procedure empty\n"
}

test "a procedure of any shape is refused just when it's past a limit" (seed: u64) {
  var rng = random.new(seed)
  expect plan_of(source_of_size(2000, 10_000, edit rng)).steps.size == 2001
  expect mistake(source_of_size(2001, rng.below(10_001), edit rng))
    == "f:1: procedure `top` is too large: more than 2,000 steps"
  expect mistake(source_of_size(rng.below(2001), 10_001, edit rng))
    == "f:1: procedure `top` is too large: more than 10,000 inclusions"
}

test "an expect line is a step and a gap, in each copy" {
  plan = plan_of("""
    procedure outer
      expect set 9 after two.stop
      include dump as one
      include dump as two
    procedure dump
      expect stop 3..4 after begin
      expect begin 1..2 after start
    """)

  expect plan.steps == ["start", "set", "one.stop", "one.begin", "two.stop", "two.begin"]
  expect plan.described().filter(bound => bound.contains("one.stop"))
    == ["6: start - one.stop <= 0", "6: one.begin - one.stop <= -3", "6: one.stop - one.begin <= 4"]

  expect plan.expectations() == [
    Expectation { step: 2, anchor: 3, least: 3, most: 4 },
    Expectation { step: 3, anchor: 0, least: 1, most: 2 },
    Expectation { step: 4, anchor: 5, least: 3, most: 4 },
    Expectation { step: 5, anchor: 0, least: 1, most: 2 },
    Expectation { step: 1, anchor: 4, least: 9, most: 9 },
  ]
}

test "an expected step needs a free name and an anchor, and counts toward the limit" {
  expect mistake("procedure p\nstep a\nexpect a 1 after start")
    == "f:3: this procedure already has something named `a`"
  expect mistake("procedure p\nexpect a 1 after b") == "f:2: there's no step named `b`"

  lines = List.filled_by(2001, index => "expect s{index} 1 after start\n")
  expect mistake("procedure p\n" + lines.join("")).ends_with("more than 2,000 steps")
}
