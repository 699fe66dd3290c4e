import ./helpers { table_of }
import ./model

// Returns the links that aren't windows, for steps a, b, c and any more up to g, as in "b-a<=5".
fn kept(gaps: Str) -> List<Text> {
  names = ["start", "a", "b", "c", "d", "e", "f", "g"]
  table_of("procedure p\nstep a\nstep b\nstep c\n{gaps}").links
    .filter(link => not link.is_window())
    .map(link => "{names[link.to]}-{names[link.from]}<={link.most}")
    .sorted()
}

test "a gap that a chain implies is left out" {
  expect kept("b 1..2 after a\nc 3..4 after b\nc 4..6 after a")
    == ["a-b<=-1", "b-a<=2", "b-c<=-3", "c-b<=4"]
}

test "a gap that the windows imply is left out" {
  expect kept("a 0..5 after start\nb 20..30 after start\nb 10..40 after a").is_empty()
}

test "a gap that's only implied is added if dispatch needs it" {
  // With only the source's gaps, b could be put off until it's too late for c.
  expect kept("c 0..10 after a\nb 3..5 before c").has("b-a<=7")
}

test "exact gaps don't all replace one another" {
  expect kept("b 5 after a\nc 10 after b\nc 15 after a")
    == ["a-b<=-5", "b-a<=5", "b-c<=-10", "c-b<=10"]
}

test "a chain of zero gaps stays a chain" {
  expect kept("b 0.. after a\nc 0.. after b\nc 0.. after a") == ["a-b<=0", "b-c<=0"]
}

test "steps that share a second in a written order need only one deadline" {
  expect kept("b 0.. after a\nc 0.. after b\nstep d\nd 5 after a\nd 5 after c")
    == ["a-b<=0", "a-d<=-5", "b-c<=0", "c-a<=0", "d-a<=5"]
}

test "a deadline is left out if it follows from a wait for a step in the same second" {
  twins = "step d\nstep e\nstep f\nf 5 after a\nf 5 after b\nb 0.. after a"
  expect not kept("{twins}\nc 1 after d\nc 0.. after b").has("a-d<=1")
  expect not kept("{twins}\nstep g\ne 2 after d\ng ..1 after d\nc ..9 after g\nc 0.. after b")
    .has("a-e<=8")
}

test "many windows that only touch need no gap" {
  var source = "procedure p\n"
  for index in 0..50 {
    source.add("step a{index}\na{index} 0..60 after start\n")
    source.add("step b{index}\nb{index} 60..120 after start\n")
  }

  expect table_of(source).links.all(link => link.is_window())
}

// Says whether these links do the work of `wanted`, by a path that follows waits and then deadlines
// (Morris, 2014). A wait of no seconds needs waits all the way.
fn can_dispatch_without(others: [Link], wanted: Link, step_count: Size) -> Bool {
  var reach = List.filled<Int?>(step_count, none)
  reach[wanted.from] = 0
  follow(edit reach, others.filter(link => link.waits))
  if not (wanted.waits and wanted.most == 0) {
    follow(edit reach, others.filter(link => link.most >= 0))
  }

  reach[wanted.to] == wanted.most
}

fn follow(edit reach: [Int?], path_links: [Link]) {
  for _ in 0..reach.size {
    for link in path_links {
      arrival = (reach[link.from] else continue) + link.most
      reach[link.to] = min(reach[link.to] else arrival, arrival)
    }
  }
}

test "no link in the table can be spared" (first_seed: u32) {
  for seed in u64(first_seed) * 20..u64(first_seed) * 20 + 20 {
    for sample in [model.possible(seed, 9, 2 + Int(seed % 9)), model.tight(seed, 12)] {
      table = table_of(sample.text())
      for link in table.links {
        others = table.links.filter(other => other != link)
        expect link.is_window() or not can_dispatch_without(others, link, sample.step_count)
      }
    }
  }
}
