import ./game
import ./helpers { guarantee_of, sweep }

fn is_sure(source: Str) -> Bool { guarantee_of(source) is not none }

fn sharpened(found: Guarantee) -> Distances {
  var exact = found.distances
  hold_offs.sharpen(edit exact, found.expectations, found.hold_offs)
  exact
}

test "I can answer the satellite in its second, but can't foresee it" {
  expect is_sure(sweep + each("mine 0s after lock", "mine 1s..44s before lock"))
  expect not is_sure(sweep + each("mine 1s before lock", "mine 1s..43s before lock"))
}

test "a step that's written first can't wait to answer" {
  expect is_sure(sweep + "mine 0s..43s before lock")
  expect not is_sure(sweep + "mine 0s..42s before lock")
}

test "no gap narrows the satellite's choice" {
  expect is_sure(sweep + "lock 2..45 after sweep")
  expect not is_sure(sweep + each("lock 3.. after sweep", "lock ..44 after start"))
}

test "a pass is called sure just when I can win the game" (seed: u64) {
  for each_game in game.several(seed, 5) {
    finishes = each_game.sure_finishes(each_game.outset(), 0)
    expect is_sure(each_game.text()) == not finishes.is_empty()
  }
}

test "windows and waits are those of the sure finishes, and the hold-offs imply the rest" (
  seed: u64,
) {
  for each_game in game.several(seed, 5) {
    found = guarantee_of(each_game.text()) else continue
    finishes = each_game.sure_finishes(each_game.outset(), 0)
    exact = sharpened(found)
    for from in 0..found.distances.step_count {
      for to in 0..found.distances.step_count {
        most = finishes.map(times => times[to] - times[from]).max() else panic("it's sure")
        expect exact.between(from, to) == most
        if most < 0 or from == 0 or to == 0 { expect found.distances.between(from, to) == most }
      }
    }
  }
}

test "a step that may not be long before an expected one holds off" {
  found = guarantee_of(sweep + "mine -20s..5s after lock") else panic("it's sure")
  expect found.hold_offs == [HoldOff { step: 3, least: 25, anchor: 1, unless: 2 }]
}

test "a distance is exact when it follows from both ways of meeting a hold-off" {
  source = sweep + "mine -20s.. after lock\nstep last\nlast ..9s after lock\nlast ..30s after sweep"
  found = guarantee_of(source) else panic("it's sure")
  expect sharpened(found).between(3, 4) == 9
}

test "a wait may follow only from a hold-off" {
  source =
    sweep + "expect ack 2..30 after mine\nack -1.. after lock\nstep last\nlast 5.. after mine"
  found = guarantee_of(source) else panic("it's sure")
  expect found.distances.between(5, 2) == -2
}
