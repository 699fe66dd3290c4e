// Finds the links and hold-offs that a dispatcher needs to keep a pass sure.
import ./bounds { Expectation }
import ./distances { Distances }
import ./guarantee { Guarantee }
import ./hold_offs { HoldOff }
import ./table { Table }

pub data SureTable { table: Table, hold_offs: List<HoldOff> }

// Fails with a Doubt if the pass isn't sure.
pub fn SureTable.new(take valid: Distances, expectations: [Expectation]) -> SureTable {
  // With no expected step, every valid finish is sure.
  if expectations.is_empty() { return SureTable { table: Table(valid), hold_offs: [] } }
  reduce(Guarantee(valid, expectations))
}

fn reduce(guarantee: Guarantee) -> SureTable {
  distances = guarantee.distances
  kept = hold_offs.reduce(distances, guarantee.hold_offs)

  // These links cost no more lines, since an expected step's own gap or a hold-off says them.
  var given = Set<(Size, Size)>()
  for each in guarantee.expectations {
    given.extend([(each.step, each.anchor), (each.anchor, each.step)])
  }

  for hold_off in kept {
    if hold_off.implies_link(distances) { given.add((hold_off.step, hold_off.anchor)) }
  }

  expected = Set.of(guarantee.expectations.map(each => each.step))
  SureTable { table: Table(distances, given.keys(), expected), hold_offs: kept }
}
