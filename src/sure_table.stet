// Reduces a guarantee to the links and hold-offs that a dispatcher needs.
import ./guarantee { Guarantee }
import ./hold_offs { HoldOff }
import ./table { Table }

pub type SureTable { pub readonly table: Table, pub readonly hold_offs: List<HoldOff> }

pub fn SureTable.new(guarantee: Guarantee) -> SureTable {
  distances = guarantee.distances
  kept = hold_offs.reduce(distances, guarantee.hold_offs)

  // These links cost no more lines, since an expected step's own gap or a hold-off says them.
  var given = Set<(Size, Size)>()
  for each in guarantee.expectations {
    given.extend([(each.step, each.anchor), (each.anchor, each.step)])
  }

  for hold_off in kept {
    if hold_off.implies_link(distances) { given.add((hold_off.step, hold_off.anchor)) }
  }

  expected = Set.of(guarantee.expectations.map(each => each.step))
  SureTable { table: Table(distances, given.keys(), expected), hold_offs: kept }
}
