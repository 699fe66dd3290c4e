// Which steps the written gaps put no earlier than which others, directly or along a chain.

pub type WrittenOrder { pub readonly step_count: Size, rows: List<List<Bool>> }
  claim is_square(@rows, @step_count)
  claim every step in 0..@step_count { @rows[step][step] }
  claim every last in 0..@step_count {
    every middle in 0..@step_count {
      every first in 0..@step_count {
        if @rows[last][middle] and @rows[middle][first] { @rows[last][first] }
      }
    }
  }

spec fn is_square(rows: [List<Bool>], size: Int) -> Bool {
  rows.size == size and every step in 0..size { rows[step].size == size }
}

pub fn WrittenOrder.new(step_count: Size) -> WrittenOrder {
  claim result.step_count == step_count
  claim every step in 0..step_count {
    every other in 0..step_count { result.is_no_earlier(step, other) == (step == other) }
  }

  rows = List.filled_by(step_count, step => List.filled_by(step_count, other => step == other))
  WrittenOrder { step_count, rows }
}

pub fn WrittenOrder.is_no_earlier(self, step: Size, other: Size) -> Bool { @rows[step][other] }

// Of two steps that are each no earlier than the other, neither is after.
pub fn WrittenOrder.is_after(self, step: Size, other: Size) -> Bool {
  @is_no_earlier(step, other) and not @is_no_earlier(other, step)
}

pub fn WrittenOrder.add(edit self, later: Size, earlier: Size) {
  require later < @step_count, earlier < @step_count
  claim @step_count == old @step_count
  claim every step in 0..@step_count {
    every other in 0..@step_count {
      @is_no_earlier(step, other)
        == ((old self).is_no_earlier(step, other)
          or ((old self).is_no_earlier(step, later) and (old self).is_no_earlier(earlier, other)))
    }
  }

  spec before = @rows
  onward = copy @rows[earlier]
  for step in 0..@step_count {
    invariant every rest in step..@step_count { @rows[rest] == before[rest] }
    invariant every done in 0..step {
      every other in 0..@step_count {
        @rows[done][other] == (before[done][other] or (before[done][later] and onward[other]))
      }
    }

    if @rows[step][later] and not @rows[step][earlier] { merge(edit @rows[step], onward) }
  }
}

fn merge(edit row: [Bool], onward: [Bool]) {
  require row.size == onward.size
  claim every other in 0..row.size { row[other] == ((old row)[other] or onward[other]) }

  for other in 0..row.size { row[other] = row[other] or onward[other] }
}
