// Timing with the names taken away. Steps are numbers, and a schedule is a time for each.

// The number of the step that every time is measured from.
pub const start = 0

// Step `to` happens at most `most` seconds after step `from`. A negative `most` puts it earlier, so
// an earliest gap is a bound in the opposite direction. Nobody wrote one that `is_derived`.
pub data Bound { from: Size, to: Size, most: Int, is_derived: Bool = false }

// Says whether the bound by itself puts `from` no earlier than `to`. No order passes through start.
pub fn Bound.gives_order(self) -> Bool {
  @most <= 0 and @from != start and @to != start and not @is_derived
}

// The satellite does `step` at a time of its choice, from `least` to `most` seconds after `anchor`.
pub data Expectation { step: Size, anchor: Size, least: Int, most: Int } where least >= 1

pub fn Expectation.if_early(self) -> Bound { Bound { from: @anchor, to: @step, most: @least } }

pub fn Expectation.if_late(self) -> Bound { Bound { from: @step, to: @anchor, most: -@most } }

pub spec fn are_among(expectations: [Expectation], step_count: Int) -> Bool {
  every each in expectations { each.step < step_count and each.anchor < step_count }
}

pub spec fn meets(schedule: [Int], bound: Bound) -> Bool {
  bound.from < schedule.size
    and bound.to < schedule.size
    and schedule[bound.to] - schedule[bound.from] <= bound.most
}

// This is what "valid" means in every claim.
pub spec fn meets_all(schedule: [Int], bounds: [Bound]) -> Bool {
  every bound in bounds { meets(schedule, bound) }
}
