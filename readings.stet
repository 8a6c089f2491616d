// The readings of an instrument that has a step, and the edges between them.
//
// Reading k is k steps from zero. A value counts with the reading whose two edges it's between, and
// those are compared as they're shown, so rounding an edge can't put a value on its wrong side.

import ./decimals { Near, last_amount_up_to, nearest, rounds_to, rounds_to_at_most }
import ./grid { Cell, Level, value_of }

part proofs/readings

// How many steps from zero a value may be. Up to there, a step is wider than a few F64s.
pub const most_steps = 1_000_000_000_000_000

// The number of a reading that's in range. It's small enough to be its own cell of the grid.
pub type Reading = Int where -most_steps <= it <= most_steps

// Two bins of 2^50 readings hold all of those, so no bin goes any further.
pub const last_step_level = 50

pub type Steps = Int where -(1 << last_step_level) <= it <= 1 << last_step_level

pub type Millionths = Int where 1 <= it <= 1_000_000_000_000

// Whether the bin of 2^level readings that has this number is within those two.
pub spec fn has_bin(bin: Int, level: Int) -> Bool {
  0 <= level <= last_step_level
    and -(1 << (last_step_level - level)) <= bin < 1 << (last_step_level - level)
}

// Whether `shown` is the number that typing this many half-millionths gives, and isn't -0.0.
pub spec fn is_typed(shown: F64, amount: Int) -> Bool {
  grid.cell_of(shown) is some(cell) and identical(shown, value_of(cell)) and rounds_to(amount, cell)
}

// Returns none unless the step is a decimal of at most six places, from 0.000001 to 1,000,000.
pub fn millionths_of(step: F64) -> Millionths? {
  claim if result is some(millionths) {
    is_typed(step, 2 * millionths)
  } else {
    every millionths: Millionths { not is_typed(step, 2 * millionths) }
  }

  proof every_step_is_found(step)
  cell = try Near.of(try grid.cell_of(step))
  millionths = try Millionths.of(last_amount_up_to(cell) / 2)
  if nearest(2 * millionths) == cell { millionths } else { none }
}

pub type Scale {
  pub readonly millionths: Millionths,
  // The last reading that's in range, which is kept because every value is compared with it.
  limit: Near,
}
  claim rounds_to(2 * most_steps * @millionths, @limit)

pub fn Scale.new(millionths: Millionths) -> Scale {
  claim result.millionths == millionths

  Scale { millionths, limit: nearest(i128(2 * most_steps) * millionths) }
}

// Whether a value is no further from zero than the number that typing 10^15 steps gives. That
// limit is written out, so that a slip in `most_steps` can't pass.
pub spec fn Scale.has_in_range(self, value: Cell) -> Bool {
  not rounds_to_at_most(2 * 1_000_000_000_000_000 * @millionths, value.abs() - 1)
}

// The reading that a value counts with, or none if it's out of range.
pub fn Scale.reading_of(self, value: Cell) -> Reading? {
  claim (result is not none) == @has_in_range(value)
  claim if result is some(reading) {
    rounds_to_at_most((2 * reading - 1) * @millionths, value)
      and not rounds_to_at_most((2 * reading + 1) * @millionths, value)
  }

  proof range_is_inside_edges(self, value)
  if value.abs() > @limit { return none }
  Int((last_amount_up_to(value) + @millionths).floor_div(2 * @millionths))
}

// A whole number of steps, as it's shown for a reading or a width.
pub fn Scale.multiple(self, steps: Steps) -> F64 {
  claim is_typed(result, 2 * steps * @millionths)
  claim steps <= 0 or result > 0.0

  cell = nearest(i128(2 * steps) * @millionths)
  proof decimals.rounding_divides(2 * steps * @millionths, cell, 0)
  value_of(cell)
}

// The low edge of a bin of 2^level readings, which is half a step below the lowest of them.
internal fn Scale.edge_below(self, bin: Int, level: Level) -> Near {
  proved require has_bin(bin, level) or has_bin(bin - 1, level)
  claim rounds_to((2 * bin * (1 << level) - 1) * @millionths, result)

  proof bin_starts_near(bin, level)
  lowest: Steps = bin * (1 << level)
  nearest(i128(2 * lowest - 1) * @millionths)
}

// The numbers of the lowest and highest readings that are at least `low` and less than `high`, as
// they're shown. It's none if there are no such readings, or if they go further than any bin does.
pub fn Scale.between(self, low: F64, high: F64) -> (Steps, Steps)? {
  lowest = try Steps.of(try @first_from(low))
  highest = try Steps.of(try @first_from(high) - 1)
  if lowest <= highest { (lowest, highest) } else { none }
}

// The number of the first reading that's shown as this value or more.
fn Scale.first_from(self, value: F64) -> i128? {
  below = try Near.of(try grid.cell_of(value) - 1)
  last_amount_up_to(below).floor_div(2 * @millionths) + 1
}
