part of decimals

proof fn scaling_keeps_order(a: Int, b: Int, factor: Int) {
  require factor > 0
  claim (a < b) == (a * factor < b * factor) and (a == b) == (a * factor == b * factor)
}

// Dividing both sides by 2^zeros gives a comparison that an i128 can make.
proof fn comparison_is_scaled(amount: Int, cell: Int, sum: Int, zeros: Int) {
  spec exact = amount * (1 << (1095 - zeros))
  spec halfway = sum * (per_one << 20)

  require 0 <= zeros <= 1095, number(cell) + number(cell + 1) == sum * (1 << zeros)

  claim rounds_to_at_most(amount, cell) == (exact < halfway or (exact == halfway and cell % 2 == 0))

  scaling_keeps_order(exact, halfway, 1 << zeros)
}

proof fn shift_rounds_down(n: i128, shift: Int) {
  spec quotient = n >> min(shift, 100)

  require -(1 << 100) < n < 1 << 100, shift >= 0

  claim quotient * (1 << shift) <= n < (quotient + 1) * (1 << shift)
}

pub proof fn rounding_divides(amount: Int, rounded: Int, cell: Int) {
  require rounds_to(amount, rounded)
  claim rounds_to_at_most(amount, cell) == (rounded <= cell)

  grid.same_order(rounded, cell)
  grid.same_order(rounded + 1, cell + 1)
  grid.same_order(rounded - 1, cell)
  grid.same_order(rounded, cell + 1)
}

// Two amounts are typed as different F64s, unless the distance between them is tiny for their size.
pub proof fn rounding_is_close(amount: Int, rounded: Int, distance: Int) {
  require rounds_to(amount, rounded), distance >= 1
  require -(3 << 50) * distance <= amount <= (3 << 50) * distance
  claim rounds_to_at_most(amount - distance, rounded - 1)
  claim not rounds_to_at_most(amount + distance, rounded)

  grid.gap_is_small(rounded)
  grid.gap_is_small(rounded - 1)
}

pub proof fn rounding_is_symmetric(amount: Int, rounded: Int) {
  require rounds_to(amount, rounded)
  claim rounds_to(-amount, -rounded)

  grid.negated(rounded - 1)
}

pub proof fn furthest_is_beyond(amount: Amount) {
  claim rounds_to_at_most(amount, furthest) and not rounds_to_at_most(amount, -furthest)
}

proof fn small_floats_are_near(value: F64) {
  require -2e21 <= value <= 2e21
  claim grid.cell_of(value) is some(cell) and -furthest <= cell <= furthest
}
