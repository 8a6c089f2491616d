// Compares F64s with the decimals that a step's readings and edges are.
//
// Typing a decimal gives the nearest F64. Arithmetic on floats would round more than once and miss
// it, as 181.5 * 0.1 does, so this module decides everything with integers.

import ./grid { number }

part proofs/decimals

// A step has six places and an edge is halfway between two readings, so a decimal is held as a
// count of half-millionths.
pub const per_one = 2_000_000

// There's room for 2^50 of the largest step, which is as far out as an edge can be.
pub type Amount = i128 where -(1 << 91) <= it <= 1 << 91

// The cell of 2^71, which is beyond every Amount.
const furthest = (1023 + 71) << 52

pub type Near = Int where -furthest <= it <= furthest

// Whether typing an amount gives this cell's value or a lower one. It does if it's less than
// halfway to the next F64, and a tie goes to the one whose last digit is even.
pub spec fn rounds_to_at_most(amount: Int, cell: Int) -> Bool {
  twice_exact = 2 * amount * (1 << 1074)
  twice_halfway = (number(cell) + number(cell + 1)) * 2_000_000
  twice_exact < twice_halfway or (twice_exact == twice_halfway and cell % 2 == 0)
}

// Whether typing an amount gives this cell's value.
pub spec fn rounds_to(amount: Int, cell: Int) -> Bool {
  rounds_to_at_most(amount, cell) and not rounds_to_at_most(amount, cell - 1)
}

// The greatest amount that's no more than this value once it's typed.
pub fn last_amount_up_to(cell: Near) -> i128 {
  claim -(1 << 100) < result < 1 << 100
  claim rounds_to_at_most(result, cell) and not rounds_to_at_most(result + 1, cell)

  // The point halfway to the next F64 is `sum * 2^(zeros - 1075)`. Scaling it up by 2^20 first
  // leaves a shift to the right for every cell.
  (sum, zeros) = grid.sum_with_next(cell)
  halfway = i128(sum) * (per_one << 20)

  // Shifting any further would leave the same 0 or -1.
  last = (halfway - (cell & 1)) >> min(1095 - zeros, 100)
  proof shift_rounds_down(halfway - (cell & 1), 1095 - zeros)
  proof comparison_is_scaled(last, cell, sum, zeros)
  proof comparison_is_scaled(last + 1, cell, sum, zeros)
  last
}

// The cell of the F64 that typing an amount gives.
pub fn nearest(amount: Amount) -> Near {
  claim terminates
  claim rounds_to(amount, result)

  // This guess is rounded up to three times, so it may be a few F64s out. The amount is converted
  // in two parts because the prover knows nothing about an i128's F64.
  (high, low) = (Int(amount / (1 << 40)), Int(amount % (1 << 40)))
  guess = (F64(high) * F64(1 << 40) + F64(low)) / per_one
  proof small_floats_are_near(guess)
  var cell: Near = grid.cell_of(guess) else panic("an Amount is finite")
  while last_amount_up_to(cell) < amount {
    decreases furthest - cell

    cell += 1
  }

  while last_amount_up_to(cell - 1) >= amount {
    invariant rounds_to_at_most(amount, cell)
    decreases furthest + cell

    cell -= 1
  }

  cell
}
