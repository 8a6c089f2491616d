part of grid

// Consecutive cells are one apart in their last digit, even where the count of zeros goes up.
proof fn next_number(cell: Int) {
  require cell >= 0
  claim number(cell + 1) == number(cell) + (1 << zeros(cell))
  claim number(-cell) == -number(cell)

  prove zeros(cell + 1) == zeros(cell) and digits(cell + 1) == digits(cell) + 1
    or zeros(cell + 1) == zeros(cell) + 1
      and digits(cell + 1) == 1 << 52
      and digits(cell) == (1 << 53) - 1
}

// The same on both sides of zero, in the form that `distance` needs.
proof fn gap(cell: Int) {
  claim number(cell + 1) > number(cell)
  claim if max(zeros(cell), zeros(cell + 1)) > 60 { number(cell + 1) - number(cell) > 1 << 56 }

  low = if cell >= 0 { cell } else { -cell - 1 }
  next_number(low)
}

proof fn numbers_rise(from: Int, to: Int) {
  require from <= to
  claim number(to) - number(from) >= to - from
  decreases to - from

  if from < to {
    numbers_rise(from, to - 1)
    gap(to - 1)
  }
}

pub proof fn same_order(a: Int, b: Int) {
  claim (a < b) == (number(a) < number(b)) and (a == b) == (number(a) == number(b))

  numbers_rise(min(a, b), max(a, b))
}

proof fn far_apart(from: Int, to: Int) {
  require from <= to
  claim number(from) <= number(to)
  claim if from < to and max(zeros(from), zeros(to)) > 60 { number(to) - number(from) > 1 << 56 }

  if from < to {
    gap(to - 1)
    numbers_rise(from + 1, to)
    numbers_rise(from, to - 1)
  }
}

pub proof fn halving_twice(n: Int, a: Int, b: Int) {
  require a >= 0, b >= 0
  claim halved(halved(n, a), b) == halved(n, a + b)
}

pub proof fn halving_keeps_order(low: Int, high: Int, times: Int) {
  require low <= high
  claim 0 <= halved(high, times) - halved(low, times) <= high - low
}

proof fn halving_drops_zeros(n: Int, count: Int, times: Int) {
  require 0 <= times <= count
  claim halved(n * (1 << count), times) == n * (1 << (count - times))

  if times > 0 { halving_drops_zeros(n, count, times - 1) }
}

proof fn halving_ends(n: Int, times: Int) {
  require -(1 << 53) <= n < 1 << 53, times >= 0
  claim halved(n, times) == n >> min(times, 63)

  if times > 63 { halving_ends(n, times - 1) }
}

// Halving drops the zeros that the packing leaves off, and after those it shifts the digits.
proof fn widening(cell: Int, levels: Int) {
  require levels >= 0
  claim if levels <= zeros(cell) {
    bin_number(cell, levels)
      == number(if cell < 0 { cell + levels * (1 << 52) } else { cell - levels * (1 << 52) })
  } else {
    bin_number(cell, levels) == number(digits(cell) >> min(levels - zeros(cell), 63))
  }

  halving_drops_zeros(digits(cell), zeros(cell), min(levels, zeros(cell)))
  if levels > zeros(cell) {
    halving_twice(number(cell), zeros(cell), levels - zeros(cell))
    halving_ends(digits(cell), levels - zeros(cell))
  }
}

pub proof fn widening_twice(value: Cell, low: Level, high: Level) {
  require low <= high
  claim widen(widen(value, low), high - low) == widen(value, high)

  halving_twice(number(value), low, high - low)
  same_order(widen(widen(value, low), high - low), widen(value, high))
}

pub proof fn bins_keep_order(a: Int, b: Int, level: Int) {
  claim if a <= b { bin_number(a, level) <= bin_number(b, level) }

  if a <= b { numbers_rise(a, b) }
}

pub proof fn two_bins_at_last(value: Cell) {
  claim -1 <= bin_number(value, last_level) <= 0

  widening(value, last_level)
}
