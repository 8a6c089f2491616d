part of grid

// Consecutive cells are one apart in their last digit, even where the count of zeros goes up.
proof fn next_number(cell: Int) {
  require cell >= 0
  claim number(cell + 1) == number(cell) + (1 << zeros(cell))
  claim number(-cell) == -number(cell)

  prove zeros(cell + 1) == zeros(cell) and digits(cell + 1) == digits(cell) + 1
    or zeros(cell + 1) == zeros(cell) + 1
      and digits(cell + 1) == 1 << 52
      and digits(cell) == (1 << 53) - 1
}

// The same on both sides of zero, in the form that `distance` needs.
proof fn gap(cell: Int) {
  claim number(cell + 1) > number(cell)
  claim if max(zeros(cell), zeros(cell + 1)) > 60 { number(cell + 1) - number(cell) > 1 << 56 }

  low = if cell >= 0 { cell } else { -cell - 1 }
  next_number(low)
}

proof fn numbers_rise(from: Int, to: Int) {
  require from <= to
  claim number(to) - number(from) >= to - from
  decreases to - from

  if from < to {
    numbers_rise(from, to - 1)
    gap(to - 1)
  }
}

pub proof fn same_order(a: Int, b: Int) {
  claim (a < b) == (number(a) < number(b)) and (a == b) == (number(a) == number(b))

  numbers_rise(min(a, b), max(a, b))
}

proof fn far_apart(from: Int, to: Int) {
  require from <= to
  claim number(from) <= number(to)
  claim if from < to and max(zeros(from), zeros(to)) > 60 { number(to) - number(from) > 1 << 56 }

  if from < to {
    gap(to - 1)
    numbers_rise(from + 1, to)
    numbers_rise(from, to - 1)
  }
}

pub proof fn halving_twice(n: Int, a: Int, b: Int) {
  require a >= 0, b >= 0
  claim halved(halved(n, a), b) == halved(n, a + b)
}

pub proof fn halving_keeps_order(low: Int, high: Int, times: Int) {
  require low <= high
  claim 0 <= halved(high, times) - halved(low, times) <= high - low
}

proof fn halving_drops_zeros(n: Int, count: Int, times: Int) {
  require 0 <= times <= count
  claim halved(n * (1 << count), times) == n * (1 << (count - times))

  if times > 0 { halving_drops_zeros(n, count, times - 1) }
}

proof fn halving_ends(n: Int, times: Int) {
  require -(1 << 53) <= n < 1 << 53, times >= 0
  claim halved(n, times) == n >> min(times, 63)

  if times > 63 { halving_ends(n, times - 1) }
}

// Halving drops the zeros that the packing leaves off, and after those it shifts the digits.
proof fn widening(cell: Int, levels: Int) {
  require levels >= 0
  claim if levels <= zeros(cell) {
    bin_number(cell, levels)
      == number(if cell < 0 { cell + levels * (1 << 52) } else { cell - levels * (1 << 52) })
  } else {
    bin_number(cell, levels) == number(digits(cell) >> min(levels - zeros(cell), 63))
  }

  halving_drops_zeros(digits(cell), zeros(cell), min(levels, zeros(cell)))
  if levels > zeros(cell) {
    halving_twice(number(cell), zeros(cell), levels - zeros(cell))
    halving_ends(digits(cell), levels - zeros(cell))
  }
}

pub proof fn widening_twice(value: Cell, low: Level, high: Level) {
  require low <= high
  claim widen(widen(value, low), high - low) == widen(value, high)

  halving_twice(number(value), low, high - low)
  same_order(widen(widen(value, low), high - low), widen(value, high))
}

pub proof fn bins_keep_order(a: Int, b: Int, level: Int) {
  claim if a <= b { bin_number(a, level) <= bin_number(b, level) }

  if a <= b { numbers_rise(a, b) }
}

pub proof fn two_bins_at_last(value: Cell) {
  claim -1 <= bin_number(value, last_level) <= 0

  widening(value, last_level)
}

proof fn digits_have_room(cell: Packed, shift: Int) {
  require cell > 0, 0 <= shift <= 52
  claim (cell * (1 << shift) < 1 << 53) == (shift + cell.bit_width() <= 53) by { cases shift }
}

// Shifting the digits and then adding zeros multiplies a number by that many twos.
proof fn doubling(cell: Int, shift: Int, more_zeros: Int) {
  require cell > 0, 0 <= shift <= 52, more_zeros >= 0
  require shift == 0 or cell * (1 << shift) < 1 << 53
  require more_zeros == 0 or cell * (1 << shift) >= 1 << 52
  claim number(cell * (1 << shift) + more_zeros * (1 << 52))
    == number(cell) * (1 << (shift + more_zeros))

  shifted = cell * (1 << shift)
  prove number(shifted) == number(cell) * (1 << shift)
  prove digits(shifted + more_zeros * (1 << 52)) == digits(shifted)
  shift_of_sum(zeros(shifted), more_zeros)
  prove number(shifted + more_zeros * (1 << 52)) == number(shifted) * (1 << more_zeros)
}

// Bin k holds the numbers from k * 2^level on.
proof fn halved_reaches(n: Int, level: Int, bin: Int) {
  require level >= 0
  claim (halved(n, level) >= bin) == (n >= bin * (1 << level))

  if level > 0 { halved_reaches(n, level - 1, 2 * bin) }
}

// The F64 just below a cell's start is in the bin of an earlier cell, and so is below any bins that
// come between the two.
proof fn start_is_edge(cell: Packed, level: Level) {
  claim every bin in number(cell - 1) + 1..=number(cell) {
    is_edge(unpack_float(start_of(cell, level)), bin * (1 << level))
  }

  start = start_of(cell, level)
  next_number(largest_cell + 1)
  gap(start - 1)
  same_order(start, largest_cell + 1)
  same_order(-largest_cell - 1, start - 1)
  same_order(-largest_cell - 1, start)
  prove every bin in number(cell - 1) + 1..=number(cell) {
    is_edge(unpack_float(start), bin * (1 << level))
  } by {
    prove bin * (1 << level) <= number(cell) * (1 << level)
    if start - 1 >= -largest_cell {
      halved_reaches(number(start - 1), level, number(cell))
      same_order(widen(start - 1, level), cell)
      same_order(cell - 1, widen(start - 1, level))
      halved_reaches(number(start - 1), level, bin)
      prove number(start - 1) < bin * (1 << level)
    }

    // Without the two halves of `is_edge` spelled out, the search is too long for some builds.
    infinity = number(largest_cell + 1)
    prove number(start - 1) < max(-infinity, min(bin * (1 << level), infinity))

    // This is the other half.
    prove max(-infinity, min(bin * (1 << level), infinity)) <= number(start)
  }
}

// F64s compare as their packed numbers do.
proof fn float_order(a: F64, b: F64) {
  require not a.is_nan(), not b.is_nan()
  claim (a < b) == (pack(a) < pack(b)) and (a <= b) == (pack(a) <= pack(b))
}

// Rounding an edge up moves no value to its other side.
pub proof fn edge_divides(edge: F64, bin: Int, level: Level, value: Cell) {
  require is_edge(edge, bin * (1 << level))
  claim (value_of(value) < edge) == (bin_number(value, level) < bin)
  claim (edge <= value_of(value)) == (bin_number(value, level) >= bin)

  float_order(value_of(value), edge)
  halved_reaches(number(value), level, bin)
  same_order(value, pack(edge))
  same_order(pack(edge) - 1, value)
  same_order(value, largest_cell + 1)
  same_order(-largest_cell - 1, value)
}

pub proof fn values_keep_order(cells: [Cell]) {
  require ascends(cells)
  claim every j in 0..cells.size {
    every i in 0..j {
      value_of(cells[i]) < value_of(cells[j]) or cells[i] == cells[j]
    }
  }
}

pub proof fn edge_is_unique(a: F64, b: F64, exact: Int) {
  require is_edge(a, exact), is_edge(b, exact)
  claim identical(a, b)

  same_order(pack(a) - 1, pack(b))
  same_order(pack(b) - 1, pack(a))
}

pub proof fn negated(cell: Int) { claim number(-cell) == -number(cell) }

// Neighboring F64s differ by a unit, or by no more than a 2^52nd of either.
pub proof fn gap_is_small(cell: Int) {
  spec apart = number(cell + 1) - number(cell)

  claim apart > 0
  claim apart == 1 or apart * (1 << 52) <= max(number(cell), -number(cell + 1))

  low = if cell >= 0 { cell } else { -cell - 1 }
  next_number(low)
  prove zeros(low) == 0 or digits(low) >= 1 << 52
  prove zeros(low) == 0 or number(low) >= (1 << 52) * (1 << zeros(low))
}

// A small number is its own cell.
pub proof fn small_number(cell: Int) {
  claim if -(1 << 53) < cell < 1 << 53 { number(cell) == cell }
}

pub proof fn small_bins(cell: Int, level: Level, bin: Int) {
  require -(1 << 53) < cell < 1 << 53
  claim (bin_number(cell, level) >= bin) == (cell >= bin * (1 << level))

  halved_reaches(number(cell), level, bin)
}

pub proof fn values_compare(a: Cell, b: Cell) {
  claim (value_of(a) < value_of(b)) == (a < b) and (value_of(a) <= value_of(b)) == (a <= b)
}

pub proof fn edge_keeps_order(lower: Cell, higher: Cell, edge: F64) {
  claim if lower <= higher and value_of(higher) < edge { value_of(lower) < edge }
  claim if lower <= higher and value_of(lower) >= edge { value_of(higher) >= edge }
}

pub proof fn edges_keep_apart(below: Cell, above: Cell, low: F64, high: F64) {
  require low < high
  claim if value_of(below) < low and value_of(above) >= high { below < above }
}
