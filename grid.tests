const smallest = F64.from_bits(1)
const largest = F64.max_value()

fn bin_of(value: F64, width: F64) -> Cell {
  widen(cell_of(value) else panic("not finite"), level_of(width) else panic("not a width"))
}

fn edges(value: F64, width: F64) -> (F64, F64) {
  level = level_of(width) else panic("not a width")
  (lower_edge(bin_of(value, width), level), upper_edge(bin_of(value, width), level))
}

expect edges(5.3, 0.25) == (5.25, 5.5)
expect edges(8.0, 4.0) == (8.0, 12.0)
expect edges(-0.1, 4.0) == (-4.0, 0.0)
expect edges(-4.0, 4.0) == (-4.0, 0.0)
expect edges(-0.0, 4.0) == (0.0, 4.0)
expect edges(-smallest, 1.0) == (-1.0, 0.0)
expect edges(0.0, smallest) == (0.0, smallest)
expect edges(1e20, 1.0) == (1e20, 1e20 + 16384.0)
expect edges(largest, 1.0) == (largest, F64.infinity())

test level_of {
  smallest       => 0
  1.0            => 1074
  0.1            => none
  0.0            => none
  -1.0           => none
  F64.infinity() => none
  F64.nan()      => none
}

fn bins_apart(from: F64, to: F64, width: F64) -> Size? {
  distance(bin_of(from, width), bin_of(to, width))
}

test bins_apart {
  1.0, 1.9, 1.0               => 0
  -0.5, 0.5, 1.0              => 1
  -3.0, 100.0, 0.5            => 206
  1e20, 1e20 + 16384.0, 1.0   => 16384
  1e300, 1e300, 1.0           => 0
  0.0, F64(1 << 56), 1.0      => 0x100_0000_0000_0000
  -1.0, F64(1 << 56), 1.0     => none
  -largest, largest, smallest => none
}

expect cell_of(each(F64.nan(), F64.infinity(), -F64.infinity())) is none

test "cells keep their values, and are in the same order" (a: Cell, b: Cell) {
  expect cell_of(value_of(a)) == a
  expect (value_of(a) < value_of(b)) == (a < b)
}

test "a value is between the edges of its bin" (cell: Cell, level: Level) {
  bin = widen(cell, level)
  expect lower_edge(bin, level) <= value_of(cell) < upper_edge(bin, level)
}

// The edges are worked out with integers, so the processor's own arithmetic is a second opinion.
test "an edge is its cell's value, doubled once for each level" (cell: Cell, level: Level) {
  bin = each(cell, widen(cell, level), cell >> 11, cell >> 40)
  expect lower_edge(bin, level).bits() == value_of(bin).ldexp(level).bits()
  if bin < largest_cell {
    expect upper_edge(bin, level).bits() == value_of(bin + 1).ldexp(level).bits()
  }
}

test "widening in two steps is the same as in one" (cell: Cell, a: Level, b: Level) {
  (low, high) = (min(a, b), max(a, b))
  expect widen(widen(cell, low), high - low) == widen(cell, high)
}

test "two bins hold every value at the last level" (cell: Cell) {
  expect widen(cell, last_level) == if cell < 0 { -1 } else { 0 }
}

test "each level's width is twice the last one's" {
  for level in 0..last_level {
    expect level_of(width_at(level)) == level
    expect width_at(level) == smallest.ldexp(level)
    expect width_at(level + 1) == 2.0 * width_at(level)
  }
}
