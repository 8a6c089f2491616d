part of extremes

// Whether the side list has room for the values that are outside two edges.
spec fn Extremes.has_few_outside(self, low: F64, high: F64) -> Bool {
  @values().count(value => is_outside(value, low, high)) <= @max_strays()
}

// Every value up to a low stray is a stray too, so there are too few of them for any to be dropped.
proof fn low_stray_is_kept(extremes: Extremes, low: F64, high: F64, cell: Cell) {
  require extremes.has_few_outside(low, high), value_of(cell) < low
  claim extremes.lowest.cells().count_of(cell) == extremes.values().count_of(cell)

  prove every value in extremes.values() { value > cell or is_outside(value, low, high) } by {
    grid.edge_keeps_order(value, cell, low)
  }

  smallest.keeps_repeats(extremes.lowest, cell)
}

proof fn high_stray_is_kept(extremes: Extremes, low: F64, high: F64, cell: Cell) {
  require extremes.has_few_outside(low, high), value_of(cell) >= high
  claim extremes.highest.cells().count_of(-cell) == extremes.values().count_of(cell)

  // Every value from a high stray up is a stray too.
  prove every value in extremes.values() { value < cell or is_outside(value, low, high) } by {
    grid.edge_keeps_order(cell, value, high)
  }

  prove extremes.values().count(value => -value <= -cell)
    <= extremes.values().count(value => is_outside(value, low, high))

  smallest.repeats_between(extremes.highest.offered, -cell)
  negated_repeats(extremes.values(), cell)
}

proof fn negated_repeats(values: [Cell], cell: Cell) {
  claim values.count_of(cell)
    == values.count(value => -value <= -cell) - values.count(value => -value <= -cell - 1)
}

proof fn mirrored_repeats(cells: [Cell], cell: Cell) {
  claim cells.map(negated => -negated).count_of(cell) == cells.count_of(-cell)
}

proof fn reversed_repeats(cells: [Cell], cell: Cell) {
  claim cells.reversed().count_of(cell) == cells.count_of(cell)
}

// The lists that `Extremes.outside` builds have each stray as often as it was offered.
proof fn strays_are_kept(
  extremes: Extremes,
  low: F64,
  high: F64,
  below: [Cell],
  highest: [Cell],
  above: [Cell],
) {
  spec wanted = extremes.values().filter(value => is_outside(value, low, high))

  require low < high, extremes.has_few_outside(low, high)
  require below == extremes.lowest.cells().filter(value => value_of(value) < low)
  require highest == extremes.highest.cells().map(negated => -negated).reversed()
  require above == highest.filter(value => value_of(value) >= high)

  claim is_permutation(below + above, wanted) and below.size + above.size == wanted.size

  kept = extremes.highest.cells()
  prove every cell: Cell { (below + above).count_of(cell) == wanted.count_of(cell) } by {
    grid.edges_keep_apart(cell, cell, low, high)
    mirrored_repeats(kept, cell)
    reversed_repeats(kept.map(negated => -negated), cell)
    if value_of(cell) < low { low_stray_is_kept(extremes, low, high, cell) }
    if value_of(cell) >= high { high_stray_is_kept(extremes, low, high, cell) }
    prove highest.count_of(cell) == kept.count_of(-cell)
  }

  permutation_size(below + above, wanted)
}

proof fn strays_ascend(
  extremes: Extremes,
  low: F64,
  high: F64,
  below: [Cell],
  highest: [Cell],
  above: [Cell],
) {
  require low < high
  require below == extremes.lowest.cells().filter(value => value_of(value) < low)
  require highest == extremes.highest.cells().map(negated => -negated).reversed()
  require above == highest.filter(value => value_of(value) >= high)
  claim grid.ascends(below + above)

  prove grid.ascends(below)
  prove grid.ascends(highest)

  // Both halves ascend, and the lower is below the higher.
  prove grid.ascends(above)
  prove every lower in below {
    every higher in above { lower <= higher }
  } by {
    grid.edges_keep_apart(lower, higher, low, high)
  }
}
