part of histogram

// The bin of the grid that a value falls in.
spec fn Histogram.bin_for(self, value: Cell) -> Int {
  bin_number(position_on(@scale(), value), @tally.level)
}

spec fn Histogram.has_in_range(self, value: Cell) -> Bool {
  if @scale() is some(scale) { scale.reading_of(value) is not none } else { true }
}

proof fn values_are_placed(shown: Histogram) {
  claim shown.positions() == shown.values().map(value => position_on(shown.scale(), value))
  claim every value in shown.values() { shown.has_in_range(value) }
}

proof fn values_are_counted(shown: Histogram, bin_at: Int) {
  claim shown.true_count(bin_at) == shown.values().count(value => shown.bin_for(value) == bin_at)
}

// With a step, the bins stop widening once two of them hold the whole range.
proof fn level_is_in_range(shown: Histogram) {
  claim shown.scale() is none or shown.tally.level <= readings.last_step_level

  if shown.scale() is not none and shown.tally.level > readings.last_step_level {
    prove every position in shown.positions() {
      -1 <= bin_number(position, readings.last_step_level) <= 0
    } by {
      readings.reading_has_bin(position, readings.last_step_level)
    }

    ends.two_bins_fit(shown.positions(), readings.last_step_level, shown.ends.budget)
    no_narrower_width_fits(shown, readings.last_step_level)
  }
}

// How the level that the values need under another bin budget compares with the present one.
proof fn levels_compare(shown: Histogram, budget: Budget, level: Level) {
  spec values = shown.positions()
  spec present = shown.tally.level

  require budget.max_strays == shown.ends.budget.max_strays
  require level >= shown.axis.start_level, fits(values, level, budget)
  require level == shown.axis.start_level or not fits(values, level - 1, budget)

  claim (level < present)
    == (present > shown.axis.start_level and fits(values, present - 1, budget))
  claim if budget.max_bins <= shown.max_bins() { level >= present }
  claim if budget.max_bins >= shown.max_bins() { level <= present }

  if level < present {
    ends.wider_bins_fit(values, level, present - 1, budget)
  } else if present > shown.axis.start_level {
    // Values that fit narrower bins than the present ones would fit at `level - 1` too.
    ends.wider_bins_fit(values, present - 1, level - 1, budget)
  }

  if budget.max_bins <= shown.max_bins() {
    ends.more_bins_fit(values, present - 1, budget, shown.ends.budget)
  }

  if budget.max_bins >= shown.max_bins() and level > present {
    ends.more_bins_fit(values, present, shown.ends.budget, budget)
  }
}

proof fn occupied_can_show(shown: Histogram, cell: Cell) {
  claim if shown.true_count(number(cell)) > 0 { shown.can_show(cell) }

  level_is_in_range(shown)
  level = shown.tally.level
  if shown.scale() is not none
      and shown.positions().first_where(position => bin_number(position, level) == number(cell))
        is some(position) {
    readings.reading_has_bin(position, level)
    grid.small_number(number(cell))
    grid.same_order(number(cell), cell)
  }
}

proof fn window_can_show(shown: Histogram, window: Window) {
  require window.is_best(shown.positions(), shown.tally.level, shown.ends.budget)
  claim shown.can_show(window.first) and shown.can_show(window.last)

  occupied_can_show(shown, window.first)
  occupied_can_show(shown, window.last)
}

// The values between the window's outer edges are those whose positions are in it.
proof fn edges_leave_out_the_same(shown: Histogram, window: Window, low: F64, high: F64) {
  spec level = shown.tally.level
  spec outside = shown.values().filter(value => is_outside(value, low, high))

  require window.suits(shown.positions(), level, shown.ends.budget)
  require window.is_best(shown.positions(), level, shown.ends.budget)
  require shown.starts_at(number(window.first), low), shown.starts_at(number(window.last) + 1, high)

  claim low < high
  claim outside.size
    == ends.left_out(shown.positions(), level, number(window.first), number(window.last) + 1)
  claim outside
    == shown.values().filter(value => not window.has(position_on(shown.scale(), value), level))

  (from, to) = (number(window.first), number(window.last) + 1)
  prove every value in shown.values() {
    is_outside(value, low, high) == not from <= shown.bin_for(value) < to
  } by {
    edge_divides(shown, low, from, value)
    edge_divides(shown, high, to, value)
  }

  values_are_left_out(shown, from, to)
  count_same(
    shown.values(),
    value => is_outside(value, low, high),
    value => not from <= shown.bin_for(value) < to,
  )

  grid.same_order(window.first, window.last)
  edges_are_apart(shown, low, from, high, to)
}

proof fn values_are_left_out(shown: Histogram, from: Int, to: Int) {
  claim ends.left_out(shown.positions(), shown.tally.level, from, to)
    == shown.values().count(value => not from <= shown.bin_for(value) < to)
}

// A value in one bin is at or above its low edge, and below that of any later bin.
proof fn edges_are_apart(shown: Histogram, low: F64, bin_at: Int, later_low: F64, later_at: Int) {
  require shown.starts_at(bin_at, low), shown.starts_at(later_at, later_low), bin_at < later_at
  claim shown.true_count(bin_at) <= 0 or low < later_low

  values_are_counted(shown, bin_at)
  if shown.values().first_where(value => shown.bin_for(value) == bin_at) is some(value) {
    edge_divides(shown, low, bin_at, value)
    edge_divides(shown, later_low, later_at, value)
  }
}

// Comparing a value with a bin's low edge says whether it's in a lower bin of the grid.
proof fn edge_divides(shown: Histogram, edge: F64, bin_at: Int, value: Cell) {
  require shown.starts_at(bin_at, edge), shown.has_in_range(value)
  claim (value_of(value) < edge) == (shown.bin_for(value) < bin_at)
  claim (edge <= value_of(value)) == (shown.bin_for(value) >= bin_at)

  level = shown.tally.level
  if shown.scale() is some(scale) {
    if grid.cell_of(edge) is some(cell) {
      readings.edge_divides(scale, cell, bin_at * (1 << level), value)
      grid.small_bins(position_on(scale, value), level, bin_at)
      grid.values_compare(cell, value)
    }
  } else {
    grid.edge_divides(edge, bin_at, level, value)
  }
}

proof fn edge_is_unique(shown: Histogram, a: F64, b: F64, bin_at: Int) {
  require shown.starts_at(bin_at, a), shown.starts_at(bin_at, b)
  claim identical(a, b)

  start = bin_at * (1 << shown.tally.level)
  if shown.scale() is some(scale) {
    readings.typed_is_unique(a, b, (2 * start - 1) * scale.millionths)
  } else {
    grid.edge_is_unique(a, b, start)
  }
}

proof fn shown_bin_covers(shown: Histogram, bin: Bin, bin_at: Int) {
  spec size = 1 << shown.tally.level

  require shown.scale() is not none, shown.can_show(bin_at), shown.shows(bin, bin_at)

  claim shown.covers(bin, bin_at * size, size)

  if shown.scale() is some(scale) {
    readings.bin_starts_near(bin_at, shown.tally.level)
    readings.bin_starts_near(bin_at + 1, shown.tally.level)
    readings.edges_enclose(scale, bin.low, bin.high, bin_at * size, (bin_at + 1) * size)
  }
}

// No value is in a bin whose number is between those of two consecutive cells.
proof fn empty_between(shown: Histogram, cell: Cell) {
  claim every between: ends.BinNumber {
    if number(cell - 1) < between.bin < number(cell) { shown.true_count(between.bin) == 0 }
  }

  prove every value in shown.positions() {
    not number(cell - 1) < bin_number(value, shown.tally.level) < number(cell)
  } by {
    grid.same_order(cell - 1, grid.widen(value, shown.tally.level))
    grid.same_order(grid.widen(value, shown.tally.level), cell)
  }
}

proof fn cell_is_in_reach(shown: Histogram, window: Window, cell: Cell) {
  require window.suits(shown.positions(), shown.tally.level, shown.ends.budget)
  require window.is_best(shown.positions(), shown.tally.level, shown.ends.budget)
  require window.first <= cell <= window.last
  claim shown.can_show(cell) and number(cell) - number(window.first) < shown.ends.budget.max_bins
  claim number(cell - 1) < number(cell)

  window_can_show(shown, window)
  grid.same_order(cell - 1, cell)
  grid.same_order(window.last, cell)
}

// One round of `bins_in`, which lists a cell's bin after any empty ones that have no cell.
proof fn one_more_is_listed(
  shown: Histogram,
  before: [Bin],
  after: [Bin],
  first: Cell,
  cell: Cell,
  bin: Bin,
) {
  spec index = number(cell) - number(first)
  spec empty = Bin { low: bin.low, high: bin.low, count: 0 }

  require first <= cell, shown.lists(before, first, cell)
  require shown.can_show(cell), identical(bin, shown.true_bin(cell))
  require before.size <= index, after.size == index + 1
  require identical(after[..before.size], before), identical(after[index], bin)
  require every at in before.size..index { identical(after[at], empty) }

  claim shown.lists(after, first, cell + 1)

  empty_between(shown, cell)
  gap = after[before.size..index]
  prove gap.filter(listed => listed.count > 0).size == 0
  prove shown.shows(bin, number(cell))
  prove every at in before.size..index { shown.shows(empty, number(first) + at) }
}

// What `bins` tells its caller follows from each bin being the grid's.
proof fn listed_bins_are_right(shown: Histogram, bins: [Bin], window: Window) {
  spec level = shown.tally.level

  require bins.size == number(window.last) - number(window.first) + 1
  require every at, bin in bins { shown.shows(bin, number(window.first) + at) }

  claim bins_ascend(bins)
  claim bins.sum(bin => bin.count)
      + ends.left_out(shown.positions(), level, number(window.first), number(window.last) + 1)
    == shown.count
  claim every bin in bins {
    bin.count == shown.values().count(value => bin.low <= value_of(value) < bin.high)
  }

  claim every bin in bins {
    every value in shown.values() {
      window.has(position_on(shown.scale(), value), level)
        or value_of(value) < bin.low
        or value_of(value) >= bin.high
    }
  }

  edges_ascend(shown, bins, number(window.first))
  counts_add_up(shown, bins, number(window.first))
  edges_hold_the_counts(shown, bins, number(window.first))
  edges_leave_out_strays(shown, bins, window)
}

proof fn counts_add_up(shown: Histogram, bins: [Bin], first: Int) {
  require every at, bin in bins { bin.count == shown.true_count(first + at) }
  claim bins.sum(bin => bin.count)
      + ends.left_out(shown.positions(), shown.tally.level, first, first + bins.size)
    == shown.count

  if bins.size > 0 { counts_add_up(shown, bins[..bins.size - 1], first) }
}

// Comparing a value with a bin's edges says whether it's in that bin of the grid.
proof fn edges_decide(shown: Histogram, bin: Bin, bin_at: Int, value: Cell) {
  require shown.shows(bin, bin_at), shown.has_in_range(value)
  claim (bin.low <= value_of(value) < bin.high) == (shown.bin_for(value) == bin_at)
  claim (value_of(value) < bin.low or value_of(value) >= bin.high)
    == (shown.bin_for(value) != bin_at)

  edge_divides(shown, bin.low, bin_at, value)
  edge_divides(shown, bin.high, bin_at + 1, value)
}

proof fn edges_hold_the_counts(shown: Histogram, bins: [Bin], first: Int) {
  require every at, bin in bins { shown.shows(bin, first + at) }
  claim every bin in bins {
    bin.count == shown.values().count(value => bin.low <= value_of(value) < bin.high)
  }

  prove every at, bin in bins {
    bin.count == shown.values().count(value => bin.low <= value_of(value) < bin.high)
  } by {
    values_are_counted(shown, first + at)
    prove every value in shown.values() {
      (bin.low <= value_of(value) < bin.high) == (shown.bin_for(value) == first + at)
    } by {
      edges_decide(shown, bin, first + at, value)
    }
  }
}

proof fn edges_leave_out_strays(shown: Histogram, bins: [Bin], window: Window) {
  require bins.size == number(window.last) - number(window.first) + 1
  require every at, bin in bins { shown.shows(bin, number(window.first) + at) }
  claim every bin in bins {
    every value in shown.values() {
      window.has(position_on(shown.scale(), value), shown.tally.level)
        or value_of(value) < bin.low
        or value_of(value) >= bin.high
    }
  }

  prove every at, bin in bins {
    every value in shown.values() {
      window.has(position_on(shown.scale(), value), shown.tally.level)
        or value_of(value) < bin.low
        or value_of(value) >= bin.high
    }
  } by {
    edges_decide(shown, bin, number(window.first) + at, value)
  }
}

proof fn edges_ascend(shown: Histogram, bins: [Bin], first: Int) {
  require every at, bin in bins { shown.shows(bin, first + at) }
  claim bins_ascend(bins)

  prove every j in 0..bins.size {
    every i in 0..j { bins[i].count <= 0 or bins[i].low < bins[j].low }
  } by {
    edges_are_apart(shown, bins[i].low, first + i, bins[j].low, first + j)
  }
}

// Listing the cells that hold a value gives the same bins as looking at every cell.
proof fn occupied_are_listed(shown: Histogram, cells: [Cell], from: Cell, to: Int) {
  require from <= to, to == from or Cell.of(to - 1) is not none
  require every j in 0..cells.size {
    every i in 0..j { cells[i] < cells[j] }
  }

  require every cell in cells { shown.can_show(cell) }
  require every cell in cells { from <= cell < to and shown.true_count(number(cell)) > 0 }
  require every cell: Cell {
    if from <= cell < to and shown.true_count(number(cell)) > 0 { cells.has(cell) }
  }

  decreases to - from
  claim identical(cells.map(cell => shown.true_bin(cell)), shown.occupied_between(from, to))

  if from < to {
    rest = if cells.last() == to - 1 { cells[..cells.size - 1] } else { cells[..] }
    occupied_are_listed(shown, rest, from, to - 1)
  }
}

proof fn occupied_ascend(shown: Histogram, cells: [Cell]) {
  require every j in 0..cells.size {
    every i in 0..j { cells[i] < cells[j] }
  }

  require every cell in cells { shown.can_show(cell) }
  claim bins_ascend(cells.map(cell => shown.true_bin(cell)))

  bins = cells.map(cell => shown.true_bin(cell))
  prove every j in 0..bins.size {
    every i in 0..j { bins[i].count <= 0 or bins[i].low < bins[j].low }
  } by {
    grid.same_order(cells[i], cells[j])
    edges_are_apart(shown, bins[i].low, number(cells[i]), bins[j].low, number(cells[j]))
  }
}

proof fn same_positions(a: Histogram, b: Histogram) {
  require a.has_settings_of(b), is_permutation(a.values(), b.values())
  claim a.scale() == b.scale() and is_permutation(a.positions(), b.positions())

  values_are_placed(b)
  prove a.scale() == b.scale()

  // Both place their values by the same scale, so their positions are only reordered too.
  permutation_map(a.values(), b.values(), value => position_on(a.scale(), value))
}

proof fn same_level(a: Histogram, b: Histogram) {
  require a.has_settings_of(b), is_permutation(a.values(), b.values())
  claim a.tally.level == b.tally.level

  same_positions(a, b)
  ends.reordered_fit(a.positions(), b.positions(), a.tally.level, a.ends.budget)
  ends.reordered_fit(b.positions(), a.positions(), b.tally.level, a.ends.budget)
  if a.tally.level < b.tally.level { no_narrower_width_fits(b, a.tally.level) }
  if b.tally.level < a.tally.level { no_narrower_width_fits(a, b.tally.level) }
}

proof fn same_window(a: Histogram, b: Histogram) {
  require a.has_settings_of(b), is_permutation(a.values(), b.values())
  claim a.tally.level == b.tally.level and a.count == b.count
  claim a.ends.window_at(a.tally.level) == b.ends.window_at(b.tally.level)

  same_positions(a, b)
  same_level(a, b)
  level = a.tally.level
  if a.ends.window_at(level) is some(ours) and b.ends.window_at(level) is some(theirs) {
    ends.best_is_unique(a.positions(), b.positions(), level, a.ends.budget, ours, theirs)
  }
}

// What `strays` claims, in terms that two histograms can share.
proof fn strays_are_outside(shown: Histogram, scale: Scale?, window: Window, level: Level) {
  spec outside = shown.values().filter(value => not window.has(position_on(scale, value), level))

  require shown.scale() == scale, shown.tally.level == level
  require shown.ends.window_at(level) == window

  claim is_permutation(shown.strays(), outside.map(value_of))

  // It's the very list that `strays` names in its claim.
  prove outside == shown.values()
    .filter(value => not window.has(position_on(shown.scale(), value), shown.tally.level))
}

proof fn same_strays(a: Histogram, b: Histogram) {
  require a.has_settings_of(b), is_permutation(a.values(), b.values())
  claim identical(a.strays(), b.strays())

  same_window(a, b)
  level = a.tally.level
  if a.ends.window_at(level) is some(window) {
    same_positions(a, b)
    ours = a.values().filter(value => not window.has(position_on(a.scale(), value), level))
    theirs = b.values().filter(value => not window.has(position_on(a.scale(), value), level))
    permutation_map(ours, theirs, value_of)
    strays_are_outside(a, a.scale(), window, level)
    strays_are_outside(b, a.scale(), window, level)
    permutation_sorted(a.strays(), b.strays(), (x, y) => x < y)
  }
}

proof fn same_bins(a: Histogram, b: Histogram) {
  require a.has_settings_of(b), is_permutation(a.values(), b.values())
  claim if a.bins() returns ours and b.bins() returns theirs { identical(ours, theirs) }

  same_positions(a, b)
  same_window(a, b)
  level = a.tally.level
  if a.bins() returns ours and b.bins() returns theirs and a.ends.window_at(level) is some(window) {
    prove every at in 0..ours.size { identical(ours[at], theirs[at]) } by {
      bin_at = number(window.first) + at
      edge_is_unique(a, ours[at].low, theirs[at].low, bin_at)
      edge_is_unique(a, ours[at].high, theirs[at].high, bin_at + 1)
    }
  }
}

proof fn same_occupied_between(a: Histogram, b: Histogram, from: Int, to: Int) {
  require a.scale() == b.scale(), a.tally.level == b.tally.level
  require is_permutation(a.positions(), b.positions())
  decreases to - from
  claim identical(a.occupied_between(from, to), b.occupied_between(from, to))

  if from < to {
    same_occupied_between(a, b, from, to - 1)
    if Cell.of(to - 1) is some(cell) {
      prove a.true_count(number(cell)) == b.true_count(number(cell))
      if a.true_count(number(cell)) > 0 {
        occupied_can_show(a, cell)
        edge_is_unique(a, a.true_bin(cell).low, b.true_bin(cell).low, number(cell))
        edge_is_unique(a, a.true_bin(cell).high, b.true_bin(cell).high, number(cell) + 1)
      }
    }
  }
}

proof fn same_occupied(a: Histogram, b: Histogram) {
  require a.has_settings_of(b), is_permutation(a.values(), b.values())
  claim identical(a.occupied(), b.occupied())

  same_positions(a, b)
  same_window(a, b)
  if a.ends.window_at(a.tally.level) is some(window) {
    same_occupied_between(a, b, window.first, window.last + 1)
  }
}
