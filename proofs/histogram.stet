part of histogram

// No value is in a bin whose number is between those of two consecutive cells.
proof fn empty_between(shown: Histogram, cell: Cell) {
  claim every position: ends.Position {
    if number(cell - 1) < position.bin < number(cell) { shown.true_count(position.bin) == 0 }
  }

  prove every value in shown.values() {
    not number(cell - 1) < bin_number(value, shown.tally.level) < number(cell)
  } by {
    grid.same_order(cell - 1, grid.widen(value, shown.tally.level))
    grid.same_order(grid.widen(value, shown.tally.level), cell)
  }
}

proof fn counts_add_up(shown: Histogram, bins: [Bin], first: Int) {
  require every at, bin in bins { bin.count == shown.true_count(first + at) }
  claim bins.sum(bin => bin.count)
      + ends.left_out(shown.values(), shown.tally.level, first, first + bins.size)
    == shown.count

  if bins.size > 0 { counts_add_up(shown, bins[..bins.size - 1], first) }
}

// Comparing a value with a bin's edges says whether it's in that bin of the grid.
proof fn edges_decide(shown: Histogram, bin: Bin, bin_at: Int, value: Cell) {
  require shown.shows(bin, bin_at)
  claim (bin.low <= value_of(value) < bin.high) == (bin_number(value, shown.tally.level) == bin_at)
  claim (value_of(value) < bin.low or value_of(value) >= bin.high)
    == (bin_number(value, shown.tally.level) != bin_at)

  grid.edge_divides(bin.low, bin_at, shown.tally.level, value)
  grid.edge_divides(bin.high, bin_at + 1, shown.tally.level, value)
}

proof fn edges_hold_the_counts(shown: Histogram, bins: [Bin], first: Int) {
  require every at, bin in bins { shown.shows(bin, first + at) }
  claim every bin in bins {
    bin.count == shown.values().count(value => bin.low <= value_of(value) < bin.high)
  }

  prove every at, bin in bins {
    bin.count == shown.values().count(value => bin.low <= value_of(value) < bin.high)
  } by {
    prove every value in shown.values() {
      (bin.low <= value_of(value) < bin.high)
        == (bin_number(value, shown.tally.level) == first + at)
    } by {
      edges_decide(shown, bin, first + at, value)
    }
  }
}

proof fn edges_leave_out_strays(shown: Histogram, bins: [Bin], window: Window) {
  require bins.size == number(window.last) - number(window.first) + 1
  require every at, bin in bins { shown.shows(bin, number(window.first) + at) }
  claim every bin in bins {
    every value: Cell {
      window.has(value, shown.tally.level)
        or value_of(value) < bin.low
        or value_of(value) >= bin.high
    }
  }

  prove every at, bin in bins {
    every value: Cell {
      window.has(value, shown.tally.level)
        or value_of(value) < bin.low
        or value_of(value) >= bin.high
    }
  } by {
    edges_decide(shown, bin, number(window.first) + at, value)
  }
}

// A value in one bin is at or above its low edge, and below that of any later bin.
proof fn starts_lower(shown: Histogram, bin: Bin, bin_at: Int, later: Bin, later_at: Int) {
  require shown.shows(bin, bin_at), shown.shows(later, later_at), bin_at < later_at
  claim bin.count <= 0 or bin.low < later.low

  level = shown.tally.level
  if shown.values().first_where(value => bin_number(value, level) == bin_at) is some(value) {
    grid.edge_divides(bin.low, bin_at, level, value)
    grid.edge_divides(later.low, later_at, level, value)
  }
}

proof fn edges_ascend(shown: Histogram, bins: [Bin], first: Int) {
  require every at, bin in bins { shown.shows(bin, first + at) }
  claim bins_ascend(bins)

  prove every j in 0..bins.size {
    every i in 0..j { bins[i].count <= 0 or bins[i].low < bins[j].low }
  } by {
    starts_lower(shown, bins[i], first + i, bins[j], first + j)
  }
}

// Listing the cells that hold a value gives the same bins as looking at every cell.
proof fn occupied_are_listed(shown: Histogram, cells: [Cell], from: Cell, to: Int) {
  require from <= to, to == from or Cell.of(to - 1) is not none
  require every j in 0..cells.size {
    every i in 0..j { cells[i] < cells[j] }
  }

  require every cell in cells { from <= cell < to and shown.tally.count_in(cell) > 0 }
  require every cell: Cell {
    if from <= cell < to and shown.tally.count_in(cell) > 0 { cells.has(cell) }
  }

  decreases to - from
  claim identical(cells.map(cell => shown.bin_of(cell)), shown.occupied_between(from, to))

  if from < to {
    rest = if cells.last() == to - 1 { cells[..cells.size - 1] } else { cells[..] }
    occupied_are_listed(shown, rest, from, to - 1)
  }
}

proof fn occupied_ascend(shown: Histogram, cells: [Cell]) {
  require every j in 0..cells.size {
    every i in 0..j { cells[i] < cells[j] }
  }

  claim bins_ascend(cells.map(cell => shown.bin_of(cell)))

  bins = cells.map(cell => shown.bin_of(cell))
  prove every j in 0..bins.size {
    every i in 0..j { bins[i].count <= 0 or bins[i].low < bins[j].low }
  } by {
    grid.same_order(cells[i], cells[j])
    starts_lower(shown, bins[i], number(cells[i]), bins[j], number(cells[j]))
  }
}

proof fn same_level(a: Histogram, b: Histogram) {
  require a.has_settings_of(b), is_permutation(a.values(), b.values())
  claim a.tally.level == b.tally.level

  ends.reordered_fit(a.values(), b.values(), a.tally.level, a.ends.budget)
  ends.reordered_fit(b.values(), a.values(), b.tally.level, a.ends.budget)
  if a.tally.level < b.tally.level { no_narrower_width_fits(b, a.tally.level) }
  if b.tally.level < a.tally.level { no_narrower_width_fits(a, b.tally.level) }
}

proof fn same_window(a: Histogram, b: Histogram) {
  require a.has_settings_of(b), is_permutation(a.values(), b.values())
  claim a.tally.level == b.tally.level and a.count == b.count
  claim a.ends.window_at(a.tally.level) == b.ends.window_at(b.tally.level)

  same_level(a, b)
  level = a.tally.level
  if a.ends.window_at(level) is some(ours) and b.ends.window_at(level) is some(theirs) {
    ends.best_is_unique(a.values(), b.values(), level, a.ends.budget, ours, theirs)
  }
}

proof fn same_strays(a: Histogram, b: Histogram) {
  require a.has_settings_of(b), is_permutation(a.values(), b.values())
  claim identical(a.strays(), b.strays())

  same_window(a, b)
  level = a.tally.level
  if a.ends.window_at(level) is some(window) {
    permutation_sorted(a.strays(), b.strays(), (x, y) => x < y)
  }
}

proof fn same_bins(a: Histogram, b: Histogram) {
  require a.has_settings_of(b), is_permutation(a.values(), b.values())
  claim if a.bins() returns ours and b.bins() returns theirs { identical(ours, theirs) }

  same_window(a, b)
  level = a.tally.level
  if a.bins() returns ours and b.bins() returns theirs and a.ends.window_at(level) is some(window) {
    prove every at in 0..ours.size { identical(ours[at], theirs[at]) } by {
      bin_at = number(window.first) + at
      grid.edge_is_unique(ours[at].low, theirs[at].low, bin_at * (1 << level))
      grid.edge_is_unique(ours[at].high, theirs[at].high, (bin_at + 1) * (1 << level))
    }
  }
}

proof fn same_occupied_between(a: Histogram, b: Histogram, from: Int, to: Int) {
  require a.tally.level == b.tally.level, is_permutation(a.values(), b.values())
  decreases to - from
  claim identical(a.occupied_between(from, to), b.occupied_between(from, to))

  if from < to { same_occupied_between(a, b, from, to - 1) }
}

proof fn same_occupied(a: Histogram, b: Histogram) {
  require a.has_settings_of(b), is_permutation(a.values(), b.values())
  claim identical(a.occupied(), b.occupied())

  same_window(a, b)
  if a.ends.window_at(a.tally.level) is some(window) {
    same_occupied_between(a, b, window.first, window.last + 1)
  }
}
