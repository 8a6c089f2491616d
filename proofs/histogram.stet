part of histogram

// However a histogram was built, its values fit at no narrower width that it could have had.
internal proof fn no_narrower_width_fits(shown: Histogram, level: Level) {
  require shown.start_level <= level < shown.tally.level
  claim not fits(shown.values(), level, shown.ends.budget)

  ends.wider_bins_fit(shown.values(), level, shown.tally.level - 1, shown.ends.budget)
}

// No value is in a bin whose number is between those of two consecutive cells.
proof fn empty_between(shown: Histogram, cell: Cell) {
  claim every position: ends.Position {
    if number(cell - 1) < position.bin < number(cell) { shown.true_count(position.bin) == 0 }
  }

  prove every value in shown.values() {
    not number(cell - 1) < bin_number(value, shown.tally.level) < number(cell)
  } by {
    grid.same_order(cell - 1, grid.widen(value, shown.tally.level))
    grid.same_order(grid.widen(value, shown.tally.level), cell)
  }
}

proof fn counts_add_up(shown: Histogram, bins: [Bin], first: Int) {
  require every at, bin in bins { bin.count == shown.true_count(first + at) }
  claim bins.sum(bin => bin.count)
      + ends.left_out(shown.values(), shown.tally.level, first, first + bins.size)
    == shown.count

  if bins.size > 0 { counts_add_up(shown, bins[..bins.size - 1], first) }
}
