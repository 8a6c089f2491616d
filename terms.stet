// The terms that a histogram's claims are written in. None of this runs.

part of histogram

// Every value that has been accepted, which only proofs can see.
spec fn Histogram.values(self) -> [Cell] { @axis.values_at(@positions()) }

// Where each of those values is on the grid.
spec fn Histogram.positions(self) -> [Cell] { @ends.values() }

spec fn Histogram.scale(self) -> Scale? { @axis.scale() }

// Whether there's a step, and this finite value is beyond the number that typing 10^15 steps gives.
spec fn is_out_of_range(scale: Scale?, value: F64) -> Bool {
  scale is some(known) and grid.cell_of(value) is some(cell) and not known.has_in_range(cell)
}

spec fn is_accepted(scale: Scale?, value: F64) -> Bool {
  value.is_finite() and not is_out_of_range(scale, value)
}

// How many values are in the bin that has this number.
spec fn Histogram.true_count(self, bin: Int) -> Int {
  ends.count_in(@positions(), @tally.level, bin)
}

// Whether `bin` has the count and the edges of the grid's bin that has this number.
spec fn Histogram.shows(self, bin: Bin, bin_at: Int) -> Bool {
  bin.count == @true_count(bin_at)
    and @starts_at(bin_at, bin.low)
    and @starts_at(bin_at + 1, bin.high)
}

// Whether `edge` is the low edge of the bin that has this number. With a step, that's half a step
// below the bin's lowest reading.
spec fn Histogram.starts_at(self, bin_at: Int, edge: F64) -> Bool {
  start = bin_at * (1 << @tally.level)
  if @scale() is some(scale) {
    is_typed(edge, (2 * start - 1) * scale.millionths)
  } else {
    is_edge(edge, start)
  }
}

// Whether a bin has edges to show. With a step, one that's far out of range doesn't.
spec fn Histogram.can_show(self, bin_at: Int) -> Bool {
  @scale() is none or readings.has_bin(bin_at, @tally.level)
}

// Whether `bins` is every bin from that of the cell `from` to that of the last cell before `to`.
spec fn Histogram.lists(self, bins: [Bin], from: Int, to: Int) -> Bool {
  bins.size == (if to == from { 0 } else { number(to - 1) + 1 - number(from) })
    and every at, bin in bins { @shows(bin, number(from) + at) }
    and identical(bins.filter(bin => bin.count > 0), @occupied_between(from, to))
}

// The bins of the cells `from..to` that hold a value, found by looking at every one of them.
spec fn Histogram.occupied_between(self, from: Int, to: Int) -> [Bin] {
  decreases to - from

  if to <= from { return [] }
  cell = Cell.of(to - 1) else return []
  proof occupied_can_show(self, cell)
  @occupied_between(from, to - 1)
    + if @true_count(number(cell)) > 0 { [@true_bin(cell)] } else { [] }
}

spec fn Histogram.true_bin(self, cell: Cell) -> Bin {
  require @can_show(cell)

  @bin_of(cell, @true_count(number(cell)))
}

// The histogram's bins, without the empty ones.
spec fn Histogram.occupied(self) -> [Bin] {
  window = @ends.window_at(@tally.level) else return []
  @occupied_between(window.first, window.last + 1)
}

// Whether each bin that holds a value starts below all of the later bins.
spec fn bins_ascend(bins: [Bin]) -> Bool {
  every j in 0..bins.size {
    every i in 0..j { bins[i].count <= 0 or bins[i].low < bins[j].low }
  }
}
