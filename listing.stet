// Turns the tally's counts into the bins that are shown.

part of histogram

// Every bin of the window, even the empty ones.
fn Histogram.bins_in(self, window: Window) -> List<Bin> {
  proved require window.suits(@positions(), @tally.level, @ends.budget)
  proved require window.is_best(@positions(), @tally.level, @ends.budget)
  claim @lists(result, window.first, window.last + 1)

  tally = @tally.caught_up().tally()
  var bins = List<Bin>()
  for cell in window.first..window.last + 1 {
    invariant @lists(bins, window.first, cell)

    proof cell_is_in_reach(self, window, cell)
    spec before = bins
    bin = @bin_of(cell, tally.count_in(cell))

    // Where bins are narrower than the gaps between F64s, most can't hold one, and have no cell.
    index = grid.distance(window.first, cell) else panic("a window is within the bin budget")
    bins.grow_to(index, Bin { low: bin.low, high: bin.low, count: 0 })
    bins.push(bin)
    proof one_more_is_listed(self, before, bins, window.first, cell, bin)
  }

  bins
}

// This and the two edges are inlined, so that the edges of a bin share their work.
inline fn Histogram.bin_of(self, cell: Cell, count: Int) -> Bin {
  proved require @can_show(cell)
  claim if count == @true_count(number(cell)) { @shows(result, number(cell)) }

  Bin { low: @low_edge(cell), high: @high_edge(cell), count }
}

// Any bins just below this one that have no cell start there too.
inline fn Histogram.low_edge(self, cell: Cell) -> F64 {
  proved require @can_show(cell)
  claim @starts_at(number(cell), result)
  claim every bin_at in number(cell - 1) + 1..number(cell) { @starts_at(bin_at, result) }

  proof grid.small_number(cell)
  proof grid.same_order(cell - 1, cell)
  @axis.low_edge(cell, @tally.level)
}

inline fn Histogram.high_edge(self, cell: Cell) -> F64 {
  proved require @can_show(cell)
  claim @starts_at(number(cell) + 1, result)

  proof grid.small_number(cell)
  @axis.high_edge(cell, @tally.level)
}

// The bins that hold a value, in ascending order. It doesn't filter `bins()`, since a large budget
// allows more empty bins than memory can hold.
fn Histogram.occupied_bins(self) -> List<Bin> {
  claim identical(result, @occupied())
  claim bins_ascend(result) and every bin in result { bin.count > 0 }

  window = @ends.window_at(@tally.level) else return []
  tally = @tally.caught_up().tally()
  cells = tally.occupied().filter(cell => window.first <= cell <= window.last)
  proof window_can_show(self, window)
  proof occupied_are_listed(self, cells, window.first, window.last + 1)
  proof occupied_ascend(self, cells)
  cells.map(cell => @bin_of(cell, tally.count_in(cell)))
}
