// Turns the tally's counts into the bins that are shown.

part of histogram

// Every bin of the window, even the empty ones.
fn Histogram.bins_in(self, window: Window) -> List<Bin> {
  proved require window.suits(@positions(), @tally.level, @ends.budget)
  proved require window.is_best(@positions(), @tally.level, @ends.budget)
  claim result.size == number(window.last) - number(window.first) + 1
  claim every at, bin in result { @shows(bin, number(window.first) + at) }
  claim identical(
    result.filter(bin => bin.count > 0),
    @occupied_between(window.first, window.last + 1),
  )

  proof window_can_show(self, window)
  tally = @tally.caught_up().tally()
  var bins = List<Bin>()
  for cell in window.first..window.last + 1 {
    invariant bins.size
      == if cell == window.first { 0 } else { number(cell - 1) + 1 - number(window.first) }
    invariant every at, bin in bins { @shows(bin, number(window.first) + at) }
    invariant identical(bins.filter(bin => bin.count > 0), @occupied_between(window.first, cell))

    proof empty_between(self, cell)
    proof grid.same_order(cell - 1, cell)
    proof grid.same_order(window.last, cell)
    count = tally.count_in(cell)
    prove count == @true_count(number(cell))
    bin = @bin_of(cell, count)
    prove @shows(bin, number(cell)) and identical(bin, @true_bin(cell))

    // Where bins are narrower than the gaps between F64s, most can't hold one, and have no cell.
    index = grid.distance(window.first, cell) else panic("a window is within the bin budget")
    bins.grow_to(index, Bin { low: bin.low, high: bin.low, count: 0 })
    bins.push(bin)
  }

  bins
}

// This and the two edges are inlined, so that the edges of a bin share their work.
inline fn Histogram.bin_of(self, cell: Cell, count: Int) -> Bin {
  proved require @can_show(cell)
  claim if count == @true_count(number(cell)) { @shows(result, number(cell)) }

  Bin { low: @low_edge(cell), high: @high_edge(cell), count }
}

// Any bins just below this one that have no cell start there too.
inline fn Histogram.low_edge(self, cell: Cell) -> F64 {
  proved require @can_show(cell)
  claim @starts_at(number(cell), result)
  claim every bin_at in number(cell - 1) + 1..number(cell) { @starts_at(bin_at, result) }

  proof grid.small_number(cell)
  proof grid.small_number(cell - 1)
  proof grid.same_order(cell - 1, cell)
  @axis.low_edge(cell, @tally.level)
}

inline fn Histogram.high_edge(self, cell: Cell) -> F64 {
  proved require @can_show(cell)
  claim @starts_at(number(cell) + 1, result)

  proof grid.small_number(cell)
  @axis.high_edge(cell, @tally.level)
}

// The bins that hold a value, in ascending order. It doesn't filter `bins()`, since a large budget
// allows more empty bins than memory can hold.
fn Histogram.occupied_bins(self) -> List<Bin> {
  claim identical(result, @occupied())
  claim bins_ascend(result) and every bin in result { bin.count > 0 }

  window = @ends.window_at(@tally.level) else return []
  tally = @tally.caught_up().tally()
  cells = tally.occupied().filter(cell => window.first <= cell <= window.last)
  proof window_can_show(self, window)
  proof occupied_are_listed(self, cells, window.first, window.last + 1)
  proof occupied_ascend(self, cells)
  cells.map(cell => @bin_of(cell, tally.count_in(cell)))
}
