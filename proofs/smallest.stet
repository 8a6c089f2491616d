part of smallest

// The kept cell at each index is the one that would be there if all the cells were sorted.
pub proof fn has_rank(smallest: Smallest, rank: Int) {
  require 0 <= rank < smallest.kept()
  claim up_to(smallest.offered, smallest.cells()[rank] - 1) <= rank
  claim up_to(smallest.offered, smallest.cells()[rank]) > rank

  cells = smallest.cells()
  prove up_to(cells[rank..], cells[rank] - 1) == 0
  prove up_to(cells[..rank + 1], cells[rank]) == rank + 1
}

// If the cells up to this one don't fill the list, none of its repeats has been dropped.
pub proof fn keeps_repeats(smallest: Smallest, cell: Cell) {
  require up_to(smallest.offered, cell) < smallest.capacity
  claim smallest.cells().count_of(cell) == smallest.offered.count_of(cell)

  repeats_between(smallest.cells(), cell)
}

pub proof fn repeats_between(cells: [Cell], cell: Cell) {
  claim cells.count_of(cell) == up_to(cells, cell) - up_to(cells, cell - 1)
}

// Counts the cells up to a limit that falls at this index of a sorted list.
proof fn counted_around(cells: [Cell], at: Int, limit: Int) {
  require ascends(cells), 0 <= at <= cells.size
  claim if at > 0 and cells[at - 1] <= limit { up_to(cells, limit) >= at }
  claim if at < cells.size and cells[at] > limit { up_to(cells, limit) <= at }
}

// Whether a cell could be inserted at this index of a sorted list.
spec fn belongs_at(cells: [Cell], at: Int, cell: Cell) -> Bool {
  0 <= at <= cells.size
    and (at == 0 or cells[at - 1] <= cell)
    and (at == cells.size or cell <= cells[at])
}

// A kept cell's rank is the sum of its indexes in the two lists.
proof fn split_has_rank(smallest: Smallest, in_settled: Int, in_recent: Int, cell: Cell) {
  require belongs_at(smallest.settled, in_settled, cell),
    belongs_at(smallest.recent, in_recent, cell)
  require smallest.settled.get(in_settled) == cell or smallest.recent.get(in_recent) == cell
  claim smallest.cells()[in_settled + in_recent] == cell

  counted_around(smallest.settled, in_settled, cell - 1)
  counted_around(smallest.recent, in_recent, cell - 1)
  counted_around(smallest.settled, in_settled, cell)
  counted_around(smallest.recent, in_recent, cell)
  if smallest.settled.get(in_settled) == cell {
    counted_around(smallest.settled, in_settled + 1, cell)
  } else {
    counted_around(smallest.recent, in_recent + 1, cell)
  }

  counted_around(smallest.cells(), in_settled + in_recent, cell)
  counted_around(smallest.cells(), in_settled + in_recent + 1, cell - 1)
}

proof fn start_is_counted(cells: [Cell], size: Int) {
  require ascends(cells), 0 <= size <= cells.size
  claim every limit: Int {
    up_to(cells[..size], limit) == min(up_to(cells, limit), size)
  }
}
