part of smallest

// The kept cell at each position is the one that would be there if all the cells were sorted.
pub proof fn has_rank(smallest: Smallest, rank: Int) {
  require 0 <= rank < smallest.kept()
  claim up_to(smallest.offered, smallest.cells()[rank] - 1) <= rank
  claim up_to(smallest.offered, smallest.cells()[rank]) > rank

  cells = smallest.cells()
  prove up_to(cells[rank..], cells[rank] - 1) == 0
  prove up_to(cells[..rank + 1], cells[rank]) == rank + 1
}

// If the cells up to this one don't fill the list, none of its repeats has been dropped.
pub proof fn keeps_repeats(smallest: Smallest, cell: Cell) {
  require up_to(smallest.offered, cell) < smallest.capacity
  claim smallest.cells().count_of(cell) == smallest.offered.count_of(cell)

  repeats_between(smallest.cells(), cell)
}

pub proof fn repeats_between(cells: [Cell], cell: Cell) {
  claim cells.count_of(cell) == up_to(cells, cell) - up_to(cells, cell - 1)
}
