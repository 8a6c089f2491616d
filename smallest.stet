// Keeps the few smallest of the cells that it's offered.

import ./grid { Cell }

// The cells are in ascending order, and a repeated one is kept as often as there's room for it.
pub type Smallest {
  pub readonly capacity: Int,
  pub readonly cells: List<Cell>,
  // Every cell that has been offered. Only proofs use it, and it takes no memory.
  pub readonly offered: ProofOnly<List<Cell>>,
} where capacity >= 1
  claim @cells.size == min(@offered.size, @capacity)
  claim every j in 0..@cells.size {
    every i in 0..j { @cells[i] <= @cells[j] }
  }
  claim every limit: Int {
    up_to(@cells, limit) == min(up_to(@offered, limit), @capacity)
  }

pub spec fn up_to(cells: [Cell], limit: Int) -> Int { cells.count(cell => cell <= limit) }

pub fn Smallest.new(capacity: Int) -> Smallest {
  require capacity >= 1

  claim result.capacity == capacity and result.offered.size == 0

  Smallest { capacity, cells: [], offered: proof_only([]) }
}

// Returns whether the cell was kept.
pub fn Smallest.offer(edit self, cell: Cell) -> Bool {
  claim @offered == old @offered + [cell] and @capacity == old @capacity
  claim result or @cells == old @cells

  @offered = proof_only(@offered + [cell])
  if @cells.size == @capacity {
    if cell >= @cells[@capacity - 1] { return false }
    _ = @cells.pop()
  }

  @cells.insert(@cells.partition_point(kept => kept <= cell), cell)
  true
}

// Whatever the other one has dropped is no smaller than all that it kept, so it isn't missed.
pub fn Smallest.merge(edit self, other: Smallest) {
  require other.capacity == @capacity

  claim @offered == old @offered + other.offered and @capacity == old @capacity

  @offered = proof_only(@offered + other.offered)
  @cells.extend(other.cells)
  @cells.sort()
  @cells.truncate(@capacity)
}

// The kept cell at each position is the one that would be there if all the cells were sorted.
pub proof fn has_rank(smallest: Smallest, rank: Int) {
  require 0 <= rank < smallest.cells.size
  claim up_to(smallest.offered, smallest.cells[rank] - 1) <= rank
  claim up_to(smallest.offered, smallest.cells[rank]) > rank

  cells = smallest.cells
  prove up_to(cells[rank..], cells[rank] - 1) == 0
  prove up_to(cells[..rank + 1], cells[rank]) == rank + 1
  prove up_to(cells, cells[rank] - 1) <= rank
  prove up_to(cells, cells[rank]) > rank
}

// If the cells up to this one don't fill the list, none of its repeats has been dropped.
pub proof fn keeps_repeats(smallest: Smallest, cell: Cell) {
  require up_to(smallest.offered, cell) < smallest.capacity
  claim smallest.cells.count_of(cell) == smallest.offered.count_of(cell)

  repeats_between(smallest.cells, cell)
  repeats_between(smallest.offered, cell)
}

pub proof fn repeats_between(cells: [Cell], cell: Cell) {
  claim cells.count_of(cell) == up_to(cells, cell) - up_to(cells, cell - 1)
}
