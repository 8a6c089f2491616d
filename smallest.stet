// Keeps the few smallest of the cells that it's offered.

import ./grid { Cell }

part proofs/smallest

// The cells are in ascending order, and a repeated one is kept as often as there's room for it.
pub type Smallest {
  pub readonly capacity: Int,
  pub readonly cells: List<Cell>,
  // Every cell that has been offered. Only proofs use it, and it takes no memory.
  pub readonly offered: ProofOnly<List<Cell>>,
} where capacity >= 1
  claim @cells.size == min(@offered.size, @capacity)
  claim every j in 0..@cells.size {
    every i in 0..j { @cells[i] <= @cells[j] }
  }
  claim every limit: Int {
    up_to(@cells, limit) == min(up_to(@offered, limit), @capacity)
  }

pub spec fn up_to(cells: [Cell], limit: Int) -> Int { cells.count(cell => cell <= limit) }

pub fn Smallest.new(capacity: Int) -> Smallest {
  require capacity >= 1

  claim result.capacity == capacity and result.offered.size == 0

  Smallest { capacity, cells: [], offered: proof_only([]) }
}

// Returns whether the cell was kept.
pub fn Smallest.offer(edit self, cell: Cell) -> Bool {
  claim @offered == old @offered + [cell] and @capacity == old @capacity
  claim result or @cells == old @cells

  @offered = proof_only(@offered + [cell])
  if @cells.size == @capacity {
    if cell >= @cells[@capacity - 1] { return false }
    _ = @cells.pop()
  }

  @cells.insert(@cells.partition_point(kept => kept <= cell), cell)
  true
}

// Whatever the other one has dropped is no smaller than all that it kept, so it isn't missed.
pub fn Smallest.merge(edit self, other: Smallest) {
  require other.capacity == @capacity

  claim @offered == old @offered + other.offered and @capacity == old @capacity

  @offered = proof_only(@offered + other.offered)
  @cells.extend(other.cells)
  @cells.sort()
  @cells.truncate(@capacity)
}
