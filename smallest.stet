// Keeps the few smallest of the cells that it's offered.

import ./grid { Cell }

// The cells are in ascending order, and a repeated one is kept as often as there's room for it.
pub type Smallest { pub readonly capacity: Int, pub readonly cells: List<Cell> } where capacity >= 1

pub fn Smallest.new(capacity: Int) -> Smallest {
  require capacity >= 1

  Smallest { capacity, cells: [] }
}

// Returns whether the cell was kept.
pub fn Smallest.offer(edit self, cell: Cell) -> Bool {
  if @cells.size == @capacity {
    if cell >= @cells[@capacity - 1] { return false }
    _ = @cells.pop()
  }

  @cells.insert(@cells.partition_point(kept => kept <= cell), cell)
  true
}

// Whatever the other one has dropped is no smaller than all that it kept, so it isn't missed.
pub fn Smallest.merge(edit self, other: Smallest) {
  require other.capacity == @capacity

  @cells.extend(other.cells)
  @cells.sort()
  @cells.truncate(@capacity)
}
