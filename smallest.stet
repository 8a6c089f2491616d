// Keeps the smallest of the cells that it's offered.
//
// Inserting into one long sorted list would move most of it each time. So new cells go in a second,
// short one, which is merged into the first only now and then. That's a sort, which finds the
// two runs and takes time in proportion to their length.

import ./grid { Cell, ascends }

part proofs/smallest

// A list that's shorter than this is quick to insert into.
const short = 32

// A repeated cell is kept as often as there's room for it.
pub type Smallest {
  pub readonly capacity: Int,
  settled: List<Cell>,
  recent: List<Cell>,
  // Only a cell that's below this is kept. Most aren't, so it's worked out in advance.
  cutoff: Int,
  // Every cell that has been offered. Only proofs use it, and it takes no memory.
  pub readonly offered: ProofOnly<List<Cell>>,
} where capacity >= 1
  claim @settled.size + @recent.size == min(@offered.size, @capacity)
  claim ascends(@settled) and ascends(@recent)
  claim @cutoff == cutoff_for(@settled, @recent, @capacity)
  claim every limit: Int {
    up_to(@settled, limit) + up_to(@recent, limit) == min(up_to(@offered, limit), @capacity)
  }

pub spec fn up_to(cells: [Cell], limit: Int) -> Int { cells.count(cell => cell <= limit) }

// The cells that it keeps, in ascending order. Code that runs gets them from `list_cells`.
pub spec fn Smallest.cells(self) -> [Cell] {
  claim result.size == @kept() and ascends(result)
  claim every limit: Int {
    up_to(result, limit) == min(up_to(@offered, limit), @capacity)
  }

  merged(@settled, @recent)
}

spec fn merged(a: [Cell], b: [Cell]) -> [Cell] {
  opaque

  decreases a.size + b.size
  claim result.size == a.size + b.size and is_permutation(result, a + b)
  claim every limit: Int { up_to(result, limit) == up_to(a, limit) + up_to(b, limit) }
  claim every cell in result { a.has(cell) or b.has(cell) }
  claim if ascends(a) and ascends(b) { ascends(result) }

  ours = a.last() else return b
  theirs = b.last() else return a
  if ours >= theirs {
    merged(a[..a.size - 1], b) + [ours]
  } else {
    merged(a, b[..b.size - 1]) + [theirs]
  }
}

pub fn Smallest.new(capacity: Int) -> Smallest {
  require capacity >= 1

  claim result.capacity == capacity and result.offered.size == 0

  Smallest { capacity, settled: [], recent: [], cutoff: Int.max_value(), offered: proof_only([]) }
}

// How many cells it keeps.
pub fn Smallest.kept(self) -> Int { @settled.size + @recent.size }

// The cell that has `rank` others before it.
pub fn Smallest.at(self, rank: Int) -> Cell {
  require 0 <= rank < @kept()

  claim result == @cells()[rank]

  if @recent.is_empty() { return @settled[rank] }

  // The cells before it are the first few of each list, and it's the lesser of the two that follow.
  in_recent = min(rank, @recent.size).partition_point(before => {
    rival = rank - 1 - before
    rival >= @settled.size or @recent[before] < @settled[rival]
  })

  in_settled = rank - in_recent
  is_recent = in_settled == @settled.size
    or (in_recent < @recent.size and @recent[in_recent] < @settled[in_settled])
  cell = if is_recent { @recent[in_recent] } else { @settled[in_settled] }
  proof split_has_rank(self, in_settled, in_recent, cell)
  cell
}

pub fn Smallest.list_cells(self) -> List<Cell> {
  claim result == @cells()

  var cells = @settled + @recent
  cells.sort()
  cells
}

// Returns whether the cell was kept. Most aren't, and a call would cost more than finding that out.
pub inline fn Smallest.offer(edit self, cell: Cell) -> Bool {
  claim @offered == old @offered + [cell] and @capacity == old @capacity
  claim result or @cells() == old @cells()

  @offered = proof_only(@offered + [cell])
  if cell >= @cutoff { return false }

  if @settled.size + @recent.size == @capacity {
    _ = if last_of(@settled) == @cutoff { @settled.pop() } else { @recent.pop() }
  }

  insert(edit @settled, edit @recent, cell)
  @cutoff = cutoff_for(@settled, @recent, @capacity)
  true
}

fn cutoff_for(settled: [Cell], recent: [Cell], capacity: Int) -> Int {
  if settled.size + recent.size < capacity { return Int.max_value() }
  max(last_of(settled), last_of(recent))
}

fn insert(edit settled: List<Cell>, edit recent: List<Cell>, cell: Cell) {
  claim if ascends(old settled) and ascends(old recent) { ascends(settled) and ascends(recent) }
  claim settled.size + recent.size == old settled.size + old recent.size + 1
  claim every limit: Int {
    up_to(settled, limit) + up_to(recent, limit)
      == up_to(old settled, limit) + up_to(old recent, limit) + Int(cell <= limit)
  }

  if settled.size < short {
    settled.insert(settled.partition_point(kept => kept <= cell), cell)
    return
  }

  // At a few times the square root, a merge costs about as much as the inserts since the last one.
  recent.insert(recent.partition_point(kept => kept <= cell), cell)
  if recent.size > 4 * settled.size.isqrt() {
    settled.extend(recent)
    settled.sort()
    recent.clear()
  }
}

// Whatever the other one has dropped is no smaller than all that it kept, so it isn't missed.
pub fn Smallest.merge(edit self, other: Smallest) {
  require other.capacity == @capacity

  claim @offered == old @offered + other.offered and @capacity == old @capacity

  @offered = proof_only(@offered + other.offered)
  if @recent.size + other.recent.size > 0 {
    @settled.extend(@recent + other.recent)
    @recent.clear()
  }

  @settled.extend(other.settled)

  // Without these steps, the search for a proof is too long for some callers' builds.
  prove every limit: Int {
    up_to(@settled, limit)
      == min(up_to(old @offered, limit), @capacity) + min(up_to(other.offered, limit), @capacity)
  }

  @settled.sort()
  proof start_is_counted(@settled, min(@settled.size, @capacity))
  @settled.truncate(@capacity)
  @cutoff = cutoff_for(@settled, @recent, @capacity)
}

// An empty list's is below every cell.
fn last_of(cells: [Cell]) -> Int {
  if cells.last() is some(last) { last } else { Int.min_value() }
}
