import random

type ShortCapacity = Int where 1 <= it <= 5

fn smallest_of(cells: [Cell], capacity: Int) -> Smallest {
  var smallest = Smallest.new(capacity)
  for cell in cells { _ = smallest.offer(cell) }
  smallest
}

fn expect_start_of(smallest: Smallest, cells: [Cell]) {
  wanted = cells.sorted().first_items(smallest.capacity)
  expect smallest.list_cells() == wanted
  expect List.filled_by(smallest.kept(), rank => smallest.at(rank)) == wanted
}

// Generated inputs have odd cells, but are too small to use both lists. So the tests also try a
// long capacity, with cells that may repeat, and may drift up or down.
fn long_capacity(edit rng: random.Rng) -> Int { rng.between(short, 4 * short) }

fn drifting_cells(edit rng: random.Rng) -> List<Cell> {
  (spread, drift) = (1 << rng.below(10), rng.between(-2, 1))
  List.filled_by(rng.below(200), at => at * drift + rng.below(spread))
}

test "it keeps the start of the sorted list" (few: ShortCapacity, drawn: List<Cell>, seed: Int) {
  var rng = random.new(seed)
  (capacity, cells) =
    each<(Int, List<Cell>)>((few, drawn), (long_capacity(edit rng), drifting_cells(edit rng)))
  var smallest = Smallest.new(capacity)
  for at, cell in cells {
    before = smallest.list_cells()
    was_kept = smallest.offer(cell)
    expect_start_of(smallest, cells[..at + 1])
    expect was_kept == (smallest.list_cells() != before)
  }
}

test "a merge keeps the smallest of both" (
  few: ShortCapacity,
  drawn_a: List<Cell>,
  drawn_b: List<Cell>,
  seed: Int,
) {
  var rng = random.new(seed)
  (capacity, a, b) = each<(Int, List<Cell>, List<Cell>)>(
    (few, drawn_a, drawn_b),
    (long_capacity(edit rng), drifting_cells(edit rng), drifting_cells(edit rng)),
  )
  var merged = smallest_of(a, capacity)
  merged.merge(smallest_of(b, capacity))
  expect_start_of(merged, a + b)
}

test "a repeated cell takes up a place each time" {
  expect smallest_of([7, 2, 2, 9, 2, 2], 3).list_cells() == [2, 2, 2]
}
