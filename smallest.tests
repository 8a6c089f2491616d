import random

type Capacity = Int where 1 <= it <= 5

test "it keeps the start of the sorted list" (capacity: Capacity, cells: List<Cell>) {
  var smallest = Smallest.new(capacity)
  for at, cell in cells {
    before = smallest.list()
    was_kept = smallest.offer(cell)
    expect smallest.list() == cells[..at + 1].sorted().first_items(capacity)
    expect was_kept == (smallest.list() != before)
  }
}

test "a merge keeps the smallest of both" (capacity: Capacity, a: List<Cell>, b: List<Cell>) {
  var first = Smallest.new(capacity), second = Smallest.new(capacity)
  for cell in a { _ = first.offer(cell) }
  for cell in b { _ = second.offer(cell) }
  first.merge(second)
  expect first.list() == (a + b).sorted().first_items(capacity)
}

test "a repeated cell takes up a place each time" {
  var smallest = Smallest.new(3)
  for cell in [7, 2, 2, 9, 2, 2] { _ = smallest.offer(cell) }
  expect smallest.list() == [2, 2, 2]
}

fn expect_start_of(smallest: Smallest, cells: [Cell]) {
  wanted = cells.sorted().first_items(smallest.capacity)
  expect smallest.list() == wanted
  expect List.filled_by(smallest.kept(), rank => smallest.at(rank)) == wanted
}

// Long enough to use both lists. The cells may repeat, and may drift up or down.
fn drifting_cells(edit rng: random.Rng) -> List<Cell> {
  (spread, drift) = (1 << rng.below(10), rng.between(-2, 1))
  List.filled_by(rng.below(200), at => at * drift + rng.below(spread))
}

test "a long list keeps the start of the sorted list too" (seed: Int) {
  var rng = random.new(seed)
  var smallest = Smallest.new(rng.between(short, 4 * short))
  cells = drifting_cells(edit rng)
  for at, cell in cells {
    before = smallest.list()
    was_kept = smallest.offer(cell)
    expect_start_of(smallest, cells[..at + 1])
    expect was_kept == (smallest.list() != before)
  }
}

test "a merge of long lists keeps the smallest of both" (seed: Int) {
  var rng = random.new(seed)
  var first = Smallest.new(rng.between(short, 4 * short)), second = Smallest.new(first.capacity)
  (a, b) = (drifting_cells(edit rng), drifting_cells(edit rng))
  for cell in a { _ = first.offer(cell) }
  for cell in b { _ = second.offer(cell) }
  first.merge(second)
  expect_start_of(first, a + b)
}
