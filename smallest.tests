type Capacity = Int where 1 <= it <= 5

test "it keeps the start of the sorted list" (capacity: Capacity, cells: List<Cell>) {
  var smallest = Smallest.new(capacity)
  for at, cell in cells {
    before = copy smallest.cells
    was_kept = smallest.offer(cell)
    expect smallest.cells == cells[..at + 1].sorted().first_items(capacity)
    expect was_kept == (smallest.cells != before)
  }
}

test "a merge keeps the smallest of both" (capacity: Capacity, a: List<Cell>, b: List<Cell>) {
  var first = Smallest.new(capacity), second = Smallest.new(capacity)
  for cell in a { _ = first.offer(cell) }
  for cell in b { _ = second.offer(cell) }
  first.merge(second)
  expect first.cells == (a + b).sorted().first_items(capacity)
}

test "a repeated cell takes up a place each time" {
  var smallest = Smallest.new(3)
  for cell in [7, 2, 2, 9, 2, 2] { _ = smallest.offer(cell) }
  expect smallest.cells == [2, 2, 2]
}
