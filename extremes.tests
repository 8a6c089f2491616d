fn outside_of(values: [F64], max_strays: Size, low: F64, high: F64) -> List<F64> {
  var extremes = Extremes.new(max_strays)
  for value in values {
    _ = extremes.offer(grid.cell_of(value) else panic("not finite"))
  }

  extremes.outside(low, high).map(value_of)
}

expect outside_of([90.0, 0.0, 11.0, 12.0, 13.0, 12.0], 3, 11.0, 14.0) == [0.0, 90.0]

test "a value on the low edge is inside, and one on the high edge is outside" {
  expect outside_of([2.0, 1.0, 2.0], 2, 1.0, 2.0) == [2.0, 2.0]
}

test "nothing is outside infinite edges" {
  values = [F64.max_value(), -F64.max_value()]
  expect outside_of(values, 2, -F64.infinity(), F64.infinity()).is_empty()
}
