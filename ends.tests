// These values are small, so a bin at level n simply holds 2^n of them.
fn ends_of(values: [Cell], max_bins: BinCount, max_strays: Size) -> Ends {
  var ends = Ends.new(Budget { max_bins, max_strays })
  for value in values { _ = ends.offer(value) }
  ends
}

fn level_for(values: [Cell], max_bins: BinCount, max_strays: Size) -> Level {
  ends_of(values, max_bins, max_strays).level_needed(0)
}

test level_for {
  [], 4, 0                    => 0
  [0, 3], 4, 0                => 0
  [0, 4], 4, 0                => 1
  [1, 8], 4, 0                => 2
  [0, 3, 1000], 4, 0          => 8
  [0, 3, 1000], 4, 1          => 0
  [-1000, 0, 3], 4, 1         => 0
  [-1000, 0, 3, 1000], 4, 2   => 0
  [0, 3, 1000, 1000], 4, 1    => 8
  [0, 1000, 2000, 3000], 2, 3 => 0
}

test "the window leaves out as few values as it can" {
  ends = ends_of([90, 0, 11, 12, 13, 12], 4, 3)
  window = Window { first: 11, last: 13 }
  expect ends.window_at(0) == window
  expect ends.outside(window, 0) == [0, 90]
}

test "of windows that leave out equally many, the lowest is chosen" {
  expect ends_of([21, 20, 1, 0], 4, 2).window_at(0) == Window { first: 0, last: 1 }
}

expect ends_of([], 4, 2).window_at(0) is none
