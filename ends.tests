import random

// These values are small, so a bin at level n simply holds 2^n of them.
fn ends_of(values: [Cell], max_bins: BinCount, max_strays: Size) -> Ends {
  var ends = Ends.new(Budget { max_bins, max_strays })
  for value in values { _ = ends.offer(value) }
  ends
}

fn level_for(values: [Cell], max_bins: BinCount, max_strays: Size) -> Level {
  var ends = ends_of(values, max_bins, max_strays)
  ends.refit(0)
}

test level_for {
  [], 4, 0                    => 0
  [0, 3], 4, 0                => 0
  [0, 4], 4, 0                => 1
  [1, 8], 4, 0                => 2
  [0, 3, 1000], 4, 0          => 8
  [0, 3, 1000], 4, 1          => 0
  [-1000, 0, 3], 4, 1         => 0
  [-1000, 0, 3, 1000], 4, 2   => 0
  [0, 3, 1000, 1000], 4, 1    => 8
  [0, 1000, 2000, 3000], 2, 3 => 0
}

// Tries every run of bins that starts at a value's bin.
fn plainly_fits(values: [Cell], level: Level, budget: Budget) -> Bool {
  values.is_empty() or values.any(low => {
    left_out = values.count(value => not 0 <= (value >> level) - (low >> level) < budget.max_bins)
    left_out <= budget.max_strays
  })
}

test "the level is the first that fits, whichever split was last found" (seed: Int) {
  var rng = random.new(seed)
  spread = 1 << rng.between(2, 12)
  values: List<Cell> = List.filled_by(rng.below(100), _ => rng.below(spread))
  var ends = ends_of(values, rng.between(2, 20), rng.below(60))
  ends.last_below = rng.below(70)
  level = ends.refit(0)
  expect plainly_fits(values, level, ends.budget)
  expect level == 0 or not plainly_fits(values, level - 1, ends.budget)
  expect ends.refit(level) == level
}

test "the window leaves out as few values as it can" {
  expect ends_of([90, 0, 11, 12, 13, 12], 4, 3).window_at(0) == Window { first: 11, last: 13 }
}

test "of windows that leave out equally many, the lowest is chosen" {
  expect ends_of([21, 20, 1, 0], 4, 2).window_at(0) == Window { first: 0, last: 1 }
}

expect ends_of([], 4, 2).window_at(0) is none
