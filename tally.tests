fn tally_of(values: [Cell], level: Level) -> Tally {
  var tally = Tally.new(level)
  for value in values { tally.add(value) }
  tally
}

test "neighbors combine in pairs on both sides of zero" {
  var tally = tally_of([-3, -2, -1, 0, 1, 1, 2], 0)
  tally.widen_to(1)
  expect [-2, -1, 0, 1, 2].map(bin => tally.count_in(bin)) == [1, 2, 3, 1, 0]
}

test "widening late gives the same counts as starting wide" (values: [Cell], a: Level, b: Level) {
  var tally = tally_of(values, min(a, b))
  tally.widen_to(max(a, b))
  expect tally.counts == tally_of(values, max(a, b)).counts
}
