// Far enough apart that widening by a few levels combines none of them.
fn scattered(size: Size, max_strays: Size) -> LaggingTally {
  var lagging = LaggingTally.new(0, max_strays)
  for at in 0..size { lagging.add(at * 100) }
  lagging
}

fn lags(size: Size, max_strays: Size) -> Bool {
  var lagging = scattered(size, max_strays)
  lagging.widen_soon(1)
  lagging.is_behind()
}

test lags {
  32, 40 => false
  33, 40 => true
  80, 40 => true
  81, 40 => false
  33, 16 => false
}

test "a tally that lags is read at the level that it was given" {
  var lagging = scattered(50, 40)
  lagging.widen_soon(2)
  lagging.add(103)
  expect lagging.tally.level == 0
  tally = lagging.caught_up().tally()
  expect tally.level == 2 and tally.count_in(25) == 2
}

test "an add catches up once there are too many counts" {
  var lagging = scattered(80, 40)
  lagging.widen_soon(1)
  lagging.add(0)
  expect lagging.is_behind()
  lagging.add(-1)
  expect not lagging.is_behind()
}

test "a merge catches up, and so does `widen_now`" {
  var lagging = scattered(50, 40)
  lagging.widen_soon(2)
  lagging.add(103)
  if each(true, false) { lagging.merge(copy lagging, 2) } else { lagging.widen_now(2) }
  expect lagging.tally.level == 2
}
