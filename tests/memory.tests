// Checks the bytes that a histogram takes. The proofs only count the entries in its tally and its
// ends, so they'd miss a new field that grew.

import histogram { Histogram }
import random
import sim

type Stream = scattered | rising | falling | ever_wider

fn Stream.value(self, at: Int, edit rng: random.Rng) -> F64 {
  match self {
    :scattered => rng.normal()
    :rising => F64(at)
    :falling => -F64(at)
    :ever_wider => rng.normal().ldexp(at / 50 - 1000)
  }
}

// The default budgets allow 72 counts and 18 values, which is 1,296 bytes before any spare room.
const most_bytes = 8192

// A copy has to allocate all that the histogram holds.
fn bytes_held(histogram: Histogram) -> Int {
  var copies = List<Histogram>()
  copies.reserve(1)
  sim.bytes_allocated(() => copies.push(copy histogram))
}

test "a histogram stays small through a long stream" {
  stream = each(Stream.all)
  var rng = random.new(1), histogram = Histogram.new()
  for at in 0..100_000 {
    histogram.add(stream.value(at, edit rng))
    if at % 1000 == 0 { expect 0 < bytes_held(histogram) <= most_bytes }
  }
}

test "a histogram stays small through many merges" {
  stream = each(Stream.all)
  var rng = random.new(2), total = Histogram.new()
  for batch in 0..1000 {
    var part = Histogram.new()
    for at in batch * 20..(batch + 1) * 20 { part.add(stream.value(at, edit rng)) }
    total.merge(part)
    expect 0 < bytes_held(total) <= most_bytes
  }
}

test "adding values that the bins already hold allocates nothing" {
  var histogram = Histogram.new()
  for at in 0..1000 { histogram.add(F64(at)) }
  expect sim.bytes_allocated(() => for at in 0..100_000 { histogram.add(F64(at % 1000)) }) == 0
}

test "the fullest of two far-apart bins is found without listing the empty ones between them" {
  var histogram = Histogram.new(max_bins: 1_000_000, max_strays: 0)
  for value in [1.0, 2.0, 2.0] { histogram.add(value) }
  expect histogram.fullest_bins().map(bin => (bin.low, bin.count)) == [(2.0, 2)]
  expect sim.bytes_allocated(() => { _ = histogram.fullest_bins() }) <= most_bytes
}
