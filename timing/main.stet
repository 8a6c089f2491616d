// Runs a million values through histograms that have large side lists, against the clock.

import histogram { Bin, Histogram }

// Each stream takes about a second at most, which leaves room for a slow or busy machine.
const time_allowed = 10s

type Broken { why: Text }

Broken is Shown {
  fn text(self) -> Text { @why }
}

fn check(title: Str, holds: Bool) {
  if not holds { fail Broken { why: "{title}: the histogram is wrong" } }
}

// Gives up as soon as the time is spent, so that a slow histogram doesn't hold the test for
// minutes.
fn fill(title: Str, edit histogram: Histogram, values: [F64]) {
  deadline = Clock.monotonic() + time_allowed
  for some_values in values.chunks(1000) {
    for value in some_values { histogram.add(value) }
    if Clock.monotonic() > deadline {
      fail Broken { why: "{title}: only {histogram.count} values were added in {time_allowed}" }
    }
  }
}

fn even_bins(bins: Size, width: Int) -> List<Bin> {
  List.filled_by(bins, at => Bin {
    low: F64(at * width),
    high: F64((at + 1) * width),
    count: width,
  })
}

fn repeated_error_code(max_strays: Size) {
  title = "a repeated error code, with room for {max_strays}"
  round = List.filled_by(80, at => F64(180 + at) / 10.0) + List.filled(4, -9999.0)
  var degrees = Histogram.with_step(0.1, 64, max_strays)
  fill(title, edit degrees, round.repeat(12_000))
  bins = degrees.bins()
  check(title, degrees.count == 1_008_000 and degrees.width() == 0.2)
  check(title, bins.size == 40 and bins.all(bin => bin.count == 24_000))
  check(title, bins[0].low == 17.95 and bins[39].high == 25.95)
  check(title, degrees.strays() == List.filled(48_000, -9999.0))
}

fn whole_numbers(title: Str, number_at: fn(Int) -> Int) {
  var numbers = Histogram.new(64, 100_000, 1.0)
  fill(title, edit numbers, List.filled_by(1_000_000, at => F64(number_at(at))))
  last = Bin { low: 999_424.0, high: 1_015_808.0, count: 576 }
  check(title, numbers.width() == 16_384.0 and numbers.strays().is_empty())
  check(title, numbers.bins() == even_bins(61, 16_384) + [last])
}

fn merged_and_resized() {
  title = "evens and odds"
  var numbers = Histogram.new(64, 100_000, 1.0), odds = Histogram.new(64, 100_000, 1.0)
  fill(title, edit numbers, List.filled_by(300_000, at => F64(2 * at)))
  fill(title, edit odds, List.filled_by(300_000, at => F64(2 * at + 1)))
  numbers.merge(odds)
  strays = List.filled_by(75_712, at => F64(524_288 + at))
  check(title, numbers.count == 600_000 and numbers.width() == 8192.0)
  check(title, numbers.bins() == even_bins(64, 8192) and numbers.strays() == strays)

  numbers.set_max_bins(32)
  check(title, numbers.bins() == even_bins(32, 16_384) and numbers.strays() == strays)
}

fn main() {
  repeated_error_code(50_000)
  repeated_error_code(100_000)
  whole_numbers("ascending", at => at)
  whole_numbers("descending", at => 999_999 - at)
  whole_numbers("shuffled", at => 618_033 * at % 1_000_000)
  merged_and_resized()
}
