// Runs a million values through histograms that have large side lists, against the clock.

import histogram { Bin, BinCount, Histogram }
import random

// Each stream takes about a second at most, which leaves room for a slow or busy machine.
const time_allowed = 10s

type Broken { why: Text }

Broken is Shown {
  fn text(self) -> Text { @why }
}

fn check(title: Str, holds: Bool) {
  if not holds { fail Broken { why: "{title}: the histogram is wrong" } }
}

// Gives up as soon as the time is spent, so that a slow histogram doesn't hold the test for
// minutes.
fn fill(title: Str, edit histogram: Histogram, values: [F64]) {
  deadline = Clock.monotonic() + time_allowed
  for some_values in values.chunks(1000) {
    for value in some_values {
      histogram.add(value)

      // Adding mustn't get quicker by putting its work off until the histogram is read.
      check(title, histogram.width() > 0.0)
    }

    if Clock.monotonic() > deadline {
      fail Broken { why: "{title}: only {histogram.count} values were added in {time_allowed}" }
    }
  }
}

fn even_bins(bins: Size, width: Int) -> List<Bin> {
  List.filled_by(bins, at => Bin {
    low: F64(at * width),
    high: F64((at + 1) * width),
    count: width,
  })
}

fn repeated_error_code(max_strays: Size) {
  title = "a repeated error code, with room for {max_strays}"
  round = List.filled_by(80, at => F64(180 + at) / 10.0) + List.filled(4, -9999.0)
  var degrees = Histogram.with_step(0.1, 64, max_strays)
  fill(title, edit degrees, round.repeat(12_000))
  bins = degrees.bins()
  check(title, degrees.count == 1_008_000 and degrees.width() == 0.2)
  check(title, bins.size == 40 and bins.all(bin => bin.count == 24_000))
  check(title, bins[0].low == 17.95 and bins[39].high == 25.95)
  check(title, degrees.strays() == List.filled(48_000, -9999.0))
}

fn whole_numbers(title: Str, number_at: fn(Int) -> Int) {
  var numbers = Histogram.new(64, 100_000, 1.0)
  fill(title, edit numbers, List.filled_by(1_000_000, at => F64(number_at(at))))
  last = Bin { low: 999_424.0, high: 1_015_808.0, count: 576 }
  check(title, numbers.width() == 16_384.0 and numbers.strays().is_empty())
  check(title, numbers.bins() == even_bins(61, 16_384) + [last])
}

fn merged_and_resized() {
  title = "evens and odds"
  var numbers = Histogram.new(64, 100_000, 1.0), odds = Histogram.new(64, 100_000, 1.0)
  fill(title, edit numbers, List.filled_by(300_000, at => F64(2 * at)))
  fill(title, edit odds, List.filled_by(300_000, at => F64(2 * at + 1)))
  numbers.merge(odds)
  strays = List.filled_by(75_712, at => F64(524_288 + at))
  check(title, numbers.count == 600_000 and numbers.width() == 8192.0)
  check(title, numbers.bins() == even_bins(64, 8192) and numbers.strays() == strays)

  numbers.set_max_bins(32)
  check(title, numbers.bins() == even_bins(32, 16_384) and numbers.strays() == strays)
}

type Shape = even | normal | few_kinds | error_codes | every_scale
type Order = shuffled | ascending | descending | outward | inward | ten_sweeps

table Settings        | max_bins: BinCount | max_strays: Size | has_step: Bool {
  few_bins            | 64                 | 100_000          | false
  few_bins_with_step  | 64                 | 100_000          | true
  many_bins           | 100_000            | 100_000          | false
  many_bins_with_step | 100_000            | 100_000          | true
  shorter_list        | 2                  | 10_000           | false
}

// With `every_scale`, the bins widen up to two thousand times while the side list is full.
fn Shape.value(self, at: Int, has_step: Bool, edit rng: random.Rng) -> F64 {
  match self {
    :even => F64(at)
    :normal => rng.normal() * 1000.0
    :few_kinds => F64(rng.below(30) * 1000)
    :error_codes => if rng.chance(0.09) { -999_999.0 } else { rng.normal() }
    :every_scale =>
      rng.normal().ldexp(if has_step { rng.below(40) } else { rng.below(2000) - 1000 })
  }
}

fn Order.arrange(self, sorted: [F64], edit rng: random.Rng) -> List<F64> {
  size = sorted.size
  match self {
    :shuffled => rng.sample(sorted, size)
    :ascending => copy sorted
    :descending => sorted.reversed()
    :outward => from_both_ends(sorted).reversed()
    :inward => from_both_ends(sorted)
    :ten_sweeps => List.filled_by(size, at => sorted[at * 10 % size + at * 10 / size])
  }
}

fn from_both_ends(values: [F64]) -> List<F64> {
  last = values.size - 1
  List.filled_by(values.size, at => values[if at % 2 == 0 { at / 2 } else { last - at / 2 }])
}

fn any_stream(shape: Shape, order: Order, settings: Settings) {
  title = "{shape.name} values, {order.name}, {settings.name}"
  var rng = random.new(1)
  sorted = List.filled_by(1_000_000, at => shape.value(at, settings.has_step, edit rng)).sorted()
  var histogram = if settings.has_step {
    Histogram.with_step(0.1, settings.max_bins, settings.max_strays)
  } else {
    Histogram.new(settings.max_bins, settings.max_strays)
  }

  started = Clock.monotonic()
  fill(title, edit histogram, order.arrange(sorted, edit rng))
  (bins, strays, fullest) = (histogram.bins(), histogram.strays(), histogram.fullest_bins())
  spent = Clock.monotonic() - started
  Console.print("{title}: {spent.ms()} ms")
  if spent > time_allowed {
    fail Broken { why: "{title}: adding and reading took {spent}" }
  }

  (first, last) = (bins[0], bins[bins.size - 1])
  check(title, bins.size <= settings.max_bins and strays.size <= settings.max_strays)
  check(title, strays == sorted.filter(value => not first.low <= value < last.high))
  check(title, fullest[0].count == bins.map(bin => bin.count).max())
  for bin in bins {
    start = sorted.partition_point(value => value < bin.low)
    check(title, bin.count == sorted.partition_point(value => value < bin.high) - start)
  }
}

// With `--all`, it tries every mix of shape, order and settings, and otherwise every pair of them.
fn main() {
  tries_all = Env.args().any(arg => arg == "--all")
  for shape in Shape.all {
    for order in Order.all {
      for settings in Settings.all {
        has_turn = (Int(shape) + Int(order)) % Settings.all.size == Int(settings)
        if tries_all or has_turn { any_stream(shape, order, settings) }
      }
    }
  }

  repeated_error_code(50_000)
  repeated_error_code(100_000)
  whole_numbers("ascending", at => at)
  whole_numbers("descending", at => 999_999 - at)
  whole_numbers("shuffled", at => 618_033 * at % 1_000_000)
  merged_and_resized()
}
