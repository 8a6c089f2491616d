// Plots the response times of two made-up servers, and then of both together. One server has a
// request that hangs for half a minute, which would squeeze everything else into a single bin.
import histogram { Histogram }
import random

const longest_bar = 40

fn measure(seed: Int, typical_ms: F64, spread_ms: F64) -> Histogram {
  var rng = random.new(seed), times = Histogram.new(max_bins: 16, max_strays: 3)
  for _ in 0..2000 {
    times.add((typical_ms + spread_ms * rng.normal()).round_to(1))
  }

  times
}

fn plot(title: Str, times: Histogram) {
  [fullest] = times.fullest_bins(1) else return
  Console.print("{title}: {times.count} values in bins of {times.width()} ms")
  for bin in times.bins() {
    range = "{bin.low} to {bin.high}"
    bar = "#".repeat((bin.count * longest_bar).ceil_div(fullest.count))
    Console.print("{range.pad_start(12)} {"{bin.count}".pad_start(5)} {bar}".trim_end())
  }

  Console.print("  strays: {times.strays()}\n")
}

fn main() {
  var near = measure(1, 20.0, 3.0)
  near.add(30_000.0)
  far = measure(2, 45.0, 7.0)
  plot("Near server", near)
  plot("Far server", far)

  near.merge(far)
  plot("Both", near)
}
