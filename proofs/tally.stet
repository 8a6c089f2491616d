part of tally

// Each entry is either for one of the bins that are numbered `from..to`, or for a value outside
// them.
pub proof fn entries_are_few(tally: Tally, from: Int, to: Int) {
  require from <= to
  claim tally.stored()
    <= to - from + tally.values.count(value => not from <= grid.bin_number(value, tally.level) < to)

  keys = tally.counts.entry_list().map(entry => entry.key)
  inside = keys.filter(bin => from <= grid.number(bin) < to)
  outside = keys.filter(bin => not from <= grid.number(bin) < to)
  prove keys.all_distinct(bin => bin)
  prove inside.all_distinct(bin => bin)
  prove every j in 0..inside.size {
    every i in 0..j { grid.number(inside[i]) != grid.number(inside[j]) }
  } by {
    grid.same_order(inside[i], inside[j])
  }

  pigeonhole_in_range(inside, grid.number, from, to)

  strays = tally.values.filter(value => not from <= grid.bin_number(value, tally.level) < to)
  stray_bins = strays.map(value => grid.widen(value, tally.level))
  prove every bin in outside { stray_bins.has(bin) } by {
    prove strays.count(value => grid.widen(value, tally.level) == bin) > 0
  }

  pigeonhole(outside, bin => bin, stray_bins)
}
