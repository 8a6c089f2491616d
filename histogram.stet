// An equal-width histogram that needs no range in advance. It widens its bins as values arrive, and
// keeps a few far-off values in a side list, so that they don't flatten the picture.
//
//     var times = Histogram.new(max_bins: 4, max_strays: 1)
//     for time in [9000.0, 10.5, 11.0, 11.5, 13.5] { times.add(time) }
//     expect times.bins().map(bin => bin.count) == [1, 2, 0, 1]
//     expect times.strays() == [9000.0]

pub module

// A panic partway through a change would cost the caller its counts. This covers the whole package,
// so only the public calls say `never panics` as well, for their callers to read.
must not panic

import ./axis { Axis, Start, position_on }
import ./ends { Budget, Ends, Window, fits }
import ./extremes { is_outside }
import ./grid { Cell, Level, bin_number, is_edge, number, units, value_of }
import ./lagging { LaggingTally }
import ./readings { Scale, is_typed }

part laws, listing, ranking, terms, proofs/histogram

// At least two bins are needed, since no bin holds both negative and positive values.
pub type BinCount = ends.BinCount

// A power of two, such as 0.25, 1.0 or 16.0. Dividing by any other width could round a value into
// the wrong bin.
pub type Width = F64 where grid.level_of(it) is not none, "must be a power of two"

// The distance between an instrument's readings, such as 0.1, 0.254 or 15.0.
pub type Step = F64
  where readings.millionths_of(it) is not none,
    "must be a decimal of at most six places, from 0.000001 to 1,000,000"

// The least positive F64. Starting from it suits values of any scale.
pub const narrowest_width: F64 = F64.from_bits(1)

// `count` of the values were at least `low` and less than `high`.
pub data Bin { low: F64, high: F64, count: Int }

// The lowest and highest reading that a bin covers.
pub data Readings { lowest: F64, highest: F64 }

pub type Problem =
  | not_finite
  | too_many_values
  | different_settings
  | out_of_range
  | already_widened

// The tally counts every value, even the strays. Which values those are is only decided when the
// histogram is read, so nothing has to move between the bins and the side list. Its level is that
// of the bins that are shown.
//
// The axis gives each value a position on the grid, and the tally and the ends only see that.
pub type Histogram {
  // How many values have been accepted.
  pub readonly count: Int,
  axis: Axis,
  tally: LaggingTally,
  ends: Ends,
}
  claim @count == @ends.values().size and @tally.values() == @ends.values()
  claim @tally.max_strays == @ends.budget.max_strays and @axis.agrees_with(@ends.extremes)

  // The bins are wide enough, and they've only widened as far as they had to.
  claim @tally.level >= @axis.start_level and fits(@ends.values(), @tally.level, @ends.budget)
  claim @tally.level == @axis.start_level
    or not fits(@ends.values(), @tally.level - 1, @ends.budget)

// For whole numbers, pass a `start_width` of 1.0, or there may be empty bins between them.
pub fn Histogram.new(
  max_bins: BinCount = 64,
  max_strays: Size = 8,
  start_width: Width = narrowest_width,
) -> Histogram {
  claim never panics
  claim terminates
  claim result.count == 0 and result.ends.budget == Budget { max_bins, max_strays }
  claim result.axis.start_level == grid.level_of(start_width) and result.width() == start_width
  claim result.step() is none

  start_level = grid.level_of(start_width) else panic("every Width has a level")
  Histogram.empty(:at_level(start_level), Budget { max_bins, max_strays })
}

// For an instrument whose readings are the multiples of `step`. Each bin starts out covering one
// reading, with its edges halfway to the readings on either side.
pub fn Histogram.with_step(step: Step, max_bins: BinCount = 64, max_strays: Size = 8) -> Histogram {
  claim never panics
  claim terminates
  claim result.count == 0 and result.ends.budget == Budget { max_bins, max_strays }
  claim result.step() == step and result.width() == step

  scale = Scale.new(readings.millionths_of(step) else panic("every Step is a count of millionths"))
  proof readings.typed_is_unique(step, scale.multiple(1), 2 * scale.millionths)
  Histogram.empty(:one_step(scale), Budget { max_bins, max_strays })
}

// The step that it was made with, if it has one.
pub fn Histogram.step(self) -> F64? {
  claim never panics
  claim terminates
  claim if @scale() is some(scale) {
    result is some(step) and is_typed(step, 2 * scale.millionths)
  } else {
    result is none
  }

  @axis.step()
}

// The bin budget that it has now.
pub fn Histogram.max_bins(self) -> BinCount {
  claim never panics
  claim terminates

  @ends.budget.max_bins
}

// Changes the bin budget, with the same result as if it had been this one from the start. Bins can
// combine but can't split, so a larger budget is refused if it would have kept them narrower than
// they are. A smaller one is never refused. A call that fails changes nothing.
pub fn Histogram.set_max_bins(edit self, max_bins: BinCount) fails Problem {
  spec budget = Budget { max_bins, max_strays: old @ends.budget.max_strays }

  claim never panics
  claim terminates
  claim fails
    == (old @tally.level > @axis.start_level and fits(@positions(), old @tally.level - 1, budget))
  claim if fails { (fails :already_widened) and identical(self, old self) }
  claim if succeeds { @max_bins() == max_bins and @ends.budget == budget }
  claim @count == old @count and @values() == old @values()
  claim @axis.start_level == old @axis.start_level and @scale() == old @scale()
  claim if max_bins <= old @max_bins() { succeeds and @tally.level >= old @tally.level }
  claim if max_bins >= old @max_bins() { @tally.level == old @tally.level }
  claim if max_bins == old @max_bins() { identical(self, old self) }

  if max_bins == @max_bins() { return }

  var resized = copy @ends
  resized.set_max_bins(max_bins)
  level = resized.refit(@axis.start_level)
  proof levels_compare(self, budget, level)
  if level < @tally.level { fail :already_widened }

  @ends = resized
  @tally.widen_now(level)
}

// Accepts any finite value, or with a step any that's within 10^15 steps of zero. A call that fails
// changes nothing.
pub fn Histogram.add(edit self, value: F64) fails Problem {
  spec is_valid = is_accepted((old self).scale(), value)

  claim never panics
  claim terminates
  claim fails == (not is_valid or old @count == Int.max_value())
  claim (fails :not_finite) == not value.is_finite()
  claim (fails :out_of_range) == is_out_of_range((old self).scale(), value)
  claim (fails :too_many_values) == (is_valid and old @count == Int.max_value())
  claim if fails { identical(self, old self) }
  claim if succeeds {
    grid.cell_of(value) is some(added)
      and value_of(added) == value
      and @values() == old @values() + [added]
  }

  claim @has_settings_of(old self)

  cell = grid.cell_of(value) else fail :not_finite
  position = @axis.position_of(cell) else fail :out_of_range
  @count = @count.checked_add(1) else fail :too_many_values

  @axis.remember(cell)
  proof ends.parts_fit(@ends.values(), [position], @tally.level - 1, @ends.budget)
  if @ends.offer(position) { @tally.widen_soon(@ends.refit(@tally.level)) }
  @tally.add(position)
}

// Takes in another histogram's values, with the same result as adding them one at a time. The two
// may have reached any widths. A call that fails changes nothing.
pub fn Histogram.merge(edit self, other: Histogram) fails Problem {
  claim never panics
  claim terminates
  claim fails == (not other.has_settings_of(old self) or old @count + other.count > Int.max_value())
  claim (fails :different_settings) == not other.has_settings_of(old self)
  claim (fails :too_many_values)
    == (other.has_settings_of(old self) and old @count + other.count > Int.max_value())
  claim if fails { identical(self, old self) } else { @values() == old @values() + other.values() }
  claim @has_settings_of(old self)

  // With other settings, it may have forgotten strays or narrow bins that this one would show.
  if not @has_settings_of(other) { fail :different_settings }
  @count = @count.checked_add(other.count) else fail :too_many_values

  wider = max(@tally.level, other.tally.level)
  proof ends.parts_fit(@ends.values(), other.positions(), wider - 1, @ends.budget)
  @axis.merge(other.axis)
  @ends.merge(other.ends)
  @tally.merge(other.tally, @ends.refit(wider))
}

// How wide each bin is now.
pub fn Histogram.width(self) -> F64 {
  claim never panics
  claim terminates
  claim result > 0.0
  claim if @scale() is some(scale) {
    is_typed(result, 2 * (1 << @tally.level) * scale.millionths)
  } else {
    units(result) == 1 << @tally.level
  }

  proof level_is_in_range(self)
  @axis.width_at(@tally.level)
}

// The bins in ascending order, from the first that holds a value to the last, including the empty
// ones between them.
pub fn Histogram.bins(self) -> List<Bin> {
  claim never panics
  claim terminates
  claim result.size <= @ends.budget.max_bins and bins_ascend(result)
  claim result.sum(bin => bin.count) + @strays().size == @count
  claim if @ends.window_at(@tally.level) is some(shown) {
    result.size == number(shown.last) - number(shown.first) + 1
      and every at, bin in result { @shows(bin, number(shown.first) + at) }
      and shown.is_best(@positions(), @tally.level, @ends.budget)
  } else {
    result.size == 0 and @count == 0
  }

  claim identical(result.filter(bin => bin.count > 0), @occupied())

  // Someone who checks a bin against their own F64s gets the same count, and finds no stray in it.
  claim every bin in result {
    bin.count == @values().count(value => bin.low <= value_of(value) < bin.high)
  }

  claim every bin in result {
    every stray in @strays() { stray < bin.low or stray >= bin.high }
  }

  window = @ends.window_at(@tally.level) else return []
  bins = @bins_in(window)
  proof listed_bins_are_right(self, bins, window)
  bins
}

// The readings that a bin from `bins` or `fullest_bins` covers, to label an axis. It's none if
// there is no step. It goes by the bin's edges alone, so it's still right after the bins have
// widened.
pub fn Histogram.readings_in(self, bin: Bin) -> Readings? {
  claim never panics
  claim terminates
  claim if @step() is none { result is none }

  (lowest, highest) = try @axis.readings_between(bin.low, bin.high)
  Readings { lowest, highest }
}

// The values that are in no bin, in ascending order.
pub fn Histogram.strays(self) -> List<F64> {
  claim never panics
  claim terminates
  claim result.size <= @ends.budget.max_strays
  claim if @ends.window_at(@tally.level) is some(shown) {
    result.size
      == ends.left_out(@positions(), @tally.level, number(shown.first), number(shown.last) + 1)
  }

  claim if @ends.window_at(@tally.level) is some(shown) {
    is_permutation(
      result,
      @values()
        .filter(value => not shown.has(position_on(@scale(), value), @tally.level))
        .map(value_of),
    )
  } else {
    result.size == 0
  }

  claim every j in 0..result.size {
    every i in 0..j { result[i] < result[j] or identical(result[i], result[j]) }
  }

  window = @ends.window_at(@tally.level) else return []
  proof window_can_show(self, window)
  (low, high) = (@low_edge(window.first), @high_edge(window.last))
  proof edges_leave_out_the_same(self, window, low, high)
  cells = @axis.values_outside(@ends.extremes, low, high)

  // The cells ascend, so their values do.
  proof grid.values_keep_order(cells)
  cells.map(value_of)
}

// Up to `limit` of the bins that hold a value, fullest first. Of equally full bins, the lower is
// first.
pub fn Histogram.fullest_bins(self, limit: Size = 1) -> List<Bin> {
  claim never panics
  claim terminates
  claim if @bins() returns all { are_fullest(result, all, limit) }

  // That also holds where there are too many empty bins for `bins()` to return.
  claim are_fullest(result, @occupied(), limit)

  fullest(@occupied_bins(), limit)
}

fn Histogram.empty(start: Start, budget: Budget) -> Histogram {
  axis = Axis.new(start, budget.max_strays)
  tally = LaggingTally.new(axis.start_level, budget.max_strays)
  proof ends.empty_list_fits(axis.start_level, budget)
  Histogram { count: 0, axis, tally, ends: Ends.new(budget) }
}

fn Histogram.has_settings_of(self, other: Histogram) -> Bool {
  // The claims about merging rely on this function, so each setting is spelled out here.
  claim result
    == (@ends.budget.max_bins == other.ends.budget.max_bins
      and @ends.budget.max_strays == other.ends.budget.max_strays
      and grid.width_at(@axis.start_level) == grid.width_at(other.axis.start_level)
      and @step() == other.step())

  proof if @scale() is some(ours) and other.scale() is some(theirs) {
    readings.step_decides(ours, theirs)
  }

  @ends.budget == other.ends.budget and @axis.starts_like(other.axis)
}

Problem is Shown {
  fn text(self) -> Text {
    match self {
      :not_finite => "a histogram can't hold a NaN or an infinity"
      :too_many_values => "a histogram can't count more than 2^63 - 1 values"
      :different_settings =>
        "histograms must have the same max_bins, max_strays and start_width or step to merge"
      :out_of_range => "a histogram can't hold a value that's more than 10^15 steps from zero"
      :already_widened =>
        "a histogram can't raise max_bins so far that its bins would have to split"
    }
  }
}
