// Deals values out to several histograms, merges and resizes them at random, and has a model check
// each result. It knows none of the rules about what they show, which are the model's alone.

import histogram { BinCount, Histogram }
import random

// One histogram's settings, from which a model works out what it should do with a list of values.
pub trait Model: Owned + Copy + Equal {
  empty(self) -> Histogram
  bin_budget(self) -> BinCount
  with_bin_budget(self, max_bins: BinCount) -> Self

  // Whether the values would fit narrower bins than those shown, under this budget.
  would_be_narrower(self, shown: Histogram, values: [F64], max_bins: BinCount) -> Bool
  expect_right(self, shown: Histogram, values: [F64])
}

// Merges could double the values again and again, and the models take time by their square.
const most_merged = 40

// A budget is refused exactly when the values would fit narrower bins under it.
pub fn expect_change<M: Model>(
  edit shown: Histogram,
  values: [F64],
  edit model: M,
  max_bins: BinCount,
) {
  if model.would_be_narrower(shown, values, max_bins) {
    expect shown.set_max_bins(max_bins) fails :already_widened
  } else {
    shown.set_max_bins(max_bins)
    model = model.with_bin_budget(max_bins)
  }

  model.expect_right(shown, values)
}

// A histogram, with what's needed to check it.
type Trial<M: Model> { model: M, shown: Histogram, values: List<F64> }

fn Trial.new(model: M) -> Trial<M> { Trial { model, shown: model.empty(), values: [] } }

fn Trial.add(edit self, value: F64) {
  @shown.add(value)
  @values.push(value)
}

fn Trial.merge_if_few(edit self, other: Trial<M>) {
  if @values.size + other.values.size > most_merged { return }
  @shown.merge(other.shown)
  @values.extend(other.values)
}

fn Trial.change(edit self, max_bins: BinCount) {
  expect_change(edit @shown, @values, edit @model, max_bins)
}

fn Trial.expect_right(self) { @model.expect_right(@shown, @values) }

pub fn expect_merges<M: Model>(values: [F64], model: M, edit rng: random.Rng) {
  var trials = List.filled(3, Trial.new(model))
  for value in values {
    (to, from) = (rng.below(3), rng.below(3))
    trials[to].add(value)
    if rng.chance(0.3) { trials[to].merge_if_few(copy trials[from]) }
    trials[to].expect_right()
  }
}

pub fn expect_merges_and_changes<M: Model>(values: [F64], model: M, edit rng: random.Rng) {
  var trials = List.filled(2, Trial.new(model))
  for value in values {
    (to, from) = (rng.below(2), rng.below(2))

    // Taking the other's budget now and then lets the two merge again.
    max_bins = if rng.chance(0.3) { trials[from].model.bin_budget() } else { rng.between(2, 12) }
    trials[to].change(max_bins)
    trials[to].add(value)
    if trials[to].model != trials[from].model {
      expect trials[to].shown.merge(copy trials[from].shown) fails :different_settings
    } else if rng.chance(0.5) {
      trials[to].merge_if_few(copy trials[from])
    }

    trials[to].expect_right()
  }
}
