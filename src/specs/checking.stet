// The terms that the claims in checking.stet use, and the claims about more than one call. None of
// this is built into the program.
part of checking

// The order of the sample changes nothing in the report, not even a rounding error.
pub proof fn order_is_ignored(
  table: Table,
  examples: [Example],
  reordered: [Example],
  bin_count: BinCount,
) {
  require not examples.is_empty(), is_permutation(reordered, examples)

  claim identical(check(table, reordered, bin_count), check(table, examples, bin_count))

  sorting_ignores_order(table, examples, reordered)
}

// On the sample that a table was fitted to, its error is exactly 0, with no rounding left over.
pub proof fn fitted_table_has_no_error(examples: List<Example>, floor: Floor, bin_count: BinCount) {
  require not examples.is_empty()

  claim if pooling.fit(examples, floor) returns table {
    identical(check(table, examples, bin_count).calibration_error, 0.0)
  }

  if pooling.fit(examples, floor) returns table {
    prove every example in examples {
      pooling.is_calibrated_at(table, example.margin, examples)
    } by {
      pooling.fit_is_calibrated(examples, floor, example)
    }

    predictions_are_calibrated(table, examples)
  }
}

spec fn is_calibrated(predictions: [Prediction]) -> Bool {
  every prediction in predictions { is_observed(prediction.probability, predictions) }
}

// Whether, of the examples that got this probability, just that share are positive.
spec fn is_observed(probability: F64, predictions: [Prediction]) -> Bool {
  size = predictions.count(other => other.probability == probability)
  positives = predictions.count(other => other.probability == probability and other.is_positive)
  size <= Int.max_value()
    and positives <= Int.max_value()
    and probability == F64(positives) / F64(size)
}

spec fn predictions_of(table: Table, examples: [Example]) -> [Prediction] {
  examples.map(example => predict(table, example))
}

spec fn is_binned(bins: [Bin], predictions: [Prediction], bin_count: Int) -> Bool {
  // Each example is in exactly one bin, which depends only on its probability, and is counted once.
  (every prediction in predictions { bins.count(bin => bin.holds(prediction)) == 1 })
    and bins.sum(bin => bin.examples) == predictions.size
    and (every bin in bins { describes(bin, predictions, bin_count) })
    and is_rising(bins, predictions, bin_count)
}

spec fn Bin.holds(self, prediction: Prediction) -> Bool {
  @lowest <= prediction.probability <= @highest
}

// Whether the bin's ends and counts are those of its examples, which all have one bin number.
spec fn describes(bin: Bin, predictions: [Prediction], bin_count: Int) -> Bool {
  bin.lowest <= bin.highest
    and (any prediction in predictions { prediction.probability == bin.lowest })
    and (any prediction in predictions { prediction.probability == bin.highest })
    and bin.examples == predictions.count(prediction => bin.holds(prediction))
    and bin.positives
      == predictions.count(prediction => bin.holds(prediction) and prediction.is_positive)
    and bin_number(bin.lowest, predictions, bin_count)
      == bin_number(bin.highest, predictions, bin_count)
}

// Whether the lowest bin comes first, and no bin number is split between two.
spec fn is_rising(bins: [Bin], predictions: [Prediction], bin_count: Int) -> Bool {
  every at in 1..bins.size {
    bins[at - 1].highest < bins[at].lowest
      and bin_number(bins[at - 1].highest, predictions, bin_count)
        < bin_number(bins[at].lowest, predictions, bin_count)
  }
}

spec fn bin_number(probability: F64, predictions: [Prediction], bin_count: Int) -> Int {
  if predictions.size == 0 { return 0 }
  predictions.count(other => other.probability < probability) * bin_count / predictions.size
}

spec fn is_sorted(predictions: [Prediction]) -> Bool {
  every later in 0..predictions.size {
    every earlier in 0..later {
      predictions[earlier].probability <= predictions[later].probability
    }
  }
}

// Whether cutting the list at this position leaves every tie whole.
spec fn is_between_ties(sorted: [Prediction], at: Int) -> Bool {
  at == 0
    or at == sorted.size
    or (0 < at < sorted.size and sorted[at - 1].probability < sorted[at].probability)
}

spec fn comes_before(a: Prediction, b: Prediction) -> Bool {
  a.probability < b.probability
    or (a.probability == b.probability and not a.is_positive and b.is_positive)
}

// Whether `start..end` holds all the examples of one bin number, and no others.
spec fn spans_a_bin(start: Int, end: Int, sorted: [Prediction], bin_count: Int) -> Bool {
  0 <= start < end <= sorted.size
    and is_between_ties(sorted, start)
    and is_between_ties(sorted, end)
    and bin_number(sorted[end - 1].probability, sorted, bin_count)
      == start * bin_count / sorted.size
    and (end == sorted.size or start * bin_count / sorted.size < end * bin_count / sorted.size)
}

spec fn sums_up(bin: Bin, members: [Prediction]) -> Bool {
  bin.examples == members.size > 0
    and bin.lowest == members[0].probability
    and bin.highest == members[members.size - 1].probability
    and bin.positives == members.count(prediction => prediction.is_positive)
}

spec fn is_tie_of(tie: Tie, predictions: [Prediction]) -> Bool {
  (any prediction in predictions { prediction.probability == tie.probability })
    and tie.size == predictions.count(other => other.probability == tie.probability)
    and tie.positives
      == predictions.count(other => other.probability == tie.probability and other.is_positive)
}
