// Lemmas for the claims in checking.stet and specs/checking.stet.
part of checking

proof fn position_is_rank(sorted: [Prediction], at: Int) {
  require is_sorted(sorted), 0 <= at < sorted.size, is_between_ties(sorted, at)

  claim sorted.count(other => other.probability < sorted[at].probability) == at
}

// Whether the bins are those of the first `done` examples.
spec fn is_binned_up_to(done: Int, bins: [Bin], sorted: [Prediction], bin_count: Int) -> Bool {
  0 <= done <= sorted.size
    and is_between_ties(sorted, done)
    and bins.sum(bin => bin.examples) == done
    and (every at in 0..sorted.size { bins.count(bin => bin.holds(sorted[at])) == Int(at < done) })
    and (every bin in bins { describes(bin, sorted, bin_count) })
    and is_rising(bins, sorted, bin_count)
    and (bins.size == 0
      or done == sorted.size
      or (bins[bins.size - 1].highest < sorted[done].probability
        and bin_number(bins[bins.size - 1].highest, sorted, bin_count)
          < done * bin_count / sorted.size))
}

proof fn bin_is_next(
  bin: Bin,
  start: Int,
  end: Int,
  bins: [Bin],
  sorted: [Prediction],
  bin_count: Int,
) {
  require is_sorted(sorted), is_binned_up_to(start, bins, sorted, bin_count)
  require spans_a_bin(start, end, sorted, bin_count), sums_up(bin, sorted[start..end])

  claim is_binned_up_to(end, bins + [bin], sorted, bin_count)

  position_is_rank(sorted, start)
  bin_counts_its_slice(bin, start, end, sorted)
  prove bin.lowest == sorted[start].probability and bin.highest == sorted[end - 1].probability
  prove bin_number(bin.lowest, sorted, bin_count) == start * bin_count / sorted.size
}

proof fn bin_counts_its_slice(bin: Bin, start: Int, end: Int, sorted: [Prediction]) {
  require 0 <= start < end <= sorted.size, sums_up(bin, sorted[start..end])
  require every at in 0..sorted.size { bin.holds(sorted[at]) == (start <= at < end) }

  claim bin.examples == sorted.count(prediction => bin.holds(prediction))
  claim bin.positives
    == sorted.count(prediction => bin.holds(prediction) and prediction.is_positive)

  prove sorted[start..end].count(prediction => bin.holds(prediction)) == end - start
  prove sorted[..start].count(prediction => bin.holds(prediction) and prediction.is_positive) == 0
  prove sorted[end..].count(prediction => bin.holds(prediction) and prediction.is_positive) == 0
}

proof fn binning_ignores_order(
  bins: [Bin],
  sorted: [Prediction],
  predictions: [Prediction],
  bin_count: Int,
) {
  require is_permutation(sorted, predictions), is_binned(bins, sorted, bin_count)

  claim is_binned(bins, predictions, bin_count)

  prove every probability: F64 {
    bin_number(probability, sorted, bin_count) == bin_number(probability, predictions, bin_count)
  }
}

// Without -0, predictions that tie in the sort are the same, so there's only one sorted order.
proof fn sorting_ignores_order(table: Table, examples: [Example], reordered: [Example]) {
  require is_permutation(reordered, examples)

  claim identical(sorted_predictions(table, reordered), sorted_predictions(table, examples))

  // Both samples give the same predictions, in some order.
  permutation_map(reordered, examples, example => predict(table, example))
  (first, second) = (sorted_predictions(table, reordered), sorted_predictions(table, examples))
  prove every prediction in predictions_of(table, examples) {
    not identical(prediction.probability, -0.0)
  }

  // Sorting brings in no -0.
  prove every prediction in second { not identical(prediction.probability, -0.0) }

  // So two neighbors are either in strict order or the same.
  prove every at in 1..second.size {
    comes_before(second[at - 1], second[at]) or identical(second[at - 1], second[at])
  }

  // This is what the steps above are for.
  permutation_sorted(first, second, (a, b) => comes_before(a, b))
}

proof fn tie_is_whole(tie: Tie, start: Int, sorted: [Prediction]) {
  require is_sorted(sorted), 0 <= start, start + tie.size <= sorted.size
  require is_between_ties(sorted, start), is_between_ties(sorted, start + tie.size)
  require every prediction in sorted[start..start + tie.size] {
    prediction.probability == tie.probability
  }

  require tie.positives
    == sorted[start..start + tie.size].count(prediction => prediction.is_positive)

  claim is_tie_of(tie, sorted)

  slice_has_whole_ties(start, start + tie.size, sorted, tie.probability)
}

proof fn slice_has_whole_ties(start: Int, end: Int, sorted: [Prediction], probability: F64) {
  require is_sorted(sorted), 0 <= start < end <= sorted.size
  require is_between_ties(sorted, start), is_between_ties(sorted, end)
  require sorted[start].probability <= probability <= sorted[end - 1].probability

  claim sorted[start..end].count(other => other.probability == probability)
    == sorted.count(other => other.probability == probability)
  claim sorted[start..end].count(other => other.probability == probability and other.is_positive)
    == sorted.count(other => other.probability == probability and other.is_positive)

  prove sorted[..start].count(other => other.probability == probability) == 0
  prove sorted[end..].count(other => other.probability == probability) == 0
}

proof fn slice_is_calibrated(start: Int, end: Int, sorted: [Prediction]) {
  require is_sorted(sorted), is_calibrated(sorted), 0 <= start < end <= sorted.size
  require is_between_ties(sorted, start), is_between_ties(sorted, end)

  claim is_sorted(sorted[start..end]) and is_calibrated(sorted[start..end])

  prove every prediction in sorted[start..end] {
    is_observed(prediction.probability, sorted[start..end])
  } by {
    slice_has_whole_ties(start, end, sorted, prediction.probability)
  }
}

proof fn calibration_ignores_order(sorted: [Prediction], predictions: [Prediction]) {
  require is_permutation(sorted, predictions), is_calibrated(predictions)

  claim is_calibrated(sorted)
}

proof fn predictions_are_calibrated(table: Table, examples: [Example]) {
  require every example in examples { pooling.is_calibrated_at(table, example.margin, examples) }

  claim is_calibrated(predictions_of(table, examples))

  predictions = predictions_of(table, examples)
  prove every example in examples {
    is_observed(predict(table, example).probability, predictions)
  } by {
    probability = table.calibrate(example.margin)
    given = predict(table, example).probability
    prove predictions.count(other => other.probability == given)
      == examples.count(other => table.calibrate(other.margin) == probability)
    prove predictions.count(other => other.probability == given and other.is_positive)
      == examples.count(other => table.calibrate(other.margin) == probability and other.is_positive)
  }
}

proof fn ties_have_no_excess(predictions: [Prediction]) {
  require is_calibrated(predictions)

  claim every tie: Tie {
    if is_tie_of(tie, predictions) { tie.excess() == 0.0 }
  } by {
    prove tie.probability - pooling.share(tie.positives, tie.size) == 0.0
  }
}
