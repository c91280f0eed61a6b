// Measures how well a table's probabilities match the labels of a sample.
part specs/checking, proofs/checking

import ./calibration { Probability, Table }
import ./pooling { Example, Floor }

pub type BinCount = Int where 1 <= it <= 1000

pub data Report {
  examples: Size,
  positives: Size,
  below_table: Size,
  above_table: Size,
  certain_and_wrong: Size,
  brier: F64,
  baseline_brier: F64,
  log_loss: F64,
  calibration_error: F64,
  bins: List<Bin>,
}

pub data Bin {
  lowest: Probability,
  highest: Probability,
  examples: Size,
  positives: Size,
  predicted: F64,
  observed: F64,
  distance: F64,  // between `predicted` and `observed`
}

data Prediction { probability: Probability, is_positive: Bool }

// All the examples that got one probability.
data Tie { probability: Probability, size: Size, positives: Size } where 0 < size, positives <= size

pub fn check(table: Table, examples: [Example], bin_count: BinCount) -> Report {
  require not examples.is_empty()

  claim never panics
  claim terminates

  spec predictions = predictions_of(table, examples)
  claim result.examples == examples.size
  claim result.positives == examples.count(example => example.is_positive)
  claim is_binned(result.bins, predictions, bin_count)
  claim if is_calibrated(predictions) { identical(result.calibration_error, 0.0) }

  sorted = sorted_predictions(table, examples)
  positives = sorted.count(prediction => prediction.is_positive)
  share = pooling.share(positives, sorted.size)
  bins = bins_of(sorted, bin_count)
  proof binning_ignores_order(bins, sorted, predictions, bin_count)
  proof if is_calibrated(predictions) { calibration_ignores_order(sorted, predictions) }
  Report {
    examples: sorted.size,
    positives,
    below_table: examples.count(example => example.margin < table.endpoints[0].margin),
    above_table: examples.count(example => example.margin > table.last().margin),
    certain_and_wrong: sorted.count(prediction => prediction.is_certain_and_wrong()),
    brier: mean(sorted, tie => tie.squared_error()),
    baseline_brier: share * (1.0 - share),
    log_loss: mean(sorted, tie => tie.log_loss()),
    calibration_error: total_distance(bins) / F64(sorted.size),
    bins,
  }
}

// A sum of floats depends on their order, so every sum is taken in this one, and not the sample's.
fn sorted_predictions(table: Table, examples: [Example]) -> List<Prediction> {
  claim is_permutation(result, predictions_of(table, examples)) and is_sorted(result)
  claim result.sorted((a, b) => comes_before(a, b))

  var predictions = examples.map(example => predict(table, example))
  predictions.sort_by(prediction => (prediction.probability, prediction.is_positive))
  predictions
}

fn predict(table: Table, example: Example) -> Prediction {
  claim result.probability == table.calibrate(example.margin)
  claim result.is_positive == example.is_positive
  claim not identical(result.probability, -0.0)

  probability = table.calibrate(example.margin)

  // A table that was written by hand may have -0, which would be printed with its sign.
  Prediction {
    probability: if probability == 0.0 { 0.0 } else { probability },
    is_positive: example.is_positive,
  }
}

fn Prediction.is_certain_and_wrong(self) -> Bool {
  @probability == if @is_positive { 0.0 } else { 1.0 }
}

fn bins_of(sorted: [Prediction], bin_count: BinCount) -> List<Bin> {
  proved require is_sorted(sorted)

  claim is_binned(result, sorted, bin_count)
  claim if is_calibrated(sorted) {
    every bin in result { bin.distance == 0.0 }
  }

  var bins = List<Bin>(), done = 0
  while done < sorted.size {
    // The bins so far are just those of the examples before `done`.
    invariant is_binned_up_to(done, bins, sorted, bin_count)
    decreases sorted.size - done

    end = end_of_bin(sorted, done, bin_count)
    proof if is_calibrated(sorted) { slice_is_calibrated(done, end, sorted) }
    bin = bin_of(sorted[done..end])
    proof bin_is_next(bin, done, end, bins, sorted, bin_count)
    bins.push(bin)
    done = end
  }

  bins
}

// The first example of a tie has as many below it as its position, and the rest go where it does.
fn end_of_bin(sorted: [Prediction], start: Size, bin_count: BinCount) -> Size {
  require start < sorted.size
  proved require is_sorted(sorted), is_between_ties(sorted, start)

  claim spans_a_bin(start, result, sorted, bin_count)

  number = start * bin_count / sorted.size
  var end = start
  while end < sorted.size and end * bin_count / sorted.size == number {
    invariant start <= end <= sorted.size and is_between_ties(sorted, end)
    invariant end == start or bin_number(sorted[end - 1].probability, sorted, bin_count) == number
    decreases sorted.size - end

    proof position_is_rank(sorted, end)
    end += tie_from(sorted, end).size
  }

  end
}

fn bin_of(members: [Prediction]) -> Bin {
  require not members.is_empty()

  claim sums_up(result, members)
  claim if is_sorted(members) and is_calibrated(members) { result.distance == 0.0 }

  proof if is_calibrated(members) { ties_have_no_excess(members) }
  lowest = members[0].probability
  positives = members.count(prediction => prediction.is_positive)
  Bin {
    lowest,
    highest: members[members.size - 1].probability,
    examples: members.size,
    positives,
    // Measuring from the lowest keeps rounding from carrying the mean out of the bin's range.
    predicted: lowest + mean(members, tie => F64(tie.size) * (tie.probability - lowest)),
    observed: pooling.share(positives, members.size),
    distance: mean(members, tie => tie.excess()).abs(),
  }
}

fn total_distance(bins: [Bin]) -> F64 {
  claim if (every bin in bins { bin.distance == 0.0 }) { identical(result, 0.0) }

  var total = 0.0
  for bin in bins {
    prove if bin.distance == 0.0 { F64(bin.examples) * bin.distance == 0.0 }
    total += F64(bin.examples) * bin.distance
  }

  total
}

// Returns a mean over the examples, given its total for each tie. Adding one number millions of
// times would round the same way each time, and the error would build up.
fn mean(sorted: [Prediction], total_for: fn(Tie) -> F64) -> F64 {
  spec is_all_zero = is_sorted(sorted) and every tie: Tie {
    if is_tie_of(tie, sorted) { total_for(tie) == 0.0 }
  }

  claim if is_all_zero and sorted.size > 0 { result == 0.0 }

  var total = 0.0, done = 0
  while done < sorted.size {
    invariant if is_all_zero { total == 0.0 and is_between_ties(sorted, done) }

    tie = tie_from(sorted, done)
    proof if is_all_zero { tie_is_whole(tie, done, sorted) }
    total += total_for(tie)
    done += tie.size
  }

  total / F64(sorted.size)
}

fn tie_from(sorted: [Prediction], start: Size) -> Tie {
  require start < sorted.size

  claim start + result.size <= sorted.size
  claim every prediction in sorted[start..start + result.size] {
    prediction.probability == result.probability
  }

  claim start + result.size == sorted.size
    or sorted[start + result.size].probability != result.probability
  claim result.positives
    == sorted[start..start + result.size].count(prediction => prediction.is_positive)

  probability = sorted[start].probability
  var end = start + 1
  while end < sorted.size and sorted[end].probability == probability { end += 1 }
  positives = sorted[start..end].count(prediction => prediction.is_positive)
  Tie { probability, size: end - start, positives }
}

// Returns how many more positives were predicted than observed. This form is exactly 0 if the
// probability is the share that `fit` would give the tie.
fn Tie.excess(self) -> F64 {
  F64(@size) * (@probability - pooling.share(@positives, @size))
}

// A label that no example has costs nothing, even if its cost is infinite.
fn Tie.total(self, per_positive: F64, per_negative: F64) -> F64 {
  var total = 0.0
  if @positives > 0 { total += F64(@positives) * per_positive }
  if @positives < @size { total += F64(@size - @positives) * per_negative }
  total
}

fn Tie.squared_error(self) -> F64 {
  @total(per_positive: (1.0 - @probability).powi(2), per_negative: @probability.powi(2))
}

fn Tie.log_loss(self) -> F64 {
  @total(per_positive: -@probability.ln(), per_negative: -(-@probability).log1p())
}
