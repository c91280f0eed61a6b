import random
import ./calibration { Endpoint }
import ./report_text
import ./samples { SmallSample, examples_of, in_tenths }

// Gives each margin from 0 to 1 itself as its probability.
fn diagonal() -> Table {
  var table = Table.new(Endpoint { margin: 0.0, probability: 0.0 })
  table.push(Endpoint { margin: 1.0, probability: 1.0 })
  table
}

fn checked(rows: [(F64, Int)], bin_count: BinCount = 10) -> Report {
  check(diagonal(), examples_of(rows), bin_count)
}

test "a margin at an end of the table isn't beyond it" {
  report = checked([(-1e-300, 0), (-0.0, 0), (1.0, 1), (1.5, 1), (1e300, 1)])
  expect (report.examples, report.below_table, report.above_table) == (5, 1, 2)
}

test "answers that are certain and right cost nothing" {
  report = checked([(0.0, 0), (1.0, 1)])
  expect report.certain_and_wrong == 0
  expect (report.brier.bits(), report.log_loss.bits()) == (0, 0)  // Neither is -0.
}

test "one answer that's certain and wrong makes the log loss infinite" {
  report = checked([(0.0, 0), (0.5, 1), (1.0, 1), each((0.0, 1), (1.0, 0))])
  expect (report.certain_and_wrong, report.log_loss) == (1, F64.infinity())
}

test "an answer that's all but certain isn't clipped" {
  lowest = checked([(F64.from_bits(1), 1)])
  expect lowest.certain_and_wrong == 0
  expect lowest.log_loss.is_near(744.4400719213812, 1e-12)

  highest = checked([(1.0.nextafter(0.0), 0)])
  expect highest.certain_and_wrong == 0
  expect highest.log_loss.is_near(36.7368005696771, 1e-12)
}

test "a tie stays in the bin of its first example" {
  rows = [0.1, 0.2, 0.2, 0.2, 0.2, 0.3, 0.4, 0.5].map(margin => (margin, 0))
  expect checked(rows, 4).bins.map(bin => (bin.lowest, bin.highest, bin.examples))
    == [(0.1, 0.2, 5), (0.3, 0.3, 1), (0.4, 0.5, 2)]
}

test "errors of opposite signs cancel within a bin, but not between bins" {
  rows = [(0.25, 1), (0.75, 0)]
  expect checked(rows, 1).calibration_error == 0.0
  expect checked(rows, 2).calibration_error == 0.75
}

test "a bin with one probability predicts just that" (probability: Probability, extra: u8) {
  expect checked(List.filled(1 + Int(extra), (probability, 0))).bins[0].predicted == probability
}

fn average(values: [F64]) -> F64 { values.sum() / F64(values.size) }

// Works out each part of the report from its definition, an example at a time and without sorting.
fn expect_plain_report(table: Table, examples: [Example], bin_count: BinCount) {
  report = check(table, examples, bin_count)
  size = examples.size
  pairs = examples.map(example => (table.calibrate(example.margin), F64(Int(example.is_positive))))
  share = average(pairs.map(((_, label)) => label))

  expect report.examples == size
  expect report.positives == examples.count(example => example.is_positive)
  expect report.below_table
    == examples.count(example => table.endpoints.all(row => example.margin < row.margin))
  expect report.above_table
    == examples.count(example => table.endpoints.all(row => example.margin > row.margin))
  expect report.certain_and_wrong == pairs.count(pair => pair == (0.0, 1.0) or pair == (1.0, 0.0))
  expect report.brier.is_near(average(pairs.map(((p, label)) => (p - label) * (p - label))), 1e-12)
  expect report.baseline_brier.is_near(
    average(pairs.map(((_, label)) => (share - label) * (share - label))),
    1e-12,
  )

  if report.certain_and_wrong > 0 {
    expect report.log_loss == F64.infinity()
  } else {
    losses = pairs.map(((p, label)) => if label == 1.0 { -p.ln() } else { -(1.0 - p).ln() })
    expect report.log_loss.is_near(average(losses), 1e-10)
  }

  numbers = pairs.map(((p, _)) => pairs.count(((other, _)) => other < p) * bin_count / size)
  var bins_seen = 0, distances = List<F64>()
  for number in 0..bin_count {
    var probabilities = List<F64>(), labels = List<F64>()
    for at, (p, label) in pairs {
      if numbers[at] != number { continue }
      probabilities.push(p)
      labels.push(label)
    }

    if labels.is_empty() { continue }
    bin = report.bins[bins_seen]
    bins_seen += 1
    expect bin.lowest == probabilities.min() and bin.highest == probabilities.max()
    expect bin.examples == labels.size and F64(bin.positives) == labels.sum()
    expect bin.predicted.is_near(average(probabilities), 1e-12) and bin.observed == average(labels)
    distances.grow_by(labels.size, (average(probabilities) - average(labels)).abs())
  }

  expect report.bins.size == bins_seen
  expect report.calibration_error.is_near(average(distances), 1e-12)
}

type FewBins = Int where 1 <= it <= 12

test "the report matches its definition when there are ties" (sample: SmallSample, bins: FewBins) {
  expect_plain_report(diagonal(), in_tenths(sample), bins)
}

test "the report matches its definition for any table" (
  table: Table,
  examples: List<Example>,
  bins: BinCount,
) {
  if examples.is_empty() { return }
  expect_plain_report(table, examples, bins)
  expect not report_text.format(check(table, examples, bins)).contains("-")
}

test "the order of the sample changes nothing" (sample: SmallSample, bins: FewBins, seed: u64) {
  var shuffled = in_tenths(sample), rng = random.new(seed)
  rng.shuffle(edit shuffled)
  expect check(diagonal(), shuffled, bins) == check(diagonal(), in_tenths(sample), bins)
}
