fn fitted(examples: [(F64, Int)]) -> List<(F64, F64)> {
  table = fit(examples.map(((margin, label)) => Example { margin, is_positive: label == 1 }))
  table.endpoints.map(endpoint => (endpoint.margin, endpoint.probability))
}

test "blocks that violate order are pooled" {
  expect fitted([(5.0, 1), (1.0, 0), (3.0, 0), (2.0, 1), (4.0, 1)])
    == [(1.0, 0.0), (2.0, 0.5), (3.0, 0.5), (4.0, 1.0), (5.0, 1.0)]
}

test "pooling carries on back through earlier blocks" {
  expect fitted([(1.0, 1), (2.0, 0), (3.0, 1), (4.0, 0), (5.0, 0)]) == [(1.0, 0.4), (5.0, 0.4)]
}

test "equal margins are one block, whatever their order" {
  tied = each([0, 1, 1, 1], [1, 1, 1, 0]).map(label => (3.0, label))
  expect fitted([(1.0, 1), (2.0, 0)] + tied) == [(1.0, 0.5), (2.0, 0.5), (3.0, 0.75)]
  expect fitted([(-0.0, 0), (0.0, 1)]) == [(0.0, 0.5)]
}

test "a sample of one example, or of one label, gives a flat table" {
  expect fitted([(7.0, 1)]) == [(7.0, 1.0)]
  expect fitted([(1.0, 0), (2.0, 0), (3.0, 0)]) == [(1.0, 0.0), (3.0, 0.0)]
}

fn share_of_positives(examples: [Example]) -> F64 {
  F64(examples.count(example => example.is_positive)) / F64(examples.size)
}

// The best monotone fit at one of the sample's margins, by a formula that does no pooling: the
// greatest, over each lower bound, of the least share over each upper bound.
fn best_fit(examples: [Example], margin: F64) -> F64 {
  margins = examples.map(example => example.margin)
  var greatest = 0.0
  for low in margins.filter(other => other <= margin) {
    var least = 1.0
    for high in margins.filter(other => other >= margin) {
      least = min(least, share_of_positives(examples.filter(other => low <= other.margin <= high)))
    }

    greatest = max(greatest, least)
  }

  greatest
}

type Position = Int where -4 <= it <= 4  // There are few, so that margins often tie.
type SmallSample = List<(Position, Bool)> where 1 <= it.size <= 24

test "the table is the best monotone fit to the sample" (sample: SmallSample) {
  examples = sample.map(((position, is_positive)) => Example { margin: F64(position), is_positive })
  table = fit(examples)
  for example in examples {
    expect table.calibrate(example.margin) == best_fit(examples, example.margin)
  }
}

test "of the examples that get a probability, just that share are positive" (
  examples: List<Example>,
) {
  if examples.is_empty() { return }
  table = fit(examples)
  for example in examples {
    probability = table.calibrate(example.margin)
    alike = examples.filter(other => table.calibrate(other.margin) == probability)
    expect share_of_positives(alike) == probability
  }
}
