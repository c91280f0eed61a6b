import ./samples { SmallSample, examples_of, in_tenths }

fn fitted(examples: [(F64, Int)], floor: Floor = 0.0) -> List<(F64, F64)> {
  table = fit(examples_of(examples), floor)
  table.endpoints.map(endpoint => (endpoint.margin, endpoint.probability))
}

test "blocks that violate order are pooled" {
  expect fitted([(5.0, 1), (1.0, 0), (3.0, 0), (2.0, 1), (4.0, 1)])
    == [(1.0, 0.0), (2.0, 0.5), (3.0, 0.5), (4.0, 1.0), (5.0, 1.0)]
}

test "pooling carries on back through earlier blocks" {
  expect fitted([(1.0, 1), (2.0, 0), (3.0, 1), (4.0, 0), (5.0, 0)]) == [(1.0, 0.4), (5.0, 0.4)]
}

test "equal margins are one block, whatever their order" {
  tied = each([0, 1, 1, 1], [1, 1, 1, 0]).map(label => (3.0, label))
  expect fitted([(1.0, 1), (2.0, 0)] + tied) == [(1.0, 0.5), (2.0, 0.5), (3.0, 0.75)]
  expect fitted([(-0.0, 0), (0.0, 1)]) == [(0.0, 0.5)]
}

test "a sample of one example, or of one label, gives a flat table" {
  expect fitted([(7.0, 1)]) == [(7.0, 1.0)]
  expect fitted([(1.0, 0), (2.0, 0), (3.0, 0)]) == [(1.0, 0.0), (3.0, 0.0)]
}

fn share_of_positives(examples: [Example]) -> F64 {
  F64(examples.count(example => example.is_positive)) / F64(examples.size)
}

// The best monotone fit at one of the sample's margins, by a formula that does no pooling: the
// greatest, over each lower bound, of the least share over each upper bound.
fn best_fit(examples: [Example], margin: F64) -> F64 {
  margins = examples.map(example => example.margin)
  var greatest = 0.0
  for low in margins.filter(other => other <= margin) {
    var least = 1.0
    for high in margins.filter(other => other >= margin) {
      least = min(least, share_of_positives(examples.filter(other => low <= other.margin <= high)))
    }

    greatest = max(greatest, least)
  }

  greatest
}

test "the table is the best monotone fit to the sample" (sample: SmallSample) {
  examples = in_tenths(sample)
  table = fit(examples, floor: 0.0)
  for example in examples {
    expect table.calibrate(example.margin) == best_fit(examples, example.margin)
  }
}

test "of the examples that get a probability, just that share are positive" (
  examples: List<Example>,
  floor: Floor,
) {
  if examples.is_empty() { return }
  table = fit(examples, floor: 0.0)
  expect_calibrated(table, examples)
  floored = fit(examples, floor) catch _ { return }
  expect_calibrated(floored, examples)
}

fn expect_calibrated(table: Table, examples: [Example]) {
  for example in examples {
    probability = table.calibrate(example.margin)
    alike = examples.filter(other => table.calibrate(other.margin) == probability)
    expect share_of_positives(alike) == probability
  }
}

// Each pair is a count of positives and a size, for the margins 1, 2, 3 and so on.
fn fitted_ties(ties: [(Int, Int)], floor: Floor) -> List<(F64, F64)> {
  var examples = List<(F64, Int)>()
  for at, (positives, size) in ties {
    for index in 0..size { examples.push((F64(at + 1), Int(index < positives))) }
  }

  fitted(examples, floor)
}

test "each end is pooled until it's within the floor, and the rest is left alone" {
  expect fitted_ties([(0, 6), (1, 4), (3, 10), (1, 2), (7, 10), (3, 4), (6, 6)], 0.2)
    == [(1.0, 0.2), (3.0, 0.2), (4.0, 0.5), (5.0, 0.8), (7.0, 0.8)]
}

test "the two ends become one block only if they need the same one" {
  expect fitted_ties([(0, 1), (1, 2), (1, 1)], 0.25) == [(1.0, 0.5), (3.0, 0.5)]
  expect fitted_ties([(0, 1), (1, 3), (2, 3), (1, 1)], 0.25)
    == [(1.0, 0.25), (2.0, 0.25), (3.0, 0.75), (4.0, 0.75)]
}

test "a block that's exactly at the floor stays, at either end" {
  for count in 1..500 {
    ties = [(count, 1000), (1000 - count, 1000)]
    expect fitted_ties(ties, F64(count) / 1000.0).map(((_, probability)) => probability)
      == [F64(count) / 1000.0, F64(1000 - count) / 1000.0]
  }

  expect fitted_ties([(8, 25), (1, 2)], 0.320000000000001) == [(1.0, 1.0 / 3.0), (2.0, 1.0 / 3.0)]
  expect fitted_ties([(1, 2), (17, 25)], 0.320000000000001) == [(1.0, 2.0 / 3.0), (2.0, 2.0 / 3.0)]
}

test "any floor above 0 rules out 0 and 1" {
  floor = each(1e-20, F64.from_bits(1))
  expect fitted_ties([(0, 2), (1, 2)], floor) == [(1.0, 0.25), (2.0, 0.25)]
  expect fitted_ties([(1, 2), (2, 2)], floor) == [(1.0, 0.75), (2.0, 0.75)]
}

test "a sample whose own share is beyond the floor is refused" {
  expect fitted_ties([(0, 3)], 1e-20) fails TooUneven { positives: 0, size: 3 }
  expect fitted_ties([(3, 3)], 1e-20) fails TooUneven { positives: 3, size: 3 }
  expect fitted_ties([(0, 9), (1, 1)], 0.11) fails TooUneven { positives: 1, size: 10 }
  expect fitted_ties([(0, 1), (9, 9)], 0.11) fails TooUneven { positives: 9, size: 10 }
  expect fitted_ties([(0, 9), (1, 1)], 0.1) == [(1.0, 0.1), (2.0, 0.1)]
  expect fitted_ties([(0, 1), (9, 9)], 0.1) == [(1.0, 0.9), (2.0, 0.9)]
}

type Percent = Int where 0 <= it <= 50

fn is_below(group: [Example], percent: Int) -> Bool {
  100 * group.count(example => example.is_positive) < percent * group.size
}

fn is_above(group: [Example], percent: Int) -> Bool {
  100 * group.count(example => example.is_positive) > percent * group.size
}

// Pools the ends of the best fit a step at a time, comparing whole numbers.
fn floored_groups(examples: [Example], percent: Percent) -> List<List<Example>> {
  values = examples.map(example => best_fit(examples, example.margin))
  var groups = List<List<Example>>()
  for value in values.sorted_by(value => value) {
    group = examples.filter(example => best_fit(examples, example.margin) == value)
    groups.push_unique(group)
  }

  while groups.size > 1 and is_below(groups[0], percent) {
    lowest = groups.remove(0)
    groups[0].append(lowest)
  }

  while groups.size > 1 and is_above(groups[groups.size - 1], 100 - percent) {
    highest = groups.remove(groups.size - 1)
    groups[groups.size - 1].append(highest)
  }

  groups
}

test "a floor gives the table of a plain model" (sample: SmallSample, percent: Percent) {
  examples = in_tenths(sample)
  floor = F64(percent) / 100.0
  groups = floored_groups(examples, percent)
  if groups.any(group => is_below(group, percent) or is_above(group, 100 - percent)) {
    expect fit(examples, floor) fails TooUneven { .. }
    return
  }

  rows = groups.flat_map(group => {
    margins = group.map(example => example.margin).sorted_by(margin => margin)
    var ends = [margins[0], margins[margins.size - 1]].map(margin => Endpoint {
      margin,
      probability: share_of_positives(group),
    })

    ends.dedup()
    ends
  })

  expect fit(examples, floor).endpoints == rows
}
