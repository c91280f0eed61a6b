fn table_of(rows: [(F64, F64)]) -> Table {
  endpoints = rows.map(((margin, probability)) => Endpoint { margin, probability })
  var table = Table.new(endpoints[0])
  for endpoint in endpoints[1..] {
    if not table.last().may_precede(endpoint) { panic("the rows are in order") }
    table.push(endpoint)
  }

  table
}

fn steps() -> Table {
  table_of([(-2.0, 0.25), (0.0, 0.25), (1.0, 0.5), (5.0, 1.0)])
}

test "a margin between two endpoints is interpolated" {
  expect [-1.0, 0.5, 2.0, 4.0].map(margin => steps().calibrate(margin))
    == [0.25, 0.375, 0.625, 0.875]
}

test "an endpoint's margin gets its own value" {
  for endpoint in steps().endpoints {
    expect steps().calibrate(endpoint.margin) == endpoint.probability
  }
}

test "a margin beyond the table is clamped" {
  expect steps().calibrate(each(-2.1, F64.min_value())) == 0.25
  expect steps().calibrate(each(5.1, F64.max_value())) == 1.0
}

test "a table of one endpoint gives every margin its value" (margin: Margin) {
  expect table_of([(3.0, 0.4)]).calibrate(margin) == 0.4
}

test "endpoints whose distance overflows are interpolated" {
  largest = F64.max_value()
  table = table_of([(-largest, 0.0), (largest, 1.0)])
  expect table.calibrate(0.0) == 0.5
  expect table.calibrate(-largest / 2.0) == 0.25
  expect table.calibrate(largest.nextafter(0.0)).is_near(1.0, 1e-15)
  expect table.calibrate((-largest).nextafter(0.0)).is_near(0.0, 1e-15)
}

test "endpoints that are as close as can be are interpolated" {
  tiny = F64.from_bits(1)
  expect table_of([(0.0, 0.0), (4.0 * tiny, 1.0)]).calibrate(tiny) == 0.25
}

// The claim about the line leaves out extreme endpoints. Scaling these margins is exact, even at
// the lowest power, and at the highest the distance between them can overflow.
test "the answer is on the line at every scale" (steps: [i16; 3], probabilities: [Probability; 2]) {
  [low, middle, high] = steps.sorted().map(step => F64(step)) else panic("there are three")
  [bottom, top] = probabilities.sorted() else panic("there are two")
  if low == high { return }
  expected = (bottom * (high - middle) + top * (middle - low)) / (high - low)

  var scale = F64.from_bits(1)
  while (low * scale).is_finite() and (high * scale).is_finite() {
    table = table_of([(low * scale, bottom), (high * scale, top)])
    expect table.calibrate(middle * scale).is_near(expected, 1e-15)
    scale *= 2.0
  }
}

test "rounding doesn't carry a margin past the next endpoint's value" {
  expect 0.3 + (0.9 - 0.3) > 0.9
  expect table_of([(-1e20, 0.3), (1.0, 0.9)]).calibrate(0.0) == 0.9
}

test "a higher margin never gets a lower probability" (
  margins: [Margin; 4],
  probabilities: [Probability; 2],
) {
  [low, first, second, high] = margins.sorted() else panic("there are four")
  if low == high { return }
  values = probabilities.sorted()
  table = table_of([(low, values[0]), (high, values[1])])
  expect table.calibrate(first) <= table.calibrate(second)
  expect table.calibrate(first) <= table.calibrate(first.nextafter(high))
}
