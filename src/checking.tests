import ./calibration { Endpoint }

// Gives each margin from 0 to 1 itself as its probability.
fn diagonal() -> Table {
  var table = Table.new(Endpoint { margin: 0.0, probability: 0.0 })
  table.push(Endpoint { margin: 1.0, probability: 1.0 })
  table
}

fn examples_of(rows: [(F64, Int)]) -> List<Example> {
  rows.map(((margin, label)) => Example { margin, is_positive: label == 1 })
}

fn checked(rows: [(F64, Int)]) -> Report { check(diagonal(), examples_of(rows)) }

test "a margin at an end of the table isn't beyond it" {
  report = checked([(-1e-300, 0), (-0.0, 0), (1.0, 1), (1.5, 1), (1e300, 1)])
  expect (report.examples, report.below_table, report.above_table) == (5, 1, 2)
}

test "answers that are certain and right cost nothing" {
  report = checked([(0.0, 0), (1.0, 1)])
  expect report.certain_and_wrong == 0
  expect (report.brier.bits(), report.log_loss.bits()) == (0, 0)  // Neither is -0.
}

test "one answer that's certain and wrong makes the log loss infinite" {
  report = checked([(0.0, 0), (0.5, 1), (1.0, 1), each((0.0, 1), (1.0, 0))])
  expect (report.certain_and_wrong, report.log_loss) == (1, F64.infinity())
}

test "an answer that's all but certain isn't clipped" {
  lowest = checked([(F64.from_bits(1), 1)])
  expect lowest.certain_and_wrong == 0
  expect lowest.log_loss.is_near(744.4400719213812, 1e-12)

  highest = checked([(1.0.nextafter(0.0), 0)])
  expect highest.certain_and_wrong == 0
  expect highest.log_loss.is_near(36.7368005696771, 1e-12)
}
