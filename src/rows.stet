// The lines of numbers that the input files are made of, and what can be wrong with one.
import ./calibration { Margin }

pub type Problem = not_a_number(column: Int) | not_one_margin | not_a_label

pub fn Problem.message(self) -> Text {
  match self {
    :not_a_number(column) => "column {column} isn't a finite number"
    :not_one_margin => "expected one margin"
    :not_a_label => "the label isn't 0 or 1"
  }
}

// Reads numbers with commas between them. A blank line has none.
pub fn parse_numbers(line: [u8]) -> List<F64> {
  claim if succeeds {
    every number in result { number.is_finite() }
  }

  var numbers = List<F64>()
  if line.trim().is_empty() { return numbers }
  for cell in line.split(',') {
    number = cell.trim().to_float() else fail Problem.not_a_number(numbers.size + 1)
    numbers.push(number)
  }

  numbers
}

// Refuses a blank line, since skipping it would put the later answers beside the wrong margins.
pub fn parse_margin(line: [u8]) -> Margin {
  [margin] = parse_numbers(line) else fail Problem.not_one_margin
  margin
}

pub data LabeledRow { is_positive: Bool, features: List<F64> }

// Reads a label and then the features. Returns none for a blank line.
pub fn parse_labeled(line: [u8]) -> LabeledRow? {
  claim if succeeds and result is some(row) {
    every feature in row.features { feature.is_finite() }
  }

  var numbers = parse_numbers(line)
  if numbers.is_empty() { return none }
  label = numbers.remove(0)
  if label != 0.0 and label != 1.0 { fail Problem.not_a_label }
  LabeledRow { is_positive: label == 1.0, features: numbers }
}

expect parse_numbers("1, -2.5 ,+3e2") == [1.0, -2.5, 300.0]
expect parse_numbers(" ") == []
expect parse_numbers("1,{each("", "x", "nan", "inf", "1e999", "2 3")}") fails :not_a_number(2)
expect parse_margin(each("", "1,2")) fails :not_one_margin
expect parse_labeled("1,0,2.5") == LabeledRow { is_positive: true, features: [0.0, 2.5] }
expect parse_labeled("") is none
expect parse_labeled("{each("-1", "0.5", "2")},3") fails :not_a_label
