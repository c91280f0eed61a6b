// A calibration table as CSV: a header, and then a line for each endpoint.
import ./calibration { Endpoint, Probability, Table }
import ./rows

const header = "margin,probability"

pub type Problem =
  | no_header
  | bad_numbers(rows.Problem)
  | not_an_endpoint
  | not_a_probability
  | margin_does_not_rise
  | probability_falls
  | no_endpoints
  | cut_short

pub fn Problem.message(self) -> Text {
  match self {
    :no_header => "a table begins with the line {header}"
    :bad_numbers(problem) => problem.message()
    :not_an_endpoint => "expected a margin and a probability"
    :not_a_probability => "the probability isn't between 0 and 1"
    :margin_does_not_rise => "the margin isn't above the one before it"
    :probability_falls => "the probability is below the one before it"
    :no_endpoints => "the table has no endpoints"
    :cut_short => "the table may have been cut short. If it's whole, add a line break at the end"
  }
}

// Each number has all the digits that it needs to be read back exactly.
pub fn format(table: Table) -> Text {
  var text = "{header}\n"
  for endpoint in table.endpoints { text.add("{endpoint.margin},{endpoint.probability}\n") }
  text
}

// Reads a table a line at a time. The file may have been edited, so every rule is tested again.
pub type Parser { has_header: Bool = false, pub readonly table: Table? = none }
  claim @has_header or @table is none

pub fn Parser.new() -> Parser { Parser {} }

// The line comes with its line feed, which is the only sign that an endpoint has all its digits.
pub fn Parser.add_line(edit self, line: [u8]) {
  if line.trim().is_empty() { return }
  if not @has_header {
    if line.trim() != header.bytes { fail Problem.no_header }
    @has_header = true
    return
  }

  if not line.ends_with("\n") { fail Problem.cut_short }
  endpoint = parse_endpoint(line)
  if edit @table is some(table) {
    if endpoint.margin <= table.last().margin { fail Problem.margin_does_not_rise }
    if endpoint.probability < table.last().probability { fail Problem.probability_falls }
    table.push(endpoint)
  } else {
    @table = Table.new(endpoint)
  }
}

pub fn Parser.finish(take self) -> Table { @table else fail Problem.no_endpoints }

fn parse_endpoint(line: [u8]) -> Endpoint {
  numbers = rows.parse_numbers(line) catch problem { fail Problem.bad_numbers(problem) }
  [margin, value] = numbers else fail Problem.not_an_endpoint
  probability = Probability.of(value) else fail Problem.not_a_probability
  Endpoint { margin, probability }
}
