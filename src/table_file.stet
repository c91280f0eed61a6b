// A calibration table as CSV: a header, and then a line for each endpoint.
import ./calibration { Endpoint, Probability, Table }
import ./rows { Problem }

const header = "margin,probability"

// Each number has all the digits that it needs to be read back exactly.
pub fn format(table: Table) -> Text {
  var text = "{header}\n"
  for endpoint in table.endpoints { text.add("{endpoint.margin},{endpoint.probability}\n") }
  text
}

// Reads a table a line at a time. The file may have been edited, so every rule is tested again.
pub type Parser { has_header: Bool = false, pub readonly table: Table? = none }
  claim @has_header or @table is none

pub fn Parser.new() -> Parser { Parser {} }

// The line comes with its line feed, which is the only sign that an endpoint has all its digits.
pub fn Parser.add_line(edit self, line: [u8]) {
  if line.trim().is_empty() { return }
  if not @has_header {
    if line.trim() != header.bytes { fail Problem.no_header }
    @has_header = true
    return
  }

  if not line.ends_with("\n") { fail Problem.cut_short }
  endpoint = parse_endpoint(line)
  if edit @table is some(table) {
    if endpoint.margin <= table.last().margin { fail Problem.margin_does_not_rise }
    if endpoint.probability < table.last().probability { fail Problem.probability_falls }
    table.push(endpoint)
  } else {
    @table = Table.new(endpoint)
  }
}

pub fn Parser.finish(take self) -> Table { @table else fail Problem.no_endpoints }

fn parse_endpoint(line: [u8]) -> Endpoint {
  [margin, value] = rows.parse_numbers(line) else fail Problem.not_an_endpoint
  probability = Probability.of(value) else fail Problem.not_a_probability
  Endpoint { margin, probability }
}
