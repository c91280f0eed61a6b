fn parse(text: Str) -> Table {
  var parser = Parser.new()
  for line in text.bytes.split_inclusive('\n') { parser.add_line(line) }
  parser.finish()
}

test "a table is read, without its blank lines" {
  expect parse("margin,probability\n-1,0\n\n2.5, 0.5\n").endpoints
    == [Endpoint { margin: -1.0, probability: 0.0 }, Endpoint { margin: 2.5, probability: 0.5 }]
}

test "a table that breaks a rule is refused" {
  expect parse("{header}\n1,0.5\n2,0.4\n") fails :probability_falls
  expect parse("{header}\n1,0.5\n{each("1", "0")},0.6\n") fails :margin_does_not_rise
  expect parse("{header}\n1,{each("-0.1", "1.1")}\n") fails :not_a_probability
}

test "a file that isn't a table is refused" {
  expect parse("1,0.5\n") fails :no_header
  expect parse(each("", "{header}\n")) fails :no_endpoints
  expect parse("{header}\n{each("1", "1,0.5,3")}\n") fails :not_an_endpoint
  expect parse("{header}\ninf,1\n") fails :bad_numbers(:not_a_number(1))
}

test "a table is read back exactly as it was written" (table: Table) {
  expect parse(format(table)).endpoints == table.endpoints
}

test "extreme and neighboring margins survive being written" {
  var table = Table.new(Endpoint { margin: F64.min_value(), probability: 1e-9 })
  for margin in [-0.0, F64.from_bits(1), 0.1, 0.1.nextafter(1.0), F64.max_value()] {
    table.push(Endpoint { margin, probability: 1.0 / 3.0 })
  }

  expect parse(format(table)).endpoints == table.endpoints
}
