const largest: Amount = 999_999_999_999_999_999

fn weighted(cycle: [Amount], start: Side, modulus: Modulus, adds_digits: Bool = false) -> Formula {
  Formula { method: :weighted(Weights { cycle, start, adds_digits }), modulus }
}

test "weights repeat, from either side" {
  expect weighted([7, 3, 1], :left, 1000).remainder([1, 2, 3, 4]) == 7 + 6 + 3 + 28
  expect weighted([7, 3, 1], :right, 1000).remainder([1, 2, 3, 4]) == 28 + 9 + 2 + 7
}

test "adding each product's digits gives Luhn's check" {
  luhn = weighted([1, 2], :right, 10, adds_digits: true)
  expect luhn.remainder([7, 9, 9, 2, 7, 3, 9, 8, 7, 1, 3]) == 0
  expect weighted([9], :left, 100, adds_digits: true).remainder([33]) == 2 + 9 + 7
}

test "values read as one number take as many digits as they have" {
  expect Formula { method: :as_number, modulus: largest }.remainder([0, 9, 10, 0, 100]) == 9_100_100
}

// The expected remainders come from Python's whole numbers.
test "the largest values don't overflow, however many there are" {
  values = List<Amount>.filled(200, largest)
  modulus: Modulus = 999_999_999_999_999_989
  expect Formula { method: :as_number, modulus }.remainder(values) == 592_178_903_016_276_104
  expect weighted([largest], :left, modulus).remainder(values) == 20_000
  expect weighted([largest], :left, modulus, adds_digits: true).remainder(values) == 32_400
}

test "a trace gives the remainder of the edited values" (
  formula: Formula,
  head: List<Amount>,
  edits: List<(Amount, Amount)>,
  tail: List<Amount>,
) {
  written = edits.map(pair => pair.1)
  trace = formula.trace(head + edits.map(pair => pair.0) + tail)
  expect trace.remainder_with(head.size, written) == formula.remainder(head + written + tail)
}
