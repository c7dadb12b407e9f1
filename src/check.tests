const letters: Letters = Map.of_pairs([('A', 3), ('X', 10)])

fn passes(over: [Size], modulus: arithmetic.Modulus, expected: Expected, number: Str) -> Bool {
  check = Check { name: "main", over, formula: Formula { method: :as_number, modulus }, expected }
  check.passes(letters, number.words().map(word => copy word.bytes))
}

test "a check reads just its fields, in its own order, with the letters' values" {
  expect passes([2, 0], 10_000, :remainder(1032), "A2 99 X")
  expect not passes([0, 2], 10_000, :remainder(1032), "A2 99 X")
}

test "a key has to be exactly right, and not just leave the same remainder" {
  key = Key { field: 1, subtract_from: 98, replacements: Map() }
  expect passes([0], 97, :key(key), "96 02")
  expect not passes([0], 97, :key(key), "96 99")
}

test "a key may be a letter, be replaced, or never be issued" {
  key = Key { field: 1, subtract_from: 11, replacements: Map.of_pairs([(11, 0), (9, none)]) }
  expect passes([0], 11, :key(key), "1 X")
  expect passes([0], 11, :key(key), "0 0")
  expect not passes([0], 11, :key(key), "2 {each(0..10)}")
}

test "a key may be longer than any machine number" {
  key = Key { field: 1, subtract_from: none, replacements: Map() }
  expect passes([0], 97, :key(key), "5 {"0".repeat(60)}5")
  expect not passes([0], 97, :key(key), "5 1{"0".repeat(200)}5")
}
