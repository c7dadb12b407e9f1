import ../tests/helpers { described, slips_of }

// The only valid number is 1234.
const only_1234 = """
  country Onlyland
  field a 2 digits
  field b 2 digits
  check c
    over a b
    as one number
    modulus 10000
    expect remainder 1234
  use c
  """

test "a wrong character is located" {
  expect slips_of(only_1234, "9234") == "wrong 0"
  expect slips_of(only_1234, "1 2 3 5") == "wrong 3"
}

test "a swap is located, even across fields and spacing" {
  expect slips_of(only_1234, "2134") == "swapped 0 likely"
  expect slips_of(only_1234, "13 24") == "swapped 1 likely"
  expect slips_of(only_1234, "1243") == "swapped 2 likely"
}

test "a missing or an extra character is located, at either end or between fields" {
  expect slips_of(only_1234, "234") == "missing 0"
  expect slips_of(only_1234, "12 4") == "missing 2"
  expect slips_of(only_1234, "123") == "missing 3"
  expect slips_of(only_1234, "é1234") == "extra 0"
  expect slips_of(only_1234, "12 234") == "extra 1 likely"
  expect slips_of(only_1234, "12345") == "extra 4"
  expect slips_of(described("field a 1 letters"), " ") == "missing 0 marked"
}

test "nothing is offered when one slip isn't enough" {
  expect slips_of(only_1234, each("9934", "3214", "12", "123456", "1O3O", "1O35")) == ""
}

test "a character that doesn't belong is a slip if replacing or swapping it mends the number" {
  expect slips_of(only_1234, "I234") == "wrong 0"
  expect slips_of(described("field a 1 letters; field b 2 digits"), "1A2")
    == "swapped 0 likely marked"
  expect slips_of(described("field a 1 digits; field b 1 digits X; field c 1 digits"), "12X")
    == "swapped 1 likely marked, wrong 2 marked"
}

test "a slip in the branch is judged by the checks of the branch that it leads to" {
  other = "check d\nover b\nas one number\nmodulus 100\nexpect remainder 77"
  expect slips_of("{only_1234}\n{other}\nuse d when a 15 21", "1277") == "swapped 0 likely, wrong 1"
  expect slips_of("{only_1234}\nunchecked when a 92", "1235") == "wrong 3, wrong 0 marked"
}

test "a position that can lead to a valid number isn't marked as unchecked" {
  expect slips_of("{only_1234}\nunchecked when a 02 92", "5234") == "wrong 0"
}

test "a long number's slips are found" {
  check = "check c; over a; as one number; modulus 999999999999999989; expect remainder 0; use c"
  long = described("field a 1+ digits; {check}")
  zeros = "0".repeat(2500)
  expect slips_of(long, "{zeros}7{zeros}") == "wrong 2500"
}
