import ./description
import ./typing

// Lists the slips as words, where "3" is a wrong character, "3-4" a swap, "^3" a missing character
// and "x3" an extra one, and "?" marks a slip that only leads to an unchecked branch.
fn slips_in(lines: Str, typed: Str) -> Text {
  scheme = description.compile("country Test\n{lines.replace("; ", "\n")}")
  find(scheme, typing.characters(typed))
    .map(slip => {
      word = match slip.kind {
        :wrong => "{slip.position}"
        :swapped => "{slip.position}-{slip.position + 1}"
        :missing => "^{slip.position}"
        :extra => "x{slip.position}"
      }

      "{word}{if slip.is_unchecked { "?" } else { "" }}"
    })
    .join(" ")
}

// The only valid number is 1234.
const only_1234 = "field a 2 digits; field b 2 digits; check c; over a b; as one number; modulus 10000; expect remainder 1234; use c"

test "a wrong character is located" {
  expect slips_in(only_1234, "9234") == "0"
  expect slips_in(only_1234, "1 2 3 5") == "3"
}

test "a swap is located, even across fields and spacing" {
  expect slips_in(only_1234, "2134") == "0-1"
  expect slips_in(only_1234, "13 24") == "1-2"
  expect slips_in(only_1234, "1243") == "2-3"
}

test "a missing or an extra character is located, at either end or between fields" {
  expect slips_in(only_1234, "234") == "^0"
  expect slips_in(only_1234, "12 4") == "^2"
  expect slips_in(only_1234, "123") == "^3"
  expect slips_in(only_1234, "é1234") == "x0"
  expect slips_in(only_1234, "12 234") == "x1"
  expect slips_in(only_1234, "12345") == "x4"
  expect slips_in("field a 1 letters", " ") == "^0?"
}

test "nothing is offered when one slip isn't enough" {
  expect slips_in(only_1234, each("9934", "3214", "12", "123456", "1O3O", "1O35")) == ""
}

test "a character that doesn't belong is a slip if replacing or swapping it mends the number" {
  expect slips_in(only_1234, "I234") == "0"
  expect slips_in("field a 1 letters; field b 2 digits", "1A2") == "0-1?"
  expect slips_in("field a 1 digits; field b 1 digits X; field c 1 digits", "12X") == "1-2? 2?"
}

test "a slip in the branch is judged by the checks of the branch that it leads to" {
  other = "check d; over b; as one number; modulus 100; expect remainder 77"
  expect slips_in("{only_1234}; {other}; use d when a 15 21", "1277") == "0-1 1"
  expect slips_in("{only_1234}; unchecked when a 92", "1235") == "3 0?"
}

test "a position that can lead to a valid number isn't marked as unchecked" {
  expect slips_in("{only_1234}; unchecked when a 02 92", "5234") == "0"
}

test "a long number's slips are found" {
  long = "field a 1+ digits; check c; over a; as one number; modulus 999999999999999989; expect remainder 0; use c"
  zeros = "0".repeat(2500)
  expect slips_in(long, "{zeros}7{zeros}") == "2500"
}
