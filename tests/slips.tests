// Tests which slips a rejection lists, which are marked or likely, and their order.

import random
import ../acct { Country, Rejection, Verdict, offsets }
import ../src/slips { Slip }
import ./countries { iban, marenia, tinyland }
import ./helpers { described, outcome, slips_of }
import ./made_up { draw_trial }
import ./model { Land }

// The only valid number is 1234.
const only_1234 = """
  country Onlyland
  field a 2 digits
  field b 2 digits
  check c
    over a b
    as one number
    modulus 10000
    expect remainder 1234
  use c
  """

const sumland = """
  country Sumland
  field branch 1 digits
  field account 2 digits
  alike 4 9
  check main
    over branch account
    weights 1 from left
    modulus 10
    expect remainder 0
  unchecked when branch 9
  use main
  """

// Where each kind of slip is found.

test "a rejection points at the slip" {
  :rejected(rejection) = Country.compile(iban).check("GB82 WEST 1234 5689 7654 32") else {
    panic("it wasn't rejected")
  }

  expect rejection.slips.has(Slip {
    kind: :swapped,
    position: 14,
    is_unchecked: false,
    is_likely: true,
  })
}

test "a wrong character is located" {
  expect slips_of(only_1234, "9234") == "wrong 0"
  expect slips_of(only_1234, "1 2 3 5") == "wrong 3"
}

test "a swap is located, even across fields and spacing" {
  expect slips_of(only_1234, "2134") == "swapped 0 likely"
  expect slips_of(only_1234, "13 24") == "swapped 1 likely"
  expect slips_of(only_1234, "1243") == "swapped 2 likely"
}

test "a character that doesn't belong is a slip if replacing or swapping it mends the number" {
  expect slips_of(only_1234, "I234") == "wrong 0"
  expect slips_of(described("field a 1 letters; field b 2 digits"), "1A2")
    == "swapped 0 likely marked"
  expect slips_of(described("field a 1 digits; field b 1 digits X; field c 1 digits"), "12X")
    == "swapped 1 likely marked, wrong 2 marked"
}

test "nothing is offered when one slip isn't enough" {
  expect slips_of(only_1234, each("9934", "3214", "12", "123456", "1O3O", "1O35")) == ""
}

test "a number with two slips has a fault, but no slips" {
  (typed, fault) = each(("0042", "too_short(6)"), ("OO4218", "wrong_characters([0, 1])"))
  expect outcome(tinyland, typed) == fault
  expect slips_of(tinyland, typed) == ""
}

test "a mark for text direction moves a slip's byte, but not its position" {
  pasted = "\u{200e}MQ39 SEA0 0001 2354 678"
  expect Country.compile(marenia).check(pasted) == :rejected(Rejection {
    fault: :failed_check("whole"),
    slips: [
      Slip { kind: :swapped, position: 14, is_unchecked: false, is_likely: true },
      Slip { kind: :missing, position: 5, is_unchecked: false, is_likely: false },
      Slip { kind: :wrong, position: 6, is_unchecked: false, is_likely: false },
      Slip { kind: :missing, position: 6, is_unchecked: false, is_likely: false },
      Slip { kind: :wrong, position: 9, is_unchecked: false, is_likely: false },
      Slip { kind: :missing, position: 10, is_unchecked: false, is_likely: false },
      Slip { kind: :wrong, position: 11, is_unchecked: false, is_likely: false },
      Slip { kind: :wrong, position: 13, is_unchecked: false, is_likely: false },
      Slip { kind: :missing, position: 19, is_unchecked: false, is_likely: false },
    ],
  })

  expect offsets(pasted)[0] == 3
}

test "a long number's slips are found" {
  check = "check c; over a; as one number; modulus 999999999999999989; expect remainder 0; use c"
  long = described("field a 1+ digits; {check}")
  zeros = "0".repeat(2500)
  expect slips_of(long, "{zeros}7{zeros}") == "wrong 2500"
}

// Missing and extra characters.

test "a missing or an extra character is located, at either end or between fields" {
  expect slips_of(only_1234, "234") == "missing 0"
  expect slips_of(only_1234, "12 4") == "missing 2"
  expect slips_of(only_1234, "123") == "missing 3"
  expect slips_of(only_1234, "é1234") == "extra 0"
  expect slips_of(only_1234, "12 234") == "extra 1 likely"
  expect slips_of(only_1234, "12345") == "extra 4"
  expect slips_of(described("field a 1 letters"), " ") == "missing 0 marked"
}

test "a dropped or a doubled character is found, whatever the fault" {
  expect outcome(marenia, "MQ39 SEA0 001 2345 678") == "too_short(19)"
  expect slips_of(marenia, "MQ39 SEA0 001 2345 678") == "missing 7 likely, missing 10, missing 12"
  expect outcome(marenia, "MMQ39 SEA0 0001 2345 678") == "wrong_characters([1, 2, 4])"
  expect slips_of(marenia, "MMQ39 SEA0 0001 2345 678") == "extra 0 likely"
}

test "a number of the wrong length has the slips that would mend its length" {
  expect outcome(tinyland, "04218") == "too_short(6)"
  expect slips_of(tinyland, "04218") == "missing 0 likely, missing 2 likely, missing 4, missing 5"
  expect outcome(tinyland, each("0004218", "00421?8")) == "too_long(6)"
  expect slips_of(tinyland, "0004218") == "extra 0 likely"
  expect slips_of(tinyland, "00421?8") == "extra 5"
}

test "missing and extra characters are sought in up to 100 typed ones, not counting spacing" {
  zero = each("0", "0 ")
  (length, typed, fault, found) = each(
    (99, zero.repeat(100), "too_long(99)", "extra 0 likely"),
    (101, zero.repeat(100), "too_short(101)", "missing 0 likely"),
    (100, zero.repeat(101), "too_long(100)", ""),
    (102, zero.repeat(101), "too_short(102)", ""),
    (101, "O" + zero.repeat(100), "wrong_characters([0])", "wrong 0 likely"),
  )

  description = tinyland.replace("6 digits", "{length} digits")
  expect outcome(description, typed) == fault
  expect slips_of(description, typed) == found
}

test "a run's own character doesn't count inside the run, even to make a slip likely" {
  // A 5 mends this number anywhere, and so does an F, whose value is the same.
  fives = """
    country Fives
    field account 4 digits F
    letters F=5
    check main
      over account
      weights 1 from left
      modulus 10
      expect remainder 0
    use main
    """

  expect slips_of(fives, "555") == "missing 0 likely, missing 1, missing 2, missing 3"
}

test "at one position, a wrong character comes before a missing one" {
  expect slips_of(marenia, "MQ39 SEA0 0001 2354 678")
    == "swapped 14 likely, missing 5, wrong 6, missing 6, wrong 9, missing 10, wrong 11, wrong 13, missing 19"
}

// Slips that lead to another branch.

test "a slip in the branch is judged by the checks of the branch that it leads to" {
  other = "check d\nover b\nas one number\nmodulus 100\nexpect remainder 77"
  expect slips_of("{only_1234}\n{other}\nuse d when a 15 21", "1277") == "swapped 0 likely, wrong 1"
  expect slips_of("{only_1234}\nunchecked when a 92", "1235") == "wrong 3, wrong 0 marked"
}

test "a position that can lead to a valid number isn't marked as unchecked" {
  expect slips_of("{only_1234}\nunchecked when a 02 92", "5234") == "wrong 0"
}

test "a branch is judged afresh once a character is put in or taken out" {
  expect slips_of(sumland, "94") == "missing 0, missing 1 likely marked, missing 2 marked"
  expect slips_of(sumland, "9551") == "extra 1 likely marked, extra 3 marked"
}

// Lookalikes.

test "a lookalike is never read as the character that it looks like" {
  expect outcome(tinyland, "004218") == "valid 004218"
  expect outcome(tinyland, "o04218") == "wrong_characters([0])"
  expect outcome(tinyland, "004278") == `failed_check("main")`
}

test "a wrong character is likely if its lookalike mends the number, in either direction" {
  expect slips_of(tinyland, "o04218") == "wrong 0 likely"
  expect slips_of(tinyland, "004278")
    == "wrong 4 likely, wrong 0, wrong 1, wrong 2, wrong 3, wrong 5"
  expect slips_of(tinyland, "000061")
    == "wrong 5 likely, wrong 0, wrong 1, wrong 2, wrong 3, wrong 4"
}

test "two characters aren't alike just because each is alike to a third" {
  chained = "{tinyland}\nalike 1 I"
  expect slips_of(chained, "0042I8") == "wrong 4 likely"
  expect slips_of(chained, "00006I") == "wrong 5"
}

test "a lookalike that leads to an unchecked branch makes only a marked slip likely" {
  expect slips_of(sumland, "412") == "wrong 0, wrong 1, wrong 2"
  expect slips_of(sumland, "447") == "wrong 1 likely, wrong 2, wrong 0 likely marked"
}

test "lookalikes bring a slip to the front, and change nothing else" {
  typed = "MQ39 SEA0 0007 2345 678"
  rest = "wrong 12, missing 14, missing 15, wrong 16, missing 16, wrong 18"
  expect outcome(marenia, typed) == `failed_check("whole")`
  expect slips_of(marenia, typed) == "wrong 11 likely, missing 5, missing 6, {rest}"

  bare = marenia.replace("\nalike", "\n# alike")
  expect outcome(bare, typed) == `failed_check("whole")`
  expect slips_of(bare, typed) == "missing 5, missing 6, wrong 11, {rest}"
}

// The rest are on made-up countries.

test "without its `alike` lines, a country gives the same verdicts, slips and marks" (seed: u32) {
  var rng = random.new(seed)
  trial = draw_trial(edit rng)
  country = Country.compile(trial.land.description())
  bare = Country.compile(Land { ..trial.land, alike: [] }.description())
  for _ in 0..6 {
    number = trial.draw_number(edit rng)
    expect unranked(country.check(number)) == unranked(bare.check(number))
  }
}

// Leaves out which slips are likely, and their order.
fn unranked(take verdict: Verdict) -> Verdict {
  if edit verdict is :rejected(rejection) {
    for edit slip in rejection.slips { slip.is_likely = false }
    rejection.slips.sort_by(slip => (slip.position, Int(slip.kind)))
  }

  verdict
}
