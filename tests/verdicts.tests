// Tests the verdict on a number: its layout, its spacing and its checks.

import random
import ../acct { Account, Country, Field, offsets }
import ./countries { iban, marenia, plain, veldoria }
import ./helpers { outcome }
import ./made_up { draw_trial, with_spacing }
import ./model { spacing }

// How a number is read into its fields.

test "a number comes back in its fields, with its leading zeros" {
  country = Country.compile(plain)
  expect country.name() == "Plainland"
  expect country.check("pl 00-7000.0a") == :unchecked(Account {
    number: "PL0070000A",
    grouped: "PL 007 0000A",
    fields: [
      Field { name: "country", value: "PL" },
      Field { name: "branch", value: "007" },
      Field { name: "account", value: "0000A" },
    ],
  })
}

test "a country may choose its own groups" {
  expect Country.compile("{plain}\ngroups 4").check("P L00700 00A")
    is :unchecked(Account { grouped: "PL00 7000 0A", .. })
}

test "a short number isn't padded, and a long one isn't trimmed" {
  expect outcome(plain, "PL 007 001") == "too_short(9)"
  expect outcome(plain, "PL 007 0000001") == "too_long(11)"
  expect outcome(plain, " ") == "too_short(9)"
}

test "a character that doesn't belong is pointed out, and never read as its lookalike" {
  expect outcome(plain, "PL O07 12é4") == "wrong_characters([2, 7])"
  expect outcome(plain, "PL 007 1234\u{0}") == "wrong_characters([9])"
  expect offsets("PL O07 12é4") == [0, 1, 3, 4, 5, 7, 8, 9, 11]
}

test "bytes that aren't UTF-8 are rejected" {
  typed = concat(["PL007", [0xa0], "1234"])
  expect outcome(plain, typed) == "not_text"
  expect offsets(typed).is_empty()
}

test "a word after a number is read as part of a field that takes letters and varies in length" {
  expect Country.compile(marenia).check("IBAN: MQ93 SEA0 0001 2345 773 EUR") is :valid(account)
    and account.fields[3] == Field { name: "account", value: "000012345773EUR" }
  expect outcome(marenia, "MQ39 SEA0 0001 2345 678 EUR") == `failed_check("whole")`
}

// What counts as spacing.

test "a good number is valid with the dashes and marks that pasting brings" {
  pasted = each(
    "MQ39 SEA0\u{ad}0001 2345 678",
    "\u{202a}MQ39\u{2212}SEA0\u{ff0d}0001\u{200e}2345 678\u{202c}",
  )

  expect outcome(marenia, pasted) == "valid MQ39 SEA0 0001 2345 678"
}

test "the mark that shows digits in reverse order is a wrong character" {
  expect outcome(marenia, "MQ39 SEA0 0001\u{202e}2345 678") == "wrong_characters([12])"
}

test "a slash that's typed for a 1 is dropped, and the shorter number may be valid" {
  expect outcome(veldoria, "12-345-002001-4") == "valid 12 345 002001 4"
  expect outcome(veldoria, "12-345-00200/-4") == "valid 12 345 00200 4"
}

// Checks and keys.

test "a number is valid only if it passes its check" {
  expect outcome(iban, "gb82west12345698765432") == "valid GB82 WEST 1234 5698 7654 32"
  expect outcome(iban, "GB82 WEST 1234 5698 7654 33") == `failed_check("whole")`
}

test "a country with no check has only unchecked numbers" {
  expect outcome(plain, "PL0070000") == "unchecked PL 007 0000"
}

test "Spain's published example passes both of its keys" {
  key = "weights 6 3 7 9 10 5 8 4 2 1 from right\nmodulus 11"
  replacements = "replace 11 with 0\nreplace 10 with 1"
  spain = """
    country Spain
    field office 8 digits
    field office_key 1 digits
    field account_key 1 digits
    field account 10 digits
    check office
      over office
      {key}
      expect office_key = 11 - remainder
      {replacements}
    check account
      over account
      {key}
      expect account_key = 11 - remainder
      {replacements}
    use office account
    """

  expect outcome(spain, "2100 0418 45 0200051332") == "valid 21000418 4 5 0200051332"
  expect outcome(spain, "2100 0418 55 0200051332") == `failed_check("office")`
  expect outcome(spain, "2100 0418 46 0200051332") == `failed_check("account")`
  expect outcome(spain, "0000 0000 01 1000000000") == "valid 00000000 0 1 1000000000"
}

test "an ISBN's key may be an X" {
  isbn = """
    country ISBN-10
    field book 9 digits
    field key 1 digits X
    letters X=10
    check main
      over book
      weights 1 2 3 4 5 6 7 8 9 from left
      modulus 11
      expect key = remainder
    use main
    """

  expect outcome(isbn, "0-8044-2957-x") == "valid 080442957 X"
  expect outcome(isbn, "0-8044-2957-{each(0..10)}") == `failed_check("main")`
}

test "a key of one character may be any that has the right value" {
  keyland = """
    country Keyland
    field account 2 digits
    field key 1 digits A
    letters A=3
    check main
      over account
      weights 1 from left
      modulus 10
      expect key = remainder
    use main
    """

  expect Country.compile(keyland).check("12 3") is :valid(Account { number: "123", .. })
  expect Country.compile(keyland).check("12 a") is :valid(Account { number: "12A", .. })
  expect outcome(keyland, "13 A") == `failed_check("main")`
}

test "the fault names the first check on the `use` line that the number fails" {
  sixland = """
    country Sixland
    field account 2 digits
    check two
      over account
      as one number
      modulus 2
      expect remainder 0
    check three
      over account
      as one number
      modulus 3
      expect remainder 0
    use three two
    """

  expect outcome(sixland, "07") == `failed_check("three")`
  expect outcome(sixland, "03") == `failed_check("two")`
  expect outcome(sixland, "12") == "valid 12"
}

// The rest are on made-up countries.

test "a number may have any spacing in it, and no other character that isn't its own" {
  country = Country.compile("country Pairs\nfield pair 2 digits")
  var ignored = List<Char>()
  for code in 0..=0x10_ffff {
    c = Char.of(u32(code)) else continue
    if country.check("4{c}2") is :unchecked(_) { ignored.push(c) }
  }

  expect ignored == spacing.char_list().sorted()
}

test "the whole verdict agrees with the model, however the number is spaced" (seed: u32) {
  var rng = random.new(seed)
  trial = draw_trial(edit rng)
  country = Country.compile(trial.land.description())
  for _ in 0..12 {
    number = trial.draw_number(edit rng)
    expected = trial.land.verdict(number)
    expect country.check(number) == expected
    expect country.check(with_spacing(edit rng, number)) == expected
  }
}

// The comparisons above would show little if nearly every number were rejected for its layout.
test "the made-up numbers get every kind of verdict" {
  var rng = random.new(1), kinds = Map<Text, Int>()
  for _ in 0..1000 {
    trial = draw_trial(edit rng)
    match trial.land.verdict(trial.draw_number(edit rng)) {
      :valid(_) => kinds.increment("valid")
      :unchecked(_) => kinds.increment("unchecked")
      :rejected(rejection) => {
        kinds.increment("{rejection.fault}".cut('(').0)
        for slip in rejection.slips {
          kinds.increment("{slip.kind} {slip.is_unchecked} {slip.is_likely}")
        }
      }
    }
  }

  // Two ways to pass, four faults, and four kinds of slip that each may be marked. All but a
  // swap may be likely or not.
  expect kinds.size == 20 and kinds.all((_, count) => count >= 3)
}
