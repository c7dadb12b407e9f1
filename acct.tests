import ./tests/helpers { described, outcome, refusal, slips_of }

const plain = """
  country Plainland
  field country is PL
  field branch 3 digits
  field account 4-6 digits A-F
  """

test "a number comes back in its fields, with its leading zeros" {
  country = Country.compile(plain)
  expect country.name() == "Plainland"
  expect country.check("pl 00-7000.0a") == :unchecked(Account {
    number: "PL0070000A",
    grouped: "PL 007 0000A",
    fields: [
      Field { name: "country", value: "PL" },
      Field { name: "branch", value: "007" },
      Field { name: "account", value: "0000A" },
    ],
  })
}

test "a short number isn't padded, and a long one isn't trimmed" {
  expect outcome(plain, "PL 007 001") == "too_short(9)"
  expect outcome(plain, "PL 007 0000001") == "too_long(11)"
  expect outcome(plain, " ") == "too_short(9)"
}

test "a character that doesn't belong is pointed out, and never read as its lookalike" {
  expect outcome(plain, "PL O07 12é4") == "wrong_characters([2, 7])"
  expect outcome(plain, "PL 007 1234\u{0}") == "wrong_characters([9])"
  expect offsets("PL O07 12é4") == [0, 1, 3, 4, 5, 7, 8, 9, 11]
}

test "bytes that aren't UTF-8 are rejected" {
  typed = concat(["PL007", [0xa0], "1234"])
  expect outcome(plain, typed) == "not_text"
  expect offsets(typed).is_empty()
}

test "a country may choose its own groups" {
  expect Country.compile("{plain}\ngroups 4").check("P L00700 00A")
    is :unchecked(Account { grouped: "PL00 7000 0A", .. })
}

// A real scheme, whose published example shows that the arithmetic is the usual one.
const iban = """
  country British IBAN
  field country is GB
  field key 2 digits
  field bank 4 letters
  field branch 6 digits
  field account 8 digits
  groups 4
  letters A-Z=10
  check whole
    over bank branch account country key
    as one number
    modulus 97
    expect remainder 1
  use whole
  """

test "a number is valid only if it passes its check" {
  expect outcome(iban, "gb82west12345698765432") == "valid GB82 WEST 1234 5698 7654 32"
  expect outcome(iban, "GB82 WEST 1234 5698 7654 33") == `failed_check("whole")`
}

test "a country with no check has only unchecked numbers" {
  expect outcome(plain, "PL0070000") == "unchecked PL 007 0000"
}

test "Spain's published example passes both of its keys" {
  key = "weights 6 3 7 9 10 5 8 4 2 1 from right\nmodulus 11"
  replacements = "replace 11 with 0\nreplace 10 with 1"
  spain = """
    country Spain
    field office 8 digits
    field office_key 1 digits
    field account_key 1 digits
    field account 10 digits
    check office
      over office
      {key}
      expect office_key = 11 - remainder
      {replacements}
    check account
      over account
      {key}
      expect account_key = 11 - remainder
      {replacements}
    use office account
    """

  expect outcome(spain, "2100 0418 45 0200051332") == "valid 21000418 4 5 0200051332"
  expect outcome(spain, "2100 0418 55 0200051332") == `failed_check("office")`
  expect outcome(spain, "2100 0418 46 0200051332") == `failed_check("account")`
  expect outcome(spain, "0000 0000 01 1000000000") == "valid 00000000 0 1 1000000000"
}

test "an ISBN's key may be an X" {
  isbn = """
    country ISBN-10
    field book 9 digits
    field key 1 digits X
    letters X=10
    check main
      over book
      weights 1 2 3 4 5 6 7 8 9 from left
      modulus 11
      expect key = remainder
    use main
    """

  expect outcome(isbn, "0-8044-2957-x") == "valid 080442957 X"
  expect outcome(isbn, "0-8044-2957-{each(0..10)}") == `failed_check("main")`
}

const veldoria: Str = embed "countries/veldoria.txt"

// The savings check gives this account the key 6, and the modern one gives the keys in the table.
test outcome {
  veldoria, "01 020 004217 X" => "valid 01 020 004217 X"
  veldoria, "07 099 004217 7" => "valid 07 099 004217 7"
  veldoria, "07 100 004217 6" => "valid 07 100 004217 6"
  veldoria, "07 100 004217 4" => `failed_check("savings")`
  veldoria, "07 199 004217 6" => "valid 07 199 004217 6"
  veldoria, "07 200 004217 6" => `failed_check("modern")`
  veldoria, "07 200 004217 0" => "valid 07 200 004217 0"
  veldoria, "07 250 004217 6" => "valid 07 250 004217 6"
  veldoria, "08 100 004217 6" => `failed_check("modern")`
  veldoria, "07 899 004217 8" => "valid 07 899 004217 8"
}

test "a branch with no known check is unchecked, even if the usual check would pass" {
  expect outcome(veldoria, "07 900 004217 5") == "unchecked 07 900 004217 5"
  expect outcome(veldoria, "07 999 004217 {each(0..10)}").starts_with("unchecked")
}

test "an unchecked branch's numbers still have to fit the layout" {
  expect outcome(veldoria, "07 900 0O4217 5") == "wrong_characters([6])"
  expect outcome(veldoria, "07 900 4217 5") == "too_short(11)"
}

test "a branch that no line covers is unchecked" {
  partial = "{iban} when branch 100000-199999"
  expect outcome(partial, "GB82 WEST 1234 5698 7654 32").starts_with("valid")
  expect outcome(partial, "GB82 WEST 2234 5698 7654 32").starts_with("unchecked")
}

test "the first exception that applies is the one that counts" {
  overlapping = "{iban} when bank WEST\nunchecked when branch 123456"
  expect outcome(overlapping, "GB82 WEST 1234 5698 7654 32").starts_with("valid")
  expect outcome(overlapping, "GB82 EAST 1234 5698 7654 32").starts_with("unchecked")
}

test "a rejection points at the slip" {
  :rejected(rejection) = Country.compile(iban).check("GB82 WEST 1234 5689 7654 32") else {
    panic("it wasn't rejected")
  }

  expect rejection.slips.has(Slip {
    kind: :swapped,
    position: 14,
    is_unchecked: false,
    is_likely: true,
  })
}

const marenia: Str = embed "countries/marenia.txt"

test "a good number is valid with the dashes and marks that pasting brings" {
  pasted = each(
    "MQ39 SEA0\u{ad}0001 2345 678",
    "\u{202a}MQ39\u{2212}SEA0\u{ff0d}0001\u{200e}2345 678\u{202c}",
  )

  expect outcome(marenia, pasted) == "valid MQ39 SEA0 0001 2345 678"
}

test "a mark for text direction moves a slip's byte, but not its position" {
  pasted = "\u{200e}MQ39 SEA0 0001 2354 678"
  expect Country.compile(marenia).check(pasted) == :rejected(Rejection {
    fault: :failed_check("whole"),
    slips: [
      Slip { kind: :swapped, position: 14, is_unchecked: false, is_likely: true },
      Slip { kind: :missing, position: 5, is_unchecked: false, is_likely: false },
      Slip { kind: :wrong, position: 6, is_unchecked: false, is_likely: false },
      Slip { kind: :missing, position: 6, is_unchecked: false, is_likely: false },
      Slip { kind: :wrong, position: 9, is_unchecked: false, is_likely: false },
      Slip { kind: :missing, position: 10, is_unchecked: false, is_likely: false },
      Slip { kind: :wrong, position: 11, is_unchecked: false, is_likely: false },
      Slip { kind: :wrong, position: 13, is_unchecked: false, is_likely: false },
      Slip { kind: :missing, position: 19, is_unchecked: false, is_likely: false },
    ],
  })

  expect offsets(pasted)[0] == 3
}

test "the mark that shows digits in reverse order is a wrong character" {
  expect outcome(marenia, "MQ39 SEA0 0001\u{202e}2345 678") == "wrong_characters([12])"
}

// Its branches may have letters, and these lines begin at line 10.
fn mixland(exceptions: Str) -> Text {
  """
    country Mixland
    field branch 3 digits letters
    field account 3 digits
    letters A-Z=10
    check main
      over branch account
      weights 1 from left
      modulus 10
      expect remainder 0
    {exceptions}
    use main
    """
}

fn with_unchecked_range(range: Str, typed: Str) -> Text {
  outcome(mixland("unchecked when branch {range}"), typed)
}

test with_unchecked_range {
  "900-999", "910 124" => "unchecked 910 124"
  "900-999", "91O 124" => `failed_check("main")`
  "900-999", "90A 001" => "valid 90A 001"
  "A00-A99", "A42 000" => "unchecked A42 000"
  "A00-A99", "A4B 000" => `failed_check("main")`
  "AAA-AZZ", "ABC 000" => "unchecked ABC 000"
  "AAA-AZZ", "AB1 000" => `failed_check("main")`
  "900-9ZZ", "910 124" => "unchecked 910 124"
  "900-9ZZ", "91O 124" => "unchecked 91O 124"
  "900-9ZZ", "9ZZ 000" => "unchecked 9ZZ 000"
}

test "a range of digits doesn't hide a branch that has a letter" {
  below = "use main when branch 90A"
  expect Country.compile(mixland("unchecked when branch 900-999\n{below}")) succeeds
  expect Country.compile(mixland("unchecked when branch 900-9ZZ\n{below}")) fails BadDescription {
    line: 11,
    ..,
  }
}

test "ranges of digits hide one that lies across them, although letters lie between them" {
  above = "use main when branch 100-199\nuse main when branch 200-299"
  expect Country.compile(mixland("{above}\nunchecked when branch 150-250")) fails BadDescription {
    line: 12,
    ..,
  }
}

const tinyland = """
  country Tinyland
  field account 6 digits
  alike 1 7
  alike 0 O
  check main
    over account
    weights 1 2 from right adding digits
    modulus 10
    expect remainder 0
  use main
  """

test "a faulty `alike` line is refused with its number" {
  faulty = each("alike 1", "alike 1 7 1", "alike 17 4", "alike 0 o")
  expect Country.compile(tinyland.replace("alike 1 7", faulty)) fails BadDescription { line: 3, .. }
}

test "a lookalike is never read as the character that it looks like" {
  expect outcome(tinyland, "004218") == "valid 004218"
  expect outcome(tinyland, "o04218") == "wrong_characters([0])"
  expect outcome(tinyland, "004278") == `failed_check("main")`
}

test "a wrong character is likely if its lookalike mends the number, in either direction" {
  expect slips_of(tinyland, "o04218") == "wrong 0 likely"
  expect slips_of(tinyland, "004278")
    == "wrong 4 likely, wrong 0, wrong 1, wrong 2, wrong 3, wrong 5"
  expect slips_of(tinyland, "000061")
    == "wrong 5 likely, wrong 0, wrong 1, wrong 2, wrong 3, wrong 4"
}

test "two characters aren't alike just because each is alike to a third" {
  chained = "{tinyland}\nalike 1 I"
  expect slips_of(chained, "0042I8") == "wrong 4 likely"
  expect slips_of(chained, "00006I") == "wrong 5"
}

const sumland = """
  country Sumland
  field branch 1 digits
  field account 2 digits
  alike 4 9
  check main
    over branch account
    weights 1 from left
    modulus 10
    expect remainder 0
  unchecked when branch 9
  use main
  """

test "a lookalike that leads to an unchecked branch makes only a marked slip likely" {
  expect slips_of(sumland, "412") == "wrong 0, wrong 1, wrong 2"
  expect slips_of(sumland, "447") == "wrong 1 likely, wrong 2, wrong 0 likely marked"
}

test "a branch is judged afresh once a character is put in or taken out" {
  expect slips_of(sumland, "94") == "missing 0, missing 1 likely marked, missing 2 marked"
  expect slips_of(sumland, "9551") == "extra 1 likely marked, extra 3 marked"
}

test "lookalikes bring a slip to the front, and change nothing else" {
  typed = "MQ39 SEA0 0007 2345 678"
  rest = "wrong 12, missing 14, missing 15, wrong 16, missing 16, wrong 18"
  expect outcome(marenia, typed) == `failed_check("whole")`
  expect slips_of(marenia, typed) == "wrong 11 likely, missing 5, missing 6, {rest}"

  bare = marenia.replace("\nalike", "\n# alike")
  expect outcome(bare, typed) == `failed_check("whole")`
  expect slips_of(bare, typed) == "missing 5, missing 6, wrong 11, {rest}"
}

test "a dropped or a doubled character is found, whatever the fault" {
  expect outcome(marenia, "MQ39 SEA0 001 2345 678") == "too_short(19)"
  expect slips_of(marenia, "MQ39 SEA0 001 2345 678") == "missing 7 likely, missing 10, missing 12"
  expect outcome(marenia, "MMQ39 SEA0 0001 2345 678") == "wrong_characters([1, 2, 4])"
  expect slips_of(marenia, "MMQ39 SEA0 0001 2345 678") == "extra 0 likely"
}

test "at one position, a wrong character comes before a missing one" {
  expect slips_of(marenia, "MQ39 SEA0 0001 2354 678")
    == "swapped 14 likely, missing 5, wrong 6, missing 6, wrong 9, missing 10, wrong 11, wrong 13, missing 19"
}

test "a number of the wrong length has the slips that would mend its length" {
  expect outcome(tinyland, "04218") == "too_short(6)"
  expect slips_of(tinyland, "04218") == "missing 0 likely, missing 2 likely, missing 4, missing 5"
  expect outcome(tinyland, each("0004218", "00421?8")) == "too_long(6)"
  expect slips_of(tinyland, "0004218") == "extra 0 likely"
  expect slips_of(tinyland, "00421?8") == "extra 5"
}

test "a number with two slips has a fault, but no slips" {
  (typed, fault) = each(("0042", "too_short(6)"), ("OO4218", "wrong_characters([0, 1])"))
  expect outcome(tinyland, typed) == fault
  expect slips_of(tinyland, typed) == ""
}

test "missing and extra characters are sought in up to 100 typed ones, not counting spacing" {
  zero = each("0", "0 ")
  (length, typed, fault, found) = each(
    (99, zero.repeat(100), "too_long(99)", "extra 0 likely"),
    (101, zero.repeat(100), "too_short(101)", "missing 0 likely"),
    (100, zero.repeat(101), "too_long(100)", ""),
    (102, zero.repeat(101), "too_short(102)", ""),
    (101, "O" + zero.repeat(100), "wrong_characters([0])", "wrong 0 likely"),
  )

  description = tinyland.replace("6 digits", "{length} digits")
  expect outcome(description, typed) == fault
  expect slips_of(description, typed) == found
}

test "a run's own character doesn't count inside the run, even to make a slip likely" {
  // A 5 mends this number anywhere, and so does an F, whose value is the same.
  fives = """
    country Fives
    field account 4 digits F
    letters F=5
    check main
      over account
      weights 1 from left
      modulus 10
      expect remainder 0
    use main
    """

  expect slips_of(fives, "555") == "missing 0 likely, missing 1, missing 2, missing 3"
}

const longland = "country Longland\nfield account 99 digits\nlabel ACCT"

test "a faulty `label` line is refused with its number" {
  faulty = each("label", "label acct", "label NO1", "label ACCT:")
  expect Country.compile(longland) succeeds
  expect Country.compile(longland.replace("label ACCT", faulty)) fails BadDescription {
    line: 3,
    ..,
  }
}

test "a number with a label in front comes back without it" {
  country = Country.compile(marenia)
  verdict = country.check(each("IBAN MQ39 SEA0 0001 2345 678", "iban: mq39 sea 000012345678"))
  expect verdict is :valid(Account { number: "MQ39SEA000012345678", .. })
  expect verdict == country.check("MQ39 SEA0 0001 2345 678")
}

test "spacing doesn't count in a label, or around it" {
  label = each("IBAN", "I.B.A.N. : ", "\u{feff} IBAN\u{a0}:")
  expect outcome(marenia, "{label}MQ39SEA000012345678") == "valid MQ39 SEA0 0001 2345 678"
  expect outcome(veldoria, "ACCOUNTNO123450012348") == "valid 12 345 001234 8"
}

test "positions take in the label and its colon, and lengths don't" {
  expect outcome(marenia, "IBAN: MQ39 SEA0 0001 2354 678") == `failed_check("whole")`
  expect slips_of(marenia, "IBAN: MQ39 SEA0 0001 2354 678")
    == "swapped 19 likely, missing 10, wrong 11, missing 11, wrong 14, missing 15, wrong 16, wrong 18, missing 24"
  expect outcome(marenia, "IBAN MQ39 SEA0 001 2345 678") == "too_short(19)"
  expect slips_of(marenia, "IBAN MQ39 SEA0 001 2345 678")
    == "missing 11 likely, missing 14, missing 16"
  expect outcome(marenia, "IBAN:") == "too_short(19)"
  expect slips_of(marenia, "IBAN:") == ""
  expect offsets("IBAN: MQ") == [0, 1, 2, 3, 4, 6, 7]
}

test "a country takes the longest of its own labels" {
  label = each("Account", "Account no.", "Kto.:")
  expect outcome(veldoria, "{label} 12-345-001234-8") == "valid 12 345 001234 8"
  expect outcome(veldoria, "KTO 12-900-001234-5") == "unchecked 12 900 001234 5"
  expect outcome(veldoria, "Kto 12-345-O01234-8") == "wrong_characters([8])"
  expect slips_of(veldoria, "Kto 12-345-O01234-8") == "wrong 8 likely"
  expect outcome(veldoria, "IBAN 12-345-001234-8") == "too_long(14)"
  expect slips_of(veldoria, "IBAN 12-345-001234-8") == ""
}

test "a misspelt label, a second label or a stray colon is part of the number" {
  (front, fault, found) = each(
    ("IBAM", "wrong_characters([0, 1, 2, 3, 6])", ""),
    ("IBAN IBAN", "wrong_characters([4, 5, 6, 7, 10])", ""),
    ("IBAN::", "wrong_characters([5, 6, 7, 9])", "extra 5"),
    ("IBAN\u{ff1a}", "wrong_characters([4, 5, 6, 8])", "extra 4"),
    (":", "wrong_characters([0, 1, 2, 4])", "extra 0"),
  )

  typed = "{front} MQ39 SEA0 0001 2345 678"
  expect outcome(marenia, typed) == fault
  expect slips_of(marenia, typed) == found
}

test "a label doesn't count toward the 100 characters" {
  expect outcome(longland, "ACCT {"0".repeat(100)}") == "too_long(99)"
  expect slips_of(longland, "ACCT {"0".repeat(100)}") == "extra 4 likely marked"
  expect slips_of(longland.replace("99", "100"), "ACCT {"0".repeat(101)}") == ""
}

const clash = "a number could be taken for this label"

test "a label is refused if one slip in a number would spell it" {
  expect refusal("field bank 2 digits letters; field account 3-6 digits; label KTO") == "4: {clash}"
}

const norway = "field country is NO; field account 13 digits"

test "a label is refused if it would take the start of a number that's behind a shorter one" {
  expect refusal("field account 6-12 digits letters; label ACCOUNT; label ACCOUNT NO")
    == "3: {clash}"
  expect refusal("{norway}; label IBAN; label IBAN NO") == "5: {clash}"
  expect refusal("{norway}; label IBAN NO; label IBAN") == "4: {clash}"
}

test "a label is refused if it could come back as part of the number" {
  expect refusal("field account 6-12 digits letters; label KTO") == "3: {clash}"
  expect refusal("field bank 2 digits letters; field account 2-6 digits letters; label KTO")
    == "4: {clash}"
  expect refusal("field country is PL; field branch 3 digits; label PL") == "4: {clash}"
  expect refusal("field account 6 digits; label N") == "3: {clash}"
}

const prefix_xyz = "field prefix is XYZ; field account 6 digits"

test "a label is refused if it's within one slip of how a number begins, and only then" {
  near = each("XY", "XAZ", "YXZ", "YZ", "AXYZ", "XYZA", "A")
  expect refusal("{prefix_xyz}; label {near}") == "4: {clash}"
  expect refusal("{prefix_xyz}; label {each("AB", "ZYX", "XYZAB")}") == "accepted"
}

test "a label that's two slips from a number is taken only where it's typed" {
  description = described("{prefix_xyz}; label XYZAB")
  expect outcome(description, each("XYZAB XYZ123456", "XYZ123456")) == "unchecked XYZ 123456"
}

test "a label may be another with more letters, if those don't clash, and may be given twice" {
  description = described("{norway}; label IBAN; label IBAN NUMBER; label IBAN")
  typed = "{each("IBAN", "IBAN number")} NO93 8601 1117 947"
  expect outcome(description, typed) == "unchecked NO 9386011117947"
}

test "a label is compared with every shorter one, and not just the next" {
  expect refusal("field a is NOXY; label IBAN; label IBAN NOXY") == "4: {clash}"
  expect refusal("field a is NOXY; label IBAN NOXY; label IBAN NO; label IBAN") == "3: {clash}"
  expect refusal("field a is NOXY; label IBAN NOXY; label IBAN NO") == "accepted"
}

test "a label is compared with the fields below it, at each of their lengths" {
  fields = "field bank 1-2 letters; field account 4 digits"
  expect refusal("label KTO; {fields}") == "2: {clash}"
  expect outcome(described("label IBAN; {fields}"), "IBAN AB1234") == "unchecked AB 1234"

  expect refusal("label AAAAAAZZ; field a 1+ A; field b is ZZ") == "2: {clash}"
  expect refusal("label AAAAAAZZ; field a 1-3 A; field b is ZZ") == "accepted"
  expect refusal("label KTO; field a {Size.largest()} letters") == "2: {clash}"
}

test "checks and exceptions have no say in whether a label clashes" {
  lines = mixland(each("", "unchecked when branch K00-KZZ")).replace("country Mixland\n", "")
  expect refusal("label KTO; {lines}") == "2: {clash}"
  expect refusal("label N; field account 200 digits") == "2: {clash}"
}

test "Veldoria may have one more label, unless that's another with a single letter after it" {
  expect Country.compile("{veldoria}label KTO NR") succeeds
  expect Country.compile("{veldoria}label KTO N") fails bad
    and bad.line == veldoria.lines().size + 1
}

test "any other fault is reported before a label that clashes" {
  fault = each("feild b 1 digits", "check main", "unchecked when a A", "label a")
  expect Country.compile(
    "country A\nlabel K\nfield a 1 letters\nunchecked when a A-C\n{fault}"
  ) fails BadDescription { line: 5, .. }

  expect Country.compile("label K\nfield a 1 letters") fails BadDescription { line: 0, .. }
  expect Country.compile("country A\nlabel K") fails BadDescription { line: 0, .. }
}

test "a word after a number is read as part of a field that takes letters and varies in length" {
  expect Country.compile(marenia).check("IBAN: MQ93 SEA0 0001 2345 773 EUR") is :valid(account)
    and account.fields[3] == Field { name: "account", value: "000012345773EUR" }
  expect outcome(marenia, "MQ39 SEA0 0001 2345 678 EUR") == `failed_check("whole")`
}

test "a slash that's typed for a 1 is dropped, and the shorter number may be valid" {
  expect outcome(veldoria, "12-345-002001-4") == "valid 12 345 002001 4"
  expect outcome(veldoria, "12-345-00200/-4") == "valid 12 345 00200 4"
}

test "a label behind the number is no label" {
  expect outcome(veldoria, "12-345-001234-8 KTO") == "too_long(14)"
  expect slips_of(veldoria, "12-345-001234-8 KTO") == ""
}

test "a key of one character may be any that has the right value" {
  keyland = """
    country Keyland
    field account 2 digits
    field key 1 digits A
    letters A=3
    check main
      over account
      weights 1 from left
      modulus 10
      expect key = remainder
    use main
    """

  expect Country.compile(keyland).check("12 3") is :valid(Account { number: "123", .. })
  expect Country.compile(keyland).check("12 a") is :valid(Account { number: "12A", .. })
  expect outcome(keyland, "13 A") == `failed_check("main")`
}

test "the fault names the first check on the `use` line that the number fails" {
  sixland = """
    country Sixland
    field account 2 digits
    check two
      over account
      as one number
      modulus 2
      expect remainder 0
    check three
      over account
      as one number
      modulus 3
      expect remainder 0
    use three two
    """

  expect outcome(sixland, "07") == `failed_check("three")`
  expect outcome(sixland, "03") == `failed_check("two")`
  expect outcome(sixland, "12") == "valid 12"
}
