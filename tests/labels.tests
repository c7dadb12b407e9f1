// Tests how a label is taken off a typed text, and which labels a country may have.

import random
import ../acct { Account, Country, offsets }
import ../src/lines { BadDescription }
import ./countries { marenia, mixland, veldoria }
import ./helpers { described, outcome, refusal, slips_of }
import ./made_up { draw_fields, draw_labeled, draw_lettered, with_slip, with_spacing }
import ./model { Land }

const longland = "country Longland\nfield account 99 digits\nlabel ACCT"

const norway = "field country is NO; field account 13 digits"

const prefix_xyz = "field prefix is XYZ; field account 6 digits"

const clash = "a number could be taken for this label"

// How a label is taken.

test "a number with a label in front comes back without it" {
  country = Country.compile(marenia)
  verdict = country.check(each("IBAN MQ39 SEA0 0001 2345 678", "iban: mq39 sea 000012345678"))
  expect verdict is :valid(Account { number: "MQ39SEA000012345678", .. })
  expect verdict == country.check("MQ39 SEA0 0001 2345 678")
}

test "spacing doesn't count in a label, or around it" {
  label = each("IBAN", "I.B.A.N. : ", "\u{feff} IBAN\u{a0}:")
  expect outcome(marenia, "{label}MQ39SEA000012345678") == "valid MQ39 SEA0 0001 2345 678"
  expect outcome(veldoria, "ACCOUNTNO123450012348") == "valid 12 345 001234 8"
}

test "positions take in the label and its colon, and lengths don't" {
  expect outcome(marenia, "IBAN: MQ39 SEA0 0001 2354 678") == `failed_check("whole")`
  expect slips_of(marenia, "IBAN: MQ39 SEA0 0001 2354 678")
    == "swapped 19 likely, missing 10, wrong 11, missing 11, wrong 14, missing 15, wrong 16, wrong 18, missing 24"
  expect outcome(marenia, "IBAN MQ39 SEA0 001 2345 678") == "too_short(19)"
  expect slips_of(marenia, "IBAN MQ39 SEA0 001 2345 678")
    == "missing 11 likely, missing 14, missing 16"
  expect outcome(marenia, "IBAN:") == "too_short(19)"
  expect slips_of(marenia, "IBAN:") == ""
  expect offsets("IBAN: MQ") == [0, 1, 2, 3, 4, 6, 7]
}

test "a country takes the longest of its own labels" {
  label = each("Account", "Account no.", "Kto.:")
  expect outcome(veldoria, "{label} 12-345-001234-8") == "valid 12 345 001234 8"
  expect outcome(veldoria, "KTO 12-900-001234-5") == "unchecked 12 900 001234 5"
  expect outcome(veldoria, "Kto 12-345-O01234-8") == "wrong_characters([8])"
  expect slips_of(veldoria, "Kto 12-345-O01234-8") == "wrong 8 likely"
  expect outcome(veldoria, "IBAN 12-345-001234-8") == "too_long(14)"
  expect slips_of(veldoria, "IBAN 12-345-001234-8") == ""
}

test "a misspelt label, a second label or a stray colon is part of the number" {
  (front, fault, found) = each(
    ("IBAM", "wrong_characters([0, 1, 2, 3, 6])", ""),
    ("IBAN IBAN", "wrong_characters([4, 5, 6, 7, 10])", ""),
    ("IBAN::", "wrong_characters([5, 6, 7, 9])", "extra 5"),
    ("IBAN\u{ff1a}", "wrong_characters([4, 5, 6, 8])", "extra 4"),
    (":", "wrong_characters([0, 1, 2, 4])", "extra 0"),
  )

  typed = "{front} MQ39 SEA0 0001 2345 678"
  expect outcome(marenia, typed) == fault
  expect slips_of(marenia, typed) == found
}

test "a label behind the number is no label" {
  expect outcome(veldoria, "12-345-001234-8 KTO") == "too_long(14)"
  expect slips_of(veldoria, "12-345-001234-8 KTO") == ""
}

test "a label doesn't count toward the 100 characters" {
  expect outcome(longland, "ACCT {"0".repeat(100)}") == "too_long(99)"
  expect slips_of(longland, "ACCT {"0".repeat(100)}") == "extra 4 likely marked"
  expect slips_of(longland.replace("99", "100"), "ACCT {"0".repeat(101)}") == ""
}

// Which labels are refused.

test "a faulty `label` line is refused with its number" {
  faulty = each("label", "label acct", "label NO1", "label ACCT:")
  expect Country.compile(longland) succeeds
  expect Country.compile(longland.replace("label ACCT", faulty)) fails BadDescription {
    line: 3,
    ..,
  }
}

test "a label is refused if one slip in a number would spell it" {
  expect refusal("field bank 2 digits letters; field account 3-6 digits; label KTO") == "4: {clash}"
}

test "a label is refused if it would take the start of a number that's behind a shorter one" {
  expect refusal("field account 6-12 digits letters; label ACCOUNT; label ACCOUNT NO")
    == "3: {clash}"
  expect refusal("{norway}; label IBAN; label IBAN NO") == "5: {clash}"
  expect refusal("{norway}; label IBAN NO; label IBAN") == "4: {clash}"
}

test "a label is refused if it could come back as part of the number" {
  expect refusal("field account 6-12 digits letters; label KTO") == "3: {clash}"
  expect refusal("field bank 2 digits letters; field account 2-6 digits letters; label KTO")
    == "4: {clash}"
  expect refusal("field country is PL; field branch 3 digits; label PL") == "4: {clash}"
  expect refusal("field account 6 digits; label N") == "3: {clash}"
}

test "a label is refused if it's within one slip of how a number begins, and only then" {
  near = each("XY", "XAZ", "YXZ", "YZ", "AXYZ", "XYZA", "A")
  expect refusal("{prefix_xyz}; label {near}") == "4: {clash}"
  expect refusal("{prefix_xyz}; label {each("AB", "ZYX", "XYZAB")}") == "accepted"
}

test "a label that's two slips from a number is taken only where it's typed" {
  description = described("{prefix_xyz}; label XYZAB")
  expect outcome(description, each("XYZAB XYZ123456", "XYZ123456")) == "unchecked XYZ 123456"
}

test "a label may be another with more letters, if those don't clash, and may be given twice" {
  description = described("{norway}; label IBAN; label IBAN NUMBER; label IBAN")
  typed = "{each("IBAN", "IBAN number")} NO93 8601 1117 947"
  expect outcome(description, typed) == "unchecked NO 9386011117947"
}

test "a label is compared with every shorter one, and not just the next" {
  expect refusal("field a is NOXY; label IBAN; label IBAN NOXY") == "4: {clash}"
  expect refusal("field a is NOXY; label IBAN NOXY; label IBAN NO; label IBAN") == "3: {clash}"
  expect refusal("field a is NOXY; label IBAN NOXY; label IBAN NO") == "accepted"
}

test "a label is compared with the fields below it, at each of their lengths" {
  fields = "field bank 1-2 letters; field account 4 digits"
  expect refusal("label KTO; {fields}") == "2: {clash}"
  expect outcome(described("label IBAN; {fields}"), "IBAN AB1234") == "unchecked AB 1234"

  expect refusal("label AAAAAAZZ; field a 1+ A; field b is ZZ") == "2: {clash}"
  expect refusal("label AAAAAAZZ; field a 1-3 A; field b is ZZ") == "accepted"
  expect refusal("label KTO; field a {Size.largest()} letters") == "2: {clash}"
}

test "checks and exceptions have no say in whether a label clashes" {
  lines = mixland(each("", "unchecked when branch K00-KZZ")).replace("country Mixland\n", "")
  expect refusal("label KTO; {lines}") == "2: {clash}"
  expect refusal("label N; field account 200 digits") == "2: {clash}"
}

test "Veldoria may have one more label, unless that's another with a single letter after it" {
  expect Country.compile("{veldoria}label KTO NR") succeeds
  expect Country.compile("{veldoria}label KTO N") fails bad
    and bad.line == veldoria.lines().size + 1
}

test "any other fault is reported before a label that clashes" {
  fault = each("feild b 1 digits", "check main", "unchecked when a A", "label a")
  expect Country.compile(
    "country A\nlabel K\nfield a 1 letters\nunchecked when a A-C\n{fault}"
  ) fails BadDescription { line: 5, .. }

  expect Country.compile("label K\nfield a 1 letters") fails BadDescription { line: 0, .. }
  expect Country.compile("country A\nlabel K") fails BadDescription { line: 0, .. }
}

// The rest are on made-up countries.

test "the whole verdict agrees with the model where a country has labels" (seed: u32) {
  var rng = random.new(seed)
  (land, texts) = draw_labeled(edit rng)
  country = Country.compile(land.description())
  for typed in texts {
    expected = land.verdict(typed)
    expect country.check(typed) == expected
    expect country.check(with_spacing(edit rng, typed.lower_ascii())) == expected
  }
}

test "labels never change a number that passed, or hide a slip that led to one" (seed: u32) {
  var rng = random.new(seed)
  (land, texts) = draw_labeled(edit rng)
  country = Country.compile(land.description())
  bare = Country.compile(Land { ..land, labels: [] }.description())
  for typed in texts.filter(text => not text.has(':')) {
    (before, now) = (bare.check(typed), country.check(typed))
    if before is not :rejected(_) { expect now == before }
    if before is :rejected(rejection)
        and now is :rejected(_)
        and rejection.slips.any(slip => not slip.is_unchecked) {
      expect now == before
    }
  }
}

test "the made-up texts have labels, with each verdict" {
  var rng = random.new(1), kinds = Map<Text, Int>()
  for _ in 0..200 {
    (land, texts) = draw_labeled(edit rng)
    for typed in texts {
      if not land.label_of(typed).is_empty() { kinds.increment("{land.verdict(typed)}".cut('(').0) }
    }
  }

  expect kinds.size == 3 and kinds.all((_, count) => count >= 3)
}

test "a description is refused at the first label that clashes, and only then" (seed: u32) {
  var rng = random.new(seed)
  for _ in 0..20 {
    land = draw_lettered(edit rng)
    description = land.description()
    if land.refused_label() is some(index) {
      // The labels come straight after the `country` line.
      expect Country.compile(description) fails refusal and refusal.line == index + 2
    } else {
      expect Country.compile(description) succeeds
    }
  }
}

test "a number with a slip keeps its start, and a label in front of it is lost" (seed: u32) {
  var rng = random.new(seed)
  for _ in 0..20 {
    land = draw_lettered(edit rng)
    country = Country.compile(land.description()) catch _ { continue }
    bare = Country.compile(Land { ..land, labels: [] }.description())
    for _ in 0..5 {
      typed = with_slip(edit rng, draw_fields(edit rng, land).join(""))
      expect country.check(typed) == bare.check(typed)
      for label in land.labels {
        if bare.check(typed) is :rejected(_) {
          expect country.check("{label} {typed}") is :rejected(_)
        } else {
          expect country.check("{label} {typed}") == bare.check(typed)
        }
      }
    }
  }
}

test "the made-up labels are accepted, refused for themselves, and refused for their ends" {
  var rng = random.new(1), kinds = Map<Text, Int>()
  for _ in 0..1000 {
    land = draw_lettered(edit rng)
    kinds.increment(match land.refused_label() {
      none => "accepted"
      some(at) if Land { ..land, labels: [land.labels[at]] }.refused_label() is none => "end"
      some(_) => "itself"
    })
  }

  expect kinds.size == 3 and kinds.all((_, count) => count >= 50)
}
