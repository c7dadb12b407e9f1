import ../tests/helpers { refusal }
import ./description { compile }

// Returns the refusal of a country with one good check, and then these lines, from line 10 on.
fn branch_refusal(text: Str) -> Text {
  fields = "field a 4 digits; field b 1 digits X; field c 2 digits"
  check = "check main; over a; as one number; modulus 7; expect remainder 0"
  refusal("{fields}; {check}; {text}; use main")
}

test "a faulty exception is refused" {
  expect branch_refusal("unchecked") == "10: expected `when`"
  expect branch_refusal("use main when") == "10: expected a field's name"
  expect branch_refusal("use main when a 0001 and c") == "10: expected a value or a range of `c`"
  expect branch_refusal("unchecked when a 100") == "10: `100` doesn't fit `a`, whose length is 4"
  expect branch_refusal("unchecked when c 00-9X").starts_with("10: `00-9X` doesn't fit")
  expect branch_refusal("unchecked when c 20-10") == "10: `20-10` runs backward"
  expect branch_refusal("unchecked when c 20 and c 30") == "10: `c` is named twice"
  expect branch_refusal("use main") == "11: there's already a `use` line with no `when`"
  expect refusal("field a 1+ digits\nunchecked when a 1")
    == "3: `a` varies in length, so it can't pick a branch"
}

test "an exception that an earlier one hides is refused" {
  expect branch_refusal("use main when c 10-19 30; unchecked when b X and c 30 12-19")
    == "11: the lines above cover all these branches, so put this one above them"
  expect branch_refusal("use main when c 10-19; unchecked when c 12-20") == "accepted"
  expect branch_refusal("use main when c 10-19 and b X; unchecked when c 12") == "accepted"
}

test "ranges that touch hide what lies across them" {
  touching = each("c 10-14 15-19", "c 15-19 10-16", "c 12 13-16 17")
  expect branch_refusal("use main when {touching}; unchecked when c 12-17")
    .starts_with("11: the lines above cover")
  expect branch_refusal("use main when c 00-09 10-19; unchecked when c 05-15")
    .starts_with("11: the lines above cover")
  expect branch_refusal("use main when b 0-9 X; unchecked when b 5-X")
    .starts_with("11: the lines above cover")
  expect branch_refusal("use main when c 10-14 16-19; unchecked when c 12-17") == "accepted"
}

test "a condition that every value meets hides an exception that doesn't name its field" {
  always = each("c 00-99", "b X 0-9", "a 0000-4999 5000-9999")
  expect branch_refusal("field d is 7; use main when {always}; unchecked when d 7")
    .starts_with("12: the lines above cover")
  expect branch_refusal("field d is 7; use main when d 7; unchecked when c 12")
    .starts_with("12: the lines above cover")
  expect branch_refusal(
    "use main when {each("c 01-99", "c 00-98", "b 0-9")}; unchecked when a 0001"
  ) == "accepted"
}

test "several earlier exceptions may hide one together" {
  hidden = "12: the lines above cover all these branches, so put this one above them"
  expect branch_refusal("use main when c 10-14; use main when c 15-19; unchecked when c 12-17")
    == hidden
  expect branch_refusal("unchecked when b 0-9; unchecked when b X and c 12; use main when c 12")
    == hidden
  expect branch_refusal("use main when c 10-14; use main when c 16-19; unchecked when c 12-17")
    == "accepted"
}

test "exceptions that each take a corner hide only what they leave no gap in" {
  corners = """
    use main when c 10 and b 0-4; use main when c 10 and b 5-X
    use main when c 11 and b 0-7; use main when c 11 and b 8-9
    """

  expect branch_refusal("{corners}; unchecked when c 10-11 and b 0-9")
    .starts_with("14: the lines above cover")
  expect branch_refusal("{corners}; unchecked when c 10-11") == "accepted"
}

test "a check is never used if exceptions take every number from its only `use` line" {
  all = each("unchecked when c 00-99", "unchecked when b 0-9; unchecked when b X")
  expect branch_refusal(all)
    == "5: check `main` is never used, since the exceptions cover every branch"
  expect branch_refusal("unchecked when c 00-98") == "accepted"
  expect branch_refusal("unchecked when c 00-98; use main when c 99") == "accepted"
}

// The same for exceptions on two fields of digits and letters. They begin at line 4.
fn mixed_refusal(size: Int, lines: [Text]) -> Text {
  fields = "field a {size} digits letters\nfield b {size} digits letters\n"
  refusal(fields + lines.map(line => "unchecked when {line}").join("\n"))
}

test "in a long field of digits and letters, ranges of digits hide only digits" {
  size = each(3, 40)
  (zeros, nines) = ("0".repeat(size - 2), "9".repeat(size - 2))
  above: List<Text> = ["a 10{zeros}-19{nines}", "a 20{zeros}-29{nines}"]
  expect mixed_refusal(size, above + ["a 15{zeros}-25{zeros}"])
    .starts_with("6: the lines above cover")
  expect mixed_refusal(size, above + ["a 15{zeros}-15{"Z".repeat(size - 2)}"]) == "accepted"
}

test "a line for a letter in each place, and one for digits, hide all of a long field" {
  (zeros, all) = ("0".repeat(40), "Z".repeat(40))
  var lines = List.filled_by(40, at => "a {zeros[..at]}A{zeros[at + 1..]}-{all}")
  lines.append(["a {zeros}-{"9".repeat(40)}", "a {zeros}-{all}"])
  expect mixed_refusal(40, lines).starts_with("45: the lines above cover")

  _ = lines.remove(each(0, 17, 39, 40))
  expect mixed_refusal(40, lines) == "accepted"
}

test "a line whose ranges overlap in each of many fields is soon compared with the next" {
  fields = List.filled_by(40, at => "field f{at} 2 digits letters\n").join("")
  above = List.filled_by(40, at => "f{at} 00-ZZ 00-99").join(" and ")
  range = each("00-99", "00-ZZ")
  below = List.filled_by(40, at => "f{at} {range}").join(" and ")
  expect refusal("{fields}unchecked when {above}\nunchecked when {below}")
    .starts_with("43: the lines above cover")
}

test "ranges on other fields don't tangle the search for a line that's plainly hidden" {
  fields = List.filled_by(30, at => "field f{at} 3 digits letters\n").join("")
  ranges = List.filled_by(30, at => "unchecked when f{at} 000-999\n").join("")
  expect refusal("{fields}field z 1 digits\n{ranges}unchecked when z 0-5\nunchecked when z 3")
    .starts_with("64: the lines above cover")
}

test "a hidden exception is reported before any fault below it, or in the whole description" {
  fault = each("feild", "unchecked when c 100", "unchecked when c 15", "check other", "label N")
  expect branch_refusal("use main when c 10-19; unchecked when c 12; {fault}")
    .starts_with("11: the lines above cover")
  expect compile("field a 1 digits\nunchecked when a 1\nunchecked when a 1") fails BadDescription {
    line: 3,
    ..,
  }

  expect branch_refusal("feild; use main when c 10-19; unchecked when c 12")
    .starts_with("10: no line")
}
