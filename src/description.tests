import ../tests/helpers { refusal }

test "comments, blank lines and a byte order mark are skipped" {
  scheme = compile("\u{feff}country New  Veldoria # ours\r\n\r\n  field a 2 digits\r\n")
  expect scheme.name == "New Veldoria" and scheme.layout.shortest == 2
}

test "a typed number's spacing doesn't split a description's words, or a range" {
  c = each("\u{ad}", "\u{2212}", "\u{ff0d}", "\u{200e}")
  expect refusal("field{c}a 2 digits") == "2: no line begins with `field{c}a`"
  expect refusal("field a 2 digits\nunchecked when a 10{c}19")
    == "3: `10{c}19` doesn't fit `a`, whose length is 2"
}

test "a line isn't lost after a lone carriage return" {
  lost = "2: only a line feed may end a line, and this has another kind of break in it"
  expect refusal("field a 1 digits # closed\runchecked when a 9") == lost
  expect compile("country A\rfield a 2 digits\nfield b 1 digits") fails BadDescription {
    line: 1,
    ..,
  }
}

test "only a comment may be in another encoding" {
  expect compile(concat(["country A\nfield a 1 digits #", [0xe9]])) succeeds
  expect compile(concat(["\ncountry ", [0xe9]])) fails BadDescription { line: 2, .. }
}

test "a description needs one name and some fields" {
  expect compile("") fails BadDescription { line: 0, message: "there's no `country` line" }
  expect refusal("") == "0: there are no fields"
  expect refusal("country Other") == "2: there's already a `country` line"
  expect refusal("\nfeild a 1 digits") == "3: no line begins with `feild`"
}

test "a label's words are run together, and its line may come anywhere or twice" {
  scheme = compile("label KTO\ncountry A\nfield a is A\nlabel ACCOUNT \tNO # ours\nlabel KTO")
  expect scheme.labels == ["KTO", "ACCOUNTNO", "KTO"]
}

test "a faulty label is refused" {
  expect refusal(each("label", "label # IBAN")) == "2: expected a label, such as IBAN"

  word = each("no", "NO1", "NO:", "NO.", "A-Z", "@", "[", "Ö")
  expect refusal("label ACCOUNT {word} X") == "2: `{word}` may only have the capital letters A to Z"
}

// Returns the refusal of a check that has these lines, which begin at line 6.
fn check_refusal(text: Str) -> Text {
  refusal("field a 4 digits; field b 1 digits X; field c 2 digits; check main; {text}; use main")
}

test "a check needs each of its lines, once" {
  expect check_refusal("over a; as one number; modulus 7; expect remainder 6") == "accepted"
  expect check_refusal("") == "5: check `main` has no `over` line"
  expect check_refusal("over a") == "5: check `main` has no `weights` or `as one number` line"
  expect check_refusal("over a; as one number") == "5: check `main` has no `modulus` line"
  expect check_refusal("over a; as one number; modulus 7") == "5: check `main` has no `expect` line"
  expect check_refusal("weights 1 from left; as one number")
    == "7: this `as` clashes with an earlier line of check `main`"
  expect check_refusal("groups 2; over a") == "7: `over` belongs below a `check` line"
  expect check_refusal("alike 1 7; over a") == "7: `over` belongs below a `check` line"
  expect check_refusal("label IBAN; over a") == "7: `over` belongs below a `check` line"
  expect check_refusal("check main") == "6: there's already a check `main`"
}

test "a faulty line of a check is refused" {
  expect check_refusal("over a z") == "6: there's no field `z` above this line"
  expect check_refusal("over a a") == "6: `a` is named twice"
  expect check_refusal("weights 1 2") == "6: expected `from left` or `from right`"
  expect check_refusal("weights 1 2 from top") == "6: expected `left` or `right`"
  expect check_refusal("weights 1 from left adding") == "6: expected `digits`"
  expect check_refusal("modulus 1") == "6: a modulus has to be at least 2"
  expect check_refusal("modulus 1{"0".repeat(18)}").ends_with("of up to 18 digits")
}

test "a check that can't work is refused" {
  expect check_refusal("over a; as one number; modulus 7; expect remainder 7")
    == "5: check `main` expects a remainder that isn't below its modulus"
  expect check_refusal("over a b; as one number; modulus 7; expect remainder 0")
    == "5: check `main` needs a value for the letter X, which `b` may have"
}

test "each check has to be used, and each that's used has to exist" {
  expect refusal("field a is 1\ncheck main\nover a\nas one number\nmodulus 7\nexpect remainder 1")
    == "3: check `main` isn't named in any `use` line"
  expect refusal("use main") == "2: there's no check `main` above this line"
}

fn key_refusal(text: Str) -> Text { check_refusal("over a; as one number; {text}; letters X=10") }

test "every result has to fit the key's field, or be dealt with" {
  expect key_refusal("modulus 11; expect b = remainder") == "accepted"
  expect key_refusal("modulus 11; expect b = 11 - remainder")
    == "5: check `main` can't write 11 in `b`, so it needs a `replace` or `never` line"
  expect key_refusal(
    "modulus 11; expect b = 11 - remainder; {each("never 11", "replace 11 with 0")}"
  ) == "accepted"
  expect key_refusal("modulus 100; expect c = remainder") == "accepted"
  expect key_refusal("modulus 102; expect c = remainder; never 101").contains("can't write 100 in")
  expect key_refusal("modulus {"9".repeat(18)}; expect b = remainder").contains("can't write")
}

test "a faulty key is refused" {
  expect key_refusal("expect b") == "8: expected `=` after `b`"
  expect key_refusal("expect b = 11 + remainder") == "8: expected `- remainder`"
  expect key_refusal("modulus 7; expect a = remainder")
    == "5: check `main` can't cover its own key `a`"
  expect key_refusal("modulus 7; expect b = 5 - remainder")
    == "5: check `main` could give a negative key"
  expect check_refusal("over a; as one number; modulus 7; expect b = remainder")
    == "5: check `main` needs a value for the letter X, which `b` may have"

  field = each("1-2 digits", "2 digits X", "2 0-8", "is 12")
  expect refusal(
    "field a is 1\nfield k {field}\ncheck c\nover a\nas one number\nmodulus 7\nexpect k = remainder"
  ) == "4: check `c` needs `k` to be one character, or a fixed number of `digits`"
}

test "a faulty replacement is refused" {
  expect key_refusal("expect remainder 0; never 1")
    == "9: `never` belongs below an `expect` line that names a field"
  expect key_refusal("expect b = remainder; never 1; replace 1 with 2")
    == "10: there's already a line about 1"
  expect key_refusal("modulus 7; expect b = remainder; never 7")
    == "5: check `main` never gives the key 7"
  expect key_refusal("modulus 7; expect b = remainder; replace 1 with 11")
    == "5: check `main` can't write 11 in `b`"
}

fn branch_refusal(text: Str) -> Text {
  check_refusal("over a; as one number; modulus 7; expect remainder 0; {text}")
}

test "a faulty exception is refused" {
  expect branch_refusal("unchecked") == "10: expected `when`"
  expect branch_refusal("use main when") == "10: expected a field's name"
  expect branch_refusal("use main when a 0001 and c") == "10: expected a value or a range of `c`"
  expect branch_refusal("unchecked when a 100") == "10: `100` doesn't fit `a`, whose length is 4"
  expect branch_refusal("unchecked when c 00-9X").starts_with("10: `00-9X` doesn't fit")
  expect branch_refusal("unchecked when c 20-10") == "10: `20-10` runs backward"
  expect branch_refusal("unchecked when c 20 and c 30") == "10: `c` is named twice"
  expect branch_refusal("use main") == "11: there's already a `use` line with no `when`"
  expect refusal("field a 1+ digits\nunchecked when a 1")
    == "3: `a` varies in length, so it can't pick a branch"
}

test "an exception that an earlier one hides is refused" {
  expect branch_refusal("use main when c 10-19 30; unchecked when b X and c 30 12-19")
    == "11: the lines above cover all these branches, so put this one above them"
  expect branch_refusal("use main when c 10-19; unchecked when c 12-20") == "accepted"
  expect branch_refusal("use main when c 10-19 and b X; unchecked when c 12") == "accepted"
}

test "ranges that touch hide what lies across them" {
  touching = each("c 10-14 15-19", "c 15-19 10-16", "c 12 13-16 17")
  expect branch_refusal("use main when {touching}; unchecked when c 12-17")
    .starts_with("11: the lines above cover")
  expect branch_refusal("use main when c 00-09 10-19; unchecked when c 05-15")
    .starts_with("11: the lines above cover")
  expect branch_refusal("use main when b 0-9 X; unchecked when b 5-X")
    .starts_with("11: the lines above cover")
  expect branch_refusal("use main when c 10-14 16-19; unchecked when c 12-17") == "accepted"
}

test "a condition that every value meets hides an exception that doesn't name its field" {
  always = each("c 00-99", "b X 0-9", "a 0000-4999 5000-9999")
  expect branch_refusal("field d is 7; use main when {always}; unchecked when d 7")
    .starts_with("12: the lines above cover")
  expect branch_refusal("field d is 7; use main when d 7; unchecked when c 12")
    .starts_with("12: the lines above cover")
  expect branch_refusal(
    "use main when {each("c 01-99", "c 00-98", "b 0-9")}; unchecked when a 0001"
  ) == "accepted"
}

test "several earlier exceptions may hide one together" {
  hidden = "12: the lines above cover all these branches, so put this one above them"
  expect branch_refusal("use main when c 10-14; use main when c 15-19; unchecked when c 12-17")
    == hidden
  expect branch_refusal("unchecked when b 0-9; unchecked when b X and c 12; use main when c 12")
    == hidden
  expect branch_refusal("use main when c 10-14; use main when c 16-19; unchecked when c 12-17")
    == "accepted"
}

test "exceptions that each take a corner hide only what they leave no gap in" {
  corners = """
    use main when c 10 and b 0-4; use main when c 10 and b 5-X
    use main when c 11 and b 0-7; use main when c 11 and b 8-9
    """

  expect branch_refusal("{corners}; unchecked when c 10-11 and b 0-9")
    .starts_with("14: the lines above cover")
  expect branch_refusal("{corners}; unchecked when c 10-11") == "accepted"
}

test "a check is never used if exceptions take every number from its only `use` line" {
  all = each("unchecked when c 00-99", "unchecked when b 0-9; unchecked when b X")
  expect branch_refusal(all)
    == "5: check `main` is never used, since the exceptions cover every branch"
  expect branch_refusal("unchecked when c 00-98") == "accepted"
  expect branch_refusal("unchecked when c 00-98; use main when c 99") == "accepted"
}

// The same for exceptions on two fields of digits and letters. They begin at line 4.
fn mixed_refusal(size: Int, lines: [Text]) -> Text {
  fields = "field a {size} digits letters\nfield b {size} digits letters\n"
  refusal(fields + lines.map(line => "unchecked when {line}").join("\n"))
}

test "in a long field of digits and letters, ranges of digits hide only digits" {
  size = each(3, 40)
  (zeros, nines) = ("0".repeat(size - 2), "9".repeat(size - 2))
  above: List<Text> = ["a 10{zeros}-19{nines}", "a 20{zeros}-29{nines}"]
  expect mixed_refusal(size, above + ["a 15{zeros}-25{zeros}"])
    .starts_with("6: the lines above cover")
  expect mixed_refusal(size, above + ["a 15{zeros}-15{"Z".repeat(size - 2)}"]) == "accepted"
}

test "a line for a letter in each place, and one for digits, hide all of a long field" {
  (zeros, all) = ("0".repeat(40), "Z".repeat(40))
  var lines = List.filled_by(40, at => "a {zeros[..at]}A{zeros[at + 1..]}-{all}")
  lines.append(["a {zeros}-{"9".repeat(40)}", "a {zeros}-{all}"])
  expect mixed_refusal(40, lines).starts_with("45: the lines above cover")

  _ = lines.remove(each(0, 17, 39, 40))
  expect mixed_refusal(40, lines) == "accepted"
}

test "a line whose ranges overlap in each of many fields is soon compared with the next" {
  fields = List.filled_by(40, at => "field f{at} 2 digits letters\n").join("")
  above = List.filled_by(40, at => "f{at} 00-ZZ 00-99").join(" and ")
  range = each("00-99", "00-ZZ")
  below = List.filled_by(40, at => "f{at} {range}").join(" and ")
  expect refusal("{fields}unchecked when {above}\nunchecked when {below}")
    .starts_with("43: the lines above cover")
}

test "ranges on other fields don't tangle the search for a line that's plainly hidden" {
  fields = List.filled_by(30, at => "field f{at} 3 digits letters\n").join("")
  ranges = List.filled_by(30, at => "unchecked when f{at} 000-999\n").join("")
  expect refusal("{fields}field z 1 digits\n{ranges}unchecked when z 0-5\nunchecked when z 3")
    .starts_with("64: the lines above cover")
}

test "a hidden exception is reported before any fault below it, or in the whole description" {
  fault = each("feild", "unchecked when c 100", "unchecked when c 15", "check other", "label N")
  expect branch_refusal("use main when c 10-19; unchecked when c 12; {fault}")
    .starts_with("11: the lines above cover")
  expect compile("field a 1 digits\nunchecked when a 1\nunchecked when a 1") fails BadDescription {
    line: 3,
    ..,
  }

  expect branch_refusal("feild; use main when c 10-19; unchecked when c 12")
    .starts_with("10: no line")
}
