import ../tests/helpers { refusal }

// Returns the refusal of a check that has these lines, which begin at line 6.
fn check_refusal(text: Str) -> Text {
  refusal("field a 4 digits; field b 1 digits X; field c 2 digits; check main; {text}; use main")
}

test "a check needs each of its lines, once" {
  expect check_refusal("over a; as one number; modulus 7; expect remainder 6") == "accepted"
  expect check_refusal("") == "5: check `main` has no `over` line"
  expect check_refusal("over a") == "5: check `main` has no `weights` or `as one number` line"
  expect check_refusal("over a; as one number") == "5: check `main` has no `modulus` line"
  expect check_refusal("over a; as one number; modulus 7") == "5: check `main` has no `expect` line"
  expect check_refusal("weights 1 from left; as one number")
    == "7: this `as` clashes with an earlier line of check `main`"
  expect check_refusal("groups 2; over a") == "7: `over` belongs below a `check` line"
  expect check_refusal("alike 1 7; over a") == "7: `over` belongs below a `check` line"
  expect check_refusal("label IBAN; over a") == "7: `over` belongs below a `check` line"
  expect check_refusal("check main") == "6: there's already a check `main`"
}

test "a faulty line of a check is refused" {
  expect check_refusal("over a z") == "6: there's no field `z` above this line"
  expect check_refusal("over a a") == "6: `a` is named twice"
  expect check_refusal("weights 1 2") == "6: expected `from left` or `from right`"
  expect check_refusal("weights 1 2 from top") == "6: expected `left` or `right`"
  expect check_refusal("weights 1 from left adding") == "6: expected `digits`"
  expect check_refusal("modulus 1") == "6: a modulus has to be at least 2"
  expect check_refusal("modulus 1{"0".repeat(18)}").ends_with("of up to 18 digits")
}

test "a check that can't work is refused" {
  expect check_refusal("over a; as one number; modulus 7; expect remainder 7")
    == "5: check `main` expects a remainder that isn't below its modulus"
  expect check_refusal("over a b; as one number; modulus 7; expect remainder 0")
    == "5: check `main` needs a value for the letter X, which `b` may have"
}

test "each check has to be used, and each that's used has to exist" {
  expect refusal("field a is 1\ncheck main\nover a\nas one number\nmodulus 7\nexpect remainder 1")
    == "3: check `main` isn't named in any `use` line"
  expect refusal("use main") == "2: there's no check `main` above this line"
}

fn key_refusal(text: Str) -> Text { check_refusal("over a; as one number; {text}; letters X=10") }

test "every result has to fit the key's field, or be dealt with" {
  expect key_refusal("modulus 11; expect b = remainder") == "accepted"
  expect key_refusal("modulus 11; expect b = 11 - remainder")
    == "5: check `main` can't write 11 in `b`, so it needs a `replace` or `never` line"
  expect key_refusal(
    "modulus 11; expect b = 11 - remainder; {each("never 11", "replace 11 with 0")}"
  ) == "accepted"
  expect key_refusal("modulus 100; expect c = remainder") == "accepted"
  expect key_refusal("modulus 102; expect c = remainder; never 101").contains("can't write 100 in")
  expect key_refusal("modulus {"9".repeat(18)}; expect b = remainder").contains("can't write")
}

test "a faulty key is refused" {
  expect key_refusal("expect b") == "8: expected `=` after `b`"
  expect key_refusal("expect b = 11 + remainder") == "8: expected `- remainder`"
  expect key_refusal("modulus 7; expect a = remainder")
    == "5: check `main` can't cover its own key `a`"
  expect key_refusal("modulus 7; expect b = 5 - remainder")
    == "5: check `main` could give a negative key"
  expect check_refusal("over a; as one number; modulus 7; expect b = remainder")
    == "5: check `main` needs a value for the letter X, which `b` may have"

  field = each("1-2 digits", "2 digits X", "2 0-8", "is 12")
  expect refusal(
    "field a is 1\nfield k {field}\ncheck c\nover a\nas one number\nmodulus 7\nexpect k = remainder"
  ) == "4: check `c` needs `k` to be one character, or a fixed number of `digits`"
}

test "a faulty replacement is refused" {
  expect key_refusal("expect remainder 0; never 1")
    == "9: `never` belongs below an `expect` line that names a field"
  expect key_refusal("expect b = remainder; never 1; replace 1 with 2")
    == "10: there's already a line about 1"
  expect key_refusal("modulus 7; expect b = remainder; never 7")
    == "5: check `main` never gives the key 7"
  expect key_refusal("modulus 7; expect b = remainder; replace 1 with 11")
    == "5: check `main` can't write 11 in `b`"
}
