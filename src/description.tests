import ../tests/helpers { refusal }

test "comments, blank lines and a byte order mark are skipped" {
  scheme = compile("\u{feff}country New  Veldoria # ours\r\n\r\n  field a 2 digits\r\n")
  expect scheme.name == "New Veldoria" and scheme.layout.shortest == 2
}

test "a typed number's spacing doesn't split a description's words, or a range" {
  c = each("\u{ad}", "\u{2212}", "\u{ff0d}", "\u{200e}")
  expect refusal("field{c}a 2 digits") == "2: no line begins with `field{c}a`"
  expect refusal("field a 2 digits\nunchecked when a 10{c}19")
    == "3: `10{c}19` doesn't fit `a`, whose length is 2"
}

test "a line isn't lost after a lone carriage return" {
  lost = "2: only a line feed may end a line, and this has another kind of break in it"
  expect refusal("field a 1 digits # closed\runchecked when a 9") == lost
  expect compile("country A\rfield a 2 digits\nfield b 1 digits") fails BadDescription {
    line: 1,
    ..,
  }
}

test "only a comment may be in another encoding" {
  expect compile(concat(["country A\nfield a 1 digits #", [0xe9]])) succeeds
  expect compile(concat(["\ncountry ", [0xe9]])) fails BadDescription { line: 2, .. }
}

test "a description needs one name and some fields" {
  expect compile("") fails BadDescription { line: 0, message: "there's no `country` line" }
  expect refusal("") == "0: there are no fields"
  expect refusal("country Other") == "2: there's already a `country` line"
  expect refusal("\nfeild a 1 digits") == "3: no line begins with `feild`"
}

test "a description with several faults is refused for the one whose kind comes first" {
  fields = "field a 1 digits; label N; check c; unchecked when a 1"
  expect refusal("{fields}; unchecked when a 1; feild; #\r.").starts_with("8: only a line feed")
  expect refusal("{fields}; unchecked when a 1; feild").starts_with("6: the lines above cover")
  expect refusal("{fields}; feild").starts_with("6: no line begins")
  expect compile("field a 1 digits\nlabel N\ncheck c") fails BadDescription { line: 0, .. }
  expect refusal(fields) == "4: check `c` has no `over` line"
}
