test "spacing is dropped, zeros are kept, and letters are raised" {
  expect characters(" 00-1.a/b\t\r\n") == "001AB".bytes
  expect characters("0\u{a0}1\u{202f}2\u{2013}3\u{200b}") == "0123".bytes
  expect characters(" - ").is_empty()
}

test "a character that only looks like a digit or a letter doesn't become one" {
  expect characters("1\u{ff12}\u{663}\u{410}\u{131}") == "1????".bytes
  expect characters("1,_\u{202e}") == "1,_?".bytes
}

test "offsets count bytes" { expect offsets(" 1\u{a0}é-2") == [1, 4, 7] }

test "each offset points at its character" (typed: Text) {
  expect offsets(typed).map(offset => characters(typed[offset..])[0]) == characters(typed)
}

// One more character here would be dropped from a typed number without a word.
test "nothing else is spacing" {
  var others = ""
  for code in 0..=0x10_ffff {
    if Char.of(u32(code)) is some(c) and is_spacing(c) != c.is_space() { others.push_char(c) }
  }

  expect others
    == "-./\u{ad}\u{58a}\u{5be}\u{61c}\u{1400}\u{1806}"
      + "\u{200b}\u{200c}\u{200d}\u{200e}\u{200f}\u{2010}\u{2011}\u{2012}\u{2013}\u{2014}\u{2015}"
      + "\u{202a}\u{202b}\u{202c}\u{202d}\u{2060}\u{2066}\u{2067}\u{2068}\u{2069}\u{2212}"
      + "\u{2e17}\u{2e1a}\u{2e3a}\u{2e3b}\u{2e40}\u{2e5d}\u{301c}\u{3030}\u{30a0}"
      + "\u{fe31}\u{fe32}\u{fe58}\u{fe63}\u{feff}\u{ff0d}\u{10ead}"
}
