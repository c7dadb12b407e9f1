fn digits(name: Str, size: Size, stretch: Size = 0) -> Field {
  Field { name, size, stretch, pattern: :any_of(copy "0123456789".bytes) }
}

// Two letters, two to four digits, and one more digit.
fn sample() -> Layout {
  var layout = Layout.new()
  layout.add(Field { name: "country", size: 2, stretch: 0, pattern: :exactly(copy "VL".bytes) })
  layout.add(digits("account", 2, stretch: 2))
  layout.add(digits("key", 1))
  layout
}

fn split_text(number: Str) -> Text? {
  (try sample().split(number)).map(part => part.utf8_lossy()).join("|")
}

test "the field that stretches takes the spare characters" {
  expect split_text("VL007") == "VL|00|7"
  expect split_text("VL00017") == "VL|0001|7"
  expect split_text("VL07") is none
  expect split_text("VL000017") is none
}

test "misfits are counted from the start of the number" {
  layout = sample()
  expect layout.split("VL0017").map(parts => layout.misfits(parts)) == some([])
  expect layout.split("LL0O1?").map(parts => layout.misfits(parts)) == some([0, 3, 5])
}

test "a field that would make the layout unclear is refused" {
  var layout = sample()
  expect layout.add(digits("key", 1)) fails :same_name
  expect layout.add(digits("more", 1, stretch: 1)) fails :second_stretch
  expect layout.add(digits("vast", Size.largest())) fails :too_long
  expect layout == sample()
}
