const branch = Field {
  name: "branch",
  size: 2,
  stretch: 0,
  pattern: :any_of(copy "0123456789ABCDEFGHIJKLMNOPQRSTUVWXYZ".bytes),
}

fn ranges(words: Str) -> List<Range> {
  words.words()
    .map(word => Range { low: copy word.bytes[..2], high: copy word.bytes[word.size - 2..] })
}

const axis = Axis.new(branch, ranges("10-19 20-29 10-29 10-1Z 15 1A-1Z 00-ZZ"))

fn families(words: Str) -> List<Family> { axis.families(ranges(words)) }

fn values_of(words: Str) -> Values {
  var budget = Budget { left: 0 }
  Values.of(Frozen.of(axis), families(words), edit budget)
}

// Says in a word or two how many of some values a condition has.
fn share(take values: Values, words: Str) -> Text {
  var budget = Budget { left: 0 }
  cover = values.cover(families(words), edit budget) else return "none"
  if cover.is_whole() { return "all" }
  if cover.need is some(need) { "{need.kind} at {need.at}" } else { "some" }
}

test "a segment starts at each range's low end, and after its high end" {
  expect axis.starts.map(start => start.utf8_lossy()) == ["00", "10", "15", "16", "1A", "20", "2A"]
}

fn share_of(values: Str, words: Str) -> Text { share(values_of(values), words) }

test share_of {
  "10-19", "10-1Z"       => "all"
  "10-1Z", "10-19"       => "some"
  "10-1Z", "10-19 1A-1Z" => "all"
  "10-19", "20-29"       => "none"
  "10-1Z", "10-29"       => "digit at 1"
  // A range of digits has none of the letters between its ends.
  "10-29", "10-19 20-29" => "all"
  "10-29", "1A-1Z"       => "none"
}

test "what's removed no longer counts" {
  var values = values_of("10-29"), budget = Budget { left: 0 }
  values.remove(families("10-19"), edit budget)
  expect share(values, "15") == "none" and share(values, "20-29") == "all"
  values.remove(families("20-29"), edit budget)
  expect values.is_empty()
}

test "values are split at the middle edge" {
  var edges = List<Size>(), budget = Budget { left: 0 }
  values = values_of("00-ZZ")
  values.add_edges(families("10-19 20-29"), edit edges)
  halves = values.split_among(edges, edit budget)
  expect halves.map(half => share(half, "10-1Z")) == ["some", "none"]
  expect halves.map(half => half.may_meet(families("20-29"))) == [false, true]
}

test "values are split by kind, and an empty half is left out" {
  var budget = Budget { left: 0 }
  need = Need { at: 1, kind: :digit }
  halves = values_of("10-1Z").split_by_kind(need, edit budget)
  expect halves.map(half => share(half, "10-29")) == ["all", "none"]
  expect values_of("15").split_by_kind(need, edit budget).size == 1
}
