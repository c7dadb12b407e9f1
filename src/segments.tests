// Three words' worth, so that spans begin and end all over a word.
type Segment = Size where it <= 192

fn Segments.list(self) -> List<Size> {
  var found = List<Size>(), budget = Budget { left: 0 }
  while @first_from(found.last().map(segment => segment + 1) else 0, edit budget) is some(segment) {
    found.push(segment)
  }

  found
}

test "a set has just the segments that weren't removed or cut off" (
  count: Segment,
  changes: List<(Bool, Segment, Segment)>,
) {
  var set = Segments.all(count)
  var model = List.filled_by(count, segment => segment)
  var budget = Budget { left: 0 }
  for (is_removed, start, end) in changes {
    span = Span { start, end }
    if is_removed { set.remove(span, edit budget) } else { set = set.within(span) }
    model.retain(segment => (start <= segment < end) != is_removed)
    expect set.list() == model
  }
}

test "a long scan is paid for" {
  var set = Segments.all(1_000_000), budget = Budget { left: 5000 }
  set.remove(Span { start: 0, end: 999_999 }, edit budget)
  expect 4000 < budget.left < 4100
  expect set.first_from(0, edit budget) == 999_999
  expect 3000 < budget.left < 3100
}

fn spans(ends: [(Size, Size)]) -> List<Span> { ends.map(((start, end)) => Span { start, end }) }

test "spans that touch or overlap are merged" {
  expect merged(spans([(9, 10), (3, 5), (0, 3), (1, 2), (4, 8)])) == spans([(0, 8), (9, 10)])
}

test "spans that only touch the bounds are outside them" {
  all = spans([(0, 4), (5, 6), (8, 12), (20, 30)])
  var budget = Budget { left: 0 }
  expect overlapping(all, Span { start: 4, end: 20 }) == spans([(5, 6), (8, 12)])
  expect Span { start: 4, end: 19 }.sixteenths_outside(all, edit budget) == 11
  expect Span { start: 21, end: 25 }.sixteenths_outside(all, edit budget) == 1
}
