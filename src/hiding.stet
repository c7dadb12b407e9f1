// Tells whether one exception leaves another with no numbers to apply to.

import ./branches { Condition, Exception, Range }
import ./layout { Field, Layout }

// A range that borrows its ends.
data Span { low: [u8], high: [u8] }

// Whether every well-formed number that meets `later` also meets `earlier`.
pub fn hides(layout: Layout, earlier: Exception, later: Exception) -> Bool {
  proved require earlier.reads_only(layout.fields.size)

  earlier.conditions.all(wide => {
    field = layout.field(wide.field)
    if later.conditions.first_where(narrow => narrow.field == wide.field) is some(narrow) {
      narrow.ranges.all(inner => wide.has(inner.low) and covers(field, wide, inner.low, inner.high))
    } else {
      (lowest, highest) = extremes(field)
      covers(field, wide, lowest, highest)
    }
  })
}

// Whether the condition has every value from `low` to `high`.
fn covers(field: Field, wide: Condition, low: [u8], high: [u8]) -> Bool {
  var value = copy low
  for span in merged(wide.ranges) {
    if span.high < value[..] { continue }
    if span.low > value[..] { return false }
    if span.high >= high { return true }
    value = next_value(field, span.high) else return true
  }

  false
}

// Returns the same values in order, as spans that don't overlap.
fn merged(ranges: [Range]) -> List<Span> {
  var sorted = ranges.map(range => Span { low: range.low, high: range.high }), spans = List<Span>()
  sorted.sort_with((one, other) => one.low < other.low)
  for span in sorted {
    if edit spans.last() is some(last) and span.low <= last.high {
      if span.high > last.high { last.high = span.high }
    } else {
      spans.push(span)
    }
  }

  spans
}

// Returns the lowest and the highest value of a field of fixed length.
fn extremes(field: Field) -> (List<u8>, List<u8>) {
  match field.pattern {
    :exactly(literal) => (literal, literal)
    :any_of(allowed) => (
      List.filled(field.size, allowed.min() else '0'),
      List.filled(field.size, allowed.max() else '0'),
    )
  }
}

// Counts up by one, as an odometer does whose wheels have just the field's characters.
fn next_value(field: Field, value: [u8]) -> List<u8>? {
  // An `is` field has only one value.
  :any_of(allowed) = field.pattern else return none
  var next = copy value
  for at, c in reverse value {
    if allowed.filter(other => other > c).min() is some(higher) {
      next[at] = higher
      return next
    }

    next[at] = try allowed.min()
  }

  none
}
