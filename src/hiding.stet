// Tells whether one exception leaves another with no numbers to apply to.

import ./branches { Condition, Exception, Range }
import ./layout { Field, Layout }

// Whether every well-formed number that meets `later` also meets `earlier`.
pub fn hides(layout: Layout, earlier: Exception, later: Exception) -> Bool {
  proved require earlier.reads_only(layout.fields.size)

  earlier.conditions.all(wide => {
    field = layout.field(wide.field)
    if later.conditions.first_where(narrow => narrow.field == wide.field) is some(narrow) {
      narrow.ranges.all(inner => covers_range(field, wide, inner))
    } else {
      covers_field(field, wide)
    }
  })
}

// Ranges may touch or overlap. A gap between them can only begin just after the end of one.
fn covers_range(field: Field, wide: Condition, inner: Range) -> Bool {
  wide.has(inner.low) and wide.ranges.all(outer => {
    not inner.low <= outer.high < inner.high or goes_on_after(field, wide, outer.high)
  })
}

fn covers_field(field: Field, wide: Condition) -> Bool {
  // An `is` field has only one value.
  :any_of(allowed) = field.pattern else return true
  wide.ranges.any(outer => outer.low.all(c => allowed.all(other => c <= other)))
    and wide.ranges.all(outer => goes_on_after(field, wide, outer.high))
}

// Whether the condition has the field's next value too, if there is one.
fn goes_on_after(field: Field, wide: Condition, value: [u8]) -> Bool {
  :any_of(allowed) = field.pattern else return true
  wide.has(next_value(allowed, value) else return true)
}

// Counts up by one, as an odometer does whose wheels have just the `allowed` characters.
fn next_value(allowed: [u8], value: [u8]) -> List<u8>? {
  var next = copy value
  for at, c in reverse value {
    if allowed.filter(other => other > c).min() is some(higher) {
      next[at] = higher
      return next
    }

    next[at] = try allowed.min()
  }

  none
}
