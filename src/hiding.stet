// Tells whether the exceptions above a line leave it any number to apply to.
//
// It looks for such a number one field at a time, and keeps track of the line's rivals, which are
// the exceptions that may still take the number first. The number is found once none is left.

import ./branches { Condition, Exception, Range }
import ./layout { Field, Layout }

// `tangled` means that the search gave up.
pub type Reach = reached | hidden | tangled

// Exceptions on dozens of fields can spell out a puzzle that would take years to search. A table of
// branches takes only a few steps for each range in it.
const max_steps = 1_000_000

// A range that borrows its ends.
data Span { low: [u8], high: [u8] }

// The values of one field that the line applies to, in order.
data Wanted { field: Size, spans: List<Span> }

// Some values of a field that a rival's condition has. If `is_final`, the rival names no field
// after this one, so it takes every number that gets here with one of them.
data Piece { span: Span, rival: read Exception, is_final: Bool }

// Goes through one field's values in order, a run at a time.
type Sweep {
  index: Size,
  field: read Field,
  // Where the next run may begin, or none after the last.
  next: List<u8>?,
  // The rivals that don't name this field.
  others: List<read Exception>,
  // The pieces that haven't begun yet, with the lowest last, and those that have.
  waiting: List<Piece>,
  begun: List<Piece>,
}

// A run is either taken, or it's up to the later fields whether one of these rivals takes it.
type Run = taken | contested(List<read Exception>)

// Looks for a well-formed number that meets these conditions, and none of the `earlier` exceptions.
pub fn reach(layout: Layout, earlier: [Exception], conditions: [Condition]) -> Reach {
  wanted = conditions.map(each => Wanted { field: each.field, spans: merged(each.ranges) })
  var rivals = List<read Exception>()
  for exception in earlier {
    if exception.conditions.all(condition => overlaps(condition, wanted)) { rivals.push(exception) }
  }

  var sweeps: List<Sweep> = [Sweep.first(layout, 0, rivals) else return :reached]
  for _ in 0..max_steps {
    edit sweep = sweeps.last() else return :hidden
    next_field = sweep.index + 1
    match sweep.next_run(wanted) {
      none => _ = sweeps.pop()
      some(:taken) => {}
      some(:contested(left)) =>
        sweeps.push(Sweep.first(layout, next_field, left) else return :reached)
    }
  }

  :tangled
}

// Whether a rival's condition has any value that the line applies to.
fn overlaps(condition: Condition, wanted: [Wanted]) -> Bool {
  condition.ranges.any(range => {
    first_wanted(wanted, condition.field, range.low) is some(value) and value <= range.high[..]
  })
}

// Returns a field's first value from `least` on that the line applies to.
fn first_wanted(wanted: [Wanted], field: Size, least: [u8]) -> [u8]? {
  own = wanted.first_where(each => each.field == field) else return least
  span = try own.spans.get(own.spans.partition_point(span => span.high < least))
  if span.low > least { span.low } else { least }
}

// Begins on the first field from `start` on that a rival names. Each rival names one, so this
// returns none only if there are no rivals.
fn Sweep.first(layout: Layout, start: Int, rivals: [read Exception]) -> Sweep? {
  for index, field in layout.fields {
    if index >= start
        and rivals.any(rival => rival.conditions.any(condition => condition.field == index)) {
      return Sweep.new(index, field, rivals)
    }
  }

  none
}

fn Sweep.new(index: Size, field: Field, rivals: [read Exception]) -> Sweep {
  var others = List<read Exception>(), waiting = List<Piece>()
  for rival in rivals {
    if rival.conditions.first_where(condition => condition.field == index) is some(condition) {
      is_final = rival.conditions.all(other => other.field <= index)

      // If a rival's own pieces overlapped, it would be in a run's list twice.
      for span in merged(condition.ranges) { waiting.push(Piece { span, rival, is_final }) }
    } else {
      others.push(rival)
    }
  }

  waiting.sort_with((one, other) => one.span.low > other.span.low)
  Sweep { index, field, next: lowest_value(field), others, waiting, begun: [] }
}

// Returns what becomes of the next run of values. More rivals never make a number easier to reach,
// so one value stands for its whole run, and that's the one with the fewest.
fn Sweep.next_run(edit self, wanted: [Wanted]) -> Run? {
  least = try @next.take()
  start = try first_wanted(wanted, @index, least)
  while @waiting.last() is some(piece) and piece.span.low <= start {
    @begun.push(piece)
    _ = @waiting.pop()
  }

  // Until another piece begins, the rivals only get fewer. So leave out those that end before then.
  @begun.retain(piece => {
    beyond = next_value(@field, piece.span.high) else return true
    after = first_wanted(wanted, @index, beyond) else return true
    @waiting.last() is some(coming) and after >= coming.span.low
  })

  if @begun.filter(piece => piece.is_final).max_by(piece => piece.span.high) is some(longest) {
    @next = next_value(@field, longest.span.high)
    return :taken
  }

  if @begun.min_by(piece => piece.span.high) is some(shortest) {
    @next = next_value(@field, shortest.span.high)
  }

  var rivals = copy @others
  for piece in @begun { rivals.push(piece.rival) }
  :contested(rivals)
}

// Returns the same values in order, as spans that don't overlap.
fn merged(ranges: [Range]) -> List<Span> {
  var sorted = ranges.map(range => Span { low: range.low, high: range.high }), spans = List<Span>()
  sorted.sort_with((one, other) => one.low < other.low)
  for span in sorted {
    if edit spans.last() is some(last) and span.low <= last.high {
      if span.high > last.high { last.high = span.high }
    } else {
      spans.push(span)
    }
  }

  spans
}

fn lowest_value(field: Field) -> List<u8>? {
  match field.pattern {
    :exactly(literal) => literal
    :any_of(allowed) => List.filled(field.size, try allowed.min())
  }
}

// Counts up by one, as an odometer does whose wheels have just the field's characters.
fn next_value(field: Field, value: [u8]) -> List<u8>? {
  // An `is` field has only one value.
  :any_of(allowed) = field.pattern else return none
  var next = copy value
  for at, c in reverse value {
    for higher in c..='Z' {
      if higher > c and allowed.has(higher) {
        next[at] = higher
        return next
      }
    }

    next[at] = try allowed.min()
  }

  none
}
