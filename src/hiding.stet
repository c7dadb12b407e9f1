// Tells whether the exceptions above a line leave it any number to apply to.
//
// It looks for such a number one field at a time, and keeps track of the line's rivals, which are
// the exceptions that may still take the number first. The number is found once none is left.
//
// In a field of digits and letters, a range may have only some of the values between its ends.
// Where that matters, those with a digit in one place and those with a letter there are searched
// apart, until each rival's range has either all or none of what's being searched.

import ./branches { Condition, Exception, Range }
import ./layout { Field, Layout }
import ./shapes { Kind, Shape }

// `tangled` means that the search gave up.
pub type Doubt = hidden | tangled

// `line` is an exception's index, or one past the last for the numbers that meet none of them.
pub data Unreached { line: Size, doubt: Doubt }

// Exceptions on dozens of fields can spell out a puzzle that would take years to search. A table of
// branches takes only a few steps for each range in it.
const max_steps = 1_000_000

// A range that borrows its ends.
data Span { low: [u8], high: [u8] }

// The values that have this shape and lie in one of these spans, which are in order.
data Family { shape: Shape, spans: List<Span> }

// The values of one field that the line applies to.
data Wanted { field: Size, families: List<Family> }

// As text, this comes after every value.
const top = "~"
const whole_field: List<Family> = [Family { shape: Shape {}, spans: [Span { low: "", high: top }] }]

// Some values of a field that a rival's condition has. If `is_final`, the rival names no field
// after this one, so it takes every number that gets here with one of them. `rank` tells the rivals
// apart.
data Piece { span: Span, rival: read Exception, rank: Size, is_final: Bool }

// A piece that needs this kind of character in a place where the course takes either.
data Partial { piece: Piece, at: Size, kind: Kind }

// The part of a family that a sweep goes through, which has this shape and ends at `last`.
data Course { field: read Field, shape: Shape = Shape {}, spans: [Span] = [], last: [u8] = top }

// Goes through one field's values a family at a time, and through a family's in order, a run at a
// time.
type Sweep {
  index: Size,
  is_mixed: Bool,
  // The families that it has yet to start on.
  families: [Family],
  course: Course,
  // Where the course's next run begins, or none after the last.
  next: List<u8>? = none,
  // The rivals that don't name this field.
  others: List<read Exception>,
  // The pieces in order, and how many of them the course has come to.
  pieces: List<Piece>,
  passed: Size = 0,
  // Of those, the ones that have all of its values between their ends, and that have only some.
  begun: List<Piece> = [],
  partial: List<Partial> = [],
}

// A run is taken, or it's up to the later fields whether one of these rivals takes it, or it has to
// be searched in halves.
type Run = taken | contested(List<read Exception>) | split(List<Sweep>)

pub fn first_unreached(layout: Layout, exceptions: [Exception]) -> Unreached? {
  for line, exception in exceptions {
    if doubt_of(layout, exceptions[..line], exception.conditions) is some(doubt) {
      return Unreached { line, doubt }
    }
  }

  Unreached { line: exceptions.size, doubt: try doubt_of(layout, exceptions, []) }
}

// Looks for a well-formed number that meets these conditions, and none of the `earlier` exceptions.
fn doubt_of(layout: Layout, earlier: [Exception], conditions: [Condition]) -> Doubt? {
  wanted = wanted_by(layout, conditions)
  var rivals = List<read Exception>()
  for exception in earlier {
    if exception.conditions.all(condition => may_overlap(condition, wanted)) {
      rivals.push(exception)
    }
  }

  var sweeps: List<Sweep> = [Sweep.first(layout, 0, wanted, rivals) else return none]
  for _ in 0..max_steps {
    edit sweep = sweeps.last() else return :hidden
    index = sweep.index
    match sweep.next_run() {
      none => _ = sweeps.pop()
      some(:taken) => {}
      some(:contested(left)) => {
        // No value has fewer rivals than this one, so it stands for the whole field.
        if sweep.begun.is_empty() {
          while sweeps.last() is some(same) and same.index == index { _ = sweeps.pop() }
        }

        sweeps.push(Sweep.first(layout, index + 1, wanted, left) else return none)
      }
      some(:split(halves)) => {
        // A long field would otherwise keep a finished sweep in memory for each of its places.
        if sweep.next is none and sweep.families.is_empty() { _ = sweeps.pop() }
        sweeps.append(halves)
      }
    }
  }

  :tangled
}

fn wanted_by(layout: Layout, conditions: [Condition]) -> List<Wanted> {
  var wanted = List<Wanted>()
  for index, field in layout.fields {
    own = conditions.first_where(condition => condition.field == index) else continue
    is_mixed = shapes.is_mixed(field)
    by_shape = spans_of(own).group_by(span => span.shape(is_mixed))
    families = by_shape.map((shape, spans) => Family { shape, spans: merged(spans) })
    wanted.push(Wanted { field: index, families })
  }

  wanted
}

// Whether a rival's condition may have a value that the line applies to, going by the ends alone.
fn may_overlap(condition: Condition, wanted: [Wanted]) -> Bool {
  families_of(wanted, condition.field).any(family => {
    condition.ranges.any(range => {
      spans_from(family.spans, range.low).first() is some(span) and span.low <= range.high[..]
    })
  })
}

fn families_of(wanted: [Wanted], field: Size) -> [Family] {
  own = wanted.first_where(each => each.field == field) else return whole_field
  own.families
}

// Begins on the first field from `start` on that a rival names. Each rival names one, so this
// returns none only if there are no rivals.
fn Sweep.first(layout: Layout, start: Int, wanted: [Wanted], rivals: [read Exception]) -> Sweep? {
  for index, field in layout.fields {
    if index >= start
        and rivals.any(rival => rival.conditions.any(condition => condition.field == index)) {
      return Sweep.new(index, field, families_of(wanted, index), rivals)
    }
  }

  none
}

fn Sweep.new(index: Size, field: Field, families: [Family], rivals: [read Exception]) -> Sweep {
  is_mixed = shapes.is_mixed(field)
  var others = List<read Exception>(), pieces = List<Piece>()
  for rank, rival in rivals {
    if rival.conditions.first_where(condition => condition.field == index) is some(condition) {
      is_final = rival.conditions.all(other => other.field <= index)

      // In a mixed field, two ranges that overlap may not add up to the one from end to end.
      spans = if is_mixed { spans_of(condition) } else { merged(spans_of(condition)) }
      for span in spans { pieces.push(Piece { span, rival, rank, is_final }) }
    } else {
      others.push(rival)
    }
  }

  pieces.sort_with((one, other) => one.span.low < other.span.low)
  Sweep { index, is_mixed, families, course: Course { field }, others, pieces }
}

// Returns what becomes of the next run of values. More rivals never make a number easier to reach,
// so one value stands for its whole run, and that's the one with the fewest.
fn Sweep.next_run(edit self) -> Run? {
  start = @next.take() else try @start_family()
  @move_to(start)

  // Until another piece begins, the rivals only get fewer. So leave out those that end before then,
  // unless the run may be split, since one half may have no value that late.
  if @partial.is_empty() {
    @begun.retain(piece => {
      after = @course.first_after(piece.span.high) else return true
      @pieces.get(@passed) is some(coming) and after[..] >= coming.span.low
    })
  }

  if @begun.filter(piece => piece.is_final).max_by(piece => piece.span.high) is some(longest) {
    @next = @course.first_after(longest.span.high)
    return :taken
  }

  // A rival whose own pieces overlap counts just once, or the work would multiply with each field.
  var rivals = copy @others, ranks = Set<Size>()
  for piece in @begun {
    if not @is_mixed or ranks.add(piece.rank) { rivals.push(piece.rival) }
  }

  undecided = @partial.filter(each => not ranks.has(each.piece.rank))
  if undecided.max_by(each => each.piece.span.high) is some(longest) {
    return :split(@split(start, longest))
  }

  if @begun.min_by(piece => piece.span.high) is some(shortest) {
    @next = @course.first_after(shortest.span.high)
  }

  :contested(rivals)
}

// Sets out on the next family, and returns its first value.
fn Sweep.start_family(edit self) -> List<u8>? {
  family = try @families.first()
  @families = @families[1..]
  @course.shape = family.shape
  @course.spans = family.spans
  @passed = 0
  @begun.clear()
  @partial.clear()
  @course.first_from(try lowest_value(@course.field))
}

// Drops the pieces that end before `start`, and begins those that it has come to.
fn Sweep.move_to(edit self, start: [u8]) {
  @begun.retain(piece => piece.span.high >= start)
  @partial.retain(each => each.piece.span.high >= start)
  while @pieces.get(@passed) is some(piece) and piece.span.low <= start {
    @passed += 1
    if piece.span.high < start { continue }
    match piece.span.shape(@is_mixed).share_of(@course.shape) {
      :all => @begun.push(piece)
      :some_with(at, kind) => @partial.push(Partial { piece, at, kind })
      :nothing => {}
    }
  }
}

// Hands the values from `start` to the end of a piece over to two new sweeps. The one that's rid of
// the piece comes last, so that it's searched first.
fn Sweep.split(edit self, take start: List<u8>, take cause: Partial) -> List<Sweep> {
  high = cause.piece.span.high
  @next = @course.first_after(high)

  last = if high < @course.last { high } else { @course.last }
  var pieces = @begun + @partial.map(each => each.piece)
  for at in @passed..@pieces.partition_point(piece => piece.span.low <= last) {
    pieces.push(@pieces[at])
  }

  var halves = List<Sweep>()
  for kind in [cause.kind, if cause.kind is :digit { :letter } else { :digit }] {
    var course = Course { ..@course, last }
    course.shape.set(cause.at, kind)
    next = course.first_from(start)
    halves.push(Sweep {
      index: @index,
      is_mixed: true,
      families: [],
      course,
      next,
      others: @others,
      pieces,
    })
  }

  halves
}

fn Course.first_from(self, take least: List<u8>) -> List<u8>? {
  var value = least
  for span in spans_from(@spans, value) {
    if span.low > value[..] { value = span.low }
    if not @shape.has(value) { value = try @shape.value_after(@field, value) }
    if value[..] > @last { break }
    if value[..] <= span.high { return value }
  }

  none
}

fn Course.first_after(self, value: [u8]) -> List<u8>? {
  @first_from(try @shape.value_after(@field, value))
}

fn spans_of(condition: Condition) -> List<Span> {
  condition.ranges.map(range => Span { low: range.low, high: range.high })
}

fn Span.shape(self, is_mixed: Bool) -> Shape {
  if is_mixed { Shape.of_range(@low, @high) } else { Shape {} }
}

// Leaves out the spans that end before `least`.
fn spans_from(spans: [Span], least: [u8]) -> [Span] {
  from spans

  spans[spans.partition_point(span => span.high < least)..]
}

// Returns all that lies between their ends, in order, as spans that don't overlap.
fn merged(take unsorted: List<Span>) -> List<Span> {
  var sorted = unsorted, spans = List<Span>()
  sorted.sort_with((one, other) => one.low < other.low)
  for span in sorted {
    if edit spans.last() is some(last) and span.low <= last.high {
      if span.high > last.high { last.high = span.high }
    } else {
      spans.push(span)
    }
  }

  spans
}

fn lowest_value(field: Field) -> List<u8>? {
  match field.pattern {
    :exactly(literal) => literal
    :any_of(allowed) => List.filled(field.size, try allowed.min())
  }
}
