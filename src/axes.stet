// Cuts a field's values into segments at the ends of the exceptions' ranges, so that a search can
// work with small numbers, however long the field is.
//
// In a field of digits and letters, a range may have only some of the values between its ends. So
// values are told apart by their shape too.

import ./branches { Range }
import ./budget { Budget }
import ./layout { Field }
import ./segments { Segments, Span }
import ./shapes { Kind, Shape }

// `starts` has the first value of each segment, in order.
pub type Axis { field: Field, starts: List<List<u8>> }

// The values that have this shape and lie in one of these spans, which are in order.
pub data Family { shape: Shape, spans: List<Span> }

pub fn Axis.new(field: Field, ranges: [Range]) -> Axis {
  var starts = ranges.filter_map(range => Shape {}.value_after(field, range.high))
  for range in ranges { starts.push(range.low) }
  if lowest_value(field) is some(lowest) { starts.push(lowest) }
  starts.sort_by(start => start[..])
  starts.dedup()
  Axis { field, starts }
}

fn lowest_value(field: Field) -> List<u8>? {
  match field.pattern {
    :exactly(literal) => literal
    :any_of(allowed) => List.filled(field.size, try allowed.min())
  }
}

// Returns the values that these ranges have. They're among those that the axis was made from.
pub fn Axis.families(self, ranges: [Range]) -> List<Family> {
  if not shapes.is_mixed(@field) { return [@family(Shape {}, ranges)] }
  by_shape = ranges.group_by(range => Shape.of_range(range.low, range.high))
  by_shape.map((shape, own) => @family(shape, own))
}

fn Axis.family(self, take shape: Shape, ranges: [Range]) -> Family {
  Family { shape, spans: segments.merged(ranges.map(range => @span(range.low, range.high))) }
}

fn Axis.span(self, low: [u8], high: [u8]) -> Span {
  Span {
    start: @starts.partition_point(start => start[..] < low),
    end: @starts.partition_point(start => start[..] <= high),
  }
}

// Returns the first segment from this one on that has a value of this shape, or the number of
// segments.
fn Axis.first_with(self, shape: Shape, segment: Size, edit budget: Budget) -> Int {
  start = @starts.get(segment) else return @starts.size
  budget.spend(shape.kinds.size / 4)
  if shape.has(start) { return segment }

  budget.spend(4 + start.size)
  value = shape.value_after(@field, start) else return @starts.size
  if @starts.get(segment + 1) is some(next) and value < next { return segment }
  budget.spend(8)
  @starts.partition_point(other => other <= value) - 1
}

// Those of a field's values that are in some segments and have a shape. A segment that has no such
// value is only removed once it's come to.
pub type Values {
  pub readonly axis: Frozen<Axis>,
  segments: Segments,
  shape: Shape = Shape {},
  first: Size?,
}

// How a condition falls short of having all of some values. `missed` is 0 if it has all of their
// segments, and otherwise says roughly how many sixteenths it lacks. It has a `need` if it takes
// only one kind of character in a place where they may have either.
pub data Cover { missed: u8 = 0, need: Need? = none }
pub data Need { at: Size, kind: Kind }

pub fn Cover.is_whole(self) -> Bool { @missed == 0 and @need is none }

pub fn Values.all(take axis: Frozen<Axis>) -> Values {
  Values { axis, segments: Segments.all(axis.starts.size), first: 0 }
}

// Returns the values of one family. For several, it returns all that lie between their ends.
pub fn Values.of(take axis: Frozen<Axis>, families: [Family], edit budget: Budget) -> Values {
  var values = Values.all(axis), end: Size = 0
  for span in segments.merged(families.flat_map(family => family.spans)) {
    values.segments.remove(Span { start: end, end: span.start }, edit budget)
    end = span.end
  }

  values.segments = values.segments.within(Span { start: 0, end })
  if families is [only] { values.shape = only.shape }
  values.find_first(edit budget)
  values
}

pub fn Values.is_empty(self) -> Bool { @first is none }

// No value is outside these segments.
fn Values.bounds(self) -> Span {
  Span { start: @first else @segments.bounds.end, end: @segments.bounds.end }
}

// What it costs to copy.
pub fn Values.steps(self) -> Int { 6 + @segments.steps() + @shape.kinds.size / 64 }

// Returns none if these families have none of the values. With a `need`, they may still have none.
pub fn Values.cover(edit self, families: [Family], edit budget: Budget) -> Cover? {
  var found: Cover? = none
  for family in families {
    budget.spend(2 + family.shape.kinds.size / 8)
    need: Need? = match family.shape.share_of(@shape) {
      :nothing => continue
      :all => none
      :some_with(at, kind) => Need { at, kind }
    }

    has_edge = @has_edge(family.spans, edit budget) else continue
    if not has_edge and need is none { return Cover {} }
    missed = if has_edge { @bounds().sixteenths_outside(family.spans, edit budget) } else { 0 }
    others = found else Cover {}
    found = Cover { missed: max(missed, others.missed), need: others.need else need }
  }

  found
}

// A quick guess, which goes by the bounds alone.
pub fn Values.may_meet(self, families: [Family]) -> Bool {
  families.any(family => not segments.overlapping(family.spans, @bounds()).is_empty())
}

// Whether some of the values are outside these spans, or none if they all are.
fn Values.has_edge(edit self, spans: [Span], edit budget: Budget) -> Bool? {
  var segment = try @first, has_inside = false, has_outside = false
  for span in segments.overlapping(spans, @bounds()) {
    budget.spend(1)
    if segment < span.start {
      has_outside = true
      segment = @first_from(span.start, edit budget) else break
    }

    if segment < span.end {
      if has_outside { return true }
      has_inside = true
      segment = @first_from(span.end, edit budget) else return false
    }
  }

  if has_inside { true } else { none }
}

// Removes each segment that may have a value of these families.
pub fn Values.remove(edit self, families: [Family], edit budget: Budget) {
  for family in families {
    if family.shape.share_of(@shape) is :nothing { continue }
    for span in segments.overlapping(family.spans, @bounds()) {
      @segments.remove(span, edit budget)
    }
  }

  if @first is some(segment) and @segments.first_from(segment, edit budget) != segment {
    @find_first(edit budget)
  }
}

// Adds each start and end of these families' spans that's inside the bounds.
pub fn Values.add_edges(self, families: [Family], edit edges: List<Size>) {
  bounds = @bounds()
  for family in families {
    if family.shape.share_of(@shape) is :nothing { continue }
    for span in segments.overlapping(family.spans, bounds) {
      if span.start > bounds.start { edges.push(span.start) }
      if span.end < bounds.end { edges.push(span.end) }
    }
  }
}

// Splits them at the middle edge, if there is one. Here and below, an empty half is left out.
pub fn Values.split_among(self, take edges: List<Size>, edit budget: Budget) -> List<Values> {
  edges.sort_by_int(edge => edge)
  middle = edges.get(edges.size / 2) else return [self]
  bounds = @bounds()
  [Span { ..bounds, end: middle }, Span { ..bounds, start: middle }].filter_map(span => {
    half = Values { axis: @axis, segments: @segments.within(span), shape: @shape, first: @first }
    half.unless_empty(edit budget)
  })
}

// Splits them into those that meet a need and those that don't.
pub fn Values.split_by_kind(self, need: Need, edit budget: Budget) -> List<Values> {
  kinds: [Kind; 2] = [need.kind, if need.kind is :digit { :letter } else { :digit }]
  kinds.filter_map(kind => {
    var half = copy self
    half.shape.set(need.at, kind)
    half.unless_empty(edit budget)
  })
}

fn Values.unless_empty(take self, edit budget: Budget) -> Values? {
  @find_first(edit budget)
  if @is_empty() { none } else { self }
}

fn Values.find_first(edit self, edit budget: Budget) {
  if @first is some(segment) { @first = @first_from(segment, edit budget) }
}

fn Values.first_from(edit self, least: Size, edit budget: Budget) -> Size? {
  var segment = try @segments.first_from(least, edit budget)
  while not @shape.kinds.is_empty() {
    decreases @segments.bounds.end - segment

    next = @axis.first_with(@shape, segment, edit budget)
    if next <= segment { break }
    @segments.remove(Span { start: segment, end: next }, edit budget)
    segment = try @segments.first_from(next, edit budget)
  }

  segment
}
