// Sets of the segments that a field's values are cut into. A segment is known by its number.

import ./budget { Budget }

// The segments from `start` up to `end`, which is left out.
pub data Span { start: Size, end: Size }

// It has one bit for each segment in its bounds, and shrinks when they do.
pub type Segments { pub readonly bounds: Span, words: List<u64> }
  claim @bounds.start <= @bounds.end and @words.size == @bounds.end / 64 - @bounds.start / 64 + 1

const all_bits = u64.max_value()
const words_per_step = 16

pub fn Segments.all(count: Size) -> Segments {
  Segments { bounds: Span { start: 0, end: count }, words: List.filled(count / 64 + 1, all_bits) }
}

// What it costs to copy.
pub fn Segments.steps(self) -> Size { @words.size / words_per_step }

pub fn Segments.first_from(self, least: Size, edit budget: Budget) -> Size? {
  claim if result is some(segment) { least <= segment < @bounds.end }

  span = try Span { start: least, end: @bounds.end }.overlap(@bounds)
  for word in span.start / 64..(span.end + 63) / 64 {
    bits = @words[word - @bounds.start / 64] & span.bits_in(word)
    if bits != 0 { return word * 64 + bits.trailing_zeros() }
    if word % words_per_step == 0 { budget.spend(1) }
  }

  none
}

pub fn Segments.remove(edit self, unwanted: Span, edit budget: Budget) {
  span = unwanted.overlap(@bounds) else return
  budget.spend(1 + (span.end - span.start) / (64 * words_per_step))
  for word in span.start / 64..(span.end + 63) / 64 {
    @words[word - @bounds.start / 64] &= ~span.bits_in(word)
  }
}

// Returns those that are in a span.
pub fn Segments.within(self, wanted: Span) -> Segments {
  bounds = wanted.overlap(@bounds) else return Segments.all(0)
  skipped = @bounds.start / 64
  Segments { bounds, words: @words[bounds.start / 64 - skipped..bounds.end / 64 - skipped + 1] }
}

fn Span.overlap(self, other: Span) -> Span? {
  (start, end) = (max(@start, other.start), min(@end, other.end))
  if start < end { Span { start, end } } else { none }
}

// Returns how much of it lies outside these spans, which are in order, from 1 to 16.
pub fn Span.sixteenths_outside(self, spans: [Span], edit budget: Budget) -> u8 {
  claim 1 <= result <= 16

  size = @end - @start
  if size <= 0 { return 1 }

  own = overlapping(spans, self)
  budget.spend(own.size / 4)
  var outside = size
  for span in own {
    if span.overlap(self) is some(shared) {
      outside = max(outside - (shared.end - shared.start), 0)
    }
  }

  u8(1 + 15 * outside / size)
}

fn Span.bits_in(self, word: Size) -> u64 {
  proved require @start < (word + 1) * 64 and word * 64 < @end

  (all_bits <<% max(@start - word * 64, 0)) & (all_bits >> max((word + 1) * 64 - @end, 0))
}

// Returns the same segments, in order, as spans that don't touch.
pub fn merged(take unsorted: List<Span>) -> List<Span> {
  var sorted = unsorted, spans = List<Span>()
  sorted.sort_by(span => span.start)
  for span in sorted {
    if edit spans.last() is some(last) and span.start <= last.end {
      last.end = max(last.end, span.end)
    } else {
      spans.push(span)
    }
  }

  spans
}

// Leaves out the spans that lie outside the bounds. They have to be in order.
pub fn overlapping(spans: [Span], bounds: Span) -> [Span] {
  from spans

  rest = spans[spans.partition_point(span => span.end <= bounds.start)..]
  rest[..rest.partition_point(span => span.start < bounds.end)]
}
