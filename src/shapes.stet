// Where a range has digits and where it has letters, and which values of a field have them there.

import ./layout { Field }

// What a range takes in one place.
pub type Kind = digit | letter | either

// `low` and `high` are the range's ends.
pub fn kind_at(low: [u8], high: [u8], at: Int) -> Kind {
  match (low.get(at), high.get(at)) {
    (some(one), some(other)) if one.is_digit() and other.is_digit() => :digit
    (some(one), some(other)) if one.is_letter() and other.is_letter() => :letter
    else => :either
  }
}

pub fn Kind.allows(self, c: u8) -> Bool {
  match self {
    :digit => c.is_digit()
    :letter => c.is_letter()
    :either => true
  }
}

// Whether the field may have a digit or a letter in one place. Only then does a range leave out
// some of the values between its ends.
pub fn is_mixed(field: Field) -> Bool {
  field.pattern is :any_of(allowed)
    and allowed.any(c => c.is_digit())
    and allowed.any(c => c.is_letter())
}

// What a value needs in each place. Places past the end of the list take either.
pub data Shape { kinds: List<Kind> = [] }

// Returns what a range asks of a value, besides that it lies between the ends. That's nothing until
// after the first place where they differ, since all between them is of the right kind that far.
pub fn Shape.of_range(low: [u8], high: [u8]) -> Shape {
  var shape = Shape {}, have_differed = false
  for at, c in low {
    if have_differed and kind_at(low, high, at) is not :either {
      shape.set(at, kind_at(low, high, at))
    }

    if high.get(at) != c { have_differed = true }
  }

  shape
}

fn Shape.kind(self, at: Size) -> Kind { @kinds.get(at) else :either }

pub fn Shape.set(edit self, at: Size, kind: Kind) {
  @kinds.grow_to(at + 1, :either)
  @kinds[at] = kind
}

// `some_with` has the last place where a value may be of the wrong kind, and the kind that it
// needs.
pub type Share = all | nothing | some_with(Size, Kind)

// Returns how many of the values with another shape have this one too.
pub fn Shape.share_of(self, values: Shape) -> Share {
  var share = Share.all
  for at, kind in @kinds {
    if kind is :either or kind == values.kind(at) { continue }
    if values.kind(at) is not :either { return :nothing }
    share = :some_with(at, kind)
  }

  share
}

pub fn Shape.has(self, value: [u8]) -> Bool { @first_misfit(value) is none }

// Counts up by one, as an odometer does whose wheels have just the characters that fit. `value` is
// one of the field's, but needn't have this shape.
pub fn Shape.value_after(self, field: Field, value: [u8]) -> List<u8>? {
  // An `is` field has only one value.
  :any_of(allowed) = field.pattern else return none

  // A character that doesn't fit has to go, so it's no use to turn a later wheel.
  misfit = @first_misfit(value) else value.size
  for at, c in reverse value {
    if at <= misfit and @kind(at).first_above(c, allowed) is some(higher) {
      var next = copy value
      next[at] = higher
      for later in at + 1..next.size { next[later] = try @kind(later).first_above(0, allowed) }
      return next
    }
  }

  none
}

fn Shape.first_misfit(self, value: [u8]) -> Size? {
  for at, kind in @kinds {
    if value.get(at) is some(c) and not kind.allows(c) { return at }
  }

  none
}

fn Kind.first_above(self, floor: u8, allowed: [u8]) -> u8? {
  var first: u8? = none
  for c in allowed {
    if c > floor and c < (first else 255) and @allows(c) { first = c }
  }

  first
}
