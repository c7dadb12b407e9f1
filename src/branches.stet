// Chooses the checks that apply to a number's branch.

import ./check { part, part_at }
import ./shapes

// Both ends are included. They have the field's length, so their order as text is their order as
// numbers, with no limit on size. Not all that lies between them is in the range: see `names`.
pub data Range { low: List<u8>, high: List<u8> }

// A field has to be in one of these ranges.
pub data Condition { field: Size, ranges: List<Range> }

// `checks` has positions in the scheme's checks, and is empty for a branch with no known check.
pub data Exception { conditions: List<Condition>, checks: List<Size> }

// The first exception that a number meets applies, and `usual` does if it meets none.
pub data Branches { exceptions: List<Exception>, usual: List<Size> }

pub fn Branches.checks_for(self, parts: [List<u8>]) -> [Size] {
  proved require every exception in @exceptions { exception.reads_only(parts.size) }

  claim result == @applicable(parts)

  found = @exceptions.first_where(exception => exception.applies_to(parts)) else return @usual
  found.checks
}

fn Exception.applies_to(self, parts: [List<u8>]) -> Bool {
  proved require @reads_only(parts.size)

  claim result == @is_met(parts)

  @conditions.all(condition => condition.has(part(parts, condition.field)))
}

fn Condition.has(self, value: [u8]) -> Bool { @ranges.any(range => range.has(value)) }

fn Range.has(self, value: [u8]) -> Bool {
  claim result == @names(value)

  @low[..] <= value <= @high[..]
    and every at, c in value { shapes.kind_at(@low, @high, at).allows(c) }
}

// Returns the fields that `checks_for` looks at.
pub fn Branches.deciding_fields(self) -> Set<Size> {
  claim every field: Size { result.has(field) == @looks_at(field) }

  Set.of(@exceptions.flat_map(exception => exception.conditions.map(condition => condition.field)))
}

// Whether it names only fields and checks that exist.
pub spec fn Branches.suits(self, field_count: Int, check_count: Int) -> Bool {
  (every index in @usual { index < check_count })
    and every exception in @exceptions { exception.suits(field_count, check_count) }
}

pub spec fn Exception.suits(self, field_count: Int, check_count: Int) -> Bool {
  @reads_only(field_count) and every index in @checks { index < check_count }
}

pub spec fn Exception.reads_only(self, field_count: Int) -> Bool {
  every condition in @conditions { condition.field < field_count }
}

pub spec fn Branches.applicable(self, parts: [List<u8>]) -> [Size] {
  first = @exceptions.find_where(exception => exception.is_met(parts)) else return @usual
  @exceptions[first].checks
}

spec fn Exception.is_met(self, parts: [List<u8>]) -> Bool {
  every condition in @conditions {
    any range in condition.ranges { range.names(part_at(parts, condition.field)) }
  }
}

// The value lies between the ends, has a digit wherever both have one, and a letter wherever both
// have one.
spec fn Range.names(self, value: [u8]) -> Bool {
  @low[..] <= value <= @high[..] and every at, c in value {
    if at < @low.size and at < @high.size {
      (if @low[at].is_digit() and @high[at].is_digit() { c.is_digit() })
        and (if @low[at].is_letter() and @high[at].is_letter() { c.is_letter() })
    }
  }
}

// A range that's written in digits has all the numbers between its ends, and never a value with a
// letter in it, such as O for 0.
pub proof fn digits_name_only_digits(range: Range, value: [u8]) {
  require range.low.size == range.high.size == value.size
  require every c in range.low + range.high { c.is_digit() }

  claim range.names(value)
    == (range.low[..] <= value <= range.high[..] and every c in value { c.is_digit() })
}

pub spec fn Branches.looks_at(self, field: Size) -> Bool {
  any exception in @exceptions {
    any condition in exception.conditions { condition.field == field }
  }
}

// No other field can change which checks apply.
pub proof fn same_branch(branches: Branches, parts: [List<u8>], field: Size, changed: [u8]) {
  require field < parts.size, not branches.looks_at(field)

  claim branches.applicable(parts.with_item_at(field, changed)) == branches.applicable(parts)
}
