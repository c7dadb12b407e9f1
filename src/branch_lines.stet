// Compiles the conditions of an exception, which follow `when`.

import ./branches { Condition, Range }
import ./check_lines { find_field }
import ./layout { Field, Layout }
import ./lines { BadDescription, Line, range_ends }

// bank 012 and branch 0100-0199 0250
pub fn read_conditions(edit line: Line, layout: Layout) -> List<Condition> fails BadDescription {
  claim if succeeds {
    every condition in result { condition.field < layout.fields.size }
  }

  var conditions = List<Condition>()
  loop {
    name = line.word("a field's name")
    index = find_field(layout, name, line)
    field = layout.field(index)
    if field.stretch > 0 {
      fail line.problem("`{name}` varies in length, so it can't pick a branch")
    }

    if conditions.any(earlier => earlier.field == index) {
      fail line.problem("`{name}` is named twice")
    }

    var ranges: List<Range> = [read_range(edit line, field)]
    while not line.is_done() and not line.is_next("and") {
      ranges.push(read_range(edit line, field))
    }

    conditions.push(Condition { field: index, ranges })
    if not line.accept("and") { return conditions }
  }
}

fn read_range(edit line: Line, field: Field) -> Range fails BadDescription {
  word = line.word("a value or a range of `{field.name}`")
  (low, high) = range_ends(word)
  if not is_value(field, low) or not is_value(field, high) {
    fail line.problem("`{word}` doesn't fit `{field.name}`, whose length is {field.size}")
  }

  if low > high { fail line.problem("`{word}` runs backward") }
  Range { low: copy low.bytes, high: copy high.bytes }
}

fn is_value(field: Field, value: [u8]) -> Bool {
  value.size == field.size and every at, c in value { field.allows(at, c) }
}
