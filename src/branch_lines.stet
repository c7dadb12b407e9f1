// Compiles the conditions of an exception, which follow `when`.

import ./branches { Condition, Range }
import ./field_lines { find_field }
import ./layout { Field, Layout }
import ./lines { BadDescription, Line, range_ends }
import ./meaning

// bank 012 and branch 0100-0199 0250
pub fn read_conditions(edit line: Line, layout: Layout) -> List<Condition> fails BadDescription {
  claim if succeeds {
    every condition in result { condition.field < layout.fields.size }
  }

  claim if succeeds {
    line.read_count >= old line.read_count
      and meaning.says_conditions(
        line.words[old line.read_count..line.read_count],
        layout.names(),
        result,
      )
  }

  var conditions = List<Condition>()
  loop {
    invariant if conditions.is_empty() {
      line.read_count == old line.read_count
    } else {
      line.read_count > old line.read_count
        and line.words[line.read_count - 1] == "and"
        and meaning.says_conditions(
          line.words[old line.read_count..line.read_count - 1],
          layout.names(),
          conditions,
        )
    }

    conditions.push(read_condition(edit line, layout, conditions))
    if not line.accept("and") { return conditions }
  }
}

fn read_condition(edit line: Line, layout: Layout, earlier: [Condition]) -> Condition
    fails BadDescription {
  claim if succeeds {
    line.read_count > old line.read_count
      and result.field < layout.fields.size
      and meaning.says_condition(
        line.words[old line.read_count..line.read_count],
        layout.names(),
        result,
      )
  }

  name = line.word("a field's name")
  index = find_field(layout, name, line)
  field = layout.field(index)
  if field.stretch > 0 {
    fail line.problem("`{name}` varies in length, so it can't pick a branch")
  }

  if earlier.any(condition => condition.field == index) {
    fail line.problem("`{name}` is named twice")
  }

  var ranges: List<Range> = [read_range(edit line, field)]
  while not line.is_done() and not line.is_next("and") {
    invariant line.read_count == old line.read_count + 1 + ranges.size and ranges.size > 0

    ranges.push(read_range(edit line, field))
  }

  Condition { field: index, ranges }
}

fn read_range(edit line: Line, field: Field) -> Range fails BadDescription {
  proved require field.is_plain()

  claim if succeeds {
    line.read_count == old line.read_count + 1
      and meaning.says_range(line.words[old line.read_count], result)
  }

  word = line.word("a value or a range of `{field.name}`")
  (low, high) = range_ends(word)
  if not is_value(field, low) or not is_value(field, high) {
    fail line.problem("`{word}` doesn't fit `{field.name}`, whose length is {field.size}")
  }

  if low > high { fail line.problem("`{word}` runs backward") }
  Range { low: copy low.bytes, high: copy high.bytes }
}

fn is_value(field: Field, value: [u8]) -> Bool {
  value.size == field.size and every at, c in value { field.allows(at, c) }
}
