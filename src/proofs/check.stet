// Lemmas about the values that a check covers, and what an edit to one field does to them.

part of check

// What compiling made sure of is enough for any well-formed number.
pub proof fn reads_any(applied: Check, layout: Layout, letters: Letters, parts: [List<u8>]) {
  require applied.suits(layout.fields, letters), layout.permits_parts(parts)

  claim applied.can_read(letters, parts)
}

pub proof fn edit_outside(
  over: [Size],
  letters: Letters,
  parts: [List<u8>],
  field: Size,
  changed: [u8],
) {
  require field < parts.size, not over.has(field)

  claim covered_values(over, letters, parts.with_item_at(field, changed))
    == covered_values(over, letters, parts)

  if over.size > 0 {
    edit_outside(over[..over.size - 1], letters, parts, field, changed)
  }
}

// The edit is in the field `over[index]`.
pub proof fn edit_inside(
  over: [Size],
  letters: Letters,
  parts: [List<u8>],
  index: Int,
  at: Int,
  written: [u8],
) {
  require 0 <= index < over.size, has_no_repeats(over), over[index] < parts.size
  require 0 <= at <= parts[over[index]].size - written.size

  spec field = over[index]
  spec part = edited(parts[field], at, written)
  spec values = covered_values(over, letters, parts)
  spec start = covered_values(over[..index], letters, parts).size + at

  claim start + written.size <= values.size
    and covered_values(over, letters, parts.with_item_at(field, part))
      == edited(values, start, written.map(c => exact_value(letters, c)))

  around(over, letters, parts, index)
  edit_outside(over[..index], letters, parts, field, part)
  edit_outside(over[index + 1..], letters, parts, field, part)
}

pub proof fn around(over: [Size], letters: Letters, parts: [List<u8>], index: Int) {
  require 0 <= index < over.size

  claim covered_values(over, letters, parts)
    == covered_values(over[..index], letters, parts)
      + part_at(parts, over[index]).map(c => exact_value(letters, c))
      + covered_values(over[index + 1..], letters, parts)
}
