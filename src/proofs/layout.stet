// Lemmas about where a number's fields lie.

part of layout

// The fields lie end to end, and cover the whole number.
pub proof fn tiles(layout: Layout, number: [u8]) {
  spec count = layout.fields.size

  require layout.permits_size(number.size)

  claim layout.start(number.size, count) == number.size
  claim every index in 0..count {
    0 <= layout.start(number.size, index) <= layout.start(number.size, index + 1) <= number.size
      and layout.parts(number)[index]
        == number[layout.start(number.size, index)..layout.start(number.size, index + 1)]
  }

  start_as_sum(layout, number.size, count)
}

pub proof fn in_order(layout: Layout, size: Int, first: Int, second: Int) {
  require layout.permits_size(size), 0 <= first <= second <= layout.fields.size

  claim layout.start(size, first) <= layout.start(size, second)

  if first < second { in_order(layout, size, first, second - 1) }
}

proof fn start_as_sum(layout: Layout, size: Int, index: Int) {
  require 0 <= index <= layout.fields.size

  claim layout.start(size, index)
    == layout.fields[..index].sum(field => field.size)
      + layout.fields[..index].count(field => field.stretch > 0) * (size - layout.shortest)
  claim layout.fields[..index].count(field => field.stretch > 0) > 0
    or layout.fields[..index].sum(field => field.stretch) == 0

  if index > 0 { start_as_sum(layout, size, index - 1) }
}

// A position is in only one field.
pub proof fn misfit_at(layout: Layout, number: [u8], index: Int, at: Int) {
  spec position = layout.start(number.size, index) + at

  require layout.permits_size(number.size), 0 <= index < layout.fields.size
  require 0 <= at < layout.parts(number)[index].size

  claim layout.is_misfit(number, position)
    == not layout.fields[index].permits(at, layout.parts(number)[index][at])
}

// An edit inside one field changes just that field.
pub proof fn edit_in_field(layout: Layout, number: [u8], field: Int, at: Int, written: [u8]) {
  spec parts = layout.parts(number)
  spec position = layout.start(number.size, field) + at

  require layout.permits_size(number.size), 0 <= field < layout.fields.size
  require 0 <= at <= parts[field].size - written.size

  claim 0 <= position <= number.size - written.size
    and layout.parts(edited(number, position, written))
      == parts.with_item_at(field, edited(parts[field], at, written))

  tiles(layout, number)
  changed = edited(number, position, written)
  tiles(layout, changed)
  prove every other in 0..field { layout.parts(changed)[other] == parts[other] } by {
    in_order(layout, number.size, other + 1, field)
  }

  prove every other in field + 1..parts.size { layout.parts(changed)[other] == parts[other] } by {
    in_order(layout, number.size, field + 1, other)
  }
}

// A number fits the layout just when none of its characters is a misfit.
pub proof fn misfit_spoils(layout: Layout, number: [u8], position: Int) {
  require layout.permits_size(number.size), layout.is_misfit(number, position)

  claim not layout.permits_parts(layout.parts(number))

  tiles(layout, number)
}

// A number that fits the layout has only digits and capital letters.
pub proof fn only_plain(layout: Layout, number: [u8], position: Int) {
  require layout.is_well_formed(number), 0 <= position < number.size

  claim number[position] is '0'..='9' | 'A'..='Z'

  plain_before(layout, number, position, layout.fields.size)
}

// The same for the characters before field `end`.
proof fn plain_before(layout: Layout, number: [u8], position: Int, end: Int) {
  require layout.is_well_formed(number), 0 <= position < number.size
  require 0 <= end <= layout.fields.size

  claim position >= layout.start(number.size, end) or number[position] is '0'..='9' | 'A'..='Z'

  if end > 0 {
    tiles(layout, number)
    plain_before(layout, number, position, end - 1)
  }
}

pub proof fn only_ascii(layout: Layout, parts: [List<u8>]) {
  require layout.permits_parts(parts)

  claim every part in parts {
    every c in part { c < 128 }
  }

  claim every c in parts.flat_map(part => part) { c < 128 }
}

// A number's own characters are taken where it has them. Near its start, so they are with fewer to
// spare.
pub proof fn permits_its_own(layout: Layout, number: [u8], spare: Int, position: Int) {
  require layout.is_well_formed(number), 0 <= position < number.size
  require spare == number.size - layout.shortest or position < spare < number.size - layout.shortest

  claim layout.permits_at(spare, position, number[position])

  permits_its_own_from(layout, number, spare, position, 0)
}

// The same for the fields from `index` on.
proof fn permits_its_own_from(layout: Layout, number: [u8], spare: Int, position: Int, index: Int) {
  spec at = position - layout.start(number.size, index)

  require layout.is_well_formed(number), 0 <= position < number.size
  require spare == number.size - layout.shortest or position < spare < number.size - layout.shortest
  require 0 <= index <= layout.fields.size, at >= 0
  decreases layout.fields.size - index

  claim permits_among(layout.fields[index..], spare, at, number[position])

  tiles(layout, number)
  if position >= layout.start(number.size, index + 1) {
    permits_its_own_from(layout, number, spare, position, index + 1)
  }
}
