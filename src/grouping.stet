// Lays a number out for reading.

pub type GroupSize = Size where it >= 1

// Puts a space between groups of these sizes. The last size repeats for as long as the number
// lasts.
pub fn in_groups(number: [u8], sizes: [GroupSize]) -> List<u8> {
  require not sizes.is_empty()

  claim result == cut_up(number, sizes[0], sizes)

  // Only spaces are added.
  claim result.filter(c => c != ' ') == number.filter(c => c != ' ')

  var grouped = List<u8>(), group = 0, room: Size = sizes[0]
  for at, c in number {
    invariant 0 <= group < sizes.size
    invariant grouped + cut_up(number[at..], room, sizes[group..])
      == cut_up(number, sizes[0], sizes)

    if room == 0 {
      if group + 1 < sizes.size { group += 1 }
      room = sizes[group]
      grouped.push(' ')
    }

    grouped.push(c)
    room -= 1
  }

  grouped
}

// Puts a space between the fields.
pub fn by_field(parts: [List<u8>]) -> List<u8> {
  claim result == side_by_side(parts)
  claim result.filter(c => c != ' ') == parts.flat_map(part => part).filter(c => c != ' ')

  var grouped = List<u8>()
  for index, part in parts {
    if index > 0 { grouped.push(' ') }
    grouped.extend(part)
  }

  grouped
}

// The number as it's laid out: in groups of these sizes, or in its fields if there are no sizes.
pub spec fn laid_out(number: [u8], parts: [List<u8>], sizes: [GroupSize]) -> [u8] {
  if sizes.size == 0 { side_by_side(parts) } else { cut_up(number, sizes[0], sizes) }
}

spec fn side_by_side(parts: [List<u8>]) -> [u8] {
  last = parts.last() else return []
  if parts.size == 1 { last } else { side_by_side(parts[..parts.size - 1]) + [' '] + last }
}

// Puts a space after `room` characters, and goes on with the next size, or else with the last
// again.
spec fn cut_up(number: [u8], room: Size, sizes: [GroupSize]) -> [u8] {
  require sizes.size > 0
  decreases 2 * number.size + Int(room == 0)

  if number.size <= room { return number }
  later = if sizes.size > 1 { sizes[1..] } else { sizes }
  number[..room] + [' '] + cut_up(number[room..], later[0], later)
}
