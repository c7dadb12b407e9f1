// Lays a number out for reading.

pub type GroupSize = Size where it >= 1

// Puts a space between groups of these sizes. The last size repeats for as long as the number
// lasts.
pub fn in_groups(number: [u8], sizes: [GroupSize]) -> List<u8> {
  require not sizes.is_empty()

  // Only spaces are added.
  claim result.filter(c => c != ' ') == number.filter(c => c != ' ')

  var grouped = List<u8>(), group = 0, room: Size = sizes[0]
  for c in number {
    if room == 0 {
      if group + 1 < sizes.size { group += 1 }
      room = sizes[group]
      grouped.push(' ')
    }

    grouped.push(c)
    room -= 1
  }

  grouped
}

// Puts a space between the fields.
pub fn by_field(parts: [List<u8>]) -> List<u8> {
  claim result.filter(c => c != ' ') == parts.flat_map(part => part).filter(c => c != ' ')

  var grouped = List<u8>()
  for index, part in parts {
    if index > 0 { grouped.push(' ') }
    grouped.extend(part)
  }

  grouped
}
