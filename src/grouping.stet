// Lays a number out for reading.

pub type GroupSize = Size where it >= 1

// Puts a space between groups of these sizes. The last size repeats for as long as the number
// lasts.
pub fn in_groups(number: [u8], sizes: [GroupSize]) -> List<u8> {
  require not sizes.is_empty()

  // Only spaces are added.
  claim result.filter(c => c != ' ') == number.filter(c => c != ' ')

  var grouped = List<u8>(), group = 0, room: Size = sizes[0]
  for position, c in number {
    invariant grouped.filter(kept => kept != ' ') == number[..position].filter(kept => kept != ' ')

    if room == 0 {
      if group + 1 < sizes.size { group += 1 }
      room = sizes[group]
      grouped.push(' ')
    }

    grouped.push(c)
    room -= 1
  }

  grouped
}
