// A compiled description, and what it makes of a number.

import ./grouping { GroupSize }
import ./layout { Layout }

// With no `groups`, each field is one group.
pub data Scheme { name: Text, layout: Layout, groups: List<GroupSize> }

// Why a number was rejected.
pub type Fault =
  // The bytes aren't UTF-8.
  | not_text
  // It needs at least this many characters.
  | too_short(Size)
  // It may have at most this many characters.
  | too_long(Size)
  // The characters at these positions aren't allowed in their fields.
  | wrong_characters(List<Size>)

// A number that isn't rejected comes with the characters of each field.
pub type Finding = faulty(Fault) | unchecked(List<List<u8>>)

pub fn Scheme.judge(self, number: [u8]) -> Finding {
  parts = @layout.split(number) else {
    if number.size < @layout.shortest { return :faulty(:too_short(@layout.shortest)) }
    return :faulty(:too_long(@layout.shortest + @layout.stretch))
  }

  misfits = @layout.misfits(parts)
  if not misfits.is_empty() { return :faulty(:wrong_characters(misfits)) }

  :unchecked(parts)
}
