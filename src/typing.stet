// Picks a number's characters out of the text that a teller typed.

import unicode

// Stands for any character outside ASCII. No field allows it.
const foreign: u8 = '?'

// Spacing is white space, the punctuation that people put between groups, and the invisible spaces
// that come along with pasted text.
pub fn is_spacing(c: Char) -> Bool {
  claim if c is '0'..='9' | 'A'..='Z' | 'a'..='z' { not result }
  claim if c is ' ' | '\t' | '-' { result }

  c.is_space()
    or c is '-' | '.' | '/' | '\u{2010}'..='\u{2015}'
    or c is '\u{200b}' | '\u{2060}' | '\u{feff}'
}

fn as_byte(c: Char) -> u8 {
  // A digit stays itself, and nothing else turns into one.
  claim if c is '0'..='9' | 'A'..='Z' { Int(result) == Int(c) }
  claim if c is 'a'..='z' { Int(result) == Int(c) - 32 }
  claim (result is '0'..='9' | 'A'..='Z') == (c is '0'..='9' | 'A'..='Z' | 'a'..='z')

  if Int(c) < 128 { u8(Int(c.upper_ascii())) } else { foreign }
}

// Returns one byte for each character that isn't spacing, with letters in upper case.
pub fn characters(typed: Str) -> List<u8> {
  claim result == typed.char_list().filter(c => not is_spacing(c)).map(as_byte)

  // The typed digits are all there, in order, and no others.
  claim result.filter(c => c is '0'..='9').map(c => Int(c))
    == typed.char_list().filter(c => c is '0'..='9').map(c => Int(c))

  var number = List<u8>()
  all = typed.char_list()
  for index, next in all {
    invariant number == all[..index].filter(c => not is_spacing(c)).map(as_byte)
    invariant number.filter(c => c is '0'..='9').map(c => Int(c))
      == all[..index].filter(c => c is '0'..='9').map(c => Int(c))

    if not is_spacing(next) { number.push(as_byte(next)) }
  }

  number
}

// Returns where each of those characters starts in `typed`, in bytes.
pub fn offsets(typed: Str) -> List<Size> {
  var found = List<Size>()
  for (offset, c) in unicode.char_indices(typed) {
    if not is_spacing(c) { found.push(offset) }
  }

  found
}
