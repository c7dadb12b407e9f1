// Picks a number's characters out of the text that a teller typed.

import unicode

// Stands for any character outside ASCII. No field allows it.
const foreign: u8 = '?'

// Spacing is white space, the punctuation that people put between groups, and the invisible marks
// that come along with pasted text.
pub fn is_spacing(c: Char) -> Bool {
  claim if c is '0'..='9' | 'A'..='Z' | 'a'..='z' { not result }
  claim if c is ' ' | '\t' | '-' { result }

  // This mark shows digits in reverse order, so the teller would see another number.
  claim if c is '\u{202e}' { not result }

  c.is_space() or c is '.' | '/' or is_dash(c) or is_invisible(c)
}

// Unicode 14's dash punctuation, the soft hyphen and the minus sign.
fn is_dash(c: Char) -> Bool {
  c is '-' | '\u{58a}' | '\u{5be}' | '\u{1400}' | '\u{1806}' | '\u{2010}'..='\u{2015}'
    or c is '\u{2e17}' | '\u{2e1a}' | '\u{2e3a}' | '\u{2e3b}' | '\u{2e40}' | '\u{2e5d}'
    or c is '\u{301c}' | '\u{3030}' | '\u{30a0}' | '\u{fe31}' | '\u{fe32}' | '\u{fe58}'
    or c is '\u{fe63}' | '\u{ff0d}' | '\u{10ead}'
    or c is '\u{ad}' | '\u{2212}'
}

// Spaces and joiners that have no width, and marks for text direction.
fn is_invisible(c: Char) -> Bool {
  c is '\u{200b}'..='\u{200d}' | '\u{2060}' | '\u{feff}'
    or c is '\u{61c}' | '\u{200e}' | '\u{200f}' | '\u{202a}'..='\u{202d}' | '\u{2066}'..='\u{2069}'
}

fn as_byte(c: Char) -> u8 {
  // A digit stays itself, and nothing else turns into one.
  claim if c is '0'..='9' | 'A'..='Z' { Int(result) == Int(c) }
  claim if c is 'a'..='z' { Int(result) == Int(c) - 32 }
  claim (result is '0'..='9' | 'A'..='Z') == (c is '0'..='9' | 'A'..='Z' | 'a'..='z')

  if Int(c) < 128 { u8(Int(c.upper_ascii())) } else { foreign }
}

// Returns one byte for each character that isn't spacing, with letters in upper case.
pub fn characters(typed: Str) -> List<u8> {
  claim result == typed.char_list().filter(c => not is_spacing(c)).map(as_byte)

  // The typed digits are all there, in order, and no others.
  claim result.filter(c => c is '0'..='9').map(c => Int(c))
    == typed.char_list().filter(c => c is '0'..='9').map(c => Int(c))

  var number = List<u8>()
  all = typed.char_list()
  for index, next in all {
    invariant number == all[..index].filter(c => not is_spacing(c)).map(as_byte)
    invariant number.filter(c => c is '0'..='9').map(c => Int(c))
      == all[..index].filter(c => c is '0'..='9').map(c => Int(c))

    if not is_spacing(next) { number.push(as_byte(next)) }
  }

  number
}

// Returns where each of those characters starts in `typed`, in bytes.
pub fn offsets(typed: Str) -> List<Size> {
  var found = List<Size>()
  for (offset, c) in unicode.char_indices(typed) {
    if not is_spacing(c) { found.push(offset) }
  }

  found
}
