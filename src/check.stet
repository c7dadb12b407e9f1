// One check on a number: which fields it covers, its arithmetic, and the answer that it expects.

part proofs/check

import ./arithmetic { Formula }
import ./edits { edited }
import ./layout { Field, Layout }
import ./lines { Amount }

// The value of each letter that has one.
pub type Letters = Map<u8, Amount>

// `over` has positions in the layout's fields, in the order that the arithmetic reads them.
pub data Check { name: Text, over: List<Size>, formula: Formula, expected: Expected }

pub type Expected = remainder(Amount) | key(Key)

// A field that holds the check digits. They're the remainder, or what's left when that's subtracted
// from a number. A result that's in `replacements` is written as another value, or never issued.
pub data Key { field: Size, subtract_from: Amount?, replacements: Map<Amount, Amount?> }

pub fn Check.passes(self, letters: Letters, parts: [List<u8>]) -> Bool {
  proved require @can_read(letters, parts)

  claim result == @holds(letters, parts)

  @accepts(@formula.remainder(@values(letters, parts)), letters, parts)
}

// Returns the values of the characters that the check covers.
pub fn Check.values(self, letters: Letters, parts: [List<u8>]) -> List<Amount> {
  proved require @can_read(letters, parts)

  claim result == covered_values(@over, letters, parts)

  var values = List<Amount>()
  for field in @over {
    for c in part(parts, field) { values.push(value_of(letters, c)) }
  }

  values
}

// Whether `remainder` is the right one for this number.
pub fn Check.accepts(self, remainder: Amount, letters: Letters, parts: [List<u8>]) -> Bool {
  proved require @can_read(letters, parts)

  claim result == is_expected(@expected, remainder, letters, parts)

  match @expected {
    :remainder(wanted) => remainder == wanted
    :key(key) =>
      key.value_for(remainder) is some(wanted) and spells(part(parts, key.field), wanted, letters)
  }
}

// Returns none if no account has this remainder.
fn Key.value_for(self, remainder: Amount) -> Int? {
  plain = if @subtract_from is some(top) { top - remainder } else { remainder }
  if @replacements.get(try Amount.of(plain)) is some(replacement) { replacement } else { plain }
}

// Whether a key's characters are `wanted`, in decimal.
fn spells(key: [u8], wanted: Int, letters: Letters) -> Bool {
  proved require every c in key { has_value(letters, c) }

  claim result == (key_value(key, letters) == wanted)

  var total: i128 = 0
  for c in key {
    if total > wanted { return false }
    total = total * 10 + value_of(letters, c)
  }

  total == wanted
}

pub fn value_of(letters: Letters, c: u8) -> Amount {
  proved require has_value(letters, c)

  claim result == exact_value(letters, c)

  if c.is_digit() { return Int(c - '0') }
  letters.get(c) else panic("compiling made sure that each letter in a check has a value")
}

pub fn part(parts: [List<u8>], field: Size) -> [u8] {
  proved require field < parts.size

  claim result == part_at(parts, field)

  parts.get(field) else panic("compiling made sure that each field is in the layout")
}

// Whether the check can be worked out for every number that has these fields. The search for slips
// also relies on each field being read just once.
pub spec fn Check.suits(self, fields: [Field], letters: Letters) -> Bool {
  (every field in @over { field < fields.size and has_values(fields[field], letters) })
    and has_no_repeats(@over)
    and if @expected is :key(key) {
      key.field < fields.size and has_values(fields[key.field], letters)
    } else {
      true
    }
}

// Whether each field that the check reads is there, and has only characters with values.
pub spec fn Check.can_read(self, letters: Letters, parts: [List<u8>]) -> Bool {
  (every field in @over { is_readable(letters, parts, field) })
    and if @expected is :key(key) { is_readable(letters, parts, key.field) } else { true }
}

spec fn is_readable(letters: Letters, parts: [List<u8>], field: Size) -> Bool {
  field < parts.size and every c in parts[field] { has_value(letters, c) }
}

pub spec fn has_values(field: Field, letters: Letters) -> Bool {
  every c in field.characters() { has_value(letters, c) }
}

pub spec fn has_value(letters: Letters, c: u8) -> Bool { '0' <= c <= '9' or letters.has(c) }

pub spec fn has_no_repeats(over: [Size]) -> Bool {
  every second in 0..over.size {
    every first in 0..second { over[first] != over[second] }
  }
}

// What it means to pass a check, in arithmetic that has no limits.
pub spec fn Check.holds(self, letters: Letters, parts: [List<u8>]) -> Bool {
  total = arithmetic.exact_total(@formula.method, covered_values(@over, letters, parts))
  is_expected(@expected, total % @formula.modulus, letters, parts)
}

pub spec fn covered_values(over: [Size], letters: Letters, parts: [List<u8>]) -> [Amount] {
  over.flat_map(field => part_at(parts, field).map(c => exact_value(letters, c)))
}

spec fn is_expected(
  expected: Expected,
  remainder: Int,
  letters: Letters,
  parts: [List<u8>],
) -> Bool {
  match expected {
    :remainder(wanted) => remainder == wanted
    :key(key) => {
      written = key_value(part_at(parts, key.field), letters)
      plain = if key.subtract_from is some(top) { top - remainder } else { remainder }
      if not 0 <= plain < 1_000_000_000_000_000_000 { return false }
      if key.replacements.get(plain) is some(replacement) {
        replacement is some(wanted) and written == wanted
      } else {
        written == plain
      }
    }
  }
}

spec fn key_value(key: [u8], letters: Letters) -> Int {
  claim result >= 0

  last = key.last() else return 0
  key_value(key[..key.size - 1], letters) * 10 + exact_value(letters, last)
}

pub spec fn exact_value(letters: Letters, c: u8) -> Amount {
  if '0' <= c <= '9' { c - '0' } else { letters.get(c) else 0 }
}

pub spec fn part_at(parts: [List<u8>], field: Size) -> [u8] {
  if field < parts.size { parts[field] } else { [] }
}
