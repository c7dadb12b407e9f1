// Compiles the `field` and `groups` lines, which say how a number is laid out.

import ./grouping { GroupSize }
import ./layout { Field, Layout }
import ./lines { BadDescription, Line, range_ends }
import ./meaning { Word }

// field account 6-10 digits X
// field country is VL
pub fn read_field(edit line: Line, edit layout: Layout) fails BadDescription {
  proved require line.read_count == 1

  claim if succeeds and line.is_done() { adds_field(old layout.fields, line.words, layout.fields) }

  name = line.word("the field's name")
  field = if line.accept("is") {
    literal_field(name, edit line)
  } else {
    open_field(name, edit line)
  }

  layout.add(field) catch refusal {
    fail line.problem(match refusal {
      :same_name => "there's already a field `{name}`"
      :second_stretch => "only one field may vary in length"
      :too_long => "the fields are too long to fit in memory"
    })
  }
}

fn literal_field(name: Str, edit line: Line) -> Field fails BadDescription {
  claim if succeeds { result.is_plain() }

  literal = line.word("the field's characters")
  if not literal.bytes.all(c => c is '0'..='9' | 'A'..='Z') {
    fail line.problem("`{literal}` may only have digits and capital letters")
  }

  Field { name, size: literal.size, stretch: 0, pattern: :exactly(copy literal.bytes) }
}

fn open_field(name: Str, edit line: Line) -> Field fails BadDescription {
  proved require line.read_count == 2 and name == line.words[1]

  claim if succeeds { result.is_plain() and meaning.says_field(line.words, result) }

  length = line.word("the field's length")
  (size, stretch) =
    parse_length(length) else fail line.problem("`{length}` isn't a length such as 4, 6-10 or 6+")

  var allowed = List<u8>()
  words = line.rest("the field's characters, such as `digits`")
  for index, word in words {
    invariant meaning.says_characters(words[..index], allowed)

    range = parse_characters(word) else fail line.problem(
      "`{word}` isn't `digits`, `letters`, a character or a range such as A-F"
    )

    spec before = allowed
    for at, c in range {
      invariant every other: u8 {
        allowed.has(other) == (before.has(other) or range[..at].has(other))
      }

      allowed.push_unique(c)
    }
  }

  Field { name, size, stretch, pattern: :any_of(allowed) }
}

// Returns the shortest length, and how much longer the field may be.
fn parse_length(word: Str) -> (Size, Size)? {
  claim if result is some((size, stretch)) { meaning.says_length(word, size, stretch) }

  if word.strip_suffix("+") is some(shortest) { return (try parse_size(shortest), Size.largest()) }

  (low, high) = range_ends(word)
  shortest = try parse_size(low)
  (shortest, try Size.of(try parse_size(high) - shortest))
}

fn parse_size(word: Str) -> GroupSize? { GroupSize.of(try Size.of(try word.to_u64())) }

// digits, letters, X or A-F
pub fn parse_characters(word: Str) -> List<u8>? {
  claim if result is some(range) {
    every c in range { c is '0'..='9' | 'A'..='Z' }
  }

  claim if result is some(range) {
    every c: u8 { range.has(c) == meaning.names_character(word, c) }
  }

  claim if result is some(range) {
    meaning.character_range(word).0.size == 1
      and every at, c in range { c == meaning.character_range(word).0[0] + at }
  }

  (low, high) = match word {
    "digits" => ("0", "9")
    "letters" => ("A", "Z")
    else => range_ends(word)
  }

  [first] = low.bytes else return none
  [last] = high.bytes else return none
  if not ('0' <= first <= last <= '9' or 'A' <= first <= last <= 'Z') { return none }

  var range = List<u8>()
  for c in first..=last { range.push(c) }
  range
}

// groups 3 4
pub fn read_groups(edit line: Line, edit groups: List<GroupSize>) fails BadDescription {
  proved require line.read_count == 1

  claim if succeeds {
    (old groups).size == 0 < groups.size and meaning.says_groups(line.words, groups)
  }

  if not groups.is_empty() { fail line.problem("there's already a `groups` line") }
  for word in line.rest("the groups' sizes") {
    groups.push(parse_size(word) else fail line.problem("`{word}` isn't a group's size"))
  }
}

// Finds a field that a later line names.
pub fn find_field(layout: Layout, name: Str, line: Line) -> Size fails BadDescription {
  claim if succeeds { meaning.is_named(layout.names(), result, name) }

  layout.find(name) else fail line.problem("there's no field `{name}` above this line")
}

pub spec fn adds_field(before: [Field], words: [Word], after: [Field]) -> Bool {
  added = after.last() else return false
  after == before + [added] and meaning.says_field(words, added)
}
