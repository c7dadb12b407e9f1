// What a description says, for the claims about compiling. This is README.md's language, stated as
// facts about the words of each line. None of it runs, and it calls none of the compiler's code.

import ./check { Letters }
import ./grouping { GroupSize }
import ./layout { Field }

pub type Word = List<u8>
pub type Words = List<Word>

// The words of each line that has any, without its comment.
pub spec fn statements(description: [u8]) -> [Words] {
  unmarked = description.strip_prefix("\u{feff}") else description
  unmarked.parts('\n').map(line => line.cut('#').0.word_list()).filter(words => words.size > 0)
}

// country New Veldoria
pub spec fn says_name(words: [Word], name: [u8]) -> Bool {
  words.size > 1 and name == words[1..].join(" ")
}

// field account 6-10 digits X
// field country is VL
pub spec fn says_field(words: [Word], field: Field) -> Bool {
  words.size >= 4 and field.name == words[1] and match field.pattern {
    :exactly(literal) => words[2] == "is"
      and words.size == 4
      and literal == words[3]
      and field.size == literal.size
      and field.stretch == 0
    :any_of(allowed) =>
      says_length(words[2], field.size, field.stretch) and says_characters(words[3..], allowed)
  }
}

// 4, 6-10 or 6+
pub spec fn says_length(word: [u8], size: Int, stretch: Int) -> Bool {
  if word.strip_suffix("+") is some(least) {
    says_number(least, size) and stretch == Size.largest()
  } else {
    says_number(low_end(word), size) and says_number(high_end(word), size + stretch)
  }
}

pub spec fn says_characters(words: [Word], allowed: [u8]) -> Bool {
  every c: u8 {
    allowed.has(c) == any word in words { names_character(word, c) }
  }
}

// digits, letters, X or A-F
pub spec fn names_character(word: [u8], c: u8) -> Bool {
  (low, high) = character_range(word)
  low.size == 1 and high.size == 1 and low[0] <= c <= high[0]
}

pub spec fn character_range(word: [u8]) -> ([u8], [u8]) {
  if word == "digits" { return ("0", "9") }
  if word == "letters" { return ("A", "Z") }
  (low_end(word), high_end(word))
}

// groups 3 4
pub spec fn says_groups(words: [Word], groups: [GroupSize]) -> Bool {
  words.size == groups.size + 1 and every at, size in groups { says_number(words[at + 1], size) }
}

// The letters have the values that these words give them, and no other letter has one.
pub spec fn says_letters(words: [Word], letters: Letters) -> Bool {
  (every word in words { gives_values(word, letters) }) and every c: u8 {
    not letters.has(c) or any word in words { names_character(word.cut('=').0, c) }
  }
}

// A-I=1
pub spec fn gives_values(word: [u8], letters: Letters) -> Bool {
  (named, after) = word.cut('=')
  first = after else return false
  every c: u8 {
    if names_character(named, c) {
      letters.get(c) is some(value)
        and says_number(first, value - (Int(c) - Int(character_range(named).0[0])))
    }
  }
}

pub spec fn says_number(word: [u8], number: Int) -> Bool {
  word.size > 0 and (every c in word { '0' <= c <= '9' }) and value_of_digits(word, 10) == number
}

// The ends of `low-high`. A word with no dash is both.
pub spec fn low_end(word: [u8]) -> [u8] { word.cut('-').0 }
pub spec fn high_end(word: [u8]) -> [u8] { word.cut('-').1 else word }
