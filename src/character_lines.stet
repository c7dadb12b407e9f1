// Compiles the `letters` and `alike` lines, which give characters their values and lookalikes.

import ./check { Letters }
import ./field_lines { parse_characters }
import ./lines { Amount, BadDescription, Line }
import ./lookalikes { Lookalikes }
import ./meaning { Word }

// letters A-I=1 X=10
pub fn read_letters(edit line: Line, edit letters: Letters) fails BadDescription {
  proved require line.read_count == 1

  claim if succeeds { are_added(line.words[1..], old letters, letters) }

  words = line.rest("letter values, such as X=10 or A-Z=10")
  for index, word in words {
    invariant are_added(words[..index], old letters, letters)

    add_letters(edit letters, word, line)
  }
}

fn add_letters(edit letters: Letters, word: Str, line: Line) fails BadDescription {
  claim if succeeds { are_added([word], old letters, letters) }

  (named, first_value) = word.cut('=')
  range = parse_characters(named) else fail line.problem("`{named}` isn't a letter or a range")
  first = line.to_amount(first_value else fail line.problem("expected `=` in `{word}`"))
  for offset, c in range {
    invariant every done in 0..offset {
      letters.get(range[done]) is some(value) and value == first + done
    }

    invariant every other: u8 {
      not (old letters).has(other) or letters.get(other) == (old letters).get(other)
    }

    invariant every other: u8 {
      not letters.has(other) or (old letters).has(other) or range.has(other)
    }

    if c.is_digit() { fail line.problem("a digit's value can't be changed") }
    if letters.has(c) { fail line.problem("{Char(c)} already has a value") }
    letters[c] = Amount.of(first + offset) else fail line.problem("`{word}` passes 18 digits")
  }
}

// alike 0 O D
pub fn read_alike(edit line: Line, edit lookalikes: Lookalikes) fails BadDescription {
  proved require line.read_count == 1

  claim if succeeds { are_made_alike(line.words, old lookalikes, lookalikes) }

  var characters = List<u8>()
  words = line.rest("characters that look alike, such as 1 7")
  for word in words {
    if word.size != 1 or word[0] is not '0'..='9' | 'A'..='Z' {
      fail line.problem("`{word}` isn't one digit or capital letter")
    }

    if characters.has(word[0]) { fail line.problem("`{word}` is named twice") }
    characters.push(word[0])
  }

  if characters.size < 2 { fail line.problem("expected at least two characters") }
  lookalikes.add(characters)
}

// The letters that these words name now have their values, and the others are as they were.
pub spec fn are_added(words: [Word], before: Letters, after: Letters) -> Bool {
  (every word in words { meaning.gives_values(word, after) })
    and (every c: u8 { not before.has(c) or after.get(c) == before.get(c) })
    and every c: u8 {
      not after.has(c)
        or before.has(c)
        or any word in words { meaning.names_character(word.cut('=').0, c) }
    }
}

// The characters on this line are now alike, and no others that weren't before.
pub spec fn are_made_alike(words: [Word], before: Lookalikes, after: Lookalikes) -> Bool {
  every one: u8 {
    every other: u8 {
      after.like(one).has(other)
        == (before.like(one).has(other)
          or (meaning.lists_character(words, one) and meaning.lists_character(words, other)))
    }
  }
}
