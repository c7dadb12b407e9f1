// Why a draft always has just what the lines so far have said.

part of description

// The letters that these words name now have their values, and the others are as they were.
spec fn are_added(words: [Word], before: Letters, after: Letters) -> Bool {
  (every word in words { meaning.gives_values(word, after) })
    and (every c: u8 { not before.has(c) or after.get(c) == before.get(c) })
    and every c: u8 {
      not after.has(c)
        or before.has(c)
        or any word in words { meaning.names_character(word.cut('=').0, c) }
    }
}

proof fn adding_twice(
  first: [Word],
  second: [Word],
  before: Letters,
  between: Letters,
  after: Letters,
) {
  require are_added(first, before, between), are_added(second, between, after)

  claim are_added(first + second, before, after)

  prove every word in first { meaning.gives_values(word, after) }
}

proof fn one_more_word(words: [Word], word: [u8], before: [u8], after: [u8]) {
  require meaning.says_characters(words, before)
  require every c: u8 {
    after.has(c) == (before.has(c) or meaning.names_character(word, c))
  }

  claim meaning.says_characters(words + [word], after)
}

spec fn Draft.check_names(self) -> [Word] { @checks.map(draft => draft.name.bytes) }

spec fn Draft.adds_exception(self, before: [Exception], words: [Word]) -> Bool {
  added = @exceptions.last() else return false
  @exceptions == before + [added]
    and meaning.says_exception(words, @layout.names(), @check_names(), added)
}

proof fn one_more_name(names: [Word], used: [Size], words: [Word], index: Size, name: [u8]) {
  require meaning.are_named(names, used, meaning.once_each(words)),
    meaning.is_named(names, index, name)

  claim meaning.are_named(
    names,
    if used.has(index) { used } else { used + [index] },
    meaning.once_each(words + [name]),
  )

  prove used.has(index) == meaning.once_each(words).has(name)
  prove used.has(index) == words.has(name)
}
