// Why a draft always has just what the lines so far have said.

part of draft

// The same as `meaning.describes`, for a description that may still lack some lines.
pub spec fn Draft.is_faithful(self, said: [Words]) -> Bool {
  meaning.are_in_place(said)
    and (not @is_in_check or (said.last() is some(last) and meaning.is_in_check(last)))
    and has_name(of_kind(said, :name), @name)
    and meaning.says_fields(of_kind(said, :field), @layout.fields)
    and meaning.says_any_groups(of_kind(said, :groups), @groups)
    and meaning.says_letters(meaning.letter_words(said), @letters)
    and meaning.says_lookalikes(of_kind(said, :alike), @lookalikes)
    and meaning.says_labels(of_kind(said, :label), @labels.texts())
    and @has_checks(meaning.check_blocks(said))
    and @has_usual(of_kind(said, :usual))
    and meaning.says_exceptions(
      of_kind(said, :exception),
      @layout.names(),
      @check_names(),
      @branches.exceptions(),
    )
}

spec fn has_name(said: [Words], name: Text?) -> Bool {
  given = name else return said.size == 0
  said is [words] and meaning.says_name(words, given)
}

spec fn Draft.has_checks(self, blocks: [List<Words>]) -> Bool {
  blocks.size == @checks.size and every at, draft in @checks {
    draft.source == blocks[at] and draft.is_faithful(@layout.names())
  }
}

spec fn Draft.has_usual(self, said: [Words]) -> Bool {
  used = @branches.usual else return said.size == 0
  said is [words] and meaning.says_use(words, @check_names(), used)
}

// What one line does to a draft. It adds just what it says, and leaves the rest alone.
spec fn follows(before: Draft, words: [Word], after: Draft) -> Bool {
  kind = meaning.kind(words)
  kind is not :unknown
    and after.is_in_check == meaning.is_in_check(words)
    and (if kind is :name {
      before.name is none and has_name([words], after.name)
    } else {
      after.name == before.name
    })
    and (if kind is :field {
      adds_field(before.layout.fields, words, after.layout.fields)
    } else {
      after.layout.fields == before.layout.fields
    })
    and (if kind is :groups {
      before.groups.size == 0 and meaning.says_any_groups([words], after.groups)
    } else {
      after.groups == before.groups
    })
    and (if kind is :letters {
      are_added(words[1..], before.letters, after.letters)
    } else {
      identical(after.letters, before.letters)
    })
    and (if kind is :alike {
      are_made_alike(words, before.lookalikes, after.lookalikes)
    } else {
      identical(after.lookalikes, before.lookalikes)
    })
    and (if kind is :label {
      adds_label(before.labels.texts(), words, after.labels.texts())
    } else {
      after.labels.texts() == before.labels.texts()
    })
    and (if kind is :usual {
      before.branches.usual is none and after.has_usual([words])
    } else {
      after.branches.usual == before.branches.usual
    })
    and (if kind is :exception {
      adds_exception(
        before.branches.exceptions(),
        words,
        after.layout.names(),
        after.check_names(),
        after.branches.exceptions(),
      )
    } else {
      after.branches.exceptions() == before.branches.exceptions()
    })
    and if kind is :check {
      after.adds_check(before.checks, words)
    } else if meaning.belongs_to_check(words) {
      before.is_in_check and after.adds_to_check(before.checks, words)
    } else {
      identical(after.checks, before.checks)
    }
}

spec fn Draft.adds_check(self, before: [CheckDraft], words: [Word]) -> Bool {
  added = @checks.last() else return false
  identical(@checks, before + [added])
    and added.source == [words]
    and added.is_faithful(@layout.names())
}

spec fn Draft.adds_to_check(self, before: [CheckDraft], words: [Word]) -> Bool {
  was = before.last() else return false
  now = @checks.last() else return false
  identical(@checks, before.with_item_at(before.size - 1, now))
    and now.name == was.name
    and now.source == was.source + [words]
    and (not was.is_faithful(@layout.names()) or now.is_faithful(@layout.names()))
}

proof fn stays_faithful(before: Draft, said: [Words], words: [Word], after: Draft) {
  spec more = said + [words]

  require before.is_faithful(said), follows(before, words, after)

  claim after.is_faithful(more)

  prove every wanted: meaning.Kind {
    of_kind(more, wanted)
      == of_kind(said, wanted) + if meaning.kind(words) == wanted { [words] } else { [] }
  }

  prove before.layout.names().is_prefix_of(after.layout.names())
  prove before.check_names().is_prefix_of(after.check_names())
  prove meaning.are_in_place(more)
  prove has_name(of_kind(more, :name), after.name)
  prove meaning.says_fields(of_kind(more, :field), after.layout.fields)
  prove meaning.says_any_groups(of_kind(more, :groups), after.groups)
  prove meaning.says_letters(meaning.letter_words(more), after.letters) by {
    if meaning.kind(words) is :letters {
      prove meaning.letter_words(more) == meaning.letter_words(said) + words[1..]
      adding_twice(meaning.letter_words(said), words[1..], Map(), before.letters, after.letters)
    } else {
      prove meaning.letter_words(more) == meaning.letter_words(said)
    }
  }

  prove after.has_checks(meaning.check_blocks(more)) by {
    prove every draft in before.checks { draft.is_faithful(after.layout.names()) } by {
      check_lines.more_fields(draft, before.layout.names(), after.layout.names())
    }

    unfold meaning.check_blocks(more)
  }

  prove after.has_usual(of_kind(more, :usual))
  prove meaning.says_exceptions(
    of_kind(more, :exception),
    after.layout.names(),
    after.check_names(),
    after.branches.exceptions(),
  ) by {
    prove every at, exception in before.branches.exceptions() {
      meaning.says_exception(
        of_kind(said, :exception)[at],
        after.layout.names(),
        after.check_names(),
        exception,
      )
    } by {
      line = of_kind(said, :exception)[at]
      more_fields(
        line[meaning.when_at(line) + 1..],
        exception.conditions,
        before.layout.names(),
        after.layout.names(),
      )
    }
  }
}

// A later field doesn't change what a name stands for.
proof fn more_fields(words: [Word], conditions: [Condition], fields: [Word], more: [Word]) {
  require meaning.says_conditions(words, fields, conditions), fields.is_prefix_of(more)
  decreases conditions.size

  claim meaning.says_conditions(words, more, conditions)

  if conditions.size > 1 {
    end = words.size - conditions[conditions.size - 1].ranges.size - 2
    more_fields(words[..end], conditions[..conditions.size - 1], fields, more)
  }
}

proof fn adding_twice(
  first: [Word],
  second: [Word],
  before: Letters,
  between: Letters,
  after: Letters,
) {
  require are_added(first, before, between), are_added(second, between, after)

  claim are_added(first + second, before, after)
}

pub spec fn Draft.check_names(self) -> [Word] { names_of(@checks) }
