// Why a check's draft always has just what its lines so far have said.

part of check_lines

// The same as `meaning.says_check`, for a check that may still lack some lines.
pub spec fn CheckDraft.is_faithful(self, fields: [Word]) -> Bool {
  @source.size > 0
    and @source[0].size == 2
    and @name == @source[0][1]
    and has_over(of_kind(@source, :over), fields, @over)
    and has_method(of_kind(@source, :method), @method)
    and has_modulus(of_kind(@source, :modulus), @modulus)
    and has_expected(of_kind(@source, :expected), of_kind(@source, :change), fields, @expected)
}

spec fn has_over(lines: [Words], fields: [Word], over: [Size]) -> Bool {
  if over.size == 0 { return lines.size == 0 }
  lines is [words] and meaning.says_over(words, fields, over)
}

spec fn has_method(lines: [Words], method: Method?) -> Bool {
  given = method else return lines.size == 0
  lines is [words] and meaning.says_method(words, given)
}

spec fn has_modulus(lines: [Words], modulus: Modulus?) -> Bool {
  given = modulus else return lines.size == 0
  lines is [words] and meaning.says_modulus(words, given)
}

spec fn has_expected(
  lines: [Words],
  changes: [Words],
  fields: [Word],
  expected: Expected?,
) -> Bool {
  given = expected else return lines.size == 0 and changes.size == 0
  lines is [words]
    and meaning.says_expected(words, fields, given)
    and meaning.says_changes(changes, given)
}

spec fn adds_change(before: Key, words: [Word], after: Key) -> Bool {
  added = after.replacements.entry_list().last() else return false
  after.field == before.field
    and after.subtract_from == before.subtract_from
    and after.replacements.entry_list() == before.replacements.entry_list() + [added]
    and meaning.says_change(words, added.key, added.value)
}

// Each line fills in just what it speaks of, and leaves the rest of the draft alone.
proof fn stays_faithful(before: CheckDraft, words: [Word], after: CheckDraft, fields: [Word]) {
  spec kind = meaning.kind(words)

  require before.is_faithful(fields),
    after.name == before.name,
    after.source == before.source + [words]
  require if kind is :over {
    before.over.size == 0 < after.over.size and meaning.says_over(words, fields, after.over)
  } else {
    after.over == before.over
  }

  require if kind is :method {
    before.method is none and has_method([words], after.method)
  } else {
    after.method == before.method
  }

  require if kind is :modulus {
    before.modulus is none and has_modulus([words], after.modulus)
  } else {
    after.modulus == before.modulus
  }

  require match kind {
    :expected => before.expected is none and has_expected([words], [], fields, after.expected)
    :change => before.expected is some(:key(was))
      and after.expected is some(:key(now))
      and adds_change(was, words, now)
    else => identical(after.expected, before.expected)
  }

  claim after.is_faithful(fields)

  prove every wanted: meaning.Kind {
    of_kind(after.source, wanted)
      == of_kind(before.source, wanted) + if kind == wanted { [words] } else { [] }
  }
}

// A later field doesn't change what a name stands for.
pub proof fn more_fields(draft: CheckDraft, fields: [Word], more: [Word]) {
  require draft.is_faithful(fields), fields.is_prefix_of(more)

  claim draft.is_faithful(more)
}
