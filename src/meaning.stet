// What a description says, for the claims about compiling. This is README.md's language, stated as
// facts about the words of each line. None of it runs, and it calls none of the compiler's code.

import ./arithmetic { Method }
import ./branches { Condition, Exception, Range }
import ./check { Check, Expected, Letters }
import ./grouping { GroupSize }
import ./layout { Field }
import ./lookalikes { Lookalikes }
import ./scheme { Scheme }

pub type Word = List<u8>
pub type Words = List<Word>

// The words of each line that has any, without its comment.
pub spec fn statements(description: [u8]) -> [Words] {
  unmarked = description.strip_prefix("\u{feff}") else description
  unmarked.parts('\n').map(line => line.cut('#').0.word_list()).filter(words => words.size > 0)
}

// Whether the scheme has all that these lines say, and nothing else.
pub spec fn describes(lines: [Words], compiled: Scheme) -> Bool {
  fields = compiled.layout.names()
  checks = compiled.checks.map(each => each.name.bytes)
  blocks = check_blocks(lines)
  are_in_place(lines)
    and (of_kind(lines, :name) is [words] and says_name(words, compiled.name))
    and says_fields(of_kind(lines, :field), compiled.layout.fields)
    and says_any_groups(of_kind(lines, :groups), compiled.groups)
    and says_letters(letter_words(lines), compiled.letters)
    and says_lookalikes(of_kind(lines, :alike), compiled.lookalikes)
    and says_labels(of_kind(lines, :label), compiled.labels)
    and blocks.size == compiled.checks.size
    and (every at, each in compiled.checks { says_check(blocks[at], fields, each) })
    and says_usual(of_kind(lines, :usual), checks, compiled.branches.usual)
    and says_exceptions(of_kind(lines, :exception), fields, checks, compiled.branches.exceptions)
}

// Each line begins with a keyword, and a check's lines come straight after its `check` line.
pub spec fn are_in_place(lines: [Words]) -> Bool {
  every at, words in lines {
    kind(words) is not :unknown
      and (not belongs_to_check(words) or (at > 0 and is_in_check(lines[at - 1])))
  }
}

// Each `check` line, with the lines that belong to it.
pub spec fn check_blocks(lines: [Words]) -> [List<Words>] {
  last = lines.last() else return []
  blocks = check_blocks(lines[..lines.size - 1])
  if kind(last) is :check { return blocks + [[last]] }
  if not belongs_to_check(last) or blocks.size == 0 { return blocks }
  blocks.with_item_at(blocks.size - 1, blocks[blocks.size - 1] + [last])
}

// All that follows `letters`, on any line.
pub spec fn letter_words(lines: [Words]) -> [Word] {
  last = lines.last() else return []
  letter_words(lines[..lines.size - 1]) + if kind(last) is :letters { last[1..] } else { [] }
}

pub spec fn says_fields(lines: [Words], fields: [Field]) -> Bool {
  lines.size == fields.size and every at, field in fields { says_field(lines[at], field) }
}

pub spec fn says_any_groups(lines: [Words], groups: [GroupSize]) -> Bool {
  if groups.size == 0 { return lines.size == 0 }
  lines is [words] and says_groups(words, groups)
}

pub spec fn says_usual(lines: [Words], checks: [Word], usual: [Size]) -> Bool {
  if lines.size == 0 { return usual.size == 0 }
  lines is [words] and says_use(words, checks, usual)
}

pub spec fn says_exceptions(
  lines: [Words],
  fields: [Word],
  checks: [Word],
  exceptions: [Exception],
) -> Bool {
  lines.size == exceptions.size
    and every at, exception in exceptions { says_exception(lines[at], fields, checks, exception) }
}

// What a line is about. `usual` is a `use` line with no `when`, and `change` is `replace` or
// `never`.
pub type Kind =
  | name
  | field
  | groups
  | letters
  | alike
  | label
  | check
  | over
  | method
  | modulus
  | expected
  | change
  | usual
  | exception
  | unknown

pub spec fn kind(words: [Word]) -> Kind {
  keyword = words.first() else return :unknown
  if keyword == "country" { return :name }
  if keyword == "field" { return :field }
  if keyword == "groups" { return :groups }
  if keyword == "letters" { return :letters }
  if keyword == "alike" { return :alike }
  if keyword == "label" { return :label }
  if keyword == "check" { return :check }
  if keyword == "over" { return :over }
  if keyword == "weights" or keyword == "as" { return :method }
  if keyword == "modulus" { return :modulus }
  if keyword == "expect" { return :expected }
  if keyword == "replace" or keyword == "never" { return :change }
  if keyword == "unchecked" { return :exception }
  if keyword != "use" { return :unknown }
  if words.size > 2 and words[2..].has("when") { :exception } else { :usual }
}

pub spec fn of_kind(lines: [Words], wanted: Kind) -> [Words] {
  lines.filter(words => kind(words) == wanted)
}

// Whether the line belongs below a `check` line.
pub spec fn belongs_to_check(words: [Word]) -> Bool {
  kind(words) is :over | :method | :modulus | :expected | :change
}

pub spec fn is_in_check(words: [Word]) -> Bool { kind(words) is :check or belongs_to_check(words) }

// country New Veldoria
pub spec fn says_name(words: [Word], name: [u8]) -> Bool {
  words.size > 1 and name == words[1..].join(" ")
}

// field account 6-10 digits X
// field country is VL
pub spec fn says_field(words: [Word], field: Field) -> Bool {
  words.size >= 4 and field.name == words[1] and match field.pattern {
    :exactly(literal) => words[2] == "is"
      and words.size == 4
      and literal == words[3]
      and field.size == literal.size
      and field.stretch == 0
    :any_of(allowed) =>
      says_length(words[2], field.size, field.stretch) and says_characters(words[3..], allowed)
  }
}

// 4, 6-10 or 6+
pub spec fn says_length(word: [u8], size: Int, stretch: Int) -> Bool {
  if word.strip_suffix("+") is some(least) {
    says_number(least, size) and stretch == Size.largest()
  } else {
    says_number(low_end(word), size) and says_number(high_end(word), size + stretch)
  }
}

pub spec fn says_characters(words: [Word], allowed: [u8]) -> Bool {
  every c: u8 {
    allowed.has(c) == any word in words { names_character(word, c) }
  }
}

// digits, letters, X or A-F
pub spec fn names_character(word: [u8], c: u8) -> Bool {
  (low, high) = character_range(word)
  low.size == 1 and high.size == 1 and low[0] <= c <= high[0]
}

pub spec fn character_range(word: [u8]) -> ([u8], [u8]) {
  if word == "digits" { return ("0", "9") }
  if word == "letters" { return ("A", "Z") }
  (low_end(word), high_end(word))
}

// groups 3 4
pub spec fn says_groups(words: [Word], groups: [GroupSize]) -> Bool {
  words.size == groups.size + 1 and every at, size in groups { says_number(words[at + 1], size) }
}

// The letters have the values that these words give them, and no other letter has one.
pub spec fn says_letters(words: [Word], letters: Letters) -> Bool {
  (every word in words { gives_values(word, letters) }) and every c: u8 {
    not letters.has(c) or any word in words { names_character(word.cut('=').0, c) }
  }
}

// A-I=1
pub spec fn gives_values(word: [u8], letters: Letters) -> Bool {
  (named, after) = word.cut('=')
  first = after else return false
  every c: u8 {
    if names_character(named, c) {
      letters.get(c) is some(value)
        and says_number(first, value - (Int(c) - Int(character_range(named).0[0])))
    }
  }
}

// Two characters are alike just if some one line has both.
pub spec fn says_lookalikes(lines: [Words], compiled: Lookalikes) -> Bool {
  every one: u8 {
    every other: u8 {
      compiled.like(one).has(other) == any words in lines {
        lists_character(words, one) and lists_character(words, other)
      }
    }
  }
}

// alike 0 O D
pub spec fn lists_character(words: [Word], c: u8) -> Bool {
  any at in 1..words.size { words[at].size == 1 and words[at][0] == c }
}

pub spec fn says_labels(lines: [Words], labels: [Text]) -> Bool {
  lines.size == labels.size and every at, label in labels { says_label(lines[at], label) }
}

// label ACCOUNT NO
pub spec fn says_label(words: [Word], label: [u8]) -> Bool {
  words.size > 1 and label == words[1..].join("") and every word in words[1..] {
    every c in word { 'A' <= c <= 'Z' }
  }
}

// A `check` line and those below it. `fields` has the fields' names.
pub spec fn says_check(block: [Words], fields: [Word], compiled: Check) -> Bool {
  block.size > 0
    and block[0].size == 2
    and compiled.name == block[0][1]
    and (of_kind(block, :over) is [over] and says_over(over, fields, compiled.over))
    and (of_kind(block, :method) is [method] and says_method(method, compiled.formula.method))
    and (of_kind(block, :modulus) is [modulus] and says_modulus(modulus, compiled.formula.modulus))
    and (of_kind(block, :expected) is [expected]
      and says_expected(expected, fields, compiled.expected))
    and says_changes(of_kind(block, :change), compiled.expected)
}

// over bank branch account
pub spec fn says_over(words: [Word], fields: [Word], over: [Size]) -> Bool {
  words.size > 1 and are_named(fields, over, words[1..])
}

// weights 2 1 from right adding digits
// as one number
pub spec fn says_method(words: [Word], method: Method) -> Bool {
  :weighted(weights) = method
    else return words.size == 3 and words[0] == "as" and words[1] == "one" and words[2] == "number"

  end = weights.cycle.size + 1
  words.size == end + (if weights.adds_digits { 4 } else { 2 })
    and words[0] == "weights"
    and (every at, weight in weights.cycle { says_number(words[at + 1], weight) })
    and words[end] == "from"
    and (if weights.start is :left { words[end + 1] == "left" } else { words[end + 1] == "right" })
    and (not weights.adds_digits or (words[end + 2] == "adding" and words[end + 3] == "digits"))
}

// modulus 11
pub spec fn says_modulus(words: [Word], modulus: Int) -> Bool {
  words.size == 2 and says_number(words[1], modulus)
}

// expect remainder 1
// expect key = remainder
// expect key = 11 - remainder
pub spec fn says_expected(words: [Word], fields: [Word], expected: Expected) -> Bool {
  match expected {
    :remainder(wanted) =>
      words.size == 3 and words[1] == "remainder" and says_number(words[2], wanted)
    :key(key) => words.size >= 4
      and is_named(fields, key.field, words[1])
      and words[2] == "="
      and words[words.size - 1] == "remainder"
      and if key.subtract_from is some(top) {
        words.size == 6 and says_number(words[3], top) and words[4] == "-"
      } else {
        words.size == 4
      }
  }
}

// A key has one replacement for each of these lines, and no others.
pub spec fn says_changes(lines: [Words], expected: Expected) -> Bool {
  :key(key) = expected else return lines.size == 0
  changes = key.replacements.entry_list()
  lines.size == changes.size
    and every at, change in changes { says_change(lines[at], change.key, change.value) }
}

// replace 11 with 0
// never 10
pub spec fn says_change(words: [Word], plain: Int, written: Int?) -> Bool {
  words.size >= 2
    and says_number(words[1], plain)
    and if written is some(other) {
      words.size == 4
        and words[0] == "replace"
        and words[2] == "with"
        and says_number(words[3], other)
    } else {
      words.size == 2 and words[0] == "never"
    }
}

// use first second
pub spec fn says_use(words: [Word], checks: [Word], used: [Size]) -> Bool {
  words.size > 1 and are_named(checks, used, once_each(words[1..]))
}

// use old when bank 07
// unchecked when branch 900-999
pub spec fn says_exception(
  words: [Word],
  fields: [Word],
  checks: [Word],
  exception: Exception,
) -> Bool {
  at = when_at(words)
  0 < at < words.size
    and words[at] == "when"
    and (if words[0] == "unchecked" {
      exception.checks.size == 0
    } else {
      says_use(words[..at], checks, exception.checks)
    })
    and says_conditions(words[at + 1..], fields, exception.conditions)
}

// The word after `use` is a check's name, even if it's `when`.
pub spec fn when_at(words: [Word]) -> Int {
  if words.size < 2 or words[0] == "unchecked" { return 1 }
  2 + (words[2..].find_where(word => word == "when") else 0)
}

// bank 07 and branch 100-199 250
pub spec fn says_conditions(words: [Word], fields: [Word], conditions: [Condition]) -> Bool {
  decreases conditions.size

  last = conditions.last() else return false
  start = words.size - last.ranges.size - 1
  if start < 0 or not says_condition(words[start..], fields, last) { return false }
  if conditions.size == 1 { return start == 0 }
  start > 0
    and words[start - 1] == "and"
    and says_conditions(words[..start - 1], fields, conditions[..conditions.size - 1])
}

// branch 100-199 250
pub spec fn says_condition(words: [Word], fields: [Word], condition: Condition) -> Bool {
  words.size == condition.ranges.size + 1 > 1
    and is_named(fields, condition.field, words[0])
    and every at, range in condition.ranges { says_range(words[at + 1], range) }
}

pub spec fn says_range(word: [u8], range: Range) -> Bool {
  word != "and" and range.low == low_end(word) and range.high == high_end(word)
}

// The words in order, without any that repeats an earlier one.
pub spec fn once_each(words: [Word]) -> [Word] {
  claim every word in words { result.has(word) }
  claim every word in result { words.has(word) }

  last = words.last() else return []
  before = words[..words.size - 1]
  if before.has(last) { once_each(before) } else { once_each(before) + [last] }
}

pub spec fn are_named(names: [Word], indexes: [Size], wanted: [Word]) -> Bool {
  indexes.size == wanted.size and every at, index in indexes { is_named(names, index, wanted[at]) }
}

// Whether `index` is the first with this name.
pub spec fn is_named(names: [Word], index: Int, name: [u8]) -> Bool {
  0 <= index < names.size
    and names[index] == name
    and every earlier in 0..index { names[earlier] != name }
}

pub spec fn says_number(word: [u8], number: Int) -> Bool {
  word.size > 0 and (every c in word { '0' <= c <= '9' }) and value_of_digits(word, 10) == number
}

// The ends of `low-high`. A word with no dash is both.
pub spec fn low_end(word: [u8]) -> [u8] { word.cut('-').0 }
pub spec fn high_end(word: [u8]) -> [u8] { word.cut('-').1 else word }
