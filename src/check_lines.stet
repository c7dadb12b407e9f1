// Compiles the lines that describe one check.

part proofs/check_lines

import ./arithmetic { Formula, Method, Modulus, Side, Weights }
import ./check { Check, Expected, Key, Letters }
import ./field_lines { find_field }
import ./layout { Field, Layout }
import ./lines { Amount, BadDescription, Line }
import ./meaning { Word, Words, of_kind }

// What a `check` line and the lines below it have said so far.
pub type CheckDraft {
  pub readonly name: Text,
  line: Int,
  over: List<Size> = [],
  method: Method? = none,
  modulus: Modulus? = none,
  expected: Expected? = none,
  // The words of those lines.
  pub readonly source: ProofOnly<List<Words>>,
}

pub fn CheckDraft.new(take name: Text, line: Line) -> CheckDraft {
  CheckDraft { name, line: line.number, source: proof_only([line.words]) }
}

pub fn is_keyword(word: Str) -> Bool {
  word is "over" | "weights" | "as" | "modulus" | "expect" | "replace" | "never"
}

pub fn find_check(checks: [CheckDraft], name: Str) -> Size? {
  claim if result is some(index) { meaning.is_named(names_of(checks), index, name) }

  checks.find_where(draft => draft.name == name)
}

pub fn CheckDraft.read_line(edit self, keyword: Str, edit line: Line, layout: Layout)
    fails BadDescription {
  proved require line.read_count == 1 and keyword == line.words[0]

  claim if (old self).suits(layout.fields.size) { @suits(layout.fields.size) }
  claim if succeeds { @source == old @source + [line.words] }
  claim if succeeds and line.is_done() and (old self).is_faithful(layout.names()) {
    @is_faithful(layout.names())
  }

  spec before = self
  match keyword {
    "over" if @over.is_empty() => @over = read_over(edit line, layout)
    "weights" if @method is none => @method = :weighted(read_weights(edit line))
    "as" if @method is none => {
      line.demand("one number")
      @method = :as_number
    }
    "modulus" if @modulus is none => {
      @modulus = Modulus.of(line.amount("the modulus"))
        else fail line.problem("a modulus has to be at least 2")
    }
    "expect" if @expected is none => @expected = read_expected(edit line, layout)
    "replace" | "never" => {
      if edit @expected is some(:key(key)) {
        read_replacement(keyword, edit line, edit key)
      } else {
        fail line.problem("`{keyword}` belongs below an `expect` line that names a field")
      }
    }
    else => fail line.problem("this `{keyword}` clashes with an earlier line of check `{@name}`")
  }

  @source = proof_only(@source + [line.words])
  proof if line.is_done() and before.is_faithful(layout.names()) {
    stays_faithful(before, line.words, self, layout.names())
  }
}

// over bank branch account
fn read_over(edit line: Line, layout: Layout) -> List<Size> fails BadDescription {
  proved require line.read_count == 1

  claim if succeeds {
    result.size > 0 and meaning.says_over(line.words, layout.names(), result)
  }

  claim if succeeds {
    check.has_no_repeats(result) and every field in result { field < layout.fields.size }
  }

  var over = List<Size>()
  names = line.rest("the fields that the check covers")
  for at, name in names {
    invariant over.size == at
      and every done, field in over { meaning.is_named(layout.names(), field, names[done]) }

    field = find_field(layout, name, line)
    if over.has(field) { fail line.problem("`{name}` is named twice") }
    over.push(field)
  }

  over
}

// weights 2 1 from right adding digits
fn read_weights(edit line: Line) -> Weights fails BadDescription {
  proved require line.read_count == 1 and line.words[0] == "weights"

  claim if succeeds and line.is_done() { meaning.says_method(line.words, :weighted(result)) }

  var cycle: List<Amount> = [line.amount("a weight")]
  while not line.accept("from") {
    invariant line.read_count == cycle.size + 1

    cycle.push(line.amount("`from left` or `from right`"))
  }

  start = Side.from_name(line.word("`left` or `right`"))
    else fail line.problem("expected `left` or `right`")

  adds_digits = line.accept("adding")
  if adds_digits { line.demand("digits") }
  Weights { cycle, start, adds_digits }
}

// expect remainder 1
// expect key = remainder
// expect key = 11 - remainder
fn read_expected(edit line: Line, layout: Layout) -> Expected fails BadDescription {
  proved require line.read_count == 1

  claim if succeeds and line.is_done() { meaning.says_expected(line.words, layout.names(), result) }
  claim if succeeds and result is :key(key) {
    key.field < layout.fields.size and key.replacements.is_empty()
  }

  name = line.word("`remainder` or a field's name")
  if not line.accept("=") {
    if name != "remainder" { fail line.problem("expected `=` after `{name}`") }
    return :remainder(line.amount("the remainder"))
  }

  var key = Key { field: find_field(layout, name, line), subtract_from: none, replacements: Map() }
  if not line.accept("remainder") {
    key.subtract_from = line.amount("`remainder` or a number")
    line.demand("- remainder")
  }

  :key(key)
}

// replace 11 with 0
// never 10
fn read_replacement(keyword: Str, edit line: Line, edit key: Key) fails BadDescription {
  proved require line.read_count == 1
    and keyword == line.words[0]
    and (keyword == "never" or keyword == "replace")

  claim if succeeds and line.is_done() { adds_change(old key, line.words, key) }

  plain = line.amount("a value of the key")
  if key.replacements.has(plain) { fail line.problem("there's already a line about {plain}") }

  if keyword == "never" {
    key.replacements[plain] = none
  } else {
    line.demand("with")
    key.replacements[plain] = line.amount("the value to write")
  }
}

pub fn CheckDraft.problem(self, message: Str) -> BadDescription {
  BadDescription { line: @line, message: "check `{@name}` {message}" }
}

// Refuses a check that's incomplete, or that some well-formed number would have no answer for.
pub fn CheckDraft.finish(self, layout: Layout, letters: Letters) -> Check fails BadDescription {
  proved require @suits(layout.fields.size)

  claim if succeeds { result.suits(layout.fields, letters) }
  claim if succeeds and @is_faithful(layout.names()) {
    meaning.says_check(@source, layout.names(), result)
  }

  if @over.is_empty() { fail @problem("has no `over` line") }
  method = @method else fail @problem("has no `weights` or `as one number` line")
  modulus = @modulus else fail @problem("has no `modulus` line")
  expected = @expected else fail @problem("has no `expect` line")

  for field in @over { @demand_values(layout.field(field), letters) }
  match expected {
    :remainder(wanted) => if wanted >= modulus {
      fail @problem("expects a remainder that isn't below its modulus")
    }
    :key(key) => {
      @demand_key_field(key, layout, letters)
      @demand_writable(key, modulus, layout.field(key.field), letters)
    }
  }

  Check { name: @name, over: @over, formula: Formula { method, modulus }, expected }
}

fn CheckDraft.demand_values(self, field: Field, letters: Letters) fails BadDescription {
  claim succeeds == check.has_values(field, letters)

  for c in field.characters() {
    if not c.is_digit() and not letters.has(c) {
      fail @problem("needs a value for the letter {Char(c)}, which `{field.name}` may have")
    }
  }
}

fn CheckDraft.demand_key_field(self, key: Key, layout: Layout, letters: Letters)
    fails BadDescription {
  proved require key.field < layout.fields.size

  claim if succeeds { check.has_values(layout.fields[key.field], letters) }

  field = layout.field(key.field)
  if @over.has(key.field) { fail @problem("can't cover its own key `{field.name}`") }

  // In a longer key, X=10 would let both 0X and 10 pass.
  is_decimal = field.pattern is :any_of(allowed) and allowed.sorted() == "0123456789".bytes
  if field.stretch > 0 or (field.size > 1 and not is_decimal) {
    fail @problem("needs `{field.name}` to be one character, or a fixed number of `digits`")
  }

  @demand_values(field, letters)
}

// If a result that the field can't hold were left alone, the author's oversight would reject every
// real account that has it.
fn CheckDraft.demand_writable(self, key: Key, modulus: Modulus, field: Field, letters: Letters)
    fails BadDescription {
  proved require check.has_values(field, letters)

  highest = key.subtract_from else (modulus - 1)
  lowest = highest - (modulus - 1)
  if lowest < 0 { fail @problem("could give a negative key") }

  for plain, replacement in key.replacements {
    if not lowest <= plain <= highest { fail @problem("never gives the key {plain}") }
    if replacement is some(written) and not can_hold(field, written, letters) {
      fail @problem("can't write {written} in `{field.name}`")
    }
  }

  // However large the modulus, this ends soon: one character has at most 36 values, and a field of
  // digits that holds one result holds all the lower ones.
  for plain in reverse lowest..highest + 1 {
    if key.replacements.has(plain) { continue }
    if not can_hold(field, plain, letters) {
      fail @problem(
        "can't write {plain} in `{field.name}`, so it needs a `replace` or `never` line"
      )
    }

    if field.size > 1 { break }
  }
}

fn can_hold(field: Field, value: Int, letters: Letters) -> Bool {
  proved require check.has_values(field, letters)

  if field.size > 1 { return "{value}".size <= field.size }
  field.characters().any(c => check.value_of(letters, c) == value)
}

// Whether it names only fields that exist, and covers none twice.
pub spec fn CheckDraft.suits(self, field_count: Int) -> Bool {
  (every field in @over { field < field_count })
    and check.has_no_repeats(@over)
    and if @expected is some(:key(key)) { key.field < field_count } else { true }
}

pub spec fn names_of(checks: [CheckDraft]) -> [Word] { checks.map(draft => draft.name.bytes) }
