// A slow model of a country, which shares no code with the library. It writes its own description,
// and works out its own verdicts.

import unicode
import ../acct { Account, Field, Rejection, Verdict }
import ../src/scheme { Fault }
import ../src/slips { Slip, SlipKind }

// `stretch` is none for an open length. A field has any of its `characters`, which the description
// calls `words`. With no words, it has just those characters, in order.
pub data Column { size: Int, stretch: Int?, characters: Text, words: Text? }

// The letters from `low` to `high` have values that count up from `first`.
pub data LetterRange { low: u8, high: u8, first: Int }

// With no weights, the values are read as one number.
pub data Sum {
  over: List<Int>,
  weights: List<Int>,
  is_from_right: Bool,
  adds_digits: Bool,
  modulus: Int,
  answer: Answer,
}

pub type Answer = remainder(Int) | key(Key)

// The key is the remainder, or `top` less that. `changes` has the `replace` and `never` lines.
pub data Key { field: Int, top: Int?, changes: Map<Int, Int?> }

// A field has to be in one of these ranges.
pub data Condition { field: Int, ranges: List<(Text, Text)> }

// An exception, for the numbers that meet all of its conditions.
pub data Rule { conditions: List<Condition>, sums: List<Int> }

// `alike` has the characters of each `alike` line, and `labels` the words of each `label` line.
pub data Land {
  columns: List<Column>,
  groups: List<Int>,
  letters: List<LetterRange>,
  alike: List<Text>,
  sums: List<Sum>,
  rules: List<Rule>,
  usual: List<Int>,
  labels: List<Text> = [],
}

pub const every_character = "0123456789ABCDEFGHIJKLMNOPQRSTUVWXYZ"

// Every character that's spacing, going by Unicode's own tables.
pub const spacing: Text = all_spacing()

fn all_spacing() -> Text {
  classes = ["White_Space", "Dash_Punctuation", "Bidi_Control", "Join_Control"]
  named = classes.map(name => with_property(name)).join("")

  // U+202E shows digits in reverse order, and U+10D6E is a dash that came after Unicode 14.
  named.replace("\u{202e}", "").replace("\u{10d6e}", "")
    + "./\u{ad}\u{2212}\u{200b}\u{2060}\u{feff}"
}

fn with_property(name: Str) -> Text {
  var found = ""
  ranges = unicode.property_ranges(name) else panic("Unicode has this property")
  for ends in ranges.chunks(2) {
    for code in ends[0]..=ends[1] {
      found.push_char(Char.of(u32(code)) else panic("it isn't a surrogate"))
    }
  }

  found
}

pub fn Land.description(self) -> Text {
  var lines: List<Text> = ["country Random"]
  words = @letters.map(range => "{Char(range.low)}-{Char(range.high)}={range.first}")
  for some_words in words.chunks(2) { lines.push("letters " + some_words.join(" ")) }
  for set in @alike {
    lines.push("alike " + set.char_list().map(c => "{c}").join(" "))
  }

  for label in @labels { lines.push("label {label}") }
  for index, column in @columns { lines.push("field f{index} {column.description()}") }
  if not @groups.is_empty() {
    lines.push("groups " + @groups.map(size => "{size}").join(" "))
  }

  for index, sum in @sums { lines.append(["check c{index}"] + sum.lines()) }
  for rule in @rules { lines.push(rule.description()) }
  if not @usual.is_empty() { lines.push(use_line(@usual)) }
  lines.join("\n")
}

fn Column.description(self) -> Text {
  words = @words else return "is {@characters}"
  stretch = @stretch else return "{@size}+ {words}"
  if stretch == 0 { "{@size} {words}" } else { "{@size}-{@size + stretch} {words}" }
}

pub fn Rule.description(self) -> Text {
  conditions = @conditions.map(condition => condition.description())
  "{use_line(@sums)} when {conditions.join(" and ")}"
}

fn Condition.description(self) -> Text {
  ranges = @ranges.map(((low, high)) => if low == high { "{low}" } else { "{low}-{high}" })
  "f{@field} {ranges.join(" ")}"
}

fn use_line(sums: [Int]) -> Text {
  if sums.is_empty() { "unchecked" } else { "use " + sums.map(index => "c{index}").join(" ") }
}

fn Sum.lines(self) -> List<Text> {
  side = if @is_from_right { "right" } else { "left" }
  weights = "{@weights.map(weight => "{weight}").join(" ")} from {side}"
  var lines: List<Text> = [
    "over " + @over.map(field => "f{field}").join(" "),
    "modulus {@modulus}",
    if @weights.is_empty() {
      "as one number"
    } else if @adds_digits {
      "weights {weights} adding digits"
    } else {
      "weights {weights}"
    },
  ]

  match @answer {
    :remainder(wanted) => lines.push("expect remainder {wanted}")
    :key(key) => {
      subtraction = if key.top is some(top) { "{top} - " } else { "" }
      lines.push("expect f{key.field} = {subtraction}remainder")
      for plain, change in key.changes {
        lines.push(
          if change is some(other) { "replace {plain} with {other}" } else { "never {plain}" }
        )
      }
    }
  }

  lines
}

// Returns the characters that the field may have at a position.
pub fn Column.choices(self, at: Int) -> Str {
  if @words is none { @characters[at..at + 1] } else { @characters }
}

// Returns every value of a field of fixed length, in order.
pub fn Column.values(self) -> List<Text> {
  var values: List<Text> = [""]
  for at in 0..@size {
    values = values.flat_map(start => @choices(at).bytes.sorted().map(c => "{start}{Char(c)}"))
  }

  values
}

// Whether a field's value meets the conditions on that field, of which there may be none.
fn Rule.allows(self, field: Int, value: Str) -> Bool {
  @conditions.all(condition => {
    condition.field != field or condition.ranges.any(((low, high)) => is_in(low, high, value))
  })
}

// In each place, a value has to be of the same kind as one of the ends.
fn is_in(low: Str, high: Str, value: Str) -> Bool {
  low <= value <= high and every at, c in value.bytes {
    c.is_digit() == low[at].is_digit() or c.is_digit() == high[at].is_digit()
  }
}

pub fn Rule.is_met(self, fields: [Text]) -> Bool {
  every field, value in fields { @allows(field, value) }
}

// Whether some number meets `rule`, and none of the land's own rules. For each way to fill in the
// fields so far, it keeps which of those rules may still be met.
pub fn Land.reaches(self, rule: Rule) -> Bool {
  var ways = Set.of([List.filled_by(@rules.size, index => Int(index))])
  for field, column in @columns {
    if not @rules.any(other => other.names(field)) { continue }
    values = column.values().filter(value => rule.allows(field, value))
    ways = Set.of(ways.keys().flat_map(way => {
      values.map(value => way.filter(index => @rules[index].allows(field, value)))
    }))
  }

  ways.any(way => way.is_empty())
}

// Returns the first check that no number is put through, in a land whose rules all apply to some.
pub fn Land.idle_sum(self) -> Int? {
  usual: List<Int> = if @reaches(Rule { conditions: [], sums: [] }) { @usual } else { [] }
  used = usual + @rules.flat_map(rule => rule.sums)
  List.filled_by(@sums.size, index => Int(index)).find_where(index => not used.has(index))
}

fn Rule.names(self, field: Int) -> Bool { @conditions.any(condition => condition.field == field) }

pub fn Land.worth(self, c: u8) -> Int {
  range = @letters.first_where(range => range.low <= c <= range.high) else return Int(c - '0')
  range.first + c - range.low
}

pub fn Land.remainder(self, sum: Sum, fields: [Text]) -> Int {
  var values = sum.over.flat_map(field => fields[field].bytes.map(c => @worth(c))), total: i128 = 0
  if sum.weights.is_empty() {
    for digit in values.map(value => "{value}").join("").bytes {
      total = (total * 10 + (digit - '0')) % sum.modulus
    }
  } else {
    if sum.is_from_right { values.reverse() }
    for index, value in values {
      product = i128(value) * sum.weights[index % sum.weights.size]
      total += if sum.adds_digits {
        "{product}".bytes.sum(digit => Int(digit - '0'))
      } else {
        product
      }
    }
  }

  Int(total % sum.modulus)
}

// Returns each way to write `value` in a key's field.
pub fn Land.spellings(self, field: Int, value: Int) -> List<Text> {
  column = @columns[field]
  if column.size == 1 {
    return column.characters.bytes.filter(c => @worth(c) == value).map(c => "{Char(c)}")
  }

  digits = value.zero_pad(column.size)
  if digits.size == column.size { [digits] } else { [] }
}

// Returns each text that the key's field may have, for a number with this remainder.
pub fn Land.right_keys(self, key: Key, remainder: Int) -> List<Text> {
  plain = if key.top is some(top) { top - remainder } else { remainder }
  change = key.changes.get(plain) else return @spellings(key.field, plain)
  @spellings(key.field, change else return [])
}

fn Land.passes(self, sum: Sum, fields: [Text]) -> Bool {
  remainder = @remainder(sum, fields)
  match sum.answer {
    :remainder(wanted) => remainder == wanted
    :key(key) => @right_keys(key, remainder).has(fields[key.field])
  }
}

// What the model makes of a number, before any search for slips.
type Ruling = faulty(Fault) | unchecked | valid

// Returns each field's characters, for a number whose length fits.
fn Land.fields(self, number: Str) -> List<Text> {
  spare = number.size - @columns.sum(column => column.size)
  var fields = List<Text>(), start = 0
  for column in @columns {
    end = start + column.size + if column.stretch == 0 { 0 } else { spare }
    fields.push(number[start..end])
    start = end
  }

  fields
}

fn Land.ruling(self, number: Str) -> Ruling {
  shortest = @columns.sum(column => column.size)
  longest = shortest + @columns.sum(column => column.stretch else number.size)
  if number.size < shortest { return :faulty(:too_short(shortest)) }
  if number.size > longest { return :faulty(:too_long(longest)) }

  fields = @fields(number)
  var misfits = List<Size>(), position = 0
  for index, column in @columns {
    for at, c in fields[index].bytes {
      if not column.choices(at).bytes.has(c) { misfits.push(position) }
      position += 1
    }
  }

  if not misfits.is_empty() { return :faulty(:wrong_characters(misfits)) }

  met = @rules.filter(rule => rule.is_met(fields))
  sums = if met.is_empty() { @usual } else { met[0].sums }
  for index in sums {
    if not @passes(@sums[index], fields) { return :faulty(:failed_check("c{index}")) }
  }

  if sums.is_empty() { :unchecked } else { :valid }
}

// One way to undo a slip: the number that it gives, and whether it's a common slip.
data Change { number: Text, is_common: Bool }

fn Land.are_alike(self, one: Char, other: Char) -> Bool {
  @alike.any(set => set.char_list().has(one) and set.char_list().has(other))
}

// Returns all the changes that a slip of this kind stands for.
fn Land.changes(self, number: Str, kind: SlipKind, position: Int) -> List<Change> {
  (before, rest) = (number[..position], number[position..])
  if rest.is_empty() and kind is not :missing { return [] }
  if number.size > 100 and kind is :missing | :extra { return [] }
  match kind {
    :wrong => every_character.char_list().map(c => {
      Change { number: "{before}{c}{rest[1..]}", is_common: @are_alike(c, Char(rest[0])) }
    })
    :swapped => {
      if rest.size < 2 { return [] }
      [Change { number: "{before}{rest[1..2]}{rest[..1]}{rest[2..]}", is_common: true }]
    }
    :missing => every_character.char_list().filter(c => not before.ends_with("{c}")).map(c => {
      Change { number: "{before}{c}{rest}", is_common: rest.starts_with("{c}") }
    })
    :extra => {
      if before.ends_with(rest[..1]) { return [] }
      [Change { number: "{before}{rest[1..]}", is_common: rest[1..].starts_with(rest[..1]) }]
    }
  }
}

// Tries every change at every position.
fn Land.slips(self, number: Str) -> List<Slip> {
  var slips = List<Slip>()
  for position in 0..=number.size {
    for kind in [SlipKind.wrong, SlipKind.swapped, SlipKind.missing, SlipKind.extra] {
      mends =
        @changes(number, kind, position).filter(change => @ruling(change.number) is not :faulty(_))
      if mends.is_empty() { continue }
      valid = mends.filter(change => @ruling(change.number) is :valid)
      is_likely = (if valid.is_empty() { mends } else { valid }).any(change => change.is_common)
      slips.push(Slip { kind, position, is_unchecked: valid.is_empty(), is_likely })
    }
  }

  likely_first = slips.filter(slip => slip.is_likely) + slips.filter(slip => not slip.is_likely)
  likely_first.filter(slip => not slip.is_unchecked)
    + likely_first.filter(slip => slip.is_unchecked)
}

fn Land.account(self, number: Str) -> Account {
  values = @fields(number)
  var groups = List<Text>(), rest = number
  while not @groups.is_empty() and not rest.is_empty() {
    size = min(@groups[min(groups.size, @groups.size - 1)], rest.size)
    groups.push(rest[..size])
    rest = rest[size..]
  }

  Account {
    number,
    grouped: if @groups.is_empty() { values.join(" ") } else { groups.join(" ") },
    fields: List.filled_by(values.size, index => Field { name: "f{index}", value: values[index] }),
  }
}

// Whether some well-formed number begins with these characters, where `*` stands for any.
fn Land.may_begin(self, start: Str) -> Bool {
  for spare in 0..=start.size {
    places = @columns.flat_map(column => {
      size = column.size + min(spare, column.stretch else spare)
      List.filled_by(size, at => "{column.choices(at)}*")
    })

    if start.size <= places.size and every at, c in start.bytes { places[at].bytes.has(c) } {
      return true
    }
  }

  false
}

// Tries every way to mend a text that begins with these letters.
fn Land.clashes(self, letters: Str) -> Bool {
  var starts: List<Text> = [letters]
  for at in 0..letters.size {
    (before, here, after) = (letters[..at], letters[at..at + 1], letters[at + 1..])
    next = if after.is_empty() { "*" } else { after[..1] }
    starts.append([
      "{before}*{after}",
      "{before}{next}{here}{after.trim_prefix(next)}",
      "{before}*{here}{after}",
      "{before}{after}",
    ])
  }

  starts.any(start => @may_begin(start))
}

// Returns the first label that a number could be taken for.
pub fn Land.refused_label(self) -> Size? {
  all = @labels.map(label => label.replace(" ", ""))
  all.find_where(label => {
    @clashes(label)
      or all.any(
        other => other != label and label.strip_prefix(other) is some(rest) and @clashes(rest)
      )
  })
}

// Returns the label and any colon that the text begins with, or nothing.
pub fn Land.label_of(self, typed: Str) -> Text {
  spellings = @labels.map(label => label.replace(" ", "")).flat_map(label => ["{label}:", label])
  spellings.filter(label => typed.starts_with(label)).max_by(label => label.size) else ""
}

pub fn Land.verdict(self, typed: Str) -> Verdict {
  skipped = @label_of(typed).size
  var verdict = @verdict_alone(typed[skipped..])
  if edit verdict is :rejected(rejection) {
    for edit slip in rejection.slips { slip.position += skipped }
    if edit rejection.fault is :wrong_characters(positions) {
      for edit position in positions { position += skipped }
    }
  }

  verdict
}

fn Land.verdict_alone(self, number: Str) -> Verdict {
  match @ruling(number) {
    :faulty(fault) => :rejected(Rejection { fault, slips: @slips(number) })
    :unchecked => :unchecked(@account(number))
    :valid => :valid(@account(number))
  }
}
