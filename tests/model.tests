// Makes up countries, and compares the library with a slow model that shares no code with it.

import random { Rng }
import ../acct { Account, Country, Field, Rejection, Verdict }
import ../src/scheme { Fault }
import ../src/slips { Slip }

data Column { size: Int, stretch: Int, alphabet: Text }

// With no weights, the values are read as one number. With no key, the remainder is `target`, and
// with one, the key is `target` less the remainder, or just the remainder if `target` is 0.
data Sum {
  over: List<Int>,
  weights: List<Int>,
  is_from_right: Bool,
  adds_digits: Bool,
  modulus: Int,
  target: Int,
  key: Int?,
}

// An exception for the numbers whose fields are each in a range, as `(field, low, high)`.
data Rule { ranges: List<(Int, Text, Text)>, sums: List<Int> }

data Land {
  columns: List<Column>,
  groups: List<Int>,
  sums: List<Sum>,
  rules: List<Rule>,
  usual: List<Int>,
}

const letter_values = "A=10 B=3 C=245"
const every_character = "0123456789ABCZ"

fn pick<T: Copy>(edit rng: Rng, choices: [T]) -> T { copy choices[rng.below(choices.size)] }

fn draw_text(edit rng: Rng, alphabet: Str, size: Int) -> Text {
  var text = ""
  for _ in 0..size { text.push_char(pick(edit rng, alphabet.char_list())) }
  text
}

// Field 0 is a bank and field 1 a branch. Fields 2 and 3 are the account, and the last two are
// keys.
fn draw_land(edit rng: Rng) -> Land {
  digits = "0123456789"
  columns: List<Column> = [
    Column { size: 1, stretch: 0, alphabet: "01A" },
    Column { size: 2, stretch: 0, alphabet: "0123" },
    Column { size: 1 + rng.below(3), stretch: rng.below(3), alphabet: "0123456789ABC" },
    Column { size: 1 + rng.below(3), stretch: 0, alphabet: digits },
    Column { size: 1, stretch: 0, alphabet: "0123456789A" },
    Column { size: 2, stretch: 0, alphabet: digits },
  ]

  sums: List<Sum> = [draw_sum(edit rng), draw_sum(edit rng), draw_sum(edit rng)]
  rules: List<Rule> = [
    Rule { ranges: [(0, "A", "A"), (1, "00", "13")], sums: [0, 1] },
    Rule { ranges: [(1, "12", "2{rng.below(4)}")], sums: [2] },
    Rule { ranges: [(1, "3{rng.below(4)}", "33")], sums: [] },
  ]

  groups = List.filled_by(rng.below(4), _ => 1 + rng.below(5))
  Land { columns, groups, sums, rules, usual: copy [0, 2][..rng.below(3)] }
}

fn draw_sum(edit rng: Rng) -> Sum {
  key: Int? = if rng.below(2) == 0 { 4 + rng.below(2) } else { none }
  var over: List<Int> = [0, 1, 2, 3, 4, 5], weights = List<Int>()
  over.retain(field => field != key)
  rng.shuffle(edit over)
  over.truncate(1 + rng.below(over.size))
  for _ in 0..rng.below(4) { weights.push(rng.below(12)) }

  modulus = pick(edit rng, [2, 3, 7, 10, 11, 13])
  Sum {
    over,
    weights,
    is_from_right: rng.below(2) == 0,
    adds_digits: rng.below(2) == 0,
    modulus,
    target: if key is none { rng.below(modulus) } else { modulus * rng.below(2) },
    key,
  }
}

fn Land.description(self) -> Text {
  var lines: List<Text> = ["country Random", "letters {letter_values}"]
  for index, column in @columns {
    alphabet = column.alphabet.char_list().map(c => "{c}").join(" ")
    lines.push("field f{index} {column.size}-{column.size + column.stretch} {alphabet}")
  }

  if not @groups.is_empty() {
    lines.push("groups " + @groups.map(size => "{size}").join(" "))
  }

  for index, sum in @sums { lines.append(["check c{index}"] + sum.lines()) }
  for rule in @rules {
    ranges = rule.ranges.map(((field, low, high)) => "f{field} {low}-{high}").join(" and ")
    lines.push("{use_line(rule.sums)} when {ranges}")
  }

  if not @usual.is_empty() { lines.push(use_line(@usual)) }
  lines.join("\n")
}

fn use_line(sums: [Int]) -> Text {
  if sums.is_empty() { "unchecked" } else { "use " + sums.map(index => "c{index}").join(" ") }
}

fn Sum.lines(self) -> List<Text> {
  side = if @is_from_right { "right" } else { "left" }
  weights = "{@weights.map(weight => "{weight}").join(" ")} from {side}"
  var lines: List<Text> = [
    "over " + @over.map(field => "f{field}").join(" "),
    "modulus {@modulus}",
    if @weights.is_empty() {
      "as one number"
    } else if @adds_digits {
      "weights {weights} adding digits"
    } else {
      "weights {weights}"
    },
  ]

  key = @key else return lines + ["expect remainder {@target}"]
  lines.push("expect f{key} = {if @target > 0 { "{@target} - " } else { "" }}remainder")
  highest = if @target > 0 { @target } else { @modulus - 1 }
  if highest >= 11 { lines.push("replace 11 with 0") }
  for plain in 12..=highest { lines.push("never {plain}") }
  lines
}

table worth(c: Char) -> Int {
  'A'  => 10
  'B'  => 3
  'C'  => 245
  else => Int(c) - 48
}

fn Sum.passes(self, fields: [Text]) -> Bool {
  var values = @over.flat_map(field => fields[field].char_list().map(worth)), remainder = 0
  if @weights.is_empty() {
    for digit in values.map(value => "{value}").join("").chars {
      remainder = (remainder * 10 + worth(digit)) % @modulus
    }
  } else {
    if @is_from_right { values.reverse() }
    for index, value in values {
      product = value * @weights[index % @weights.size]
      remainder += if @adds_digits { "{product}".char_list().sum(worth) } else { product }
    }

    remainder %= @modulus
  }

  key = @key else return remainder == @target
  plain = if @target > 0 { @target - remainder } else { remainder }
  written = if fields[key] == "A" { some(10) } else { fields[key].to_int() }
  plain < 12 and written == plain % 11
}

// What the model makes of a number, before any search for slips.
type Ruling = faulty(Fault) | unchecked | valid

// Returns each field's characters, for a number whose length fits.
fn Land.fields(self, number: Str) -> List<Text> {
  spare = number.size - @columns.sum(column => column.size)
  var fields = List<Text>(), start = 0
  for column in @columns {
    end = start + column.size + if column.stretch > 0 { spare } else { 0 }
    fields.push(number[start..end])
    start = end
  }

  fields
}

fn Land.ruling(self, number: Str) -> Ruling {
  shortest = @columns.sum(column => column.size)
  longest = shortest + @columns.sum(column => column.stretch)
  if number.size < shortest { return :faulty(:too_short(shortest)) }
  if number.size > longest { return :faulty(:too_long(longest)) }

  fields = @fields(number)
  var misfits = List<Size>(), position = 0
  for index, column in @columns {
    for c in fields[index].bytes {
      if not column.alphabet.bytes.has(c) { misfits.push(position) }
      position += 1
    }
  }

  if not misfits.is_empty() { return :faulty(:wrong_characters(misfits)) }

  met = @rules.filter(rule => rule.ranges.all(((field, low, high)) => low <= fields[field] <= high))
  sums = if met.is_empty() { @usual } else { met[0].sums }
  for index in sums {
    if not @sums[index].passes(fields) { return :faulty(:failed_check("c{index}")) }
  }

  if sums.is_empty() { :unchecked } else { :valid }
}

// Tries every character at every position, and every swap.
fn Land.slips(self, number: Str) -> List<Slip> {
  var slips = List<Slip>()
  for position in 0..number.size {
    (before, after) = (number[..position], number[position + 1..])
    rulings = every_character.char_list().map(c => @ruling("{before}{c}{after}"))
    if rulings.has(:valid) or rulings.has(:unchecked) {
      slips.push(Slip { kind: :wrong, position, is_unchecked: not rulings.has(:valid) })
    }

    if after.is_empty() { continue }
    swapped = @ruling("{before}{after[..1]}{number[position..position + 1]}{after[1..]}")
    if swapped is not :faulty(_) {
      slips.push(Slip { kind: :swapped, position, is_unchecked: swapped is :unchecked })
    }
  }

  slips
}

fn Land.account(self, number: Str) -> Account {
  values = @fields(number)
  var groups = List<Text>(), rest = number
  while not @groups.is_empty() and not rest.is_empty() {
    size = min(@groups[min(groups.size, @groups.size - 1)], rest.size)
    groups.push(rest[..size])
    rest = rest[size..]
  }

  Account {
    number,
    grouped: if @groups.is_empty() { values.join(" ") } else { groups.join(" ") },
    fields: List.filled_by(values.size, index => Field { name: "f{index}", value: values[index] }),
  }
}

fn Land.verdict(self, number: Str) -> Verdict {
  match @ruling(number) {
    :faulty(fault) => :rejected(Rejection { fault, slips: @slips(number) })
    :unchecked => :unchecked(@account(number))
    :valid => :valid(@account(number))
  }
}

// Most numbers are well formed, and the rest have one character replaced, added or dropped.
fn Land.draw_number(self, edit rng: Rng) -> Text {
  var number = ""
  for column in @columns {
    size = column.size + rng.below(column.stretch + 1)
    number += draw_text(edit rng, column.alphabet, size)
  }

  if rng.below(3) > 0 { return number }
  at = rng.below(number.size)
  stray = draw_text(edit rng, every_character, pick(edit rng, [0, 1, 1, 1, 2]))
  "{number[..at]}{stray}{number[at + 1..]}"
}

fn with_spacing(edit rng: Rng, number: Str) -> Text {
  var typed = ""
  for c in number.chars {
    typed += "{draw_text(edit rng, " -./\t\u{a0}", rng.below(3))}{c}"
  }

  typed
}

test "the whole verdict agrees with the model, however the number is spaced" (seed: u32) {
  var rng = random.new(seed)
  land = draw_land(edit rng)
  country = Country.compile(land.description())
  for _ in 0..12 {
    number = land.draw_number(edit rng)
    expected = land.verdict(number)
    expect country.check(number) == expected
    expect country.check(with_spacing(edit rng, number)) == expected
  }
}

// Checking trusts what compiling let through, and would panic on a letter with no value, for one.
test "a garbled description is either refused or safe to use" (seed: u32) {
  var rng = random.new(seed)
  land = draw_land(edit rng)
  numbers = List.filled_by(4, _ => land.draw_number(edit rng))
  lines = land.description().lines().map(line => line.words().map(word => "{word}"))
  for _ in 0..10 {
    var garbled = copy lines
    at = rng.below(lines.size)
    match rng.below(4) {
      0 => _ = garbled.remove(at)
      1 => garbled.swap(at, rng.below(lines.size))
      2 => _ = garbled[at].remove(rng.below(lines[at].size))
      else => garbled[at][rng.below(lines[at].size)] = pick(edit rng, pick(edit rng, lines))
    }

    country = Country.compile(garbled.map(words => words.join(" ")).join("\n")) catch refusal {
      expect 0 <= refusal.line <= lines.size
      continue
    }

    for number in numbers {
      if country.check(number) is :valid(account) | :unchecked(account) {
        expect account.number == number
      }
    }
  }
}
