// A slow model of a country, which shares no code with the library. It writes its own description,
// and works out its own verdicts.

import ../acct { Account, Field, Rejection, Verdict }
import ../src/scheme { Fault }
import ../src/slips { Slip }

pub data Column { size: Int, stretch: Int, alphabet: Text }

// With no weights, the values are read as one number. With no key, the remainder is `target`, and
// with one, the key is `target` less the remainder, or just the remainder if `target` is 0.
pub data Sum {
  over: List<Int>,
  weights: List<Int>,
  is_from_right: Bool,
  adds_digits: Bool,
  modulus: Int,
  target: Int,
  key: Int?,
}

// An exception for the numbers whose fields are each in a range, as `(field, low, high)`.
pub data Rule { ranges: List<(Int, Text, Text)>, sums: List<Int> }

pub data Land {
  columns: List<Column>,
  groups: List<Int>,
  sums: List<Sum>,
  rules: List<Rule>,
  usual: List<Int>,
}

const letter_values = "A=10 B=3 C=245"
pub const every_character = "0123456789ABCZ"

pub fn Land.description(self) -> Text {
  var lines: List<Text> = ["country Random", "letters {letter_values}"]
  for index, column in @columns {
    alphabet = column.alphabet.char_list().map(c => "{c}").join(" ")
    lines.push("field f{index} {column.size}-{column.size + column.stretch} {alphabet}")
  }

  if not @groups.is_empty() {
    lines.push("groups " + @groups.map(size => "{size}").join(" "))
  }

  for index, sum in @sums { lines.append(["check c{index}"] + sum.lines()) }
  for rule in @rules {
    ranges = rule.ranges.map(((field, low, high)) => "f{field} {low}-{high}").join(" and ")
    lines.push("{use_line(rule.sums)} when {ranges}")
  }

  if not @usual.is_empty() { lines.push(use_line(@usual)) }
  lines.join("\n")
}

fn use_line(sums: [Int]) -> Text {
  if sums.is_empty() { "unchecked" } else { "use " + sums.map(index => "c{index}").join(" ") }
}

fn Sum.lines(self) -> List<Text> {
  side = if @is_from_right { "right" } else { "left" }
  weights = "{@weights.map(weight => "{weight}").join(" ")} from {side}"
  var lines: List<Text> = [
    "over " + @over.map(field => "f{field}").join(" "),
    "modulus {@modulus}",
    if @weights.is_empty() {
      "as one number"
    } else if @adds_digits {
      "weights {weights} adding digits"
    } else {
      "weights {weights}"
    },
  ]

  key = @key else return lines + ["expect remainder {@target}"]
  lines.push("expect f{key} = {if @target > 0 { "{@target} - " } else { "" }}remainder")
  highest = if @target > 0 { @target } else { @modulus - 1 }
  if highest >= 11 { lines.push("replace 11 with 0") }
  for plain in 12..=highest { lines.push("never {plain}") }
  lines
}

table worth(c: Char) -> Int {
  'A'  => 10
  'B'  => 3
  'C'  => 245
  else => Int(c) - 48
}

fn Sum.passes(self, fields: [Text]) -> Bool {
  var values = @over.flat_map(field => fields[field].char_list().map(worth)), remainder = 0
  if @weights.is_empty() {
    for digit in values.map(value => "{value}").join("").chars {
      remainder = (remainder * 10 + worth(digit)) % @modulus
    }
  } else {
    if @is_from_right { values.reverse() }
    for index, value in values {
      product = value * @weights[index % @weights.size]
      remainder += if @adds_digits { "{product}".char_list().sum(worth) } else { product }
    }

    remainder %= @modulus
  }

  key = @key else return remainder == @target
  plain = if @target > 0 { @target - remainder } else { remainder }
  written = if fields[key] == "A" { some(10) } else { fields[key].to_int() }
  plain < 12 and written == plain % 11
}

// What the model makes of a number, before any search for slips.
type Ruling = faulty(Fault) | unchecked | valid

// Returns each field's characters, for a number whose length fits.
fn Land.fields(self, number: Str) -> List<Text> {
  spare = number.size - @columns.sum(column => column.size)
  var fields = List<Text>(), start = 0
  for column in @columns {
    end = start + column.size + if column.stretch > 0 { spare } else { 0 }
    fields.push(number[start..end])
    start = end
  }

  fields
}

fn Land.ruling(self, number: Str) -> Ruling {
  shortest = @columns.sum(column => column.size)
  longest = shortest + @columns.sum(column => column.stretch)
  if number.size < shortest { return :faulty(:too_short(shortest)) }
  if number.size > longest { return :faulty(:too_long(longest)) }

  fields = @fields(number)
  var misfits = List<Size>(), position = 0
  for index, column in @columns {
    for c in fields[index].bytes {
      if not column.alphabet.bytes.has(c) { misfits.push(position) }
      position += 1
    }
  }

  if not misfits.is_empty() { return :faulty(:wrong_characters(misfits)) }

  met = @rules.filter(rule => rule.ranges.all(((field, low, high)) => low <= fields[field] <= high))
  sums = if met.is_empty() { @usual } else { met[0].sums }
  for index in sums {
    if not @sums[index].passes(fields) { return :faulty(:failed_check("c{index}")) }
  }

  if sums.is_empty() { :unchecked } else { :valid }
}

// Tries every character at every position, and every swap.
fn Land.slips(self, number: Str) -> List<Slip> {
  var slips = List<Slip>()
  for position in 0..number.size {
    (before, after) = (number[..position], number[position + 1..])
    rulings = every_character.char_list().map(c => @ruling("{before}{c}{after}"))
    if rulings.has(:valid) or rulings.has(:unchecked) {
      slips.push(Slip { kind: :wrong, position, is_unchecked: not rulings.has(:valid) })
    }

    if after.is_empty() { continue }
    swapped = @ruling("{before}{after[..1]}{number[position..position + 1]}{after[1..]}")
    if swapped is not :faulty(_) {
      slips.push(Slip { kind: :swapped, position, is_unchecked: swapped is :unchecked })
    }
  }

  slips
}

fn Land.account(self, number: Str) -> Account {
  values = @fields(number)
  var groups = List<Text>(), rest = number
  while not @groups.is_empty() and not rest.is_empty() {
    size = min(@groups[min(groups.size, @groups.size - 1)], rest.size)
    groups.push(rest[..size])
    rest = rest[size..]
  }

  Account {
    number,
    grouped: if @groups.is_empty() { values.join(" ") } else { groups.join(" ") },
    fields: List.filled_by(values.size, index => Field { name: "f{index}", value: values[index] }),
  }
}

pub fn Land.verdict(self, number: Str) -> Verdict {
  match @ruling(number) {
    :faulty(fault) => :rejected(Rejection { fault, slips: @slips(number) })
    :unchecked => :unchecked(@account(number))
    :valid => :valid(@account(number))
  }
}
