// Makes up countries and numbers, on which the tests compare the library with the model.

import random { Rng }
import ./model { Column, Condition, Key, Land, LetterRange, Rule, Sum, every_character, spacing }

const largest = 999_999_999_999_999_999

// A country, and the fields of a number that its checks were chosen to suit. With a large modulus,
// no number would pass by chance.
pub data Trial { land: Land, sample: List<Text> }

pub fn pick<T: Copy>(edit rng: Rng, choices: [T]) -> T { copy choices[rng.below(choices.size)] }

fn draw_text(edit rng: Rng, alphabet: Str, size: Int) -> Text {
  var text = ""
  for _ in 0..size { text.push_char(pick(edit rng, alphabet.char_list())) }
  text
}

// Most amounts are small, and the rest reach up to 18 digits.
fn draw_amount(edit rng: Rng) -> Int {
  match rng.below(8) {
    0 => largest - rng.below(3)
    1 => rng.below(10.pow(1 + rng.below(18)))
    else => rng.below(13)
  }
}

fn draw_letters(edit rng: Rng) -> List<LetterRange> {
  var ranges = List<LetterRange>(), low: u8 = 'A'
  while low <= 'Z' {
    high = u8(min(low + rng.below(16), 'Z'))
    ranges.push(LetterRange {
      low,
      high,
      first: min(draw_amount(edit rng), largest - (high - low)),
    })

    low = high + 1
  }

  ranges
}

// Half of the sets are of digits, which most fields have. Sets often overlap.
fn draw_alike(edit rng: Rng) -> Text {
  var characters = pick(edit rng, ["0123456789", every_character]).char_list()
  rng.shuffle(edit characters)
  characters.first_items(pick(edit rng, [2, 2, 3, 4, 12])).map(c => "{c}").join("")
}

// What a description may call a field's characters, and which those are.
const alphabets: List<(Text, Text)> = [
  ("digits", "0123456789"),
  ("5-9 0-6", "0123456789"),
  ("digits X", "0123456789X"),
  ("0-3", "0123"),
  ("Z 1 A-B", "1ABZ"),
  ("7", "7"),
  ("letters", "ABCDEFGHIJKLMNOPQRSTUVWXYZ"),
  ("letters digits", "0123456789ABCDEFGHIJKLMNOPQRSTUVWXYZ"),
]

fn draw_column(edit rng: Rng, stretch: Int?) -> Column {
  size = if rng.below(20) == 0 { 17 + rng.below(5) } else { 1 + rng.below(3) }
  if stretch == 0 and rng.below(6) == 0 {
    return Column { size, stretch, characters: draw_text(edit rng, "01AZ", size), words: none }
  }

  (words, characters) = pick(edit rng, alphabets)
  Column { size, stretch, characters, words }
}

// At most one field varies in length, and it may be any of them.
fn draw_columns(edit rng: Rng) -> List<Column> {
  count = 1 + rng.below(6)
  varying = rng.below(count + 2)
  stretch: Int? = if rng.below(2) == 0 { 1 + rng.below(3) } else { none }
  List.filled_by(count, field => draw_column(edit rng, if field == varying { stretch } else { 0 }))
}

pub fn draw_trial(edit rng: Rng) -> Trial {
  var land = Land {
    columns: draw_columns(edit rng),
    groups: List.filled_by(rng.below(4), _ => 1 + rng.below(5)),
    letters: draw_letters(edit rng),
    alike: List.filled_by(rng.below(6), _ => draw_alike(edit rng)),
    sums: [],
    rules: [],
    usual: [],
  }

  var sample = draw_fields(edit rng, land)
  for _ in 0..rng.below(5) {
    rule = draw_rule(edit rng, land, sample) else break
    if land.reaches(rule) { land.rules.push(rule) }
  }

  // Each check goes on at least one `use` line that some number reaches. An exception that gets
  // none is an `unchecked` line.
  line_count = land.rules.size + Int(land.reaches(Rule { conditions: [], sums: [] }))
  for index in 0..pick(edit rng, [0, 1, 1, 2, 2, 3, 3, 4]) {
    land.sums.push(draw_sum(edit rng, land, sample))
    fill_keys(edit rng, land, edit sample)
    for turn in 0..1 + rng.below(2) {
      line = rng.below(if turn == 0 { line_count } else { land.rules.size + 1 })
      edit sums = if line < land.rules.size { land.rules[line].sums } else { land.usual }
      sums.push_unique(index)
      rng.shuffle(edit sums)
    }
  }

  Trial { land, sample }
}

// Returns an exception on a few fields, which may be keys. It keeps to those that are short
// enough for the model to list their values.
pub fn draw_rule(edit rng: Rng, land: Land, sample: [Text], most_fields: Int = 2) -> Rule? {
  var fields = List.filled_by(land.columns.size, field => Int(field))
  fields.retain(field => land.columns[field].stretch == 0 and has_few_values(land.columns[field]))
  if fields.is_empty() { return none }
  rng.shuffle(edit fields)

  conditions = fields.first_items(1 + rng.below(most_fields)).map(field => {
    values = land.columns[field].values()
    ranges = List.filled_by(1 + rng.below(3), _ => draw_range(edit rng, values, sample[field]))
    Condition { field, ranges }
  })

  Rule { conditions, sums: [] }
}

fn has_few_values(column: Column) -> Bool {
  column.words is none or (column.size <= 5 and column.characters.size.pow(column.size) < 1500)
}

// Half of the ends are at the sample's value or beside it, so that ranges often touch or overlap.
fn draw_range(edit rng: Rng, values: [Text], sampled: Text) -> (Text, Text) {
  middle = values.find(sampled) else panic("the sample is well formed")
  ends = List
    .filled_by(2, _ => {
      at = if rng.below(2) == 0 {
        middle + rng.below(3) - 1
      } else {
        rng.below(values.size + 4) - 2
      }

      values[at.clamp(0, values.size - 1)]
    })
    .sorted()

  (ends[0], ends[1])
}

fn draw_sum(edit rng: Rng, land: Land, sample: [Text]) -> Sum {
  var over = List.filled_by(land.columns.size, field => Int(field))
  rng.shuffle(edit over)
  key_at = over.find_where(field => can_be_key(land.columns[field]))
  key_field: Int? = if key_at is some(at) and over.size > 1 and rng.below(2) == 0 {
    over.remove(at)
  } else {
    none
  }

  over.truncate(1 + rng.below(over.size))
  var sum = Sum {
    over,
    weights: List.filled_by(rng.below(5), _ => draw_amount(edit rng)),
    is_from_right: rng.below(2) == 0,
    adds_digits: rng.below(2) == 0,
    modulus: max(2, pick(edit rng, [10, 11, 97, draw_amount(edit rng), draw_amount(edit rng)])),
    answer: :remainder(0),
  }

  if key_field is some(field) {
    // A result that the field can't hold needs a line of its own, so there can't be many.
    sum.modulus = min(sum.modulus, 10.pow(min(land.columns[field].size, 18)) + 3)
    sum.answer = :key(draw_key(edit rng, land, field, sum.modulus))
  } else {
    sum.answer = :remainder(land.remainder(sum, sample))
  }

  sum
}

fn can_be_key(column: Column) -> Bool {
  column.stretch == 0 and (column.size == 1 or column.characters == "0123456789")
}

// Changes each result that the field can't hold, and a few that it can.
fn draw_key(edit rng: Rng, land: Land, field: Int, modulus: Int) -> Key {
  top: Int? = if rng.below(2) == 0 { min(modulus - 1 + rng.below(3), largest) } else { none }
  highest = top else (modulus - 1)
  var changes = Map<Int, Int?>()
  for plain in highest + 1 - min(modulus, 13)..=highest {
    if land.spellings(field, plain).is_empty() or rng.below(10) == 0 {
      other = land.worth(pick(edit rng, land.columns[field].characters.bytes))
      changes[plain] = if rng.below(2) == 0 { other } else { none }
    }
  }

  Key { field, top, changes }
}

pub fn draw_fields(edit rng: Rng, land: Land) -> List<Text> {
  land.columns.map(column => {
    size = column.size + rng.below((column.stretch else 12) + 1)
    List.filled_by(size, at => draw_text(edit rng, column.choices(at), 1)).join("")
  })
}

fn fill_keys(edit rng: Rng, land: Land, edit fields: List<Text>) {
  for sum in land.sums {
    :key(key) = sum.answer else continue
    keys = land.right_keys(key, land.remainder(sum, fields))
    if not keys.is_empty() { fields[key.field] = pick(edit rng, keys) }
  }
}

// Starts from a well-formed number, which is often a valid one, and makes up to two slips in it.
pub fn Trial.draw_number(self, edit rng: Rng) -> Text {
  var fields = if rng.below(2) == 0 { @sample } else { draw_fields(edit rng, @land) }
  if rng.below(4) > 0 { fill_keys(edit rng, @land, edit fields) }

  var number = fields.join("")
  for _ in 0..pick(edit rng, [0, 0, 1, 1, 1, 2]) { number = with_slip(edit rng, number) }
  number
}

// Replaces a character, swaps two, or adds, doubles or drops one.
pub fn with_slip(edit rng: Rng, number: Str) -> Text {
  if number.is_empty() { return "" }
  at = rng.below(number.size)
  (before, here, after) = (number[..at], number[at..at + 1], number[at + 1..])
  stray = draw_text(edit rng, pick(edit rng, ["0123456789", every_character, "?"]), 1)
  match rng.below(9) {
    0 => "{before}{after}"
    1 => "{before}{stray}{here}{after}"
    2..=4 if not after.is_empty() => "{before}{after[..1]}{here}{after[1..]}"
    5 => "{before}{here}{here}{after}"
    else => "{before}{stray}{after}"
  }
}

pub fn with_spacing(edit rng: Rng, number: Str) -> Text {
  var typed = ""
  for c in number.chars { typed += "{draw_text(edit rng, spacing, rng.below(3))}{c}" }

  typed
}

// A label often begins with another, or with the letters that one of the numbers begins with.
fn draw_labels(edit rng: Rng, numbers: [Text]) -> List<Text> {
  var labels = List<Text>()
  for _ in 0..1 + rng.below(4) {
    word = draw_text(edit rng, "ABNOZ", 1 + rng.below(4))
    opening = pick(edit rng, numbers).first_bytes(1 + rng.below(3))
    labels.push(match rng.below(3) {
      0 if not labels.is_empty() => "{pick(edit rng, labels)} {word}"
      1 if not opening.is_empty() and opening.bytes.all(c => c.is_letter()) => "{opening}"
      else => word
    })
  }

  rng.shuffle(edit labels)
  labels
}

// Returns a country with those labels that it may have. Its texts may have a label or two, even one
// that it may not have, a colon or two, or a slip in any of those.
pub fn draw_labeled(edit rng: Rng) -> (Land, List<Text>) {
  trial = draw_trial(edit rng)
  numbers = List.filled_by(6, _ => trial.draw_number(edit rng))
  labels = draw_labels(edit rng, numbers)
  var land = Land { ..trial.land, labels }
  while land.refused_label() is some(at) { _ = land.labels.remove(at) }
  texts = numbers.map(number => {
    label = pick(edit rng, labels).replace(" ", "")
    front: Text = match rng.below(8) {
      0 | 1 => ""
      2 => "{label}{label}"
      3 => with_slip(edit rng, label)
      else => label
    }

    "{front}{pick(edit rng, ["", "", "", ":", ":", "::"])}{number}"
  })

  (land, texts)
}

// With so few letters, a label often comes within a slip or two of how a number begins.
const lettered_columns: List<Column> = [
  Column { size: 1, stretch: 0, characters: "AB", words: "A-B" },
  Column { size: 1, stretch: 0, characters: "1Z", words: "1 Z" },
  Column { size: 2, stretch: 0, characters: "BZ", words: "B Z" },
  Column { size: 1, stretch: 0, characters: "0123", words: "0-3" },
  Column { size: 1, stretch: 0, characters: "N", words: "N" },
  Column { size: 3, stretch: 0, characters: "ZAN", words: none },
]

pub fn draw_lettered(edit rng: Rng) -> Land {
  var columns = List.filled_by(1 + rng.below(4), _ => pick(edit rng, lettered_columns))
  if edit columns.get(rng.below(4)) is some(column) and column.words is not none {
    column.stretch = if rng.below(3) == 0 { none } else { 1 + rng.below(3) }
  }

  var land = Land { columns, groups: [], letters: [], alike: [], sums: [], rules: [], usual: [] }
  for _ in 0..1 + rng.below(3) {
    var word = draw_fields(edit rng, land).join("").first_bytes(2 + rng.below(6)) + "N"
    for _ in 0..1 + rng.below(4) { word = with_slip(edit rng, word) }
    word = word.char_list().map(c => if c is 'A'..='Z' { "{c}" } else { "O" }).join("")
    if word.is_empty() { continue }
    shorter = if land.labels.is_empty() or rng.below(2) == 0 {
      ""
    } else {
      pick(edit rng, land.labels)
    }

    land.labels.push("{shorter} {word}".trim())
    if rng.below(8) == 0 { land.labels.push(pick(edit rng, land.labels)) }
  }

  rng.shuffle(edit land.labels)
  land
}
