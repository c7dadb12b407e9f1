// Makes up countries and numbers, and compares the library with the model on them.

import random { Rng }
import ../acct { Country }
import ./model { Column, Key, Land, Rule, Run, Sum, every_character }

const largest = 999_999_999_999_999_999

// A country, and the fields of a number that its checks were chosen to suit. With a large modulus,
// no number would pass by chance.
data Trial { land: Land, sample: List<Text> }

fn pick<T: Copy>(edit rng: Rng, choices: [T]) -> T { copy choices[rng.below(choices.size)] }

fn draw_text(edit rng: Rng, alphabet: Str, size: Int) -> Text {
  var text = ""
  for _ in 0..size { text.push_char(pick(edit rng, alphabet.char_list())) }
  text
}

// Most amounts are small, and the rest reach up to 18 digits.
fn draw_amount(edit rng: Rng) -> Int {
  match rng.below(8) {
    0 => largest - rng.below(3)
    1 => rng.below(10.pow(1 + rng.below(18)))
    else => rng.below(13)
  }
}

fn draw_letters(edit rng: Rng) -> List<Run> {
  var runs = List<Run>(), low: u8 = 'A'
  while low <= 'Z' {
    high = u8(min(low + rng.below(16), 'Z'))
    runs.push(Run { low, high, first: min(draw_amount(edit rng), largest - (high - low)) })
    low = high + 1
  }

  runs
}

// Field 0 is a bank and field 1 a branch. Fields 2 and 3 are the account, and the last two are
// keys.
fn draw_trial(edit rng: Rng) -> Trial {
  digits = "0123456789"
  columns: List<Column> = [
    Column { size: 1, stretch: 0, alphabet: "01A" },
    Column { size: 2, stretch: 0, alphabet: "0123" },
    Column { size: 1 + rng.below(3), stretch: rng.below(3), alphabet: "0123456789ABC" },
    Column { size: 1 + rng.below(3), stretch: 0, alphabet: digits },
    Column { size: 1, stretch: 0, alphabet: "0123456789A" },
    Column { size: 2, stretch: 0, alphabet: digits },
  ]

  rules: List<Rule> = [
    Rule { ranges: [(0, "A", "A"), (1, "00", "13")], sums: [0, 1] },
    Rule { ranges: [(1, "12", "2{rng.below(4)}")], sums: [2] },
    Rule { ranges: [(1, "3{rng.below(4)}", "33")], sums: [] },
  ]

  groups = List.filled_by(rng.below(4), _ => 1 + rng.below(5))
  usual = copy [0, 2][..rng.below(3)]
  var land = Land { columns, groups, letters: draw_letters(edit rng), sums: [], rules, usual }
  var sample = draw_fields(edit rng, land)
  for _ in 0..3 {
    land.sums.push(draw_sum(edit rng, land, sample))
    fill_keys(edit rng, land, edit sample)
  }

  Trial { land, sample }
}

fn draw_sum(edit rng: Rng, land: Land, sample: [Text]) -> Sum {
  var over = List.filled_by(land.columns.size, field => Int(field))
  rng.shuffle(edit over)
  key_at = over.find_where(field => can_be_key(land.columns[field]))
  key_field: Int? = if key_at is some(at) and over.size > 1 and rng.below(2) == 0 {
    over.remove(at)
  } else {
    none
  }

  over.truncate(1 + rng.below(over.size))
  var sum = Sum {
    over,
    weights: List.filled_by(rng.below(5), _ => draw_amount(edit rng)),
    is_from_right: rng.below(2) == 0,
    adds_digits: rng.below(2) == 0,
    modulus: max(2, pick(edit rng, [10, 11, 97, draw_amount(edit rng), draw_amount(edit rng)])),
    answer: :remainder(0),
  }

  if key_field is some(field) {
    // A result that the field can't hold needs a line of its own, so there can't be many.
    sum.modulus = min(sum.modulus, 10.pow(min(land.columns[field].size, 18)) + 3)
    sum.answer = :key(draw_key(edit rng, land, field, sum.modulus))
  } else {
    sum.answer = :remainder(land.remainder(sum, sample))
  }

  sum
}

fn can_be_key(column: Column) -> Bool {
  column.stretch == 0 and (column.size == 1 or column.alphabet == "0123456789")
}

// Changes each result that the field can't hold, and a few that it can.
fn draw_key(edit rng: Rng, land: Land, field: Int, modulus: Int) -> Key {
  top: Int? = if rng.below(2) == 0 { min(modulus - 1 + rng.below(3), largest) } else { none }
  highest = top else (modulus - 1)
  var changes = Map<Int, Int?>()
  for plain in highest + 1 - min(modulus, 13)..=highest {
    if land.spellings(field, plain).is_empty() or rng.below(10) == 0 {
      other = land.worth(pick(edit rng, land.columns[field].alphabet.bytes))
      changes[plain] = if rng.below(2) == 0 { other } else { none }
    }
  }

  Key { field, top, changes }
}

fn draw_fields(edit rng: Rng, land: Land) -> List<Text> {
  land.columns.map(column => {
    draw_text(edit rng, column.alphabet, column.size + rng.below(column.stretch + 1))
  })
}

fn fill_keys(edit rng: Rng, land: Land, edit fields: List<Text>) {
  for sum in land.sums {
    :key(key) = sum.answer else continue
    keys = land.right_keys(key, land.remainder(sum, fields))
    if not keys.is_empty() { fields[key.field] = pick(edit rng, keys) }
  }
}

// Starts from a well-formed number, which is often a valid one, and makes up to two slips in it.
fn Trial.draw_number(self, edit rng: Rng) -> Text {
  var fields = if rng.below(2) == 0 { @sample } else { draw_fields(edit rng, @land) }
  if rng.below(4) > 0 { fill_keys(edit rng, @land, edit fields) }

  var number = fields.join("")
  for _ in 0..pick(edit rng, [0, 0, 1, 1, 1, 2]) { number = with_slip(edit rng, number) }
  number
}

// Replaces a character, swaps two, or adds or drops one.
fn with_slip(edit rng: Rng, number: Str) -> Text {
  if number.is_empty() { return "" }
  at = rng.below(number.size)
  (before, here, after) = (number[..at], number[at..at + 1], number[at + 1..])
  stray = draw_text(edit rng, pick(edit rng, ["0123456789", every_character, "?"]), 1)
  match rng.below(8) {
    0 => "{before}{after}"
    1 => "{before}{stray}{here}{after}"
    2..=4 if not after.is_empty() => "{before}{after[..1]}{here}{after[1..]}"
    else => "{before}{stray}{after}"
  }
}

fn with_spacing(edit rng: Rng, number: Str) -> Text {
  var typed = ""
  for c in number.chars {
    typed += "{draw_text(edit rng, " -./\t\u{a0}", rng.below(3))}{c}"
  }

  typed
}

test "the whole verdict agrees with the model, however the number is spaced" (seed: u32) {
  var rng = random.new(seed)
  trial = draw_trial(edit rng)
  country = Country.compile(trial.land.description())
  for _ in 0..12 {
    number = trial.draw_number(edit rng)
    expected = trial.land.verdict(number)
    expect country.check(number) == expected
    expect country.check(with_spacing(edit rng, number)) == expected
  }
}

// Checking trusts what compiling let through, and would panic on a letter with no value, for one.
test "a garbled description is either refused or safe to use" (seed: u32) {
  var rng = random.new(seed)
  trial = draw_trial(edit rng)
  numbers = List.filled_by(4, _ => trial.draw_number(edit rng))
  lines = trial.land.description().lines().map(line => line.words().map(word => "{word}"))
  for _ in 0..10 {
    var garbled = copy lines
    at = rng.below(lines.size)
    match rng.below(4) {
      0 => _ = garbled.remove(at)
      1 => garbled.swap(at, rng.below(lines.size))
      2 => _ = garbled[at].remove(rng.below(lines[at].size))
      else => garbled[at][rng.below(lines[at].size)] = pick(edit rng, pick(edit rng, lines))
    }

    country = Country.compile(garbled.map(words => words.join(" ")).join("\n")) catch refusal {
      expect 0 <= refusal.line <= lines.size
      continue
    }

    for number in numbers {
      if country.check(number) is :valid(account) | :unchecked(account) {
        expect account.number == number
      }
    }
  }
}
