// Makes up countries and numbers, and compares the library with the model on them.

import random { Rng }
import ../acct { Country }
import ./model { Column, Land, Rule, Sum, every_character }

fn pick<T: Copy>(edit rng: Rng, choices: [T]) -> T { copy choices[rng.below(choices.size)] }

fn draw_text(edit rng: Rng, alphabet: Str, size: Int) -> Text {
  var text = ""
  for _ in 0..size { text.push_char(pick(edit rng, alphabet.char_list())) }
  text
}

// Field 0 is a bank and field 1 a branch. Fields 2 and 3 are the account, and the last two are
// keys.
fn draw_land(edit rng: Rng) -> Land {
  digits = "0123456789"
  columns: List<Column> = [
    Column { size: 1, stretch: 0, alphabet: "01A" },
    Column { size: 2, stretch: 0, alphabet: "0123" },
    Column { size: 1 + rng.below(3), stretch: rng.below(3), alphabet: "0123456789ABC" },
    Column { size: 1 + rng.below(3), stretch: 0, alphabet: digits },
    Column { size: 1, stretch: 0, alphabet: "0123456789A" },
    Column { size: 2, stretch: 0, alphabet: digits },
  ]

  sums: List<Sum> = [draw_sum(edit rng), draw_sum(edit rng), draw_sum(edit rng)]
  rules: List<Rule> = [
    Rule { ranges: [(0, "A", "A"), (1, "00", "13")], sums: [0, 1] },
    Rule { ranges: [(1, "12", "2{rng.below(4)}")], sums: [2] },
    Rule { ranges: [(1, "3{rng.below(4)}", "33")], sums: [] },
  ]

  groups = List.filled_by(rng.below(4), _ => 1 + rng.below(5))
  Land { columns, groups, sums, rules, usual: copy [0, 2][..rng.below(3)] }
}

fn draw_sum(edit rng: Rng) -> Sum {
  key: Int? = if rng.below(2) == 0 { 4 + rng.below(2) } else { none }
  var over: List<Int> = [0, 1, 2, 3, 4, 5], weights = List<Int>()
  over.retain(field => field != key)
  rng.shuffle(edit over)
  over.truncate(1 + rng.below(over.size))
  for _ in 0..rng.below(4) { weights.push(rng.below(12)) }

  modulus = pick(edit rng, [2, 3, 7, 10, 11, 13])
  Sum {
    over,
    weights,
    is_from_right: rng.below(2) == 0,
    adds_digits: rng.below(2) == 0,
    modulus,
    target: if key is none { rng.below(modulus) } else { modulus * rng.below(2) },
    key,
  }
}

// Most numbers are well formed, and the rest have one character replaced, added or dropped.
fn draw_number(edit rng: Rng, land: Land) -> Text {
  var number = ""
  for column in land.columns {
    size = column.size + rng.below(column.stretch + 1)
    number += draw_text(edit rng, column.alphabet, size)
  }

  if rng.below(3) > 0 { return number }
  at = rng.below(number.size)
  stray = draw_text(edit rng, every_character, pick(edit rng, [0, 1, 1, 1, 2]))
  "{number[..at]}{stray}{number[at + 1..]}"
}

fn with_spacing(edit rng: Rng, number: Str) -> Text {
  var typed = ""
  for c in number.chars {
    typed += "{draw_text(edit rng, " -./\t\u{a0}", rng.below(3))}{c}"
  }

  typed
}

test "the whole verdict agrees with the model, however the number is spaced" (seed: u32) {
  var rng = random.new(seed)
  land = draw_land(edit rng)
  country = Country.compile(land.description())
  for _ in 0..12 {
    number = draw_number(edit rng, land)
    expected = land.verdict(number)
    expect country.check(number) == expected
    expect country.check(with_spacing(edit rng, number)) == expected
  }
}

// Checking trusts what compiling let through, and would panic on a letter with no value, for one.
test "a garbled description is either refused or safe to use" (seed: u32) {
  var rng = random.new(seed)
  land = draw_land(edit rng)
  numbers = List.filled_by(4, _ => draw_number(edit rng, land))
  lines = land.description().lines().map(line => line.words().map(word => "{word}"))
  for _ in 0..10 {
    var garbled = copy lines
    at = rng.below(lines.size)
    match rng.below(4) {
      0 => _ = garbled.remove(at)
      1 => garbled.swap(at, rng.below(lines.size))
      2 => _ = garbled[at].remove(rng.below(lines[at].size))
      else => garbled[at][rng.below(lines[at].size)] = pick(edit rng, pick(edit rng, lines))
    }

    country = Country.compile(garbled.map(words => words.join(" ")).join("\n")) catch refusal {
      expect 0 <= refusal.line <= lines.size
      continue
    }

    for number in numbers {
      if country.check(number) is :valid(account) | :unchecked(account) {
        expect account.number == number
      }
    }
  }
}
