// Tests which checks a branch gets, and that an exception is refused just if it would never apply.

import random { Rng }
import ../acct { Country }
import ../src/lines { BadDescription }
import ./countries { iban, mixland, veldoria }
import ./helpers { outcome }
import ./made_up { draw_fields, draw_rule, draw_trial, pick }
import ./model { Column, Land }

// The savings check gives this account the key 6, and the modern one gives the keys in the table.
test outcome {
  veldoria, "01 020 004217 X" => "valid 01 020 004217 X"
  veldoria, "07 099 004217 7" => "valid 07 099 004217 7"
  veldoria, "07 100 004217 6" => "valid 07 100 004217 6"
  veldoria, "07 100 004217 4" => `failed_check("savings")`
  veldoria, "07 199 004217 6" => "valid 07 199 004217 6"
  veldoria, "07 200 004217 6" => `failed_check("modern")`
  veldoria, "07 200 004217 0" => "valid 07 200 004217 0"
  veldoria, "07 250 004217 6" => "valid 07 250 004217 6"
  veldoria, "08 100 004217 6" => `failed_check("modern")`
  veldoria, "07 899 004217 8" => "valid 07 899 004217 8"
}

test "a branch with no known check is unchecked, even if the usual check would pass" {
  expect outcome(veldoria, "07 900 004217 5") == "unchecked 07 900 004217 5"
  expect outcome(veldoria, "07 999 004217 {each(0..10)}").starts_with("unchecked")
}

test "an unchecked branch's numbers still have to fit the layout" {
  expect outcome(veldoria, "07 900 0O4217 5") == "wrong_characters([6])"
  expect outcome(veldoria, "07 900 4217 5") == "too_short(11)"
}

test "a branch that no line covers is unchecked" {
  partial = "{iban} when branch 100000-199999"
  expect outcome(partial, "GB82 WEST 1234 5698 7654 32").starts_with("valid")
  expect outcome(partial, "GB82 WEST 2234 5698 7654 32").starts_with("unchecked")
}

test "the first exception that applies is the one that counts" {
  overlapping = "{iban} when bank WEST\nunchecked when branch 123456"
  expect outcome(overlapping, "GB82 WEST 1234 5698 7654 32").starts_with("valid")
  expect outcome(overlapping, "GB82 EAST 1234 5698 7654 32").starts_with("unchecked")
}

fn with_unchecked_range(range: Str, typed: Str) -> Text {
  outcome(mixland("unchecked when branch {range}"), typed)
}

test with_unchecked_range {
  "900-999", "910 124" => "unchecked 910 124"
  "900-999", "91O 124" => `failed_check("main")`
  "900-999", "90A 001" => "valid 90A 001"
  "A00-A99", "A42 000" => "unchecked A42 000"
  "A00-A99", "A4B 000" => `failed_check("main")`
  "AAA-AZZ", "ABC 000" => "unchecked ABC 000"
  "AAA-AZZ", "AB1 000" => `failed_check("main")`
  "900-9ZZ", "910 124" => "unchecked 910 124"
  "900-9ZZ", "91O 124" => "unchecked 91O 124"
  "900-9ZZ", "9ZZ 000" => "unchecked 9ZZ 000"
}

test "a range of digits doesn't hide a branch that has a letter" {
  below = "use main when branch 90A"
  expect Country.compile(mixland("unchecked when branch 900-999\n{below}")) succeeds
  expect Country.compile(mixland("unchecked when branch 900-9ZZ\n{below}")) fails BadDescription {
    line: 11,
    ..,
  }
}

test "ranges of digits hide one that lies across them, although letters lie between them" {
  above = "use main when branch 100-199\nuse main when branch 200-299"
  expect Country.compile(mixland("{above}\nunchecked when branch 150-250")) fails BadDescription {
    line: 12,
    ..,
  }
}

// The rest are on made-up countries.

test "one more exception is refused just when it or a check would never apply" (seed: u32) {
  var rng = random.new(seed)
  trial = draw_trial(edit rng)
  description = trial.land.description()
  for _ in 0..5 {
    rule = draw_rule(edit rng, trial.land, trial.sample) else return
    longer = "{description}\n{rule.description()}"
    if not trial.land.reaches(rule) {
      expect Country.compile(longer) fails refusal and refusal.line == longer.lines().size
    } else if Land { ..trial.land, rules: trial.land.rules + [rule] }.idle_sum() is some(index) {
      expect Country.compile(longer) fails refusal
        and longer.lines()[refusal.line - 1] == "check c{index}"
    } else {
      expect Country.compile(longer) succeeds
    }
  }
}

// With so few values, exceptions soon crowd each other out, on several fields at once.
const small_columns: List<Column> = [
  Column { size: 1, stretch: 0, characters: "0123", words: "0-3" },
  Column { size: 1, stretch: 0, characters: "1ABZ", words: "Z 1 A-B" },
  Column { size: 2, stretch: 0, characters: "19A", words: "A 9 1" },
  Column { size: 2, stretch: 0, characters: "Z0", words: none },
]

// With more places, ranges that overlap as text often differ in where they take letters.
const mixed_columns: List<Column> = [
  Column { size: 2, stretch: 0, characters: "09AZ", words: "0 9 A Z" },
  Column { size: 3, stretch: 0, characters: "19A", words: "1 9 A" },
  Column { size: 3, stretch: 0, characters: "09AZ", words: "0 9 A Z" },
  Column { size: 5, stretch: 0, characters: "0A", words: "0 A" },
]

// Adds exceptions one by one, and expects a refusal of just those that have no number left.
fn crowd(edit rng: Rng, columns: List<Column>) {
  var land = Land { columns, groups: [], letters: [], alike: [], sums: [], rules: [], usual: [] }

  // The fields of each number that no exception has taken yet.
  var left: List<List<Text>> = [[]]
  for column in columns {
    left = left.flat_map(fields => column.values().map(value => fields + [value]))
  }

  for _ in 0..20 {
    rule = draw_rule(edit rng, land, draw_fields(edit rng, land), most_fields: 4) else return
    longer = "{land.description()}\n{rule.description()}"
    if left.any(fields => rule.is_met(fields)) {
      expect Country.compile(longer) succeeds
      left.retain(fields => not rule.is_met(fields))
      land.rules.push(rule)
    } else {
      expect Country.compile(longer) fails refusal and refusal.line == longer.lines().size
    }
  }
}

test "in a crowded country, an exception is accepted just if it decides some number" (seed: u32) {
  var rng = random.new(seed)
  crowd(edit rng, List.filled_by(1 + rng.below(4), _ => pick(edit rng, small_columns)))
}

test "an exception that mixes digits and letters is accepted just if it decides some number" (
  seed: u32,
) {
  var rng = random.new(seed)
  crowd(edit rng, List.filled_by(1 + rng.below(2), _ => pick(edit rng, mixed_columns)))
}
