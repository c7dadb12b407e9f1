// Tests which checks a branch gets, and that an exception is refused just if it would never apply.

import random { Rng }
import ../acct { Country }
import ./made_up { draw_fields, draw_rule, draw_trial, pick }
import ./model { Column, Land }

test "one more exception is refused just when it or a check would never apply" (seed: u32) {
  var rng = random.new(seed)
  trial = draw_trial(edit rng)
  description = trial.land.description()
  for _ in 0..5 {
    rule = draw_rule(edit rng, trial.land, trial.sample) else return
    longer = "{description}\n{rule.description()}"
    if not trial.land.reaches(rule) {
      expect Country.compile(longer) fails refusal and refusal.line == longer.lines().size
    } else if Land { ..trial.land, rules: trial.land.rules + [rule] }.idle_sum() is some(index) {
      expect Country.compile(longer) fails refusal
        and longer.lines()[refusal.line - 1] == "check c{index}"
    } else {
      expect Country.compile(longer) succeeds
    }
  }
}

// With so few values, exceptions soon crowd each other out, on several fields at once.
const small_columns: List<Column> = [
  Column { size: 1, stretch: 0, characters: "0123", words: "0-3" },
  Column { size: 1, stretch: 0, characters: "1ABZ", words: "Z 1 A-B" },
  Column { size: 2, stretch: 0, characters: "19A", words: "A 9 1" },
  Column { size: 2, stretch: 0, characters: "Z0", words: none },
]

// With more places, ranges that overlap as text often differ in where they take letters.
const mixed_columns: List<Column> = [
  Column { size: 2, stretch: 0, characters: "09AZ", words: "0 9 A Z" },
  Column { size: 3, stretch: 0, characters: "19A", words: "1 9 A" },
  Column { size: 3, stretch: 0, characters: "09AZ", words: "0 9 A Z" },
  Column { size: 5, stretch: 0, characters: "0A", words: "0 A" },
]

// Adds exceptions one by one, and expects a refusal of just those that have no number left.
fn crowd(edit rng: Rng, columns: List<Column>) {
  var land = Land { columns, groups: [], letters: [], alike: [], sums: [], rules: [], usual: [] }

  // The fields of each number that no exception has taken yet.
  var left: List<List<Text>> = [[]]
  for column in columns {
    left = left.flat_map(fields => column.values().map(value => fields + [value]))
  }

  for _ in 0..20 {
    rule = draw_rule(edit rng, land, draw_fields(edit rng, land), most_fields: 4) else return
    longer = "{land.description()}\n{rule.description()}"
    if left.any(fields => rule.is_met(fields)) {
      expect Country.compile(longer) succeeds
      left.retain(fields => not rule.is_met(fields))
      land.rules.push(rule)
    } else {
      expect Country.compile(longer) fails refusal and refusal.line == longer.lines().size
    }
  }
}

test "in a crowded country, an exception is accepted just if it decides some number" (seed: u32) {
  var rng = random.new(seed)
  crowd(edit rng, List.filled_by(1 + rng.below(4), _ => pick(edit rng, small_columns)))
}

test "an exception that mixes digits and letters is accepted just if it decides some number" (
  seed: u32,
) {
  var rng = random.new(seed)
  crowd(edit rng, List.filled_by(1 + rng.below(2), _ => pick(edit rng, mixed_columns)))
}
