// Tests the verdict on a number: its layout, its spacing and its checks.

import random
import ../acct { Country }
import ./made_up { draw_trial, with_spacing }
import ./model { spacing }

test "a number may have any spacing in it, and no other character that isn't its own" {
  country = Country.compile("country Pairs\nfield pair 2 digits")
  var ignored = List<Char>()
  for code in 0..=0x10_ffff {
    c = Char.of(u32(code)) else continue
    if country.check("4{c}2") is :unchecked(_) { ignored.push(c) }
  }

  expect ignored == spacing.char_list().sorted()
}

test "the whole verdict agrees with the model, however the number is spaced" (seed: u32) {
  var rng = random.new(seed)
  trial = draw_trial(edit rng)
  country = Country.compile(trial.land.description())
  for _ in 0..12 {
    number = trial.draw_number(edit rng)
    expected = trial.land.verdict(number)
    expect country.check(number) == expected
    expect country.check(with_spacing(edit rng, number)) == expected
  }
}

// The comparisons above would show little if nearly every number were rejected for its layout.
test "the made-up numbers get every kind of verdict" {
  var rng = random.new(1), kinds = Map<Text, Int>()
  for _ in 0..1000 {
    trial = draw_trial(edit rng)
    match trial.land.verdict(trial.draw_number(edit rng)) {
      :valid(_) => kinds.increment("valid")
      :unchecked(_) => kinds.increment("unchecked")
      :rejected(rejection) => {
        kinds.increment("{rejection.fault}".cut('(').0)
        for slip in rejection.slips {
          kinds.increment("{slip.kind} {slip.is_unchecked} {slip.is_likely}")
        }
      }
    }
  }

  // Two ways to pass, four faults, and four kinds of slip that each may be marked. All but a
  // swap may be likely or not.
  expect kinds.size == 20 and kinds.all((_, count) => count >= 3)
}
