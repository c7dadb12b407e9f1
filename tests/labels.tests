// Tests how a label is taken off a typed text, and which labels a country may have.

import random
import ../acct { Country }
import ./made_up { draw_fields, draw_labeled, draw_lettered, with_slip, with_spacing }
import ./model { Land }

test "the whole verdict agrees with the model where a country has labels" (seed: u32) {
  var rng = random.new(seed)
  (land, texts) = draw_labeled(edit rng)
  country = Country.compile(land.description())
  for typed in texts {
    expected = land.verdict(typed)
    expect country.check(typed) == expected
    expect country.check(with_spacing(edit rng, typed.lower_ascii())) == expected
  }
}

test "labels never change a number that passed, or hide a slip that led to one" (seed: u32) {
  var rng = random.new(seed)
  (land, texts) = draw_labeled(edit rng)
  country = Country.compile(land.description())
  bare = Country.compile(Land { ..land, labels: [] }.description())
  for typed in texts.filter(text => not text.has(':')) {
    (before, now) = (bare.check(typed), country.check(typed))
    if before is not :rejected(_) { expect now == before }
    if before is :rejected(rejection)
        and now is :rejected(_)
        and rejection.slips.any(slip => not slip.is_unchecked) {
      expect now == before
    }
  }
}

test "the made-up texts have labels, with each verdict" {
  var rng = random.new(1), kinds = Map<Text, Int>()
  for _ in 0..200 {
    (land, texts) = draw_labeled(edit rng)
    for typed in texts {
      if not land.label_of(typed).is_empty() { kinds.increment("{land.verdict(typed)}".cut('(').0) }
    }
  }

  expect kinds.size == 3 and kinds.all((_, count) => count >= 3)
}

test "a description is refused at the first label that clashes, and only then" (seed: u32) {
  var rng = random.new(seed)
  for _ in 0..20 {
    land = draw_lettered(edit rng)
    description = land.description()
    if land.refused_label() is some(index) {
      // The labels come straight after the `country` line.
      expect Country.compile(description) fails refusal and refusal.line == index + 2
    } else {
      expect Country.compile(description) succeeds
    }
  }
}

test "a number with a slip keeps its start, and a label in front of it is lost" (seed: u32) {
  var rng = random.new(seed)
  for _ in 0..20 {
    land = draw_lettered(edit rng)
    country = Country.compile(land.description()) catch _ { continue }
    bare = Country.compile(Land { ..land, labels: [] }.description())
    for _ in 0..5 {
      typed = with_slip(edit rng, draw_fields(edit rng, land).join(""))
      expect country.check(typed) == bare.check(typed)
      for label in land.labels {
        if bare.check(typed) is :rejected(_) {
          expect country.check("{label} {typed}") is :rejected(_)
        } else {
          expect country.check("{label} {typed}") == bare.check(typed)
        }
      }
    }
  }
}

test "the made-up labels are accepted, refused for themselves, and refused for their ends" {
  var rng = random.new(1), kinds = Map<Text, Int>()
  for _ in 0..1000 {
    land = draw_lettered(edit rng)
    kinds.increment(match land.refused_label() {
      none => "accepted"
      some(at) if Land { ..land, labels: [land.labels[at]] }.refused_label() is none => "end"
      some(_) => "itself"
    })
  }

  expect kinds.size == 3 and kinds.all((_, count) => count >= 50)
}
