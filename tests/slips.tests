// Tests which slips a rejection lists, which are marked or likely, and their order.

import random
import ../acct { Country, Verdict }
import ./made_up { draw_trial }
import ./model { Land }

test "without its `alike` lines, a country gives the same verdicts, slips and marks" (seed: u32) {
  var rng = random.new(seed)
  trial = draw_trial(edit rng)
  country = Country.compile(trial.land.description())
  bare = Country.compile(Land { ..trial.land, alike: [] }.description())
  for _ in 0..6 {
    number = trial.draw_number(edit rng)
    expect unranked(country.check(number)) == unranked(bare.check(number))
  }
}

// Leaves out which slips are likely, and their order.
fn unranked(take verdict: Verdict) -> Verdict {
  if edit verdict is :rejected(rejection) {
    for edit slip in rejection.slips { slip.is_likely = false }
    rejection.slips.sort_by(slip => (slip.position, Int(slip.kind)))
  }

  verdict
}
