// Why the edits that the search leaves out couldn't have mended the number.

part of slips

// Whether the place is in the number, and its three numbers agree.
spec fn Search.has(self, place: Place) -> Bool { is_place(@scheme, @number, place) }

spec fn is_place(scheme: Scheme, number: [u8], place: Place) -> Bool {
  place.field < scheme.layout.fields.size
    and place.at < scheme.layout.parts(number)[place.field].size
    and place.position == scheme.layout.start(number.size, place.field) + place.at
    and place.position < number.size
}

// The same as `lists_all`, in any order, for the wrong and swapped characters before `end`.
spec fn lists_before(scheme: Scheme, number: [u8], slips: [Slip], end: Int) -> Bool {
  is_once_each(slips) and every slip: Slip {
    slips.has(slip)
      == (slip.kind is :wrong | :swapped and slip.position < end and explains(scheme, number, slip))
  }
}

// The same for missing and extra ones.
spec fn lists_resizings(scheme: Scheme, number: [u8], slips: [Slip], end: Int) -> Bool {
  is_once_each(slips) and every slip: Slip {
    slips.has(slip)
      == (slip.kind is :missing | :extra and slip.position < end and explains(scheme, number, slip))
  }
}

spec fn is_once_each(slips: [Slip]) -> Bool {
  every second in 0..slips.size {
    every first in 0..second { slips[first] != slips[second] }
  }
}

// It's no use to write the same character again, or one that the field doesn't allow.
proof fn no_use(scheme: Scheme, number: [u8], place: Place, c: u8) {
  require scheme.layout.permits_size(number.size),
    scheme.rejects(number),
    is_place(scheme, number, place)

  spec changed = number.with_item_at(place.position, c)

  claim if c == number[place.position]
      or not scheme.layout.fields[place.field].permits(place.at, c) {
    outcome_of(scheme, changed) is :rejected
  }
}

spec fn is_no_better(scheme: Scheme, number: [u8], position: Int, c: u8, best: Outcome) -> Bool {
  require 0 <= position < number.size

  outcome = outcome_of(scheme, number.with_item_at(position, c))
  outcome is :rejected or outcome == best
}

proof fn one_replacement(scheme: Scheme, number: [u8], position: Int, c: u8) {
  require 0 <= position < number.size

  spec outcome = outcome_of(scheme, number.with_item_at(position, c))

  claim outcome_of(scheme, edited(number, position, [c])) == outcome
  claim if outcome is :valid { best_outcome(scheme, number, position) is :valid }
  claim if outcome is :unchecked { best_outcome(scheme, number, position) is not :rejected }
}

// So it's enough to try the field's own characters.
proof fn none_is_better(scheme: Scheme, number: [u8], place: Place, best: Outcome) {
  require scheme.layout.permits_size(number.size),
    scheme.rejects(number),
    is_place(scheme, number, place)
  require best is not :valid
  require every c in scheme.layout.fields[place.field].characters() {
    is_no_better(scheme, number, place.position, c, best)
  }

  claim best_outcome(scheme, number, place.position) is :rejected
    or best_outcome(scheme, number, place.position) == best

  prove every c: u8 { is_no_better(scheme, number, place.position, c, best) } by {
    no_use(scheme, number, place, c)
  }
}

// An edit that leaves a misfit where it is leaves the number rejected.
proof fn out_of_reach(scheme: Scheme, number: [u8], position: Size, misfit: Int) {
  require scheme.layout.permits_size(number.size), scheme.layout.is_misfit(number, misfit)
  require position < number.size, not 0 <= misfit - position <= 1

  claim every slip: Slip {
    slip.kind is :missing | :extra
      or slip.position != position
      or not explains(scheme, number, slip)
  }

  prove every c: u8 { scheme.rejects(number.with_item_at(position, c)) } by {
    layout.misfit_spoils(scheme.layout, number.with_item_at(position, c), misfit)
  }

  if position + 1 < number.size {
    layout.misfit_spoils(scheme.layout, swapped(number, position), misfit)
  }
}

spec fn inserts_no_better(
  scheme: Scheme,
  number: [u8],
  position: Int,
  c: u8,
  best: Outcome,
) -> Bool {
  require 0 <= position <= number.size

  not is_insertion(scheme, number, position, c, :valid)
    and (best is :unchecked or not is_insertion(scheme, number, position, c, :unchecked))
}

// It's no use to put in anything but a digit or a capital letter.
proof fn no_use_inserting(scheme: Scheme, number: [u8], position: Int, c: u8) {
  require 0 <= position <= number.size

  spec longer = number[..position] + [c] + number[position..]

  claim every_character.bytes.has(c) or outcome_of(scheme, longer) is :rejected

  if scheme.layout.is_well_formed(longer) { layout.only_plain(scheme.layout, longer, position) }
}

pub proof fn undoing_explains(scheme: Scheme, right: [u8], position: Size, c: u8) {
  require position < right.size

  spec typed = right.with_item_at(position, c)

  spec is_likely = has_lookalike(scheme, typed, position, :valid)

  claim if scheme.is_valid(right) {
    explains(scheme, typed, Slip { kind: :wrong, position, is_unchecked: false, is_likely })
  }

  one_replacement(scheme, typed, position, right[position])
}

pub proof fn putting_back_explains(scheme: Scheme, right: [u8], position: Size) {
  require position < right.size <= 101, not is_after(right, position, right[position])

  spec typed = right.without(position)
  spec is_likely =
    position < typed.size and is_insertion(scheme, typed, position, typed[position], :valid)

  claim if scheme.is_valid(right) {
    explains(scheme, typed, Slip { kind: :missing, position, is_unchecked: false, is_likely })
  }

  prove if scheme.is_valid(right) {
    is_insertion(scheme, typed, position, right[position], :valid)
  }
}

pub proof fn taking_out_explains(scheme: Scheme, typed: [u8], position: Size) {
  require position < typed.size <= 100, not is_after(typed, position, typed[position])

  spec is_likely = position + 1 < typed.size and typed[position + 1] == typed[position]

  claim if scheme.is_valid(typed.without(position)) {
    explains(scheme, typed, Slip { kind: :extra, position, is_unchecked: false, is_likely })
  }
}

pub proof fn same_slips(one: Scheme, other: Scheme, number: [u8], mine: [Slip], theirs: [Slip]) {
  require one.judges_as(other), lists_all(one, number, mine), lists_all(other, number, theirs)

  claim are_among(mine, theirs)

  prove every slip in mine {
    theirs.has(Slip { ..slip, is_likely: true }) or theirs.has(Slip { ..slip, is_likely: false })
  } by {
    explains_both(one, other, number, slip)
  }
}

proof fn explains_both(one: Scheme, other: Scheme, number: [u8], slip: Slip) {
  require one.judges_as(other), explains(one, number, slip)

  claim explains(other, number, Slip { ..slip, is_likely: true })
    or explains(other, number, Slip { ..slip, is_likely: false })

  at = slip.position
  match slip.kind {
    :wrong => {
      prove every c: u8 {
        outcome_of(one, number.with_item_at(at, c)) == outcome_of(other, number.with_item_at(at, c))
      } by {
        same_outcome(one, other, number.with_item_at(at, c))
      }
    }
    :swapped => same_outcome(one, other, swapped(number, at))
    :missing => {
      // Each character that can be put in does as well in one country as in the other.
      prove every c: u8 {
        is_insertion(one, number, at, c, :valid) == is_insertion(other, number, at, c, :valid)
          and is_insertion(one, number, at, c, :unchecked)
            == is_insertion(other, number, at, c, :unchecked)
      }
    }
    :extra => same_outcome(one, other, number.without(at))
  }
}

proof fn same_outcome(one: Scheme, other: Scheme, number: [u8]) {
  require one.judges_as(other)

  claim outcome_of(one, number) == outcome_of(other, number)
}
