// What users can rely on, beyond the claims on each export in acct.stet. Each of these is proved
// for every country and every text. Its `require` and `claim` lines are the promise, and any lines
// below those are hints for the prover. src/proofs/acct.stet defines the terms that they use.

part of acct

// Two texts that differ only in their spacing get the same verdict, down to its positions.
pub proof fn spacing_is_ignored(country: Country, one: Str, other: Str) {
  require one.char_list().filter(c => not typing.is_spacing(c))
    == other.char_list().filter(c => not typing.is_spacing(c))

  claim if country.check(one) returns first and country.check(other) returns second {
    first == second
  }
}

// Behind a label, a number gets the answer that it gets alone, with its positions moved along.
pub proof fn a_label_only_moves_positions(country: Country, labeled: Str, alone: Str) {
  spec start = labels.start_of(country.scheme, typing.characters(labeled))

  require typing.characters(labeled)[start..] == typing.characters(alone)
  require labels.start_of(country.scheme, typing.characters(alone)) == 0

  claim if country.check(labeled) returns first and country.check(alone) returns second {
    if first is :rejected(mine) {
      mine.is_past(start) and second is :rejected(theirs) and mine.counted_from(start) == theirs
    } else {
      first == second
    }
  }
}

// A number that fits the layout never loses its first characters to a label, and nor does one with
// a single slip. So it can't pass as a shorter number.
pub proof fn no_label_takes_a_number(country: Country, meant: [u8], typed: [u8]) {
  require country.could_mean(typed, meant)

  claim country.number_in(typed) == typed
}

// If a country has no labels, all of any typed text is the number.
pub proof fn nothing_is_taken_without_labels(country: Country, typed: Str) {
  spec whole = typing.characters(typed)

  require country.scheme.labels.is_empty()

  claim country.number_in(whole) == whole
  claim if country.check(typed) returns :valid(account) | :unchecked(account) {
    account.spells(whole)
  }
}

// Behind any of its country's labels, such a number is read whole, and without the label.
pub proof fn just_the_label_is_taken(country: Country, label: Str, meant: [u8], typed: [u8]) {
  require country.could_mean(typed, meant)
  require any own in country.scheme.labels { own == label }

  claim country.number_in(label.bytes + [':'] + typed) == typed
  claim typed.first() == ':' or country.number_in(label.bytes + typed) == typed
}

// If a teller gets one character of a valid number wrong and it's rejected, that position is among
// the slips, and isn't marked as unchecked.
pub proof fn a_wrong_character_is_found(
  country: Country,
  meant: Str,
  typed: Str,
  start: Size,
  position: Size,
  c: u8,
) {
  spec right = country.number_in(typing.characters(meant))

  require country.may_start_at(typing.characters(typed), start)
  require position < right.size
    and typing.characters(typed)[start..] == right.with_item_at(position, c)

  claim if country.check(meant) returns :valid(_)
      and country.check(typed) returns :rejected(rejection) {
    rejection.points_to(:wrong, start + position)
  }

  is_listed(country, right, typed, start, position)
  slips.undoing_explains(country.scheme, right, position, c)
}

// So is a swap of two neighbors, which is always likely.
pub proof fn a_swap_is_found(
  country: Country,
  meant: Str,
  typed: Str,
  start: Size,
  position: Size,
) {
  spec right = country.number_in(typing.characters(meant))

  require country.may_start_at(typing.characters(typed), start)
  require position + 1 < right.size
    and typing.characters(typed)[start..]
      == right[..position] + [right[position + 1], right[position]] + right[position + 2..]

  claim if country.check(meant) returns :valid(_)
      and country.check(typed) returns :rejected(rejection) {
    rejection.slips.has(Slip {
      kind: :swapped,
      position: start + position,
      is_unchecked: false,
      is_likely: true,
    })
  }

  is_listed(country, right, typed, start, position)
  wrong = typing.characters(typed)[start..]
  swap = Slip { kind: :swapped, position, is_unchecked: false, is_likely: true }
  prove if country.scheme.is_valid(right) { slips.explains(country.scheme, wrong, swap) }
}

// So is a character that was dropped, at the start of its run, if at most 100 are left.
pub proof fn a_dropped_character_is_found(
  country: Country,
  meant: Str,
  typed: Str,
  start: Size,
  position: Size,
) {
  spec right = country.number_in(typing.characters(meant))

  require country.may_start_at(typing.characters(typed), start)
  require position < right.size <= 101
    and typing.characters(typed)[start..] == right.without(position)

  claim if country.check(meant) returns :valid(_)
      and country.check(typed) returns :rejected(rejection) {
    rejection.points_to(:missing, start + edits.run_start(right, position))
  }

  is_listed(country, right, typed, start, position)

  // It's the same slip wherever in its run the character was dropped.
  edits.any_of_a_run(right, position)
  slips.putting_back_explains(country.scheme, right, edits.run_start(right, position))
}

// So is any character that was added, at the start of its run, if that makes at most 100.
pub proof fn an_added_character_is_found(
  country: Country,
  meant: Str,
  typed: Str,
  start: Size,
  position: Size,
) {
  require country.may_start_at(typing.characters(typed), start)

  spec wrong = typing.characters(typed)[start..]

  require position < wrong.size <= 100
    and country.number_in(typing.characters(meant)) == wrong.without(position)

  claim if country.check(meant) returns :valid(_)
      and country.check(typed) returns :rejected(rejection) {
    rejection.points_to(:extra, start + edits.run_start(wrong, position))
  }

  is_listed(country, wrong.without(position), typed, start, position)

  // It's the same slip wherever in its run the character was added.
  edits.any_of_a_run(wrong, position)
  slips.taking_out_explains(country.scheme, wrong, edits.run_start(wrong, position))
}

// Two countries that differ only in their lookalikes give the same verdict, with the same fault,
// slips and marks. So all that may differ is which slips are likely, and their order.
pub proof fn lookalikes_only_rank_slips(one: Country, other: Country, typed: [u8]) {
  require one.scheme.judges_as(other.scheme) and one.scheme.groups == other.scheme.groups
  require one.scheme.labels == other.scheme.labels

  claim if one.check(typed) returns first and other.check(typed) returns second {
    if first is :rejected(mine) {
      second is :rejected(theirs)
        and mine.fault == theirs.fault
        and slips.are_among(mine.slips, theirs.slips)
        and slips.are_among(theirs.slips, mine.slips)
    } else {
      first == second
    }
  }

  if typed.utf8() is some(text)
      and one.check(typed) returns :rejected(mine)
      and other.check(typed) returns :rejected(theirs) {
    start = labels.start_of(one.scheme, typing.characters(text))
    number = typing.characters(text)[start..]
    (my_slips, their_slips) = (mine.counted_from(start).slips, theirs.counted_from(start).slips)

    // Neither list has a slip that the other lacks.
    slips.same_slips(one.scheme, other.scheme, number, my_slips, their_slips)
    slips.same_slips(other.scheme, one.scheme, number, their_slips, my_slips)
  }
}
