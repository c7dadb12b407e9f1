// Finds where one slip of the pen would explain why a number was rejected.

part proofs/slips

import ./edits { edited }
import ./layout
import ./scheme { Scheme }
import ./shortcut { Shortcut }

pub type SlipKind =
  // Another character at this position would mend the number.
  | wrong
  // Swapping the character at this position with the next would mend it.
  | swapped
  // Putting in a character just before this position would mend it. The position may be the
  // end of the typed text, which has no offset.
  | missing
  // Taking out the character at this position would mend it.
  | extra

// If `is_unchecked`, the mended number is only from a branch with no known check, so no arithmetic
// points to this slip. `is_likely` says that people often slip in this way, and is only a hint.
pub data Slip { kind: SlipKind, position: Size, is_unchecked: Bool, is_likely: Bool }

// A missing or an extra character moves all those after it, so each try judges the whole number.
// They're sought only in numbers of up to this length.
const longest_to_resize = 100

// No field allows any others.
const every_character = "0123456789ABCDEFGHIJKLMNOPQRSTUVWXYZ"

// What would become of a number after an edit.
type Outcome = rejected | unchecked | valid

// A character's position in the number, which field it's in, and its position there.
data Place { position: Size, field: Size, at: Size }

type Search { scheme: read Scheme, number: [u8], shortcut: Shortcut? }
  claim @scheme.layout.permits_size(@number.size) and @scheme.rejects(@number)
  claim if @shortcut is some(quick) { identical(quick.scheme, @scheme) and quick.number == @number }

// Returns the slips of a number that was rejected, with those to look at first at the front.
pub fn find(scheme: Scheme, number: [u8]) -> List<Slip> {
  proved require scheme.rejects(number)

  claim lists_all(scheme, number, result)

  var slips = wrong_or_swapped(scheme, number)
  if number.size <= longest_to_resize { slips.append(missing_or_extra(scheme, number)) }
  slips.sort_by(slip => (slip.is_unchecked, not slip.is_likely, slip.position, Int(slip.kind)))
  slips
}

fn wrong_or_swapped(scheme: Scheme, number: [u8]) -> List<Slip> {
  proved require scheme.rejects(number)

  claim lists_before(scheme, number, result, number.size)

  // Neither changes a number's length.
  parts = scheme.layout.split(number) else return []
  first_misfit = scheme.layout.misfits(parts).first()
  search = Search {
    scheme,
    number,
    shortcut: if first_misfit is none { Shortcut.new(scheme, parts) } else { none },
  }

  proof layout.tiles(scheme.layout, number)
  var slips = List<Slip>(), position: Size = 0
  for field, part in parts {
    invariant position == scheme.layout.start(number.size, field)
    invariant lists_before(scheme, number, slips, position)

    for at, typed in part {
      invariant position == scheme.layout.start(number.size, field) + at

      place = Place { position, field, at }
      position += 1

      // If a character doesn't belong, only an edit that reaches it can help.
      if first_misfit is some(misfit) and not 0 <= misfit - place.position <= 1 {
        proof out_of_reach(scheme, number, place.position, misfit)
        continue
      }

      search.note_slips(edit slips, place, typed)
    }
  }

  slips
}

// Adds the slips that begin at one place.
fn Search.note_slips(self, edit slips: List<Slip>, place: Place, typed: u8) {
  proved require @has(place) and typed == @number[place.position]
  proved require lists_before(@scheme, @number, slips, place.position)

  claim lists_before(@scheme, @number, slips, place.position + 1)

  best = @best_replacement(place, typed)
  is_likely = best is not :rejected and @is_reached_by_lookalike(place, typed, best)
  note(edit slips, :wrong, place.position, best, is_likely)
  if @number.get(place.position + 1) is some(next) and next != typed {
    prove edited(@number, place.position, [next, typed]) == swapped(@number, place.position)
    note(edit slips, :swapped, place.position, @outcome(place, [next, typed]), true)
  } else {
    prove place.position + 1 == @number.size or swapped(@number, place.position) == @number
  }
}

fn note(edit slips: List<Slip>, kind: SlipKind, position: Size, outcome: Outcome, is_likely: Bool) {
  if outcome is :rejected { return }
  slips.push(Slip { kind, position, is_unchecked: outcome is :unchecked, is_likely })
}

fn Search.best_replacement(self, place: Place, typed: u8) -> Outcome {
  proved require @has(place) and typed == @number[place.position]

  claim result == best_outcome(@scheme, @number, place.position)

  var best = Outcome.rejected
  field = @scheme.layout.field(place.field)
  characters = field.characters()
  for index, other in characters {
    // Some character does at least as well as `best`.
    invariant best is :rejected
      or (best is :unchecked and best_outcome(@scheme, @number, place.position) is not :rejected)

    // None so far does better.
    invariant every c in characters[..index] {
      is_no_better(@scheme, @number, place.position, c, best)
    }

    proof no_use(@scheme, @number, place, other)
    if other == typed or not field.allows(place.at, other) { continue }

    proof one_replacement(@scheme, @number, place.position, other)
    match @outcome(place, [other]) {
      :valid => return :valid
      :unchecked => best = :unchecked
      :rejected => {}
    }
  }

  proof none_is_better(@scheme, @number, place, best)
  best
}

fn Search.is_reached_by_lookalike(self, place: Place, typed: u8, best: Outcome) -> Bool {
  proved require @has(place) and typed == @number[place.position] and best is not :rejected

  claim result == has_lookalike(@scheme, @number, place.position, best)

  field = @scheme.layout.field(place.field)
  for other in @scheme.lookalikes.like(typed) {
    if other == typed or not field.allows(place.at, other) { continue }
    if @outcome(place, [other]) == best { return true }
  }

  false
}

// Judges the number with `written` in place of as many characters.
fn Search.outcome(self, place: Place, written: [u8]) -> Outcome {
  proved require @has(place) and place.position + written.size <= @number.size

  claim result == outcome_of(@scheme, edited(@number, place.position, written))

  if @shortcut is some(quick) and quick.would_pass(place.field, place.at, written) is some(passes) {
    return if passes { :valid } else { :rejected }
  }

  before = @number.first_items(place.position)
  after = @number.slice(place.position + written.size, @number.size) else {
    panic("an edit stays inside the number")
  }

  judge(@scheme, concat([before, written, after]))
}

fn missing_or_extra(scheme: Scheme, number: [u8]) -> List<Slip> {
  proved require number.size <= longest_to_resize

  claim lists_resizings(scheme, number, result, number.size + 1)

  var slips = List<Slip>()
  for position in 0..number.size + 1 { note_resizings(edit slips, scheme, number, position) }

  slips
}

// Adds any missing character before one position, and any extra one at it.
fn note_resizings(edit slips: List<Slip>, scheme: Scheme, number: [u8], position: Size) {
  proved require position <= number.size <= longest_to_resize
  proved require lists_resizings(scheme, number, slips, position)

  claim lists_resizings(scheme, number, slips, position + 1)

  (before, rest) = (number[..position], number[position..])
  best = best_insertion(scheme, number, position)

  // A run that's one too short or too long is reported only at its start.
  if rest.first() is some(typed) and before.last() != typed {
    is_run_short = judge(scheme, concat([before, [typed], rest])) == best
    note(edit slips, :missing, position, best, is_run_short)

    without = judge(scheme, concat([before, rest[1..]]))
    note(edit slips, :extra, position, without, rest.get(1) == typed)
  } else {
    note(edit slips, :missing, position, best, false)
  }
}

fn best_insertion(scheme: Scheme, number: [u8], position: Size) -> Outcome {
  proved require position <= number.size <= longest_to_resize

  claim result == best_inserted(scheme, number, position)

  if not scheme.layout.allows_size(number.size + 1) { return :rejected }

  (before, rest) = (number[..position], number[position..])
  var best = Outcome.rejected
  for index, c in every_character.bytes {
    // Some character does as well as `best`.
    invariant best is :rejected
      or (best is :unchecked
        and any other: u8 { is_insertion(scheme, number, position, other, :unchecked) })

    // None so far does better.
    invariant every other in every_character.bytes[..index] {
      inserts_no_better(scheme, number, position, other, best)
    }

    if before.last() == c { continue }
    outcome = judge(scheme, concat([before, [c], rest]))
    prove is_insertion(scheme, number, position, c, outcome)
    match outcome {
      :valid => return :valid
      :unchecked => best = :unchecked
      :rejected => {}
    }
  }

  prove every c: u8 { inserts_no_better(scheme, number, position, c, best) } by {
    no_use_inserting(scheme, number, position, c)
  }

  best
}

fn judge(scheme: Scheme, number: [u8]) -> Outcome {
  claim result == outcome_of(scheme, number)

  match scheme.judge(number) {
    :faulty(_) => :rejected
    :unchecked(_) => :unchecked
    :valid(_) => :valid
  }
}

// Whether these are all the slips that would explain the number's rejection, and no others, each
// once and in order.
pub spec fn lists_all(scheme: Scheme, number: [u8], slips: [Slip]) -> Bool {
  is_in_order(slips) and every slip: Slip { slips.has(slip) == explains(scheme, number, slip) }
}

// Whether each slip is among the others with the same mark, likely or not.
pub spec fn are_among(slips: [Slip], others: [Slip]) -> Bool {
  every slip in slips {
    others.has(Slip { ..slip, is_likely: true }) or others.has(Slip { ..slip, is_likely: false })
  }
}

// Whether undoing the slip gives a number that isn't rejected, and it's marked and called likely
// as that deserves. Only a change that does as well as the mark promises can make it likely.
pub spec fn explains(scheme: Scheme, number: [u8], slip: Slip) -> Bool {
  promised: Outcome = if slip.is_unchecked { :unchecked } else { :valid }
  at = slip.position
  match slip.kind {
    :wrong => at < number.size
      and best_outcome(scheme, number, at) == promised
      and slip.is_likely == has_lookalike(scheme, number, at, promised)
    :swapped => at + 1 < number.size
      and outcome_of(scheme, swapped(number, at)) == promised
      and slip.is_likely
    :missing => at <= number.size <= 100
      and best_inserted(scheme, number, at) == promised
      and slip.is_likely
        == (at < number.size and is_insertion(scheme, number, at, number[at], promised))
    :extra => at < number.size <= 100
      and not is_after(number, at, number[at])
      and outcome_of(scheme, number.without(at)) == promised
      and slip.is_likely == (at + 1 < number.size and number[at + 1] == number[at])
  }
}

// Whether a character that's alike to the one at this position has this outcome in its place.
spec fn has_lookalike(scheme: Scheme, number: [u8], position: Int, outcome: Outcome) -> Bool {
  require 0 <= position < number.size

  any c in scheme.lookalikes.like(number[position]) {
    outcome_of(scheme, number.with_item_at(position, c)) == outcome
  }
}

// The best that any character at all can do at this position.
spec fn best_outcome(scheme: Scheme, number: [u8], position: Int) -> Outcome {
  require 0 <= position < number.size

  if any c: u8 {
    outcome_of(scheme, number.with_item_at(position, c)) is :valid
  } {
    return :valid
  }

  if any c: u8 {
    outcome_of(scheme, number.with_item_at(position, c)) is :unchecked
  } {
    return :unchecked
  }

  :rejected
}

// The best that any character at all can do when it's put in before this position.
spec fn best_inserted(scheme: Scheme, number: [u8], position: Int) -> Outcome {
  require 0 <= position <= number.size

  if any c: u8 { is_insertion(scheme, number, position, c, :valid) } { return :valid }
  if any c: u8 { is_insertion(scheme, number, position, c, :unchecked) } { return :unchecked }
  :rejected
}

// Whether putting in `c` counts at this position, and has this outcome.
spec fn is_insertion(scheme: Scheme, number: [u8], position: Int, c: u8, outcome: Outcome) -> Bool {
  require 0 <= position <= number.size

  not is_after(number, position, c)
    and outcome_of(scheme, number[..position] + [c] + number[position..]) == outcome
}

// Whether `c` is the character just before this position.
spec fn is_after(number: [u8], position: Int, c: u8) -> Bool {
  0 < position <= number.size and number[position - 1] == c
}

spec fn outcome_of(scheme: Scheme, number: [u8]) -> Outcome {
  opaque

  if scheme.is_valid(number) {
    :valid
  } else if scheme.is_unchecked(number) {
    :unchecked
  } else {
    :rejected
  }
}

spec fn swapped(number: [u8], position: Int) -> [u8] {
  require 0 <= position < number.size - 1

  number.with_item_at(position, number[position + 1]).with_item_at(position + 1, number[position])
}

spec fn is_in_order(slips: [Slip]) -> Bool {
  every at in 1..slips.size { comes_before(slips[at - 1], slips[at]) }
}

// No slip comes before itself, so a list that's in order has none twice.
spec fn comes_before(first: Slip, second: Slip) -> Bool {
  if first.is_unchecked != second.is_unchecked { return second.is_unchecked }
  if first.is_likely != second.is_likely { return first.is_likely }
  if first.position != second.position { return first.position < second.position }
  match first.kind {
    :wrong => second.kind is :swapped | :missing | :extra
    :swapped => second.kind is :missing | :extra
    :missing => second.kind is :extra
    :extra => false
  }
}
