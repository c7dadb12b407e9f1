// Finds where one slip of the pen would explain why a number was rejected.

import ./scheme { Scheme }
import ./shortcut { Shortcut }

pub type SlipKind =
  // Another character at this position would mend the number.
  | wrong
  // Swapping the character at this position with the next would mend it.
  | swapped

// If `is_unchecked`, the mended number is only from a branch with no known check, so no arithmetic
// points to this slip.
pub data Slip { kind: SlipKind, position: Size, is_unchecked: Bool }

// What would become of a number after an edit.
type Outcome = rejected | unchecked | valid

// A character's position in the number, which field it's in, and its position there.
data Place { position: Size, field: Size, at: Size }

type Search { scheme: read Scheme, number: [u8], shortcut: Shortcut? }

// Returns the slips in order of position, for a number that was rejected.
pub fn find(scheme: Scheme, number: [u8]) -> List<Slip> {
  // No slip changes a number's length.
  parts = scheme.layout.split(number) else return []
  first_misfit = scheme.layout.misfits(parts).first()
  search = Search {
    scheme,
    number,
    shortcut: if first_misfit is none { Shortcut.new(scheme, parts) } else { none },
  }

  var slips = List<Slip>(), position: Size = 0
  for field, part in parts {
    for at, typed in part {
      place = Place { position, field, at }
      position += 1

      // If a character doesn't belong, only an edit that reaches it can help.
      if first_misfit is some(misfit) and not 0 <= misfit - place.position <= 1 { continue }

      note(edit slips, :wrong, place, search.best_replacement(place, typed))
      if number.get(position) is some(next) and next != typed {
        note(edit slips, :swapped, place, search.outcome(place, [next, typed]))
      }
    }
  }

  slips
}

fn note(edit slips: List<Slip>, kind: SlipKind, place: Place, outcome: Outcome) {
  if outcome is :rejected { return }
  slips.push(Slip { kind, position: place.position, is_unchecked: outcome is :unchecked })
}

fn Search.best_replacement(self, place: Place, typed: u8) -> Outcome {
  var best = Outcome.rejected
  field = @scheme.layout.field(place.field)
  for other in field.characters() {
    if other == typed or not field.allows(place.at, other) { continue }
    match @outcome(place, [other]) {
      :valid => return :valid
      :unchecked => best = :unchecked
      :rejected => {}
    }
  }

  best
}

// Judges the number with `written` in place of as many characters.
fn Search.outcome(self, place: Place, written: [u8]) -> Outcome {
  if @shortcut is some(quick) and quick.would_pass(place.field, place.at, written) is some(passes) {
    return if passes { :valid } else { :rejected }
  }

  before = @number.first_items(place.position)
  after = @number.slice(place.position + written.size, @number.size) else {
    panic("an edit stays inside the number")
  }

  match @scheme.judge(concat([before, written, after])) {
    :faulty(_) => :rejected
    :unchecked(_) => :unchecked
    :valid(_) => :valid
  }
}
