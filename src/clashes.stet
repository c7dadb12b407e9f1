// Finds the labels that a number could be taken for, where no typed text could settle what was
// meant.

part proofs/clashes

import ./edits
import ./layout { Layout, permits_its_own }

// Returns the first label that clashes, or that's another label followed by letters that clash.
pub fn first_unsafe(layout: Layout, labels: [Text]) -> Size? {
  claim if result is some(at) { at < labels.size } else { are_safe(layout, labels) }

  spellings = Set.of(labels.map(label => label.bytes))

  // These save looking up every start of a long label.
  sizes = Set.of(labels.map(label => label.size))
  for at, label in labels {
    invariant every done in 0..at { is_safe(layout, labels, labels[done]) }

    if may_begin(layout, label) { return at }
    for size in 1..label.size {
      invariant every other in labels {
        if 0 < other.size < size and other.bytes.is_prefix_of(label.bytes) {
          not clashes(layout, label.bytes[other.size..])
        }
      }

      is_label = sizes.has(size) and spellings.has(label.bytes[..size])
      if is_label and may_begin(layout, label.bytes[size..]) { return at }
    }
  }

  none
}

// Whether a number with at most one slip may begin with these letters.
fn may_begin(layout: Layout, letters: [u8]) -> Bool {
  claim result or not clashes(layout, letters)

  // The work grows with their number, and the first few usually settle it.
  var size = 4
  while size < letters.size {
    if not fits_some_length(layout, letters[..size]) { return false }
    size *= 2
  }

  fits_some_length(layout, letters)
}

fn fits_some_length(layout: Layout, letters: [u8]) -> Bool {
  claim result or not clashes(layout, letters)

  // Once the field that stretches reaches past the letters, longer numbers all begin alike.
  for spare in 0..min(layout.stretch, letters.size + 1) + 1 {
    if nearly_fits(layout, spare, letters) { return true }
  }

  proof none_is_near(layout, letters)
  false
}

// The same for the numbers that have `spare` more characters than the shortest. If a slip anywhere
// mends the letters, so does one at the first that doesn't fit.
fn nearly_fits(layout: Layout, spare: Size, letters: [u8]) -> Bool {
  claim result or not is_near(layout, spare, letters)

  at = first_misfit(layout, spare, 0, letters) else return true
  allows_letters(layout, spare, at + 1, letters[at + 1..])  // It's wrong.
    or allows_letters(layout, spare, at, letters[at + 1..])  // It's extra.
    or allows_letters(layout, spare, at + 1, letters[at..])  // One is missing before it.
    or (at + 1 < letters.size                                // It's swapped with the next.
      and allows_letters(layout, spare, at, [letters[at + 1], letters[at]])
      and allows_letters(layout, spare, at + 2, letters[at + 2..]))
}

fn allows_letters(layout: Layout, spare: Size, start: Size, letters: [u8]) -> Bool {
  proved require start + letters.size <= Size.largest()

  claim result == permits_letters(layout, spare, start, letters)

  first_misfit(layout, spare, start, letters) is none
}

// Returns the first of the letters that a number can't have, if they're written from `start` on.
fn first_misfit(layout: Layout, spare: Size, start: Size, letters: [u8]) -> Size? {
  proved require start + letters.size <= Size.largest()

  claim if result is some(at) {
    at < letters.size
      and permits_letters(layout, spare, start, letters[..at])
      and not layout.permits_at(spare, start + at, letters[at])
  } else {
    permits_letters(layout, spare, start, letters)
  }

  for at, c in letters {
    if not layout.allows_at(spare, start + at, c) { return at }
  }

  none
}

// Whether no number could be taken for one of these labels, or for the end of one.
pub spec fn are_safe(layout: Layout, labels: [Text]) -> Bool {
  every label in labels { is_safe(layout, labels, label) }
}

spec fn is_safe(layout: Layout, labels: [Text], label: [u8]) -> Bool {
  not clashes(layout, label) and every other in labels {
    if 0 < other.size < label.size and other.bytes.is_prefix_of(label) {
      not clashes(layout, label[other.size..])
    }
  }
}

// Whether a text that begins with these letters could be a number with at most one slip.
spec fn clashes(layout: Layout, letters: [u8]) -> Bool {
  any meant: List<u8> {
    any typed: List<u8> { shows_clash(layout, letters, typed, meant) }
  }
}

spec fn shows_clash(layout: Layout, letters: [u8], typed: [u8], meant: [u8]) -> Bool {
  letters.is_prefix_of(typed)
    and edits.is_within_one_slip(meant, typed)
    and layout.is_well_formed(meant)
}
