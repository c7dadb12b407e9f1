// Why letters that fit no number's first places, even with a slip, begin no typed number.

part of clashes

spec fn permits_letters(layout: Layout, spare: Int, start: Int, letters: [u8]) -> Bool {
  every at in 0..letters.size { layout.permits_at(spare, start + at, letters[at]) }
}

// Whether the letters fit up to some place, and after a slip there.
spec fn is_near(layout: Layout, spare: Int, letters: [u8]) -> Bool {
  permits_letters(layout, spare, 0, letters)
    or any at in 0..letters.size { is_near_at(layout, spare, letters, at) }
}

spec fn is_near_at(layout: Layout, spare: Int, letters: [u8], at: Int) -> Bool {
  require 0 <= at < letters.size

  permits_letters(layout, spare, 0, letters[..at])
    and (permits_letters(layout, spare, at + 1, letters[at + 1..])
      or permits_letters(layout, spare, at, letters[at + 1..])
      or permits_letters(layout, spare, at + 1, letters[at..])
      or (at + 1 < letters.size
        and permits_letters(layout, spare, at, [letters[at + 1], letters[at]])
        and permits_letters(layout, spare, at + 2, letters[at + 2..])))
}

proof fn none_is_near(layout: Layout, letters: [u8]) {
  require every spare in 0..min(layout.stretch, letters.size + 1) + 1 {
    not is_near(layout, spare, letters)
  }

  claim not clashes(layout, letters)

  prove every meant: List<u8> {
    every typed: List<u8> { not shows_clash(layout, letters, typed, meant) }
  } by {
    if shows_clash(layout, letters, typed, meant) { some_is_near(layout, letters, typed, meant) }
  }
}

proof fn some_is_near(layout: Layout, letters: [u8], typed: [u8], meant: [u8]) {
  spec spare = min(meant.size - layout.shortest, letters.size + 1)

  require shows_clash(layout, letters, typed, meant)

  claim is_near(layout, spare, letters)

  prove every at in 0..min(meant.size, letters.size + 1) {
    layout.permits_at(spare, at, meant[at])
  } by {
    permits_its_own(layout, meant, spare, at)
  }

  prove every at in 0..=meant.size {
    if edits.has_slip_at(meant, typed, at) {
      if at < letters.size {
        is_near_at(layout, spare, letters, at)
      } else {
        permits_letters(layout, spare, 0, letters)
      }
    }
  }
}
