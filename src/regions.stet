// Looks for numbers that rows apply to, in one region of all the well-formed numbers.
//
// A region has some values on each axis. A row is a *band* there if it has all of those values on
// every axis but one. What a band leaves is a region too, so a row that has only bands above it is
// soon settled. For the other rows, the region is split until they're bands, or miss it.

part sifting, splitting

import bitset { BitSet }
import ./axes { Cover, Family, Need, Values }
import ./budget { Budget }

// A row's condition on one axis.
pub data Term { row: Size, axis: Size, families: List<Family> }

// A row that may apply in a region. If it isn't sought there, it only takes numbers from others.
data Entry { row: Size, is_sought: Bool }

// A term that may have only some of a region's values. The flags are about its row.
data LocalTerm {
  term: read Term,
  cover: Cover = Cover {},
  is_band: Bool = false,
  is_sought: Bool = false,
}

// Entries and local terms are in the order of their rows. A cover is out of date if its axis is
// stale.
pub type Region {
  pub readonly values: List<Values>,
  entries: List<Entry>,
  locals: List<LocalTerm>,
  stale: BitSet,
}
  claim every local in @locals { local.term.axis < @values.size }

// What the work on a region costs, apart from the work on its values, which pay for their own.
const steps_per_region = 4
const entries_per_step = 8
const terms_sifted_per_step = 2
const terms_tallied_per_step = 4

// Seeks the rows from `first` to `last` among these values.
pub fn Region.new(take values: List<Values>, terms: [Term], first: Size, last: Size) -> Region {
  proved require every term in terms { term.axis < values.size }

  claim result.values.size == old values.size

  var locals = List<LocalTerm>()
  for term in terms {
    if term.row > last { break }
    locals.push(LocalTerm { term })
  }

  var entries = List<Entry>()
  for row in 0..=last { entries.push(Entry { row, is_sought: row >= first }) }
  stale = set_up_to(values.size)
  Region { values, entries, locals, stale }
}

// Returns the set of the numbers from 0 up to `end`, which is left out.
pub fn set_up_to(end: Size) -> BitSet { BitSet.new().complement(end) }

// `open` has the rows that aren't settled yet.
pub fn Region.first_sought(self, open: BitSet) -> Size? {
  (try @entries.first_where(entry => entry.is_sought and open.has(entry.row))).row
}

// Takes each row that it finds a number for out of `open`. Returns the smaller regions where the
// other rows may still have one, with the first to search at the end.
pub fn Region.search(take self, edit open: BitSet, edit budget: Budget) -> List<Region> {
  claim every region in result { region.values.size == old @values.size }

  budget.spend(steps_per_region + @entries.size / entries_per_step)
  if @first_sought(open) is none { return [] }
  rest = @sift(edit open, edit budget) else return []
  rest.split(edit budget)
}

// Seeks just some of its rows. Returns none if none of them was sought here.
fn Region.seeking(take self, is_wanted: fn(Size) -> Bool) -> Region? {
  for edit entry in @entries { entry.is_sought = entry.is_sought and is_wanted(entry.row) }
  @trimmed()
}

// Leaves out the rows below the last that's sought, since they can't take its numbers. Returns none
// if no row is sought.
fn Region.trimmed(take self) -> Region? {
  last = try @entries.find_last_where(entry => entry.is_sought)
  row = @entries[last].row
  @entries.truncate(last + 1)
  @locals.truncate(@locals.partition_point(local => local.term.row <= row))
  self
}
