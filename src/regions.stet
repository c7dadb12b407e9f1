// Looks for numbers that rows apply to, in one region of all the well-formed numbers.
//
// A region has some values on each axis. A row is a *band* there if it has all of those values on
// every axis but one. What a band leaves is a region too, so a row that has only bands above it is
// soon settled. For the other rows, the region is split until they're bands, or miss it.

part sifting

import bitset { BitSet }
import ./axes { Cover, Family, Need, Values }
import ./budget { Budget }

// A row's condition on one axis.
pub data Term { row: Size, axis: Size, families: List<Family> }

// A row that may apply in a region. If it isn't sought there, it only takes numbers from others.
data Entry { row: Size, is_sought: Bool }

// A term that may have only some of a region's values. The flags are about its row.
data LocalTerm {
  term: read Term,
  cover: Cover = Cover {},
  is_band: Bool = false,
  is_sought: Bool = false,
}

// Entries and local terms are in the order of their rows. A cover is out of date if its axis is
// stale.
pub type Region {
  pub readonly values: List<Values>,
  entries: List<Entry>,
  locals: List<LocalTerm>,
  stale: BitSet,
}
  claim every local in @locals { local.term.axis < @values.size }

// What the work on a region costs, apart from the work on its values, which pay for their own.
const steps_per_region = 4
const entries_per_step = 8
const terms_sifted_per_step = 2

// Seeks the rows from `first` to `last` among these values.
pub fn Region.new(take values: List<Values>, terms: [Term], first: Size, last: Size) -> Region {
  proved require every term in terms { term.axis < values.size }

  claim result.values.size == old values.size

  var locals = List<LocalTerm>()
  for term in terms {
    if term.row > last { break }
    locals.push(LocalTerm { term })
  }

  var entries = List<Entry>()
  for row in 0..=last { entries.push(Entry { row, is_sought: row >= first }) }
  stale = all_below(values.size)
  Region { values, entries, locals, stale }
}

// Returns the set of the numbers from 0 up to `end`, which is left out.
pub fn all_below(end: Size) -> BitSet { BitSet.new().complement(end) }

// `open` has the rows that aren't settled yet.
pub fn Region.first_sought(self, open: BitSet) -> Size? {
  (try @entries.first_where(entry => entry.is_sought and open.has(entry.row))).row
}

// Takes each row that it finds a number for out of `open`. Returns the smaller regions where the
// other rows may still have one, with the first to search at the end.
pub fn Region.search(take self, edit open: BitSet, edit budget: Budget) -> List<Region> {
  claim every region in result { region.values.size == old @values.size }

  budget.spend(steps_per_region + @entries.size / entries_per_step)
  if @first_sought(open) is none { return [] }
  rest = @sift(edit open, edit budget) else return []
  rest.split(edit budget)
}

// Seeks just some of its rows. Returns none if none of them was sought here.
fn Region.seeking(take self, is_wanted: fn(Size) -> Bool) -> Region? {
  for edit entry in @entries { entry.is_sought = entry.is_sought and is_wanted(entry.row) }
  @trimmed()
}

// Leaves out the rows below the last that's sought, since they can't take its numbers. Returns none
// if no row is sought.
fn Region.trimmed(take self) -> Region? {
  last = try @entries.find_last_where(entry => entry.is_sought)
  row = @entries[last].row
  @entries.truncate(last + 1)
  @locals.truncate(@locals.partition_point(local => local.term.row <= row))
  self
}

fn Region.split(take self, edit budget: Budget) -> List<Region> {
  claim every region in result { region.values.size == old @values.size }

  budget.spend(@locals.size / 4)
  for values in @values { budget.spend(values.steps()) }

  // Where only a few of the rows are sought, a narrow range of theirs soon leaves the rest behind.
  if @entries.count(entry => entry.is_sought) < @entries.size / 64
      and @locals.first_where(local => local.is_sought and local.cover.missed >= 14)
        is some(narrow) {
    axis = narrow.term.axis
    return @split_on(axis, Tally {}, local => local.is_sought, edit budget)
  }

  var tallies = List.filled(@values.size, Tally {})
  for at, local in @locals {
    invariant every tally in tallies { tally.has_at_most(at) }

    if not local.is_band { tallies[local.term.axis].add(local.cover) }
  }

  // The axis is one of the first row's, since that row can take numbers from all the others.
  // Otherwise a region that two rows cover could be split for thousands of later ones.
  first = @entries.first() else return [self]
  own = @locals[..@locals.partition_point(local => local.term.row == first.row)]
  lead = own.max_by(local => tallies[local.term.axis].rank()) else return [self]
  axis = lead.term.axis
  @split_on(axis, tallies[axis], local => not local.is_band, edit budget)
}

// Splits it by the kind that the tally needs, or else among the edges of the terms that count.
fn Region.split_on(
  take self,
  axis: Size,
  tally: Tally,
  counts: fn(LocalTerm) -> Bool,
  edit budget: Budget,
) -> List<Region> {
  proved require axis < @values.size

  claim every region in result { region.values.size == old @values.size }

  var untouched = copy @values[axis], naming = BitSet.new(), edges = List<Size>()
  for local in @locals {
    if local.term.axis != axis { continue }
    naming.add(local.term.row)
    untouched.remove(local.term.families, edit budget)
    if counts(local) { @values[axis].add_edges(local.term.families, edit edges) }
  }

  budget.spend(edges.size)
  halves = if tally.need is some(need) and (tally.agrees() or edges.is_empty()) {
    @values[axis].split_by_kind(need, edit budget)
  } else {
    // The half with more of the sought rows goes first, since one gap there may settle them all.
    sought = @locals.filter(local => local.is_sought and local.term.axis == axis)
    @values[axis].split_among(edges, edit budget)
      .sorted_by(half => sought.count(local => half.may_meet(local.term.families)))
  }

  // No number is easier to reach than one whose value no term has. So a row that has the whole
  // axis need only be sought at those values.
  var regions = List<Region>(), rest: Region? = none
  @stale.add(axis)
  if untouched.is_empty() {
    rest = self
  } else {
    if @seeking(row => not naming.has(row)) is some(others) {
      regions.push(others.with_values(axis, untouched))
    }

    rest = @seeking(row => naming.has(row))
  }

  if rest is some(region) {
    for half in take halves { regions.push(region.with_values(axis, half)) }
  }

  regions
}

fn Region.with_values(take self, axis: Size, take values: Values) -> Region {
  proved require axis < @values.size

  @values[axis] = values
  self
}

// Adds up the covers on one axis. It counts those that need a kind of character in the same place
// as the first that needs one, and those that need one in another place.
data Tally { missed: Size = 0, need: Need? = none, agreeing: Size = 0, others: Size = 0 }

fn Tally.add(edit self, cover: Cover) {
  proved require @has_at_most(1 << 48)

  @missed += cover.missed
  need = cover.need else return
  first = @need else need
  @need = first
  if need.at == first.at { @agreeing += 1 } else { @others += 1 }
}

// Ranges of digits in a field that allows letters are best split by kind at once. If ranges differ
// in their places, that would leave most of them in both halves.
fn Tally.agrees(self) -> Bool { @agreeing > 7 * @others }

// Otherwise the more that its terms miss, the fewer of them a split leaves in both halves.
fn Tally.rank(self) -> (Bool, Size) { (@agrees(), @missed) }

spec fn Tally.has_at_most(self, count: Int) -> Bool {
  @missed <= 255 * count and @agreeing + @others <= count
}
