// Looks for numbers that rows apply to, in one region of all the well-formed numbers.
//
// A region has some values on each axis. A row is a *band* there if it has all of those values on
// every axis but one. What a band leaves is a region too, so a row that has only bands above it is
// soon settled. For the other rows, the region is split until they're bands, or miss it.

import bitset { BitSet }
import ./axes { Cover, Family, Need, Values }
import ./budget { Budget }

// A row's condition on one axis.
pub data Term { row: Size, axis: Size, families: List<Family> }

// A row that may apply in a region. If it isn't sought there, it only takes numbers from others.
data Entry { row: Size, is_sought: Bool }

// A term that may have only some of a region's values. The flags are about its row.
data LocalTerm {
  term: read Term,
  cover: Cover = Cover {},
  is_band: Bool = false,
  is_sought: Bool = false,
}

// Entries and local terms are in the order of their rows. A cover is out of date if its axis is
// stale.
pub type Region {
  pub readonly values: List<Values>,
  entries: List<Entry>,
  locals: List<LocalTerm>,
  stale: BitSet,
}
  claim every local in @locals { local.term.axis < @values.size }

// Seeks the rows from `first` to `last` among these values.
pub fn Region.new(take values: List<Values>, terms: [Term], first: Size, last: Size) -> Region {
  proved require every term in terms { term.axis < values.size }

  claim result.values.size == old values.size

  var locals = List<LocalTerm>()
  for term in terms {
    if term.row > last { break }
    locals.push(LocalTerm { term })
  }

  var entries = List<Entry>()
  for row in 0..=last { entries.push(Entry { row, is_sought: row >= first }) }
  stale = all_below(values.size)
  Region { values, entries, locals, stale }
}

// Returns the set of the numbers from 0 up to `end`, which is left out.
pub fn all_below(end: Size) -> BitSet { BitSet.new().complement(end) }

// `open` has the rows that no number has been found for yet.
pub fn Region.first_sought(self, open: BitSet) -> Size? {
  (try @entries.first_where(entry => entry.is_sought and open.has(entry.row))).row
}

// Takes each row that it finds a number for out of `open`. Returns the smaller regions where the
// other rows may still have one, with the first to search at the end.
pub fn Region.search(take self, edit open: BitSet, edit budget: Budget) -> List<Region> {
  claim every region in result { region.values.size == old @values.size }

  budget.spend(4 + @entries.size / 8)
  if @first_sought(open) is none { return [] }
  rest = @sift(edit open, edit budget) else return []
  rest.split(edit budget)
}

// Leaves out the rows that miss the region, and the terms that have all of it. A row has a number
// here if all that's left above it are bands, once their values are removed.
fn Region.sift(take self, edit open: BitSet, edit budget: Budget) -> Region? {
  claim if result is some(rest) { rest.values.size == old @values.size }

  var values = take @values, stale = take @stale, narrowed = BitSet.new()
  var entries = List<Entry>(), locals = List<LocalTerm>(), done: Size = 0, is_seeking = false
  budget.spend(@locals.size / 2)
  for entry in @entries {
    start = locals.size
    var is_met = true
    while @locals.get(done) is some(local) and local.term.row == entry.row {
      done += 1
      if not is_met { continue }
      match local.cover_of(edit values[local.term.axis], stale, edit budget) {
        none => is_met = false
        some(cover) => if not cover.is_whole() {
          locals.push(LocalTerm { term: local.term, cover })
        }
      }
    }

    if not is_met {
      locals.truncate(start)
      continue
    }

    is_sure = locals[start..].all(local => local.cover.need is none)
    if is_sure and entries.is_empty() { open.remove(entry.row) }
    is_sought = entry.is_sought and open.has(entry.row)
    if is_sought { is_seeking = true }
    is_band = is_sure and locals.size == start + 1
    if is_band and not is_seeking {
      // It's above every row that's sought, so none of them can have its values.
      term = locals.remove(start).term
      values[term.axis].remove(term.families, edit budget)
      if values[term.axis].is_empty() { return none }
      stale.add(term.axis)
      narrowed.add(term.axis)
      continue
    }

    entries.push(Entry { row: entry.row, is_sought })
    if locals.size == start { break }  // It leaves nothing for the rows below.
    for edit local in locals[start..] { (local.is_band, local.is_sought) = (is_band, is_sought) }
  }

  Region { values, entries, locals, stale: narrowed }.seeking(_ => true)
}

fn LocalTerm.cover_of(self, edit values: Values, stale: BitSet, edit budget: Budget) -> Cover? {
  if stale.has(@term.axis) { values.cover(@term.families, edit budget) } else { @cover }
}

// Seeks just some of its rows, and leaves out those below the last. Returns none if none is left.
fn Region.seeking(take self, is_wanted: fn(Size) -> Bool) -> Region? {
  for edit entry in @entries { entry.is_sought = entry.is_sought and is_wanted(entry.row) }
  last = try @entries.find_last_where(entry => entry.is_sought)
  row = @entries[last].row
  @entries.truncate(last + 1)
  @locals.truncate(@locals.partition_point(local => local.term.row <= row))
  self
}

fn Region.split(take self, edit budget: Budget) -> List<Region> {
  claim every region in result { region.values.size == old @values.size }

  budget.spend(@locals.size / 4)
  for values in @values { budget.spend(values.steps()) }

  // Where only a few of the rows are sought, a narrow range of theirs soon leaves the rest behind.
  if @entries.count(entry => entry.is_sought) < @entries.size / 64
      and @locals.first_where(local => local.is_sought and local.cover.missed >= 14)
        is some(narrow) {
    axis = narrow.term.axis
    return @split_on(axis, Tally {}, local => local.is_sought, edit budget)
  }

  var tallies = List.filled(@values.size, Tally {})
  for at, local in @locals {
    invariant every tally in tallies { tally.has_at_most(at) }

    if not local.is_band { tallies[local.term.axis].add(local.cover) }
  }

  // The axis is one of the first row's, since that row can take numbers from all the others.
  // Otherwise a region that two rows cover could be split for thousands of later ones.
  first = @entries.first() else return [self]
  own = @locals[..@locals.partition_point(local => local.term.row == first.row)]
  lead = own.max_by(local => tallies[local.term.axis].rank()) else return [self]
  axis = lead.term.axis
  @split_on(axis, tallies[axis], local => not local.is_band, edit budget)
}

// Splits it by the kind that the tally needs, or else among the edges of the terms that count.
fn Region.split_on(
  take self,
  axis: Size,
  tally: Tally,
  counts: fn(LocalTerm) -> Bool,
  edit budget: Budget,
) -> List<Region> {
  proved require axis < @values.size

  claim every region in result { region.values.size == old @values.size }

  var untouched = copy @values[axis], naming = BitSet.new(), edges = List<Size>()
  for local in @locals {
    if local.term.axis != axis { continue }
    naming.add(local.term.row)
    untouched.remove(local.term.families, edit budget)
    if counts(local) { @values[axis].add_edges(local.term.families, edit edges) }
  }

  budget.spend(edges.size)
  halves = if tally.need is some(need) and (tally.agrees() or edges.is_empty()) {
    @values[axis].split_by_kind(need, edit budget)
  } else {
    // The half with more of the sought rows goes first, since one gap there may settle them all.
    sought = @locals.filter(local => local.is_sought and local.term.axis == axis)
    @values[axis].split_among(edges, edit budget)
      .sorted_by(half => sought.count(local => half.may_meet(local.term.families)))
  }

  // No number is easier to reach than one whose value no term has. So a row that has the whole
  // axis need only be sought at those values.
  var regions = List<Region>(), rest: Region? = none
  @stale.add(axis)
  if untouched.is_empty() {
    rest = self
  } else {
    if @seeking(row => not naming.has(row)) is some(others) {
      regions.push(others.with_values(axis, untouched))
    }

    rest = @seeking(row => naming.has(row))
  }

  if rest is some(region) {
    for half in take halves { regions.push(region.with_values(axis, half)) }
  }

  regions
}

fn Region.with_values(take self, axis: Size, take values: Values) -> Region {
  proved require axis < @values.size

  @values[axis] = values
  self
}

// Adds up the covers on one axis. It counts those that need a kind of character in the same place
// as the first that needs one, and those that need one in another place.
data Tally { missed: Size = 0, need: Need? = none, agreeing: Size = 0, others: Size = 0 }

fn Tally.add(edit self, cover: Cover) {
  proved require @has_at_most(1 << 48)

  @missed += cover.missed
  need = cover.need else return
  first = @need else need
  @need = first
  if need.at == first.at { @agreeing += 1 } else { @others += 1 }
}

// Ranges of digits in a field that allows letters are best split by kind at once. If ranges differ
// in their places, that would leave most of them in both halves.
fn Tally.agrees(self) -> Bool { @agreeing > 7 * @others }

// Otherwise the more that its terms miss, the fewer of them a split leaves in both halves.
fn Tally.rank(self) -> (Bool, Size) { (@agrees(), @missed) }

spec fn Tally.has_at_most(self, count: Int) -> Bool {
  @missed <= 255 * count and @agreeing + @others <= count
}
