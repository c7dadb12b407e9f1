// Looks for numbers that lines apply to, in one region of all the well-formed numbers.
//
// A region has some values on each axis. A line is a *band* there if it has all of those values on
// every axis but one. What a band leaves is a region too, so a line that has only bands above it is
// soon settled. For the other lines, the region is split until they're bands, or miss it.

import bitset { BitSet }
import ./axes { Cover, Family, Need, Values }
import ./budget { Budget }

// A line's condition on one axis. Here, lines are numbered from 0 in the order that they apply.
pub data Term { line: Size, axis: Size, families: List<Family> }

// A line that may apply in a region. If it isn't sought there, it only takes numbers from others.
data Entry { line: Size, is_sought: Bool }

// A term that may have only some of a region's values. The flags are about its line.
data Part {
  term: read Term,
  cover: Cover = Cover {},
  is_band: Bool = false,
  is_sought: Bool = false,
}

// Entries and parts are in the order of their lines. A cover is out of date if its axis is stale.
pub type Region {
  pub readonly values: List<Values>,
  entries: List<Entry>,
  parts: List<Part>,
  stale: BitSet,
}
  claim every part in @parts { part.term.axis < @values.size }

// Seeks the lines from `first` to `last` among these values.
pub fn Region.new(take values: List<Values>, terms: [Term], first: Size, last: Size) -> Region {
  proved require every term in terms { term.axis < values.size }

  claim result.values.size == old values.size

  var parts = List<Part>()
  for term in terms {
    if term.line > last { break }
    parts.push(Part { term })
  }

  var entries = List<Entry>()
  for line in 0..=last { entries.push(Entry { line, is_sought: line >= first }) }
  stale = BitSet.new().complement(values.size)
  Region { values, entries, parts, stale }
}

// `open` has the lines that no number has been found for yet.
pub fn Region.first_sought(self, open: BitSet) -> Size? {
  (try @entries.first_where(entry => entry.is_sought and open.has(entry.line))).line
}

// Takes each line that it finds a number for out of `open`. Returns the smaller regions where the
// other lines may still have one, with the first to search at the end.
pub fn Region.search(take self, edit open: BitSet, edit budget: Budget) -> List<Region> {
  claim every region in result { region.values.size == old @values.size }

  budget.spend(4 + @entries.size / 8)
  if @first_sought(open) is none { return [] }
  rest = @sift(edit open, edit budget) else return []
  rest.split(edit budget)
}

// Leaves out the lines that miss the region, and the terms that have all of it. A line has a number
// here if all that's left above it are bands, once their values are removed.
fn Region.sift(take self, edit open: BitSet, edit budget: Budget) -> Region? {
  claim if result is some(rest) { rest.values.size == old @values.size }

  var values = take @values, stale = take @stale, narrowed = BitSet.new()
  var entries = List<Entry>(), parts = List<Part>(), done: Size = 0, is_seeking = false
  budget.spend(@parts.size / 2)
  for entry in @entries {
    start = parts.size
    var is_met = true
    while @parts.get(done) is some(part) and part.term.line == entry.line {
      done += 1
      if not is_met { continue }
      match part.cover_of(edit values[part.term.axis], stale, edit budget) {
        none => is_met = false
        some(cover) => if not cover.is_whole() { parts.push(Part { term: part.term, cover }) }
      }
    }

    if not is_met {
      parts.truncate(start)
      continue
    }

    is_sure = parts[start..].all(part => part.cover.need is none)
    if is_sure and entries.is_empty() { open.remove(entry.line) }
    is_sought = entry.is_sought and open.has(entry.line)
    if is_sought { is_seeking = true }
    is_band = is_sure and parts.size == start + 1
    if is_band and not is_seeking {
      // It's above every line that's sought, so none of them can have its values.
      term = parts.remove(start).term
      values[term.axis].remove(term.families, edit budget)
      if values[term.axis].is_empty() { return none }
      stale.add(term.axis)
      narrowed.add(term.axis)
      continue
    }

    entries.push(Entry { line: entry.line, is_sought })
    if parts.size == start { break }  // It leaves nothing for the lines below.
    for edit part in parts[start..] { (part.is_band, part.is_sought) = (is_band, is_sought) }
  }

  Region { values, entries, parts, stale: narrowed }.seeking(_ => true)
}

fn Part.cover_of(self, edit values: Values, stale: BitSet, edit budget: Budget) -> Cover? {
  if stale.has(@term.axis) { values.cover(@term.families, edit budget) } else { @cover }
}

// Seeks just some of its lines, and leaves out those below the last. Returns none if none is left.
fn Region.seeking(take self, is_wanted: fn(Size) -> Bool) -> Region? {
  for edit entry in @entries { entry.is_sought = entry.is_sought and is_wanted(entry.line) }
  last = try @entries.find_last_where(entry => entry.is_sought)
  line = @entries[last].line
  @entries.truncate(last + 1)
  @parts.truncate(@parts.partition_point(part => part.term.line <= line))
  self
}

fn Region.split(take self, edit budget: Budget) -> List<Region> {
  claim every region in result { region.values.size == old @values.size }

  budget.spend(@parts.size / 4)
  for values in @values { budget.spend(values.steps()) }

  // Where only a few of the lines are sought, a narrow range of theirs soon leaves the rest behind.
  if @entries.count(entry => entry.is_sought) < @entries.size / 64
      and @parts.first_where(part => part.is_sought and part.cover.missed >= 14) is some(narrow) {
    axis = narrow.term.axis
    return @split_on(axis, Tally {}, part => part.is_sought, edit budget)
  }

  var tallies = List.filled(@values.size, Tally {})
  for at, part in @parts {
    invariant every tally in tallies { tally.has_at_most(at) }

    if not part.is_band { tallies[part.term.axis].add(part.cover) }
  }

  // The axis is one of the first line's, since that line can take numbers from all the others.
  // Otherwise a region that two lines cover could be split for thousands of later ones.
  first = @entries.first() else return [self]
  own = @parts[..@parts.partition_point(part => part.term.line == first.line)]
  lead = own.max_by(part => tallies[part.term.axis].rank()) else return [self]
  axis = lead.term.axis
  @split_on(axis, tallies[axis], part => not part.is_band, edit budget)
}

// Splits it by the kind that the tally needs, or else among the edges of the parts that count.
fn Region.split_on(
  take self,
  axis: Size,
  tally: Tally,
  counts: fn(Part) -> Bool,
  edit budget: Budget,
) -> List<Region> {
  proved require axis < @values.size

  claim every region in result { region.values.size == old @values.size }

  var untouched = copy @values[axis], naming = BitSet.new(), edges = List<Size>()
  for part in @parts {
    if part.term.axis != axis { continue }
    naming.add(part.term.line)
    untouched.remove(part.term.families, edit budget)
    if counts(part) { @values[axis].add_edges(part.term.families, edit edges) }
  }

  budget.spend(edges.size)
  halves = if tally.need is some(need) and (tally.agrees() or edges.is_empty()) {
    @values[axis].split_by_kind(need, edit budget)
  } else {
    // The half with more of the sought lines goes first, since one gap there may settle them all.
    sought = @parts.filter(part => part.is_sought and part.term.axis == axis)
    @values[axis].split_among(edges, edit budget)
      .sorted_by(half => sought.count(part => half.may_meet(part.term.families)))
  }

  // No number is easier to reach than one whose value no part has. So a line that has the whole
  // axis need only be sought at those values.
  var regions = List<Region>(), rest: Region? = none
  @stale.add(axis)
  if untouched.is_empty() {
    rest = self
  } else {
    if @seeking(line => not naming.has(line)) is some(others) {
      regions.push(others.with_values(axis, untouched))
    }

    rest = @seeking(line => naming.has(line))
  }

  if rest is some(region) {
    for half in take halves { regions.push(region.with_values(axis, half)) }
  }

  regions
}

fn Region.with_values(take self, axis: Size, take values: Values) -> Region {
  proved require axis < @values.size

  @values[axis] = values
  self
}

// Adds up the covers on one axis. It counts those that need a kind of character in the same place
// as the first that needs one, and those that need one in another place.
data Tally { missed: Size = 0, need: Need? = none, agreeing: Size = 0, others: Size = 0 }

fn Tally.add(edit self, cover: Cover) {
  proved require @has_at_most(1 << 48)

  @missed += cover.missed
  need = cover.need else return
  first = @need else need
  @need = first
  if need.at == first.at { @agreeing += 1 } else { @others += 1 }
}

// Ranges of digits in a field that allows letters are best split by kind at once. If ranges differ
// in their places, that would leave most of them in both halves.
fn Tally.agrees(self) -> Bool { @agreeing > 7 * @others }

// Otherwise the more that its terms miss, the fewer of them a split leaves in both halves.
fn Tally.rank(self) -> (Bool, Size) { (@agrees(), @missed) }

spec fn Tally.has_at_most(self, count: Int) -> Bool {
  @missed <= 255 * count and @agreeing + @others <= count
}
