// Splits a sifted region on one axis, so that each smaller one has fewer rows that matter.
//
// Where it's split only decides how many steps the search takes. So the thresholds here are rules
// of thumb, but changing one changes which descriptions reach the limit.

part of regions

// Few rows are sought if there are about this many rows for each, or more. Most of the work on such
// a region goes on rows that are settled already, and it pays to get away from them.
const rows_for_each_sought = 64

// A term is narrow if it misses this many sixteenths of the values. A split at its edges then
// leaves it in a small region, which few other rows meet.
const missed_by_narrow = 14

// Needs agree if more than this many are in one place for each that's in another. A split by kind
// helps only those in its own place, and all the rest are searched twice.
const agreeing_for_each_other = 7

// No list in a running program is longer. This shows the prover that a tally can't overflow.
const longest_list = 1 << 48

// What decides where an axis is cut in two.
type Guide =
  // The edges of the sought rows' terms.
  | sought_rows
  // All the terms that aren't bands: the kind of character that they need, or else their edges.
  | tallied(Tally)

fn Region.split(take self, edit budget: Budget) -> List<Region> {
  claim every region in result { region.values.size == old @values.size }

  budget.spend(@locals.size / terms_tallied_per_step)
  for values in @values { budget.spend(values.steps()) }
  if @narrow_axis() is some(axis) { return @split_on(axis, :sought_rows, edit budget) }
  (axis, tally) = @leading_axis() else return [self]
  @split_on(axis, :tallied(tally), edit budget)
}

// If few rows are sought, returns the axis of the first narrow term that they have.
fn Region.narrow_axis(self) -> Size? {
  claim if result is some(axis) { axis < @values.size }

  if @entries.count(entry => entry.is_sought) >= @entries.size / rows_for_each_sought {
    return none
  }

  narrow =
    try @locals.first_where(local => local.is_sought and local.cover.missed >= missed_by_narrow)
  narrow.term.axis
}

// Returns the best of the first row's axes, since that row can take numbers from all the others.
// Otherwise a region that two rows cover could be split for thousands of later ones.
fn Region.leading_axis(self) -> (Size, Tally)? {
  claim if result is some((axis, _)) { axis < @values.size }

  var tallies = List.filled(@values.size, Tally {})
  for at, local in @locals {
    invariant every tally in tallies { tally.has_at_most(at) }

    if not local.is_band { tallies[local.term.axis].add(local.cover) }
  }

  first = try @entries.first()
  own = @locals[..@locals.partition_point(local => local.term.row == first.row)]
  lead = try own.max_by(local => tallies[local.term.axis].rank())
  (lead.term.axis, tallies[lead.term.axis])
}

fn Region.split_on(take self, axis: Size, guide: Guide, edit budget: Budget) -> List<Region> {
  proved require axis < @values.size

  claim every region in result { region.values.size == old @values.size }

  // `naming` has the rows with a term on this axis, and `untouched` the values that none of them
  // has.
  var untouched = copy @values[axis], naming = BitSet.new(), edges = List<Size>()
  for local in @locals {
    if local.term.axis != axis { continue }
    naming.add(local.term.row)
    untouched.remove(local.term.families, edit budget)
    if guide.follows(local) { @values[axis].add_edges(local.term.families, edit edges) }
  }

  halves = @halves(axis, guide, edges, edit budget)

  // No number is easier to reach than one whose value no term has. So a row that has the whole
  // axis need only be sought at those values.
  var regions = List<Region>(), rest: Region? = none
  @stale.add(axis)
  if untouched.is_empty() {
    rest = self
  } else {
    if @seeking(row => not naming.has(row)) is some(others) {
      regions.push(others.with_values(axis, untouched))
    }

    rest = @seeking(row => naming.has(row))
  }

  if rest is some(region) {
    for half in take halves { regions.push(region.with_values(axis, half)) }
  }

  regions
}

// Whether this term's edges are among the places to cut at.
fn Guide.follows(self, local: LocalTerm) -> Bool {
  match self {
    :sought_rows => local.is_sought
    :tallied(_) => not local.is_band
  }
}

// Cuts one axis's values in two. The half to search first is at the end.
fn Region.halves(
  self,
  axis: Size,
  guide: Guide,
  take edges: List<Size>,
  edit budget: Budget,
) -> List<Values> {
  proved require axis < @values.size

  budget.spend(edges.size)
  if guide is :tallied(tally)
      and tally.need is some(need)
      and (tally.agrees() or edges.is_empty()) {
    return @values[axis].split_by_kind(need, edit budget)
  }

  // The half with more of the sought rows goes first, since one gap there may settle them all.
  sought = @locals.filter(local => local.is_sought and local.term.axis == axis)
  @values[axis].split_among(edges, edit budget)
    .sorted_by(half => sought.count(local => half.may_meet(local.term.families)))
}

fn Region.with_values(take self, axis: Size, take values: Values) -> Region {
  proved require axis < @values.size

  @values[axis] = values
  self
}

// Adds up the covers on one axis. It counts those that need a kind of character in the same place
// as the first that needs one, and those that need one in another place.
data Tally { missed: Size = 0, need: Need? = none, agreeing: Size = 0, others: Size = 0 }

fn Tally.add(edit self, cover: Cover) {
  proved require @has_at_most(longest_list)

  @missed += cover.missed
  need = cover.need else return
  first = @need else need
  @need = first
  if need.at == first.at { @agreeing += 1 } else { @others += 1 }
}

// Ranges of digits in a field that allows letters are best split by kind at once. If ranges differ
// in their places, that would leave most of them in both halves.
fn Tally.agrees(self) -> Bool { @agreeing > agreeing_for_each_other * @others }

// Otherwise the more that its terms miss, the fewer of them a split leaves in both halves.
fn Tally.rank(self) -> (Bool, Size) { (@agrees(), @missed) }

// Whether it's no more than this many covers could add up to.
spec fn Tally.has_at_most(self, count: Int) -> Bool {
  @missed <= u8.max_value() * count and @agreeing + @others <= count
}
