// Finds the first exception that those above it leave no number to apply to.
//
// The exceptions are the *rows* of a table, numbered from 0 in the order that they apply. Below
// them is one more row, with no conditions, for the usual checks. A row is *settled* once some
// number is known to meet it and none of the rows above.
//
// Two searches take turns. One seeks numbers for all the rows together, so that a large table's
// rows share the work. The other seeks one for a single row, among just that row's values. It
// settles a row that holds the first search up, or finds that row to blame for a puzzle.

import bitset { BitSet }
import ./axes { Axis, Values }
import ./branches { Condition }
import ./budget { Budget }
import ./layout { Layout }
import ./regions { Region, Term, set_up_to }

// `tangled` means that the search gave up.
pub type Doubt = hidden | tangled

// An exception, by its index, or the usual checks, which are for the numbers that meet none.
pub type Target = exception(Size) | usual

pub data Unreached { target: Target, doubt: Doubt }

// Exceptions on a dozen fields can spell out a puzzle that would take years to search. This is the
// limit for a whole description, and takes a few seconds.
const max_steps = 150_000_000

// This many turns would use up the limit, so a turn takes a few milliseconds. That's soon enough to
// notice a row that holds the others up, and long enough to settle many rows between such stops.
const turns_in_limit = 2000

// Trying the other rows at one row's gap is only a guess. It gets enough turns to sift a table of
// thousands of rows a few times, and no more.
const turns_along_axis = 3

// `values` has all the values on each axis, and `turn` is the steps in a turn. `open` has the rows
// that aren't settled yet, above any that's in doubt.
type Search {
  values: [Values],
  terms: [Term],
  usual_row: Size,
  turn: Size,
  open: BitSet,
  budget: Budget,
}
  claim every term in @terms { term.axis < @values.size }
  claim turns_along_axis * @turn <= Size.largest()

// `exceptions` has the conditions of each one.
pub fn first_unreached(
  layout: Layout,
  exceptions: [[Condition]],
  steps: Size = max_steps,
) -> Unreached? {
  proved require every conditions in exceptions {
    every condition in conditions { condition.field < layout.fields.size }
  }

  claim if result is some(Unreached { target: :exception(at), .. }) { at < exceptions.size }

  var by_field = Map<Size, List<(Size, read Condition)>>()
  for row, conditions in exceptions {
    for condition in conditions {
      by_field.get_or_insert(condition.field, []).push((row, condition))
    }
  }

  // Each field that's named gets an axis.
  var values = List<Values>(), terms = List<Term>()
  for field, conditions in by_field {
    axis = Axis.new(layout.field(field), conditions.flat_map(((_, condition)) => condition.ranges))
    for (row, condition) in conditions {
      terms.push(Term { row, axis: values.size, families: axis.families(condition.ranges) })
    }

    values.push(Values.all(Frozen.of(axis)))
  }

  terms.sort_by(term => term.row)
  var search = Search {
    values,
    terms,
    usual_row: exceptions.size,
    turn: steps / turns_in_limit + 1,
    open: set_up_to(exceptions.size + 1),
    budget: Budget { left: steps },
  }

  (row, doubt) = try search.take_turns()
  Unreached { target: if row < exceptions.size { :exception(row) } else { :usual }, doubt }
}

// Returns the first row that may never apply. The search for all the rows has one turn, or as many
// steps as a single row last took if that's more, so that neither search starves the other.
fn Search.take_turns(edit self) -> (Size, Doubt)? {
  var found: (Size, Doubt)? = none, owed: Size = 0
  var together: List<Region> = [Region.new(@values, @terms, 0, @usual_row)]

  // Each pass takes at least one step, so this bound only shows the prover that the loop ends.
  for _ in 0..@budget.left {
    if @budget.left == 0 { break }
    _ = @work_through(edit together, max(@turn, owed))
    first = @open.first_from(0) else return found
    next = together.last() else return (first, :hidden)

    // The first open row is sought alone, and then the one that the other search is busy with.
    owed = 0
    for row in [first, next.first_sought(@open) else first] {
      if not @open.has(row) { continue }

      // A puzzle has to leave half the steps for the rows above it, since their faults come first.
      before = @budget.left
      if @seek_alone(row, if row == first { before } else { before / 2 }) is some(doubt) {
        found = (row, doubt)
        @open.retain_all(set_up_to(row))  // Only a fault above this row could come first now.
      } else {
        owed = max(owed, before - @budget.left)
      }
    }
  }

  first = @open.first_from(0) else return found
  (first, :tangled)
}

// Seeks a number for one open row, among its own values. Returns none if that settles the row.
fn Search.seek_alone(edit self, row: Size, steps: Size) -> Doubt? {
  own = @terms.filter(term => term.row == row)
  var values = copy @values
  for term in own {
    values[term.axis] = Values.of(@values[term.axis].axis, term.families, edit @budget)
  }

  var pending: List<Region> = [Region.new(values, @terms, row, row)]
  gap = @work_through(edit pending, steps, wanted: row)
    else return if pending.is_empty() { :hidden } else { :tangled }

  // A gap that lets one row of a table through often lets many by that differ from it on one axis.
  if @open.first_from(0) is some(first) and first < row {
    for term in own {
      if @budget.left > 0 { @seek_along(gap, term.axis) }
    }
  }

  none
}

// Seeks numbers for all the rows, among a gap's values and any on one axis.
fn Search.seek_along(edit self, take gap: List<Values>, axis: Size) {
  proved require axis < gap.size == @values.size

  gap[axis] = @values[axis]
  var pending: List<Region> = [Region.new(gap, @terms, 0, @usual_row)]
  _ = @work_through(edit pending, turns_along_axis * @turn)
}

// Searches regions until none is left, or it has taken this many steps. If it settles the `wanted`
// row, it stops there, and returns the *gap*: the values of the region that had a number for it.
fn Search.work_through(
  edit self,
  edit pending: List<Region>,
  steps: Size,
  wanted: Size? = none,
) -> List<Values>? {
  proved require every region in pending { region.values.size == @values.size }

  claim every region in pending { region.values.size == @values.size }
  claim if result is some(gap) { gap.size == @values.size }

  floor = max(@budget.left - steps, 0)

  // Each region takes at least one step, so this bound only shows the prover that the loop ends.
  for _ in 0..steps {
    if @budget.left <= floor { break }
    region = pending.pop() else break

    // Searching uses the region up, so its values are copied first if they may be needed.
    gap: List<Values>? = if wanted is none { none } else { region.values }
    pending.append(region.search(edit @open, edit @budget))
    if wanted is some(row) and not @open.has(row) { return gap }
  }

  none
}
