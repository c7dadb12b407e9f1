// Finds the first exception that those above it leave no number to apply to.
//
// The exceptions are the *rows* of a table, numbered from 0 in the order that they apply. Below
// them is one more row, with no conditions, for the usual checks. A row is *settled* once some
// number is known to meet it and none of the rows above.
//
// Two searches take turns. One seeks numbers for all the rows together, so that a large table's
// rows share the work. The other seeks one for a single row, among just that row's values. It
// settles a row that holds the first search up, or finds that row to blame for a puzzle.

import bitset { BitSet }
import ./axes { Axis, Values }
import ./branches { Condition, Exception }
import ./budget { Budget }
import ./layout { Layout }
import ./regions { Region, Term }

// `tangled` means that the search gave up.
pub type Doubt = hidden | tangled

// An exception, by its index, or the usual checks, which are for the numbers that meet none.
pub type Target = exception(Size) | usual

pub data Unreached { target: Target, doubt: Doubt }

// Exceptions on a dozen fields can spell out a puzzle that would take years to search. This is the
// limit for a whole description, and takes a few seconds.
const max_steps = 150_000_000

// `open` has the rows that no number has been found for, above any that's in doubt.
type Search {
  values: [Values],
  terms: [Term],
  usual_row: Size,
  steps: Size,
  open: BitSet,
  budget: Budget,
}
  claim every term in @terms { term.axis < @values.size }

pub fn first_unreached(
  layout: Layout,
  exceptions: [Exception],
  steps: Size = max_steps,
) -> Unreached? {
  proved require every exception in exceptions { exception.reads_only(layout.fields.size) }

  claim if result is some(Unreached { target: :exception(at), .. }) { at < exceptions.size }

  var by_field = Map<Size, List<(Size, read Condition)>>()
  for row, exception in exceptions {
    for condition in exception.conditions {
      by_field.get_or_insert(condition.field, []).push((row, condition))
    }
  }

  // Each field that's named gets an axis.
  var values = List<Values>(), terms = List<Term>()
  for field, conditions in by_field {
    axis = Axis.new(layout.field(field), conditions.flat_map(((_, condition)) => condition.ranges))
    for (row, condition) in conditions {
      terms.push(Term { row, axis: values.size, families: axis.families(condition.ranges) })
    }

    values.push(Values.all(Frozen.of(axis)))
  }

  terms.sort_by(term => term.row)
  var search = Search {
    values,
    terms,
    usual_row: exceptions.size,
    steps,
    open: BitSet.new().complement(exceptions.size + 1),
    budget: Budget { left: steps },
  }

  (row, doubt) = try search.take_turns()
  Unreached { target: if row < exceptions.size { :exception(row) } else { :usual }, doubt }
}

// The least that the search for all the rows does at a time.
fn Search.turn(self) -> Size { @steps / 2000 + 1 }

// The search for all the rows is owed as many steps as a single row took.
fn Search.take_turns(edit self) -> (Size, Doubt)? {
  var found: (Size, Doubt)? = none, owed: Size = 0
  var together: List<Region> = [Region.new(@values, @terms, 0, @usual_row)]
  for _ in 0..@budget.left {
    if @budget.left == 0 { break }
    @run(edit together, max(@turn(), owed))
    first = @open.first_from(0) else return found
    next = together.last() else return (first, :hidden)
    owed = 0
    for row in [first, next.first_sought(@open) else first] {
      if not @open.has(row) { continue }

      // A puzzle has to leave some steps for the rows above it, since their faults come first.
      before = @budget.left
      if @run_alone(row, if row == first { before } else { before / 2 }) is some(doubt) {
        found = (row, doubt)
        @open.retain_all(BitSet.new().complement(row))
      } else {
        owed = max(owed, before - @budget.left)
      }
    }
  }

  first = @open.first_from(0) else return found
  (first, :tangled)
}

fn Search.run_alone(edit self, row: Size, steps: Size) -> Doubt? {
  own = @terms.filter(term => term.row == row)
  var values = copy @values
  for term in own {
    values[term.axis] = Values.of(@values[term.axis].axis, term.families, edit @budget)
  }

  var pending: List<Region> = [Region.new(values, @terms, row, row)]
  floor = max(@budget.left - steps, 0)
  for _ in 0..steps {
    invariant values.size == @values.size
      and every region in pending { region.values.size == values.size }

    if @budget.left <= floor or not @open.has(row) { break }
    region = pending.pop() else break
    values = region.values
    pending.append(region.search(edit @open, edit @budget))
  }

  if @open.has(row) {
    return if pending.is_empty() { :hidden } else { :tangled }
  }

  // A gap that lets one row of a table through often lets many by that differ from it on one axis.
  if @open.first_from(0) is some(first) and first < row {
    for term in own {
      if @budget.left > 0 { @run_along(values, term.axis) }
    }
  }

  none
}

// Spends a few turns on all the rows, among these values and any on one axis.
fn Search.run_along(edit self, take values: List<Values>, axis: Size) {
  proved require axis < values.size == @values.size

  values[axis] = @values[axis]
  var pending: List<Region> = [Region.new(values, @terms, 0, @usual_row)]
  @run(edit pending, 3 * @turn())
}

// Searches regions until none is left, or it has taken this many steps. Each takes at least one.
fn Search.run(edit self, edit pending: List<Region>, steps: Size) {
  floor = max(@budget.left - steps, 0)
  for _ in 0..steps {
    if @budget.left <= floor { return }
    region = pending.pop() else return
    pending.append(region.search(edit @open, edit @budget))
  }
}
