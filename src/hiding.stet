// Finds the first exception that those above it leave no number to apply to.
//
// Two searches take turns. One seeks numbers for all the lines together, so that a large table's
// lines share the work. The other seeks one for a single line, among just that line's values. It
// settles a line that holds the first search up, or finds that line to blame for a puzzle.

import bitset { BitSet }
import ./axes { Axis, Values }
import ./branches { Condition, Exception }
import ./budget { Budget }
import ./layout { Layout }
import ./regions { Region, Term }

// `tangled` means that the search gave up.
pub type Doubt = hidden | tangled

// `line` is an exception's index, or one past the last for the numbers that meet none of them.
pub data Unreached { line: Size, doubt: Doubt }

// Exceptions on a dozen fields can spell out a puzzle that would take years to search. This is the
// limit for a whole description, and takes a few seconds.
const max_steps = 150_000_000

// `open` has the lines that no number has been found for, above any that's in doubt.
type Search {
  values: [Values],
  terms: [Term],
  last_line: Size,
  steps: Size,
  open: BitSet,
  budget: Budget,
}
  claim every term in @terms { term.axis < @values.size }

pub fn first_unreached(
  layout: Layout,
  exceptions: [Exception],
  steps: Size = max_steps,
) -> Unreached? {
  proved require every exception in exceptions { exception.reads_only(layout.fields.size) }

  var by_field = Map<Size, List<(Size, read Condition)>>()
  for line, exception in exceptions {
    for condition in exception.conditions {
      by_field.get_or_insert(condition.field, []).push((line, condition))
    }
  }

  // Each field that's named gets an axis.
  var values = List<Values>(), terms = List<Term>()
  for field, conditions in by_field {
    axis = Axis.new(layout.field(field), conditions.flat_map(((_, condition)) => condition.ranges))
    for (line, condition) in conditions {
      terms.push(Term { line, axis: values.size, families: axis.families(condition.ranges) })
    }

    values.push(Values.all(Frozen.of(axis)))
  }

  terms.sort_by(term => term.line)
  var search = Search {
    values,
    terms,
    last_line: exceptions.size,
    steps,
    open: BitSet.new().complement(exceptions.size + 1),
    budget: Budget { left: steps },
  }

  search.take_turns()
}

// The least that the search for all the lines does at a time.
fn Search.turn(self) -> Size { @steps / 2000 + 1 }

// The search for all the lines is owed as many steps as a single line took.
fn Search.take_turns(edit self) -> Unreached? {
  var found: Unreached? = none, owed: Size = 0
  var together: List<Region> = [Region.new(@values, @terms, 0, @last_line)]
  for _ in 0..@budget.left {
    if @budget.left == 0 { break }
    @run(edit together, max(@turn(), owed))
    first = @open.first_from(0) else return found
    next = together.last() else return Unreached { line: first, doubt: :hidden }
    owed = 0
    for line in [first, next.first_sought(@open) else first] {
      if not @open.has(line) { continue }

      // A puzzle has to leave some steps for the lines above it, since their faults come first.
      before = @budget.left
      if @run_alone(line, if line == first { before } else { before / 2 }) is some(doubt) {
        found = Unreached { line, doubt }
        @open.retain_all(BitSet.new().complement(line))
      } else {
        owed = max(owed, before - @budget.left)
      }
    }
  }

  first = @open.first_from(0) else return found
  Unreached { line: first, doubt: :tangled }
}

fn Search.run_alone(edit self, line: Size, steps: Size) -> Doubt? {
  own = @terms.filter(term => term.line == line)
  var values = copy @values
  for term in own {
    values[term.axis] = Values.of(@values[term.axis].axis, term.families, edit @budget)
  }

  var pending: List<Region> = [Region.new(values, @terms, line, line)]
  floor = max(@budget.left - steps, 0)
  for _ in 0..steps {
    invariant values.size == @values.size
      and every region in pending { region.values.size == values.size }

    if @budget.left <= floor or not @open.has(line) { break }
    region = pending.pop() else break
    values = region.values
    pending.append(region.search(edit @open, edit @budget))
  }

  if @open.has(line) {
    return if pending.is_empty() { :hidden } else { :tangled }
  }

  // A gap that lets one line of a table through often lets many by that differ from it on one axis.
  if @open.first_from(0) is some(first) and first < line {
    for term in own {
      if @budget.left > 0 { @run_along(values, term.axis) }
    }
  }

  none
}

// Spends a few turns on all the lines, among these values and any on one axis.
fn Search.run_along(edit self, take values: List<Values>, axis: Size) {
  proved require axis < values.size == @values.size

  values[axis] = @values[axis]
  var pending: List<Region> = [Region.new(values, @terms, 0, @last_line)]
  @run(edit pending, 3 * @turn())
}

// Searches regions until none is left, or it has taken this many steps. Each takes at least one.
fn Search.run(edit self, edit pending: List<Region>, steps: Size) {
  floor = max(@budget.left - steps, 0)
  for _ in 0..steps {
    if @budget.left <= floor { return }
    region = pending.pop() else return
    pending.append(region.search(edit @open, edit @budget))
  }
}
