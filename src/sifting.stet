// Goes down a region's rows once, to settle those that it can and leave out what no longer matters.

part of regions

// How much of a region a row has.
type Extent =
  // One of its terms has none of the region's values.
  | nothing
  // One of its terms needs a kind of character, so the row may have no number here after all.
  | unsure
  // It has only some of the values on each of several axes.
  | corner
  // It has only some of the values on one axis, and all of them on the others.
  | band
  | everything

// A region that's being sifted.
type Sieve {
  values: List<Values>,
  // The terms that it had before, of which the first `done` have been dealt with.
  incoming: List<LocalTerm>,
  done: Size = 0,
  // The rows that have been kept so far, and their terms.
  entries: List<Entry> = [],
  locals: List<LocalTerm> = [],
  // The axes where a cover from before the sifting is out of date.
  stale: BitSet,
  // The axes that have lost a band, where a cover from this sifting may be out of date too.
  narrowed: BitSet = BitSet.new(),
}
  claim every local in @incoming { local.term.axis < @values.size }
  claim every local in @locals { local.term.axis < @values.size }

// Takes the rows that it settles out of `open`. Returns what's left to search, if anything is.
fn Region.sift(take self, edit open: BitSet, edit budget: Budget) -> Region? {
  claim if result is some(rest) { rest.values.size == old @values.size }

  budget.spend(@locals.size / terms_sifted_per_step)
  var sieve = Sieve { values: take @values, incoming: take @locals, stale: take @stale }
  sieve.entries.reserve(@entries.size)
  sieve.locals.reserve(sieve.incoming.size)
  var is_any_sought = false
  for entry in @entries {
    start = sieve.locals.size
    extent = sieve.compare(entry.row, edit budget)
    if extent is :nothing { continue }

    // With no row left above it, any number that it has here settles it.
    if extent is not :unsure and sieve.entries.is_empty() { open.remove(entry.row) }

    is_sought = entry.is_sought and open.has(entry.row)
    if is_sought { is_any_sought = true }
    if extent is :band and not is_any_sought {
      // It's above every row that's sought, so none of them can have its values.
      if not sieve.remove_band(edit budget) { return none }
    } else {
      sieve.keep(Entry { row: entry.row, is_sought }, start, extent)
      if extent is :everything { break }  // It leaves nothing for the rows below.
    }
  }

  sieve.finish()
}

// Compares the next row's terms with the values that are left. Unless the row misses them, this
// adds each term that has only some of them to `locals`.
fn Sieve.compare(edit self, row: Size, edit budget: Budget) -> Extent {
  claim @values.size == old @values.size and @locals.size >= old @locals.size
  claim if result is :band { @locals.size > 0 }

  start = @locals.size
  var is_met = true
  while @incoming.get(@done) is some(local) and local.term.row == row {
    @done += 1
    if not is_met { continue }
    match local.cover_of(edit @values[local.term.axis], @stale, edit budget) {
      none => is_met = false
      some(cover) => if not cover.is_whole() { @locals.push(LocalTerm { term: local.term, cover }) }
    }
  }

  if not is_met {
    @locals.truncate(start)
    return :nothing
  }

  if @locals[start..].any(local => local.cover.need is not none) { return :unsure }
  match @locals.size - start {
    0 => :everything
    1 => :band
    else => :corner
  }
}

fn LocalTerm.cover_of(self, edit values: Values, stale: BitSet, edit budget: Budget) -> Cover? {
  if stale.has(@term.axis) { values.cover(@term.families, edit budget) } else { @cover }
}

// Removes the band that was just compared, and its values. Returns whether any values are left.
fn Sieve.remove_band(edit self, edit budget: Budget) -> Bool {
  proved require @locals.size > 0

  term = @locals.remove(@locals.size - 1).term
  @values[term.axis].remove(term.families, edit budget)
  @stale.add(term.axis)
  @narrowed.add(term.axis)
  not @values[term.axis].is_empty()
}

// Keeps the row that was just compared, whose terms are those from `start` on.
fn Sieve.keep(edit self, entry: Entry, start: Size, extent: Extent) {
  proved require start <= @locals.size

  @entries.push(entry)
  for edit local in @locals[start..] {
    (local.is_band, local.is_sought) = (extent is :band, entry.is_sought)
  }
}

fn Sieve.finish(take self) -> Region? {
  Region { values: @values, entries: @entries, locals: @locals, stale: @narrowed }.trimmed()
}
