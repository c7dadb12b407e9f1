// Tells whether a small edit would mend a number without going over all of it again, so that the
// search for slips takes time in proportion to the number's length, and not its square.

import ./arithmetic { Trace }
import ./branches
import ./check { Check, Letters, covered_values }
import ./edits { edited }
import ./layout
import ./scheme { Scheme }

// `starts` says where each field that the check covers begins among its values.
type TracedCheck { check: read Check, trace: Trace, starts: Map<Size, Size> }

// An edit in one of the `deciding` fields may change which checks apply, or what they expect.
pub type Shortcut {
  pub readonly scheme: read Scheme,
  pub readonly number: ProofOnly<List<u8>>,
  parts: [List<u8>],
  checks: List<TracedCheck>,
  deciding: Set<Size>,
}
  claim @scheme.layout.is_well_formed(@number) and @parts == @scheme.layout.parts(@number)
  claim @checks.size == @scheme.branches.applicable(@parts).size > 0
  claim every at, index in @scheme.branches.applicable(@parts) {
    index < @scheme.checks.size and identical(@checks[at].check, @scheme.checks[index])
  }
  claim every traced in @checks { traced.follows(@scheme.letters, @parts) }
  claim every traced in @checks {
    traced.check.expected is not :key(key) or @deciding.has(key.field)
  }
  claim every field: Size { @deciding.has(field) or not @scheme.branches.looks_at(field) }

// `parts` are the fields of a well-formed number whose branch has a check.
pub fn Shortcut.new(scheme: Scheme, parts: [List<u8>]) -> Shortcut {
  spec number = parts.flat_map(part => part)

  proved require scheme.layout.is_well_formed(number) and not scheme.is_unchecked(number)
  proved require parts == scheme.layout.parts(number)

  claim identical(result.scheme, scheme) and result.number == number

  var checks = List<TracedCheck>(), deciding = scheme.branches.deciding_fields()
  applicable = scheme.branches.checks_for(parts)
  for at, index in applicable {
    invariant checks.size == at

    applied = scheme.check_at(index)
    if applied.expected is :key(key) { deciding.add(key.field) }
    proof check.reads_any(applied, scheme.layout, scheme.letters, parts)
    checks.push(TracedCheck.new(applied, scheme.letters, parts))
  }

  Shortcut { scheme, number: proof_only(number), parts, checks, deciding }
}

// Returns whether the number would pass if a field had `written` from position `at` on. Returns
// none if that can't be told quickly, because the field is a deciding one or the edit runs past its
// end.
pub fn Shortcut.would_pass(self, field: Size, at: Size, written: [u8]) -> Bool? {
  spec position = @scheme.layout.start(@number.size, field) + at

  proved require field < @scheme.layout.fields.size
  proved require 0 <= position <= @number.size - written.size

  // The answer is the verdict that the whole edited number would get.
  claim if result is some(passes) {
    mended = edited(@number, position, written)
    passes == @scheme.is_valid(mended) and not @scheme.is_unchecked(mended)
  }

  if @deciding.has(field) or at + written.size > check.part(@parts, field).size { return none }

  spec part = edited(@parts[field], at, written)
  spec changed = @parts.with_item_at(field, part)
  proof layout.edit_in_field(@scheme.layout, @number, field, at, written)
  proof branches.same_branch(@scheme.branches, @parts, field, part)

  layout_field = @scheme.layout.field(field)
  for offset, c in written {
    invariant every done in 0..offset { layout_field.permits(at + done, written[done]) }

    prove part[at + offset] == c
    prove if not layout_field.permits(at + offset, c) { not @scheme.layout.permits_parts(changed) }
    if not layout_field.allows(at + offset, c) { return false }
  }

  prove every c in written { layout_field.characters().has(c) }
  prove layout_field.permits_all(part)
  prove @scheme.layout.permits_parts(changed)
  for index, traced in @checks {
    invariant every done in 0..index {
      @scheme.check_holds(@scheme.branches.applicable(@parts)[done], changed)
    }

    prove traced.check.holds(@scheme.letters, changed)
      == @scheme.check_holds(@scheme.branches.applicable(@parts)[index], changed)
    proof check.reads_any(traced.check, @scheme.layout, @scheme.letters, @parts)
    if not traced.would_pass(@scheme.letters, @parts, field, at, written) { return false }
  }

  true
}

fn TracedCheck.new(applied: Check, letters: Letters, parts: [List<u8>]) -> TracedCheck {
  proved require check.has_no_repeats(applied.over) and applied.can_read(letters, parts)

  claim identical(result.check, applied) and result.follows(letters, parts)

  values = applied.values(letters, parts)
  var starts = Map<Size, Size>(), start: Size = 0
  for index, field in applied.over {
    invariant start == covered_values(applied.over[..index], letters, parts).size
    invariant every other: Size { starts.has(other) == applied.over[..index].has(other) }

    starts[field] = start
    start += check.part(parts, field).size
  }

  TracedCheck { check: applied, trace: applied.formula.trace(values), starts }
}

// The same for one check, and an edit that stays in its field and isn't in the key.
fn TracedCheck.would_pass(
  self,
  letters: Letters,
  parts: [List<u8>],
  field: Size,
  at: Size,
  written: [u8],
) -> Bool {
  proved require @follows(letters, parts) and @check.can_read(letters, parts)
  proved require not @check.over.has(field) or every c in written { check.has_value(letters, c) }
  proved require field < parts.size and at + written.size <= parts[field].size
  proved require @check.expected is not :key(key) or key.field != field

  spec part = edited(parts[field], at, written)

  claim result == @check.holds(letters, parts.with_item_at(field, part))

  remainder = if @starts.get(field) is some(start) {
    proof if @check.over.find(field) is some(index) {
      check.edit_inside(@check.over, letters, parts, index, at, written)
    }

    values = written.map(c => check.value_of(letters, c))
    prove values == written.map(c => check.exact_value(letters, c))
    @trace.remainder_with(start + at, values)
  } else {
    proof check.edit_outside(@check.over, letters, parts, field, part)
    @trace.remainder_with(0, [])
  }

  @check.accepts(remainder, letters, parts)
}

// Whether the trace and the starts are those of this check, on a number with these fields.
spec fn TracedCheck.follows(self, letters: Letters, parts: [List<u8>]) -> Bool {
  over = @check.over
  @trace.formula == @check.formula
    and @trace.values == covered_values(over, letters, parts)
    and check.has_no_repeats(over)
    and (every field: Size { @starts.has(field) == over.has(field) })
    and every index, field in over {
      @starts.get(field) is some(start)
        and start == covered_values(over[..index], letters, parts).size
    }
}
