// Tells whether a small edit would mend a number without going over all of it again, so that the
// search for slips takes time in proportion to the number's length, and not its square.

import ./arithmetic { Trace }
import ./check { Check }
import ./scheme { Scheme }

// `starts` says where each field that the check covers begins among its values.
type TracedCheck { check: read Check, trace: Trace, starts: Map<Size, Size> }

// An edit in one of the `deciding` fields may change which checks apply, or what they expect.
pub type Shortcut {
  scheme: read Scheme,
  parts: [List<u8>],
  checks: List<TracedCheck>,
  deciding: Set<Size>,
}

// Every character in `parts` has to be one that its field allows.
pub fn Shortcut.new(scheme: Scheme, parts: [List<u8>]) -> Shortcut {
  var checks = List<TracedCheck>(), deciding = scheme.branches.deciding_fields()
  for index in scheme.branches.checks_for(parts) {
    applied = scheme.check_at(index)
    if applied.expected is :key(key) { deciding.add(key.field) }

    var starts = Map<Size, Size>(), start: Size = 0
    for field in applied.over {
      starts[field] = start
      start =
        Size.of(start + check.part(parts, field).size) else panic("a check covers no field twice")
    }

    trace = applied.formula.trace(applied.values(scheme.letters, parts))
    checks.push(TracedCheck { check: applied, trace, starts })
  }

  Shortcut { scheme, parts, checks, deciding }
}

// Returns whether the number would pass if a field had `written` from position `at` on. Returns
// none if that can't be told quickly, because the field is a deciding one or the edit runs past its
// end.
pub fn Shortcut.would_pass(self, field: Size, at: Size, written: [u8]) -> Bool? {
  if @deciding.has(field) or at + written.size > check.part(@parts, field).size { return none }

  layout_field = @scheme.layout.field(field)
  for offset, c in written {
    if not layout_field.allows(at + offset, c) { return false }
  }

  @checks.all(traced => {
    remainder = if traced.starts.get(field) is some(start) {
      traced.trace.remainder_with(start + at, written.map(c => check.value_of(@scheme.letters, c)))
    } else {
      traced.trace.remainder_with(0, [])
    }

    traced.check.accepts(remainder, @scheme.letters, @parts)
  })
}
