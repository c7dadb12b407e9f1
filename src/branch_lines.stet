// Compiles the `use` and `unchecked` lines, which say which checks each branch has.

import ./branches { Branches, Condition, Exception, Range }
import ./check_lines { CheckDraft, find_check, names_of }
import ./field_lines { find_field }
import ./hiding { Doubt }
import ./layout { Field, Layout }
import ./lines { BadDescription, Line, Numbered, range_ends }
import ./meaning { Word }

// What those lines have said so far.
pub type BranchesDraft {
  pub readonly usual: List<Size>? = none,
  numbered: List<Numbered<Exception>> = [],
}

pub fn BranchesDraft.new() -> BranchesDraft { BranchesDraft {} }

// use first second
// use old when branch 0100-0199
// unchecked when branch 0900-0999
pub fn BranchesDraft.read_line(
  edit self,
  keyword: Str,
  edit line: Line,
  layout: Layout,
  checks: [CheckDraft],
) fails BadDescription {
  proved require line.read_count == 1
    and keyword == line.words[0]
    and (keyword == "use" or keyword == "unchecked")
  proved require @suits(layout.fields.size, checks.size)

  claim @suits(layout.fields.size, checks.size)
  claim if succeeds and line.is_done() {
    if meaning.kind(line.words) is :exception {
      @usual == old @usual
        and adds_exception(
          (old self).exceptions(),
          line.words,
          layout.names(),
          names_of(checks),
          @exceptions(),
        )
    } else {
      old @usual is none
        and @exceptions() == (old self).exceptions()
        and @usual is some(used)
        and meaning.says_use(line.words, names_of(checks), used)
    }
  }

  used: List<Size> = if keyword == "use" { read_check_names(edit line, checks) } else { [] }
  if keyword == "use" and line.is_done() {
    if @usual is not none {
      fail line.problem("there's already a `use` line with no `when`")
    }

    @usual = used
    return
  }

  line.demand("when")
  exception = Exception { conditions: read_conditions(edit line, layout), checks: used }
  @numbered.push(Numbered { line: line.number, value: exception })
}

// Reads the names on a `use` line, up to any `when`.
fn read_check_names(edit line: Line, checks: [CheckDraft]) -> List<Size> fails BadDescription {
  proved require line.read_count == 1

  claim if succeeds {
    every index in result { index < checks.size }
  }

  claim if succeeds {
    meaning.says_use(line.words[..line.read_count], names_of(checks), result)
      and (every at in 2..line.read_count { line.words[at] != "when" })
      and (line.is_done() or line.words[line.read_count] == "when")
  }

  var used = List<Size>()
  while used.is_empty() or not (line.is_done() or line.is_next("when")) {
    invariant meaning.are_named(
      names_of(checks),
      used,
      meaning.once_each(line.words[1..line.read_count]),
    )

    name = line.word("a check's name")
    index =
      find_check(checks, name) else fail line.problem("there's no check `{name}` above this line")
    used.push_unique(index)
  }

  used
}

// bank 012 and branch 0100-0199 0250
fn read_conditions(edit line: Line, layout: Layout) -> List<Condition> fails BadDescription {
  claim if succeeds {
    every condition in result { condition.field < layout.fields.size }
  }

  claim if succeeds {
    line.read_count >= old line.read_count
      and meaning.says_conditions(
        line.words[old line.read_count..line.read_count],
        layout.names(),
        result,
      )
  }

  var conditions = List<Condition>()
  loop {
    invariant if conditions.is_empty() {
      line.read_count == old line.read_count
    } else {
      line.read_count > old line.read_count
        and line.words[line.read_count - 1] == "and"
        and meaning.says_conditions(
          line.words[old line.read_count..line.read_count - 1],
          layout.names(),
          conditions,
        )
    }

    conditions.push(read_condition(edit line, layout, conditions))
    if not line.accept("and") { return conditions }
  }
}

fn read_condition(edit line: Line, layout: Layout, earlier: [Condition]) -> Condition
    fails BadDescription {
  claim if succeeds {
    line.read_count > old line.read_count
      and result.field < layout.fields.size
      and meaning.says_condition(
        line.words[old line.read_count..line.read_count],
        layout.names(),
        result,
      )
  }

  name = line.word("a field's name")
  index = find_field(layout, name, line)
  field = layout.field(index)
  if field.stretch > 0 {
    fail line.problem("`{name}` varies in length, so it can't pick a branch")
  }

  if earlier.any(condition => condition.field == index) {
    fail line.problem("`{name}` is named twice")
  }

  var ranges: List<Range> = [read_range(edit line, field)]
  while not line.is_done() and not line.is_next("and") {
    invariant line.read_count == old line.read_count + 1 + ranges.size and ranges.size > 0

    ranges.push(read_range(edit line, field))
  }

  Condition { field: index, ranges }
}

fn read_range(edit line: Line, field: Field) -> Range fails BadDescription {
  proved require field.is_plain()

  claim if succeeds {
    line.read_count == old line.read_count + 1
      and meaning.says_range(line.words[old line.read_count], result)
  }

  word = line.word("a value or a range of `{field.name}`")
  (low, high) = range_ends(word)
  if not is_value(field, low) or not is_value(field, high) {
    fail line.problem("`{word}` doesn't fit `{field.name}`, whose length is {field.size}")
  }

  if low > high { fail line.problem("`{word}` runs backward") }
  Range { low: copy low.bytes, high: copy high.bytes }
}

fn is_value(field: Field, value: [u8]) -> Bool {
  value.size == field.size and every at, c in value { field.allows(at, c) }
}

// Refuses the first exception that may never apply. If there's none, returns any doubt that a
// number is left for the usual checks.
pub fn BranchesDraft.demand_reach(self, layout: Layout) -> Doubt? fails BadDescription {
  proved require every exception in @exceptions() { exception.reads_only(layout.fields.size) }

  unreached = try hiding.first_unreached(layout, @numbered.map(each => each.value.conditions[..]))
  :exception(at) = unreached.target else return unreached.doubt
  fail BadDescription {
    line: @numbered[at].line,
    message: match unreached.doubt {
      :hidden => "the lines above cover all these branches, so put this one above them"
      :tangled => "the lines above overlap in too many ways to tell if this one ever applies"
    },
  }
}

pub fn BranchesDraft.finish(take self) -> Branches {
  claim result.exceptions == (old self).exceptions() and result.usual == (old @usual else [])

  var exceptions = List<Exception>()
  exceptions.reserve(@numbered.size)
  for each in take @numbered { exceptions.push(take each.value) }
  Branches { exceptions, usual: @usual else [] }
}

pub spec fn BranchesDraft.exceptions(self) -> [Exception] { @numbered.map(each => each.value) }

// Whether it names only fields and checks that exist.
pub spec fn BranchesDraft.suits(self, field_count: Int, check_count: Int) -> Bool {
  (every index in @usual else [] { index < check_count })
    and every exception in @exceptions() { exception.suits(field_count, check_count) }
}

pub spec fn adds_exception(
  before: [Exception],
  words: [Word],
  fields: [Word],
  checks: [Word],
  after: [Exception],
) -> Bool {
  added = after.last() else return false
  after == before + [added] and meaning.says_exception(words, fields, checks, added)
}
