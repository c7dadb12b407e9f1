// Compiles a country's description. README.md describes the language.

part proofs/description

import ./branch_lines
import ./branches { Branches, Condition, Exception }
import ./character_lines { are_added, are_made_alike }
import ./check { Check, Letters }
import ./check_lines { CheckDraft }
import ./clashes
import ./field_lines { adds_field }
import ./grouping { GroupSize }
import ./hiding { Doubt }
import ./layout { Layout }
import ./lines { BadDescription, Line }
import ./lookalikes { Lookalikes }
import ./meaning { Word, Words, of_kind }
import ./scheme { Scheme }

// What the lines so far have said.
type Draft {
  name: Text? = none,
  layout: Layout = Layout.new(),
  groups: List<GroupSize> = [],
  letters: Letters = Map(),
  lookalikes: Lookalikes = Lookalikes.new(),
  labels: List<Text> = [],
  label_lines: List<Int> = [],
  checks: List<CheckDraft> = [],
  is_in_check: Bool = false,
  usual: List<Size>? = none,
  exceptions: List<Exception> = [],
  exception_lines: List<Int> = [],
}
  // A line can only name the fields and checks above it.
  claim every draft in @checks { draft.suits(@layout.fields.size) }
  claim every index in @usual else [] { index < @checks.size }
  claim every exception in @exceptions { exception.suits(@layout.fields.size, @checks.size) }
  claim @label_lines.size == @labels.size and @exception_lines.size == @exceptions.size
  claim every label in @labels { not label.bytes.has(':') }

pub fn compile(description: [u8]) -> Scheme fails BadDescription {
  claim if succeeds { meaning.describes(meaning.statements(description), result) }

  var draft = Draft {}, statements = lines.split(description)
  spec said = statements.map(line => line.words)
  for at, edit line in statements {
    invariant draft.is_faithful(said[..at])

    spec before = draft
    {
      draft.read_line(edit line)
      line.finish()
    } catch problem {
      // An exception above this line may be at fault too, and then that comes first.
      _ = draft.demand_reach()
      fail problem
    }

    proof stays_faithful(before, said[..at], line.words, draft)
  }

  draft.finish(proof_only(said))
}

fn Draft.read_line(edit self, edit line: Line) fails BadDescription {
  proved require line.read_count == 0

  claim if succeeds and line.is_done() { follows(old self, line.words, self) }

  keyword = line.word("a keyword")
  if check_lines.is_keyword(keyword) {
    if not @is_in_check or @checks.is_empty() {
      fail line.problem("`{keyword}` belongs below a `check` line")
    }

    @checks[@checks.size - 1].read_line(keyword, edit line, @layout)
    return
  }

  @is_in_check = keyword == "check"
  match keyword {
    "country" => @read_country(edit line)
    "field" => field_lines.read_field(edit line, edit @layout)
    "groups" => field_lines.read_groups(edit line, edit @groups)
    "letters" => character_lines.read_letters(edit line, edit @letters)
    "alike" => character_lines.read_alike(edit line, edit @lookalikes)
    "label" => @read_label(edit line)
    "check" => @read_check(edit line)
    "use" => @read_use(edit line)
    "unchecked" => @read_exception(edit line, [])
    else => fail line.problem("no line begins with `{keyword}`")
  }
}

// `said` has the words of all the lines.
fn Draft.finish(take self, said: ProofOnly<List<Words>>) -> Scheme fails BadDescription {
  proved require @is_faithful(said)

  claim if succeeds { meaning.describes(said, result) }

  usual_doubt = @demand_reach()
  name = @name else fail BadDescription { line: 0, message: "there's no `country` line" }
  if @layout.fields.is_empty() {
    fail BadDescription { line: 0, message: "there are no fields" }
  }

  spec whole = self
  branches = Branches { exceptions: @exceptions, usual: @usual else [] }
  var checks = List<Check>()
  for index, draft in @checks {
    invariant checks.size == index and every done, each in checks {
      each.name == whole.checks[done].name
        and meaning.says_check(whole.checks[done].source, whole.layout.names(), each)
    }

    checks.push(draft.finish(@layout, @letters))
    demand_use(draft, index, branches, usual_doubt)
  }

  // This comes last, so that any other fault is the one that's reported.
  if clashes.first_unsafe(@layout, @labels) is some(at) {
    fail BadDescription {
      line: @label_lines[at],
      message: "a number could be taken for this label",
    }
  }

  prove checks.map(each => each.name.bytes) == whole.check_names()
  Scheme.new(name, @layout, @groups, @letters, checks, branches, @lookalikes, @labels)
}

// Refuses the first exception that may never apply. If there's none, returns any doubt that a
// number is left for the usual checks.
fn Draft.demand_reach(self) -> Doubt? fails BadDescription {
  unreached = try hiding.first_unreached(@layout, @exceptions)
  :exception(at) = unreached.target else return unreached.doubt
  fail BadDescription {
    line: @exception_lines[at],
    message: match unreached.doubt {
      :hidden => "the lines above cover all these branches, so put this one above them"
      :tangled => "the lines above overlap in too many ways to tell if this one ever applies"
    },
  }
}

// A check that no number is put through would let the failing ones by as unchecked.
fn demand_use(draft: CheckDraft, index: Size, branches: Branches, usual_doubt: Doubt?)
    fails BadDescription {
  // Each exception is known to apply to some number.
  if branches.exceptions.any(exception => exception.checks.has(index)) { return }
  if not branches.usual.has(index) { fail draft.problem("isn't named in any `use` line") }
  doubt = usual_doubt else return
  match doubt {
    :hidden => fail draft.problem("is never used, since the exceptions cover every branch")
    :tangled =>
      fail draft.problem("may never be used, since the exceptions overlap in too many ways")
  }
}

// country New Veldoria
fn Draft.read_country(edit self, edit line: Line) fails BadDescription {
  proved require line.read_count == 1

  claim if succeeds {
    old @name is none and @name is some(name) and meaning.says_name(line.words, name)
  }

  if @name is not none { fail line.problem("there's already a `country` line") }
  @name = line.rest("the country's name").join(" ")
}

// label ACCOUNT NO
fn Draft.read_label(edit self, edit line: Line) fails BadDescription {
  proved require line.read_count == 1

  claim if succeeds { @adds_label(old @labels, line.words) }

  words = line.rest("a label, such as IBAN")
  for word in words {
    if not word.bytes.all(c => c is 'A'..='Z') {
      fail line.problem("`{word}` may only have the capital letters A to Z")
    }
  }

  @labels.push(words.join(""))
  @label_lines.push(line.number)
}

// check main
fn Draft.read_check(edit self, edit line: Line) fails BadDescription {
  proved require line.read_count == 1 and line.words[0] == "check"

  claim if succeeds and line.is_done() { @adds_check(old @checks, line.words) }

  name = line.word("the check's name")
  if @find_check(name) is not none { fail line.problem("there's already a check `{name}`") }
  @checks.push(CheckDraft.new(name, line))
}

fn Draft.find_check(self, name: Str) -> Size? {
  claim if result is some(index) { meaning.is_named(@check_names(), index, name) }

  @checks.find_where(draft => draft.name == name)
}

// use first second
// use old when branch 0100-0199
fn Draft.read_use(edit self, edit line: Line) fails BadDescription {
  proved require line.read_count == 1 and line.words[0] == "use"

  claim if succeeds and line.is_done() {
    if meaning.kind(line.words) is :exception {
      @usual == old @usual and @adds_exception(old @exceptions, line.words)
    } else {
      old @usual is none
        and @exceptions == old @exceptions
        and @usual is some(used)
        and meaning.says_use(line.words, @check_names(), used)
    }
  }

  checks = @read_check_names(edit line)
  if not line.is_done() { return @read_exception(edit line, checks) }
  if @usual is not none {
    fail line.problem("there's already a `use` line with no `when`")
  }

  @usual = checks
}

// Reads the names on a `use` line, up to any `when`.
fn Draft.read_check_names(self, edit line: Line) -> List<Size> fails BadDescription {
  proved require line.read_count == 1

  claim if succeeds {
    every index in result { index < @checks.size }
  }

  claim if succeeds {
    meaning.says_use(line.words[..line.read_count], @check_names(), result)
      and (every at in 2..line.read_count { line.words[at] != "when" })
      and (line.is_done() or line.words[line.read_count] == "when")
  }

  var checks = List<Size>()
  while checks.is_empty() or not (line.is_done() or line.is_next("when")) {
    invariant meaning.are_named(
      @check_names(),
      checks,
      meaning.once_each(line.words[1..line.read_count]),
    )

    name = line.word("a check's name")
    index = @find_check(name) else fail line.problem("there's no check `{name}` above this line")
    checks.push_unique(index)
  }

  checks
}

// Reads from `when` to the end of a `use` or an `unchecked` line.
fn Draft.read_exception(edit self, edit line: Line, take checks: List<Size>) fails BadDescription {
  proved require every index in checks { index < @checks.size }
  proved require line.read_count == meaning.when_at(line.words)
  proved require if line.words[0] == "unchecked" {
    checks.size == 0
  } else {
    meaning.says_use(line.words[..line.read_count], @check_names(), checks)
  }

  claim if succeeds and line.is_done() { @adds_exception(old @exceptions, line.words) }

  line.demand("when")
  conditions = branch_lines.read_conditions(edit line, @layout)
  @exceptions.push(Exception { conditions, checks })
  @exception_lines.push(line.number)
}
