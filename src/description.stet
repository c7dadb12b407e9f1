// Compiles a country's description. README.md describes the language.

part proofs/description

import ./branch_lines { BranchesDraft, adds_exception }
import ./branches { Branches, Condition }
import ./character_lines { are_added, are_made_alike }
import ./check { Check, Letters }
import ./check_lines { CheckDraft, find_check, names_of }
import ./field_lines { adds_field }
import ./grouping { GroupSize }
import ./hiding { Doubt }
import ./label_lines { LabelsDraft, adds_label }
import ./layout { Layout }
import ./lines { BadDescription, Line }
import ./lookalikes { Lookalikes }
import ./meaning { Word, Words, of_kind }
import ./scheme { Scheme }

// What the lines so far have said.
type Draft {
  name: Text? = none,
  layout: Layout = Layout.new(),
  groups: List<GroupSize> = [],
  letters: Letters = Map(),
  lookalikes: Lookalikes = Lookalikes.new(),
  labels: LabelsDraft = LabelsDraft.new(),
  checks: List<CheckDraft> = [],
  is_in_check: Bool = false,
  branches: BranchesDraft = BranchesDraft.new(),
}
  // A line can only name the fields and checks above it.
  claim every draft in @checks { draft.suits(@layout.fields.size) }
  claim @branches.suits(@layout.fields.size, @checks.size)

pub fn compile(description: [u8]) -> Scheme fails BadDescription {
  claim if succeeds { meaning.describes(meaning.statements(description), result) }

  var draft = Draft {}, statements = lines.split(description)
  spec said = statements.map(line => line.words)
  for at, edit line in statements {
    invariant draft.is_faithful(said[..at])

    spec before = draft
    {
      draft.read_line(edit line)
      line.finish()
    } catch problem {
      // An exception above this line may be at fault too, and then that comes first.
      _ = draft.branches.demand_reach(draft.layout)
      fail problem
    }

    proof stays_faithful(before, said[..at], line.words, draft)
  }

  draft.finish(proof_only(said))
}

fn Draft.read_line(edit self, edit line: Line) fails BadDescription {
  proved require line.read_count == 0

  claim if succeeds and line.is_done() { follows(old self, line.words, self) }

  keyword = line.word("a keyword")
  if check_lines.is_keyword(keyword) {
    if not @is_in_check or @checks.is_empty() {
      fail line.problem("`{keyword}` belongs below a `check` line")
    }

    @checks[@checks.size - 1].read_line(keyword, edit line, @layout)
    return
  }

  @is_in_check = keyword == "check"
  match keyword {
    "country" => @read_country(edit line)
    "field" => field_lines.read_field(edit line, edit @layout)
    "groups" => field_lines.read_groups(edit line, edit @groups)
    "letters" => character_lines.read_letters(edit line, edit @letters)
    "alike" => character_lines.read_alike(edit line, edit @lookalikes)
    "label" => @labels.read_line(edit line)
    "check" => @read_check(edit line)
    "use" | "unchecked" => @branches.read_line(keyword, edit line, @layout, @checks)
    else => fail line.problem("no line begins with `{keyword}`")
  }
}

// `said` has the words of all the lines.
fn Draft.finish(take self, said: ProofOnly<List<Words>>) -> Scheme fails BadDescription {
  proved require @is_faithful(said)

  claim if succeeds { meaning.describes(said, result) }

  usual_doubt = @branches.demand_reach(@layout)
  name = @name else fail BadDescription { line: 0, message: "there's no `country` line" }
  if @layout.fields.is_empty() {
    fail BadDescription { line: 0, message: "there are no fields" }
  }

  spec whole = self
  branches = @branches.finish()
  var checks = List<Check>()
  for index, draft in @checks {
    invariant checks.size == index and every done, each in checks {
      each.name == whole.checks[done].name
        and meaning.says_check(whole.checks[done].source, whole.layout.names(), each)
    }

    checks.push(draft.finish(@layout, @letters))
    demand_use(draft, index, branches, usual_doubt)
  }

  // This comes last, so that any other fault is the one that's reported.
  labels = @labels.finish(@layout)
  prove checks.map(each => each.name.bytes) == whole.check_names()
  Scheme.new(name, @layout, @groups, @letters, checks, branches, @lookalikes, labels)
}

// A check that no number is put through would let the failing ones by as unchecked.
fn demand_use(draft: CheckDraft, index: Size, branches: Branches, usual_doubt: Doubt?)
    fails BadDescription {
  // Each exception is known to apply to some number.
  if branches.exceptions.any(exception => exception.checks.has(index)) { return }
  if not branches.usual.has(index) { fail draft.problem("isn't named in any `use` line") }
  doubt = usual_doubt else return
  match doubt {
    :hidden => fail draft.problem("is never used, since the exceptions cover every branch")
    :tangled =>
      fail draft.problem("may never be used, since the exceptions overlap in too many ways")
  }
}

// country New Veldoria
fn Draft.read_country(edit self, edit line: Line) fails BadDescription {
  proved require line.read_count == 1

  claim if succeeds {
    old @name is none and @name is some(name) and meaning.says_name(line.words, name)
  }

  if @name is not none { fail line.problem("there's already a `country` line") }
  @name = line.rest("the country's name").join(" ")
}

// check main
fn Draft.read_check(edit self, edit line: Line) fails BadDescription {
  proved require line.read_count == 1 and line.words[0] == "check"

  claim if succeeds and line.is_done() { @adds_check(old @checks, line.words) }

  name = line.word("the check's name")
  if find_check(@checks, name) is not none { fail line.problem("there's already a check `{name}`") }
  @checks.push(CheckDraft.new(name, line))
}
