// Reads a description's lines in order, and sends each to the reader for its keyword.

part proofs/draft

import ./branch_lines { BranchesDraft, adds_exception }
import ./branches { Condition }
import ./character_lines { are_added, are_made_alike }
import ./check { Letters }
import ./check_lines { CheckDraft, find_check, names_of }
import ./field_lines { adds_field }
import ./grouping { GroupSize }
import ./label_lines { LabelsDraft, adds_label }
import ./layout { Layout }
import ./lines { BadDescription, Line }
import ./lookalikes { Lookalikes }
import ./meaning { Word, Words, of_kind }

// What the lines so far have said.
pub type Draft {
  pub readonly name: Text? = none,
  pub readonly layout: Layout = Layout.new(),
  pub readonly groups: List<GroupSize> = [],
  pub readonly letters: Letters = Map(),
  pub readonly lookalikes: Lookalikes = Lookalikes.new(),
  pub readonly labels: LabelsDraft = LabelsDraft.new(),
  pub readonly checks: List<CheckDraft> = [],
  is_in_check: Bool = false,
  pub readonly branches: BranchesDraft = BranchesDraft.new(),
}
  // A line can only name the fields and checks above it.
  claim every draft in @checks { draft.suits(@layout.fields.size) }
  claim @branches.suits(@layout.fields.size, @checks.size)

// Stops at the first faulty line. Returns what the lines have said up to there, and its fault.
pub fn read_lines(take statements: List<Line>) -> (Draft, BadDescription?) {
  spec said = old statements.map(line => line.words)

  proved require every line in statements { line.read_count == 0 }

  claim if result.1 is none { result.0.is_faithful(said) }

  var draft = Draft {}
  for at, edit line in statements {
    invariant draft.is_faithful(said[..at])

    spec before = draft
    {
      draft.read_line(edit line)
      line.finish()
    } catch problem {
      return (draft, problem)
    }

    proof stays_faithful(before, said[..at], line.words, draft)
  }

  (draft, none)
}

fn Draft.read_line(edit self, edit line: Line) fails BadDescription {
  proved require line.read_count == 0

  claim if succeeds and line.is_done() { follows(old self, line.words, self) }

  keyword = line.word("a keyword")
  if check_lines.is_keyword(keyword) {
    if not @is_in_check or @checks.is_empty() {
      fail line.problem("`{keyword}` belongs below a `check` line")
    }

    @checks[@checks.size - 1].read_line(keyword, edit line, @layout)
    return
  }

  @is_in_check = keyword == "check"
  match keyword {
    "country" => @read_country(edit line)
    "field" => field_lines.read_field(edit line, edit @layout)
    "groups" => field_lines.read_groups(edit line, edit @groups)
    "letters" => character_lines.read_letters(edit line, edit @letters)
    "alike" => character_lines.read_alike(edit line, edit @lookalikes)
    "label" => @labels.read_line(edit line)
    "check" => @read_check(edit line)
    "use" | "unchecked" => @branches.read_line(keyword, edit line, @layout, @checks)
    else => fail line.problem("no line begins with `{keyword}`")
  }
}

// country New Veldoria
fn Draft.read_country(edit self, edit line: Line) fails BadDescription {
  proved require line.read_count == 1

  claim if succeeds {
    old @name is none and @name is some(name) and meaning.says_name(line.words, name)
  }

  if @name is not none { fail line.problem("there's already a `country` line") }
  @name = line.rest("the country's name").join(" ")
}

// check main
fn Draft.read_check(edit self, edit line: Line) fails BadDescription {
  proved require line.read_count == 1 and line.words[0] == "check"

  claim if succeeds and line.is_done() { @adds_check(old @checks, line.words) }

  name = line.word("the check's name")
  if find_check(@checks, name) is not none { fail line.problem("there's already a check `{name}`") }
  @checks.push(CheckDraft.new(name, line))
}
