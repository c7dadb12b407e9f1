// Compiles a country's description, and judges it as a whole. README.md describes the language.

import ./branches { Branches }
import ./check { Check, Letters }
import ./check_lines { CheckDraft }
import ./draft
import ./hiding { Doubt }
import ./layout { Layout }
import ./lines { BadDescription }
import ./meaning
import ./scheme { Scheme }

// A description with several faults is refused for the first, in the order that's numbered here.
pub fn compile(description: [u8]) -> Scheme fails BadDescription {
  claim if succeeds { meaning.describes(meaning.statements(description), result) }

  // 1. A line that isn't UTF-8, or has a stray line break.
  statements = lines.split(description)

  // 2. An exception that may never apply, if it's above any faulty line.
  (said, faulty_line) = draft.read_lines(statements)
  usual_doubt = said.branches.demand_reach(said.layout)

  // 3. A faulty line.
  if faulty_line is some(problem) { fail problem }

  // 4. No name, and then no fields.
  name = said.name else fail BadDescription { line: 0, message: "there's no `country` line" }
  if said.layout.fields.is_empty() {
    fail BadDescription { line: 0, message: "there are no fields" }
  }

  // 5. A check that's incomplete, can't work or is never used.
  branches = said.branches.finish()
  checks = finish_checks(said.checks, said.layout, said.letters, branches, usual_doubt)

  // 6. A label that a number could be taken for.
  labels = said.labels.finish(said.layout)

  Scheme.new(
    name, said.layout, said.groups, said.letters, checks, branches, said.lookalikes, labels,
  )
}

// Refuses the first check that has any fault.
fn finish_checks(
  drafts: [CheckDraft],
  layout: Layout,
  letters: Letters,
  branches: Branches,
  usual_doubt: Doubt?,
) -> List<Check> fails BadDescription {
  proved require every each in drafts {
    each.suits(layout.fields.size) and each.is_faithful(layout.names())
  }

  claim if succeeds {
    result.size == drafts.size and every at, each in result {
      each.suits(layout.fields, letters)
        and each.name == drafts[at].name
        and meaning.says_check(drafts[at].source, layout.names(), each)
    }
  }

  var checks = List<Check>()
  for index, unfinished in drafts {
    invariant checks.size == index and every done, each in checks {
      each.name == drafts[done].name
        and meaning.says_check(drafts[done].source, layout.names(), each)
    }

    checks.push(unfinished.finish(layout, letters))
    demand_use(unfinished, index, branches, usual_doubt)
  }

  checks
}

// A check that no number is put through would let the failing ones by as unchecked.
fn demand_use(draft: CheckDraft, index: Size, branches: Branches, usual_doubt: Doubt?)
    fails BadDescription {
  // Each exception is known to apply to some number.
  if branches.exceptions.any(exception => exception.checks.has(index)) { return }
  if not branches.usual.has(index) { fail draft.problem("isn't named in any `use` line") }
  doubt = usual_doubt else return
  match doubt {
    :hidden => fail draft.problem("is never used, since the exceptions cover every branch")
    :tangled =>
      fail draft.problem("may never be used, since the exceptions overlap in too many ways")
  }
}
