// Compiles the `label` lines.

import ./clashes
import ./layout { Layout }
import ./lines { BadDescription, Line, Numbered }
import ./meaning { Word }

// What those lines have said so far. Each label has its words run together.
pub type LabelsDraft { numbered: List<Numbered<Text>> = [] }
  claim every each in @numbered { not each.value.bytes.has(':') }

pub fn LabelsDraft.new() -> LabelsDraft { LabelsDraft {} }

// label ACCOUNT NO
pub fn LabelsDraft.read_line(edit self, edit line: Line) fails BadDescription {
  proved require line.read_count == 1

  claim if succeeds { adds_label((old self).texts(), line.words, @texts()) }

  words = line.rest("a label, such as IBAN")
  for word in words {
    if not word.bytes.all(c => c is 'A'..='Z') {
      fail line.problem("`{word}` may only have the capital letters A to Z")
    }
  }

  @numbered.push(Numbered { line: line.number, value: words.join("") })
}

// Refuses the first label that a number could be taken for.
pub fn LabelsDraft.finish(self, layout: Layout) -> List<Text> fails BadDescription {
  claim if succeeds { result == @texts() and clashes.are_safe(layout, result) }
  claim if succeeds {
    every label in result { not label.bytes.has(':') }
  }

  labels: List<Text> = @numbered.map(each => copy each.value)
  at = clashes.first_unsafe(layout, labels) else return labels
  fail BadDescription {
    line: @numbered[at].line,
    message: "a number could be taken for this label",
  }
}

pub spec fn LabelsDraft.texts(self) -> [Text] { @numbered.map(each => each.value) }

pub spec fn adds_label(before: [Text], words: [Word], after: [Text]) -> Bool {
  added = after.last() else return false
  after == before + [added] and meaning.says_label(words, added)
}
