// Compiles the lines that describe one check.

import ./arithmetic { Formula, Method, Modulus, Side, Weights }
import ./check { Check, Expected, Letters }
import ./layout { Field, Layout }
import ./lines { Amount, BadDescription, Line }

// What a `check` line and the lines below it have said so far.
pub type CheckDraft {
  pub readonly name: Text,
  line: Int,
  over: List<Size> = [],
  method: Method? = none,
  modulus: Modulus? = none,
  expected: Expected? = none,
}

pub fn CheckDraft.new(take name: Text, line: Int) -> CheckDraft { CheckDraft { name, line } }

pub fn is_keyword(word: Str) -> Bool { word is "over" | "weights" | "as" | "modulus" | "expect" }

pub fn CheckDraft.read_line(edit self, keyword: Str, edit line: Line, layout: Layout)
    fails BadDescription {
  match keyword {
    "over" if @over.is_empty() => @over = read_over(edit line, layout)
    "weights" if @method is none => @method = :weighted(read_weights(edit line))
    "as" if @method is none => {
      line.demand("one number")
      @method = :as_number
    }
    "modulus" if @modulus is none => {
      @modulus = Modulus.of(line.amount("the modulus"))
        else fail line.problem("a modulus has to be at least 2")
    }
    "expect" if @expected is none => @expected = read_expected(edit line)
    else => fail line.problem("this `{keyword}` clashes with an earlier line of check `{@name}`")
  }
}

// over bank branch account
fn read_over(edit line: Line, layout: Layout) -> List<Size> fails BadDescription {
  var over = List<Size>()
  for name in line.rest("the fields that the check covers") {
    field = find_field(layout, name, line)
    if over.has(field) { fail line.problem("`{name}` is named twice") }
    over.push(field)
  }

  over
}

pub fn find_field(layout: Layout, name: Str, line: Line) -> Size fails BadDescription {
  layout.find(name) else fail line.problem("there's no field `{name}` above this line")
}

// weights 2 1 from right adding digits
fn read_weights(edit line: Line) -> Weights fails BadDescription {
  var cycle: List<Amount> = [line.amount("a weight")]
  while not line.accept("from") { cycle.push(line.amount("`from left` or `from right`")) }

  start = Side.from_name(line.word("`left` or `right`"))
    else fail line.problem("expected `left` or `right`")

  adds_digits = line.accept("adding")
  if adds_digits { line.demand("digits") }
  Weights { cycle, start, adds_digits }
}

// expect remainder 1
fn read_expected(edit line: Line) -> Expected fails BadDescription {
  line.demand("remainder")
  :remainder(line.amount("the remainder"))
}

pub fn CheckDraft.problem(self, message: Str) -> BadDescription {
  BadDescription { line: @line, message: "check `{@name}` {message}" }
}

// Refuses a check that's incomplete, or that some well-formed number would have no answer for.
pub fn CheckDraft.finish(self, layout: Layout, letters: Letters) -> Check fails BadDescription {
  if @over.is_empty() { fail @problem("has no `over` line") }
  method = @method else fail @problem("has no `weights` or `as one number` line")
  modulus = @modulus else fail @problem("has no `modulus` line")
  expected = @expected else fail @problem("has no `expect` line")

  for field in @over { @demand_values(layout.field(field), letters) }
  if expected is :remainder(wanted) and wanted >= modulus {
    fail @problem("expects a remainder that isn't below its modulus")
  }

  Check { name: @name, over: @over, formula: Formula { method, modulus }, expected }
}

fn CheckDraft.demand_values(self, field: Field, letters: Letters) fails BadDescription {
  for c in field.characters() {
    if not c.is_digit() and not letters.has(c) {
      fail @problem("needs a value for the letter {Char(c)}, which `{field.name}` may have")
    }
  }
}
