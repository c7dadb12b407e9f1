// Checks foreign account numbers for a bank's teller software, which is written in C.
//
// This file has the interface, and what each call guarantees. promises.stet has the guarantees that
// compare several calls, or are about what the customer meant.

part promises, src/proofs/acct

// A panic would end the teller's program, so even each call of `panic` is proved to be out of
// reach.
must not panic

import ./src/description
import ./src/edits
import ./src/grouping
import ./src/labels
import ./src/layout
import ./src/lines { BadDescription }
import ./src/meaning
import ./src/scheme { Fault, Scheme }
import ./src/slips { Slip, SlipKind }
import ./src/typing

// One field of a number. Its value is text, so it keeps its leading zeros.
pub data Field { name: Text, value: Text }

// A number as it was typed, in capitals and without any label. `number` has no spacing, and
// `grouped` has the country's.
pub data Account { number: Text, grouped: Text, fields: List<Field> }

// `slips` has every place where one slip would explain the fault, with unmarked and then likely
// ones first. It never says what the right character is, since a guess could pay a stranger.
pub data Rejection { fault: Fault, slips: List<Slip> }

// `rejected` comes first so that a C struct that was only zeroed never reads as a good number.
pub type Verdict =
  | rejected(Rejection)
  // It fits the layout, but its branch has no known check.
  | unchecked(Account)
  // It fits the layout, and passes every check of its branch.
  | valid(Account)

// A compiled description. Nothing changes it, so several threads may use it at once.
pub type Country { scheme: Scheme }

// Compiles a country's description. Text comes in as bytes, here and below, since a Str that wasn't
// UTF-8 would abort the caller.
export fn Country.compile(text: [u8]) -> Country fails BadDescription {
  claim terminates

  // A description is either refused, or compiled to just what it says.
  claim if succeeds { meaning.describes(meaning.statements(text), result.scheme) }

  Country { scheme: description.compile(text) }
}

export fn Country.name(self) -> Str { @scheme.name }

// Checks a typed number, which may have a label in front. Positions in the verdict count from 0 at
// the start of the text, and leave out spacing.
export fn Country.check(self, typed: [u8]) -> Verdict {
  claim terminates

  claim (result is :valid(_))
    == (typed.utf8() is some(text) and @scheme.is_valid(@number_in(typing.characters(text))))
  claim (result is :unchecked(_))
    == (typed.utf8() is some(text) and @scheme.is_unchecked(@number_in(typing.characters(text))))

  // Nothing is corrected, no zero is dropped or added, and no label comes back.
  claim if result is :valid(account) | :unchecked(account) {
    typed.utf8() is some(text) and account.spells(@number_in(typing.characters(text)))
  }

  // Each field has its own name and characters, and the spaces fall where the country has them.
  claim if result is :valid(account) | :unchecked(account) {
    typed.utf8() is some(text) and @lays_out(account, @number_in(typing.characters(text)))
  }

  // A rejection names the right fault, and lists every slip that would explain it and no other.
  // None of its positions is in the label.
  claim if result is :rejected(rejection) {
    if typed.utf8() is some(text) {
      start = labels.start_of(@scheme, typing.characters(text))
      number = @number_in(typing.characters(text))
      rejection.is_past(start)
        and @scheme.has_fault(number, rejection.counted_from(start).fault)
        and slips.lists_all(@scheme, number, rejection.counted_from(start).slips)
    } else {
      rejection.fault is :not_text and rejection.slips.is_empty()
    }
  }

  text = typed.utf8() else return :rejected(Rejection { fault: :not_text, slips: [] })
  characters = typing.characters(text)
  start = labels.number_start(@scheme, characters)
  number = characters[start..]
  match @scheme.judge(number) {
    :faulty(fault) =>
      :rejected(Rejection { fault, slips: slips.find(@scheme, number) }.after(start))
    :unchecked(parts) => :unchecked(@account(number, parts))
    :valid(parts) => :valid(@account(number, parts))
  }
}

// Returns the byte offset in `typed` of each position, so that a screen can mark one. It's empty if
// the bytes aren't UTF-8.
export fn offsets(typed: [u8]) -> List<Size> {
  claim terminates

  if typed.utf8() is some(text) { typing.offsets(text) } else { [] }
}

fn Country.account(self, number: [u8], parts: [List<u8>]) -> Account {
  require parts.size == @scheme.layout.fields.size
  proved require @scheme.layout.permits_parts(parts) and parts.flat_map(part => part) == number

  claim result.spells(number)
  claim if parts == @scheme.layout.parts(number) { @lays_out(result, number) }

  proof layout.only_ascii(@scheme.layout, parts)
  var fields = List<Field>()
  for index, field in @scheme.layout.fields {
    fields.push(Field { name: field.name, value: as_text(parts[index]) })
  }

  grouped = if @scheme.groups.is_empty() {
    grouping.by_field(parts)
  } else {
    grouping.in_groups(number, @scheme.groups)
  }

  prove fields.flat_map(field => field.value.bytes) == number by {
    flat_map_same(fields, field => field.value.bytes, parts, part => part)
  }

  Account { number: as_text(number), grouped: as_text(grouped), fields }
}

// Moves each position past a label of this many characters.
fn Rejection.after(take self, start: Size) -> Rejection {
  proved require @ends_by(Size.largest() - start)

  claim result.is_past(start) and result.counted_from(start) == old self

  Rejection {
    fault: match take @fault {
      :wrong_characters(positions) => :wrong_characters(positions.map(position => position + start))
      other => other
    },
    slips: @slips.map(slip => Slip { ..slip, position: slip.position + start }),
  }
}

fn as_text(characters: [u8]) -> Text {
  proved require every c in characters { c < 128 }

  claim result.bytes == characters

  copy characters.utf8() else panic("a number's characters are ASCII")
}
