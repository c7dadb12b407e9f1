// Checks foreign account numbers for a bank's teller software, which is written in C.

// A panic would end the teller's program, so even each call of `panic` is proved to be out of
// reach.
must not panic

import ./src/description
import ./src/edits
import ./src/grouping
import ./src/labels
import ./src/layout
import ./src/lines { BadDescription }
import ./src/meaning
import ./src/scheme { Fault, Scheme }
import ./src/slips { Slip, SlipKind }
import ./src/typing

// One field of a number. Its value is text, so it keeps its leading zeros.
pub data Field { name: Text, value: Text }

// A number as it was typed, in capitals and without any label. `number` has no spacing, and
// `grouped` has the country's.
pub data Account { number: Text, grouped: Text, fields: List<Field> }

// `slips` has every place where one slip would explain the fault, with unmarked and then likely
// ones first. It never says what the right character is, since a guess could pay a stranger.
pub data Rejection { fault: Fault, slips: List<Slip> }

// `rejected` comes first so that a C struct that was only zeroed never reads as a good number.
pub type Verdict =
  | rejected(Rejection)
  // It fits the layout, but its branch has no known check.
  | unchecked(Account)
  // It fits the layout, and passes every check of its branch.
  | valid(Account)

// A compiled description. Nothing changes it, so several threads may use it at once.
pub type Country { scheme: Scheme }

// Compiles a country's description. Text comes in as bytes, here and below, since a Str that wasn't
// UTF-8 would abort the caller.
export fn Country.compile(text: [u8]) -> Country fails BadDescription {
  claim terminates

  // A description is either refused, or compiled to just what it says.
  claim if succeeds { meaning.describes(meaning.statements(text), result.scheme) }

  Country { scheme: description.compile(text) }
}

export fn Country.name(self) -> Str { @scheme.name }

// Checks a typed number, which may have a label in front. Positions in the verdict count from 0 at
// the start of the text, and leave out spacing.
export fn Country.check(self, typed: [u8]) -> Verdict {
  claim terminates

  claim (result is :valid(_))
    == (typed.utf8() is some(text) and @scheme.is_valid(@number_in(typing.characters(text))))
  claim (result is :unchecked(_))
    == (typed.utf8() is some(text) and @scheme.is_unchecked(@number_in(typing.characters(text))))

  // Nothing is corrected, no zero is dropped or added, and no label comes back.
  claim if result is :valid(account) | :unchecked(account) {
    typed.utf8() is some(text) and account.spells(@number_in(typing.characters(text)))
  }

  // Each field has its own name and characters, and the spaces fall where the country has them.
  claim if result is :valid(account) | :unchecked(account) {
    typed.utf8() is some(text) and @lays_out(account, @number_in(typing.characters(text)))
  }

  // A rejection names the right fault, and lists every slip that would explain it and no other.
  // None of its positions is in the label.
  claim if result is :rejected(rejection) {
    if typed.utf8() is some(text) {
      start = labels.start_of(@scheme, typing.characters(text))
      number = @number_in(typing.characters(text))
      rejection.is_past(start)
        and @scheme.has_fault(number, rejection.counted_from(start).fault)
        and slips.lists_all(@scheme, number, rejection.counted_from(start).slips)
    } else {
      rejection.fault is :not_text and rejection.slips.is_empty()
    }
  }

  text = typed.utf8() else return :rejected(Rejection { fault: :not_text, slips: [] })
  characters = typing.characters(text)
  start = labels.number_start(@scheme, characters)
  number = characters[start..]
  match @scheme.judge(number) {
    :faulty(fault) =>
      :rejected(Rejection { fault, slips: slips.find(@scheme, number) }.after(start))
    :unchecked(parts) => :unchecked(@account(number, parts))
    :valid(parts) => :valid(@account(number, parts))
  }
}

// Returns the byte offset in `typed` of each position, so that a screen can mark one. It's empty if
// the bytes aren't UTF-8.
export fn offsets(typed: [u8]) -> List<Size> {
  claim terminates

  if typed.utf8() is some(text) { typing.offsets(text) } else { [] }
}

fn Country.account(self, number: [u8], parts: [List<u8>]) -> Account {
  require parts.size == @scheme.layout.fields.size
  proved require @scheme.layout.permits_parts(parts) and parts.flat_map(part => part) == number

  claim result.spells(number)
  claim if parts == @scheme.layout.parts(number) { @lays_out(result, number) }

  proof layout.only_ascii(@scheme.layout, parts)
  var fields = List<Field>()
  for index, field in @scheme.layout.fields {
    fields.push(Field { name: field.name, value: as_text(parts[index]) })
  }

  grouped = if @scheme.groups.is_empty() {
    grouping.by_field(parts)
  } else {
    grouping.in_groups(number, @scheme.groups)
  }

  prove fields.flat_map(field => field.value.bytes) == number by {
    flat_map_same(fields, field => field.value.bytes, parts, part => part)
  }

  Account { number: as_text(number), grouped: as_text(grouped), fields }
}

// Moves each position past a label of this many characters.
fn Rejection.after(take self, start: Size) -> Rejection {
  proved require @ends_by(Size.largest() - start)

  claim result.is_past(start) and result.counted_from(start) == old self

  Rejection {
    fault: match take @fault {
      :wrong_characters(positions) => :wrong_characters(positions.map(position => position + start))
      other => other
    },
    slips: @slips.map(slip => Slip { ..slip, position: slip.position + start }),
  }
}

fn as_text(characters: [u8]) -> Text {
  proved require every c in characters { c < 128 }

  claim result.bytes == characters

  copy characters.utf8() else panic("a number's characters are ASCII")
}

// The typed characters, without any label and its colon.
spec fn Country.number_in(self, typed: [u8]) -> [u8] { typed[labels.start_of(@scheme, typed)..] }

// Whether no position is before `start`.
spec fn Rejection.is_past(self, start: Int) -> Bool {
  (every slip in @slips { slip.position >= start })
    and if @fault is :wrong_characters(positions) {
      every at in positions { at >= start }
    } else {
      true
    }
}

// Whether no position is after `end`.
spec fn Rejection.ends_by(self, end: Int) -> Bool {
  (every slip in @slips { slip.position <= end })
    and if @fault is :wrong_characters(positions) {
      every at in positions { at <= end }
    } else {
      true
    }
}

// The same rejection, with 0 for the position `start`.
spec fn Rejection.counted_from(self, start: Int) -> Rejection {
  require 0 <= start and @is_past(start)

  claim every slip in result.slips {
    slip.position + start <= Size.largest()
      and @slips.has(Slip { ..slip, position: slip.position + start })
  }

  claim every slip in @slips {
    result.slips.has(Slip { ..slip, position: slip.position - start })
  }

  Rejection {
    fault: if @fault is :wrong_characters(positions) {
      :wrong_characters(positions.map(position => position - start))
    } else {
      @fault
    },
    slips: @slips.map(slip => Slip { ..slip, position: slip.position - start }),
  }
}

// Whether the account has just these characters, as a whole, in its fields and in its groups.
spec fn Account.spells(self, number: [u8]) -> Bool {
  @number.bytes == number
    and @fields.flat_map(field => field.value.bytes) == number
    and @grouped.bytes.filter(c => c != ' ') == number.filter(c => c != ' ')
}

spec fn Country.lays_out(self, account: Account, number: [u8]) -> Bool {
  parts = @scheme.layout.parts(number)
  account.grouped.bytes == grouping.laid_out(number, parts, @scheme.groups)
    and account.fields.size == parts.size
    and every index, field in account.fields {
      field.name == @scheme.layout.fields[index].name and field.value.bytes == parts[index]
    }
}

// Whether it lists this slip, unmarked.
spec fn Rejection.points_to(self, kind: SlipKind, position: Int) -> Bool {
  any slip in @slips {
    slip.kind == kind and slip.position == position and not slip.is_unchecked
  }
}

// Two texts that differ only in their spacing get the same verdict, down to its positions.
pub proof fn spacing_is_ignored(country: Country, one: Str, other: Str) {
  require one.char_list().filter(c => not typing.is_spacing(c))
    == other.char_list().filter(c => not typing.is_spacing(c))

  claim if country.check(one) returns first and country.check(other) returns second {
    first == second
  }
}

// Behind a label, a number gets the answer that it gets alone, with its positions moved along.
pub proof fn a_label_only_moves_positions(country: Country, labeled: Str, alone: Str) {
  spec start = labels.start_of(country.scheme, typing.characters(labeled))

  require typing.characters(labeled)[start..] == typing.characters(alone)
  require labels.start_of(country.scheme, typing.characters(alone)) == 0

  claim if country.check(labeled) returns first and country.check(alone) returns second {
    if first is :rejected(mine) {
      mine.is_past(start) and second is :rejected(theirs) and mine.counted_from(start) == theirs
    } else {
      first == second
    }
  }
}

// Nothing is taken off a text that fits the layout, or off any text if the country has no labels.
// So such a text can't pass as a shorter number.
pub proof fn a_number_is_never_cut_short(country: Country, typed: Str) {
  spec whole = typing.characters(typed)

  require country.scheme.layout.is_well_formed(whole) or country.scheme.labels.is_empty()

  claim country.number_in(whole) == whole
  claim if country.check(typed) returns :valid(account) | :unchecked(account) {
    account.spells(whole)
  }

  if country.scheme.layout.is_well_formed(whole) { no_label_takes_a_number(country, whole, whole) }
}

// Whether a customer who meant this number might have typed these characters for it.
spec fn Country.could_mean(self, typed: [u8], meant: [u8]) -> Bool {
  @scheme.layout.is_well_formed(meant) and edits.is_within_one_slip(meant, typed)
}

// A number with at most one slip never loses its first characters to a label.
pub proof fn no_label_takes_a_number(country: Country, meant: [u8], typed: [u8]) {
  require country.could_mean(typed, meant)

  claim country.number_in(typed) == typed
}

// Behind any of its country's labels, such a number is read whole, and without the label.
pub proof fn just_the_label_is_taken(country: Country, label: Str, meant: [u8], typed: [u8]) {
  require country.could_mean(typed, meant)
  require any own in country.scheme.labels { own == label }

  claim country.number_in(label.bytes + [':'] + typed) == typed
  claim typed.first() == ':' or country.number_in(label.bytes + typed) == typed
}

// Whether a number that starts here is searched for slips. It's either behind the label that's
// taken, or it's all of the text.
spec fn Country.may_start_at(self, typed: [u8], start: Int) -> Bool {
  start == labels.start_of(@scheme, typed) or start == 0
}

// If the text from `start` on is a valid number with a slip, its unmarked slips are listed. So no
// label hides them.
proof fn is_listed(country: Country, meant: [u8], typed: Str, start: Size, position: Size) {
  spec whole = typing.characters(typed)

  require country.may_start_at(whole, start)
  require position <= meant.size and edits.has_slip_at(meant, whole[start..], position)

  claim if country.scheme.is_valid(meant) and country.check(typed) returns :rejected(rejection) {
    every slip: Slip {
      if not slip.is_unchecked and slips.explains(country.scheme, whole[start..], slip) {
        rejection.slips.has(Slip { ..slip, position: start + slip.position })
      }
    }
  }

  if country.scheme.is_valid(meant) and start == 0 {
    no_label_takes_a_number(country, meant, whole)
  }
}

// If a teller gets one character of a valid number wrong and it's rejected, that position is among
// the slips, and isn't marked as unchecked.
pub proof fn a_wrong_character_is_found(
  country: Country,
  meant: Str,
  typed: Str,
  start: Size,
  position: Size,
  c: u8,
) {
  spec right = country.number_in(typing.characters(meant))

  require country.may_start_at(typing.characters(typed), start)
  require position < right.size
    and typing.characters(typed)[start..] == right.with_item_at(position, c)

  claim if country.check(meant) returns :valid(_)
      and country.check(typed) returns :rejected(rejection) {
    rejection.points_to(:wrong, start + position)
  }

  is_listed(country, right, typed, start, position)
  slips.undoing_explains(country.scheme, right, position, c)
}

// So is a swap of two neighbors, which is always likely.
pub proof fn a_swap_is_found(
  country: Country,
  meant: Str,
  typed: Str,
  start: Size,
  position: Size,
) {
  spec right = country.number_in(typing.characters(meant))

  require country.may_start_at(typing.characters(typed), start)
  require position + 1 < right.size
    and typing.characters(typed)[start..]
      == right[..position] + [right[position + 1], right[position]] + right[position + 2..]

  claim if country.check(meant) returns :valid(_)
      and country.check(typed) returns :rejected(rejection) {
    rejection.slips.has(Slip {
      kind: :swapped,
      position: start + position,
      is_unchecked: false,
      is_likely: true,
    })
  }

  is_listed(country, right, typed, start, position)
  wrong = typing.characters(typed)[start..]
  swap = Slip { kind: :swapped, position, is_unchecked: false, is_likely: true }
  prove if country.scheme.is_valid(right) { slips.explains(country.scheme, wrong, swap) }
}

// So is a character that was dropped, at the start of its run, if at most 100 are left.
pub proof fn a_dropped_character_is_found(
  country: Country,
  meant: Str,
  typed: Str,
  start: Size,
  position: Size,
) {
  spec right = country.number_in(typing.characters(meant))

  require country.may_start_at(typing.characters(typed), start)
  require position < right.size <= 101
    and typing.characters(typed)[start..] == right.without(position)

  claim if country.check(meant) returns :valid(_)
      and country.check(typed) returns :rejected(rejection) {
    rejection.points_to(:missing, start + edits.run_start(right, position))
  }

  is_listed(country, right, typed, start, position)
  edits.any_of_a_run(right, position)
  slips.putting_back_explains(country.scheme, right, edits.run_start(right, position))
}

// So is any character that was added, at the start of its run, if that makes at most 100.
pub proof fn an_added_character_is_found(
  country: Country,
  meant: Str,
  typed: Str,
  start: Size,
  position: Size,
) {
  require country.may_start_at(typing.characters(typed), start)

  spec wrong = typing.characters(typed)[start..]

  require position < wrong.size <= 100
    and country.number_in(typing.characters(meant)) == wrong.without(position)

  claim if country.check(meant) returns :valid(_)
      and country.check(typed) returns :rejected(rejection) {
    rejection.points_to(:extra, start + edits.run_start(wrong, position))
  }

  is_listed(country, wrong.without(position), typed, start, position)

  // It's the same slip wherever in its run the character was added.
  edits.any_of_a_run(wrong, position)
  slips.taking_out_explains(country.scheme, wrong, edits.run_start(wrong, position))
}

// Two countries that differ only in their lookalikes give the same verdict, with the same fault,
// slips and marks. So all that may differ is which slips are likely, and their order.
pub proof fn lookalikes_only_rank_slips(one: Country, other: Country, typed: [u8]) {
  require one.scheme.judges_as(other.scheme) and one.scheme.groups == other.scheme.groups
  require one.scheme.labels == other.scheme.labels

  claim if one.check(typed) returns first and other.check(typed) returns second {
    if first is :rejected(mine) {
      second is :rejected(theirs)
        and mine.fault == theirs.fault
        and slips.are_among(mine.slips, theirs.slips)
        and slips.are_among(theirs.slips, mine.slips)
    } else {
      first == second
    }
  }

  if typed.utf8() is some(text)
      and one.check(typed) returns :rejected(mine)
      and other.check(typed) returns :rejected(theirs) {
    start = labels.start_of(one.scheme, typing.characters(text))
    number = typing.characters(text)[start..]
    (my_slips, their_slips) = (mine.counted_from(start).slips, theirs.counted_from(start).slips)

    // Neither list has a slip that the other lacks.
    slips.same_slips(one.scheme, other.scheme, number, my_slips, their_slips)
    slips.same_slips(other.scheme, one.scheme, number, their_slips, my_slips)
  }
}
