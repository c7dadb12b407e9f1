// A compiled description, and what it makes of a number.

import ./branches { Branches }
import ./check { Check, Letters }
import ./clashes
import ./grouping { GroupSize }
import ./layout { Layout }
import ./lookalikes { Lookalikes }

pub type Scheme {
  pub readonly name: Text,
  pub readonly layout: Layout,
  // If this is empty, each field is one group.
  pub readonly groups: List<GroupSize>,
  pub readonly letters: Letters,
  pub readonly checks: List<Check>,
  pub readonly branches: Branches,
  pub readonly lookalikes: Lookalikes,
  // Each has its words run together, since spacing doesn't count in a typed text.
  pub readonly labels: List<Text>,
}
  // Checking a number relies on these, so compiling has to prove them.
  claim every each in @checks { each.suits(@layout.fields, @letters) }
  claim @branches.suits(@layout.fields.size, @checks.size)
  claim clashes.are_safe(@layout, @labels)
  claim every label in @labels { not label.bytes.has(':') }

pub fn Scheme.new(
  take name: Text,
  take layout: Layout,
  take groups: List<GroupSize>,
  take letters: Letters,
  take checks: List<Check>,
  take branches: Branches,
  take lookalikes: Lookalikes,
  take labels: List<Text>,
) -> Scheme {
  proved require every each in checks { each.suits(layout.fields, letters) }
  proved require branches.suits(layout.fields.size, checks.size)
  proved require clashes.are_safe(layout, labels)
  proved require every label in labels { not label.bytes.has(':') }

  Scheme { name, layout, groups, letters, checks, branches, lookalikes, labels }
}

// Why a number was rejected.
pub type Fault =
  // The bytes aren't UTF-8.
  | not_text
  // It needs at least this many characters.
  | too_short(Size)
  // It may have at most this many characters.
  | too_long(Size)
  // The characters at these positions aren't allowed in their fields.
  | wrong_characters(List<Size>)
  // It fails the check with this name, which is the first that it fails.
  | failed_check(Text)

// A number that isn't rejected comes with the characters of each field.
pub type Finding = faulty(Fault) | unchecked(List<List<u8>>) | valid(List<List<u8>>)

pub fn Scheme.judge(self, number: [u8]) -> Finding {
  claim (result is :valid(_)) == @is_valid(number)
  claim (result is :unchecked(_)) == @is_unchecked(number)
  claim if result is :valid(parts) | :unchecked(parts) {
    parts == @layout.parts(number) and @layout.is_split(number, parts)
  }

  claim if result is :faulty(fault) { @has_fault(number, fault) }

  parts = @layout.split(number) else {
    if number.size < @layout.shortest { return :faulty(:too_short(@layout.shortest)) }
    return :faulty(:too_long(@layout.shortest + @layout.stretch))
  }

  misfits = @layout.misfits(parts)
  if not misfits.is_empty() { return :faulty(:wrong_characters(misfits)) }

  applicable = @branches.checks_for(parts)
  if applicable.is_empty() { return :unchecked(parts) }
  for index in applicable {
    applied = @check_at(index)
    proof check.reads_any(applied, @layout, @letters, parts)
    if not applied.passes(@letters, parts) { return :faulty(:failed_check(applied.name)) }
  }

  :valid(parts)
}

pub fn Scheme.check_at(self, index: Size) -> read Check {
  proved require index < @checks.size

  @checks.get(index) else panic("compiling made sure that each check that's used exists")
}

// The number fits the layout, its branch has a check, and it passes all that the branch has.
pub spec fn Scheme.is_valid(self, number: [u8]) -> Bool {
  parts = @layout.parts(number)
  applicable = @branches.applicable(parts)
  @layout.is_well_formed(number)
    and applicable.size > 0
    and every index in applicable { @check_holds(index, parts) }
}

// The number fits the layout, and its branch has no check.
pub spec fn Scheme.is_unchecked(self, number: [u8]) -> Bool {
  @layout.is_well_formed(number) and @branches.applicable(@layout.parts(number)).size == 0
}

pub spec fn Scheme.rejects(self, number: [u8]) -> Bool {
  not @is_valid(number) and not @is_unchecked(number)
}

pub spec fn Scheme.check_holds(self, index: Size, parts: [List<u8>]) -> Bool {
  index < @checks.size and @checks[index].holds(@letters, parts)
}

// Whether the two have the same layout, letter values, checks and branches.
pub spec fn Scheme.judges_as(self, other: Scheme) -> Bool {
  identical(@layout, other.layout)
    and identical(@letters, other.letters)
    and identical(@checks, other.checks)
    and identical(@branches, other.branches)
}

// Whether this is the fault to report. Length comes first, then characters, and then checks.
pub spec fn Scheme.has_fault(self, number: [u8], fault: Fault) -> Bool {
  parts = @layout.parts(number)
  match fault {
    :not_text => false
    :too_short(least) => least == @layout.shortest and number.size < least
    :too_long(most) => most == @layout.shortest + @layout.stretch and number.size > most
    :wrong_characters(positions) => @layout.permits_size(number.size)
      and positions.size > 0
      and positions
        == range_list(0, number.size).filter(position => @layout.is_misfit(number, position))
    :failed_check(name) => {
      applicable = @branches.applicable(parts)
      @layout.is_well_formed(number) and any at, index in applicable {
        index < @checks.size
          and @checks[index].name == name
          and not @check_holds(index, parts)
          and every earlier in 0..at { @check_holds(applicable[earlier], parts) }
      }
    }
  }
}
