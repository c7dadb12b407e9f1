// The terms that the claims in acct.stet and promises.stet use, and a lemma that several share.

part of acct

// The typed characters, without any label and its colon.
spec fn Country.number_in(self, typed: [u8]) -> [u8] { typed[labels.start_of(@scheme, typed)..] }

// Whether the account has just these characters, as a whole, in its fields and in its groups.
spec fn Account.spells(self, number: [u8]) -> Bool {
  @number.bytes == number
    and @fields.flat_map(field => field.value.bytes) == number
    and @grouped.bytes.filter(c => c != ' ') == number.filter(c => c != ' ')
}

spec fn Country.lays_out(self, account: Account, number: [u8]) -> Bool {
  parts = @scheme.layout.parts(number)
  account.grouped.bytes == grouping.laid_out(number, parts, @scheme.groups)
    and account.fields.size == parts.size
    and every index, field in account.fields {
      field.name == @scheme.layout.fields[index].name and field.value.bytes == parts[index]
    }
}

// Whether a customer who meant this number might have typed these characters for it.
spec fn Country.could_mean(self, typed: [u8], meant: [u8]) -> Bool {
  @scheme.layout.is_well_formed(meant) and edits.is_within_one_slip(meant, typed)
}

// Whether the number that the customer meant may begin here: behind the label that's taken, or at 0
// if they meant no label. Only the text behind the label is ever searched, but `is_listed` shows
// that no label is taken in the second case.
spec fn Country.may_start_at(self, typed: [u8], start: Int) -> Bool {
  start == labels.start_of(@scheme, typed) or start == 0
}

// Whether it lists this slip, unmarked.
spec fn Rejection.points_to(self, kind: SlipKind, position: Int) -> Bool {
  any slip in @slips {
    slip.kind == kind and slip.position == position and not slip.is_unchecked
  }
}

// Whether no position is before `start`.
spec fn Rejection.is_past(self, start: Int) -> Bool {
  (every slip in @slips { slip.position >= start })
    and if @fault is :wrong_characters(positions) {
      every at in positions { at >= start }
    } else {
      true
    }
}

// Whether no position is after `end`.
spec fn Rejection.ends_by(self, end: Int) -> Bool {
  (every slip in @slips { slip.position <= end })
    and if @fault is :wrong_characters(positions) {
      every at in positions { at <= end }
    } else {
      true
    }
}

// The same rejection, with 0 for the position `start`.
spec fn Rejection.counted_from(self, start: Int) -> Rejection {
  require 0 <= start and @is_past(start)

  claim every slip in result.slips {
    slip.position + start <= Size.largest()
      and @slips.has(Slip { ..slip, position: slip.position + start })
  }

  claim every slip in @slips {
    result.slips.has(Slip { ..slip, position: slip.position - start })
  }

  Rejection {
    fault: if @fault is :wrong_characters(positions) {
      :wrong_characters(positions.map(position => position - start))
    } else {
      @fault
    },
    slips: @slips.map(slip => Slip { ..slip, position: slip.position - start }),
  }
}

// If the text from `start` on is a valid number with a slip, its unmarked slips are listed. So no
// label hides them.
proof fn is_listed(country: Country, meant: [u8], typed: Str, start: Size, position: Size) {
  spec whole = typing.characters(typed)

  require country.may_start_at(whole, start)
  require position <= meant.size and edits.has_slip_at(meant, whole[start..], position)

  claim if country.scheme.is_valid(meant) and country.check(typed) returns :rejected(rejection) {
    every slip: Slip {
      if not slip.is_unchecked and slips.explains(country.scheme, whole[start..], slip) {
        rejection.slips.has(Slip { ..slip, position: start + slip.position })
      }
    }
  }

  if country.scheme.is_valid(meant) and start == 0 {
    no_label_takes_a_number(country, meant, whole)
  }
}
