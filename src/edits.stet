// What an edit does to a list, for the claims about slips and labels.

// The list with `written` in place of as many items, from `start` on.
pub spec fn edited<T: Exact>(items: [T], start: Int, written: [T]) -> [T] {
  require 0 <= start <= items.size - written.size

  claim result.size == items.size
  claim every at in 0..items.size {
    identical(
      result[at],
      if start <= at < start + written.size { written[at - start] } else { items[at] },
    )
  }

  items[..start] + written + items[start + written.size..]
}

// Where the run of equal characters that has this position begins.
pub spec fn run_start(number: [u8], position: Int) -> Int {
  require 0 <= position < number.size

  claim 0 <= result <= position and (result == 0 or number[result - 1] != number[result])
  claim every at in result..=position { number[at] == number[position] }

  if position > 0 and number[position - 1] == number[position] {
    run_start(number, position - 1)
  } else {
    position
  }
}

// It makes no difference which character of a run is taken out.
pub proof fn any_of_a_run(number: [u8], position: Int) {
  require 0 <= position < number.size

  claim number.without(run_start(number, position)) == number.without(position)
}

// Whether `typed` is the number, as it is or with one wrong, swapped, missing or extra character.
pub spec fn is_within_one_slip(number: [u8], typed: [u8]) -> Bool {
  typed == number or any at in 0..=number.size { has_slip_at(number, typed, at) }
}

pub spec fn has_slip_at(number: [u8], typed: [u8], at: Int) -> Bool {
  (0 <= at < number.size == typed.size and typed == number.with_item_at(at, typed[at]))
    or (0 <= at < number.size - 1 and typed == edited(number, at, [number[at + 1], number[at]]))
    or (0 <= at < number.size and typed == number.without(at))
    or (0 <= at < typed.size and typed.without(at) == number)
}
