// Works out the remainder of a list of values, exactly, however long the list is.

part proofs/arithmetic

import ./edits { edited }
import ./lines { Amount }

pub type Modulus = Amount where it >= 2
pub type Side = left | right

// The weights repeat, starting from one side. If `adds_digits`, a product of 14 counts as 1 + 4.
pub data Weights { cycle: List<Amount>, start: Side, adds_digits: Bool } where cycle.size > 0

// `as_number` writes the values side by side in decimal, and reads them as one number.
pub type Method = weighted(Weights) | as_number

pub data Formula { method: Method, modulus: Modulus }

// What one value does to a running remainder: it multiplies by `scale`, and then adds `addend`.
data Step { scale: Amount, addend: Amount }

pub fn Formula.remainder(self, values: [Amount]) -> Amount {
  claim result == exact_total(@method, values) % @modulus

  var remainder: Amount = 0
  for index, value in values {
    // Reducing at each step loses nothing, which is why no length can overflow.
    invariant remainder == exact_prefix(@method, values, index) % @modulus

    remainder = @apply(@step(value, index, values.size), remainder)
  }

  remainder
}

// A list of values, summed up from both ends. `before[i]` is the remainder of the first i values,
// and `after[i]` is one step that does the work of all the rest.
pub type Trace {
  pub readonly formula: Formula,
  pub readonly values: ProofOnly<List<Amount>>,
  before: List<Amount>,
  after: List<Step>,
} where before.size == after.size
  claim @before.size == @values.size + 1
  claim every index, remainder in @before {
    remainder == exact_prefix(@formula.method, @values, index) % @formula.modulus
  }
  claim every index, step in @after { @formula.does_the_rest(step, @values, index) }

pub fn Formula.trace(self, values: [Amount]) -> Trace {
  claim result.formula == self and result.values == values

  var before = List<Amount>.filled(values.size + 1, 0)
  for index, value in values {
    invariant before.size == values.size + 1

    proof step_forward(self, values, index)
    before[index + 1] = @apply(@step(value, index, values.size), before[index])
  }

  var after = List.filled(values.size + 1, Step { scale: 1, addend: 0 })
  for index, value in reverse values {
    invariant every done in index..=values.size { @does_the_rest(after[done], values, done) }

    proof step_back(self, values, index)
    after[index] = @chain(@step(value, index, values.size), after[index + 1])
  }

  Trace { formula: self, values: proof_only(values), before, after }
}

// Returns the remainder that the list would have with `written` in place of its values from `start`
// on.
pub fn Trace.remainder_with(self, start: Int, written: [Amount]) -> Amount {
  proved require 0 <= start <= @values.size - written.size

  claim result == exact_total(@formula.method, edited(@values, start, written)) % @formula.modulus

  count = @before.size - 1
  if not 0 <= start <= count - written.size { panic("an edit stays inside the list") }

  spec changed = edited(@values, start, written)
  var remainder = @before[start]
  for offset, value in written {
    invariant remainder == exact_prefix(@formula.method, changed, start + offset) % @formula.modulus

    remainder = @formula.apply(@formula.step(value, start + offset, count), remainder)
  }

  proof same_rest(@formula.method, @values, changed, start + written.size)
  proof ends_meet(@formula, changed, start + written.size)
  @formula.apply(@after[start + written.size], remainder)
}

fn Formula.chain(self, first: Step, second: Step) -> Step {
  Step { scale: @reduce(i128(first.scale) * second.scale), addend: @apply(second, first.addend) }
}

fn Formula.step(self, value: Amount, index: Size, count: Size) -> Step {
  require index < count

  claim result.scale == exact_scale(@method, value) % @modulus
  claim result.addend == exact_addend(@method, value, index, count) % @modulus

  match @method {
    :as_number => Step { scale: @reduce(shift(value)), addend: @reduce(value) }
    :weighted(weights) => {
      distance = if weights.start is :left { index } else { count - 1 - index }
      product = i128(value) * weights.cycle[distance % weights.cycle.size]
      Step {
        scale: 1,
        addend: @reduce(if weights.adds_digits { digit_sum(product) } else { product }),
      }
    }
  }
}

fn Formula.apply(self, step: Step, remainder: Amount) -> Amount {
  @reduce(i128(remainder) * step.scale + step.addend)
}

fn Formula.reduce(self, n: i128) -> Amount {
  require n >= 0

  Amount(Int(n % @modulus))
}

// Returns the power of ten that makes room for `value` at the end of a number.
fn shift(value: Amount) -> i128 {
  claim result == exact_shift(value)

  var power: i128 = 10
  while power <= value { power *= 10 }
  power
}

fn digit_sum(n: i128) -> i128 {
  require n >= 0

  claim result == exact_digit_sum(n)

  var sum: i128 = 0, rest = n
  while rest > 0 { (sum, rest) = (sum + rest % 10, rest / 10) }
  sum
}

// The total as it would be worked out on paper, with no limit on its size.
pub spec fn exact_total(method: Method, values: [Amount]) -> Int {
  exact_prefix(method, values, values.size)
}

// The same, for just the first `count` values.
spec fn exact_prefix(method: Method, values: [Amount], count: Int) -> Int {
  claim result >= 0

  if not 0 < count <= values.size { return 0 }
  before = exact_prefix(method, values, count - 1)
  value = values[count - 1]
  match method {
    :as_number => before * exact_shift(value) + value
    :weighted(weights) => {
      distance = if weights.start is :left { count - 1 } else { values.size - count }
      product = value * weights.cycle[distance % weights.cycle.size]
      before + if weights.adds_digits { exact_digit_sum(product) } else { product }
    }
  }
}

spec fn exact_shift(value: Int) -> Int {
  claim result >= 10

  if value < 10 { 10 } else { 10 * exact_shift(value / 10) }
}

spec fn exact_digit_sum(n: Int) -> Int {
  claim result >= 0

  if n <= 0 { 0 } else { n % 10 + exact_digit_sum(n / 10) }
}
