// Why a list of values that's summed up from both ends gives the remainder of an edited one.

part of arithmetic

// Each value multiplies the total so far by its scale, and then adds its addend.
spec fn exact_scale(method: Method, value: Amount) -> Int {
  claim result >= 1

  if method is :as_number { exact_shift(value) } else { 1 }
}

spec fn exact_addend(method: Method, value: Amount, index: Int, count: Int) -> Int {
  require 0 <= index < count

  claim result >= 0

  :weighted(weights) = method else return value
  distance = if weights.start is :left { index } else { count - 1 - index }
  product = value * weights.cycle[distance % weights.cycle.size]
  if weights.adds_digits { exact_digit_sum(product) } else { product }
}

// So do all the values from `index` on, taken together.
spec fn rest_scale(method: Method, values: [Amount], index: Int) -> Int {
  decreases values.size - index
  claim result >= 0

  if not 0 <= index < values.size { return 1 }
  exact_scale(method, values[index]) * rest_scale(method, values, index + 1)
}

spec fn rest_addend(method: Method, values: [Amount], index: Int) -> Int {
  decreases values.size - index
  claim result >= 0

  if not 0 <= index < values.size { return 0 }
  exact_addend(method, values[index], index, values.size) * rest_scale(method, values, index + 1)
    + rest_addend(method, values, index + 1)
}

spec fn Formula.does_the_rest(self, step: Step, values: [Amount], index: Int) -> Bool {
  step.scale == rest_scale(@method, values, index) % @modulus
    and step.addend == rest_addend(@method, values, index) % @modulus
}

proof fn step_forward(formula: Formula, values: [Amount], index: Int) {
  spec m = formula.modulus
  spec before = exact_prefix(formula.method, values, index)

  require 0 <= index < values.size

  spec scale = exact_scale(formula.method, values[index])
  spec addend = exact_addend(formula.method, values[index], index, values.size)

  claim (before % m * (scale % m) + addend % m) % m
    == exact_prefix(formula.method, values, index + 1) % m
}

proof fn step_back(formula: Formula, values: [Amount], index: Int) {
  spec m = formula.modulus

  require 0 <= index < values.size

  spec scale = exact_scale(formula.method, values[index])
  spec addend = exact_addend(formula.method, values[index], index, values.size)
  spec later_scale = rest_scale(formula.method, values, index + 1)
  spec later_addend = rest_addend(formula.method, values, index + 1)

  claim scale % m * (later_scale % m) % m == rest_scale(formula.method, values, index) % m
  claim (addend % m * (later_scale % m) + later_addend % m) % m
    == rest_addend(formula.method, values, index) % m
}

proof fn total_splits(method: Method, values: [Amount], index: Int) {
  require 0 <= index <= values.size
  decreases values.size - index

  claim exact_total(method, values)
    == exact_prefix(method, values, index) * rest_scale(method, values, index)
      + rest_addend(method, values, index)

  if index < values.size { total_splits(method, values, index + 1) }
}

proof fn ends_meet(formula: Formula, values: [Amount], index: Int) {
  spec m = formula.modulus
  spec before = exact_prefix(formula.method, values, index)
  spec scale = rest_scale(formula.method, values, index)
  spec addend = rest_addend(formula.method, values, index)

  require 0 <= index <= values.size

  claim (before % m * (scale % m) + addend % m) % m == exact_total(formula.method, values) % m

  total_splits(formula.method, values, index)
}

proof fn same_rest(method: Method, one: [Amount], other: [Amount], index: Int) {
  require 0 <= index <= one.size == other.size
  require every at in index..one.size { one[at] == other[at] }
  decreases one.size - index

  claim rest_scale(method, one, index) == rest_scale(method, other, index)
  claim rest_addend(method, one, index) == rest_addend(method, other, index)

  if index < one.size { same_rest(method, one, other, index + 1) }
}
