// Limits the work of a search, in a way that gives the same answer on every machine.

// A step is about the work of comparing two ranges. Any work that grows with the description has
// to be paid for in steps, or the limit wouldn't bound the time. The costs are rough weights, and
// changing any of them changes which descriptions reach the limit.
pub data Budget { left: Size }

// The last piece of work may cost more than is left.
pub fn Budget.spend(edit self, steps: Int) {
  proved require steps >= 0

  claim @left == max(old @left - steps, 0)

  @left = max(@left - steps, 0)
}
