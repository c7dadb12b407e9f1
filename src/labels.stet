// Finds where a number starts, in a typed text that may have a label such as IBAN in front.

import ./scheme { Scheme }
import ./slips

// Returns how many of the typed characters are a label and its colon, which may be none.
pub fn number_start(scheme: Scheme, typed: [u8]) -> Size {
  claim result == start_of(scheme, typed)

  var size: Size = 0
  for at, label in scheme.labels {
    invariant size == longest(scheme.labels[..at], typed)

    if typed.starts_with(label) { size = max(size, label.size) }
  }

  if size == 0 { return 0 }
  if typed.get(size) == ':' { return size + 1 }
  if could_be_all_number(scheme, typed, size) { 0 } else { size }
}

// A number may begin with a label's letters, or be mistyped so that it does. Taking those off could
// leave a stranger's number, or hide the slip.
fn could_be_all_number(scheme: Scheme, typed: [u8], label_size: Size) -> Bool {
  proved require label_size <= typed.size

  claim result == is_all_number(scheme, typed, label_size)

  :faulty(fault) = scheme.judge(typed) else return true
  if fault is :failed_check(_) { return true }
  scheme.judge(typed[label_size..]) is :faulty(_) and slips.has_unmarked(scheme, typed)
}

// Where the number starts.
pub spec fn start_of(scheme: Scheme, typed: [u8]) -> Int {
  claim 0 <= result <= typed.size

  size = longest(scheme.labels, typed)
  if has_colon(scheme, typed) { return size + 1 }
  if is_all_number(scheme, typed, size) { 0 } else { size }
}

// Whether the text begins with a label and a colon.
pub spec fn has_colon(scheme: Scheme, typed: [u8]) -> Bool {
  size = longest(scheme.labels, typed)
  0 < size < typed.size and typed[size] == ':'
}

spec fn is_all_number(scheme: Scheme, typed: [u8], label_size: Int) -> Bool {
  require 0 <= label_size <= typed.size

  scheme.is_well_formed(typed)
    or (scheme.rejects(typed[label_size..]) and slips.is_nearly_valid(scheme, typed))
}

// The size of the longest label that the text begins with, or 0.
pub spec fn longest(labels: [Text], typed: [u8]) -> Int {
  claim 0 <= result <= typed.size
  claim result == 0 or any label in labels { label.bytes == typed[..result] }
  claim every label in labels { not label.bytes.is_prefix_of(typed) or label.size <= result }

  last = labels.last() else return 0
  others = longest(labels[..labels.size - 1], typed)
  if last.bytes.is_prefix_of(typed) { max(others, last.size) } else { others }
}

// Lookalikes have no say in whether a label is taken.
pub proof fn same_start(one: Scheme, other: Scheme, typed: [u8]) {
  require one.judges_as(other), one.labels == other.labels

  claim start_of(one, typed) == start_of(other, typed)

  // One slip would make the text valid in both countries, or in neither.
  slips.nearly_valid_in_both(one, other, typed)
  slips.nearly_valid_in_both(other, one, typed)
}
