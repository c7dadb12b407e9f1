// Finds where a number starts, in a typed text that may have a label such as IBAN in front.

import ./scheme { Scheme }

// Returns how many of the typed characters are a label and its colon, which may be none.
pub fn number_start(scheme: Scheme, typed: [u8]) -> Size {
  claim result == start_of(scheme, typed)

  var size: Size = 0
  for label in scheme.labels {
    if typed.starts_with(label) { size = max(size, label.size) }
  }

  if size > 0 and typed.get(size) == ':' { size + 1 } else { size }
}

// Where the number starts.
pub spec fn start_of(scheme: Scheme, typed: [u8]) -> Int {
  claim 0 <= result <= typed.size

  size = longest(scheme.labels, typed)
  if 0 < size < typed.size and typed[size] == ':' { size + 1 } else { size }
}

// The size of the longest label that the text begins with, or 0.
pub spec fn longest(labels: [Text], typed: [u8]) -> Int {
  claim 0 <= result <= typed.size
  claim result == 0 or any label in labels { label.bytes == typed[..result] }
  claim every label in labels { not label.bytes.is_prefix_of(typed) or label.size <= result }

  last = labels.last() else return 0
  others = longest(labels[..labels.size - 1], typed)
  if last.bytes.is_prefix_of(typed) { max(others, last.size) } else { others }
}
