// Puts the library's answers into a few words, so that a test can compare them with text.

import ../acct { Country }

// Returns a description that has these lines from line 2 on. Semicolons may separate them.
pub fn described(lines: Str) -> Text { "country Testland\n{lines.replace("; ", "\n")}" }

// Returns the line and the message with which such a description is refused, or else "accepted".
pub fn refusal(lines: Str) -> Text {
  _ = Country.compile(described(lines)) catch e { return "{e.line}: {e.message}" }
  "accepted"
}

// Returns the verdict with the grouped number, or else the fault.
pub fn outcome(description: Str, typed: [u8]) -> Text {
  match Country.compile(description).check(typed) {
    :valid(account) => "valid {account.grouped}"
    :unchecked(account) => "unchecked {account.grouped}"
    :rejected(rejection) => "{rejection.fault}"
  }
}

// Returns a rejected number's slips, as in "swapped 3 likely, wrong 0, missing 2 marked".
pub fn slips_of(description: Str, typed: Str) -> Text {
  :rejected(rejection) = Country.compile(description).check(typed) else panic("it wasn't rejected")
  rejection.slips
    .map(slip => {
      likely = if slip.is_likely { " likely" } else { "" }
      "{slip.kind} {slip.position}{likely}{if slip.is_unchecked { " marked" } else { "" }}"
    })
    .join(", ")
}
