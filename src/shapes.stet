// Where a range has digits, and where it has letters.

// What a range takes in one place.
pub type Kind = digit | letter | either

// `low` and `high` are the range's ends.
pub fn kind_at(low: [u8], high: [u8], at: Int) -> Kind {
  match (low.get(at), high.get(at)) {
    (some(one), some(other)) if one.is_digit() and other.is_digit() => :digit
    (some(one), some(other)) if one.is_letter() and other.is_letter() => :letter
    else => :either
  }
}

pub fn Kind.takes(self, c: u8) -> Bool {
  match self {
    :digit => c.is_digit()
    :letter => c.is_letter()
    :either => true
  }
}
