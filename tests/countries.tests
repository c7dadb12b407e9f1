// The countries that the tests of several topics share.

pub const marenia: Str = embed "../countries/marenia.txt"

pub const veldoria: Str = embed "../countries/veldoria.txt"

// It has no check.
pub const plain = """
  country Plainland
  field country is PL
  field branch 3 digits
  field account 4-6 digits A-F
  """

// A real scheme, whose published example shows that the arithmetic is the usual one.
pub const iban = """
  country British IBAN
  field country is GB
  field key 2 digits
  field bank 4 letters
  field branch 6 digits
  field account 8 digits
  groups 4
  letters A-Z=10
  check whole
    over bank branch account country key
    as one number
    modulus 97
    expect remainder 1
  use whole
  """

// It has one check digit, and a few lookalikes.
pub const tinyland = """
  country Tinyland
  field account 6 digits
  alike 1 7
  alike 0 O
  check main
    over account
    weights 1 2 from right adding digits
    modulus 10
    expect remainder 0
  use main
  """

// Its branches may have letters, and these lines begin at line 10.
pub fn mixland(exceptions: Str) -> Text {
  """
    country Mixland
    field branch 3 digits letters
    field account 3 digits
    letters A-Z=10
    check main
      over branch account
      weights 1 from left
      modulus 10
      expect remainder 0
    {exceptions}
    use main
    """
}
