// Which characters are easily taken for each other in a country's handwriting.

// Each character maps to all that share an `alike` line with it, which includes itself. So the
// search for slips takes no longer for a description that has many such lines.
pub type Lookalikes { by_character: Map<u8, List<u8>> = Map() }

pub fn Lookalikes.new() -> Lookalikes { Lookalikes {} }

pub fn Lookalikes.like(self, c: u8) -> [u8] {
  found = @by_character.get(c) else return []
  found
}

// Makes these characters alike to each other, but not to each other's lookalikes.
pub fn Lookalikes.add(edit self, characters: [u8]) {
  claim every one: u8 {
    every other: u8 {
      @like(one).has(other)
        == ((old self).like(one).has(other) or (characters.has(one) and characters.has(other)))
    }
  }

  for at, c in characters {
    invariant every one: u8 {
      every other: u8 {
        @like(one).has(other)
          == ((old self).like(one).has(other)
            or (characters[..at].has(one) and characters.has(other)))
      }
    }

    @by_character[c] = union(@like(c), characters)
  }
}

fn union(known: [u8], added: [u8]) -> List<u8> {
  claim every c: u8 { result.has(c) == (known.has(c) or added.has(c)) }

  known + added.filter(c => not known.has(c))
}
