// A country's fields, and how a number is split among them.

// Which characters a field may have.
pub type Pattern = any_of(List<u8>) | exactly(List<u8>)

// A field has `size` characters, and up to `stretch` more.
pub data Field { name: Text, size: Size, stretch: Size, pattern: Pattern }

pub fn Field.allows(self, at: Size, c: u8) -> Bool {
  match @pattern {
    :any_of(allowed) => allowed.has(c)
    :exactly(literal) => at < literal.size and literal[at] == c
  }
}

// Every character that the field may have, somewhere.
pub fn Field.characters(self) -> [u8] {
  match @pattern {
    :any_of(characters) | :exactly(characters) => characters
  }
}

pub type Layout {
  pub readonly fields: List<Field> = [],
  pub readonly shortest: Size = 0,
  pub readonly stretch: Size = 0,
}
  claim @shortest == @fields.sum(field => field.size)
  claim @stretch == @fields.sum(field => field.stretch)
  // So a number can be split in only one way.
  claim @fields.count(field => field.stretch > 0) <= 1

pub type BadField = same_name | second_stretch | too_long

pub fn Layout.new() -> Layout { Layout {} }

pub fn Layout.find(self, name: Str) -> Size? { @fields.find_where(field => field.name == name) }

// Returns the field at a position that `find` gave.
pub fn Layout.field(self, index: Size) -> read Field {
  @fields.get(index) else panic("fields are never removed")
}

pub fn Layout.add(edit self, take field: Field) fails BadField {
  if @find(field.name) is not none { fail :same_name }

  // With two fields that stretch, only spacing could say where one of them ends.
  if @stretch > 0 and field.stretch > 0 { fail :second_stretch }

  @shortest = Size.of(@shortest + field.size) else fail :too_long
  @stretch += field.stretch
  @fields.push(field)
}

// Returns each field's characters, or none if the number is too short or too long.
pub fn Layout.split(self, number: [u8]) -> List<List<u8>>? {
  claim (result is not none) == (@shortest <= number.size <= @shortest + @stretch)
  claim if result is some(parts) { @is_split(number, parts) }

  if not @shortest <= number.size <= @shortest + @stretch { return none }

  var parts = List<List<u8>>(), start = 0, spare = number.size - @shortest
  for index, field in @fields {
    invariant start + spare + @fields[index..].sum(rest => rest.size) == number.size
    invariant 0 <= spare <= @fields[index..].sum(rest => rest.stretch)
    invariant parts.flat_map(part => part) == number[..start]

    extra = min(spare, field.stretch)
    end = start + field.size + extra
    parts.push(number[start..end])
    (start, spare) = (end, spare - extra)
  }

  parts
}

// Whether `parts` is all of the number, in order, with a size that suits each field.
pub spec fn Layout.is_split(self, number: [u8], parts: [List<u8>]) -> Bool {
  parts.size == @fields.size
    and parts.flat_map(part => part) == number
    and every index, field in @fields {
      field.size <= parts[index].size <= field.size + field.stretch
    }
}

// Returns the positions in the number of the characters that their fields don't allow.
pub fn Layout.misfits(self, parts: [List<u8>]) -> List<Size> {
  require parts.size == @fields.size

  claim result.is_empty() == @allows(parts)

  var found = List<Size>(), position: Size = 0
  for index, field in @fields {
    for at, c in parts[index] {
      if not field.allows(at, c) { found.push(position) }
      position += 1
    }
  }

  found
}

pub spec fn Layout.allows(self, parts: [List<u8>]) -> Bool {
  parts.size == @fields.size and every index, field in @fields {
    every at, c in parts[index] {
      match field.pattern {
        :any_of(allowed) => allowed.has(c)
        :exactly(literal) => at < literal.size and literal[at] == c
      }
    }
  }
}
