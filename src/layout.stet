// A country's fields, and how a number is split among them.
//
// A function whose name begins with `allows` is code that runs. The one with `permits` in its place
// is its spec, which only claims use.

part proofs/layout

import ./edits { edited }

// Which characters a field may have.
pub type Pattern = any_of(List<u8>) | exactly(List<u8>)

// A field has `size` characters, and up to `stretch` more.
pub data Field { name: Text, size: Size, stretch: Size, pattern: Pattern }

pub fn Field.allows(self, at: Size, c: u8) -> Bool {
  claim result == @permits(at, c)

  match @pattern {
    :any_of(allowed) => allowed.has(c)
    :exactly(literal) => at < literal.size and literal[at] == c
  }
}

// Every character that the field may have, somewhere.
pub fn Field.characters(self) -> [u8] {
  match @pattern {
    :any_of(characters) | :exactly(characters) => characters
  }
}

pub type Layout {
  pub readonly fields: List<Field> = [],
  pub readonly shortest: Size = 0,
  pub readonly stretch: Size = 0,
}
  claim @shortest == @fields.sum(field => field.size)
  claim @stretch == @fields.sum(field => field.stretch)
  // So a number can be split in only one way.
  claim @fields.count(field => field.stretch > 0) <= 1
  claim every field in @fields { field.is_plain() }

pub type BadField = same_name | second_stretch | too_long

pub fn Layout.new() -> Layout { Layout {} }

pub fn Layout.find(self, name: Str) -> Size? { @fields.find_where(field => field.name == name) }

// Returns the field at a position that `find` gave.
pub fn Layout.field(self, index: Size) -> read Field {
  proved require index < @fields.size

  @fields.get(index) else panic("fields are never removed")
}

pub fn Layout.add(edit self, take field: Field) fails BadField {
  proved require field.is_plain()

  claim @fields == if succeeds { old @fields + [field] } else { old @fields }

  if @find(field.name) is not none { fail :same_name }

  // With two fields that stretch, only spacing could say where one of them ends.
  if @stretch > 0 and field.stretch > 0 { fail :second_stretch }

  @shortest = Size.of(@shortest + field.size) else fail :too_long
  @stretch += field.stretch
  @fields.push(field)
}

pub fn Layout.allows_size(self, size: Int) -> Bool {
  claim result == @permits_size(size)

  @shortest <= size <= @shortest + @stretch
}

// Whether a number may have `c` at this position, if it has `spare` more characters than the
// shortest.
pub fn Layout.allows_at(self, spare: Size, position: Size, c: u8) -> Bool {
  claim result == @permits_at(spare, position, c)

  var at = position
  for field in @fields {
    size = field.size + if field.stretch > 0 { spare } else { 0 }
    if at < size { return field.allows(at, c) }
    at -= size
  }

  false
}

// Returns each field's characters, or none if the number is too short or too long.
pub fn Layout.split(self, number: [u8]) -> List<List<u8>>? {
  claim (result is not none) == @permits_size(number.size)
  claim if result is some(parts) { parts == @parts(number) and @is_split(number, parts) }

  if not @allows_size(number.size) { return none }

  var parts = List<List<u8>>(), start = 0, spare = number.size - @shortest
  for index, field in @fields {
    invariant start + spare + @fields[index..].sum(rest => rest.size) == number.size
    invariant 0 <= spare <= @fields[index..].sum(rest => rest.stretch)
    invariant parts.flat_map(part => part) == number[..start]
    invariant start == @start(number.size, index)
    invariant if @fields[..index].count(f => f.stretch > 0) == 0 {
      spare == number.size - @shortest
    }

    invariant parts.size == index and every done in 0..index { parts[done] == @parts(number)[done] }

    prove if field.stretch > 0 {
      @fields[..index].count(f => f.stretch > 0) == 0
        and @fields[index + 1..].count(f => f.stretch > 0) == 0
    }

    prove if field.stretch > 0 { @fields[index + 1..].sum(rest => rest.stretch) == 0 }
    extra = min(spare, field.stretch)
    end = start + field.size + extra
    parts.push(number[start..end])
    (start, spare) = (end, spare - extra)
  }

  parts
}

// Returns the positions in the number of the characters that their fields don't allow.
pub fn Layout.misfits(self, parts: [List<u8>]) -> List<Size> {
  spec number = parts.flat_map(part => part)

  require parts.size == @fields.size
  proved require number.size <= Size.largest()
    and @permits_size(number.size)
    and parts == @parts(number)

  claim result == range_list(0, number.size).filter(position => @is_misfit(number, position))
  claim result.is_empty() == @permits_parts(parts)

  proof tiles(self, number)
  var found = List<Size>(), position: Size = 0
  for index, field in @fields {
    invariant position == @start(number.size, index)
    invariant found.is_empty() == every done in 0..index { @fields[done].permits_all(parts[done]) }

    for at, c in parts[index] {
      invariant position == @start(number.size, index) + at
      invariant found == range_list(0, position).filter(done => @is_misfit(number, done))
      invariant found.is_empty()
        == ((every done in 0..index { @fields[done].permits_all(parts[done]) })
          and every done in 0..at { field.permits(done, parts[index][done]) })

      proof misfit_at(self, number, index, at)
      if not field.allows(at, c) { found.push(position) }
      position += 1
    }
  }

  found
}

pub spec fn Field.permits(self, at: Int, c: u8) -> Bool {
  match @pattern {
    :any_of(allowed) => allowed.has(c)
    :exactly(literal) => 0 <= at < literal.size and literal[at] == c
  }
}

// Whether all that the field allows are digits and capital letters.
pub spec fn Field.is_plain(self) -> Bool {
  every c in @characters() { c is '0'..='9' | 'A'..='Z' }
}

pub spec fn Field.permits_all(self, part: [u8]) -> Bool {
  every at, c in part { @permits(at, c) }
}

// Whether a number may have this many characters.
pub spec fn Layout.permits_size(self, size: Int) -> Bool {
  @shortest <= size <= @shortest + @stretch
}

// Where a field starts in a number of this size. The field that stretches has all the spare
// characters.
pub spec fn Layout.start(self, size: Int, index: Int) -> Int {
  if not 0 < index <= @fields.size { return 0 }
  before = @fields[index - 1]
  @start(size, index - 1) + before.size + if before.stretch > 0 { size - @shortest } else { 0 }
}

// Each field's characters, for a number whose size fits.
pub spec fn Layout.parts(self, number: [u8]) -> [List<u8>] {
  claim result.size == @fields.size

  range_list(0, @fields.size).map(index => {
    (start, end) = (@start(number.size, index), @start(number.size, index + 1))
    if 0 <= start <= end <= number.size { number[start..end] } else { [] }
  })
}

// Whether `parts` is all of the number, in order, with a size that suits each field.
pub spec fn Layout.is_split(self, number: [u8], parts: [List<u8>]) -> Bool {
  parts.size == @fields.size
    and parts.flat_map(part => part) == number
    and every index, field in @fields {
      field.size <= parts[index].size <= field.size + field.stretch
    }
}

pub spec fn Layout.permits_parts(self, parts: [List<u8>]) -> Bool {
  parts.size == @fields.size and every index, field in @fields { field.permits_all(parts[index]) }
}

// Whether the number fits the layout, in its length and in each of its characters.
pub spec fn Layout.is_well_formed(self, number: [u8]) -> Bool {
  @permits_size(number.size) and @permits_parts(@parts(number))
}

// Whether the character at this position is in a field that doesn't allow it there.
pub spec fn Layout.is_misfit(self, number: [u8], position: Int) -> Bool {
  0 <= position < number.size and any index, field in @fields {
    start = @start(number.size, index)
    start <= position < @start(number.size, index + 1)
      and not field.permits(position - start, number[position])
  }
}

pub spec fn Layout.permits_at(self, spare: Int, position: Int, c: u8) -> Bool {
  permits_among(@fields, spare, position, c)
}

spec fn permits_among(fields: [Field], spare: Int, at: Int, c: u8) -> Bool {
  field = fields.first() else return false
  size = field.size + if field.stretch > 0 { spare } else { 0 }
  if at < size { field.permits(at, c) } else { permits_among(fields[1..], spare, at - size, c) }
}

pub spec fn Layout.names(self) -> [List<u8>] { @fields.map(field => field.name.bytes) }
