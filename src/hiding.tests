import random { Rng }
import ./branches { Branches, Exception, Range }
import ./layout { Field }

// A field's length and characters.
const small_fields: List<(Size, Text)> = [
  (1, "0123"),
  (1, "01AZ"),
  (2, "09A"),
  (3, "1A"),
  (2, "012345"),
]

data Table { layout: Layout, exceptions: List<Exception>, first_hidden: Size? }

fn Table.search(self, steps: Size = max_steps) -> Unreached? {
  first_unreached(@layout, @exceptions.map(exception => exception.conditions[..]), steps)
}

// The table's rows in order, with the usual checks last.
fn Table.targets(self) -> List<Target> {
  List.filled_by(@exceptions.size, at => Target.exception(at)) + [Target.usual]
}

fn values_of(size: Size, characters: Str) -> List<List<u8>> {
  var values: List<List<u8>> = [[]]
  for _ in 0..size {
    values = values.flat_map(start => characters.bytes.map(c => start + [c]))
  }

  values
}

// Most ranges are narrow, so that a table has room for dozens of rows.
fn draw_range(edit rng: Rng, values: [List<u8>]) -> Range {
  low = rng.below(values.size)
  high = if rng.below(3) == 0 { low + rng.below(values.size - low) } else { low }
  Range { low: values[low], high: values[high] }
}

// Tries every number on each row. Nearly all the rows that would be hidden are left out.
fn draw_table(edit rng: Rng) -> Table {
  var layout = Layout.new(), columns = List<List<List<u8>>>(), left: List<List<List<u8>>> = [[]]
  while left.size < 150 {
    (size, characters) = small_fields[rng.below(small_fields.size)]
    layout.add(Field {
      name: "f{columns.size}",
      size,
      stretch: 0,
      pattern: :any_of(copy characters.bytes),
    })

    values = values_of(size, characters)
    left = left.flat_map(parts => values.map(value => parts + [value]))
    columns.push(values)
  }

  var exceptions = List<Exception>(), first_hidden: Size? = none
  for _ in 0..rng.below(100) {
    var fields = List.filled_by(columns.size, field => field), conditions = List<Condition>()
    rng.shuffle(edit fields)
    for field in fields.first_items(1 + rng.below(5)) {
      ranges = List.filled_by(1 + rng.below(2), _ => draw_range(edit rng, columns[field]))
      conditions.push(Condition { field, ranges })
    }

    exception = Exception { conditions, checks: [0] }
    alone = Branches { exceptions: [exception], usual: [] }
    count = left.size
    left.retain(parts => alone.checks_for(parts).is_empty())
    if left.size == count {
      if rng.below(30) > 0 { continue }
      first_hidden = first_hidden else exceptions.size
    }

    exceptions.push(exception)
  }

  if left.is_empty() { first_hidden = first_hidden else exceptions.size }
  Table { layout, exceptions, first_hidden }
}

// With few steps the turns are short, so that each search does a share of the work.
test "however few steps it has, it never passes a hidden row or calls a good one hidden" (
  seed: u32,
) {
  set_time_limit(120s)
  var rng = random.new(seed)
  drawn = draw_table(edit rng)
  targets = drawn.targets()
  hidden = drawn.first_hidden.map(row => Unreached { target: targets[row], doubt: :hidden })
  expect drawn.search() == hidden
  for steps in [0, 100, 300, 1000, 3000, 10_000, 30_000] {
    found = drawn.search(steps)
    if found is some(Unreached { target, doubt: :tangled }) {
      expect targets[..(drawn.first_hidden else drawn.exceptions.size) + 1].has(target)
    } else {
      expect found == hidden
    }
  }
}

test "the drawn tables are good and faulty, and some need more steps than they get" {
  var rng = random.new(1), kinds = Map<Text, Int>()
  for _ in 0..100 {
    drawn = draw_table(edit rng)
    found = drawn.search(1000)
    kinds.increment(found.map(unreached => "{unreached.doubt}") else "good")
  }

  expect kinds.size == 3 and kinds.all((_, count) => count >= 5)
}
