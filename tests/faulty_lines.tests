// Tests that a fault in any description is refused at its line. The messages are tested in src/,
// beside the code that reads each kind of line.

import random
import ../acct { Country }
import ../src/lines { BadDescription }
import ./countries { tinyland }
import ./made_up { draw_trial, pick }

test "a faulty `alike` line is refused with its number" {
  faulty = each("alike 1", "alike 1 7 1", "alike 17 4", "alike 0 o")
  expect Country.compile(tinyland.replace("alike 1 7", faulty)) fails BadDescription { line: 3, .. }
}

// The rest are on made-up countries.

test "a stray word is refused with its line, counting blank lines and comments" (seed: u32) {
  var rng = random.new(seed), lines = List<Text>()
  for line in draw_trial(edit rng).land.description().lines() {
    lines.push(line)
    if rng.below(3) == 0 { lines.push(pick(edit rng, ["", " \t\r", "# use nothing"])) }
  }

  expect Country.compile(lines.join("\n")) succeeds
  for at, line in lines {
    // Any word may be part of a name.
    if line.is_blank() or line.starts_with("#") or line.starts_with("country") { continue }
    var words: List<Text> = line.words().map(word => copy word), faulty = copy lines
    words.insert(rng.below(words.size + 1), "?")
    faulty[at] = words.join(" ")
    expect Country.compile(faulty.join("\n")) fails refusal and refusal.line == at + 1
  }
}

// These are all of Unicode's line breaks, any of which an editor may show as one.
const line_breaks: List<Text> = [
  "\n",
  "\r\n",
  "\r",
  "\u{b}",
  "\u{c}",
  "\u{85}",
  "\u{2028}",
  "\u{2029}",
]

test "however a line ends, the next one is read or the description is refused there" (seed: u32) {
  var rng = random.new(seed)
  description = draw_trial(edit rng).land.description()
  lines = description.lines().map(line => line + pick(edit rng, ["", " ", " # a note"]))
  for line_break in line_breaks {
    count = 1 + rng.below(lines.size - 1)
    mixed = lines[..count].join("\n") + line_break + lines[count..].join("\n")
    if line_break.ends_with("\n") {
      expect Country.compile(mixed) == Country.compile(description)
    } else {
      expect Country.compile(mixed) fails refusal and refusal.line == count
    }
  }
}

test "a check that's never used, or lacks a line that its key needs, is refused" (seed: u32) {
  var rng = random.new(seed)
  land = draw_trial(edit rng).land
  lines: List<Text> = land.description().lines().map(line => copy line)
  for index, sum in land.sums {
    check_line = 1 + (lines.find("check c{index}") else panic("each check has a line"))
    var unused = copy land
    unused.usual.retain(other => other != index)
    for edit rule in unused.rules { rule.sums.retain(other => other != index) }
    expect Country.compile(unused.description()) fails refusal and refusal.line == check_line

    :key(key) = sum.answer else continue
    for plain, _ in key.changes {
      var lacking = copy land
      if edit lacking.sums[index].answer is :key(fewer) { _ = fewer.changes.swap_remove(plain) }
      if land.spellings(key.field, plain).is_empty() {
        expect Country.compile(lacking.description()) fails refusal and refusal.line == check_line
      } else {
        expect Country.compile(lacking.description()) succeeds
      }
    }
  }
}

test "a garbled description is either refused or safe to use" (seed: u32) {
  var rng = random.new(seed)
  trial = draw_trial(edit rng)
  numbers = List.filled_by(4, _ => trial.draw_number(edit rng))
  lines = trial.land.description().lines().map(line => line.words().map(word => "{word}"))
  for _ in 0..10 {
    var garbled = copy lines
    at = rng.below(lines.size)
    match rng.below(4) {
      0 => _ = garbled.remove(at)
      1 => garbled.swap(at, rng.below(lines.size))
      2 => _ = garbled[at].remove(rng.below(lines[at].size))
      else => garbled[at][rng.below(lines[at].size)] = pick(edit rng, pick(edit rng, lines))
    }

    country = Country.compile(garbled.map(words => words.join(" ")).join("\n")) catch refusal {
      expect 0 <= refusal.line <= lines.size
      continue
    }

    for number in numbers {
      if country.check(number) is :valid(account) | :unchecked(account) {
        expect account.number == number
      }
    }
  }
}
