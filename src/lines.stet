// Reads a country's description as lines of words.

import ./meaning

// Why a description was refused. Lines count from 1, and 0 stands for the whole description.
pub data BadDescription { line: Int, message: Text }

// Any number in a description. It has at most 18 digits, so a product of two is exact in an i128.
pub type Amount = Int where 0 <= it <= 999_999_999_999_999_999

// What a line said, with the line's number, for a fault that only shows once more has been read.
pub data Numbered<T> { line: Int, value: T }

// A line that isn't blank, and how many of its words have been read.
pub type Line {
  pub readonly number: Int,
  pub readonly words: List<Text>,
  pub readonly read_count: Size = 0,
}
  claim @read_count <= @words.size

// Splits a description into lines, without the comments, which run from a # to the end of a line.
pub fn split(description: [u8]) -> List<Line> fails BadDescription {
  claim if succeeds {
    result.map(line => line.words) == meaning.statements(description)
  }

  claim if succeeds {
    every line in result { line.read_count == 0 }
  }

  var found = List<Line>()
  unmarked = description.strip_prefix("\u{feff}") else description
  all = unmarked.split('\n').list()
  for index, bytes in all {
    // The lines so far have given just their own words.
    invariant found.map(line => line.words)
      == all[..index].map(line => line.cut('#').0.word_list()).filter(words => words.size > 0)

    number = index + 1
    if has_other_break(bytes) {
      fail BadDescription {
        line: number,
        message: "only a line feed may end a line, and this has another kind of break in it",
      }
    }

    text = bytes.cut('#').0.utf8() else fail BadDescription { line: number, message: "not UTF-8" }
    words: List<Text> = text.words().map(word => copy word)
    prove words == bytes.cut('#').0.word_list()
    if not words.is_empty() { found.push(Line { number, words }) }
  }

  found
}

// An editor may show any of these as the end of a line. What follows one would then look like a
// line of its own, but be lost in a comment or in the country's name.
const other_breaks: List<Text> = ["\r", "\u{b}", "\u{c}", "\u{85}", "\u{2028}", "\u{2029}"]

fn has_other_break(line: [u8]) -> Bool { other_breaks.any(other => line.trim().contains(other)) }

pub fn Line.problem(self, take message: Text) -> BadDescription {
  BadDescription { line: @number, message }
}

pub fn Line.is_done(self) -> Bool { @read_count >= @words.size }

// Reads the next word. `wanted` describes it, for the error if the line has ended.
pub fn Line.word(edit self, wanted: Str) -> Text fails BadDescription {
  word = copy @words.get(@read_count) else fail @problem("expected {wanted}")
  @read_count += 1
  word
}

pub fn Line.is_next(self, keyword: Str) -> Bool {
  @words.get(@read_count) is some(word) and word == keyword
}

// Reads the next word only if it's `keyword`.
pub fn Line.accept(edit self, keyword: Str) -> Bool {
  if not @is_next(keyword) { return false }
  @read_count += 1
  true
}

// Reads the words of `phrase`, which have to come next.
pub fn Line.demand(edit self, phrase: Str) fails BadDescription {
  spec wanted = phrase.bytes.word_list()

  claim if succeeds {
    @read_count == old @read_count + wanted.size and @words[old @read_count..@read_count] == wanted
  }

  for keyword in phrase.words() {
    invariant @read_count >= old @read_count
      and @words[old @read_count..@read_count] + _rest.remaining() == wanted

    if not @accept(keyword) { fail @problem("expected `{phrase}`") }
  }
}

// Reads all the words that are left, of which there has to be at least one.
pub fn Line.rest(edit self, wanted: Str) -> List<Text> fails BadDescription {
  claim if succeeds {
    result == @words[old @read_count..] and result.size > 0 and @is_done()
  }

  var words: List<Text> = [@word(wanted)]
  while not @is_done() { words.push(@word(wanted)) }
  words
}

pub fn Line.amount(edit self, wanted: Str) -> Amount fails BadDescription {
  word = @word(wanted)
  @to_amount(word)
}

pub fn Line.to_amount(self, word: Str) -> Amount fails BadDescription {
  claim if succeeds { meaning.says_number(word, result) }

  parse_amount(word) else fail @problem("`{word}` isn't a whole number of up to 18 digits")
}

fn parse_amount(word: Str) -> Amount? { Amount.of(try Int.of(try word.to_u64())) }

// Refuses any words that are left over, since ignoring one could change what the line means.
pub fn Line.finish(self) fails BadDescription {
  if @words.get(@read_count) is some(word) { fail @problem("didn't expect `{word}`") }
}

// Splits `low-high` into its ends. A word with no dash is both ends.
pub fn range_ends(word: Str) -> (Str, Str) {
  claim result.0 == meaning.low_end(word) and result.1 == meaning.high_end(word)

  (low, high) = word.cut('-')
  (low, high else low)
}
