// What the font file and the rules file have in common: lines of words, comments and numbers.
import unicode

// A mistake in an input file. It has no line if something is missing from the file as a whole.
pub data Mistake { line: Int?, message: Text }

pub data Line { number: Int, words: List<Text> } where words.size > 0

// Returns the lines that aren't blank or comments.
pub fn split(text: Str) -> List<Line> {
  var lines = List<Line>()
  for index, content in text.lines() {
    if parse(index + 1, content) is some(line) { lines.push(line) }
  }

  lines
}

// Returns none for a blank line or a comment. Words are normalized, so that ď is the same name
// whether it's typed as one character or as two.
pub fn parse(number: Int, text: Str) -> Line? {
  content = if number == 1 { text.trim_prefix("\u{feff}") } else { text }
  words = content.words().map(word => if word.is_ascii() { copy word } else { unicode.nfc(word) })
  if words.is_empty() or words[0].starts_with("//") { return none }
  Line { number, words }
}

pub fn Line.mistake(self, message: Str) -> Mistake { Mistake { line: @number, message } }

// Reads a whole number in `low..=high`. The message for any other word calls it `name`.
pub fn Line.integer(self, name: Str, word: Str, low: Int, high: Int) -> Int {
  claim if succeeds { low <= result <= high }

  if word.to_int() is some(value) and low <= value <= high { return value }
  fail @mistake("{name} has to be a whole number from {low} to {high}, not {word}")
}

// Reads a line such as "em 1000" into `slot`, which no earlier line may have filled.
pub fn Line.set_once(self, edit slot: Int?, low: Int, high: Int) {
  name = @words[0]
  [_, word] = @words else fail @mistake("expected: {name} NUMBER")
  if slot is not none { fail @mistake("{name} is given twice") }
  slot = @integer(name, word, low, high)
}

pub fn missing(what: Str) -> Mistake { Mistake { line: none, message: "there's no {what} line" } }
