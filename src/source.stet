// The lines and words of a file of pictures.
import unicode

// Says why a file can't be used, and which line to look at.
pub data Refusal { line: Int, reason: Text }

// A word covers the columns from `start` up to `end`, as a terminal or an editor shows them.
pub data Word { text: Str, start: Int, end: Int }

pub data Line { number: Int, text: Str, words: List<Word> } where words.size > 0

pub fn Line.refusal(self, reason: Str) -> Refusal { Refusal { line: @number, reason } }

// Returns the lines that have words, apart from comments. Outlines and leader lines aren't words.
pub fn lines(text: Str) -> List<Line> {
  var found = List<Line>()
  for index, line in text.trim_prefix("\u{feff}").lines() {
    number = index + 1
    words = words_in(line)

    // A comment's # stands alone, so that a row isn't lost when its first pin is called #RESET.
    if words.is_empty() or words[0].text == "#" { continue }
    for char in line.chars {
      if char != '\t' and char.is_unsafe_to_print() {
        fail Refusal { line: number, reason: "this line has a control character" }
      }
    }

    found.push(Line { number, text: line, words })
  }

  found
}

fn words_in(line: Str) -> List<Word> {
  var found = List<Word>(), rest = line, column = 0
  loop {
    (gap, after_gap) = unicode.split_prefix_where(rest, char => is_gap(char))
    (text, after_word) = unicode.split_prefix_where(after_gap, char => not is_gap(char))
    if text.is_empty() { return found }

    start = column + unicode.display_width(gap)
    column = start + unicode.display_width(text)
    if not is_stroke(text) { found.push(Word { text, start, end: column }) }
    rest = after_word
  }
}

// The range holds Unicode's box-drawing characters.
fn is_gap(char: Char) -> Bool { char.is_space() or char is '|' | '\u{2500}'..='\u{257f}' }

// A lone - stays a word, since it could be a voltage's sign.
fn is_stroke(word: Str) -> Bool {
  word.size > 1 and word.bytes.all(byte => byte is '-' | '+' | '=')
}
