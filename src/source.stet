// The lines and words of a file of pictures.
import unicode

// Says why a file can't be used, and which line to look at.
pub data Refusal { line: Int, reason: Text }

pub data Line { number: Int, text: Str, words: List<Str> } where words.size > 0

pub fn Line.refusal(self, reason: Str) -> Refusal { Refusal { line: @number, reason } }

// Returns the lines that aren't blank or comments.
pub fn lines(text: Str) -> List<Line> {
  var found = List<Line>()
  for index, line in text.trim_prefix("\u{feff}").lines() {
    number = index + 1
    words = unicode.words(line)

    // A comment's # stands alone, so that a row isn't lost when its first pin is called #RESET.
    if words.is_empty() or words[0] == "#" { continue }
    for char in line.chars {
      if char != '\t' and char.is_unsafe_to_print() {
        fail Refusal { line: number, reason: "this line has a control character" }
      }
    }

    found.push(Line { number, text: line, words })
  }

  found
}
