// The lines of a file, and the words of a picture.
import unicode
import ./pieces

// Says why a file can't be used, and which line to look at.
pub data Refusal { line: Int, reason: Text }

// A line as it's written, with any strokes.
pub data Line { number: Int, text: Str }

pub fn Line.refusal(self, reason: Str) -> Refusal { Refusal { line: @number, reason } }

// A line of a picture, with its words. `first_tab` is the number of this line, or of a line of
// strokes just above it, if that has a tab.
pub data SplitLine { whole: Line, words: List<Word>, first_tab: Int? }
  where words.size > 0 and every at in 1..words.size { words[at - 1].start <= words[at].start }

// A word covers the columns from `start` up to `end`. Strokes aren't words, but one that comes just
// before a word or is above it could be its sign.
pub type Word {
  pub readonly text: Str,
  pub readonly line: Int,
  pub readonly start: Int,
  pub readonly end: Int,
  pub readonly is_after_stroke: Bool,
  pub readonly dash_above: Int?,  // the line of the nearest short stroke above it, however far up
}
  claim not pieces.is_ascii_stroke(@text)

// A stroke that stands alone is never a word, as Word claims, so one that's found in a word has run
// into something else. A run of one or two characters is part of a name, as in D- or V++.
pub fn Word.touches_a_stroke(self) -> Bool {
  for at in 0..@text.size - 2 {
    if pieces.is_ascii_stroke(@text.bytes[at..at + 3]) { return true }
  }

  false
}

data Stroke { line: Int, start: Int, end: Int }

// Returns the lines that aren't empty or comments.
pub fn lines(text: Str) -> List<Line> {
  var found = List<Line>()
  for index, saved in text.lines() {
    // A byte-order mark begins a file, and so may begin any line once files have been joined.
    line = Line { number: index + 1, text: saved.trim_prefix("\u{feff}") }
    if is_comment(line.text) {
      // An editor may show the rest as lines of their own, which would be skipped with the comment.
      if line.text.chars.any(char => is_line_break(char)) {
        fail line.refusal("this comment has a line break other than LF or CR LF")
      }

      continue
    }

    if line.text.chars.any(char => char != '\t' and char.is_unsafe_to_print()) {
      fail line.refusal("this line has a control character")
    }

    if not line.text.chars.all(char => char.is_space()) { found.push(line) }
  }

  found
}

// A comment's # comes first and stands alone, so that a row isn't lost when its first pin is called
// #RESET, or is called # and has an outline before it.
fn is_comment(line: Str) -> Bool {
  unicode.trim(line).starts_with("#") and pieces.split(line).first()?.text == "#"
}

fn is_line_break(char: Char) -> Bool {
  char is '\n' | '\u{b}' | '\u{c}' | '\r' | '\u{85}' | '\u{2028}' | '\u{2029}'
}

// Returns the lines that have words, apart from comments.
pub fn split_lines(text: Str) -> List<SplitLine> {
  var found = List<SplitLine>(), first_tab: Int? = none
  var above = List<Stroke?>()  // The latest stroke in each column.
  for line in lines(text) {
    (words, strokes) = words_and_strokes(line, above)
    if words.is_empty() and strokes.is_empty() { continue }
    for stroke in strokes {
      above.grow_to(stroke.end, none)
      for column in stroke.start..stroke.end { above[column] = stroke }
    }

    if first_tab is none and line.text.has('\t') { first_tab = line.number }
    if not words.is_empty() {
      found.push(SplitLine { whole: line, words, first_tab: first_tab.take() })
    }
  }

  found
}

fn words_and_strokes(line: Line, above: [Stroke?]) -> (List<Word>, List<Stroke>) {
  var words = List<Word>(), strokes = List<Stroke>(), is_after_stroke = false
  for piece in pieces.split(line.text) {
    (start, end, is_stroke) = (piece.start, piece.end, piece.is_stroke())
    if is_stroke {
      strokes.push(Stroke { line: line.number, start, end })
    } else {
      dash_above = nearest_short_stroke(above, start, end)
      words.push(Word {
        text: piece.text,
        line: line.number,
        start,
        end,
        is_after_stroke,
        dash_above,
      })
    }

    is_after_stroke = is_stroke
  }

  (words, strokes)
}

// A stroke that's wider than the columns is a table's rule, which nobody would take for a sign.
fn nearest_short_stroke(above: [Stroke?], start: Int, end: Int) -> Int? {
  var nearest: Int? = none
  for column in start..min(end, above.size) {
    if above[column] is some(stroke) and stroke.end - stroke.start <= end - start {
      nearest = max(stroke.line, nearest else stroke.line)
    }
  }

  nearest
}
