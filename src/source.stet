// The lines of a file, and the words of a picture.
import unicode

// Says why a file can't be used, and which line to look at.
pub data Refusal { line: Int, reason: Text }

// A line as it's written, with any outlines.
pub data TextLine { number: Int, text: Str }

pub fn TextLine.refusal(self, reason: Str) -> Refusal { Refusal { line: @number, reason } }

// A word covers the columns from `start` up to `end`, as a terminal or an editor shows them.
// Strokes aren't words, but one that comes just before a word or is above it could be its sign.
pub data Word {
  text: Str,
  line: Int,
  start: Int,
  end: Int,
  is_after_stroke: Bool,
  dash_above: Int?,  // the line of the nearest short stroke above it, however far that is
}

// Where a piece of an outline or a leader line is. An upright bar isn't one.
data Stroke { line: Int, start: Int, end: Int }

// `first_tab` is the number of this line, or of an outline just above it, if that has a tab.
pub data Line { number: Int, text: Str, words: List<Word>, first_tab: Int? }
  where words.size > 0 and every at in 1..words.size { words[at - 1].start <= words[at].start }

pub fn Line.refusal(self, reason: Str) -> Refusal { Refusal { line: @number, reason } }

// Returns the lines that aren't empty or comments.
pub fn text_lines(text: Str) -> List<TextLine> {
  var found = List<TextLine>()
  for index, saved in text.lines() {
    // A byte-order mark begins a file, and so may begin any line once files have been joined.
    line = TextLine { number: index + 1, text: saved.trim_prefix("\u{feff}") }
    if is_comment(line.text) {
      // An editor may show the rest as lines of their own, which would be skipped with the comment.
      if line.text.chars.any(char => is_line_break(char)) {
        fail line.refusal("this comment has a line break other than LF or CR LF")
      }

      continue
    }

    if line.text.chars.any(char => char != '\t' and char.is_unsafe_to_print()) {
      fail line.refusal("this line has a control character")
    }

    if not line.text.chars.all(char => char.is_space()) { found.push(line) }
  }

  found
}

// Returns the lines that have words, apart from comments. Outlines and leader lines aren't words.
pub fn lines(text: Str) -> List<Line> {
  var found = List<Line>(), first_tab: Int? = none
  var above = List<Stroke?>()  // The latest stroke in each column.
  for text_line in text_lines(text) {
    (number, line) = (text_line.number, text_line.text)
    (words, strokes) = split(line, number, above)
    if words.is_empty() and strokes.is_empty() { continue }
    for stroke in strokes {
      above.grow_to(stroke.end, none)
      for column in stroke.start..stroke.end { above[column] = stroke }
    }

    if first_tab is none and line.has('\t') { first_tab = number }
    if not words.is_empty() {
      found.push(Line { number, text: line, words, first_tab: first_tab.take() })
    }
  }

  found
}

// A comment's # comes first and stands alone, so that a row isn't lost when its first pin is called
// #RESET, or is called # and has an outline before it.
fn is_comment(line: Str) -> Bool {
  if not unicode.trim(line).starts_with("#") { return false }
  (words, _) = split(line, 1, [])
  words.first()?.text == "#"
}

pub fn has_comment_or_outline(text: Str) -> Bool {
  (words, strokes) = split(text, 1, [])
  words.any(word => word.text == "#")
    or not strokes.is_empty()
    or text.chars.any(char => is_upright_bar(char))
}

fn is_line_break(char: Char) -> Bool {
  char is '\n' | '\u{b}' | '\u{c}' | '\r' | '\u{85}' | '\u{2028}' | '\u{2029}'
}

fn split(line: Str, number: Int, above: [Stroke?]) -> (List<Word>, List<Stroke>) {
  var words = List<Word>(), strokes = List<Stroke>()
  var rest = line, end = 0, is_after_stroke = false
  loop {
    (gap, after_gap) = unicode.split_prefix_where(rest, char => is_gap(char))
    first = after_gap.chars.first() else return (words, strokes)
    (text, after_text) = unicode.split_prefix_where(
      after_gap,
      char => not is_gap(char) and is_box_drawing(char) == is_box_drawing(first),
    )

    start = end + unicode.display_width(gap)
    end = start + unicode.display_width(text)
    is_stroke = is_box_drawing(first) or is_ascii_stroke(text)
    if is_stroke {
      strokes.push(Stroke { line: number, start, end })
    } else {
      dash_above = nearest_short_stroke(above, start, end)
      words.push(Word { text, line: number, start, end, is_after_stroke, dash_above })
    }

    is_after_stroke = is_stroke
    rest = after_text
  }
}

// A stroke that's wider than the columns is a table's rule, which nobody would take for a sign.
fn nearest_short_stroke(above: [Stroke?], start: Int, end: Int) -> Int? {
  var nearest: Int? = none
  for column in start..min(end, above.size) {
    if above[column] is some(stroke) and stroke.end - stroke.start <= end - start {
      nearest = max(stroke.line, nearest else stroke.line)
    }
  }

  nearest
}

fn is_gap(char: Char) -> Bool { char.is_space() or is_upright_bar(char) }
fn is_box_drawing(char: Char) -> Bool { char is '\u{2500}'..='\u{257f}' }

fn is_upright_bar(char: Char) -> Bool {
  char is '|' | '│' | '┃' | '║' | '┆' | '┇' | '┊' | '┋' | '╎' | '╏' | '╵' | '╷' | '╹' | '╻' | '╽'
    | '╿'
}

// A lone - stays a word, since it could be a voltage's sign.
fn is_ascii_stroke(word: Str) -> Bool { word.size > 1 and is_ascii_line(word.bytes) }

fn is_ascii_line(text: [u8]) -> Bool { text.all(byte => byte is '-' | '+' | '=') }

// A run of one or two is part of a name, as in D- or V++.
pub fn Word.touches_a_line(self) -> Bool {
  for at in 0..@text.size - 2 {
    if is_ascii_line(@text.bytes[at..at + 3]) { return true }
  }

  false
}
