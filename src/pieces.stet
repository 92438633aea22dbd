// Cuts text into words and strokes. A stroke is part of an outline or a leader, which users and
// messages call a line. In the code, a line is always a line of text.
import unicode

// A word or a stroke. It covers the columns from `start` up to `end`, as a terminal or an editor
// shows them. An upright bar is neither, and only separates pieces.
pub data Piece { text: Str, start: Int, end: Int, is_box_drawing: Bool }

pub fn Piece.is_stroke(self) -> Bool { @is_box_drawing or is_ascii_stroke(@text) }

pub type Pieces { rest: Str, column: Int }

pub fn split(text: Str) -> Pieces { Pieces { rest: text, column: 0 } }

pub Pieces is Iterator {
  // This runs for every word, and is measurably slower if it isn't inline.
  inline fn next(edit self) -> Piece? {
    (gap, after_gap) = unicode.split_prefix_where(@rest, char => is_gap(char))
    is_box = is_box_drawing(try after_gap.chars.first())
    (text, after_text) = unicode.split_prefix_where(
      after_gap,
      char => not is_gap(char) and is_box_drawing(char) == is_box,
    )

    start = @column + unicode.display_width(gap)
    @column = start + unicode.display_width(text)
    @rest = after_text
    Piece { text, start, end: @column, is_box_drawing: is_box }
  }
}

fn is_gap(char: Char) -> Bool { char.is_space() or is_upright_bar(char) }
fn is_box_drawing(char: Char) -> Bool { char is '\u{2500}'..='\u{257f}' }

pub fn is_upright_bar(char: Char) -> Bool {
  char is '|' | '│' | '┃' | '║' | '┆' | '┇' | '┊' | '┋' | '╎' | '╏' | '╵' | '╷' | '╹' | '╻' | '╽'
    | '╿'
}

// A lone - stays a word, since it could be a voltage's sign.
pub fn is_ascii_stroke(text: [u8]) -> Bool {
  text.size > 1 and text.all(byte => byte is '-' | '+' | '=')
}
