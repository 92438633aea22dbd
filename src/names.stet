// The rules for names: what can't be in one, and what makes two of them the same.
import unicode
import ./pieces

// Names of boards, or of connectors, are the same if they have the same key. A plan's connectors
// are found by their pictures' names, so both have to get their keys here. Each of these names lost
// its invisible characters when its heading was read.
pub fn key(name: Str) -> Text { unicode.name_key(name) }

// Pins' names match in the same way, but they keep their invisible characters until now.
pub fn pin_key(name: Str) -> Text { key(visible(name)) }

pub fn visible(text: Str) -> Text {
  unicode.split_where(text, unicode.is_default_ignorable).join("")
}

// As part of a name, either of these would make one board or connector into two.
pub fn has_comment_or_outline(name: Str) -> Bool {
  pieces.split(name).any(piece => piece.is_stroke() or piece.text == "#")
    or name.chars.any(char => pieces.is_upright_bar(char))
}
