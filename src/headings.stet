// Reads a line such as `connector: H1`.
import unicode
import ./source { Line }

// Returns what comes before the colon, in small letters, or none if there's no colon.
pub fn keyword(line: Str) -> Text? {
  (before, some(_)) = line.cut(':') else return none
  unicode.trim(before).lower_ascii()
}

// Returns what can be seen after the colon, with single spaces, or none if there's nothing.
pub fn value(line: Line) -> Text? {
  seen = visible(try line.text.cut(':').1)

  // As part of the name, it would make one board or connector into two.
  kind = try keyword(line.text)
  if (kind == "board" or kind == "connector") and source.has_comment_or_outline(seen) {
    fail line.refusal("a {kind}'s name can't have a comment or an outline beside it")
  }

  words = unicode.words(seen)
  if words.is_empty() { none } else { words.join(" ") }
}

pub fn visible(text: Str) -> Text {
  unicode.split_where(text, unicode.is_default_ignorable).join("")
}
