// Reads a line such as `connector: H1`.
import unicode
import ./names
import ./source { Line }

// Returns what comes before the colon, in small letters, or none if there's no colon.
pub fn keyword(line: Line) -> Text? {
  (before, some(_)) = line.text.cut(':') else return none
  unicode.trim(before).lower_ascii()
}

// Returns what can be seen after the colon, with single spaces, or none if there's nothing.
pub fn value(line: Line) -> Text? {
  seen = names.visible(try line.text.cut(':').1)
  words = unicode.words(seen)
  if words.is_empty() { none } else { words.join(" ") }
}

// Returns the value as the name of a board or a connector. `kind` says which, for the message.
pub fn name(line: Line, kind: Str) -> Text? {
  found = try value(line)
  if names.has_comment_or_outline(found) {
    fail line.refusal("a {kind}'s name can't have a comment or an outline beside it")
  }

  found
}
