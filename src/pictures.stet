// Splits a file into pictures. Each has a heading of three lines, and then a drawing.
import unicode
import ./drawings
import ./orientation { Pinout, View }
import ./source { Line, Refusal }

pub data Picture { board: Text, connector: Text, pinout: Pinout, file: Text, line: Int }

pub fn Picture.title(self) -> Text { "{@board}'s {@connector}" }

type Field = board | connector | view

fn field_of(line: Line) -> Field? {
  (key, some(_)) = line.text.cut(':') else return none
  Field.from_name(unicode.trim(key).lower_ascii())
}

pub fn read_all(file: Str, text: Str) -> List<Picture> {
  lines = source.lines(text)
  if lines.is_empty() { fail Refusal { line: 1, reason: "there's no picture here" } }

  var found = List<Picture>(), rest = lines[..]
  while not rest.is_empty() {
    heading = rest[..rest.find_where(line => field_of(line) is none) else rest.size]
    below = rest[heading.size..]
    drawing = below[..below.find_where(line => field_of(line) is not none) else below.size]
    found.push(read(file, rest[0], heading, drawing))
    rest = below[drawing.size..]
  }

  found
}

// Nothing carries over from the picture before, so a view is never assumed.
fn read(file: Str, first: Line, heading: [Line], drawing: [Line]) -> Picture {
  board = value(heading, :board) else fail first.refusal("a picture needs `board: NAME` above it")
  connector =
    value(heading, :connector) else fail first.refusal("a picture needs `connector: NAME` above it")
  view = if value(heading, :view) is some(word) { parse_view(word) } else { none }
  if drawing.is_empty() { fail first.refusal("this heading has no drawing below it") }

  pinout = orientation.orient(drawings.read(drawing, view)) catch orientation.Undetermined(cause) {
    fail first.refusal("can't tell which way {board}'s {connector} faces: {cause.advice}")
  }

  Picture { board, connector, pinout, file, line: first.number }
}

// Returns what can be seen after the field's colon, with single spaces, or none if there's nothing.
fn value(heading: [Line], field: Field) -> Text? {
  lines = heading.filter(line => field_of(line) == field)
  if lines.get(1) is some(second) {
    fail second.refusal("this picture already has a `{field.name}:` line")
  }

  line = try lines.first()
  seen = unicode.split_where(try line.text.cut(':').1, unicode.is_default_ignorable).join("")

  // As part of the name, it would keep these pins from being compared with the other boards'.
  if field == :connector and source.has_comment_or_outline(seen) {
    fail line.refusal("a connector's name can't have a comment or an outline beside it")
  }

  words = unicode.words(seen)
  if words.is_empty() { none } else { words.join(" ") }
}

fn parse_view(word: Str) -> View? {
  match word.lower_ascii() {
    "top" => :top
    "underside" | "bottom" => :underside
    else => none
  }
}
