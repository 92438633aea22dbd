// Splits a file into pictures. Each has a heading of three lines, and then a drawing.
import ./drawings
import ./headings
import ./orientation { Pinout, View }
import ./source { Line, Refusal, SplitLine }

pub data Picture { board: Text, connector: Text, pinout: Pinout, file: Text, line: Int }

pub fn Picture.title(self) -> Text { "{@board}'s {@connector}" }

type Field = board | connector | view

fn field_of(line: SplitLine) -> Field? { Field.from_name(try headings.keyword(line.whole.text)) }

pub fn read_all(file: Str, text: Str) -> List<Picture> {
  lines = source.split_lines(text)
  if lines.is_empty() { fail Refusal { line: 1, reason: "there's no picture here" } }

  var found = List<Picture>(), rest = lines[..]
  while not rest.is_empty() {
    heading = rest[..rest.find_where(line => field_of(line) is none) else rest.size]
    below = rest[heading.size..]
    drawing = below[..below.find_where(line => field_of(line) is not none) else below.size]
    found.push(read(file, rest[0].whole, heading, drawing))
    rest = below[drawing.size..]
  }

  found
}

// Nothing carries over from the picture before, so a view is never assumed.
fn read(file: Str, first: Line, heading: [SplitLine], drawing: [SplitLine]) -> Picture {
  board = value(heading, :board) else fail first.refusal("a picture needs `board: NAME` above it")
  connector =
    value(heading, :connector) else fail first.refusal("a picture needs `connector: NAME` above it")
  view = if value(heading, :view) is some(word) { parse_view(word) } else { none }
  if drawing.is_empty() { fail first.refusal("this heading has no drawing below it") }

  pinout = orientation.orient(drawings.read(drawing, view)) catch orientation.Undetermined(cause) {
    fail first.refusal("can't tell which way {board}'s {connector} faces: {cause.advice}")
  }

  Picture { board, connector, pinout, file, line: first.number }
}

// Returns none if the field's line is missing, or has nothing after its colon.
fn value(heading: [SplitLine], field: Field) -> Text? {
  lines = heading.filter(line => field_of(line) == field)
  if lines.get(1) is some(second) {
    fail second.whole.refusal("this picture already has a `{field.name}:` line")
  }

  line = try lines.first()
  headings.value(line.whole)
}

fn parse_view(word: Str) -> View? {
  match word.lower_ascii() {
    "top" => :top
    "underside" | "bottom" => :underside
    else => none
  }
}
