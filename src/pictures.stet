// Splits a file into pictures. Each has a heading of three lines, and then a drawing.
import ./drawings
import ./headings
import ./orientation { Pinout, View }
import ./source { Line, Refusal, SplitLine }

pub data Picture { board: Text, connector: Text, pinout: Pinout, file: Text, line: Int }

pub fn Picture.title(self) -> Text { "{@board}'s {@connector}" }

type Field = board | connector | view

fn field_of(line: SplitLine) -> Field? { Field.from_name(try headings.keyword(line.whole)) }

pub fn read_all(file: Str, text: Str) -> List<Picture> {
  lines = source.split_lines(text)
  if lines.is_empty() { fail Refusal { line: 1, reason: "there's no picture here" } }

  var found = List<Picture>(), rest = lines[..]
  while not rest.is_empty() {
    heading = rest[..rest.find_where(line => field_of(line) is none) else rest.size]
    below = rest[heading.size..]
    drawing = below[..below.find_where(line => field_of(line) is not none) else below.size]
    found.push(read(file, rest[0].whole, heading, drawing))
    rest = below[drawing.size..]
  }

  found
}

// Nothing carries over from the picture before, so a view is never assumed.
fn read(file: Str, first: Line, heading: [SplitLine], drawing: [SplitLine]) -> Picture {
  board = read_name(first, heading, :board)
  connector = read_name(first, heading, :connector)
  view = read_view(heading)
  if drawing.is_empty() { fail first.refusal("this heading has no drawing below it") }

  pinout = orientation.orient(drawings.read(drawing, view)) catch orientation.Undetermined(cause) {
    fail first.refusal("can't tell which way {board}'s {connector} faces: {cause.advice}")
  }

  Picture { board, connector, pinout, file, line: first.number }
}

fn read_name(first: Line, heading: [SplitLine], field: Field) -> Text {
  name = if line_for(heading, field) is some(line) { headings.name(line, field.name) } else { none }
  name else fail first.refusal("a picture needs `{field.name}: NAME` above it")
}

fn read_view(heading: [SplitLine]) -> View? {
  word = try headings.value(try line_for(heading, :view))
  match word.lower_ascii() {
    "top" => :top
    "underside" | "bottom" => :underside
    else => none
  }
}

fn line_for(heading: [SplitLine], field: Field) -> Line? {
  lines = heading.filter_map(line => if field_of(line) == field { line.whole } else { none })
  if lines.get(1) is some(second) {
    fail second.refusal("this picture already has a `{field.name}:` line")
  }

  lines.first()
}
