// A slow reader of pictures, written from README.md and NOTES.md. It mustn't call source, drawings
// or pictures, which it checks. It leaves labels and orientation to their proved functions.
import unicode
import ./labels { Label }
import ./orientation { Drawing, Spot, View }
import ./pictures { Picture }

type Unreadable {}

type Ink = blank | box_line | letter

// A run of characters with the same ink, and the columns that it fills.
data Mark { text: Text, columns: List<Int>, is_stroke: Bool }

// A line that has words. `above` has the lines of nothing but strokes since the last such line.
data Row { number: Int, text: Text, marks: List<Mark>, above: List<Row> }

fn Row.words(self) -> List<Mark> { @marks.filter(mark => not mark.is_stroke) }
fn Row.pins(self) -> List<Mark> { @marks.filter(mark => mark.text == "o" or mark.text == "*") }

// Returns none if the text has to be refused.
pub fn read(file: Str, text: Str) -> List<Picture>? {
  all_pictures(file, text) catch _ { return none }
}

fn all_pictures(file: Str, text: Str) -> List<Picture> {
  var found = List<Picture>(), heading = List<Row>(), drawing = List<Row>()
  for row in rows_of(text) {
    is_heading = ["board", "connector", "view"].any(key => has_key(row, key))
    if is_heading and not drawing.is_empty() {
      found.push(picture(file, heading, drawing))
      heading.clear()
      drawing.clear()
    }

    if is_heading { heading.push(row) } else { drawing.push(row) }
  }

  found + [picture(file, heading, drawing)]
}

fn rows_of(text: Str) -> List<Row> {
  var rows = List<Row>(), above = List<Row>()
  unmarked = text.trim_prefix("\u{feff}").replace("\n\u{feff}", "\n")
  for at, line in unmarked.lines() {
    row = Row { number: at + 1, text: line, marks: marks_of(line), above: [] }
    is_comment = unicode.trim(line).starts_with("#") and row.marks[0].text == "#"
    for char in line.chars {
      is_break = "\r\u{b}\u{c}\u{85}\u{2028}\u{2029}".contains("{char}")
      is_control = char.is_unsafe_to_print() and char != '\t'
      if is_break or (is_control and not is_comment) { fail Unreadable {} }
    }

    if is_comment or row.marks.is_empty() { continue }
    if row.words().is_empty() {
      above.push(row)
    } else {
      rows.push(Row { ..row, above: replace(edit above, []) })
    }
  }

  rows
}

fn ink_of(char: Char) -> Ink {
  if char.is_space() or "|│┃║┆┇┊┋╎╏╵╷╹╻╽╿".contains("{char}") { return :blank }
  if '─' <= char <= '╿' { :box_line } else { :letter }
}

fn marks_of(line: Str) -> List<Mark> {
  var marks = List<Mark>(), column = 0
  for run in line.char_list().chunks_by(char => ink_of(char)) {
    text = run.map(char => "{char}").join("")
    columns = List.filled_by(unicode.display_width(text), at => column + at)
    column += columns.size
    is_stroke =
      ink_of(run[0]) == :box_line or (run.size > 1 and run.all(char => "-+=".contains("{char}")))
    if ink_of(run[0]) != :blank { marks.push(Mark { text, columns, is_stroke }) }
  }

  marks
}

fn has_key(row: Row, key: Str) -> Bool {
  row.text.find(':') is some(colon) and unicode.trim(row.text[..colon]).lower_ascii() == key
}

fn field(heading: [Row], key: Str) -> Text {
  [row] = heading.filter(row => has_key(row, key)) else fail Unreadable {}
  shown = (row.text.cut(':').1 else "").chars.filter(char => not unicode.is_default_ignorable(char))
  value = unicode.words(shown.map(char => "{char}").join("")).join(" ")
  if value.is_empty() { fail Unreadable {} }
  if key != "view" {
    if value.chars.any(char => char != ' ' and ink_of(char) != :letter)
        or marks_of(value).any(mark => mark.is_stroke or mark.text == "#") {
      fail Unreadable {}
    }
  }

  value
}

fn picture(file: Str, heading: [Row], drawing: [Row]) -> Picture {
  view: View = match field(heading, "view").lower_ascii() {
    "top" => :top
    "underside" | "bottom" => :underside
    else => fail Unreadable {}
  }

  if drawing.is_empty() { fail Unreadable {} }
  for word in drawing.flat_map(row => row.words()) {
    if word.text.replace("+", "-").replace("=", "-").contains("---") { fail Unreadable {} }
  }

  rows = drawing.map(row => upright(row)) catch _ { sideways(drawing) }
  var markers = List<Spot>()
  for row, pins in drawing.map(row => row.pins()).filter(pins => not pins.is_empty()) {
    for column, pin in pins {
      if pin.text == "*" { markers.push(Spot { row, column }) }
    }
  }

  Picture {
    board: field(heading, "board"),
    connector: field(heading, "connector"),
    pinout: orientation.orient(Drawing { rows, markers, view }),
    file,
    line: heading[0].number,
  }
}

fn upright(row: Row) -> List<Label> {
  var sides = List.filled(3, List<(Row, Mark)>()), pins_passed = 0
  if row.pins().size != 2 { fail Unreadable {} }
  for word in row.words() {
    if row.pins().has(word) { pins_passed += 1 } else { sides[pins_passed].push((row, word)) }
  }

  if not sides[1].is_empty() { fail Unreadable {} }
  [label(sides[0], []), label(sides[2], [])]
}

fn sideways(drawing: [Row]) -> List<List<Label>> {
  [upper, lower] = drawing.filter(row => not row.pins().is_empty()) else fail Unreadable {}
  columns = upper.pins().map(pin => pin.columns[0])
  all_rows = drawing.flat_map(row => row.above + [row])
  if all_rows.any(row => row.text.has('\t'))
      or drawing.any(row => upper.number < row.number < lower.number)
      or [upper, lower].any(row => row.words() != row.pins())
      or lower.pins().map(pin => pin.columns[0]) != columns {
    fail Unreadable {}
  }

  halves = [
    drawing.filter(row => row.number < upper.number),
    drawing.filter(row => row.number > lower.number),
  ]
  halves.map(half => {
    words = half.flat_map(row => row.words().map(word => (row, word)))
    if words.any(((_, word)) => columns.count(column => word.columns.has(column)) != 1) {
      fail Unreadable {}
    }

    columns.map(column => label(words.filter(((_, word)) => word.columns.has(column)), all_rows))
  })
}

// `rows` are those of a sideways picture, and there are none for an upright one.
fn label(words: [(Row, Mark)], rows: [Row]) -> Label {
  if words.is_empty() { fail Unreadable {} }
  if words.get(2) is some((row, voltage)) {
    at = row.marks.find(voltage) else panic("a word is on its own row")
    is_after_stroke = at > 0 and row.marks[at - 1].is_stroke
    strokes = rows
      .filter(other => words[1].0.number <= other.number < row.number)
      .flat_map(other => other.marks.filter(mark => mark.is_stroke))
    is_under_stroke = voltage.columns.any(column => {
      strokes.last_where(stroke => stroke.columns.has(column)) is some(nearest)
        and nearest.columns.size <= voltage.columns.size
    })

    if is_after_stroke or is_under_stroke { fail Unreadable {} }
  }

  texts = words.map(((_, word)) => word.text)
  labels.parse(texts.map(text => text[..]))
}
