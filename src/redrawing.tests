// Builds a stack whose contacts are known, draws each board in any of the eight ways, and checks
// that the report shows those contacts.
import tasks
import ./labels { Label, Role }
import ./pictures
import ./report
import ./source
import ./stack

type Pairs = Int where 1 <= it <= 6
type Turns = Int where 0 <= it <= 3

// How one student drew one board.
data Sketch { is_underside: Bool, turns: Turns, has_labels_aside: Bool, roles: List<Role> }

data Cell { glyph: Text, label: Text }

fn label_of(sketch: Sketch, board: Int, pin: Int) -> Label {
  Label { name: "B{board}P{pin}", role: sketch.roles.get(pin) else :unconnected }
}

fn turned(rows: [List<Cell>]) -> List<List<Cell>> {
  List.filled_by(rows[0].size, column => rows.reversed().map(row => row[column]))
}

fn upright(rows: [List<Cell>]) -> Text {
  rows.map(row => "{row[0].label} {row[0].glyph} {row[1].glyph} {row[1].label}\n").join("")
}

fn columns(words: [Text]) -> Text { words.map(word => word.pad_end(24)).join("") + "\n" }

fn label_lines(row: [Cell]) -> Text {
  List.filled_by(3, at => columns(row.map(cell => "{cell.label.words().get(at) else ""}"))).join("")
}

fn sideways(rows: [List<Cell>]) -> Text {
  pins = rows.map(row => columns(row.map(cell => cell.glyph))).join("")
  label_lines(rows[0]) + pins + label_lines(rows[1])
}

fn draw(sketch: Sketch, board: Int, pairs: Pairs) -> Text {
  var rows = List.filled_by(pairs, pair => List.filled_by(2, side => {
    pin = 2 * pair + side
    Cell { glyph: if pin == 0 { "*" } else { "o" }, label: label_of(sketch, board, pin).written() }
  }))

  if sketch.is_underside { rows = rows.map(row => row.reversed()) }
  for _ in 0..sketch.turns { rows = turned(rows) }
  is_upright = rows[0].size == 2 and (rows.size != 2 or sketch.has_labels_aside)
  "board: B{board}\nconnector: H1\nview: {if sketch.is_underside { "underside" } else { "top" }}\n"
    + if is_upright { upright(rows) } else { sideways(rows) }
}

fn draw_all(sketches: [Sketch], pairs: Pairs) -> Text {
  List.filled_by(sketches.size, board => draw(sketches[board], board, pairs)).join("\n")
}

test "however the boards are drawn, the same pins meet" (
  pairs: Pairs,
  first: Sketch,
  others: List<Sketch>,
) {
  sketches = [first] + others
  all = pictures.read_all("f", draw_all(sketches, pairs))
  joints = stack.assemble(all)
  expect joints.size == 1 and joints[0].pin_count() == 2 * pairs
  for pin in 0..2 * pairs {
    expect joints[0].contact(pin)
      == List.filled_by(sketches.size, board => label_of(sketches[board], board, pin))
  }

  plain = sketches.map(it => Sketch { ..it, is_underside: false, turns: 0, has_labels_aside: true })
  expect report.check(all) == report.check(pictures.read_all("f", draw_all(plain, pairs)))
}

test "damaged input is checked or refused, and never panics or hangs" (
  pairs: Pairs,
  first: Sketch,
  second: Sketch,
  edits: List<(u16, Char?)>,
) {
  var chars = draw_all([first, second], pairs).char_list()
  for (position, replacement) in edits.first_items(4) {
    at = Int(position) % chars.size
    if replacement is some(char) { chars[at] = char } else { _ = chars.remove(at) }
  }

  var text = ""
  for char in chars { text.push_char(char) }
  _ = tasks.isolated(limits: tasks.Limits { cpu: :total(1s), memory: 1 << 28 }, () => {
    all = pictures.read_all("f", text) catch source.Refusal(_) { return false }
    checked = report.check(all) catch stack.Misfit(_) { return false }
    checked.is_clean
  })
}
