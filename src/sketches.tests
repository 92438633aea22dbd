// Draws a board in any of the eight ways, and in a hand that a seed chooses.
import random { Rng }
import unicode
import ./helpers { pick, spread }
import ./labels { Label, Role }

pub type Pairs = Int where 1 <= it <= 6
pub type Turns = Int where 0 <= it <= 3

// The connector that all the boards share. Its marked pin is on the left or the right when it's
// seen from the top with the marked end up.
pub data Header { pairs: Pairs, is_marked_right: Bool }

// How one student drew one board.
pub data Sketch {
  is_underside: Bool,
  turns: Turns,
  has_labels_aside: Bool,
  roles: List<Role>,
  seed: u32,
}

data Cell { glyph: Text, words: List<Text> }

// No two pins have the same name, so a word that strays to another pin always shows.
pub fn label_of(sketch: Sketch, board: Int, pin: Int) -> Label {
  prefixes = ["B", "#", "電源", "e\u{301}", "-", "o", "A_RATHER_LONG_NAME_"]
  prefix = prefixes[(Int(sketch.seed) + pin) % prefixes.size]
  Label { name: "{prefix}{board}P{pin}", role: sketch.roles.get(pin) else :unconnected }
}

pub fn draw_all(sketches: [Sketch], header: Header) -> Text {
  List.filled_by(sketches.size, board => draw(sketches[board], board, header)).join("\n")
}

pub fn draw(sketch: Sketch, board: Int, header: Header) -> Text {
  var rng = random.new(sketch.seed)
  var rows = List.filled_by(header.pairs, pair => List.filled_by(2, side => {
    pin = 2 * pair + side
    words = spelled(label_of(sketch, board, pin), edit rng)
    Cell { glyph: if pin == 0 { "*" } else { "o" }, words }
  }))

  // A square has no long side, so a quarter turn takes its marker from the right to the left.
  if header.is_marked_right and header.pairs != 2 { rows = rows.map(row => row.reversed()) }
  if sketch.is_underside { rows = rows.map(row => row.reversed()) }
  for _ in 0..sketch.turns { rows = turned(rows) }

  view = if sketch.is_underside { pick(["underside", "Bottom"], edit rng) } else { "top" }
  var lines: List<Text> = ["board: B{board}", "connector: H1", "view: {view}"]
  rng.shuffle(edit lines)
  is_upright = rows[0].size == 2 and (rows.size != 2 or sketch.has_labels_aside)
  lines.append(if is_upright { upright(rows, edit rng) } else { sideways(rows, edit rng) })
  lines.insert(rng.below(lines.size), pick(["", "  ", "# NC o o NC", " # view: top"], edit rng))
  ending = pick(["\n", "\r\n"], edit rng)
  lines.join(ending) + ending
}

fn spelled(label: Label, edit rng: Rng) -> List<Text> {
  var words = label.written().words().map(word => "{word}")
  if rng.below(3) == 0 { words[1] = words[1].upper_ascii() }
  if words.size == 3 and words[2].has('.') and rng.below(2) == 0 {
    words[2] = words[2].trim_suffix("V").replace(".", "V")
  }

  words
}

fn turned(rows: [List<Cell>]) -> List<List<Cell>> {
  List.filled_by(rows[0].size, column => rows.reversed().map(row => row[column]))
}

fn upright(rows: [List<Cell>], edit rng: Rng) -> List<Text> {
  gaps = [" ", "   ", "\t", "\u{a0}", " | ", "│"]
  leaders = [" ", "    ", "\t", " -- ", " ---|", "─┤", " +-+ ", "══"]
  var lines: List<Text> = [pick(["", "  +---+", "┌───┐"], edit rng)]
  for row in rows {
    lines.push(
      pick(["", "  ", "|", "── "], edit rng)
        + row[0].words.join(pick(gaps, edit rng))
        + pick(leaders, edit rng)
        + row.map(cell => cell.glyph).join(pick(gaps, edit rng))
        + pick(leaders, edit rng)
        + row[1].words.join(pick(gaps, edit rng))
        + pick(["", " ", " --", "│"], edit rng)
    )
  }

  lines + [pick(["", "  +===+", "└───┘"], edit rng)]
}

// Each half has four lines for a label, then a leader line, an outline and the pins.
const half_height = 7

fn sideways(rows: [List<Cell>], edit rng: Rng) -> List<Text> {
  var lines = List<Text>.filled(2 * half_height, ""), edge = rng.below(3)
  leader = pick(["", "|", "│"], edit rng)
  divider = pick(["", "", "|", "║"], edit rng)
  for column in 0..rows[0].size {
    (upper, lower) = (rows[0][column], rows[1][column])
    pieces = spread(upper.words, 4, [""], edit rng)
      + [leader, "", upper.glyph, lower.glyph, "", leader]
      + spread(lower.words, 4, [""], edit rng)

    // Any one of a word's columns may be the one that lines up with its pin.
    overhangs = pieces.map(piece => rng.below(max(unicode.display_width(piece), 1)))
    pin = edge + (overhangs.max() else 0)
    for at, piece in pieces {
      lines[at] = unicode.pad_end(lines[at], pin - overhangs[at]) + piece
    }

    width = lines.map(line => unicode.display_width(line)).max() else 0
    lines = lines.map(line => unicode.pad_end(line, width) + divider)
    edge = width + 1 + rng.below(4)
  }

  outline = pick(["", "+{"-".repeat(edge)}+", "├{"─".repeat(edge)}┤"], edit rng)
  lines[half_height - 2] = outline
  lines[half_height + 1] = outline
  lines
}
