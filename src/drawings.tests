import ./helpers { refusal }

// Returns the labels row by row, and then where the markers are.
fn summary(picture: Str) -> Text {
  drawing = read(source.split_lines(picture), :top)
  rows = drawing.rows.map(row => row.map(pin => pin.written()).join(", ")).join(" / ")
  "{rows} {drawing.markers.map(spot => (spot.row, spot.column))}"
}

test "an upright picture has a label on each side" {
  picture = """
    VBAT supply 7.4V  o *  GND
         TX out 3V3\to o\tNC
    """
  expect summary(picture) == "VBAT supply 7.4V, GND / TX out 3.3V, NC [(0, 1)]"
}

test "comments, blank lines and an editor's marks are skipped" {
  picture = "\u{feff}# a note o o\r\n\r\nGND *\u{a0}o NC\r\n#RESET in 5V o o NC\r\n"
  expect summary(picture) == "GND, NC / #RESET in 5V, NC [(0, 0)]"
}

test "an empty line doesn't stand for a pair of pins" {
  expect summary("GND * o NC\n{each("", "\n", "\n    | |\n")}NC o o GND")
    == "GND, NC / NC, GND [(0, 0)]"
}

test "a comment can't hide a row" {
  line_break = each("\r", "\u{b}", "\u{c}", "\u{85}", "\u{2028}", "\u{2029}")
  expect refusal(summary, "GND * o NC\n# a note{line_break}V supply 5V o o NC")
    == "2: this comment has a line break other than LF or CR LF"
  expect summary("GND * o NC\n  # a note\n#──\n#\n{each("|", "--", "│─")} # in 5V o o NC")
    == "GND, NC / # in 5V, NC [(0, 0)]"
}

test "an upright row has two pins and nothing between them" {
  row = each("GND", "GND o", "GND o NC", "GND o o o NC", "GND o NC o", "GND o o NC o", "GND oo NC")
  expect refusal(summary, "NC * o NC\n{row}")
    == "2: expected two pins between two labels, as in `GND o o TX out 3.3V`"
}

test "an upright pin has exactly one label" {
  expect refusal(summary, "* o GND") == "1: the left pin has no label: write NC if it's unused"
  expect refusal(summary, "GND * o") == "1: the right pin has no label: write NC if it's unused"
  expect refusal(summary, "GND * o A in 5V GND")
    == "1: can't read `A in 5V GND`, the label of the right pin: it has too many words for one pin"
}

test "a character that could hide or reorder a label is refused" {
  expect refusal(summary, "GND * o A{each("\u{1b}", "\u{202e}", "\r")} nc")
    == "1: this line has a control character"
  expect refusal(summary, "GND * o NC\n{each("", "+--+")}\u{c}")
    == "2: this line has a control character"
}

test "a sideways picture has labels above and below, read downward" {
  picture = """
     VBAT
    supply      TX
     7.4V  GND  out
                3V3
       o     o   *
       o     o   o
       NC  SDA  AGND
            io
            5V ground
    """
  expect summary(picture)
    == "VBAT supply 7.4V, GND, TX out 3.3V / NC, SDA io 5V, AGND ground [(0, 2)]"
}

test "a square or a single pair can be drawn either way" {
  expect summary(each("GND * o NC\nNC o o GND", "GND NC\n*   o\no   o\nNC  GND"))
    == "GND, NC / NC, GND [(0, 0)]"
  expect summary("GND\n*\no\nNC") == "GND / NC [(0, 0)]"
}

test "columns are counted as they're shown, and not in bytes" {
  expect summary("電源 e\u{301}é B\nnc   nc nc\n*    o  o\no    o  o\nNC   NC NC")
    == "電源 nc, e\u{301}é nc, B nc / NC, NC, NC [(0, 0)]"
}

test "a sideways word belongs to exactly one pin" {
  pins = "*   o   o\no   o   o\nNC  NC  NC"
  expect refusal(summary, "NC GND  NC\n{pins}") == "accepted"
  expect refusal(summary, " GND NC  NC\n{pins}")
    == "1: `GND` has to line up with one pin, but lines up with 0"
  expect refusal(summary, "RESET   NC\n{pins}")
    == "1: `RESET` has to line up with one pin, but lines up with 2"
  expect refusal(summary, "NC  NC  NC  GND\n{pins}")
    == "1: `GND` has to line up with one pin, but lines up with 0"
}

test "a sideways pin has exactly one label" {
  pins = "*   o   o\no   o   o\nNC  NC  NC"
  expect refusal(summary, "NC      NC\n{pins}")
    == "2: the pin in column 5 has no label: write NC if it's unused"
  expect refusal(summary, "NC  NC  NC\n{pins}\nGND")
    .starts_with("3: can't read `NC GND`, the label of")
}

test "sideways rows lie one above the other" {
  expect refusal(summary, each("* o o", "* o o\nNC\no o o", "* o o\no o o GND", "GND * o o\no o o"))
    == "1: expected two lines of nothing but pins, with labels above and below"
  expect refusal(summary, each("* o o\no o", "* o o\n o o o"))
    == "2: these pins don't line up with those above them"
  expect refusal(summary, "NC\tNC\n*\to\no\to\nNC\tNC")
    == "1: a tab has no fixed width, so a sideways picture has to use spaces"
}

test "outlines and leader lines are skipped" {
  upright = """
                     +---+
    VEE load -12V -- |* o| -- GND
       D- io 3.3V ---|o o|--- NC
                     +---+
    """
  sideways = """
     VEE   GND
     load
     -12V
      │     │
    ┌─┴─────┴─┐
    │ *     o │
    │ o     o │
    └─┬─────┬─┘
      D-    NC
      io
     3.3V
    """
  expect summary(each(upright, sideways)) == "VEE load -12V, GND / D- io 3.3V, NC [(0, 0)]"
}

test "a stroke that touches a word is refused, whatever else that breaks" {
  (row, word) = each(
    ("GND * o---- VCC supply 5V", "o----"),
    ("GND * o ---NC", "---NC"),
    ("VCC supply 5V---- * o GND", "5V----"),
    ("VEE load ---12V * o GND", "---12V"),
    ("D----- io 5V * o GND", "D-----"),
    ("GND * o 電+=-源 nc", "電+=-源"),
  )
  expect refusal(summary, "NC o o NC\n{row}")
    == "2: `{word}` runs into a line: leave a space between the line and the word"
}

test "shorter runs are part of a name, and strokes in comments or of box drawing aren't" {
  name = each("D-", "V++", "-12V", "--A--", "A==B+-C")
  expect summary("# ----{name}\n{name} nc───* o|----|────GND") == "{name} nc, GND [(0, 0)]"
}

test "a sign that has strayed from its voltage isn't taken for a leader line" {
  expect refusal(summary, "VEE load - 12V * o GND").ends_with("it has too many words for one pin")
}

const unclear_sign =
  "the line before the voltage could be a sign: remove it, or write the sign as in -12V"

test "a stroke before a voltage could be its sign, so it's refused" {
  voltage = each("-- 12V", "+- 12V", "─12V", "─ 12V", "━━12V", "╌12V", "┼12V", "== 12V", "-- | 12V")
  expect refusal(summary, "VEE load {voltage} * o GND")
    == "1: can't read `VEE load 12V`, the label of the left pin: {unclear_sign}"
  expect refusal(summary, "GND * o VEE load {voltage}")
    == "1: can't read `VEE load 12V`, the label of the right pin: {unclear_sign}"
}

test "a stroke before or just above a voltage that's read downward is refused" {
  voltage = each("-- 12V", "  ─12V", "   --\n   12V", "    ─\n\n   12V", "  +-\n   |\n   12V")
  expect refusal(summary, "   VEE\n   load\n{voltage}\n   *\n   o\n   GND")
    .ends_with("can't read `VEE load 12V`, the label of the pin in column 4: {unclear_sign}")
}

test "another pin's word doesn't hide the stroke above a voltage" {
  picture = """
    VEE
    load
    --
          NC
    12V
    *     o
    o     o
    GND   GND
    """
  expect refusal(summary, picture).ends_with(unclear_sign)
}

test "a tab doesn't hide the stroke above a voltage" {
  picture = "        VEE\n        load\n\t--\n        12V\n        *\n        o\n        GND"
  expect refusal(summary, picture)
    == "3: a tab has no fixed width, so a sideways picture has to use spaces"
}

test "a stroke above a voltage is a table's rule only if it's wider" {
  expect refusal(summary, "VEE\nload\n---\n12V\n*\no\nGND").ends_with(unclear_sign)
  expect refusal(summary, "VEE\nload\n----\n12V\n*\no\nGND") == "accepted"
}

test "strokes that can't be a sign are still skipped" {
  upright = """
    -- VEE -- load | -12V ─ * o ─ GND
         D- io │ 3.3V ───── o o ─ NC
    """
  ragged = """
    VEE load -12V -- * o GND
    D- io       3.3V o o NC
    """
  ruled = """
    │ VEE  │ GND │
    ├──────┼─────┤
    │ load │     │
    ├──────┼─────┤
    │ -12V │     │
    │ *    │ o   │
    │ o    │ o   │
    | D-   | NC  |
      --
    | io   |     |
    +------+-----+
    | 3.3V |     |
    """
  expect summary(each(upright, ragged, ruled)) == "VEE load -12V, GND / D- io 3.3V, NC [(0, 0)]"
}
