import ./source { Refusal }

// Returns the labels row by row, and then where the markers are.
fn summary(picture: Str) -> Text {
  drawing = read(source.lines(picture), :top)
  rows = drawing.rows.map(row => row.map(pin => pin.written()).join(", ")).join(" / ")
  "{rows} {drawing.markers.map(spot => (spot.row, spot.column))}"
}

fn refusal(picture: Str) -> Text {
  _ = summary(picture) catch Refusal(refused) { return "{refused.line}: {refused.reason}" }
  "accepted"
}

test "an upright picture has a label on each side" {
  picture = """
    VBAT supply 7.4V  o *  GND
         TX out 3V3\to o\tNC
    """
  expect summary(picture) == "VBAT supply 7.4V, GND / TX out 3.3V, NC [(0, 1)]"
}

test "comments, blank lines and an editor's marks are skipped" {
  picture = "\u{feff}# a note o o\r\n\r\nGND *\u{a0}o NC\r\n#RESET in 5V o o NC\r\n"
  expect summary(picture) == "GND, NC / #RESET in 5V, NC [(0, 0)]"
}

test "an upright row has two pins and nothing between them" {
  row = each("GND", "GND o", "GND o NC", "GND o o o NC", "GND o NC o", "GND o o NC o", "GND oo NC")
  expect refusal("NC * o NC\n{row}")
    == "2: expected two pins between two labels, as in `GND o o TX out 3.3V`"
}

test "an upright pin has exactly one label" {
  expect refusal("* o GND") == "1: the left pin has no label: write NC if it's unused"
  expect refusal("GND * o") == "1: the right pin has no label: write NC if it's unused"
  expect refusal("GND * o A in 5V GND")
    == "1: can't read `A in 5V GND`, the label of the right pin: it has too many words for one pin"
}

test "a character that could hide or reorder a label is refused" {
  expect refusal("GND * o A{each("\u{1b}", "\u{202e}", "\r")} nc")
    == "1: this line has a control character"
}
