// Each letter is a pin's name, and a capital is a marker. A slash ends a row.
fn drawing(letters: Str, view: View?) -> Drawing {
  var rows = List<List<Label>>(), markers = List<Spot>()
  for row, names in letters.split('/').list() {
    var labels = List<Label>()
    for column, name in names.char_list() {
      if name is 'A'..='Z' { markers.push(Spot { row, column }) }
      labels.push(Label { name: "{name.lower_ascii()}", role: :ground })
    }

    rows.push(labels)
  }

  Drawing { rows, markers, view }
}

fn oriented(letters: Str, view: View?) -> Text {
  pinout = orient(drawing(letters, view))
  "{pinout.pins.map(pin => pin.name).join("")} {pinout.marked_side}"
}

test "the eight ways to draw one connector give the same pins" {
  expect oriented(each("Ab/cd/ef", "ecA/fdb", "fe/dc/bA", "bdf/Ace"), :top) == "abcdef left"
  expect oriented(each("bA/dc/fe", "Ace/bdf", "ef/cd/Ab", "fdb/ecA"), :underside) == "abcdef left"
}

test "the wrong view gives the mirror image" {
  expect oriented("Ab/cd/ef", :underside) == "abcdef right"
  expect oriented("Ace/bdf", :top) == "abcdef right"
}

test "a square's view says which neighbor of the marked pin is which" {
  expect oriented(each("Ab/cd", "cA/db", "dc/bA", "bd/Ac"), :top) == "abcd left"
  expect oriented("Ab/cd", :underside) == "acbd left"
}

test "a single pair has no mirror image" {
  expect oriented(each("Ab", "bA", "A/b", "b/A"), each(View.all)) == "ab left"
}

test "a drawing whose orientation is open is refused" {
  expect oriented("Ab/cd/ef", none) fails Undetermined.no_view
  expect oriented("ab/cd/ef", :top) fails Undetermined.no_marker
  expect oriented("Ab/cd/eF", :top) fails Undetermined.several_markers
  expect oriented(each("ab/Cd/ef", "ace/bDf"), :top) fails Undetermined.not_in_a_corner
}
