// Finds the pins in a picture, and gives each one its label.
import ./labels { Label }
import ./orientation { Drawing, Spot, View }
import ./source { Line }

fn is_marker(word: Str) -> Bool { word == "*" }
fn is_pin(word: Str) -> Bool { word == "o" or is_marker(word) }

pub fn read(lines: [Line], view: View?) -> Drawing {
  require lines.size > 0

  Drawing { rows: lines.map(line => upright_row(line)), markers: markers(lines), view }
}

fn markers(pin_lines: [Line]) -> List<Spot> {
  var found = List<Spot>()
  for row, line in pin_lines {
    for column, pin in line.words.filter(word => is_pin(word)) {
      if is_marker(pin) { found.push(Spot { row, column }) }
    }
  }

  found
}

// Reads a label, two pins and a label.
fn upright_row(line: Line) -> List<Label> {
  words = line.words
  first = words.find_where(word => is_pin(word)) else words.size
  if words.count(word => is_pin(word)) != 2 or not is_pin(words[first + 1]) {
    fail line.refusal("expected two pins between two labels, as in `GND o o TX out 3.3V`")
  }

  [label(words[..first], line, "the left pin"), label(words[first + 2..], line, "the right pin")]
}

// A missing label isn't taken to mean NC, since it could be a supply that was left out.
fn label(words: [Str], pin_line: Line, pin: Str) -> Label {
  if words.is_empty() {
    fail pin_line.refusal("{pin} has no label: write NC if it's unused")
  }

  labels.parse(words) catch problem {
    fail pin_line.refusal("can't read `{words.join(" ")}`, the label of {pin}: {problem.advice}")
  }
}
