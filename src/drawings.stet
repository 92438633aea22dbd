// Finds the pins in a picture, and gives each one its label.
import ./labels { BadLabel, Label }
import ./orientation { Drawing, Spot, View }
import ./source { Line, Refusal, Word }

fn is_marker(word: Word) -> Bool { word.text == "*" }
fn is_pin(word: Word) -> Bool { word.text == "o" or is_marker(word) }
fn has_pins(line: Line) -> Bool { line.words.any(word => is_pin(word)) }
fn has_only_pins(line: Line) -> Bool { line.words.all(word => is_pin(word)) }

pub fn read(lines: [Line], view: View?) -> Drawing {
  require lines.size > 0

  pin_lines = lines.filter(line => has_pins(line))
  is_sideways = pin_lines.size <= 2 and pin_lines.any(line => has_only_pins(line))
  rows = if is_sideways { sideways_rows(lines) } else { lines.map(line => upright_row(line)) }
  Drawing { rows, markers: markers(pin_lines), view }
}

fn markers(pin_lines: [Line]) -> List<Spot> {
  var found = List<Spot>()
  for row, line in pin_lines {
    for column, pin in line.words.filter(word => is_pin(word)) {
      if is_marker(pin) { found.push(Spot { row, column }) }
    }
  }

  found
}

// Reads a label, two pins and a label.
fn upright_row(line: Line) -> List<Label> {
  words = line.words
  first = words.find_where(word => is_pin(word)) else words.size
  if words.count(word => is_pin(word)) != 2 or not is_pin(words[first + 1]) {
    fail line.refusal("expected two pins between two labels, as in `GND o o TX out 3.3V`")
  }

  [
    label(words[..first], :across, line, "the left pin"),
    label(words[first + 2..], :across, line, "the right pin"),
  ]
}

// Reads lines of labels, two lines of pins, and more lines of labels.
fn sideways_rows(lines: [Line]) -> List<List<Label>> {
  if lines.first_where(line => line.text.has('\t')) is some(line) {
    fail line.refusal("a tab has no fixed width, so a sideways picture has to use spaces")
  }

  at = lines.find_where(line => has_pins(line)) else panic("a sideways picture has pins")
  upper = lines[at]
  if at + 1 == lines.size or not has_only_pins(upper) or not has_only_pins(lines[at + 1]) {
    fail upper.refusal("expected two lines of nothing but pins, with labels above and below")
  }

  lower = lines[at + 1]
  if upper.words.map(pin => pin.start) != lower.words.map(pin => pin.start) {
    fail lower.refusal("these pins don't line up with those above them")
  }

  [sideways_row(upper, lines[..at]), sideways_row(lower, lines[at + 2..])]
}

// A pin's label is the words that cover its column, read downward.
fn sideways_row(pin_line: Line, label_lines: [Line]) -> List<Label> {
  pins = pin_line.words
  var columns = List.filled(pins.size, List<Word>())
  for line in label_lines {
    for word in line.words { columns[pin_covered(pins, word, line)].push(word) }
  }

  List.filled_by(
    pins.size,
    at => label(columns[at], :downward, pin_line, "the pin in column {pins[at].start + 1}"),
  )
}

// A word that's between two pins, or across both, isn't given to the nearer one.
fn pin_covered(pins: [Word], word: Word, line: Line) -> Int {
  first = pins.partition_point(pin => pin.start < word.start)
  count = pins.partition_point(pin => pin.start < word.end) - first
  if count != 1 {
    fail line.refusal("`{word.text}` has to line up with one pin, but lines up with {count}")
  }

  first
}

type Direction = across | downward

// A missing label isn't taken to mean NC, since it could be a supply that was left out.
fn label(words: [Word], direction: Direction, pin_line: Line, pin: Str) -> Label {
  if words.is_empty() {
    fail pin_line.refusal("{pin} has no label: write NC if it's unused")
  }

  texts = words.map(word => word.text)
  found = labels.parse(texts) catch problem { fail unreadable(texts, problem, pin_line, pin) }
  if words is [_, _, voltage] and may_have_lost_its_sign(voltage, direction) {
    fail unreadable(texts, :unclear_sign, pin_line, pin)
  }

  found
}

fn may_have_lost_its_sign(voltage: Word, direction: Direction) -> Bool {
  voltage.is_after_stroke or (direction == :downward and voltage.is_under_stroke)
}

fn unreadable(texts: [Str], problem: BadLabel, pin_line: Line, pin: Str) -> Refusal {
  pin_line.refusal("can't read `{texts.join(" ")}`, the label of {pin}: {problem.advice}")
}
