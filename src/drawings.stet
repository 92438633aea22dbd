// Finds the pins in a picture, and gives each one its label.
import ./labels { BadLabel, Label }
import ./orientation { Drawing, Spot, View }
import ./source { SplitLine, Refusal, Word }

fn is_marker(word: Word) -> Bool { word.text == "*" }
fn is_pin(word: Word) -> Bool { word.text == "o" or is_marker(word) }
fn has_pins(line: SplitLine) -> Bool { line.words.any(word => is_pin(word)) }
fn has_only_pins(line: SplitLine) -> Bool { line.words.all(word => is_pin(word)) }

pub fn read(lines: [SplitLine], view: View?) -> Drawing {
  require lines.size > 0

  // Every word is a pin, or is part of the label of the one pin that it's drawn by.
  claim if succeeds {
    is_upright_reading(lines, result.rows) or is_sideways_reading(lines, result.rows)
  }

  // Each row is one line of pins, and the markers are the pins that are drawn as *.
  claim if succeeds { result.rows.size == lines_with_pins(lines).size }
  claim if succeeds {
    result.view == view and are_markers(result.markers, lines_with_pins(lines))
  }

  // No stroke becomes part of a name.
  claim if succeeds {
    every row in result.rows { are_names_clear(row) }
  }

  refuse_touching_strokes(lines)
  pin_lines = lines.filter(line => has_pins(line))
  prove every line in lines { has_pins(line) == (pins_on(line).size > 0) }
  is_sideways = pin_lines.size <= 2 and pin_lines.any(line => has_only_pins(line))
  rows = if is_sideways { sideways_rows(lines) } else { lines.map(line => upright_row(line)) }
  Drawing { rows, markers: markers(pin_lines), view }
}

// Cutting the stroke off would be a guess, since D----- could be D or D-.
fn refuse_touching_strokes(lines: [SplitLine]) {
  claim succeeds == every line in lines { are_clear_of_strokes(line.words) }

  for line in lines {
    if line.words.first_where(word => word.touches_a_stroke()) is some(word) {
      fail line.whole.refusal(
        "`{word.text}` runs into a line: leave a space between the line and the word"
      )
    }
  }
}

fn markers(pin_lines: [SplitLine]) -> List<Spot> {
  claim are_markers(result, pin_lines)

  var found = List<Spot>()
  for row, line in pin_lines {
    pins = line.words.filter(word => is_pin(word))
    prove pins == pins_on(line)
    for column, pin in pins {
      invariant every spot in found { is_starred(pin_lines, spot.row, spot.column) }
      invariant every done in 0..row { has_stars(found, done, pins_on(pin_lines[done])) }

      // No star has been missed so far on this row either.
      invariant has_stars(found, row, pins[..column])

      if is_marker(pin) { found.push(Spot { row, column }) }
    }
  }

  found
}

// Reads a label, two pins and a label.
fn upright_row(line: SplitLine) -> List<Label> {
  claim if succeeds { is_upright_row(line.words, result) }
  claim if succeeds and are_clear_of_strokes(line.words) { are_names_clear(result) }

  words = line.words
  first = words.find_where(word => is_pin(word)) else words.size
  if words.count(word => is_pin(word)) != 2 or not is_pin(words[first + 1]) {
    fail line.whole.refusal("expected two pins between two labels, as in `GND o o TX out 3.3V`")
  }

  [
    label(words[..first], :across, line, "the left pin"),
    label(words[first + 2..], :across, line, "the right pin"),
  ]
}

// Reads lines of labels, two lines of pins, and more lines of labels.
fn sideways_rows(lines: [SplitLine]) -> List<List<Label>> {
  claim if succeeds { is_sideways_reading(lines, result) }
  claim if succeeds and (every line in lines { are_clear_of_strokes(line.words) }) {
    every row in result { are_names_clear(row) }
  }

  if lines.filter_map(line => line.first_tab).first() is some(line) {
    fail Refusal {
      line,
      reason: "a tab has no fixed width, so a sideways picture has to use spaces",
    }
  }

  at = lines.find_where(line => has_pins(line)) else panic("a sideways picture has pins")
  upper = lines[at]
  if at + 1 == lines.size or not has_only_pins(upper) or not has_only_pins(lines[at + 1]) {
    fail upper.whole.refusal("expected two lines of nothing but pins, with labels above and below")
  }

  lower = lines[at + 1]
  if upper.words.map(pin => pin.start) != lower.words.map(pin => pin.start) {
    fail lower.whole.refusal("these pins don't line up with those above them")
  }

  [sideways_row(upper, lines[..at]), sideways_row(lower, lines[at + 2..])]
}

// A pin's label is the words that cover its column, read downward.
fn sideways_row(pin_line: SplitLine, label_lines: [SplitLine]) -> List<Label> {
  claim if succeeds { is_sideways_row(pin_line.words, label_lines, result) }
  claim if succeeds and (every line in label_lines { are_clear_of_strokes(line.words) }) {
    are_names_clear(result)
  }

  pins = pin_line.words
  var columns = List.filled(pins.size, List<Word>())
  for done, line in label_lines {
    invariant every earlier in label_lines[..done] { all_cover_one(earlier.words, pins) }
    invariant every at, pin in pins { columns[at] == words_over(pin, label_lines[..done]) }

    for placed, word in line.words {
      invariant columns.size == pins.size and all_cover_one(line.words[..placed], pins)
      invariant every at, pin in pins {
        columns[at]
          == words_over(pin, label_lines[..done])
            + line.words[..placed].filter(it => covers(it, pin))
      }

      columns[pin_covered(pins, word, line)].push(word)
    }
  }

  row = List.filled_by(
    pins.size,
    at => label(columns[at], :downward, pin_line, "the pin in column {pins[at].start + 1}"),
  )

  prove every at in 0..pins.size { says(columns[at], :downward, row[at]) }
  row
}

// A word that's between two pins, or across both, isn't given to the nearer one.
fn pin_covered(pins: [Word], word: Word, line: SplitLine) -> Int {
  proved require every at in 1..pins.size { pins[at - 1].start <= pins[at].start }
  claim if succeeds { covers_only(word, pins, result) }
  claim every at in 0..pins.size {
    if covers_only(word, pins, at) { succeeds }
  }

  first = pins.partition_point(pin => pin.start < word.start)
  count = pins.partition_point(pin => pin.start < word.end) - first
  if count != 1 {
    fail line.whole.refusal("`{word.text}` has to line up with one pin, but lines up with {count}")
  }

  first
}

type Direction = across | downward

// A missing label isn't taken to mean NC, since it could be a supply that was left out.
fn label(words: [Word], direction: Direction, pin_line: SplitLine, pin: Str) -> Label {
  claim if succeeds { says(words, direction, result) }

  if words.is_empty() {
    fail pin_line.whole.refusal("{pin} has no label: write NC if it's unused")
  }

  texts = words.map(word => word.text)
  found = labels.parse(texts) catch problem { fail unreadable(texts, problem, pin_line, pin) }
  if words is [_, role, voltage] and may_have_lost_its_sign(role, voltage, direction) {
    fail unreadable(texts, :unclear_sign, pin_line, pin)
  }

  found
}

fn may_have_lost_its_sign(role: Word, voltage: Word, direction: Direction) -> Bool {
  voltage.is_after_stroke
    or (direction == :downward and voltage.dash_above is some(line) and line >= role.line)
}

fn unreadable(texts: [Str], problem: BadLabel, pin_line: SplitLine, pin: Str) -> Refusal {
  pin_line.whole.refusal("can't read `{texts.join(" ")}`, the label of {pin}: {problem.advice}")
}

// What README.md says that a picture means. These call none of the code above.
spec fn is_upright_reading(lines: [SplitLine], rows: [List<Label>]) -> Bool {
  rows.size == lines.size and every at, line in lines { is_upright_row(line.words, rows[at]) }
}

spec fn is_upright_row(words: [Word], row: [Label]) -> Bool {
  row.size == 2 and any at in 0..words.size - 1 {
    (every i, word in words { is_drawn_pin(word) == (i == at or i == at + 1) })
      and says(words[..at], :across, row[0])
      and says(words[at + 2..], :across, row[1])
  }
}

spec fn is_sideways_reading(lines: [SplitLine], rows: [List<Label>]) -> Bool {
  rows.size == 2 and any at in 0..lines.size - 1 {
    are_facing_pins(lines[at].words, lines[at + 1].words)
      and is_sideways_row(lines[at].words, lines[..at], rows[0])
      and is_sideways_row(lines[at + 1].words, lines[at + 2..], rows[1])
  }
}

spec fn are_facing_pins(upper: [Word], lower: [Word]) -> Bool {
  upper.size == lower.size and every at, pin in upper {
    is_drawn_pin(pin) and is_drawn_pin(lower[at]) and pin.start == lower[at].start
  }
}

spec fn is_sideways_row(pins: [Word], lines: [SplitLine], row: [Label]) -> Bool {
  row.size == pins.size
    and (every line in lines { all_cover_one(line.words, pins) })
    and every at, pin in pins { says(words_over(pin, lines), :downward, row[at]) }
}

spec fn all_cover_one(words: [Word], pins: [Word]) -> Bool {
  every word in words {
    any at in 0..pins.size { covers_only(word, pins, at) }
  }
}

spec fn words_over(pin: Word, lines: [SplitLine]) -> [Word] {
  lines.flat_map(line => line.words.filter(word => covers(word, pin)))
}

spec fn covers_only(word: Word, pins: [Word], at: Int) -> Bool {
  0 <= at < pins.size and every i, pin in pins { covers(word, pin) == (i == at) }
}

spec fn covers(word: Word, pin: Word) -> Bool { word.start <= pin.start < word.end }

spec fn lines_with_pins(lines: [SplitLine]) -> [SplitLine] {
  lines.filter(line => pins_on(line).size > 0)
}

spec fn pins_on(line: SplitLine) -> [Word] { line.words.filter(word => is_drawn_pin(word)) }

spec fn are_markers(spots: [Spot], pin_lines: [SplitLine]) -> Bool {
  (every spot in spots { is_starred(pin_lines, spot.row, spot.column) })
    and every row, line in pin_lines { has_stars(spots, row, pins_on(line)) }
}

spec fn has_stars(spots: [Spot], row: Int, pins: [Word]) -> Bool {
  every column, pin in pins {
    if pin.text == "*" {
      any spot in spots { spot.row == row and spot.column == column }
    }
  }
}

spec fn is_starred(pin_lines: [SplitLine], row: Int, column: Int) -> Bool {
  pin_lines.get(row) is some(line) and pins_on(line).get(column) is some(pin) and pin.text == "*"
}

spec fn is_drawn_pin(word: Word) -> Bool { word.text == "o" or word.text == "*" }

spec fn are_names_clear(row: [Label]) -> Bool {
  every pin in row { not has_stroke_in(pin.name) }
}

spec fn are_clear_of_strokes(words: [Word]) -> Bool {
  every word in words { not has_stroke_in(word.text) }
}

spec fn has_stroke_in(text: [u8]) -> Bool {
  any at in 0..text.size - 2 {
    every byte in text[at..at + 3] { byte is '-' | '+' | '=' }
  }
}

spec fn says(words: [Word], direction: Direction, label: Label) -> Bool {
  labels.spells(words.map(word => word.text), label)
    and if words.size == 3 {
      not words[2].is_after_stroke
        and if direction == :downward and words[2].dash_above is some(line) { line < words[1].line }
    }
}
