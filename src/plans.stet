// Reads the pin plan that the teams have agreed on.
import unicode
import ./headings
import ./labels { Volts }
import ./names { pin_key }
import ./source { Line, Refusal }

const max_pins = 1000

// The sections are in the plan's order, each under the key of its connector's name.
pub type Plan { pub readonly sections: Map<Text, Section> }
  claim every key, section in @sections { key == unicode.name_key(section.connector) }

// One connector, with the row for each of its pins. A spare pin has none. The rows are shared,
// since one short line can plan a thousand pins.
pub data Section { connector: Text, pins: List<Frozen<Row>?> }

// What's allowed on a pin. The names are as they're written, and `keys` is for looking them up.
pub type Row {
  pub readonly names: List<Text>,
  keys: Set<Text>,
  pub readonly volts: Volts,
  pub readonly is_required: Bool,
}
  claim every name in @names { @keys.has(pin_key(name)) }
  claim every key in @keys {
    any name in @names { pin_key(name) == key }
  }

pub fn Row.has_name(self, name: Str) -> Bool {
  claim result == any allowed in @names { pin_key(allowed) == pin_key(name) }

  @keys.has(pin_key(name))
}

pub fn read(text: Str) -> Plan {
  lines = source.lines(text)
  if lines.is_empty() {
    fail Refusal { line: 1, reason: "there's no connector in this plan" }
  }

  var sections = Map<Text, Section>(), rest = lines[..]
  while rest.first() is some(heading) {
    connector = read_connector(heading)
    key = names.key(connector)
    if sections.has(key) { fail heading.refusal("{connector} is already in the plan") }

    below = rest[1..]
    size = below.find_where(line => begins_section(line)) else below.size
    sections[key] = read_section(connector, heading, below[..size])
    rest = below[size..]
  }

  Plan { sections }
}

fn begins_section(line: Line) -> Bool { headings.keyword(line) == "connector" }

fn read_connector(line: Line) -> Text {
  name = if begins_section(line) { headings.name(line, "connector") } else { none }
  name else fail line.refusal("a plan's section has to begin with `connector: NAME`")
}

fn read_section(connector: Str, heading: Line, lines: [Line]) -> Section {
  count_line = lines.first() else fail heading.refusal("this heading needs `pins: COUNT` below it")
  var pins = List<Frozen<Row>?>.filled(read_count(count_line), none)
  for line in lines[1..] {
    (listed, row) = read_row(line)
    for range in listed.split(',') {
      (first, last) = read_range(line, range, pins.size)
      for number in first..=last {
        if pins[number - 1] is not none { fail line.refusal("pin {number} is listed twice") }
        pins[number - 1] = row
      }
    }
  }

  Section { connector, pins }
}

fn read_count(line: Line) -> Int {
  given = if headings.keyword(line) == "pins" { headings.value(line) } else { none }
  word = given else fail line.refusal("expected `pins: COUNT` below the connector")
  if word.parse_digits(10) is some(count) and 2 <= count <= max_pins and count % 2 == 0 {
    return count
  }

  fail line.refusal("the count of pins has to be an even number from 2 to {max_pins}")
}

// Returns the word that lists the pins, and the rest of the row.
fn read_row(line: Line) -> (Str, Frozen<Row>) {
  words = unicode.words(line.text)
  is_required = words.size == 4 and words[3].equals_no_case_ascii("required")
  if words.size != 3 and not is_required {
    fail line.refusal("expected pins, names and a voltage, as in `29-30,32 GND 0V required`")
  }

  allowed = words[1].split(',').map(name => "{name}")
  keys = Set.of(allowed.map(name => pin_key(name)))
  if keys.has("") { fail line.refusal("`{words[1]}` has an empty name") }

  volts = labels.parse_volts(words[2])
    else fail line.refusal("can't read this row: {labels.BadLabel.bad_voltage.advice}")
  (words[0], Frozen.of(Row { names: allowed, keys, volts, is_required }))
}

// Returns the first and last numbers of a range such as 29-30. For one number, they're the same.
fn read_range(line: Line, range: Str, count: Int) -> (Int, Int) {
  (start, end) = range.cut('-')
  first = read_pin(line, start, count)
  last = read_pin(line, end else return (first, first), count)
  if last <= first { fail line.refusal("the range {range} doesn't rise") }
  (first, last)
}

fn read_pin(line: Line, word: Str, count: Int) -> Int {
  if word.parse_digits(10) is some(number) and 1 <= number <= count { return number }
  fail line.refusal("expected a pin's number from 1 to {count}, but found `{word}`")
}

// Returns what the plan says of a pin, as the report shows it.
pub fn written(planned: Frozen<Row>?) -> Text {
  row = planned else return "spare"
  required = if row.is_required { " required" } else { "" }
  "{row.names.join(",")} {labels.volts_text(row.volts)}{required}"
}
