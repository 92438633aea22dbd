// Reading a plan's text. plan_model.tests checks boards against plans.
const heading = "connector: H1\npins: 4\n"

// Returns what the plan says of each pin, or why it's refused.
fn outline(text: Str) -> Text {
  plan = read(text) catch refused { return "{refused.line}: {refused.reason}" }
  plan.sections
    .map((_, section) => "{section.connector}: {section.pins.map(it => written(it)).join("; ")}")
    .join(" / ")
}

test "rows come in any order, and a pin with no row is spare" {
  expect outline("connector: H1\npins: 6\n6 TX,rx 3V3\n4-5,1 GND 0V Required\n 2\tVEE \t-12.0v ")
    == "H1: GND 0V required; VEE -12V; spare; GND 0V required; GND 0V required; TX,rx 3.3V"
}

test "sections keep their order and spelling, and needn't have rows" {
  expect outline("Connector: Debug  port\nPINS : 2\n connector:h1\npins:2\n2 GND 0V")
    == "Debug port: spare; spare / h1: spare; GND 0V"
}

test "a name may look like any other word" {
  name = each("required", "5V", "#", "o", "connector:", "-", "----VCC")
  expect outline("connector: H1\npins: 2\n1 {name} 5V") == "H1: {name} 5V; spare"
}

test "comments, empty lines and encoding are read as in pictures" {
  text = "\u{feff}# Agreed\r\nconnector: H\u{200b}1\r\n \t\r\n  #\r\n\u{feff}pins: 2\r\n"
    + "# 2 GND 0V\r\n1\u{a0}A 5V\r\n"
  expect outline(text) == "H1: A 5V; spare"
  expect outline("{heading}1 A\u{1b} 5V") == "3: this line has a control character"
  expect outline("{heading}# old\r1 GND 0V required")
    == "3: this comment has a line break other than LF or CR LF"
  expect outline("connector: H1 {each("# main", "--", "|")}\npins: 2")
    == "1: a connector's name can't have a comment or an outline beside it"
}

test "a plan needs a section" {
  expect outline(each("", "\n# nothing\n")) == "1: there's no connector in this plan"
}

test "a connector is planned once" {
  expect outline("{heading}connector: H2\npins: 2\nconnector: h\u{200b}1\npins: 4")
    == "5: h1 is already in the plan"
}

test "a section has both headings, in order" {
  expect outline("{each("pins: 4\n", "1 GND 0V\n", "connector:\n", "board: A\n")}{heading}")
    == "1: a plan's section has to begin with `connector: NAME`"
  expect outline("connector: H2\n{each("", heading)}")
    == "1: this heading needs `pins: COUNT` below it"
  expect outline("connector: H1\n{each("1 GND 0V\npins: 4", "pin: 4", "pins:")}")
    == "2: expected `pins: COUNT` below the connector"
}

test "the count is even, from 2 to 1000" {
  expect read("connector: H1\npins: 1000\n1-1000 GND 0V").sections.values()[0].pins.size == 1000
  count = each("0", "1", "3", "999", "1002", "-2", "+2", "2.0", "2 2", "4 # a", "9".repeat(30))
  expect outline("connector: H1\npins: {count}")
    == "2: the count of pins has to be an even number from 2 to 1000"
}

test "a pin is a number on the connector" {
  (pins, word) = each(
    ("0", "0"),
    ("5", "5"),
    ("0-2", "0"),
    ("1,3-5", "5"),
    ("1-99999999999999999999", "99999999999999999999"),
    ("+1", "+1"),
    ("-1", ""),
    ("1-", ""),
    ("1,", ""),
    ("1,,2", ""),
    ("1-2-3", "2-3"),
    ("#1", "#1"),
  )
  expect outline("{heading}{pins} GND 0V")
    == "3: expected a pin's number from 1 to 4, but found `{word}`"
}

test "a pin is listed once" {
  expect outline("{heading}{each("2,2", "1-3,2", "1-2,2-3")} GND 0V") == "3: pin 2 is listed twice"
  expect outline("{heading}2 GND 0V\n1-3 GND 0V") == "4: pin 2 is listed twice"
}

test "a range rises" {
  range = each("2-2", "3-2")
  expect outline("{heading}{range} GND 0V") == "3: the range {range} doesn't rise"
}

test "no name is empty" {
  names = each(",", "A,", ",A", "A,,B", "A,\u{200b}")
  expect outline("{heading}1 {names} 5V") == "3: `{names}` has an empty name"
}

test "a voltage is read exactly, with its sign, or else it's refused" {
  word = each("5", "required", "3.3000001V", "--12V", "─12V", "\u{2212}12V")
  expect outline("{heading}1 VEE {word}").starts_with("3: can't read this row: the third word")
}

test "any other line is refused" {
  line = each(
    "1 GND",
    "1 VEE - 12V",
    "1 VEE -- 12V",
    "1 TX, RX 3V3",
    "1 GND 0V optional",
    "1 GND 0V required required",
    "1 GND 0V # ground",
    "1 | GND | 0V",
    "-----",
    "|",
    "pins: 4",
    "view: top",
  )
  expect outline("{heading}{line}")
    == "3: expected pins, names and a voltage, as in `29-30,32 GND 0V required`"
}
