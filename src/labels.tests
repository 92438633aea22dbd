fn read(text: Str) -> Label { parse(text.words().list()) }

test "a label can have each of the seven roles" {
  expect read("VBAT supply 7.4V") == Label { name: "VBAT", role: :supply(7.4) }
  expect read("VEE load -12V").role == :load(-12)
  expect read("TX out 3.3V").role == :output(3.3)
  expect read("RX IN 1.8v").role == :input(1.8)
  expect read("SDA io 5V").role == :bus(5)
  expect read("AGND ground").role == :ground
  expect read("SPARE nc").role == :unconnected
}

test "only GND and NC can stand alone" {
  expect read("GND").role == :ground
  expect read("nc").role == :unconnected
  expect read("5V") fails BadLabel.no_role
}

test "a name may look like a voltage or a role" {
  expect read("5V supply 5V") == Label { name: "5V", role: :supply(5) }
  expect read("OUT in 5V") == Label { name: "OUT", role: :input(5) }
}

test "one voltage has several spellings" {
  expect parse_volts(each("3.3V", "3V3", "+3.30V", "03v300000000")) == 3.3
}

test "a voltage is never rounded or guessed" {
  word = each("3.3", "V", "V3", "-V3", "3.3V3", "3V3V", "3,3V", "5mV", "1e1V", "3V-3", "3.3000001V")
  expect parse_volts(word) is none
  expect parse_volts("99999999999999999999V") is none
}

test "a label that says too little or too much is refused" {
  expect read("VCC power 5V") fails BadLabel.unknown_role
  expect read("VCC load") fails BadLabel.no_voltage
  expect read("VCC load five") fails BadLabel.bad_voltage
  expect read(each("VCC load 5V 3V3", "GND ground 5V", "A nc NC")) fails BadLabel.extra_words
}

test "a label reads back as it's written" (role: Role) {
  label = Label { name: each("A", "GND", "nc"), role }
  expect read(label.written()) == label
}

// Reads a voltage a character at a time, and returns its microvolts.
fn plain_microvolts(word: Str) -> Int? {
  var total = 0, digits = 0, place: Int? = none, has_point = false, has_v = false
  for at, char in word.char_list() {
    match char {
      '+' | '-' if at == 0 => {}
      '.' if place is none => {
        has_point = true
        place = 100_000
      }
      'V' | 'v' if digits > 0 and not has_v => {
        has_v = true
        place = place else 100_000
      }
      '0'..='9' if not (has_point and has_v) => {
        digit = Int(char) - Int('0')
        digits += 1
        if place is some(worth) {
          if worth == 0 and digit > 0 { return none }
          total += digit * worth
          place = worth / 10
        } else {
          total = 10 * total + digit * 1_000_000
        }
      }
      else => return none
    }
  }

  if not has_v { none } else if word.starts_with("-") { -total } else { total }
}

fn expect_plain_readings(prefix: Str, letters_left: Int) {
  expect (prefix, parse_volts(prefix)?.units) == (prefix, plain_microvolts(prefix))
  if letters_left == 0 { return }
  for letter in "-+.07Vve−".chars { expect_plain_readings("{prefix}{letter}", letters_left - 1) }
}

test "every short word is read as a plain reader reads it" { expect_plain_readings("", 5) }

type Digit = Int where 0 <= it <= 9

test "a long voltage is read as a plain reader reads it, in either spelling" (
  whole: u32,
  fraction: List<Digit>,
) {
  sign = each("", "+", "-")
  digits = fraction.first_items(8).map(digit => "{digit}").join("")
  word = each("{sign}{whole}.{digits}V", "{sign}{whole}V{digits}", "{sign}{whole}.{digits}000v")
  expect parse_volts(word)?.units == plain_microvolts(word)
}

test "a voltage at the limits is exact or refused" {
  expect parse_volts("-0V000001")?.units == -1
  expect parse_volts("9223372036854.775807V")?.units == Int.max_value()
  expect parse_volts("-9223372036854V775808")?.units == Int.min_value()
  expect parse_volts(each("9223372036854.775808V", "-9223372036854V775809")) is none
}

test "a character that only looks like a sign or a digit is refused" {
  expect read(
    "VEE load {each("−", "–", "—", "－", "±", "~", "--", "+-", "\u{200b}-", "１")}12V"
  ) fails BadLabel.bad_voltage
}
