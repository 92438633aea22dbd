fn read(text: Str) -> Label { parse(text.words().list()) }

test "each role" {
  expect read("VBAT supply 7.4V") == Label { name: "VBAT", role: :supply(7.4) }
  expect read("VEE load -12V").role == :load(-12)
  expect read("TX out 3.3V").role == :output(3.3)
  expect read("RX IN 1.8v").role == :input(1.8)
  expect read("SDA io 5V").role == :bus(5)
  expect read("AGND ground").role == :ground
  expect read("SPARE nc").role == :unconnected
}

test "only GND and NC can stand alone" {
  expect read("GND").role == :ground
  expect read("nc").role == :unconnected
  expect read("5V") fails BadLabel.no_role
}

test "a name may look like a voltage or a role" {
  expect read("5V supply 5V") == Label { name: "5V", role: :supply(5) }
  expect read("OUT in 5V") == Label { name: "OUT", role: :input(5) }
}

test "one voltage has several spellings" {
  expect parse_volts(each("3.3V", "3V3", "+3.30V", "03v300000000")) == 3.3
}

test "a voltage is never rounded or guessed" {
  word = each("3.3", "V", "V3", "-V3", "3.3V3", "3V3V", "3,3V", "5mV", "1e1V", "3V-3", "3.3000001V")
  expect parse_volts(word) is none
  expect parse_volts("99999999999999999999V") is none
}

test "a label that says too little or too much is refused" {
  expect read("VCC power 5V") fails BadLabel.unknown_role
  expect read("VCC load") fails BadLabel.no_voltage
  expect read("VCC load five") fails BadLabel.bad_voltage
  expect read(each("VCC load 5V 3V3", "GND ground 5V", "A nc NC")) fails BadLabel.extra_words
}

test "a label reads back as it's written" (role: Role) {
  label = Label { name: each("A", "GND", "nc"), role }
  expect read(label.written()) == label
}
