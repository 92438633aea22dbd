// Takes a plan's row for pin 1, or nothing for a spare pin, and a board's label.
fn is_off(row: Str, label: Str, tolerance: Tolerance = 0) -> Bool {
  section = plans.read("connector: H1\npins: 2\n{row}").sections.values()[0]
  is_off_plan(labels.parse(label.words().list()), section.pins[0], tolerance)
}

test "a spare pin is only for nc" {
  expect not is_off("", each("NC", "DEBUG nc"))
  expect is_off("", each("GND", "NC ground", "EN in 0V", "V supply 5V"))
}

test "a connected pin needs an allowed name and the voltage, whatever its role" {
  row = each("1 TX,RX 3V3", "1 TX,RX 3V3 required")
  role = each("supply", "load", "out", "in", "io")
  expect not is_off(row, "{each("TX", "RX")} {role} 3.30V")
  expect is_off(row, "{each("T", "TXD", "TX,RX")} {role} 3.3V")
  expect is_off(row, "TX {role} {each("3.300001V", "-3.3V", "0V")}")
}

test "a signal's voltage may be up to the tolerance from its row's" {
  role = each("out", "in", "io")
  expect not is_off("1 TX 3V3", "TX {role} {each("3V", "3.6V")}", 0.3)
  expect is_off("1 TX 3V3", "TX {role} {each("2.999999V", "3.600001V", "-3.3V")}", 0.3)
}

test "a supply or a load needs its row's voltage exactly" {
  (role, tolerance) = (each("supply", "load"), each(Tolerance(0.3), Tolerance(1)))
  expect not is_off("1 V 3V3", "V {role} 3.30V", tolerance)
  volts = each("2.999999V", "3V", "3.299999V", "3.300001V", "3.6V", "3.600001V", "4.2V", "-3.3V")
  expect is_off("1 V 3V3", "V {role} {volts}", tolerance)
}

test "a tolerance doesn't excuse a name, a spare or required pin, or a voltage near 0V" {
  expect is_off("1 TX 3V3", "RX in 3V", 1)
  expect is_off("", "TX in 0.1V", 1)
  expect is_off("1 TX 3V3 required", "NC", 1)
  expect is_off("1 GND 0V", "GND in 0.000001V", 1)
  expect is_off("1 GND 0.000001V", each("GND", "GND in 0V"), 1)
}

test "ground is 0V, and its name counts too" {
  expect not is_off("1 GND 0V required", each("GND", "gnd ground", "GND in 0V"))
  expect is_off("1 GND 0V", "AGND ground")
  expect is_off("1 GND 5V", "GND")
}

test "nc is off plan just where the pin is required, whatever its name" {
  label = each("NC", "GND nc", "OTHER nc")
  expect not is_off("1 GND,NC 0V", label)
  expect is_off("1 GND,NC 0V required", label)
}

test "names match whatever their case, invisible characters and the typing of their accents" {
  names = ["Câble", "CA\u{302}BLE", "\u{200b}câ\u{ad}ble", "Ca\u{200d}\u{302}ble"]
  planned = each(names)
  expect not is_off("1 X,{planned} 5V", "{each(names)} io 5V")
  expect is_off("1 X,{planned} 5V", "Cable io 5V")
}

test "a picture only matches backward if it has off-plan pins, and would have none that way" {
  section = plans.read("connector: H1\npins: 4\n1,4 GND 0V\n2 A 0V\n").sections.values()[0]
  (names, expected) = each(
    ("GND NC A GND", true),
    ("NC NC A NC", true),
    ("GND A NC GND", false),
    ("GND NC NC GND", false),  // It matches either way.
    ("GND NC A B", false),
    ("A GND GND NC", false),  // Its rows are swapped.
  )
  pins = names.words()
    .map(name => Label { name, role: if name == "NC" { :unconnected } else { :ground } })
  expect only_matches_backward(pins, section, 0) == expected
}

test "a picture matches forward or backward within the tolerance" {
  section = plans.read("connector: H1\npins: 2\n1 A 3V3\n2 A 2V7\n").sections.values()[0]
  pins = [Label { name: "A", role: :bus(2.8) }, Label { name: "A", role: :bus(3.2) }]
  expect not only_matches_backward(pins, section, 0.099999)
  expect only_matches_backward(pins, section, each(0.1, 0.499999))
  expect not only_matches_backward(pins, section, 0.5)
}
