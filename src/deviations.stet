// Which pins are off plan.
import ./labels { Label }
import ./plans { Row, Section }
import ./problems

// Returns the positions of the contact's pins that are off plan. A spare contact has no row.
pub fn culprits(contact: [Label], planned: Frozen<Row>?) -> List<Int> {
  var found = List<Int>()
  for at, label in contact {
    if is_off_plan(label, planned) { found.push(at) }
  }

  found
}

// A marker in the diagonally opposite corner numbers a picture's pins backward.
pub fn only_matches_backward(pins: [Label], section: Section) -> Bool {
  require pins.size == section.pins.size

  not matches(pins, section) and matches(pins.reversed(), section)
}

fn matches(pins: [Label], section: Section) -> Bool {
  for pin, label in pins {
    if is_off_plan(label, section.pins[pin]) { return false }
  }

  true
}

fn is_off_plan(label: Label, planned: Frozen<Row>?) -> Bool {
  row = planned else return label.role is not :unconnected
  volts = problems.voltage(label.role) else return row.is_required
  volts != row.volts or not row.keys.has(plans.pin_key(label.name))
}
