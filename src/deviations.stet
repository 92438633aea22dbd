// Which pins are off plan.
import ./labels { Label }
import ./plans { Row }
import ./problems

// Returns the positions of the contact's pins that are off plan. A spare contact has no row.
pub fn culprits(contact: [Label], planned: Frozen<Row>?) -> List<Int> {
  var found = List<Int>()
  for at, label in contact {
    if is_off_plan(label, planned) { found.push(at) }
  }

  found
}

fn is_off_plan(label: Label, planned: Frozen<Row>?) -> Bool {
  row = planned else return label.role is not :unconnected
  volts = problems.voltage(label.role) else return row.is_required
  volts != row.volts or not row.keys.has(plans.pin_key(label.name))
}
