// Which pins are off plan.
import ./labels { Label, Volts }
import ./names { pin_key }
import ./pictures { Picture }
import ./plans { Plan, Row, Section }
import ./problems { Tolerance }
import ./stack { Joint, connector_key, pictures_of }

// How one connector stands with the plan. Its pins are only compared if it's lined up.
pub type Standing = no_plan | unplanned | other_size(planned_size: Size) | lined_up(read Section)

pub fn standing_of(joint: Joint, plan: Plan?) -> Standing {
  from plan
  claim stands(joint.pictures[0], plan, result)

  agreed = plan else return :no_plan
  section = agreed.sections.get(connector_key(joint.pictures[0])) else return :unplanned
  size = section.pins.size
  if size == joint.pin_count() { :lined_up(section) } else { :other_size(size) }
}

// Returns the positions of the contact's pins that are off plan. A spare contact has no row.
pub fn culprits(contact: [Label], planned: Frozen<Row>?, tolerance: Tolerance) -> List<Int> {
  claim result == involved(contact, planned, tolerance)
  claim result.is_empty() == not has(contact, planned, tolerance)

  var found = List<Int>()
  for at, label in contact {
    invariant found
      == range_list(0, at).filter(done => is_involved(contact, planned, done, tolerance))

    if is_off_plan(label, planned, tolerance) { found.push(at) }
  }

  found
}

// A marker in the diagonally opposite corner numbers a picture's pins backward.
pub fn only_matches_backward(pins: [Label], section: Section, tolerance: Tolerance) -> Bool {
  require pins.size == section.pins.size
  claim result
    == (not follows(pins, section, tolerance) and follows(pins.reversed(), section, tolerance))

  not matches(pins, section, tolerance) and matches(pins.reversed(), section, tolerance)
}

fn matches(pins: [Label], section: Section, tolerance: Tolerance) -> Bool {
  require pins.size == section.pins.size
  claim result == follows(pins, section, tolerance)

  for pin, label in pins {
    if is_off_plan(label, section.pins[pin], tolerance) { return false }
  }

  true
}

fn is_off_plan(label: Label, planned: Frozen<Row>?, tolerance: Tolerance) -> Bool {
  claim result == not obeys(label, planned, tolerance)

  row = planned else return label.role is not :unconnected
  volts = problems.voltage(label.role) else return row.is_required
  allowance: Tolerance = if problems.carries_power(label.role) { 0 } else { tolerance }
  not problems.voltages_match(volts, row.volts, allowance) or not row.has_name(label.name)
}

pub spec fn stands(picture: Picture, plan: Plan?, standing: Standing) -> Bool {
  agreed = plan else return standing is :no_plan
  section = agreed.sections.get(connector_key(picture)) else return standing is :unplanned
  if section.pins.size == picture.pinout.pins.size {
    standing is :lined_up(used) and identical(used, section)
  } else {
    standing is :other_size(size) and size == section.pins.size
  }
}

// The rule again, as what a pin may be. It shares only `pin_key` with the code above.
pub spec fn obeys(label: Label, planned: Frozen<Row>?, tolerance: Tolerance) -> Bool {
  opaque
  match label.role {
    :supply(volts) | :load(volts) => allows(planned, label.name, volts, 0)
    :output(volts) | :input(volts) | :bus(volts) => allows(planned, label.name, volts, tolerance)
    :ground => allows(planned, label.name, 0, tolerance)
    :unconnected => not (planned is some(row) and row.is_required)
  }
}

spec fn allows(planned: Frozen<Row>?, name: Str, volts: Volts, tolerance: Tolerance) -> Bool {
  planned is some(row)
    and problems.are_near(volts, row.volts, tolerance)
    and any allowed in row.names { pin_key(allowed) == pin_key(name) }
}

pub spec fn has(contact: [Label], planned: Frozen<Row>?, tolerance: Tolerance) -> Bool {
  any label in contact { not obeys(label, planned, tolerance) }
}

// The positions of the pins that are off plan, in order.
pub spec fn involved(contact: [Label], planned: Frozen<Row>?, tolerance: Tolerance) -> [Int] {
  range_list(0, contact.size).filter(at => is_involved(contact, planned, at, tolerance))
}

spec fn is_involved(
  contact: [Label],
  planned: Frozen<Row>?,
  at: Int,
  tolerance: Tolerance,
) -> Bool {
  contact.get(at) is some(label) and not obeys(label, planned, tolerance)
}

// These are as many pins as the section has, and none is off plan.
pub spec fn follows(pins: [Label], section: Section, tolerance: Tolerance) -> Bool {
  pins.size == section.pins.size
    and every pin, label in pins { obeys(label, section.pins[pin], tolerance) }
}

// The connectors and their sizes are exactly the plan's, and no pin is off plan.
pub spec fn is_as_planned(all: [Picture], plan: Plan, tolerance: Tolerance) -> Bool {
  (every a in all {
    is_planned(pictures_of(all, connector_key(a)), plan, tolerance)
  }) and every key, _ in plan.sections { is_drawn(key, all) }
}

// The plan has the connector that these pictures show, and they all follow it.
pub spec fn is_planned(mates: [Picture], plan: Plan, tolerance: Tolerance) -> Bool {
  mates.size > 0
    and plan.sections.get(connector_key(mates[0])) is some(section)
    and all_follow(mates, section, tolerance)
}

pub spec fn all_follow(mates: [Picture], section: Section, tolerance: Tolerance) -> Bool {
  every picture in mates { follows(picture.pinout.pins, section, tolerance) }
}

pub spec fn is_drawn(key: Str, all: [Picture]) -> Bool {
  any picture in all { connector_key(picture) == key }
}

// A plan and its pictures agree on a connector's key, so one that's planned is always found.
pub proof fn a_planned_connector_is_found(plan: Plan, key: Str, picture: Picture) {
  require plan.sections.get(key) is some(section) and section.connector == picture.connector
  claim connector_key(picture) == key
}

// Whatever the rule is, a contact that passes mustn't join two signals where one name was agreed,
// as with SDA on SCL.
pub proof fn signals_are_not_crossed(
  contact: [Label],
  planned: Frozen<Row>?,
  a: Label,
  b: Label,
  tolerance: Tolerance,
) {
  require culprits(contact, planned, tolerance).is_empty(), contact.has(a), contact.has(b)
  require a.role is not :unconnected, b.role is not :unconnected
  claim planned is some(row) and if row.names.size == 1 { pin_key(a.name) == pin_key(b.name) }
}

// Nor may it leave a board without a ground that's required, or put a live supply there.
pub proof fn a_required_ground_is_there(
  contact: [Label],
  row: Frozen<Row>,
  label: Label,
  tolerance: Tolerance,
) {
  require culprits(contact, row, tolerance).is_empty(), contact.has(label)
  require row.is_required, row.volts == 0
  claim label.role is not :unconnected
  claim if label.role is :supply(volts) | :load(volts) { volts == 0 }
}

// Nor may a power rail differ from its row, since the next board will be built to the plan.
pub proof fn a_wrong_rail_is_off_plan(
  contact: [Label],
  row: Frozen<Row>,
  at: Int,
  tolerance: Tolerance,
) {
  require 0 <= at < contact.size
  require contact[at].role is :supply(volts) | :load(volts) and volts != row.volts
  claim culprits(contact, row, tolerance).has(at)

  prove range_list(0, contact.size)[at] == at
}

// Nor may any pin be on the other side of 0V from its row.
pub proof fn an_opposite_sign_is_off_plan(
  contact: [Label],
  row: Frozen<Row>,
  at: Int,
  tolerance: Tolerance,
) {
  require 0 <= at < contact.size
  require contact[at].role is :supply(volts)
      | :load(volts)
      | :output(volts)
      | :input(volts)
      | :bus(volts)
    and (volts < 0 < row.volts or row.volts < 0 < volts)
  claim culprits(contact, row, tolerance).has(at)

  prove range_list(0, contact.size)[at] == at
}

// A wider tolerance never puts a pin off plan.
pub proof fn a_tolerance_adds_no_deviation(
  label: Label,
  planned: Frozen<Row>?,
  narrow: Tolerance,
  wide: Tolerance,
) {
  require narrow <= wide, obeys(label, planned, narrow)
  claim obeys(label, planned, wide)
}
