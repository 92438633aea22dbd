// What can be wrong with the pins that meet on one contact.
import ./labels { Label, Role, Volts }

pub table Problem   | text: Str {
  voltage_mismatch  | "mismatched voltages"
  competing_outputs | "competing outputs"
  unsupplied_input  | "unsupplied input"
}

// How far apart two voltages may be, and still match.
pub type Tolerance = Volts where 0 <= it <= 1

// Returns the positions of the pins that are involved in the problem. It's empty if the contact
// doesn't have that problem.
pub fn culprits(problem: Problem, contact: [Label], tolerance: Tolerance) -> List<Int> {
  claim result.is_empty() == not has(contact, problem, tolerance)
  claim result == involved(contact, problem, tolerance)

  match problem {
    :voltage_mismatch if voltages_differ(contact, tolerance) or supplies_differ(contact) =>
      positions(contact, role => voltage(role) is not none)
    :competing_outputs if outputs_compete(contact) => positions(contact, role => can_drive(role))
    :voltage_mismatch | :competing_outputs => []
    :unsupplied_input => unsupplied(contact)
  }
}

pub fn voltage(role: Role) -> Volts? {
  match role {
    :supply(volts) | :load(volts) | :output(volts) | :input(volts) | :bus(volts) => volts
    :ground => 0
    :unconnected => none
  }
}

fn always_drives(role: Role) -> Bool { role is :supply(_) | :output(_) }
fn can_drive(role: Role) -> Bool { always_drives(role) or role is :bus(_) }
pub fn carries_power(role: Role) -> Bool { role is :supply(_) | :load(_) }

pub fn voltages_match(a: Volts, b: Volts, tolerance: Tolerance) -> Bool {
  claim result == are_near(a, b, tolerance)

  // 0V has a sign of its own, so it only matches itself.
  a.units.sign() == b.units.sign() and max(a, b) - min(a, b) <= tolerance
}

// Voltages that all match the lowest one also match each other.
fn voltages_differ(contact: [Label], tolerance: Tolerance) -> Bool {
  voltages = contact.filter_map(pin => voltage(pin.role))
  lowest = voltages.min() else return false
  voltages.any(volts => not voltages_match(volts, lowest, tolerance))
}

// SPEC.md has differently declared supply voltages always reported, so no tolerance applies.
fn supplies_differ(contact: [Label]) -> Bool {
  first = contact.first_where(pin => carries_power(pin.role)) else return false
  contact.any(pin => carries_power(pin.role) and voltage(pin.role) != voltage(first.role))
}

fn outputs_compete(contact: [Label]) -> Bool {
  driver = contact.find_where(pin => always_drives(pin.role)) else return false
  positions(contact, role => can_drive(role)).any(other => other != driver)
}

fn unsupplied(contact: [Label]) -> List<Int> {
  claim every tolerance: Tolerance {
    result.is_empty() == not has(contact, :unsupplied_input, tolerance)
      and result == involved(contact, :unsupplied_input, tolerance)
  }

  has_power = contact.any(pin => pin.role is :supply(_))
  has_signal = contact.any(pin => can_drive(pin.role))
  positions(
    contact,
    role => (role is :load(_) and not has_power) or (role is :input(_) and not has_signal),
  )
}

fn positions(contact: [Label], matches: fn(Role) -> Bool) -> List<Int> {
  claim every at in result { 0 <= at < contact.size and matches(contact[at].role) }
  claim every at, pin in contact {
    if matches(pin.role) { result.has(at) }
  }

  claim result == range_list(0, contact.size).filter(at => matches(contact[at].role))

  var found = List<Int>()
  for at, pin in contact {
    if matches(pin.role) { found.push(at) }
  }

  found
}

// The rules again, a pair of pins at a time. They share nothing with the code above.
pub spec fn has(contact: [Label], problem: Problem, tolerance: Tolerance) -> Bool {
  match problem {
    :voltage_mismatch => any a in contact {
      any b in contact { disagree(a.role, b.role, tolerance) }
    }
    :competing_outputs => any i, a in contact {
      any j, b in contact { i != j and fights(a.role, b.role) }
    }
    :unsupplied_input => any a in contact {
      a.role is :load(_) | :input(_) and every b in contact { not feeds(b.role, a.role) }
    }
  }
}

// The positions of the pins that take part in a problem, in order.
pub spec fn involved(contact: [Label], problem: Problem, tolerance: Tolerance) -> [Int] {
  range_list(0, contact.size).filter(at => is_involved(contact, problem, at, tolerance))
}

spec fn is_involved(contact: [Label], problem: Problem, at: Int, tolerance: Tolerance) -> Bool {
  a = contact.get(at) else return false
  match problem {
    :voltage_mismatch => a.role is not :unconnected and has(contact, problem, tolerance)
    :competing_outputs => any j, b in contact {
      j != at and (fights(a.role, b.role) or fights(b.role, a.role))
    }
    :unsupplied_input => a.role is :load(_) | :input(_)
      and every b in contact { not feeds(b.role, a.role) }
  }
}

spec fn disagree(a: Role, b: Role, tolerance: Tolerance) -> Bool {
  if a is :supply(x) | :load(x) and b is :supply(y) | :load(y) { return x != y }
  a is not :unconnected
    and b is not :unconnected
    and not are_near(declared(a), declared(b), tolerance)
}

pub spec fn are_near(a: Volts, b: Volts, tolerance: Tolerance) -> Bool {
  if (a > 0 and b > 0) or (a < 0 and b < 0) {
    -tolerance.units <= a.units - b.units <= tolerance.units
  } else {
    a == 0 and b == 0
  }
}

spec fn declared(role: Role) -> Volts {
  match role {
    :supply(volts) | :load(volts) | :output(volts) | :input(volts) | :bus(volts) => volts
    :ground | :unconnected => 0
  }
}

spec fn fights(a: Role, b: Role) -> Bool {
  a is :supply(_) | :output(_) and b is :supply(_) | :output(_) | :bus(_)
}

spec fn feeds(giver: Role, taker: Role) -> Bool {
  giver is :supply(_) or (taker is :input(_) and giver is :output(_) | :bus(_))
}

// Whatever the rules are, a contact with no problem mustn't short a live supply or burn a pin.
pub proof fn a_clean_supply_does_no_harm(
  contact: [Label],
  supply: Int,
  other: Int,
  volts: Volts,
  tolerance: Tolerance,
) {
  require 0 <= supply < contact.size, 0 <= other < contact.size, other != supply
  require contact[supply].role == :supply(volts), volts != 0
  require culprits(:voltage_mismatch, contact, tolerance).is_empty()
  require culprits(:competing_outputs, contact, tolerance).is_empty()

  spec role = contact[other].role
  claim role == :load(volts)
    or (role is :input(taken)
      and taken.units.sign() == volts.units.sign()
      and (taken.units - volts.units).abs() <= tolerance.units)
    or role == :unconnected
}

// Two supply voltages that differ at all, or any two voltages that have different signs or are
// beyond the tolerance.
pub spec fn must_be_reported(a: Role, b: Role, tolerance: Tolerance) -> Bool {
  (a is :supply(x) | :load(x) and b is :supply(y) | :load(y) and x != y)
    or (a is not :unconnected
      and b is not :unconnected
      and (declared(a).units.sign() != declared(b).units.sign()
        or (declared(a).units - declared(b).units).abs() > tolerance.units))
}

// Neither of two such pins may go unnamed, wherever they are on the contact.
pub proof fn both_sides_are_involved(contact: [Label], a: Int, b: Int, tolerance: Tolerance) {
  require 0 <= a < contact.size, 0 <= b < contact.size
  require must_be_reported(contact[a].role, contact[b].role, tolerance)
  claim has(contact, :voltage_mismatch, tolerance)
  claim involved(contact, :voltage_mismatch, tolerance).has(a)
    and involved(contact, :voltage_mismatch, tolerance).has(b)

  prove range_list(0, contact.size)[a] == a and range_list(0, contact.size)[b] == b
}

// A wider tolerance never adds a problem, and one that remains is about the same pins.
pub proof fn a_tolerance_adds_no_problem(
  contact: [Label],
  problem: Problem,
  narrow: Tolerance,
  wide: Tolerance,
) {
  require narrow <= wide, has(contact, problem, wide)
  claim has(contact, problem, narrow)
  claim involved(contact, problem, wide) == involved(contact, problem, narrow)
}

// Competing outputs and unsupplied inputs don't depend on it at all.
pub proof fn a_tolerance_only_affects_voltages(
  contact: [Label],
  problem: Problem,
  tolerance: Tolerance,
) {
  require problem is not :voltage_mismatch
  claim culprits(problem, contact, tolerance) == culprits(problem, contact, 0)
}

// With 0V, voltages match just if they're equal.
pub proof fn no_tolerance_is_exact(a: Role, b: Role) {
  require a is not :unconnected, b is not :unconnected
  claim disagree(a, b, 0) == (declared(a) != declared(b))
  claim are_near(declared(a), declared(b), 0) == (declared(a) == declared(b))
}
