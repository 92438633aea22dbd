import random

// Takes the roles on a contact, and returns each of its problems with the pins involved.
fn found(roles: [Role], tolerance: Tolerance = 0) -> Text {
  contact = roles.map(role => Label { name: "P", role })
  Problem.all
    .filter(problem => not culprits(problem, contact, tolerance).is_empty())
    .map(problem => "{problem.text} {culprits(problem, contact, tolerance)}")
    .join(", ")
}

test "a sound contact has no problem" {
  expect found([:supply(5), :load(5), :unconnected, :load(5), :input(5)]) == ""
  expect found([:input(3.3), :output(3.3), :input(3.3)]) == ""
  expect found([:bus(3.3), :bus(3.3), :input(3.3)]) == ""
  expect found([:ground, :ground, :unconnected]) == ""
  expect found([:output(5), :unconnected]) == ""
  expect found([]) == ""
}

test "any difference in voltage is a mismatch" {
  expect found([:unconnected, :supply(5), :load(5), :load(5.000001)])
    == "mismatched voltages [1, 2, 3]"
  expect found([:supply(12), :load(-12)]) == "mismatched voltages [0, 1]"
  expect found([:output(5), :input(3.3)]) == "mismatched voltages [0, 1]"
  expect found([:ground, each(Role.supply(5), Role.output(5), Role.bus(5))])
    == "mismatched voltages [0, 1]"
}

test "a pin that always drives competes with any other that can" {
  expect found([:supply(5), :load(5), :supply(5)]) == "competing outputs [0, 2]"
  expect found([:output(5), :output(5)]) == "competing outputs [0, 1]"
  expect found([:bus(5), :output(5)]) == "competing outputs [0, 1]"
}

test "a load needs a supply, and an input needs a driver" {
  expect found([:input(5), :unconnected, :input(5)]) == "unsupplied input [0, 2]"
  expect found([:output(5), :input(5), :load(5)]) == "unsupplied input [2]"
}

test "one problem doesn't hide another" {
  expect found([:supply(5), :supply(3.3)]) == "mismatched voltages [0, 1], competing outputs [0, 1]"
  expect found([:load(5), :load(3.3)]) == "mismatched voltages [0, 1], unsupplied input [0, 1]"
}

test "voltages match if they differ by no more than the tolerance, exactly" {
  expect found([:output(3.3), :input(each(3, 3.15, 3.3, 3.6))], 0.3) == ""
  expect found([:output(3.3), :input(each(2.999999, 3.600001, -3.3))], 0.3)
    == "mismatched voltages [0, 1]"
  expect found([:output(-12), :input(each(-11, -13))], 1) == ""
}

test "opposite signs never match, however near they are" {
  expect found([:output(-0.3), :input(0.3)], each(0.599999, 0.6, 1)) == "mismatched voltages [0, 1]"
  expect found([:supply(0.000001), :input(-0.000001)], 1) == "mismatched voltages [0, 1]"
}

test "0V only matches 0V, even between two voltages that are near it" {
  zero = each(Role.ground, Role.bus(0))
  expect found([:ground, zero], 1) == ""
  expect found([zero, :bus(each(0.000001, -0.000001))], 1) == "mismatched voltages [0, 1]"
  expect found([:bus(-0.2), zero, :bus(0.2)], 1) == "mismatched voltages [0, 1, 2]"
}

test "a voltage between two others doesn't bridge them, and is listed with them" {
  (a, b, c) = (each(0..3), each(0..3), each(0..3))
  roles: List<Role> = [:bus(3), :bus(3.3), :bus(3.6)]
  expect found([roles[a], :unconnected, roles[b], roles[c]], 0.3)
    == if [a, b, c].has(0) and [a, b, c].has(2) { "mismatched voltages [0, 2, 3]" } else { "" }
}

test "no tolerance covers two supply voltages, but it does cover a supply and a signal" {
  expect found([:input(3), :supply(3.3), :load(3.3)], 0.3) == ""
  expect found([:input(3), :supply(3.3), :load(each(3, 3.300001))], 1)
    == "mismatched voltages [0, 1, 2]"
  expect found([:supply(3.3), :supply(3)], 1)
    == "mismatched voltages [0, 1], competing outputs [0, 1]"
  expect found([:load(3.3), :load(3)], 1) == "mismatched voltages [0, 1], unsupplied input [0, 1]"
}

test "the largest voltages are compared without overflow" {
  (low, high) = (Volts.units(Int.min_value()), Volts.units(Int.max_value()))
  expect found([:bus(high), :bus(each(low, -1))], each(0, 1)) == "mismatched voltages [0, 1]"
  expect found([:bus(high), :bus(high - 1)], 1) == ""
  expect found([:bus(low + 1), :bus(low)], 1) == ""
  expect found([:bus(-0.000001), :bus(low)], 1) == "mismatched voltages [0, 1]"
}

// Two pins clash if they're further apart than the tolerance. It doesn't apply to 0V, to opposite
// signs or to two supply voltages. Each pin is a role and a voltage, in tenths of a volt.
fn clash(a: (Str, Int), b: (Str, Int), tolerance: Int) -> Bool {
  is_exact = a.1 * b.1 <= 0 or [a.0, b.0].all(role => role == "supply" or role == "load")
  (a.1 - b.1).abs() > if is_exact { 0 } else { tolerance }
}

test "a mismatch is found just if some pair clashes, and nothing else changes" (seed: u32) {
  var rng = random.new(seed)
  (middle, tenths) = ([0, 2, 33, -120][rng.below(4)], rng.below(11))
  tolerance: Tolerance = Volts.units(tenths * 100_000)
  roles = ["supply", "load", "out", "in", "io", "io"]
  pins = List.filled_by(rng.below(6), _ => (roles[rng.below(6)], middle + rng.below(9) - 4))
  var contact = pins.map(((role, level)) => {
    labels.parse(["P", role, labels.volts_text(Volts.units(level * 100_000))])
  })

  contact.push(Label { name: "NC", role: :unconnected })
  rng.shuffle(edit contact)
  is_mismatched = pins.any(a => pins.any(b => clash(a, b, tenths)))
  expect culprits(:voltage_mismatch, contact, tolerance)
    == List
      .filled_by(contact.size, at => at)
      .filter(at => is_mismatched and contact[at].name == "P")

  other = each(Problem.competing_outputs, Problem.unsupplied_input)
  expect culprits(other, contact, tolerance) == culprits(other, contact, 0)
}
