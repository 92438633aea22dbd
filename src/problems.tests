// Takes the roles on a contact, and returns each of its problems with the pins involved.
fn found(roles: [Role]) -> Text {
  contact = roles.map(role => Label { name: "P", role })
  Problem.all
    .filter(problem => not culprits(problem, contact).is_empty())
    .map(problem => "{problem.text} {culprits(problem, contact)}")
    .join(", ")
}

test "sound contacts" {
  expect found([:supply(5), :load(5), :unconnected, :load(5), :input(5)]) == ""
  expect found([:input(3.3), :output(3.3), :input(3.3)]) == ""
  expect found([:bus(3.3), :bus(3.3), :input(3.3)]) == ""
  expect found([:ground, :ground, :unconnected]) == ""
  expect found([:output(5), :unconnected]) == ""
  expect found([]) == ""
}

test "any difference in voltage is a mismatch" {
  expect found([:unconnected, :supply(5), :load(5), :load(5.000001)])
    == "mismatched voltages [1, 2, 3]"
  expect found([:supply(12), :load(-12)]) == "mismatched voltages [0, 1]"
  expect found([:output(5), :input(3.3)]) == "mismatched voltages [0, 1]"
  expect found([:ground, each(Role.supply(5), Role.output(5), Role.bus(5))])
    == "mismatched voltages [0, 1]"
}

test "a pin that always drives competes with any other that can" {
  expect found([:supply(5), :load(5), :supply(5)]) == "competing outputs [0, 2]"
  expect found([:output(5), :output(5)]) == "competing outputs [0, 1]"
  expect found([:bus(5), :output(5)]) == "competing outputs [0, 1]"
}

test "a load needs a supply, and an input needs a driver" {
  expect found([:input(5), :unconnected, :input(5)]) == "unsupplied input [0, 2]"
  expect found([:output(5), :input(5), :load(5)]) == "unsupplied input [2]"
}

test "one problem doesn't hide another" {
  expect found([:supply(5), :supply(3.3)]) == "mismatched voltages [0, 1], competing outputs [0, 1]"
  expect found([:load(5), :load(3.3)]) == "mismatched voltages [0, 1], unsupplied input [0, 1]"
}
