// What the report has to say, in the terms that its claims use.
part of report

spec fn shows_all_problems(text: [u8], all: [Picture], tolerance: Tolerance) -> Bool {
  every a in all {
    shows_problems(text, pictures_of(all, connector_key(a)), tolerance)
  }
}

// With no picture, a missing connector's line would have no break before it. But a run always has
// a picture.
spec fn shows_all_deviations(text: [u8], all: [Picture], plan: Plan, tolerance: Tolerance) -> Bool {
  (every a in all {
    shows_deviations(text, pictures_of(all, connector_key(a)), plan, tolerance)
  })
    and every key, section in plan.sections {
      all.is_empty()
        or deviations.is_drawn(key, all)
        or has_line(text, missing_line(section.connector))
    }
}

// The text has a line for each problem on the connector that these pictures show.
spec fn shows_problems(text: [u8], mates: [Picture], tolerance: Tolerance) -> Bool {
  opaque
  mates.size > 0
    and (if mates is [only] { has_line(text, meets_nothing_line(only)) })
    and every pin in 0..mates[0].pinout.pins.size {
      every problem: Problem {
        if problems.has(meeting(mates, pin), problem, tolerance) {
          has_line(
            text,
            line_for(
              mates,
              pin,
              problem.text,
              problems.involved(meeting(mates, pin), problem, tolerance),
            ),
          )
        }
      }
    }
}

// The text says that the connector isn't in the plan or has another size, or else it has a line for
// each contact that has pins off plan.
spec fn shows_deviations(text: [u8], mates: [Picture], plan: Plan, tolerance: Tolerance) -> Bool {
  opaque
  first = mates.first() else return false
  (name, size) = (first.connector.bytes, first.pinout.pins.size)
  section = plan.sections.get(connector_key(first)) else return has_line(text, unplanned_line(name))
  if section.pins.size != size {
    return has_line(text, other_size_line(name, size, section.pins.size))
  }

  every pin, row in section.pins {
    if deviations.has(meeting(mates, pin), row, tolerance) {
      has_line(
        text,
        line_for(
          mates,
          pin,
          off_plan_title(row),
          deviations.involved(meeting(mates, pin), row, tolerance),
        ),
      )
    }
  }
}

spec fn unplanned_line(name: [u8]) -> [u8] { name + " isn't in the plan".bytes }

spec fn other_size_line(name: [u8], size: Int, planned: Int) -> [u8] {
  name
    + " has ".bytes
    + signed_decimal(size)
    + " pins, but the plan has ".bytes
    + signed_decimal(planned)
}

spec fn has_line(text: [u8], line: [u8]) -> Bool { text.contains("\n".bytes + line + "\n".bytes) }

// Such as `H1 pin 4: mismatched voltages: Power (5V supply 5V), Radio (VCC load 3.3V)`.
spec fn line_for(mates: [Picture], pin: Int, title: [u8], culprits: [Int]) -> [u8] {
  first = mates.first() else return []
  first.connector.bytes
    + " pin ".bytes
    + signed_decimal(pin + 1)
    + ": ".bytes
    + title
    + ": ".bytes
    + mentions(mates, pin, culprits).join(", ")
}

spec fn mentions(mates: [Picture], pin: Int, culprits: [Int]) -> [[u8]] {
  culprits.map(at => if mates.get(at) is some(picture) { mention(picture, pin) } else { [] })
}

spec fn mention(picture: Picture, pin: Int) -> [u8] {
  picture.board.bytes + " (".bytes + label_on(picture, pin).written().bytes + ")".bytes
}

// Whatever the rules are, two supply voltages on one contact are printed as a mismatch, and so are
// any two of different signs or beyond the tolerance. The line has the pin's number, both boards
// and both labels.
pub proof fn a_mismatch_is_printed(
  all: [Picture],
  plan: Plan?,
  a: Picture,
  b: Picture,
  pin: Int,
  tolerance: Tolerance,
) {
  require all.has(a), all.has(b), connector_key(a) == connector_key(b)
  require stack.fit_together(all), 0 <= pin < a.pinout.pins.size, pin < b.pinout.pins.size
  require problems.must_be_reported(a.pinout.pins[pin].role, b.pinout.pins[pin].role, tolerance)

  spec mates = pictures_of(all, connector_key(a))
  spec culprits = problems.involved(meeting(mates, pin), :voltage_mismatch, tolerance)
  spec line = line_for(mates, pin, Problem.voltage_mismatch.text, culprits)
  claim if check(all, plan, tolerance) returns report { has_line(report.text, line) }
  claim line.starts_with(
    mates[0].connector.bytes
      + " pin ".bytes
      + signed_decimal(pin + 1)
      + ": mismatched voltages: ".bytes
  )
  claim line.contains(mention(a, pin)) and line.contains(mention(b, pin))

  prove mates.has(a) and mates.has(b)
  if mates.find(a) is some(i) and mates.find(b) is some(j) {
    prove mates[0].pinout.pins.size == a.pinout.pins.size
    problems.both_sides_are_involved(meeting(mates, pin), i, j, tolerance)

    // Both are involved, so the line names both.
    a_culprit_is_named(mates, pin, Problem.voltage_mismatch.text, culprits, i)
    a_culprit_is_named(mates, pin, Problem.voltage_mismatch.text, culprits, j)
  }
}
