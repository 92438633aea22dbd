// Lemmas that help to prove the report's claims.
part of report

proof fn a_line_stays(text: [u8], longer: [u8], line: [u8]) {
  require longer.starts_with(text), has_line(text, line)
  claim has_line(longer, line)
}

proof fn problems_stay_shown(text: [u8], longer: [u8], group: [Picture]) {
  require longer.starts_with(text), shows_problems(text, group)
  claim shows_problems(longer, group)
}

proof fn a_culprit_is_named(group: [Picture], pin: Int, culprits: [Int], at: Int) {
  require 0 <= at < group.size, culprits.has(at)
  claim line_for(group, pin, :voltage_mismatch, culprits).contains(mention(group[at], pin))

  a_part_is_in_the_join(mentions(group, pin, culprits), mention(group[at], pin))
}

proof fn a_part_is_in_the_join(parts: [[u8]], part: [u8]) {
  require parts.has(part)
  claim parts.join(", ").contains(part)

  if parts[parts.size - 1] == part {
    prove appears_at(parts.join(", "), part, parts.join(", ").size - part.size)
  } else {
    a_part_is_in_the_join(parts[..parts.size - 1], part)
  }
}

spec fn all_supplies_agree(group: [Picture]) -> Bool {
  every a in group {
    every b in group { supplies_agree(a.pinout.pins, b.pinout.pins) }
  }
}

proof fn a_sound_joint_agrees(joint: Joint) {
  require is_sound(joint)
  claim all_supplies_agree(joint.pictures)

  // Each picture's pin is on the contact, where any two voltages are compared.
  prove every pin in 0..joint.pin_count() {
    not problems.has(joint.contact(pin), :voltage_mismatch)
      and every at, picture in joint.pictures { joint.contact(pin)[at] == picture.pinout.pins[pin] }
  }
}
