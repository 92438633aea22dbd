// Lemmas that help to prove the report's claims.
part of report

proof fn a_culprit_is_named(group: [Picture], pin: Int, title: [u8], culprits: [Int], at: Int) {
  require 0 <= at < group.size, culprits.has(at)
  claim line_for(group, pin, title, culprits).contains(mention(group[at], pin))
}

spec fn all_supplies_agree(group: [Picture]) -> Bool {
  every a in group {
    every b in group { supplies_agree(a.pinout.pins, b.pinout.pins) }
  }
}

proof fn a_sound_joint_agrees(joint: Joint) {
  require is_sound(joint)
  claim all_supplies_agree(joint.pictures)

  // Each picture's pin is on the contact, where any two voltages are compared.
  prove every pin in 0..joint.pin_count() {
    not problems.has(joint.contact(pin), :voltage_mismatch)
      and every at, picture in joint.pictures { joint.contact(pin)[at] == picture.pinout.pins[pin] }
  }
}
