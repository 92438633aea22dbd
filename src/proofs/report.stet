// Lemmas that help to prove the report's claims.
part of report

proof fn a_culprit_is_named(mates: [Picture], pin: Int, title: [u8], culprits: [Int], at: Int) {
  require 0 <= at < mates.size, culprits.has(at)
  claim line_for(mates, pin, title, culprits).contains(mention(mates[at], pin))
}

spec fn all_supplies_agree(mates: [Picture]) -> Bool {
  every a in mates {
    every b in mates { supplies_agree(a.pinout.pins, b.pinout.pins) }
  }
}

proof fn a_sound_joint_agrees(joint: Joint, tolerance: Tolerance) {
  require is_sound(joint.pictures, tolerance)
  claim all_supplies_agree(joint.pictures)

  // Each picture's pin is on the contact, where any two voltages are compared.
  prove every pin in 0..joint.pin_count() {
    not problems.has(joint.contact(pin), :voltage_mismatch, tolerance)
      and every at, picture in joint.pictures { joint.contact(pin)[at] == picture.pinout.pins[pin] }
  }
}

spec fn passes(joint: Joint, plan: Plan?, tolerance: Tolerance) -> Bool {
  opaque
  is_sound(joint.pictures, tolerance)
    and if plan is some(agreed) { deviations.is_planned(joint.pictures, agreed, tolerance) }
}

spec fn has_joint(key: Str, joints: [Joint]) -> Bool {
  any joint in joints { stack.connector_key(joint.pictures[0]) == key }
}

spec fn shows_all(text: [u8], mates: [Picture], plan: Plan?, tolerance: Tolerance) -> Bool {
  opaque
  shows_problems(text, mates, tolerance)
    and if plan is some(agreed) { shows_deviations(text, mates, agreed, tolerance) }
}

proof fn each_connector_is_shown(
  text: [u8],
  all: [Picture],
  joints: [Joint],
  plan: Plan?,
  tolerance: Tolerance,
) {
  require every joint in joints { shows_all(text, joint.pictures, plan, tolerance) }
  require are_joints_of(joints, all)

  claim every a in all {
    shows_problems(text, stack.pictures_of(all, stack.connector_key(a)), tolerance)
  }

  claim if plan is some(agreed) {
    every a in all {
      shows_deviations(text, stack.pictures_of(all, stack.connector_key(a)), agreed, tolerance)
    }
  }

  prove every joint in joints {
    shows_problems(text, joint.pictures, tolerance)
      and if plan is some(agreed) { shows_deviations(text, joint.pictures, agreed, tolerance) }
  }
}

proof fn more_text_shows_as_much(
  before: [u8],
  text: [u8],
  mates: [Picture],
  plan: Plan?,
  tolerance: Tolerance,
) {
  require text.starts_with(before), shows_all(before, mates, plan, tolerance)
  claim shows_all(text, mates, plan, tolerance)
}

// Every problem on the contact has a finding.
spec fn lists_all(
  found: [Finding],
  pin: Int,
  contact: [Label],
  standing: Standing,
  tolerance: Tolerance,
) -> Bool {
  (every problem: Problem {
    if problems.has(contact, problem, tolerance) {
      lists(found, pin, problem.text, problems.involved(contact, problem, tolerance))
    }
  })
    and if standing is :lined_up(planned) and planned.pins.get(pin) is some(row) {
      if deviations.has(contact, row, tolerance) {
        lists(found, pin, off_plan_title(row), deviations.involved(contact, row, tolerance))
      }
    }
}

spec fn lists(found: [Finding], pin: Int, title: Str, culprits: [Int]) -> Bool {
  any finding in found {
    finding.pin == pin and finding.title == title and finding.culprits == culprits
  }
}

proof fn deviations_are_shown(
  text: [u8],
  joint: Joint,
  plan: Plan,
  standing: Standing,
  found: [Finding],
  tolerance: Tolerance,
) {
  require deviations.stands(joint.pictures[0], plan, standing)
  require if standing_line(joint, standing) is some(line) { has_line(text, line) }
  require every pin in 0..joint.pin_count() {
    lists_all(found, pin, joint.contact(pin), standing, tolerance)
  }

  require every finding in found {
    has_line(text, line_for(joint.pictures, finding.pin, finding.title, finding.culprits))
  }

  claim shows_deviations(text, joint.pictures, plan, tolerance)
}

proof fn no_findings_means_no_problems(
  joint: Joint,
  standing: Standing,
  found: [Finding],
  tolerance: Tolerance,
) {
  require if standing is :lined_up(planned) { planned.pins.size == joint.pin_count() }
  require every finding in found {
    0 <= finding.pin < joint.pin_count()
      and is_real(finding, joint.contact(finding.pin), standing, tolerance)
  }

  require every pin in 0..joint.pin_count() {
    lists_all(found, pin, joint.contact(pin), standing, tolerance)
  }

  claim found.is_empty()
    == ((every pin in 0..joint.pin_count() {
      every problem: Problem { not problems.has(joint.contact(pin), problem, tolerance) }
    })
      and if standing is :lined_up(planned) {
        deviations.all_follow(joint.pictures, planned, tolerance)
      })
}

// The joints are as planned just when the pictures that they were made from are.
proof fn joints_or_pictures(all: [Picture], joints: [Joint], plan: Plan?, tolerance: Tolerance) {
  require are_joints_of(joints, all)
  claim all_pass(joints, plan, tolerance)
    == ((every joint in joints { is_sound(joint.pictures, tolerance) })
      and if plan is some(agreed) { deviations.is_as_planned(all, agreed, tolerance) })
  claim if plan is some(agreed) {
    every key, _ in agreed.sections { has_joint(key, joints) == deviations.is_drawn(key, all) }
  }

  claim joints.is_empty() == all.is_empty()

  prove every joint in joints {
    passes(joint, plan, tolerance)
      == (is_sound(joint.pictures, tolerance)
        and if plan is some(agreed) { deviations.is_planned(joint.pictures, agreed, tolerance) })
  } by {
    unfold passes(joint, plan, tolerance) 1
  }

  if plan is some(agreed) {
    prove (every joint in joints { deviations.is_planned(joint.pictures, agreed, tolerance) })
      == every a in all {
        deviations.is_planned(stack.pictures_of(all, stack.connector_key(a)), agreed, tolerance)
      }

    prove every key, _ in agreed.sections {
      has_joint(key, joints) == deviations.is_drawn(key, all)
    }
  }
}

spec fn are_joints_of(joints: [Joint], all: [Picture]) -> Bool {
  (every joint in joints {
    joint.pictures == stack.pictures_of(all, stack.connector_key(joint.pictures[0]))
  })
    and every a in all {
      any joint in joints {
        joint.pictures == stack.pictures_of(all, stack.connector_key(a))
      }
    }
}

spec fn all_pass(joints: [Joint], plan: Plan?, tolerance: Tolerance) -> Bool {
  (every joint in joints { passes(joint, plan, tolerance) })
    and if plan is some(agreed) {
      every key, _ in agreed.sections { has_joint(key, joints) }
    }
}
