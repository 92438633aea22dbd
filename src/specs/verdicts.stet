// Which stacks are clean, and what a verdict has to hold.
part of verdicts

pub spec fn is_clean(all: [Picture], plan: Plan?, tolerance: Tolerance) -> Bool {
  groups.all_joined(groups.links_of(all))
    and (every a in all { is_sound(pictures_of(all, connector_key(a)), tolerance) })
    and if plan is some(agreed) { deviations.is_as_planned(all, agreed, tolerance) }
}

// The connector that these pictures show is on at least two boards, and has no problem.
spec fn is_sound(mates: [Picture], tolerance: Tolerance) -> Bool {
  mates.size > 1 and every pin in 0..mates[0].pinout.pins.size {
    every problem: Problem { not problems.has(meeting(mates, pin), problem, tolerance) }
  }
}

// No two boards declare different supply voltages for one contact.
pub spec fn all_supplies_agree(all: [Picture]) -> Bool {
  every a in all {
    every b in all {
      if connector_key(a) == connector_key(b) { supplies_agree(a.pinout.pins, b.pinout.pins) }
    }
  }
}

spec fn supplies_agree(a: [Label], b: [Label]) -> Bool {
  a.size == b.size and every pin in 0..a.size {
    if a[pin].role is :supply(x) | :load(x) and b[pin].role is :supply(y) | :load(y) { x == y }
  }
}

// The verdict has each of the stack's problems, and none that isn't there.
pub spec fn is_right(verdict: Verdict, all: [Picture], plan: Plan?, tolerance: Tolerance) -> Bool {
  has_the_joints(verdict, all)
    and (every judged in verdict.joints { is_right_about_joint(judged, plan, tolerance) })
    and verdict.has_separate_stacks() == groups.are_separate(groups.links_of(all))
    and has_the_missing(verdict, all, plan)
}

spec fn has_the_joints(verdict: Verdict, all: [Picture]) -> Bool {
  (every judged in verdict.joints {
    judged.joint.pictures == pictures_of(all, connector_key(judged.joint.pictures[0]))
  })
    and every a in all {
      any judged in verdict.joints { judged.joint.pictures == pictures_of(all, connector_key(a)) }
    }
}

spec fn has_the_missing(verdict: Verdict, all: [Picture], plan: Plan?) -> Bool {
  agreed = plan else return verdict.missing.is_empty()
  verdict.missing.is_empty() == (every key, _ in agreed.sections { deviations.is_drawn(key, all) })
    and every key, section in agreed.sections {
      deviations.is_drawn(key, all) or verdict.missing.has(section.connector)
    }
}

pub spec fn is_right_about_joint(judged: JointVerdict, plan: Plan?, tolerance: Tolerance) -> Bool {
  opaque
  deviations.stands(judged.joint.pictures[0], plan, judged.standing)
    and are_the_findings(judged.findings, judged.joint.pictures, judged.standing, tolerance)
}

spec fn are_the_findings(
  found: [Finding],
  mates: [Picture],
  standing: Standing,
  tolerance: Tolerance,
) -> Bool {
  first = mates.first() else return false
  (every finding in found {
    0 <= finding.pin < first.pinout.pins.size
      and is_real(finding, meeting(mates, finding.pin), standing, tolerance)
  })
    and every pin in 0..first.pinout.pins.size {
      lists_all(found, pin, meeting(mates, pin), standing, tolerance)
    }
}

// The finding is about a problem that's there, and has just the boards that are involved.
spec fn is_real(
  finding: Finding,
  contact: [Label],
  standing: Standing,
  tolerance: Tolerance,
) -> Bool {
  match finding.fault {
    :electrical(problem) => problems.has(contact, problem, tolerance)
      and finding.culprits == problems.involved(contact, problem, tolerance)
    :off_plan(planned) => standing is :lined_up(section)
      and section.pins.get(finding.pin) is some(row)
      and identical(planned, row)
      and deviations.has(contact, row, tolerance)
      and finding.culprits == deviations.involved(contact, row, tolerance)
  }
}

// Every problem on the contact has a finding.
spec fn lists_all(
  found: [Finding],
  pin: Int,
  contact: [Label],
  standing: Standing,
  tolerance: Tolerance,
) -> Bool {
  (every problem: Problem {
    if problems.has(contact, problem, tolerance) {
      lists(found, pin, :electrical(problem), problems.involved(contact, problem, tolerance))
    }
  })
    and if standing is :lined_up(section) and section.pins.get(pin) is some(row) {
      if deviations.has(contact, row, tolerance) {
        lists(found, pin, :off_plan(row), deviations.involved(contact, row, tolerance))
      }
    }
}

spec fn lists(found: [Finding], pin: Int, fault: Fault, culprits: [Int]) -> Bool {
  any finding in found {
    finding.pin == pin and identical(finding.fault, fault) and finding.culprits == culprits
  }
}

pub spec fn has_no_problem(verdict: Verdict) -> Bool {
  (every judged in verdict.joints { judged.problem_count() == 0 })
    and verdict.groups.size <= 1
    and verdict.missing.is_empty()
}

spec fn has_joint(key: Str, joints: [Joint]) -> Bool {
  any joint in joints { connector_key(joint.pictures[0]) == key }
}
