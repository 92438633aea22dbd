// Lemmas about what follows from a verdict that's right.
part of verdicts

pub proof fn no_problem_means_clean(
  verdict: Verdict,
  all: [Picture],
  plan: Plan?,
  tolerance: Tolerance,
) {
  require stack.fit_together(all), is_right(verdict, all, plan, tolerance)
  claim has_no_problem(verdict) == is_clean(all, plan, tolerance)

  prove every judged in verdict.joints {
    (judged.problem_count() == 0) == passes(judged.joint.pictures, plan, tolerance)
  } by {
    a_joint_with_no_problem_passes(judged, plan, tolerance)
  }

  prove (every judged in verdict.joints { judged.problem_count() == 0 })
    == every a in all { passes(pictures_of(all, connector_key(a)), plan, tolerance) }

  if every a in all { is_sound(pictures_of(all, connector_key(a)), tolerance) } {
    sound_boards_are_joined_or_separate(all, tolerance)
  }
}

spec fn passes(mates: [Picture], plan: Plan?, tolerance: Tolerance) -> Bool {
  opaque
  is_sound(mates, tolerance)
    and if plan is some(agreed) { deviations.is_planned(mates, agreed, tolerance) }
}

proof fn a_joint_with_no_problem_passes(judged: JointVerdict, plan: Plan?, tolerance: Tolerance) {
  require is_right_about_joint(judged, plan, tolerance)
  claim (judged.problem_count() == 0) == passes(judged.joint.pictures, plan, tolerance)
}

proof fn sound_boards_are_joined_or_separate(all: [Picture], tolerance: Tolerance) {
  require stack.fit_together(all)
  require every a in all { is_sound(pictures_of(all, connector_key(a)), tolerance) }

  spec links = groups.links_of(all)
  claim groups.all_joined(links) or groups.are_separate(links)

  prove every at, a in links {
    any b in links { b.connector == a.connector and b.board != a.board }
  } by {
    stack.is_on_two_boards(all, connector_key(all[at]))
  }

  groups.joined_or_separate(links)
}

pub proof fn clean_supplies_agree(all: [Picture], plan: Plan?, tolerance: Tolerance) {
  require stack.fit_together(all)
  claim if is_clean(all, plan, tolerance) { all_supplies_agree(all) } by {
    prove every a in all {
      every b in all {
        if connector_key(a) == connector_key(b) { supplies_agree(a.pinout.pins, b.pinout.pins) }
      }
    } by {
      sound_mates_agree(all, a, b, tolerance)
    }
  }
}

proof fn sound_mates_agree(all: [Picture], a: Picture, b: Picture, tolerance: Tolerance) {
  spec mates = pictures_of(all, connector_key(a))

  require stack.fit_together(all), all.has(a), all.has(b), connector_key(a) == connector_key(b)
  require is_sound(mates, tolerance)

  claim supplies_agree(a.pinout.pins, b.pinout.pins)

  if mates.find(a) is some(i) and mates.find(b) is some(j) {
    prove mates[0].pinout.pins.size == a.pinout.pins.size == b.pinout.pins.size

    // Both pictures' pins are on the contact, where any two voltages are compared.
    prove every pin in 0..a.pinout.pins.size {
      not problems.has(meeting(mates, pin), :voltage_mismatch, tolerance)
        and meeting(mates, pin)[i] == a.pinout.pins[pin]
        and meeting(mates, pin)[j] == b.pinout.pins[pin]
    }
  }
}
