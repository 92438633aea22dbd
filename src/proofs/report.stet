// Lemmas that help to prove the report's claims.
part of report

// The text has a line for each problem that the verdict holds.
spec fn shows_verdict(text: [u8], verdict: Verdict) -> Bool {
  (every judged in verdict.joints { shows_joint(text, judged) })
    and if not verdict.joints.is_empty() {
      (if verdict.has_separate_stacks() { has_line(text, separate_stacks_line(verdict.groups)) })
        and every connector in verdict.missing { has_line(text, missing_line(connector)) }
    }
}

spec fn shows_joint(text: [u8], judged: JointVerdict) -> Bool {
  joint = judged.joint
  (if joint.pictures is [only] { has_line(text, meets_nothing_line(only)) })
    and (if judged.standing is :unplanned { has_line(text, unplanned_line(joint.name())) })
    and (if judged.standing is :other_size(planned) {
      has_line(text, other_size_line(joint.name(), joint.pin_count(), planned))
    })
    and every finding in judged.findings { has_line(text, line_of(joint, finding)) }
}

spec fn line_of(joint: Joint, finding: Finding) -> [u8] {
  line_for(joint.pictures, finding.pin, title_of(finding.fault), finding.culprits)
}

proof fn the_stack_is_shown(
  text: [u8],
  verdict: Verdict,
  all: [Picture],
  plan: Plan?,
  tolerance: Tolerance,
) {
  require verdicts.is_right(verdict, all, plan, tolerance), shows_verdict(text, verdict)
  claim shows_all_problems(text, all, tolerance)
  claim if plan is some(agreed) { shows_all_deviations(text, all, agreed, tolerance) }

  prove every judged in verdict.joints {
    shows_problems(text, judged.joint.pictures, tolerance)
      and if plan is some(agreed) {
        shows_deviations(text, judged.joint.pictures, agreed, tolerance)
      }
  } by {
    a_joint_is_shown(text, judged, plan, tolerance)
  }
}

proof fn a_joint_is_shown(text: [u8], judged: JointVerdict, plan: Plan?, tolerance: Tolerance) {
  require verdicts.is_right_about_joint(judged, plan, tolerance), shows_joint(text, judged)
  claim shows_problems(text, judged.joint.pictures, tolerance)
  claim if plan is some(agreed) {
    shows_deviations(text, judged.joint.pictures, agreed, tolerance)
  }
}

proof fn a_culprit_is_named(mates: [Picture], pin: Int, title: [u8], culprits: [Int], at: Int) {
  require 0 <= at < mates.size, culprits.has(at)
  claim line_for(mates, pin, title, culprits).contains(mention(mates[at], pin))
}
