// Judges a stack. This finds all that's wrong with it, and leaves the words to the report.
part specs/verdicts, proofs/verdicts

import ./deviations { Standing }
import ./groups { Group }
import ./labels { Label }
import ./pictures { Picture }
import ./plans { Plan, Row }
import ./problems { Problem, Tolerance }
import ./stack { Joint, connector_key, meeting, pictures_of }

pub data Verdict {
  joints: List<JointVerdict>,
  groups: List<Group>,
  missing: List<Text>,  // the planned connectors that no board has
}

pub data JointVerdict {
  joint: Joint,
  standing: Standing,
  findings: List<Finding>,
  backward: List<Text>,  // the boards that only match the plan backward, which isn't a problem
}

// One problem on one contact. `culprits` has the positions of the boards that are involved.
pub data Finding { pin: Int, fault: Fault, culprits: List<Int> }

pub type Fault = electrical(Problem) | off_plan(Frozen<Row>?)

pub fn Verdict.has_separate_stacks(self) -> Bool { @groups.size > 1 }

pub fn Verdict.problem_count(self) -> Int {
  claim (result == 0) == has_no_problem(self)

  @joints.sum(judged => judged.problem_count())
    + (if @has_separate_stacks() { 1 } else { 0 })
    + @missing.size
}

// If the connector's name is misspelled, its pins were compared with nothing, so it mustn't pass.
pub fn JointVerdict.meets_nothing(self) -> Bool { @joint.pictures.size == 1 }

pub fn JointVerdict.problem_count(self) -> Int {
  @findings.size
    + (if @meets_nothing() { 1 } else { 0 })
    + if @standing is :unplanned | :other_size(_) { 1 } else { 0 }
}

pub fn judge(all: [Picture], plan: Plan?, tolerance: Tolerance) -> Verdict {
  claim succeeds == stack.fit_together(all)
  claim if succeeds {
    is_right(result, all, plan, tolerance) and result.groups == groups.find(all)
  }

  joints = stack.assemble(all)
  missing = if plan is some(agreed) { missing_connectors(joints, agreed) } else { [] }
  Verdict { joints: judge_joints(joints, plan, tolerance), groups: groups.find(all), missing }
}

fn missing_connectors(joints: [Joint], plan: Plan) -> List<Text> {
  claim result.is_empty() == every key, _ in plan.sections { has_joint(key, joints) }
  claim every key, section in plan.sections {
    has_joint(key, joints) or result.has(section.connector)
  }

  drawn = Set.of(joints.map(joint => connector_key(joint.pictures[0])))

  var missing = List<Text>()
  for key, section in plan.sections {
    if not drawn.has(key) { missing.push(section.connector) }
  }

  missing
}

fn judge_joints(take joints: List<Joint>, plan: Plan?, tolerance: Tolerance) -> List<JointVerdict> {
  claim result.size == (old joints).size
  claim every at, judged in result {
    judged.joint == (old joints)[at] and is_right_about_joint(judged, plan, tolerance)
  }

  var found = List<JointVerdict>()
  for joint in take joints { found.push(judge_joint(joint, plan, tolerance)) }
  found
}

fn judge_joint(take joint: Joint, plan: Plan?, tolerance: Tolerance) -> JointVerdict {
  claim result.joint == old joint and is_right_about_joint(result, plan, tolerance)

  standing = deviations.standing_of(joint, plan)
  findings = all_findings(joint, standing, tolerance)
  backward = backward_boards(joint, standing, tolerance)
  JointVerdict { joint, standing, findings, backward }
}

fn all_findings(joint: Joint, standing: Standing, tolerance: Tolerance) -> List<Finding> {
  proved require if standing is :lined_up(section) { section.pins.size == joint.pin_count() }
  claim are_the_findings(result, joint.pictures, standing, tolerance)

  var found = List<Finding>()
  for pin in 0..joint.pin_count() {
    invariant every done in 0..pin {
      lists_all(found, done, meeting(joint.pictures, done), standing, tolerance)
    }

    found.append(findings_on(pin, joint.contact(pin), standing, tolerance))
  }

  found
}

fn findings_on(
  pin: Int,
  contact: [Label],
  standing: Standing,
  tolerance: Tolerance,
) -> List<Finding> {
  proved require if standing is :lined_up(section) { 0 <= pin < section.pins.size }
  claim every finding in result {
    finding.pin == pin and is_real(finding, contact, standing, tolerance)
  }

  claim lists_all(result, pin, contact, standing, tolerance)

  var found = List<Finding>()
  for at, problem in Problem.all {
    invariant every done in Problem.all[..at] {
      if problems.has(contact, done, tolerance) {
        lists(found, pin, :electrical(done), problems.involved(contact, done, tolerance))
      }
    }

    culprits = problems.culprits(problem, contact, tolerance)
    if not culprits.is_empty() {
      found.push(Finding { pin, fault: :electrical(problem), culprits })
    }
  }

  if standing is :lined_up(section) {
    culprits = deviations.culprits(contact, section.pins[pin], tolerance)
    if not culprits.is_empty() {
      found.push(Finding { pin, fault: :off_plan(section.pins[pin]), culprits })
    }
  }

  found
}

fn backward_boards(joint: Joint, standing: Standing, tolerance: Tolerance) -> List<Text> {
  :lined_up(section) = standing else return []

  var boards = List<Text>()
  for picture in joint.pictures {
    if deviations.only_matches_backward(picture.pinout.pins, section, tolerance) {
      boards.push(picture.board)
    }
  }

  boards
}
