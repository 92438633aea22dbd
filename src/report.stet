// Checks a stack, and writes its pin tables and its problems.
part specs/report, proofs/report

import unicode
import ./deviations { Standing }
import ./groups { Group }
import ./labels { Label }
import ./pictures { Picture }
import ./plans { Plan, Row, Section }
import ./problems { Problem, Tolerance }
import ./stack { Joint, label_on, meeting }

pub data Report { text: Text, is_clean: Bool }

// One problem on one contact. `culprits` has the positions of the boards that are involved.
data Finding { pin: Int, title: Text, culprits: List<Int> }

pub fn check(all: [Picture], plan: Plan? = none, tolerance: Tolerance = 0) -> Report {
  claim succeeds == stack.fit_together(all)
  claim if succeeds {
    result.is_clean
      == (groups.all_joined(groups.links_of(all))
        and (every a in all {
          is_sound(stack.pictures_of(all, stack.connector_key(a)), tolerance)
        })
        and if plan is some(agreed) { deviations.is_as_planned(all, agreed, tolerance) })
  }

  // A clean stack never has two boards that declare different supply voltages for one contact.
  claim if succeeds and result.is_clean {
    every a in all {
      every b in all {
        if stack.connector_key(a) == stack.connector_key(b) {
          supplies_agree(a.pinout.pins, b.pinout.pins)
        }
      }
    }
  }

  // Each problem has its own line in the text, whatever else is wrong with the stack. These lines
  // don't depend on the plan, so a plan only adds to them.
  claim if succeeds {
    every a in all {
      shows_problems(result.text, stack.pictures_of(all, stack.connector_key(a)), tolerance)
    }
  }

  // So has each way in which the boards differ from the plan.
  claim if succeeds and plan is some(agreed) {
    every a in all {
      shows_deviations(
        result.text,
        stack.pictures_of(all, stack.connector_key(a)),
        agreed,
        tolerance,
      )
    }
  }

  // With no picture, this line would have no break before it. But a run always has a picture.
  claim if succeeds and plan is some(agreed) {
    every key, section in agreed.sections {
      all.is_empty()
        or deviations.is_drawn(key, all)
        or has_line(result.text, missing_line(section))
    }
  }

  // Separate stacks always get their line, and boards that are all joined never do.
  claim if succeeds and groups.are_separate(groups.links_of(all)) {
    has_line(result.text, separate_stacks_line(groups.find(all)))
  }

  claim if groups.all_joined(groups.links_of(all)) { separate_stacks_line never called }

  joints = stack.assemble(all)
  prove are_joints_of(joints, all)
  proof joints_or_pictures(all, joints, plan, tolerance)

  // Without this step, whether the claim about clean stacks is proved depends on the search's luck.
  prove every joint in joints {
    if is_sound(joint.pictures, tolerance) { all_supplies_agree(joint.pictures) }
  } by {
    a_sound_joint_agrees(joint, tolerance)
  }

  joined = groups.find(all)
  prove if every joint in joints { is_sound(joint.pictures, tolerance) } {
    groups.all_joined(groups.links_of(all)) or groups.are_separate(groups.links_of(all))
  } by {
    spec links = groups.links_of(all)
    prove every at, a in links {
      any b in links { b.connector == a.connector and b.board != a.board }
    } by {
      stack.is_on_two_boards(all, stack.connector_key(all[at]))
    }

    groups.joined_or_separate(groups.links_of(all))
  }

  prove (every joint in joints { is_sound(joint.pictures, tolerance) }) == every a in all {
    is_sound(stack.pictures_of(all, stack.connector_key(a)), tolerance)
  }

  report = write_report(joints, joined, plan, tolerance)
  proof each_connector_is_shown(report.text, all, joints, plan, tolerance)
  report
}

fn write_report(joints: [Joint], joined: [Group], plan: Plan?, tolerance: Tolerance) -> Report {
  proved require joints.size > 0 or joined.size <= 1
  claim result.is_clean == (joined.size <= 1 and all_pass(joints, plan, tolerance))
  claim every joint in joints { shows_all(result.text, joint.pictures, plan, tolerance) }
  claim if joined.size > 1 { has_line(result.text, separate_stacks_line(joined)) }
  claim if joined.size <= 1 { separate_stacks_line never called }
  claim if plan is some(agreed) {
    every key, section in agreed.sections {
      joints.is_empty() or has_joint(key, joints) or has_line(result.text, missing_line(section))
    }
  }

  var text = "", count = 0
  for at, joint in joints {
    // Adding more text never loses a line that's already there.
    invariant every done in joints[..at] { shows_all(text, done.pictures, plan, tolerance) }
    invariant at == 0 or text.ends_with("\n")
    invariant (count == 0) == every done in joints[..at] { passes(done, plan, tolerance) }

    spec before = text
    count += add_joint(edit text, joint, plan, tolerance)
    prove every done in joints[..at] { shows_all(text, done.pictures, plan, tolerance) } by {
      more_text_shows_as_much(before, text, done.pictures, plan, tolerance)
    }
  }

  if joined.size > 1 {
    text.add("{separate_stacks_line(joined)}\n\n")
    count += 1
  }

  if plan is some(agreed) {
    lines = missing_connector_lines(joints, agreed)
    add_paragraph(edit text, lines)
    count += lines.size
  }

  text.add(
    "{if count == 0 { "No problems" } else { count.with_noun("problem", "problems") }} found.\n"
  )

  Report { text, is_clean: count == 0 }
}

// Adds one connector's table, problems and hints, and returns how many problems it has.
fn add_joint(edit text: Text, joint: Joint, plan: Plan?, tolerance: Tolerance) -> Size {
  claim text.starts_with(old text) and text.ends_with("\n")
  claim shows_all(text, joint.pictures, plan, tolerance)
  claim (result == 0) == passes(joint, plan, tolerance)

  standing = deviations.standing_of(joint, plan)
  found = findings(joint, standing, tolerance)
  lines = problem_lines(joint, standing, found)
  hints = if standing is :lined_up(planned) { marker_hints(joint, planned, tolerance) } else { [] }
  add_table_and_lines(edit text, joint.name(), pin_table(joint, standing, found), lines + hints)

  prove every at, finding in found {
    has_line(text, line_for(joint.pictures, finding.pin, finding.title, finding.culprits))
  } by {
    prove lines[lines.size - found.size + at]
      == line_for(joint.pictures, finding.pin, finding.title, finding.culprits)
  }

  prove shows_problems(text, joint.pictures, tolerance)

  if plan is some(agreed) {
    proof deviations_are_shown(text, joint, agreed, standing, found, tolerance)
  }

  proof no_findings_means_no_problems(joint, standing, found, tolerance)
  prove if plan is some(agreed) {
    deviations.is_planned(joint.pictures, agreed, tolerance)
      == (standing is :lined_up(planned)
        and deviations.all_follow(joint.pictures, planned, tolerance))
  }

  lines.size
}

fn separate_stacks_line(joined: [Group]) -> Text {
  listed = joined.map(group => "{group.boards.join(", ")} (on {group.connectors.join(", ")})")
  "The boards form separate stacks: {listed.join("; ")}"
}

fn missing_connector_lines(joints: [Joint], plan: Plan) -> List<Text> {
  claim result.is_empty() == every key, _ in plan.sections { has_joint(key, joints) }
  claim every key, section in plan.sections {
    has_joint(key, joints) or result.has(missing_line(section))
  }

  drawn = Set.of(joints.map(joint => stack.connector_key(joint.pictures[0])))

  var lines = List<Text>()
  for key, section in plan.sections {
    if not drawn.has(key) { lines.push(missing_line(section)) }
  }

  lines
}

fn missing_line(section: Section) -> Text {
  "No board has the planned connector {section.connector}"
}

fn add_table_and_lines(edit text: Text, name: Str, pins: Str, lines: [Text]) {
  claim text.starts_with(old text) and text.ends_with("\n")
  claim every line in lines { has_line(text, line) }

  text.add("Connector {name}\n{pins}\n")
  add_paragraph(edit text, lines)
}

fn add_paragraph(edit text: Text, lines: [Text]) {
  claim text.starts_with(old text)
  claim if (old text).ends_with("\n") {
    text.ends_with("\n") and every line in lines { has_line(text, line) }
  }

  for line in lines { text.add("{line}\n") }

  if not lines.is_empty() { text.add("\n") }
}

fn findings(joint: Joint, standing: Standing, tolerance: Tolerance) -> List<Finding> {
  proved require if standing is :lined_up(planned) { planned.pins.size == joint.pin_count() }
  claim every finding in result {
    0 <= finding.pin < joint.pin_count()
      and is_real(finding, joint.contact(finding.pin), standing, tolerance)
  }

  claim every pin in 0..joint.pin_count() {
    lists_all(result, pin, joint.contact(pin), standing, tolerance)
  }

  var found = List<Finding>()
  for pin in 0..joint.pin_count() {
    invariant every done in 0..pin {
      lists_all(found, done, joint.contact(done), standing, tolerance)
    }

    found.append(findings_on(pin, joint.contact(pin), standing, tolerance))
  }

  found
}

fn findings_on(
  pin: Int,
  contact: [Label],
  standing: Standing,
  tolerance: Tolerance,
) -> List<Finding> {
  proved require if standing is :lined_up(planned) { 0 <= pin < planned.pins.size }
  claim every finding in result {
    finding.pin == pin and is_real(finding, contact, standing, tolerance)
  }

  claim lists_all(result, pin, contact, standing, tolerance)

  var found = List<Finding>()
  for at, problem in Problem.all {
    invariant every done in Problem.all[..at] {
      if problems.has(contact, done, tolerance) {
        lists(found, pin, done.text, problems.involved(contact, done, tolerance))
      }
    }

    culprits = problems.culprits(problem, contact, tolerance)
    if not culprits.is_empty() { found.push(Finding { pin, title: problem.text, culprits }) }
  }

  if standing is :lined_up(planned) {
    culprits = deviations.culprits(contact, planned.pins[pin], tolerance)
    if not culprits.is_empty() {
      found.push(Finding { pin, title: off_plan_title(planned.pins[pin]), culprits })
    }
  }

  found
}

fn off_plan_title(planned: Frozen<Row>?) -> Text { "off plan ({plans.written(planned)})" }

fn pin_table(joint: Joint, standing: Standing, found: [Finding]) -> Text {
  flagged = Set.of(found.map(finding => finding.pin))
  var rows = List<List<Text>>()
  rows.push(["Pin"] + joint.pictures.map(picture => picture.board))
  for pin in 0..joint.pin_count() {
    number = "{if flagged.has(pin) { "! " } else { "" }}{pin + 1}"
    rows.push([number] + joint.contact(pin).map(label => label.written()))
  }

  if standing is :lined_up(planned) {
    rows[0].insert(1, "Plan")
    for pin, row in planned.pins { rows[pin + 1].insert(1, plans.written(row)) }
  }

  unicode.format_table(rows, [:right])
}

// The problems of the connector as a whole come before those of its pins.
fn problem_lines(joint: Joint, standing: Standing, found: [Finding]) -> List<Text> {
  claim result.size
    == found.size
      + (if joint.pictures.size == 1 { 1 } else { 0 })
      + if standing is :unplanned | :other_size(_) { 1 } else { 0 }

  // The lines about pins are those of the findings, so none is about a problem that isn't there.
  claim every at, finding in found {
    result[result.size - found.size + at]
      == line_for(joint.pictures, finding.pin, finding.title, finding.culprits)
  }

  claim if joint.pictures is [only] { result.has(meets_nothing_line(only)) }
  claim if standing_line(joint, standing) is some(line) { result.has(line) }

  var lines = List<Text>()

  // If the name is misspelled, these pins were compared with nothing, so it mustn't pass.
  if joint.pictures is [only] { lines.push(meets_nothing_line(only)) }
  if standing_line(joint, standing) is some(line) { lines.push(line) }

  lines + found.map(finding => finding_line(joint, finding))
}

fn meets_nothing_line(only: Picture) -> Text {
  "{only.connector} meets nothing: only {only.board} has a connector of that name"
}

fn standing_line(joint: Joint, standing: Standing) -> Text? {
  claim match standing {
    :no_plan | :lined_up(_) => result is none
    :unplanned => result is some(line) and line.bytes == unplanned_line(joint.name())
    :other_size(planned) => result is some(line)
      and line.bytes == other_size_line(joint.name(), joint.pin_count(), planned)
  }

  match standing {
    :no_plan | :lined_up(_) => none
    :unplanned => "{joint.name()} isn't in the plan"
    :other_size(planned) =>
      "{joint.name()} has {joint.pin_count()} pins, but the plan has {planned}"
  }
}

// These help to explain the problems, and aren't counted among them.
fn marker_hints(joint: Joint, section: Section, tolerance: Tolerance) -> List<Text> {
  var hints = List<Text>()
  for picture in joint.pictures {
    if deviations.only_matches_backward(picture.pinout.pins, section, tolerance) {
      hints.push("{joint.name()}: {picture.board} matches the plan backward, so check its marker")
    }
  }

  hints
}

fn finding_line(joint: Joint, finding: Finding) -> Text {
  claim result == line_for(joint.pictures, finding.pin, finding.title, finding.culprits)

  pins = finding.culprits.map(at => {
    picture = joint.pictures[at]
    "{picture.board} ({picture.pinout.pins[finding.pin].written()})"
  })

  "{joint.name()} pin {finding.pin + 1}: {finding.title}: {pins.join(", ")}"
}
