// Lays out the verdict on a stack, as its pin tables and its problems.
part specs/report, proofs/report

import unicode
import ./deviations
import ./groups { Group }
import ./pictures { Picture }
import ./plans { Plan }
import ./problems { Problem, Tolerance }
import ./stack { Joint, connector_key, label_on, meeting, pictures_of }
import ./verdicts { Fault, Finding, JointVerdict, Verdict }

pub data Report { text: Text, is_clean: Bool }

pub fn check(all: [Picture], plan: Plan? = none, tolerance: Tolerance = 0) -> Report {
  claim succeeds == stack.fit_together(all)
  claim if succeeds { result.is_clean == verdicts.is_clean(all, plan, tolerance) }
  claim if succeeds and result.is_clean { verdicts.all_supplies_agree(all) }

  // Each problem has its own line in the text, whatever else is wrong with the stack. These lines
  // don't depend on the plan, so a plan only adds to them.
  claim if succeeds { shows_all_problems(result.text, all, tolerance) }

  // So has each way in which the boards differ from the plan.
  claim if succeeds and plan is some(agreed) {
    shows_all_deviations(result.text, all, agreed, tolerance)
  }

  // Separate stacks always get their line, and boards that are all joined never do.
  claim if succeeds and groups.are_separate(groups.links_of(all)) {
    has_line(result.text, separate_stacks_line(groups.find(all)))
  }

  claim if groups.all_joined(groups.links_of(all)) { separate_stacks_line never called }

  verdict = verdicts.judge(all, plan, tolerance)
  report = lay_out(verdict)

  proof verdicts.no_problem_means_clean(verdict, all, plan, tolerance)
  proof verdicts.clean_supplies_agree(all, plan, tolerance)
  proof the_stack_is_shown(report.text, verdict, all, plan, tolerance)
  report
}

fn lay_out(verdict: Verdict) -> Report {
  claim result.is_clean == verdicts.has_no_problem(verdict)
  claim shows_verdict(result.text, verdict)
  claim if not verdict.has_separate_stacks() { separate_stacks_line never called }

  var text = ""
  for at, judged in verdict.joints {
    // Adding more text never loses a line that's already there.
    invariant every done in verdict.joints[..at] { shows_joint(text, done) }
    invariant at == 0 or text.ends_with("\n")

    add_joint(edit text, judged)
  }

  if verdict.has_separate_stacks() { text.add("{separate_stacks_line(verdict.groups)}\n\n") }
  add_paragraph(edit text, verdict.missing.map(connector => missing_line(connector)))

  count = verdict.problem_count()
  text.add(
    "{if count == 0 { "No problems" } else { count.with_noun("problem", "problems") }} found.\n"
  )

  Report { text, is_clean: count == 0 }
}

// Adds one connector's table, problems and hints.
fn add_joint(edit text: Text, judged: JointVerdict) {
  claim text.starts_with(old text) and text.ends_with("\n")
  claim shows_joint(text, judged)

  text.add("Connector {judged.joint.name()}\n{pin_table(judged)}\n")
  add_paragraph(edit text, problem_lines(judged) + marker_hints(judged))
}

fn add_paragraph(edit text: Text, lines: [Text]) {
  claim text.starts_with(old text)
  claim if (old text).ends_with("\n") {
    text.ends_with("\n") and every line in lines { has_line(text, line) }
  }

  for line in lines { text.add("{line}\n") }

  if not lines.is_empty() { text.add("\n") }
}

fn pin_table(judged: JointVerdict) -> Text {
  joint = judged.joint
  flagged = Set.of(judged.findings.map(finding => finding.pin))
  var rows = List<List<Text>>()
  rows.push(["Pin"] + joint.pictures.map(picture => picture.board))
  for pin in 0..joint.pin_count() {
    number = "{if flagged.has(pin) { "! " } else { "" }}{pin + 1}"
    rows.push([number] + joint.contact(pin).map(label => label.written()))
  }

  if judged.standing is :lined_up(section) {
    rows[0].insert(1, "Plan")
    for pin, row in section.pins { rows[pin + 1].insert(1, plans.written(row)) }
  }

  unicode.format_table(rows, [:right])
}

// The problems of the connector as a whole come before those of its pins.
fn problem_lines(judged: JointVerdict) -> List<Text> {
  claim result.size == judged.problem_count()
  claim result.size
    == judged.findings.size
      + (if judged.joint.pictures.size == 1 { 1 } else { 0 })
      + if judged.standing is :no_plan | :lined_up(_) { 0 } else { 1 }

  // The lines about pins are those of the findings, so none is about a problem that isn't there.
  claim every at, finding in judged.findings {
    result[result.size - judged.findings.size + at] == line_of(judged.joint, finding)
  }

  claim if judged.joint.pictures is [only] { result.has(meets_nothing_line(only)) }
  claim if standing_line(judged) is some(line) { result.has(line) }

  var lines = List<Text>()
  if judged.meets_nothing() { lines.push(meets_nothing_line(judged.joint.pictures[0])) }
  if standing_line(judged) is some(line) { lines.push(line) }
  lines + judged.findings.map(finding => finding_line(judged.joint, finding))
}

fn meets_nothing_line(only: Picture) -> Text {
  "{only.connector} meets nothing: only {only.board} has a connector of that name"
}

fn standing_line(judged: JointVerdict) -> Text? {
  claim match judged.standing {
    :no_plan | :lined_up(_) => result is none
    :unplanned => result is some(line) and line.bytes == unplanned_line(judged.joint.name())
    :other_size(planned) => result is some(line)
      and line.bytes == other_size_line(judged.joint.name(), judged.joint.pin_count(), planned)
  }

  (name, size) = (judged.joint.name(), judged.joint.pin_count())
  match judged.standing {
    :no_plan | :lined_up(_) => none
    :unplanned => "{name} isn't in the plan"
    :other_size(planned) => "{name} has {size} pins, but the plan has {planned}"
  }
}

fn finding_line(joint: Joint, finding: Finding) -> Text {
  claim result == line_of(joint, finding)

  pins = finding.culprits.map(at => {
    picture = joint.pictures[at]
    "{picture.board} ({picture.pinout.pins[finding.pin].written()})"
  })

  "{joint.name()} pin {finding.pin + 1}: {title_of(finding.fault)}: {pins.join(", ")}"
}

fn title_of(fault: Fault) -> Text {
  match fault {
    :electrical(problem) => problem.text
    :off_plan(planned) => off_plan_title(planned)
  }
}

fn off_plan_title(planned: Frozen<plans.Row>?) -> Text { "off plan ({plans.written(planned)})" }

fn marker_hints(judged: JointVerdict) -> List<Text> {
  name = judged.joint.name()
  judged.backward.map(board => "{name}: {board} matches the plan backward, so check its marker")
}

fn separate_stacks_line(joined: [Group]) -> Text {
  listed = joined.map(group => "{group.boards.join(", ")} (on {group.connectors.join(", ")})")
  "The boards form separate stacks: {listed.join("; ")}"
}

fn missing_line(connector: Str) -> Text { "No board has the planned connector {connector}" }
