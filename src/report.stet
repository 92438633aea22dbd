// Checks a stack, and writes its pin tables and its problems.
import unicode
import ./labels { Label }
import ./pictures { Picture }
import ./problems { Problem }
import ./stack { Joint }

pub data Report { text: Text, is_clean: Bool }

data Finding { pin: Int, problem: Problem, culprits: List<Int> }

pub fn check(all: [Picture]) -> Report {
  claim succeeds == stack.fit_together(all)

  // A clean stack never has two boards that declare different supply voltages for one contact.
  claim if succeeds and result.is_clean {
    every a in all {
      every b in all {
        if stack.connector_key(a) == stack.connector_key(b) {
          supplies_agree(a.pinout.pins, b.pinout.pins)
        }
      }
    }
  }

  of(stack.assemble(all))
}

spec fn supplies_agree(a: [Label], b: [Label]) -> Bool {
  a.size == b.size and every pin in 0..a.size {
    if a[pin].role is :supply(x) | :load(x) and b[pin].role is :supply(y) | :load(y) { x == y }
  }
}

fn of(joints: [Joint]) -> Report {
  claim result.is_clean == every joint in joints { is_sound(joint) }

  var text = "", count = 0
  for joint in joints {
    found = findings(joint)
    lines = problem_lines(joint, found)
    text.add("Connector {joint.name()}\n{pin_table(joint, found)}\n")
    if not lines.is_empty() { text.add("{lines.join("\n")}\n\n") }
    count += lines.size
  }

  text.add(
    "{if count == 0 { "No problems" } else { count.with_noun("problem", "problems") }} found.\n"
  )
  Report { text, is_clean: count == 0 }
}

spec fn is_sound(joint: Joint) -> Bool {
  joint.pictures.size > 1 and every pin in 0..joint.pin_count() {
    every problem: Problem { not problems.has(joint.contact(pin), problem) }
  }
}

fn findings(joint: Joint) -> List<Finding> {
  claim every finding in result {
    0 <= finding.pin < joint.pin_count()
      and problems.has(joint.contact(finding.pin), finding.problem)
  }

  claim every pin in 0..joint.pin_count() {
    every problem: Problem {
      if problems.has(joint.contact(pin), problem) {
        any finding in result { finding.pin == pin and finding.problem == problem }
      }
    }
  }

  var found = List<Finding>()
  for pin in 0..joint.pin_count() {
    contact = joint.contact(pin)
    for problem in Problem.all {
      culprits = problems.culprits(problem, contact)
      if not culprits.is_empty() { found.push(Finding { pin, problem, culprits }) }
    }
  }

  found
}

fn pin_table(joint: Joint, found: [Finding]) -> Text {
  flagged = Set.of(found.map(finding => finding.pin))
  var rows = List<List<Text>>()
  rows.push(["Pin"] + joint.pictures.map(picture => picture.board))
  for pin in 0..joint.pin_count() {
    number = "{if flagged.has(pin) { "! " } else { "" }}{pin + 1}"
    rows.push([number] + joint.contact(pin).map(label => label.written()))
  }

  unicode.format_table(rows, [:right])
}

fn problem_lines(joint: Joint, found: [Finding]) -> List<Text> {
  claim result.size == found.size + if joint.pictures.size == 1 { 1 } else { 0 }

  var lines = found.map(finding => finding_line(joint, finding))

  // If the name is misspelled, these pins were compared with nothing, so it mustn't pass.
  if joint.pictures is [only] {
    lines.insert(0, "{joint.name()} meets nothing: only {only.board} has a connector of that name")
  }

  lines
}

fn finding_line(joint: Joint, finding: Finding) -> Text {
  pins = finding.culprits.map(at => {
    picture = joint.pictures[at]
    "{picture.board} ({picture.pinout.pins[finding.pin].written()})"
  })

  "{joint.name()} pin {finding.pin + 1}: {finding.problem.text}: {pins.join(", ")}"
}
