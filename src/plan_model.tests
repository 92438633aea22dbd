// Makes up a plan and boards that mostly follow it, and compares the whole report with what
// README.md's rules give. The problems that need no plan are taken from a run without one.
import random { Rng }
import unicode
import ./helpers { pick, read_pictures }
import ./labels { Label, Role, Volts }
import ./plans
import ./problems { Tolerance }
import ./report { Report }

// What a plan says of one pin.
data Allowed { names: List<Text>, volts: Volts, is_required: Bool }

data Planned { connector: Text, pins: List<Allowed?> }
data Drawn { board: Text, connector: Text, pins: List<Label> }

const names: List<Text> = ["TX", "RX", "GND", "NC"]
const voltages: List<Volts> = [0, 3.3, -3.3, 0.1, -0.1]

fn any_case(name: Str, edit rng: Rng) -> Text { pick(["{name}", name.lower_ascii()], edit rng) }

fn make_section(connector: Str, edit rng: Rng) -> Planned {
  var choices: List<Allowed?> = [none]
  for _ in 0..3 {
    choices.push(Allowed {
      names: List.filled_by(1 + rng.below(2), _ => any_case(pick(names, edit rng), edit rng)),
      volts: pick(voltages, edit rng),
      is_required: rng.below(2) == 0,
    })
  }

  Planned { connector, pins: List.filled_by(2 + 2 * rng.below(4), _ => pick(choices, edit rng)) }
}

fn label_for(allowed: Allowed?, edit rng: Rng) -> Label {
  row = allowed else return Label { name: pick(names, edit rng), role: :unconnected }
  var roles: List<Role> = [:bus(row.volts), :bus(row.volts), :bus(row.volts)]
  if row.volts == 0 { roles.push(:ground) }
  if not row.is_required { roles.push(:unconnected) }
  if rng.below(8) == 0 {
    roles = [:supply(row.volts), :load(row.volts), :input(row.volts)]
  }

  Label { name: any_case(pick(row.names, edit rng), edit rng), role: pick(roles, edit rng) }
}

fn make_picture(board: Str, section: Planned, edit rng: Rng) -> Drawn {
  var pins = section.pins.map(allowed => label_for(allowed, edit rng))
  at = rng.below(pins.size)
  match rng.below(12) {
    0 | 1 => pins.reverse()
    2 => pins[at].name = pick(names, edit rng)
    3 => pins[at].role = :output(pick(voltages, edit rng))
    4 => pins[at].role = :unconnected
    else => {}
  }

  Drawn { board, connector: any_case(section.connector, edit rng), pins }
}

// Moves some of the signals and rails off their voltages, to either side of a tolerance's limit.
fn drift(edit picture: Drawn, edit rng: Rng) {
  steps: List<Volts> = [0.000001, -0.15, 0.3, -0.3, 0.300001, 1, -1.000001]
  for edit label in picture.pins {
    if label.role is :bus(volts) and rng.below(3) == 0 {
      label.role = :bus(volts + pick(steps, edit rng))
    } else if label.role is :supply(volts) | :load(volts) and rng.below(2) == 0 {
      moved = volts + pick(steps, edit rng)
      label.role = pick([Role.supply(moved), Role.load(moved)], edit rng)
    }
  }
}

fn shown(allowed: Allowed?) -> Text {
  row = allowed else return "spare"
  volts = "{row.volts.text().without_trailing_zeros()}V"
  "{row.names.join(",")} {volts}{if row.is_required { " required" } else { "" }}"
}

// Pins that are alike share a row, and neighbors among them make a range.
fn write_section(section: Planned, edit rng: Rng) -> Text {
  var runs = Map<Text, List<(Int, Int)>>()
  for at, allowed in section.pins {
    if allowed is none { continue }
    edit ranges = runs.get_or_insert(shown(allowed), [])
    if ranges.last()?.1 == at {
      ranges[ranges.size - 1].1 += 1
    } else {
      ranges.push((at + 1, at + 1))
    }
  }

  var rows = List<Text>()
  for rest, ranges in runs {
    var listed = ranges.map(((low, high)) => if low == high { "{low}" } else { "{low}-{high}" })
    rng.shuffle(edit listed)
    rows.push("{listed.join(",")} {rest.replace("3.3V", pick(["3V3", "3.30v"], edit rng))}\n")
  }

  rng.shuffle(edit rows)
  "connector: {section.connector}\npins: {section.pins.size}\n{rows.join("")}"
}

// Draws it upright, from either side and either way up.
fn draw(picture: Drawn, edit rng: Rng) -> Text {
  (is_underside, is_upside_down) = (rng.below(2) == 0, rng.below(2) == 0)
  var rows = List.filled_by(picture.pins.size / 2, pair => {
    var cells =
      [picture.pins[2 * pair].written(), if pair == 0 { "*" } else { "o" }, "o"].map(it => "{it}")
    cells.push(picture.pins[2 * pair + 1].written())
    if is_underside != is_upside_down { cells.reverse() }
    cells.join(" ")
  })

  if is_upside_down { rows.reverse() }
  "board: {picture.board}\nconnector: {picture.connector}\n"
    + "view: {if is_underside { "underside" } else { "top" }}\n{rows.join("\n")}\n"
}

fn is_off(label: Label, allowed: Allowed?, tolerance: Tolerance) -> Bool {
  volts: Volts = match label.role {
    :unconnected => return allowed?.is_required == true
    :ground => 0
    :supply(it) | :load(it) | :output(it) | :input(it) | :bus(it) => it
  }

  row = allowed else return true
  is_signal = label.role is :output(_) | :input(_) | :bus(_)
  has_same_sign = (volts > 0 and row.volts > 0) or (volts < 0 and row.volts < 0)
  allowance: Volts = if is_signal and has_same_sign { tolerance } else { 0 }
  (row.volts - volts).abs() > allowance
    or not row.names.any(name => name.equals_no_case_ascii(label.name))
}

fn count_off(pins: [Label], section: Planned, tolerance: Tolerance) -> Int {
  List.filled_by(pins.size, at => is_off(pins[at], section.pins[at], tolerance)).count(it => it)
}

// Returns one connector's table and problems, and how many problems there are.
fn expected_section(
  mates: [Drawn],
  plan: [Planned],
  unplanned: [Str],
  tolerance: Tolerance,
) -> (Text, Int) {
  (name, size) = (mates[0].connector, mates[0].pins.size)
  var lines = unplanned.filter(it => it.starts_with("{name} meets nothing")).map(it => "{it}")
  var matching: Planned? = none
  match plan.first_where(it => it.connector.equals_no_case_ascii(name)) {
    none => lines.push("{name} isn't in the plan")
    some(section) if section.pins.size == size => matching = section
    some(section) => lines.push("{name} has {size} pins, but the plan has {section.pins.size}")
  }

  var rows: List<List<Text>> = [if matching is none { ["Pin"] } else { ["Pin", "Plan"] }]
  rows[0].append(mates.map(it => it.board))
  for at in 0..size {
    prefix = "{name} pin {at + 1}: "
    var found = unplanned.filter(it => it.starts_with(prefix)).map(it => "{it}")
    var cells = List<Text>()
    if matching is some(section) {
      cells.push(shown(section.pins[at]))
      off = mates
        .filter(it => is_off(it.pins[at], section.pins[at], tolerance))
        .map(it => "{it.board} ({it.pins[at].written()})")
      if not off.is_empty() {
        found.push("{prefix}off plan ({cells[0]}): {off.join(", ")}")
      }
    }

    number = "{if found.is_empty() { "" } else { "! " }}{at + 1}"
    rows.push([number] + cells + mates.map(it => it.pins[at].written()))
    lines.append(found)
  }

  count = lines.size
  for it in mates {
    section = matching else break
    if count_off(it.pins, section, tolerance) > 0
        and count_off(it.pins.reversed(), section, tolerance) == 0 {
      lines.push("{name}: {it.board} matches the plan backward, so check its marker")
    }
  }

  ("Connector {name}\n{unicode.format_table(rows, [:right])}\n{paragraph(lines)}", count)
}

fn paragraph(lines: [Text]) -> Text {
  if lines.is_empty() { "" } else { "{lines.join("\n")}\n\n" }
}

fn expected_report(
  all: [Drawn],
  plan: [Planned],
  unplanned: [Str],
  tolerance: Tolerance,
) -> Report {
  var text = "", count = 0
  for _, mates in all.group_by(it => it.connector.lower_ascii()) {
    (section, problems) = expected_section(mates, plan, unplanned, tolerance)
    text.add(section)
    count += problems
  }

  separate = unplanned.filter(it => it.starts_with("The boards form")).map(it => "{it}")
  missing = plan
    .filter(section => not all.any(it => it.connector.equals_no_case_ascii(section.connector)))
    .map(section => "No board has the planned connector {section.connector}")
  count += separate.size + missing.size
  total = if count == 0 {
    "No problems"
  } else if count == 1 {
    "1 problem"
  } else {
    "{count} problems"
  }

  Report {
    text: "{text}{paragraph(separate)}{paragraph(missing)}{total} found.\n",
    is_clean: count == 0,
  }
}

fn make_stack(edit rng: Rng) -> (List<Planned>, List<Drawn>) {
  var plan = List<Planned>(), all = List<Drawn>()
  for number in 0..1 + rng.below(3) {
    section = make_section("H{number}", edit rng)
    var boards: List<Text> = ["A", "B", "C", "D"]
    rng.shuffle(edit boards)
    count = if number == 0 { 2 + rng.below(2) } else { rng.below(4) }
    for board in boards[..count] { all.push(make_picture(board, section, edit rng)) }
    match rng.below(8) {
      0 => plan.push(Planned { ..section, connector: "J{number}" })
      1 => plan.push(make_section("h{number}", edit rng))
      else => plan.push(section)
    }
  }

  rng.shuffle(edit plan)
  rng.shuffle(edit all)
  (plan, all)
}

fn compare_with_model(plan: [Planned], all: [Drawn], tolerance: Tolerance, edit rng: Rng) {
  read = read_pictures(all.map(it => draw(it, edit rng)).join(""))
  agreed = plans.read(plan.map(it => write_section(it, edit rng)).join(""))
  unplanned = report.check(read, none, tolerance).text
  expect report.check(read, agreed, tolerance)
    == expected_report(all, plan, unplanned.lines(), tolerance)
}

test "a plan adds just the problems and hints that the rules give" (seed: u32) {
  var rng = random.new(seed)
  (plan, all) = make_stack(edit rng)
  compare_with_model(plan, all, 0, edit rng)
}

test "a plan adds just what the rules give with a tolerance, as voltages drift" (seed: u32) {
  var rng = random.new(seed)
  (plan, exact) = make_stack(edit rng)
  var all = copy exact
  for edit picture in all { drift(edit picture, edit rng) }
  tolerances: List<Tolerance> = [0, 0.15, 0.3, 1]
  compare_with_model(plan, all, pick(tolerances, edit rng), edit rng)
}
