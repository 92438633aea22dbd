// The examples in README.md run as they're shown.
import server/scenarios { run_command, write_file }
import ../helpers { read_pictures }
import ../main { with_tool }

const readme_bytes: [u8] = embed "../../README.md"
const examples = embed "../../examples/"

fn readme() -> Text { readme_bytes.utf8() else panic("README.md is text") }

// Returns the text as README.md shows it, indented and between empty lines.
fn as_block(text: Str) -> Text {
  lines = text.lines().map(line => if line.is_empty() { "" } else { "    {line}" })
  "\n\n{lines.join("\n")}\n\n"
}

test "each command in README.md prints what's shown below it" with scenarios {
  page = readme()
  commands = page.lines().filter_map(line => line.strip_prefix("    tmp/main "))
  expect commands.size == 3
  with_tool(() => {
    for (name, bytes) in examples { write_file("examples/{name}", bytes) }
    for command in commands {
      expect page.contains("{command}\n\nIt prints:{as_block(run_command(command).stdout)}")
    }

    expect run_command("examples/crossed.txt").exit_code == 0
    expect run_command("examples/signals.txt").exit_code == 1
  })
}

test "the plan in README.md is examples/plan.txt" {
  (_, bytes) = examples.first_where(((name, _)) => name == "plan.txt") else panic("it's there")
  expect readme().contains(as_block(bytes.utf8_lossy()))
}

test "the two pictures in README.md make a clean stack" with scenarios {
  page = readme()
  below = page.cut_text("as these two do:\n").1 else panic("README.md has two pictures")
  with_tool(() => {
    expect run_command("", input: below.cut_text("\nThe pictures").0).exit_code == 0
  })
}

test "four pins are numbered as README.md draws them" {
  upper = "* 2    3 *    4 3    2 4      * 3    2 *    4 2    3 4"
  lower = "3 4    4 2    2 *    * 3      2 4    4 3    3 *    * 2"
  expect readme().contains("    {upper}\n    {lower}\n")

  square = each(0..8)
  var text = "board: A\nconnector: H1\nview: {if square < 4 { "top" } else { "underside" }}\n"
  for row in [upper.words().list(), lower.words().list()] {
    names = row[2 * square..2 * square + 2]
    pins = names.map(name => if name == "*" { "*" } else { "o" })
    text.add("P{names[0]} nc {pins.join(" ")} P{names[1]} nc\n")
  }

  expect read_pictures(text)[0].pinout.pins.map(pin => pin.name) == ["P*", "P2", "P3", "P4"]
}
