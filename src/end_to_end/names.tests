// Which names the command takes for the same board or connector.
import server/scenarios { CommandResult, run_command, write_file }
import ../main { picture, refused, run_on_file, run_with_plan, with_tool }

// Two 5V boards on H1, and two 12V boards whose connector is written as given.
fn five_and_twelve(connector: Str) -> Text {
  picture("A", "H1", "V supply 5V")
    + picture("B", "H1", "V load 5V")
    + picture("C", connector, "V supply 12V")
    + picture("D", connector, "V load 12V")
}

test "a misspelled connector doesn't pass for a clean stack" with scenarios {
  with_tool(() => {
    write_file("other", picture("Other", "HI", "V supply 9V"))
    run = run_command("power radio other")
    expect run.exit_code == 1
    expect run.stdout.ends_with(
      "HI meets nothing: only Other has a connector of that name\n\n1 problem found.\n"
    )
  })
}

test "an invisible character in a connector's name doesn't hide a mismatch" with scenarios {
  with_tool(() => {
    run = run_command("", input: five_and_twelve("H1\u{200b}"))
    expect run.exit_code == 1 and run.stdout.contains("H1 pin 1: mismatched voltages")
  })
}

test "a comment or an outline after a connector's name is refused, and hides no mismatch"
    with scenarios {
  with_tool(() => {
    expect run_command("", input: five_and_twelve(each("H1  # main header", "H1 -----", "H1 |")))
      == refused("stdin:12: a connector's name can't have a comment or an outline beside it")
  })
}

test "a comment or an outline after a board's name doesn't make it a second board" with scenarios {
  input = picture("Radio", "H1", "VCC supply 3.3V")
    + picture(each("Radio # rev B", "Radio |"), "H1", "VCC load 3.3V")
  with_tool(() => {
    expect run_on_file(input)
      == refused("boards.txt:6: a board's name can't have a comment or an outline beside it")
  })
}

test "names match between pictures and the plan, however they're typed" with scenarios {
  plan = "connector: câble\u{200b} 1\npins: 2\n1 V\u{200b}CC 5V\n2 GND 0V\n"
  boards = picture("電源", "Câble 1", "VCC supply 5V")
    + picture("O\u{200b}BC", "CA\u{302}BLE  1\u{200b}", "vcc load 5V")
  stdout = """
    Connector Câble 1
    Pin  Plan    電源           OBC
      1  V\u{200b}CC 5V  VCC supply 5V  vcc load 5V
      2  GND 0V  GND            GND

    No problems found.

    """
  with_tool(() => {
    expect run_with_plan(plan, boards) == CommandResult { stdout }
  })
}
