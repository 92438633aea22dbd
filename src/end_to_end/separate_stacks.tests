// What the command reports when the boards aren't all joined.
import server/scenarios { CommandResult, run_command, write_file }
import ../main { from_below, picture, refused, with_tool }

test "two pairs of boards that nothing joins aren't called clean" with scenarios {
  name = each("HI", "H 1", "H-1", "H1 (main)")
  input = picture("Power", "H1", "V supply 5V")
    + from_below("OBC", "H1", "V load 5V")
    + picture("Battery", name, "V supply 12V")
    + picture("Radio", name, "V load 12V")
  stdout = """
    Connector H1
    Pin  Power        OBC
      1  V supply 5V  V load 5V
      2  GND          GND

    Connector {name}
    Pin  Battery       Radio
      1  V supply 12V  V load 12V
      2  GND           GND

    The boards form separate stacks: Power, OBC (on H1); Battery, Radio (on {name})

    1 problem found.

    """
  with_tool(() => {
    expect run_command("", input: input) == CommandResult { exit_code: 1, stdout }
  })
}

test "separate stacks don't hide the problems on their contacts" with scenarios {
  input = picture("Power", "H1", "V supply 5V")
    + picture("OBC", "H1", "V supply 12V")
    + picture("Camera", "H 1")
    + picture("Radio", "H 1", "V load 12V")
  stdout = """
    Connector H1
    Pin  Power        OBC
    ! 1  V supply 5V  V supply 12V
      2  GND          GND

    H1 pin 1: mismatched voltages: Power (V supply 5V), OBC (V supply 12V)
    H1 pin 1: competing outputs: Power (V supply 5V), OBC (V supply 12V)

    Connector H 1
    Pin  Camera       Radio
    ! 1  SDA io 3.3V  V load 12V
      2  GND          GND

    H 1 pin 1: mismatched voltages: Camera (SDA io 3.3V), Radio (V load 12V)
    H 1 pin 1: unsupplied input: Radio (V load 12V)

    The boards form separate stacks: Power, OBC (on H1); Camera, Radio (on H 1)

    5 problems found.

    """
  with_tool(() => {
    expect run_command("", input: input) == CommandResult { exit_code: 1, stdout }
  })
}

test "a later picture can join two groups, however its names are capitalized" with scenarios {
  input = picture("A", "J1")
    + picture("B", "J1")
    + picture("C", "J3")
    + picture("D", "J3")
    + picture("c", "J2")
    + picture("b", "j2")
  stdout = """
    Connector J1
    Pin  A            B
      1  SDA io 3.3V  SDA io 3.3V
      2  GND          GND

    Connector J3
    Pin  C            D
      1  SDA io 3.3V  SDA io 3.3V
      2  GND          GND

    Connector J2
    Pin  c            b
      1  SDA io 3.3V  SDA io 3.3V
      2  GND          GND

    No problems found.

    """
  with_tool(() => {
    expect run_command("", input: input) == CommandResult { stdout }
  })
}

test "three groups are one problem, and are listed as the files first name them" with scenarios {
  one = picture("Radio", "J1")
    + picture("Power", "H1")
    + picture("Sun", "P1")
    + picture("OBC", "H2")
  two = picture("Gyro", "p1")
    + picture("Camera", "h1")
    + picture("POWER", "h2")
    + picture("Antenna", "J1")
  stdout = """
    Connector J1
    Pin  Radio        Antenna
      1  SDA io 3.3V  SDA io 3.3V
      2  GND          GND

    Connector H1
    Pin  Power        Camera
      1  SDA io 3.3V  SDA io 3.3V
      2  GND          GND

    Connector P1
    Pin  Sun          Gyro
      1  SDA io 3.3V  SDA io 3.3V
      2  GND          GND

    Connector H2
    Pin  OBC          POWER
      1  SDA io 3.3V  SDA io 3.3V
      2  GND          GND

    The boards form separate stacks: Radio, Antenna (on J1); Power, OBC, Camera (on H1, H2); Sun, Gyro (on P1)

    1 problem found.

    """
  with_tool(() => {
    write_file("one.txt", one)
    write_file("two.txt", two)
    expect run_command("one.txt two.txt") == CommandResult { exit_code: 1, stdout }
  })
}

test "a board that's joined to no other makes no group" with scenarios {
  input = picture("Power", "H1", "V supply 5V")
    + picture("OBC", "H1", "V load 5V")
    + picture("Radio", "HI")
  stdout = """
    Connector H1
    Pin  Power        OBC
      1  V supply 5V  V load 5V
      2  GND          GND

    Connector HI
    Pin  Radio
      1  SDA io 3.3V
      2  GND

    HI meets nothing: only Radio has a connector of that name

    1 problem found.

    """
  with_tool(() => {
    expect run_command("", input: input) == CommandResult { exit_code: 1, stdout }
  })
}

test "a group lists a connector that only one of its boards has" with scenarios {
  input = picture("Spare", "X")
    + picture("Power", "H1", "V supply 5V")
    + picture("OBC", "H1", "V load 5V")
    + picture("Camera", "J1")
    + picture("Radio", "J1")
    + picture("OBC", "DEBUG")
  stdout = """
    Connector X
    Pin  Spare
      1  SDA io 3.3V
      2  GND

    X meets nothing: only Spare has a connector of that name

    Connector H1
    Pin  Power        OBC
      1  V supply 5V  V load 5V
      2  GND          GND

    Connector J1
    Pin  Camera       Radio
      1  SDA io 3.3V  SDA io 3.3V
      2  GND          GND

    Connector DEBUG
    Pin  OBC
      1  SDA io 3.3V
      2  GND

    DEBUG meets nothing: only OBC has a connector of that name

    The boards form separate stacks: Power, OBC (on H1, DEBUG); Camera, Radio (on J1)

    3 problems found.

    """
  with_tool(() => {
    expect run_command("", input: input) == CommandResult { exit_code: 1, stdout }
  })
}

test "a connector that only some boards have is fine if they make one group" with scenarios {
  input = picture("Power", "H1", "V supply 5V")
    + picture("OBC", "H1", "V load 5V")
    + picture("Radio", "H1", "V load 5V")
    + picture("Radio", "ANT")
    + from_below("Antenna", "ANT")
  stdout = """
    Connector H1
    Pin  Power        OBC        Radio
      1  V supply 5V  V load 5V  V load 5V
      2  GND          GND        GND

    Connector ANT
    Pin  Radio        Antenna
      1  SDA io 3.3V  SDA io 3.3V
      2  GND          GND

    No problems found.

    """
  with_tool(() => {
    expect run_command("", input: input) == CommandResult { stdout }
  })
}

test "separate stacks get no report if a picture is refused" with scenarios {
  input = picture("Power", "H1", "V supply 5V")
    + picture("OBC", "H1", "V load 5V")
    + picture("Battery", "HI", "V supply 12V")
    + picture("Radio", "HI", "V load 12V").replace("*", "o")
  with_tool(() => {
    expect run_command("", input: input) == refused(
      "stdin:16: can't tell which way Radio's HI faces: "
        + "draw the pin in the marked corner as * in place of o"
    )
  })
}
