// How the command reads drawings, and which ones it refuses.
import server/scenarios { CommandResult, run_command, write_file }
import ../main { picture, refused, run_on_file, run_with_plan, with_tool }

const leave_a_space = "runs into a line: leave a space between the line and the word"

test "a boxed sideways picture is read from a file that has CR LF and any case" with scenarios {
  upright = """
    board: Power
    connector: H1
    view: top
    VBAT supply 7V4  * o  GND
        EN out 3.3V  o o  IRQ out 3.3V
    VEE supply -12V  o o  AGND ground
    """
  sideways = """
    \u{feff}# Seen from below
    View: Bottom
    connector:h1
    BOARD :  UHF  radio
     VIN    LNA    VEE
     LOAD   load   load
     7.4v   3.3V   -12V
      │      │      │
    ┌─┴──────┴──────┴─┐
    │ *      o      o │
    │ o      o      o │
    └─┬──────┬──────┬─┘
     ADDR   IRQ    GND
     in     io
     3.3V   3V3

    """
  stdout = """
    Connector H1
    Pin  Power             UHF radio
      1  VBAT supply 7.4V  VIN load 7.4V
    ! 2  GND               ADDR in 3.3V
    ! 3  EN out 3.3V       LNA load 3.3V
    ! 4  IRQ out 3.3V      IRQ io 3.3V
      5  VEE supply -12V   VEE load -12V
      6  AGND ground       GND

    H1 pin 2: mismatched voltages: Power (GND), UHF radio (ADDR in 3.3V)
    H1 pin 2: unsupplied input: UHF radio (ADDR in 3.3V)
    H1 pin 3: unsupplied input: UHF radio (LNA load 3.3V)
    H1 pin 4: competing outputs: Power (IRQ out 3.3V), UHF radio (IRQ io 3.3V)

    4 problems found.

    """
  with_tool(() => {
    write_file("power.txt", upright)
    write_file("radio.txt", sideways.replace("\n", "\r\n"))
    expect run_command("power.txt radio.txt") == CommandResult { exit_code: 1, stdout }
  })
}

test "on four pins, pin 2 isn't always on the marker's line of the picture" with scenarios {
  plan = "connector: H1\npins: 4\n1 VCC 5V\n2 SDA 3V3\n3 GND 0V required\n4 SCL 3V3\n"
  boards = """
    board: Power
    connector: H1
    view: top
           GND  o *  VCC supply 5V
    SCL io 3V3  o o  SDA io 3V3

    board: OBC
    connector: H1
    view: top
    VCC load 5V  * o  SDA io 3V3
            GND  o o  SCL io 3V3
    """
  stdout = """
    Connector H1
    Pin  Plan             Power          OBC
      1  VCC 5V           VCC supply 5V  VCC load 5V
      2  SDA 3.3V         SDA io 3.3V    SDA io 3.3V
      3  GND 0V required  GND            GND
      4  SCL 3.3V         SCL io 3.3V    SCL io 3.3V

    No problems found.

    """
  with_tool(() => {
    expect run_with_plan(plan, boards) == CommandResult { stdout }
  })
}

test "a mirror image is refused, with the file and line of both pictures" with scenarios {
  boards = """
    board: Power
    connector: H1
    view: top
    VCC supply 5V * o GND
    NC o o NC
    NC o o NC

    board: Radio
    connector: H1
    view: underside
    VCC load 5V * o GND
    NC o o NC
    NC o o NC
    """
  with_tool(() => {
    expect run_on_file(boards) == refused(
      "boards.txt:8: Radio's H1 is the mirror image of Power's H1 (boards.txt:1), so their marked "
        + "corners can't line up: a view or a marker is wrong, or a footprint is mirrored"
    )
  })
}

test "a picture of another size is refused, with the file and line of both" with scenarios {
  short = picture("Power", "H1", "VCC supply 5V") + "NC o o NC\n".repeat(2)
  long = "# rev B\n" + picture("Radio", "H1", "VCC load 5V") + "NC o o NC\n".repeat(3)
  with_tool(() => {
    write_file("power.txt", short)
    write_file("radio.txt", long)
    expect run_command("power.txt radio.txt")
      == refused("radio.txt:2: Radio's H1 has 8 pins, but Power's H1 (power.txt:1) has 6")
  })
}

test "a gap in a connector is closed up, and only a plan's count shows it" with scenarios {
  plan = """
    connector: H1
    pins: 10
    1,7 GND 0V
    5 VBAT 12V
    """
  input = """
    board: Power
    connector: H1
    view: top
    GND         VBAT    GND   NC
                supply
                12V
    *           o       o     o
    o           o       o     o
    NC          NC      NC    NC

    board: Radio
    connector: H1
    view: top
    GND   VBAT  GND           NC
          load
          12V
    *     o     o             o
    o     o     o             o
    NC    NC    NC            NC
    """
  stdout = """
    Connector H1
    Pin  Power            Radio
      1  GND              GND
      2  NC               NC
      3  VBAT supply 12V  VBAT load 12V
      4  NC               NC
      5  GND              GND
      6  NC               NC
      7  NC               NC
      8  NC               NC

    H1 has 8 pins, but the plan has 10

    1 problem found.

    """
  with_tool(() => {
    expect run_with_plan(plan, input) == CommandResult { exit_code: 1, stdout }

    unplanned = run_command("", input: input)
    expect unplanned.exit_code == 0 and unplanned.stdout.ends_with("No problems found.\n")
  })
}

test "a short that a gap would hide is found if the missing pins are drawn as NC" with scenarios {
  input = """
    board: Power
    connector: H1
    view: top
    GND   NC    VBAT    GND   NC
                supply
                12V
    *     o     o       o     o
    o     o     o       o     o
    NC    NC    NC      NC    NC

    board: Radio
    connector: H1
    view: top
    GND   VBAT  GND     NC    NC
          load
          12V
    *     o     o       o     o
    o     o     o       o     o
    NC    NC    NC      NC    NC
    """
  with_tool(() => {
    run = run_command("", input: input)
    expect run.exit_code == 1
    expect run.stdout.lines()
      .has("H1 pin 5: mismatched voltages: Power (VBAT supply 12V), Radio (GND)")
  })
}

test "a stroke that touches a name is refused, and isn't called off plan" with scenarios {
  input = """
    board: Power
    connector: H1
    view: top
    GND * o ----VCC supply 5V

    board: Radio
    connector: H1
    view: top
    GND * o VCC load 5V
    """
  with_tool(() => {
    expect run_with_plan("connector: H1\npins: 2\n1 GND 0V\n2 VCC 5V\n", input)
      == refused("stdin:4: `----VCC` {leave_a_space}")
  })
}

test "a sideways word that a stroke touches is refused at its own line, not its pin's"
    with scenarios {
  input = """
    board: Power
    connector: H1
    view: top
    GND * o VCC supply 5V

    board: Radio
    connector: H1
    view: top
     GND
      *
      o
     VCC==+
     load
      5V
    """
  with_tool(() => {
    expect run_on_file(input) == refused("boards.txt:12: `VCC==+` {leave_a_space}")
  })
}

test "short runs stay in names, and strokes that can't be part of one are skipped" with scenarios {
  plan = """
    connector: H1
    pins: 6
    1 GND 0V
    2 VCC 5V
    3 D+ 3.3V
    4 D- 3.3V
    5 V++ 12V
    6 -12V -12V
    """
  input = """
    board: EPS-2
    connector: H1
    view: top
    # ----VCC is the main rail
    GND ---- * o ────VCC supply 5V
    D+ io 3.3V o o D- io 3.3V
    V++ supply 12V o o -12V supply -12V

    board: Radio #2
    connector: H1
    view: underside
    VCC load 5V o * GND
    D- io 3.3V o o D+ io 3.3V
    -12V load -12V o o V++ load 12V
    """
  stdout = """
    Connector H1
    Pin  Plan       EPS-2             Radio #2
      1  GND 0V     GND               GND
      2  VCC 5V     VCC supply 5V     VCC load 5V
      3  D+ 3.3V    D+ io 3.3V        D+ io 3.3V
      4  D- 3.3V    D- io 3.3V        D- io 3.3V
      5  V++ 12V    V++ supply 12V    V++ load 12V
      6  -12V -12V  -12V supply -12V  -12V load -12V

    No problems found.

    """
  with_tool(() => {
    expect run_with_plan(plan, input) == CommandResult { stdout }
  })
}

test "a stroke that could be a voltage's sign is refused, with its file and line" with scenarios {
  boards = picture("Power", "H1", "VEE supply 12V") + picture("Radio", "H1", "VEE load -- 12V")
  with_tool(() => {
    expect run_on_file(boards) == refused(
      "boards.txt:9: can't read `VEE load 12V`, the label of the left pin: "
        + "the line before the voltage could be a sign: remove it, or write the sign as in -12V"
    )
  })
}

test "an overline is skipped, and only a required ground has to be in common" with scenarios {
  plan = "connector: H1\npins: 6\n1 VCC 5V\n2 RESET 3V3\n4,6 GND 0V\n"
  boards = """
    board: OBC
    connector: H1
    view: top
    VCC supply 5V  * o  RESET out 3.3V
               NC  o o  GND
               NC  o o  NC

    board: Radio
    connector: H1
    view: top
    ─────
    RESET  NC   GND
    in
    3.3V
    o      o    o
    *      o    o
    VCC    NC   NC
    load
    5V
    """
  stdout = """
    Connector H1
    Pin  Plan        OBC             Radio
      1  VCC 5V      VCC supply 5V   VCC load 5V
      2  RESET 3.3V  RESET out 3.3V  RESET in 3.3V
      3  spare       NC              NC
      4  GND 0V      GND             NC
      5  spare       NC              NC
      6  GND 0V      NC              GND

    No problems found.

    """
  with_tool(() => {
    expect run_with_plan(plan, boards) == CommandResult { stdout }
    expect run_with_plan(plan.replace("GND 0V", "GND 0V required"), boards).exit_code == 1
  })
}
