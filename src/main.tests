// These tests run the real main on a simulated machine.
import server/scenarios { CommandResult, run_command, start_command, write_file }

const power = """
  board: Power
  connector: H1
  view: top
  VBAT supply 7.4V  * o  GND
       TX out 3.3V  o o  RX in 3.3V
       SDA io 3.3V  o o  NC
  """

const radio = """
  board: Radio
  connector: H1
  view: underside
          GND  o *  VIN load 7V4
  TXD out 3V3  o o  RXD in 3V3
           NC  o o  SDA io 3V3
  """

fn with_tool(scene: fn()) {
  scenarios.run(main, autostart: false, files: [("power", power), ("radio", radio)], scene)
}

fn refused(message: Str) -> CommandResult {
  CommandResult { exit_code: 2, stderr: "pinstack: {message}\n" }
}

test "prints the pins that meet, from files or from standard input" with scenarios {
  stdout = """
    Connector H1
    Pin  Power             Radio
      1  VBAT supply 7.4V  VIN load 7.4V
      2  GND               GND
      3  TX out 3.3V       RXD in 3.3V
      4  RX in 3.3V        TXD out 3.3V
      5  SDA io 3.3V       SDA io 3.3V
      6  NC                NC

    No problems found.

    """
  with_tool(() => {
    expect run_command("power radio") == CommandResult { stdout }
    expect run_command("", input: "{power}\n{radio}") == CommandResult { stdout }
  })
}

test "flags each problem, and exits with 1" with scenarios {
  camera = """
    board: Camera
    connector: H1
    view: top
    TRIG in 3V3  o o  SDA io 3V3
     RX in 3V3   o o  TX out 3V3
            GND  o *  VCC load 5V
    """
  stdout = """
    Connector H1
    Pin  Power             Radio          Camera
    ! 1  VBAT supply 7.4V  VIN load 7.4V  VCC load 5V
      2  GND               GND            GND
    ! 3  TX out 3.3V       RXD in 3.3V    TX out 3.3V
      4  RX in 3.3V        TXD out 3.3V   RX in 3.3V
      5  SDA io 3.3V       SDA io 3.3V    SDA io 3.3V
    ! 6  NC                NC             TRIG in 3.3V

    H1 pin 1: mismatched voltages: Power (VBAT supply 7.4V), Radio (VIN load 7.4V), Camera (VCC load 5V)
    H1 pin 3: competing outputs: Power (TX out 3.3V), Camera (TX out 3.3V)
    H1 pin 6: unsupplied input: Camera (TRIG in 3.3V)

    3 problems found.

    """
  with_tool(() => {
    write_file("camera", camera)
    expect run_command("power radio camera") == CommandResult { exit_code: 1, stdout }
  })
}

const satellite: [u8] = embed "../examples/satellite.txt"

test "the example has its three mistakes" with scenarios {
  with_tool(() => {
    run = run_command("", input: satellite)
    expect run.exit_code == 1
    expect run.stdout.lines().last_items(5) == [
      "H1 pin 4: mismatched voltages: Power (5V supply 5V), Radio (VCC load 3.3V)",
      "H1 pin 7: competing outputs: Computer (TX out 3.3V), Radio (TXD out 3.3V)",
      "H1 pin 8: unsupplied input: Computer (RX in 3.3V), Radio (RXD in 3.3V)",
      "",
      "3 problems found.",
    ]
  })
}

test "a misspelled connector doesn't pass for a clean stack" with scenarios {
  with_tool(() => {
    write_file("other", picture("Other", "HI", "V supply 9V"))
    run = run_command("power radio other")
    expect run.exit_code == 1
    expect run.stdout.ends_with(
      "HI meets nothing: only Other has a connector of that name\n\n1 problem found.\n"
    )
  })
}

test "one refused picture means that no table is printed" with scenarios {
  with_tool(() => {
    write_file("unmarked", radio.replace("*", "o"))
    expect run_command("power unmarked") == refused(
      "unmarked:1: can't tell which way Radio's H1 faces: "
        + "draw the pin in the marked corner as * in place of o"
    )
    expect run_command("power radio power")
      == refused("power:1: this is a second picture of Power's H1 (power:1)")
  })
}

test "input that can't be read is refused" with scenarios {
  with_tool(() => {
    expect run_command("power x") == refused("\"x\": no such file or folder")
    expect run_command("") == refused("stdin:1: there's no picture here")
    expect run_command("", input: [0xff]) == refused("stdin: this isn't UTF-8 text")
  })
}

test "a reader that goes away ends the tool with 141" with scenarios {
  with_tool(() => {
    process = start_command("power radio")
    process.close_output()
    expect process.wait_for_exit(1m) == 141
  })
}

// Two 5V boards on H1, and two 12V boards whose connector is written as given.
fn five_and_twelve(connector: Str) -> Text {
  picture("A", "H1", "V supply 5V")
    + picture("B", "H1", "V load 5V")
    + picture("C", connector, "V supply 12V")
    + picture("D", connector, "V load 12V")
}

test "an invisible character in a connector's name doesn't hide a mismatch" with scenarios {
  with_tool(() => {
    run = run_command("", input: five_and_twelve("H1\u{200b}"))
    expect run.exit_code == 1 and run.stdout.contains("H1 pin 1: mismatched voltages")
  })
}

test "a comment or an outline after a connector's name is refused, and hides no mismatch"
    with scenarios {
  with_tool(() => {
    expect run_command("", input: five_and_twelve(each("H1  # main header", "H1 -----", "H1 |")))
      == refused("stdin:12: a connector's name can't have a comment or an outline beside it")
  })
}

test "a comment or an outline after a board's name doesn't make it a second board" with scenarios {
  input = picture("Radio", "H1", "VCC supply 3.3V")
    + picture(each("Radio # rev B", "Radio |"), "H1", "VCC load 3.3V")
  with_tool(() => {
    expect run_on_file(input)
      == refused("boards.txt:6: a board's name can't have a comment or an outline beside it")
  })
}

test "files that each begin with a byte-order mark can be piped in together" with scenarios {
  with_tool(() => {
    expect run_command("", input: "\u{feff}{power}\r\n\u{feff}{radio}")
      == run_command("power radio")
  })
}

test "two pairs of boards that nothing joins aren't called clean" with scenarios {
  name = each("HI", "H 1", "H-1", "H1 (main)")
  input = picture("Power", "H1", "V supply 5V")
    + from_below("OBC", "H1", "V load 5V")
    + picture("Battery", name, "V supply 12V")
    + picture("Radio", name, "V load 12V")
  stdout = """
    Connector H1
    Pin  Power        OBC
      1  V supply 5V  V load 5V
      2  GND          GND

    Connector {name}
    Pin  Battery       Radio
      1  V supply 12V  V load 12V
      2  GND           GND

    The boards form separate stacks: Power, OBC (on H1); Battery, Radio (on {name})

    1 problem found.

    """
  with_tool(() => {
    expect run_command("", input: input) == CommandResult { exit_code: 1, stdout }
  })
}

// A connector of two pins, seen from the top. The second is GND.
fn picture(board: Str, connector: Str, label: Str = "SDA io 3.3V") -> Text {
  "board: {board}\nconnector: {connector}\nview: top\n{label} * o GND\n\n"
}

// The same connector as `picture` draws, seen from the underside.
fn from_below(board: Str, connector: Str, label: Str = "SDA io 3.3V") -> Text {
  "board: {board}\nconnector: {connector}\nview: underside\nGND o * {label}\n\n"
}

test "separate stacks don't hide the problems on their contacts" with scenarios {
  input = picture("Power", "H1", "V supply 5V")
    + picture("OBC", "H1", "V supply 12V")
    + picture("Camera", "H 1")
    + picture("Radio", "H 1", "V load 12V")
  stdout = """
    Connector H1
    Pin  Power        OBC
    ! 1  V supply 5V  V supply 12V
      2  GND          GND

    H1 pin 1: mismatched voltages: Power (V supply 5V), OBC (V supply 12V)
    H1 pin 1: competing outputs: Power (V supply 5V), OBC (V supply 12V)

    Connector H 1
    Pin  Camera       Radio
    ! 1  SDA io 3.3V  V load 12V
      2  GND          GND

    H 1 pin 1: mismatched voltages: Camera (SDA io 3.3V), Radio (V load 12V)
    H 1 pin 1: unsupplied input: Radio (V load 12V)

    The boards form separate stacks: Power, OBC (on H1); Camera, Radio (on H 1)

    5 problems found.

    """
  with_tool(() => {
    expect run_command("", input: input) == CommandResult { exit_code: 1, stdout }
  })
}

test "a later picture can join two groups, however its names are capitalized" with scenarios {
  input = picture("A", "J1")
    + picture("B", "J1")
    + picture("C", "J3")
    + picture("D", "J3")
    + picture("c", "J2")
    + picture("b", "j2")
  stdout = """
    Connector J1
    Pin  A            B
      1  SDA io 3.3V  SDA io 3.3V
      2  GND          GND

    Connector J3
    Pin  C            D
      1  SDA io 3.3V  SDA io 3.3V
      2  GND          GND

    Connector J2
    Pin  c            b
      1  SDA io 3.3V  SDA io 3.3V
      2  GND          GND

    No problems found.

    """
  with_tool(() => {
    expect run_command("", input: input) == CommandResult { stdout }
  })
}

test "three groups are one problem, and are listed as the files first name them" with scenarios {
  one = picture("Radio", "J1")
    + picture("Power", "H1")
    + picture("Sun", "P1")
    + picture("OBC", "H2")
  two = picture("Gyro", "p1")
    + picture("Camera", "h1")
    + picture("POWER", "h2")
    + picture("Antenna", "J1")
  stdout = """
    Connector J1
    Pin  Radio        Antenna
      1  SDA io 3.3V  SDA io 3.3V
      2  GND          GND

    Connector H1
    Pin  Power        Camera
      1  SDA io 3.3V  SDA io 3.3V
      2  GND          GND

    Connector P1
    Pin  Sun          Gyro
      1  SDA io 3.3V  SDA io 3.3V
      2  GND          GND

    Connector H2
    Pin  OBC          POWER
      1  SDA io 3.3V  SDA io 3.3V
      2  GND          GND

    The boards form separate stacks: Radio, Antenna (on J1); Power, OBC, Camera (on H1, H2); Sun, Gyro (on P1)

    1 problem found.

    """
  with_tool(() => {
    write_file("one.txt", one)
    write_file("two.txt", two)
    expect run_command("one.txt two.txt") == CommandResult { exit_code: 1, stdout }
  })
}

test "a board that's joined to no other makes no group" with scenarios {
  input = picture("Power", "H1", "V supply 5V")
    + picture("OBC", "H1", "V load 5V")
    + picture("Radio", "HI")
  stdout = """
    Connector H1
    Pin  Power        OBC
      1  V supply 5V  V load 5V
      2  GND          GND

    Connector HI
    Pin  Radio
      1  SDA io 3.3V
      2  GND

    HI meets nothing: only Radio has a connector of that name

    1 problem found.

    """
  with_tool(() => {
    expect run_command("", input: input) == CommandResult { exit_code: 1, stdout }
  })
}

test "a group lists a connector that only one of its boards has" with scenarios {
  input = picture("Spare", "X")
    + picture("Power", "H1", "V supply 5V")
    + picture("OBC", "H1", "V load 5V")
    + picture("Camera", "J1")
    + picture("Radio", "J1")
    + picture("OBC", "DEBUG")
  stdout = """
    Connector X
    Pin  Spare
      1  SDA io 3.3V
      2  GND

    X meets nothing: only Spare has a connector of that name

    Connector H1
    Pin  Power        OBC
      1  V supply 5V  V load 5V
      2  GND          GND

    Connector J1
    Pin  Camera       Radio
      1  SDA io 3.3V  SDA io 3.3V
      2  GND          GND

    Connector DEBUG
    Pin  OBC
      1  SDA io 3.3V
      2  GND

    DEBUG meets nothing: only OBC has a connector of that name

    The boards form separate stacks: Power, OBC (on H1, DEBUG); Camera, Radio (on J1)

    3 problems found.

    """
  with_tool(() => {
    expect run_command("", input: input) == CommandResult { exit_code: 1, stdout }
  })
}

test "a connector that only some boards have is fine if they make one group" with scenarios {
  input = picture("Power", "H1", "V supply 5V")
    + picture("OBC", "H1", "V load 5V")
    + picture("Radio", "H1", "V load 5V")
    + picture("Radio", "ANT")
    + from_below("Antenna", "ANT")
  stdout = """
    Connector H1
    Pin  Power        OBC        Radio
      1  V supply 5V  V load 5V  V load 5V
      2  GND          GND        GND

    Connector ANT
    Pin  Radio        Antenna
      1  SDA io 3.3V  SDA io 3.3V
      2  GND          GND

    No problems found.

    """
  with_tool(() => {
    expect run_command("", input: input) == CommandResult { stdout }
  })
}

test "separate stacks get no report if a picture is refused" with scenarios {
  input = picture("Power", "H1", "V supply 5V")
    + picture("OBC", "H1", "V load 5V")
    + picture("Battery", "HI", "V supply 12V")
    + picture("Radio", "HI", "V load 12V").replace("*", "o")
  with_tool(() => {
    expect run_command("", input: input) == refused(
      "stdin:16: can't tell which way Radio's HI faces: "
        + "draw the pin in the marked corner as * in place of o"
    )
  })
}

// Runs the tool on a plan in plan.txt, and pictures on standard input.
fn run_with_plan(plan: Str, input: Str, options: Str = "") -> CommandResult {
  write_file("plan.txt", plan)
  run_command("--plan plan.txt {options}", input: input)
}

// Runs the tool on pictures in boards.txt.
fn run_on_file(boards: Str, options: Str = "") -> CommandResult {
  write_file("boards.txt", boards)
  run_command("boards.txt {options}")
}

test "a connector that's unplanned, has another size or is missing is one problem" with scenarios {
  plan = "connector: Rf\npins: 2\nconnector: h1\npins: 4\nconnector: Debug port\npins: 2\n"
  input = picture("Power", "H1") + picture("OBC", "H1") + picture("OBC", "J9", "VCC load 5V")
  stdout = """
    Connector H1
    Pin  Power        OBC
      1  SDA io 3.3V  SDA io 3.3V
      2  GND          GND

    H1 has 2 pins, but the plan has 4

    Connector J9
    Pin  OBC
    ! 1  VCC load 5V
      2  GND

    J9 meets nothing: only OBC has a connector of that name
    J9 isn't in the plan
    J9 pin 1: unsupplied input: OBC (VCC load 5V)

    No board has the planned connector Rf
    No board has the planned connector Debug port

    6 problems found.

    """
  with_tool(() => {
    expect run_with_plan(plan, input) == CommandResult { exit_code: 1, stdout }
  })
}

test "a malformed plan is refused, with its file and line" with scenarios {
  input = picture("Power", "H1", "5V supply 5V")
    + "GND o o GND\n"
    + picture("OBC", "H1", "5V load 5V")
    + "GND o o GND\n"
  with_tool(() => {
    expect run_with_plan("connector: H1\npins: 4\n2-4 GND 0V\n# power\n1,3 5V 5V\n", input)
      == refused("plan.txt:5: pin 3 is listed twice")
    expect run_with_plan("connector: H1\npins: 4\n1 5V - 5V\n2-4 GND 0V\n", input)
      == refused("plan.txt:3: expected pins, names and a voltage, as in `29-30,32 GND 0V required`")
    expect run_with_plan("", input) == refused("plan.txt:1: there's no connector in this plan")
  })
}

test "an unreadable plan is refused, and so is a second one" with scenarios {
  with_tool(() => {
    expect run_command("--plan x power radio") == refused("\"x\": no such file or folder")
    write_file("binary", [0xff])
    expect run_command("--plan binary power radio") == refused("binary: this isn't UTF-8 text")

    write_file("plan", "connector: H1\npins: 6\n")
    run = run_command(each("--plan plan --plan plan power radio", "--plan=plan power --plan=x"))
    expect run.exit_code == 2 and run.stdout == "" and run.stderr.contains("--plan was given twice")
  })
}

const agreed_plan = """
  # Agreed by all the teams
  connector: H1
  pins: 8

  1 3V3,VDD 3V3
  2,7-8 GND 0V required
  3\tSDA\t3.3V
  4\tSCL\t3.3V
  """

test "boards that follow the plan are clean, and the table shows the plan" with scenarios {
  boards = """
    board: OBC
    connector: H1
    view: top
    3V3 supply 3V3  * o  GND
        SDA io 3V3  o o  SCL io 3V3
                NC  o o  NC
               GND  o o  GND

    board: Radio
    connector: h1
    view: underside
           gnd  o *  vdd load 3.3V
            NC  o o  Sda io 3V3
      DEBUG nc  o o  NC
    GND ground  o o  GND
    """
  stdout = """
    Connector H1
    Pin  Plan             OBC              Radio
      1  3V3,VDD 3.3V     3V3 supply 3.3V  vdd load 3.3V
      2  GND 0V required  GND              gnd
      3  SDA 3.3V         SDA io 3.3V      Sda io 3.3V
      4  SCL 3.3V         SCL io 3.3V      NC
      5  spare            NC               NC
      6  spare            NC               DEBUG nc
      7  GND 0V required  GND              GND
      8  GND 0V required  GND              GND

    No problems found.

    """
  with_tool(() => {
    expect run_with_plan(agreed_plan, boards) == CommandResult { stdout }
  })
}

test "swapped names, a used spare pin and a missing ground are off plan" with scenarios {
  boards = """
    board: OBC
    connector: H1
    view: top
    3V3 supply 3V3  * o  GND
        SDA io 3V3  o o  SCL io 3V3
                NC  o o  NC
               GND  o o  GND

    board: Radio
    connector: H1
    view: top
     GND   SDA   NC    GND
           io          nc
           3V3
      o     o    o      o
      *     o    o      o
     VDD   SCL  GND    GND
     load  io
     3V3   3V3
    """
  stdout = """
    Connector H1
    Pin  Plan             OBC              Radio
      1  3V3,VDD 3.3V     3V3 supply 3.3V  VDD load 3.3V
      2  GND 0V required  GND              GND
    ! 3  SDA 3.3V         SDA io 3.3V      SCL io 3.3V
    ! 4  SCL 3.3V         SCL io 3.3V      SDA io 3.3V
    ! 5  spare            NC               GND
      6  spare            NC               NC
      7  GND 0V required  GND              GND
    ! 8  GND 0V required  GND              GND nc

    H1 pin 3: off plan (SDA 3.3V): Radio (SCL io 3.3V)
    H1 pin 4: off plan (SCL 3.3V): Radio (SDA io 3.3V)
    H1 pin 5: off plan (spare): Radio (GND)
    H1 pin 8: off plan (GND 0V required): Radio (GND nc)

    4 problems found.

    """
  with_tool(() => {
    expect run_with_plan(agreed_plan, boards) == CommandResult { exit_code: 1, stdout }
  })
}

test "off plan comes after a contact's other problems, and lists only those boards" with scenarios {
  plan = """
    connector: H1
    pins: 6
    5 TX,RX 3V3
    1 VBAT 7.40V REQUIRED
    2 VEE -12V
    3 5V 5V
    6 GND 0V
    """
  boards = """
    board: Power
    connector: H1
    view: top
    VBAT supply 7.4V  * o  VEE supply 12V
        5V supply 5V  o o  NC
          TX out 3V3  o o  GND

    board: Payload
    connector: H1
    view: top
               NC  * o  VEE load 12V
    5V supply 3V3  o o  EN in 3V3
       TX out 3V3  o o  GND
    """
  stdout = """
    Connector H1
    Pin  Plan                Power             Payload
    ! 1  VBAT 7.4V required  VBAT supply 7.4V  NC
    ! 2  VEE -12V            VEE supply 12V    VEE load 12V
    ! 3  5V 5V               5V supply 5V      5V supply 3.3V
    ! 4  spare               NC                EN in 3.3V
    ! 5  TX,RX 3.3V          TX out 3.3V       TX out 3.3V
      6  GND 0V              GND               GND

    H1 pin 1: off plan (VBAT 7.4V required): Payload (NC)
    H1 pin 2: off plan (VEE -12V): Power (VEE supply 12V), Payload (VEE load 12V)
    H1 pin 3: mismatched voltages: Power (5V supply 5V), Payload (5V supply 3.3V)
    H1 pin 3: competing outputs: Power (5V supply 5V), Payload (5V supply 3.3V)
    H1 pin 3: off plan (5V 5V): Payload (5V supply 3.3V)
    H1 pin 4: unsupplied input: Payload (EN in 3.3V)
    H1 pin 4: off plan (spare): Payload (EN in 3.3V)
    H1 pin 5: competing outputs: Power (TX out 3.3V), Payload (TX out 3.3V)

    8 problems found.

    """
  with_tool(() => {
    write_file("plan.txt", plan)
    expect run_on_file(boards, "--plan plan.txt") == CommandResult { exit_code: 1, stdout }
  })
}

test "a board that only matches the plan backward gets a hint, which isn't counted" with scenarios {
  plan = """
    connector: H1
    pins: 6
    1 SDA 3V3
    2 SCL 3V3
    3-4 GND 0V required
    5 CANH 3V3
    6 CANL 3V3
    """
  boards = """
    board: OBC
    connector: H1
    view: top
     SDA io 3V3  * o  SCL io 3V3
            GND  o o  GND
    CANH io 3V3  o o  CANL io 3V3

    board: Camera
    connector: H1
    view: underside
    SCL io 3V3  o o  SDA io 3V3
           GND  o o  GND
            NC  * o  NC

    board: ADCS
    connector: H1
    view: top
            NC  * o  NC
           GND  o o  GND
    SDA io 3V3  o o  SCL io 3V3
    """
  stdout = """
    Connector H1
    Pin  Plan             OBC           Camera       ADCS
      1  SDA 3.3V         SDA io 3.3V   NC           NC
      2  SCL 3.3V         SCL io 3.3V   NC           NC
      3  GND 0V required  GND           GND          GND
      4  GND 0V required  GND           GND          GND
    ! 5  CANH 3.3V        CANH io 3.3V  SCL io 3.3V  SDA io 3.3V
    ! 6  CANL 3.3V        CANL io 3.3V  SDA io 3.3V  SCL io 3.3V

    H1 pin 5: off plan (CANH 3.3V): Camera (SCL io 3.3V), ADCS (SDA io 3.3V)
    H1 pin 6: off plan (CANL 3.3V): Camera (SDA io 3.3V), ADCS (SCL io 3.3V)
    H1: Camera matches the plan backward, so check its marker

    2 problems found.

    """
  with_tool(() => {
    expect run_with_plan(plan, boards) == CommandResult { exit_code: 1, stdout }
  })
}

test "a plan finds a name that two boards misspell alike, and compares no other size"
    with scenarios {
  plan = """
    connector: H1
    pins: 2
    1 5V 5V
    2 GND 0V

    connector: H2
    pins: 4
    1 SDA 3V3
    2 GND 0V
    """
  boards = picture("Power", "H1", "5V supply 5V")
    + picture("OBC", "H1", "5V load 5V")
    + picture("OBC", "H2", "SCL io 3V3")
    + picture("Radio", "H2", "SDA io 3V3")
    + picture("Radio", "HI", "12V load 12V")
    + picture("Battery", "HI", "12V supply 12V")
  stdout = """
    Connector H1
    Pin  Plan    Power         OBC
      1  5V 5V   5V supply 5V  5V load 5V
      2  GND 0V  GND           GND

    Connector H2
    Pin  OBC          Radio
      1  SCL io 3.3V  SDA io 3.3V
      2  GND          GND

    H2 has 2 pins, but the plan has 4

    Connector HI
    Pin  Radio         Battery
      1  12V load 12V  12V supply 12V
      2  GND           GND

    HI isn't in the plan

    2 problems found.

    """
  with_tool(() => {
    expect run_with_plan(plan, boards) == CommandResult { exit_code: 1, stdout }
  })
}

test "missing connectors come after separate stacks, in the plan's order and spelling"
    with scenarios {
  plan = """
    connector: Rf
    pins: 2

    connector: h1
    pins: 2
    2 GND 0V

    Connector: Debug port
    Pins: 1000
    1-1000 GND 0V required

    connector: H2
    pins: 2
    """
  boards = picture("Power", "H1", "NC")
    + picture("OBC", "H1", "NC")
    + picture("Battery", "H2", "NC")
    + picture("Radio", "H2", "NC")
    + picture("Radio", "J9", "VCC load 5V")
  stdout = """
    Connector H1
    Pin  Plan    Power  OBC
      1  spare   NC     NC
      2  GND 0V  GND    GND

    Connector H2
    Pin  Plan   Battery  Radio
      1  spare  NC       NC
    ! 2  spare  GND      GND

    H2 pin 2: off plan (spare): Battery (GND), Radio (GND)

    Connector J9
    Pin  Radio
    ! 1  VCC load 5V
      2  GND

    J9 meets nothing: only Radio has a connector of that name
    J9 isn't in the plan
    J9 pin 1: unsupplied input: Radio (VCC load 5V)

    The boards form separate stacks: Power, OBC (on H1); Battery, Radio (on H2, J9)

    No board has the planned connector Rf
    No board has the planned connector Debug port

    7 problems found.

    """
  with_tool(() => {
    expect run_with_plan(plan, boards) == CommandResult { exit_code: 1, stdout }
  })
}

test "a plan finds the slips that one marker can't reveal" with scenarios {
  short = "view: top\nA io 5V * o B io 5V\nC io 5V o o D io 5V\n"
  long = short + "E io 5V o o F io 5V\n"
  (right, wrong) = each(
    (short, short.replace("top", "underside")),
    (short, short.replace("* o", "o *")),
    (long, long.replace("* o", "o o").replace("o F", "* F")),
    (long, long.replace("top", "underside").replace("* o", "o *")),
  )
  count = if right == long { 6 } else { 4 }
  rows = List.filled_by(count, at => "{at + 1} {"ABCDEF"[at..at + 1]} 5V\n")
  plan = "connector: H1\npins: {count}\n{rows.join("")}"
  boards = "board: OBC\nconnector: H1\n{right}board: Radio\nconnector: H1\n"
  with_tool(() => {
    expect run_command("", input: boards + wrong).exit_code == 0
    expect run_with_plan(plan, boards + right).exit_code == 0
    expect run_with_plan(plan, boards + wrong).stdout.contains("H1 pin 2: off plan (B 5V): Radio")
  })
}

const near_signals = """
  board: OBC
  connector: H1
  view: top
  5V supply 5V  * o  GND
     TX out 3V  o o  RX in 3V
     SDA io 3V  o o  SCL io 3V

  board: Radio
  connector: H1
  view: underside
           GND  o *  VCC load 5V
  TXD out 3.3V  o o  RXD in 3V3
   SCL io 3.3V  o o  SDA io 3.3V
  """

test "signals that are within the tolerance are clean, and are shown as declared" with scenarios {
  stdout = """
    Connector H1
    Pin  OBC           Radio
      1  5V supply 5V  VCC load 5V
      2  GND           GND
      3  TX out 3V     RXD in 3.3V
      4  RX in 3V      TXD out 3.3V
      5  SDA io 3V     SDA io 3.3V
      6  SCL io 3V     SCL io 3.3V

    No problems found.

    """
  with_tool(() => {
    expect run_command(
      "--tolerance{each(" 0.3V", "=0v30", " +0.300000V", " 1V")}",
      input: near_signals,
    ) == CommandResult { stdout }
  })
}

test "near signals are mismatched with no tolerance, or too small a one" with scenarios {
  stdout = """
    Connector H1
    Pin  OBC           Radio
      1  5V supply 5V  VCC load 5V
      2  GND           GND
    ! 3  TX out 3V     RXD in 3.3V
    ! 4  RX in 3V      TXD out 3.3V
    ! 5  SDA io 3V     SDA io 3.3V
    ! 6  SCL io 3V     SCL io 3.3V

    H1 pin 3: mismatched voltages: OBC (TX out 3V), Radio (RXD in 3.3V)
    H1 pin 4: mismatched voltages: OBC (RX in 3V), Radio (TXD out 3.3V)
    H1 pin 5: mismatched voltages: OBC (SDA io 3V), Radio (SDA io 3.3V)
    H1 pin 6: mismatched voltages: OBC (SCL io 3V), Radio (SCL io 3.3V)

    4 problems found.

    """
  with_tool(() => {
    expect run_command(
      each("", "--tolerance 0V", "--tolerance -0V", "--tolerance 0.299999V"),
      input: near_signals,
    ) == CommandResult { exit_code: 1, stdout }
  })
}

test "a tolerance that isn't a voltage from 0V to 1V is refused, before any file" with scenarios {
  value = each("1.000001V", "5%", "-0.000001V", "0.3", "300mV", "0.0000001V", "1e-1V", "V", "")
  with_tool(() => {
    expect run_command("--tolerance={value} {each("", "missing")}", input: near_signals)
      == refused("--tolerance has to be a voltage from 0V to 1V, such as 0.3V")
  })
}

test "a second tolerance is refused, and so is one with no value" with scenarios {
  (arguments, message) = each(
    ("--tolerance 0V --tolerance 0V power radio", "--tolerance was given twice"),
    ("--tolerance=0.3V power radio --tolerance=1V", "--tolerance was given twice"),
    ("power radio --tolerance", "--tolerance needs a value"),
  )
  with_tool(() => {
    run = run_command(arguments)
    expect run.exit_code == 2 and run.stdout == "" and run.stderr.contains(message)
  })
}

test "a tolerance doesn't hide two supply voltages on one contact" with scenarios {
  input = picture("Power", "H1", "V supply 3.3V") + picture("OBC", "H1", "V load 3V")
  (plan, rest) = each(
    ("", "\n1 problem"),
    ("--plan plan.txt", "H1 pin 1: off plan (V 3.3V): OBC (V load 3V)\n\n2 problems"),
  )
  with_tool(() => {
    write_file("plan.txt", "connector: H1\npins: 2\n1 V 3V3\n2 GND 0V\n")
    run = run_command("--tolerance 0.3V {plan}", input: input)
    expect run.exit_code == 1
    expect run.stdout.ends_with(
      "\nH1 pin 1: mismatched voltages: Power (V supply 3.3V), OBC (V load 3V)\n{rest} found.\n"
    )
  })
}

test "any two voltages that are further apart than the tolerance are reported" with scenarios {
  input = """
    board: Power
    connector: H1
    view: top
       5V supply 5V  * o  GND
        SDA io 3.3V  o o  SCL io 3.3V
    3V3 supply 3.3V  o o  OK out 3.3V

    board: OBC
    connector: H1
    view: top
      VDD load 3.3V  * o  GND
          SDA io 3V  o o  SCL io 3V
           EN in 3V  o o  OK in 2.999999V

    board: Radio
    connector: H1
    view: underside
             GND  o *  NC
    SCL io 3.15V  o o  SDA io 3.6V
              NC  o o  NC
    """
  stdout = """
    Connector H1
    Pin  Power            OBC              Radio
    ! 1  5V supply 5V     VDD load 3.3V    NC
      2  GND              GND              GND
    ! 3  SDA io 3.3V      SDA io 3V        SDA io 3.6V
      4  SCL io 3.3V      SCL io 3V        SCL io 3.15V
      5  3V3 supply 3.3V  EN in 3V         NC
    ! 6  OK out 3.3V      OK in 2.999999V  NC

    H1 pin 1: mismatched voltages: Power (5V supply 5V), OBC (VDD load 3.3V)
    H1 pin 3: mismatched voltages: Power (SDA io 3.3V), OBC (SDA io 3V), Radio (SDA io 3.6V)
    H1 pin 6: mismatched voltages: Power (OK out 3.3V), OBC (OK in 2.999999V)

    3 problems found.

    """
  with_tool(() => {
    expect run_command("--tolerance 0V3", input: input) == CommandResult { exit_code: 1, stdout }
  })
}

test "a tolerance doesn't hide 0V, a sign, competing outputs or an unsupplied input"
    with scenarios {
  input = """
    board: OBC
    connector: H1
    view: top
              GND  * o  TX out -12V
    BIAS out -12V  o o  CLK out 3V
        IRQ in 3V  o o  SENSE out 0V

    board: Payload
    connector: H1
    view: top
      REF io 0.2V  * o  RX in -11V
      BIAS in 12V  o o  CLK out 3.3V
      IRQ in 3.3V  o o  SENSE in 0.1V
    """
  stdout = """
    Connector H1
    Pin  OBC            Payload
    ! 1  GND            REF io 0.2V
      2  TX out -12V    RX in -11V
    ! 3  BIAS out -12V  BIAS in 12V
    ! 4  CLK out 3V     CLK out 3.3V
    ! 5  IRQ in 3V      IRQ in 3.3V
    ! 6  SENSE out 0V   SENSE in 0.1V

    H1 pin 1: mismatched voltages: OBC (GND), Payload (REF io 0.2V)
    H1 pin 3: mismatched voltages: OBC (BIAS out -12V), Payload (BIAS in 12V)
    H1 pin 4: competing outputs: OBC (CLK out 3V), Payload (CLK out 3.3V)
    H1 pin 5: unsupplied input: OBC (IRQ in 3V), Payload (IRQ in 3.3V)
    H1 pin 6: mismatched voltages: OBC (SENSE out 0V), Payload (SENSE in 0.1V)

    5 problems found.

    """
  with_tool(() => {
    expect run_command("--tolerance 1V", input: input) == CommandResult { exit_code: 1, stdout }
  })
}

test "a pin has to be near its row of the plan, and near the other pins too" with scenarios {
  plan = """
    connector: H1
    pins: 6
    1 5V 5V
    2 GND 0V required
    3 SDA 3V3
    4 SCL 3V3
    5 IRQ 3V3
    6 SYNC 3V3
    """
  input = """
    board: OBC
    connector: H1
    view: top
    5V supply 5V  * o  GND
       SDA io 3V  o o  SCL io 3V
       IRQ in 3V  o o  SYNC out 3V

    board: Radio
    connector: H1
    view: underside
             GND  o *  5V load 5V
     SCL io 3.6V  o o  SDA io 3.3V
     CLK in 3.3V  o o  IRQ out 2.9V
    """
  stdout = """
    Connector H1
    Pin  Plan             OBC           Radio
      1  5V 5V            5V supply 5V  5V load 5V
      2  GND 0V required  GND           GND
      3  SDA 3.3V         SDA io 3V     SDA io 3.3V
    ! 4  SCL 3.3V         SCL io 3V     SCL io 3.6V
    ! 5  IRQ 3.3V         IRQ in 3V     IRQ out 2.9V
    ! 6  SYNC 3.3V        SYNC out 3V   CLK in 3.3V

    H1 pin 4: mismatched voltages: OBC (SCL io 3V), Radio (SCL io 3.6V)
    H1 pin 5: off plan (IRQ 3.3V): Radio (IRQ out 2.9V)
    H1 pin 6: off plan (SYNC 3.3V): Radio (CLK in 3.3V)

    3 problems found.

    """
  with_tool(() => {
    expect run_with_plan(plan, input, "--tolerance 0.3V") == CommandResult { exit_code: 1, stdout }
  })
}

test "a board that matches the plan backward within the tolerance gets the hint" with scenarios {
  plan = """
    connector: H1
    pins: 4
    1 SDA 3V3
    4 SCL 3V3
    """
  input = """
    board: OBC
    connector: H1
    view: top
    SDA io 3.3V  * o  NC
             NC  o o  SCL io 3.3V

    board: Camera
    connector: H1
    view: top
    SCL io 3V  * o  NC
           NC  o o  SDA io 3V
    """
  stdout = """
    Connector H1
    Pin  Plan      OBC          Camera
    ! 1  SDA 3.3V  SDA io 3.3V  SCL io 3V
      2  spare     NC           NC
      3  spare     NC           NC
    ! 4  SCL 3.3V  SCL io 3.3V  SDA io 3V

    H1 pin 1: off plan (SDA 3.3V): Camera (SCL io 3V)
    H1 pin 4: off plan (SCL 3.3V): Camera (SDA io 3V)
    H1: Camera matches the plan backward, so check its marker

    2 problems found.

    """
  with_tool(() => {
    expect run_with_plan(plan, input, "--tolerance 0.3V") == CommandResult { exit_code: 1, stdout }
  })
}

test "a gap in a connector is closed up, and only a plan's count shows it" with scenarios {
  plan = """
    connector: H1
    pins: 10
    1,7 GND 0V
    5 VBAT 12V
    """
  input = """
    board: Power
    connector: H1
    view: top
    GND         VBAT    GND   NC
                supply
                12V
    *           o       o     o
    o           o       o     o
    NC          NC      NC    NC

    board: Radio
    connector: H1
    view: top
    GND   VBAT  GND           NC
          load
          12V
    *     o     o             o
    o     o     o             o
    NC    NC    NC            NC
    """
  stdout = """
    Connector H1
    Pin  Power            Radio
      1  GND              GND
      2  NC               NC
      3  VBAT supply 12V  VBAT load 12V
      4  NC               NC
      5  GND              GND
      6  NC               NC
      7  NC               NC
      8  NC               NC

    H1 has 8 pins, but the plan has 10

    1 problem found.

    """
  with_tool(() => {
    expect run_with_plan(plan, input) == CommandResult { exit_code: 1, stdout }

    unplanned = run_command("", input: input)
    expect unplanned.exit_code == 0 and unplanned.stdout.ends_with("No problems found.\n")
  })
}

test "a short that a gap would hide is found if the missing pins are drawn as NC" with scenarios {
  input = """
    board: Power
    connector: H1
    view: top
    GND   NC    VBAT    GND   NC
                supply
                12V
    *     o     o       o     o
    o     o     o       o     o
    NC    NC    NC      NC    NC

    board: Radio
    connector: H1
    view: top
    GND   VBAT  GND     NC    NC
          load
          12V
    *     o     o       o     o
    o     o     o       o     o
    NC    NC    NC      NC    NC
    """
  with_tool(() => {
    run = run_command("", input: input)
    expect run.exit_code == 1
    expect run.stdout.lines()
      .has("H1 pin 5: mismatched voltages: Power (VBAT supply 12V), Radio (GND)")
  })
}

test "a tolerance doesn't put a wrong power rail on plan" with scenarios {
  plan = """
    connector: H1
    pins: 4
    1 VCC 3.3V
    2 GND 0V required
    3 TX 3.3V
    4 VIO 3.3V
    """
  input = """
    board: Power
    connector: H1
    view: top
    VCC supply 3.6V * o GND
    TX out 3V o o VIO supply 3V3

    board: Radio
    connector: H1
    view: top
    VCC load 3.6V * o GND
    TX in 3.3V o o VIO load 3V

    board: OBC
    connector: H1
    view: top
    VCC in 3.6V * o GND
    NC o o VIO in 3V
    """
  stdout = """
    Connector H1
    Pin  Plan             Power            Radio          OBC
    ! 1  VCC 3.3V         VCC supply 3.6V  VCC load 3.6V  VCC in 3.6V
      2  GND 0V required  GND              GND            GND
      3  TX 3.3V          TX out 3V        TX in 3.3V     NC
    ! 4  VIO 3.3V         VIO supply 3.3V  VIO load 3V    VIO in 3V

    H1 pin 1: off plan (VCC 3.3V): Power (VCC supply 3.6V), Radio (VCC load 3.6V)
    H1 pin 4: mismatched voltages: Power (VIO supply 3.3V), Radio (VIO load 3V), OBC (VIO in 3V)
    H1 pin 4: off plan (VIO 3.3V): Radio (VIO load 3V)

    3 problems found.

    """
  with_tool(() => {
    expect run_with_plan(plan, input, "--tolerance 0.3V") == CommandResult { exit_code: 1, stdout }
  })
}

test "a tolerance doesn't let a wrong rail match the plan backward" with scenarios {
  plan = """
    connector: H1
    pins: 6
    1 VCC 3.3V
    2 TX 3.3V
    6 GND 0V
    """
  input = """
    board: Power
    connector: H1
    view: top
    VCC supply 3.3V * o TX out 3V
    NC o o NC
    NC o o GND

    board: Radio
    connector: H1
    view: top
    GND * o NC
    NC o o NC
    TX in 3V o o VCC load 3V

    board: OBC
    connector: H1
    view: top
    GND * o NC
    NC o o NC
    TX in 3V o o VCC load 3.3V
    """
  stdout = """
    Connector H1
    Pin  Plan      Power            Radio        OBC
    ! 1  VCC 3.3V  VCC supply 3.3V  GND          GND
      2  TX 3.3V   TX out 3V        NC           NC
      3  spare     NC               NC           NC
      4  spare     NC               NC           NC
    ! 5  spare     NC               TX in 3V     TX in 3V
    ! 6  GND 0V    GND              VCC load 3V  VCC load 3.3V

    H1 pin 1: mismatched voltages: Power (VCC supply 3.3V), Radio (GND), OBC (GND)
    H1 pin 1: off plan (VCC 3.3V): Radio (GND), OBC (GND)
    H1 pin 5: unsupplied input: Radio (TX in 3V), OBC (TX in 3V)
    H1 pin 5: off plan (spare): Radio (TX in 3V), OBC (TX in 3V)
    H1 pin 6: mismatched voltages: Power (GND), Radio (VCC load 3V), OBC (VCC load 3.3V)
    H1 pin 6: unsupplied input: Radio (VCC load 3V), OBC (VCC load 3.3V)
    H1 pin 6: off plan (GND 0V): Radio (VCC load 3V), OBC (VCC load 3.3V)
    H1: OBC matches the plan backward, so check its marker

    7 problems found.

    """
  with_tool(() => {
    expect run_with_plan(plan, input, "--tolerance 0.3V") == CommandResult { exit_code: 1, stdout }
  })
}

test "opposite signs don't match, on a contact or in the plan" with scenarios {
  plan = """
    connector: H1
    pins: 4
    1 SIG 0.5V
    2 GND 0V
    3 BIAS -5V
    4 REF 0.2V
    """
  input = """
    board: Sensor
    connector: H1
    view: top
    SIG out -0.5V * o GND
    BIAS out -5V o o REF out -0.2V

    board: OBC
    connector: H1
    view: top
    SIG in 0.5V * o GND
    BIAS in -4.5V o o REF in -0.2V
    """
  stdout = """
    Connector H1
    Pin  Plan      Sensor         OBC
    ! 1  SIG 0.5V  SIG out -0.5V  SIG in 0.5V
      2  GND 0V    GND            GND
      3  BIAS -5V  BIAS out -5V   BIAS in -4.5V
    ! 4  REF 0.2V  REF out -0.2V  REF in -0.2V

    H1 pin 1: mismatched voltages: Sensor (SIG out -0.5V), OBC (SIG in 0.5V)
    H1 pin 1: off plan (SIG 0.5V): Sensor (SIG out -0.5V)
    H1 pin 4: off plan (REF 0.2V): Sensor (REF out -0.2V), OBC (REF in -0.2V)

    3 problems found.

    """
  with_tool(() => {
    expect run_with_plan(plan, input, "--tolerance 1V") == CommandResult { exit_code: 1, stdout }
  })
}

const leave_a_space = "runs into a line: leave a space between the line and the word"

test "a stroke that touches a name is refused, and isn't called off plan" with scenarios {
  input = """
    board: Power
    connector: H1
    view: top
    GND * o ----VCC supply 5V

    board: Radio
    connector: H1
    view: top
    GND * o VCC load 5V
    """
  with_tool(() => {
    expect run_with_plan("connector: H1\npins: 2\n1 GND 0V\n2 VCC 5V\n", input)
      == refused("stdin:4: `----VCC` {leave_a_space}")
  })
}

test "a sideways word that a stroke touches is refused at its own line, not its pin's"
    with scenarios {
  input = """
    board: Power
    connector: H1
    view: top
    GND * o VCC supply 5V

    board: Radio
    connector: H1
    view: top
     GND
      *
      o
     VCC==+
     load
      5V
    """
  with_tool(() => {
    expect run_on_file(input) == refused("boards.txt:12: `VCC==+` {leave_a_space}")
  })
}

test "short runs stay in names, and strokes that can't be part of one are skipped" with scenarios {
  plan = """
    connector: H1
    pins: 6
    1 GND 0V
    2 VCC 5V
    3 D+ 3.3V
    4 D- 3.3V
    5 V++ 12V
    6 -12V -12V
    """
  input = """
    board: EPS-2
    connector: H1
    view: top
    # ----VCC is the main rail
    GND ---- * o ────VCC supply 5V
    D+ io 3.3V o o D- io 3.3V
    V++ supply 12V o o -12V supply -12V

    board: Radio #2
    connector: H1
    view: underside
    VCC load 5V o * GND
    D- io 3.3V o o D+ io 3.3V
    -12V load -12V o o V++ load 12V
    """
  stdout = """
    Connector H1
    Pin  Plan       EPS-2             Radio #2
      1  GND 0V     GND               GND
      2  VCC 5V     VCC supply 5V     VCC load 5V
      3  D+ 3.3V    D+ io 3.3V        D+ io 3.3V
      4  D- 3.3V    D- io 3.3V        D- io 3.3V
      5  V++ 12V    V++ supply 12V    V++ load 12V
      6  -12V -12V  -12V supply -12V  -12V load -12V

    No problems found.

    """
  with_tool(() => {
    expect run_with_plan(plan, input) == CommandResult { stdout }
  })
}

test "on four pins, pin 2 isn't always on the marker's line of the picture" with scenarios {
  plan = "connector: H1\npins: 4\n1 VCC 5V\n2 SDA 3V3\n3 GND 0V required\n4 SCL 3V3\n"
  boards = """
    board: Power
    connector: H1
    view: top
           GND  o *  VCC supply 5V
    SCL io 3V3  o o  SDA io 3V3

    board: OBC
    connector: H1
    view: top
    VCC load 5V  * o  SDA io 3V3
            GND  o o  SCL io 3V3
    """
  stdout = """
    Connector H1
    Pin  Plan             Power          OBC
      1  VCC 5V           VCC supply 5V  VCC load 5V
      2  SDA 3.3V         SDA io 3.3V    SDA io 3.3V
      3  GND 0V required  GND            GND
      4  SCL 3.3V         SCL io 3.3V    SCL io 3.3V

    No problems found.

    """
  with_tool(() => {
    expect run_with_plan(plan, boards) == CommandResult { stdout }
  })
}

test "an overline is skipped, and only a required ground has to be in common" with scenarios {
  plan = "connector: H1\npins: 6\n1 VCC 5V\n2 RESET 3V3\n4,6 GND 0V\n"
  boards = """
    board: OBC
    connector: H1
    view: top
    VCC supply 5V  * o  RESET out 3.3V
               NC  o o  GND
               NC  o o  NC

    board: Radio
    connector: H1
    view: top
    ─────
    RESET  NC   GND
    in
    3.3V
    o      o    o
    *      o    o
    VCC    NC   NC
    load
    5V
    """
  stdout = """
    Connector H1
    Pin  Plan        OBC             Radio
      1  VCC 5V      VCC supply 5V   VCC load 5V
      2  RESET 3.3V  RESET out 3.3V  RESET in 3.3V
      3  spare       NC              NC
      4  GND 0V      GND             NC
      5  spare       NC              NC
      6  GND 0V      NC              GND

    No problems found.

    """
  with_tool(() => {
    expect run_with_plan(plan, boards) == CommandResult { stdout }
    expect run_with_plan(plan.replace("GND 0V", "GND 0V required"), boards).exit_code == 1
  })
}

test "a boxed sideways picture is read from a file that has CR LF and any case" with scenarios {
  upright = """
    board: Power
    connector: H1
    view: top
    VBAT supply 7V4  * o  GND
        EN out 3.3V  o o  IRQ out 3.3V
    VEE supply -12V  o o  AGND ground
    """
  sideways = """
    \u{feff}# Seen from below
    View: Bottom
    connector:h1
    BOARD :  UHF  radio
     VIN    LNA    VEE
     LOAD   load   load
     7.4v   3.3V   -12V
      │      │      │
    ┌─┴──────┴──────┴─┐
    │ *      o      o │
    │ o      o      o │
    └─┬──────┬──────┬─┘
     ADDR   IRQ    GND
     in     io
     3.3V   3V3

    """
  stdout = """
    Connector H1
    Pin  Power             UHF radio
      1  VBAT supply 7.4V  VIN load 7.4V
    ! 2  GND               ADDR in 3.3V
    ! 3  EN out 3.3V       LNA load 3.3V
    ! 4  IRQ out 3.3V      IRQ io 3.3V
      5  VEE supply -12V   VEE load -12V
      6  AGND ground       GND

    H1 pin 2: mismatched voltages: Power (GND), UHF radio (ADDR in 3.3V)
    H1 pin 2: unsupplied input: UHF radio (ADDR in 3.3V)
    H1 pin 3: unsupplied input: UHF radio (LNA load 3.3V)
    H1 pin 4: competing outputs: Power (IRQ out 3.3V), UHF radio (IRQ io 3.3V)

    4 problems found.

    """
  with_tool(() => {
    write_file("power.txt", upright)
    write_file("radio.txt", sideways.replace("\n", "\r\n"))
    expect run_command("power.txt radio.txt") == CommandResult { exit_code: 1, stdout }
  })
}

test "names match between pictures and the plan, however they're typed" with scenarios {
  plan = "connector: câble\u{200b} 1\npins: 2\n1 V\u{200b}CC 5V\n2 GND 0V\n"
  boards = picture("電源", "Câble 1", "VCC supply 5V")
    + picture("O\u{200b}BC", "CA\u{302}BLE  1\u{200b}", "vcc load 5V")
  stdout = """
    Connector Câble 1
    Pin  Plan    電源           OBC
      1  V\u{200b}CC 5V  VCC supply 5V  vcc load 5V
      2  GND 0V  GND            GND

    No problems found.

    """
  with_tool(() => {
    expect run_with_plan(plan, boards) == CommandResult { stdout }
  })
}

test "a mirror image is refused, with the file and line of both pictures" with scenarios {
  boards = """
    board: Power
    connector: H1
    view: top
    VCC supply 5V * o GND
    NC o o NC
    NC o o NC

    board: Radio
    connector: H1
    view: underside
    VCC load 5V * o GND
    NC o o NC
    NC o o NC
    """
  with_tool(() => {
    expect run_on_file(boards) == refused(
      "boards.txt:8: Radio's H1 is the mirror image of Power's H1 (boards.txt:1), so their marked "
        + "corners can't line up: a view or a marker is wrong, or a footprint is mirrored"
    )
  })
}

test "a picture of another size is refused, with the file and line of both" with scenarios {
  short = picture("Power", "H1", "VCC supply 5V") + "NC o o NC\n".repeat(2)
  long = "# rev B\n" + picture("Radio", "H1", "VCC load 5V") + "NC o o NC\n".repeat(3)
  with_tool(() => {
    write_file("power.txt", short)
    write_file("radio.txt", long)
    expect run_command("power.txt radio.txt")
      == refused("radio.txt:2: Radio's H1 has 8 pins, but Power's H1 (power.txt:1) has 6")
  })
}

test "a stroke that could be a voltage's sign is refused, with its file and line" with scenarios {
  boards = picture("Power", "H1", "VEE supply 12V") + picture("Radio", "H1", "VEE load -- 12V")
  with_tool(() => {
    expect run_on_file(boards) == refused(
      "boards.txt:9: can't read `VEE load 12V`, the label of the left pin: "
        + "the line before the voltage could be a sign: remove it, or write the sign as in -12V"
    )
  })
}

test "a plan's refusal comes before a picture's, whichever is named first" with scenarios {
  with_tool(() => {
    write_file("plan.txt", "# Agreed\nconnector: H1 # main header\npins: 2\n")
    expect run_on_file(picture("Power", "H1", "VCC supply 5V").replace("*", "o"), "--plan plan.txt")
      == refused("plan.txt:2: a connector's name can't have a comment or an outline beside it")
  })
}
