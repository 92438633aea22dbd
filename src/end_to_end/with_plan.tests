// The command with --plan: pins, then whole connectors, then plans that are refused.
import server/scenarios { CommandResult, run_command, write_file }
import ../main { picture, refused, run_on_file, run_with_plan, with_tool }

const agreed_plan = """
  # Agreed by all the teams
  connector: H1
  pins: 8

  1 3V3,VDD 3V3
  2,7-8 GND 0V required
  3\tSDA\t3.3V
  4\tSCL\t3.3V
  """

test "boards that follow the plan are clean, and the table shows the plan" with scenarios {
  boards = """
    board: OBC
    connector: H1
    view: top
    3V3 supply 3V3  * o  GND
        SDA io 3V3  o o  SCL io 3V3
                NC  o o  NC
               GND  o o  GND

    board: Radio
    connector: h1
    view: underside
           gnd  o *  vdd load 3.3V
            NC  o o  Sda io 3V3
      DEBUG nc  o o  NC
    GND ground  o o  GND
    """
  stdout = """
    Connector H1
    Pin  Plan             OBC              Radio
      1  3V3,VDD 3.3V     3V3 supply 3.3V  vdd load 3.3V
      2  GND 0V required  GND              gnd
      3  SDA 3.3V         SDA io 3.3V      Sda io 3.3V
      4  SCL 3.3V         SCL io 3.3V      NC
      5  spare            NC               NC
      6  spare            NC               DEBUG nc
      7  GND 0V required  GND              GND
      8  GND 0V required  GND              GND

    No problems found.

    """
  with_tool(() => {
    expect run_with_plan(agreed_plan, boards) == CommandResult { stdout }
  })
}

test "swapped names, a used spare pin and a missing ground are off plan" with scenarios {
  boards = """
    board: OBC
    connector: H1
    view: top
    3V3 supply 3V3  * o  GND
        SDA io 3V3  o o  SCL io 3V3
                NC  o o  NC
               GND  o o  GND

    board: Radio
    connector: H1
    view: top
     GND   SDA   NC    GND
           io          nc
           3V3
      o     o    o      o
      *     o    o      o
     VDD   SCL  GND    GND
     load  io
     3V3   3V3
    """
  stdout = """
    Connector H1
    Pin  Plan             OBC              Radio
      1  3V3,VDD 3.3V     3V3 supply 3.3V  VDD load 3.3V
      2  GND 0V required  GND              GND
    ! 3  SDA 3.3V         SDA io 3.3V      SCL io 3.3V
    ! 4  SCL 3.3V         SCL io 3.3V      SDA io 3.3V
    ! 5  spare            NC               GND
      6  spare            NC               NC
      7  GND 0V required  GND              GND
    ! 8  GND 0V required  GND              GND nc

    H1 pin 3: off plan (SDA 3.3V): Radio (SCL io 3.3V)
    H1 pin 4: off plan (SCL 3.3V): Radio (SDA io 3.3V)
    H1 pin 5: off plan (spare): Radio (GND)
    H1 pin 8: off plan (GND 0V required): Radio (GND nc)

    4 problems found.

    """
  with_tool(() => {
    expect run_with_plan(agreed_plan, boards) == CommandResult { exit_code: 1, stdout }
  })
}

test "off plan comes after a contact's other problems, and lists only those boards" with scenarios {
  plan = """
    connector: H1
    pins: 6
    5 TX,RX 3V3
    1 VBAT 7.40V REQUIRED
    2 VEE -12V
    3 5V 5V
    6 GND 0V
    """
  boards = """
    board: Power
    connector: H1
    view: top
    VBAT supply 7.4V  * o  VEE supply 12V
        5V supply 5V  o o  NC
          TX out 3V3  o o  GND

    board: Payload
    connector: H1
    view: top
               NC  * o  VEE load 12V
    5V supply 3V3  o o  EN in 3V3
       TX out 3V3  o o  GND
    """
  stdout = """
    Connector H1
    Pin  Plan                Power             Payload
    ! 1  VBAT 7.4V required  VBAT supply 7.4V  NC
    ! 2  VEE -12V            VEE supply 12V    VEE load 12V
    ! 3  5V 5V               5V supply 5V      5V supply 3.3V
    ! 4  spare               NC                EN in 3.3V
    ! 5  TX,RX 3.3V          TX out 3.3V       TX out 3.3V
      6  GND 0V              GND               GND

    H1 pin 1: off plan (VBAT 7.4V required): Payload (NC)
    H1 pin 2: off plan (VEE -12V): Power (VEE supply 12V), Payload (VEE load 12V)
    H1 pin 3: mismatched voltages: Power (5V supply 5V), Payload (5V supply 3.3V)
    H1 pin 3: competing outputs: Power (5V supply 5V), Payload (5V supply 3.3V)
    H1 pin 3: off plan (5V 5V): Payload (5V supply 3.3V)
    H1 pin 4: unsupplied input: Payload (EN in 3.3V)
    H1 pin 4: off plan (spare): Payload (EN in 3.3V)
    H1 pin 5: competing outputs: Power (TX out 3.3V), Payload (TX out 3.3V)

    8 problems found.

    """
  with_tool(() => {
    write_file("plan.txt", plan)
    expect run_on_file(boards, "--plan plan.txt") == CommandResult { exit_code: 1, stdout }
  })
}

test "a board that only matches the plan backward gets a hint, which isn't counted" with scenarios {
  plan = """
    connector: H1
    pins: 6
    1 SDA 3V3
    2 SCL 3V3
    3-4 GND 0V required
    5 CANH 3V3
    6 CANL 3V3
    """
  boards = """
    board: OBC
    connector: H1
    view: top
     SDA io 3V3  * o  SCL io 3V3
            GND  o o  GND
    CANH io 3V3  o o  CANL io 3V3

    board: Camera
    connector: H1
    view: underside
    SCL io 3V3  o o  SDA io 3V3
           GND  o o  GND
            NC  * o  NC

    board: ADCS
    connector: H1
    view: top
            NC  * o  NC
           GND  o o  GND
    SDA io 3V3  o o  SCL io 3V3
    """
  stdout = """
    Connector H1
    Pin  Plan             OBC           Camera       ADCS
      1  SDA 3.3V         SDA io 3.3V   NC           NC
      2  SCL 3.3V         SCL io 3.3V   NC           NC
      3  GND 0V required  GND           GND          GND
      4  GND 0V required  GND           GND          GND
    ! 5  CANH 3.3V        CANH io 3.3V  SCL io 3.3V  SDA io 3.3V
    ! 6  CANL 3.3V        CANL io 3.3V  SDA io 3.3V  SCL io 3.3V

    H1 pin 5: off plan (CANH 3.3V): Camera (SCL io 3.3V), ADCS (SDA io 3.3V)
    H1 pin 6: off plan (CANL 3.3V): Camera (SDA io 3.3V), ADCS (SCL io 3.3V)
    H1: Camera matches the plan backward, so check its marker

    2 problems found.

    """
  with_tool(() => {
    expect run_with_plan(plan, boards) == CommandResult { exit_code: 1, stdout }
  })
}

test "a plan finds the slips that one marker can't reveal" with scenarios {
  short = "view: top\nA io 5V * o B io 5V\nC io 5V o o D io 5V\n"
  long = short + "E io 5V o o F io 5V\n"
  (right, wrong) = each(
    (short, short.replace("top", "underside")),
    (short, short.replace("* o", "o *")),
    (long, long.replace("* o", "o o").replace("o F", "* F")),
    (long, long.replace("top", "underside").replace("* o", "o *")),
  )
  count = if right == long { 6 } else { 4 }
  rows = List.filled_by(count, at => "{at + 1} {"ABCDEF"[at..at + 1]} 5V\n")
  plan = "connector: H1\npins: {count}\n{rows.join("")}"
  boards = "board: OBC\nconnector: H1\n{right}board: Radio\nconnector: H1\n"
  with_tool(() => {
    expect run_command("", input: boards + wrong).exit_code == 0
    expect run_with_plan(plan, boards + right).exit_code == 0
    expect run_with_plan(plan, boards + wrong).stdout.contains("H1 pin 2: off plan (B 5V): Radio")
  })
}

test "a connector that's unplanned, has another size or is missing is one problem" with scenarios {
  plan = "connector: Rf\npins: 2\nconnector: h1\npins: 4\nconnector: Debug port\npins: 2\n"
  input = picture("Power", "H1") + picture("OBC", "H1") + picture("OBC", "J9", "VCC load 5V")
  stdout = """
    Connector H1
    Pin  Power        OBC
      1  SDA io 3.3V  SDA io 3.3V
      2  GND          GND

    H1 has 2 pins, but the plan has 4

    Connector J9
    Pin  OBC
    ! 1  VCC load 5V
      2  GND

    J9 meets nothing: only OBC has a connector of that name
    J9 isn't in the plan
    J9 pin 1: unsupplied input: OBC (VCC load 5V)

    No board has the planned connector Rf
    No board has the planned connector Debug port

    6 problems found.

    """
  with_tool(() => {
    expect run_with_plan(plan, input) == CommandResult { exit_code: 1, stdout }
  })
}

test "a plan finds a name that two boards misspell alike, and compares no other size"
    with scenarios {
  plan = """
    connector: H1
    pins: 2
    1 5V 5V
    2 GND 0V

    connector: H2
    pins: 4
    1 SDA 3V3
    2 GND 0V
    """
  boards = picture("Power", "H1", "5V supply 5V")
    + picture("OBC", "H1", "5V load 5V")
    + picture("OBC", "H2", "SCL io 3V3")
    + picture("Radio", "H2", "SDA io 3V3")
    + picture("Radio", "HI", "12V load 12V")
    + picture("Battery", "HI", "12V supply 12V")
  stdout = """
    Connector H1
    Pin  Plan    Power         OBC
      1  5V 5V   5V supply 5V  5V load 5V
      2  GND 0V  GND           GND

    Connector H2
    Pin  OBC          Radio
      1  SCL io 3.3V  SDA io 3.3V
      2  GND          GND

    H2 has 2 pins, but the plan has 4

    Connector HI
    Pin  Radio         Battery
      1  12V load 12V  12V supply 12V
      2  GND           GND

    HI isn't in the plan

    2 problems found.

    """
  with_tool(() => {
    expect run_with_plan(plan, boards) == CommandResult { exit_code: 1, stdout }
  })
}

test "missing connectors come after separate stacks, in the plan's order and spelling"
    with scenarios {
  plan = """
    connector: Rf
    pins: 2

    connector: h1
    pins: 2
    2 GND 0V

    Connector: Debug port
    Pins: 1000
    1-1000 GND 0V required

    connector: H2
    pins: 2
    """
  boards = picture("Power", "H1", "NC")
    + picture("OBC", "H1", "NC")
    + picture("Battery", "H2", "NC")
    + picture("Radio", "H2", "NC")
    + picture("Radio", "J9", "VCC load 5V")
  stdout = """
    Connector H1
    Pin  Plan    Power  OBC
      1  spare   NC     NC
      2  GND 0V  GND    GND

    Connector H2
    Pin  Plan   Battery  Radio
      1  spare  NC       NC
    ! 2  spare  GND      GND

    H2 pin 2: off plan (spare): Battery (GND), Radio (GND)

    Connector J9
    Pin  Radio
    ! 1  VCC load 5V
      2  GND

    J9 meets nothing: only Radio has a connector of that name
    J9 isn't in the plan
    J9 pin 1: unsupplied input: Radio (VCC load 5V)

    The boards form separate stacks: Power, OBC (on H1); Battery, Radio (on H2, J9)

    No board has the planned connector Rf
    No board has the planned connector Debug port

    7 problems found.

    """
  with_tool(() => {
    expect run_with_plan(plan, boards) == CommandResult { exit_code: 1, stdout }
  })
}

test "a malformed plan is refused, with its file and line" with scenarios {
  input = picture("Power", "H1", "5V supply 5V")
    + "GND o o GND\n"
    + picture("OBC", "H1", "5V load 5V")
    + "GND o o GND\n"
  with_tool(() => {
    expect run_with_plan("connector: H1\npins: 4\n2-4 GND 0V\n# power\n1,3 5V 5V\n", input)
      == refused("plan.txt:5: pin 3 is listed twice")
    expect run_with_plan("connector: H1\npins: 4\n1 5V - 5V\n2-4 GND 0V\n", input)
      == refused("plan.txt:3: expected pins, names and a voltage, as in `29-30,32 GND 0V required`")
    expect run_with_plan("", input) == refused("plan.txt:1: there's no connector in this plan")
  })
}

test "an unreadable plan is refused, and so is a second one" with scenarios {
  with_tool(() => {
    expect run_command("--plan x power radio") == refused("\"x\": no such file or folder")
    write_file("binary", [0xff])
    expect run_command("--plan binary power radio") == refused("binary: this isn't UTF-8 text")

    write_file("plan", "connector: H1\npins: 6\n")
    run = run_command(each("--plan plan --plan plan power radio", "--plan=plan power --plan=x"))
    expect run.exit_code == 2 and run.stdout == "" and run.stderr.contains("--plan was given twice")
  })
}

test "a plan's refusal comes before a picture's, whichever is named first" with scenarios {
  with_tool(() => {
    write_file("plan.txt", "# Agreed\nconnector: H1 # main header\npins: 2\n")
    expect run_on_file(picture("Power", "H1", "VCC supply 5V").replace("*", "o"), "--plan plan.txt")
      == refused("plan.txt:2: a connector's name can't have a comment or an outline beside it")
  })
}
