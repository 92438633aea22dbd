// The command with --tolerance: on a contact, then with a plan, then values that are refused.
import server/scenarios { CommandResult, run_command, write_file }
import ../main { picture, refused, run_with_plan, with_tool }

const near_signals = """
  board: OBC
  connector: H1
  view: top
  5V supply 5V  * o  GND
     TX out 3V  o o  RX in 3V
     SDA io 3V  o o  SCL io 3V

  board: Radio
  connector: H1
  view: underside
           GND  o *  VCC load 5V
  TXD out 3.3V  o o  RXD in 3V3
   SCL io 3.3V  o o  SDA io 3.3V
  """

test "signals that are within the tolerance are clean, and are shown as declared" with scenarios {
  stdout = """
    Connector H1
    Pin  OBC           Radio
      1  5V supply 5V  VCC load 5V
      2  GND           GND
      3  TX out 3V     RXD in 3.3V
      4  RX in 3V      TXD out 3.3V
      5  SDA io 3V     SDA io 3.3V
      6  SCL io 3V     SCL io 3.3V

    No problems found.

    """
  with_tool(() => {
    expect run_command(
      "--tolerance{each(" 0.3V", "=0v30", " +0.300000V", " 1V")}",
      input: near_signals,
    ) == CommandResult { stdout }
  })
}

test "near signals are mismatched with no tolerance, or too small a one" with scenarios {
  stdout = """
    Connector H1
    Pin  OBC           Radio
      1  5V supply 5V  VCC load 5V
      2  GND           GND
    ! 3  TX out 3V     RXD in 3.3V
    ! 4  RX in 3V      TXD out 3.3V
    ! 5  SDA io 3V     SDA io 3.3V
    ! 6  SCL io 3V     SCL io 3.3V

    H1 pin 3: mismatched voltages: OBC (TX out 3V), Radio (RXD in 3.3V)
    H1 pin 4: mismatched voltages: OBC (RX in 3V), Radio (TXD out 3.3V)
    H1 pin 5: mismatched voltages: OBC (SDA io 3V), Radio (SDA io 3.3V)
    H1 pin 6: mismatched voltages: OBC (SCL io 3V), Radio (SCL io 3.3V)

    4 problems found.

    """
  with_tool(() => {
    expect run_command(
      each("", "--tolerance 0V", "--tolerance -0V", "--tolerance 0.299999V"),
      input: near_signals,
    ) == CommandResult { exit_code: 1, stdout }
  })
}

test "any two voltages that are further apart than the tolerance are reported" with scenarios {
  input = """
    board: Power
    connector: H1
    view: top
       5V supply 5V  * o  GND
        SDA io 3.3V  o o  SCL io 3.3V
    3V3 supply 3.3V  o o  OK out 3.3V

    board: OBC
    connector: H1
    view: top
      VDD load 3.3V  * o  GND
          SDA io 3V  o o  SCL io 3V
           EN in 3V  o o  OK in 2.999999V

    board: Radio
    connector: H1
    view: underside
             GND  o *  NC
    SCL io 3.15V  o o  SDA io 3.6V
              NC  o o  NC
    """
  stdout = """
    Connector H1
    Pin  Power            OBC              Radio
    ! 1  5V supply 5V     VDD load 3.3V    NC
      2  GND              GND              GND
    ! 3  SDA io 3.3V      SDA io 3V        SDA io 3.6V
      4  SCL io 3.3V      SCL io 3V        SCL io 3.15V
      5  3V3 supply 3.3V  EN in 3V         NC
    ! 6  OK out 3.3V      OK in 2.999999V  NC

    H1 pin 1: mismatched voltages: Power (5V supply 5V), OBC (VDD load 3.3V)
    H1 pin 3: mismatched voltages: Power (SDA io 3.3V), OBC (SDA io 3V), Radio (SDA io 3.6V)
    H1 pin 6: mismatched voltages: Power (OK out 3.3V), OBC (OK in 2.999999V)

    3 problems found.

    """
  with_tool(() => {
    expect run_command("--tolerance 0V3", input: input) == CommandResult { exit_code: 1, stdout }
  })
}

test "a tolerance doesn't hide two supply voltages on one contact" with scenarios {
  input = picture("Power", "H1", "V supply 3.3V") + picture("OBC", "H1", "V load 3V")
  (plan, rest) = each(
    ("", "\n1 problem"),
    ("--plan plan.txt", "H1 pin 1: off plan (V 3.3V): OBC (V load 3V)\n\n2 problems"),
  )
  with_tool(() => {
    write_file("plan.txt", "connector: H1\npins: 2\n1 V 3V3\n2 GND 0V\n")
    run = run_command("--tolerance 0.3V {plan}", input: input)
    expect run.exit_code == 1
    expect run.stdout.ends_with(
      "\nH1 pin 1: mismatched voltages: Power (V supply 3.3V), OBC (V load 3V)\n{rest} found.\n"
    )
  })
}

test "a tolerance doesn't hide 0V, a sign, competing outputs or an unsupplied input"
    with scenarios {
  input = """
    board: OBC
    connector: H1
    view: top
              GND  * o  TX out -12V
    BIAS out -12V  o o  CLK out 3V
        IRQ in 3V  o o  SENSE out 0V

    board: Payload
    connector: H1
    view: top
      REF io 0.2V  * o  RX in -11V
      BIAS in 12V  o o  CLK out 3.3V
      IRQ in 3.3V  o o  SENSE in 0.1V
    """
  stdout = """
    Connector H1
    Pin  OBC            Payload
    ! 1  GND            REF io 0.2V
      2  TX out -12V    RX in -11V
    ! 3  BIAS out -12V  BIAS in 12V
    ! 4  CLK out 3V     CLK out 3.3V
    ! 5  IRQ in 3V      IRQ in 3.3V
    ! 6  SENSE out 0V   SENSE in 0.1V

    H1 pin 1: mismatched voltages: OBC (GND), Payload (REF io 0.2V)
    H1 pin 3: mismatched voltages: OBC (BIAS out -12V), Payload (BIAS in 12V)
    H1 pin 4: competing outputs: OBC (CLK out 3V), Payload (CLK out 3.3V)
    H1 pin 5: unsupplied input: OBC (IRQ in 3V), Payload (IRQ in 3.3V)
    H1 pin 6: mismatched voltages: OBC (SENSE out 0V), Payload (SENSE in 0.1V)

    5 problems found.

    """
  with_tool(() => {
    expect run_command("--tolerance 1V", input: input) == CommandResult { exit_code: 1, stdout }
  })
}

test "a pin has to be near its row of the plan, and near the other pins too" with scenarios {
  plan = """
    connector: H1
    pins: 6
    1 5V 5V
    2 GND 0V required
    3 SDA 3V3
    4 SCL 3V3
    5 IRQ 3V3
    6 SYNC 3V3
    """
  input = """
    board: OBC
    connector: H1
    view: top
    5V supply 5V  * o  GND
       SDA io 3V  o o  SCL io 3V
       IRQ in 3V  o o  SYNC out 3V

    board: Radio
    connector: H1
    view: underside
             GND  o *  5V load 5V
     SCL io 3.6V  o o  SDA io 3.3V
     CLK in 3.3V  o o  IRQ out 2.9V
    """
  stdout = """
    Connector H1
    Pin  Plan             OBC           Radio
      1  5V 5V            5V supply 5V  5V load 5V
      2  GND 0V required  GND           GND
      3  SDA 3.3V         SDA io 3V     SDA io 3.3V
    ! 4  SCL 3.3V         SCL io 3V     SCL io 3.6V
    ! 5  IRQ 3.3V         IRQ in 3V     IRQ out 2.9V
    ! 6  SYNC 3.3V        SYNC out 3V   CLK in 3.3V

    H1 pin 4: mismatched voltages: OBC (SCL io 3V), Radio (SCL io 3.6V)
    H1 pin 5: off plan (IRQ 3.3V): Radio (IRQ out 2.9V)
    H1 pin 6: off plan (SYNC 3.3V): Radio (CLK in 3.3V)

    3 problems found.

    """
  with_tool(() => {
    expect run_with_plan(plan, input, "--tolerance 0.3V") == CommandResult { exit_code: 1, stdout }
  })
}

test "a tolerance doesn't put a wrong power rail on plan" with scenarios {
  plan = """
    connector: H1
    pins: 4
    1 VCC 3.3V
    2 GND 0V required
    3 TX 3.3V
    4 VIO 3.3V
    """
  input = """
    board: Power
    connector: H1
    view: top
    VCC supply 3.6V * o GND
    TX out 3V o o VIO supply 3V3

    board: Radio
    connector: H1
    view: top
    VCC load 3.6V * o GND
    TX in 3.3V o o VIO load 3V

    board: OBC
    connector: H1
    view: top
    VCC in 3.6V * o GND
    NC o o VIO in 3V
    """
  stdout = """
    Connector H1
    Pin  Plan             Power            Radio          OBC
    ! 1  VCC 3.3V         VCC supply 3.6V  VCC load 3.6V  VCC in 3.6V
      2  GND 0V required  GND              GND            GND
      3  TX 3.3V          TX out 3V        TX in 3.3V     NC
    ! 4  VIO 3.3V         VIO supply 3.3V  VIO load 3V    VIO in 3V

    H1 pin 1: off plan (VCC 3.3V): Power (VCC supply 3.6V), Radio (VCC load 3.6V)
    H1 pin 4: mismatched voltages: Power (VIO supply 3.3V), Radio (VIO load 3V), OBC (VIO in 3V)
    H1 pin 4: off plan (VIO 3.3V): Radio (VIO load 3V)

    3 problems found.

    """
  with_tool(() => {
    expect run_with_plan(plan, input, "--tolerance 0.3V") == CommandResult { exit_code: 1, stdout }
  })
}

test "opposite signs don't match, on a contact or in the plan" with scenarios {
  plan = """
    connector: H1
    pins: 4
    1 SIG 0.5V
    2 GND 0V
    3 BIAS -5V
    4 REF 0.2V
    """
  input = """
    board: Sensor
    connector: H1
    view: top
    SIG out -0.5V * o GND
    BIAS out -5V o o REF out -0.2V

    board: OBC
    connector: H1
    view: top
    SIG in 0.5V * o GND
    BIAS in -4.5V o o REF in -0.2V
    """
  stdout = """
    Connector H1
    Pin  Plan      Sensor         OBC
    ! 1  SIG 0.5V  SIG out -0.5V  SIG in 0.5V
      2  GND 0V    GND            GND
      3  BIAS -5V  BIAS out -5V   BIAS in -4.5V
    ! 4  REF 0.2V  REF out -0.2V  REF in -0.2V

    H1 pin 1: mismatched voltages: Sensor (SIG out -0.5V), OBC (SIG in 0.5V)
    H1 pin 1: off plan (SIG 0.5V): Sensor (SIG out -0.5V)
    H1 pin 4: off plan (REF 0.2V): Sensor (REF out -0.2V), OBC (REF in -0.2V)

    3 problems found.

    """
  with_tool(() => {
    expect run_with_plan(plan, input, "--tolerance 1V") == CommandResult { exit_code: 1, stdout }
  })
}

test "a board that matches the plan backward within the tolerance gets the hint" with scenarios {
  plan = """
    connector: H1
    pins: 4
    1 SDA 3V3
    4 SCL 3V3
    """
  input = """
    board: OBC
    connector: H1
    view: top
    SDA io 3.3V  * o  NC
             NC  o o  SCL io 3.3V

    board: Camera
    connector: H1
    view: top
    SCL io 3V  * o  NC
           NC  o o  SDA io 3V
    """
  stdout = """
    Connector H1
    Pin  Plan      OBC          Camera
    ! 1  SDA 3.3V  SDA io 3.3V  SCL io 3V
      2  spare     NC           NC
      3  spare     NC           NC
    ! 4  SCL 3.3V  SCL io 3.3V  SDA io 3V

    H1 pin 1: off plan (SDA 3.3V): Camera (SCL io 3V)
    H1 pin 4: off plan (SCL 3.3V): Camera (SDA io 3V)
    H1: Camera matches the plan backward, so check its marker

    2 problems found.

    """
  with_tool(() => {
    expect run_with_plan(plan, input, "--tolerance 0.3V") == CommandResult { exit_code: 1, stdout }
  })
}

test "a tolerance doesn't let a wrong rail match the plan backward" with scenarios {
  plan = """
    connector: H1
    pins: 6
    1 VCC 3.3V
    2 TX 3.3V
    6 GND 0V
    """
  input = """
    board: Power
    connector: H1
    view: top
    VCC supply 3.3V * o TX out 3V
    NC o o NC
    NC o o GND

    board: Radio
    connector: H1
    view: top
    GND * o NC
    NC o o NC
    TX in 3V o o VCC load 3V

    board: OBC
    connector: H1
    view: top
    GND * o NC
    NC o o NC
    TX in 3V o o VCC load 3.3V
    """
  stdout = """
    Connector H1
    Pin  Plan      Power            Radio        OBC
    ! 1  VCC 3.3V  VCC supply 3.3V  GND          GND
      2  TX 3.3V   TX out 3V        NC           NC
      3  spare     NC               NC           NC
      4  spare     NC               NC           NC
    ! 5  spare     NC               TX in 3V     TX in 3V
    ! 6  GND 0V    GND              VCC load 3V  VCC load 3.3V

    H1 pin 1: mismatched voltages: Power (VCC supply 3.3V), Radio (GND), OBC (GND)
    H1 pin 1: off plan (VCC 3.3V): Radio (GND), OBC (GND)
    H1 pin 5: unsupplied input: Radio (TX in 3V), OBC (TX in 3V)
    H1 pin 5: off plan (spare): Radio (TX in 3V), OBC (TX in 3V)
    H1 pin 6: mismatched voltages: Power (GND), Radio (VCC load 3V), OBC (VCC load 3.3V)
    H1 pin 6: unsupplied input: Radio (VCC load 3V), OBC (VCC load 3.3V)
    H1 pin 6: off plan (GND 0V): Radio (VCC load 3V), OBC (VCC load 3.3V)
    H1: OBC matches the plan backward, so check its marker

    7 problems found.

    """
  with_tool(() => {
    expect run_with_plan(plan, input, "--tolerance 0.3V") == CommandResult { exit_code: 1, stdout }
  })
}

test "a tolerance that isn't a voltage from 0V to 1V is refused, before any file" with scenarios {
  value = each("1.000001V", "5%", "-0.000001V", "0.3", "300mV", "0.0000001V", "1e-1V", "V", "")
  with_tool(() => {
    expect run_command("--tolerance={value} {each("", "missing")}", input: near_signals)
      == refused("--tolerance has to be a voltage from 0V to 1V, such as 0.3V")
  })
}

test "a second tolerance is refused, and so is one with no value" with scenarios {
  (arguments, message) = each(
    ("--tolerance 0V --tolerance 0V power radio", "--tolerance was given twice"),
    ("--tolerance=0.3V power radio --tolerance=1V", "--tolerance was given twice"),
    ("power radio --tolerance", "--tolerance needs a value"),
  )
  with_tool(() => {
    run = run_command(arguments)
    expect run.exit_code == 2 and run.stdout == "" and run.stderr.contains(message)
  })
}
