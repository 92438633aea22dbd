// Runs the real main on a simulated machine. This file has the helpers for that, and the tests of
// files, streams and exit codes. The other subjects each have a file in end_to_end/.
import server/scenarios { CommandResult, run_command, start_command, write_file }

const power = """
  board: Power
  connector: H1
  view: top
  VBAT supply 7.4V  * o  GND
       TX out 3.3V  o o  RX in 3.3V
       SDA io 3.3V  o o  NC
  """

const radio = """
  board: Radio
  connector: H1
  view: underside
          GND  o *  VIN load 7V4
  TXD out 3V3  o o  RXD in 3V3
           NC  o o  SDA io 3V3
  """

const satellite: [u8] = embed "../examples/satellite.txt"

// The machine has the files `power` and `radio`, which make a clean stack.
pub fn with_tool(scene: fn()) {
  scenarios.run(main, autostart: false, files: [("power", power), ("radio", radio)], scene)
}

// Runs the tool on pictures in boards.txt.
pub fn run_on_file(boards: Str, options: Str = "") -> CommandResult {
  write_file("boards.txt", boards)
  run_command("boards.txt {options}")
}

// Runs the tool on a plan in plan.txt, and pictures on standard input.
pub fn run_with_plan(plan: Str, input: Str, options: Str = "") -> CommandResult {
  write_file("plan.txt", plan)
  run_command("--plan plan.txt {options}", input: input)
}

pub fn refused(message: Str) -> CommandResult {
  CommandResult { exit_code: 2, stderr: "pinstack: {message}\n" }
}

// A connector of two pins, seen from the top. The second is GND.
pub fn picture(board: Str, connector: Str, label: Str = "SDA io 3.3V") -> Text {
  "board: {board}\nconnector: {connector}\nview: top\n{label} * o GND\n\n"
}

// The same connector as `picture` draws, seen from the underside.
pub fn from_below(board: Str, connector: Str, label: Str = "SDA io 3.3V") -> Text {
  "board: {board}\nconnector: {connector}\nview: underside\nGND o * {label}\n\n"
}

test "prints the pins that meet, from files or from standard input" with scenarios {
  stdout = """
    Connector H1
    Pin  Power             Radio
      1  VBAT supply 7.4V  VIN load 7.4V
      2  GND               GND
      3  TX out 3.3V       RXD in 3.3V
      4  RX in 3.3V        TXD out 3.3V
      5  SDA io 3.3V       SDA io 3.3V
      6  NC                NC

    No problems found.

    """
  with_tool(() => {
    expect run_command("power radio") == CommandResult { stdout }
    expect run_command("", input: "{power}\n{radio}") == CommandResult { stdout }
  })
}

test "flags each problem, and exits with 1" with scenarios {
  camera = """
    board: Camera
    connector: H1
    view: top
    TRIG in 3V3  o o  SDA io 3V3
     RX in 3V3   o o  TX out 3V3
            GND  o *  VCC load 5V
    """
  stdout = """
    Connector H1
    Pin  Power             Radio          Camera
    ! 1  VBAT supply 7.4V  VIN load 7.4V  VCC load 5V
      2  GND               GND            GND
    ! 3  TX out 3.3V       RXD in 3.3V    TX out 3.3V
      4  RX in 3.3V        TXD out 3.3V   RX in 3.3V
      5  SDA io 3.3V       SDA io 3.3V    SDA io 3.3V
    ! 6  NC                NC             TRIG in 3.3V

    H1 pin 1: mismatched voltages: Power (VBAT supply 7.4V), Radio (VIN load 7.4V), Camera (VCC load 5V)
    H1 pin 3: competing outputs: Power (TX out 3.3V), Camera (TX out 3.3V)
    H1 pin 6: unsupplied input: Camera (TRIG in 3.3V)

    3 problems found.

    """
  with_tool(() => {
    write_file("camera", camera)
    expect run_command("power radio camera") == CommandResult { exit_code: 1, stdout }
  })
}

test "the example has its three mistakes" with scenarios {
  with_tool(() => {
    run = run_command("", input: satellite)
    expect run.exit_code == 1
    expect run.stdout.lines().last_items(5) == [
      "H1 pin 4: mismatched voltages: Power (5V supply 5V), Radio (VCC load 3.3V)",
      "H1 pin 7: competing outputs: Computer (TX out 3.3V), Radio (TXD out 3.3V)",
      "H1 pin 8: unsupplied input: Computer (RX in 3.3V), Radio (RXD in 3.3V)",
      "",
      "3 problems found.",
    ]
  })
}

test "files that each begin with a byte-order mark can be piped in together" with scenarios {
  with_tool(() => {
    expect run_command("", input: "\u{feff}{power}\r\n\u{feff}{radio}")
      == run_command("power radio")
  })
}

test "one refused picture means that no table is printed" with scenarios {
  with_tool(() => {
    write_file("unmarked", radio.replace("*", "o"))
    expect run_command("power unmarked") == refused(
      "unmarked:1: can't tell which way Radio's H1 faces: "
        + "draw the pin in the marked corner as * in place of o"
    )
    expect run_command("power radio power")
      == refused("power:1: this is a second picture of Power's H1 (power:1)")
  })
}

test "input that can't be read is refused" with scenarios {
  with_tool(() => {
    expect run_command("power x") == refused("\"x\": no such file or folder")
    expect run_command("") == refused("stdin:1: there's no picture here")
    expect run_command("", input: [0xff]) == refused("stdin: this isn't UTF-8 text")
  })
}

test "a reader that goes away ends the tool with 141" with scenarios {
  with_tool(() => {
    process = start_command("power radio")
    process.close_output()
    expect process.wait_for_exit(1m) == 141
  })
}
