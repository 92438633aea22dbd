# pinstack

pinstack shows which pins will meet when circuit boards are stacked, so that you can find a wiring
mistake before you plug them together. You give it a text picture of each board's two-row connectors,
drawn from either side and turned any way. It brings the pictures into one orientation, prints a table
of the pins that meet, and reports mismatched voltages, competing outputs and inputs that nothing
supplies. It can also check the boards against a pin plan that the teams have agreed on.

Before you trust a clean report, read [what it can miss](#what-a-clean-report-can-miss).

## Checking a stack

Build the program with `stet build`, in this folder. Then run it on the example, which has three boards
and three mistakes:

    tmp/main examples/satellite.txt

It prints:

    Connector H1
    Pin  Power             Computer       Radio
      1  VBAT supply 7.4V  NC             PA load 7.4V
      2  GND               GND            GND
      3  3V3 supply 3.3V   VDD load 3.3V  NC
    ! 4  5V supply 5V      NC             VCC load 3.3V
      5  SDA io 3.3V       SDA io 3.3V    NC
      6  SCL io 3.3V       SCL io 3.3V    NC
    ! 7  NC                TX out 3.3V    TXD out 3.3V
    ! 8  NC                RX in 3.3V     RXD in 3.3V

    H1 pin 4: mismatched voltages: Power (5V supply 5V), Radio (VCC load 3.3V)
    H1 pin 7: competing outputs: Computer (TX out 3.3V), Radio (TXD out 3.3V)
    H1 pin 8: unsupplied input: Computer (RX in 3.3V), Radio (RXD in 3.3V)

    3 problems found.

Each row of the table is a contact, where one pin of each board meets the others, and `!` marks a
contact that has a problem. You can name any number of files, or none to read standard input. The exit
code is 0 for a clean stack, 1 if it has problems, 2 if the input is refused, and 3 if the output was
lost.

## Drawing a picture

Agree on one corner of the stack, such as the one by the chamfer. In every picture, draw the
connector's pin nearest that corner as `*`, and the other pins as `o`. The view is `top` if you look
down on the stack as it's assembled, and `underside` (or `bottom`) if you look up. Pictures with the
same connector name plug together, as these two do:

    board: Power
    connector: H1
    view: top

    VBAT supply 7.4V  * o  GND
         TX out 3.3V  o o  NC
                  NC  o o  NC

    board: Radio
    connector: H1
    view: underside

    VIN   RXD
    load  in
    7.4V  3.3V  NC
     *     o    o
     o     o    o
    GND   NC    NC

The pictures of one connector are refused if two are from the same board, if they have different numbers
of pins, or if one is the mirror image of another. Draw every position of the header, and label a
missing pin `NC`.

### Labels

Every pin needs a label, which is a one-word name, a role and usually a voltage (`3.3V`, `3V3`, `-12V`):

| Label | The pin | It needs |
|-|-|-|
| `VBAT supply 7.4V` | gives power | no other supply, out or io |
| `VCC load 5V` | takes power | a supply |
| `TX out 3.3V` | always drives a signal | no other supply, out or io |
| `RX in 3.3V` | listens | a supply, out or io |
| `SDA io 3.3V` | takes turns to drive, as on I2C or a shared MISO | |
| `AGND ground`, or just `GND` | is at 0V | |
| `SPARE nc`, or just `NC` | isn't connected on this board | |

All the pins on a contact, apart from `nc`, must have the same voltage, unless you give a tolerance.

In a sideways picture a label is read downward, and each of its words has to cover the column of
exactly one pin. Use spaces there, and not tabs.

### Comments and drawn lines

A line that begins with `#` and a space is a comment. You can draw outlines and leader lines with `|`,
box-drawing characters and runs such as `+--+`. They are skipped, so only a label's position says which
pin it belongs to. Keep them away from the front of a voltage: `VEE load -- 12V` is refused, since the
line could be a minus sign.

Leave a space between a word and a line of `-`, `+` or `=`. A drawing is refused if a word has three or
more of those in a row, as `----VCC` or `o---` has. A run of one or two stays part of the word, so
`D-`, `V++` and `-12V` are names, and so is `--VCC`. Box-drawing lines may touch a word, and this rule
isn't for headings, comments or plans.

A board's or a connector's name is refused if it has a comment or an outline beside it, as in
`board: Radio # rev B` or `board: Radio |`. `Radio #2` and `EPS-2` are names.

### How pins are numbered

Pin 1 is the marked pin, pin 2 is across from it in the other row, and the odd pins run along the marked
pin's row.

Four pins make a square, which has no long side, so pin 2 isn't always on the marker's line of the
picture. It's the next pin clockwise from the marker in a `top` view, and the next one counterclockwise
in an `underside` view. Pin 3 is the marker's other neighbor, and pin 4 is diagonally opposite. These
are the numbers that a plan has to use, wherever the marker is drawn:

    view: top                     view: underside
    * 2    3 *    4 3    2 4      * 3    2 *    4 2    3 4
    3 4    4 2    2 *    * 3      2 4    4 3    3 *    * 2

## One run checks one stack

Two boards are joined if they have a connector of the same name, and a group is all the boards that
are joined, directly or through other boards. Two or more groups count as one problem:

    The boards form separate stacks: Power, OBC (on H1); Battery, Radio (on HI)

Look for a misspelled connector. If you do have two stacks, run the program once for each.

A connector that only some of the boards have is fine, so long as at least two have it and the boards
make one group. If only one board has it, that's a problem, since its name may be misspelled.

## Checking against a plan

A plan has a section for each connector of the stack. This is examples/plan.txt:

    connector: H1
    pins: 8
    1 VBAT,VIN 7.4V
    2,7-8 GND 0V required
    3 SDA 3V3
    4 SCL 3V3

The boards in examples/crossed.txt are clean without a plan, but this finds that two signals are swapped:

    tmp/main --plan examples/plan.txt examples/crossed.txt

It prints:

    Connector H1
    Pin  Plan             Power             Camera
      1  VBAT,VIN 7.4V    VBAT supply 7.4V  VIN load 7.4V
      2  GND 0V required  GND               GND
    ! 3  SDA 3.3V         SDA io 3.3V       SCL io 3.3V
    ! 4  SCL 3.3V         SCL io 3.3V       SDA io 3.3V
      5  spare            NC                NC
      6  spare            NC                NC
      7  GND 0V required  GND               GND
      8  GND 0V required  GND               GND

    H1 pin 3: off plan (SDA 3.3V): Camera (SCL io 3.3V)
    H1 pin 4: off plan (SCL 3.3V): Camera (SDA io 3.3V)

    2 problems found.

A section begins with its two headings, in this order, and the count is even, from 2 to 1000. A row
is three words: pins, the names that are allowed on them, and their voltage. `required` may follow.
Pins are numbered as in the table. Commas join numbers, rising ranges and names, with no spaces. Rows
come in any order, and a pin with no row is spare. Headings, voltages and comments are written as in
pictures, and case doesn't matter. Any other line is refused, and so is a pin or a connector that's
listed twice.

A board's pin is off plan if:
- it's connected, and is spare, has none of the allowed names, or has a voltage that doesn't match the
  row's (ground is 0V); or
- it's `nc`, whatever its name, and is required.

Each contact that has such pins is one more problem, and so is each line like these:

    HI isn't in the plan
    H1 has 50 pins, but the plan has 52
    No board has the planned connector H2

A connector that isn't in the plan, or has another size, gets no `Plan` column, and its pins aren't
compared with the plan. If a picture has off-plan pins, and would have none if it were numbered backward,
its marker may be in the diagonally opposite corner. It gets a hint, which isn't counted, and nothing
is renumbered:

    H1: Radio matches the plan backward, so check its marker

## Letting nearly equal voltages pass

In examples/signals.txt, a 3.3V output meets a 3V input. That's a mismatch, unless you give a tolerance:

    tmp/main --tolerance 0.3V examples/signals.txt

It prints:

    Connector J1
    Pin  Computer     Sensor
      1  TX out 3.3V  RX in 3V
      2  GND          GND

    No problems found.

The tolerance is written like a label's voltage, and is from 0V, which is the default, to 1V. Any other
value is refused, and so is a second `--tolerance`.

The tolerance is for signals. Two voltages of one sign match if they differ by no more than that,
exactly. With 0.3V, 3V matches 3.3V, but 2.999999V and -3.3V don't. Every two voltages on a contact have
to match, so 3V, 3.3V and 3.6V together are mismatched. With a plan, the voltage of an `out`, `in` or `io`
pin has to match its row's in the same way. The report shows each voltage as it's declared, and doesn't
mention the tolerance.

Whatever the tolerance is:
- 0V, which includes ground, only matches 0V.
- A negative voltage never matches a positive one, on a contact or in the plan.
- The `supply` and `load` pins on one contact must all have the same voltage. So `supply 3.3V` can
  meet `in 3V`, but it's reported if it meets `load 3V`.
- A `supply` or `load` pin is off plan unless its voltage equals its row's. The hint about a backward
  picture goes by the same rules.
- Competing outputs and unsupplied inputs are still reported.

## What a clean report can miss

The program only knows what the pictures say. Check them against the boards, and read the table.

- **One marker can't reveal every slip.** Each of these gives a valid picture with its labels on the
  wrong pins, which can hide a short. A plan reports one if it puts a pin off plan, but not if every
  label lands where the plan allows it too, as on a connector of just grounds.
  - The view is wrong on a connector of four pins, which swaps pins 2 and 3.
  - The marker is in the diagonally opposite corner, or with two or four pins, in any wrong corner.
  - The view is wrong and the marker is mirrored too, so that the two mirror images cancel out.
- **A gap in a connector can hide a short.** Pins are counted, never measured, so neither spaces nor
  empty lines stand for a pin. If you leave a pair out, the pins after it move up, and two boards that
  each leave out a different pair can be called clean. Draw a missing pin, and label it `NC`. A plan's
  count of pins catches this slip.
- **Pins' names aren't compared between boards,** so SDA on SCL is clean. A plan reports it, unless the
  row allows both names.
- **An overline is skipped like any drawn line,** so `RESET` with a line above it is just `RESET`, even
  to a plan. An active-low pin has to say so in its name, as `nRESET` does.
- **Boards with no ground in common can be clean,** if each one's `GND` only meets `NC`. To catch that,
  make a ground `required` in a plan.
- **A connector's name that two boards misspell alike goes unnoticed** if another connector joins them
  to the rest, and those pins aren't compared with the other boards'. The program doesn't guess at
  look-alike names, so check that each connector has one table, with all of its boards. A plan reports
  the name, unless it's another planned connector's.
- **A plan doesn't say which boards have a connector.** A board that lacks a whole connector isn't
  reported if two others have it, even if a ground on it is `required`.
- **A plan doesn't give roles,** so `GND out 0V` passes for a required ground.

## What's proved, and what's tested

The proofs begin once a picture has been split into words and a plan has been read. They take each
voltage's value as it was read, and rely on the code that says which names are the same. These are proved:

- In an accepted drawing, every word is a pin or is in the label of exactly one pin, the one that it's
  drawn by. Each label has a form from the table above, no pin's name has a run of three of `-`, `+` and
  `=`, and a voltage other than 0V is negative exactly when it begins with `-`.
- A drawing is oriented exactly when it has a view and just one marker, in a corner. Drawing it from the
  other side, or turning it, gives the same pins in the same order. With more than four pins, a wrong
  view or a mirrored footprint gives the mirror image.
- A connector's pictures are accepted exactly when they're from different boards, have the same number
  of pins, and aren't mirror images.
- A stack is clean exactly when no contact has a problem, every connector is on two boards or more, and
  all the boards are joined. With a plan, its connectors and their sizes also have to be the plan's, with
  no pin off plan.
- Each problem gets its line, whatever else is wrong, and a plan takes none of those lines away. The line
  for a contact names just the boards that are involved. Boards that are all joined are never called
  separate stacks.
- Two voltages on a contact are printed as a mismatch if they have opposite signs, are further apart than
  the tolerance, or belong to supplies or loads and differ at all. A pin is off plan by just the rules
  given above. A wider tolerance never gives a contact another problem, or puts a pin off plan.
- A check only exits with 0 or 1 once every file has been read and the whole report has been printed,
  and 0 means that the stack is clean.

These are only tested:

- Splitting a file into pictures, headings, comments and words, noticing a line that could be a sign,
  accepting every well-drawn picture, and passing its drawing and its view on to be oriented.
- Reading the value of a voltage such as `3.3V` or `3V3`, reading a plan, and reading the command line.
- Which names are refused, and which count as the same.
- The pin table, the hints, the count, the order of the report's lines, that it has no others, most of
  its wording, and the messages for refused input.

The tests draw generated stacks in all eight ways, damage them, and compare the results with slow, plain
models. They run this page's examples too, and the scripts in test/ run stacks of up to 20,000 boards or
400,000 contacts. To run all of the checks, use `stet prove` and `stet test --scripts`.

Two things are checked on every run, and a bug in them would stop the program: a line's words are in
order from the left, and a drawing is a rectangle that's two pins wide.
