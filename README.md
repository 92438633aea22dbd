# pinstack

Reads text pictures of two-row connectors, drawn from either side of a board and turned any way, and
shows which pins meet when the boards are stacked. It flags mismatched voltages, competing outputs
and inputs that nothing supplies. With `--plan FILE`, it also checks the boards against an agreed
pin plan. With `--tolerance VOLTS`, it lets nearly equal voltages pass.

    stet build
    tmp/main examples/satellite.txt

prints

    Connector H1
    Pin  Power             Computer       Radio
      1  VBAT supply 7.4V  NC             PA load 7.4V
      2  GND               GND            GND
      3  3V3 supply 3.3V   VDD load 3.3V  NC
    ! 4  5V supply 5V      NC             VCC load 3.3V
      5  SDA io 3.3V       SDA io 3.3V    NC
      6  SCL io 3.3V       SCL io 3.3V    NC
    ! 7  NC                TX out 3.3V    TXD out 3.3V
    ! 8  NC                RX in 3.3V     RXD in 3.3V

    H1 pin 4: mismatched voltages: Power (5V supply 5V), Radio (VCC load 3.3V)
    H1 pin 7: competing outputs: Computer (TX out 3.3V), Radio (TXD out 3.3V)
    H1 pin 8: unsupplied input: Computer (RX in 3.3V), Radio (RXD in 3.3V)

    3 problems found.

Name any number of files, or none to read standard input. Pin 1 is the marked pin, pin 2 is across
from it, and the odd pins run along the marked pin's row. The exit code is 0 for a clean stack, 1 for
problems, 2 if the input is refused, and 3 if the output was lost.

## Drawing a picture

Agree on one corner of the stack, such as the one by the chamfer. In every picture, draw the
connector's pin nearest that corner as `*`, and the other pins as `o`. The view is `top` if you look
down on the stack as it's assembled, and `underside` (or `bottom`) if you look up. Pictures with the
same connector name plug together, as these two do:

    board: Power
    connector: H1
    view: top

    VBAT supply 7.4V  * o  GND
         TX out 3.3V  o o  NC
                  NC  o o  NC

    board: Radio
    connector: H1
    view: underside

    VIN   RXD
    load  in
    7.4V  3.3V  NC
     *     o    o
     o     o    o
    GND   NC    NC

**One marker can't reveal every slip.** Each of these gives a valid picture with its labels on the wrong
pins, which can hide a short. So check the view and the marker against the board, and read the table.
- A wrong view on a connector of four pins, which swaps pins 2 and 3.
- A marker in the diagonally opposite corner, or with two or four pins, in any wrong corner.
- A wrong view together with a mirrored marker, since the two mirror images cancel out.

**Pins are counted, never measured, so a gap can hide a short.** Neither spaces nor empty lines stand
for a pin. If you leave a pair out, the pins after it move up, and two boards that each leave out a
different pair can be called clean. So draw every position of the header, and label a missing pin `NC`.
A plan's count of pins catches this slip.

In a sideways picture a label is read downward, and each of its words has to cover the column of
exactly one pin. Use spaces there, and not tabs. A line that begins with `#` and a space is a comment.
You can draw outlines and leader lines with `|`, box-drawing characters and runs such as `+--+`. They
are skipped, so only a label's position says which pin it belongs to. Keep them away from the front of
a voltage: `VEE load -- 12V` is refused, since the line could be a minus sign.

Leave a space between a word and a line of `-`, `+` or `=`. A drawing is refused if a word has three or
more of those in a row, as `----VCC` or `o---` has. **A run of one or two stays part of the word,** so
`D-`, `V++` and `-12V` are names, and so is `--VCC`. Box-drawing lines may touch a word, and this rule
isn't for headings, comments or plans.

A board's or a connector's name is refused if it has a comment or an outline beside it, as in
`board: Radio # rev B` or `board: Radio |`. `Radio #2` and `EPS-2` are names.

Every pin needs a label, which is a one-word name, a role and usually a voltage (`3.3V`, `3V3`, `-12V`):

| Label | The pin | It needs |
|-|-|-|
| `VBAT supply 7.4V` | gives power | no other supply, out or io |
| `VCC load 5V` | takes power | a supply |
| `TX out 3.3V` | always drives a signal | no other supply, out or io |
| `RX in 3.3V` | listens | a supply, out or io |
| `SDA io 3.3V` | takes turns to drive, as on I2C or a shared MISO | |
| `AGND ground`, or just `GND` | is at 0V | |
| `SPARE nc`, or just `NC` | isn't connected on this board | |

All the pins on a contact, apart from `nc`, must have the same voltage, unless you give a tolerance.
Names aren't compared between boards, so use a plan, or read the table to see that SDA meets SDA.

## Letting nearly equal voltages pass

    tmp/main --tolerance 0.3V boards.txt

The tolerance is written like a label's voltage, and is from 0V, which is the default, to 1V. Any other
value is refused, and so is a second `--tolerance`.

The tolerance is for signals. Two voltages of one sign match if they differ by no more than that,
exactly. With 0.3V, 3V matches 3.3V, but 2.999999V and -3.3V don't. Every two voltages on a contact have
to match, so 3V, 3.3V and 3.6V together are mismatched. With a plan, the voltage of an `out`, `in` or `io`
pin has to match its row's in the same way. The report shows each voltage as it's declared, and doesn't
mention the tolerance.

Whatever the tolerance is:
- 0V, which includes ground, only matches 0V.
- A negative voltage never matches a positive one, on a contact or in the plan.
- **The `supply` and `load` pins on one contact must all have the same voltage.** So `supply 3.3V` can
  meet `in 3V`, but it's reported if it meets `load 3V`.
- **A `supply` or `load` pin is off plan unless its voltage equals its row's.** The hint about a backward
  picture goes by the same rules.
- Competing outputs and unsupplied inputs are still reported.

## One run checks one stack

Two boards are joined if they have a connector of the same name, and a group is all the boards that
are joined, directly or through other boards. Two or more groups count as one problem:

    The boards form separate stacks: Power, OBC (on H1); Battery, Radio (on HI)

Look for a misspelled connector. If you do have two stacks, run the program once for each.

A connector that only some of the boards have is fine, so long as at least two have it and the boards
make one group. **So a name that two boards misspell alike goes unnoticed if another connector joins
them to the rest,** and those pins aren't compared with the other boards'. The program doesn't guess
at look-alike names, so check that each connector has one table, with all of its boards.

## Checking against a plan

    tmp/main --plan plan.txt boards.txt

A plan has a section for each connector of the stack:

    connector: H1
    pins: 52
    17 TX,RX 3V3
    29-30,32 GND 0V required

A section begins with these two headings, in this order, and the count is even, from 2 to 1000. A row
is three words: pins, the names that are allowed on them, and their voltage. `required` may follow.
Pins are numbered as in the table. Commas join numbers, rising ranges and names, with no spaces. Rows
come in any order, and a pin with no row is spare. Headings, voltages and comments are written as in
pictures, and case doesn't matter. Any other line is refused, and so is a pin or a connector that's
listed twice.

A board's pin is off plan if:
- it's connected, and is spare, has none of the allowed names, or has a voltage that doesn't match the
  row's (ground is 0V); or
- it's `nc`, whatever its name, and is required.

The table gets a `Plan` column, and each of these lines is one more problem:

    H1 pin 17: off plan (TX,RX 3.3V): Radio (SCL io 3.3V)
    H1 pin 31: off plan (spare): OBC (GND), Radio (GND)
    HI isn't in the plan
    H1 has 50 pins, but the plan has 52
    No board has the planned connector H2

A connector that isn't in the plan, or has another size, gets no `Plan` column, and its pins aren't
compared with the plan. If a picture has off-plan pins, and would have none if it were numbered backward,
its marker may be in the diagonally opposite corner. It gets a hint, which isn't counted, and nothing
is renumbered:

    H1: Radio matches the plan backward, so check its marker

A plan answers these of the warnings above:
- **Names aren't compared.** With a plan, SDA on SCL is reported, unless the row allows both names.
- **A name that two boards misspell alike** is reported, unless it's another planned connector's name.
- **The three slips that one marker can't reveal** are reported if they put a pin off plan. They still
  go unnoticed if every label lands where the plan allows it too, as on a connector of just grounds.
- **A gap in a connector** is reported, since the pictures then have fewer pins than the plan's count.

A plan doesn't give roles, or say which boards have a connector. So a board that lacks a whole
connector isn't reported if two others have it, even if its pins are required.

## What's proved, and what's tested

The proofs begin once a picture's lines have been split into words, with the columns of each. The rules
about voltages take each value as it was read. **Reading the value of `3.3V` or `3V3` is only tested.**

Proved, about one picture:
- If a drawing is accepted, every word in it is a pin, or is in the label of exactly one pin: the one
  on its side of the row, or the only one whose column it covers. The markers are the pins drawn as `*`.
- If a drawing is accepted, no pin's name has three characters in a row that are each `-`, `+` or `=`.
- Words make a label exactly when they have one of the forms in the table above, with none left
  over.
- A voltage other than 0V is negative exactly when it begins with `-`. One that's written with all six
  places, as `-12.000000V` or `-12V000000`, is read exactly.
- A drawing is given an orientation exactly when it has a view and just one marker, in a corner.
- Drawing a connector from the other side, or turning it, gives the same pins in the same order, and
  each label ends up on exactly one of them.

Proved, about the stack:
- Pictures are accepted exactly when those of each connector are from different boards, have the same
  number of pins, and aren't mirror images of each other.
- With more than four pins, a wrong view or a mirrored footprint turns a picture into its mirror image.
  The slips listed under "Drawing a picture" don't, so they aren't refused.
- Each problem that's there gets a line in the report, whatever else is wrong. The line gives the
  connector, the pin's number, and just the boards and labels that are involved.
- Two voltages on a contact are always printed as a mismatch if they have opposite signs, or are
  further apart than the tolerance. So are those of `supply` or `load` pins that differ at all. The line
  names both boards, in whatever order the boards come.
- Without a plan, a stack is clean exactly when no contact has a problem, every connector is on at least
  two boards, and every board is joined to every other, directly or through other boards.
- If two boards aren't joined, though each is joined to some other board, the line about separate stacks
  is printed. It's never written for boards that are all joined, in whatever order their pictures come.
- On a contact with no problem, a live supply (one that isn't 0V) only meets loads of its own voltage,
  inputs that are within the tolerance of it and have its sign, and unconnected pins.
- A wider tolerance never gives a contact another problem, or puts a pin off plan. With 0V, voltages only
  match if they're equal. Competing outputs and unsupplied inputs don't depend on the tolerance.
- A stack is only judged if every file was read, and no picture that was read is left out.
- A check only exits with 0 or 1 if the whole report was printed, and 0 means that the stack is clean.

Proved, about a plan once it has been read:
- With a plan, a stack is clean exactly when it would be without one, its connectors and their sizes are
  the plan's, and no pin is off plan. It's judged by the plan that was named.
- A plan only adds problems. Those that the stack has without it still get the same lines.
- A connector is reported if it isn't in the plan, has another size, or is planned but on no board.
- On a connector of the planned size, each contact with off-plan pins gets a line that names just those
  pins' boards.
- Redrawing a connector from the other side, or turning it, doesn't change what's off plan.
- A `supply` or `load` pin that's compared with a row is off plan if its voltage differs at all, whatever
  the tolerance. So is any pin whose voltage has the opposite sign to its row's.
- A required ground passes only if every board that has the connector connects that pin, at 0V. Any role
  will do, so `GND out 0V` passes. **A board that lacks the connector isn't checked for that ground.**
- If a row allows just one name, its contact passes only if all the connected pins have that name.

Only tested:
- Reading a plan, which plans are refused, which names of pins count as the same, and how a row is shown.
- The hints about markers, the order of the report's lines, and the wording of `off plan` and of the
  lines about a connector that meets nothing or is on no board.
- Splitting a file into pictures, headings, comments and words, counting columns, and noticing a line
  that could be a voltage's sign.
- That a well-drawn picture is accepted, and that its drawing and its view are oriented together.
- That other words aren't taken for voltages, and how a label is written in the report.
- Which names of boards and connectors are refused, which count as the same, and so which pictures are
  compared.
- The wording of the line about separate stacks, which names it lists, and their order and spelling.
- The pin table, that the report has no other lines, and its last line: the count of problems, or
  `No problems found.`
- The messages for refused input, and the command line, including how `--tolerance` is read and passed on.

The tests draw generated stacks in all eight ways, with the marker on either side, uneven spacing, wide
characters and outlines. They damage those pictures, and expect each to be read or refused just as a
separate, plain reader does it. Voltages are compared with a plain reader too, on generated ones and on
every word of up to five characters from a small alphabet. Other tests put invisible characters,
comments and outlines around names, put dashes among a label's words, run lines into words, and join
files. Boards are wired up at random and shuffled, and their whole report is compared with a slow
search's. Random plans, with boards that mostly follow them, are checked against a slow model, with and
without a tolerance, and so are the voltages on random contacts. Scripts run stacks of 400,000 contacts
and of 20,000 boards, a chain of 20,000 boards in four orders and with a plan, and 20,000 voltages on
one contact.

Checked at run time, where a bug would stop the program: a line's words are in order from the left, and
a drawing is a rectangle that's two pins wide.
