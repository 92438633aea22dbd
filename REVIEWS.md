# Reviews

## 2027-01-07, after `--tolerance` was added

**No bug found.**

### What I tried, on the built program
- 4,000 random stacks, drawn in all eight ways, with and without a plan and a tolerance. Every table,
  problem, hint and exit code agreed with a separate model. 2,000 damaged copies caused no panic.
- Odd and extreme voltages, as labels and as tolerances; dashes and outlines around a voltage; wide,
  combining and invisible characters; malformed plans; bad and repeated options.
- The example cut short at every character, given twice, through a link and a pipe, with CR LF, in
  UTF-16 and as its own plan; a report as input; a full disk and a closed output.
- 100,000 boards on one contact or in pairs, 50,000 around a hub, connectors of 200,000 pins, 1,000
  planned boards of 1,000 pins, and a plan of 20,000 connectors. None took more than about a second.

### Gaps that could hurt, for the owner to decide
I saw each of these. None contradicts SPEC.md, README.md or NOTES.md.

Not yet settled:
1. **A tolerance lets opposite signs match.** With `--tolerance 1V`, `out -0.5V` on `in 0.5V` is clean.
   NOTES.md chose this, but the ticket's "Signs count" could also mean that they never match.
2. **A tolerance that's meant for signals also loosens the plan for power.** With `--tolerance 1V` and
   the row `1 V 3.3V`, `V supply 4.2V` is on plan. If no other board has a `supply` or a `load` there,
   the stack is clean.
3. **`supply 3.3V` on `load 3V` is still reported with `--tolerance 0.3V`.** That follows SPEC.md and not
   the ticket, so such a stack can never be clean. It's the open question in NOTES.md.
4. **A comment or an outline after a board's name becomes part of the name,** though it's refused after
   a connector's. `board: Radio` and `board: Radio # rev B` count as two boards, so two pictures of
   Radio's H1 can supply each other and be clean, where a second picture is otherwise refused. And
   `board: OBC # main` on H1, with `board: OBC` on H2, splits a chain into "separate stacks".
5. **`required` doesn't reach a board that lacks the connector.** If the plan requires ground on H1, a
   board that's only drawn with H2 has no ground at all, and the stack is clean. README.md warns of it.

Settled before, and still able to hide a fault. Each of these gave `No problems found.` without a plan:
- A wrong view on four pins hid 12V on ground. On six pins, a marker in the diagonally opposite corner
  hid 5V on ground, and so did a wrong view together with a mirrored marker.
- Two boards with `HI` for `H1`, joined to the rest by H2, hid 12V on a 5V rail.
- `SDA` met `SCL`.
- `-12V load 12V` met a supply of plus 12V. So did a sideways `12V` under `────`, which counts as a rule.
- `GND NC` met a 12V supply, since it's an unconnected pin.
- Both boards had a row that began `# out 3V`. It was skipped, along with its 5V and 12V supplies.
- Leader lines were skipped, so labels went by their position alone.

## 2027-01-07, a second review of the same code

**One small bug.** It gives a false alarm, and I found no way for it to hide a fault.

### Bug: an ASCII leader line that touches a name becomes part of the name
Run `tmp/main --plan plan.txt boards.txt`. This is plan.txt:

    connector: H1
    pins: 2
    1 GND 0V
    2 VCC 5V

And this is boards.txt:

    board: Power
    connector: H1
    view: top
    GND * o ----VCC supply 5V

    board: Radio
    connector: H1
    view: top
    GND * o VCC load 5V

- **The right answer** is `No problems found.` and exit code 0. README.md says that leader lines are
  skipped, and only asks to keep them away from the front of a voltage. Both `---- VCC` and the
  box-drawing `────VCC` give that answer.
- **The program** exits with 1, and prints `H1 pin 2: off plan (VCC 5V): Power (----VCC supply 5V)`.
  `VCC---- supply 5V` is off plan too. Without a plan, the table just shows the wrong name.
- Where such a line touches something else, as in `o---- VCC`, `---NC` or `5V----`, the picture is
  refused, and the message doesn't say that a space is needed.

### What I tried, on the built program
- 2,500 random stacks, with outlines, leader lines, table rules, comments, odd names and words hung
  anywhere over their pins, one file to a board. Each gave the same report as its plain drawing. With a
  control character added to a random line, the refusal always gave the right file and line.
- Pictures as people might draw them: lines that touch words, pin numbers, gaps, overlines, boxed
  headings, headings below, Markdown fences, merge conflicts, and files joined with no final newline.
- Odd file names, folders, link loops and FIFOs; 20,000 files with 32 descriptors; a terminal; slow and
  non-blocking pipes; a closed standard input, and a closed or full standard error.
- A ruled sideways picture of 200,000 pins, 400 boards with 400 connectors each, 50,000 separate stacks,
  a plan's row of 100,000 names, and labels of a million words. None took a second.

### More gaps that could hurt, for the owner to decide
1. **A gap in a connector is closed up without warning.** Pins are paired by count, so uneven spacing
   is allowed. If two boards each leave out a different pair, the later pins shift. These two, both
   from the top, are clean, though as they're drawn Power's 12V lands on Radio's ground:

       Power                               Radio
       GND         VBAT    GND   NC        GND   VBAT  GND           NC
                   supply                        load
                   12V                           12V
       *           o       o     o         *     o     o             o
       o           o       o     o         o     o     o             o
       NC          NC      NC    NC        NC    NC    NC            NC

   An empty line in an upright picture does the same. README.md doesn't say to draw a missing pair as `NC`.
2. **On four pins, pin 2 isn't always the one beside the marker.** With `GND o * V supply 5V` as the first
   of two rows, seen from the top, `GND` is pin 3. The boards still meet correctly, but a plan that has it as
   pin 2 is reported as broken. Only NOTES.md gives this numbering, and README.md says "across from it".
3. **Two boards can be clean with no ground in common,** if one has `GND` only on pin 2 and the other only
   on pin 4, each meeting `NC`. A plan that allows both grounds passes too, unless one is `required`.
4. **An overline is skipped like any line.** A sideways `RESET` under `─────`, which is how schematics
   mark active low, is on plan in a row for plain `RESET`.
