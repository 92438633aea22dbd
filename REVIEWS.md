# Reviews

## 2027-01-07, after `--tolerance` was added

**No bug found.**

### What I tried, on the built program
- 4,000 random stacks, drawn in all eight ways, with and without a plan and a tolerance. Every table,
  problem, hint and exit code agreed with a separate model. 2,000 damaged copies caused no panic.
- Odd and extreme voltages, as labels and as tolerances; dashes and outlines around a voltage; wide,
  combining and invisible characters; malformed plans; bad and repeated options.
- The example cut short at every character, given twice, through a link and a pipe, with CR LF, in
  UTF-16 and as its own plan; a report as input; a full disk and a closed output.
- 100,000 boards on one contact or in pairs, 50,000 around a hub, connectors of 200,000 pins, 1,000
  planned boards of 1,000 pins, and a plan of 20,000 connectors. None took more than about a second.

### Gaps that could hurt, for the owner to decide
I saw each of these. None contradicts SPEC.md, README.md or NOTES.md.

Not yet settled:
1. **A tolerance lets opposite signs match.** With `--tolerance 1V`, `out -0.5V` on `in 0.5V` is clean.
   NOTES.md chose this, but the ticket's "Signs count" could also mean that they never match.
2. **A tolerance that's meant for signals also loosens the plan for power.** With `--tolerance 1V` and
   the row `1 V 3.3V`, `V supply 4.2V` is on plan. If no other board has a `supply` or a `load` there,
   the stack is clean.
3. **`supply 3.3V` on `load 3V` is still reported with `--tolerance 0.3V`.** That follows SPEC.md and not
   the ticket, so such a stack can never be clean. It's the open question in NOTES.md.
4. **A comment or an outline after a board's name becomes part of the name,** though it's refused after
   a connector's. `board: Radio` and `board: Radio # rev B` count as two boards, so two pictures of
   Radio's H1 can supply each other and be clean, where a second picture is otherwise refused. And
   `board: OBC # main` on H1, with `board: OBC` on H2, splits a chain into "separate stacks".
5. **`required` doesn't reach a board that lacks the connector.** If the plan requires ground on H1, a
   board that's only drawn with H2 has no ground at all, and the stack is clean. README.md warns of it.

Settled before, and still able to hide a fault. Each of these gave `No problems found.` without a plan:
- A wrong view on four pins hid 12V on ground. On six pins, a marker in the diagonally opposite corner
  hid 5V on ground, and so did a wrong view together with a mirrored marker.
- Two boards with `HI` for `H1`, joined to the rest by H2, hid 12V on a 5V rail.
- `SDA` met `SCL`.
- `-12V load 12V` met a supply of plus 12V. So did a sideways `12V` under `────`, which counts as a rule.
- `GND NC` met a 12V supply, since it's an unconnected pin.
- Both boards had a row that began `# out 3V`. It was skipped, along with its 5V and 12V supplies.
- Leader lines were skipped, so labels went by their position alone.
