# Notes

## Open questions about the spec
None.

## Rules that must always hold
1. Redrawing a connector from the other side, or turning the picture, never changes which pins meet.
2. Each label belongs to exactly one pin. None is lost, shared or given to a pin by a guess.
3. A picture whose orientation can't be determined is refused.
4. Differently declared supply voltages on one contact are always reported, whatever the tolerance, and also when the boards form separate stacks. A supply voltage is that of a `supply` or a `load`.
5. Outputs that compete, and inputs that nothing supplies, are always reported.
6. A stack is only called clean if every picture was read and no problem was found.
7. Pictures of one connector that are mirror images are refused, and pictures that fit together are accepted.
8. A voltage is read exactly, with its sign, or else it's refused.
9. A stack is only called clean if every board is joined to every other, directly or through other boards.
10. Boards that are all joined are never reported as separate stacks, whatever the order of the pictures and files.
11. With a plan, a stack is only called clean if its connectors and their sizes are exactly the plan's, and no pin is off plan.
12. A plan only adds problems. Every problem that's reported without it is still reported, word for word.
13. Redrawing a picture from the other side, or turning it, never changes what's off plan.
14. Without `--tolerance`, or with 0V, voltages only match if they're equal, and the two reports are the same.
15. Voltages on a contact that are further apart than the tolerance are always reported, whatever the order of the boards.
16. A tolerance never adds a problem.
17. An accepted picture has no lone `#` or outline in its board's name, or in its connector's.
18. A `supply` or a `load` that's compared with a row of the plan is off plan if its voltage differs at all, whatever the tolerance.
19. Voltages of opposite signs never match, on a contact or in the plan, whatever the tolerance.
20. An accepted picture has no run of three line characters (`-`, `+` or `=`) in a pin's name.

## Other rules that a user would notice
- The first refusal ends the run, and no table is printed. A file with no picture is refused.
- Pictures of one connector are refused if their pin counts differ, or if two are from the same board. Pad a shorter header with NC.
- A connector that only one board has counts as a problem, since its name may be misspelled. A board that's joined to no other is reported only in that way, and makes no group.
- The line about separate stacks comes after the last connector's table and problems, and an empty line follows it. Each group lists its boards, and then every connector that any of them has. Groups, boards and connectors are in the order in which the input first names them, and are spelled as they are there.
- Each picture has its own `board:`, `connector:` and `view:` lines, in any order, above its drawing.
- Case doesn't matter in board and connector names, headings, roles or voltages. A pin is always a small `o`.
- Invisible characters in a board's or a connector's name, such as a zero-width space, are left out.
- A board's or a connector's name is refused if it has an outline or a lone `#` in it or beside it. `Radio #2`, `Radio #old` and `EPS-2` are names.
- An input that's tied to ground is reported, as mismatched and unsupplied, since it looks just like a signal that landed on the wrong pin.
- A voltage is refused if a line, other than an upright bar, comes just before it. In a sideways picture it's also refused if the nearest line above it is no wider than it, and is no higher up than its role. A wider one is a table's rule.
- A word that touches a line is refused before any other fault in its drawing is looked for. Any other character ends a run of line characters, even an invisible one.
- A tab is refused in a sideways picture's labels and pins, and in any horizontal line above or among them.
- A voltage that's finer than a microvolt is refused, and never rounded.
- A connector of four pins has no long side. Seen from the top with the marker at the top left, pin 2 is to the right of it.
- A comment's `#` has to be the first thing on its line, with a blank, an upright bar, a box-drawing character or nothing next. After an outline, it's a pin's name.
- Files are UTF-8, and a byte-order mark at the start of any line is skipped, so they can be joined. Outside comments, a control character other than a tab is refused. In a comment, only a line break such as a lone CR is, since it would hide the lines after it.
- A plan's headings, voltages, comments, empty lines and encoding follow the rules for pictures. But a plan has no outlines: a line of `-----` is refused, and in a row, `|` or `--` is a word like any other. A no-break space separates a row's words, as it does a label's.
- The plan is read before the pictures, so its refusal comes first. A missing `pins:` is refused at the line that stands in its place, or at the `connector:` line if the section has no other.
- A pin's name matches the plan's whatever its case, its invisible characters and the way that its accents are typed. A name in the plan that's wholly invisible is empty. Names are split at every comma, so a pin called `A,B` can't be planned.
- A plan's line about the whole connector comes after any `meets nothing`, and before the pins' problems. An off-plan line comes after its contact's other problems, and hints come last. All of these spell the connector as its table does.
- The lines about planned connectors that no board has come after the tables and anything about separate stacks, in the plan's order and spelling. One empty line follows them all, and then the count.
- A hint isn't a problem, so a tolerance can add one, if it's what lets a picture match backward.
- A bad `--tolerance` is refused before any file is read.

### Settled by the owner
- The marker is one shared corner of the stack, and not each footprint's own pin 1. A mirror image is refused, since a wrong view looks just the same.
- Every pin passes through every board that has its connector, so the order of the boards doesn't matter, and a contact that's cut at one board can't be described.
- A label has one voltage, and no range. The one tolerance is for the whole run, and is for signals: `supply 3.3V` can meet `in 3V`, but not `load 3V`.
- A picture has one marker, and no second landmark. README.md warns of the slips that this can't reveal.
- Pins' names aren't compared between boards. They're only compared with a plan, and otherwise mean nothing, apart from `GND` and `NC` alone. So without a plan `SDA` on `SCL` is clean. `-12V load 12V` is plus 12V, and `GND NC` is an unconnected pin called GND.
- A line that begins with `#` and a space is a comment, even if it looks like a row. So a row whose first pin is called `#` is skipped.
- Leader lines aren't followed, so crossed ones don't swap two labels. A wide line above a voltage is a table's rule, and not a sign.
- Pins are counted, never measured, since spacing also follows the labels' widths. README.md warns that a gap can hide a short.
- One run checks one stack, and look-alike names aren't guessed at. README.md gives the limit that follows.
