# Notes

## Open questions about the spec
None.

## Rules that must always hold
1. Redrawing a connector from the other side, or turning the picture, never changes which pins meet or what's off plan.
2. Each label belongs to exactly one pin. None is lost, shared or given to a pin by a guess.
3. A picture whose orientation can't be determined is refused, and so are pictures of one connector that are mirror images. Pictures that fit together are accepted.
4. A voltage is read exactly, with its sign, or else it's refused.
5. In an accepted picture, the board's and the connector's names have no lone `#` or outline, and no pin's name has a run of three of `-`, `+` and `=`.
6. Whatever the tolerance, the voltage of a `supply` or a `load` is always reported if it differs at all from that of another on its contact, or from the row of the plan that it's compared with. That holds when the boards form separate stacks too.
7. Voltages on a contact that are further apart than the tolerance are always reported, whatever the order of the boards. Opposite signs never match, on a contact or in the plan. Without `--tolerance`, or with 0V, voltages only match if they're equal, and the two reports are the same.
8. Outputs that compete, and inputs that nothing supplies, are always reported.
9. A stack is only called clean if every picture was read, no problem was found, and every board is joined to every other, directly or through other boards. With a plan, its connectors and their sizes also have to be exactly the plan's, with no pin off plan.
10. Boards that are all joined are never reported as separate stacks, whatever the order of the pictures and files.
11. A tolerance never adds a problem, and a plan never removes one: every problem that's reported without the plan is still reported, word for word.

## Other rules that a user would notice
- The first refusal ends the run, and no table is printed. A file with no picture is refused.
- A board that's joined to no other makes no group, and is only reported for its connectors that meet nothing.
- The line about separate stacks comes after the last connector's table and problems, and an empty line follows it. Each group lists its boards, and then every connector that any of them has. Groups, boards and connectors are in the order in which the input first names them, and are spelled as they are there.
- Each picture has its own `board:`, `connector:` and `view:` lines, in any order, above its drawing.
- Case doesn't matter in board and connector names, headings, roles or voltages. A pin is always a small `o`.
- Invisible characters in a board's or a connector's name, such as a zero-width space, are left out.
- An outline or a lone `#` is refused in the middle of a board's or a connector's name, as it is beside one. `Radio #old` is a name.
- A pin's name doesn't give its role or its voltage, apart from `GND` and `NC` alone. So `-12V load 12V` is plus 12V, and `GND NC` is an unconnected pin called GND.
- Every pin passes through every board that has its connector, so the order of the boards doesn't matter, and a contact that's cut at one board can't be described.
- An input that's tied to ground is reported, as mismatched and unsupplied, since it looks just like a signal that landed on the wrong pin.
- A voltage is refused if a line, other than an upright bar, comes just before it. In a sideways picture it's also refused if the nearest line above it is no wider than it, and is no higher up than its role. A wider one is a table's rule.
- A word that touches a line is refused before any other fault in its drawing is looked for. Any other character ends a run of line characters, even an invisible one.
- A tab is refused in a sideways picture's labels and pins, and in any horizontal line above or among them.
- A label has one voltage, and no range. One that's finer than a microvolt is refused, and never rounded.
- A comment's `#` has to be the first thing on its line, with a blank, an upright bar, a box-drawing character or nothing next. So a row whose first pin is called `#` is skipped, unless an outline comes before it.
- Files are UTF-8, and a byte-order mark at the start of any line is skipped, so they can be joined. Outside comments, a control character other than a tab is refused. In a comment, only a line break such as a lone CR is, since it would hide the lines after it.
- A plan's headings, voltages, comments, empty lines and encoding follow the rules for pictures. But a plan has no outlines: a line of `-----` is refused, and in a row, `|` or `--` is a word like any other. A no-break space separates a row's words, as it does a label's.
- The plan is read before the pictures, so its refusal comes first. A missing `pins:` is refused at the line that stands in its place, or at the `connector:` line if the section has no other.
- A pin's name matches the plan's whatever its case, its invisible characters and the way that its accents are typed. A name in the plan that's wholly invisible is empty. Names are split at every comma, so a pin called `A,B` can't be planned.
- A plan's line about the whole connector comes after any `meets nothing`, and before the pins' problems. An off-plan line comes after its contact's other problems, and hints come last. All of these spell the connector as its table does.
- The lines about planned connectors that no board has come after the tables and anything about separate stacks, in the plan's order and spelling. One empty line follows them all, and then the count.
- A hint isn't a problem, so a tolerance can add one, if it's what lets a picture match backward.
- A bad `--tolerance` is refused before any file is read.
