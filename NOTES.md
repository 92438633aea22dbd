# Notes

## Open questions about the spec
- **What does the corner marker mark?** It's taken to be the same corner of the stack on every board, so marked pins always meet. If a team marks each footprint's own pin 1 instead, a mirrored footprint shows up as a picture that is the mirror image of the others. That is refused, since a wrong view looks just the same.
- **Does every pin pass through the whole stack?** It's taken to, as on a stack-through header, so the order of the boards doesn't matter. A contact that is cut at one board can't be described.
- **How close must two voltages be?** They must be equal. There are no ranges or tolerances, because the spec says that differently declared supply voltages are always reported.

## Rules that must always hold
1. Redrawing a connector from the other side, or turning the picture, never changes which pins meet.
2. Each label belongs to exactly one pin. None is lost, shared or given to a pin by a guess.
3. A picture whose orientation can't be determined is refused.
4. Differently declared supply voltages on one contact are always reported.
5. Outputs that compete, and inputs that nothing supplies, are always reported.
6. A stack is only called clean if every picture was read and no problem was found.
