# Notes

## Open questions
- **Is a wire ambiguous if its own pin hasn't moved?** A board often has several grounds. We say no:
  if the new revision has a matching pin with the same connector name and pin number, the wire stays
  there. In every other case with more than one answer, the service asks and doesn't guess.
- **How does an ambiguous or homeless wire get resolved?** The spec only says that it's reported. We
  let the integration lead send the swap again with a pin of their choice for it, or retire it. A
  chosen pin may carry another signal, as after a renaming, but rule 3 still holds.
- **May a subsystem lead change another subsystem's records?** We say yes, since most wires run
  between two subsystems.

## Rules that must always hold
1. A pin never holds more than one wire.
2. Every wire has two ends, on two different pins of boards as they're installed now.
3. No wire joins pins of different declared voltages, or two outputs.
4. A swap is all or nothing. If any wire is unresolved, the old board stays with all its connections.
5. A swap never loses a wire, or moves it to another signal, direction or voltage, unless the
   integration lead said so. It never moves an end that's on another board.
6. The workshop is never told to keep a cable that no longer fits.
7. Only the integration lead swaps a board, and only leads change the register.
