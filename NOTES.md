# Notes

## Open questions
- **Does a plug still fit a connector that has the same name and part, but more or fewer pins?** We
  say yes, so a two-way `PicoBlade` that becomes a four-way `PicoBlade` gives `keep`. The size has to
  be in the part, as in `PicoBlade 4`. We could count the pins too, if revisions always list them all.
- **Is a wire ambiguous if its own pin hasn't moved?** A board often has several grounds. We say no:
  if the new revision has a matching pin with the same connector name and pin number, the wire stays
  there. In every other case with more than one answer, the service asks and doesn't guess. So if a
  cable's other signals move from J1 to J2, and both have a ground, its ground stays on J1, and it's
  remade with two plugs. We could ask there too.
- **How does an ambiguous or homeless wire get resolved?** The spec only says that it's reported. We
  let the integration lead send the swap again with a pin of their choice for it, or retire it. A
  chosen pin may carry another signal, as after a renaming, but rule 3 still holds.
- **May a subsystem lead change another subsystem's records?** We say yes, since most wires run
  between two subsystems.
- **Should two boards be swapped together?** A swap is of one board. So if both ends of a wire go from
  3.3 V to 5 V, neither board can carry it over, and the lead has to retire it and record it again.

## Rules that must always hold
1. A pin never holds more than one wire.
2. Every wire has two ends, on two different pins of boards as they're installed now.
3. No wire joins pins of different declared voltages, or two outputs.
4. A swap is all or nothing. If any wire is unresolved, the old board stays with all its connections.
5. A swap never loses a wire, or moves it to another signal, direction or voltage, unless the
   integration lead said so. It never moves an end that's on another board.
6. The workshop is never told to keep a cable that no longer fits.
7. Only the integration lead swaps a board, and only leads change the register.
8. A token that has been revoked or replaced does nothing more, even in a request that it had begun.
9. The workshop is never told to keep, or only to repin, a cable that has a deleted wire still to be
   reported.
10. No deleted wire is reported twice, or missed by the swap that should report it, even if its
    deletion races a swap.
11. When revoking an account's token replies 204, nothing signs in as that account until it's given
    a new one.

## Other rules
- A pin with no declared voltage may be wired to any voltage. In a swap, it only matches another
  pin with none.
- Rule 3 also holds when a wire is first recorded. The two ends' signals may differ, as TX and RX do,
  and both ends may be on one board.
- Names, signals and pin numbers are text of 1 to 100 visible characters, with no space at either
  end. A zero-width or no-break space is refused, as is an emoji with a variation selector. They're
  compared exactly, so `SDA` isn't `sda`. Every pin has a signal, so call a spare `NC`.
- Voltages may be negative, and have up to three decimal places. More are refused, and not rounded.
- Boards' and cables' names are unique, as are a board's labels, a revision's connector names and a
  connector's pin numbers.
- A revision has at most 200 connectors and 2,000 pins, and each connector has a pin.
- A revision can't be edited. To correct one, record another and swap it in. A swap may also go back
  to an earlier revision, but not to the installed one.
- A choice or a retirement that can't apply refuses the whole swap, with 400. A wire that's named
  twice is retired once.
- A swap that was refused is planned afresh if it's sent again, even under the same idempotency key.
- The workshop's list takes the register as built, so work through the lists in order. A cable whose
  wires are all retired is listed as `remake`, with nothing left in it.
- A deleted wire frees its pins at once, is in no list of wires, and never blocks a swap or another
  deletion. A swap can't retire it.
- A board that's deleted and recorded again has new pins, so wiring them undoes no deletion.
- A swap's list never changes afterward, and swaps are never deleted.
- A revision can't be deleted once it has been installed, except with its board. A board can't be
  deleted while it has wires or once it has been swapped, and a cable can't while it has wires.
- A new token ends the account's last one.
- A request that's still arriving when its token ends gets 401, or 503 if it has taken more than a
  few seconds. One that's already being carried out may finish, and counts as having come first.
