# Notes

## Open questions
- **Should a repeated revocation end a newer token?** Say an account is revoked, is given a new token,
  and the revocation is sent again under the same idempotency key. Rule 11 forbids the stored 204,
  so we revoke the new token too. We could refuse the repeat instead.
- **Should there be a limit on the deleted wires that wait for a swap?** There's none, and a swap has
  to fit its whole list in one reply. It took 150,000 with ten-letter names, and 30,000 with the
  longest. At 200,000 and 40,000 it got a 5xx, though a deleted wire should never block a swap.
  Only deleting cables or wiring the pins again would then clear them.

## Rules that must always hold
1. A pin never holds more than one wire.
2. Every wire has two ends, on two different pins of boards as they're installed now.
3. No wire joins pins of different declared voltages, or two outputs.
4. A swap is all or nothing. If any wire is unresolved, the old board stays with all its connections.
5. A swap never loses a wire, or moves it to another signal, direction or voltage, unless the
   integration lead said so. It never moves an end that's on another board.
6. The workshop is never told to keep a cable that no longer fits.
7. Only the integration lead swaps a board, and only leads change the register.
8. A token that has been revoked or replaced does nothing more, even in a request that it had begun.
9. The workshop is never told to keep, or only to repin, a cable that has a deleted wire still to be
   reported.
10. No deleted wire is reported twice, or missed by the swap that should report it, even if its
    deletion races a swap.
11. When revoking an account's token replies 204, nothing signs in as that account until it's given
    a new one.

## Other rules
- A connector's name and part decide whether a plug fits. Its count of pins doesn't, since leads often
  record only the pins in use.
- A wire whose own pin hasn't moved stays there, even if the rest of its cable goes to another
  connector.
- The integration lead resolves a wire by a choice or a retirement. A chosen pin may carry another
  signal, as after a renaming, but rule 3 still holds.
- Any lead may change any subsystem's records.
- A swap is of one board. So a wire whose two boards both go from 3.3 V to 5 V has to be retired and
  recorded again.
- A pin with no declared voltage may be wired to any voltage. In a swap, it only matches another
  pin with none.
- Rule 3 also holds when a wire is first recorded. The two ends' signals may differ, as TX and RX do,
  and both ends may be on one board.
- Names, signals and pin numbers are text of 1 to 100 visible characters, with no space at either
  end. A zero-width or no-break space is refused, as is an emoji with a variation selector. They're
  compared exactly, so `SDA` isn't `sda`. Every pin has a signal, so call a spare `NC`.
- Voltages may be negative, and have up to three decimal places. More are refused, and not rounded.
- Boards' and cables' names are unique, as are a board's labels, a revision's connector names and a
  connector's pin numbers.
- A revision has at most 200 connectors and 2,000 pins, and each connector has a pin.
- A revision can't be edited. To correct one, record another and swap it in. A swap may also go back
  to an earlier revision, but not to the installed one.
- A choice or a retirement that can't apply refuses the whole swap, with 400. A wire that's named
  twice is retired once.
- A swap that was refused is planned afresh if it's sent again, even under the same idempotency key.
- The workshop's list takes the register as built, so work through the lists in order. A cable whose
  wires are all retired is listed as `remake`, with nothing left in it.
- A deleted wire frees its pins at once, is in no list of wires, and never blocks a swap or another
  deletion. A swap can't retire it.
- A board that's deleted and recorded again has new pins, so wiring them undoes no deletion.
- A swap's list never changes afterward, and swaps are never deleted.
- A revision can't be deleted once it has been installed, except with its board. A board can't be
  deleted while it has wires or once it has been swapped, and a cable can't while it has wires.
- A new token ends the account's last one.
- A request that's still arriving when its token ends gets 401, or 503 if it has taken more than a
  few seconds. One that's already being carried out may finish, and counts as having come first.
