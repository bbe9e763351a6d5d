# Notes

## Open questions
None.

## Rules that must always hold
1. A pin never holds more than one wire.
2. Every wire has two ends, on two different pins of boards as they're installed now.
3. No wire joins pins of different declared voltages, or two outputs.
4. A swap is all or nothing. If any wire is unresolved, the old board stays with all its connections.
5. A swap never loses a wire, or moves it to another signal, direction or voltage, unless the
   integration lead said so. It never moves an end that's on another board.
6. The workshop is never told to keep a cable that no longer fits.
7. Only the integration lead swaps a board, and only leads change the register.
8. A token that has been revoked or replaced does nothing more, even in a request that it had begun.
9. The workshop is never told to keep, or only to repin, a cable that has a deleted wire still to be
   reported.
10. No deleted wire is reported twice, or missed by the swap that should report it, even if its
    deletion races a swap.
11. When revoking an account's token replies 204, nothing signs in as that account until it's given
    a new one.
12. No swap splits a plug unless the integration lead named its cable.
13. No rename changes an end's direction or voltage, or lets a swap break rule 3.
14. Whenever an end follows a renamed connector, the workshop is told to relabel its cable.
15. A correction changes only the fields that were sent, of the one pin that was named.
16. A correction that's refused changes nothing.
17. Nothing in a revision is ever edited, apart from a pin's voltage and direction.
18. No new wire is missed or reported twice, even if recording it races a swap.
19. A swap that names the revision it's from never replaces any other.
20. Every list that a swap saves can be fetched.
21. A correction that would make its pin's wire unsafe is refused, with 409.

## Other rules
- A connector's count of pins doesn't matter to whether a plug fits, since leads often record only the
  pins in use.
- Cables that shared an old connector may go on sharing one, and still be kept.
- A wire whose own pin hasn't moved stays there, even if the rest of its plug goes to another
  connector. That splits the plug.
- An end that gets a pin counts toward a split, even if its wire is unsafe or its other end is stuck.
  So one end can be reported both for an unsafe choice and as `split_plug`.
- An end follows a renamed connector if it goes from the old name to the new one, even by a choice.
  A retired or deleted wire follows none.
- A signal that isn't renamed keeps its name, even if another is renamed to it.
- A chosen pin may carry another signal, but rule 3 still holds.
- Any lead may change any subsystem's records.
- A swap is of one board. So a wire whose two boards both go from 3.3 V to 5 V has to be retired and
  recorded again, or have one end's voltage cleared by a correction first.
- A pin with no declared voltage may be wired to any voltage. In a swap, it only matches another
  pin with none.
- Rule 3 also holds when a wire is first recorded. The two ends' signals may differ, as TX and RX do,
  and both ends may be on one board.
- Names, signals and pin numbers are text of 1 to 100 visible characters, with no space at either
  end. A zero-width or no-break space is refused, as is an emoji with a variation selector. They're
  compared exactly, so `SDA` isn't `sda`. Every pin has a signal, so call a spare `NC`.
- Voltages may be negative, and have up to three decimal places. More are refused, and not rounded.
- Boards' and cables' names are unique, as are a board's labels, a revision's connector names and a
  connector's pin numbers.
- A revision has at most 200 connectors and 2,000 pins, and each connector has a pin.
- To correct anything in a revision but a voltage or a direction, record another and swap it in. A
  swap may also go back to an earlier revision, but not to the installed one.
- A correction with a bad body gets 400, even if its pin is unknown.
- Nothing records who corrected a pin, or what it had before. If two set one field, the later wins.
- A choice or a retirement that can't apply refuses the whole swap, with 400. A wire that's named
  twice is retired once.
- A `from_revision_id` that's null gets the 400 of any malformed body. Only the revision is compared,
  so a swap isn't stale if its board has been swapped away and back, or its wires or pins have changed.
- If a swap has several faults, the 400 is for the first of these: retirements, choices,
  `split_cable_ids`, renames.
- A rename may be of a connector or a signal that has no wire. One that isn't two strings, `from` and
  `to`, gets the 400 of any malformed body.
- A cable in `split_cable_ids` has a wire on the board even if this swap retires it, but not if it's
  deleted.
- A swap that was refused is planned afresh if it's sent again, even under the same idempotency key.
- The workshop's list takes the register as built, apart from its new wires, so work through the
  lists in order. A cable whose wires are all retired is listed as `remake`, with nothing left in it.
- A deleted wire frees its pins at once, is in no list of wires, and never blocks a swap, a correction
  or another deletion. A swap can't retire it.
- A new wire is carried over like any other, so it can block a swap, split a plug, join another
  cable's connector or have its cable relabeled.
- There's no limit on the deleted wires that wait for a swap. README.md gives the measured ceiling.
- A board that's deleted and recorded again has new pins, so wiring them undoes no deletion, and no
  deleted wire is waiting on them.
- A swap's list never changes afterward, and swaps are never deleted.
- A revision can't be deleted once it has been installed, except with its board. A board can't be
  deleted while it has wires or once it has been swapped, and a cable can't while it has wires.
- A new token ends the account's last one.
- A repeated revocation ends a newer token too, even under the same idempotency key.
- A request that's still arriving when its token ends gets 401, or 503 if it has taken more than a
  few seconds. One that's already being carried out may finish, and counts as having come first.
