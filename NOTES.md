# Notes

## Open questions
None.

## Rules that must always hold
1. A pin never holds more than one wire.
2. Every wire has two ends, on two different pins of boards as they're installed now.
3. No wire joins pins of different declared voltages, or two outputs. A wire, a correction or a swap
   that would make one do so gets 409, whatever was chosen or renamed.
4. A swap is all or nothing. If any wire is unresolved, the old board stays with all its connections.
5. A swap only drops a wire that the integration lead retired. An end keeps its direction, its
   voltage and, apart from a rename, its signal, unless the lead chose its pin. An end on another
   board never moves.
6. No swap splits a plug unless the integration lead named its cable.
7. A swap that names the revision it's from never replaces any other.
8. The workshop is never told to keep a cable that no longer fits, or to keep or only repin one that
   has a deleted wire still to be reported.
9. No deleted or new wire is reported twice, or missed by the swap that should report it, even if
   deleting or recording it races a swap.
10. Whenever an end follows a renamed connector, the workshop is told to relabel its cable.
11. Every list that a swap saves can be fetched.
12. Only a correction edits a revision. It changes just the voltage or the direction that was sent,
    of the one pin that was named, and nothing if it's refused.
13. Only the integration lead swaps a board, and only leads change the register.
14. A token that has been revoked or replaced does nothing more, even in a request that it had begun.
    After a revocation's 204, nothing signs in as that account until it's given a new token.

## Other rules

### Records
- Any lead may change any subsystem's records.
- Names, signals and pin numbers are text of 1 to 100 visible characters, with no space at either
  end. A zero-width or no-break space is refused, as is an emoji with a variation selector. They're
  compared exactly, so `SDA` isn't `sda`.
- Boards' and cables' names are unique, as are a board's labels, a revision's connector names and a
  connector's pin numbers.
- Every connector has a pin, and every pin has a signal, so call a spare `NC`.
- Voltages may be negative, and have up to three decimal places. More are refused, and not rounded.
- A pin with no declared voltage may be wired to any voltage. In a swap, it only matches another
  pin with none.
- A wire's two signals may differ, as TX and RX do, and both its ends may be on one board.
- A correction takes the same values as a new revision. A bad body gets 400, and otherwise an unknown
  pin gets 404.
- Nothing records who corrected a pin, or what it had before. If two set one field, the later wins.
- A revision can't be deleted once it has been installed, except with its board. A board can't be
  deleted while it has wires or once it has been swapped, and a cable can't while it has wires.

### Swaps
- A swap may go back to an earlier revision, but not to the installed one.
- A swap is of one board. So a wire whose two boards both go from 3.3 V to 5 V has to be retired and
  recorded again, or have one end's voltage cleared by a correction first.
- A decision that can't apply refuses the whole swap. If there are several, the 400 is for the first
  of these: retirements, choices, `split_cable_ids`, renames.
- A wire that's named twice is retired once.
- A cable in `split_cable_ids` has a wire on the board even if this swap retires it, but not if it's
  deleted.
- An end that gets a pin counts toward a split, even if its wire is unsafe or its other end is stuck.
  So one end can be reported both for an unsafe choice and as `split_plug`.
- A rename may be of a connector or a signal that has no wire. A signal that isn't renamed keeps its
  name, even if another is renamed to it.
- A rename that isn't two strings, `from` and `to`, gets the 400 of any malformed body, and so does a
  `from_revision_id` that's null.
- A swap isn't stale if its board has been swapped away and back, or its wires or pins have changed.
  `stale_revision` comes after `no_such_revision`, and before `already_installed` and any decision.
- A swap that was refused is planned afresh if it's sent again, even under the same idempotency key.

### The workshop's list
- A list takes the register as built, apart from its new wires, so work through the lists in order.
- A connector's count of pins doesn't matter to whether a plug fits, since leads often record only the
  pins in use.
- An end follows a renamed connector if it goes from the old name to the new one, even by a choice.
  A retired or deleted wire follows none.
- A deleted wire frees its pins at once, is in no list of wires, and never blocks a swap, a correction
  or another deletion. A swap can't retire it.
- A board that's deleted and recorded again has new pins, so wiring them undoes no deletion, and no
  deleted wire is waiting on them.
- A new wire is carried over like any other, so it can block a swap, split a plug, share another
  cable's connector or have its cable relabeled.

### Tokens
- A new token ends the account's last one.
- A request that's still arriving when its token ends gets 401, or 503 if it has taken more than a
  few seconds. One that's already being carried out may finish, and counts as having come first.
