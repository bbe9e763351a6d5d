// The names that a swap changes, at the integration lead's word. Nothing here reads or saves.
import error
import json { Json }
import ./names
import ./wiring { Pin }

// These aren't Names, since a stored name that would now be refused can still be renamed.
pub data Rename { from: Text, to: Text }
pub Rename is Json

// They apply all at once.
pub type Renames { pub readonly connectors: List<Rename>, pub readonly signals: List<Rename> }
  claim has_distinct_froms(@connectors) and has_distinct_tos(@connectors)
  claim has_distinct_froms(@signals)

pub fn Renames.empty() -> Renames { Renames { connectors: [], signals: [] } }

// ## Checking

spec fn has_distinct_froms(renames: [Rename]) -> Bool {
  every i in 0..renames.size {
    every j in 0..i { renames[i].from != renames[j].from }
  }
}

spec fn has_distinct_tos(renames: [Rename]) -> Bool {
  every i in 0..renames.size {
    every j in 0..i { renames[i].to != renames[j].to }
  }
}

pub spec fn can_rename_connectors(connectors: [Rename], old_pins: [Pin], new_pins: [Pin]) -> Bool {
  has_distinct_froms(connectors) and has_distinct_tos(connectors) and every rename in connectors {
    rename.from != rename.to
      and (any pin in old_pins { pin.connector == rename.from })
      and any pin in new_pins { pin.connector == rename.to }
  }
}

pub spec fn can_rename_signals(signals: [Rename], old_pins: [Pin], new_pins: [Pin]) -> Bool {
  has_distinct_froms(signals) and every rename in signals {
    rename.from != rename.to
      and (any pin in old_pins { pin.signal == rename.from })
      and any pin in new_pins { pin.signal == rename.to }
  }
}

// `old_pins` are all of the installed revision's, even those with no wire.
pub fn Renames.checked(
  connectors: [Rename],
  signals: [Rename],
  old_pins: [Pin],
  new_pins: [Pin],
) -> Renames {
  claim succeeds
    == (can_rename_connectors(connectors, old_pins, new_pins)
      and can_rename_signals(signals, old_pins, new_pins))
  claim if succeeds {
    result.connectors == connectors and result.signals == signals
  }

  error.check(
    can_apply(
      connectors,
      Set.of(old_pins.map(pin => pin.connector)),
      Set.of(new_pins.map(pin => pin.connector)),
    ),
    "Each connector rename must be from a different connector of the installed revision, to another name in the new one.",
    "bad_rename",
  )
  error.check(
    names.are_distinct(connectors.map(rename => rename.to)),
    "Two connectors can't be renamed to the same one.",
    "bad_rename",
  )
  error.check(
    can_apply(
      signals,
      Set.of(old_pins.map(pin => pin.signal)),
      Set.of(new_pins.map(pin => pin.signal)),
    ),
    "Each signal rename must be from a different signal of the installed revision, to another name in the new one.",
    "bad_rename",
  )
  Renames { connectors, signals }
}

fn can_apply(renames: [Rename], old_names: Set<Text>, new_names: Set<Text>) -> Bool {
  names.are_distinct(renames.map(rename => rename.from)) and renames.all(rename => {
    rename.from != rename.to and old_names.has(rename.from) and new_names.has(rename.to)
  })
}

// ## Following
// Renames only apply to the board that's swapped, so each `end` here has to be on that one.

spec fn has_rename(renames: [Rename], from: Str, to: Str) -> Bool {
  any rename in renames { rename.from == from and rename.to == to }
}

// Whether the name is renamed to this, or else isn't renamed and is this already.
pub spec fn becomes(renames: [Rename], from: Str, to: Str) -> Bool {
  has_rename(renames, from, to) or (to == from and every rename in renames { rename.from != from })
}

// Returns the only name by which this end finds its signal in the new revision.
pub fn Renames.signal_of(self, end: Pin) -> Str {
  claim becomes(@signals, end.signal, result)

  rename =
    @signals.first_where(each_rename => each_rename.from == end.signal) else return end.signal
  rename.to
}

// Whether the pin is on the successor of the end's connector. That's the one that it's renamed to,
// or else the one with its name, unless another is renamed to that.
pub spec fn Renames.is_on_successor(self, end: Pin, pin: Pin) -> Bool {
  has_rename(@connectors, end.connector, pin.connector)
    or (pin.connector == end.connector and every rename in @connectors {
      rename.from != end.connector and rename.to != end.connector
    })
}

// Returns the name of the successor of the end's connector, though the new revision may not have
// it.
pub fn Renames.successor_of(self, end: Pin) -> Str? {
  claim every pin: Pin {
    @is_on_successor(end, pin) == (result is some(name) and name == pin.connector)
  }

  if @connectors.first_where(rename => rename.from == end.connector) is some(its_own) {
    return its_own.to
  }

  if @connectors.any(rename => rename.to == end.connector) { none } else { end.connector }
}
