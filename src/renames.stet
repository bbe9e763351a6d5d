// The names that a swap changes, at the integration lead's word. Nothing here reads or saves.
import error
import json { Json }
import ./wiring { Pin }

// These aren't Names, since a stored name that would now be refused can still be renamed.
pub data Rename { from: Text, to: Text }
pub Rename is Json

// They apply all at once, to one board.
pub type Renames { pub readonly board_id: Int, pub readonly signals: List<Rename> }
  claim has_distinct_froms(@signals)

pub fn Renames.empty() -> Renames { Renames { board_id: 0, signals: [] } }

// ## Checking

spec fn has_distinct_froms(renames: [Rename]) -> Bool {
  every i in 0..renames.size {
    every j in 0..i { renames[i].from != renames[j].from }
  }
}

spec fn can_rename_signals(signals: [Rename], old_pins: [Pin], new_pins: [Pin]) -> Bool {
  has_distinct_froms(signals) and every rename in signals {
    rename.from != rename.to
      and (any pin in old_pins { pin.signal == rename.from })
      and any pin in new_pins { pin.signal == rename.to }
  }
}

// `old_pins` are all of the installed revision's, even those with no wire.
pub fn Renames.checked(
  board_id: Int,
  signals: [Rename],
  old_pins: [Pin],
  new_pins: [Pin],
) -> Renames {
  claim succeeds == can_rename_signals(signals, old_pins, new_pins)
  claim if succeeds { result.board_id == board_id and result.signals == signals }

  error.check(
    can_apply(
      signals,
      Set.of(old_pins.map(pin => pin.signal)),
      Set.of(new_pins.map(pin => pin.signal)),
    ),
    "Each signal rename must be from a different signal of the installed revision, to another name in the new one.",
    "bad_rename",
  )
  Renames { board_id, signals }
}

fn can_apply(renames: [Rename], old_names: Set<Text>, new_names: Set<Text>) -> Bool {
  Set.of(renames.map(rename => rename.from)).size == renames.size and renames.all(rename => {
    rename.from != rename.to and old_names.has(rename.from) and new_names.has(rename.to)
  })
}

// ## Following

pub spec fn is_listed(renames: [Rename], from: Str, to: Str) -> Bool {
  any rename in renames { rename.from == from and rename.to == to }
}

// Whether the name is renamed to this, or else isn't renamed and is this already.
pub spec fn becomes(renames: [Rename], from: Str, to: Str) -> Bool {
  is_listed(renames, from, to) or (to == from and every rename in renames { rename.from != from })
}

// Returns the only name by which this end finds its signal in the new revision.
pub fn Renames.signal_of(self, end: Pin) -> Str {
  claim if end.board_id == @board_id {
    becomes(@signals, end.signal, result)
  } else {
    result == end.signal
  }

  if end.board_id != @board_id { return end.signal }
  rename =
    @signals.first_where(each_rename => each_rename.from == end.signal) else return end.signal
  rename.to
}
