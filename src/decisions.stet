// What the integration lead asks for in a swap. This checks their decisions against the board's
// wires and pins, and makes the swap for the planner. Nothing here reads or saves.
import error
import json { Json }
import server/row_ids { Id }
import ./access { Revisions }
import ./reattach { Swap }
import ./renames { Rename, Renames }
import ./wiring { Pin, Wire }

// A pin holds one wire at most, so its id names one end of one wire.
pub data Choice { from_pin_id: Int, to_pin_id: Int }

// The body of a swap or a preview.
pub data SwapRequest {
  revision_id: Id<Revisions>,
  from_revision_id: Id<Revisions>? = none,  // The one that the lead takes to be installed.
  choices: List<Choice> = [],
  retired_wire_ids: List<Int> = [],  // Wires that the new revision has no use for.
  split_cable_ids: List<Int> = [],   // Cables whose plugs may go to several connectors.
  renamed_connectors: List<Rename> = [],
  renamed_signals: List<Rename> = [],
}

// A null is refused, or a client that had lost the id would skip its check.
pub SwapRequest is Json { null_is_none = false }

pub fn SwapRequest.has_renames(self) -> Bool {
  not @renamed_connectors.is_empty() or not @renamed_signals.is_empty()
}

// Returns the swap to plan, and the wires that it leaves out because they're retired. It fails for
// the first decision that can't apply.
pub fn apply(
  request: SwapRequest,
  board_id: Int,
  on_board: [Wire],
  old_pins: [Pin],
  take new_pins: List<Pin>,
) -> (Swap, List<Wire>) {
  spec unretired = on_board.filter(wire => not request.retired_wire_ids.has(wire.id))

  // Each wire is either planned, or retired at the lead's word.
  claim if succeeds {
    (swap, retired) = result
    swap.wires == unretired
      and retired == on_board.filter(wire => request.retired_wire_ids.has(wire.id))
  }

  claim if succeeds {
    (swap, _) = result
    swap.board_id == board_id
      and swap.pins == new_pins
      and has_decisions(swap, request)
      and swap.has_valid_choices()
  }

  claim succeeds
    == (can_retire(request.retired_wire_ids, on_board)
      and can_choose(request.choices, board_id, new_pins, unretired)
      and can_split(request.split_cable_ids, on_board)
      and renames.can_rename_connectors(request.renamed_connectors, old_pins, new_pins)
      and renames.can_rename_signals(request.renamed_signals, old_pins, new_pins))

  (kept, retired) = retire(request.retired_wire_ids, on_board)
  choices = checked_choices(request.choices, board_id, new_pins, kept)
  split_cable_ids = checked_splits(request.split_cable_ids, on_board)
  renamed = Renames.checked(request.renamed_connectors, request.renamed_signals, old_pins, new_pins)
  (
    Swap { board_id, pins: new_pins, wires: kept, choices, split_cable_ids, renames: renamed },
    retired,
  )
}

// The swap has the request's choices, split cables and renames, and no others.
pub spec fn has_decisions(swap: Swap, request: SwapRequest) -> Bool {
  has_choices(swap.choices, request.choices)
    and (every id: Int {
      swap.split_cable_ids.has(id) == request.split_cable_ids.has(id)
    })
    and swap.renames.connectors == request.renamed_connectors
    and swap.renames.signals == request.renamed_signals
}

// ## Retirements and split cables

spec fn can_retire(wire_ids: [Int], on_board: [Wire]) -> Bool {
  every id in wire_ids {
    any wire in on_board { wire.id == id }
  }
}

// Returns the wires that are kept, and those that are retired.
fn retire(wire_ids: [Int], on_board: [Wire]) -> (List<Wire>, List<Wire>) {
  claim succeeds == can_retire(wire_ids, on_board)
  claim if succeeds {
    (kept, retired) = result
    kept == on_board.filter(wire => not wire_ids.has(wire.id))
      and retired == on_board.filter(wire => wire_ids.has(wire.id))
  }

  ids = Set.of(wire_ids)
  error.check(
    Set.of(on_board.map(wire => wire.id)).has_all(ids),
    "A retired wire must be on this board.",
    "no_such_wire",
  )
  (on_board.filter(wire => not ids.has(wire.id)), on_board.filter(wire => ids.has(wire.id)))
}

spec fn can_split(cable_ids: [Int], on_board: [Wire]) -> Bool {
  every id in cable_ids {
    any wire in on_board { wire.cable_id == id }
  }
}

fn checked_splits(cable_ids: [Int], on_board: [Wire]) -> Set<Int> {
  claim succeeds == can_split(cable_ids, on_board)
  claim if succeeds {
    every id: Int { result.has(id) == cable_ids.has(id) }
  }

  ids = Set.of(cable_ids)
  error.check(
    Set.of(on_board.map(wire => wire.cable_id)).has_all(ids),
    "A cable that may be split must have a wire on this board.",
    "no_such_cable",
  )
  ids
}

// ## Choices

spec fn is_wired(pin_id: Int, board_id: Int, kept: [Wire]) -> Bool {
  any wire in kept {
    (wire.a.id == pin_id and wire.a.board_id == board_id)
      or (wire.b.id == pin_id and wire.b.board_id == board_id)
  }
}

// Each choice is from a different wired pin of the board, to a different pin of the new revision.
spec fn can_choose(choices: [Choice], board_id: Int, pins: [Pin], kept: [Wire]) -> Bool {
  every i, choice in choices {
    is_wired(choice.from_pin_id, board_id, kept)
      and (any pin in pins { pin.id == choice.to_pin_id })
      and every j in 0..i {
        choices[j].from_pin_id != choice.from_pin_id and choices[j].to_pin_id != choice.to_pin_id
      }
  }
}

// `chosen` has these choices, and no others.
spec fn has_choices(chosen: Map<Int, Int>, choices: [Choice]) -> Bool {
  (every choice in choices { chosen.get(choice.from_pin_id) == choice.to_pin_id })
    and every from, to in chosen {
      any choice in choices { choice.from_pin_id == from and choice.to_pin_id == to }
    }
}

// A choice that can't apply is refused, since ignoring it would put a wire somewhere else.
fn checked_choices(choices: [Choice], board_id: Int, pins: [Pin], kept: [Wire]) -> Map<Int, Int> {
  claim succeeds == can_choose(choices, board_id, pins, kept)
  claim if succeeds { has_choices(result, choices) }

  ends = kept.flat_map(wire => [wire.a, wire.b]).filter(end => end.board_id == board_id)
  var old_ids = Set.of(ends.map(end => end.id)), new_ids = Set.of(pins.map(pin => pin.id))
  prove every id: Int { old_ids.has(id) == is_wired(id, board_id, kept) }

  var chosen = Map<Int, Int>()
  for i, choice in choices {
    invariant every id: Int {
      old_ids.has(id)
        == (is_wired(id, board_id, kept) and every j in 0..i { choices[j].from_pin_id != id })
    }

    invariant every id: Int {
      new_ids.has(id)
        == ((any pin in pins { pin.id == id }) and every j in 0..i { choices[j].to_pin_id != id })
    }

    error.check(
      old_ids.swap_remove(choice.from_pin_id),
      "Each choice must be from a different pin of this board, with a wire that isn't retired.",
      code: "bad_choice",
    )
    error.check(
      new_ids.swap_remove(choice.to_pin_id),
      "Each choice must be to a different pin of the new revision.",
      code: "bad_choice",
    )
    chosen[choice.from_pin_id] = choice.to_pin_id
  }

  chosen
}
