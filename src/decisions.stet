// Checks the integration lead's choices, retirements and split cables against a board's wires, and
// makes the swap that they ask for. Nothing here reads or saves.
import error
import json { Json }
import server/row_ids { Id }
import ./access { Revisions }
import ./reattach { Swap }
import ./renames { Rename }
import ./wiring { Pin, Wire }

// A pin holds one wire at most, so its id names one end of one wire.
pub data Choice { from_pin_id: Int, to_pin_id: Int }

// The body of a swap or a preview.
pub data SwapRequest {
  revision_id: Id<Revisions>,
  from_revision_id: Id<Revisions>? = none,  // The one that the lead takes to be installed.
  choices: List<Choice> = [],
  retired_wire_ids: List<Int> = [],  // Wires that the new revision has no use for.
  split_cable_ids: List<Int> = [],   // Cables whose plugs may go to several connectors.
  renamed_connectors: List<Rename> = [],
  renamed_signals: List<Rename> = [],
}

// A null is refused, or a client that had lost the id would skip its check.
pub SwapRequest is Json { null_is_none = false }

// The swap has these choices, and no others.
pub spec fn has_choices(swap: Swap, choices: [Choice]) -> Bool {
  (every choice in choices { swap.choices.get(choice.from_pin_id) == choice.to_pin_id })
    and every from, to in swap.choices {
      any choice in choices { choice.from_pin_id == from and choice.to_pin_id == to }
    }
}

spec fn can_retire(wire_ids: [Int], on_board: [Wire]) -> Bool {
  every id in wire_ids {
    any wire in on_board { wire.id == id }
  }
}

spec fn can_split(cable_ids: [Int], on_board: [Wire]) -> Bool {
  every id in cable_ids {
    any wire in on_board { wire.cable_id == id }
  }
}

// The swap may split these cables, and no others.
pub spec fn has_split_cables(swap: Swap, cable_ids: [Int]) -> Bool {
  every id: Int { swap.split_cable_ids.has(id) == cable_ids.has(id) }
}

spec fn is_wired(pin_id: Int, board_id: Int, kept: [Wire]) -> Bool {
  any wire in kept {
    (wire.a.id == pin_id and wire.a.board_id == board_id)
      or (wire.b.id == pin_id and wire.b.board_id == board_id)
  }
}

// Each choice is from a different wired pin of the board, to a different pin of the new revision.
spec fn can_choose(choices: [Choice], board_id: Int, pins: [Pin], kept: [Wire]) -> Bool {
  every i, choice in choices {
    is_wired(choice.from_pin_id, board_id, kept)
      and (any pin in pins { pin.id == choice.to_pin_id })
      and every j in 0..i {
        choices[j].from_pin_id != choice.from_pin_id and choices[j].to_pin_id != choice.to_pin_id
      }
  }
}

// Returns the swap to plan, and the wires that it leaves out because they're retired.
pub fn apply(
  board_id: Int,
  take pins: List<Pin>,
  on_board: [Wire],
  choices: [Choice],
  retired_wire_ids: [Int],
  split_cable_ids: [Int],
) -> (Swap, List<Wire>) {
  spec kept = on_board.filter(wire => not retired_wire_ids.has(wire.id))

  // Each wire is either planned, or retired at the lead's word.
  claim if succeeds {
    (swap, retired) = result
    swap.wires == kept and retired == on_board.filter(wire => retired_wire_ids.has(wire.id))
  }

  claim if succeeds {
    (swap, _) = result
    swap.board_id == board_id
      and swap.pins == pins
      and has_choices(swap, choices)
      and swap.has_valid_choices()
      and has_split_cables(swap, split_cable_ids)
  }

  // It fails exactly when a retirement, a choice or a split cable can't apply.
  claim succeeds
    == (can_retire(retired_wire_ids, on_board)
      and can_choose(choices, board_id, pins, kept)
      and can_split(split_cable_ids, on_board))

  retired_ids = Set.of(retired_wire_ids)
  error.check(
    Set.of(on_board.map(wire => wire.id)).has_all(retired_ids),
    "A retired wire must be on this board.",
    "no_such_wire",
  )

  var swap = Swap { board_id, pins, wires: on_board.filter(wire => not retired_ids.has(wire.id)) }
  add_choices(edit swap, choices)

  swap.split_cable_ids = Set.of(split_cable_ids)
  error.check(
    Set.of(on_board.map(wire => wire.cable_id)).has_all(swap.split_cable_ids),
    "A cable that may be split must have a wire on this board.",
    "no_such_cable",
  )
  (swap, on_board.filter(wire => retired_ids.has(wire.id)))
}

// A choice that can't apply is refused, since ignoring it would put a wire somewhere else.
fn add_choices(edit swap: Swap, choices: [Choice]) {
  proved require swap.choices.is_empty()
  claim succeeds == can_choose(choices, swap.board_id, swap.pins, swap.wires)
  claim if succeeds { has_choices(swap, choices) and swap.has_valid_choices() }

  ends = swap.wires.flat_map(wire => [wire.a, wire.b]).filter(end => end.board_id == swap.board_id)
  var old_ids = Set.of(ends.map(end => end.id)), new_ids = Set.of(swap.pins.map(pin => pin.id))
  prove every id: Int { old_ids.has(id) == is_wired(id, swap.board_id, swap.wires) }
  for i, choice in choices {
    invariant every id: Int {
      old_ids.has(id)
        == (is_wired(id, swap.board_id, swap.wires)
          and every j in 0..i { choices[j].from_pin_id != id })
    }

    invariant every id: Int {
      new_ids.has(id)
        == ((any pin in swap.pins { pin.id == id })
          and every j in 0..i { choices[j].to_pin_id != id })
    }

    error.check(
      old_ids.swap_remove(choice.from_pin_id),
      "Each choice must be from a different pin of this board, with a wire that isn't retired.",
      code: "bad_choice",
    )
    error.check(
      new_ids.swap_remove(choice.to_pin_id),
      "Each choice must be to a different pin of the new revision.",
      code: "bad_choice",
    )
    swap.choices[choice.from_pin_id] = choice.to_pin_id
  }
}
