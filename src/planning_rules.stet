// What a planned swap owes to the lead's request. Only claims use this.
part of planning

// Rule 7: a swap that names the revision it's from never replaces any other.
pub spec fn may_replace(request: SwapRequest, board: Board) -> Bool {
  request.from_revision_id is none or request.from_revision_id == board.installed_revision_id
}

// The verdict is the planner's, on the wires that were read for this board, the pins that were read
// for the revision that was asked for, and the lead's own decisions.
pub spec fn was_planned(request: SwapRequest, board: Board, verdict: Verdict) -> Bool {
  any wires.of_board(_, board_id) returned on_board {
    any pins.of_revision(_, revision_id) returned new_pins {
      any reattach.plan(swap) returned plan {
        board_id == board.id.value
          and revision_id == request.revision_id.value
          and swap.board_id == board_id
          and swap.pins == new_pins
          and swap.wires == on_board.filter(wire => not request.retired_wire_ids.has(wire.id))
          and decisions.has_decisions(swap, request)
          and match verdict {
            :ready(planned) => plan == :ready(planned.moves)
              and planned.board_id == board_id
              and planned.from_revision_id == board.installed_revision_id?.value
              and planned.to_revision_id == revision_id
              and planned.retired == on_board.filter(wire => request.retired_wire_ids.has(wire.id))
              and planned.renames == swap.renames
            :blocked(unresolved) => plan == :blocked(unresolved)
          }
      }
    }
  }
}

// ## The harms, without the planner

// Rule 5: each of the board's wires is retired by name, or carried over.
pub spec fn keeps_wires(request: SwapRequest, swap: PlannedSwap) -> Bool {
  any wires.of_board(_, board_id) returned on_board {
    board_id == swap.board_id and every wire in on_board { accounts_for(request, swap, wire) }
  }
}

spec fn accounts_for(request: SwapRequest, swap: PlannedSwap, wire: Wire) -> Bool {
  if request.retired_wire_ids.has(wire.id) { return swap.retired.has(wire) }
  not swap.retired.has(wire) and any move in swap.moves {
    move.wire == wire
      and permits(request, swap.board_id, wire.a, move.a)
      and permits(request, swap.board_id, wire.b, move.b)
  }
}

// The end stays if it's on another board. Otherwise it's where the lead put it, or else as it was
// apart from a rename of its signal. So no rename changes its direction or voltage.
spec fn permits(request: SwapRequest, board_id: Int, from: Pin, to: Pin) -> Bool {
  if from.board_id != board_id { return to == from }
  (renames.becomes(request.renamed_signals, from.signal, to.signal)
      and to.direction == from.direction
      and to.volts == from.volts)
    or any choice in request.choices { choice.from_pin_id == from.id and choice.to_pin_id == to.id }
}

// Rule 6: no plug is split, unless the lead named its cable.
pub spec fn keeps_plugs(request: SwapRequest, swap: PlannedSwap) -> Bool {
  every move in swap.moves {
    request.split_cable_ids.has(move.wire.cable_id)
      or reattach.has_whole_plugs(move, swap.moves, swap.board_id)
  }
}
