// A swap that's ready to go ahead. planning.stet makes one, listing.stet works out the workshop's
// list for it, and swaps.stet installs it.
import ./reattach { Move }
import ./renames { Renames }
import ./wiring { Wire }

pub data PlannedSwap {
  board_id: Int,
  from_revision_id: Int,
  to_revision_id: Int,
  moves: List<Move>,    // One for each wire that's carried over.
  retired: List<Wire>,  // The board's other wires.
  renames: Renames,
}

// Returns these wires as the swap leaves them, without the ones that it retires.
pub fn PlannedSwap.carry_over(self, wires: [Wire]) -> List<Wire> {
  claim result.map(wire => (wire.id, wire.cable_id))
    == wires
      .filter(wire => every gone in @retired { gone.id != wire.id })
      .map(wire => (wire.id, wire.cable_id))
  claim every wire in result {
    (any move in @moves {
      move.wire.id == wire.id and move.a == wire.a and move.b == wire.b
    }) or (wires.has(wire) and every move in @moves { move.wire.id != wire.id })
  }

  kept = wires.filter(wire => @retired.all(gone => gone.id != wire.id))
  kept.map(wire => match @moves.first_where(move => move.wire.id == wire.id) {
    some(move) => Wire { ..wire, a: move.a, b: move.b }
    none => wire
  })
}
