// Reads a board's wires and pins, and plans the swap that the lead asks for. Nothing here saves.
part planning_rules

import error
import server/db { Tx }
import ./access
import ./boards { Board }
import ./decisions { SwapRequest }
import ./pins
import ./planned_swap { PlannedSwap }
import ./reattach { Unresolved }
import ./renames
import ./revisions { Revision }
import ./wires
import ./wiring { Pin, Wire }

pub type Verdict = ready(PlannedSwap) | blocked(List<Unresolved>)

pub fn plan_swap(edit tx: Tx, board: Board, request: SwapRequest) -> Verdict {
  claim if succeeds { may_replace(request, board) }
  claim if succeeds { was_planned(request, board, result) }
  claim if succeeds and result is :ready(swap) { keeps_wires(request, swap) }
  claim if succeeds and result is :ready(swap) { keeps_plugs(request, swap) }

  // Several of the planner's claims need this. It's about what a query returns, so no proof sees
  // it.
  tested claim before reattach.plan(swap) { swap.is_well_formed() }

  check_revisions(edit tx, board, request)
  board_id = board.id.value
  (from_revision_id, to_revision_id) = (board.installed_id().value, request.revision_id.value)
  on_board = wires.of_board(edit tx, board_id)
  new_pins = pins.of_revision(edit tx, to_revision_id)

  // Only renames are checked against these.
  old_pins: List<Pin> = if request.has_renames() {
    pins.of_revision(edit tx, from_revision_id)
  } else {
    []
  }

  (swap, retired) = decisions.apply(request, board_id, on_board, old_pins, new_pins)
  match reattach.plan(swap) {
    :ready(moves) => {
      prove every move in moves {
        permits(request, board_id, move.wire.a, move.a)
          and permits(request, board_id, move.wire.b, move.b)
      }

      :ready(PlannedSwap {
        board_id,
        from_revision_id,
        to_revision_id,
        moves,
        retired,
        renames: swap.renames,
      })
    }
    :blocked(unresolved) => :blocked(unresolved)
  }
}

// Fails unless the swap is from the board's installed revision, to another of its own.
fn check_revisions(edit tx: Tx, board: Board, request: SwapRequest) {
  claim if succeeds { may_replace(request, board) }

  its_revisions = access.revisions().where("board_id = {board.id}")
  revision = tx.find<Revision>(its_revisions, request.revision_id)
    else fail error.bad_request("The board has no such revision.", code: "no_such_revision")
  if request.from_revision_id is some(from) and from != board.installed_id() {
    fail error.conflict("The swap isn't from the installed revision.", code: "stale_revision")
  }

  if board.installed_revision_id == revision.id {
    fail error.conflict("That revision is already installed.", code: "already_installed")
  }
}
