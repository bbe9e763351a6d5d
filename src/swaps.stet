// The routes that replace a board's installed revision with another.
import error
import json { Json }
import server/db { Tx }
import server/http
import server/row_ids { Id }
import server/verbs { Verbs }
import ./access { Boards, Member, Revisions }
import ./boards { Board }
import ./reattach { Plan, Unresolved }
import ./revisions { Revision }
import ./wires
import ./workshop { Job }

pub fn add_routes(edit router: http.Router<Text>) {
  router.query("POST /boards/:id/swaps/preview", preview)
}

data NewSwap is Json { revision_id: Id<Revisions> }

fn plan_swap(edit tx: Tx, board: Board, new: NewSwap) -> Plan {
  revision = tx.find<Revision>(access.revisions().where("board_id = {board.id}"), new.revision_id)
    else fail error.bad_request("The board has no such revision.", code: "no_such_revision")
  if board.installed_revision_id == revision.id {
    fail error.conflict("That revision is already installed.", code: "already_installed")
  }

  reattach.plan(reattach.Swap {
    board_id: board.id.value,
    pins: wires.pins_of_revision(edit tx, revision.id.value),
    wires: wires.of_board(edit tx, board.id.value),
  })
}

data Preview is Json { is_ready: Bool, unresolved: List<Unresolved>, cables: List<Job> }

fn preview(_: Member, edit tx: Tx, id: Id<Boards>, new: NewSwap) -> Preview {
  board = boards.find(edit tx, id)
  match plan_swap(edit tx, board, new) {
    :ready(moves) => Preview { is_ready: true, unresolved: [], cables: workshop.jobs(moves) }
    :blocked(unresolved) => Preview { is_ready: false, unresolved, cables: [] }
  }
}
