// The routes that replace a board's installed revision with another.
import error
import format
import json { Json }
import sql { Row }
import server/db { Page, Tx }
import server/http
import server/owned
import server/row
import server/row_ids { Id }
import server/verbs { Verbs }
import ./access { Boards, IntegrationLead, Member, Revisions }
import ./boards { Board }
import ./decisions { Choice }
import ./reattach { Move, Plan, Unresolved }
import ./revisions { Revision }
import ./wires
import ./wiring { Wire }
import ./workshop { Job }

pub fn add_routes(edit router: http.Router<Text>) {
  // A plan compares every wire with every pin, which is slow on the largest boards.
  router.with(http.Options { max_body: 500_000, cpu: 5s }, large => {
    large.query("POST /boards/:id/swaps/preview", preview)
    large.change("POST /boards/:id/swaps", swap_board)
  })

  router.read("GET /swaps", list_swaps)
  router.query("GET /swaps/:id", show_swap)
}

// ## Planning

data NewSwap is Json {
  revision_id: Id<Revisions>,
  choices: List<Choice> = [],
  retired_wire_ids: List<Int> = [],  // Wires that the new revision has no use for.
}

// Returns the plan for the board's wires, apart from the retired ones, and then those.
fn plan_swap(edit tx: Tx, board: Board, new: NewSwap) -> (Plan, List<Wire>) {
  revision = tx.find<Revision>(access.revisions().where("board_id = {board.id}"), new.revision_id)
    else fail error.bad_request("The board has no such revision.", code: "no_such_revision")
  if board.installed_revision_id == revision.id {
    fail error.conflict("That revision is already installed.", code: "already_installed")
  }

  on_board = wires.of_board(edit tx, board.id.value)
  pins = wires.pins_of_revision(edit tx, new.revision_id.value)
  (swap, retired) =
    decisions.apply(board.id.value, pins, on_board, new.choices, new.retired_wire_ids)
  (reattach.plan(swap), retired)
}

data Preview is Json { is_ready: Bool, unresolved: List<Unresolved>, cables: List<Job> }

fn preview(_: Member, edit tx: Tx, id: Id<Boards>, new: NewSwap) -> Preview {
  board = boards.find(edit tx, id)
  (plan, retired) = plan_swap(edit tx, board, new)
  match plan {
    :ready(moves) => Preview {
      is_ready: true,
      unresolved: [],
      cables: workshop.jobs(moves, retired),
    }
    :blocked(unresolved) => Preview { is_ready: false, unresolved, cables: [] }
  }
}

// ## Swapping

type Outcome = swapped(Swap) | refused(Refusal)

// This has the fields of any other error, and the report.
data Refusal is Json { error: Literal, code: Literal, unresolved: List<Unresolved> }

// Swaps are never deleted, and a refusal isn't kept for repeats.
Swap is row_ids.Searchable { skip cables }
Refusal is row_ids.Searchable { skip unresolved }

Outcome is http.Reply {
  fn respond(take self) -> http.Response {
    match self {
      :swapped(swap) => http.json(201, json.encode(swap))
      :refused(refusal) => http.json(409, json.encode(refusal))
    }
  }
}

// The plan is made afresh in the transaction that saves it, so an earlier preview can't be stale.
fn swap_board(lead: IntegrationLead, edit tx: Tx, id: Id<Boards>, new: NewSwap) -> Outcome {
  // Only a plan that's ready is installed, and nothing else here writes.
  claim before install(_, _, _, _, saved, _) {
    any reattach.plan(_) returned :ready(planned) { planned == saved }
  }

  claim never uses db.Db.write except [install]

  board = boards.find(edit tx, id)
  (plan, retired) = plan_swap(edit tx, board, new)
  match plan {
    :ready(moves) => :swapped(install(lead, edit tx, board, new.revision_id, moves, retired))
    :blocked(unresolved) => :refused(Refusal {
      error: "Some wires are unresolved, so the old revision stays installed.",
      code: "unresolved",
      unresolved,
    })
  }
}

fn install(
  lead: IntegrationLead,
  edit tx: Tx,
  board: Board,
  revision_id: Id<Revisions>,
  moves: [Move],
  retired: [Wire],
) -> Swap {
  retired_ids = retired.map(wire => wire.id)
  tx.execute("delete from {access.wires_to_swap(lead)} where id = any({retired_ids})")
  for move in moves {
    tx.must_change("""
      update {access.wires_to_swap(lead)} set a_pin_id = {move.a.id}, b_pin_id = {move.b.id}
      where id = {move.wire.id}
      """)
  }

  tx.must_change("""
    update {access.boards_to_swap(lead)} set installed_revision_id = {revision_id}
    where id = {board.id}
    """)

  from = board.installed_revision_id else panic("a board that has a revision has one installed")
  cables = json.AsText(workshop.jobs(moves, retired))
  row.required(tx.execute_one<SwapRow>("""
    insert into {access.swaps_for(lead)}
      (board_id, from_revision_id, to_revision_id, account_id, cables)
    values ({board.id}, {from}, {revision_id}, {access.account_id(lead)}, {cables}) returning *
    """))
    .shown()
}

// ## Past swaps

data Summary is Json, Row {
  id: Int,
  board_id: Int,
  from_revision_id: Int,
  to_revision_id: Int,
  account_id: Int,
  swapped_at: Moment,
}

// The workshop's list is kept as it was made, since the wires may change again.
data SwapRow is Row { summary: Summary, cables: json.AsText<List<Job>> }
data Swap is Json { summary: format.Flat<Summary>, cables: List<Job> }

fn SwapRow.shown(self) -> Swap {
  Swap { summary: format.Flat(@summary), cables: @cables.value }
}

data Filter is http.Query { board_id: Int? = none }

fn list_swaps(_: Member, filter: Filter, paging: owned.Wanted<100>) -> Page<Summary> {
  var rows = access.swaps()
  if filter.board_id is some(board_id) { rows = rows.where("board_id = {board_id}") }
  db.page<Summary>(rows, "id desc", paging.page())
}

fn show_swap(_: Member, edit tx: Tx, id: Int) -> Swap {
  error.found(tx.find<SwapRow>(access.swaps(), id)).shown()
}
