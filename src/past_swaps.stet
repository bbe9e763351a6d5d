// Saves each swap with its list for the workshop, and has the routes that show them again.
import error
import format
import json { Json }
import sql { Row }
import server/db { Page, Tx }
import server/http
import server/owned
import server/row
import server/row_ids
import server/verbs { Verbs }
import ./access { IntegrationLead, Login, Member }
import ./planned_swap { PlannedSwap }
import ./swaps
import ./workshop { Job }

pub fn add_routes(edit router: http.Router<Login>) {
  // A swap reads its own list back before it commits, so a fetch needs no more than the swap did.
  // It gets twice that, since it may be on a slower or busier machine.
  router.with(http.Options { cpu: swaps.max_cpu * 2, memory: swaps.max_memory * 2 }, larger => {
    larger.query("GET /swaps/:id", show_swap)
  })

  router.read("GET /swaps", list_swaps)
}

pub data Summary is Json, Row {
  id: Int,
  board_id: Int,
  from_revision_id: Int,
  to_revision_id: Int,
  account_id: Int,
  swapped_at: Moment,
}

// The workshop's list is kept as it was made, since the wires may change again.
data SwapRow is Row { summary: Summary, cables: json.AsText<List<Job>> }

pub data PastSwap { summary: format.Flat<Summary>, cables: List<Job> }
pub PastSwap is Json
pub PastSwap is row_ids.Searchable { skip cables }  // Swaps are never deleted.

fn SwapRow.shown(self) -> PastSwap {
  PastSwap { summary: format.Flat(@summary), cables: @cables.value }
}

pub fn save(
  lead: IntegrationLead,
  edit tx: Tx,
  swap: PlannedSwap,
  take jobs: List<Job>,
) -> PastSwap {
  cables = json.AsText(jobs)
  row.required(tx.execute_one<SwapRow>("""
    insert into {access.swaps_for(lead)}
      (board_id, from_revision_id, to_revision_id, account_id, cables)
    values ({swap.board_id}, {swap.from_revision_id}, {swap.to_revision_id}, {lead.account_id},
      {cables})
    returning *
    """))
    .shown()
}

data Filter is http.Query { board_id: Int? = none }

fn list_swaps(_: Member, filter: Filter, paging: owned.Wanted<100>) -> Page<Summary> {
  var rows = access.swaps()
  if filter.board_id is some(board_id) { rows = rows.where("board_id = {board_id}") }
  db.page<Summary>(rows, "id desc", paging.page())
}

fn show_swap(_: Member, edit tx: Tx, id: Int) -> PastSwap {
  error.found(tx.find<SwapRow>(access.swaps(), id)).shown()
}
