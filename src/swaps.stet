// The routes that preview a swap, and that install it in place of a board's revision.
import json { Json }
import server/db { Tx }
import server/http
import server/row_ids { Id }
import server/verbs { Verbs }
import ./access { Boards, IntegrationLead, Login, Member, Revisions }
import ./boards
import ./decisions { SwapRequest }
import ./deleted_wires
import ./listing { Listing }
import ./new_wires
import ./past_swaps { PastSwap }
import ./planned_swap { PlannedSwap }
import ./planning
import ./reattach { Unresolved }
import ./workshop { Job }

// A plan compares every wire with every pin, which is slow on the largest boards. And the list has
// every deleted wire that's waiting, however many there are.
pub const max_cpu = 5s
pub const max_memory = 1 << 30

pub fn add_routes(edit router: http.Router<Login>) {
  // Renaming everything takes up to 5.5 MB, if the names are the longest and the client writes them
  // as escapes.
  router.with(http.Options { max_body: 6_000_000, cpu: max_cpu, memory: max_memory }, large => {
    large.query("POST /boards/:id/swaps/preview", preview)
    large.change("POST /boards/:id/swaps", swap_board)
  })
}

// ## Previewing

data Preview is Json {
  from_revision_id: Id<Revisions>,
  is_ready: Bool,
  unresolved: List<Unresolved>,
  cables: List<Job>,
}

fn preview(_: Member, edit tx: Tx, id: Id<Boards>, request: SwapRequest) -> Preview {
  claim if succeeds {
    any boards.find(_, board_id) returned board {
      board_id == id and board.installed_revision_id == result.from_revision_id
    }
  }

  // It's planned and listed just as the swap would be.
  claim if succeeds {
    any planning.plan_swap(_, board, asked) returned verdict {
      boards.find(_, id) returned board and asked == request and match verdict {
        :ready(swap) => result.is_ready and any listing.for_swap(_, listed) returned list {
          listed == swap and result.cables == list.jobs
        }
        :blocked(unresolved) => not result.is_ready and result.unresolved == unresolved
      }
    }
  }

  board = boards.find(edit tx, id)
  verdict = planning.plan_swap(edit tx, board, request)
  from_revision_id = board.installed_id()
  match verdict {
    :ready(swap) => Preview {
      from_revision_id,
      is_ready: true,
      unresolved: [],
      cables: listing.for_swap(edit tx, swap).jobs,
    }
    :blocked(unresolved) => Preview { from_revision_id, is_ready: false, unresolved, cables: [] }
  }
}

// ## Swapping

type Outcome = swapped(PastSwap) | refused(Refusal)

// This has the fields of any other error, and the report.
data Refusal is Json { error: Literal, code: Literal, unresolved: List<Unresolved> }

// A refusal isn't kept for repeats.
Refusal is row_ids.Searchable { skip unresolved }

Outcome is http.Reply {
  fn respond(take self) -> http.Response {
    match self {
      :swapped(swap) => http.json(201, json.encode(swap))
      :refused(refusal) => http.json(409, json.encode(refusal))
    }
  }
}

// The plan is made afresh in the transaction that saves it, so it may differ from a preview's.
fn swap_board(lead: IntegrationLead, edit tx: Tx, id: Id<Boards>, request: SwapRequest) -> Outcome {
  // Only a ready plan of this request is installed, and nothing else here writes.
  claim before install(_, _, swap) {
    any boards.find(_, board_id) returned board {
      board_id == id
        and planning.was_planned(request, board, :ready(swap))
        and planning.may_replace(request, board)
    }
  }

  claim never uses db.Db.write except [install]

  claim before install(_, _, swap) { planning.keeps_wires(request, swap) }
  claim before install(_, _, swap) { planning.keeps_plugs(request, swap) }

  // It says that it has swapped just when it has, and only refuses with the planner's report.
  claim if succeeds {
    match result {
      :swapped(swap) => install returned swap
      :refused(refusal) => install never called
        and any reattach.plan(_) returned :blocked(unresolved) { unresolved == refusal.unresolved }
    }
  }

  board = boards.find(edit tx, id)
  match planning.plan_swap(edit tx, board, request) {
    :ready(swap) => :swapped(install(lead, edit tx, swap))
    :blocked(unresolved) => :refused(Refusal {
      error: "Some wires are unresolved, so the old revision stays installed.",
      code: "unresolved",
      unresolved,
    })
  }
}

fn install(lead: IntegrationLead, edit tx: Tx, swap: PlannedSwap) -> PastSwap {
  // The workshop's list is made from the swap that's saved.
  claim before listing.for_swap(_, listed) { listed == swap }

  // It forgets just the deleted wires that the list reports.
  claim before deleted_wires.forget_reported(_, _, forgotten) {
    any listing.for_swap(_, _) returned list { forgotten == list.deleted }
  }

  // And wires stop being new in just the cables that it lists.
  claim before new_wires.mark_listed(_, _, cable_ids) {
    any listing.for_swap(_, _) returned list { cable_ids == list.jobs.map(job => job.cable_id) }
  }

  claim if succeeds {
    deleted_wires.forget_reported called and new_wires.mark_listed called
  }

  // Taking it apart frees the deleted wires early, and saving the longest lists needs that room.
  Listing { jobs, deleted } = take listing.for_swap(edit tx, swap)
  deleted_wires.forget_reported(lead, edit tx, deleted)
  new_wires.mark_listed(lead, edit tx, jobs.map(job => job.cable_id))

  retired_ids = swap.retired.map(wire => wire.id)
  tx.execute("delete from {access.wires_to_swap(lead)} where id = any({retired_ids})")
  for move in swap.moves {
    tx.must_change("""
      update {access.wires_to_swap(lead)} set a_pin_id = {move.a.id}, b_pin_id = {move.b.id}
      where id = {move.wire.id}
      """)
  }

  tx.must_change("""
    update {access.boards_to_swap(lead)} set installed_revision_id = {swap.to_revision_id}
    where id = {swap.board_id}
    """)

  past_swaps.save(lead, edit tx, swap, jobs)
}
