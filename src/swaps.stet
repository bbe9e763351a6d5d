// The routes that replace a board's installed revision with another.
import error
import json { Json }
import server/db { Tx }
import server/http
import server/row_ids { Id }
import server/verbs { Verbs }
import ./access { Boards, IntegrationLead, Login, Member, Revisions }
import ./boards { Board }
import ./decisions { Choice }
import ./deleted_wires
import ./new_wires
import ./past_swaps { PastSwap }
import ./pins
import ./reattach { Move, Plan, Unresolved }
import ./renames { Rename, Renames }
import ./revisions { Revision }
import ./wires
import ./wiring { Pin, Wire }
import ./workshop { Job }

// A plan compares every wire with every pin, which is slow on the largest boards. And the list has
// every deleted wire that's waiting, however many there are.
pub const max_cpu = 5s
pub const max_memory = 1 << 30

pub fn add_routes(edit router: http.Router<Login>) {
  // Renaming everything takes up to 5.5 MB, if the names are the longest and the client writes them
  // as escapes.
  router.with(http.Options { max_body: 6_000_000, cpu: max_cpu, memory: max_memory }, large => {
    large.query("POST /boards/:id/swaps/preview", preview)
    large.change("POST /boards/:id/swaps", swap_board)
  })
}

// ## Planning

data NewSwap {
  revision_id: Id<Revisions>,
  from_revision_id: Id<Revisions>? = none,  // The one that the lead takes to be installed.
  choices: List<Choice> = [],
  retired_wire_ids: List<Int> = [],  // Wires that the new revision has no use for.
  split_cable_ids: List<Int> = [],   // Cables whose plugs may go to several connectors.
  renamed_connectors: List<Rename> = [],
  renamed_signals: List<Rename> = [],
}

// A null is refused, or a client that had lost the id would skip its check.
NewSwap is Json { null_is_none = false }

// Rule 7: a swap that names the revision it's from never replaces any other.
spec fn NewSwap.may_replace(self, board: Board) -> Bool {
  @from_revision_id is none or @from_revision_id == board.installed_revision_id
}

// These were made from the wires that were read for this board, the pins that were read for the
// revision that was asked for, and the lead's own decisions.
spec fn was_planned(board: Board, new: NewSwap, plan: Plan, retired: [Wire]) -> Bool {
  any wires.of_board(_, board_id) returned on_board {
    any pins.of_revision(_, revision_id) returned new_pins {
      any reattach.plan(swap) returned planned {
        board_id == board.id.value
          and revision_id == new.revision_id.value
          and swap.board_id == board_id
          and swap.pins == new_pins
          and swap.wires == on_board.filter(wire => not new.retired_wire_ids.has(wire.id))
          and retired == on_board.filter(wire => new.retired_wire_ids.has(wire.id))
          and decisions.has_choices(swap, new.choices)
          and decisions.has_split_cables(swap, new.split_cable_ids)
          and new.asks_for(swap.renames, board_id)
          and planned == plan
      }
    }
  }
}

spec fn NewSwap.asks_for(self, renamed: Renames, board_id: Int) -> Bool {
  renamed.board_id == board_id
    and renamed.connectors == @renamed_connectors
    and renamed.signals == @renamed_signals
}

// The end stays if it's on another board. Otherwise it's where the lead put it, or else as it was
// apart from a rename of its signal. So no rename changes its direction or voltage.
spec fn NewSwap.permits(self, board_id: Int, from: Pin, to: Pin) -> Bool {
  if from.board_id != board_id { return to == from }
  (renames.becomes(@renamed_signals, from.signal, to.signal)
      and to.direction == from.direction
      and to.volts == from.volts)
    or any choice in @choices { choice.from_pin_id == from.id and choice.to_pin_id == to.id }
}

spec fn NewSwap.accounts_for(
  self,
  wire: Wire,
  board_id: Int,
  moves: [Move],
  retired: [Wire],
) -> Bool {
  if @retired_wire_ids.has(wire.id) { return retired.has(wire) }
  not retired.has(wire) and any move in moves {
    move.wire == wire and @permits(board_id, wire.a, move.a) and @permits(board_id, wire.b, move.b)
  }
}

// Rule 5, without the planner: each of the board's wires is retired by name, or carried over.
spec fn keeps_wires(board: Board, new: NewSwap, moves: [Move], retired: [Wire]) -> Bool {
  any wires.of_board(_, board_id) returned on_board {
    board_id == board.id.value
      and every wire in on_board { new.accounts_for(wire, board_id, moves, retired) }
  }
}

// Rule 6, without the planner.
spec fn keeps_plugs(board: Board, new: NewSwap, moves: [Move]) -> Bool {
  every move in moves {
    new.split_cable_ids.has(move.wire.cable_id)
      or reattach.has_whole_plugs(move, moves, board.id.value)
  }
}

fn installed_id(board: Board) -> Id<Revisions> {
  board.installed_revision_id else panic("a board that has a revision has one installed")
}

// Returns the plan for the board's wires, apart from the retired ones, then those, and the renames.
fn plan_swap(edit tx: Tx, board: Board, new: NewSwap) -> (Plan, List<Wire>, Renames) {
  claim if succeeds {
    new.may_replace(board) and new.asks_for(result.2, board.id.value)
  }

  claim if succeeds { was_planned(board, new, result.0, result.1) }
  claim if succeeds and result.0 is :ready(moves) { keeps_wires(board, new, moves, result.1) }
  claim if succeeds and result.0 is :ready(moves) { keeps_plugs(board, new, moves) }

  // Several of the planner's claims need this. It's about what a query returns, so no proof sees
  // it.
  tested claim before reattach.plan(swap) { swap.is_well_formed() }

  revision = tx.find<Revision>(access.revisions().where("board_id = {board.id}"), new.revision_id)
    else fail error.bad_request("The board has no such revision.", code: "no_such_revision")
  if new.from_revision_id is some(from) and from != installed_id(board) {
    fail error.conflict("The swap isn't from the installed revision.", code: "stale_revision")
  }

  if board.installed_revision_id == revision.id {
    fail error.conflict("That revision is already installed.", code: "already_installed")
  }

  on_board = wires.of_board(edit tx, board.id.value)
  new_pins = pins.of_revision(edit tx, new.revision_id.value)
  (decided, retired) = decisions.apply(
    board.id.value, new_pins, on_board, new.choices, new.retired_wire_ids, new.split_cable_ids,
  )
  old_pins = pins.of_revision(edit tx, installed_id(board).value)
  renamed =
    Renames.checked(board.id.value, new.renamed_connectors, new.renamed_signals, old_pins, new_pins)
  swap = reattach.Swap { ..decided, renames: renamed }
  plan = reattach.plan(swap)
  proof if plan is :ready(moves) {
    prove every move in moves {
      new.permits(swap.board_id, move.wire.a, move.a)
        and new.permits(swap.board_id, move.wire.b, move.b)
    }
  }

  (plan, retired, renamed)
}

// Returns the workshop's list for a ready plan, and the deleted wires that it reports.
fn list_jobs(
  edit tx: Tx,
  board: Board,
  moves: [Move],
  retired: [Wire],
  renamed: Renames,
) -> (List<Job>, List<Wire>) {
  // The deleted wires are those that were read for this board and these wires, and they follow the
  // retired ones.
  claim if succeeds {
    any deleted_wires.to_report(_, board_id, on_board) returned deleted {
      any new_wires.in_cables(_, _) returned new {
        added = workshop.after_swap(new, moves, retired)
        board_id == board.id.value
          and on_board == moves.map(move => move.wire) + retired
          and result.0 == workshop.jobs(moves, retired + deleted, added, renamed)
          and result.1 == deleted
      }
    }
  }

  // The workshop is told to remake each of their cables, and never to keep or only repin one.
  claim if succeeds {
    (jobs, deleted) = result
    every wire in deleted {
      (any job in jobs { job.cable_id == wire.cable_id })
        and every job in jobs { job.cable_id != wire.cable_id or job.action == :remake }
    }
  }

  // Rule 9: it looks for new wires in every cable that it lists.
  claim if succeeds {
    any new_wires.in_cables(_, searched) returned _ {
      every job in result.0 { searched.has(job.cable_id) }
    }
  }

  // Each that it finds there is put in, unless it's retired.
  claim if succeeds {
    any new_wires.in_cables(_, _) returned new {
      every wire in new {
        (any gone in retired { gone.id == wire.id }) or every job in result.0 {
          job.cable_id != wire.cable_id or workshop.puts_in(job, wire.id)
        }
      }
    }
  }

  // Rule 10: whenever an end follows a renamed connector, its cable is listed to be relabeled.
  claim if succeeds {
    every move in moves {
      every rename in renamed.connectors {
        if workshop.follows(move, rename, renamed.board_id) {
          any job in result.0 {
            job.cable_id == move.wire.cable_id and job.relabel.has(rename)
          }
        }
      }
    }
  }

  on_board = moves.map(move => move.wire) + retired
  deleted = deleted_wires.to_report(edit tx, board.id.value, on_board)
  removed = retired + deleted
  cable_ids =
    Set.of(moves.map(move => move.wire.cable_id) + removed.map(wire => wire.cable_id)).keys()
  prove every move in moves { cable_ids.has(move.wire.cable_id) }
  prove every wire in removed { cable_ids.has(wire.cable_id) }

  added = workshop.after_swap(new_wires.in_cables(edit tx, cable_ids), moves, retired)
  (workshop.jobs(moves, removed, added, renamed), deleted)
}

data Preview is Json {
  from_revision_id: Id<Revisions>,
  is_ready: Bool,
  unresolved: List<Unresolved>,
  cables: List<Job>,
}

fn preview(_: Member, edit tx: Tx, id: Id<Boards>, new: NewSwap) -> Preview {
  claim if succeeds {
    any boards.find(_, board_id) returned board {
      board_id == id and board.installed_revision_id == result.from_revision_id
    }
  }

  // It's planned just as the swap would be.
  claim if succeeds {
    any plan_swap(_, board, asked) returned (plan, retired, renamed) {
      boards.find(_, id) returned board and asked == new and match plan {
        :ready(moves) => result.is_ready
          and any list_jobs(_, its_board, its_moves, its_retired, its_renames) returned (jobs, _) {
            its_board == board
              and its_moves == moves
              and its_retired == retired
              and its_renames == renamed
              and result.cables == jobs
          }
        :blocked(unresolved) => not result.is_ready and result.unresolved == unresolved
      }
    }
  }

  board = boards.find(edit tx, id)
  (plan, retired, renamed) = plan_swap(edit tx, board, new)
  from_revision_id = installed_id(board)
  match plan {
    :ready(moves) => Preview {
      from_revision_id,
      is_ready: true,
      unresolved: [],
      cables: list_jobs(edit tx, board, moves, retired, renamed).0,
    }
    :blocked(unresolved) => Preview { from_revision_id, is_ready: false, unresolved, cables: [] }
  }
}

// ## Swapping

type Outcome = swapped(PastSwap) | refused(Refusal)

// This has the fields of any other error, and the report.
data Refusal is Json { error: Literal, code: Literal, unresolved: List<Unresolved> }

// A refusal isn't kept for repeats.
Refusal is row_ids.Searchable { skip unresolved }

Outcome is http.Reply {
  fn respond(take self) -> http.Response {
    match self {
      :swapped(swap) => http.json(201, json.encode(swap))
      :refused(refusal) => http.json(409, json.encode(refusal))
    }
  }
}

// The plan is made afresh in the transaction that saves it, so it may differ from a preview's.
fn swap_board(lead: IntegrationLead, edit tx: Tx, id: Id<Boards>, new: NewSwap) -> Outcome {
  // Only a ready plan of this request is installed, and nothing else here writes.
  claim before install(_, _, board, revision_id, moves, retired, renamed) {
    boards.find(_, id) returned board
      and revision_id == new.revision_id
      and was_planned(board, new, :ready(moves), retired)
      and new.asks_for(renamed, board.id.value)
  }

  claim never uses db.Db.write except [install]

  claim before install(_, _, board, _, moves, retired, _) {
    keeps_wires(board, new, moves, retired)
  }

  claim before install(_, _, board, _, moves, _, _) { keeps_plugs(board, new, moves) }
  claim before install(_, _, board, _, _, _, _) { new.may_replace(board) }

  // It says that it has swapped just when it has, and only refuses with the planner's report.
  claim if succeeds {
    match result {
      :swapped(swap) => install returned swap
      :refused(refusal) => install never called
        and any reattach.plan(_) returned :blocked(unresolved) { unresolved == refusal.unresolved }
    }
  }

  board = boards.find(edit tx, id)
  (plan, retired, renamed) = plan_swap(edit tx, board, new)
  match plan {
    :ready(moves) =>
      :swapped(install(lead, edit tx, board, new.revision_id, moves, retired, renamed))
    :blocked(unresolved) => :refused(Refusal {
      error: "Some wires are unresolved, so the old revision stays installed.",
      code: "unresolved",
      unresolved,
    })
  }
}

fn install(
  lead: IntegrationLead,
  edit tx: Tx,
  board: Board,
  revision_id: Id<Revisions>,
  moves: [Move],
  retired: [Wire],
  renamed: Renames,
) -> PastSwap {
  // The workshop's list is made from the moves and retirements that are saved.
  claim before list_jobs(_, its_board, its_moves, its_retired, its_renames) {
    its_board == board and its_moves == moves and its_retired == retired and its_renames == renamed
  }

  // It forgets just the deleted wires that the list reports.
  claim before deleted_wires.forget_reported(_, _, forgotten) {
    any list_jobs(_, _, _, _, _) returned (_, reported) { forgotten == reported }
  }

  // And wires stop being new in just the cables that it lists.
  claim before new_wires.mark_listed(_, _, cable_ids) {
    any list_jobs(_, _, _, _, _) returned (jobs, _) { cable_ids == jobs.map(job => job.cable_id) }
  }

  claim if succeeds {
    deleted_wires.forget_reported called and new_wires.mark_listed called
  }

  (jobs, deleted) = list_jobs(edit tx, board, moves, retired, renamed)
  deleted_wires.forget_reported(lead, edit tx, deleted)
  new_wires.mark_listed(lead, edit tx, jobs.map(job => job.cable_id))

  retired_ids = retired.map(wire => wire.id)
  tx.execute("delete from {access.wires_to_swap(lead)} where id = any({retired_ids})")
  for move in moves {
    tx.must_change("""
      update {access.wires_to_swap(lead)} set a_pin_id = {move.a.id}, b_pin_id = {move.b.id}
      where id = {move.wire.id}
      """)
  }

  tx.must_change("""
    update {access.boards_to_swap(lead)} set installed_revision_id = {revision_id}
    where id = {board.id}
    """)

  past_swaps.save(lead, edit tx, board.id.value, installed_id(board).value, revision_id.value, jobs)
}
